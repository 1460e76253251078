// Handles one connection: it reads each request, carries it out, and sends the reply.
import net
import tasks
import server/listener
import ./protocol
import ./relay { Relay }

pub const options: listener.Options = listener.Options {
  files_per_connection: 0,
  shutdown_timeout: 4s,
  limits: tasks.Limits { cpu: :per_slice(10s), memory: 1 << 20 },
}

const bad_request = "bye bad-request\n"

pub fn handle_connection(edit connection: listener.Connection) {
  loop {
    connection.mark_idle()
    line = connection.read_line(protocol.max_line_size)

    // A bad line closes the connection, since the client may be speaking some other protocol.
    request = protocol.parse_request(line) else return connection.send(bad_request)
    match request {
      :submit(completion) =>
        connection.send(if Relay.submit(completion) { "ok\n" } else { "full\n" })
    }
  }
}

// Tells the client why its connection is ending, if it can still be told.
pub fn send_goodbye(socket: net.Conn, reason: listener.EndReason) {
  goodbye = match reason {
    :too_long => bad_request
    :full => "bye busy\n"
    :idle => "bye idle\n"
    :draining => "bye stopping\n"
    :stopped(_) | :closed | :aborted => return
  }

  _ = Net.write(socket, goodbye)
}
