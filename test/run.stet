// Checks the built server for what a simulation can't show: real sockets, load and size. Its path
// is in PROGRAM, and a free port is in PORT.
import exec
import net
import settings
import server/listener

fn check(holds: Bool, what: Str) {
  if not holds { panic("failed: {what}") }
}

// Runs `work` against a new server, which then has to stop cleanly.
fn with_server<E>(
  capacity: Int,
  limits: List<exec.ResourceLimit> = [],
  work: fn(exec.Child) fails E,
) {
  program = Env.get("PROGRAM") else panic("PROGRAM isn't set")
  arguments = ["--listen", "127.0.0.1:{server_port().number()}", "--capacity", "{capacity}"]
  :started(server) = exec.start(exec.any_program(program, arguments), exec.Start {
    output: :pipe,
    error: :inherit,
    limits,
  }) else panic("the server didn't start")

  check(Exec.stream(server, :output)?.next() is not none, "the server starts")
  work(server)
  check(exec.stop(server, :term, 10s) is :exited(0), "the server stops cleanly")
}

fn server_port() -> net.Port { settings.port("PORT") else panic("PORT isn't set") }

type Client { socket: net.Conn, lines: listener.Connection }

fn Client.new() -> Client {
  socket = net.connect("127.0.0.1", server_port())
  lines = listener.wrap_outgoing(socket.id(), 30s)
  Client { socket, lines }
}

fn Client.send(edit self, text: Str) {
  @lines.send(text)
  @lines.flush()
}

fn Client.receive(edit self) -> Text { @lines.read_line(256).utf8_lossy() }

fn Client.ask(edit self, line: Str) -> Text {
  @send("{line}\n")
  @receive()
}

// Every third record is short, so the long ones keep arriving at the last slot.
fn record(id: Int) -> Text {
  if id % 3 == 0 { id.hex(32) } else { id.hex(32) + (id + 1).hex(32) }
}

fn dead_consumer_takes_nothing(server: exec.Child) {
  var producer = Client()
  for id in 0..2 {
    check(producer.ask("submit {record(id)}") == "ok", "a submit")
  }

  // Pause the server, so that the requests and the hang-up reach it together.
  check(Exec.signal(server, :stop, false) is :done, "the signal is sent")
  var consumer = Client()
  consumer.send("pop\npop\n")
  Net.shutdown(consumer.socket)
  check(Exec.signal(server, :cont, false) is :done, "the signal is sent")

  check(consumer.socket.next() is none, "a consumer that has hung up is sent nothing")
  for id in 0..2 {
    check(producer.ask("pop") == "completion {record(id)}", "nothing was lost")
  }
}

fn waiting_consumers_leave_room_for_a_producer() {
  // Add consumers until one is turned away. Each one's status shows how many are ahead of it.
  var consumers = List<Client>()
  loop {
    var consumer = Client()
    if not consumer.ask("status\npop").contains(" waiting={consumers.size} ") { break }
    consumers.push(consumer)
  }

  check(consumers.size > 100, "most connections can be used for waiting")
  check(consumers[consumers.size - 1].receive() == "bye busy", "the last consumer is refused")

  var producer = Client()
  check(producer.ask("submit {record(1)}") == "ok", "a producer still gets in")
  check(consumers[0].receive() == "completion {record(1)}", "the first consumer is served")
}

fn main() {
  with_server(64, server => dead_consumer_takes_nothing(server))

  few_files = exec.ResourceLimit { resource: :files, soft: 256, hard: 256 }
  with_server(64, limits: [few_files], _ => waiting_consumers_leave_room_for_a_producer())
}
