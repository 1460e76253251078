// What the simulated tests share. Each runs the real server on a simulated network and clock.
import cli
import server/scenarios { write_bytes }
import ./main { Options }

// ## Starting the server

pub fn flags_for(capacity: Int?) -> List<Text> {
  listen: List<Text> = ["--listen", "127.0.0.1:8090"]
  if capacity is some(bytes) { listen + ["--capacity", "{bytes}"] } else { listen }
}

// Runs `scenario` against the whole program, by default with a ring of four slots.
pub fn with_server(capacity: Int? = 64, scenario: fn()) {
  scenarios.run(main.main, settings: flags_for(capacity), scenario)
}

// Runs `scenario` against a server that uses the test's own Relay and Permits. That lets a test
// choose the number of connections, and look at the ring.
pub fn with_server_for_relay(max_connections: Int, scenario: fn()) {
  scenarios.run(() => serve(max_connections), settings: flags_for(none), scenario)
}

fn serve(max_connections: Int) -> u8 {
  options = cli.read<Options>("ring-relay") catch e { return cli.report(e) }
  main.serve(options.listen, max_connections)
  0
}

// ## Records

// Records in hex, which differ for each id.
pub fn short(id: Int) -> Text { id.hex(32) }

pub fn long(id: Int) -> Text { id.hex(32) + (id + 0xe000).hex(32) }

// What a consumer is sent for a record.
pub fn popped(record: Str) -> Text { "completion {record}\n" }

pub fn all_popped(records: [Text]) -> Text { records.map(record => popped(record)).join("") }

// ## Clients

// Sends text on the named connection, which stays open, and returns what arrives within a second.
pub fn send(connection: Str, text: Str) -> Text {
  write_bytes(connection, text, 1s).bytes().utf8_lossy()
}

// This waits much less than the second after which the queue makes up for a missed wake.
pub fn send_briefly(connection: Str, text: Str) -> Text {
  write_bytes(connection, text, 10ms).bytes().utf8_lossy()
}

pub fn receive(connection: Str) -> Text { send(connection, "") }
