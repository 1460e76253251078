// Starts the built server for a script, and talks to it. Its path is in PROGRAM, and a free port is
// in PORT.
import exec
import net
import settings
import tasks
import server/listener

pub fn check(holds: Bool, what: Str) {
  if not holds { panic("failed: {what}") }
}

// `memory` is the server's memory limit, in bytes, and `log` is where its log goes. With a `port`
// of 0, the system picks one.
pub fn start_server(
  capacity: Int,
  limits: List<exec.ResourceLimit> = [],
  memory: Int? = none,
  log: exec.Stdio = :inherit,
  port: Int? = none,
) -> exec.Child {
  program = Env.get("PROGRAM") else panic("PROGRAM isn't set")
  address = "127.0.0.1:{port else server_port().number()}"
  arguments = ["--listen", address, "--capacity", "{capacity}"]
  var env = List<exec.Variable>()
  if memory is some(bytes) {
    env.push(exec.Variable { name: "STET_MEMORY", value: "{bytes}" })
  }

  :started(server) = exec.start(exec.any_program(program, arguments), exec.Start {
    output: :pipe,
    error: log,
    limits,
    env,
  }) else panic("the server didn't start")

  server
}

pub fn is_listening(server: exec.Child) -> Bool { Exec.stream(server, :output)?.next() is not none }

// Waits until a server that was started with a `port` of 0 is listening, and returns where.
pub fn await_port(server: exec.Child) -> net.Port {
  output = Exec.stream(server, :output)?.next() else panic("failed: the server starts")
  number = output.trim().strip_prefix("listening on 127.0.0.1:")?.to_int() else panic("no port")
  net.Port.of(number) else panic("a bad port")
}

// Runs `work` against a new server, which then has to stop cleanly.
pub fn with_server<E>(
  capacity: Int,
  limits: List<exec.ResourceLimit> = [],
  memory: Int? = none,
  work: fn(exec.Child) fails E,
) {
  server = start_server(capacity, limits, memory)
  check(is_listening(server), "the server starts")
  work(server)
  check(exec.stop(server, :term, 10s) is :exited(0), "the server stops cleanly")
}

fn server_port() -> net.Port { settings.port("PORT") else panic("PORT isn't set") }

pub type Client { pub socket: net.Conn, lines: listener.Connection }

pub fn Client.new(port: net.Port? = none) -> Client {
  socket = net.connect("127.0.0.1", port else server_port())
  lines = listener.wrap_outgoing(socket.id(), 30s)
  Client { socket, lines }
}

pub fn Client.send(edit self, text: Str) {
  @lines.send(text)
  @lines.flush()
}

pub fn Client.receive(edit self) -> Text { @lines.read_line(256).utf8_lossy() }

pub fn Client.ask(edit self, line: Str) -> Text {
  @send("{line}\n")
  @receive()
}

// Every third record is short, so the long ones keep arriving at the last slot.
pub fn record(id: Int) -> Text {
  if id % 3 == 0 { id.hex(32) } else { id.hex(32) + (id + 1).hex(32) }
}

// Submits the records from 0 up to `count`.
pub fn fill(count: Int) {
  var producer = Client()
  for start in 0..count by 500 {
    for id in start..min(start + 500, count) { producer.lines.send("submit {record(id)}\n") }
    for _ in start..min(start + 500, count) { check(producer.receive() == "ok", "there's room") }
  }
}

// Reads the records that `fill` submitted, from 0 up to `count`.
pub fn Client.expect_records(edit self, count: Int) {
  for id in 0..count {
    check(@receive() == "completion {record(id)}", "nothing was lost")
  }
}

// Returns once the server has that many consumers waiting.
pub fn expect_waiting(count: Int) { await_status("waiting={count}") }

// Returns once the server has that many producers in line.
pub fn expect_blocked(count: Int) { await_status("blocked={count}") }

fn await_status(field: Str) {
  var operator = Client()
  for _ in 0..1000 {
    if operator.ask("status").words().has(field) { return }
    _ = tasks.sleep(10ms)
  }

  panic("failed: the status has {field}")
}
