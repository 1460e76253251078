// What the scripts share. It starts the built server, whose path is in PROGRAM, and talks to it.
// Wherever a `port` is left out, it's the free one in PORT.
import exec
import net
import settings
import tasks
import unix
import server/listener

pub fn check(holds: Bool, what: Str) {
  if not holds { panic("failed: {what}") }
}

// ## The server

// `memory` is the server's memory limit, in bytes, and `log` is where its log goes. With a `port`
// of 0, the system picks one.
pub fn start_server(
  capacity: Int,
  limits: List<exec.ResourceLimit> = [],
  memory: Int? = none,
  log: exec.Stdio = :inherit,
  port: Int? = none,
) -> exec.Child {
  program = Env.get("PROGRAM") else panic("PROGRAM isn't set")
  address = "127.0.0.1:{port else server_port().number()}"
  arguments = ["--listen", address, "--capacity", "{capacity}"]
  var env = List<exec.Variable>()
  if memory is some(bytes) {
    env.push(exec.Variable { name: "STET_MEMORY", value: "{bytes}" })
  }

  :started(server) = exec.start(exec.any_program(program, arguments), exec.Start {
    output: :pipe,
    error: log,
    limits,
    env,
  }) else panic("the server didn't start")

  server
}

fn server_port() -> net.Port { settings.port("PORT") else panic("PORT isn't set") }

pub fn is_listening(server: exec.Child) -> Bool { Exec.stream(server, :output)?.next() is not none }

// Waits until a server that was started with a `port` of 0 is listening, and returns where.
pub fn await_port(server: exec.Child) -> net.Port {
  output = Exec.stream(server, :output)?.next() else panic("failed: the server starts")
  number = output.trim().strip_prefix("listening on 127.0.0.1:")?.to_int() else panic("no port")
  net.Port.of(number) else panic("a bad port")
}

// Runs `work` against a new server, which then has to stop cleanly.
pub fn with_server<E>(
  capacity: Int,
  limits: List<exec.ResourceLimit> = [],
  memory: Int? = none,
  work: fn(exec.Child) fails E,
) {
  server = start_server(capacity, limits, memory)
  check(is_listening(server), "the server starts")
  work(server)
  check(exec.stop(server, :term, 10s) is :exited(0), "the server stops cleanly")
}

// This one allows 103 connections. By default, its ring holds 64 short records.
pub fn with_small_server<E>(capacity: Int = 1024, work: fn() fails E) {
  with_server(capacity, memory: 64 << 20, _ => work())
}

pub fn send_signal(server: exec.Child, signal: unix.SignalKind) {
  check(Exec.signal(server, signal, false) is :done, "the signal is sent")
}

// Returns all that the server writes to one of its piped streams, once it has exited.
pub fn read_stream(server: exec.Child, stream: exec.Stream) -> Text {
  read_rest(Exec.stream(server, stream) else panic("the stream isn't piped"))
}

// Reads until the stream ends or is reset.
pub fn read_rest(stream: net.ConnId) -> Text {
  var bytes = List<u8>()
  while tasks.limit_waits(20s, () => Net.read(stream, edit bytes, 1 << 16)) is :ok(_) {}
  bytes.utf8_lossy()
}

// ## Records, in hex

pub fn short(id: Int) -> Text { id.hex(32) }

pub fn long(id: Int) -> Text { id.hex(64) }

// Every third record is short, so the long ones keep arriving at the last slot.
pub fn record(id: Int) -> Text {
  if id % 3 == 0 { short(id) } else { id.hex(32) + (id + 1).hex(32) }
}

// ## Clients

pub type Client { pub socket: net.Conn, lines: listener.Connection }

pub fn Client.new(port: net.Port? = none) -> Client {
  socket = net.connect("127.0.0.1", port else server_port())
  lines = listener.wrap_outgoing(socket.id(), 30s)
  Client { socket, lines }
}

pub fn Client.send(edit self, text: Str) {
  @lines.send(text)
  @lines.flush()
}

pub fn Client.receive(edit self) -> Text { @lines.read_line(256).utf8_lossy() }

pub fn Client.ask(edit self, line: Str) -> Text {
  @send("{line}\n")
  @receive()
}

// Shuts down its sending side, and returns once the server has closed with nothing more to say.
pub fn Client.leave(self) {
  Net.shutdown(@socket)
  check(@socket.next() is none, "the connection ends, and nothing more is sent")
}

// Returns the reply to a new client's only request, once that client has left.
pub fn ask_once(request: Str) -> Text {
  var client = Client()
  reply = client.ask(request)
  client.leave()
  reply
}

// Sends a new client's first request. The client is added to `clients`, unless it's refused.
pub fn arrive(edit clients: List<Client>, request: Str, expected: Str) {
  var client = Client()
  reply = client.ask(request)
  check(reply == expected, "{request} gets {expected}, and not {reply}")
  if reply == "bye busy" { client.leave() } else { clients.push(client) }
}

// Submits the records from 0 up to `count`.
pub fn submit_records(count: Int) {
  var producer = Client()
  for start in 0..count by 500 {
    for id in start..min(start + 500, count) { producer.lines.send("submit {record(id)}\n") }
    for _ in start..min(start + 500, count) { check(producer.receive() == "ok", "there's room") }
  }
}

// Reads what `submit_records` submitted, from 0 up to `count`.
pub fn Client.expect_records(edit self, count: Int) {
  for id in 0..count {
    check(@receive() == "completion {record(id)}", "nothing was lost")
  }
}

// Puts the short records from 1 to `count` into the ring, and leaves.
pub fn put_shorts(count: Int) {
  var producer = Client()
  for id in 1..=count {
    check(producer.ask("put {short(id)}") == "ok", "there's room")
  }

  producer.leave()
}

// Returns a new producer, once it's in the queue at `position`, counting from 1.
pub fn blocked_by(record: Str, position: Int) -> Client {
  var producer = Client()
  producer.send("put {record}\n")
  expect_blocked(position)
  producer
}

// Returns as many consumers as the server will have. Each has been served once.
pub fn all_consumers() -> List<Client> {
  var consumers = List<Client>(), producer = Client()
  loop {
    check(producer.ask("submit {record(0)}") == "ok", "a producer is served")
    var consumer = Client()
    reply = consumer.ask("pop")
    if reply == "bye busy" { break }
    check(reply == "completion {record(0)}", "a consumer is served or refused")
    consumers.push(consumer)
  }

  check(consumers.size > 0, "there's room for a consumer")
  check(consumers[0].ask("pop") == "completion {record(0)}", "the refused consumer took nothing")
  consumers
}

// Returns a new consumer for each of `pops`, once they're all waiting, in that order.
pub fn waiting_consumers(pops: [Str]) -> List<Client> {
  var consumers = List<Client>()
  for ahead, pop in pops {
    var consumer = Client()
    consumer.send("{pop}\n")
    expect_waiting(ahead + 1)
    consumers.push(consumer)
  }

  consumers
}

// Sends puts behind a waiting one, until the systems' buffers are full.
pub fn Client.put_far_ahead(self) {
  puts = "put {short(0)}\n".repeat(200_000)
  check(tasks.limit_waits(300ms, () => Net.write(@socket, puts)) is :timed_out, "it's slowed")
}

// ## The status

// Returns once the server has that many consumers waiting.
pub fn expect_waiting(count: Int) { await_status("waiting", waiting => waiting == count) }

// Returns once the server has that many producers in the queue.
pub fn expect_blocked(count: Int) { await_status("blocked", blocked => blocked == count) }

// Returns once one of the status's numbers is as expected, which has to be in about ten seconds.
pub fn await_status(field: Str, port: net.Port? = none, is_expected: fn(Int) -> Bool) {
  var operator = Client(port), status = ""
  for _ in 0..1000 {
    status = operator.ask("status")
    numbers = status.words().filter_map(word => word.strip_prefix("{field}=")?.to_int())
    if numbers.any(number => is_expected(number)) { return }
    _ = tasks.sleep(10ms)
  }

  panic("failed: {field} becomes as expected, and the last status was {status}")
}
