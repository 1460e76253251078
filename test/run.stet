// Checks the built server for what a simulation can't show: real sockets, load and size. Its path
// is in PROGRAM, and a free port is in PORT.
import exec
import net
import settings
import tasks
import server/listener

fn check(holds: Bool, what: Str) {
  if not holds { panic("failed: {what}") }
}

// Runs `work` against a new server, which then has to stop cleanly.
fn with_server<E>(
  capacity: Int,
  limits: List<exec.ResourceLimit> = [],
  work: fn(exec.Child) fails E,
) {
  program = Env.get("PROGRAM") else panic("PROGRAM isn't set")
  arguments = ["--listen", "127.0.0.1:{server_port().number()}", "--capacity", "{capacity}"]
  :started(server) = exec.start(exec.any_program(program, arguments), exec.Start {
    output: :pipe,
    error: :inherit,
    limits,
  }) else panic("the server didn't start")

  check(Exec.stream(server, :output)?.next() is not none, "the server starts")
  work(server)
  check(exec.stop(server, :term, 10s) is :exited(0), "the server stops cleanly")
}

fn server_port() -> net.Port { settings.port("PORT") else panic("PORT isn't set") }

type Client { socket: net.Conn, lines: listener.Connection }

fn Client.new() -> Client {
  socket = net.connect("127.0.0.1", server_port())
  lines = listener.wrap_outgoing(socket.id(), 30s)
  Client { socket, lines }
}

fn Client.send(edit self, text: Str) {
  @lines.send(text)
  @lines.flush()
}

fn Client.receive(edit self) -> Text { @lines.read_line(256).utf8_lossy() }

fn Client.ask(edit self, line: Str) -> Text {
  @send("{line}\n")
  @receive()
}

// Every third record is short, so the long ones keep arriving at the last slot.
fn record(id: Int) -> Text {
  if id % 3 == 0 { id.hex(32) } else { id.hex(32) + (id + 1).hex(32) }
}

fn dead_consumer_takes_nothing(server: exec.Child) {
  var producer = Client()
  for id in 0..2 {
    check(producer.ask("submit {record(id)}") == "ok", "a submit")
  }

  // Pause the server, so that the requests and the hang-up reach it together.
  check(Exec.signal(server, :stop, false) is :done, "the signal is sent")
  var consumer = Client()
  consumer.send("pop\npop\n")
  Net.shutdown(consumer.socket)
  check(Exec.signal(server, :cont, false) is :done, "the signal is sent")

  check(consumer.socket.next() is none, "a consumer that has hung up is sent nothing")
  for id in 0..2 {
    check(producer.ask("pop") == "completion {record(id)}", "nothing was lost")
  }
}

fn waiting_consumers_leave_room_for_a_producer() {
  // Add consumers until one is turned away. Each one's status shows how many are ahead of it.
  var consumers = List<Client>()
  loop {
    var consumer = Client()
    if not consumer.ask("status\npop").contains(" waiting={consumers.size} ") { break }
    consumers.push(consumer)
  }

  check(consumers.size > 100, "most connections can be used for waiting")
  check(consumers[consumers.size - 1].receive() == "bye busy", "the last consumer is refused")

  var producer = Client()
  check(producer.ask("submit {record(1)}") == "ok", "a producer still gets in")
  check(consumers[0].receive() == "completion {record(1)}", "the first consumer is served")
}

const client_count = 8
const records_per_client = 5000

fn produce(producer: Int) {
  var client = Client()
  for id in producer * records_per_client..(producer + 1) * records_per_client {
    loop {
      reply = client.ask("submit {record(id)}")
      if reply == "ok" { break }
      check(reply == "full", "a submit is accepted or refused as full")
    }
  }
}

// Returns the ids that it received.
fn consume() -> List<Int> {
  var client = Client(), ids = List<Int>(), latest = List.filled(client_count, -1)
  for _ in 0..records_per_client {
    reply = client.ask("pop")
    id = reply.trim_prefix("completion ").first_bytes(32).parse_digits(16) else panic("no id")
    check(reply == "completion {record(id)}", "a record arrives unchanged")
    check(id > latest[id / records_per_client], "each producer's records arrive in order")
    latest[id / records_per_client] = id
    ids.push(id)
  }

  ids
}

fn many_clients_lose_and_repeat_nothing() {
  (_, received) = tasks.all(
    () => tasks.map_index(client_count, producer => produce(producer)),
    () => tasks.map_index(client_count, _ => consume()),
  )

  all_ids = List.filled_by(client_count * records_per_client, id => id)
  check(received.join([]).sorted() == all_ids, "every record is popped exactly once")
}

// Submits records in batches until the ring is exactly full, and then pops the oldest of them.
fn large_ring_fills_to_the_last_byte(capacity: Int) {
  batch_size = 512
  batch = "submit {record(1)}\n".repeat(batch_size)
  var client = Client()
  for _ in 0..capacity / 32 / batch_size {
    client.send(batch)
    for _ in 0..batch_size { check(client.receive() == "ok", "there's room") }
  }

  check(client.ask("submit {record(0)}") == "full", "a full ring refuses a short record")
  check(client.ask("status").starts_with("used={capacity} "), "every byte is in use")
  check(client.ask("pop") == "completion {record(1)}", "a full ring can be popped")
  check(client.ask("submit {record(2)}") == "ok", "a pop makes room")
}

fn main() {
  with_server(112, _ => many_clients_lose_and_repeat_nothing())
  with_server(1 << 30, _ => large_ring_fills_to_the_last_byte(1 << 30))
  with_server(64, server => dead_consumer_takes_nothing(server))

  few_files = exec.ResourceLimit { resource: :files, soft: 256, hard: 256 }
  with_server(64, limits: [few_files], _ => waiting_consumers_leave_room_for_a_producer())
}
