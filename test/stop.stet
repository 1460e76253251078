// Checks what signals do, and that the log of a stop covers every completion that may be lost.
import exec
import net
import tasks
import ./harness {
  Client, ask_once, await_port, await_status, blocked_by, check, expect_waiting, is_listening, long,
  put_shorts, read_rest, read_stream, send_signal, short, start_server, with_server,
}

const capacity = 1 << 20
const long_size = 32

// Each has a port of its own, since a stop takes seconds and many are tried at once.
type Server { process: exec.Child, port: net.Port }

// Starts a server that has accepted `count` long completions.
fn start_with(count: Int) -> Server {
  process = start_server(capacity, log: :pipe, port: 0)
  port = await_port(process)

  var producer = Client(port)
  for start in 0..count by 100 {
    producer.send(List.filled_by(100, id => "submit {long(start + id)}\n").join(""))
    for _ in 0..100 { check(producer.receive() == "ok", "there's room") }
  }

  Server { process, port }
}

// Returns once the ring has no more than `count` completions left.
fn await_ring_size(server: Server, count: Int) {
  await_status("used", server.port, used => used <= count * long_size)
}

// Returns the number in the one line that has it between `before` and `after`.
fn number_in(lines: [Str], before: Str, after: Str) -> Int? {
  numbers = lines.filter_map(line => line.strip_prefix(before)?.strip_suffix(after)?.to_int())
  check(numbers.size <= 1, "a line is logged only once")
  numbers.first()
}

// The completions that a server's log gives, or none where it has no such line.
data Report { in_ring: Int?, on_their_way: Int? }

fn await_report(server: Server) -> Report {
  log = read_stream(server.process, :error)
  check(Exec.wait(server.process) is :exited(0), "the server stops cleanly")

  ring_bytes = number_in(log.lines(), "stopped with ", " bytes still in the ring, which are lost")
  Report {
    in_ring: ring_bytes.map(bytes => bytes / long_size),
    on_their_way: number_in(
      log.lines(),
      "stopped with up to ",
      " completions on their way to consumers, which may be lost",
    ),
  }
}

fn stop(server: Server) -> Report {
  send_signal(server.process, :term)
  await_report(server)
}

// A last line that has no LF was cut short.
fn whole_completions(replies: Str) -> Int {
  replies.bytes[..replies.find_last('\n') else 0].utf8_lossy().count("completion ")
}

// A request to a server that has gone resets the connection, which discards what hadn't arrived.
fn pop_again_and_read(consumer: Client) -> Int {
  _ = Net.write_some(consumer.socket, "pop\n")
  _ = tasks.sleep(100ms)
  whole_completions(read_rest(consumer.socket.id()))
}

fn consumer_with_pops(server: Server, count: Int) -> Client {
  var consumer = Client(server.port)
  consumer.send("pop\n".repeat(count))
  consumer
}

fn paused_consumer_is_reported() {
  server = start_with(3000)
  consumer = consumer_with_pops(server, 3000)
  await_ring_size(server, 0)

  count = stop(server).on_their_way else panic("failed: the loss is logged")
  received = pop_again_and_read(consumer)
  check(3000 - received <= count <= 3000, "{count} covers what's missing from {received}")
}

fn consumers_that_are_cut_off_are_reported_together() {
  server = start_with(30_000)
  consumers = [consumer_with_pops(server, 30_000), consumer_with_pops(server, 30_000)]
  await_ring_size(server, 27_000)

  report = stop(server)
  in_ring = report.in_ring else panic("failed: the ring's bytes are logged")
  count = report.on_their_way else panic("failed: the loss is logged")
  received = pop_again_and_read(consumers[0]) + pop_again_and_read(consumers[1])
  check(in_ring + count + received >= 30_000, "every completion is accounted for")
  check(count <= 30_000 - in_ring, "no more are reported than were popped")
}

fn completions_that_have_arrived_are_not_reported() {
  server = start_with(100)
  consumer = consumer_with_pops(server, 100)
  await_ring_size(server, 0)

  check(stop(server) == Report { in_ring: none, on_their_way: none }, "nothing is logged")
  check(whole_completions(read_rest(consumer.socket.id())) == 100, "nothing was lost")
}

// Only the last consumer has anything on its way, so the others' pops mustn't be in the count.
fn only_consumers_with_missing_completions_are_counted() {
  server = start_with(26_000)
  var reader = consumer_with_pops(server, 20_000)
  for _ in 0..20_000 {
    check(reader.receive().starts_with("completion "), "a completion")
  }

  dead = consumer_with_pops(server, 3000)
  paused = consumer_with_pops(server, 3000)
  await_ring_size(server, 0)
  Net.close(dead.socket)

  count = stop(server).on_their_way else panic("failed: the loss is logged")
  check(3000 - pop_again_and_read(paused) <= count <= 3000, "{count} is for one consumer")
}

fn sigint_stops_the_server() {
  server = start_server(64, log: :pipe)
  check(is_listening(server), "the server starts")
  check(ask_once("submit {short(1)}") == "ok", "a submit")
  var consumer = Client()
  consumer.send("pop long\n")
  expect_waiting(1)

  send_signal(server, :int)
  check(consumer.receive() == "bye stopping", "the consumer gets its goodbye")
  log = read_stream(server, :error)
  check(log.contains("stopped with 16 bytes still in the ring"), "the loss is logged")
  check(Exec.wait(server) is :exited(0), "the server stops cleanly")
}

fn sighup_changes_nothing() {
  server = start_with(0)
  var operator = Client(server.port), consumer = Client(server.port)
  check(operator.ask("submit {short(1)}") == "ok", "a submit")
  consumer.send("pop long\n")
  for _ in 0..2 {
    _ = tasks.sleep(200ms)
    send_signal(server.process, :hup)
  }

  _ = tasks.sleep(200ms)
  status = operator.ask("status") catch _ { panic("failed: the server goes on") }
  check(
    status == "used=16 capacity={capacity} head=0 tail=16 waiting=1 oldest={short(1)} blocked=0",
    "it keeps its ring and its clients",
  )

  send_signal(server.process, :term)
  check(consumer.receive() == "bye stopping", "the consumer gets its goodbye")
  log = read_stream(server.process, :error)
  check(log.contains("stopped with 16 bytes still in the ring"), "the loss is logged")
}

// When the first in the queue goes, there's room for the second.
fn stop_accepts_no_waiting_record(server: exec.Child) {
  put_shorts(3)
  var a = blocked_by(long(4), 1), b = blocked_by(short(5), 2)
  b.put_far_ahead()

  send_signal(server, :term)
  check(a.receive() == "bye stopping", "the first in the queue is told")
  check(b.receive() == "bye stopping", "so is one that has sent far ahead")
}

// ## Every state that a stop can find a consumer in

// Its completions fit in its own system's buffer, in the two systems' buffers, or in neither.
table Load  | pops: Int {
  arrived   | 100
  sent      | 3000
  backed_up | 20_000
}

// What it sends after its pops.
type Sequel = nothing | waiting_pop | nonsense | hang_up | few_statuses | endless_statuses

type Fate = stays_paused | reads_before | reads_during | dies_before | dies_during

fn send_sequel(edit consumer: Client, sequel: Sequel) {
  match sequel {
    :nothing => {}
    :waiting_pop => consumer.send("pop\n")
    :nonsense => consumer.send("nonsense\n")
    :hang_up => Net.shutdown(consumer.socket)
    :few_statuses => consumer.send("status\n".repeat(3000))

    // These go on until the server has stopped reading, because it's stuck in a write.
    :endless_statuses => while Net.unacked_bytes(consumer.socket) < 16 << 10 {
      consumer.send("status\n".repeat(1000))
      _ = tasks.sleep(1ms)
    }
  }

  _ = tasks.sleep(200ms)
}

// Reads no further than its last completion, and returns how many it got.
fn read_completions(consumer: Client, count: Int) -> Int {
  size = count * "completion {long(0)}\n".size
  var bytes = List<u8>()
  while bytes.size < size {
    wanted = size - bytes.size
    if tasks.limit_waits(20s, () => Net.read(consumer.socket, edit bytes, wanted)) is not :ok(_) {
      break
    }
  }

  whole_completions(bytes.utf8_lossy())
}

// A client that's silent, or that never pauses, may not be told until the stop is nearly over.
fn await_stopping(edit operator: Client) {
  while operator.ask("status") != "bye stopping" { _ = tasks.sleep(20ms) }
}

fn log_tells_the_truth(load: Load, sequel: Sequel, fate: Fate) {
  server = start_with(load.pops)
  var consumer = consumer_with_pops(server, load.pops), operator = Client(server.port), received = 0
  await_ring_size(server, max(load.pops - Load.sent.pops, 0))
  send_sequel(edit consumer, sequel)
  check(operator.ask("status").starts_with("used="), "an operator is connected")

  if fate is :reads_before { received = read_completions(consumer, load.pops) }
  if fate is :dies_before { Net.close(consumer.socket) }

  send_signal(server.process, :term)
  await_stopping(edit operator)
  _ = tasks.sleep(200ms)
  if fate is :reads_during { received = read_completions(consumer, load.pops) }
  if fate is :dies_during { Net.close(consumer.socket) }

  report = await_report(server)
  if fate is :stays_paused { received = pop_again_and_read(consumer) }

  popped = load.pops - (report.in_ring else 0)
  count = report.on_their_way else 0
  what = "{load}, {sequel}, {fate}: {popped} popped, {received} received, {count} reported"
  has_lost_some = load is not :arrived and fate is :stays_paused | :dies_during
  check((report.on_their_way is not none) == has_lost_some, "the line is due or not ({what})")
  check(count <= popped, "no more are reported than were popped ({what})")
  if fate is not :dies_before | :dies_during {
    check(received + count >= popped, "every completion is accounted for ({what})")
  }
}

fn main() {
  sigint_stops_the_server()
  sighup_changes_nothing()
  with_server(64, server => stop_accepts_no_waiting_record(server))

  states = Load.all.flat_map(load => Sequel.all.flat_map(sequel => {
    Fate.all.map(fate => (load, sequel, fate))
  }))

  _ = tasks.map(states, max_tasks: 12, ((load, sequel, fate)) => {
    log_tells_the_truth(load, sequel, fate)
  })

  paused_consumer_is_reported()
  consumers_that_are_cut_off_are_reported_together()
  completions_that_have_arrived_are_not_reported()
  only_consumers_with_missing_completions_are_counted()
}
