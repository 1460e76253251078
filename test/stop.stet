// Checks on real sockets that the log of a stop covers every completion that may have been lost.
import exec
import net
import tasks
import ./harness { Client, check, is_listening, start_server }

const capacity = 1 << 20
const long_size = 32

// Starts a server that has accepted `count` long completions.
fn start_with(count: Int) -> exec.Child {
  server = start_server(capacity, log: :pipe)
  check(is_listening(server), "the server starts")

  var producer = Client()
  for start in 0..count by 100 {
    producer.send(List.filled_by(100, id => "submit {(start + id).hex(64)}\n").join(""))
    for _ in 0..100 { check(producer.receive() == "ok", "there's room") }
  }

  server
}

// Returns once the ring has no more than `count` completions left.
fn await_ring_size(count: Int) {
  var operator = Client()
  for _ in 0..1000 {
    used = number_in([operator.ask("status").cut(' ').0], "used=", "") else panic("no status")
    if used <= count * long_size { return }
    _ = tasks.sleep(10ms)
  }

  panic("failed: the completions are popped")
}

// Returns the number in the one line that has it between `before` and `after`.
fn number_in(lines: [Str], before: Str, after: Str) -> Int? {
  numbers = lines.filter_map(line => line.strip_prefix(before)?.strip_suffix(after)?.to_int())
  check(numbers.size <= 1, "a line is logged only once")
  numbers.first()
}

// The completions that a server's log gives, or none where it has no such line.
data Report { in_ring: Int?, on_their_way: Int? }

fn send_sigterm(server: exec.Child) {
  check(Exec.signal(server, :term, false) is :done, "the signal is sent")
}

fn await_report(server: exec.Child) -> Report {
  log = read_rest(Exec.stream(server, :error) else panic("no log"))
  check(Exec.wait(server) is :exited(0), "the server stops cleanly")

  ring_bytes = number_in(log.lines(), "stopped with ", " bytes still in the ring, which are lost")
  Report {
    in_ring: ring_bytes.map(bytes => bytes / long_size),
    on_their_way: number_in(
      log.lines(),
      "stopped with up to ",
      " completions on their way to consumers, which may be lost",
    ),
  }
}

fn stop(server: exec.Child) -> Report {
  send_sigterm(server)
  await_report(server)
}

// Reads until the stream ends or is reset.
fn read_rest(stream: net.ConnId) -> Text {
  var bytes = List<u8>()
  while tasks.limit_waits(20s, () => Net.read(stream, edit bytes, 1 << 16)) is :ok(_) {}
  bytes.utf8_lossy()
}

// A last line that has no LF was cut short.
fn whole_completions(replies: Str) -> Int {
  replies.bytes[..replies.find_last('\n') else 0].utf8_lossy().count("completion ")
}

// A request to a server that has gone resets the connection, which discards what hadn't arrived.
fn pop_again_and_read(consumer: Client) -> Int {
  _ = Net.write_some(consumer.socket, "pop\n")
  _ = tasks.sleep(100ms)
  whole_completions(read_rest(consumer.socket.id()))
}

fn consumer_with_pops(count: Int) -> Client {
  var consumer = Client()
  consumer.send("pop\n".repeat(count))
  consumer
}

fn paused_consumer_is_reported() {
  server = start_with(3000)
  consumer = consumer_with_pops(3000)
  await_ring_size(0)

  count = stop(server).on_their_way else panic("failed: the loss is logged")
  received = pop_again_and_read(consumer)
  check(3000 - received <= count <= 3000, "{count} covers what's missing from {received}")
}

fn consumers_that_are_cut_off_are_reported_together() {
  server = start_with(30_000)
  consumers = [consumer_with_pops(30_000), consumer_with_pops(30_000)]
  await_ring_size(27_000)

  report = stop(server)
  in_ring = report.in_ring else panic("failed: the ring's bytes are logged")
  count = report.on_their_way else panic("failed: the loss is logged")
  received = pop_again_and_read(consumers[0]) + pop_again_and_read(consumers[1])
  check(in_ring + count + received >= 30_000, "every completion is accounted for")
  check(count <= 30_000 - in_ring, "no more are reported than were popped")
}

fn completions_that_have_arrived_are_not_reported() {
  server = start_with(100)
  consumer = consumer_with_pops(100)
  await_ring_size(0)

  check(stop(server) == Report { in_ring: none, on_their_way: none }, "nothing is logged")
  check(whole_completions(read_rest(consumer.socket.id())) == 100, "nothing was lost")
}

fn main() {
  paused_consumer_is_reported()
  consumers_that_are_cut_off_are_reported_together()
  completions_that_have_arrived_are_not_reported()
}
