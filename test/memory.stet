// Checks that clients who keep to the protocol can't run the built server out of memory.
import net
import tasks
import ./harness {
  Client, all_consumers, check, expect_waiting, record, submit_records, with_server,
}

// That many lines of this make 1 MiB, which is the most that may follow a waiting pop.
const largest_backlog = 4096

fn long_status() -> Text { "status".pad_end(255) + "\n" }

// Together these send more than the server's memory, but only one at a time.
fn answered_requests_take_no_memory() {
  var consumers = List<Client>()
  for _ in 0..80 {
    var consumer = Client()
    consumer.send("pop\n" + long_status().repeat(largest_backlog))
    expect_waiting(1)
    _ = tasks.sleep(20ms)
    submit_records(1)
    consumer.expect_records(1)
    for _ in 0..largest_backlog { check(consumer.receive().starts_with("used=0 "), "a status") }
    consumers.push(consumer)
  }
}

// Each consumer has completions on their way to it when it sends its backlog.
fn backlogs_lose_no_completions() {
  count = 3000
  var consumers = List<Client>(), operator = Client()
  for _ in 0..40 {
    submit_records(count)
    var consumer = Client()
    consumer.send("pop\n".repeat(count))
    while not operator.ask("status").starts_with("used=0 ") { _ = tasks.sleep(1ms) }
    consumers.push(consumer)
  }

  for edit consumer in consumers {
    consumer.send("pop\n" + long_status().repeat(largest_backlog))
  }

  _ = tasks.sleep(500ms)
  for edit consumer in consumers { consumer.expect_records(count) }
}

// What a consumer may do that makes the server hold memory for it.
type Habit =
  | waits
  | pops_far_ahead
  | leaves_replies_unread
  | small_backlog
  | large_backlog
  | mixed_pops

// The completions that are submitted for such a consumer, and what it sends without reading.
table load_of(habit: Habit) -> (Int, Text) {
  :waits                 => (0, "pop\n".repeat(50_000))
  :pops_far_ahead        => (8000, "pop\n".repeat(50_000))
  :leaves_replies_unread => (0, "status\n".repeat(30_000))
  :small_backlog         => (3000, "pop\n".repeat(3001) + long_status().repeat(64))
  :large_backlog         => (3000, "pop\n".repeat(3001) + long_status().repeat(largest_backlog))
  :mixed_pops            => (3000, "pop short\npop\n".repeat(9000))
}

// Returns how many of them the ring took.
fn submit_many(edit producer: Client, count: Int) -> Int {
  var accepted = 0
  for _ in 0..count by 1000 {
    producer.send("submit {record(0)}\n".repeat(1000))
    for _ in 0..1000 {
      if producer.receive() == "ok" { accepted += 1 }
    }
  }

  accepted
}

// Leaves as README.md says to, and returns how many completions arrived.
fn completions_on_leaving(consumer: Client) -> Int {
  Net.shutdown(consumer.socket)
  var rest = List<u8>()
  while consumer.socket.next() is some(piece) { rest.extend(piece) }
  rest.utf8_lossy().count("completion {record(0)}\n")
}

fn full_server_loses_nothing(habit: Habit) {
  (completions, requests) = load_of(habit)
  var consumers = all_consumers(), producer = Client(), accepted = 0
  for edit consumer in consumers {
    accepted += submit_many(edit producer, completions)
    consumer.send(requests)
    _ = tasks.sleep(5ms)
  }

  var newcomer = Client()
  accepted += submit_many(edit newcomer, 1000)

  received = tasks.map(consumers, consumer => completions_on_leaving(consumer)).sum()
  used_in_ring = "used={16 * (accepted - received)} "
  check(newcomer.ask("status").starts_with(used_in_ring), "every completion is somewhere")
}

fn main() {
  with_server(64, memory: 96 << 20, _ => answered_requests_take_no_memory())
  with_server(1 << 20, memory: 48 << 20, _ => backlogs_lose_no_completions())

  for (ring_mib, memory_mib) in [(1, 16), (1, 64), (32, 48), (512, 768)] {
    for habit in Habit.all {
      with_server(ring_mib << 20, memory: memory_mib << 20, _ => full_server_loses_nothing(habit))
    }
  }
}
