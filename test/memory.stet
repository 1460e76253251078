// Checks that clients who keep to the protocol can't run the built server out of memory.
import tasks
import ./harness { Client, check, expect_waiting, fill, with_server }

// That many lines of this make 1 MiB, which is the most that may follow a waiting pop.
const largest_backlog = 4096

fn long_status() -> Text { "status".pad_end(255) + "\n" }

// Together these send more than the server's memory, but only one at a time.
fn answered_requests_take_no_memory() {
  var consumers = List<Client>()
  for _ in 0..50 {
    var consumer = Client()
    consumer.send("pop\n" + long_status().repeat(largest_backlog))
    expect_waiting(1)
    _ = tasks.sleep(20ms)
    fill(1)
    consumer.expect_records(1)
    for _ in 0..largest_backlog { check(consumer.receive().starts_with("used=0 "), "a status") }
    consumers.push(consumer)
  }
}

fn main() {
  with_server(64, memory: 48 << 20, _ => answered_requests_take_no_memory())
}
