// Checks what the server does with its options: the largest ring, and the ones that it refuses.
import exec
import ./harness { Client, check, is_listening, record, start_server, with_server }

// Submits records in batches until the ring is exactly full, and then pops the oldest of them.
fn large_ring_fills_to_the_last_byte(capacity: Int) {
  batch_size = 512
  batch = "submit {record(1)}\n".repeat(batch_size)
  var client = Client()
  for _ in 0..capacity / 32 / batch_size {
    client.send(batch)
    for _ in 0..batch_size { check(client.receive() == "ok", "there's room") }
  }

  check(client.ask("submit {record(0)}") == "full", "a full ring refuses a short record")
  check(client.ask("status").starts_with("used={capacity} "), "every byte is in use")
  check(client.ask("pop") == "completion {record(1)}", "a full ring can be popped")
  check(client.ask("submit {record(2)}") == "ok", "a pop makes room")
}

fn ring_that_leaves_no_room_is_a_bad_option(capacity: Int, memory: Int) {
  server = start_server(capacity, memory: memory)
  check(not is_listening(server), "a server that couldn't answer doesn't listen")
  check(Exec.wait(server) is :exited(2), "it exits as for any bad option")
}

fn main() {
  with_server(1 << 30, _ => large_ring_fills_to_the_last_byte(1 << 30))
  for capacity in [44 << 20, 1 << 30] {
    ring_that_leaves_no_room_is_a_bad_option(capacity, 48 << 20)
  }
}
