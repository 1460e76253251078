// Checks what the server does with its options: the largest ring, and options that it can't use.
import exec
import ./harness {
  Client, ask_once, check, is_listening, read_stream, record, short, start_server, with_server,
}

// Submits records in batches until the ring is exactly full, and then pops the oldest of them.
fn large_ring_fills_to_the_last_byte(capacity: Int) {
  batch_size = 512
  batch = "submit {record(1)}\n".repeat(batch_size)
  var client = Client()
  for _ in 0..capacity / 32 / batch_size {
    client.send(batch)
    for _ in 0..batch_size { check(client.receive() == "ok", "there's room") }
  }

  check(client.ask("submit {record(0)}") == "full", "a full ring refuses a short record")
  check(client.ask("status").starts_with("used={capacity} "), "every byte is in use")
  check(client.ask("pop") == "completion {record(1)}", "a full ring can be popped")
  check(client.ask("submit {record(2)}") == "ok", "a pop makes room")
}

fn ring_that_leaves_no_room_is_a_bad_option(capacity: Int, memory: Int) {
  server = start_server(capacity, memory: memory)
  check(not is_listening(server), "a server that couldn't answer doesn't listen")
  check(Exec.wait(server) is :exited(2), "it exits as for any bad option")
}

fn second_server_on_the_same_address_does_no_harm() {
  check(ask_once("submit {short(1)}") == "ok", "a submit")
  second = start_server(64, log: :pipe)
  printed = read_stream(second, :output) + read_stream(second, :error)
  check(not printed.contains("listening on"), "the second doesn't say that it's listening")
  check(Exec.wait(second) is :exited(1), "it exits with 1")
  check(ask_once("pop") == "completion {short(1)}", "the first keeps its ring")
}

fn main() {
  with_server(64, _ => second_server_on_the_same_address_does_no_harm())
  with_server(1 << 30, _ => large_ring_fills_to_the_last_byte(1 << 30))
  for capacity in [44 << 20, 1 << 30] {
    ring_that_leaves_no_room_is_a_bad_option(capacity, 48 << 20)
  }
}
