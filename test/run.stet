// Checks the built server for what a simulation can't show: load and size.
import tasks
import ./harness { Client, check, record, with_server }

const client_count = 8
const records_per_client = 5000

fn produce(producer: Int) {
  var client = Client()
  for id in producer * records_per_client..(producer + 1) * records_per_client {
    loop {
      reply = client.ask("submit {record(id)}")
      if reply == "ok" { break }
      check(reply == "full", "a submit is accepted or refused as full")
    }
  }
}

// Returns the ids that it received.
fn consume() -> List<Int> {
  var client = Client(), ids = List<Int>(), latest = List.filled(client_count, -1)
  for _ in 0..records_per_client {
    reply = client.ask("pop")
    id = reply.trim_prefix("completion ").first_bytes(32).parse_digits(16) else panic("no id")
    check(reply == "completion {record(id)}", "a record arrives unchanged")
    check(id > latest[id / records_per_client], "each producer's records arrive in order")
    latest[id / records_per_client] = id
    ids.push(id)
  }

  ids
}

fn many_clients_lose_and_repeat_nothing() {
  (_, received) = tasks.all(
    () => tasks.map_index(client_count, producer => produce(producer)),
    () => tasks.map_index(client_count, _ => consume()),
  )

  all_ids = List.filled_by(client_count * records_per_client, id => id)
  check(received.join([]).sorted() == all_ids, "every record is popped exactly once")
}

// Submits records in batches until the ring is exactly full, and then pops the oldest of them.
fn large_ring_fills_to_the_last_byte(capacity: Int) {
  batch_size = 512
  batch = "submit {record(1)}\n".repeat(batch_size)
  var client = Client()
  for _ in 0..capacity / 32 / batch_size {
    client.send(batch)
    for _ in 0..batch_size { check(client.receive() == "ok", "there's room") }
  }

  check(client.ask("submit {record(0)}") == "full", "a full ring refuses a short record")
  check(client.ask("status").starts_with("used={capacity} "), "every byte is in use")
  check(client.ask("pop") == "completion {record(1)}", "a full ring can be popped")
  check(client.ask("submit {record(2)}") == "ok", "a pop makes room")
}

fn main() {
  with_server(112, _ => many_clients_lose_and_repeat_nothing())
  with_server(1 << 30, _ => large_ring_fills_to_the_last_byte(1 << 30))
}
