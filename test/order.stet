// Checks under load that every record is popped once and in order, and goes to the consumer that
// came first.
import exec
import net
import tasks
import ./harness {
  Client, check, expect_blocked, expect_waiting, long, record, send_signal, short, submit_records,
  with_server,
}

// ## Producers that wait for each reply

const client_count = 8
const records_per_client = 5000

fn produce(producer: Int) {
  var client = Client()
  for id in producer * records_per_client..(producer + 1) * records_per_client {
    loop {
      reply = client.ask("submit {record(id)}")
      if reply == "ok" { break }
      check(reply == "full", "a submit is accepted or refused as full")
    }
  }
}

// Returns the ids that it received.
fn consume() -> List<Int> {
  var client = Client(), ids = List<Int>(), latest = List.filled(client_count, -1)
  for _ in 0..records_per_client {
    reply = client.ask("pop")
    id = reply.trim_prefix("completion ").first_bytes(32).parse_digits(16) else panic("no id")
    check(reply == "completion {record(id)}", "a record arrives unchanged")
    check(id > latest[id / records_per_client], "each producer's records arrive in order")
    latest[id / records_per_client] = id
    ids.push(id)
  }

  ids
}

fn many_clients_lose_and_repeat_nothing() {
  (_, received) = tasks.all(
    () => tasks.map_index(client_count, producer => produce(producer)),
    () => tasks.map_index(client_count, _ => consume()),
  )

  all_ids = List.filled_by(client_count * records_per_client, id => id)
  check(received.join([]).sorted() == all_ids, "every record is popped exactly once")
}

// ## Producers that stream

// Each producer's records are numbered from `producer * count`. Every third sends long ones.
fn streamed_record(id: Int, count: Int) -> Text {
  if id / count % 3 == 2 { long(id) } else { short(id) }
}

// Sends its puts without waiting for the replies, which it reads as they come.
fn stream(producer: Int, count: Size, line_size: Size) {
  puts = List.filled_by(count, index => {
    "put {streamed_record(producer * count + index, count)}".pad_end(line_size) + "\n"
  })

  client = Client()
  socket = client.socket
  var replies = List<u8>()
  _ = tasks.all(
    () => while Net.read(socket, edit replies, 1 << 16) is :ok(_) {},
    () => {
      check(Net.write(socket, puts.join("")) is :sent, "the puts are sent")
      Net.shutdown(socket)
    },
  )

  check(replies == "ok\n".repeat(count), "every put gets ok, and nothing else is sent")
}

fn drain_streams(producers: Size, count: Size) {
  expect_blocked(producers)
  _ = tasks.sleep(2s)
  var consumer = Client(), next = List.filled_by(producers, producer => producer * count)
  for _ in 0..producers * count by 100 {
    consumer.send("pop\n".repeat(100))
    for _ in 0..100 {
      reply = consumer.receive()
      id = reply.trim_prefix("completion ").parse_digits(16) else panic("no id")
      check(reply == "completion {streamed_record(id, count)}", "a record arrives unchanged")
      check(id == next[id / count], "each producer's records arrive once, and in order")
      next[id / count] += 1
    }
  }

  check(consumer.ask("status").starts_with("used=0 "), "nothing is left")
}

fn streams_keep_their_order(producers: Size, count: Size, line_size: Size) {
  _ = tasks.all(
    () => tasks.each_index(producers, producer => stream(producer, count, line_size)),
    () => drain_streams(producers, count),
  )
}

// ## Consumers that come together

// A pool of consumers starts up, and its connections are all there before the server takes any.
fn burst_of_new_consumers_keeps_its_order(server: exec.Child, has_to_wait: Bool) {
  count = 100
  if not has_to_wait { submit_records(count) }

  send_signal(server, :stop)
  var consumers = List<Client>()
  for _ in 0..count {
    var consumer = Client()
    consumer.send("pop\n")
    consumers.push(consumer)
  }

  send_signal(server, :cont)
  if has_to_wait {
    expect_waiting(count)
    submit_records(count)
  }

  for id, edit consumer in consumers {
    check(consumer.receive() == "completion {record(id)}", "the first to come is served first")
  }
}

fn main() {
  with_server(112, _ => many_clients_lose_and_repeat_nothing())
  with_server(1024, _ => streams_keep_their_order(3, 40_000, line_size: 0))

  // These are all the producers that it allows, and they send more than twice its memory.
  with_server(1024, memory: 16 << 20, _ => streams_keep_their_order(18, 8000, line_size: 256))

  for has_to_wait in [true, false] {
    with_server(1 << 20, server => burst_of_new_consumers_keeps_its_order(server, has_to_wait))
  }
}
