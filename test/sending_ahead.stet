// Checks what a waiting consumer may send ahead: all of it is answered, up to the limit.
import net
import tasks
import ./harness { Client, check, expect_waiting, long, record, submit_records, with_server }

// ## What's sent ahead is answered

fn pop_for(record: Str) -> Str {
  if record.size == 32 { "pop short\n" } else { "pop long\n" }
}

// Sends the requests without waiting for the replies, which it reads as they come.
fn exchange(requests: Str, expected: Str) {
  client = Client()
  socket = client.socket
  var replies = List<u8>()
  _ = tasks.all(
    () => while replies.size < expected.size
      and Net.read(socket, edit replies, 1 << 16) is :ok(_) {},
    () => check(Net.write(socket, requests) is :sent, "the requests are sent"),
  )

  check(replies == expected, "every request gets its reply, in order")
  client.leave()
}

// Sends a pop of the right size for each of the records.
fn consume(records: [Text]) {
  exchange(
    records.map(each => pop_for(each)).join(""),
    records.map(each => "completion {each}\n").join(""),
  )
}

fn produce_later(records: [Text]) {
  _ = tasks.sleep(2s)
  exchange(records.map(each => "put {each}\n").join(""), "ok\n".repeat(records.size))
}

fn pops_sent_far_ahead_are_answered(records: [Text]) {
  _ = tasks.all(() => consume(records), () => produce_later(records))
}

fn each_worker_gets_its_own_size(records: [Text]) {
  _ = tasks.all(
    () => consume(records.filter(each => each.size == 32)),
    () => consume(records.filter(each => each.size == 64)),
    () => produce_later(records),
  )
}

// ## The limit

fn largest_backlog_is_answered() {
  count = (1 << 20) / 8
  var consumer = Client()
  for _ in 0..3 {
    consumer.send("pop\n" + "status \n".repeat(count))
    expect_waiting(1)
    _ = tasks.sleep(100ms)
    submit_records(1)
    consumer.expect_records(1)
    for _ in 0..count { check(consumer.receive().starts_with("used=0 "), "a status") }
  }

  consumer.send("pop\n" + "status \n".repeat(2 * count))
  check(consumer.receive() == "bye busy", "a larger one is refused")
}

// The first pop is the one that waits. Behind it are as many changes of form as `limit` has bytes.
fn changes_of_form_are_limited(limit: Size) {
  pops = "pop\n" + "pop short\npop long\n".repeat(limit / 2) + "pop\n"
  var consumer = Client(), producer = Client()

  // A line that has only partly arrived counts too, so leave some room until the end.
  consumer.send(pops.first_bytes(pops.size - 190))
  _ = tasks.sleep(1s)
  consumer.send(pops.last_bytes(190))
  _ = tasks.sleep(500ms)
  expect_waiting(1)

  consumer.send("pop long\n")
  check(consumer.receive() == "bye busy", "one more is refused")
  check(producer.ask("submit {record(0)}") == "ok", "a submit")
  check(producer.ask("pop") == "completion {record(0)}", "the refused consumer took nothing")
}

fn main() {
  longs = List.filled_by(200_000, index => long(index + 1))
  with_server(64, _ => pops_sent_far_ahead_are_answered(longs))

  mixed = List.filled_by(200_000, id => record(id))
  with_server(64, _ => pops_sent_far_ahead_are_answered(mixed))
  with_server(64, memory: 16 << 20, _ => each_worker_gets_its_own_size(mixed))

  with_server(64, _ => largest_backlog_is_answered())
  with_server(64, _ => changes_of_form_are_limited(1 << 20))
  with_server(64, memory: 16 << 20, _ => changes_of_form_are_limited(16 << 10))
}
