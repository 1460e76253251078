// Checks on real sockets that producers wait their turn for room.
import exec
import net
import tasks
import ./harness { Client, check, expect_blocked, with_server }

fn short(id: Int) -> Text { id.hex(32) }

fn long(id: Int) -> Text { id.hex(64) }

// Puts the short records from 1 to `count` into the ring, and leaves.
fn fill(count: Int) {
  var producer = Client()
  for id in 1..=count {
    check(producer.ask("put {short(id)}") == "ok", "there's room")
  }

  Net.shutdown(producer.socket)
  check(producer.socket.next() is none, "the connection ends")
}

// Returns a new producer, once it's in line at `position`, counting from 1.
fn blocked_by(record: Str, position: Int) -> Client {
  var producer = Client()
  producer.send("put {record}\n")
  expect_blocked(position)
  producer
}

// Sends puts until the systems' buffers are full.
fn send_far_ahead(producer: Client) {
  puts = "put {short(0)}\n".repeat(200_000)
  check(
    tasks.limit_waits(300ms, () => Net.write(producer.socket, puts)) is :timed_out,
    "it's slowed",
  )
}

// What a waiting producer does before its connection is reset.
type Prelude = nothing | shut_down | send_far_ahead

fn reset_producer_leaves_the_line(prelude: Prelude) {
  fill(3)
  var a = blocked_by(long(4), 1), b = blocked_by(short(5), 2), c = blocked_by(short(6), 3)
  match prelude {
    :nothing => {}
    :shut_down => Net.shutdown(a.socket)
    :send_far_ahead => send_far_ahead(a)
  }

  _ = tasks.sleep(300ms)
  expect_blocked(3)
  net.reset(a.socket)
  check(b.receive() == "ok", "the next in line is accepted")
  check(
    b.ask("status") == "used=64 capacity=64 head=0 tail=0 waiting=0 oldest={short(1)} blocked=1",
    "the last one still waits",
  )

  for id in [1, 2, 3, 5, 6] {
    check(b.ask("pop") == "completion {short(id)}", "the order is kept")
  }

  check(c.receive() == "ok", "the last one is accepted")
}

// The signal and a pop that makes room reach the server together.
fn stop_accepts_no_waiting_record(server: exec.Child) {
  fill(4)
  var consumer = Client(), a = blocked_by(short(5), 1), b = blocked_by(short(6), 2)
  check(consumer.ask("status").ends_with(" blocked=2"), "the consumer is connected")
  send_far_ahead(b)

  check(Exec.signal(server, :stop, false) is :done, "the signal is sent")
  _ = tasks.sleep(100ms)
  check(Exec.signal(server, :term, false) is :done, "the signal is sent")
  consumer.send("pop\n")
  check(Exec.signal(server, :cont, false) is :done, "the signal is sent")

  check(a.receive() == "bye stopping", "the first in line is told")
  check(b.receive() == "bye stopping", "so is one that has sent far ahead")
}

fn main() {
  with_server(64, server => stop_accepts_no_waiting_record(server))
  for prelude in Prelude.all {
    with_server(64, _ => reset_producer_leaves_the_line(prelude))
  }
}
