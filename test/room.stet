// Checks on real sockets that producers wait their turn for room.
import exec
import net
import tasks
import ./harness {
  Client, blocked_by, check, expect_blocked, long, put_shorts, send_signal, short, with_server,
}

// What a waiting producer does before its connection is reset.
type Prelude = nothing | shut_down | send_far_ahead

fn reset_producer_leaves_the_line(prelude: Prelude) {
  put_shorts(3)
  var a = blocked_by(long(4), 1), b = blocked_by(short(5), 2), c = blocked_by(short(6), 3)
  match prelude {
    :nothing => {}
    :shut_down => Net.shutdown(a.socket)
    :send_far_ahead => a.put_far_ahead()
  }

  _ = tasks.sleep(300ms)
  expect_blocked(3)
  net.reset(a.socket)
  check(b.receive() == "ok", "the next in line is accepted")
  check(
    b.ask("status") == "used=64 capacity=64 head=0 tail=0 waiting=0 oldest={short(1)} blocked=1",
    "the last one still waits",
  )

  for id in [1, 2, 3, 5, 6] {
    check(b.ask("pop") == "completion {short(id)}", "the order is kept")
  }

  check(c.receive() == "ok", "the last one is accepted")
}

// When the first in line goes, there's room for the second.
fn stop_accepts_no_waiting_record(server: exec.Child) {
  put_shorts(3)
  var a = blocked_by(long(4), 1), b = blocked_by(short(5), 2)
  b.put_far_ahead()

  send_signal(server, :term)
  check(a.receive() == "bye stopping", "the first in line is told")
  check(b.receive() == "bye stopping", "so is one that has sent far ahead")
}

fn time_never_runs_out_early() {
  put_shorts(4)
  var producer = Client()
  for ms in 1..=30 {
    began = Clock.monotonic()
    check(producer.ask("put {short(5)} {ms}") == "full", "the time runs out")
    check(Clock.monotonic() - began >= Duration.from_ms(ms), "it waited {ms} ms")
  }
}

// ## Many producers

// Each producer's records are numbered from `producer * count`. Every third sends long ones.
fn streamed_record(id: Int, count: Int) -> Text {
  if id / count % 3 == 2 { long(id) } else { short(id) }
}

// Sends its puts without waiting for the replies, which it reads as they come.
fn stream(producer: Int, count: Size, line_size: Size) {
  puts = List.filled_by(count, index => {
    "put {streamed_record(producer * count + index, count)}".pad_end(line_size) + "\n"
  })

  client = Client()
  socket = client.socket
  var replies = List<u8>()
  _ = tasks.all(
    () => while Net.read(socket, edit replies, 1 << 16) is :ok(_) {},
    () => {
      check(Net.write(socket, puts.join("")) is :sent, "the puts are sent")
      Net.shutdown(socket)
    },
  )

  check(replies == "ok\n".repeat(count), "every put gets ok, and nothing else is sent")
}

fn drain_streams(producers: Size, count: Size) {
  expect_blocked(producers)
  _ = tasks.sleep(2s)
  var consumer = Client(), next = List.filled_by(producers, producer => producer * count)
  for _ in 0..producers * count by 100 {
    consumer.send("pop\n".repeat(100))
    for _ in 0..100 {
      reply = consumer.receive()
      id = reply.trim_prefix("completion ").parse_digits(16) else panic("no id")
      check(reply == "completion {streamed_record(id, count)}", "a record arrives unchanged")
      check(id == next[id / count], "each producer's records arrive once, and in order")
      next[id / count] += 1
    }
  }

  check(consumer.ask("status").starts_with("used=0 "), "nothing is left")
}

fn streams_keep_their_order(producers: Size, count: Size, line_size: Size) {
  _ = tasks.all(
    () => tasks.each_index(producers, producer => stream(producer, count, line_size)),
    () => drain_streams(producers, count),
  )
}

fn main() {
  with_server(64, _ => time_never_runs_out_early())
  with_server(1024, _ => streams_keep_their_order(3, 40_000, line_size: 0))

  // These are all the producers that it allows, and they send more than twice its memory.
  with_server(1024, memory: 16 << 20, _ => streams_keep_their_order(18, 8000, line_size: 256))
  with_server(64, server => stop_accepts_no_waiting_record(server))
  for prelude in Prelude.all {
    with_server(64, _ => reset_producer_leaves_the_line(prelude))
  }
}
