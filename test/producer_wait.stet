// Checks how a producer's wait for room ends, when its time is up or its connection is reset.
import net
import tasks
import ./harness { Client, blocked_by, check, expect_blocked, long, put_shorts, short, with_server }

// What a waiting producer does before its connection is reset.
type Prelude = nothing | shut_down | send_far_ahead

fn reset_producer_leaves_the_queue(prelude: Prelude) {
  put_shorts(3)
  var a = blocked_by(long(4), 1), b = blocked_by(short(5), 2), c = blocked_by(short(6), 3)
  match prelude {
    :nothing => {}
    :shut_down => Net.shutdown(a.socket)
    :send_far_ahead => a.put_far_ahead()
  }

  _ = tasks.sleep(300ms)
  expect_blocked(3)
  net.reset(a.socket)
  check(b.receive() == "ok", "the next in the queue is accepted")
  check(
    b.ask("status") == "used=64 capacity=64 head=0 tail=0 waiting=0 oldest={short(1)} blocked=1",
    "the last one still waits",
  )

  for id in [1, 2, 3, 5, 6] {
    check(b.ask("pop") == "completion {short(id)}", "the order is kept")
  }

  check(c.receive() == "ok", "the last one is accepted")
}

fn time_never_runs_out_early() {
  put_shorts(4)
  var producer = Client()
  for ms in 1..=30 {
    began = Clock.monotonic()
    check(producer.ask("put {short(5)} {ms}") == "full", "the time runs out")
    check(Clock.monotonic() - began >= Duration.from_ms(ms), "it waited {ms} ms")
  }
}

fn main() {
  with_server(64, _ => time_never_runs_out_early())
  for prelude in Prelude.all {
    with_server(64, _ => reset_producer_leaves_the_queue(prelude))
  }
}
