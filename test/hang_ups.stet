// Checks that a consumer which has hung up takes nothing more, whatever it sent before that.
import exec
import net
import tasks
import ./harness {
  Client, check, expect_waiting, long, record, send_signal, short, submit_records, with_server,
}

fn dead_consumer_takes_nothing(server: exec.Child) {
  var producer = Client()
  for id in 0..2 {
    check(producer.ask("submit {record(id)}") == "ok", "a submit")
  }

  // Pause the server, so that the requests and the hang-up reach it together.
  send_signal(server, :stop)
  var consumer = Client()
  consumer.send("pop\npop\n")
  Net.shutdown(consumer.socket)
  send_signal(server, :cont)

  check(consumer.socket.next() is none, "a consumer that has hung up is sent nothing")
  for id in 0..2 {
    check(producer.ask("pop") == "completion {record(id)}", "nothing was lost")
  }
}

// Its turn comes before the server has read the pops, or the hang-up behind them.
fn waiting_consumer_that_just_died_takes_nothing(server: exec.Child, pops: Size) {
  var producer = Client(), consumer = Client()
  check(producer.ask("status").starts_with("used=0 "), "the producer is connected")
  consumer.send("pop\n")
  expect_waiting(1)

  send_signal(server, :stop)
  _ = tasks.sleep(100ms)
  producer.send("submit {record(0)}\n")
  consumer.send("pop\n".repeat(pops))
  Net.shutdown(consumer.socket)
  send_signal(server, :cont)

  check(producer.receive() == "ok", "a submit")
  check(consumer.socket.next() is none, "a consumer that has hung up is sent nothing")
  check(producer.ask("pop") == "completion {record(0)}", "nothing was lost")
}

// This is far more than the systems' buffers hold, so TCP keeps a hang-up behind it.
fn many_pops() -> Text { "pop\n".repeat(2_000_000) }

fn hang_up_behind_many_pops_is_noticed(pops: Str, is_reset: Bool) {
  var consumer = Client(), other = Client()
  consumer.send(pops)
  expect_waiting(1)
  if is_reset { net.reset(consumer.socket) } else { Net.close(consumer.socket) }
  expect_waiting(0)

  check(other.ask("submit {long(1)}") == "ok", "a submit")
  check(other.ask("pop long") == "completion {long(1)}", "nothing was lost")
  submit_records(100)
  other.send("pop\n".repeat(100))
  other.expect_records(100)
}

fn hang_up_behind_a_flood_is_noticed() {
  var worker = Client(), other = Client()
  block = "pop\n".repeat(16_384)
  end = Clock.monotonic() + 2s
  while Clock.monotonic() < end { worker.send(block) }
  worker.leave()

  check(other.ask("submit {short(1)}") == "ok", "a submit")
  var consumer = Client()
  check(consumer.ask("pop") == "completion {short(1)}", "nothing was lost")
}

fn consumer_leaves_with_many_pops_unanswered() {
  submit_records(20_000)
  var consumer = Client()
  consumer.send("pop\n".repeat(50_000))
  consumer.expect_records(20_000)
  consumer.send(many_pops())
  consumer.leave()
}

fn main() {
  with_server(64, server => dead_consumer_takes_nothing(server))

  // The server rests partway through the larger number, which its system can still hold.
  for pops in [1000, 15_000] {
    with_server(64, server => waiting_consumer_that_just_died_takes_nothing(server, pops))
  }

  for is_reset in [false, true] {
    with_server(1 << 20, _ => hang_up_behind_many_pops_is_noticed(many_pops(), is_reset))
  }

  // Each of these is also far more than the systems' buffers hold.
  runs = ["pop long\n", "pop\n", "pop short\n"].map(pop => pop.repeat(700_000)).join("")
  mixed = "pop long\npop\n".repeat(500_000)
  with_server(4096, memory: 16 << 20, _ => hang_up_behind_many_pops_is_noticed(runs, false))
  with_server(4096, _ => hang_up_behind_many_pops_is_noticed(mixed, false))

  with_server(1 << 20, _ => hang_up_behind_a_flood_is_noticed())
  with_server(1 << 20, _ => consumer_leaves_with_many_pops_unanswered())
}
