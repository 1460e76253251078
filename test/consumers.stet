// Checks on real sockets that consumers which hang up, fall behind or crowd in do no harm.
import exec
import net
import tasks
import ./harness { Client, check, expect_waiting, record, send_signal, submit_records, with_server }

fn dead_consumer_takes_nothing(server: exec.Child) {
  var producer = Client()
  for id in 0..2 {
    check(producer.ask("submit {record(id)}") == "ok", "a submit")
  }

  // Pause the server, so that the requests and the hang-up reach it together.
  send_signal(server, :stop)
  var consumer = Client()
  consumer.send("pop\npop\n")
  Net.shutdown(consumer.socket)
  send_signal(server, :cont)

  check(consumer.socket.next() is none, "a consumer that has hung up is sent nothing")
  for id in 0..2 {
    check(producer.ask("pop") == "completion {record(id)}", "nothing was lost")
  }
}

// This is far more than the systems' buffers hold, so TCP keeps a hang-up behind it.
fn many_pops() -> Text { "pop\n".repeat(2_000_000) }

fn hang_up_behind_many_pops_is_noticed(is_reset: Bool) {
  var consumer = Client()
  consumer.send(many_pops())
  expect_waiting(1)
  if is_reset { net.reset(consumer.socket) } else { Net.close(consumer.socket) }
  expect_waiting(0)

  submit_records(100)
  var other = Client()
  other.send("pop\n".repeat(100))
  other.expect_records(100)
}

fn consumer_leaves_with_many_pops_unanswered() {
  submit_records(20_000)
  var consumer = Client()
  consumer.send("pop\n".repeat(50_000))
  consumer.expect_records(20_000)
  consumer.send(many_pops())
  consumer.leave()
}

// Its turn comes before the server has read the pops, or the hang-up behind them.
fn waiting_consumer_that_just_died_takes_nothing(server: exec.Child, pops: Size) {
  var producer = Client(), consumer = Client()
  check(producer.ask("status").starts_with("used=0 "), "the producer is connected")
  consumer.send("pop\n")
  expect_waiting(1)

  send_signal(server, :stop)
  _ = tasks.sleep(100ms)
  producer.send("submit {record(0)}\n")
  consumer.send("pop\n".repeat(pops))
  Net.shutdown(consumer.socket)
  send_signal(server, :cont)

  check(producer.receive() == "ok", "a submit")
  check(consumer.socket.next() is none, "a consumer that has hung up is sent nothing")
  check(producer.ask("pop") == "completion {record(0)}", "nothing was lost")
}

fn largest_backlog_is_answered() {
  count = (1 << 20) / 8
  var consumer = Client()
  for _ in 0..3 {
    consumer.send("pop\n" + "status \n".repeat(count))
    expect_waiting(1)
    _ = tasks.sleep(100ms)
    submit_records(1)
    consumer.expect_records(1)
    for _ in 0..count { check(consumer.receive().starts_with("used=0 "), "a status") }
  }

  consumer.send("pop\n" + "status \n".repeat(2 * count))
  check(consumer.receive() == "bye busy", "a larger one is refused")
}

// A pool of consumers starts up, and its connections are all there before the server takes any.
fn burst_of_new_consumers_keeps_its_order(server: exec.Child, has_to_wait: Bool) {
  count = 100
  if not has_to_wait { submit_records(count) }

  send_signal(server, :stop)
  var consumers = List<Client>()
  for _ in 0..count {
    var consumer = Client()
    consumer.send("pop\n")
    consumers.push(consumer)
  }

  send_signal(server, :cont)
  if has_to_wait {
    expect_waiting(count)
    submit_records(count)
  }

  for id, edit consumer in consumers {
    check(consumer.receive() == "completion {record(id)}", "the first to come is served first")
  }
}

fn main() {
  with_server(64, server => dead_consumer_takes_nothing(server))

  // The server rests partway through the larger number, which its system can still hold.
  for pops in [1000, 15_000] {
    with_server(64, server => waiting_consumer_that_just_died_takes_nothing(server, pops))
  }

  for is_reset in [false, true] {
    with_server(1 << 20, _ => hang_up_behind_many_pops_is_noticed(is_reset))
  }

  with_server(1 << 20, _ => consumer_leaves_with_many_pops_unanswered())
  with_server(64, _ => largest_backlog_is_answered())

  for has_to_wait in [true, false] {
    with_server(1 << 20, server => burst_of_new_consumers_keeps_its_order(server, has_to_wait))
  }
}
