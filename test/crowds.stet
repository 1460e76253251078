// Checks that no crowd of clients can halt a small server, which allows 103 connections.
import net
import tasks
import ./harness { Client, ask_once, check, expect_waiting, long, short, with_small_server }

// Clients come one at a time and send `request`, until one gets `bye busy`. Returns the others,
// which are waiting, and which the status counts in `field`.
fn waiting_crowd(request: Str, field: Str) -> List<Client> {
  var crowd = List<Client>()
  loop {
    var client = Client()
    client.send("{request}\n")
    while not ask_once("status").words().has("{field}={crowd.size + 1}") {
      if Net.peek(client.socket) is not :quiet {
        check(client.receive() == "bye busy", "one that doesn't wait is refused")
        return crowd
      }
    }

    crowd.push(client)
  }
}

// ## Workers for one size

// When a crowd of producers comes, if it does.
type Producers = absent | before_the_workers | after_the_workers

fn waiting_producers() -> List<Client> { waiting_crowd("put {short(4)}", "blocked") }

// The crowd's request can't take the first of `records`, and gets the next `served` of them.
fn worker_for_the_other_size_gets_in(
  records: [Text],
  crowd_request: Str,
  request: Str,
  served: Int,
  arrival: Producers,
) {
  for record in records { check(ask_once("submit {record}") == "ok", "there's room") }

  var producers = if arrival is :before_the_workers { waiting_producers() } else { [] }
  var crowd = waiting_crowd(crowd_request, "waiting")
  if arrival is :after_the_workers { producers = waiting_producers() }
  check(crowd.size >= if arrival is :before_the_workers { 20 } else { 72 }, "most workers wait")
  check(arrival is :absent or crowd.size + producers.size >= 97, "most producers wait")

  var worker = Client()
  check(worker.ask(request) == "completion {records[0]}", "a new {request} is served")
  for at in 0..served {
    check(crowd[at].receive() == "completion {records[at + 1]}", "the ring moves again")
  }

  check(ask_once("status").starts_with("used="), "an operator gets in beside them all")
}

fn worker_that_joins_the_crowd_frees_the_last_place_at_once() {
  for id in 1..=2 {
    check(ask_once("submit {short(id)}") == "ok", "there's room")
  }

  crowd = waiting_crowd("pop long", "waiting")

  var worker = Client(), next = Client()
  check(worker.ask("pop") == "completion {short(1)}", "a plain pop gets the last place")
  check(worker.ask("pop long") == "bye busy", "it can't keep that place for the crowd's size")
  check(next.ask("pop short") == "completion {short(2)}", "the next worker gets in")
  expect_waiting(crowd.size)
}

fn shares_are_whole_if_nobody_asks_for_a_size() {
  consumers = waiting_crowd("pop", "waiting")
  check(consumers.size == 77, "77 consumers wait")

  var producers = List<Client>()
  for id in 1..=26 {
    var producer = Client()
    expected = if id <= 25 { "ok" } else { "bye busy" }
    check(producer.ask("submit {short(id)}") == expected, "producer {id} gets {expected}")
    producers.push(producer)
  }

  check(ask_once("status").starts_with("used="), "an operator gets in")
}

// ## Refused clients

fn waiting_consumers(count: Size) -> List<Client> {
  var consumers = List<Client>()
  for ahead in 0..count {
    var consumer = Client()
    consumer.send("pop\n")
    expect_waiting(ahead + 1)
    consumers.push(consumer)
  }

  consumers
}

fn pop_again(clients: [Client]) {
  for client in clients { _ = Net.write_some(client.socket, "pop\n") }
}

// Sixty clients each send their `requests`, get `bye busy` and go on sending.
fn refused_crowd_keeps_nobody_out(consumer_count: Size, requests: fn(Int) -> Text) {
  var consumers = waiting_consumers(consumer_count)
  var crowd = List<Client>(), accepted = List<Text>()
  for id in 1..=60 {
    var client = Client()
    _ = Net.write(client.socket, requests(id))
    var reply = client.receive()
    if reply == "ok" {
      accepted.push(short(id))
      reply = client.receive()
    }

    check(reply == "bye busy", "each of the crowd is refused")
    crowd.push(client)
    pop_again(crowd)
  }

  for _ in 0..20 {
    _ = tasks.sleep(50ms)
    pop_again(crowd)
  }

  check(ask_once("status").starts_with("used=0 "), "an operator gets in a second later")
  check(ask_once("submit {short(61)}") == "ok", "so does a producer")
  accepted.push(short(61))

  for at, record in accepted {
    check(consumers[at].receive() == "completion {record}", "each record goes to one consumer")
  }

  expect_waiting(consumer_count - accepted.size)
}

fn main() {
  short_first: List<Text> = [short(1), long(2), short(3)]
  long_first: List<Text> = [long(1), short(2), short(3)]
  for arrival in Producers.all {
    for request in ["pop short", "pop"] {
      with_small_server(64, () => {
        worker_for_the_other_size_gets_in(short_first, "pop long", request, 1, arrival)
      })
    }

    with_small_server(64, () => {
      worker_for_the_other_size_gets_in(long_first, "pop short", "pop long", 2, arrival)
    })
  }

  with_small_server(64, () => worker_that_joins_the_crowd_frees_the_last_place_at_once())
  with_small_server(() => shares_are_whole_if_nobody_asks_for_a_size())

  mixed_pops = "pop long\npop short\n".repeat(10_000)
  with_small_server(() => refused_crowd_keeps_nobody_out(77, id => "submit {short(id)}\npop\n"))
  with_small_server(() => refused_crowd_keeps_nobody_out(76, _ => mixed_pops))
}
