// Checks how the connections are shared among producers, consumers of each size and an operator.
import exec
import net
import tasks
import ./harness {
  Client, all_consumers, arrive, ask_once, blocked_by, check, expect_blocked, expect_waiting, long,
  put_shorts, record, short, submit_records, waiting_consumers, with_server, with_small_server,
}

// Clients come one at a time and send `request`, until one gets `bye busy`. Returns the others,
// which are waiting, and which the status counts in `field`.
fn waiting_crowd(request: Str, field: Str) -> List<Client> {
  var crowd = List<Client>()
  loop {
    var client = Client()
    client.send("{request}\n")
    while not ask_once("status").words().has("{field}={crowd.size + 1}") {
      if Net.peek(client.socket) is not :quiet {
        check(client.receive() == "bye busy", "one that doesn't wait is refused")
        return crowd
      }
    }

    crowd.push(client)
  }
}

// ## Many producers

fn producers_leave_room_for_consumers_and_an_operator() {
  var producers = List<Client>(), consumers = List<Client>()
  for id in 1..=120 {
    expected = if id <= 64 { "ok" } else if id <= 77 { "full" } else { "bye busy" }
    arrive(edit producers, "submit {short(id)}", expected)
  }

  check(
    ask_once("status")
      == "used=1024 capacity=1024 head=0 tail=0 waiting=0 oldest={short(1)} blocked=0",
    "an operator gets in beside the producers",
  )

  for id in 1..=25 { arrive(edit consumers, "pop", "completion {short(id)}") }
  arrive(edit consumers, "pop", "bye busy")
  arrive(edit producers, "submit {short(121)}", "bye busy")
  check(
    ask_once("status")
      == "used=624 capacity=1024 head=400 tail=0 waiting=0 oldest={short(26)} blocked=0",
    "an operator gets the last connection, and the refused clients changed nothing",
  )

  producers.remove(0).leave()
  arrive(edit producers, "submit {short(122)}", "ok")
}

fn waiting_producers_leave_room_for_a_consumer_and_an_operator() {
  put_shorts(4)
  var producers = List.filled_by(77, ahead => blocked_by(short(5 + ahead), ahead + 1))
  var last = Client(), consumer = Client()
  check(last.ask("put {short(82)}") == "bye busy", "the last producer is refused")
  expect_blocked(77)

  for id in 1..=81 {
    check(consumer.ask("pop") == "completion {short(id)}", "the order is kept")
  }

  for edit producer in producers { check(producer.receive() == "ok", "each is accepted") }
}

fn producers_leave_room_when_descriptors_are_short() {
  var producers = List<Client>(), consumers = List<Client>()
  for id in 0..528 { arrive(edit producers, "submit {short(id)}", "ok") }
  arrive(edit producers, "submit {short(528)}", "bye busy")

  for id in 0..175 { arrive(edit consumers, "pop", "completion {short(id)}") }
  arrive(edit consumers, "pop", "bye busy")
  check(ask_once("status").starts_with("used={16 * (528 - 175)} "), "an operator gets in")
}

// ## Many consumers

fn shares_are_whole_if_nobody_asks_for_a_size() {
  consumers = waiting_crowd("pop", "waiting")
  check(consumers.size == 77, "77 consumers wait")

  var producers = List<Client>()
  for id in 1..=26 {
    var producer = Client()
    expected = if id <= 25 { "ok" } else { "bye busy" }
    check(producer.ask("submit {short(id)}") == expected, "producer {id} gets {expected}")
    producers.push(producer)
  }

  check(ask_once("status").starts_with("used="), "an operator gets in")
}

fn waiting_consumers_leave_room_for_a_producer() {
  // Add consumers until one is turned away. Each one's status shows how many are ahead of it.
  var consumers = List<Client>()
  loop {
    var consumer = Client()
    if not consumer.ask("status\npop").contains(" waiting={consumers.size} ") { break }
    consumers.push(consumer)
  }

  check(consumers.size > 100, "most connections can be used for waiting")
  check(consumers[consumers.size - 1].receive() == "bye busy", "the last consumer is refused")

  var producer = Client()
  check(producer.ask("submit {record(1)}") == "ok", "a producer still gets in")
  check(consumers[0].receive() == "completion {record(1)}", "the first consumer is served")
}

// Consumers that aren't waiting count too, since one that stops reading is never disconnected.
fn served_consumers_leave_room_for_a_producer() {
  submit_records(4000)
  var consumers = List<Client>()
  loop {
    var consumer = Client()
    reply = consumer.ask("pop")
    if reply == "bye busy" { break }
    check(reply == "completion {record(consumers.size)}", "a consumer is served or refused")
    consumers.push(consumer)
  }

  served = consumers.size
  check(served > 100, "most connections can be used by consumers")
  var producer = Client()
  check(producer.ask("submit {record(1)}") == "ok", "a producer still gets in")

  consumers[0].leave()
  check(producer.ask("pop") == "completion {record(served)}", "another takes its seat")

  // This one dies while the server is waiting to deliver its completions.
  consumers[1].send("pop\n".repeat(3000) + "nonsense\n")
  _ = tasks.sleep(500ms)
  Net.close(consumers[1].socket)
  _ = tasks.sleep(2s)
  var newcomer = Client()
  check(newcomer.ask("pop").starts_with("completion "), "a dead consumer gives up its seat")
}

fn consumers_leave_room_when_memory_is_short() {
  var consumers = all_consumers()
  for edit consumer in consumers { consumer.send("pop\n") }
  expect_waiting(consumers.size)
  submit_records(1)
}

// ## Clients that both submit and pop

fn producer_that_pops_frees_its_seat() {
  var consumers = List<Client>(), producers = List<Client>()
  for id in 0..77 {
    arrive(edit consumers, "submit {short(id)}", "ok")
    check(consumers[id].ask("pop") == "completion {short(id)}", "a producer becomes a consumer")
  }

  for ahead, edit consumer in consumers {
    consumer.send("pop\n")
    expect_waiting(ahead + 1)
  }

  for id in 1..=25 { arrive(edit producers, "submit {short(id)}", "ok") }
  arrive(edit producers, "submit {short(26)}", "bye busy")

  // A consumer takes its turn a moment after the producer's `ok`.
  for id in 1..=25 {
    check(consumers[id - 1].receive() == "completion {short(id)}", "it's served")
  }

  status = ask_once("status")
  check(status.starts_with("used=0 ") and status.contains(" waiting=52 "), "25 were served")
}

fn consumer_that_submits_takes_no_producers_seat() {
  var consumer = Client(), producers = List<Client>()
  check(consumer.ask("submit {short(0)}") == "ok", "a submit")
  check(consumer.ask("pop") == "completion {short(0)}", "a pop")

  for id in 1..=77 {
    arrive(edit producers, "submit {short(id)}", if id <= 64 { "ok" } else { "full" })
  }

  check(consumer.ask("submit {short(78)}") == "full", "a consumer may still submit")
}

// ## Workers for one size

// When a crowd of producers comes, if it does.
type Producers = absent | before_the_workers | after_the_workers

fn waiting_producers() -> List<Client> { waiting_crowd("put {short(4)}", "blocked") }

// The crowd's request can't take the first of `records`, and gets the next `served` of them.
fn worker_for_the_other_size_gets_in(
  records: [Text],
  crowd_request: Str,
  request: Str,
  served: Int,
  arrival: Producers,
) {
  for record in records { check(ask_once("submit {record}") == "ok", "there's room") }

  var producers = if arrival is :before_the_workers { waiting_producers() } else { [] }
  var crowd = waiting_crowd(crowd_request, "waiting")
  if arrival is :after_the_workers { producers = waiting_producers() }
  check(crowd.size >= if arrival is :before_the_workers { 20 } else { 72 }, "most workers wait")
  check(arrival is :absent or crowd.size + producers.size >= 97, "most producers wait")

  var worker = Client()
  check(worker.ask(request) == "completion {records[0]}", "a new {request} is served")
  for at in 0..served {
    check(crowd[at].receive() == "completion {records[at + 1]}", "the ring moves again")
  }

  check(ask_once("status").starts_with("used="), "an operator gets in beside them all")
}

fn worker_that_joins_the_crowd_frees_the_last_seat_at_once() {
  for id in 1..=2 {
    check(ask_once("submit {short(id)}") == "ok", "there's room")
  }

  crowd = waiting_crowd("pop long", "waiting")

  var worker = Client(), next = Client()
  check(worker.ask("pop") == "completion {short(1)}", "a plain pop gets the last seat")
  check(worker.ask("pop long") == "bye busy", "it can't keep that seat for the crowd's size")
  check(next.ask("pop short") == "completion {short(2)}", "the next worker gets in")
  expect_waiting(crowd.size)
}

// `shorts` and `longs` add up to 76, which leaves one seat for a consumer.
fn last_seat_is_only_kept_while_the_sizes_are_uneven(shorts: Size, longs: Size) {
  _workers = waiting_consumers(List.filled(shorts, "pop short") + List.filled(longs, "pop long"))
  if longs > shorts {
    check(ask_once("pop long") == "bye busy", "the commoner size is refused")
  }

  var last = Client()
  last.send(if longs > shorts { "pop short\n" } else { "pop long\n" })
  expect_waiting(77)
  check(ask_once("pop") == "bye busy", "no seat is left")
}

fn main() {
  with_small_server(() => producers_leave_room_for_consumers_and_an_operator())
  with_small_server(64, () => waiting_producers_leave_room_for_a_consumer_and_an_operator())
  files = exec.ResourceLimit { resource: :files, soft: 1024, hard: 1024 }  // for 704 connections
  with_server(1 << 20, limits: [files], _ => producers_leave_room_when_descriptors_are_short())

  with_small_server(() => shares_are_whole_if_nobody_asks_for_a_size())
  few_files = exec.ResourceLimit { resource: :files, soft: 256, hard: 256 }
  with_server(64, limits: [few_files], _ => waiting_consumers_leave_room_for_a_producer())
  with_server(1 << 20, limits: [few_files], _ => served_consumers_leave_room_for_a_producer())
  with_server(32 << 20, memory: 48 << 20, _ => consumers_leave_room_when_memory_is_short())

  with_small_server(() => producer_that_pops_frees_its_seat())
  with_small_server(() => consumer_that_submits_takes_no_producers_seat())

  short_first: List<Text> = [short(1), long(2), short(3)]
  long_first: List<Text> = [long(1), short(2), short(3)]
  for arrival in Producers.all {
    for request in ["pop short", "pop"] {
      with_small_server(64, () => {
        worker_for_the_other_size_gets_in(short_first, "pop long", request, 1, arrival)
      })
    }

    with_small_server(64, () => {
      worker_for_the_other_size_gets_in(long_first, "pop short", "pop long", 2, arrival)
    })
  }

  with_small_server(64, () => worker_that_joins_the_crowd_frees_the_last_seat_at_once())
  for (shorts, longs) in [(38, 38), (37, 39)] {
    with_small_server(() => last_seat_is_only_kept_while_the_sizes_are_uneven(shorts, longs))
  }
}
