// Checks how the built server shares its connections among producers, consumers and an operator.
import exec
import net
import tasks
import ./harness { Client, ask_once, check, expect_waiting, short, with_server, with_small_server }

// Sends a new client's first request. The client is added to `clients`, unless it's refused.
fn arrive(edit clients: List<Client>, request: Str, expected: Str) {
  var client = Client()
  reply = client.ask(request)
  check(reply == expected, "{request} gets {expected}, and not {reply}")
  if reply == "bye busy" { client.leave() } else { clients.push(client) }
}

fn producers_leave_room_for_consumers_and_an_operator() {
  var producers = List<Client>(), consumers = List<Client>()
  for id in 1..=120 {
    expected = if id <= 64 { "ok" } else if id <= 77 { "full" } else { "bye busy" }
    arrive(edit producers, "submit {short(id)}", expected)
  }

  check(
    ask_once("status")
      == "used=1024 capacity=1024 head=0 tail=0 waiting=0 oldest={short(1)} blocked=0",
    "an operator gets in beside the producers",
  )

  for id in 1..=25 { arrive(edit consumers, "pop", "completion {short(id)}") }
  arrive(edit consumers, "pop", "bye busy")
  arrive(edit producers, "submit {short(121)}", "bye busy")
  check(
    ask_once("status")
      == "used=624 capacity=1024 head=400 tail=0 waiting=0 oldest={short(26)} blocked=0",
    "an operator gets the last connection, and the refused clients changed nothing",
  )

  producers.remove(0).leave()
  arrive(edit producers, "submit {short(122)}", "ok")
}

fn producer_that_pops_frees_its_place() {
  var consumers = List<Client>(), producers = List<Client>()
  for id in 0..77 {
    arrive(edit consumers, "submit {short(id)}", "ok")
    check(consumers[id].ask("pop") == "completion {short(id)}", "a producer becomes a consumer")
  }

  for ahead, edit consumer in consumers {
    consumer.send("pop\n")
    expect_waiting(ahead + 1)
  }

  for id in 1..=25 { arrive(edit producers, "submit {short(id)}", "ok") }
  arrive(edit producers, "submit {short(26)}", "bye busy")

  // A consumer takes its turn a moment after the producer's `ok`.
  for id in 1..=25 {
    check(consumers[id - 1].receive() == "completion {short(id)}", "it's served")
  }

  status = ask_once("status")
  check(status.starts_with("used=0 ") and status.contains(" waiting=52 "), "25 were served")
}

fn consumer_that_submits_takes_no_producers_place() {
  var consumer = Client(), producers = List<Client>()
  check(consumer.ask("submit {short(0)}") == "ok", "a submit")
  check(consumer.ask("pop") == "completion {short(0)}", "a pop")

  for id in 1..=77 {
    arrive(edit producers, "submit {short(id)}", if id <= 64 { "ok" } else { "full" })
  }

  check(consumer.ask("submit {short(78)}") == "full", "a consumer may still submit")
}

fn producers_leave_room_when_descriptors_are_short() {
  var producers = List<Client>(), consumers = List<Client>()
  for id in 0..528 { arrive(edit producers, "submit {short(id)}", "ok") }
  arrive(edit producers, "submit {short(528)}", "bye busy")

  for id in 0..175 { arrive(edit consumers, "pop", "completion {short(id)}") }
  arrive(edit consumers, "pop", "bye busy")
  check(ask_once("status").starts_with("used={16 * (528 - 175)} "), "an operator gets in")
}

// Clients that don't read never see their goodbye, and go on sending.
fn refused_clients_hold_no_connections(request: Str, other_request: Str, expected: Str) {
  var clients = List<Client>()
  for _ in 0..150 {
    clients.push(Client())
    for client in clients { _ = Net.write(client.socket, "{request}\n") }
    _ = tasks.sleep(2ms)
  }

  check(ask_once("status").starts_with("used="), "an operator gets in")
  arrive(edit clients, other_request, expected)
}

fn refused_client_that_sent_ahead_gets_its_goodbye() {
  var producers = List<Client>()
  for id in 0..77 {
    arrive(edit producers, "submit {short(id)}", if id < 64 { "ok" } else { "full" })
  }

  var client = Client()
  client.send("status\n" + "submit {short(77)}\n".repeat(500))
  check(client.receive().starts_with("used=1024 "), "its earlier request is answered")
  check(client.receive() == "bye busy", "the goodbye comes last")
  check(client.socket.next() is none, "the connection ends without a reset")
}

fn main() {
  with_small_server(() => producers_leave_room_for_consumers_and_an_operator())
  with_small_server(() => producer_that_pops_frees_its_place())
  with_small_server(() => consumer_that_submits_takes_no_producers_place())

  submit = "submit {short(1)}"
  with_small_server(
    () => refused_clients_hold_no_connections(submit, "pop", "completion {short(1)}")
  )
  with_small_server(() => refused_clients_hold_no_connections("pop", submit, "ok"))
  with_small_server(() => refused_client_that_sent_ahead_gets_its_goodbye())

  files = exec.ResourceLimit { resource: :files, soft: 1024, hard: 1024 }  // for 704 connections
  with_server(1 << 20, limits: [files], _ => producers_leave_room_when_descriptors_are_short())
}
