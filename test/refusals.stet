// Checks what becomes of a client that's refused. Whatever it sends afterwards, it gets all of its
// replies and its goodbye, and a second later the server has let its connection go.
import exec
import net
import tasks
import ./harness {
  Client, arrive, ask_once, await_port, await_status, check, expect_waiting, record, short,
  start_server, submit_records, waiting_consumers, with_server, with_small_server,
}

// ## Every kind of client, refused in every way

type Role = newcomer | producer | consumer

// Where the server is crowded, every consumer's seat is taken, mostly by workers for long records.
table Offense   | is_crowded: Bool | goodbye: Str {
  pop_long      | true             | "bye busy"
  far_ahead     | false            | "bye busy"
  bad_line      | false            | "bye bad-request"
  overlong_line | false            | "bye bad-request"
}

table text_of(offense: Offense) -> Text {
  :pop_long      => "pop long\n"
  :far_ahead     => "pop long\npop short\n".repeat(10_000)
  :bad_line      => "nonsense\n"
  :overlong_line => "x".repeat(1000)
}

// What the client does next. One that reads late also trickles.
type Habit = falls_silent | trickles | floods | reads_late

// This is longer than the listener would keep a finished connection.
const pause = 9s

fn keep_sending(socket: net.ConnId, habit: Habit) {
  match habit {
    :falls_silent => {}
    :trickles | :reads_late => while tasks.sleep(50ms) is :woke { _ = Net.write(socket, "pop\n") }
    :floods => while Net.write(socket, "pop\n".repeat(10_000)) is :sent {}
  }

  _ = tasks.sleep(forever)
}

// Gives the client its role, and returns the replies that it has yet to read.
fn take_role(edit client: Client, port: net.Port, role: Role, is_far_behind: Bool) -> List<Text> {
  // If it's far behind, they're more than its own system holds.
  count = if not is_far_behind { 1 } else if role is :producer { 60_000 } else { 4000 }
  submits = List.filled_by(count, id => "submit {short(id)}\n").join("")
  match role {
    :newcomer => []
    :producer => {
      client.send(submits)
      await_status("used", port, used => used == 16 * count)
      List.filled(count, "ok")
    }
    :consumer => {
      var producer = Client(port)
      producer.send(submits)
      await_status("used", port, used => used == 16 * count)
      client.send("pop\n".repeat(count))
      await_status("used", port, used => used == 0)
      List.filled_by(count, id => "completion {short(id)}")
    }
  }
}

// Each one's status is only sent once its pop has been given a seat, or refused one.
fn crowd(port: net.Port) -> List<Client> {
  var workers = List<Client>()
  for pop in List.filled(25, "pop long") + ["pop"] {
    var worker = Client(port)
    check(worker.ask("status\n{pop}").starts_with("used="), "a worker connects")
    workers.push(worker)
  }

  workers
}

fn refused_client_loses_nothing_and_is_let_go(role: Role, offense: Offense, habit: Habit) {
  what = "{role}, {offense}, {habit}"
  server = start_server(1 << 20, memory: 16 << 20, port: 0)
  port = await_port(server)
  var client = Client(port)
  replies = take_role(edit client, port, role, is_far_behind: habit is :reads_late)
  workers = if offense.is_crowded { crowd(port) } else { [] }

  socket = client.socket.id()
  client.send(text_of(offense))
  tasks.cancel_when(
    () => {
      if habit is :reads_late { _ = tasks.sleep(pause) }
      for expected in replies + [offense.goodbye] {
        reply = client.receive() catch _ { "a reset" }
        check(reply == expected, "it gets {expected}, and not {reply} ({what})")
      }

      _ = tasks.sleep(1s)
    },
    () => keep_sending(socket, habit),
  )

  // If the server has closed the connection, the first of these resets it.
  _ = Net.write_some(socket, "pop\n")
  _ = tasks.sleep(100ms)
  check(Net.write_some(socket, "pop\n") is :closed, "the connection is let go ({what})")

  for worker in workers { Net.close(worker.socket) }
  check(exec.stop(server, :term, 10s) is :exited(0), "the server stops cleanly")
}

// ## The goodbye comes last

fn refused_client_that_sent_ahead_gets_its_goodbye() {
  var producers = List<Client>()
  for id in 0..77 {
    arrive(edit producers, "submit {short(id)}", if id < 64 { "ok" } else { "full" })
  }

  var client = Client()
  client.send("status\n" + "submit {short(77)}\n".repeat(500))
  check(client.receive().starts_with("used=1024 "), "its earlier request is answered")
  check(client.receive() == "bye busy", "the goodbye comes last")
  check(client.socket.next() is none, "the connection ends without a reset")
}

// The consumer's system takes only some of these completions until it reads, so the rest are still
// at the server when that has finished with the connection.
fn goodbye_discards_no_completions() {
  count = 3000
  submit_records(count)
  var consumer = Client()
  consumer.send("pop\n".repeat(count) + "nonsense\n")
  _ = tasks.sleep(4s)  // This is longer than the listener keeps a finished connection.
  consumer.send("pop\n")
  for id in 0..count {
    check(consumer.receive() == "completion {record(id)}", "nothing was lost")
  }

  check(consumer.receive() == "bye bad-request", "the goodbye comes last")
}

// ## Refused crowds keep nobody out

// Clients that don't read never see their goodbye, and go on sending.
fn refused_clients_hold_no_connections(request: Str, other_request: Str, expected: Str) {
  var clients = List<Client>()
  for _ in 0..150 {
    clients.push(Client())
    for client in clients { _ = Net.write(client.socket, "{request}\n") }
    _ = tasks.sleep(2ms)
  }

  check(ask_once("status").starts_with("used="), "an operator gets in")
  arrive(edit clients, other_request, expected)
}

fn pop_again(clients: [Client]) {
  for client in clients { _ = Net.write_some(client.socket, "pop\n") }
}

// Sixty clients each send their `requests`, get `bye busy` and go on sending.
fn refused_crowd_keeps_nobody_out(consumer_count: Size, requests: fn(Int) -> Text) {
  var consumers = waiting_consumers(List.filled(consumer_count, "pop"))
  var crowd = List<Client>(), accepted = List<Text>()
  for id in 1..=60 {
    var client = Client()
    _ = Net.write(client.socket, requests(id))
    var reply = client.receive()
    if reply == "ok" {
      accepted.push(short(id))
      reply = client.receive()
    }

    check(reply == "bye busy", "each of the crowd is refused")
    crowd.push(client)
    pop_again(crowd)
  }

  for _ in 0..20 {
    _ = tasks.sleep(50ms)
    pop_again(crowd)
  }

  check(ask_once("status").starts_with("used=0 "), "an operator gets in a second later")
  check(ask_once("submit {short(61)}") == "ok", "so does a producer")
  accepted.push(short(61))

  for at, record in accepted {
    check(consumers[at].receive() == "completion {record}", "each record goes to one consumer")
  }

  expect_waiting(consumer_count - accepted.size)
}

fn main() {
  cases = Habit.all.flat_map(habit => Role.all.flat_map(role => {
    Offense.all.map(offense => (role, offense, habit))
  }))

  _ = tasks.map(cases, max_tasks: 12, ((role, offense, habit)) => {
    refused_client_loses_nothing_and_is_let_go(role, offense, habit)
  })

  with_small_server(() => refused_client_that_sent_ahead_gets_its_goodbye())
  with_server(1 << 20, _ => goodbye_discards_no_completions())

  submit = "submit {short(1)}"
  with_small_server(() => {
    refused_clients_hold_no_connections(submit, "pop", "completion {short(1)}")
  })

  with_small_server(() => refused_clients_hold_no_connections("pop", submit, "ok"))

  mixed_pops = "pop long\npop short\n".repeat(10_000)
  with_small_server(() => refused_crowd_keeps_nobody_out(77, id => "submit {short(id)}\npop\n"))
  with_small_server(() => refused_crowd_keeps_nobody_out(76, _ => mixed_pops))
}
