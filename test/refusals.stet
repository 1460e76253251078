// Checks on real sockets every way that a client can be refused. Whatever it sends afterwards, it
// gets all of its replies and its goodbye, and a second later the server has let its connection go.
import exec
import net
import tasks
import ./harness { Client, await_port, await_status, check, short, start_server }

type Role = newcomer | producer | consumer

// Where the server is crowded, every consumer's place is taken, mostly by workers for long records.
table Offense   | is_crowded: Bool | goodbye: Str {
  pop_long      | true             | "bye busy"
  far_ahead     | false            | "bye busy"
  bad_line      | false            | "bye bad-request"
  overlong_line | false            | "bye bad-request"
}

table text_of(offense: Offense) -> Text {
  :pop_long      => "pop long\n"
  :far_ahead     => "pop long\npop short\n".repeat(10_000)
  :bad_line      => "nonsense\n"
  :overlong_line => "x".repeat(1000)
}

// What the client does next. One that reads late also trickles.
type Habit = falls_silent | trickles | floods | reads_late

// This is longer than the listener would keep a finished connection.
const pause = 9s

fn keep_sending(socket: net.ConnId, habit: Habit) {
  match habit {
    :falls_silent => {}
    :trickles | :reads_late => while tasks.sleep(50ms) is :woke { _ = Net.write(socket, "pop\n") }
    :floods => while Net.write(socket, "pop\n".repeat(10_000)) is :sent {}
  }

  _ = tasks.sleep(forever)
}

// Gives the client its role, and returns the replies that it has yet to read.
fn take_role(edit client: Client, port: net.Port, role: Role, is_far_behind: Bool) -> List<Text> {
  // If it's far behind, they're more than its own system holds.
  count = if not is_far_behind { 1 } else if role is :producer { 60_000 } else { 4000 }
  submits = List.filled_by(count, id => "submit {short(id)}\n").join("")
  match role {
    :newcomer => []
    :producer => {
      client.send(submits)
      await_status("used", port, used => used == 16 * count)
      List.filled(count, "ok")
    }
    :consumer => {
      var producer = Client(port)
      producer.send(submits)
      await_status("used", port, used => used == 16 * count)
      client.send("pop\n".repeat(count))
      await_status("used", port, used => used == 0)
      List.filled_by(count, id => "completion {short(id)}")
    }
  }
}

// Each one's status is only sent once its pop has been given a place, or refused one.
fn crowd(port: net.Port) -> List<Client> {
  var workers = List<Client>()
  for pop in List.filled(25, "pop long") + ["pop"] {
    var worker = Client(port)
    check(worker.ask("status\n{pop}").starts_with("used="), "a worker connects")
    workers.push(worker)
  }

  workers
}

fn refused_client_loses_nothing_and_is_let_go(role: Role, offense: Offense, habit: Habit) {
  what = "{role}, {offense}, {habit}"
  server = start_server(1 << 20, memory: 16 << 20, port: 0)
  port = await_port(server)
  var client = Client(port)
  replies = take_role(edit client, port, role, is_far_behind: habit is :reads_late)
  workers = if offense.is_crowded { crowd(port) } else { [] }

  socket = client.socket.id()
  client.send(text_of(offense))
  tasks.cancel_when(
    () => {
      if habit is :reads_late { _ = tasks.sleep(pause) }
      for expected in replies + [offense.goodbye] {
        reply = client.receive() catch _ { "a reset" }
        check(reply == expected, "it gets {expected}, and not {reply} ({what})")
      }

      _ = tasks.sleep(1s)
    },
    () => keep_sending(socket, habit),
  )

  // If the server has closed the connection, the first of these resets it.
  _ = Net.write_some(socket, "pop\n")
  _ = tasks.sleep(100ms)
  check(Net.write_some(socket, "pop\n") is :closed, "the connection is let go ({what})")

  for worker in workers { Net.close(worker.socket) }
  check(exec.stop(server, :term, 10s) is :exited(0), "the server stops cleanly")
}

fn main() {
  cases = Habit.all.flat_map(habit => Role.all.flat_map(role => {
    Offense.all.map(offense => (role, offense, habit))
  }))

  _ = tasks.map(cases, max_tasks: 12, ((role, offense, habit)) => {
    refused_client_loses_nothing_and_is_let_go(role, offense, habit)
  })
}
