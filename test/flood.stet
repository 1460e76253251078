// Checks that clients which send without end, and get no reply to it, don't slow the others much.
import cores
import net
import tasks
import ./harness { Client, check, expect_waiting, short, with_server }

const count = 20_000

// Sends `text` again and again, as fast as it can, until it's canceled.
fn flood(socket: net.ConnId, text: Str) {
  block = text.repeat((64 << 10) / text.size)
  while Net.write(socket, block) is :sent and tasks.sleep(0s) is :woke {}
}

shared port Received = Ids { add, size }

type Ids { seen: Set<Int> = Set() }

fn Ids.add(edit self, id: Int) -> Bool { @seen.add(id) }

fn Ids.size(self) -> Size { @seen.size }

// Reads completions until the workers have them all, or it's canceled.
fn read_completions(edit worker: Client) {
  var latest = 0
  while Received.size() < count {
    reply = worker.receive() catch _ { return }
    id = reply.trim_prefix("completion ").parse_digits(16) else panic("no id")
    check(latest < id <= count and Received.add(id), "each record arrives once, and in order")
    latest = id
  }
}

// Runs workers that are each fed by `feed`, until they have all of the records between them.
fn work(workers: Size, feed: concurrent fn(net.ConnId)) {
  with Received = Ids {} {
    tasks.each_index(workers, _ => {
      var worker = Client()
      socket = worker.socket.id()
      tasks.cancel_when(
        () => read_completions(edit worker),
        () => {
          feed(socket)
          _ = tasks.sleep(forever)
        },
      )
      tasks.cancel_siblings()
    })

    check(Received.size() == count, "the workers get every record")
  }
}

// Waits for each `ok` before it sends the next.
fn produce(waiting: Size, limit: Duration, what: Str) {
  expect_waiting(waiting)
  var producer = Client()
  deadline = Clock.monotonic() + limit
  for id in 1..=count {
    check(producer.ask("submit {short(id)}") == "ok", "there's room")
    check(Clock.monotonic() < deadline, "{what} leave time for {count} submits, and not just {id}")
  }
}

// Returns how long a new server takes to relay the records. The other clients have a core of their
// own, and the producer starts once `waiting` of them are in the queue.
fn time_relay<E: Copy>(
  waiting: Size,
  limit: Duration,
  what: Str,
  others: concurrent fn() fails E,
) -> Duration {
  var taken = 0s
  with_server(1 << 20, _ => {
    began = Clock.monotonic()
    cores.each(2, core => if core == 0 { produce(waiting, limit, what) } else { others() })
    taken = Clock.monotonic() - began
  })

  check(taken <= limit, "every record arrives within {limit}, beside {what}")
  taken
}

fn send_enough_pops(socket: net.ConnId) { _ = Net.write(socket, "pop\n".repeat(count)) }

// Ten times as long as it takes with workers that send their pops and stop.
fn time_limit(workers: Size) -> Duration {
  time_relay(workers, 60s, "workers that stop", () => work(workers, send_enough_pops)) * 10
}

fn endless_pops_slow_nobody_much(workers: Size, pop: Str) {
  _ = time_relay(workers, time_limit(workers), "{workers} workers with endless pops", () => {
    work(workers, socket => flood(socket, pop))
  })
}

// Each state in which the server reads a client's input and doesn't answer it.
type Bystander = waiting_for_a_long_record | refused_with_replies_unread

fn stand_by(bystander: Bystander) {
  client = Client() catch _ { panic("a bystander connects") }
  if bystander is :refused_with_replies_unread {
    _ = Net.write(client.socket, "status\n".repeat(5000) + "nonsense\n")
  }

  flood(client.socket.id(), "pop long\n")
}

fn bystanders_slow_nobody_much(bystander: Bystander) {
  crowd = 8
  waiting = 1 + if bystander is :waiting_for_a_long_record { crowd } else { 0 }
  _ = time_relay(waiting, time_limit(1), "clients that are {bystander}", () => {
    tasks.cancel_when(
      () => work(1, send_enough_pops),
      () => tasks.each_index(crowd, _ => stand_by(bystander)),
    )
  })
}

fn main() {
  for bystander in Bystander.all { bystanders_slow_nobody_much(bystander) }
  for workers in [1, 4] { endless_pops_slow_nobody_much(workers, "pop\n") }
  endless_pops_slow_nobody_much(16, " pop short \r\n")
}
