// Checks that workers which send pops without end don't slow the other clients much.
import cores
import net
import tasks
import ./harness { Client, check, expect_waiting, with_server }

const count = 20_000

fn short(id: Int) -> Text { id.hex(32) }

// Sends `text` again and again, as fast as it can, until it's canceled.
fn flood(socket: net.ConnId, text: Str) {
  block = text.repeat((64 << 10) / text.size)
  while Net.write(socket, block) is :sent and tasks.sleep(0s) is :woke {}
}

shared port Received = Ids { add, size }

type Ids { seen: Set<Int> = Set() }

fn Ids.add(edit self, id: Int) -> Bool { @seen.add(id) }

fn Ids.size(self) -> Size { @seen.size }

// Reads completions until this worker has the last of them, or is canceled.
fn read_completions(edit worker: Client) {
  var latest = 0
  while Received.size() < count {
    reply = worker.receive() catch _ { return }
    id = reply.trim_prefix("completion ").parse_digits(16) else panic("no id")
    check(latest < id <= count and Received.add(id), "each record arrives once, and in order")
    latest = id
  }
}

// Runs workers that are each fed by `feed`, until they have all of the records between them.
fn work(workers: Size, feed: concurrent fn(net.ConnId)) {
  with Received = Ids {} {
    tasks.each_index(workers, _ => {
      var worker = Client()
      socket = worker.socket.id()
      tasks.cancel_when(
        () => read_completions(edit worker),
        () => {
          feed(socket)
          _ = tasks.sleep(forever)
        },
      )
      tasks.cancel_siblings()
    })

    check(Received.size() == count, "the workers get every record")
  }
}

// Waits for each `ok` before it sends the next.
fn produce(waiting: Size, limit: Duration, what: Str) {
  expect_waiting(waiting)
  var producer = Client()
  deadline = Clock.monotonic() + limit
  for id in 1..=count {
    check(producer.ask("submit {short(id)}") == "ok", "there's room")
    check(Clock.monotonic() < deadline, "{what} leave time for {count} submits, and not just {id}")
  }
}

// Returns how long the records take to reach the workers, which have a core of their own.
fn time_relay(
  workers: Size,
  limit: Duration,
  what: Str,
  feed: concurrent fn(net.ConnId),
) -> Duration {
  began = Clock.monotonic()
  cores.each(2, core => if core == 0 { produce(workers, limit, what) } else { work(workers, feed) })
  taken = Clock.monotonic() - began
  check(taken <= limit, "{what} get every record within {limit}")
  taken
}

fn endless_pops_slow_nobody_much(workers: Size) {
  var usual = 0s
  with_server(1 << 20, _ => {
    usual = time_relay(workers, 60s, "workers that stop", socket => {
      _ = Net.write(socket, "pop\n".repeat(count))
    })
  })

  with_server(1 << 20, _ => {
    _ = time_relay(
      workers,
      usual * 10,
      "{workers} workers with endless pops",
      socket => flood(socket, "pop\n"),
    )
  })
}

fn hang_up_behind_a_flood_is_noticed() {
  var worker = Client(), other = Client()
  block = "pop\n".repeat(16_384)
  end = Clock.monotonic() + 2s
  while Clock.monotonic() < end { worker.send(block) }
  Net.shutdown(worker.socket)
  check(worker.socket.next() is none, "the connection ends with no completion")

  check(other.ask("submit {short(1)}") == "ok", "a submit")
  var consumer = Client()
  check(consumer.ask("pop") == "completion {short(1)}", "nothing was lost")
}

fn main() {
  for workers in [1, 4] { endless_pops_slow_nobody_much(workers) }
  with_server(1 << 20, _ => hang_up_behind_a_flood_is_noticed())
}
