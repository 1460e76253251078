// Producers wait for room on the real server, with a simulated network and clock.
import net
import tasks
import server/scenarios { checkpoint, send_sigterm, wait }
import ./scene { all_popped, long, popped, short, with_server }

with scenarios

// A scene's named connections can't be half closed or reset, so these tests use sockets.
fn connect() -> net.Conn {
  net.connect("127.0.0.1", 8090) catch _ { panic("no connection") }
}

// Returns what arrives within 10 ms.
fn receive(client: net.Conn) -> Text {
  var bytes = List<u8>()
  while tasks.limit_waits(10ms, () => Net.read(client, edit bytes, 1 << 16)) is :ok(_) {}
  bytes.utf8_lossy()
}

fn send(client: net.Conn, text: Str) -> Text {
  expect Net.write(client, text) is :sent
  receive(client)
}

fn puts(records: [Text]) -> Text { records.map(record => "put {record}\n").join("") }

fn shorts(count: Size) -> List<Text> { List.filled_by(count, index => short(index + 1)) }

// Puts the short records from 1 to `count` into the ring.
fn put_shorts(count: Size) {
  expect send(connect(), puts(shorts(count))) == "ok\n".repeat(count)
}

fn pop(count: Size) -> Text {
  consumer = connect()
  List.filled_by(count, _ => send(consumer, "pop\n")).join("")
}

fn status() -> Text { send(connect(), "status\n") }

// Returns a new producer, which is waiting for its first reply.
fn blocked_by(requests: Str) -> net.Conn {
  producer = connect()
  expect send(producer, requests) == ""
  producer
}

// Returns a new producer that's queued, and whose session is stuck in a write. The network holds
// the replies to its first 500 statuses, but not those to the 500 that are just ahead of the put.
fn blocked_while_not_reading(put: Str) -> net.Conn {
  producer = connect()
  for batch in ["status\n".repeat(500), "status\n".repeat(500) + put] {
    expect Net.write(producer, batch) is :sent
    wait(10ms)
  }

  producer
}

test "nobody passes the first in the queue, even with a record that would fit" {
  with_server(() => {
    (a, c) = (connect(), connect())
    for record in shorts(4) { expect send(a, "put {record}\n") == "ok\n" }
    expect send(a, "put {long(5)}\n") == ""
    b = blocked_by("put {short(6)}\n")

    expect pop(1) == popped(short(1))
    expect receive(a) == "" and receive(b) == ""
    expect send(c, "submit {short(7)}\nput {short(7)} 0\n") == "full\nfull\n"
    expect status() == "used=48 capacity=64 head=16 tail=0 waiting=0 oldest={short(2)} blocked=2\n"

    expect pop(1) == popped(short(2))
    expect receive(a) == "ok\n" and receive(b) == ""
    expect pop(1) == popped(short(3))
    expect receive(b) == "ok\n"
    expect pop(4) == all_popped([short(4), long(5), short(6)])
  })
}

test "a waiting record needs room for its padding, which isn't laid until then" {
  with_server(() => {
    put_shorts(3)
    a = blocked_by("put {long(4)}\n")
    expect pop(1) == popped(short(1))
    expect status() == "used=32 capacity=64 head=16 tail=48 waiting=0 oldest={short(2)} blocked=1\n"
    expect pop(1) == popped(short(2))
    expect receive(a) == "ok\n"
    expect status() == "used=64 capacity=64 head=32 tail=32 waiting=0 oldest={short(3)} blocked=0\n"
  })
}

test "each put that was sent ahead joins the back of the queue, and holds no reply back" {
  with_server(() => {
    a = connect()
    expect send(a, puts(shorts(6)) + "status\n") == "ok\n".repeat(4)
    b = blocked_by("put {short(7)}\n")
    expect pop(7) == all_popped([1, 2, 3, 4, 5, 7, 6].map(id => short(id)))
    expect receive(b) == "ok\n"
    expect receive(a)
      == "ok\nok\nused=64 capacity=64 head=48 tail=48 waiting=0 oldest={short(4)} blocked=0\n"
  })
}

test "pops for one size make room for a waiting producer" {
  with_server(() => {
    put_shorts(4)
    (a, p) = (blocked_by("put {long(5)}\n"), connect())
    expect send(p, "pop short\npop short\n") == all_popped(shorts(2))
    expect receive(a) == "ok\n"
    expect send(p, "pop short\npop short\npop long\n") == all_popped([short(3), short(4), long(5)])
  })
}

test "a consumer's put is a submit" {
  with_server(() => {
    put_shorts(4)
    client = connect()
    expect send(client, "pop\nput {short(5)}\n") == popped(short(1)) + "ok\n"
    expect send(client, "put {short(6)}\nput {short(6)} 1000\n") == "full\nfull\n"
    expect status().ends_with(" blocked=0\n")
  })
}

test "a producer waits as long as it takes, and isn't idle meanwhile" {
  next = "put {short(6)}\n"
  cut = each(0, 10)
  with_server(() => {
    put_shorts(4)
    a = blocked_by("put {short(5)}\n" + next[..cut])
    wait(2h)
    expect pop(2) == all_popped(shorts(2))
    wait(59s)
    expect send(a, next[cut..]) == "ok\nok\n"
    wait(61s)
    expect receive(a) == "bye idle\n"
  })
}

test "a producer that shuts down its sending side keeps its place, and gets its replies" {
  with_server(() => {
    put_shorts(4)
    a = blocked_by(puts([short(5), short(7)]))
    Net.shutdown(a)
    b = blocked_by("put {short(6)}\n")
    wait(2m)
    expect pop(7) == all_popped(shorts(7))
    expect receive(a) == "ok\nok\n" and receive(b) == "ok\n"
  })
}

test "a pop behind a waiting put takes nothing once its client has hung up" {
  with_server(() => {
    put_shorts(4)
    a = blocked_by("put {short(5)}\npop\n")
    Net.shutdown(a)
    wait(1s)
    expect pop(5) == all_popped(shorts(5))
    expect receive(a) == "ok\n"
  })
}

// ## Time limits

test "when the first producer runs out of time, its record is dropped and the next is accepted" {
  with_server(() => {
    put_shorts(3)
    began = Clock.monotonic()
    a = blocked_by("put {long(4)} 500\n")
    b = blocked_by("put {short(5)}\n")
    expect a.next()?.utf8_lossy() == "full\n"
    expect 500ms <= Clock.monotonic() - began < 510ms
    expect receive(b) == "ok\n"

    expect send(a, "put {short(6)} 3600000\n") == ""
    expect pop(1) == popped(short(1))
    expect receive(a) == "ok\n"
    expect pop(5) == all_popped([2, 3, 5, 6].map(id => short(id)))
  })
}

test "a put's time starts when the one ahead of it is done" {
  with_server(() => {
    put_shorts(4)
    a = blocked_by("put {short(5)} 3600000\nput {short(6)} 0001000\n")
    wait(1h - 100ms)
    expect receive(a) == ""
    wait(1s)
    expect receive(a) == "full\n"
    wait(100ms)
    expect receive(a) == "full\n"
  })
}

test "a producer that isn't reading its replies doesn't hold up the queue" {
  is_timed = each(false, true)
  with_server(() => {
    put_shorts(3)
    put = if is_timed { "put {long(4)} 500\n" } else { "put {long(4)}\n" }
    a = blocked_while_not_reading(put)
    b = blocked_by("put {short(5)}\n")
    expect status().ends_with(" blocked=2\n")
    if is_timed { wait(500ms) } else { expect pop(3) == all_popped(shorts(3)) }
    expect receive(b) == "ok\n"

    replies = receive(a)
    expect replies.count("used=") == 1000
    expect replies.ends_with(if is_timed { "\nfull\n" } else { "\nok\n" })
  })
}

// ## Leaving

test "when the first in the queue is reset, its record is dropped and the next is accepted" {
  sent_ahead = each(0, 1000)
  with_server(() => {
    put_shorts(3)
    a = blocked_by(puts([long(4)]) + puts([short(9)]).repeat(sent_ahead))
    b = blocked_by("put {short(5)}\n")
    c = blocked_by("put {short(6)}\n")
    net.reset(a)
    expect receive(b) == "ok\n"
    expect status() == "used=64 capacity=64 head=0 tail=0 waiting=0 oldest={short(1)} blocked=1\n"
    expect pop(6) == all_popped([1, 2, 3, 5, 6].map(id => short(id)))
    expect receive(c) == "ok\n"
  })
}

// ## Stopping

test "a stop says goodbye to waiting producers, and doesn't log their records" {
  with_server(() => {
    a = connect()
    expect send(a, puts(shorts(3) + [long(4), short(9)])) == "ok\n".repeat(3)
    b = blocked_by("put {short(5)} 3600000\n")
    c = blocked_by("put {short(6)}\n")
    Net.shutdown(c)

    // The first to go leaves room for the second, which mustn't be accepted.
    since = checkpoint()
    began = Clock.monotonic()
    send_sigterm()
    expect Clock.monotonic() - began < 4s and since.exit_codes() == [0]
    for producer in [a.id(), b.id(), c.id()] { expect receive(producer) == "bye stopping\n" }
    expect since.was_logged("stopped with 48 bytes still in the ring")
    expect not since.was_logged(" on their way ")
  })
}

test "a put that races a stop gets ok exactly if its record went into the ring" {
  with_server(() => {
    put_shorts(4)
    a = blocked_by(puts([short(5), short(6)]))
    consumer = connect()
    expect send(consumer, "status\n").ends_with(" blocked=1\n")
    since = checkpoint()
    (_, completions) = simulate(only: [], () => tasks.all(send_sigterm, () => {
      _ = Net.write(consumer, "pop\npop\n")
      wait(5s)
      receive(consumer).count("completion ")
    }))

    replies = receive(a)
    accepted = replies.count("ok\n")
    expect replies == "ok\n".repeat(accepted) + "bye stopping\n"
    expect since.was_logged("stopped with {16 * (4 + accepted - completions)} bytes still in")
  })
}

test "a stop logs a record that was accepted from the queue, and not the one behind it" {
  with_server(() => {
    put_shorts(3)
    a = blocked_by("put {long(4)}\n")
    b = blocked_by("put {short(5)}\n")
    c = blocked_by("put {short(6)}\n")
    net.reset(a)
    expect receive(b) == "ok\n"

    since = checkpoint()
    send_sigterm()
    expect receive(c) == "bye stopping\n"
    expect since.was_logged("stopped with 64 bytes still in the ring")
    expect not since.was_logged(" on their way ")
  })
}

test "a stop ends in time even if a waiting producer isn't reading its replies" {
  with_server(() => {
    put_shorts(4)
    _a = blocked_while_not_reading("put {short(5)}\n")
    expect status().ends_with(" blocked=1\n")
    since = checkpoint()
    began = Clock.monotonic()
    send_sigterm()
    expect Clock.monotonic() - began < 4s and since.exit_codes() == [0]
  })
}
