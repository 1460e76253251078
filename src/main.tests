// These tests run the real main on a simulated network and clock.
import tasks
import server/scenarios { checkpoint, close, reload_config, send_sigterm, start, wait, write_bytes }
import ./model { PopRequest, RelayModel }
import ./scene { flags_for, long, popped, receive, send, send_briefly, short, with_server }

fn submit(record: Str) -> Text { send("producer", "submit {record}\n") }

fn status() -> Text { send("operator", "status\n") }

// Submits the short records from 0 up to `count`.
fn fill(count: Size) {
  requests = List.filled_by(count, id => "submit {short(id)}\n").join("")
  expect send("producer", requests) == "ok\n".repeat(count)
}

fn popped_up_to(count: Size) -> Text { List.filled_by(count, id => popped(short(id))).join("") }

// ## Requests

test "producers share one ring, and are refused when it's full" with scenarios {
  with_server(() => {
    expect send("a", "submit {short(1)}\nsubmit {long(2)}\n") == "ok\nok\n"
    expect submit(long(3)) == "full\n"
    expect submit(short(4)) == "ok\n"
    expect submit(short(5)) == "full\n"
  })
}

test "a request may have blanks around its words, but no byte that isn't text" with scenarios {
  with_server(() => {
    expect send("a", "  put\t{long(1)}   0 \n") == "ok\n"
    expect send("a", "\tpop  long\n") == popped(long(1))
    not_text = concat(["submit {short(2)}", [0xff], "\n"])
    expect write_bytes("a", not_text, 1s).bytes() == "bye bad-request\n"
    expect status() == "used=0 capacity=64 head=32 tail=32 waiting=0 oldest=none blocked=0\n"
  })
}

test "a bad line closes the connection, and nothing after it is carried out" with scenarios {
  line = each(
    "",
    "push {short(1)}",
    "pop 1",
    "pop medium",
    "pop 16",
    "pop LONG",
    "pop short long",
    "pop plain",
    "popshort",
    "submit",
    "submit {"0".repeat(30)}",
    "submit {"0".repeat(33)}",
    "submit {"0".repeat(48)}",
    "submit {"0".repeat(96)}",
    "submit {"g".repeat(32)}",
    "submit {short(1)} {short(2)}",
    "submit {"0".repeat(1000)}",
    "submit {short(1)} 0",
    "submit {short(1)} 5",
    "put",
    "put 5",
    "put {"0".repeat(48)}",
    "put {"g".repeat(32)} 5",
    "put {short(1)} 3600001",
    "put {short(1)} 00000005",
    "put {short(1)} {"9".repeat(30)}",
    "put {short(1)} -1",
    "put {short(1)} +5",
    "put {short(1)} 1.5",
    "put {short(1)} 5 5",
  )
  with_server(() => {
    reply = write_bytes("a", "{line}\nsubmit {short(1)}\n", 1s)
    expect reply.bytes() == "bye bad-request\n"
    expect reply.is_closed()
    expect submit(long(2)) == "ok\n"
    expect submit(long(3)) == "ok\n"
  })
}

test "a line may be 256 bytes and no more, not counting its ending" with scenarios {
  size = each(255, 256, 257, 258)
  line = "submit {long(2)}".pad_end(size) + each("\n", "\r\n")
  expected = if size <= 256 { "ok\n" } else { "bye bad-request\n" }
  with_server(() => {
    expect send("a", line) == expected
    if size <= 256 { expect send("a", "pop\n") == popped(long(2)) }

    // The same goes for a line that arrives during a wait, in whole or in part.
    cut = each(1, size, size + 1, line.size)
    expect send("b", "pop\n" + line[..cut]) == ""
    expect submit(short(1)) == "ok\n"
    early = write_bytes("b", "", 1s)
    late = if early.is_closed() { "" } else { send("b", line[cut..]) }
    expect early.bytes().utf8_lossy() + late == popped(short(1)) + expected
  })
}

test "a line that's too long is refused before it ends, even behind a wait" with scenarios {
  line = "x".repeat(each(258, 100_000))
  with_server(() => {
    expect send("a", line) == "bye bad-request\n"
    expect send("b", "pop\n" + line) == ""
    expect submit(short(1)) == "ok\n"
    expect receive("b") == popped(short(1)) + "bye bad-request\n"
  })
}

test "replies that were held back arrive before the goodbye" with scenarios {
  bad_line = each("push", "x".repeat(1000))
  with_server(() => {
    expect send("a", "submit {short(1)}\n{bad_line}\n") == "ok\nbye bad-request\n"
  })
}

test "a silent client is disconnected after a minute" with scenarios {
  with_server(() => {
    expect submit(short(1)) == "ok\n"
    wait(61s)
    expect receive("producer") == "bye idle\n"
  })
}

// ## Consumers

test "completions come out unchanged and in order, across the end of the ring" with scenarios {
  with_server(() => {
    expect submit(short(1)) == "ok\n"
    expect submit(long(2)) == "ok\n"
    expect send("a", "pop\n") == popped(short(1))
    expect send("b", "pop\n") == popped(long(2))

    // The tail is now at the last slot, so this one goes after padding.
    expect submit(long(3)) == "ok\n"
    expect submit(short(4)) == "ok\n"
    expect send("a", "pop\npop\npop\n") == popped(long(3)) + popped(short(4))
  })
}

test "no record is mistaken for padding or a free slot" with scenarios {
  record = each("00", "ff", "A5").repeat(each(16, 32))
  with_server(() => {
    expect send("a", "submit {record}\r\npop\r\n") == "ok\n" + popped(record.lower_ascii())
  })
}

test "a consumer waits as long as it takes, and is served at once" with scenarios {
  with_server(() => {
    expect send("a", "pop\n") == ""
    wait(2h)
    expect write_bytes("producer", "submit {long(1)}\n", 10ms).bytes() == "ok\n"
    expect write_bytes("a", "", 10ms).bytes() == popped(long(1))
  })
}

test "consumers are served first come, first served" with scenarios {
  with_server(() => {
    expect send("a", "pop\npop\n") == ""  // Its second pop goes to the back of the queue.
    expect send("b", "pop\n") == ""
    expect send("c", "pop\n") == ""

    // The producer's own pop mustn't jump the queue.
    burst = [1, 2, 3].map(id => "submit {short(id)}\n").join("") + "pop\n"
    expect simulate(only: [], () => send("producer", burst)) == "ok\nok\nok\n"
    expect receive("a") == popped(short(1))
    expect receive("b") == popped(short(2))
    expect receive("c") == popped(short(3))
  })
}

test "a consumer that hangs up while it waits takes nothing" with scenarios {
  with_server(() => {
    expect send("a", "pop\n") == ""
    expect send("b", "pop\n") == ""
    simulate(only: [], () => {
      close("a")
      expect submit(short(1)) == "ok\n"
    })

    expect receive("b") == popped(short(1))
  })
}

type Consumer = Int where 0 <= it < 4
type Step = pop(Consumer, PopRequest) | hang_up(Consumer) | submit_short | submit_long
type Steps = List<Step> where it.size <= 30

test "any pops, hang-ups and submits match a plain queue, at once" (steps: Steps) with scenarios {
  with_server(() => {
    var model = RelayModel(64), unanswered = List.filled(4, Deque<PopRequest>())
    for id, step in steps {
      var received: List<Text> = ["", "", "", ""]
      match step {
        :pop(consumer, request) => {
          received[consumer] = send_briefly("consumer-{consumer}", "{request.text}\n")
          if unanswered[consumer].is_empty() { model.join(consumer, request) }
          unanswered[consumer].push_back(request)
        }
        :hang_up(consumer) => {
          expect send_briefly("consumer-{consumer}", "") == ""
          close("consumer-{consumer}")
          model.leave(consumer)
          unanswered[consumer].clear()
        }
        :submit_short | :submit_long => {
          record = if step is :submit_short { short(id) } else { long(id) }
          expect send_briefly("producer", "submit {record}\n") == model.submit(record)
        }
      }

      var expected: List<Text> = ["", "", "", ""]
      while model.next_consumer() is some(first) and model.serve(first) is some(reply) {
        expected[first].add(reply)
        unanswered[first].pop_front()

        // Its next pop goes to the back.
        if unanswered[first].first() is some(request) { model.join(first, request) }
      }

      for consumer, edit text in received { text.add(send_briefly("consumer-{consumer}", "")) }
      expect received == expected
      expect status() == model.status()
    }
  })
}

test "a consumer that stops reading loses nothing, however long it pauses" with scenarios {
  count = 2000  // Their lines are more than the simulated network holds.
  with_server(capacity: 16 * count, () => {
    expect send("a", "pop\n".repeat(count)) == ""
    fill(count)
    wait(2h)
    expect not status().starts_with("used=0 ")
    expect receive("a") == popped_up_to(count)
  })
}

test "only a client that has popped may stop reading for good" with scenarios {
  has_popped = each(false, true)
  with_server(() => {
    expect submit(short(1)) == "ok\n"
    if has_popped { expect send("a", "pop\n") == popped(short(1)) }

    // This is too short a time to read any of the replies.
    early = write_bytes("a", "status\n".repeat(4000), 0s).bytes()
    wait(2m)
    replies = (early + write_bytes("a", "", 1s).bytes()).utf8_lossy()
    expect (replies.count("used=") == 4000) == has_popped
  })
}

test "a hang-up is noticed behind many unread requests" with scenarios {
  requests = each("pop\n", "pop\r\n", "pop\nstatus\n", "pop short\npop long\npop\n").repeat(50_000)
  with_server(() => {
    expect send("a", requests) == ""
    expect status().contains(" waiting=1 ")
    close("a")
    wait(1ms)
    expect status().contains(" waiting=0 ")
    expect submit(short(1)) == "ok\n"
    expect send("b", "pop\n") == popped(short(1))
  })
}

test "requests that arrive during a wait are answered in order, wherever it ends" with scenarios {
  requests = "pop\r\nsubmit {short(3)}\r\npop\n"
  cut = each(0, 2, 4, 5, 20, 45, 46, requests.size)
  with_server(() => {
    expect send("a", "pop\n" + requests[..cut / 2]) == ""
    expect send("a", requests[cut / 2..cut]) == ""
    expect send("producer", "submit {short(1)}\nsubmit {short(2)}\n") == "ok\nok\n"
    replies = receive("a") + send("a", requests[cut..])
    expect replies == popped(short(1)) + popped(short(2)) + "ok\n" + popped(short(3))
  })
}

test "many submits behind a waiting pop keep their order" with scenarios {
  count = 4000
  requests = List.filled_by(count, id => "submit {short(id)}\n").join("")
  with_server(capacity: 16 * count, () => {
    expect send("a", "pop\n") == ""
    for piece in requests.bytes.chunks(70_001) { expect write_bytes("a", piece, 1s).bytes() == "" }
    expect submit(long(1)) == "ok\n"
    expect receive("a") == popped(long(1)) + "ok\n".repeat(count)
    expect send("b", "pop\n".repeat(count)) == popped_up_to(count)
  })
}

test "a waiting consumer may send 1 MiB of requests besides its pops" with scenarios {
  with_server(() => {
    expect send("a", "pop\n".repeat(300_000)) == ""
    expect send("a", "status \n".repeat((1 << 20) / 8)) == ""
    expect status().contains(" waiting=1 ")
    expect send("a", "s") == "bye busy\n"
    expect status().contains(" waiting=0 ")
  })
}

test "pops with spaces around them don't count against that limit" with scenarios {
  with_server(() => {
    expect send("a", ("pop".pad_end(256) + "\n").repeat(5000)) == ""
    expect submit(short(1)) == "ok\n"
    expect receive("a") == popped(short(1))
  })
}

// ## Pops for one size

test "one connection may mix all three forms" with scenarios {
  with_server(() => {
    for record in [short(1), long(2), short(3)] { expect submit(record) == "ok\n" }
    expect send("p", "pop short\npop long\npop\n")
      == popped(short(1)) + popped(long(2)) + popped(short(3))
    expect status() == "used=0 capacity=64 head=0 tail=0 waiting=0 oldest=none blocked=0\n"
  })
}

test "a consumer that waits for the other size holds nobody up" with scenarios {
  with_server(() => {
    expect submit(short(1)) == "ok\n"
    expect send("p", "pop long\n") == ""
    expect status() == "used=16 capacity=64 head=0 tail=16 waiting=1 oldest={short(1)} blocked=0\n"
    expect send("q", "pop\n") == popped(short(1))
    expect submit(long(2)) == "ok\n"
    expect receive("p") == popped(long(2))
  })
}

test "a completion goes to the longest waiting of those that can take it" with scenarios {
  with_server(() => {
    for (consumer, request) in [("p", "pop long"), ("q", "pop"), ("r", "pop short"), ("t", "pop")] {
      expect send(consumer, "{request}\n") == ""
    }

    expect status().contains(" waiting=4 ")
    for (consumer, record) in [("q", short(1)), ("r", short(2)), ("p", long(3)), ("t", long(4))] {
      expect submit(record) == "ok\n"
      expect receive(consumer) == popped(record)
    }
  })
}

test "a pop for one size never passes an older completion of the other" with scenarios {
  with_server(() => {
    for record in [short(1), long(2)] { expect submit(record) == "ok\n" }
    expect send("p", "pop long\n") == ""
    wait(2h)
    expect receive("p") == ""
    expect send_briefly("q", "pop\npop\n") == popped(short(1))
    expect send_briefly("p", "") == popped(long(2))
  })
}

test "pops that are sent ahead keep their forms" with scenarios {
  with_server(() => {
    expect send("p", "pop long\npop short\npop short\npop\npop long\npop short\n") == ""
    for record in [long(1), short(2), short(3), long(4), long(5)] {
      expect submit(record) == "ok\n"
      expect receive("p") == popped(record)
    }

    expect submit(long(6)) == "ok\n"
    expect receive("p") == ""
  })
}

test "pops of one form don't count against the limit on what's sent ahead" with scenarios {
  with_server(() => {
    expect send("p", each("pop short\n", "pop long\n").repeat(200_000)) == ""
    expect send("p", "status \n".repeat((1 << 20) / 8)) == ""
    expect status().contains(" waiting=1 ")
    expect send("p", "s") == "bye busy\n"
    expect status().contains(" waiting=0 ")
  })
}

test "a pop for one size ends at a hang-up or a stop, like any other" with scenarios {
  with_server(() => {
    expect send("p", "pop long\n") == ""
    close("p")
    expect submit(long(1)) == "ok\n"
    expect send("q", "pop short\n") == ""
    expect status() == "used=32 capacity=64 head=0 tail=32 waiting=1 oldest={long(1)} blocked=0\n"

    since = checkpoint()
    send_sigterm()
    expect receive("q") == "bye stopping\n"
    expect since.was_logged("stopped with 32 bytes still in the ring")
    expect not since.was_logged(" on their way ")
  })
}

// ## The operator

test "the fill level counts padding, and the oldest entry is never padding" with scenarios {
  with_server(() => {
    expect status() == "used=0 capacity=64 head=0 tail=0 waiting=0 oldest=none blocked=0\n"
    expect submit(short(1)) == "ok\n"
    expect submit(long(2)) == "ok\n"
    expect status() == "used=48 capacity=64 head=0 tail=48 waiting=0 oldest={short(1)} blocked=0\n"

    expect send("a", "pop\npop\n") == popped(short(1)) + popped(long(2))
    expect submit(long(3)) == "ok\n"
    expect status() == "used=48 capacity=64 head=48 tail=32 waiting=0 oldest={long(3)} blocked=0\n"
    expect submit(short(4)) == "ok\n"
    expect status() == "used=64 capacity=64 head=48 tail=48 waiting=0 oldest={long(3)} blocked=0\n"
  })
}

test "a long completion and its padding may fill the smallest ring" with scenarios {
  with_server(capacity: 48, () => {
    expect send("a", "submit {long(1)}\n") == "ok\n"
    expect send("a", "pop\n") == popped(long(1))
    expect send("a", "submit {long(2)}\n") == "ok\n"
    expect send("a", "status\n")
      == "used=48 capacity=48 head=32 tail=32 waiting=0 oldest={long(2)} blocked=0\n"
    expect send("a", "submit {short(3)}\n") == "full\n"
    expect send("a", "pop long\n") == popped(long(2))
    expect send("a", "status\n")
      == "used=0 capacity=48 head=32 tail=32 waiting=0 oldest=none blocked=0\n"
  })
}

test "a consumer counts as waiting until it's served or hangs up" with scenarios {
  with_server(() => {
    for consumer in ["a", "b", "c"] { expect send(consumer, "pop\n") == "" }
    expect status().contains(" waiting=3 ")
    expect submit(short(1)) == "ok\n"
    expect status().contains(" waiting=2 ")
    close("c")
    wait(1ms)
    expect status().contains(" waiting=1 ")
  })
}

// ## Starting and stopping

test "a shutdown says goodbye to waiting and idle clients" with scenarios {
  with_server(() => {
    expect send("a", "pop\n") == ""
    expect status().contains(" waiting=1 ")
    since = checkpoint()
    send_sigterm()
    expect since.exit_codes() == [0]
    expect receive("a") == "bye stopping\n"
    expect receive("operator") == "bye stopping\n"
  })
}

test "a shutdown accepts nothing more, and logs what's lost" with scenarios {
  with_server(() => {
    expect send("a", "submit {short(1)}\nsubmit ") == "ok\n"
    since = checkpoint()
    (_, reply) = tasks.all(send_sigterm, () => {
      wait(100ms)
      send("a", "{short(2)}\n")
    })

    expect reply == "bye stopping\n"
    expect since.was_logged("stopped with 16 bytes still in the ring")
  })
}

test "a shutdown logs what it cuts off, unless that consumer had died" with scenarios {
  count = 2000  // Their lines are more than the simulated network holds.
  has_died = each(false, true)
  with_server(capacity: 16 * count, () => {
    expect send("a", "pop\n".repeat(count)) == ""
    fill(count)
    since = checkpoint()
    simulate(only: [], () => {
      if has_died { close("a") }
      send_sigterm()
    })

    expect since.exit_codes() == [0]
    expect since.was_logged(" completions on their way to consumers") == not has_died
  })
}

test "a shutdown that waits for a consumer still ends in time, with every goodbye" with scenarios {
  count = 1000  // Their lines are more than its own system holds.
  with_server(capacity: 16 * count, () => {
    expect send("a", "pop\n".repeat(count + 1)) == ""
    fill(count)
    since = checkpoint()
    began = Clock.monotonic()
    send_sigterm()
    expect Clock.monotonic() - began < 4s and since.exit_codes() == [0]
    expect receive("producer") == "bye stopping\n"
    expect since.was_logged(" completions on their way to consumers")
    expect receive("a") == popped_up_to(count) + "bye stopping\n"
  })
}

test "a shutdown adds no second goodbye for a client that's been refused" with scenarios {
  count = 1000  // Their lines are more than its own system holds.
  (requests, goodbye) = each(
    ("x".repeat(1000), "bye bad-request\n"),
    ("pop\n" + "status \n".repeat((1 << 20) / 8 + 1), "bye busy\n"),
  )
  with_server(capacity: 16 * count, () => {
    fill(count)
    early = write_bytes("a", "pop\n".repeat(count) + requests, 0s).bytes().utf8_lossy()
    wait(each(100ms, 10s))
    since = checkpoint()
    send_sigterm()
    expect since.exit_codes() == [0] and since.was_logged(" completions on their way to consumers")
    expect early + receive("a") == popped_up_to(count) + goodbye
  })
}

test "SIGHUP changes nothing" with scenarios {
  with_server(() => {
    expect submit(short(1)) == "ok\n"
    expect send("a", "pop long\n") == ""
    since = checkpoint()
    for _ in 0..2 { reload_config([]) }  // This only sends SIGHUP.
    expect status() == "used=16 capacity=64 head=0 tail=16 waiting=1 oldest={short(1)} blocked=0\n"

    send_sigterm()
    expect receive("a") == "bye stopping\n"
    expect since.was_logged("stopped with 16 bytes still in the ring")
  })
}

test "the ring is 1 MiB by default" with scenarios {
  with_server(capacity: none, () => {
    expect status() == "used=0 capacity=1048576 head=0 tail=0 waiting=0 oldest=none blocked=0\n"
  })
}

test "a capacity that's out of range or misaligned is a bad option" with scenarios {
  flags = flags_for(each(0, 32, 50, 1_073_741_840))
  scenarios.run(main, autostart: false, settings: flags, () => {
    since = checkpoint()
    start([])
    expect since.exit_codes() == [2]
  })
}
