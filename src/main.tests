// These tests run the real main on a simulated network and clock.
import server/scenarios { wait, write_bytes }

// Starts the server with a ring of four slots, and runs `scenario` against it.
fn with_server(scenario: fn()) {
  scenarios.run(main, settings: ["--listen", "127.0.0.1:8090", "--capacity", "64"], scenario)
}

// Sends text on the named connection, which stays open, and returns what arrives within a second.
fn send(connection: Str, text: Str) -> Text {
  write_bytes(connection, text, 1s).bytes().utf8_lossy()
}

fn receive(connection: Str) -> Text { send(connection, "") }

// Records in hex, which differ for each id.
fn short(id: Int) -> Text { id.hex(32) }

fn long(id: Int) -> Text { id.hex(32) + (id + 0xe000).hex(32) }

fn submit(record: Str) -> Text { send("producer", "submit {record}\n") }

test "producers share one ring, and are refused when it's full" with scenarios {
  with_server(() => {
    expect send("a", "submit {short(1)}\nsubmit {long(2)}\n") == "ok\nok\n"
    expect submit(long(3)) == "full\n"
    expect submit(short(4)) == "ok\n"
    expect submit(short(5)) == "full\n"
  })
}

test "a bad line closes the connection, and nothing after it is carried out" with scenarios {
  line = each(
    "",
    "push {short(1)}",
    "submit",
    "submit {"0".repeat(30)}",
    "submit {"0".repeat(33)}",
    "submit {"0".repeat(48)}",
    "submit {"0".repeat(96)}",
    "submit {"g".repeat(32)}",
    "submit {short(1)} {short(2)}",
    "submit {"0".repeat(1000)}",
  )
  with_server(() => {
    reply = write_bytes("a", "{line}\nsubmit {short(1)}\n", 1s)
    expect reply.bytes() == "bye bad-request\n"
    expect reply.is_closed()
    expect submit(long(2)) == "ok\n"
    expect submit(long(3)) == "ok\n"
  })
}

test "a silent client is disconnected after a minute" with scenarios {
  with_server(() => {
    expect submit(short(1)) == "ok\n"
    wait(61s)
    expect receive("producer") == "bye idle\n"
  })
}
