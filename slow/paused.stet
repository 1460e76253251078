// Consumers stop reading for longer than any of the server's timeouts, on real sockets. This takes
// four minutes, so the gate doesn't run it. README.md says how to.
import tasks
import /test/harness { Client, check, submit_records, with_server }

// A minute of silence, and the 150 seconds that the listener may add for a client that's receiving.
const pause = 220s

fn main() {
  with_server(1 << 24, _ => {
    // These fit in the systems' buffers, so the server finds this consumer idle.
    submit_records(3000)
    var idle = Client()
    idle.send("pop\n".repeat(3000))
    _ = tasks.sleep(2s)

    // These don't, so the server is stuck in a write to this one.
    submit_records(200_000)
    var stuck = Client()
    stuck.send("pop\n".repeat(100_000))

    _ = tasks.sleep(pause)
    idle.send("pop\n")
    idle.expect_records(3000)
    check(idle.receive() == "bye idle", "the goodbye comes last")
    stuck.expect_records(100_000)
  })
}
