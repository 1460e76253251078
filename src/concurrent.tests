// Several clients act at once on the real server. The test provides the relay's state itself, so
// that it can watch the ring at every simulated step.
import cli
import concurrency_check { Call, Timing }
import sim { always }
import tasks
import server/scenarios { wait, write_bytes_until }
import ./main { Options }
import ./model { Model }
import ./relay { Relay }
import ./ring { Ring }

const capacity = 80  // Five slots, so that a few completions wrap the ring or fill it.

with scenarios, Relay = relay.new(capacity)

fn serve() -> u8 {
  options = cli.read<Options>("ring-relay") catch e { return cli.report(e) }
  main.serve(options.listen)
  0
}

// Runs `scenario` against the server, and fails if the ring ever breaks a rule of its layout.
fn with_watched_server(scenario: fn()) {
  always(
    () => is_aligned(Relay.ring) and has_no_wrapped_entry(Relay.ring),
    () => scenarios.run(serve, settings: ["--listen", "127.0.0.1:8090"], scenario),
  )
}

fn is_aligned(ring: Ring) -> Bool {
  [ring.head(), ring.tail()].all(offset => offset % 16 == 0 and offset < capacity)
    and ring.used_bytes() <= capacity
    and ring.used_bytes() == 16 * ring.slots.count(slot => slot is not :free)
}

fn has_no_wrapped_entry(ring: Ring) -> Bool {
  for index, slot in ring.slots {
    if slot is :long(_) and ring.slots.get(index + 1) is not some(:extra_status(_)) { return false }
    if slot is :padding and (index != ring.slots.size - 1 or ring.slots[0] is not :long(_)) {
      return false
    }
  }

  true
}

// ## Clients

type Action = submit_short | submit_long | pop | status
type Script = List<Action> where it.size <= 6

// Each record is different, so one that's lost, repeated or out of order shows.
fn request_line(action: Action, id: Int) -> Text {
  match action {
    :submit_short => "submit {id.hex(32)}"
    :submit_long => "submit {id.hex(32)}{(id + 0xe000).hex(32)}"
    :pop => "pop"
    :status => "status"
  }
}

fn ask(client: Str, line: Str) -> Call<Text, Text> {
  concurrency_check.call("{line}", Timing { gaps: [0s, 0s, 1ms, 150ms] }, request => {
    write_bytes_until(client, "{request}\n", 50s, reply => reply.contains("\n")).body
  })
}

// The reply that a server with one client would give. A pop on an empty ring has none.
fn fits(edit model: Model<Text>, call: Call<Text, Text>) -> Bool {
  reply = call.result else return false
  match call.request.words().list() {
    ["submit", record] => {
      reply == if model.submit(record, record.size / 2) { "ok\n" } else { "full\n" }
    }
    ["pop"] => model.pop() is some(record) and reply == "completion {record}\n"
    else => {
      offsets = "head={model.head} tail={model.tail()}"
      reply.starts_with("used={model.used()} capacity={capacity} {offsets} waiting=")
        and reply.ends_with(" oldest={model.oldest() else "none"}\n")
    }
  }
}

// Submits a completion whenever the other clients have gone quiet with a consumer still waiting.
fn feed_waiting_consumers() -> List<Call<Text, Text>> {
  var calls = List<Call<Text, Text>>()
  loop {
    wait(2s)
    if Relay.status().waiting == 0 { return calls }
    expect Relay.ring.is_empty()  // Nobody is left waiting while there's a completion.
    calls.push(ask("feeder", request_line(:submit_long, 100 + calls.size)))
  }
}

fn expect_some_order_explains(scripts: [Script]) {
  with_watched_server(() => {
    (client_calls, feeder_calls) = simulate(
      only: [],
      () => tasks.all(
        () => tasks.map_index(
          scripts.size,
          client => List.filled_by(
            scripts[client].size,
            step => ask("client-{client}", request_line(scripts[client][step], 10 * client + step)),
          ),
        ),
        feed_waiting_consumers,
      ),
    )

    // Pop what's left, so that every accepted completion has to turn up.
    var last_calls = List<Call<Text, Text>>()
    while not Relay.ring.is_empty() { last_calls.push(ask("last", "pop")) }
    last_calls.push(ask("last", "status"))

    calls = concurrency_check.merge(client_calls + [feeder_calls, last_calls])
    expect calls.all(call => call.result is not none)
    expect concurrency_check.find_violation(Model<Text> { capacity }, calls, fits) is none
  })
}

test "two producers and two consumers at once match some sequential order" {
  expect_some_order_explains([
    [:submit_long, :submit_long, :submit_long, :submit_short],
    [:submit_long, :submit_short, :submit_long, :submit_long],
    [:pop, :pop, :status, :pop],
    [:pop, :pop, :pop],
  ])
}

test "any requests from three clients at once match some sequential order" (
  a: Script,
  b: Script,
  c: Script,
) {
  expect_some_order_explains([a, b, c])
}
