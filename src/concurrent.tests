// Several clients act at once on the real server. The test provides the relay's state itself, so
// that it can watch the ring at every simulated step.
import cli
import concurrency_check { Call, Timing }
import sim { always, set_max_delay }
import tasks
import server/scenarios { close, wait, write_bytes_until }
import ./backlog { PermitPool, Permits }
import ./main { Options }
import ./model { RelayModel }
import ./relay { Relay }
import ./ring { Ring }

const capacity = 80  // Five slots, so that a few completions wrap the ring or fill it.

with scenarios, Relay = relay.new(capacity), Permits = PermitPool(1)

fn serve() -> u8 {
  options = cli.read<Options>("ring-relay") catch e { return cli.report(e) }
  main.serve(options.listen, max_connections: 100)
  0
}

// Runs `scenario` against the server, and fails if the ring ever breaks a rule of its layout.
fn with_watched_server(scenario: fn()) {
  always(
    () => is_aligned(Relay.ring) and has_no_wrapped_entry(Relay.ring),
    () => scenarios.run(serve, settings: ["--listen", "127.0.0.1:8090"], scenario),
  )
}

fn is_aligned(ring: Ring) -> Bool {
  [ring.head(), ring.tail()].all(offset => offset % 16 == 0 and offset < capacity)
    and ring.used_bytes() <= capacity
    and ring.used_bytes() == 16 * ring.slots.count(slot => slot is not :free)
}

fn has_no_wrapped_entry(ring: Ring) -> Bool {
  for index, slot in ring.slots {
    if slot is :long(_) and ring.slots.get(index + 1) is not some(:extra_status(_)) { return false }
    if slot is :padding and (index != ring.slots.size - 1 or ring.slots[0] is not :long(_)) {
      return false
    }
  }

  true
}

// ## Clients

type Action = submit_short | submit_long | pop | pop_or_hang_up | status
type Script = List<Action> where it.size <= 6

// What happens at one instant in the model. A pop is several of these, which share its id.
type Event = submit(Text) | status | join(Int) | serve(Int) | lose(Int) | leave(Int)
type Calls = List<Call<Event, Text>>

// A request or a hang-up reaches the server within this time.
const arrival_time = 40ms

// Records the event as having happened at some point during `work`, which returns the reply.
fn during(event: Event, work: concurrent fn() -> Text) -> Call<Event, Text> {
  concurrency_check.call(event, Timing {}, _ => work())
}

fn ask(client: Str, line: Str, patience: Duration = 50s) -> Text {
  write_bytes_until(client, "{line}\n", patience, reply => reply.contains("\n")).body
}

fn await_arrival() -> Text {
  wait(arrival_time)
  ""
}

// Each record is different, so one that's lost, repeated or out of order shows.
fn act(client: Str, action: Action, id: Int) -> Calls {
  match action {
    :submit_short => submit(client, id.hex(32))
    :submit_long => submit(client, id.hex(32) + (id + 0xe000).hex(32))
    :pop => pop(client, id, 50s)
    :pop_or_hang_up => pop_or_hang_up(client, id)
    :status => [during(:status, () => ask(client, "status"))]
  }
}

fn submit(client: Str, record: Str) -> Calls {
  [during(:submit(record), () => ask(client, "submit {record}"))]
}

// The pop has to join the line as it arrives, so that a later one can't be put ahead of it.
fn pop(client: Str, id: Int, patience: Duration) -> Calls {
  (joined, served) = tasks.all(
    () => during(:join(id), await_arrival),
    () => during(:serve(id), () => ask(client, "pop", patience)),
  )

  [joined, served]
}

fn pop_or_hang_up(client: Str, id: Int) -> Calls {
  // A completion may be on its way as the consumer hangs up. None may follow once it has left.
  maybe_lost = concurrency_check.call_or_unknown<Event, Text>(:lose(id), Timing {}, _ => none)
  calls = pop(client, id, sim.one_of([50ms, 200ms, 500ms]))
  if calls[1].result != "" { return calls }

  left = during(:leave(id), () => {
    close(client)
    await_arrival()
  })

  [maybe_lost, calls[0], left]
}

// Applies an event, and returns whether the client's reply is the model's.
fn fits(edit model: RelayModel, call: Call<Event, Text>) -> Bool {
  match call.request {
    :submit(record) => return call.result == model.submit(record)
    :status => return call.result == model.status()
    :serve(id) => return model.serve(id) is some(reply) and call.result == reply
    :join(id) => model.line.push(id)
    :lose(id) => _ = model.serve(id)
    :leave(id) => model.leave(id)
  }

  true
}

fn run_script(client: Int, script: Script) -> Calls {
  var calls: Calls = []
  for step, action in script {
    wait(sim.one_of([0s, 0s, 1ms, 60ms, 150ms]))
    calls.append(act("client-{client}", action, 10 * client + step))
  }

  calls
}

// Submits a completion whenever the other clients have gone quiet with a consumer still waiting.
fn feed_waiting_consumers() -> Calls {
  var calls: Calls = []
  loop {
    wait(5s)
    if Relay.status().waiting == 0 { return calls }
    expect Relay.ring.is_empty()  // Nobody is left waiting while there's a completion.
    calls.append(act("feeder", :submit_long, 100 + calls.size))
  }
}

fn expect_some_order_explains(scripts: [Script]) {
  with_watched_server(() => {
    set_max_delay(2ms)  // A run of longer delays could add up to more than `arrival_time`.
    (client_calls, feeder_calls) = simulate(
      only: [],
      () => tasks.all(
        () => tasks.map_index(scripts.size, client => run_script(client, scripts[client])),
        feed_waiting_consumers,
      ),
    )

    // Pop what's left, so that every accepted completion has to turn up.
    var last_calls: Calls = []
    while not Relay.ring.is_empty() { last_calls.append(act("last", :pop, 200 + last_calls.size)) }
    last_calls.append(act("last", :status, 0))

    calls = concurrency_check.merge(client_calls + [feeder_calls, last_calls])
    expect calls.all(call => call.result is not none or call.request is :lose(_))
    expect concurrency_check.find_violation(RelayModel(capacity), calls, fits) is none
  })
}

test "two producers and two consumers at once match some sequential order" {
  expect_some_order_explains([
    [:submit_long, :submit_long, :submit_long, :submit_short],
    [:submit_long, :submit_short, :submit_long, :submit_long],
    [:pop, :pop, :status, :pop],
    [:pop, :pop, :pop],
  ])
}

test "consumers that come and go at once are served in the order they came" {
  expect_some_order_explains([
    [:pop, :pop, :pop],
    [:pop_or_hang_up, :pop_or_hang_up, :pop],
    [:pop, :pop_or_hang_up, :status, :pop],
    [:status, :submit_short, :status, :submit_long, :submit_long, :status],
  ])
}

test "any requests from three clients at once match some sequential order" (
  a: Script,
  b: Script,
  c: Script,
) {
  expect_some_order_explains([a, b, c])
}
