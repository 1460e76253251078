// Several clients act at once on the real server. The test provides the relay's state itself, so
// that it can watch the ring at every simulated step.
import concurrency_check { Call, Timing }
import sim { always, set_max_delay }
import tasks
import server/scenarios { close, wait, write_bytes_until }
import ./backlog { PermitPool, Permits }
import ./model { PopRequest, RelayModel }
import ./relay { Relay }
import ./ring { Ring }
import ./scene { long, short, with_server_for_relay }

const capacity = 80  // Five slots, so that a few completions wrap the ring or fill it.

with scenarios, Relay = relay.new(capacity), Permits = PermitPool(1)

// Runs `scenario` against the server, and fails if the ring ever breaks a rule of its layout.
fn with_watched_server(scenario: fn()) {
  always(
    () => is_aligned(Relay.ring) and has_no_wrapped_entry(Relay.ring),
    () => with_server_for_relay(max_connections: 100, scenario),
  )
}

fn is_aligned(ring: Ring) -> Bool {
  [ring.head(), ring.tail()].all(offset => offset % 16 == 0 and offset < capacity)
    and ring.used_bytes() <= capacity
    and ring.used_bytes() == 16 * ring.slots.count(slot => slot is not :free)
}

fn has_no_wrapped_entry(ring: Ring) -> Bool {
  for index, slot in ring.slots {
    if slot is :long(_) and ring.slots.get(index + 1) is not some(:extra_status(_)) { return false }
    if slot is :padding and (index != ring.slots.size - 1 or ring.slots[0] is not :long(_)) {
      return false
    }
  }

  true
}

// ## Clients

type Action =
  | submit_short
  | submit_long
  | put_short
  | put_long
  | put_or_give_up
  | pop
  | pop_short
  | pop_long
  | pop_or_hang_up
  | pop_long_or_hang_up
  | status

type Script = List<Action> where it.size <= 6

// What happens at one instant in the model. A pop or a put is several of these, which share its id.
type Event =
  | submit(Text)
  | queue_up(Int, Text)
  | end_put(Int)
  | status
  | all_quiet
  | join(Int, PopRequest)
  | serve(Int)
  | lose(Int)
  | leave(Int)

type Calls = List<Call<Event, Text>>

// A request or a hang-up reaches the server within this time.
const arrival_time = 40ms

// Records the event as having happened at some point during `work`, which returns the reply.
fn during(event: Event, work: concurrent fn() -> Text) -> Call<Event, Text> {
  concurrency_check.call(event, Timing {}, _ => work())
}

fn ask(client: Str, line: Str, patience: Duration = 50s) -> Text {
  write_bytes_until(client, "{line}\n", patience, reply => reply.contains("\n")).body
}

fn await_arrival() -> Text {
  wait(arrival_time)
  ""
}

// Each record is different, so one that's lost, repeated or out of order shows.
fn act(client: Str, action: Action, id: Int, is_consumer: Bool = false) -> Calls {
  match action {
    :submit_short => submit(client, short(id))
    :submit_long => submit(client, long(id))
    :put_short => put(client, id, short(id), none, is_consumer)
    :put_long => put(client, id, long(id), none, is_consumer)
    :put_or_give_up => put(client, id, long(id), sim.one_of([1, 60, 300]), is_consumer)
    :pop => pop(client, id, :either, 50s)
    // It may have to wait for a whole ring to be popped.
    :pop_short => pop(client, id, :short, 10m)
    :pop_long => pop(client, id, :long, 10m)
    :pop_or_hang_up => pop_or_hang_up(client, id, :either)
    :pop_long_or_hang_up => pop_or_hang_up(client, id, :long)
    :status => [during(:status, () => ask(client, "status"))]
  }
}

fn submit(client: Str, record: Str) -> Calls {
  [during(:submit(record), () => ask(client, "submit {record}"))]
}

fn put(client: Str, id: Int, record: Str, ms: Int?, is_consumer: Bool) -> Calls {
  request = if ms is some(limit) { "put {record} {limit}" } else { "put {record}" }
  if is_consumer { return [during(:submit(record), () => ask(client, request))] }

  (queued, ended) = tasks.all(
    () => during(:queue_up(id, record), await_arrival),
    () => during(:end_put(id), () => ask(client, request)),
  )

  expect ms is not none or ended.result == "ok\n"
  [queued, ended]
}

// The pop has to join the queue as it arrives, so that a later one can't be put ahead of it.
fn pop(client: Str, id: Int, request: PopRequest, patience: Duration) -> Calls {
  (joined, served) = tasks.all(
    () => during(:join(id, request), await_arrival),
    () => during(:serve(id), () => ask(client, request.text, patience)),
  )

  [joined, served]
}

fn pop_or_hang_up(client: Str, id: Int, request: PopRequest) -> Calls {
  // A completion may be on its way as the consumer hangs up. None may follow once it has left.
  maybe_lost = concurrency_check.call_or_unknown<Event, Text>(:lose(id), Timing {}, _ => none)
  calls = pop(client, id, request, sim.one_of([50ms, 200ms, 500ms]))
  if calls[1].result != "" { return calls }

  left = during(:leave(id), () => {
    close(client)
    await_arrival()
  })

  [maybe_lost, calls[0], left]
}

// Applies an event, and returns whether the client's reply is the model's.
fn fits(edit model: RelayModel, call: Call<Event, Text>) -> Bool {
  match call.request {
    :submit(record) => return call.result == model.submit(record)
    :status => return call.result == model.status()
    :all_quiet => return call.result == model.status() and model.next_consumer() is none
    :serve(id) => return model.serve(id) is some(reply) and call.result == reply
    :end_put(id) => return model.has_put(id) and call.result == model.end_put(id)
    :queue_up(id, record) => model.put(id, record)
    :join(id, request) => model.join(id, request)
    :lose(id) => _ = model.serve(id)
    :leave(id) => model.leave(id)
  }

  true
}

fn run_script(client: Int, script: Script) -> Calls {
  var calls: Calls = [], is_consumer = false
  for step, action in script {
    wait(sim.one_of([0s, 0s, 1ms, 60ms, 150ms]))
    calls.append(act("client-{client}", action, 10 * client + step, is_consumer))

    // One that hung up comes back as a new client.
    if action is :pop | :pop_short | :pop_long | :pop_or_hang_up | :pop_long_or_hang_up {
      is_consumer = calls.last()?.request is not some(:leave(_))
    }
  }

  calls
}

// Submits or pops a completion whenever the other clients have gone quiet with one still waiting.
fn unblock_clients() -> Calls {
  var calls: Calls = [], next_submit = Action.submit_long
  loop {
    wait(5s)
    status = Relay.status()
    if status.waiting == 0 and status.blocked == 0 { return calls }

    // Nobody is left waiting while the oldest completion is one that it could take.
    calls.push(during(:all_quiet, () => ask("operator", "status")))

    id = 100 + calls.size
    if Relay.ring.is_empty() {
      calls.append(act("helper-{id}", next_submit, id))
      next_submit = if next_submit is :submit_long { :submit_short } else { :submit_long }
    } else {
      calls.append(act("helper-{id}", :pop, id))
    }
  }
}

fn expect_some_order_explains(scripts: [Script]) {
  with_watched_server(() => {
    set_max_delay(2ms)  // A run of longer delays could add up to more than `arrival_time`.
    (client_calls, helper_calls) = simulate(
      only: [],
      () => tasks.all(
        () => tasks.map_index(scripts.size, client => run_script(client, scripts[client])),
        unblock_clients,
      ),
    )

    // Pop what's left, so that every accepted completion has to turn up.
    var last_calls: Calls = []
    while not Relay.ring.is_empty() { last_calls.append(act("last", :pop, 1000 + last_calls.size)) }
    last_calls.append(act("last", :status, 0))

    calls = concurrency_check.merge(client_calls + [helper_calls, last_calls])
    expect calls.all(call => call.result is not none or call.request is :lose(_))
    expect concurrency_check.find_violation(RelayModel(capacity), calls, fits) is none
  })
}

test "two producers and two consumers at once match some sequential order" {
  expect_some_order_explains([
    [:submit_long, :submit_long, :submit_long, :submit_short],
    [:submit_long, :submit_short, :submit_long, :submit_long],
    [:pop, :pop, :status, :pop],
    [:pop, :pop, :pop],
  ])
}

test "consumers that come and go at once are served in the order they came" {
  expect_some_order_explains([
    [:pop, :pop, :pop],
    [:pop_or_hang_up, :pop_or_hang_up, :pop],
    [:pop, :pop_or_hang_up, :status, :pop],
    [:status, :submit_short, :status, :submit_long, :submit_long, :status],
  ])
}

test "consumers of different sizes at once are served in the order they came" {
  expect_some_order_explains([
    [:pop_long, :pop_long_or_hang_up, :pop_long],
    [:pop_short, :pop_short, :pop_long],
    [:pop, :pop_or_hang_up, :status, :pop_short],
    [:put_short, :put_long, :put_long, :put_short, :put_short, :put_long],
  ])
}

test "producers that wait, give up and submit at once are accepted in the order they came" {
  expect_some_order_explains([
    [:put_long, :put_long, :put_long, :put_long],
    [:put_short, :put_or_give_up, :put_short, :put_or_give_up, :put_short],
    [:submit_short, :put_short, :submit_short, :status, :put_long],
    [:status, :status, :pop, :put_long, :pop, :pop],
  ])
}

test "any requests from three clients at once match some sequential order" (
  a: Script,
  b: Script,
  c: Script,
) {
  expect_some_order_explains([a, b, c])
}
