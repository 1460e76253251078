// Clients come and go on a server that has only a few connections.
import tasks
import server/scenarios { close, wait, write_bytes }
import ./backlog { PermitPool, Permits }
import ./model { PopRequest, RelayModel }
import ./relay { Relay }
import ./scene { popped, send_briefly, short, with_server_for_relay }

const capacity = 64

with scenarios, Relay = relay.new(capacity), Permits = PermitPool(1)

fn hang_up(client: Str) {
  close(client)
  wait(10ms)
}

type Request = submit | put | pop(PopRequest)

// What the rules in NOTES.md say of the clients that are connected.
data Clients {
  max_connections: Int,
  producers: List<Int> = [],
  consumers: Map<Int, PopRequest> = Map(),  // with each one's latest pop
}

// Returns none if the request would take the client past a limit.
fn Clients.after(self, client: Int, request: Request) -> Clients? {
  pop: PopRequest? = if request is :pop(asked) { asked } else { none }
  if @consumers.has(client) and (pop is none or pop == @consumers.get(client)) { return copy self }
  if @producers.has(client) and pop is none { return copy self }

  var others = copy self
  others.remove(client)
  var next = copy others
  if pop is some(asked) { next.consumers[client] = asked } else { next.producers.push(client) }
  if not next.is_within_shares() { return none }

  is_last_seat = others.has_consumers_seat() and not next.has_consumers_seat()
  if is_last_seat and others.most_asked() is some(crowd) and (pop is none or pop == crowd) {
    return none
  }

  next
}

fn Clients.is_within_shares(self, more_consumers: Int = 0) -> Bool {
  (producers, consumers) = (@producers.size, @consumers.size + more_consumers)
  4 * max(producers, consumers) <= 3 * @max_connections and producers + consumers < @max_connections
}

fn Clients.has_consumers_seat(self) -> Bool { @is_within_shares(more_consumers: 1) }

// The size that more consumers ask for than for the other.
fn Clients.most_asked(self) -> PopRequest? {
  shorts = @consumers.count((_, pop) => pop is :short)
  longs = @consumers.count((_, pop) => pop is :long)
  if shorts > longs { :short } else if longs > shorts { :long } else { none }
}

fn Clients.has(self, client: Int) -> Bool { @producers.has(client) or @consumers.has(client) }

fn Clients.remove(edit self, client: Int) {
  @producers.retain(other => other != client)
  _ = @consumers.swap_remove(client)
}

type Client = Int where 0 <= it < 10
type Step = ask(Client, Request) | crowd(Request) | hang_up(Client) | send_nonsense(Client)
type Steps = List<Step> where it.size <= 12
type MaxConnections = Int where 5 <= it <= 9

data World { clients: Clients, relay: RelayModel, records: Int = 0 }

fn World.is_waiting(self, client: Int) -> Bool { @relay.has_pop(client) or @relay.has_put(client) }

fn World.leave(edit self, client: Int) {
  hang_up("client-{client}")
  @clients.remove(client)
  @relay.leave(client)
}

fn World.ask(edit self, client: Int, request: Request) {
  if @is_waiting(client) { return }

  @records += 1
  record = short(@records)
  reply = send_briefly("client-{client}", match request {
    :submit => "submit {record}\n"
    :put => "put {record}\n"
    :pop(pop) => "{pop.text}\n"
  })

  @clients = @clients.after(client, request) else {
    expect reply == "bye busy\n"
    @leave(client)
    return
  }

  if request is :pop(pop) {
    @relay.join(client, pop)
    expect reply == (@relay.serve(client) else "")
  } else if request is :put and not @clients.consumers.has(client) {
    @relay.put(client, record)
    expect reply == if @relay.accepted.has(client) { @relay.end_put(client) } else { "" }
  } else {
    expect reply == @relay.submit(record)
  }

  while @relay.next_consumer() is some(first) and @relay.serve(first) is some(completion) {
    expect send_briefly("client-{first}", "") == completion
  }

  while @relay.accepted.first() is some(producer) {
    expect send_briefly("client-{producer}", "") == @relay.end_put(producer)
  }
}

// If the consumers all ask for one size, a new one that can take the other has to get in. With
// under nine connections, the producers may leave a seat for only one consumer.
fn World.expect_a_way_in(self) {
  consumers = @clients.consumers
  if @clients.max_connections < 9 and consumers.size == 1 { return }

  (crowd, other) = each((PopRequest.long, "pop short\n"), (PopRequest.short, "pop long\n"))
  if consumers.all((_, pop) => pop == crowd) {
    expect send_briefly("newcomer", other) != "bye busy\n"
    expect send_briefly("operator", "status\n").starts_with("used=")
  }
}

test "whoever comes and goes, each kind keeps to its share, and leaves a way in for the rest" (
  max_connections: MaxConnections,
  steps: Steps,
) {
  with_server_for_relay(max_connections, () => {
    var world = World { clients: Clients { max_connections }, relay: RelayModel(capacity) }
    for step in steps {
      match step {
        :ask(client, request) => world.ask(client, request)
        :crowd(request) => for client in 0..10 { world.ask(client, request) }
        // A producer in the queue stays there, and what it sends isn't read yet.
        :hang_up(client) | :send_nonsense(client) if world.relay.has_put(client) => {}
        :hang_up(client) => if world.clients.has(client) { world.leave(client) }
        :send_nonsense(client) => {
          _ = send_briefly("client-{client}", "nonsense\n")
          world.leave(client)
        }
      }

      expect send_briefly("operator", "status\n") == world.relay.status()
      hang_up("operator")
    }

    world.expect_a_way_in()
  })
}

// Returns the replies to `count` new clients, which all send `request` at the same time.
fn rush(name: Str, count: Size, request: Str) -> List<Text> {
  replies = simulate(only: [], () => tasks.map_index(count, client => {
    write_bytes("{name}-{client}", request, 5s).bytes().utf8_lossy()
  }))

  for client, reply in replies {
    if reply == "bye busy\n" { hang_up("{name}-{client}") }
  }

  replies
}

test "clients that come at the same time get no more seats than there are" {
  record = short(1)
  with_server_for_relay(12, () => {
    submits = rush("producer", 12, "submit {record}\n").sorted()
    expect submits.join("") == "bye busy\n".repeat(3) + "full\n".repeat(5) + "ok\n".repeat(4)

    pops = rush("consumer", 3, "pop\n").sorted()
    expect pops.join("") == "bye busy\n" + popped(record).repeat(2)
    expect send_briefly("operator", "status\n").starts_with("used=32 ")
  })
}

test "workers for one size that come at the same time leave a seat for the other size" {
  (crowd, other) = each(("pop long\n", "pop short\n"), ("pop short\n", "pop long\n"))
  with_server_for_relay(12, () => {
    expect rush("worker", 12, crowd).join("") == "bye busy\n".repeat(4)
    expect rush("other", 2, other).join("") == "bye busy\n"
    expect send_briefly("operator", "status\n").contains(" waiting=9 ")
  })
}

test "a refused producer keeps its seat until it has its replies, or reads none for a minute" {
  count = 10_000  // Their replies are more than its own system holds.
  submit = "submit {short(1)}\n"
  does_read = each(false, true)
  with_server_for_relay(5, () => {
    for producer in ["a", "b", "c"] {
      _ = write_bytes(producer, submit.repeat(count) + "nonsense\n", 0s)
    }

    wait(50s)
    expect send_briefly("early", submit) == "bye busy\n"
    expect send_briefly("operator", "status\n").starts_with("used=64 ")

    if does_read {
      expect send_briefly("a", "").ends_with("full\nbye bad-request\n")
    }

    wait(if does_read { 1s } else { 20s })
    expect send_briefly("late", submit) == "full\n"
  })
}
