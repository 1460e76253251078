// Relays completion records from producers to consumers, through one fixed-size ring.
import cli
import net
import runtime
import semaphore
import tasks
import server/listener
import ./backlog { PermitPool, Permits }
import ./budget
import ./delivery
import ./ending
import ./intake { Rests }
import ./ledger { Deliveries, Ledger }
import ./producer_queue { ProducerQueue }
import ./producer_wait
import ./relay { Relay }
import ./ring { Capacity, Ring }
import ./seats { Seating, Seats }
import ./talk

// These two functions, whose claims cover the replies, are the only way in and out of the ring.
claim never uses Relay.submit except [talk.offer]
claim never uses Relay.pop except [talk.pop]
claim never uses Ring.push except [relay.State.submit, ProducerQueue.admit]
claim never uses Ring.pop except [relay.State.pop]

// They're only called to answer a request.
claim never uses talk.offer except [talk.answer_request]
claim never uses talk.pop except [talk.answer_request]

// A record only gets into the queue for room, and from there into the ring, by way of `talk.offer`.
claim never uses producer_wait.wait_for_room except [talk.offer]
claim never uses Relay.join except [producer_wait.wait_for_room]
claim never uses Relay.leave except [producer_wait.wait_for_room]
claim never uses ProducerQueue.admit except [relay.State.join, relay.State.leave, relay.State.pop]

// Only a stop closes that queue.
claim never uses ProducerQueue.close except [ProducerQueue.admit, relay.State.close_producer_queue]
claim never uses Relay.close_producer_queue except [watch_for_stop]

pub data Options is cli.Cli {
  listen: net.Address,             // where clients connect, as HOST:PORT
  capacity: Capacity = 1_048_576,  // the ring's size in bytes
}

// The exit code is 2 for a bad option, and 1 for any other failure.
fn main() {
  options = cli.read<Options>("ring-relay")
  memory_limit = Size(runtime.read(:memory_limit) else Size.largest())
  allowed = budget.plan(memory_limit, options.capacity)
    else fail cli.invalid("ring-relay", "--capacity leaves too little memory for the clients")

  with Relay = relay.new(options.capacity), Permits = PermitPool(allowed.large_backlogs) {
    serve(options.listen, allowed.connections)
  }
}

pub fn serve(address: net.Address, max_connections: Int) {
  listening = listener_options(max_connections)
  with Seating = Seats(Size(listening.effective_max_connections())),
      Deliveries = Ledger(),
      Rests = semaphore.Semaphore.new(1) {
    has_listened = listener.serve(
      address.host,
      address.port,
      listening,
      port => Console.line("listening on {address.line_with_port(port)}"),
      connection => talk.handle_connection(edit connection),
      ending.send_goodbye,
      background: () => { _ = tasks.all(watch_for_stop, ignore_sighup) },
    )
    if not has_listened { tasks.quit(1) }
    log_losses()
  }
}

// `max_connections` is what the memory allows. There may be file descriptors for fewer.
fn listener_options(max_connections: Int) -> listener.Options {
  base = listener.Options {
    files_per_connection: 0,
    memory_per_connection: budget.connection_memory,
    shutdown_timeout: delivery.shutdown_timeout,
    queues_new_callers: false,  // That queue would let a burst of consumers in out of order.

    // These only end a session that has gone wrong, before it takes the server and the ring with
    // it. The time is the listener's default, and the memory about twice what budget.stet allows
    // for.
    limits: tasks.Limits { cpu: :per_slice(10s), memory: 8 * backlog.max_size },
  }

  listener.Options {
    ..base,
    max_connections: min(max_connections, base.effective_max_connections()),
  }
}

// A session that's waiting for room, or is stuck in a write, doesn't notice the stop by itself.
fn watch_for_stop() {
  if Signal.wait_for_term() is not :stop { return }

  Relay.close_producer_queue()
  _ = delivery.begin_stop()
}

// Unless a program waits for SIGHUP, a closed terminal ends it.
fn ignore_sighup() {
  var seen = 0
  while Reload.wait(seen) is :again(total) { seen = total }
}

fn log_losses() {
  used = Relay.status().used
  if used > 0 {
    Log.line("stopped with {used} bytes still in the ring, which are lost")
  }

  count = Deliveries.total()
  if count > 0 {
    Log.line("stopped with up to {count} completions on their way to consumers, which may be lost")
  }
}
