// Waits for a departing client of any kind. It may not read until it has finished sending, so each
// of these waits reads its input, and drops it.
import net
import tasks
import ./intake { Intake }

// Also returns if the client dies, or the task is canceled.
pub fn wait_while(socket: net.ConnId, is_pending: fn() -> Bool) {
  while_dropping_input(socket, () => {
    while is_pending() and Net.peek(socket) is not :broken {
      if tasks.sleep(100ms) is not :woke { return }
    }
  })
}

pub fn while_dropping_input<E>(socket: net.ConnId, wait: fn() fails E) {
  tasks.cancel_when(wait, () => {
    drop_input(socket)
    _ = tasks.sleep(forever)
  })
}

// Returns when the input ends, or the task is canceled.
pub fn drop_input(socket: net.ConnId) {
  var intake = Intake(socket), ignored = List<u8>()
  while intake.read(edit ignored) {}
}
