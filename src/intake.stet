// Reads input that gets no reply for now, which a client can send as fast as it's read. While any
// task has work to do, the runtime only looks at the other sockets once a millisecond, so without a
// real rest each request from everyone else would take that long.
import net
import semaphore
import tasks

// This much is read between rests.
const piece_size = 16 << 10

// It's short, since a hang-up behind the input isn't seen until all of that has been read.
const rest_time = 20us

// Readers rest one at a time, so that any number of them read no faster than one.
pub shared port Rests = semaphore.Semaphore

pub type Intake { socket: net.ConnId, since_rest: Int = 0 }

pub fn Intake.new(socket: net.ConnId) -> Intake { Intake { socket } }

// Replaces `piece` with the next input. Returns false if that has ended, or the task is canceled.
pub fn Intake.read(edit self, edit piece: List<u8>) -> Bool {
  if @since_rest >= piece_size {
    _ = semaphore.with_permit(Rests, () => tasks.sleep(rest_time)) catch _ { return false }
    @since_rest = 0
  }

  piece.clear()
  :ok(size) = Net.read(@socket, edit piece, piece_size) else return false
  @since_rest += size
  true
}
