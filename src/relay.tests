import codec
import ./model { PopRequest, RelayModel }
import ./protocol
import ./scene { long, short }

type Producer = Int where 0 <= it < 4
type Length = short | long
type Step = submit(Length) | put(Producer, Length) | leave(Producer) | pop(PopRequest)
type SlotCount = Int where 3 <= it <= 6

fn record(id: Int, length: Length) -> Text {
  if length is :short { short(id) } else { long(id) }
}

fn completion_of(digits: Str) -> Completion {
  Completion.from_bytes(codec.from_hex(digits) else panic("not hex")) else panic("not a record")
}

fn new_session() -> tasks.UnitId {
  tasks.isolated(() => tasks.current_unit()) catch _ { panic("it was stopped") }
}

test "the queue for room agrees with the model" (slot_count: SlotCount, steps: List<Step>) {
  sessions = List.filled_by(4, _ => new_session())
  with Relay = new(16 * slot_count) {
    var model = RelayModel(16 * slot_count), waiting = Set<Int>()
    for id, step in steps {
      match step {
        :submit(length) => {
          digits = record(id, length)
          expect Relay.submit(completion_of(digits)) == (model.submit(digits) == "ok\n")
        }
        :put(producer, length) => if waiting.add(producer) {
          _ = Relay.join(sessions[producer], completion_of(record(id, length)))
          model.put(producer, record(id, length))
        }
        :leave(producer) => {
          _ = waiting.swap_remove(producer)
          expect Relay.leave(sessions[producer]) == (model.end_put(producer) == "ok\n")
        }
        :pop(request) => {
          model.join(0, request)
          some(:pop(form)) = protocol.parse_request(request.text) else panic("not a pop")
          popped = Relay.pop(tasks.current_unit(), form)
          expect popped.map(completion => protocol.completion_line(completion)) == model.serve(0)
          model.leave(0)
        }
      }

      expect protocol.status_line(Relay.status()) == model.status()
      for producer, session in sessions {
        expect Relay.is_wait_over(session) == model.accepted.has(producer)
      }
    }
  }
}
