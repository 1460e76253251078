// The lines that clients send and receive. README.md describes them.
import codec
import ./completion { Completion }
import ./relay { Status }

pub const max_line_size = 256

pub type Request = submit(Completion) | pop | status

pub fn parse_request(line: [u8]) -> Request? {
  match (try line.utf8()).words().list() {
    ["submit", digits] => :submit(try Completion.from_bytes(try codec.from_hex(digits)))
    ["pop"] => :pop
    ["status"] => :status
    else => none
  }
}

pub fn completion_line(completion: Completion) -> Text { "completion {to_hex(completion)}\n" }

pub fn status_line(status: Status) -> Text {
  Status { used, capacity, head, tail, waiting, oldest } = status
  record = oldest.map(completion => to_hex(completion)) else "none"
  "used={used} capacity={capacity} head={head} tail={tail} waiting={waiting} oldest={record}\n"
}

fn to_hex(completion: Completion) -> Text { codec.hex(completion.to_bytes()) }
