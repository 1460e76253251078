// The lines that clients send and receive. README.md describes them.
import codec
import ./completion { Completion }

pub const max_line_size = 256

pub type Request = submit(Completion)

pub fn parse_request(line: [u8]) -> Request? {
  match (try line.utf8()).words().list() {
    ["submit", digits] => :submit(try Completion.from_bytes(try codec.from_hex(digits)))
    else => none
  }
}
