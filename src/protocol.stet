// The lines that clients send and receive. README.md describes them.
import codec
import ./completion { Completion }

pub const max_line_size = 256

pub type Request = submit(Completion) | pop

pub fn parse_request(line: [u8]) -> Request? {
  match (try line.utf8()).words().list() {
    ["submit", digits] => :submit(try Completion.from_bytes(try codec.from_hex(digits)))
    ["pop"] => :pop
    else => none
  }
}

pub fn completion_line(completion: Completion) -> Text {
  "completion {codec.hex(completion.to_bytes())}\n"
}
