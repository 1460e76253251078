// The lines that clients send and receive. README.md describes them.
import codec
import ./completion { Completion, Form }
import ./relay { Status }

pub const max_line_size = 256
pub const min_completion_line_size = 44  // for a short record, with its LF

const max_patience_digits = 7
const max_patience_ms = 3_600_000

// A put's duration is the longest that it may wait for room.
pub type Request = submit(Completion) | put(Completion, Duration) | pop(Form) | status

// The last line that a client is sent, when the server ends its connection.
pub table Goodbye | line: Str {
  bad_request     | "bye bad-request\n"
  busy            | "bye busy\n"
  idle            | "bye idle\n"
  stopping        | "bye stopping\n"
}

pub fn parse_request(line: [u8]) -> Request? {
  // A line is a request only if it has exactly these words.
  spec words = line.word_list()
  claim if result is some(:submit(completion)) {
    words.size == 2
      and words[0] == "submit"
      and codec.hex_decoded(words[1]) == completion.to_bytes()
  }

  claim if result is some(:put(completion, patience)) {
    is_untimed = words.size == 2 and patience == forever
    is_timed = words.size == 3 and is_patience(words[2], patience)
    (is_untimed or is_timed)
      and words[0] == "put"
      and codec.hex_decoded(words[1]) == completion.to_bytes()
  }

  claim if result is some(:pop(:plain)) { words.size == 1 and words[0] == "pop" }
  claim if result is some(:pop(:short)) {
    words.size == 2 and words[0] == "pop" and words[1] == "short"
  }

  claim if result is some(:pop(:long)) {
    words.size == 2 and words[0] == "pop" and words[1] == "long"
  }

  claim if result is some(:status) { words.size == 1 and words[0] == "status" }

  // No well-formed request is refused. For a put with a time, that's only tested.
  claim if line == "pop" { result is some(:pop(:plain)) }
  claim if line == "pop short" { result is some(:pop(:short)) }
  claim if line == "pop long" { result is some(:pop(:long)) }
  claim if line == "status" { result is some(:status) }
  claim if line.starts_with("submit ") and is_record(line[7..]) {
    result is some(:submit(completion)) and codec.hex_decoded(line[7..]) == completion.to_bytes()
  }

  claim if line.starts_with("put ") and is_record(line[4..]) {
    result is some(:put(completion, _)) and codec.hex_decoded(line[4..]) == completion.to_bytes()
  }

  match (try line.utf8()).words().list() {
    ["submit", digits] => :submit(try parse_record(digits))
    ["put", digits] => :put(try parse_record(digits), forever)
    ["put", digits, ms] => :put(try parse_record(digits), try parse_patience(ms))
    ["pop"] => :pop(:plain)
    ["pop", "short"] => :pop(:short)
    ["pop", "long"] => :pop(:long)
    ["status"] => :status
    else => none
  }
}

fn parse_record(digits: Str) -> Completion? { Completion.from_bytes(try codec.from_hex(digits)) }

fn parse_patience(digits: Str) -> Duration? {
  ms = try digits.parse_digits(10)
  if digits.size > max_patience_digits or ms > max_patience_ms { return none }
  Duration.from_ms(ms)
}

pub fn completion_line(completion: Completion) -> Text {
  claim result.bytes == "completion ".bytes + codec.hex_of(completion.to_bytes()) + "\n".bytes
  claim result.size >= min_completion_line_size

  "completion {to_hex(completion)}\n"
}

pub fn status_line(status: Status) -> Text {
  Status { used, capacity, head, tail, waiting, oldest, blocked } = status
  record = oldest.map(completion => to_hex(completion)) else "none"
  "used={used} capacity={capacity} head={head} tail={tail} "
    + "waiting={waiting} oldest={record} blocked={blocked}\n"
}

fn to_hex(completion: Completion) -> Text { codec.hex(completion.to_bytes()) }

// ## For the claims

spec fn is_record(digits: [u8]) -> Bool {
  (digits.size == 32 or digits.size == 64)
    and every digit in digits { digit is '0'..='9' | 'a'..='f' | 'A'..='F' }
}

spec fn is_patience(digits: [u8], patience: Duration) -> Bool {
  digits.size <= 7
    and digits.parse_digits(10) is some(ms)
    and ms <= 3_600_000
    and patience == Duration.from_ms(ms)
}

// Every record is accepted, and a consumer is sent the same digits, in lower case.
pub proof fn record_comes_back(digits: [u8]) {
  require is_record(digits)
  claim parse_request("submit ".bytes + digits) is some(:submit(completion))
    and completion_line(completion).bytes
      == "completion ".bytes + digits.map(digit => digit.lower_ascii()) + "\n".bytes

  if codec.hex_decoded(digits) is some(bytes) { encodes_back(digits, bytes) }
}

// Encoding undoes decoding, apart from the case of the letters.
proof fn encodes_back(digits: [u8], bytes: [u8]) {
  require codec.hex_decoded(digits) == some(bytes)
  claim codec.hex_of(bytes).bytes == digits.map(digit => digit.lower_ascii())

  codec.hex_digits_match_bytes(bytes)
  spec encoded = codec.hex_of(bytes).bytes
  prove every index in 0..digits.size { encoded[index] == digits[index].lower_ascii() } by {
    same_digit(encoded, digits, bytes, index)
  }
}

// Two texts that decode to the same bytes differ only in case.
proof fn same_digit(a: [u8], b: [u8], bytes: [u8], index: Int) {
  require codec.hex_decoded(a) == some(bytes), codec.hex_decoded(b) == some(bytes)
  require a.size == b.size, 0 <= index < a.size
  claim a[index].lower_ascii() == b[index].lower_ascii()

  if index >= 2 { same_digit(a[2..], b[2..], bytes[1..], index - 2) }
}
