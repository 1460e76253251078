with Permits = PermitPool(1)

type Piece = pop | pop_crlf | pop_short | pop_long | half_a_pop | size | status | cr | lf
type Step = add(List<Piece>) | take_line

table text_of(piece: Piece) -> Str {
  :pop        => "pop\n"
  :pop_crlf   => "pop\r\n"
  :pop_short  => "pop short\n"
  :pop_long   => "pop long\r\n"
  :half_a_pop => "pop"
  :size       => " long"
  :status     => "status\n"
  :cr         => "\r"
  :lf         => "\n"
}

// A pop that was only counted comes back without the blanks that were around it.
fn plainly(line: [u8]) -> List<u8> {
  words = line.words().list().join(" ")
  if words == "pop" or words == "pop short" or words == "pop long" { words } else { copy line }
}

test "a backlog gives the same lines as the plain text that was added" (steps: List<Step>) {
  var backlog = Backlog.new(), text = ""
  for step in steps + List.filled(20, Step.take_line) {
    match step {
      :add(pieces) => {
        input = pieces.map(piece => text_of(piece)).join("")
        backlog.add(input)
        text.add(input)
      }
      :take_line => {
        (line, rest) = text.cut('\n')
        expect backlog.take_line().map(taken => plainly(taken))
          == rest.map(_ => plainly(line.trim_suffix("\r")))
        if rest is some(behind) { text = copy behind }
      }
    }

    expect backlog.is_empty() == text.is_empty()
  }
}

test "a run of one line is counted exactly, wherever it's cut" {
  (line, count) = (each("pop\n", " pop long\r\n"), each(1..=18))
  text = line.repeat(count) + "pop short\n" + line.repeat(1000)
  cut = each(0, 3, line.size * count - 1, line.size * count + 3, text.size - 1)
  var backlog = Backlog.new()
  backlog.add(text[..cut])
  backlog.add(text[cut..])
  for expected in text.lines() { expect backlog.take_line() == plainly(expected) }
  expect backlog.is_empty()
}

test "a backlog doesn't keep the lines that were taken, even if it's never empty" {
  var backlog = Backlog.new()
  backlog.add("status\n")
  for _ in 0..1000 {
    backlog.add("status\n")
    expect backlog.take_line() is not none
  }

  expect backlog.input.bytes.size < 100
}

type Blank = space | tab | cr | many_spaces
type Word = pop | pop_short | pop_long | pop_medium | status | half_a_pop

table blank_text(blank: Blank) -> Text {
  :space       => " "
  :tab         => "\t"
  :cr          => "\r"
  :many_spaces => " ".repeat(252)
}

type Blanks = List<Blank> where it.size <= 3

test "a line takes no room exactly when the server would take it for a pop" (
  before: Blanks,
  word: Word,
  after: Blanks,
) {
  line = before.map(blank => blank_text(blank)).join("")
    + (if word is :half_a_pop { "po" } else { word.name.replace("_", " ") })
    + after.map(blank => blank_text(blank)).join("")
  request = line.trim_suffix("\r")
  is_pop = request.size <= 256 and protocol.parse_request(request) is some(:pop(_))

  var backlog = Backlog.new()
  backlog.add(line + "\n")
  expect (backlog.size() == 0) == is_pop
}

test "a backlog holds a permit only while it's large" {
  var backlog = Backlog.new()
  backlog.add("x\n".repeat(small_size / 2))
  expect Permits.holders.is_empty()
  backlog.add("x\n")
  expect Permits.holders.size == 1 and not backlog.is_too_large()
  expect backlog.take_line() is not none
  expect Permits.holders.is_empty()
}

test "changes of form need a permit too" {
  var backlog = Backlog.new()
  backlog.add("pop short\npop long\n".repeat(small_size / 2) + "pop\n")
  expect Permits.holders.is_empty()
  backlog.add("pop long\n")
  expect Permits.holders.size == 1 and not backlog.is_too_large()
  expect backlog.take_line() is not none
  expect Permits.holders.is_empty()
}

test "with no permit to be had, a backlog may keep 16 KiB" with Permits = PermitPool(0) {
  var backlog = Backlog.new()
  backlog.add("pop\n".repeat(10_000) + "x".repeat(16_384))
  expect not backlog.is_too_large()
  backlog.add("x")
  expect backlog.is_too_large()
}
