// The lab's list of its trainees, with the code that each of them joins with.
import io
import settings
import sha256
import ./names { NameKey }

// The field is private, so that no other module can show a code.
pub type Roster { codes: Map<NameKey, Text> }

pub fn Roster.lists(self, name: NameKey) -> Bool { @codes.has(name) }

// Whether the name is listed, and the code is its own.
pub fn Roster.admits(self, name: Str, code: Str) -> Bool {
  claim result == (names.is_valid(name) and @codes.get(names.key_of(name)) == code)

  if not names.is_valid(name) { return false }
  own_code = @codes.get(names.key_of(name)) else return false
  sha256.constant_time_eq(own_code, code)
}

// The roster that the server started with. If there's none, anyone may be a trainee.
pub fn in_force() -> Frozen<Roster?> { settings.Given<Roster?>.get() }

pub fn is_enrolled(name: NameKey) -> Bool {
  if in_force() is some(roster) { roster.lists(name) } else { true }
}

// Reads the file that ROSTER names, or returns none if that isn't set.
pub fn from_settings() -> Roster? {
  file = try settings.path("ROSTER")
  contents = io.read(file) catch e { fail settings.invalid("ROSTER", "can't read {e}") }
  parse(contents) catch bad {
    fail settings.invalid("ROSTER", "line {bad.number} {bad.mistake.explained()}")
  }
}

// This has none of the line's text, since a misplaced code could be anywhere in it.
data BadLine { number: Int, mistake: Mistake }

type Mistake = not_utf8 | stray_mark | no_name | bad_code | bad_name | listed_twice

fn Mistake.explained(self) -> LogLine {
  match self {
    :not_utf8 => "isn't in UTF-8"
    :stray_mark => "has a byte order mark that isn't at its start"
    :no_name => "has to be a code, one space and a name"
    :bad_code => "has to begin with a code of at least 12 characters and no spaces"
    :bad_name => "has a name that sign-up wouldn't accept"
    :listed_twice => "has a name that's already listed"
  }
}

pub fn parse(contents: [u8]) -> Roster {
  var codes = Map<NameKey, Text>()
  for index, written in contents.split('\n').list() {
    line = after_marks(written)
    if line.trim().is_empty() { continue }
    number = index + 1
    (name, code) = parse_line(line) catch mistake { fail BadLine { number, mistake } }
    if codes.has(name) { fail BadLine { number, mistake: :listed_twice } }
    codes[name] = code
  }

  Roster { codes }
}

const byte_order_mark = "\u{feff}"

// Where files have been joined, a line may begin with a mark from each.
fn after_marks(line: [u8]) -> [u8] {
  var rest = line
  while rest.strip_prefix(byte_order_mark) is some(after) { rest = after }
  rest
}

fn parse_line(line: [u8]) -> (NameKey, Text) {
  text = line.utf8() else fail Mistake.not_utf8
  if text.contains(byte_order_mark) { fail Mistake.stray_mark }
  (code, some(name)) = text.trim_suffix("\r").cut(' ') else fail Mistake.no_name
  if code.char_count() < 12 or code.char_list().any(c => c.is_space()) { fail Mistake.bad_code }
  if not names.is_valid(name) { fail Mistake.bad_name }
  (names.key_of(name), code)
}
