const two_lines = "quartz-7391-lap ann\ngarnet-2208-dop bo li\n"

test "a roster admits a listed name, however it's spelled, with just its own code" {
  roster = parse(two_lines)
  expect roster.admits("ANN", "quartz-7391-lap") and roster.admits("bo li", "garnet-2208-dop")
  for code in ["", "garnet-2208-dop", "QUARTZ-7391-LAP", "quartz-7391-la", "quartz-7391-lap "] {
    expect not roster.admits("ann", code)
  }

  for name in ["", "cyd", "\u{430}nn", "ann ", "a\u{200d}nn"] {
    expect not roster.admits(name, "quartz-7391-lap")
  }
}

test "an empty roster admits nobody" (name: Text, code: Text) {
  expect not parse(each("", "\n \r\n")).admits(name, code)
}

test "blank lines, CRLF and a byte order mark make no difference" {
  untidy = "\u{feff}quartz-7391-lap ann\r\n\r\n \t\ngarnet-2208-dop bo li"
  expect parse(untidy).codes == parse(two_lines).codes
}

test "a bad line is refused by its number, which counts the blank ones" {
  (line, mistake) = each(
    ("topaz-5512-wax ANN", Mistake.listed_twice),
    ("topaz-5512-wax", Mistake.no_name),
    ("elevenchars cyd", Mistake.bad_code),
    ("élevenchars cyd", Mistake.bad_code),
    (" topaz-5512-wax cyd", Mistake.bad_code),
    ("topaz-5512-wax\tcyd ray", Mistake.bad_code),
    ("topaz-5512-wax ", Mistake.bad_name),
    ("topaz-5512-wax  cyd", Mistake.bad_name),
    ("topaz-5512-wax cyd ", Mistake.bad_name),
    ("topaz-5512-wax c/d", Mistake.bad_name),
    ("topaz-5512-wax cyd\u{feff}", Mistake.stray_mark),
  )
  expect parse("{two_lines}\n{line}\n") fails bad and bad == BadLine { number: 4, mistake }
}

test "so is a line in another encoding" {
  latin1 = concat([two_lines, "topaz-5512-wax zo", [0xe9]])
  expect parse(latin1) fails BadLine { number: 3, mistake: :not_utf8 }
}

test "a roster lists just the names and codes that were written" (wanted: List<Text>) {
  var written = Map<NameKey, Text>(), text = ""
  for at, name in wanted {
    if not names.is_valid(name) or written.has(names.key_of(name)) { continue }
    written[names.key_of(name)] = at.zero_pad(12)
    text.add("{at.zero_pad(12)} {name}\n")
  }

  expect parse(text).codes == written
}

type Place = Int where 0 <= it <= 24
type LineAt = Int where 0 <= it < 4

test "marks are ignored at the start of any line, and spoil it anywhere else" (
  marks: List<(LineAt, Place)>,
) {
  var lines: List<Text> = ["quartz-7391-lap ann\r", " ", "garnet-2208-dop bo li", ""]
  var spoiled = List<Int>()
  places = marks.map(((at, place)) => (at, min(place, lines[at].size)))
  for (at, place) in places.sorted().reversed() {
    lines[at].insert(place, "\u{feff}")
    if place > 0 { spoiled.push(at + 1) }
  }

  if spoiled.min() is some(number) {
    expect parse(lines.join("\n")) fails bad and bad.number == number
  } else {
    expect parse(lines.join("\n")).codes == parse(two_lines).codes
  }
}
