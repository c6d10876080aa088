// These tests ask server/members itself, so they'll notice if a new Stet changes its rules.
import server/members
import server/saved_state { Tx }
import ./state { database }

fn sign_up_status(edit tx: Tx, name: Str) -> Int {
  _ = members.add_account(edit tx, name, members.no_password(), database) catch e {
    return e.status
  }

  200
}

// Signs the names up in turn, and expects each answer to be the one that this module predicts.
fn compare_with_sign_up(names: [Text]) {
  var tx = saved_state.fake_tx("", Moment.epoch()), taken = Set<NameKey>()
  var misjudged = List<Text>()
  for name in names {
    predicted = if not is_valid(name) { 400 } else if taken.add(key_of(name)) { 200 } else { 409 }
    if sign_up_status(edit tx, name) != predicted { misjudged.push(name) }
  }

  expect misjudged == []
}

fn triples_of(pieces: [Str]) -> List<Text> {
  pieces.flat_map(a => pieces.flat_map(b => pieces.map(c => "{a}{b}{c}")))
}

test "a name is valid when sign-up accepts it" {
  compare_with_sign_up(triples_of(["", "a", ".", "..", "/", "\\", ";", "%2e", "\u{fffd}"]))
  compare_with_sign_up(["a/b@c.de", "a@b.de", "key:a"])
  compare_with_sign_up(["bo li", "bo  li", " bo", "bo ", "bo\tli", "b\u{200d}o"])
  compare_with_sign_up(["a".repeat(64), "a".repeat(65), "é".repeat(32), "é".repeat(33)])
}

test "sign-up agrees on every character that has another case or form" {
  var names = List<Text>()
  for code in 0..0x30000 {
    name = "{Char.of(u32(code)) else continue}"
    forms = [unicode.upper(name), unicode.fold_full(name), unicode.nfd(name), unicode.nfkc(name)]
    others = forms.filter(form => form != name)
    if not others.is_empty() { names.append([name] + others) }
  }

  compare_with_sign_up(names)
}

test "sign-up agrees on characters that affect each other" {
  letters = ["", "j", "J", "\u{212a}", "é", "É", "Α", "ᾳ", "ι", "\u{627}", "\u{6cc}"]
  marks = ["\u{301}", "\u{30c}", "\u{345}", "\u{653}", "\u{200c}\u{653}", "\u{200d}\u{6cc}"]
  compare_with_sign_up(triples_of(letters[..] + marks[..]))
}

test "sign-up agrees on any names" (names: List<Text>) {
  compare_with_sign_up(names + names.map(name => unicode.upper(name)))
}
