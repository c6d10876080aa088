// Sign-up's rules for names. server/members doesn't offer them apart from its stored accounts, so
// they're repeated here, and names.tests compares the two.
import unicode
import server/account

// What all the spellings of one name have in common.
pub type NameKey = distinct Text

// Whether sign-up accepts this name.
pub fn is_valid(name: Str) -> Bool {
  1 <= name.size <= 64 and account.is_visible_name(name) and is_path_segment(name)
}

// Some servers also end a segment at a backslash or a semicolon, and U+FFFD stands for a segment
// that can't be decoded.
fn is_path_segment(name: Str) -> Bool {
  has_dot_segment = name.split_in(ascii_set("\\;")).any(part => part is "." | "..")
  not name.has('/') and not has_dot_segment and name != "\u{fffd}"
}

// The long s, the Greek question mark and varia, and the Kelvin sign, which folding would turn into
// ASCII. In a name that has one, sign-up folds only the ASCII letters.
const ascii_twins = ["\u{17f}", "\u{37e}", "\u{1fef}", "\u{212a}"]

// Two valid names have the same key when sign-up would call the second one taken. That isn't so of
// `unicode.name_key`, which keeps joiners, and takes "ß" for "ss".
pub fn key_of(name: Str) -> NameKey {
  unjoined = name.replace("\u{200c}", "").replace("\u{200d}", "")
  if ascii_twins.any(twin => unjoined.contains(twin)) { return NameKey(unjoined.lower_ascii()) }
  NameKey(unicode.nfc(unicode.fold_simple(unicode.nfc(unjoined))))
}
