// Comparing the names that people type. The page and the server have to agree on this.
import unicode

// Two names are the same if their keys are, as "King's Arms" and "kings  arms" are.
pub fn name_key(name: Str) -> Text {
  var key = ""
  for c in unicode.name_key(name).chars {
    if not is_skipped(c) { key.push_char(c) }
  }

  key
}

// A phone or a pasted name may have any of these in place of the keyboard's ' and full stop.
const marks = "'‘’‛ʻʼ`´′＇.…．"

// The first and last code point of each run of dashes.
const dashes: List<Int> = unicode.property_ranges("Dash") else panic("Unicode has that property")

fn is_skipped(c: Char) -> Bool {
  if c is 'a'..='z' { return false }  // The page asks this of every beer at each keystroke.
  c.is_space()
    or unicode.is_default_ignorable(c)
    or marks.contains("{c}")
    or dashes.chunks(2).any(run => run is [first, last] and first <= Int(c) <= last)
}

expect name_key("King’s Arms") == name_key("kings  arms")
