// Comparing the names that people type. The page and the server have to agree on this.
import calls
import unicode

// What stands in for a rep's name, where a win or a loss is the brewery's.
pub const no_pitch = "No pitch"

// Two names are the same if their keys are, as "King's Arms" and "kings  arms" are.
pub fn name_key(name: Str) -> Text {
  // These go first, or one could keep a letter from being joined to its accent.
  var visible = ""
  for c in name.chars {
    if not is_invisible(c) { visible.push_char(c) }
  }

  var key = ""
  for c in unicode.name_key(visible).chars {
    if not is_skipped(c) { key.push_char(c) }
  }

  key
}

// This isn't a `where` on the name's type, since an older book may have such a name.
pub fn check_has_key(name: Str, field: Str? = none) {
  if name_key(name).is_empty() {
    fail calls.invalid("Enter a name with a letter or a number in it.", field: field)
  }
}

// Says which of a list of beers' names a typed one means.
pub type Lookup { positions: Map<Text, Size> }

// If an older book has two of one name, typing it gives the first.
pub fn Lookup.of(names: [Text]) -> Lookup {
  var positions = Map<Text, Size>()
  for at, name in reverse names { positions[lookup_key(name)] = at }
  Lookup { positions }
}

pub fn Lookup.position_of(self, typed: Str) -> Size? { @positions.get(lookup_key(typed)) }

// A name with an empty key is only found as it's written, so a blank finds nothing.
fn lookup_key(name: Str) -> Text {
  key = name_key(name)
  if key.is_empty() { Text(name.trim()) } else { key }
}

// U+2800 is a blank Braille cell, and rich text leaves U+FFFC where a picture was.
fn is_invisible(c: Char) -> Bool {
  if c is ' '..='~' { return false }
  c is '\u{2800}' | '\u{FFFC}'
    or unicode.category(c) is :control | :format
    or unicode.is_default_ignorable(c)
}

// A phone or a pasted name may have any of these in place of the keyboard's ' and full stop.
const marks = "'‘’‛ʻʼ`´′＇.…．"

// The first and last code point of each run of dashes.
const dashes: List<Int> = unicode.property_ranges("Dash") else panic("Unicode has that property")

fn is_skipped(c: Char) -> Bool {
  if c is 'a'..='z' { return false }  // The page asks this of every beer at each keystroke.
  c.is_space()
    or marks.contains("{c}")
    or dashes.chunks(2).any(run => run is [first, last] and first <= Int(c) <= last)
}

expect name_key("King’s Arms") == name_key("kings  arms")
