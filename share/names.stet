// Comparing the names that people type. The page and the server have to agree on this.
import calls
import unicode

// What stands in for a rep's name, where a win or a loss is the brewery's.
pub const no_pitch = "No pitch"

// Two names are the same if their keys are, as "King's Arms" and "kings  arms" are.
pub fn name_key(name: Str) -> Text {
  // These go first, or one could keep a letter from being joined to its accent.
  var visible = ""
  for c in name.chars {
    if not is_invisible(c) { visible.push_char(c) }
  }

  var key = ""
  for c in unicode.name_key(visible).chars {
    if not is_skipped(c) { key.push_char(c) }
  }

  key
}

// This isn't a `where` on the name's type, since an older book may have such a name.
pub fn check_has_key(name: Str, field: Str? = none) {
  if name_key(name).is_empty() {
    fail calls.invalid("Enter a name with a letter or a number in it.", field: field)
  }
}

// Which beer each typed name means, as a position in `known`. If an older book has two of one name,
// it's the first. The page asks at each keystroke, so this reads `known` once at most.
pub fn find_typed(known: [Text], typed: [Text]) -> List<Size?> {
  keys = typed.map(name => lookup_key(name))
  var wanted = Set.of(keys), found = Map<Text, Size>()
  for at, name in known {
    if wanted.is_empty() { break }
    key = lookup_key(name)
    if wanted.swap_remove(key) { found[key] = at }
  }

  keys.map(key => found.get(key).map(at => copy at))
}

// A name with an empty key is only found as it's written, so a blank finds nothing.
fn lookup_key(name: Str) -> Text {
  key = name_key(name)
  if key.is_empty() { Text(name.trim()) } else { key }
}

// U+2800 is a blank Braille cell, and rich text leaves U+FFFC where a picture was.
fn is_invisible(c: Char) -> Bool {
  if c is ' '..='~' { return false }
  c is '\u{2800}' | '\u{FFFC}'
    or unicode.category(c) is :control | :format
    or unicode.is_default_ignorable(c)
}

// A phone or a pasted name may have any of these in place of the keyboard's ' and full stop.
const marks = "'‘’‛ʻʼ`´′＇.…．"

// The first and last code point of each run of dashes.
const dashes: List<Int> = unicode.property_ranges("Dash") else panic("Unicode has that property")

fn is_skipped(c: Char) -> Bool {
  if c is 'a'..='z' { return false }  // The page asks this of every beer at each keystroke.
  c.is_space()
    or marks.contains("{c}")
    or dashes.chunks(2).any(run => run is [first, last] and first <= Int(c) <= last)
}

expect name_key("King’s Arms") == name_key("kings  arms")
