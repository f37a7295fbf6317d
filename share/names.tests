// Each character that has this Unicode property.
fn chars_with(property: Str) -> List<Char> {
  ranges = unicode.property_ranges(property) else panic("Unicode has no such property")
  var found = List<Char>()
  for pair in ranges.chunks(2) {
    for code in pair[0]..=pair[1] {
      if Char.of(code) is some(c) { found.push(c) }
    }
  }

  found
}

fn is_ignored(c: Char) -> Bool {
  ["{c}Hop Inn", "Hop{c}Inn", "Hop Inn{c}"].all(name => name_key(name) == name_key("Hop Inn"))
}

test "no space, dash or invisible character makes a new name" {
  property = each("White_Space", "Dash", "Default_Ignorable_Code_Point")
  expect chars_with(property).filter(c => not is_ignored(c)) == []
}

test "nothing that's typed for an apostrophe or for full stops makes a new name" {
  for c in "'‘’‛ʻʼ`´′＇.…．".chars { expect is_ignored(c) }
}

// A blank Braille cell and the mark that rich text leaves for a picture are symbols, to Unicode.
fn unseen_chars() -> List<Char> {
  ["Cc", "Cf", "Default_Ignorable_Code_Point"].flat_map(property => chars_with(property))
    + ['\u{2800}', '\u{FFFC}']
}

test "no control, format or invisible character makes a new name, wherever it's put" {
  // This is also tried between a letter and its accent.
  letters = each("Hop Inn", "Cafe\u{301}", "\u{1112}\u{1161}").chars.map(c => "{c}")
  for at in 0..=letters.size {
    (start, end) = (letters[..at].join(""), letters[at..].join(""))
    expect unseen_chars().filter(c => name_key("{start}{c}{end}") != name_key(start + end)) == []
  }
}

test "a digit or a letter of the alphabet always makes a new name" {
  property = each("Nd", "Lu", "Ll")
  expect chars_with(property).filter(c => is_ignored(c)) == []
}

test "a typed name means the first that compares equal, and one like a dash means only itself" {
  known: List<Text> = ["-", "...", "King's Ale", "Kings Ale"]
  expect find_typed(known, ["kings  ale", " ... ", "Kings Ale"]) == [some(2), some(1), some(2)]
  expect find_typed(known, ["King", "--", "", " ", "\u{2800}"]).all(at => at is none)
}
