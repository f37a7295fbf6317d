// Comparing the names that people type. The page and the server have to agree on this.
import unicode

// Two names are the same if their keys are, as "King's Arms" and "kings  arms" are.
pub fn name_key(name: Str) -> Text {
  var key = ""
  for c in unicode.name_key(name).chars {
    if not (c.is_space() or c is '\'' | '’' | '.' | '-') { key.push_char(c) }
  }

  key
}

expect name_key("King’s Arms") == name_key("kings  arms")
