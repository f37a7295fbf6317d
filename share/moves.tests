// A letter is a beer, a dot is an empty tap, and a capital in `after` wins its tap's pitch.
fn moved_to(before: Str, after: Str) -> List<Size?> {
  taps = List.filled_by(before.size, at => Checked {
    before: beer(before[at]),
    after: beer(after.lower_ascii()[at]),
    wins_pitch: after[at] is 'A'..='Z',
  })

  destinations(taps)
}

fn beer(letter: u8) -> Text? {
  if letter == '.' { none } else { "{Char(letter)}" }
}

expect moved_to("", "").is_empty()

test "a beer has moved if it has left one tap and is newly on another" {
  expect moved_to("ab", "ba") == [some(1), some(0)]
  expect moved_to("abc", "dab") == [some(1), some(2), none]
  expect moved_to("a.", ".a") == [some(1), none]
}

test "a beer hasn't moved if it's still where it was, or was already on the other tap" {
  expect moved_to("ab", "aa") == [none, none]
  expect moved_to("aa", "ba") == [none, none]
}

test "the taps that one beer has left and reached are paired in order" {
  expect moved_to("aabb", "bbaa") == [some(2), some(3), some(0), some(1)]
  expect moved_to("aab", "cca") == [some(2), none, none]
  expect moved_to("abb", "caa") == [some(1), none, none]
}

test "a tap whose pitch is won is paired last" {
  expect moved_to("abb", "cAa") == [some(2), none, none]
  expect moved_to("aabbb", "ccAAa") == [some(4), some(2), none, none, none]
}
