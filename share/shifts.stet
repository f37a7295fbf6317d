// Which beers a visit has found on other taps. The visit form and the server have to agree on this.
import time { Date }

// A tap that a visit checked. Each beer is an id, or none if the tap is empty.
pub data Checked { before: Text?, after: Text?, wins_pitch: Bool = false }

// For each tap, the position of the one that its beer has moved to, if it has. `taps` are in the
// order in which they were added.
pub fn destinations(taps: [Checked]) -> List<Size?> {
  // The taps that each beer is newly on, with the next to be paired at the end.
  var reached = Map<Text, List<Size>>()
  for wins_pitch in [true, false] {
    for at, tap in reverse taps {
      if tap.wins_pitch == wins_pitch and tap.after != tap.before and tap.after is some(beer) {
        reached.get_or_insert(beer, []).push(at)
      }
    }
  }

  var found = List<Size?>()
  for tap in taps {
    var to: Size? = none
    if tap.after != tap.before and tap.before is some(beer) {
      to = reached.get_or_insert(beer, []).pop()
    }

    found.push(to)
  }

  found
}

// A visit doesn't win a pitch if it came before that was opened. One that's dated today didn't,
// even if the date has gone back since.
pub fn came_first(visit: Date, opened: Date, today: Date) -> Bool {
  visit < opened and visit < today
}
