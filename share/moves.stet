// Which beers a visit has found on other taps. The visit form and the server have to agree on this.

// A tap that a visit checked. Each beer is an id, or none if the tap is empty.
pub data Checked { before: Text?, after: Text?, wins_pitch: Bool = false }

fn Checked.has_lost(self, beer: Str) -> Bool { @before == beer and @after != beer }
fn Checked.has_gained(self, beer: Str) -> Bool { @after == beer and @before != beer }

// For each tap, the position of the one that its beer has moved to, if it has. `taps` are in the
// order in which they were added.
pub fn destinations(taps: [Checked]) -> List<Size?> {
  claim result.size == taps.size

  // A beer only moves from a tap that it has left to one that it's newly on, and no two reach one.
  claim every at in 0..taps.size {
    if result[at] is some(to) { is_move(taps, at, to) }
  }

  claim every to: Size { result.count_of(some(to)) <= 1 }

  // If the visit found the same beers, then each change is a move.
  claim every at in 0..taps.size {
    if are_same_beers(taps) and taps[at].before != taps[at].after {
      (result[at] is none) == (taps[at].before is none)
        and (taps[at].after is none or result.count_of(some(at)) == 1)
    }
  }

  // The taps that each beer is newly on, with the next to be paired at the end.
  var reached = Map<Text, List<Size>>()
  add_reached(edit reached, taps, wins_pitch: true)
  add_reached(edit reached, taps, wins_pitch: false)
  prove every beer: Text {
    queue(reached, beer).size == taps.count(it => it.has_gained(beer))
      and if are_same_beers(taps) {
        queue(reached, beer).size == taps.count(it => it.has_lost(beer))
      }
  } by {
    counts_agree(taps, beer)
  }

  var found = List<Size?>()
  for at, tap in taps {
    invariant found.size == at
    invariant every done in 0..at {
      if found[done] is some(to) { is_move(taps, done, to) }
    }

    invariant every beer: Text, to: Size {
      if to < taps.size and taps[to].has_gained(beer) {
        queue(reached, beer).count_of(to) + found.count_of(some(to)) == 1
      } else {
        queue(reached, beer).count_of(to) == 0
      }
    }

    invariant every beer: Text {
      if are_same_beers(taps) {
        queue(reached, beer).size == taps[at..].count(it => it.has_lost(beer))
      }
    }

    invariant every done in 0..at {
      if are_same_beers(taps) and taps[done].before != taps[done].after {
        (found[done] is none) == (taps[done].before is none)
      }
    }

    var to: Size? = none
    if tap.before is some(beer) and tap.has_lost(beer) {
      to = reached.get_or_insert(beer, []).pop()
    }

    found.push(to)
  }

  prove every at in 0..taps.size {
    if are_same_beers(taps) and taps[at].after is some(beer) and taps[at].has_gained(beer) {
      queue(reached, beer).size == 0 and found.count_of(some(at)) == 1
    }
  }

  found
}

fn add_reached(edit reached: Map<Text, List<Size>>, taps: [Checked], wins_pitch: Bool) {
  claim have_reached(old reached, reached, taps, wins_pitch, 0)

  for at in reverse 0..taps.size {
    invariant have_reached(old reached, reached, taps, wins_pitch, at)

    tap = taps[at]
    if tap.wins_pitch == wins_pitch and tap.after is some(beer) and tap.has_gained(beer) {
      reached.get_or_insert(beer, []).push(at)
    }
  }
}

// ## What the claims mean

pub spec fn are_same_beers(taps: [Checked]) -> Bool {
  every beer: Text {
    taps.count(it => it.before == beer) == taps.count(it => it.after == beer)
  }
}

pub spec fn is_move(taps: [Checked], from: Int, to: Int) -> Bool {
  to < taps.size
    and taps[from].before is some(beer)
    and taps[from].after != beer
    and taps[to].before != beer
    and taps[to].after == beer
}

spec fn queue(reached: Map<Text, List<Size>>, beer: Text) -> [Size] { reached.get(beer) else [] }

// Each tap from `first` on has been added under the beer that's new to it, if it fits `wins_pitch`.
spec fn have_reached(
  before: Map<Text, List<Size>>,
  after: Map<Text, List<Size>>,
  taps: [Checked],
  wins_pitch: Bool,
  first: Int,
) -> Bool {
  every beer: Text, at: Size {
    (was, now) = (queue(before, beer), queue(after, beer))
    is_added =
      first <= at < taps.size and taps[at].wins_pitch == wins_pitch and taps[at].has_gained(beer)
    now.count_of(at) == was.count_of(at) + Int(is_added)
      and now.size
        == was.size + taps[first..].count(it => it.wins_pitch == wins_pitch and it.has_gained(beer))
  }
}

proof fn counts_agree(taps: [Checked], beer: Text) {
  claim taps.count(it => it.has_gained(beer))
    == taps.count(it => it.wins_pitch == true and it.has_gained(beer))
      + taps.count(it => it.wins_pitch == false and it.has_gained(beer))
  claim taps.count(it => it.has_gained(beer)) - taps.count(it => it.has_lost(beer))
    == taps.count(it => it.after == beer) - taps.count(it => it.before == beer)
}
