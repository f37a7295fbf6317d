// Follows the beers along one pub's bar. A track starts as one tap's history, and goes with its
// beer whenever that moves. So `counting.judge` can read it as if nothing had.
import ../share/shifts { Checked }
import ./counting { Look }
import ./rows { Sighting }

// A saved sighting. `tap` is its tap's position among the pub's, in the order they were added.
pub data Row { tap: Size, tap_id: Text, id: Text, sighting: Sighting, look: Look }

// Oldest first.
pub type Track { pub readonly rows: List<Row> = [], pub readonly looks: List<Look> = [] }
  claim @looks.size == @rows.size and every at in 0..@rows.size { @looks[at] == @rows[at].look }

// The tap that it has got to.
pub fn Track.tap_id(self) -> Str {
  (@rows.last() else panic("a tap is added with its first sighting")).tap_id
}

// What the row at `at` is judged against. That's the same beer on another tap if it has moved, and
// otherwise what finally came off.
pub fn Track.before(self, at: Size) -> read Row { @rows[at - 1] }

fn Track.beer_id(self) -> Str? { (try @rows.last()).sighting.beer_id }

fn Track.push(edit self, take row: Row) {
  @looks.push(row.look)
  @rows.push(row)
}

// A record is the rows that were saved together: a visit's, a won pitch's or a new tap's. Returns
// the track that each tap has now.
pub fn follow(tap_count: Size, take records: List<List<Row>>) -> List<Track> {
  var tracks = List.filled(tap_count, Track {})
  for record in take records {
    if record.any(row => row.sighting.beer_id != tracks[row.tap].beer_id()) {
      carry(edit tracks, record)
    }

    for row in take record { tracks[row.tap].push(row) }
  }

  tracks
}

// Each track whose beer has moved changes places with the one that it has pushed along. That leaves
// the last of a chain on the chain's first tap.
fn carry(edit tracks: List<Track>, record: [Row]) {
  var bound_for = shifts.destinations(record.map(row => Checked {
    before: tracks[row.tap].beer_id().map(id => Text(id)),
    after: row.sighting.beer_id,
    wins_pitch: row.sighting.pitch_id is not none,
  }))

  for at in 0..record.size {
    while bound_for[at] is some(to) {
      tracks.swap(record[at].tap, record[to].tap)
      bound_for.swap(at, to)
      bound_for[to] = none
    }
  }
}
