// Follows the beers along one pub's bar. A track starts as one tap's history, and goes with its
// beer whenever that moves. So `counting.judge` can read it as if nothing had.
import ../share/shifts { Checked }
import ./counting { Look, Standing }
import ./rows { Sighting }

// A saved sighting. `tap` is its tap's position among the pub's, in the order they were added.
pub data Row { tap: Size, tap_id: Text, id: Text, sighting: Sighting, look: Look }

pub fn Row.has_beer_of(self, other: Row) -> Bool { @sighting.beer_id == other.sighting.beer_id }

pub type Track {
  pub readonly rows: List<Row> = [],  // oldest first
  pub readonly looks: List<Look> = [],
  standing: Standing = :never_poured,

  // Each win that has turned out to be a swap, and the row that showed this. Both are positions.
  pub readonly exposed: Map<Size, Size> = Map(),

  // Where `expose_swaps` has exchanged two tracks, this has the other's last row.
  crossings: Map<Size, Row> = Map(),
}
  claim @looks.size == @rows.size and every at in 0..@rows.size { @looks[at] == @rows[at].look }

fn Track.latest(self) -> read Row {
  @rows.last() else panic("a tap is added with its first sighting")
}

// The tap that it has got to.
pub fn Track.tap_id(self) -> Str { @latest().tap_id }

// What the row at `at` is judged against. That's the same beer on another tap if it has moved, and
// otherwise what finally came off.
pub fn Track.before(self, at: Size) -> read Row { @crossings.get(at) else @rows[at - 1] }

fn Track.beer_id(self) -> Str? { (try @rows.last()).sighting.beer_id }

fn Track.push(edit self, take row: Row) {
  @looks.push(row.look)
  @standing = counting.step(@looks, @rows.size, @standing).1
  @rows.push(row)
}

// A record is the rows that were saved together: a visit's, a won pitch's or a new tap's. Returns
// the track that each tap has now.
pub fn follow(tap_count: Size, take records: List<List<Row>>) -> List<Track> {
  var tracks = List.filled(tap_count, Track {})
  for record in take records {
    if record.any(row => row.sighting.beer_id != tracks[row.tap].beer_id()) {
      carry(edit tracks, record)
      expose_swaps(edit tracks, record)
    }

    for row in take record { tracks[row.tap].push(row) }
  }

  tracks
}

// Each track whose beer has moved changes places with the one that it has pushed along. That leaves
// the last of a chain on the chain's first tap.
fn carry(edit tracks: List<Track>, record: [Row]) {
  var bound_for = shifts.destinations(record.map(row => Checked {
    before: tracks[row.tap].beer_id().map(id => Text(id)),
    after: row.sighting.beer_id,
    wins_pitch: row.sighting.pitch_id is not none,
  }))

  for at in 0..record.size {
    while bound_for[at] is some(to) {
      tracks.swap(record[at].tap, record[to].tap)
      bound_for.swap(at, to)
      bound_for[to] = none
    }
  }
}

// A win that's waiting on `tap`. `at` is its position in the track, and `id` is its record's.
data Win { tap: Size, at: Size, id: Text, replaced_id: Text? }

// If the beer that a waiting win replaced turns up on a tap of ours, the two tracks change places.
// So the win's sees that beer again and never counts, and the other sees ours and isn't lost.
fn expose_swaps(edit tracks: List<Track>, record: [Row]) {
  var wins = List<Win>()
  for row in reverse record {
    track = tracks[row.tap]
    if row.look.pouring is :ours and track.standing is :waiting(at, from) {
      replaced_id = track.rows[from].sighting.beer_id
      wins.push(Win { tap: row.tap, at, id: track.rows[at].id, replaced_id })
    }
  }

  // The last is the newest, and if one visit found several, it's on the tap that was added first.
  wins.sort_by(win => win.id[..])
  for row in record {
    if row.look.pouring is not :rivals or tracks[row.tap].standing is not :ours(_) { continue }
    fit = wins.find_last_where(win => win.replaced_id == row.sighting.beer_id) else continue
    win = wins.remove(fit)
    (won, held) = (copy tracks[win.tap].latest(), copy tracks[row.tap].latest())
    tracks.swap(win.tap, row.tap)
    tracks[win.tap].cross(won)
    tracks[row.tap].cross(held)
    tracks[row.tap].exposed[win.at] = tracks[row.tap].rows.size
  }
}

fn Track.cross(edit self, take other: Row) { @crossings[@rows.size] = other }
