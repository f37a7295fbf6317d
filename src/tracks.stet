// Follows the beers along one pub's bar. A track starts as one tap's history, and goes with its
// beer whenever that moves. So `counting.judge` can read it as if nothing had.
import ../share/moves { Checked }
import ./counting { Look, Standing }
import ./rows { Sighting }

// A saved sighting. `tap` is its tap's position among the pub's, in the order they were added.
pub data Row { tap: Size, tap_id: Text, id: Text, sighting: Sighting, look: Look }

pub fn Row.has_beer_of(self, other: Row) -> Bool { @sighting.beer_id == other.sighting.beer_id }

pub type Track {
  pub readonly rows: List<Row> = [],  // oldest first
  pub readonly looks: List<Look> = [],
  standing: Standing = :never_poured,

  // Each win that has turned out to be a swap, and the row that showed this. Both are positions.
  pub readonly exposed: Map<Size, Size> = Map(),

  // Where `expose_swaps` has exchanged two tracks, this has the other's last row.
  crossings: Map<Size, Row> = Map(),
}
  claim @looks.size == @rows.size and every at in 0..@rows.size { @looks[at] == @rows[at].look }
  claim is_in_order(@rows)

fn Track.latest(self) -> read Row {
  @rows.last() else panic("a tap is added with its first sighting")
}

// The tap that it has got to.
pub fn Track.tap_id(self) -> Str { @latest().tap_id }

// What the row at `at` is judged against. That's the same beer on another tap if it has moved, and
// otherwise what finally came off.
pub fn Track.before(self, at: Size) -> read Row { @crossings.get(at) else @rows[at - 1] }

fn Track.beer_id(self) -> Str? { (try @rows.last()).sighting.beer_id }

fn Track.push(edit self, take row: Row) {
  proved require @is_before(row.id)

  @looks.push(row.look)
  @standing = counting.step(@looks, @rows.size, @standing).1
  @rows.push(row)
}

// Takes each tap's history, and returns the track that each tap has now.
pub fn follow(take histories: List<List<Row>>) -> List<Track> {
  proved require are_histories(histories)

  // Each sighting is on just one track, so no move can overlook a loss or repeat a win.
  claim every row: Row {
    copies(result, row) == histories.sum(rows => rows.count_of(row))
  }

  // Each tap's track ends with what's on that tap now.
  claim result.size == histories.size
  claim every tap in 0..result.size { result[tap].rows.last() == histories[tap].last() }

  var tracks = List.filled(histories.size, Track {})
  records = records_of(histories)
  spec all = records
  for at, record in take records {
    invariant tracks.size == (old histories).size
    invariant every row: Row {
      copies(tracks, row) == all[..at].sum(rows => rows.count_of(row))
    }

    invariant every later in at..all.size { are_before(tracks, all[later][0].id) }
    invariant every tap in 0..tracks.size { ends_at(tracks[tap], tap, all[..at]) }

    add_record(edit tracks, record)
  }

  tracks
}

// A record is the rows that were saved together: a visit's, a won pitch's or a new tap's. The
// oldest comes first.
fn records_of(take histories: List<List<Row>>) -> List<List<Row>> {
  proved require are_histories(histories)
  claim every row: Row {
    result.sum(rows => rows.count_of(row)) == histories.sum(rows => rows.count_of(row))
  }

  claim every record in result { is_record(record, histories.size) }
  claim every at in 0..result.size {
    every later in at + 1..result.size { result[at][0].id < result[later][0].id }
  }

  var by_id = Map<Text, List<Row>>()
  for tap, history in take histories {
    invariant every id, record in by_id { is_record(record, tap) and record[0].id == id }
    invariant every row: Row {
      by_id.values().sum(rows => rows.count_of(row))
        == (old histories)[..tap].sum(rows => rows.count_of(row))
    }

    add_history(edit by_id, tap, history)
  }

  spec unsorted = by_id.values()
  var records = List<List<Row>>()
  for at, (_, record) in take by_id.into_list() {
    invariant records == unsorted[..at]

    records.push(record)
  }

  prove records.all_distinct(record => record[0].id)
  records.sort_by(record => record[0].id[..])
  proof permutation_distinct(records, unsorted, record => record[0].id)
  records
}

fn add_history(edit by_id: Map<Text, List<Row>>, tap: Size, take history: List<Row>) {
  proved require is_in_order(history) and history.all(row => row.tap == tap)
  proved require every id, record in by_id { is_record(record, tap) and record[0].id == id }
  claim every id, record in by_id { is_record(record, tap + 1) and record[0].id == id }
  claim every row: Row {
    by_id.values().sum(rows => rows.count_of(row))
      == (old by_id).values().sum(rows => rows.count_of(row)) + history.count_of(row)
  }

  for at, row in take history {
    invariant every id, record in by_id { is_record(record, tap + 1) and record[0].id == id }
    invariant every later in at..(old history).size {
      if by_id.get((old history)[later].id) is some(record) { is_record(record, tap) }
    }

    invariant every each_row: Row {
      by_id.values().sum(rows => rows.count_of(each_row))
        == (old by_id).values().sum(rows => rows.count_of(each_row))
          + (old history)[..at].count_of(each_row)
    }

    by_id.get_or_insert(row.id, []).push(row)
  }
}

fn add_record(edit tracks: List<Track>, take record: List<Row>) {
  proved require is_record(record, tracks.size) and are_before(tracks, record[0].id)
  claim tracks.size == (old tracks).size
  claim every row: Row {
    copies(tracks, row) == copies(old tracks, row) + record.count_of(row)
  }

  claim every id: Text {
    if record[0].id < id { are_before(tracks, id) }
  }

  claim every row in record { tracks[row.tap].rows.last() == row }
  claim leaves_the_rest(old tracks, tracks, record)

  // If a visit finds the same beers on other taps, each track sees the beer that it saw last.
  claim every row in record {
    if finds_same_beers(old tracks, record) {
      last_beer_id(tracks[row.tap].rows[..tracks[row.tap].rows.size - 1]) == row.sighting.beer_id
    }
  }

  if has_changes(tracks, record) { carry(edit tracks, record) }
  if has_changes(tracks, record) { expose_swaps(edit tracks, record) }
  spec arranged = tracks
  for at, row in take record {
    invariant tracks.size == arranged.size and leaves_the_rest(arranged, tracks, (old record))
    invariant every each_row: Row {
      copies(tracks, each_row) == copies(arranged, each_row) + (old record)[..at].count_of(each_row)
    }

    invariant every i, it in (old record) {
      tracks[it.tap].rows
        == if i < at { arranged[it.tap].rows + [it] } else { arranged[it.tap].rows }
    }

    tracks[row.tap].push(row)
  }
}

fn has_changes(tracks: [Track], record: [Row]) -> Bool {
  record.any(row => row.sighting.beer_id != tracks[row.tap].beer_id())
}

// Each track whose beer has moved changes places with the one that it has pushed along. That leaves
// the last of a chain on the chain's first tap.
fn carry(edit tracks: List<Track>, record: [Row]) {
  proved require is_record(record, tracks.size)
  claim is_rearranged(old tracks, tracks, record)
  claim every row in record {
    if finds_same_beers(old tracks, record) {
      last_beer_id(tracks[row.tap].rows) == row.sighting.beer_id
    }
  }

  taps = record.map(row => Checked {
    before: tracks[row.tap].beer_id().map(id => Text(id)),
    after: row.sighting.beer_id,
    wins_pitch: row.sighting.pitch_id is not none,
  })

  prove if finds_same_beers(tracks, record) { moves.are_same_beers(taps) }
  var bound_for = moves.destinations(taps)
  for at in 0..record.size {
    invariant is_rearranged(old tracks, tracks, record) and bound_for.size == record.size
    invariant every done in 0..at { bound_for[done] is none }
    invariant if moves.are_same_beers(taps) { is_under_way(tracks, record, bound_for) }

    while bound_for[at] is some(to) {
      invariant is_rearranged(old tracks, tracks, record) and bound_for.size == record.size
      invariant every done in 0..at { bound_for[done] is none }
      invariant if moves.are_same_beers(taps) { is_under_way(tracks, record, bound_for) }

      exchange(edit tracks, record[at].tap, record[to].tap)
      bound_for.swap(at, to)
      bound_for[to] = none
    }
  }
}

fn exchange(edit tracks: List<Track>, one: Size, other: Size) {
  claim every row: Row { copies(tracks, row) == copies(old tracks, row) }

  tracks.swap(one, other)
}

// A win that's waiting on `tap`. `at` is its position in the track, and `id` is its record's.
data Win { tap: Size, at: Size, id: Text, replaced_id: Text? }

// If the beer that a waiting win replaced turns up on a tap of ours, the two tracks change places.
// So the win's sees that beer again and never counts, and the other sees ours and isn't lost.
fn expose_swaps(edit tracks: List<Track>, record: [Row]) {
  claim is_rearranged(old tracks, tracks, record)

  var wins = List<Win>()
  for row in reverse record {
    invariant every win in wins { record.any(it => it.tap == win.tap) }

    track = tracks[row.tap]
    if row.look.pouring is :ours and track.standing is :waiting(at, from) {
      replaced_id = track.rows[from].sighting.beer_id
      wins.push(Win { tap: row.tap, at, id: track.rows[at].id, replaced_id })
    }
  }

  // The last is the newest, and if one visit found several, it's on the tap that was added first.
  wins.sort_by(win => win.id[..])
  for row in record {
    invariant is_rearranged(old tracks, tracks, record)
    invariant every win in wins { record.any(it => it.tap == win.tap) }

    if row.look.pouring is not :rivals or tracks[row.tap].standing is not :ours(_) { continue }
    fit = wins.find_last_where(win => win.replaced_id == row.sighting.beer_id) else continue
    win = wins.remove(fit)
    (won, held) = (copy tracks[win.tap].latest(), copy tracks[row.tap].latest())
    exchange(edit tracks, win.tap, row.tap)
    tracks[win.tap].cross(won)
    tracks[row.tap].cross(held)
    tracks[row.tap].exposed[win.at] = tracks[row.tap].rows.size
  }
}

fn Track.cross(edit self, take other: Row) { @crossings[@rows.size] = other }

// ## What the claims mean

pub spec fn is_in_order(rows: [Row]) -> Bool {
  every at in 0..rows.size {
    every later in at + 1..rows.size { rows[at].id < rows[later].id }
  }
}

pub spec fn are_histories(histories: [List<Row>]) -> Bool {
  every tap, rows in histories { is_in_order(rows) and rows.all(row => row.tap == tap) }
}

// Its rows have one id, and are in the order of their taps.
spec fn is_record(rows: [Row], tap_count: Int) -> Bool {
  rows.size > 0 and every at in 0..rows.size {
    rows[at].id == rows[0].id
      and rows[at].tap < tap_count
      and every later in at + 1..rows.size { rows[at].tap < rows[later].tap }
  }
}

pub spec fn copies(tracks: [Track], row: Row) -> Int {
  tracks.sum(track => track.rows.count_of(row))
}

spec fn last_beer_id(rows: [Row]) -> Text? { rows.last()?.sighting.beer_id }

spec fn finds_same_beers(tracks: [Track], record: [Row]) -> Bool {
  every beer: Text {
    record.count(row => last_beer_id(tracks[row.tap].rows) == beer)
      == record.count(row => row.sighting.beer_id == beer)
  }
}

spec fn Track.is_before(self, id: Text) -> Bool {
  every row in @rows { row.id < id }
}

spec fn are_before(tracks: [Track], id: Text) -> Bool {
  every track in tracks { track.is_before(id) }
}

// Its last row is the newest that these records have for the tap.
spec fn ends_at(track: Track, tap: Int, records: [List<Row>]) -> Bool {
  is_on_tap = if track.rows.last() is some(last) { last.tap == tap }
  is_on_tap and every record in records {
    every row in record {
      if row.tap == tap { track.rows.last() is some(last) and row.id <= last.id }
    }
  }
}

spec fn leaves_the_rest(before: [Track], after: [Track], record: [Row]) -> Bool {
  every tap in 0..after.size {
    after[tap].rows == before[tap].rows or record.any(row => row.tap == tap)
  }
}

// The tracks have only changed places, among the record's taps.
spec fn is_rearranged(before: [Track], after: [Track], record: [Row]) -> Bool {
  keeps_rows = every row: Row { copies(after, row) == copies(before, row) }
  keeps_ids = every id: Text {
    if are_before(before, id) { are_before(after, id) }
  }

  after.size == before.size and keeps_rows and keeps_ids and leaves_the_rest(before, after, record)
}

// Each track has its row's beer, or is empty, or is bound for a row that has its own. Each row that
// still lacks its beer has just one bound for it.
spec fn is_under_way(tracks: [Track], record: [Row], bound_for: [Size?]) -> Bool {
  every at, row in record {
    beer_id = last_beer_id(tracks[row.tap].rows)
    is_settled = bound_for[at] is none and beer_id == row.sighting.beer_id
    is_going = if bound_for[at] is some(to) {
      to < record.size and beer_id is not none and record[to].sighting.beer_id == beer_id
    } else {
      is_settled or beer_id is none
    }

    is_going
      and bound_for.count_of(some(at)) == Int(not is_settled and row.sighting.beer_id is not none)
  }
}
