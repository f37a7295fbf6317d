// Follows the beers along one pub's bar. A track starts as one tap's history, and goes with its
// beer whenever that moves. So `counting.judge` can read it as if nothing had.
import ../share/moves { Checked }
import ./counting { Look, Standing }
import ./rows { Sighting }

// One stop on a track: a sighting, with where it's saved. `tap` is its tap's position among the
// pub's, in the order they were added.
pub data Stop { tap: Size, tap_id: Text, record_id: Text, sighting: Sighting, look: Look }

pub fn Stop.has_beer_of(self, other: Stop) -> Bool { @sighting.beer_id == other.sighting.beer_id }

pub type Track {
  pub readonly stops: List<Stop> = [],  // oldest first
  pub readonly looks: List<Look> = [],
  standing: Standing = :never_poured,

  // Each win that has turned out to be a swap, and the stop that showed this. Both are positions.
  pub readonly exposed: Map<Size, Size> = Map(),

  // Where `expose_swaps` has exchanged two tracks, this has the other's last stop.
  crossings: Map<Size, Stop> = Map(),
}
  claim @looks.size == @stops.size and every at in 0..@stops.size { @looks[at] == @stops[at].look }
  claim is_in_order(@stops)

fn Track.latest(self) -> read Stop {
  @stops.last() else panic("a tap is added with its first sighting")
}

// The tap that it has got to.
pub fn Track.tap_id(self) -> Str { @latest().tap_id }

// What the stop at `at` is judged against. That's the same beer on another tap if it has moved, and
// otherwise what finally came off.
pub fn Track.before(self, at: Size) -> read Stop { @crossings.get(at) else @stops[at - 1] }

fn Track.beer_id(self) -> Str? { (try @stops.last()).sighting.beer_id }

fn Track.push(edit self, take stop: Stop) {
  proved require @is_before(stop.record_id)

  @looks.push(stop.look)
  @standing = counting.step(@looks, @stops.size, @standing).1
  @stops.push(stop)
}

// Takes each tap's history, and returns the track that each tap has now.
pub fn follow(take histories: List<List<Stop>>) -> List<Track> {
  proved require are_histories(histories)

  // Each sighting is on just one track, so no move can overlook a loss or repeat a win.
  claim every stop: Stop {
    copies(result, stop) == histories.sum(stops => stops.count_of(stop))
  }

  // Each tap's track ends with what's on that tap now.
  claim result.size == histories.size
  claim every tap in 0..result.size { result[tap].stops.last() == histories[tap].last() }

  var tracks = List.filled(histories.size, Track {})
  records = records_of(histories)
  spec all = records
  for at, record in take records {
    invariant tracks.size == (old histories).size
    invariant every stop: Stop {
      copies(tracks, stop) == all[..at].sum(stops => stops.count_of(stop))
    }

    invariant every later in at..all.size { are_before(tracks, all[later][0].record_id) }
    invariant every tap in 0..tracks.size { ends_at(tracks[tap], tap, all[..at]) }

    add_record(edit tracks, record)
  }

  tracks
}

// Groups the stops by the record that saved them: a visit, a won pitch or a new tap. The oldest
// comes first.
fn records_of(take histories: List<List<Stop>>) -> List<List<Stop>> {
  proved require are_histories(histories)
  claim every stop: Stop {
    result.sum(stops => stops.count_of(stop)) == histories.sum(stops => stops.count_of(stop))
  }

  claim every record in result { is_record(record, histories.size) }
  claim every at in 0..result.size {
    every later in at + 1..result.size { result[at][0].record_id < result[later][0].record_id }
  }

  var by_id = Map<Text, List<Stop>>()
  for tap, history in take histories {
    invariant every id, record in by_id { is_record(record, tap) and record[0].record_id == id }
    invariant every stop: Stop {
      by_id.values().sum(stops => stops.count_of(stop))
        == (old histories)[..tap].sum(stops => stops.count_of(stop))
    }

    add_history(edit by_id, tap, history)
  }

  spec unsorted = by_id.values()
  var records = List<List<Stop>>()
  for at, (_, record) in take by_id.into_list() {
    invariant records == unsorted[..at]

    records.push(record)
  }

  prove records.all_distinct(record => record[0].record_id)
  records.sort_by(record => record[0].record_id[..])
  proof permutation_distinct(records, unsorted, record => record[0].record_id)
  records
}

fn add_history(edit by_id: Map<Text, List<Stop>>, tap: Size, take history: List<Stop>) {
  proved require is_in_order(history) and history.all(stop => stop.tap == tap)
  proved require every id, record in by_id { is_record(record, tap) and record[0].record_id == id }
  claim every id, record in by_id { is_record(record, tap + 1) and record[0].record_id == id }
  claim every stop: Stop {
    by_id.values().sum(stops => stops.count_of(stop))
      == (old by_id).values().sum(stops => stops.count_of(stop)) + history.count_of(stop)
  }

  for at, stop in take history {
    invariant every id, record in by_id { is_record(record, tap + 1) and record[0].record_id == id }
    invariant every later in at..(old history).size {
      if by_id.get((old history)[later].record_id) is some(record) { is_record(record, tap) }
    }

    invariant every each_stop: Stop {
      by_id.values().sum(stops => stops.count_of(each_stop))
        == (old by_id).values().sum(stops => stops.count_of(each_stop))
          + (old history)[..at].count_of(each_stop)
    }

    by_id.get_or_insert(stop.record_id, []).push(stop)
  }
}

fn add_record(edit tracks: List<Track>, take record: List<Stop>) {
  proved require is_record(record, tracks.size) and are_before(tracks, record[0].record_id)
  claim tracks.size == (old tracks).size
  claim every stop: Stop {
    copies(tracks, stop) == copies(old tracks, stop) + record.count_of(stop)
  }

  claim every id: Text {
    if record[0].record_id < id { are_before(tracks, id) }
  }

  claim every stop in record { tracks[stop.tap].stops.last() == stop }
  claim leaves_the_rest(old tracks, tracks, record)

  // If a visit finds the same beers on other taps, each track sees the beer that it saw last.
  claim every stop in record {
    if finds_same_beers(old tracks, record) {
      last_beer_id(tracks[stop.tap].stops[..tracks[stop.tap].stops.size - 1])
        == stop.sighting.beer_id
    }
  }

  if has_changes(tracks, record) { carry(edit tracks, record) }
  if has_changes(tracks, record) { expose_swaps(edit tracks, record) }
  spec arranged = tracks
  for at, stop in take record {
    invariant tracks.size == arranged.size and leaves_the_rest(arranged, tracks, (old record))
    invariant every each_stop: Stop {
      copies(tracks, each_stop)
        == copies(arranged, each_stop) + (old record)[..at].count_of(each_stop)
    }

    invariant every i, it in (old record) {
      tracks[it.tap].stops
        == if i < at { arranged[it.tap].stops + [it] } else { arranged[it.tap].stops }
    }

    tracks[stop.tap].push(stop)
  }
}

fn has_changes(tracks: [Track], record: [Stop]) -> Bool {
  record.any(stop => stop.sighting.beer_id != tracks[stop.tap].beer_id())
}

// Each track whose beer has moved changes places with the one that it has pushed along. That leaves
// the last of a chain on the chain's first tap.
fn carry(edit tracks: List<Track>, record: [Stop]) {
  proved require is_record(record, tracks.size)
  claim is_rearranged(old tracks, tracks, record)
  claim every stop in record {
    if finds_same_beers(old tracks, record) {
      last_beer_id(tracks[stop.tap].stops) == stop.sighting.beer_id
    }
  }

  taps = record.map(stop => Checked {
    before: tracks[stop.tap].beer_id().map(id => Text(id)),
    after: stop.sighting.beer_id,
    wins_pitch: stop.sighting.pitch_id is not none,
  })

  prove if finds_same_beers(tracks, record) { moves.are_same_beers(taps) }
  var bound_for = moves.destinations(taps)
  for at in 0..record.size {
    invariant is_rearranged(old tracks, tracks, record) and bound_for.size == record.size
    invariant every done in 0..at { bound_for[done] is none }
    invariant if moves.are_same_beers(taps) { is_under_way(tracks, record, bound_for) }

    while bound_for[at] is some(to) {
      invariant is_rearranged(old tracks, tracks, record) and bound_for.size == record.size
      invariant every done in 0..at { bound_for[done] is none }
      invariant if moves.are_same_beers(taps) { is_under_way(tracks, record, bound_for) }

      exchange(edit tracks, record[at].tap, record[to].tap)
      bound_for.swap(at, to)
      bound_for[to] = none
    }
  }
}

fn exchange(edit tracks: List<Track>, one: Size, other: Size) {
  claim every stop: Stop { copies(tracks, stop) == copies(old tracks, stop) }

  tracks.swap(one, other)
}

// A win that's waiting on `tap`. `at` is its position in the track.
data Win { tap: Size, at: Size, record_id: Text, replaced_id: Text? }

// If the beer that a waiting win replaced turns up on a tap of ours, the two tracks change places.
// So the win's sees that beer again and never counts, and the other sees ours and isn't lost.
fn expose_swaps(edit tracks: List<Track>, record: [Stop]) {
  claim is_rearranged(old tracks, tracks, record)

  var wins = List<Win>()
  for stop in reverse record {
    invariant every win in wins { record.any(it => it.tap == win.tap) }

    track = tracks[stop.tap]
    if stop.look.pouring is :ours and track.standing is :waiting(at, from) {
      replaced_id = track.stops[from].sighting.beer_id
      wins.push(Win { tap: stop.tap, at, record_id: track.stops[at].record_id, replaced_id })
    }
  }

  // The last is the newest, and if one visit found several, it's on the tap that was added first.
  wins.sort_by(win => win.record_id[..])
  for stop in record {
    invariant is_rearranged(old tracks, tracks, record)
    invariant every win in wins { record.any(it => it.tap == win.tap) }

    if stop.look.pouring is not :rivals or tracks[stop.tap].standing is not :ours(_) { continue }
    fit = wins.find_last_where(win => win.replaced_id == stop.sighting.beer_id) else continue
    win = wins.remove(fit)
    (won, held) = (copy tracks[win.tap].latest(), copy tracks[stop.tap].latest())
    exchange(edit tracks, win.tap, stop.tap)
    tracks[win.tap].cross(won)
    tracks[stop.tap].cross(held)
    tracks[stop.tap].exposed[win.at] = tracks[stop.tap].stops.size
  }
}

fn Track.cross(edit self, take other: Stop) { @crossings[@stops.size] = other }

// ## What the claims mean

pub spec fn is_in_order(stops: [Stop]) -> Bool {
  every at in 0..stops.size {
    every later in at + 1..stops.size { stops[at].record_id < stops[later].record_id }
  }
}

pub spec fn are_histories(histories: [List<Stop>]) -> Bool {
  every tap, stops in histories { is_in_order(stops) and stops.all(stop => stop.tap == tap) }
}

// Its stops have one id, and are in the order of their taps.
spec fn is_record(stops: [Stop], tap_count: Int) -> Bool {
  stops.size > 0 and every at in 0..stops.size {
    stops[at].record_id == stops[0].record_id
      and stops[at].tap < tap_count
      and every later in at + 1..stops.size { stops[at].tap < stops[later].tap }
  }
}

pub spec fn copies(tracks: [Track], stop: Stop) -> Int {
  tracks.sum(track => track.stops.count_of(stop))
}

spec fn last_beer_id(stops: [Stop]) -> Text? { stops.last()?.sighting.beer_id }

spec fn finds_same_beers(tracks: [Track], record: [Stop]) -> Bool {
  every beer: Text {
    record.count(stop => last_beer_id(tracks[stop.tap].stops) == beer)
      == record.count(stop => stop.sighting.beer_id == beer)
  }
}

spec fn Track.is_before(self, id: Text) -> Bool {
  every stop in @stops { stop.record_id < id }
}

spec fn are_before(tracks: [Track], id: Text) -> Bool {
  every track in tracks { track.is_before(id) }
}

// Its last stop is the newest that these records have for the tap.
spec fn ends_at(track: Track, tap: Int, records: [List<Stop>]) -> Bool {
  is_on_tap = if track.stops.last() is some(last) { last.tap == tap }
  is_on_tap and every record in records {
    every stop in record {
      if stop.tap == tap {
        track.stops.last() is some(last) and stop.record_id <= last.record_id
      }
    }
  }
}

spec fn leaves_the_rest(before: [Track], after: [Track], record: [Stop]) -> Bool {
  every tap in 0..after.size {
    after[tap].stops == before[tap].stops or record.any(stop => stop.tap == tap)
  }
}

// The tracks have only changed places, among the record's taps.
spec fn is_rearranged(before: [Track], after: [Track], record: [Stop]) -> Bool {
  keeps_stops = every stop: Stop { copies(after, stop) == copies(before, stop) }
  keeps_ids = every id: Text {
    if are_before(before, id) { are_before(after, id) }
  }

  after.size == before.size and keeps_stops and keeps_ids and leaves_the_rest(before, after, record)
}

// Each track has its stop's beer, or is empty, or is bound for a stop that has its own. Each stop
// that still lacks its beer has just one bound for it.
spec fn is_under_way(tracks: [Track], record: [Stop], bound_for: [Size?]) -> Bool {
  every at, stop in record {
    beer_id = last_beer_id(tracks[stop.tap].stops)
    is_settled = bound_for[at] is none and beer_id == stop.sighting.beer_id
    is_going = if bound_for[at] is some(to) {
      to < record.size and beer_id is not none and record[to].sighting.beer_id == beer_id
    } else {
      is_settled or beer_id is none
    }

    is_going
      and bound_for.count_of(some(at)) == Int(not is_settled and stop.sighting.beer_id is not none)
  }
}
