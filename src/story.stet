// Turns a pub's sightings into the events that a rep would talk of. No figure is saved. Each is
// worked out from these, so taking back a visit or correcting a beer can't leave one wrong.
import time { Date }
import ./counting { Look, Pouring, Verdict }
import ./rows { Sighting }
import ./safeguards
import ./state { State }
import ./taps
import ./tracks { Stop, Track }

pub type EventKind =
  | won      // Our beer went on a rival's tap.
  | counted  // A visit confirmed a win.
  | lapsed   // A win came off before it had counted.
  | lost     // A rival took a tap of ours.
  | swapped  // One of our beers replaced another.
  | filled   // Our beer went on an empty tap that wasn't a rival's.
  | moved    // What looked like a win was only our beer's move from another tap.

pub data Event {
  kind: EventKind,
  fate: EventKind,  // A win has the kind of the last event that settled it. Any other has its own.
  tap_id: Text,
  record_id: Text,  // With `tap_id`, this is the sighting that showed it.
  day: Date,
  recorded_on: Date,
  our_beer_id: Text,
  other_beer_id: Text?,   // what ours replaced, or what has replaced it
  pitch_id: Text?,        // the pitch that made it, or that made the win that it settles
  had_gap: Bool = false,  // Nothing came off for this win, whose rival's beer had already gone.
}

// The pitch that was won by this very event, if there was one.
pub fn Event.won_pitch_id(self) -> Text? {
  if @kind is :won | :swapped | :filled | :moved { @pitch_id } else { none }
}

// What winning a pitch would do.
pub type Stakes = gain | swap | fill

// One tap's sightings, oldest first, with how each looks to `counting.judge`.
fn history(db: State, tap: Size, tap_id: Str) -> List<Stop> {
  claim every stop in result {
    stop.tap == tap and stop.tap_id == tap_id and is_saved_in(db, stop)
  }

  claim every key: (Text, Text) {
    if db.sightings.row(key) is not none { times_in(result, key) == Int(key.0 == tap_id) }
  }

  claim ends_with_newest(db, result, tap_id)
  claim tracks.is_in_order(result)

  var stops = List<Stop>()
  for saved in db.sightings.all().under(tap_id) {
    invariant every stop in stops {
      stop.tap == tap and stop.tap_id == tap_id and is_saved_in(db, stop)
    }

    invariant every id: Text {
      if db.sightings.row((tap_id, id)) is not none {
        _rest.rows_left().get((tap_id, id)) is not none
          or any stop in stops { stop.record_id == id }
      }
    }

    invariant tracks.is_in_order(stops)
    invariant every id: Text {
      if stops.last() is some(last) and _rest.rows_left().get((tap_id, id)) is not none {
        last.record_id < id
      }
    }

    sighting = saved.value()

    // Most sightings show the same beer as the last, which saves looking it up.
    poured_now = if stops.last() is some(last) and last.sighting.beer_id == sighting.beer_id {
      last.look.pouring
    } else {
      pouring(db, sighting.beer_id)
    }

    look = look_at(sighting, poured_now)
    stops.push(Stop { tap, tap_id, record_id: saved.key().1, sighting, look })
  }

  stops
}

fn look_at(sighting: Sighting, poured_now: Pouring) -> Look {
  Look {
    pouring: poured_now,
    day: sighting.day,
    recorded_on: sighting.recorded_on,
    waiting_days: sighting.waiting_days.map(days => Int(days)),
  }
}

// In the order in which they were added.
fn tap_ids_at(db: State, pub_id: Str) -> List<Text> {
  db.taps.all_with_key(it => it.venue, pub_id).keys()
}

fn histories_at(db: State, pub_id: Str) -> List<List<Stop>> {
  claim tracks.are_histories(result) and result.size == tap_ids_at(db, pub_id).size
  claim every stops in result { stops.all(stop => is_saved_at(db, pub_id, stop)) }
  claim every key: (Text, Text) {
    if is_key_at(db, pub_id, key) { result.sum(stops => times_in(stops, key)) == 1 }
  }

  claim every tap, tap_id in tap_ids_at(db, pub_id) { ends_with_newest(db, result[tap], tap_id) }

  var histories = List<List<Stop>>()
  tap_ids = tap_ids_at(db, pub_id)
  for tap, tap_id in tap_ids {
    invariant histories.size == tap and tracks.are_histories(histories)
    invariant every stops in histories { stops.all(stop => is_saved_at(db, pub_id, stop)) }
    invariant every done in 0..tap { ends_with_newest(db, histories[done], tap_ids[done]) }
    invariant every key: (Text, Text) {
      if db.sightings.row(key) is not none {
        histories.sum(stops => times_in(stops, key)) == tap_ids[..tap].count_of(key.0)
      }
    }

    histories.push(history(db, tap, tap_id))
  }

  histories
}

// The track that each of a pub's taps has now.
pub fn tracks_at(db: State, pub_id: Str) -> List<Track> {
  // Between them they have each sighting that's saved for the pub, once, and nothing else.
  claim every track in result { track.stops.all(stop => is_saved_at(db, pub_id, stop)) }
  claim every key: (Text, Text) {
    if is_key_at(db, pub_id, key) { result.sum(track => times_in(track.stops, key)) == 1 }
  }

  // There's one for each tap, which ends with what's on it now.
  claim result.size == tap_ids_at(db, pub_id).size
  claim every tap, tap_id in tap_ids_at(db, pub_id) {
    ends_with_newest(db, result[tap].stops, tap_id)
  }

  histories = histories_at(db, pub_id)
  spec read_in = histories
  followed = tracks.follow(histories)
  prove every key: (Text, Text) {
    followed.sum(track => times_in(track.stops, key)) == read_in.sum(stops => times_in(stops, key))
  } by {
    same_stops_same_keys(followed, read_in, key)
  }

  followed
}

pub fn pouring(db: State, beer_id: Text?) -> Pouring {
  id = beer_id else return :nothing
  if db.is_ours(id) { :ours } else { :rivals }
}

// Oldest first.
pub fn events_of(track: Track) -> List<Event> {
  // The events that score are just the verdicts that do, each on its day and to its pitch.
  claim scores(result) == scores_of(track)
  claim every db: State {
    if track.stops.all(stop => is_saved_in(db, stop)) {
      result.all(event => names_a_rival(db, event))
    }
  }

  claim every event in result { has_pitch_from(track, event) }

  // So a track is worth one at most, and nothing unless a rival has had it.
  claim -1 <= net(result) <= Int(track.looks.any(look => look.pouring == :rivals))
  claim net(result) <= Int(is_held(track))

  // A sighting that won a pitch makes just one event, which is how its pitch gets an upshot.
  claim won_pitch_ids(result) == pitches_won_on(track)

  verdicts = counting.judge(track.looks)
  var events = List<Event>()
  for at in 0..verdicts.size {
    invariant scores(events) == range_list(0, at).flat_map(done => score_at(track, verdicts, done))
    invariant won_pitch_ids(events) == range_list(0, at).flat_map(done => pitch_won_at(track, done))
    invariant every db: State {
      if track.stops.all(stop => is_saved_in(db, stop)) {
        events.all(event => names_a_rival(db, event))
      }
    }

    invariant every event in events { has_pitch_from(track, event) }
    invariant net(events) == counting.net(verdicts[..at])

    events.append(events_at(track, verdicts, at))
  }

  add_fates(edit events)
  events
}

// A visit can confirm a win and find a swap, so one sighting makes up to two events.
fn events_at(track: Track, verdicts: [Verdict], at: Size) -> List<Event> {
  proved require at < verdicts.size and verdicts.size == track.looks.size
  proved require every each_at in 0..verdicts.size {
    counting.is_borne_out(track.looks, verdicts, each_at)
  }

  claim scores(result) == score_at(track, verdicts, at)
  claim net(result) == verdicts[at].points()
  claim won_pitch_ids(result) == pitch_won_at(track, at)
  claim every event in result { has_pitch_from(track, event) }
  claim every db: State {
    if track.stops.all(stop => is_saved_in(db, stop)) {
      result.all(event => names_a_rival(db, event))
    }
  }

  var events = List<Event>()
  if judged_event(track, verdicts, at) is some(event) { events.push(event) }
  if at > 0 and verdicts[at] is not :won(_) and gainless_event(track, at) is some(event) {
    events.push(event)
  }

  events
}

fn add_fates(edit events: List<Event>) {
  claim scores(events) == scores(old events) and net(events) == net(old events)
  claim won_pitch_ids(events) == won_pitch_ids(old events)
  claim differ_only_in_fate(events, old events)

  var last_win: Size? = none
  for at in 0..events.size {
    invariant differ_only_in_fate(events, old events)

    match events[at].kind {
      :won => last_win = at
      :counted | :lapsed | :lost => if last_win is some(win) { events[win].fate = events[at].kind }
      :swapped | :filled | :moved => {}
    }
  }

  proof fates_score_nothing(events, old events)
}

fn judged_event(track: Track, verdicts: [Verdict], at: Size) -> Event? {
  stops = track.stops
  match verdicts[at] {
    :no_change => none
    :won(from) => if track.exposed.get(at) is some(shown_at) {
      gainless(stops[at], track.before(shown_at))
    } else {
      win = Event(:won, stops[at], stops[at], stops[from], stops[at].sighting.pitch_id)
      Event { ..win, had_gap: from < at - 1 }
    }
    :counted(win) => {
      :won(from) = verdicts[win] else panic("only a win is counted")
      Event(:counted, stops[at], stops[win], stops[from], stops[win].sighting.pitch_id)
    }
    :lapsed(win) if track.exposed.has(win) => none
    :lapsed(win) =>
      Event(:lapsed, stops[at], stops[at - 1], stops[at], stops[win].sighting.pitch_id)
    :lost(win) => {
      last_ours =
        track.looks[..at].find_last_where(look => look.pouring is :ours) else panic("it was ours")
      pitch_id = if win is some(won_at) { stops[won_at].sighting.pitch_id } else { none }
      Event(:lost, stops[at], stops[last_ours], stops[at], pitch_id)
    }
  }
}

// For one of our beers going on a tap that no rival has lost by it.
fn gainless_event(track: Track, at: Size) -> Event? {
  (stop, before) = (track.stops[at], track.before(at))
  if stop.look.pouring is not :ours { return none }
  if stop.has_beer_of(before) and stop.sighting.pitch_id is none { return none }
  gainless(stop, before)
}

fn gainless(stop: Stop, before: Stop) -> Event {
  Event(gainless_kind(stop, before), stop, stop, before, stop.sighting.pitch_id)
}

pub fn gainless_kind(stop: Stop, before: Stop) -> EventKind {
  if stop.has_beer_of(before) { return :moved }
  if before.look.pouring is :ours { :swapped } else { :filled }
}

// `shown_by` is the stop that showed the event, and the other two have its beers.
fn Event.new(kind: EventKind, shown_by: Stop, ours: Stop, other: Stop, pitch_id: Text?) -> Event {
  Event {
    kind,
    fate: kind,
    tap_id: shown_by.tap_id,
    record_id: shown_by.record_id,
    day: shown_by.sighting.day,
    recorded_on: shown_by.sighting.recorded_on,
    our_beer_id: ours.sighting.beer_id else panic("one of ours was on"),
    other_beer_id: other.sighting.beer_id,
    pitch_id,
  }
}

// The newest event that's about a win or a loss. If it's :won, that win is still waiting.
pub fn latest_win_or_loss(events: [Event]) -> Event? {
  events
    .last_where(event => event.kind is not (:swapped | :filled | :moved))
    .map(event => copy event)
}

// This asks how a win would be judged, so that the warning on a pitch can't disagree with its
// result.
pub fn stakes(looks: [Look]) -> Stakes {
  latest = looks.last() else panic("a tap is added with its first sighting")
  if_won =
    counting.judge(looks + [Look { pouring: :ours, day: latest.day, recorded_on: latest.day }])
  if if_won[looks.size] is :won(_) {
    :gain
  } else if latest.pouring is :ours {
    :swap
  } else {
    :fill
  }
}

// By tap id. Only an empty tap's stakes depend on its past, so only then is its whole pub read.
pub fn stakes_for(db: State, tap_ids: [Text]) -> Map<Text, Stakes> {
  var by_tap = Map<Text, Stakes>()
  for tap_id in tap_ids {
    (_, latest) = taps.latest(db, tap_id)
    if latest.beer_id is not none {
      by_tap[tap_id] = stakes([look_at(latest, pouring(db, latest.beer_id))])
    } else if not by_tap.has(tap_id) {
      for track in tracks_at(db, taps.whereabouts(db, tap_id).pub_id) {
        by_tap[track.tap_id()] = stakes(track.looks)
      }
    }
  }

  by_tap
}

// The first day on which a visit would count this win.
pub fn due_date(db: State, win: Event) -> Date {
  win.recorded_on.plus_days(db.settings.waiting_days) else panic("that's within a year of today")
}

// Each track's events are together, oldest first.
pub fn events_at_pub(db: State, pub_id: Str) -> List<Event> {
  // This repeats the code, to tie the scoreboard's claims to those on `events_of`.
  claim result == tracks_at(db, pub_id).flat_map(track => events_of(track))
  claim every event in result { names_a_rival(db, event) }
  claim every event in result { has_no_open_pitch(db, event) }

  // The book never shows more taps gained at a pub than we hold there.
  claim net(result) <= tracks_at(db, pub_id).count(track => is_held(track))

  tracks_at(db, pub_id).flat_map(track => events_of(track))
}

pub fn all_events(db: State) -> List<Event> {
  claim result == db.pubs.all().keys().flat_map(id => events_at_pub(db, id))
  claim every event in result { names_a_rival(db, event) }
  claim every event in result { has_no_open_pitch(db, event) }

  db.pubs.all().keys().flat_map(id => events_at_pub(db, id))
}

// The rep whose pitch an event goes back to, if it does.
pub fn rep_id(db: State, event: Event) -> Text? { db.pitches.get(try event.pitch_id)?.rep_id }

// ## What the claims mean

// A point that has been gained or lost, and the pitch that it goes back to.
pub data Score { points: Int, day: Date, pitch_id: Text? }

pub spec fn scores(events: [Event]) -> [Score] { events.flat_map(event => score(event)) }

spec fn score(event: Event) -> [Score] {
  match event.kind {
    :counted => [Score { points: 1, day: event.day, pitch_id: event.pitch_id }]
    :lost => [Score { points: -1, day: event.day, pitch_id: event.pitch_id }]
    else => []
  }
}

pub spec fn net(events: [Event]) -> Int {
  events.sum(event => Int(event.kind is :counted) - Int(event.kind is :lost))
}

// It's pouring our beer, or is empty and had ours last.
spec fn is_held(track: Track) -> Bool { counting.last_beer(track.looks) == :ours }

// What the verdicts on a track are worth.
spec fn scores_of(track: Track) -> [Score] {
  verdicts = counting.judge(track.looks)
  range_list(0, verdicts.size).flat_map(at => score_at(track, verdicts, at))
}

spec fn score_at(track: Track, verdicts: [Verdict], at: Int) -> [Score] {
  day = track.stops[at].sighting.day
  match verdicts[at] {
    :counted(win) => [Score { points: 1, day, pitch_id: track.stops[win].sighting.pitch_id }]
    :lost(some(win)) => [Score { points: -1, day, pitch_id: track.stops[win].sighting.pitch_id }]
    :lost(none) => [Score { points: -1, day, pitch_id: none }]
    else => []
  }
}

spec fn won_pitch_ids(events: [Event]) -> [Text] {
  events.flat_map(event => if event.won_pitch_id() is some(id) { [id] } else { [] })
}

spec fn pitches_won_on(track: Track) -> [Text] {
  range_list(0, track.stops.size).flat_map(at => pitch_won_at(track, at))
}

// The store's rules say that a sighting only names a pitch if it changes the tap to one of our
// beers.
spec fn pitch_won_at(track: Track, at: Int) -> [Text] {
  stop = track.stops[at]
  if at > 0 and stop.look.pouring == :ours and stop.sighting.pitch_id is some(id) {
    [id]
  } else {
    []
  }
}

// An event that scores is between one of our beers and one that isn't.
pub spec fn names_a_rival(db: State, event: Event) -> Bool {
  if event.kind is :counted | :lost {
    poured(db, event.our_beer_id) == :ours and poured(db, event.other_beer_id) == :rivals
  }
}

spec fn has_pitch_from(track: Track, event: Event) -> Bool {
  event.pitch_id is none or any stop in track.stops { stop.sighting.pitch_id == event.pitch_id }
}

// So it makes no difference to a figure who has an open pitch.
spec fn has_no_open_pitch(db: State, event: Event) -> Bool {
  if safeguards.all_wins_are_seen(db) and event.pitch_id is some(id) {
    db.pitches.row(id)?.ending is not none
  }
}

// Its sighting is saved, and its look says the same as that does.
spec fn is_saved_in(db: State, stop: Stop) -> Bool {
  db.sightings.row((stop.tap_id, stop.record_id)) == stop.sighting
    and is_look_at(db, stop.look, stop.sighting)
}

spec fn is_saved_at(db: State, pub_id: Text, stop: Stop) -> Bool {
  is_saved_in(db, stop) and db.taps.row(stop.tap_id)?.pub_id == pub_id
}

spec fn is_key_at(db: State, pub_id: Text, key: (Text, Text)) -> Bool {
  db.sightings.row(key) is not none and db.taps.row(key.0)?.pub_id == pub_id
}

spec fn times_in(stops: [Stop], key: (Text, Text)) -> Int {
  stops.count(stop => stop.tap_id == key.0 and stop.record_id == key.1)
}

spec fn ends_with_newest(db: State, stops: [Stop], tap_id: Text) -> Bool {
  if stops.last() is some(last) {
    last.tap_id == tap_id and state.is_newest(db.sightings, tap_id, last.record_id)
  }
}

spec fn is_look_at(db: State, look: Look, sighting: Sighting) -> Bool {
  look.pouring == poured(db, sighting.beer_id)
    and look.day == sighting.day
    and look.recorded_on == sighting.recorded_on
    and look.waiting_days == sighting.waiting_days
}

spec fn poured(db: State, beer_id: Text?) -> Pouring {
  id = beer_id else return :nothing
  if db.beers.row(id) is some(beer) and beer.brewer is :us { :ours } else { :rivals }
}

spec fn differ_only_in_fate(these: [Event], those: [Event]) -> Bool {
  these.size == those.size
    and every at in 0..these.size { these[at] == Event { ..those[at], fate: these[at].fate } }
}

proof fn fates_score_nothing(these: [Event], those: [Event]) {
  require differ_only_in_fate(these, those)
  claim scores(these) == scores(those) and net(these) == net(those)
  claim won_pitch_ids(these) == won_pitch_ids(those)

  if these.size > 0 {
    fates_score_nothing(these[..these.size - 1], those[..those.size - 1])
  }
}

proof fn same_stops_same_keys(followed: [Track], histories: [List<Stop>], key: (Text, Text)) {
  require every stop: Stop {
    tracks.copies(followed, stop) == histories.sum(stops => stops.count_of(stop))
  }

  claim followed.sum(track => times_in(track.stops, key))
    == histories.sum(stops => times_in(stops, key))

  lists = followed.map(track => track.stops)
  (these, those) = (lists.flat_map(stops => stops), histories.flat_map(stops => stops))
  counts_join(lists, key)
  counts_join(histories, key)
  prove every stop: Stop {
    lists.sum(stops => stops.count_of(stop)) == tracks.copies(followed, stop)
  }

  prove is_permutation(these, those)
  prove times_in(these, key) == times_in(those, key)
}

proof fn counts_join(lists: [List<Stop>], key: (Text, Text)) {
  claim every stop: Stop {
    lists.flat_map(stops => stops).count_of(stop) == lists.sum(stops => stops.count_of(stop))
  }

  claim times_in(lists.flat_map(stops => stops), key) == lists.sum(stops => times_in(stops, key))

  if lists.size > 0 { counts_join(lists[..lists.size - 1], key) }
}
