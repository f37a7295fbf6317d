// All that has been recorded at one pub, newest first.
import json { Json }
import time { Date }
import server/backend { Now, User }
import ./access
import ./account
import ./beers
import ./corrections
import ./handovers
import ./pitches
import ./rows { Ending, Outcome, Pitch, Sighting, Visit }
import ./state { State }
import ./story { EventKind }
import ./taps
import ./tracks { Stop, Track }

pub type EntryKind =
  | tap_added(tap: Int, beer: Text?)
  | pitched(tap: Int, beer: Text)
  | handed_over(tap: Int, beer: Text, from: Text, to: Text)
  | decided(tap: Int, beer: Text, outcome: Outcome, pitch_id: Text)
  | visited

// What a record showed about one tap. A beer is none if the tap was empty.
pub data TapNews {
  tap: Int,
  before: Text?,
  after: Text?,
  events: List<EventKind> = [],
  move: Move? = none,
  exposure: Exposure? = none,  // The win has this, and so does the tap that we'd have lost.
}

// These are the names that they've always been sent under, which a page that's open still expects.
pub TapNews is Json {
  events as "moves"
  move as "shift"
}

// Either its beer came from another tap, or it began a chain of moves that ended at one.
pub type Move = moved_from(tap: Int) | ended_at(tap: Int, came_off: Text?)

// Why a win turned out not to be one. `ours` is what we had where the rival's beer was found.
pub data Exposure {
  won_beer: Text,
  won_tap: Int,
  won_on: Date,
  rival_beer: Text,
  found_tap: Int,
  found_on: Date,
  ours: Text?,
  kind: EventKind,
}

// `day` is none if an older book doesn't say.
pub data TakenBack { who: Text, day: Date? }

pub data Entry {
  key id: Text,
  day: Date,
  who: Text,
  what: EntryKind,
  news: List<TapNews> = [],
  note: Text = "",
  may_take_back: Bool = false,
  taken_back: TakenBack? = none,
}

pub data Diary { entries: List<Entry>, has_more: Bool }

export query at_pub(user: User, db: State, now: Now, pub_id: Text, limit: Size) -> Diary {
  _ = access.venue(db, user, pub_id)
  var entries = List<Entry>(), news = Map<Text, List<TapNews>>()
  for tap_id in taps.ids_at(db, pub_id) {
    number = access.tap(db, user, tap_id).number
    entries.push(tap_entry(db, tap_id, number))
    for (id, pitch) in db.pitches.all_with_key(it => it.tap, tap_id).to_list() {
      entries.append(pitch_entries(db, user, id, pitch, number))
      entries.append(handover_entries(db, id, pitch, number))
    }
  }

  for track in story.tracks_at(db, pub_id) { add_news(db, track, edit news) }

  today = db.settings.today(now)
  for (id, visit) in db.visits.all_with_key(it => it.venue, pub_id).to_list() {
    entries.push(visit_entry(db, user, id, visit, today))
  }

  // Ids sort by when they were recorded.
  entries.sort_by(entry => entry.id[..])
  entries.reverse()
  has_more = entries.size > limit
  entries.truncate(min(limit, entries.size))
  for edit entry in entries {
    entry.news = (news.get(entry.id) else struck_news(db, entry.id)).sorted_by(it => it.tap)
  }

  Diary { entries, has_more }
}

fn beer_name(db: State, beer_id: Text?) -> Text? { beer_id.map(id => beers.shown(db, id).name) }

// Lists a tap under each record that changed its beer or settled its win.
fn add_news(db: State, track: Track, edit news: Map<Text, List<TapNews>>) {
  all_events = story.events_of(track)
  var exposures = Map<Size, Exposure>()
  for win, shown_at in track.exposed {
    exposures[win] = exposure(db, track, win, shown_at)
    exposures[shown_at] = exposure(db, track, win, shown_at)
  }

  for at in 1..track.stops.size {
    (stop, before) = (track.stops[at], track.before(at))
    events = all_events.filter(event => event.record_id == stop.record_id).map(event => event.kind)
    if events.is_empty() and stop.tap == before.tap and stop.has_beer_of(before) { continue }
    item = TapNews {
      tap: number_of(db, stop),
      before: beer_name(db, previous_on_tap(db, stop).beer_id),
      after: beer_name(db, stop.sighting.beer_id),
      events,
      move: move_between(db, stop, before),
      exposure: exposures.get(at),
    }

    news.get_or_insert(stop.record_id, []).push(item)
  }
}

// What a visit had found, if it has been taken back.
fn struck_news(db: State, id: Str) -> List<TapNews> {
  db.struck_changes.all().under(id).to_list().map((((_, tap_id), change)) => TapNews {
    tap: db.taps.get(tap_id)?.number else change.number,
    before: beer_name(db, change.before_id),
    after: beer_name(db, change.after_id),
  })
}

fn number_of(db: State, stop: Stop) -> Int { taps.whereabouts(db, stop.tap_id).tap }

fn previous_on_tap(db: State, stop: Stop) -> Sighting {
  earlier = db.sightings.all().under(stop.tap_id).before((stop.tap_id, stop.record_id))
  copy earlier.reversed().limit(1).values()[0]
}

fn move_between(db: State, stop: Stop, before: Stop) -> Move? {
  if stop.tap == before.tap { return none }
  if stop.sighting.beer_id is not none and stop.has_beer_of(before) {
    return :moved_from(number_of(db, before))
  }

  :ended_at(number_of(db, before), beer_name(db, before.sighting.beer_id))
}

fn exposure(db: State, track: Track, win: Size, shown_at: Size) -> Exposure {
  (won, found, held) = (track.stops[win], track.stops[shown_at], track.before(shown_at))
  Exposure {
    won_beer: beer_name(db, won.sighting.beer_id) else panic("a win puts our beer on"),
    won_tap: number_of(db, won),
    won_on: won.sighting.day,
    rival_beer: beer_name(db, found.sighting.beer_id) else panic("a rival's beer was found"),
    found_tap: number_of(db, found),
    found_on: found.sighting.day,
    ours: beer_name(db, held.sighting.beer_id),
    kind: story.gainless_kind(won, held),
  }
}

fn tap_entry(db: State, tap_id: Str, number: Int) -> Entry {
  first = taps.first_sighting(db, tap_id)
  Entry {
    id: tap_id,
    day: first.day,
    who: account.name_of(db, first.recorded_by),
    what: :tap_added(number, beer_name(db, first.beer_id)),
  }
}

fn pitch_entries(db: State, user: User, id: Str, pitch: Pitch, number: Int) -> List<Entry> {
  beer = beers.shown(db, pitch.beer_id).name
  opening = Entry {
    id,
    day: pitch.opened,
    who: account.name_of(db, handovers.maker_id(db, id, pitch)),
    what: :pitched(number, beer),
  }

  var entries: List<Entry> = [opening]
  for struck in db.struck_results.all().under(id).values() {
    taken_back = TakenBack {
      who: account.name_of(db, struck.taken_back_by),
      day: struck.taken_back_on,
    }

    entries.push(Entry { ..result_entry(db, id, struck.ending, number, beer), taken_back })
  }

  // If a visit won the pitch, its own entry tells of that.
  if pitch.ending is some(ending) and not pitches.was_won_by_visit(db, pitch) {
    may_take_back = corrections.may_take_back_result(db, user, pitch, ending)
    entries.push(Entry { ..result_entry(db, id, ending, number, beer), may_take_back })
  }

  entries
}

fn result_entry(db: State, pitch_id: Str, ending: Ending, number: Int, beer: Str) -> Entry {
  Entry {
    id: ending.record_id,
    day: ending.day,
    who: account.name_of(db, ending.recorded_by),
    what: :decided(number, beer, ending.outcome, pitch_id),
    note: ending.remark,
  }
}

fn handover_entries(db: State, pitch_id: Str, pitch: Pitch, number: Int) -> List<Entry> {
  db.handovers.all().under(pitch_id).to_list().map((((_, id), handover)) => Entry {
    id,
    day: handover.day,
    who: account.name_of(db, handover.recorded_by),
    what: :handed_over(
      number,
      beers.shown(db, pitch.beer_id).name,
      account.name_of(db, handover.from_id),
      account.name_of(db, handover.to_id),
    ),
  })
}

fn visit_entry(db: State, user: User, id: Str, visit: Visit, today: Date) -> Entry {
  Entry {
    id,
    day: visit.day,
    who: account.name_of(db, visit.rep_id),
    what: :visited,
    note: visit.note,
    may_take_back: corrections.may_take_back_visit(db, user, id, visit, today),
    taken_back: visit.taken_back_by.map(user_id => TakenBack {
      who: account.name_of(db, user_id),
      day: visit.taken_back_on,
    }),
  }
}
