// All that has been recorded at one pub, newest first.
import time { Date }
import server/backend { User }
import ./access
import ./account
import ./beers
import ./corrections
import ./rows { Outcome, Pitch, Sighting, Visit }
import ./state { State }
import ./story { Move, MoveKind }
import ./taps

pub type Happening =
  | tap_added(tap: Int, beer: Text?)
  | pitched(tap: Int, beer: Text)
  | decided(tap: Int, beer: Text, outcome: Outcome, pitch_id: Text)
  | visited(taken_back_by: Text?)

// What a record showed about one tap. A beer is none if the tap was empty.
pub data TapNews { key tap: Int, before: Text?, after: Text?, moves: List<MoveKind> }

pub data Entry {
  key id: Text,
  day: Date,
  who: Text,
  what: Happening,
  news: List<TapNews> = [],
  note: Text = "",
  may_take_back: Bool = false,
}

pub data Diary { entries: List<Entry>, has_more: Bool }

export query at_pub(user: User, db: State, pub_id: Text, limit: Size) -> Diary {
  _ = access.venue(db, user, pub_id)
  var entries = List<Entry>(), news = Map<Text, List<TapNews>>()
  var moves = Map<(Text, Text), List<MoveKind>>()
  for move in story.moves_at_pub(db, pub_id) {
    moves.get_or_insert((move.tap_id, move.record_id), []).push(move.kind)
  }

  for tap_id in taps.ids_at(db, pub_id) {
    number = access.tap(db, user, tap_id).number
    entries.push(tap_entry(db, tap_id, number))
    for (id, pitch) in db.pitches.all_with_key(it => it.tap, tap_id).to_list() {
      entries.append(pitch_entries(db, user, id, pitch, number))
    }

    add_news(db, tap_id, number, moves, edit news)
  }

  for (id, visit) in db.visits.all_with_key(it => it.venue, pub_id).to_list() {
    entries.push(visit_entry(db, user, id, visit))
  }

  // Ids sort by when they were recorded.
  entries.sort_by(entry => entry.id[..])
  entries.reverse()
  has_more = entries.size > limit
  entries.truncate(min(limit, entries.size))
  for edit entry in entries { entry.news = news.get(entry.id) else [] }
  Diary { entries, has_more }
}

fn beer_name(db: State, sighting: Sighting) -> Text? {
  sighting.beer_id.map(id => beers.shown(db, id).name)
}

// Lists a tap under each record that changed its beer or settled its win.
fn add_news(
  db: State,
  tap_id: Str,
  number: Int,
  all_moves: Map<(Text, Text), List<MoveKind>>,
  edit news: Map<Text, List<TapNews>>,
) {
  history = db.sightings.all().under(tap_id).to_list()
  for at in 1..history.size {
    ((key, after), (_, before)) = (history[at], history[at - 1])
    moves = all_moves.get(key) else []
    if moves.is_empty() and after.beer_id == before.beer_id { continue }
    item = TapNews {
      tap: number,
      before: beer_name(db, before),
      after: beer_name(db, after),
      moves,
    }

    news.get_or_insert(key.1, []).push(item)
  }
}

fn tap_entry(db: State, tap_id: Str, number: Int) -> Entry {
  first = taps.first_sighting(db, tap_id)
  Entry {
    id: tap_id,
    day: first.day,
    who: account.name_of(db, first.recorded_by),
    what: :tap_added(number, beer_name(db, first)),
  }
}

fn pitch_entries(db: State, user: User, id: Str, pitch: Pitch, number: Int) -> List<Entry> {
  beer = beers.shown(db, pitch.beer_id).name
  opening = Entry {
    id,
    day: pitch.opened,
    who: account.name_of(db, pitch.rep_id),
    what: :pitched(number, beer),
  }

  ending = pitch.ending else return [opening]

  // The visit's own entry tells of the win.
  if db.visits.has(ending.record_id) { return [opening] }

  closing = Entry {
    id: ending.record_id,
    day: ending.day,
    who: account.name_of(db, ending.recorded_by),
    what: :decided(number, beer, ending.outcome, id),
    note: ending.remark,
    may_take_back: access.may_take_back(user, ending.recorded_by)
      and corrections.result_obstacle(db, pitch, ending.record_id) is none,
  }

  [opening, closing]
}

fn visit_entry(db: State, user: User, id: Str, visit: Visit) -> Entry {
  Entry {
    id,
    day: visit.day,
    who: account.name_of(db, visit.rep_id),
    what: :visited(visit.taken_back_by.map(user_id => Text(account.name_of(db, user_id)))),
    note: visit.note,
    may_take_back: access.may_take_back(user, visit.rep_id)
      and corrections.visit_obstacle(db, id, visit) is none,
  }
}
