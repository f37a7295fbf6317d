// Every pub's pitches: those that are open, and what came of the rest.
import fields
import text_search
import time { Date }
import extra/data_table { Query, ServerPage }
import server/backend { Now, User }
import ./account
import ./beers
import ./counting
import ./pitches { ShownPitch }
import ./rows { Ending, Pitch }
import ./state { State }
import ./story { Event, EventKind }
import ./taps { Whereabouts }

pub data OpenPitch {
  key id: Text,
  pitch: ShownPitch,
  at: Whereabouts,
  is_mine: Bool,
  days_open: Int,
}

// The oldest comes first, since it has kept its tap from the other reps for longest.
export query open(user: User, db: State, now: Now) -> List<OpenPitch> {
  today = db.settings.today(now)
  found = db.pitches.all_by(it => it.open).to_list()
  stakes = story.stakes_for(db, found.map(((_, pitch)) => copy pitch.tap_id))
  found.sorted_by(((id, _)) => id[..]).map(((id, pitch)) => OpenPitch {
    id,
    pitch: pitches.shown(db, user, id, stakes.get(pitch.tap_id) else panic("it was asked for")),
    at: taps.whereabouts(db, pitch.tap_id),
    is_mine: pitch.rep_id == user.id,
    days_open: max(0, counting.days_between(pitch.opened, today)),  // The date can go back.
  })
}

pub type Upshot =
  | counted
  | waiting
  | swapped
  | filled
  | moved
  | lapsed
  | lost
  | declined
  | withdrawn

pub data ClosedPitch {
  key id: Text,
  at: Whereabouts,
  beer: Text,
  against: Text,
  rep: Text,
  day: Date,
  upshot: Upshot,
  remark: Text,
  terms: Text?,
}

pub ClosedPitch is fields.Fields

export query closed(user: User, db: State, mine: Bool, query: Query) -> ServerPage<ClosedPitch> {
  (wins, words, upshots) =
    (events_by_pitch(db), query.search_words(), query.filter_values("upshot"))
  var found = List<ClosedPitch>()
  for (id, pitch) in db.pitches.all().to_list() {
    ending = pitch.ending else continue
    upshot = upshot_of(ending, wins.get(id)?.fate)
    if (mine and pitch.rep_id != user.id) or not (upshots.is_empty() or upshots.has(upshot.name)) {
      continue
    }

    row = listed(db, user, id, pitch, ending, upshot, against_id(ending, wins.get(id)))
    if words.all(word => text_search.contains(row.searched_text(), word)) { found.push(row) }
  }

  order = query.order("-day")
  match order.field {
    "at.name" => found.sort_by(row => text_search.fold(row.at.name))
    "beer" => found.sort_by(row => text_search.fold(row.beer))
    "rep" => found.sort_by(row => text_search.fold(row.rep))
    "upshot" => found.sort_by(row => Int(row.upshot))
    else => found.sort_by(row => row.day)
  }

  if order.is_descending { found.reverse() }
  query.page_of(found)
}

fn ClosedPitch.searched_text(self) -> Text { "{@at.name} {@at.town} {@beer} {@against} {@rep}" }

fn listed(
  db: State,
  user: User,
  id: Str,
  pitch: Pitch,
  ending: Ending,
  upshot: Upshot,
  against: Text?,
) -> ClosedPitch {
  ClosedPitch {
    id,
    at: taps.whereabouts(db, pitch.tap_id),
    beer: beers.shown(db, pitch.beer_id).name,
    against: against.map(beer_id => beers.shown(db, beer_id).name) else "Empty",
    rep: account.name_of(db, pitch.rep_id),
    day: ending.day,
    upshot,
    remark: ending.remark,
    terms: pitches.terms_of(db, user, id),
  }
}

fn events_by_pitch(db: State) -> Map<Text, Event> {
  var events = Map<Text, Event>()
  for event in take story.all_events(db) {
    if event.won_pitch_id() is some(id) { events[id] = event }
  }

  events
}

// What finally came off for a won pitch. One that changed nothing has what was on its own tap.
fn against_id(ending: Ending, won_by: Event?) -> Text? {
  event = won_by else return ending.against_id
  if event.kind is :moved {
    ending.against_id
  } else if event.had_gap {
    none
  } else {
    event.other_beer_id
  }
}

fn upshot_of(ending: Ending, fate: EventKind?) -> Upshot {
  match ending.outcome {
    :declined => :declined
    :withdrawn => :withdrawn
    :won => upshot_of_win(fate else panic("winning a pitch changes its tap's beer"))
  }
}

pub table upshot_of_win(fate: EventKind) -> Upshot {
  :won     => :waiting
  :counted => :counted
  :lapsed  => :lapsed
  :lost    => :lost
  :swapped => :swapped
  :filled  => :filled
  :moved   => :moved
}
