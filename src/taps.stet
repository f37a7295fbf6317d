// A pub's taps, and what each is pouring.
import calls { Edit }
import time { Date }
import server/backend { Tx, User }
import ./access
import ./beers { ShownBeer, TypedBeer }
import ./pitches { ShownPitch }
import ./rows { ShortText, Sighting, Tap, TapNumber }
import ./state { State }
import ./story { Stakes }
import ./tracks { Track }

// What a rep goes by when they pitch or visit. Their screen may be out of date, so the page sends
// this back, and is refused if the beer has changed since.
pub data TapState { key id: Text, beer_id: Text? }

// Where a tap's latest win has got to.
pub type WinProgress = no_win | waiting(due: Date) | counted(on: Date)

pub data TapLabel { number: TapNumber, place: ShortText = "" }

pub data ShownTap {
  key id: Text,
  state: TapState,
  number: TapNumber,
  place: ShortText,
  beer: ShownBeer?,
  progress: WinProgress,
  stakes: Stakes,
  pitch: ShownPitch?,  // the one that's open
  may_remove: Bool,
}

// Where a tap is, for a list that covers many pubs.
pub data Whereabouts { pub_id: Text, name: Text, town: Text, tap: Int }

pub fn whereabouts(db: State, id: Str) -> Whereabouts {
  tap = db.taps.get(id) else panic("a tap that has a history is never removed")
  venue = db.pubs.get(tap.pub_id) else panic("a pub that has taps is never removed")
  Whereabouts { pub_id: tap.pub_id, name: venue.name, town: venue.town, tap: tap.number }
}

// The ids of a pub's taps, in the order of their numbers.
pub fn ids_at(db: State, pub_id: Str) -> List<Text> {
  claim every id in result { db.taps.row(id)?.pub_id == pub_id }

  db.taps.all_by(it => it.number).under(pub_id).keys()
}

// A tap's newest sighting, and its id.
pub fn latest(db: State, tap_id: Str) -> (Text, Sighting) {
  state.newest(db.sightings, tap_id) else panic("a tap is added with its first sighting")
}

// What was on a tap when it was added. That's saved under the tap's own id.
pub fn first_sighting(db: State, tap_id: Str) -> Sighting {
  db.sightings.get((tap_id, tap_id)) else panic("a tap is added with its first sighting")
}

pub fn state_of(db: State, id: Str) -> TapState {
  TapState { id, beer_id: latest(db, id).1.beer_id }
}

fn progress_of(db: State, track: Track) -> WinProgress {
  event = story.latest_win_or_loss(story.events_of(track)) else return :no_win
  match event.kind {
    :won => :waiting(story.due_date(db, event))
    :counted => :counted(event.day)
    else => :no_win
  }
}

fn shown(db: State, user: User, track: Track) -> ShownTap {
  (id, stakes) = (track.tap_id(), story.stakes(track.looks))
  tap = access.tap(db, user, id)
  state = state_of(db, id)
  ShownTap {
    id,
    number: tap.number,
    place: tap.place,
    beer: state.beer_id.map(beer_id => beers.shown(db, beer_id)),
    progress: progress_of(db, track),
    stakes,
    pitch: pitches.open_for(db, id)
      .map(((pitch_id, _)) => pitches.shown(db, user, pitch_id, stakes)),
    may_remove: is_untouched(db, id)
      and access.may_take_back(user, first_sighting(db, id).recorded_by),
    state,
  }
}

export query at_pub(user: User, db: State, pub_id: Text) -> List<ShownTap> {
  _ = access.venue(db, user, pub_id)
  story.tracks_at(db, pub_id).map(track => shown(db, user, track)).sorted_by(tap => tap.number)
}

export mutation add(
  user: User,
  edit db: State,
  edit tx: Tx,
  pub_id: Text,
  number: TapNumber,
  pouring: TypedBeer,
  place: ShortText = "",
) -> Text {
  check_number_is_free(db, user, pub_id, number)
  (id, today) = (tx.new_id(), db.settings.today(tx.now))
  beer_id = beers.find_or_add(edit db, edit tx, pouring)
  db.taps.insert(id, Tap { pub_id, number, place })
  db.sightings.insert((id, id), Sighting {
    beer_id,
    day: today,
    recorded_on: today,
    recorded_by: tx.user_id,
  })

  id
}

fn check_number_is_free(db: State, user: User, pub_id: Str, number: Int) {
  venue = access.venue(db, user, pub_id)
  if db.taps.find(it => it.number, (pub_id, number)) is not none {
    fail calls.invalid("{venue.name} already has a tap {number}.", field: "number")
  }
}

export mutation relabel(user: User, edit db: State, id: Text, change: Edit<TapLabel>) -> TapLabel {
  tap = access.tap(db, user, id)
  label = change.over(TapLabel { number: tap.number, place: tap.place })
  if label.number != tap.number {
    access.check_may_renumber(db, user, id)
    check_number_is_free(db, user, tap.pub_id, label.number)
  }

  db.taps.put(id, Tap { ..tap, number: label.number, place: label.place })
  label
}

fn is_untouched(db: State, id: Str) -> Bool {
  db.sightings.count_under(id) == 1 and db.pitches.count_by(it => it.tap, id) == 0
}

// This is for a tap that was added by mistake. Removing one with a history could hide a loss.
export mutation remove(user: User, edit db: State, id: Text) {
  _ = access.tap(db, user, id)
  access.check_may_take_back(user, first_sighting(db, id).recorded_by)
  if not is_untouched(db, id) {
    fail calls.invalid("This tap has a history now. If it's gone, log a visit that marks it empty.")
  }

  db.sightings.remove((id, id))
  db.taps.remove(id)
}
