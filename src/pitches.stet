// Pitching one of our beers for a tap, and recording the result.
import calls { Seen }
import time { Date }
import server/backend { Tx, User }
import server/private_rows { Private }
import ./access
import ./account
import ./beers { ShownBeer }
import ./handovers { Holding }
import ./rows { Ending, Note, Outcome, Pitch, ShortText, Sighting, Terms }
import ./state { State }
import ./story { Stakes }
import ./taps { TapState }

// What a result depends on. The page sends this back, in case its screen is out of date.
pub data PitchState { key id: Text, ending_id: Text?, against_id: Text? }

pub data ShownPitch {
  key id: Text,
  state: PitchState,
  holding: Holding,
  beer: Text,
  against: ShownBeer?,
  stakes: Stakes,
  rep: Text,
  made_by: Text,
  opened: Date,
  terms: Text?,  // This is none if the user may not see them.
  may_decide: Bool,
  may_hand_over: Bool,
}

// A tap's open pitch, and its id.
pub fn open_for(db: State, tap_id: Str) -> (Text, Pitch)? {
  claim if result is some((id, pitch)) {
    identical(db.pitches.row(id), some(pitch)) and pitch.tap_id == tap_id and pitch.ending is none
  }

  db.pitches.all_with_key(it => it.open, tap_id).to_list().first().map(found => copy found)
}

// If so, its result is part of that visit, and isn't a record of its own.
pub fn was_won_by_visit(db: State, pitch: Pitch) -> Bool {
  ending = pitch.ending else return false
  db.sightings.get((pitch.tap_id, ending.record_id)) is some(sighting) and sighting.is_from_visit()
}

fn state_of(db: State, id: Str, pitch: Pitch) -> PitchState {
  if pitch.ending is some(ending) {
    return PitchState { id, ending_id: ending.record_id, against_id: ending.against_id }
  }

  PitchState { id, ending_id: none, against_id: taps.state_of(db, pitch.tap_id).beer_id }
}

// The caller works out `stakes`, since that takes reading the whole pub.
pub fn shown(db: State, user: User, id: Str, stakes: Stakes) -> ShownPitch {
  pitch = access.pitch(db, user, id)
  state = state_of(db, id, pitch)
  ShownPitch {
    id,
    holding: handovers.holding(db, id, pitch),
    beer: beers.shown(db, pitch.beer_id).name,
    against: state.against_id.map(beer_id => beers.shown(db, beer_id)),
    stakes,
    rep: account.name_of(db, pitch.rep_id),
    made_by: account.name_of(db, handovers.maker_id(db, id, pitch)),
    opened: pitch.opened,
    terms: terms_of(db, user, id),
    may_decide: access.may_decide(user, pitch),
    may_hand_over: access.may_hand_over(user),
    state,
  }
}

pub fn terms_of(db: State, user: User, id: Str) -> Text? {
  stored = try db.terms.get(id)
  Text((try access.terms(user, stored)).text)
}

export mutation open(
  user: User,
  edit db: State,
  edit tx: Tx,
  tap: Seen<TapState>,
  beer_id: Text,
  terms: Note = "",
) -> Text {
  tap_id = tap.value.id
  _ = access.tap(db, user, tap_id)
  check_is_free(db, tap_id)
  tap.check_unchanged(
    taps.state_of(db, tap_id),
    "The beer on this tap has just changed. Look again.",
  )
  if not db.is_ours(beer_id) {
    fail calls.invalid("Choose one of our own beers.", field: "beer_id")
  }

  check_not_pouring(db, tap_id, beer_id)

  id = tx.new_id()
  db.pitches.insert(id, Pitch {
    tap_id,
    beer_id,
    rep_id: tx.user_id,
    opened: db.settings.today(tx.now),
  })

  db.terms.insert(id, Private(tx.user_id, Terms { text: terms }))
  id
}

fn check_is_free(db: State, tap_id: Str) {
  if db.pitches.count_by(it => it.open, tap_id) == 0 { return }
  (_, other) = open_for(db, tap_id) else panic("it has just been counted")
  fail calls.invalid("{account.name_of(db, other.rep_id)} already has an open pitch for this tap.")
}

fn check_not_pouring(db: State, tap_id: Str, beer_id: Str) {
  if taps.state_of(db, tap_id).beer_id == beer_id {
    fail calls.invalid("{beers.shown(db, beer_id).name} is already on this tap.")
  }
}

// A result is always dated today, so that nobody can give a win a head start.
export mutation decide(
  user: User,
  edit db: State,
  edit tx: Tx,
  seen: Seen<PitchState>,
  outcome: Outcome,
  remark: ShortText = "",
) {
  id = seen.value.id
  pitch = access.pitch_to_decide(db, user, id)
  if pitch.ending is not none { fail calls.invalid("This pitch already has a result.") }
  state = state_of(db, id, pitch)
  seen.check_unchanged(state, "The beer on this tap has just changed. Look again.")

  (record_id, day) = (tx.new_id(), db.settings.today(tx.now))
  if outcome is :won {
    check_not_pouring(db, pitch.tap_id, pitch.beer_id)

    // Today can go back, if the clock is put right or the time zone is changed.
    if day < taps.latest(db, pitch.tap_id).1.day {
      fail calls.invalid(
        "This tap has a record that's dated after today, so a win can't go in yet."
      )
    }

    sighting = Sighting {
      beer_id: pitch.beer_id,
      day,
      recorded_on: day,
      recorded_by: tx.user_id,
      pitch_id: id,
    }

    db.sightings.insert((pitch.tap_id, record_id), sighting)
  }

  ending = Ending {
    outcome,
    record_id,
    recorded_by: tx.user_id,
    day,
    against_id: state.against_id,
    remark,
  }

  db.pitches.put(id, Pitch { ..pitch, ending })
}
