// Logging what a visit found on each tap. This is the only thing that confirms a win or shows a
// loss.
import calls { Seen }
import time { Date }
import server/backend { Now, Tx, User }
import ../share/visit_dates
import ./access
import ./account
import ./beers { TypedBeer }
import ./counting
import ./pitches
import ./rows { Ending, Note, Pitch, ShortText, Sighting, Visit }
import ./state { State }
import ./story { Event }
import ./taps { TapState }
import ./safeguards

const most_days_back = 365

pub type Found = same | changed | empty | unchecked

// `beer` and `brewery` are for a tap that has changed, and are as in a `TypedBeer`.
pub data Finding {
  tap_id: Text,
  found: Found,
  beer: ShortText = "",
  brewery: ShortText = "",
  is_prefilled: Bool = false,  // The form came with `same` as this tap's answer.
}

// What a visit did to the net figure.
pub data VisitResult { counted: Int, lost: Int }

// An open pitch that a visit would win, but for its date.
pub data MissedPitch { key id: Text, rep: Text, beer: Text, tap: Int, opened: Date }

// A rep who says "still the same" means the beer that they were shown, so that has to be current.
// Otherwise they could report a rival on a tap that a colleague has just won.
//
// `given_up` has the ids of the pitches that the user has agreed that this visit won't win.
export mutation log(
  user: User,
  edit db: State,
  edit tx: Tx,
  pub_id: Text,
  seen: Seen<List<TapState>>,
  day: Date,
  findings: List<Finding>,
  note: Note = "",
  given_up: List<Text> = [],
) -> VisitResult {
  claim if succeeds { wins_what_it_finds(old db, db, given_up) }

  _ = access.venue(db, user, pub_id)
  tap_ids = taps.ids_at(db, pub_id)
  seen.check_unchanged(
    tap_ids.map(id => taps.state_of(db, id)),
    "Someone has just changed this pub's taps. Check your answers, and save again.",
  )
  today = db.settings.today(tx.now)
  check_date(day, today)

  visit_id = tx.new_id()
  db.visits.insert(visit_id, Visit { pub_id, rep_id: tx.user_id, day, note })
  missed = save_findings(edit db, edit tx, visit_id, day, today, tap_ids, findings)

  // These two go by what the visit has done. If either refuses it, none of that is saved. The
  // question comes last, so that nobody is asked about a visit that would be refused anyway.
  events = story.events_at_pub(db, pub_id).filter(event => event.record_id == visit_id)
  check_no_prefilled_answer_counts(events, findings)
  ask_about_missed_pitches(missed, given_up)

  VisitResult {
    counted: events.count(it => it.kind is :counted),
    lost: events.count(it => it.kind is :lost),
  }
}

fn check_date(day: Date, today: Date) {
  if day > today {
    fail calls.invalid("A visit can't be dated in the future.", field: "day")
  }

  if counting.days_between(day, today) > most_days_back {
    fail calls.invalid("A visit can't be dated more than {most_days_back} days back.", field: "day")
  }
}

// A win can begin to wait with no change of beer, as when the visit that confirmed it is taken
// back. A form that was drawn before that came with the tap's answer filled in.
fn check_no_prefilled_answer_counts(events: [Event], findings: [Finding]) {
  prefilled =
    Set.of(findings.filter(it => it.is_prefilled and it.found is :same).map(it => it.tap_id))
  if events.any(event => event.kind is :counted and prefilled.has(event.tap_id)) {
    fail calls.invalid(
      "A win here is now waiting for a check. Answer for that tap, and save again."
    )
  }
}

// ## Saving what it found

// Returns the ids of the pitches that the visit is dated too early to win.
fn save_findings(
  edit db: State,
  edit tx: Tx,
  visit_id: Text,
  day: Date,
  today: Date,
  tap_ids: [Text],
  findings: [Finding],
) -> List<Text> {
  claim if succeeds { beers.only_adds_rivals(old db, db) }
  claim if succeeds {
    only_adds_sightings(old db, db, visit_id, day, today, tx.user_id, tap_ids)
  }

  claim if succeeds { only_wins_pitches(old db, db, visit_id, tx.user_id) }
  claim if succeeds and safeguards.is_valid(old db) { safeguards.is_valid(db) }
  claim if succeeds { wins_what_it_finds(old db, db, result) }

  var missed = List<Text>()
  for finding in findings {
    invariant beers.only_adds_rivals(old db, db)
    invariant only_adds_sightings(old db, db, visit_id, day, today, tx.user_id, tap_ids)
    invariant only_wins_pitches(old db, db, visit_id, tx.user_id)
    invariant if safeguards.is_valid(old db) { safeguards.is_valid(db) }
    invariant wins_what_it_finds(old db, db, missed)

    if not tap_ids.has(finding.tap_id) {
      fail calls.invalid("One of those taps isn't in this pub.")
    }

    if finding.found is :unchecked { continue }
    if save_sighting(edit db, edit tx, visit_id, day, today, finding) is :missed(id) {
      missed.push(id)
    }
  }

  missed
}

// Saves what was on one tap, and wins any pitch that this does.
fn save_sighting(
  edit db: State,
  edit tx: Tx,
  visit_id: Str,
  day: Date,
  today: Date,
  finding: Finding,
) -> PitchEffect {
  tap_id = finding.tap_id
  (latest_id, latest) = taps.latest(db, tap_id)
  if latest_id == visit_id { fail calls.invalid("A visit lists each tap once.") }
  if day < latest.day {
    number = db.taps.get(tap_id)?.number else panic("it's one of the pub's")
    fail calls.invalid(
      "Tap {number} has a later record than that. Change the date, or mark that tap as not checked.",
      field: "day",
    )
  }

  beer_id = beer_found(edit db, edit tx, finding, latest.beer_id)
  effect = effect_on_pitch(db, tap_id, beer_id, day, today)
  db.sightings.insert((tap_id, visit_id), Sighting {
    beer_id,
    day,
    recorded_on: today,
    recorded_by: tx.user_id,
    pitch_id: if effect is :won(id) { id } else { none },
    waiting_days: db.settings.waiting_days,
  })

  if effect is :won(id) {
    ending = Ending {
      outcome: :won,
      record_id: visit_id,
      recorded_by: tx.user_id,
      day,
      against_id: latest.beer_id,
    }

    _ = db.pitches.update(id, pitch => { pitch.ending = ending })
  }

  effect
}

fn beer_found(edit db: State, edit tx: Tx, finding: Finding, before: Text?) -> Text? {
  match finding.found {
    :same | :unchecked => before
    :empty => none
    :changed => {
      if finding.beer.is_blank() {
        fail calls.invalid("Say which beer is on each tap that has changed.")
      }

      beers.find_or_add(edit db, edit tx, TypedBeer {
        beer: finding.beer,
        brewery: finding.brewery,
      })
    }
  }
}

// ## The pitches that it wins or misses

// What a visit does to a tap's open pitch. A case's value is that pitch's id.
type PitchEffect = nothing | won(Text) | missed(Text)

// Finding the pitched beer newly on the tap wins the pitch, whoever finds it, if the date allows.
fn effect_on_pitch(db: State, tap_id: Str, beer_id: Text?, day: Date, today: Date) -> PitchEffect {
  (id, pitch) = pitches.open_for(db, tap_id) else return :nothing
  if beer_id != pitch.beer_id or beer_id == taps.state_of(db, tap_id).beer_id { return :nothing }
  if visit_dates.is_too_early_to_win(day, pitch.opened, today) { :missed(id) } else { :won(id) }
}

// The page knows this refusal by its code. It gets `missed_pitches`, puts the question to the user,
// and sends the visit again if they agree.
fn ask_about_missed_pitches(missed: [Text], given_up: [Text]) {
  if not missed.all(id => given_up.has(id)) {
    fail calls.invalid("This visit is dated before a pitch that it would win. Check its date.")
      .with_code("misses-pitch")
  }
}

export query missed_pitches(
  user: User,
  db: State,
  now: Now,
  day: Date,
  findings: List<Finding>,
) -> List<MissedPitch> {
  today = db.settings.today(now)
  findings.filter(it => it.found is :changed).filter_map(finding => {
    (beer_id, beer) = try beers.named(db, finding.beer)
    :missed(id) = effect_on_pitch(db, finding.tap_id, beer_id, day, today) else return none
    pitch = access.pitch(db, user, id)
    MissedPitch {
      id,
      rep: account.name_of(db, pitch.rep_id),
      beer: beer.name,
      tap: taps.whereabouts(db, pitch.tap_id).tap,
      opened: pitch.opened,
    }
  })
}

// ## What the claims mean

spec fn only_adds_sightings(
  before: State,
  after: State,
  visit_id: Text,
  day: Date,
  today: Date,
  rep_id: Text,
  tap_ids: [Text],
) -> Bool {
  every key: (Text, Text) {
    identical(after.sightings.row(key), before.sightings.row(key))
      or (key.1 == visit_id
        and tap_ids.has(key.0)
        and before.sightings.row(key) is none
        and after.sightings.row(key) is some(added)
        and (added.day, added.recorded_on, added.recorded_by) == (day, today, rep_id)
        and added.waiting_days == before.settings.waiting_days
        and follows_the_newest(before, key.0, added))
  }
}

// It isn't dated before the tap's newest sighting, and only wins a pitch if the beer has changed.
spec fn follows_the_newest(book: State, tap_id: Text, added: Sighting) -> Bool {
  any id: Text {
    state.is_newest(book.sightings, tap_id, id)
      and book.sightings.row((tap_id, id)) is some(last)
      and last.day <= added.day
      and (added.pitch_id is none or added.beer_id != last.beer_id)
  }
}

// Each pitch that has changed was open, and is won by this visit's finding its beer on its tap.
spec fn only_wins_pitches(before: State, after: State, visit_id: Text, rep_id: Text) -> Bool {
  every id: Text {
    identical(after.pitches.row(id), before.pitches.row(id))
      or (before.pitches.row(id) is some(was)
        and was.ending is none
        and after.pitches.row(id) is some(now)
        and now == Pitch { ..was, ending: now.ending }
        and now.ending is some(ending)
        and ending.outcome is :won
        and ending.record_id == visit_id
        and ending.recorded_by == rep_id
        and after.sightings.row((was.tap_id, visit_id))?.beer_id == was.beer_id)
  }
}

// If a pitch's beer is newly on its tap, that sighting wins the pitch, unless it's in `except`.
// This says nothing of dates, so it covers any reason for passing a pitch over.
spec fn wins_what_it_finds(before: State, after: State, except: [Text]) -> Bool {
  every id: Text, record_id: Text {
    if before.pitches.row(id) is some(pitch)
        and is_the_open_one(before, id, pitch)
        and not is_pouring(before, pitch)
        and before.sightings.row((pitch.tap_id, record_id)) is none
        and after.sightings.row((pitch.tap_id, record_id)) is some(added)
        and added.beer_id == pitch.beer_id {
      added.pitch_id == id or except.has(id)
    }
  }
}

// A tap never has two, but a proof starts from any rows at all.
spec fn is_the_open_one(book: State, id: Text, pitch: Pitch) -> Bool {
  every other_id: Text {
    if book.pitches.row(other_id) is some(other) and other.tap_id == pitch.tap_id {
      (other.ending is none) == (other_id == id)
    }
  }
}

spec fn is_pouring(book: State, pitch: Pitch) -> Bool {
  any id: Text {
    state.is_newest(book.sightings, pitch.tap_id, id)
      and book.sightings.row((pitch.tap_id, id))?.beer_id == pitch.beer_id
  }
}
