// Taking back what was recorded by mistake. Only a tap's newest sighting can go, since each later
// one was made by someone who was going by it.
import calls
import time { Date }
import server/backend { Tx, User }
import ./access
import ./pitches
import ./rows { Pitch, Sighting, StruckChange, StruckResult, Visit }
import ./state { PitchTable, State }
import ./taps
import ./safeguards

pub table Obstacle   | message: Str {
  already_taken_back | "That has already been taken back."
  has_newer_record   | "Something newer has been recorded since. Log a visit to put it right."
  is_outdated        | "This tap has been looked at since. Make a new pitch."
  has_new_pitch      | "That would reopen a pitch for a tap that now has another."
  won_by_visit       | "A visit won this pitch, so take back the visit."
}

// The taps that a visit checked.
fn taps_of(db: State, visit_id: Str, visit: Visit) -> List<Text> {
  taps.ids_at(db, visit.pub_id).filter(tap_id => db.sightings.has((tap_id, visit_id)))
}

// Returns why the visit can't be taken back, or none if it can.
fn visit_obstacle(db: State, id: Str, visit: Visit) -> Obstacle? {
  if visit.taken_back_by is not none { return :already_taken_back }
  for tap_id in taps_of(db, id, visit) {
    if sighting_obstacle(db, tap_id, id) is some(obstacle) { return obstacle }
  }

  none
}

// Whether to offer this user the visit to take back.
pub fn may_take_back_visit(db: State, user: User, id: Str, visit: Visit, today: Date) -> Bool {
  access.may_take_back(user, visit.rep_id)
    and visit_obstacle(db, id, visit) is none
    and taps_of(db, id, visit)
      .all(tap_id => access.is_in_time(user, taps.latest(db, tap_id).1, today))
}

// Returns why a pitch's result can't be taken back, or none if it can. The diary asks this too.
pub fn result_obstacle(db: State, pitch: Pitch, record_id: Str) -> Obstacle? {
  ending = pitch.ending else return :already_taken_back
  if ending.record_id != record_id { return :already_taken_back }
  if db.visits.has(record_id) { return :won_by_visit }
  if ending.outcome is :won { return sighting_obstacle(db, pitch.tap_id, record_id) }
  if taps.latest(db, pitch.tap_id).0 > record_id { return :is_outdated }
  if pitches.open_for(db, pitch.tap_id) is not none { return :has_new_pitch }
  none
}

fn sighting_obstacle(db: State, tap_id: Str, id: Str) -> Obstacle? {
  (latest_id, latest) = taps.latest(db, tap_id)
  if latest_id != id { return :has_newer_record }
  if latest.pitch_id is not none and pitches.open_for(db, tap_id) is not none {
    return :has_new_pitch
  }

  none
}

export mutation take_back_visit(user: User, edit db: State, edit tx: Tx, id: Text) {
  visit = access.visit_to_take_back(db, user, id)
  if visit_obstacle(db, id, visit) is some(obstacle) { fail calls.invalid(obstacle.message) }
  today = db.settings.today(tx.now)
  take_back_sightings(user, edit db, taps_of(db, id, visit), id, today)
  db.visits.put(id, Visit { ..visit, taken_back_by: tx.user_id, taken_back_on: today })
}

// `record_id` names the result, so that a late call can't take back a newer one.
export mutation take_back_result(
  user: User,
  edit db: State,
  edit tx: Tx,
  pitch_id: Text,
  record_id: Text,
) {
  pitch = access.pitch_to_reopen(db, user, pitch_id)
  if result_obstacle(db, pitch, record_id) is some(obstacle) {
    fail calls.invalid(obstacle.message)
  }

  (ending, today) =
    (pitch.ending else panic("that would be an obstacle"), db.settings.today(tx.now))
  if ending.outcome is :won {
    take_back_sighting(user, edit db, pitch.tap_id, record_id, today)
  } else {
    reopen(edit db.pitches, pitch_id)
  }

  struck = StruckResult { ending, taken_back_by: tx.user_id, taken_back_on: today }
  db.struck_results.insert((pitch_id, record_id), struck)
}

fn take_back_sightings(user: User, edit db: State, tap_ids: [Text], id: Text, today: Date) {
  claim if succeeds { only_removes_newest(user, old db, db, id, today) }
  claim if succeeds { only_reopens(user, old db, db, id) }
  claim if succeeds { keeps_changes(old db, db, id) }
  claim if succeeds and safeguards.is_valid(old db) { safeguards.is_valid(db) }
  claim if succeeds { only_fills_free_taps((old db).pitches, db.pitches) }

  for tap_id in tap_ids {
    invariant only_removes_newest(user, old db, db, id, today)
    invariant only_reopens(user, old db, db, id)
    invariant keeps_changes(old db, db, id)
    invariant if safeguards.is_valid(old db) { safeguards.is_valid(db) }
    invariant only_fills_free_taps((old db).pitches, db.pitches)

    take_back_sighting(user, edit db, tap_id, id, today)
  }
}

// Removes a tap's newest sighting, and reopens any pitch that it won.
fn take_back_sighting(user: User, edit db: State, tap_id: Text, id: Text, today: Date) {
  (latest_id, latest) = taps.latest(db, tap_id)
  if latest_id != id { fail calls.invalid(Obstacle.has_newer_record.message) }
  access.check_may_take_back(user, latest.recorded_by)
  access.check_is_in_time(user, latest, today)
  db.sightings.remove((tap_id, id))
  if latest.pitch_id is some(pitch_id) { reopen(edit db.pitches, pitch_id) }
  if latest.waiting_days is not none { keep_change(edit db, tap_id, id, latest) }
}

// Saves any change of beer that a visit's sighting showed, once that has been removed.
fn keep_change(edit db: State, tap_id: Text, visit_id: Text, removed: Sighting) {
  before_id = taps.state_of(db, tap_id).beer_id
  if before_id == removed.beer_id { return }
  number = taps.whereabouts(db, tap_id).tap
  db.struck_changes.insert((visit_id, tap_id), StruckChange {
    number,
    before_id,
    after_id: removed.beer_id,
  })
}

// The callers have asked for an obstacle already, but testing here is what proves the rule.
fn reopen(edit all: PitchTable, id: Str) {
  claim if succeeds { all.differs_only_at(old all, id) }
  claim if succeeds {
    (old all).row(id) is some(was) and all.row(id) == Pitch { ..was, ending: none }
  }

  claim if succeeds {
    all.row(id) is some(reopened) and open_count(all, reopened.tap_id) == 1
  }

  claim every other: Text {
    if succeeds and (old all).row(other) is some(kept) and open_count(old all, kept.tap_id) == 1 {
      open_count(all, kept.tap_id) == 1
    }
  }

  pitch = all.get(id) else panic("a pitch is never removed")
  if all.count_by(it => it.open, pitch.tap_id) > 0 {
    fail calls.invalid(Obstacle.has_new_pitch.message)
  }

  all.put(id, Pitch { ..pitch, ending: none })
}

// ## What the claims mean

// Each sighting that has changed was its tap's newest, and the user's to take back.
spec fn only_removes_newest(
  user: User,
  before: State,
  after: State,
  id: Text,
  today: Date,
) -> Bool {
  every key: (Text, Text) {
    identical(after.sightings.row(key), before.sightings.row(key))
      or (key.1 == id
        and after.sightings.row(key) is none
        and state.is_newest(before.sightings, key.0, id)
        and before.sightings.row(key) is some(was)
        and access.may_take_back(user, was.recorded_by)
        and access.is_in_time(user, was, today))
  }
}

// Each of the visit's sightings that has gone has left its change of beer, and nothing else has.
spec fn keeps_changes(before: State, after: State, id: Text) -> Bool {
  are_kept = every tap_id: Text {
    if before.sightings.row((tap_id, id)) is some(was)
        and was.waiting_days is not none
        and after.sightings.row((tap_id, id)) is none {
      any last_id: Text {
        state.is_newest(after.sightings, tap_id, last_id)
          and after.sightings.row((tap_id, last_id)) is some(last)
          and (last.beer_id == was.beer_id
            or (after.struck_changes.row((id, tap_id)) is some(kept)
              and kept.before_id == last.beer_id
              and kept.after_id == was.beer_id))
      }
    }
  }

  are_kept and every key: (Text, Text) {
    identical(after.struck_changes.row(key), before.struck_changes.row(key))
      or (before.struck_changes.row(key) is none
        and before.sightings.row((key.1, key.0)) is not none
        and after.sightings.row((key.1, key.0)) is none)
  }
}

// Each pitch that has changed has only lost its result, which was this record, its tap's newest,
// and the user's to take back.
spec fn only_reopens(user: User, before: State, after: State, record_id: Text) -> Bool {
  every id: Text {
    identical(after.pitches.row(id), before.pitches.row(id))
      or (before.pitches.row(id) is some(was)
        and after.pitches.row(id) == Pitch { ..was, ending: none }
        and if safeguards.is_valid(before) {
          was.ending is some(ending)
            and ending.record_id == record_id
            and access.may_take_back(user, ending.recorded_by)
            and state.is_newest(before.sightings, was.tap_id, ending.record_id)
        })
  }
}

// Each pitch that has changed is now the only open one for its tap.
spec fn only_fills_free_taps(before: PitchTable, after: PitchTable) -> Bool {
  every id: Text {
    if after.row(id) is some(pitch) {
      identical(before.row(id), after.row(id)) or open_count(after, pitch.tap_id) == 1
    }
  }
}

spec fn open_count(all: PitchTable, tap_id: Text) -> Int {
  all.rows_with(it => it.open, tap_id).size()
}
