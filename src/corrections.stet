// Taking back what was recorded by mistake. Only a tap's newest sighting can go, since each later
// one was made by someone who was going by it.
import calls { CallError }
import time { Date }
import server/backend { Tx, User }
import ./access
import ./pitches
import ./rows { Ending, Pitch, Sighting, StruckChange, StruckResult, Visit }
import ./state { PitchTable, State }
import ./taps
import ./safeguards

// Why something can't be taken back, even by someone who may. The mutations refuse with it, and the
// diary offers only what has none.
pub table Obstacle   | message: Str {
  already_taken_back | "That has already been taken back."
  has_newer_record   | "Something newer has been recorded since. Log a visit to put it right."
  is_outdated        | "This tap has been looked at since. Make a new pitch."
  has_new_pitch      | "That would reopen a pitch for a tap that now has another."
  won_by_visit       | "A visit won this pitch, so take back the visit."
  too_late           | "That visit went into the book more than {access.days_to_take_back} days ago, so only a manager can take it back."
}

fn Obstacle.refusal(self) -> CallError {
  if self is :too_late { calls.forbidden(@message) } else { calls.invalid(@message) }
}

// ## A visit

pub fn may_take_back_visit(db: State, user: User, id: Str, visit: Visit, today: Date) -> Bool {
  access.may_take_back(user, visit.rep_id) and visit_obstacle(db, user, id, visit, today) is none
}

export mutation take_back_visit(user: User, edit db: State, edit tx: Tx, id: Text) {
  (visit, today) = (access.visit_to_take_back(db, user, id), db.settings.today(tx.now))
  if visit_obstacle(db, user, id, visit, today) is some(obstacle) { fail obstacle.refusal() }
  take_back_sightings(user, edit db, taps_of(db, id, visit), id)
  db.visits.put(id, Visit { ..visit, taken_back_by: tx.user_id, taken_back_on: today })
}

fn visit_obstacle(db: State, user: User, id: Str, visit: Visit, today: Date) -> Obstacle? {
  claim every tap_id in taps_of(db, id, visit) {
    if result is none {
      state.is_newest(db.sightings, tap_id, id)
        and db.sightings.row((tap_id, id)) is some(sighting)
        and access.is_in_time(user, sighting, today)
    }
  }

  if visit.taken_back_by is not none { return :already_taken_back }
  tap_ids = taps_of(db, id, visit)
  for tap_id in tap_ids {
    if sighting_obstacle(db, tap_id, id) is some(obstacle) { return obstacle }
  }

  // This comes last, so that no rep is sent to a manager who would be refused too.
  is_in_time = tap_ids.all(tap_id => access.is_in_time(user, taps.latest(db, tap_id).1, today))
  if is_in_time { none } else { :too_late }
}

// The taps that a visit checked.
fn taps_of(db: State, visit_id: Str, visit: Visit) -> List<Text> {
  taps.ids_at(db, visit.pub_id).filter(tap_id => db.sightings.has((tap_id, visit_id)))
}

fn take_back_sightings(user: User, edit db: State, tap_ids: [Text], id: Text) {
  proved require every tap_id in tap_ids { state.is_newest(db.sightings, tap_id, id) }
  claim if succeeds { only_removes_newest(user, old db, db, tap_ids, id) }
  claim if succeeds { only_reopens(user, old db, db, id) }
  claim if succeeds { keeps_changes(old db, db, id) }
  claim if succeeds and safeguards.is_valid(old db) { safeguards.is_valid(db) }
  claim if succeeds { only_fills_free_taps((old db).pitches, db.pitches) }

  for tap_id in tap_ids {
    invariant only_removes_newest(user, old db, db, tap_ids, id)
    invariant only_reopens(user, old db, db, id)
    invariant keeps_changes(old db, db, id)
    invariant if safeguards.is_valid(old db) { safeguards.is_valid(db) }
    invariant only_fills_free_taps((old db).pitches, db.pitches)

    removed = take_back_sighting(user, edit db, tap_id, id)
    keep_change(edit db, tap_id, id, removed)
  }
}

// Saves any change of beer that a visit's sighting showed, once that has been removed.
fn keep_change(edit db: State, tap_id: Text, visit_id: Text, removed: Sighting) {
  before_id = taps.state_of(db, tap_id).beer_id
  if before_id == removed.beer_id { return }
  number = taps.whereabouts(db, tap_id).tap
  db.struck_changes.insert((visit_id, tap_id), StruckChange {
    number,
    before_id,
    after_id: removed.beer_id,
  })
}

// ## A pitch's result

pub fn may_take_back_result(db: State, user: User, pitch: Pitch, ending: Ending) -> Bool {
  access.may_take_back(user, ending.recorded_by)
    and result_obstacle(db, pitch, ending.record_id) is none
}

// `record_id` names the result, so that a late call can't take back a newer one.
export mutation take_back_result(
  user: User,
  edit db: State,
  edit tx: Tx,
  pitch_id: Text,
  record_id: Text,
) {
  (pitch, today) = (access.pitch_to_reopen(db, user, pitch_id), db.settings.today(tx.now))
  if result_obstacle(db, pitch, record_id) is some(obstacle) { fail obstacle.refusal() }
  ending = pitch.ending else panic("that would be an obstacle")
  if ending.outcome is :won {
    _ = take_back_sighting(user, edit db, pitch.tap_id, record_id)
  } else {
    reopen(edit db.pitches, pitch_id)
  }

  struck = StruckResult { ending, taken_back_by: tx.user_id, taken_back_on: today }
  db.struck_results.insert((pitch_id, record_id), struck)
}

fn result_obstacle(db: State, pitch: Pitch, record_id: Str) -> Obstacle? {
  ending = pitch.ending else return :already_taken_back
  if ending.record_id != record_id { return :already_taken_back }
  if pitches.was_won_by_visit(db, pitch) { return :won_by_visit }
  if ending.outcome is :won { return sighting_obstacle(db, pitch.tap_id, record_id) }
  if taps.latest(db, pitch.tap_id).0 > record_id { return :is_outdated }
  if pitches.open_for(db, pitch.tap_id) is not none { return :has_new_pitch }
  none
}

// ## What both take back

fn sighting_obstacle(db: State, tap_id: Str, id: Str) -> Obstacle? {
  (latest_id, latest) = taps.latest(db, tap_id)
  if latest_id != id { return :has_newer_record }
  if latest.pitch_id is not none and pitches.open_for(db, tap_id) is not none {
    return :has_new_pitch
  }

  none
}

// Removes a sighting that has no obstacle, reopens any pitch that it won, and returns it.
fn take_back_sighting(user: User, edit db: State, tap_id: Text, id: Text) -> Sighting {
  sighting = db.sightings.get((tap_id, id)) else panic("that would be an obstacle")

  // The callers have asked this of the visit or the result, which has the same recorder. But a
  // proof starts from any rows at all, so the rule about sightings needs it asked of the sighting.
  access.check_may_take_back(user, sighting.recorded_by)
  db.sightings.remove((tap_id, id))
  if sighting.pitch_id is some(pitch_id) { reopen(edit db.pitches, pitch_id) }
  sighting
}

// The callers have asked for an obstacle already, but testing here is what proves the rule.
fn reopen(edit all: PitchTable, id: Str) {
  claim if succeeds { all.differs_only_at(old all, id) }
  claim if succeeds {
    (old all).row(id) is some(was) and all.row(id) == Pitch { ..was, ending: none }
  }

  claim if succeeds {
    all.row(id) is some(reopened) and open_count(all, reopened.tap_id) == 1
  }

  claim every other: Text {
    if succeeds and (old all).row(other) is some(kept) and open_count(old all, kept.tap_id) == 1 {
      open_count(all, kept.tap_id) == 1
    }
  }

  pitch = all.get(id) else panic("a pitch is never removed")
  if all.count_by(it => it.open, pitch.tap_id) > 0 { fail Obstacle.has_new_pitch.refusal() }

  all.put(id, Pitch { ..pitch, ending: none })
}

// ## What the claims mean

// Each sighting that has changed was the newest on one of these taps, and the user's to take back.
spec fn only_removes_newest(
  user: User,
  before: State,
  after: State,
  tap_ids: [Text],
  id: Text,
) -> Bool {
  every key: (Text, Text) {
    identical(after.sightings.row(key), before.sightings.row(key))
      or (key.1 == id
        and tap_ids.has(key.0)
        and after.sightings.row(key) is none
        and state.is_newest(before.sightings, key.0, id)
        and before.sightings.row(key) is some(was)
        and access.may_take_back(user, was.recorded_by))
  }
}

// Each of the visit's sightings that has gone has left its change of beer, and nothing else has.
spec fn keeps_changes(before: State, after: State, id: Text) -> Bool {
  are_kept = every tap_id: Text {
    if before.sightings.row((tap_id, id)) is some(was)
        and after.sightings.row((tap_id, id)) is none {
      any last_id: Text {
        state.is_newest(after.sightings, tap_id, last_id)
          and after.sightings.row((tap_id, last_id)) is some(last)
          and (last.beer_id == was.beer_id
            or (after.struck_changes.row((id, tap_id)) is some(kept)
              and kept.before_id == last.beer_id
              and kept.after_id == was.beer_id))
      }
    }
  }

  are_kept and every key: (Text, Text) {
    identical(after.struck_changes.row(key), before.struck_changes.row(key))
      or (before.struck_changes.row(key) is none
        and before.sightings.row((key.1, key.0)) is not none
        and after.sightings.row((key.1, key.0)) is none)
  }
}

// Each pitch that has changed has only lost its result, which was this record, its tap's newest,
// and the user's to take back.
spec fn only_reopens(user: User, before: State, after: State, record_id: Text) -> Bool {
  every id: Text {
    identical(after.pitches.row(id), before.pitches.row(id))
      or (before.pitches.row(id) is some(was)
        and after.pitches.row(id) == Pitch { ..was, ending: none }
        and if safeguards.is_valid(before) {
          was.ending is some(ending)
            and ending.record_id == record_id
            and access.may_take_back(user, ending.recorded_by)
            and state.is_newest(before.sightings, was.tap_id, ending.record_id)
        })
  }
}

// Each pitch that has changed is now the only open one for its tap.
spec fn only_fills_free_taps(before: PitchTable, after: PitchTable) -> Bool {
  every id: Text {
    if after.row(id) is some(pitch) {
      identical(before.row(id), after.row(id)) or open_count(after, pitch.tap_id) == 1
    }
  }
}

spec fn open_count(all: PitchTable, tap_id: Text) -> Int {
  all.rows_with(it => it.open, tap_id).size()
}
