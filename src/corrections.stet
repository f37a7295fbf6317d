// Taking back what was recorded by mistake. Only a tap's newest record can go, since each later one
// was made by someone who was going by it.
import calls
import server/backend { Tx, User }
import ./access
import ./pitches
import ./rows { Pitch, Visit }
import ./state { State }
import ./taps

pub table Obstacle   | message: Str {
  already_taken_back | "That has already been taken back."
  has_newer_record   | "Something newer has been recorded since. Log a visit to put it right."
  has_new_pitch      | "That would reopen a pitch for a tap that now has another."
  won_by_visit       | "A visit won this pitch, so take back the visit."
}

// The taps that a visit checked.
fn taps_of(db: State, visit_id: Str, visit: Visit) -> List<Text> {
  taps.ids_at(db, visit.pub_id).filter(tap_id => db.sightings.has((tap_id, visit_id)))
}

// Returns why the visit can't be taken back, or none if it can. The diary asks this too.
pub fn visit_obstacle(db: State, id: Str, visit: Visit) -> Obstacle? {
  if visit.taken_back_by is not none { return :already_taken_back }
  for tap_id in taps_of(db, id, visit) {
    if sighting_obstacle(db, tap_id, id) is some(obstacle) { return obstacle }
  }

  none
}

// The same for a pitch's result.
pub fn result_obstacle(db: State, pitch: Pitch, record_id: Str) -> Obstacle? {
  ending = pitch.ending else return :already_taken_back
  if ending.record_id != record_id { return :already_taken_back }
  if db.visits.has(record_id) { return :won_by_visit }
  if ending.outcome is :won { return sighting_obstacle(db, pitch.tap_id, record_id) }
  if pitches.open_for(db, pitch.tap_id) is not none { return :has_new_pitch }
  none
}

fn sighting_obstacle(db: State, tap_id: Str, id: Str) -> Obstacle? {
  (latest_id, latest) = taps.latest(db, tap_id)
  if latest_id != id { return :has_newer_record }
  if latest.pitch_id is not none and pitches.open_for(db, tap_id) is not none {
    return :has_new_pitch
  }

  none
}

export mutation take_back_visit(user: User, edit db: State, edit tx: Tx, id: Text) {
  visit = access.visit_to_take_back(db, user, id)
  if visit_obstacle(db, id, visit) is some(obstacle) { fail calls.invalid(obstacle.message) }
  for tap_id in taps_of(db, id, visit) {
    if db.sightings.get((tap_id, id))?.pitch_id is some(pitch_id) { reopen(edit db, pitch_id) }
    db.sightings.remove((tap_id, id))
  }

  db.visits.put(id, Visit { ..visit, taken_back_by: tx.user_id })
}

// `record_id` names the result, so that a late call can't take back a newer one.
export mutation take_back_result(user: User, edit db: State, pitch_id: Text, record_id: Text) {
  pitch = access.pitch_to_reopen(db, user, pitch_id)
  if result_obstacle(db, pitch, record_id) is some(obstacle) {
    fail calls.invalid(obstacle.message)
  }

  db.sightings.remove((pitch.tap_id, record_id))
  reopen(edit db, pitch_id)
}

fn reopen(edit db: State, pitch_id: Str) {
  _ = db.pitches.update(pitch_id, pitch => { pitch.ending = none })
}
