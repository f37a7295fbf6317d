// The rules about taking back a visit or a result.
part of safeguards

pub inline fn taking_back_rules(before: State, after: State, edit tx: Tx) {
  (user_id, is_manager) = (copy tx.user_id, is_by_manager(tx))

  history_kept = tx.keeps_rule(
    "only a tap's newest sighting is taken back, by its recorder or a manager",
    only_newest_go(before, after, user_id, is_manager),
  )
  proved require history_kept

  findings_kept = tx.keeps_rule(
    "after the 7th day, only a manager takes back what a visit found",
    only_recent_findings_go(before, after, tx.now) or is_manager,
  )
  proved require findings_kept

  results_kept = only_newest_results_go(before, after)
  tx.guard_rule("a result isn't taken back once its tap has been seen again", results_kept)
  proved require if starts_valid(before, tx) { results_kept }

  tx.guard_rule("a visit and what it found are taken back together", visits_go_whole(before, after))

  changes_kept = tx.keeps_rule(
    "a visit that's taken back keeps each change of beer that it found, for good",
    struck_changes_stay(before, after),
  )
  proved require changes_kept

  struck_kept = struck_results_stay(before, after, user_id, tx.now)
  tx.guard_rule(
    "a result that's taken back is kept for good, with who did that and when",
    struck_kept,
  )
  proved require if starts_valid(before, tx) { struck_kept }
}

fn only_newest_go(before: State, after: State, user_id: Str, is_manager: Bool) -> Bool {
  after.sightings.all_changes(before.sightings, ((tap_id, id), old_sighting, new_sighting) => {
    if new_sighting is not none { return true }
    is_newest = if state.newest(after.sightings, tap_id) is some((last_id, _)) {
      last_id < id
    } else {
      true
    }

    is_newest and (old_sighting?.recorded_by == user_id or is_manager)
  })
}

// What a visit found may be a loss, which a rep could otherwise erase once it had been forgotten.
fn only_recent_findings_go(before: State, after: State, now: Moment) -> Bool {
  after.sightings.all_changes(before.sightings, ((tap_id, id), old_sighting, _) => {
    was = old_sighting else return true
    not was_found_on_visit(tap_id, id, was)
      or Int(before.settings.today(now).day_number()) <= Int(was.recorded_on.day_number()) + 7
  })
}

// A tap's first sighting never comes from a visit, but a proof starts from any rows at all.
fn was_found_on_visit(tap_id: Str, id: Str, sighting: Sighting) -> Bool {
  came_from_visit(sighting) and id != tap_id
}

fn only_newest_results_go(before: State, after: State) -> Bool {
  after.pitches.all_changes(before.pitches, (_, old_pitch, new_pitch) => {
    was = old_pitch else return true
    ending = was.ending else return true
    if new_pitch?.ending is not none { return true }
    (last_id, _) = state.newest(after.sightings, was.tap_id) else return true
    last_id <= ending.record_id
  })
}

// Otherwise a visit that's struck out could still count a win, or a loss could go with no trace.
fn visits_go_whole(before: State, after: State) -> Bool {
  none_left = after.visits.all_changes(before.visits, (id, _, new_visit) => {
    visit = new_visit else return true
    tap_ids = after.taps.all_with_key(it => it.venue, visit.pub_id).keys()
    visit.taken_back_by is none or tap_ids.all(tap_id => not after.sightings.has((tap_id, id)))
  })

  none_left and after.sightings.all_changes(before.sightings, ((_, id), old_sighting, _) => {
    was = old_sighting else return true
    not came_from_visit(was) or after.visits.get(id)?.taken_back_by is not none
  })
}

fn struck_changes_stay(before: State, after: State) -> Bool {
  are_kept = after.sightings.all_changes(before.sightings, ((tap_id, id), old_sighting, _) => {
    was = old_sighting else return true
    if not was_found_on_visit(tap_id, id, was) { return true }
    (_, last) = state.newest(after.sightings, tap_id) else return false
    last.beer_id == was.beer_id
      or (after.struck_changes.get((id, tap_id)) is some(kept)
        and kept.before_id == last.beer_id
        and kept.after_id == was.beer_id)
  })

  are_kept
    and after.struck_changes.all_changes(before.struck_changes, ((id, tap_id), old_row, _) => {
      old_row is none
        and before.sightings.has((tap_id, id))
        and not after.sightings.has((tap_id, id))
    })
}

// If a visit won the pitch, it's the visit that stays. So this looks for the visit's own row, and
// not at the sighting, which goes.
fn struck_results_stay(before: State, after: State, user_id: Str, now: Moment) -> Bool {
  are_kept = after.pitches.all_changes(before.pitches, (id, old_pitch, new_pitch) => {
    ending = old_pitch?.ending else return true
    new_pitch?.ending == ending
      or before.visits.has(ending.record_id)
      or after.struck_results.get((id, ending.record_id)) == StruckResult {
        ending,
        taken_back_by: user_id,
        taken_back_on: before.settings.today(now),
      }
  })

  are_kept
    and after.struck_results.all_changes(before.struck_results, ((id, record_id), old_row, _) => {
      old_row is none
        and before.pitches.get(id)?.ending?.record_id == record_id
        and after.pitches.get(id)?.ending is none
    })
}
