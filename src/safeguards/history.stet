// The rules about adding to a tap's history, by a visit or a won pitch.
part of safeguards

pub inline fn history_rules(before: State, after: State, edit tx: Tx) {
  (user_id, is_manager) = (copy tx.user_id, is_by_manager(tx))

  visits_kept = tx.keeps_rule(
    "a visit is logged in one's own name, and only they or a manager take it back",
    visits_are_own(before, after, user_id, is_manager, tx.now),
  )
  proved require visits_kept

  visit_days_kept = tx.keeps_rule(
    "a visit isn't dated in the future, or more than 365 days back",
    visits_are_recent(before, after, tx.now),
  )
  proved require visit_days_kept

  sightings_kept = tx.keeps_rule(
    "a sighting says who recorded it and when, and is never edited",
    sightings_are_honest(before, after, user_id, tx.now),
  )
  proved require sightings_kept

  // This can't be proved, since the library promises that ids sort by age but doesn't claim it.
  tx.guard_rule(
    "a new sighting's id sorts after the rest of its tap's",
    ids_are_in_order(before, after),
  )

  days_kept = days_are_in_order(before, after)
  tx.guard_rule("a new sighting isn't dated before its tap's last", days_kept)
  proved require if starts_valid(before, tx) { days_kept }

  wait_kept = tx.keeps_rule(
    "only a new visit can confirm a win, and by the period that's in force",
    only_visits_confirm(before, after),
  )
  proved require wait_kept

  change_kept =
    tx.keeps_rule("winning a pitch changes its tap's beer", wins_change_the_beer(before, after))
  proved require change_kept

  sources_kept = tx.keeps_rule(
    "a tap's later sightings come from a visit to its pub or from a won pitch",
    sightings_have_a_source(before, after),
  )
  proved require sources_kept
}

fn visits_are_own(
  before: State,
  after: State,
  user_id: Str,
  is_manager: Bool,
  now: Moment,
) -> Bool {
  after.visits.all_changes(before.visits, (_, old_visit, new_visit) => {
    was = old_visit else return new_visit?.rep_id == user_id
    taken_back_on = before.settings.today(now)
    was.taken_back_by is none
      and new_visit == Visit { ..was, taken_back_by: Text(user_id), taken_back_on }
      and (was.rep_id == user_id or is_manager)
  })
}

fn visits_are_recent(before: State, after: State, now: Moment) -> Bool {
  after.visits.all_new_values(
    before.visits,
    visit => visit.day,
    day => 0 <= Int(before.settings.today(now).day_number()) - Int(day.day_number()) <= 365,
  )
}

fn sightings_are_honest(before: State, after: State, user_id: Str, now: Moment) -> Bool {
  after.sightings.all_changes(before.sightings, (_, old_sighting, new_sighting) => {
    added = new_sighting else return true
    old_sighting is none
      and added.recorded_by == user_id
      and added.recorded_on == before.settings.today(now)
      and (added.day == added.recorded_on or came_from_visit(added))
  })
}

fn ids_are_in_order(before: State, after: State) -> Bool {
  after.sightings.all_changes(before.sightings, ((tap_id, id), _, new_sighting) => {
    if new_sighting is none { return true }
    if state.newest(after.sightings, tap_id)?.0 != id { return false }
    (last_id, _) = state.newest(before.sightings, tap_id) else return true
    last_id < id
  })
}

fn days_are_in_order(before: State, after: State) -> Bool {
  after.sightings.all_changes(before.sightings, ((tap_id, _), _, new_sighting) => {
    added = new_sighting else return true
    (_, last) = state.newest(before.sightings, tap_id) else return true
    last.day <= added.day
  })
}

fn only_visits_confirm(before: State, after: State) -> Bool {
  after.sightings.all_changes(before.sightings, ((_, id), _, new_sighting) => {
    added = new_sighting else return true
    days = added.waiting_days else return true
    days == before.settings.waiting_days
      and after.visits.get(id)?.day == added.day
      and not before.visits.has(id)
  })
}

fn wins_change_the_beer(before: State, after: State) -> Bool {
  after.sightings.all_changes(before.sightings, ((tap_id, _), _, new_sighting) => {
    added = new_sighting else return true
    added.pitch_id is none
      or (state.newest(before.sightings, tap_id) is some((_, last))
        and last.beer_id != added.beer_id)
  })
}

// So the diary explains every figure. That a sighting's pitch was won by it is `wins_are_seen`.
fn sightings_have_a_source(before: State, after: State) -> Bool {
  after.sightings.all_changes(before.sightings, ((tap_id, id), _, new_sighting) => {
    added = new_sighting else return true
    if not came_from_visit(added) {
      return added.pitch_id is not none or (id == tap_id and not before.taps.has(tap_id))
    }

    visit = after.visits.get(id) else return false
    visit.taken_back_by is none and after.taps.get(tap_id)?.pub_id == visit.pub_id
  })
}
