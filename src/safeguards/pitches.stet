// The rules about making a pitch, giving it a result and handing it over.
part of safeguards

pub inline fn pitch_rules(before: State, after: State, edit tx: Tx) {
  (user_id, is_manager) = (copy tx.user_id, is_by_manager(tx))

  pitches_kept =
    tx.keeps_rule("nobody pitches in someone else's name", pitches_are_own(before, after, user_id))
  proved require pitches_kept

  terms_kept = tx.keeps_rule(
    "terms belong to whoever offered them, and never change",
    only_adds_own_terms(before, after, user_id),
  )
  proved require terms_kept

  endings_kept = only_reps_and_endings_change(before, after, user_id, is_manager)
  tx.guard_rule(
    "only a pitch's rep and result change, and its result only by its rep, a manager or a visit",
    endings_kept,
  )
  proved require if starts_valid(before, tx) { endings_kept }

  handing_kept = tx.keeps_rule(
    "only a manager hands a pitch over, and only while it's open",
    only_open_pitches_change_hands(before, after, is_manager),
  )
  proved require handing_kept

  handovers_kept = tx.keeps_rule(
    "a pitch changes hands with a true record of that, which is never edited",
    handovers_are_honest(before, after, user_id, tx.now),
  )
  proved require handovers_kept

  tx.guard_rule(
    "a pitch is only handed to someone who has joined and isn't disabled",
    handovers_go_to_the_team(before, after, tx.members),
  )
}

fn pitches_are_own(before: State, after: State, user_id: Str) -> Bool {
  after.pitches.all_changes(before.pitches, (_, old_pitch, new_pitch) => {
    old_pitch is not none or new_pitch?.rep_id == user_id
  })
}

fn only_adds_own_terms(before: State, after: State, user_id: Str) -> Bool {
  after.terms.all_changes(before.terms, (_, old_terms, new_terms) => {
    old_terms is none and new_terms?.owner == user_id
  })
}

fn only_reps_and_endings_change(
  before: State,
  after: State,
  user_id: Str,
  is_manager: Bool,
) -> Bool {
  after.pitches.all_changes(before.pitches, (_, old_pitch, new_pitch) => {
    was = old_pitch else return true
    now = new_pitch else return false
    now == Pitch { ..was, rep_id: now.rep_id, ending: now.ending }
      and (is_manager or may_change_ending(after, was, now, user_id))
  })
}

// A rep may take back a result that they recorded, end their own pitch, or win anyone's by a visit.
fn may_change_ending(after: State, was: Pitch, now: Pitch, user_id: Str) -> Bool {
  if was.ending is some(earlier) { return now.ending is none and earlier.recorded_by == user_id }
  ending = now.ending else return true
  is_found_on_visit = ending.outcome is :won
    and after.visits.get(ending.record_id)?.rep_id == user_id
    and after.sightings.get((now.tap_id, ending.record_id))?.beer_id == now.beer_id
  ending.recorded_by == user_id and (was.rep_id == user_id or is_found_on_visit)
}

fn only_open_pitches_change_hands(before: State, after: State, is_manager: Bool) -> Bool {
  after.pitches.all_changes(before.pitches, (_, old_pitch, new_pitch) => {
    was = old_pitch else return true
    now = new_pitch else return true
    now.rep_id == was.rep_id or (is_manager and was.ending is none and now.ending is none)
  })
}

// The diary goes by these records, even for who made a pitch.
fn handovers_are_honest(before: State, after: State, user_id: Str, now: Moment) -> Bool {
  are_recorded = after.pitches.all_changes(before.pitches, (id, old_pitch, new_pitch) => {
    was = old_pitch else return true
    new_pitch is none
      or new_pitch?.rep_id == was.rep_id
      or after.handovers.count_under(id) == before.handovers.count_under(id) + 1
  })

  are_recorded and after.handovers.all_changes(before.handovers, ((id, _), old_row, new_row) => {
    added = new_row else return false
    old_row is none
      and added.recorded_by == user_id
      and added.day == before.settings.today(now)
      and before.pitches.get(id)?.rep_id == added.from_id
      and after.pitches.get(id)?.rep_id == added.to_id
      and added.from_id != added.to_id
  })
}

fn handovers_go_to_the_team(before: State, after: State, team: Members) -> Bool {
  after.handovers.all_new_values(
    before.handovers,
    handover => handover.to_id,
    id => team.get(id) is some(member) and not member.invited and not member.disabled,
  )
}
