// The tests that `State.rules` and `State.invariants` put each change to, given the State before
// and after it. They're the last line of defense: a mutation checks first, and says why it refuses.
import server/members { Members }
import ../share/names { name_key, no_pitch }
import ./roles
import ./rows { Pitch, Sighting, StruckResult, Visit }
import ./state { State }

// ## Who may change what

pub fn only_own_name(before: State, after: State, user_id: Str) -> Bool {
  after.names.all_changes(before.names, (id, _, _) => id == user_id)
}

pub fn only_adds_rivals_beers(before: State, after: State) -> Bool {
  after.beers.all_changes(before.beers, (_, old_beer, new_beer) => {
    old_beer is none and new_beer?.brewer != some(:us)
  })
}

pub fn pitches_are_own(before: State, after: State, user_id: Str) -> Bool {
  after.pitches.all_changes(before.pitches, (_, old_pitch, new_pitch) => {
    old_pitch is not none or new_pitch?.rep_id == user_id
  })
}

pub fn only_reps_and_endings_change(
  before: State,
  after: State,
  user_id: Str,
  is_manager: Bool,
) -> Bool {
  after.pitches.all_changes(before.pitches, (_, old_pitch, new_pitch) => {
    was = old_pitch else return true
    now = new_pitch else return false
    now == Pitch { ..was, rep_id: now.rep_id, ending: now.ending }
      and (is_manager or may_change_ending(after, was, now, user_id))
  })
}

// A rep may take back a result that they recorded, end their own pitch, or win anyone's by a visit.
fn may_change_ending(after: State, was: Pitch, now: Pitch, user_id: Str) -> Bool {
  if was.ending is some(earlier) { return now.ending is none and earlier.recorded_by == user_id }
  ending = now.ending else return true
  is_found_on_visit = ending.outcome is :won
    and after.visits.get(ending.record_id)?.rep_id == user_id
    and after.sightings.get((now.tap_id, ending.record_id))?.beer_id == now.beer_id
  ending.recorded_by == user_id and (was.rep_id == user_id or is_found_on_visit)
}

pub fn only_adds_own_terms(before: State, after: State, user_id: Str) -> Bool {
  after.terms.all_changes(before.terms, (_, old_terms, new_terms) => {
    old_terms is none and new_terms?.owner == user_id
  })
}

pub fn visits_are_own(
  before: State,
  after: State,
  user_id: Str,
  is_manager: Bool,
  now: Moment,
) -> Bool {
  after.visits.all_changes(before.visits, (_, old_visit, new_visit) => {
    was = old_visit else return new_visit?.rep_id == user_id
    taken_back_on = before.settings.today(now)
    was.taken_back_by is none
      and new_visit == Visit { ..was, taken_back_by: Text(user_id), taken_back_on }
      and (was.rep_id == user_id or is_manager)
  })
}

// A rep finds their tap by its number, and by its pub's name and town. If someone else changed one,
// a copy could take its place and be pitched for.
pub fn keeps_colleagues_labels(before: State, after: State, user_id: Str) -> Bool {
  numbers_stay = after.taps.all_changes(before.taps, (id, old_tap, new_tap) => {
    was = old_tap else return true
    now = new_tap else return true
    now.number == was.number or has_no_colleagues_pitch(before, id, user_id)
  })

  numbers_stay and after.pubs.all_changes(before.pubs, (id, old_pub, new_pub) => {
    was = old_pub else return true
    now = new_pub else return true
    if now.name == was.name and now.town == was.town { return true }
    tap_ids = before.taps.all_with_key(it => it.venue, id).keys()
    tap_ids.all(tap_id => has_no_colleagues_pitch(before, tap_id, user_id))
  })
}

fn has_no_colleagues_pitch(book: State, tap_id: Str, user_id: Str) -> Bool {
  book.pitches.all_with_key(it => it.open, tap_id).values().all(pitch => pitch.rep_id == user_id)
}

// ## Handovers

pub fn only_open_pitches_change_hands(before: State, after: State, is_manager: Bool) -> Bool {
  after.pitches.all_changes(before.pitches, (_, old_pitch, new_pitch) => {
    was = old_pitch else return true
    now = new_pitch else return true
    now.rep_id == was.rep_id or (is_manager and was.ending is none and now.ending is none)
  })
}

// The diary goes by these records, even for who made a pitch.
pub fn handovers_are_honest(before: State, after: State, user_id: Str, now: Moment) -> Bool {
  are_recorded = after.pitches.all_changes(before.pitches, (id, old_pitch, new_pitch) => {
    was = old_pitch else return true
    new_pitch is none
      or new_pitch?.rep_id == was.rep_id
      or after.handovers.count_under(id) == before.handovers.count_under(id) + 1
  })

  are_recorded and after.handovers.all_changes(before.handovers, ((id, _), old_row, new_row) => {
    added = new_row else return false
    old_row is none
      and added.recorded_by == user_id
      and added.day == before.settings.today(now)
      and before.pitches.get(id)?.rep_id == added.from_id
      and after.pitches.get(id)?.rep_id == added.to_id
      and added.from_id != added.to_id
  })
}

pub fn handovers_go_to_the_team(before: State, after: State, team: Members) -> Bool {
  after.handovers.all_new_values(
    before.handovers,
    handover => handover.to_id,
    id => team.get(id) is some(member) and not member.invited and not member.disabled,
  )
}

// ## Invitations

// `team` is as the change leaves it. Nothing says which of its rows changed, so this looks at every
// invitation that's waiting.
pub fn inviters_are_managers(before: State, after: State, team: Members) -> Bool {
  are_managers = after.inviters.all().values().all(id => {
    team.get(id) is some(sender)
      and roles.with_rank(sender.role) is :manager
      and not sender.disabled
  })

  // Forgetting who sent one doesn't end it.
  are_managers and after.inviters.all_changes(before.inviters, (id, _, new_sender) => {
    new_sender is not none or team.get(id)?.invited != true
  })
}

// ## Names

pub fn people_are_told_apart(before: State, after: State) -> Bool {
  after.names.all_new_values(
    before.names,
    name => name_key(name),
    key => key != name_key(no_pitch)
      and after.names.all().values().count(name => name_key(name) == key) <= 1,
  )
}

// A name with an empty key would be the same as a blank.
pub fn new_names_have_keys(before: State, after: State) -> Bool {
  after.pubs.all_new_values(before.pubs, venue => venue.name, name => name_key(name) != "")
    and after.beers.all_new_values(before.beers, beer => beer.name, name => name_key(name) != "")
    and after.names.all_new_values(before.names, name => name, name => name_key(name) != "")
}

pub fn pubs_are_listed_once(before: State, after: State) -> Bool {
  after.pubs.all_new_values(
    before.pubs,
    venue => venue.identity(),
    identity => after.pubs.count_by(it => it.identity, identity) <= 1,
  )
}

pub fn beers_are_listed_once(before: State, after: State) -> Bool {
  after.beers.all_new_values(
    before.beers,
    beer => name_key(beer.name),
    key => after.beers.count_by(it => it.name, key) <= 1,
  )
}

// ## A tap's history

pub fn sightings_are_honest(before: State, after: State, user_id: Str, now: Moment) -> Bool {
  after.sightings.all_changes(before.sightings, (_, old_sighting, new_sighting) => {
    added = new_sighting else return true
    old_sighting is none
      and added.recorded_by == user_id
      and added.recorded_on == before.settings.today(now)
      and (added.day == added.recorded_on or added.waiting_days is not none)
  })
}

pub fn ids_are_in_order(before: State, after: State) -> Bool {
  after.sightings.all_changes(before.sightings, ((tap_id, id), _, new_sighting) => {
    if new_sighting is none { return true }
    if state.newest(after.sightings, tap_id)?.0 != id { return false }
    (last_id, _) = state.newest(before.sightings, tap_id) else return true
    last_id < id
  })
}

pub fn days_are_in_order(before: State, after: State) -> Bool {
  after.sightings.all_changes(before.sightings, ((tap_id, _), _, new_sighting) => {
    added = new_sighting else return true
    (_, last) = state.newest(before.sightings, tap_id) else return true
    last.day <= added.day
  })
}

pub fn visits_are_recent(before: State, after: State, now: Moment) -> Bool {
  after.visits.all_new_values(
    before.visits,
    visit => visit.day,
    day => 0 <= Int(before.settings.today(now).day_number()) - Int(day.day_number()) <= 365,
  )
}

pub fn only_visits_confirm(before: State, after: State) -> Bool {
  after.sightings.all_changes(before.sightings, ((_, id), _, new_sighting) => {
    added = new_sighting else return true
    days = added.waiting_days else return true
    days == before.settings.waiting_days
      and after.visits.get(id)?.day == added.day
      and not before.visits.has(id)
  })
}

pub fn wins_change_the_beer(before: State, after: State) -> Bool {
  after.sightings.all_changes(before.sightings, ((tap_id, _), _, new_sighting) => {
    added = new_sighting else return true
    added.pitch_id is none
      or (state.newest(before.sightings, tap_id) is some((_, last))
        and last.beer_id != added.beer_id)
  })
}

pub fn only_newest_go(before: State, after: State, user_id: Str, is_manager: Bool) -> Bool {
  after.sightings.all_changes(before.sightings, ((tap_id, id), old_sighting, new_sighting) => {
    if new_sighting is not none { return true }
    is_newest = if state.newest(after.sightings, tap_id) is some((last_id, _)) {
      last_id < id
    } else {
      true
    }

    is_newest and (old_sighting?.recorded_by == user_id or is_manager)
  })
}

// What a visit found may be a loss, which a rep could otherwise erase once it had been forgotten.
pub fn only_recent_findings_go(before: State, after: State, now: Moment) -> Bool {
  after.sightings.all_changes(before.sightings, ((tap_id, id), old_sighting, _) => {
    was = old_sighting else return true
    not is_from_visit(tap_id, id, was)
      or Int(before.settings.today(now).day_number()) <= Int(was.recorded_on.day_number()) + 7
  })
}

// A tap's first sighting never has a waiting period, but a proof starts from any rows at all.
fn is_from_visit(tap_id: Str, id: Str, sighting: Sighting) -> Bool {
  sighting.waiting_days is not none and id != tap_id
}

pub fn only_newest_results_go(before: State, after: State) -> Bool {
  after.pitches.all_changes(before.pitches, (_, old_pitch, new_pitch) => {
    was = old_pitch else return true
    ending = was.ending else return true
    if new_pitch?.ending is not none { return true }
    (last_id, _) = state.newest(after.sightings, was.tap_id) else return true
    last_id <= ending.record_id
  })
}

// Otherwise a visit that's struck out could still count a win, or a loss could go with no trace.
pub fn visits_go_whole(before: State, after: State) -> Bool {
  none_left = after.visits.all_changes(before.visits, (id, _, new_visit) => {
    visit = new_visit else return true
    tap_ids = after.taps.all_with_key(it => it.venue, visit.pub_id).keys()
    visit.taken_back_by is none or tap_ids.all(tap_id => not after.sightings.has((tap_id, id)))
  })

  none_left and after.sightings.all_changes(before.sightings, ((_, id), old_sighting, _) => {
    old_sighting?.waiting_days is none or after.visits.get(id)?.taken_back_by is not none
  })
}

// Every screen reads a tap's history, and would fail for everyone if one had none.
pub fn taps_keep_their_start(before: State, after: State) -> Bool {
  after.taps.all_changes(before.taps, (id, old_tap, _) => {
    old_tap is not none or after.sightings.has((id, id))
  })
    and after.sightings.all_changes(before.sightings, ((tap_id, id), _, new_sighting) => {
      new_sighting is not none or id != tap_id or not after.taps.has(tap_id)
    })
}

// So the diary explains every figure. That a sighting's pitch was won by it is `wins_are_seen`.
pub fn sightings_have_a_source(before: State, after: State) -> Bool {
  after.sightings.all_changes(before.sightings, ((tap_id, id), _, new_sighting) => {
    added = new_sighting else return true
    if added.waiting_days is none {
      return added.pitch_id is not none or (id == tap_id and not before.taps.has(tap_id))
    }

    visit = after.visits.get(id) else return false
    visit.taken_back_by is none and after.taps.get(tap_id)?.pub_id == visit.pub_id
  })
}

// Its history would go with it, to a diary that has none of its visits.
pub fn taps_stay_put(before: State, after: State) -> Bool {
  after.taps.all_changes(before.taps, (_, old_tap, new_tap) => {
    old_tap is none or new_tap is none or new_tap?.pub_id == old_tap?.pub_id
  })
}

// ## What's taken back

pub fn struck_changes_stay(before: State, after: State) -> Bool {
  are_kept = after.sightings.all_changes(before.sightings, ((tap_id, id), old_sighting, _) => {
    was = old_sighting else return true
    if not is_from_visit(tap_id, id, was) { return true }
    (_, last) = state.newest(after.sightings, tap_id) else return false
    last.beer_id == was.beer_id
      or (after.struck_changes.get((id, tap_id)) is some(kept)
        and kept.before_id == last.beer_id
        and kept.after_id == was.beer_id)
  })

  are_kept
    and after.struck_changes.all_changes(before.struck_changes, ((id, tap_id), old_row, _) => {
      old_row is none
        and before.sightings.has((tap_id, id))
        and not after.sightings.has((tap_id, id))
    })
}

// If a visit won the pitch, it's the visit that stays.
pub fn struck_results_stay(before: State, after: State, user_id: Str, now: Moment) -> Bool {
  are_kept = after.pitches.all_changes(before.pitches, (id, old_pitch, new_pitch) => {
    ending = old_pitch?.ending else return true
    new_pitch?.ending == ending
      or before.visits.has(ending.record_id)
      or after.struck_results.get((id, ending.record_id)) == StruckResult {
        ending,
        taken_back_by: user_id,
        taken_back_on: before.settings.today(now),
      }
  })

  are_kept
    and after.struck_results.all_changes(before.struck_results, ((id, record_id), old_row, _) => {
      old_row is none
        and before.pitches.get(id)?.ending?.record_id == record_id
        and after.pitches.get(id)?.ending is none
    })
}

// ## How rows agree

pub fn one_open_pitch_a_tap(before: State, after: State) -> Bool {
  after.pitches.all_changes(before.pitches, (_, _, new_pitch) => {
    pitch = new_pitch else return true
    pitch.ending is not none or after.pitches.count_by(it => it.open, pitch.tap_id) <= 1
  })
}

pub fn pitched_beers_are_ours(before: State, after: State) -> Bool {
  State { beers, pitches, .. } = after
  are_ours = pitches.all_new_values(before.pitches, pitch => pitch.beer_id, id => after.is_ours(id))
  are_ours and beers.all_changes(before.beers, (id, _, _) => {
    after.is_ours(id) or pitches.count_by(it => it.beer, id) == 0
  })
}

// A change to either row is tested from both ends, since it may have left the other behind.
pub fn wins_are_seen(before: State, after: State) -> Bool {
  pitches_agree = after.pitches.all_changes(before.pitches, (id, old_pitch, _) => {
    if not has_its_sighting(after, id) { return false }
    was = old_pitch else return true
    ending = was.ending else return true
    has_its_pitch(after, was.tap_id, ending.record_id)
  })

  pitches_agree
    and after.sightings.all_changes(before.sightings, ((tap_id, id), old_sighting, _) => {
      if not has_its_pitch(after, tap_id, id) { return false }
      pitch_id = old_sighting?.pitch_id else return true
      has_its_sighting(after, pitch_id)
    })
}

// If this pitch was won, then its beer was seen on its tap, by a sighting that names it.
fn has_its_sighting(book: State, id: Text) -> Bool {
  pitch = book.pitches.get(id) else return true
  ending = pitch.ending else return true
  if ending.outcome is not :won { return true }
  sighting = book.sightings.get((pitch.tap_id, ending.record_id)) else return false
  sighting.pitch_id == id
    and sighting.beer_id == pitch.beer_id
    and sighting.recorded_by == ending.recorded_by
}

// If this sighting names a pitch, then that was won by it.
fn has_its_pitch(book: State, tap_id: Text, id: Text) -> Bool {
  pitch_id = book.sightings.get((tap_id, id))?.pitch_id else return true
  pitch = book.pitches.get(pitch_id) else return false
  ending = pitch.ending else return false
  pitch.tap_id == tap_id and ending.outcome is :won and ending.record_id == id
}

pub fn pubs_exist(before: State, after: State) -> Bool {
  State { pubs, taps, .. } = after
  are_found = taps.all_new_values(before.taps, tap => tap.pub_id, id => pubs.has(id))
  are_found and pubs.all_changes(before.pubs, (id, _, _) => {
    pubs.has(id) or taps.count_by(it => it.venue, id) == 0
  })
}

pub fn taps_exist(before: State, after: State) -> Bool {
  State { taps, sightings, pitches, .. } = after
  are_found = pitches.all_new_values(before.pitches, pitch => pitch.tap_id, id => taps.has(id))
    and sightings.all_changes(before.sightings, ((id, _), _, seen) => seen is none or taps.has(id))
  are_found and taps.all_changes(before.taps, (id, _, _) => {
    taps.has(id) or (pitches.count_by(it => it.tap, id) == 0 and sightings.count_under(id) == 0)
  })
}

pub fn beers_exist(before: State, after: State) -> Bool {
  State { beers, sightings, .. } = after
  none_removed = beers.all_changes(before.beers, (id, _, _) => beers.has(id))
  none_removed
    and sightings.all_new_values(
      before.sightings,
      seen => seen.beer_id,
      beer_id => {
        id = beer_id else return true
        beers.has(id)
      },
    )
}

// ## What's true of all the rows

// The tests above only look at the rows that have changed. This is what they add up to.
pub spec fn is_valid(book: State) -> Bool {
  all_pitched_beers_are_ours(book)
    and all_wins_are_seen(book)
    and all_taps_exist(book)
    and all_beers_exist(book)
}

pub spec fn all_pitched_beers_are_ours(book: State) -> Bool {
  every id: Text {
    if book.pitches.row(id) is some(pitch) { book.beers.row(pitch.beer_id)?.brewer == some(:us) }
  }
}

pub spec fn all_wins_are_seen(book: State) -> Bool {
  have_sightings = every id: Text {
    if book.pitches.row(id) is some(pitch)
        and pitch.ending is some(ending)
        and ending.outcome is :won {
      book.sightings.row((pitch.tap_id, ending.record_id)) is some(sighting)
        and sighting.pitch_id == id
        and sighting.beer_id == pitch.beer_id
        and sighting.recorded_by == ending.recorded_by
    }
  }

  have_sightings and every key: (Text, Text) {
    if book.sightings.row(key) is some(sighting) and sighting.pitch_id is some(id) {
      book.pitches.row(id) is some(pitch)
        and pitch.tap_id == key.0
        and pitch.ending is some(ending)
        and ending.outcome is :won
        and ending.record_id == key.1
    }
  }
}

pub spec fn all_taps_exist(book: State) -> Bool {
  for_pitches = every id: Text {
    if book.pitches.row(id) is some(pitch) { book.taps.row(pitch.tap_id) is not none }
  }

  for_pitches and every key: (Text, Text) {
    if book.sightings.row(key) is not none { book.taps.row(key.0) is not none }
  }
}

pub spec fn all_beers_exist(book: State) -> Bool {
  every key: (Text, Text) {
    if book.sightings.row(key) is some(sighting) and sighting.beer_id is some(id) {
      book.beers.row(id) is not none
    }
  }
}

pub proof fn an_empty_book_is_valid() { claim is_valid(State {}) }
