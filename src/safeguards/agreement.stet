// The rules about how rows agree with each other. A new release also tests these on the rows that
// it starts with.
part of safeguards

// The four that say `guard_rule` make up `is_valid`, which `State.rules` proves that every mutation
// keeps.
pub inline fn agreement_rules(before: State, after: State, edit checks: Checks) {
  one_pitch_kept =
    checks.keeps_rule("a tap never has two open pitches", one_open_pitch_a_tap(before, after))
  proved require one_pitch_kept

  checks.guard_rule("only our own beers are pitched", pitched_beers_are_ours(before, after))

  checks.guard_rule(
    "a won pitch and the sighting that won it name each other",
    wins_are_seen(before, after),
  )

  pubs_kept = checks.keeps_rule("a tap's pub is in the book", pubs_exist(before, after))
  proved require pubs_kept

  checks.guard_rule("a tap that has a history is in the book", taps_exist(before, after))

  checks.guard_rule("a beer that has been seen is in the book", beers_exist(before, after))

  // Those four tests of the changed rows are enough to show each part of `is_valid`.
  spec is_checked = is_valid(before) and checks.have_passed()
  proved require if is_checked { all_pitched_beers_are_ours(after) }
  proved require if is_checked { all_wins_are_seen(after) }
  proved require if is_checked { all_taps_exist(after) }
  proved require if is_checked { all_beers_exist(after) }
}

fn one_open_pitch_a_tap(before: State, after: State) -> Bool {
  after.pitches.all_changes(before.pitches, (_, _, new_pitch) => {
    pitch = new_pitch else return true
    pitch.ending is not none or after.pitches.count_by(it => it.open, pitch.tap_id) <= 1
  })
}

fn pitched_beers_are_ours(before: State, after: State) -> Bool {
  State { beers, pitches, .. } = after
  are_ours = pitches.all_new_values(before.pitches, pitch => pitch.beer_id, id => after.is_ours(id))
  are_ours and beers.all_changes(before.beers, (id, _, _) => {
    after.is_ours(id) or pitches.count_by(it => it.beer, id) == 0
  })
}

// A change to either row is tested from both ends, since it may have left the other behind.
fn wins_are_seen(before: State, after: State) -> Bool {
  pitches_agree = after.pitches.all_changes(before.pitches, (id, old_pitch, _) => {
    if not has_its_sighting(after, id) { return false }
    was = old_pitch else return true
    ending = was.ending else return true
    has_its_pitch(after, was.tap_id, ending.record_id)
  })

  pitches_agree
    and after.sightings.all_changes(before.sightings, ((tap_id, id), old_sighting, _) => {
      if not has_its_pitch(after, tap_id, id) { return false }
      pitch_id = old_sighting?.pitch_id else return true
      has_its_sighting(after, pitch_id)
    })
}

// If this pitch was won, then its beer was seen on its tap, by a sighting that names it.
fn has_its_sighting(book: State, id: Text) -> Bool {
  pitch = book.pitches.get(id) else return true
  ending = pitch.ending else return true
  if ending.outcome is not :won { return true }
  sighting = book.sightings.get((pitch.tap_id, ending.record_id)) else return false
  sighting.pitch_id == id
    and sighting.beer_id == pitch.beer_id
    and sighting.recorded_by == ending.recorded_by
}

// If this sighting names a pitch, then that was won by it.
fn has_its_pitch(book: State, tap_id: Text, id: Text) -> Bool {
  pitch_id = book.sightings.get((tap_id, id))?.pitch_id else return true
  pitch = book.pitches.get(pitch_id) else return false
  ending = pitch.ending else return false
  pitch.tap_id == tap_id and ending.outcome is :won and ending.record_id == id
}

fn pubs_exist(before: State, after: State) -> Bool {
  State { pubs, taps, .. } = after
  are_found = taps.all_new_values(before.taps, tap => tap.pub_id, id => pubs.has(id))
  are_found and pubs.all_changes(before.pubs, (id, _, _) => {
    pubs.has(id) or taps.count_by(it => it.venue, id) == 0
  })
}

fn taps_exist(before: State, after: State) -> Bool {
  State { taps, sightings, pitches, .. } = after
  are_found = pitches.all_new_values(before.pitches, pitch => pitch.tap_id, id => taps.has(id))
    and sightings.all_changes(before.sightings, ((id, _), _, seen) => seen is none or taps.has(id))
  are_found and taps.all_changes(before.taps, (id, _, _) => {
    taps.has(id) or (pitches.count_by(it => it.tap, id) == 0 and sightings.count_under(id) == 0)
  })
}

fn beers_exist(before: State, after: State) -> Bool {
  State { beers, sightings, .. } = after
  none_removed = beers.all_changes(before.beers, (id, _, _) => beers.has(id))
  none_removed
    and sightings.all_new_values(
      before.sightings,
      seen => seen.beer_id,
      beer_id => {
        id = beer_id else return true
        beers.has(id)
      },
    )
}

// ## What's true of all the rows

// The tests above only look at the rows that have changed. This is what they add up to.
pub spec fn is_valid(book: State) -> Bool {
  all_pitched_beers_are_ours(book)
    and all_wins_are_seen(book)
    and all_taps_exist(book)
    and all_beers_exist(book)
}

pub spec fn all_pitched_beers_are_ours(book: State) -> Bool {
  every id: Text {
    if book.pitches.row(id) is some(pitch) { book.beers.row(pitch.beer_id)?.brewer == some(:us) }
  }
}

pub spec fn all_wins_are_seen(book: State) -> Bool {
  have_sightings = every id: Text {
    if book.pitches.row(id) is some(pitch)
        and pitch.ending is some(ending)
        and ending.outcome is :won {
      book.sightings.row((pitch.tap_id, ending.record_id)) is some(sighting)
        and sighting.pitch_id == id
        and sighting.beer_id == pitch.beer_id
        and sighting.recorded_by == ending.recorded_by
    }
  }

  have_sightings and every key: (Text, Text) {
    if book.sightings.row(key) is some(sighting) and sighting.pitch_id is some(id) {
      book.pitches.row(id) is some(pitch)
        and pitch.tap_id == key.0
        and pitch.ending is some(ending)
        and ending.outcome is :won
        and ending.record_id == key.1
    }
  }
}

pub spec fn all_taps_exist(book: State) -> Bool {
  for_pitches = every id: Text {
    if book.pitches.row(id) is some(pitch) { book.taps.row(pitch.tap_id) is not none }
  }

  for_pitches and every key: (Text, Text) {
    if book.sightings.row(key) is not none { book.taps.row(key.0) is not none }
  }
}

pub spec fn all_beers_exist(book: State) -> Bool {
  every key: (Text, Text) {
    if book.sightings.row(key) is some(sighting) and sighting.beer_id is some(id) {
      book.beers.row(id) is not none
    }
  }
}

pub proof fn an_empty_book_is_valid() { claim is_valid(State {}) }
