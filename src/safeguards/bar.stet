// The rules about beers, pubs and taps.
part of safeguards

pub inline fn bar_rules(before: State, after: State, edit tx: Tx) {
  (user_id, is_manager) = (copy tx.user_id, is_by_manager(tx))

  beers_kept = tx.keeps_rule(
    "only a manager lists a beer as ours, or edits one",
    only_adds_rivals_beers(before, after) or is_manager,
  )
  proved require beers_kept

  labels_kept = tx.keeps_rule(
    "only a manager changes the tap number, pub name or town of a colleague's open pitch",
    keeps_colleagues_labels(before, after, user_id) or is_manager,
  )
  proved require labels_kept

  taps_kept = tx.keeps_rule("a tap stays at its pub", taps_stay_put(before, after))
  proved require taps_kept

  tx.guard_rule(
    "a tap and its first sighting are added and removed together",
    taps_keep_their_start(before, after),
  )
}

fn only_adds_rivals_beers(before: State, after: State) -> Bool {
  after.beers.all_changes(before.beers, (_, old_beer, new_beer) => {
    old_beer is none and new_beer?.brewer != some(:us)
  })
}

// A rep finds their tap by its number, and by its pub's name and town. If someone else changed one,
// a copy could take its place and be pitched for.
fn keeps_colleagues_labels(before: State, after: State, user_id: Str) -> Bool {
  numbers_stay = after.taps.all_changes(before.taps, (id, old_tap, new_tap) => {
    was = old_tap else return true
    now = new_tap else return true
    now.number == was.number or has_no_colleagues_pitch(before, id, user_id)
  })

  numbers_stay and after.pubs.all_changes(before.pubs, (id, old_pub, new_pub) => {
    was = old_pub else return true
    now = new_pub else return true
    if now.name == was.name and now.town == was.town { return true }
    tap_ids = before.taps.all_with_key(it => it.venue, id).keys()
    tap_ids.all(tap_id => has_no_colleagues_pitch(before, tap_id, user_id))
  })
}

fn has_no_colleagues_pitch(book: State, tap_id: Str, user_id: Str) -> Bool {
  book.pitches.all_with_key(it => it.open, tap_id).values().all(pitch => pitch.rep_id == user_id)
}

// Its history would go with it, to a diary that has none of its visits.
fn taps_stay_put(before: State, after: State) -> Bool {
  after.taps.all_changes(before.taps, (_, old_tap, new_tap) => {
    old_tap is none or new_tap is none or new_tap?.pub_id == old_tap?.pub_id
  })
}

// Every screen reads a tap's history, and would fail for everyone if one had none.
fn taps_keep_their_start(before: State, after: State) -> Bool {
  after.taps.all_changes(before.taps, (id, old_tap, _) => {
    old_tap is not none or after.sightings.has((id, id))
  })
    and after.sightings.all_changes(before.sightings, ((tap_id, id), _, new_sighting) => {
      new_sighting is not none or id != tap_id or not after.taps.has(tap_id)
    })
}
