// What the tests in src/safeguards/ share. They break each rule on purpose. The mutations never do,
// so nothing else would notice if a rule were weakened or removed.
import time { Date }
import server/private_rows { Private }
import ./rows { Beer, Ending, Pub, StruckChange, Tap, Terms, WaitingDays }

const manager = Role.manager.rank()
const today = Date { year: 1970, month: 1, day: 1 }
const tomorrow = Date { year: 1970, month: 1, day: 2 }
const last_year = Date { year: 1969, month: 1, day: 1 }

// We brew Curlew, and a rival brews Crown, which is on the Fleece's only tap. Ann has an open
// pitch for that.
fn sample_book() -> State {
  var book = State {}
  book.beers.insert("curlew", Beer { name: "Curlew", brewer: :us })
  book.beers.insert("crown", Beer { name: "Crown", brewer: :rival("Northgate") })
  book.pubs.insert("fleece", Pub { name: "The Fleece", town: "Otley" })
  book.taps.insert("tap", Tap { pub_id: "fleece", number: 1 })
  book.sightings.insert(("tap", "1"), sighting("ann", "crown"))
  book.visits.insert("1", Visit { pub_id: "fleece", rep_id: "ann", day: today })
  book.pitches.insert("anns", pitch_by("ann"))
  book.terms.insert("anns", Private("ann", Terms { text: "£80 a cask" }))
  book
}

fn pitch_by(rep_id: Str) -> Pitch {
  Pitch { tap_id: "tap", beer_id: "curlew", rep_id, opened: today }
}

fn log_visit(edit book: State, rep_id: Str, beer_id: Str, waiting_days: WaitingDays = 28) {
  book.visits.put("2", Visit { pub_id: "fleece", rep_id, day: today })
  book.sightings.put(("tap", "2"), Sighting { ..sighting(rep_id, beer_id), waiting_days })
}

// A visit finds `beer_id` on the tap, and is said to win Ann's pitch.
fn win_by_visit(edit book: State, rep_id: Str, beer_id: Str) {
  log_visit(edit book, rep_id, beer_id)
  _ = book.sightings.update(("tap", "2"), seen => { seen.pitch_id = "anns" })
  ending = Ending {
    outcome: :won,
    record_id: "2",
    recorded_by: rep_id,
    day: today,
    against_id: "crown",
  }

  book.pitches.put("anns", Pitch { ..pitch_by("ann"), ending })
}

fn strike_out(edit book: State, id: Str) {
  _ = book.visits.update(id, visit => {
    (visit.taken_back_by, visit.taken_back_on) = (copy visit.rep_id, today)
  })
}

const crown_to_curlew = StruckChange { number: 1, before_id: "crown", after_id: "curlew" }

// Takes back the visit that `log_visit` adds, which found Curlew.
fn take_back_visit(edit book: State) {
  strike_out(edit book, "2")
  book.sightings.remove(("tap", "2"))
  book.struck_changes.put(("2", "tap"), crown_to_curlew)
}

fn declined(pitch: Pitch) -> Pitch {
  Pitch {
    ..pitch,
    ending: Ending {
      outcome: :declined,
      record_id: "2",
      recorded_by: pitch.rep_id,
      day: today,
      against_id: none,
    },
  }
}

fn sighting(recorded_by: Str, beer_id: Str) -> Sighting {
  Sighting { beer_id: Text(beer_id), day: today, recorded_on: today, recorded_by }
}

// Returns the name of the first rule that `user_id` breaks by making this edit to `before`.
fn broken_rule(before: State, user_id: Str, role: Int = 0, make_edit: fn(edit State)) -> Text? {
  var after = copy before, tx = saved_state.fake_tx(user_id, Moment.epoch(), role)
  make_edit(edit after)
  saved_state.run_rules(before, after, edit tx)
  tx.broken_rule.map(error => "{error.text()}")
}

// Returns whether the rules let `user_id` make this edit to the sample.
fn is_allowed(user_id: Str, role: Int = 0, make_edit: fn(edit State)) -> Bool {
  broken_rule(sample_book(), user_id, role, make_edit) is none
}
