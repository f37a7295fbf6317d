// These tests break each rule in `State.rules` on purpose. The mutations never do, so nothing else
// would notice if a rule were weakened or removed.

import system
import time { Date }
import ./rows { Ending, Name, WaitingDays }

const manager = Role.manager.rank()
const today = Date { year: 1970, month: 1, day: 1 }
const tomorrow = Date { year: 1970, month: 1, day: 2 }
const last_year = Date { year: 1969, month: 1, day: 1 }

// We brew Curlew, and a rival brews Crown, which is on the Fleece's only tap. Ann has an open
// pitch for that.
fn sample_book() -> State {
  var book = State {}
  book.beers.insert("curlew", Beer { name: "Curlew", brewer: :us })
  book.beers.insert("crown", Beer { name: "Crown", brewer: :rival("Northgate") })
  book.pubs.insert("fleece", Pub { name: "The Fleece", town: "Otley" })
  book.taps.insert("tap", Tap { pub_id: "fleece", number: 1 })
  book.sightings.insert(("tap", "1"), sighting("ann", "crown"))
  book.visits.insert("1", Visit { pub_id: "fleece", rep_id: "ann", day: today })
  book.pitches.insert("anns", pitch_by("ann"))
  book.terms.insert("anns", Private("ann", Terms { text: "£80 a cask" }))
  book
}

fn pitch_by(rep_id: Str) -> Pitch {
  Pitch { tap_id: "tap", beer_id: "curlew", rep_id, opened: today }
}

fn log_visit(edit book: State, rep_id: Str, beer_id: Str, waiting_days: WaitingDays = 28) {
  book.visits.put("2", Visit { pub_id: "fleece", rep_id, day: today })
  book.sightings.put(("tap", "2"), Sighting { ..sighting(rep_id, beer_id), waiting_days })
}

// A visit finds `beer_id` on the tap, and is said to win Ann's pitch.
fn win_by_visit(edit book: State, rep_id: Str, beer_id: Str) {
  log_visit(edit book, rep_id, beer_id)
  _ = book.sightings.update(("tap", "2"), seen => { seen.pitch_id = "anns" })
  ending = Ending {
    outcome: :won,
    record_id: "2",
    recorded_by: rep_id,
    day: today,
    against_id: "crown",
  }

  book.pitches.put("anns", Pitch { ..pitch_by("ann"), ending })
}

fn strike_out(edit book: State, id: Str) {
  _ = book.visits.update(id, visit => {
    (visit.taken_back_by, visit.taken_back_on) = (copy visit.rep_id, today)
  })
}

const crown_to_curlew = StruckChange { number: 1, before_id: "crown", after_id: "curlew" }

// Takes back the visit that `log_visit` adds, which found Curlew.
fn take_back_visit(edit book: State) {
  strike_out(edit book, "2")
  book.sightings.remove(("tap", "2"))
  book.struck_changes.put(("2", "tap"), crown_to_curlew)
}

// Ann takes back the result that `declined` gives her pitch.
fn take_back_refusal(edit book: State) {
  ending = declined(pitch_by("ann")).ending else panic("it has one")
  book.pitches.put("anns", pitch_by("ann"))
  book.struck_results.put(("anns", "2"), StruckResult {
    ending,
    taken_back_by: "ann",
    taken_back_on: today,
  })
}

fn declined(pitch: Pitch) -> Pitch {
  Pitch {
    ..pitch,
    ending: Ending {
      outcome: :declined,
      record_id: "2",
      recorded_by: pitch.rep_id,
      day: today,
      against_id: none,
    },
  }
}

fn sighting(recorded_by: Str, beer_id: Str) -> Sighting {
  Sighting { beer_id: Text(beer_id), day: today, recorded_on: today, recorded_by }
}

// Returns the name of the first rule that `user_id` breaks by making this edit to `before`.
fn broken_rule(before: State, user_id: Str, role: Int = 0, make_edit: fn(edit State)) -> Text? {
  var after = copy before, tx = saved_state.fake_tx(user_id, Moment.epoch(), role)
  make_edit(edit after)
  saved_state.run_rules(before, after, edit tx)
  tx.broken_rule.map(error => "{error.text()}")
}

// Returns whether the rules let `user_id` make this edit to the sample.
fn is_allowed(user_id: Str, role: Int = 0, make_edit: fn(edit State)) -> Bool {
  broken_rule(sample_book(), user_id, role, make_edit) is none
}

test "only a manager can set someone else's name" {
  expect is_allowed("ann", current => current.names.put("ann", "Ann"))
  expect not is_allowed("bo", current => current.names.put("ann", "Ann"))
  expect is_allowed("bo", manager, current => current.names.put("ann", "Ann"))
}

test "only a manager lists a beer as ours, or edits one" {
  (ours, theirs) = (Beer { name: "New", brewer: :us }, Beer { name: "New", brewer: :rival("Oak") })
  expect is_allowed("ann", book => book.beers.put("new", theirs))
  expect not is_allowed("ann", book => book.beers.put("new", ours))
  expect not is_allowed("ann", book => book.beers.put(each("crown", "curlew"), theirs))
  expect is_allowed("max", manager, book => book.beers.put(each("new", "crown"), ours))
}

test "only a manager changes the settings" {
  expect not is_allowed("ann", book => book.settings.waiting_days = 1)
  expect is_allowed("max", manager, book => book.settings.waiting_days = 1)
}

test "a sighting says who recorded it and when, and is never edited" {
  rule = "a sighting says who recorded it and when, and is never edited"
  (anns, book) = (sighting("ann", "curlew"), sample_book())
  expect is_allowed("ann", after => log_visit(edit after, "ann", "curlew"))
  expect broken_rule(book, "bo", after => after.sightings.put(("tap", "2"), anns)) == rule
  expect broken_rule(book, "ann", manager, after => after.sightings.put(("tap", "1"), anns)) == rule

  backdated = Sighting { ..anns, day: last_year, recorded_on: last_year }
  expect broken_rule(book, "ann", after => after.sightings.put(("tap", "2"), backdated)) == rule
}

test "only a visit's sighting is backdated, and only to the visit's day" {
  var book = sample_book()
  book.sightings.put(("tap", "1"), Sighting { ..sighting("ann", "crown"), day: last_year })
  (visit_day, day) = (each(today, last_year), each(today, last_year))
  is_kept = broken_rule(book, "bo", after => {
    after.visits.put("2", Visit { pub_id: "fleece", rep_id: "bo", day: visit_day })
    after.sightings.put(("tap", "2"), Sighting {
      ..sighting("bo", "curlew"),
      day,
      waiting_days: 28,
    })
  }) is none

  expect is_kept == (day == visit_day)

  with_no_visit = Sighting { ..sighting("bo", "curlew"), day: last_year }
  expect broken_rule(book, "bo", after => after.sightings.put(("tap", "2"), with_no_visit))
    == "a sighting says who recorded it and when, and is never edited"
}

test "a new sighting is its tap's newest, by id and by day" {
  rule = "a new sighting's id sorts after the rest of its tap's"
  (anns, book) = (sighting("ann", "curlew"), sample_book())
  expect broken_rule(book, "ann", after => after.sightings.put(("tap", "0"), anns)) == rule
  expect broken_rule(book, "ann", after => {
    after.sightings.put(("tap", "2"), anns)
    after.sightings.put(("tap", "3"), anns)
  }) == rule

  var ahead = sample_book()
  ahead.sightings.put(("tap", "1"), Sighting { ..anns, day: tomorrow, recorded_on: tomorrow })
  expect broken_rule(ahead, "ann", after => after.sightings.put(("tap", "2"), anns))
    == "a new sighting isn't dated before its tap's last"
}

test "a visit isn't dated in the future, or more than 365 days back" {
  too_old = Date { year: 1968, month: 12, day: 31 }
  anns = Visit { pub_id: "fleece", rep_id: "ann", day: each(too_old, last_year, today, tomorrow) }
  expect is_allowed("ann", book => book.visits.put("2", anns)) == [last_year, today].has(anns.day)
}

test "no row refers to a pub, a tap or a beer that isn't in the book" {
  expect not is_allowed("ann", book => book.pubs.remove("fleece"))
  expect not is_allowed("ann", book => book.taps.remove("tap"))
  expect not is_allowed("ann", book => book.sightings.put(("2", "2"), sighting("ann", "crown")))
  expect not is_allowed("ann", book => book.pitches.put("2", Pitch {
    ..pitch_by("ann"),
    tap_id: "2",
  }))

  expect not is_allowed("ann", book => {
    book.taps.put("2", Tap { pub_id: "bull", number: 1 })
    book.sightings.put(("2", "2"), sighting("ann", "crown"))
  })

  expect not is_allowed("max", manager, book => book.beers.remove("crown"))
  expect not is_allowed("ann", book => log_visit(edit book, "ann", "mild"))
}

test "a tap never has two open pitches" {
  expect is_allowed("bo", book => book.pitches.put("bos", declined(pitch_by("bo"))))
  rep_id = each("ann", "bo")
  expect not is_allowed(rep_id, manager, book => book.pitches.put("second", pitch_by(rep_id)))
}

test "nobody pitches in someone else's name" {
  expect not is_allowed("max", manager, book => book.pitches.put("bos", declined(pitch_by("bo"))))
}

test "only a pitch's rep and result change, and its result only by its rep, a manager or a visit" {
  closed = declined(pitch_by("ann"))
  expect is_allowed("ann", book => book.pitches.put("anns", closed))
  expect is_allowed("max", manager, book => book.pitches.put("anns", closed))
  expect not is_allowed("bo", book => book.pitches.put("anns", closed))
  expect not is_allowed("max", manager, book => book.pitches.put("anns", pitch_by("max")))
  expect not is_allowed("ann", book => book.pitches.remove("anns"))

  expect is_allowed("bo", book => win_by_visit(edit book, "bo", "curlew"))
  expect broken_rule(sample_book(), "bo", book => win_by_visit(edit book, "bo", "crown"))
    == "only a pitch's rep and result change, and its result only by its rep, a manager or a visit"
}

test "a won pitch and the sighting that won it name each other" {
  rule = "a won pitch and the sighting that won it name each other"
  var won = sample_book()
  win_by_visit(edit won, "ann", "curlew")
  (pitch, seen) = (won.pitches.get("anns") else panic("it's there"), sighting("ann", "curlew"))

  // Neither is saved without the other, or for another beer.
  book = sample_book()
  expect broken_rule(book, "ann", after => after.pitches.put("anns", pitch)) == rule
  expect broken_rule(book, "ann", after => {
    after.pitches.put("anns", pitch)
    if each(true, false) {
      log_visit(edit after, "ann", "curlew")
    } else {
      after.sightings.put(("tap", "2"), Sighting { ..seen, beer_id: none, pitch_id: "anns" })
    }
  }) == rule

  expect broken_rule(book, "ann", after => {
    if each(true, false) { after.pitches.put("anns", declined(pitch_by("ann"))) }
    after.sightings.put(("tap", "2"), Sighting { ..seen, pitch_id: "anns" })
  }) == rule

  // Whoever may take one back may take back the other.
  expect broken_rule(book, "max", manager, after => {
    after.pitches.put("anns", pitch)
    after.sightings.put(("tap", "2"), Sighting { ..sighting("max", "curlew"), pitch_id: "anns" })
  }) == rule

  // Neither is taken back alone.
  expect broken_rule(won, "ann", after => take_back_visit(edit after)) == rule
  expect broken_rule(won, "ann", after => after.pitches.put("anns", pitch_by("ann"))) == rule
  expect broken_rule(won, "ann", after => {
    take_back_visit(edit after)
    after.pitches.put("anns", pitch_by("ann"))
  }) is none
}

test "winning a pitch changes its tap's beer" {
  var book = sample_book()
  book.sightings.put(("tap", "1"), sighting("ann", "curlew"))
  if each(true, false) { book.sightings.remove(("tap", "1")) }
  expect broken_rule(book, "ann", after => win_by_visit(edit after, "ann", "curlew"))
    == "winning a pitch changes its tap's beer"
}

test "only our own beers are pitched" {
  for_a_rival = declined(Pitch { ..pitch_by("bo"), beer_id: "crown" })
  expect not is_allowed("bo", book => book.pitches.put("bos", for_a_rival))
  sold = Beer { name: "Curlew", brewer: :rival("Northgate") }
  expect not is_allowed("max", manager, book => book.beers.put("curlew", sold))
}

test "terms belong to whoever offered them, and never change" {
  bos = Private("bo", Terms { text: "A free cask" })
  expect is_allowed("bo", book => book.terms.put("bos", bos))
  expect not is_allowed("ann", book => book.terms.put("bos", bos))
  expect not is_allowed("bo", book => book.terms.put("anns", bos))
}

test "only a new visit can confirm a win, and by the period that's in force" {
  expect is_allowed("bo", book => log_visit(edit book, "bo", "curlew"))
  expect not is_allowed("bo", book => log_visit(edit book, "bo", "curlew", waiting_days: 1))
  with_no_visit = Sighting { ..sighting("bo", "curlew"), waiting_days: 28 }
  expect broken_rule(sample_book(), "bo", book => book.sightings.put(("tap", "2"), with_no_visit))
    == "only a new visit can confirm a win, and by the period that's in force"
}

test "only a tap's newest sighting is taken back, by its recorder or a manager" {
  expect is_allowed("ann", book => book.sightings.remove(("tap", "1")))
  expect is_allowed("max", manager, book => book.sightings.remove(("tap", "1")))
  expect not is_allowed("bo", book => book.sightings.remove(("tap", "1")))
  expect not is_allowed("ann", book => {
    book.sightings.remove(("tap", "1"))
    log_visit(edit book, "ann", "crown")
  })
}

test "a visit is logged in one's own name, and only they or a manager take it back" {
  anns = Visit { pub_id: "fleece", rep_id: "ann", day: today }
  expect is_allowed("ann", book => book.visits.put("2", anns))
  expect not is_allowed("max", manager, book => book.visits.put("2", anns))

  for rep_id in ["ann", "bo"] {
    var book = sample_book()
    book.visits.put("2", anns)
    struck_out = Visit { ..anns, taken_back_by: Text(rep_id), taken_back_on: today }
    is_kept = broken_rule(book, rep_id, after => after.visits.put("2", struck_out)) is none
    expect is_kept == (rep_id == "ann")
  }

  expect not is_allowed("ann", book => book.visits.put("1", Visit { ..anns, day: last_year }))
  expect not is_allowed("max", manager, book => book.visits.remove("1"))
}

test "a pub or a beer isn't given another's name, though two that share one can be edited" {
  (venue, beer) =
    (Pub { name: "The ‘Fleece’", town: "Otley" }, Beer { name: "Cur–lew", brewer: :us })
  book = sample_book()
  expect broken_rule(book, "ann", after => after.pubs.put("twin", venue))
    == "a pub isn't listed twice"
  expect broken_rule(book, "max", manager, after => after.beers.put(each("twin", "crown"), beer))
    == "a beer isn't listed twice"

  var with_twins = sample_book()
  with_twins.pubs.put("twin", venue)
  with_twins.beers.put("twin", Beer { ..beer, brewer: :rival("Oak") })
  expect broken_rule(with_twins, "max", manager, after => {
    after.pubs.put("twin", Pub { ..venue, contact: "Maureen" })
    after.beers.put("twin", beer)
  }) is none
}

test "a result isn't taken back once its tap has been seen again" {
  var book = sample_book()
  book.pitches.put("anns", declined(pitch_by("ann")))
  expect broken_rule(book, "ann", after => take_back_refusal(edit after)) is none
  book.sightings.put(("tap", "3"), sighting("bo", "crown"))
  expect broken_rule(book, "ann", manager, after => take_back_refusal(edit after))
    == "a result isn't taken back once its tap has been seen again"
}

test "nobody is given a colleague's name" {
  var book = sample_book()
  book.names.put("ann", "Ann")
  book.names.put("bo", "Bo")
  expect broken_rule(book, "max", manager, after => after.names.put(each("bo", "cy"), "ANN"))
    == "nobody is given a colleague's name"
  expect broken_rule(book, "ann", after => after.names.put("ann", "no-pitch"))
    == "nobody is given a colleague's name"
  expect broken_rule(book, "ann", after => after.names.put("ann", "ANN")) is none
}

test "a new name has something that comparing doesn't ignore, though an old one can stay" {
  table_name = each("pubs", "beers", "names")
  var older = sample_book()
  give_name(edit older, table_name, "-")
  rule = "a new name has something that comparing doesn't ignore"
  for before in [sample_book(), copy older] {
    expect broken_rule(before, "max", manager, after => give_name(edit after, table_name, "..."))
      == rule
  }

  expect broken_rule(older, "max", manager, after => {
    _ = after.pubs.update("fleece", venue => { venue.contact = "Maureen" })
    _ = after.beers.update("crown", beer => { beer.brewer = :us })
  }) is none
}

fn give_name(edit book: State, table_name: Str, name: Name) {
  match table_name {
    "pubs" => _ = book.pubs.update("fleece", venue => { venue.name = name })
    "beers" => _ = book.beers.update("crown", beer => { beer.name = name })
    else => book.names.put("ann", UserName(name))
  }
}

test "a visit and what it found are taken back together" {
  rule = "a visit and what it found are taken back together"
  var book = sample_book()
  log_visit(edit book, "bo", "curlew")
  expect broken_rule(book, "bo", after => strike_out(edit after, "2")) == rule
  expect broken_rule(book, "bo", after => after.sightings.remove(("tap", "2"))) == rule
  expect broken_rule(book, "bo", after => take_back_visit(edit after)) is none
}

test "after the 7th day, only a manager takes back what a visit found" {
  (age, role) = (each(-1, 0, 7, 8, 200), each(0, manager))
  var book = sample_book()
  log_visit(edit book, "bo", "curlew")
  recorded_on = today.plus_days(-age) else panic("it's in range")
  book.sightings.put(("tap", "2"), Sighting {
    ..sighting("bo", "curlew"),
    day: last_year,
    recorded_on,
    waiting_days: 28,
  })

  broken = broken_rule(book, "bo", role, after => take_back_visit(edit after))
  expect (broken is none) == (age <= 7 or role == manager)
}

test "a tap and its first sighting are added and removed together" {
  rule = "a tap and its first sighting are added and removed together"
  (tap, first) = (Tap { pub_id: "fleece", number: 2 }, sighting("ann", "crown"))
  var book = sample_book()
  expect broken_rule(book, "ann", after => after.taps.put("new", tap)) == rule

  book.taps.put("new", tap)
  book.sightings.put(("new", "new"), first)
  expect broken_rule(book, "ann", after => after.sightings.remove(("new", "new"))) == rule
  expect broken_rule(book, "ann", after => {
    after.sightings.remove(("new", "new"))
    after.taps.remove("new")
  }) is none
}

test "an invitation lasts only while its sender is a manager" {
  (role, is_disabled, is_forgotten) = (each(0, manager), each(false, true), each(false, true))
  var tx = saved_state.fake_tx("max", Moment.epoch(), manager), before = sample_book()
  mo = members.add_account(edit tx, "mo", members.no_password(), database).id
  cy = members.add_account(edit tx, "cy", members.no_password(), database).id
  before.inviters.put(cy, mo)

  var after = copy before
  members.set_role(edit tx, mo, role, members.allowed_by_app(), database)
  if is_disabled {
    members.disable(edit tx, mo, members.allowed_by_app(), database)
  }

  if is_forgotten { after.inviters.remove(cy) }
  saved_state.run_rules(before, after, edit tx)
  expect (tx.broken_rule is none) == (role == manager and not is_disabled and not is_forgotten)
}

test "only a manager changes the tap number, pub name or town of a colleague's open pitch" {
  (user_id, role) = each(("ann", 0), ("bo", 0), ("max", manager))
  (is_open, field) = (each(true, false), each("number", "name", "town", "place", "contact"))
  var book = sample_book()
  if not is_open { book.pitches.put("anns", declined(pitch_by("ann"))) }
  broken = broken_rule(book, user_id, role, after => {
    _ = match field {
      "number" => after.taps.update("tap", tap => { tap.number = 9 })
      "place" => after.taps.update("tap", tap => { tap.place = "Snug" })
      "name" => after.pubs.update("fleece", venue => { venue.name = "THE FLEECE" })
      "town" => after.pubs.update("fleece", venue => { venue.town = "Ilkley" })
      else => after.pubs.update("fleece", venue => { venue.contact = "Maureen" })
    }
  })

  expect (broken is not none)
    == (user_id == "bo" and is_open and field is "number" | "name" | "town")
}

test "a tap's later sightings come from a visit to its pub or from a won pitch" {
  rule = "a tap's later sightings come from a visit to its pub or from a won pitch"
  var book = sample_book()
  book.pubs.put("bull", Pub { name: "Black Bull", town: "Ilkley" })
  emptied = Sighting { ..sighting("bo", "crown"), beer_id: none }
  expect broken_rule(
    book,
    "bo",
    each(0, manager),
    after => after.sightings.put(("tap", "2"), emptied),
  ) == rule

  // It isn't enough that a visit has the same id, if that's at another pub or was logged earlier.
  expect broken_rule(book, "bo", after => {
    log_visit(edit after, "bo", "curlew")
    _ = after.visits.update("2", visit => { visit.pub_id = "bull" })
  }) == rule

  book.visits.put("2", Visit { pub_id: "fleece", rep_id: "bo", day: today })
  expect broken_rule(book, "bo", after => after.sightings.put(("tap", "2"), emptied)) == rule

  // Nor is the id of a first sighting, on a tap that's in the book already.
  expect broken_rule(book, "bo", after => after.sightings.put(("tap", "tap"), emptied)) == rule
}

test "a tap stays at its pub" {
  var book = sample_book()
  book.pubs.put("bull", Pub { name: "Black Bull", town: "Ilkley" })
  moved = Tap { pub_id: "bull", number: 1 }
  expect broken_rule(book, "ann", each(0, manager), after => after.taps.put("tap", moved))
    == "a tap stays at its pub"
}

// ## What's taken back

test "a visit is taken back once, and says on what day" {
  var book = sample_book()
  book.visits.put("2", Visit { pub_id: "fleece", rep_id: "ann", day: last_year })
  day = each(some(today), none, some(last_year))
  broken = broken_rule(book, "ann", after => {
    strike_out(edit after, "2")
    _ = after.visits.update("2", visit => { visit.taken_back_on = day })
  })

  expect (broken is none) == (day == today)

  strike_out(edit book, "2")
  expect broken_rule(book, "max", manager, after => {
    _ = after.visits.update("2", visit => { visit.taken_back_by = "max" })
  }) is not none
}

test "a visit that's taken back keeps each change of beer that it found, for good" {
  rule = "a visit that's taken back keeps each change of beer that it found, for good"
  var book = sample_book()
  log_visit(edit book, "bo", "curlew")
  slip = each(
    none,
    some(StruckChange { ..crown_to_curlew, before_id: none }),
    some(StruckChange { ..crown_to_curlew, after_id: none }),
  )
  var struck = copy book
  take_back_visit(edit struck)
  for before in [copy book, copy struck] {
    expect broken_rule(before, "bo", after => {
      take_back_visit(edit after)
      after.struck_changes.remove(("2", "tap"))
      if slip is some(row) { after.struck_changes.put(("2", "tap"), row) }
    }) == rule
  }

  expect broken_rule(book, "bo", after => after.struck_changes.put(("2", "tap"), crown_to_curlew))
    == rule
}

test "a result that's taken back is kept for good, with who did that and when" {
  rule = "a result that's taken back is kept for good, with who did that and when"
  slip = each("gone", "remark", "who", "day")
  var closed = sample_book()
  closed.pitches.put("anns", declined(pitch_by("ann")))
  var struck = copy closed
  take_back_refusal(edit struck)
  for before in [copy closed, copy struck] {
    expect broken_rule(before, "ann", after => {
      take_back_refusal(edit after)
      if slip == "gone" { after.struck_results.remove(("anns", "2")) }
      _ = after.struck_results.update(("anns", "2"), kept => match slip {
        "remark" => kept.ending.remark = "Too dear"
        "who" => kept.taken_back_by = "bo"
        else => kept.taken_back_on = last_year
      })
    }) == rule
  }

  // Nor can a manager write over a result, or anyone strike out one that was never there.
  expect broken_rule(closed, "max", manager, after => {
    after.pitches.put("anns", Pitch { ..declined(pitch_by("max")), rep_id: "ann" })
  }) == rule

  expect broken_rule(sample_book(), "ann", after => take_back_refusal(edit after)) == rule
}

// ## Handovers

// Returns their id. Hashing a password needs an open store, though nothing is saved in it.
fn add_joined(edit tx: saved_state.Tx, name: Str) -> Text {
  with Fs, Disk, FileInfo, FileControl = system.FakeDisk.new() {
    with saved_state.Store = database.open(store_options) {
      members.add_account(edit tx, name, members.hash_password("a-password", database), database).id
    }
  }
}

// Max, with this role, hands Ann's pitch to Bo, and makes a slip. Returns the rule that's broken.
fn broken_by_handover(before: State, role: Int = manager, slip: fn(edit State)) -> Text? {
  var after = copy before, tx = saved_state.fake_tx("max", Moment.epoch(), role)
  bo = add_joined(edit tx, "bo")
  _ = after.pitches.update("anns", pitch => { pitch.rep_id = copy bo })
  after.handovers.put(("anns", "2"), Handover { ..anns_to_bo, to_id: bo })
  slip(edit after)
  saved_state.run_rules(before, after, edit tx)
  tx.broken_rule.map(error => "{error.text()}")
}

const anns_to_bo = Handover { from_id: "ann", to_id: "bo", day: today, recorded_by: "max" }

test "only a manager hands a pitch over, and only while it's open" {
  rule = "only a manager hands a pitch over, and only while it's open"
  var book = sample_book()
  expect broken_by_handover(book, _ => {}) is none
  expect broken_by_handover(book, 0, _ => {}) == rule
  expect broken_by_handover(book, after => {
    _ = after.pitches.update("anns", pitch => { pitch = declined(pitch) })
  }) == rule

  book.pitches.put("anns", declined(pitch_by("ann")))
  expect broken_by_handover(book, after => {
    if each(true, false) {
      _ = after.pitches.update("anns", pitch => { pitch.ending = none })
    }
  }) == rule
}

test "a pitch that's handed over keeps its tap, its beer and its day" {
  field = each("tap", "beer", "day")
  expect broken_by_handover(sample_book(), after => {
    _ = after.pitches.update("anns", pitch => match field {
      "tap" => pitch.tap_id = "2"
      "beer" => pitch.beer_id = "crown"
      else => pitch.opened = last_year
    })
  }) == "only a pitch's rep and result change, and its result only by its rep, a manager or a visit"
}

test "a pitch changes hands with a true record of that, which is never edited" {
  rule = "a pitch changes hands with a true record of that, which is never edited"
  var book = sample_book()
  expect broken_by_handover(book, after => after.handovers.remove(("anns", "2"))) == rule
  expect broken_by_handover(book, after => after.pitches.put("anns", pitch_by("ann"))) == rule
  for field in ["from", "to", "day", "by"] {
    expect broken_by_handover(book, after => {
      _ = after.handovers.update(("anns", "2"), handover => match field {
        "from" => handover.from_id = "cy"
        "to" => handover.to_id = "cy"
        "day" => handover.day = last_year
        else => handover.recorded_by = "cy"
      })
    }) == rule
  }

  to_herself = Handover { ..anns_to_bo, to_id: "ann" }
  expect broken_rule(book, "max", manager, after => after.handovers.put(("anns", "2"), to_herself))
    == rule

  book.handovers.put(("anns", "1"), Handover { ..to_herself, from_id: "cy" })
  expect broken_rule(book, "max", manager, after => after.handovers.remove(("anns", "1"))) == rule
  expect broken_by_handover(book, after => {
    after.handovers.put(("anns", "1"), after.handovers.get(("anns", "2")) else panic("it's there"))
  }) == rule
}

test "a pitch is only handed to someone who has joined and isn't disabled" {
  var tx = saved_state.fake_tx("max", Moment.epoch(), manager), after = sample_book()
  var to_id = "nobody"
  match each("stranger", "invited", "disabled") {
    "invited" => to_id = members.add_account(edit tx, "cy", members.no_password(), database).id
    "disabled" => {
      to_id = add_joined(edit tx, "cy")
      members.disable(edit tx, to_id, members.allowed_by_app(), database)
    }
    else => {}
  }

  after.pitches.put("anns", pitch_by(to_id))
  after.handovers.put(("anns", "2"), Handover { ..anns_to_bo, to_id })
  saved_state.run_rules(sample_book(), after, edit tx)
  expect tx.broken_rule.map(error => "{error.text()}")
    == "a pitch is only handed to someone who has joined and isn't disabled"
}
