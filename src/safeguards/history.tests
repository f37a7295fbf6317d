import time { Date }
import ../rows { Pub }

test "a visit is logged in one's own name, and only they or a manager take it back" {
  anns = Visit { pub_id: "fleece", rep_id: "ann", day: today }
  expect is_allowed("ann", book => book.visits.put("2", anns))
  expect not is_allowed("max", manager, book => book.visits.put("2", anns))

  for rep_id in ["ann", "bo"] {
    var book = sample_book()
    book.visits.put("2", anns)
    struck_out = Visit { ..anns, taken_back_by: Text(rep_id), taken_back_on: today }
    is_kept = broken_rule(book, rep_id, after => after.visits.put("2", struck_out)) is none
    expect is_kept == (rep_id == "ann")
  }

  expect not is_allowed("ann", book => book.visits.put("1", Visit { ..anns, day: last_year }))
  expect not is_allowed("max", manager, book => book.visits.remove("1"))
}

test "a visit is taken back once, and says on what day" {
  var book = sample_book()
  book.visits.put("2", Visit { pub_id: "fleece", rep_id: "ann", day: last_year })
  day = each(some(today), none, some(last_year))
  broken = broken_rule(book, "ann", after => {
    strike_out(edit after, "2")
    _ = after.visits.update("2", visit => { visit.taken_back_on = day })
  })

  expect (broken is none) == (day == today)

  strike_out(edit book, "2")
  expect broken_rule(book, "max", manager, after => {
    _ = after.visits.update("2", visit => { visit.taken_back_by = "max" })
  }) is not none
}

test "a visit isn't dated in the future, or more than 365 days back" {
  too_old = Date { year: 1968, month: 12, day: 31 }
  anns = Visit { pub_id: "fleece", rep_id: "ann", day: each(too_old, last_year, today, tomorrow) }
  expect is_allowed("ann", book => book.visits.put("2", anns)) == [last_year, today].has(anns.day)
}

test "a sighting says who recorded it and when, and is never edited" {
  rule = "a sighting says who recorded it and when, and is never edited"
  (anns, book) = (sighting("ann", "curlew"), sample_book())
  expect is_allowed("ann", after => log_visit(edit after, "ann", "curlew"))
  expect broken_rule(book, "bo", after => after.sightings.put(("tap", "2"), anns)) == rule
  expect broken_rule(book, "ann", manager, after => after.sightings.put(("tap", "1"), anns)) == rule

  backdated = Sighting { ..anns, day: last_year, recorded_on: last_year }
  expect broken_rule(book, "ann", after => after.sightings.put(("tap", "2"), backdated)) == rule
}

test "only a visit's sighting is backdated, and only to the visit's day" {
  var book = sample_book()
  book.sightings.put(("tap", "1"), Sighting { ..sighting("ann", "crown"), day: last_year })
  (visit_day, day) = (each(today, last_year), each(today, last_year))
  is_kept = broken_rule(book, "bo", after => {
    after.visits.put("2", Visit { pub_id: "fleece", rep_id: "bo", day: visit_day })
    after.sightings.put(("tap", "2"), Sighting {
      ..sighting("bo", "curlew"),
      day,
      waiting_days: 28,
    })
  }) is none

  expect is_kept == (day == visit_day)

  with_no_visit = Sighting { ..sighting("bo", "curlew"), day: last_year }
  expect broken_rule(book, "bo", after => after.sightings.put(("tap", "2"), with_no_visit))
    == "a sighting says who recorded it and when, and is never edited"
}

test "a new sighting's id sorts after the rest of its tap's" {
  rule = "a new sighting's id sorts after the rest of its tap's"
  (anns, book) = (sighting("ann", "curlew"), sample_book())
  expect broken_rule(book, "ann", after => after.sightings.put(("tap", "0"), anns)) == rule
  expect broken_rule(book, "ann", after => {
    after.sightings.put(("tap", "2"), anns)
    after.sightings.put(("tap", "3"), anns)
  }) == rule
}

test "a new sighting isn't dated before its tap's last" {
  anns = sighting("ann", "curlew")
  var ahead = sample_book()
  ahead.sightings.put(("tap", "1"), Sighting { ..anns, day: tomorrow, recorded_on: tomorrow })
  expect broken_rule(ahead, "ann", after => after.sightings.put(("tap", "2"), anns))
    == "a new sighting isn't dated before its tap's last"
}

test "only a new visit can confirm a win, and by the period that's in force" {
  expect is_allowed("bo", book => log_visit(edit book, "bo", "curlew"))
  expect not is_allowed("bo", book => log_visit(edit book, "bo", "curlew", waiting_days: 1))
  with_no_visit = Sighting { ..sighting("bo", "curlew"), waiting_days: 28 }
  expect broken_rule(sample_book(), "bo", book => book.sightings.put(("tap", "2"), with_no_visit))
    == "only a new visit can confirm a win, and by the period that's in force"
}

test "winning a pitch changes its tap's beer" {
  var book = sample_book()
  book.sightings.put(("tap", "1"), sighting("ann", "curlew"))
  if each(true, false) { book.sightings.remove(("tap", "1")) }
  expect broken_rule(book, "ann", after => win_by_visit(edit after, "ann", "curlew"))
    == "winning a pitch changes its tap's beer"
}

test "a tap's later sightings come from a visit to its pub or from a won pitch" {
  rule = "a tap's later sightings come from a visit to its pub or from a won pitch"
  var book = sample_book()
  book.pubs.put("bull", Pub { name: "Black Bull", town: "Ilkley" })
  emptied = Sighting { ..sighting("bo", "crown"), beer_id: none }
  expect broken_rule(
    book,
    "bo",
    each(0, manager),
    after => after.sightings.put(("tap", "2"), emptied),
  ) == rule

  // It isn't enough that a visit has the same id, if that's at another pub or was logged earlier.
  expect broken_rule(book, "bo", after => {
    log_visit(edit after, "bo", "curlew")
    _ = after.visits.update("2", visit => { visit.pub_id = "bull" })
  }) == rule

  book.visits.put("2", Visit { pub_id: "fleece", rep_id: "bo", day: today })
  expect broken_rule(book, "bo", after => after.sightings.put(("tap", "2"), emptied)) == rule

  // Nor is the id of a first sighting, on a tap that's in the book already.
  expect broken_rule(book, "bo", after => after.sightings.put(("tap", "tap"), emptied)) == rule
}
