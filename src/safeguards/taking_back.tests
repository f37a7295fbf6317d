import ../rows { StruckChange }

// Ann takes back the result that `declined` gives her pitch.
fn take_back_refusal(edit book: State) {
  ending = declined(pitch_by("ann")).ending else panic("it has one")
  book.pitches.put("anns", pitch_by("ann"))
  book.struck_results.put(("anns", "2"), StruckResult {
    ending,
    taken_back_by: "ann",
    taken_back_on: today,
  })
}

test "only a tap's newest sighting is taken back, by its recorder or a manager" {
  expect is_allowed("ann", book => book.sightings.remove(("tap", "1")))
  expect is_allowed("max", manager, book => book.sightings.remove(("tap", "1")))
  expect not is_allowed("bo", book => book.sightings.remove(("tap", "1")))
  expect not is_allowed("ann", book => {
    book.sightings.remove(("tap", "1"))
    log_visit(edit book, "ann", "crown")
  })
}

test "after the 7th day, only a manager takes back what a visit found" {
  (age, role) = (each(-1, 0, 7, 8, 200), each(0, manager))
  var book = sample_book()
  log_visit(edit book, "bo", "curlew")
  recorded_on = today.plus_days(-age) else panic("it's in range")
  book.sightings.put(("tap", "2"), Sighting {
    ..sighting("bo", "curlew"),
    day: last_year,
    recorded_on,
    waiting_days: 28,
  })

  broken = broken_rule(book, "bo", role, after => take_back_visit(edit after))
  expect (broken is none) == (age <= 7 or role == manager)
}

test "a result isn't taken back once its tap has been seen again" {
  var book = sample_book()
  book.pitches.put("anns", declined(pitch_by("ann")))
  expect broken_rule(book, "ann", after => take_back_refusal(edit after)) is none
  book.sightings.put(("tap", "3"), sighting("bo", "crown"))
  expect broken_rule(book, "ann", manager, after => take_back_refusal(edit after))
    == "a result isn't taken back once its tap has been seen again"
}

test "a visit and what it found are taken back together" {
  rule = "a visit and what it found are taken back together"
  var book = sample_book()
  log_visit(edit book, "bo", "curlew")
  expect broken_rule(book, "bo", after => strike_out(edit after, "2")) == rule
  expect broken_rule(book, "bo", after => after.sightings.remove(("tap", "2"))) == rule
  expect broken_rule(book, "bo", after => take_back_visit(edit after)) is none
}

test "a visit that's taken back keeps each change of beer that it found, for good" {
  rule = "a visit that's taken back keeps each change of beer that it found, for good"
  var book = sample_book()
  log_visit(edit book, "bo", "curlew")
  slip = each(
    none,
    some(StruckChange { ..crown_to_curlew, before_id: none }),
    some(StruckChange { ..crown_to_curlew, after_id: none }),
  )
  var struck = copy book
  take_back_visit(edit struck)
  for before in [copy book, copy struck] {
    expect broken_rule(before, "bo", after => {
      take_back_visit(edit after)
      after.struck_changes.remove(("2", "tap"))
      if slip is some(row) { after.struck_changes.put(("2", "tap"), row) }
    }) == rule
  }

  expect broken_rule(book, "bo", after => after.struck_changes.put(("2", "tap"), crown_to_curlew))
    == rule
}

test "a result that's taken back is kept for good, with who did that and when" {
  rule = "a result that's taken back is kept for good, with who did that and when"
  slip = each("gone", "remark", "who", "day")
  var closed = sample_book()
  closed.pitches.put("anns", declined(pitch_by("ann")))
  var struck = copy closed
  take_back_refusal(edit struck)
  for before in [copy closed, copy struck] {
    expect broken_rule(before, "ann", after => {
      take_back_refusal(edit after)
      if slip == "gone" { after.struck_results.remove(("anns", "2")) }
      _ = after.struck_results.update(("anns", "2"), kept => match slip {
        "remark" => kept.ending.remark = "Too dear"
        "who" => kept.taken_back_by = "bo"
        else => kept.taken_back_on = last_year
      })
    }) == rule
  }

  // Nor can a manager write over a result, or anyone strike out one that was never there.
  expect broken_rule(closed, "max", manager, after => {
    after.pitches.put("anns", Pitch { ..declined(pitch_by("max")), rep_id: "ann" })
  }) == rule

  expect broken_rule(sample_book(), "ann", after => take_back_refusal(edit after)) == rule
}
