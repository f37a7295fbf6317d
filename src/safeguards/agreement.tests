import ../rows { Beer, Tap }

test "a tap never has two open pitches" {
  expect is_allowed("bo", book => book.pitches.put("bos", declined(pitch_by("bo"))))
  rep_id = each("ann", "bo")
  expect not is_allowed(rep_id, manager, book => book.pitches.put("second", pitch_by(rep_id)))
}

test "only our own beers are pitched" {
  for_a_rival = declined(Pitch { ..pitch_by("bo"), beer_id: "crown" })
  expect not is_allowed("bo", book => book.pitches.put("bos", for_a_rival))
  sold = Beer { name: "Curlew", brewer: :rival("Northgate") }
  expect not is_allowed("max", manager, book => book.beers.put("curlew", sold))
}

test "a won pitch and the sighting that won it name each other" {
  rule = "a won pitch and the sighting that won it name each other"
  var won = sample_book()
  win_by_visit(edit won, "ann", "curlew")
  (pitch, seen) = (won.pitches.get("anns") else panic("it's there"), sighting("ann", "curlew"))

  // Neither is saved without the other, or for another beer.
  book = sample_book()
  expect broken_rule(book, "ann", after => after.pitches.put("anns", pitch)) == rule
  expect broken_rule(book, "ann", after => {
    after.pitches.put("anns", pitch)
    if each(true, false) {
      log_visit(edit after, "ann", "curlew")
    } else {
      after.sightings.put(("tap", "2"), Sighting { ..seen, beer_id: none, pitch_id: "anns" })
    }
  }) == rule

  expect broken_rule(book, "ann", after => {
    if each(true, false) { after.pitches.put("anns", declined(pitch_by("ann"))) }
    after.sightings.put(("tap", "2"), Sighting { ..seen, pitch_id: "anns" })
  }) == rule

  // Whoever may take one back may take back the other.
  expect broken_rule(book, "max", manager, after => {
    after.pitches.put("anns", pitch)
    after.sightings.put(("tap", "2"), Sighting { ..sighting("max", "curlew"), pitch_id: "anns" })
  }) == rule

  // Neither is taken back alone.
  expect broken_rule(won, "ann", after => take_back_visit(edit after)) == rule
  expect broken_rule(won, "ann", after => after.pitches.put("anns", pitch_by("ann"))) == rule
  expect broken_rule(won, "ann", after => {
    take_back_visit(edit after)
    after.pitches.put("anns", pitch_by("ann"))
  }) is none
}

test "a tap's pub is in the book" {
  expect not is_allowed("ann", book => book.pubs.remove("fleece"))
  expect not is_allowed("ann", book => {
    book.taps.put("2", Tap { pub_id: "bull", number: 1 })
    book.sightings.put(("2", "2"), sighting("ann", "crown"))
  })
}

test "a tap that has a history is in the book" {
  expect not is_allowed("ann", book => book.taps.remove("tap"))
  expect not is_allowed("ann", book => book.sightings.put(("2", "2"), sighting("ann", "crown")))
  expect not is_allowed("ann", book => book.pitches.put("2", Pitch {
    ..pitch_by("ann"),
    tap_id: "2",
  }))
}

test "a beer that has been seen is in the book" {
  expect not is_allowed("max", manager, book => book.beers.remove("crown"))
  expect not is_allowed("ann", book => log_visit(edit book, "ann", "mild"))
}
