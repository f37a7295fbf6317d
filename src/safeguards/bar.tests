import ../rows { Beer, Pub, Tap }

test "only a manager lists a beer as ours, or edits one" {
  (ours, theirs) = (Beer { name: "New", brewer: :us }, Beer { name: "New", brewer: :rival("Oak") })
  expect is_allowed("ann", book => book.beers.put("new", theirs))
  expect not is_allowed("ann", book => book.beers.put("new", ours))
  expect not is_allowed("ann", book => book.beers.put(each("crown", "curlew"), theirs))
  expect is_allowed("max", manager, book => book.beers.put(each("new", "crown"), ours))
}

test "only a manager changes the tap number, pub name or town of a colleague's open pitch" {
  (user_id, role) = each(("ann", 0), ("bo", 0), ("max", manager))
  (is_open, field) = (each(true, false), each("number", "name", "town", "place", "contact"))
  var book = sample_book()
  if not is_open { book.pitches.put("anns", declined(pitch_by("ann"))) }
  broken = broken_rule(book, user_id, role, after => {
    _ = match field {
      "number" => after.taps.update("tap", tap => { tap.number = 9 })
      "place" => after.taps.update("tap", tap => { tap.place = "Snug" })
      "name" => after.pubs.update("fleece", venue => { venue.name = "THE FLEECE" })
      "town" => after.pubs.update("fleece", venue => { venue.town = "Ilkley" })
      else => after.pubs.update("fleece", venue => { venue.contact = "Maureen" })
    }
  })

  expect (broken is not none)
    == (user_id == "bo" and is_open and field is "number" | "name" | "town")
}

test "a tap stays at its pub" {
  var book = sample_book()
  book.pubs.put("bull", Pub { name: "Black Bull", town: "Ilkley" })
  moved = Tap { pub_id: "bull", number: 1 }
  expect broken_rule(book, "ann", each(0, manager), after => after.taps.put("tap", moved))
    == "a tap stays at its pub"
}

test "a tap and its first sighting are added and removed together" {
  rule = "a tap and its first sighting are added and removed together"
  (tap, first) = (Tap { pub_id: "fleece", number: 2 }, sighting("ann", "crown"))
  var book = sample_book()
  expect broken_rule(book, "ann", after => after.taps.put("new", tap)) == rule

  book.taps.put("new", tap)
  book.sightings.put(("new", "new"), first)
  expect broken_rule(book, "ann", after => after.sightings.remove(("new", "new"))) == rule
  expect broken_rule(book, "ann", after => {
    after.sightings.remove(("new", "new"))
    after.taps.remove("new")
  }) is none
}
