import ../rows { Beer, Name, Pub, UserName }

test "nobody is given a colleague's name" {
  var book = sample_book()
  book.names.put("ann", "Ann")
  book.names.put("bo", "Bo")
  expect broken_rule(book, "max", manager, after => after.names.put(each("bo", "cy"), "ANN"))
    == "nobody is given a colleague's name"
  expect broken_rule(book, "ann", after => after.names.put("ann", "no-pitch"))
    == "nobody is given a colleague's name"
  expect broken_rule(book, "ann", after => after.names.put("ann", "ANN")) is none
}

test "a new name has something that comparing doesn't ignore" {
  table_name = each("pubs", "beers", "names")
  var older = sample_book()
  give_name(edit older, table_name, "-")
  rule = "a new name has something that comparing doesn't ignore"
  for before in [sample_book(), copy older] {
    expect broken_rule(before, "max", manager, after => give_name(edit after, table_name, "..."))
      == rule
  }

  // An old one can stay.
  expect broken_rule(older, "max", manager, after => {
    _ = after.pubs.update("fleece", venue => { venue.contact = "Maureen" })
    _ = after.beers.update("crown", beer => { beer.brewer = :us })
  }) is none
}

fn give_name(edit book: State, table_name: Str, name: Name) {
  match table_name {
    "pubs" => _ = book.pubs.update("fleece", venue => { venue.name = name })
    "beers" => _ = book.beers.update("crown", beer => { beer.name = name })
    else => book.names.put("ann", UserName(name))
  }
}

test "a pub isn't listed twice" {
  venue = Pub { name: "The ‘Fleece’", town: "Otley" }
  var book = sample_book()
  expect broken_rule(book, "ann", after => after.pubs.put("twin", venue))
    == "a pub isn't listed twice"

  // Two that share a name already can be edited.
  book.pubs.put("twin", venue)
  edited = Pub { ..venue, contact: "Maureen" }
  expect broken_rule(book, "max", manager, after => after.pubs.put("twin", edited)) is none
}

test "a beer isn't listed twice" {
  beer = Beer { name: "Cur–lew", brewer: :us }
  var book = sample_book()
  expect broken_rule(book, "max", manager, after => after.beers.put(each("twin", "crown"), beer))
    == "a beer isn't listed twice"

  // Two that share a name already can be edited.
  book.beers.put("twin", Beer { ..beer, brewer: :rival("Oak") })
  expect broken_rule(book, "max", manager, after => after.beers.put("twin", beer)) is none
}
