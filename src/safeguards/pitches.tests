import system
import server/private_rows { Private }
import ../rows { Handover, Terms }
import ../state { database, store_options }

test "nobody pitches in someone else's name" {
  expect not is_allowed("max", manager, book => book.pitches.put("bos", declined(pitch_by("bo"))))
}

test "terms belong to whoever offered them, and never change" {
  bos = Private("bo", Terms { text: "A free cask" })
  expect is_allowed("bo", book => book.terms.put("bos", bos))
  expect not is_allowed("ann", book => book.terms.put("bos", bos))
  expect not is_allowed("bo", book => book.terms.put("anns", bos))
}

test "only a pitch's rep and result change, and its result only by its rep, a manager or a visit" {
  closed = declined(pitch_by("ann"))
  expect is_allowed("ann", book => book.pitches.put("anns", closed))
  expect is_allowed("max", manager, book => book.pitches.put("anns", closed))
  expect not is_allowed("bo", book => book.pitches.put("anns", closed))
  expect not is_allowed("max", manager, book => book.pitches.put("anns", pitch_by("max")))
  expect not is_allowed("ann", book => book.pitches.remove("anns"))

  expect is_allowed("bo", book => win_by_visit(edit book, "bo", "curlew"))
  expect broken_rule(sample_book(), "bo", book => win_by_visit(edit book, "bo", "crown"))
    == "only a pitch's rep and result change, and its result only by its rep, a manager or a visit"
}

const anns_to_bo = Handover { from_id: "ann", to_id: "bo", day: today, recorded_by: "max" }

// Returns their id. Hashing a password needs an open store, though nothing is saved in it.
fn add_joined(edit tx: saved_state.Tx, name: Str) -> Text {
  with Fs, Disk, FileInfo, FileControl = system.FakeDisk.new() {
    with saved_state.Store = database.open(store_options) {
      members.add_account(edit tx, name, members.hash_password("a-password", database), database).id
    }
  }
}

// Max, with this role, hands Ann's pitch to Bo, and makes a slip. Returns the rule that's broken.
fn broken_by_handover(before: State, role: Int = manager, slip: fn(edit State)) -> Text? {
  var after = copy before, tx = saved_state.fake_tx("max", Moment.epoch(), role)
  bo = add_joined(edit tx, "bo")
  _ = after.pitches.update("anns", pitch => { pitch.rep_id = copy bo })
  after.handovers.put(("anns", "2"), Handover { ..anns_to_bo, to_id: bo })
  slip(edit after)
  saved_state.run_rules(before, after, edit tx)
  tx.broken_rule.map(error => "{error.text()}")
}

test "a pitch that's handed over keeps its tap, its beer and its day" {
  field = each("tap", "beer", "day")
  expect broken_by_handover(sample_book(), after => {
    _ = after.pitches.update("anns", pitch => match field {
      "tap" => pitch.tap_id = "2"
      "beer" => pitch.beer_id = "crown"
      else => pitch.opened = last_year
    })
  }) == "only a pitch's rep and result change, and its result only by its rep, a manager or a visit"
}

test "only a manager hands a pitch over, and only while it's open" {
  rule = "only a manager hands a pitch over, and only while it's open"
  var book = sample_book()
  expect broken_by_handover(book, _ => {}) is none
  expect broken_by_handover(book, 0, _ => {}) == rule
  expect broken_by_handover(book, after => {
    _ = after.pitches.update("anns", pitch => { pitch = declined(pitch) })
  }) == rule

  book.pitches.put("anns", declined(pitch_by("ann")))
  expect broken_by_handover(book, after => {
    if each(true, false) {
      _ = after.pitches.update("anns", pitch => { pitch.ending = none })
    }
  }) == rule
}

test "a pitch changes hands with a true record of that, which is never edited" {
  rule = "a pitch changes hands with a true record of that, which is never edited"
  var book = sample_book()
  expect broken_by_handover(book, after => after.handovers.remove(("anns", "2"))) == rule
  expect broken_by_handover(book, after => after.pitches.put("anns", pitch_by("ann"))) == rule
  for field in ["from", "to", "day", "by"] {
    expect broken_by_handover(book, after => {
      _ = after.handovers.update(("anns", "2"), handover => match field {
        "from" => handover.from_id = "cy"
        "to" => handover.to_id = "cy"
        "day" => handover.day = last_year
        else => handover.recorded_by = "cy"
      })
    }) == rule
  }

  to_herself = Handover { ..anns_to_bo, to_id: "ann" }
  expect broken_rule(book, "max", manager, after => after.handovers.put(("anns", "2"), to_herself))
    == rule

  book.handovers.put(("anns", "1"), Handover { ..to_herself, from_id: "cy" })
  expect broken_rule(book, "max", manager, after => after.handovers.remove(("anns", "1"))) == rule
  expect broken_by_handover(book, after => {
    after.handovers.put(("anns", "1"), after.handovers.get(("anns", "2")) else panic("it's there"))
  }) == rule
}

test "a pitch is only handed to someone who has joined and isn't disabled" {
  var tx = saved_state.fake_tx("max", Moment.epoch(), manager), after = sample_book()
  var to_id = "nobody"
  match each("stranger", "invited", "disabled") {
    "invited" => to_id = members.add_account(edit tx, "cy", members.no_password(), database).id
    "disabled" => {
      to_id = add_joined(edit tx, "cy")
      members.disable(edit tx, to_id, members.allowed_by_app(), database)
    }
    else => {}
  }

  after.pitches.put("anns", pitch_by(to_id))
  after.handovers.put(("anns", "2"), Handover { ..anns_to_bo, to_id })
  saved_state.run_rules(sample_book(), after, edit tx)
  expect tx.broken_rule.map(error => "{error.text()}")
    == "a pitch is only handed to someone who has joined and isn't disabled"
}
