// These tests break each rule in `State.rules` on purpose. The mutations never do, so nothing else
// would notice if a rule were weakened or removed.

const manager = Role.manager.rank()

// We brew Curlew, and a rival brews Crown.
fn sample_book() -> State {
  var book = State {}
  book.beers.insert("curlew", Beer { name: "Curlew", brewer: :us })
  book.beers.insert("crown", Beer { name: "Crown", brewer: :rival("Northgate") })
  book
}

// Returns whether the rules let `user_id` make this edit to the sample.
fn is_allowed(user_id: Str, role: Int = 0, make_edit: fn(edit State)) -> Bool {
  before = sample_book()
  var after = copy before, tx = saved_state.fake_tx(user_id, Moment.epoch(), role)
  make_edit(edit after)
  saved_state.run_rules(before, after, edit tx)
  tx.broken_rule is none  // It's an Error, whose text() is the rule's message, or else its name.
}

test "only a manager can set someone else's name" {
  expect is_allowed("ann", current => current.names.put("ann", "Ann"))
  expect not is_allowed("bo", current => current.names.put("ann", "Ann"))
  expect is_allowed("bo", manager, current => current.names.put("ann", "Ann"))
}

test "only a manager lists a beer as ours, or edits one" {
  (ours, theirs) = (Beer { name: "New", brewer: :us }, Beer { name: "New", brewer: :rival("Oak") })
  expect is_allowed("ann", book => book.beers.put("new", theirs))
  expect not is_allowed("ann", book => book.beers.put("new", ours))
  expect not is_allowed("ann", book => book.beers.put(each("crown", "curlew"), theirs))
  expect is_allowed("max", manager, book => book.beers.put(each("new", "crown"), ours))
}

test "only a manager changes the settings" {
  expect not is_allowed("ann", book => book.settings.waiting_days = 1)
  expect is_allowed("max", manager, book => book.settings.waiting_days = 1)
}
