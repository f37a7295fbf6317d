import ../state { database }

test "only a manager changes the settings" {
  expect not is_allowed("ann", book => book.settings.waiting_days = 1)
  expect is_allowed("max", manager, book => book.settings.waiting_days = 1)
}

test "only a manager can set someone else's name" {
  expect is_allowed("ann", current => current.names.put("ann", "Ann"))
  expect not is_allowed("bo", current => current.names.put("ann", "Ann"))
  expect is_allowed("bo", manager, current => current.names.put("ann", "Ann"))
}

test "an invitation lasts only while its sender is a manager" {
  (role, is_disabled, is_forgotten) = (each(0, manager), each(false, true), each(false, true))
  var tx = saved_state.fake_tx("max", Moment.epoch(), manager), before = sample_book()
  mo = members.add_account(edit tx, "mo", members.no_password(), database).id
  cy = members.add_account(edit tx, "cy", members.no_password(), database).id
  before.inviters.put(cy, mo)

  var after = copy before
  members.set_role(edit tx, mo, role, members.allowed_by_app(), database)
  if is_disabled {
    members.disable(edit tx, mo, members.allowed_by_app(), database)
  }

  if is_forgotten { after.inviters.remove(cy) }
  saved_state.run_rules(before, after, edit tx)
  expect (tx.broken_rule is none) == (role == manager and not is_disabled and not is_forgotten)
}
