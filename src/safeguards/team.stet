// The rules about the settings and the people who sign in.
part of safeguards

pub inline fn team_rules(before: State, after: State, edit tx: Tx) {
  (user_id, is_manager) = (copy tx.user_id, is_by_manager(tx))

  settings_kept = tx.keeps_rule(
    "only a manager changes the settings",
    after.settings == before.settings or is_manager,
  )
  proved require settings_kept

  names_kept = tx.keeps_rule(
    "only a manager can set someone else's name",
    only_own_name(before, after, user_id) or is_manager,
  )
  proved require names_kept

  // This isn't proved, since the accounts are the library's, and aren't part of `before`.
  tx.guard_rule(
    "an invitation lasts only while its sender is a manager",
    inviters_are_managers(before, after, tx.members),
  )
}

fn only_own_name(before: State, after: State, user_id: Str) -> Bool {
  after.names.all_changes(before.names, (id, _, _) => id == user_id)
}

// `team` is as the change leaves it. Nothing says which of its rows changed, so this looks at every
// invitation that's waiting.
fn inviters_are_managers(before: State, after: State, team: Members) -> Bool {
  are_managers = after.inviters.all().values().all(id => {
    team.get(id) is some(sender)
      and roles.with_rank(sender.role) is :manager
      and not sender.disabled
  })

  // Forgetting who sent one doesn't end it.
  are_managers and after.inviters.all_changes(before.inviters, (id, _, new_sender) => {
    new_sender is not none or team.get(id)?.invited != true
  })
}
