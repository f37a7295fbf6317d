// The rules about which names a pub, a beer or a person may be given.
part of safeguards

pub inline fn naming_rules(before: State, after: State, edit tx: Tx) {
  tx.guard_rule("nobody is given a colleague's name", people_are_told_apart(before, after))

  tx.guard_rule(
    "a new name has something that comparing doesn't ignore",
    new_names_have_keys(before, after),
  )

  pub_names_kept = tx.keeps_rule("a pub isn't listed twice", pubs_are_listed_once(before, after))
  proved require pub_names_kept

  // To prove this for a visit that adds several beers, the prover would have to know that the
  // library's `name_key` always returns.
  tx.guard_rule("a beer isn't listed twice", beers_are_listed_once(before, after))
}

fn people_are_told_apart(before: State, after: State) -> Bool {
  after.names.all_new_values(
    before.names,
    name => name_key(name),
    key => key != name_key(no_pitch)
      and after.names.all().values().count(name => name_key(name) == key) <= 1,
  )
}

// A name with an empty key would be the same as a blank.
fn new_names_have_keys(before: State, after: State) -> Bool {
  after.pubs.all_new_values(before.pubs, venue => venue.name, name => name_key(name) != "")
    and after.beers.all_new_values(before.beers, beer => beer.name, name => name_key(name) != "")
    and after.names.all_new_values(before.names, name => name, name => name_key(name) != "")
}

fn pubs_are_listed_once(before: State, after: State) -> Bool {
  after.pubs.all_new_values(
    before.pubs,
    venue => venue.identity(),
    identity => after.pubs.count_by(it => it.identity, identity) <= 1,
  )
}

fn beers_are_listed_once(before: State, after: State) -> Bool {
  after.beers.all_new_values(
    before.beers,
    beer => name_key(beer.name),
    key => after.beers.count_by(it => it.name, key) <= 1,
  )
}
