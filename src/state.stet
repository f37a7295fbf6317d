// What the server saves, and the rules that it follows. Rows are held in memory, and each change is
// synced to a log on disk before the reply is sent.
import server/members
import server/saved_state
import server/store
import ./roles { Role }
import ./rows { Beer, BeerIndexes, Pub, PubIndexes, Settings, Sighting, Tap, TapIndexes, UserName }

// A table's key is an id, unless its comment says otherwise.
pub type State {
  pub settings: Settings = Settings {},

  // By user id. Show these to others, and not email addresses.
  pub names: store.Table<Text, UserName> = store.Table(),
  pub pubs: store.Table<Text, Pub, store.InMemory, PubIndexes> = store.Table(),
  pub beers: store.Table<Text, Beer, store.InMemory, BeerIndexes> = store.Table(),
  pub taps: store.Table<Text, Tap, store.InMemory, TapIndexes> = store.Table(),

  // By a tap's id and then an id that sorts by age, so each tap's history is together and in order.
  pub sightings: store.Table<(Text, Text), Sighting> = store.Table(),
}

pub State is store.Tables

pub const database = saved_state.Database<State>.new()

// Users sign in with an email address that they've shown is theirs. Their session is in a cookie.
pub const store_options: saved_state.Options = saved_state.Options {
  members: members.Options {
    token_transport: :cookie,
    names: :confirmed_emails,
    // So that a manager who leaves can be removed by another.
    top_role: Role.manager.rank(),
  },
}

pub State is saved_state.Stored {
  keeps_members = true
  keeps_jobs = true
  staff_role = Role.manager.rank()  // The lowest rank for an export that takes `Staff`.

  // This runs after every change, whichever mutation made it. If a rule is broken, nothing is
  // saved.
  fn rules(before: State, after: State, edit tx: saved_state.Tx) {
    // A new table won't compile until it's listed here.
    State { settings, names, pubs: _, beers, taps: _, sightings } = after
    is_manager = tx.role >= Role.manager.rank()

    tx.guard_rule("only a manager changes the settings", settings == before.settings or is_manager)

    only_own_name = names.all_changes(before.names, (member_id, _, _) => member_id == tx.user_id)
    tx.guard_rule("only a manager can set someone else's name", only_own_name or is_manager)

    only_new_rivals = beers.all_changes(before.beers, (_, old_beer, new_beer) => {
      old_beer is none and new_beer?.brewer != some(:us)
    })

    tx.guard_rule(
      "only a manager lists a beer as ours, or edits one",
      only_new_rivals or is_manager,
    )

    is_honest = sightings.all_changes(before.sightings, (_, old_sighting, new_sighting) => {
      added = new_sighting else return true
      old_sighting is none
        and added.recorded_by == tx.user_id
        and added.recorded_on == before.settings.today(tx.now)
    })

    tx.guard_rule("a sighting says who recorded it and when, and is never edited", is_honest)
  }

  // These are about how rows agree, so a new release also tests them on the rows that it starts
  // with.
  fn invariants(before: State, after: State, edit checks: saved_state.Checks) {
    State { pubs, beers, taps, sightings, .. } = after

    has_pub = taps.all_new_values(before.taps, tap => tap.pub_id, id => pubs.has(id))
      and pubs.all_changes(
        before.pubs,
        (id, _, _) => pubs.has(id) or taps.count_by(it => it.venue, id) == 0,
      )
    checks.guard_rule("a tap's pub is in the book", has_pub)

    has_beer = sightings.all_new_values(
      before.sightings,
      seen => seen.beer_id,
      id => id.map(it => beers.has(it)) else true,
    ) and beers.all_changes(before.beers, (id, _, _) => beers.has(id))
    checks.guard_rule("a beer that has been seen is in the book", has_beer)
  }
}
