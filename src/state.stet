// What the server saves, and the rules that it follows. Rows are held in memory, and each change is
// synced to a log on disk before the reply is sent.
import server/members
import server/private_rows { Private }
import server/saved_state
import server/store
import ./roles { Role }
import ./rows {
  Beer, BeerIndexes, Pitch, PitchIndexes, Pub, PubIndexes, Settings, Sighting, Tap, TapIndexes,
  Terms, UserName, Visit, VisitIndexes,
}

// A table's key is an id, unless its comment says otherwise.
pub type State {
  pub settings: Settings = Settings {},

  // By user id. Show these to others, and not email addresses.
  pub names: store.Table<Text, UserName> = store.Table(),
  pub pubs: store.Table<Text, Pub, store.InMemory, PubIndexes> = store.Table(),
  pub beers: store.Table<Text, Beer, store.InMemory, BeerIndexes> = store.Table(),
  pub taps: store.Table<Text, Tap, store.InMemory, TapIndexes> = store.Table(),

  // By a tap's id and then an id that sorts by age, so each tap's history is together and in order.
  pub sightings: store.Table<(Text, Text), Sighting> = store.Table(),
  pub pitches: store.Table<Text, Pitch, store.InMemory, PitchIndexes> = store.Table(),
  pub terms: store.Table<Text, Private<Terms>> = store.Table(),  // by the pitch's id
  pub visits: store.Table<Text, Visit, store.InMemory, VisitIndexes> = store.Table(),
}

pub State is store.Tables

pub fn State.is_ours(self, beer_id: Str) -> Bool { @beers.get(beer_id)?.brewer == some(:us) }

// A rep may take back a result that they recorded, end their own pitch, or win anyone's by a visit.
fn State.may_change_ending(self, was: Pitch, now: Pitch, user_id: Str) -> Bool {
  if was.ending is some(earlier) { return now.ending is none and earlier.recorded_by == user_id }
  ending = now.ending else return true
  is_found_on_visit = ending.outcome is :won
    and @visits.get(ending.record_id)?.rep_id == user_id
    and @sightings.get((now.tap_id, ending.record_id))?.beer_id == now.beer_id
  ending.recorded_by == user_id and (was.rep_id == user_id or is_found_on_visit)
}

pub const database = saved_state.Database<State>.new()

// Users sign in with an email address that they've shown is theirs. Their session is in a cookie.
pub const store_options: saved_state.Options = saved_state.Options {
  members: members.Options {
    token_transport: :cookie,
    names: :confirmed_emails,
    // So that a manager who leaves can be removed by another.
    top_role: Role.manager.rank(),
  },
}

pub State is saved_state.Stored {
  keeps_members = true
  keeps_jobs = true
  staff_role = Role.manager.rank()  // The lowest rank for an export that takes `Staff`.

  // This runs after every change, whichever mutation made it. If a rule is broken, nothing is
  // saved.
  fn rules(before: State, after: State, edit tx: saved_state.Tx) {
    // A new table won't compile until it's listed here.
    State { settings, names, pubs: _, beers, taps: _, sightings, pitches, terms, visits } = after
    is_manager = tx.role >= Role.manager.rank()

    tx.guard_rule("only a manager changes the settings", settings == before.settings or is_manager)

    only_own_name = names.all_changes(before.names, (member_id, _, _) => member_id == tx.user_id)
    tx.guard_rule("only a manager can set someone else's name", only_own_name or is_manager)

    only_new_rivals = beers.all_changes(before.beers, (_, old_beer, new_beer) => {
      old_beer is none and new_beer?.brewer != some(:us)
    })

    tx.guard_rule(
      "only a manager lists a beer as ours, or edits one",
      only_new_rivals or is_manager,
    )

    is_honest = sightings.all_changes(before.sightings, (_, old_sighting, new_sighting) => {
      added = new_sighting else return true
      old_sighting is none
        and added.recorded_by == tx.user_id
        and added.recorded_on == before.settings.today(tx.now)
    })

    tx.guard_rule("a sighting says who recorded it and when, and is never edited", is_honest)

    is_by_a_visit = sightings.all_changes(before.sightings, ((_, id), _, new_sighting) => {
      days = new_sighting?.waiting_days else return true
      days == before.settings.waiting_days and visits.has(id) and not before.visits.has(id)
    })

    tx.guard_rule(
      "only a new visit can confirm a win, and by the period that's in force",
      is_by_a_visit,
    )

    only_newest = sightings.all_changes(
      before.sightings,
      ((tap_id, id), old_sighting, new_sighting) => {
        removed = old_sighting else return true
        new_sighting is not none
          or ((removed.recorded_by == tx.user_id or is_manager)
            and sightings.all().under(tap_id).after((tap_id, id)).count() == 0)
      },
    )
    tx.guard_rule(
      "only a tap's newest sighting is taken back, by its recorder or a manager",
      only_newest,
    )

    is_own_visit = visits.all_changes(before.visits, (_, old_visit, new_visit) => {
      was = old_visit else return new_visit?.rep_id == tx.user_id
      new_visit == Visit { ..was, taken_back_by: tx.user_id }
        and (was.rep_id == tx.user_id or is_manager)
    })

    tx.guard_rule(
      "a visit is logged in one's own name, and only they or a manager take it back",
      is_own_visit,
    )

    is_own_pitch =
      pitches.all_new_values(before.pitches, pitch => pitch.rep_id, id => id == tx.user_id)
    tx.guard_rule("nobody pitches in someone else's name", is_own_pitch)

    only_endings = pitches.all_changes(before.pitches, (_, old_pitch, new_pitch) => {
      was = old_pitch else return true
      now = new_pitch else return false
      now == Pitch { ..was, ending: now.ending }
        and (is_manager or after.may_change_ending(was, now, tx.user_id))
    })

    tx.guard_rule(
      "only a pitch's result changes, and only by its rep, a manager or a visit",
      only_endings,
    )

    only_own_terms = terms.all_changes(before.terms, (_, old_terms, new_terms) => {
      old_terms is none and new_terms?.owner == tx.user_id
    })

    tx.guard_rule("terms belong to whoever offered them, and never change", only_own_terms)
  }

  // These are about how rows agree, so a new release also tests them on the rows that it starts
  // with.
  fn invariants(before: State, after: State, edit checks: saved_state.Checks) {
    State { pubs, beers, taps, sightings, pitches, .. } = after

    one_open_pitch = pitches.all_changes(before.pitches, (_, _, new_pitch) => {
      pitch = new_pitch else return true
      pitch.ending is not none or pitches.count_by(it => it.open, pitch.tap_id) <= 1
    })

    checks.guard_rule("a tap never has two open pitches", one_open_pitch)

    only_our_beers = pitches.all_new_values(
      before.pitches,
      pitch => pitch.beer_id,
      id => after.is_ours(id),
    )
      and beers.all_changes(
        before.beers,
        (id, _, _) => after.is_ours(id) or pitches.count_by(it => it.beer, id) == 0,
      )
    checks.guard_rule("only our own beers are pitched", only_our_beers)

    has_pub = taps.all_new_values(before.taps, tap => tap.pub_id, id => pubs.has(id))
      and pubs.all_changes(
        before.pubs,
        (id, _, _) => pubs.has(id) or taps.count_by(it => it.venue, id) == 0,
      )
    checks.guard_rule("a tap's pub is in the book", has_pub)

    has_tap = pitches.all_new_values(before.pitches, pitch => pitch.tap_id, id => taps.has(id))
      and sightings.all_changes(
        before.sightings,
        ((id, _), _, seen) => seen is none or taps.has(id),
      )
      and taps.all_changes(before.taps, (id, _, _) => {
        taps.has(id) or (pitches.count_by(it => it.tap, id) == 0 and sightings.count_under(id) == 0)
      })

    checks.guard_rule("a tap that has a history is in the book", has_tap)

    has_beer = sightings.all_new_values(
      before.sightings,
      seen => seen.beer_id,
      id => id.map(it => beers.has(it)) else true,
    ) and beers.all_changes(before.beers, (id, _, _) => beers.has(id))
    checks.guard_rule("a beer that has been seen is in the book", has_beer)
  }
}
