// What the server saves, and the rules that it follows. Rows are held in memory, and each change is
// synced to a log on disk before the reply is sent.
import server/members
import server/private_rows { Private }
import server/saved_state
import server/store
import ./roles { Role }
import ./rows {
  Beer, BeerIndexes, Handover, Pitch, PitchIndexes, Pub, PubIndexes, Settings, Sighting,
  StruckChange, StruckResult, Tap, TapIndexes, Terms, UserName, Visit, VisitIndexes,
}
import ./safeguards

pub type SightingTable = store.Table<(Text, Text), Sighting>
pub type PitchTable = store.Table<Text, Pitch, store.InMemory, PitchIndexes>

// A table's key is an id, unless its comment says otherwise.
pub type State {
  pub settings: Settings = Settings {},

  // By user id. Show these to others, and not email addresses.
  pub names: store.Table<Text, UserName> = store.Table(),

  // Who last sent each invitation that hasn't been accepted, by the invitee's id. One from an older
  // book has no row.
  pub inviters: store.Table<Text, Text> = store.Table(),
  pub pubs: store.Table<Text, Pub, store.InMemory, PubIndexes> = store.Table(),
  pub beers: store.Table<Text, Beer, store.InMemory, BeerIndexes> = store.Table(),
  pub taps: store.Table<Text, Tap, store.InMemory, TapIndexes> = store.Table(),

  // By a tap's id and then a record's, which sorts by age. So each tap's history is together and in
  // order.
  pub sightings: store.Table<(Text, Text), Sighting> = store.Table(),
  pub pitches: PitchTable = store.Table(),
  pub terms: store.Table<Text, Private<Terms>> = store.Table(),  // by the pitch's id
  pub visits: store.Table<Text, Visit, store.InMemory, VisitIndexes> = store.Table(),

  // By a pitch's id and then an id that sorts by age.
  pub handovers: store.Table<(Text, Text), Handover> = store.Table(),

  // By a visit's id and then a tap's.
  pub struck_changes: store.Table<(Text, Text), StruckChange> = store.Table(),

  // By a pitch's id and then the result's `record_id`.
  pub struck_results: store.Table<(Text, Text), StruckResult> = store.Table(),
}

pub State is store.Tables

pub fn State.is_ours(self, beer_id: Str) -> Bool { @beers.get(beer_id)?.brewer == some(:us) }

// A tap's newest sighting, and its id.
pub fn newest(sightings: SightingTable, tap_id: Str) -> (Text, Sighting)? {
  claim if result is some((id, sighting)) { identical(sightings.row((tap_id, id)), some(sighting)) }
  claim every other: Text {
    if sightings.row((tap_id, other)) is not none { result is some((id, _)) and other <= id }
  }

  last = sightings.all().under(tap_id).reversed().limit(1).to_list()
  ((_, id), sighting) = try last.first()
  (id, sighting)
}

pub spec fn is_newest(sightings: SightingTable, tap_id: Text, id: Text) -> Bool {
  sightings.row((tap_id, id)) is not none
    and every other: Text { sightings.row((tap_id, other)) is none or other <= id }
}

pub const database = saved_state.Database<State>.new()

// Users sign in with an email address that they've shown is theirs. Their session is in a cookie.
pub const store_options: saved_state.Options = saved_state.Options {
  members: members.Options {
    token_transport: :cookie,
    names: :confirmed_emails,
    // So that a manager who leaves can be removed by another.
    top_role: Role.manager.rank(),
  },
}

pub State is saved_state.Stored {
  keeps_members = true
  keeps_jobs = true
  staff_role = Role.manager.rank()  // The lowest rank for an export that takes `Staff`.

  // This runs after every change, whichever mutation made it. If a rule is broken, nothing is
  // saved. Each group of rules is in a file of its own, in src/safeguards/.
  fn rules(before: State, after: State, edit tx: saved_state.Tx) {
    // A new table won't compile until it's listed here.
    State {
      settings: _,
      names: _,
      inviters: _,
      pubs: _,
      beers: _,
      taps: _,
      sightings: _,
      pitches: _,
      terms: _,
      visits: _,
      handovers: _,
      struck_changes: _,
      struck_results: _,
    } = after

    safeguards.team_rules(before, after, edit tx)
    safeguards.naming_rules(before, after, edit tx)
    safeguards.bar_rules(before, after, edit tx)
    safeguards.pitch_rules(before, after, edit tx)
    safeguards.history_rules(before, after, edit tx)
    safeguards.taking_back_rules(before, after, edit tx)

    // No mutation can make the rows disagree.
    proved require if safeguards.starts_valid(before, tx) { safeguards.is_valid(after) }
  }

  // This runs after every change too, and on the rows that a new release starts with.
  fn invariants(before: State, after: State, edit checks: saved_state.Checks) {
    safeguards.agreement_rules(before, after, edit checks)

    // So the server only starts on rows that agree, whichever release saved them. This fails if
    // `is_valid` gains a part that has no guard.
    proved require if safeguards.is_valid(before) and checks.have_passed() {
      safeguards.is_valid(after)
    }
  }
}
