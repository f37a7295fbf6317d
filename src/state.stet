// What the server saves, and the rules that it follows. Rows are held in memory, and each change is
// synced to a log on disk before the reply is sent.
import server/members
import server/private_rows { Private }
import server/saved_state
import server/store
import ./roles { Role }
import ./rows {
  Beer, BeerIndexes, Handover, Pitch, PitchIndexes, Pub, PubIndexes, Settings, Sighting,
  StruckChange, StruckResult, Tap, TapIndexes, Terms, UserName, Visit, VisitIndexes,
}
import ./safeguards

pub type SightingTable = store.Table<(Text, Text), Sighting>
pub type PitchTable = store.Table<Text, Pitch, store.InMemory, PitchIndexes>

// A table's key is an id, unless its comment says otherwise.
pub type State {
  pub settings: Settings = Settings {},

  // By user id. Show these to others, and not email addresses.
  pub names: store.Table<Text, UserName> = store.Table(),

  // Who last sent each invitation that hasn't been accepted, by the invitee's id. One from an older
  // book has no row.
  pub inviters: store.Table<Text, Text> = store.Table(),
  pub pubs: store.Table<Text, Pub, store.InMemory, PubIndexes> = store.Table(),
  pub beers: store.Table<Text, Beer, store.InMemory, BeerIndexes> = store.Table(),
  pub taps: store.Table<Text, Tap, store.InMemory, TapIndexes> = store.Table(),

  // By a tap's id and then a record's, which sorts by age. So each tap's history is together and in
  // order.
  pub sightings: store.Table<(Text, Text), Sighting> = store.Table(),
  pub pitches: PitchTable = store.Table(),
  pub terms: store.Table<Text, Private<Terms>> = store.Table(),  // by the pitch's id
  pub visits: store.Table<Text, Visit, store.InMemory, VisitIndexes> = store.Table(),

  // By a pitch's id and then an id that sorts by age.
  pub handovers: store.Table<(Text, Text), Handover> = store.Table(),

  // By a visit's id and then a tap's.
  pub struck_changes: store.Table<(Text, Text), StruckChange> = store.Table(),

  // By a pitch's id and then the result's `record_id`.
  pub struck_results: store.Table<(Text, Text), StruckResult> = store.Table(),
}

pub State is store.Tables

pub fn State.is_ours(self, beer_id: Str) -> Bool { @beers.get(beer_id)?.brewer == some(:us) }

// A tap's newest sighting, and its id.
pub fn newest(sightings: SightingTable, tap_id: Str) -> (Text, Sighting)? {
  claim if result is some((id, sighting)) { identical(sightings.row((tap_id, id)), some(sighting)) }
  claim every other: Text {
    if sightings.row((tap_id, other)) is not none { result is some((id, _)) and other <= id }
  }

  last = sightings.all().under(tap_id).reversed().limit(1).to_list()
  ((_, id), sighting) = try last.first()
  (id, sighting)
}

pub spec fn is_newest(sightings: SightingTable, tap_id: Text, id: Text) -> Bool {
  sightings.row((tap_id, id)) is not none
    and every other: Text { sightings.row((tap_id, other)) is none or other <= id }
}

pub const database = saved_state.Database<State>.new()

// Users sign in with an email address that they've shown is theirs. Their session is in a cookie.
pub const store_options: saved_state.Options = saved_state.Options {
  members: members.Options {
    token_transport: :cookie,
    names: :confirmed_emails,
    // So that a manager who leaves can be removed by another.
    top_role: Role.manager.rank(),
  },
}

pub State is saved_state.Stored {
  keeps_members = true
  keeps_jobs = true
  staff_role = Role.manager.rank()  // The lowest rank for an export that takes `Staff`.

  // This runs after every change, whichever mutation made it. If a rule is broken, nothing is
  // saved. Those that say `keeps_rule` are also proved: no mutation can even try to break them.
  fn rules(before: State, after: State, edit tx: saved_state.Tx) {
    // A new table won't compile until it's listed here.
    State {
      settings,
      names: _,
      inviters: _,
      pubs: _,
      beers: _,
      taps: _,
      sightings: _,
      pitches: _,
      terms: _,
      visits: _,
      handovers: _,
      struck_changes: _,
      struck_results: _,
    } = after

    (user_id, is_manager) = (copy tx.user_id, tx.role >= Role.manager.rank())

    settings_kept = tx.keeps_rule(
      "only a manager changes the settings",
      settings == before.settings or is_manager,
    )
    proved require settings_kept

    names_kept = tx.keeps_rule(
      "only a manager can set someone else's name",
      safeguards.only_own_name(before, after, user_id) or is_manager,
    )
    proved require names_kept

    tx.guard_rule(
      "nobody is given a colleague's name",
      safeguards.people_are_told_apart(before, after),
    )

    tx.guard_rule(
      "a new name has something that comparing doesn't ignore",
      safeguards.new_names_have_keys(before, after),
    )

    // This isn't proved, since the accounts are the library's, and aren't part of `before`.
    tx.guard_rule(
      "an invitation lasts only while its sender is a manager",
      safeguards.inviters_are_managers(before, after, tx.members),
    )

    beers_kept = tx.keeps_rule(
      "only a manager lists a beer as ours, or edits one",
      safeguards.only_adds_rivals_beers(before, after) or is_manager,
    )
    proved require beers_kept

    pub_names_kept =
      tx.keeps_rule("a pub isn't listed twice", safeguards.pubs_are_listed_once(before, after))
    proved require pub_names_kept

    // To prove this for a visit that adds several beers, the prover would have to know that the
    // library's `name_key` always returns.
    tx.guard_rule("a beer isn't listed twice", safeguards.beers_are_listed_once(before, after))

    pitches_kept = tx.keeps_rule(
      "nobody pitches in someone else's name",
      safeguards.pitches_are_own(before, after, user_id),
    )
    proved require pitches_kept

    handing_kept = tx.keeps_rule(
      "only a manager hands a pitch over, and only while it's open",
      safeguards.only_open_pitches_change_hands(before, after, is_manager),
    )
    proved require handing_kept

    handovers_kept = tx.keeps_rule(
      "a pitch changes hands with a true record of that, which is never edited",
      safeguards.handovers_are_honest(before, after, user_id, tx.now),
    )
    proved require handovers_kept

    tx.guard_rule(
      "a pitch is only handed to someone who has joined and isn't disabled",
      safeguards.handovers_go_to_the_team(before, after, tx.members),
    )

    labels_kept = tx.keeps_rule(
      "only a manager changes the tap number, pub name or town of a colleague's open pitch",
      safeguards.keeps_colleagues_labels(before, after, user_id) or is_manager,
    )
    proved require labels_kept

    endings_hold = safeguards.only_reps_and_endings_change(before, after, user_id, is_manager)
    tx.guard_rule(
      "only a pitch's rep and result change, and its result only by its rep, a manager or a visit",
      endings_hold,
    )

    terms_kept = tx.keeps_rule(
      "terms belong to whoever offered them, and never change",
      safeguards.only_adds_own_terms(before, after, user_id),
    )
    proved require terms_kept

    visits_kept = tx.keeps_rule(
      "a visit is logged in one's own name, and only they or a manager take it back",
      safeguards.visits_are_own(before, after, user_id, is_manager, tx.now),
    )
    proved require visits_kept

    sightings_kept = tx.keeps_rule(
      "a sighting says who recorded it and when, and is never edited",
      safeguards.sightings_are_honest(before, after, user_id, tx.now),
    )
    proved require sightings_kept

    // This can't be proved, since the library promises that ids sort by age but doesn't claim it.
    tx.guard_rule(
      "a new sighting's id sorts after the rest of its tap's",
      safeguards.ids_are_in_order(before, after),
    )

    days_hold = safeguards.days_are_in_order(before, after)
    tx.guard_rule("a new sighting isn't dated before its tap's last", days_hold)

    visit_days_kept = tx.keeps_rule(
      "a visit isn't dated in the future, or more than 365 days back",
      safeguards.visits_are_recent(before, after, tx.now),
    )
    proved require visit_days_kept

    wait_kept = tx.keeps_rule(
      "only a new visit can confirm a win, and by the period that's in force",
      safeguards.only_visits_confirm(before, after),
    )
    proved require wait_kept

    change_kept = tx.keeps_rule(
      "winning a pitch changes its tap's beer",
      safeguards.wins_change_the_beer(before, after),
    )
    proved require change_kept

    history_kept = tx.keeps_rule(
      "only a tap's newest sighting is taken back, by its recorder or a manager",
      safeguards.only_newest_go(before, after, user_id, is_manager),
    )
    proved require history_kept

    findings_kept = tx.keeps_rule(
      "after the 7th day, only a manager takes back what a visit found",
      safeguards.only_recent_findings_go(before, after, tx.now) or is_manager,
    )
    proved require findings_kept

    results_hold = safeguards.only_newest_results_go(before, after)
    tx.guard_rule("a result isn't taken back once its tap has been seen again", results_hold)

    tx.guard_rule(
      "a visit and what it found are taken back together",
      safeguards.visits_go_whole(before, after),
    )
    tx.guard_rule(
      "a tap and its first sighting are added and removed together",
      safeguards.taps_keep_their_start(before, after),
    )

    sources_kept = tx.keeps_rule(
      "a tap's later sightings come from a visit to its pub or from a won pitch",
      safeguards.sightings_have_a_source(before, after),
    )
    proved require sources_kept

    taps_kept = tx.keeps_rule("a tap stays at its pub", safeguards.taps_stay_put(before, after))
    proved require taps_kept

    changes_kept = tx.keeps_rule(
      "a visit that's taken back keeps each change of beer that it found, for good",
      safeguards.struck_changes_stay(before, after),
    )
    proved require changes_kept

    struck_hold = safeguards.struck_results_stay(before, after, user_id, tx.now)
    tx.guard_rule(
      "a result that's taken back is kept for good, with who did that and when",
      struck_hold,
    )

    // These are proved too, for a book whose rows agree. No mutation can make them disagree.
    if not tx.skips_proof {
      proved require if safeguards.is_valid(before) { endings_hold }
      proved require if safeguards.is_valid(before) { days_hold }
      proved require if safeguards.is_valid(before) { results_hold }
      proved require if safeguards.is_valid(before) { struck_hold }
      proved require if safeguards.is_valid(before) { safeguards.is_valid(after) }
    }
  }

  // A new release also tests these on the rows that it starts with. The four that say `guard_rule`
  // make up `is_valid`, which `rules` proves that every mutation keeps.
  fn invariants(before: State, after: State, edit checks: saved_state.Checks) {
    one_pitch_kept = checks.keeps_rule(
      "a tap never has two open pitches",
      safeguards.one_open_pitch_a_tap(before, after),
    )
    proved require one_pitch_kept

    checks.guard_rule(
      "only our own beers are pitched",
      safeguards.pitched_beers_are_ours(before, after),
    )

    checks.guard_rule(
      "a won pitch and the sighting that won it name each other",
      safeguards.wins_are_seen(before, after),
    )

    pubs_kept =
      checks.keeps_rule("a tap's pub is in the book", safeguards.pubs_exist(before, after))
    proved require pubs_kept

    checks.guard_rule(
      "a tap that has a history is in the book",
      safeguards.taps_exist(before, after),
    )
    checks.guard_rule(
      "a beer that has been seen is in the book",
      safeguards.beers_exist(before, after),
    )

    // So the server only starts on rows that agree, whichever release saved them.
    spec is_checked = safeguards.is_valid(before) and checks.have_passed()
    proved require if is_checked { safeguards.all_pitched_beers_are_ours(after) }
    proved require if is_checked { safeguards.all_wins_are_seen(after) }
    proved require if is_checked { safeguards.all_taps_exist(after) }
    proved require if is_checked { safeguards.all_beers_exist(after) }

    // This follows from the four above, and fails if `is_valid` gains a part that has no guard.
    proved require if is_checked { safeguards.is_valid(after) }
  }
}
