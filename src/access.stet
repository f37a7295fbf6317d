// Who may see and do what. Reps share one book, so most rows are open to anyone who is signed in.
// Queries and mutations get their rows from these functions, and don't test the user themselves.
import calls
import time { Date }
import server/backend { Staff, User }
import server/private_rows { Private }
import ./account
import ./counting
import ./roles { Role }
import ./rows { Beer, Brewer, Pitch, Pub, Sighting, Tap, Terms, Visit }
import ./state { State }

pub fn is_manager(user: User) -> Bool { user.role >= Role.manager.rank() }

// `pub` is a keyword, so one pub is called a venue wherever it needs a name.
pub fn venue(db: State, _user: User, id: Str) -> Pub {
  db.pubs.get(id) else fail calls.not_found("That pub isn't in the book.")
}

pub fn beer(db: State, _user: User, id: Str) -> Beer {
  db.beers.get(id) else fail calls.not_found("That beer isn't in the book.")
}

// Every figure depends on which beers are ours, so that isn't left to the reps.
pub fn check_may_add_beer(user: User, brewer: Brewer) {
  if brewer is :us and not is_manager(user) {
    fail calls.forbidden("Only a sales manager can add one of our own beers.")
  }
}

pub fn tap(db: State, _user: User, id: Str) -> Tap {
  db.taps.get(id) else fail calls.not_found("That tap has been removed.")
}

// A pitch goes by its tap's number, and by its pub's name and town. Changing one would make room
// for a copy of the tap, which a second rep could pitch for.
pub fn check_may_renumber(db: State, user: User, tap_id: Str) {
  if is_manager(user) { return }
  name = colleague_pitching(db, user, tap_id) else return
  fail calls.forbidden(
    "{name} is pitching for this tap, so only they or a manager can renumber it."
  )
}

pub fn check_may_rename(db: State, user: User, pub_id: Str) {
  if is_manager(user) { return }
  tap_ids = db.taps.all_with_key(it => it.venue, pub_id).keys()
  if tap_ids.all(id => colleague_pitching(db, user, id) is none) { return }

  names = Set.of(tap_ids.filter_map(id => colleague_pitching(db, user, id))).into_list()
  verb = if names.size == 1 { "is" } else { "are" }
  fail calls.forbidden(
    "{names.join(" and ")} {verb} pitching here, so you can't change this pub's name or town. Ask a manager."
  )
}

// If someone else has an open pitch for this tap, returns their name.
fn colleague_pitching(db: State, user: User, tap_id: Str) -> Text? {
  open = db.pitches.all_with_key(it => it.open, tap_id).values()
  Text(account.name_of(db, (try open.first_where(it => it.rep_id != user.id)).rep_id))
}

pub fn pitch(db: State, _user: User, id: Str) -> Pitch {
  db.pitches.get(id) else fail calls.not_found("That pitch isn't in the book.")
}

// The page asks this too, so it offers only what the server would allow.
pub fn may_decide(user: User, saved: Pitch) -> Bool { saved.rep_id == user.id or is_manager(user) }

pub fn pitch_to_decide(db: State, user: User, id: Str) -> Pitch {
  saved = pitch(db, user, id)
  if not may_decide(user, saved) {
    fail calls.forbidden(
      "Only the rep who has this pitch now, or a manager, can change its result."
    )
  }

  saved
}

pub fn may_hand_over(user: User) -> Bool { is_manager(user) }

pub fn pitch_to_hand_over(db: State, _staff: Staff, id: Str) -> Pitch {
  db.pitches.get(id) else fail calls.not_found("That pitch isn't in the book.")
}

pub fn may_take_back(user: User, recorded_by: Str) -> Bool {
  recorded_by == user.id or is_manager(user)
}

pub fn check_may_take_back(user: User, recorded_by: Str) {
  if not may_take_back(user, recorded_by) {
    fail calls.forbidden("Only whoever recorded that, or a manager, can take it back.")
  }
}

pub const days_to_take_back = 7

// A rep's time to take back what a visit saw runs from the day that it went into the book.
pub fn is_in_time(user: User, sighting: Sighting, today: Date) -> Bool {
  is_manager(user) or counting.days_between(sighting.recorded_on, today) <= days_to_take_back
}

pub fn pitch_to_reopen(db: State, user: User, id: Str) -> Pitch {
  saved = pitch(db, user, id)
  check_may_take_back(user, saved.ending?.recorded_by else saved.rep_id)
  saved
}

pub fn visit_to_take_back(db: State, user: User, id: Str) -> Visit {
  saved = db.visits.get(id) else fail calls.not_found("That visit isn't in the book.")
  check_may_take_back(user, saved.rep_id)
  saved
}

// Returns none if the terms are another rep's, even if their pitch has been handed to this user.
pub fn terms(user: User, stored: Private<Terms>) -> read Terms? {
  from stored

  claim if result is not none { stored.owner == user.id or user.role >= Role.manager.rank() }

  stored.read(private_rows.read_as(if is_manager(user) { stored.owner } else { user.id }))
}
