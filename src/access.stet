// Who may see and do what. Reps share one book, so most rows are open to anyone who is signed in.
// Queries and mutations get their rows from these functions, and don't test the user themselves.
import calls
import server/backend { User }
import server/private_rows { Private }
import ./roles { Role }
import ./rows { Beer, Brewer, Pitch, Pub, Tap, Terms }
import ./state { State }

pub fn is_manager(user: User) -> Bool { user.role >= Role.manager.rank() }

// `pub` is a keyword, so one pub is called a venue wherever it needs a name.
pub fn venue(db: State, _user: User, id: Str) -> Pub {
  db.pubs.get(id) else fail calls.not_found("That pub isn't in the book.")
}

pub fn beer(db: State, _user: User, id: Str) -> Beer {
  db.beers.get(id) else fail calls.not_found("That beer isn't in the book.")
}

// Every figure depends on which beers are ours, so that isn't left to the reps.
pub fn check_may_add_beer(user: User, brewer: Brewer) {
  if brewer is :us and not is_manager(user) {
    fail calls.forbidden("Only a sales manager can add one of our own beers.")
  }
}

pub fn tap(db: State, _user: User, id: Str) -> Tap {
  db.taps.get(id) else fail calls.not_found("That tap has been removed.")
}

pub fn pitch(db: State, _user: User, id: Str) -> Pitch {
  db.pitches.get(id) else fail calls.not_found("That pitch isn't in the book.")
}

// The page asks this too, so it offers only what the server would allow.
pub fn may_decide(user: User, saved: Pitch) -> Bool { saved.rep_id == user.id or is_manager(user) }

pub fn pitch_to_decide(db: State, user: User, id: Str) -> Pitch {
  saved = pitch(db, user, id)
  if not may_decide(user, saved) {
    fail calls.forbidden("Only the rep who made this pitch, or a manager, can change its result.")
  }

  saved
}

// Returns none if the terms are another rep's.
pub fn terms(user: User, stored: Private<Terms>) -> read Terms? {
  from stored

  claim if result is not none { stored.owner == user.id or user.role >= Role.manager.rank() }

  stored.read(private_rows.read_as(if is_manager(user) { stored.owner } else { user.id }))
}
