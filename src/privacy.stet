// Proves that a pitch's terms make no difference to what another rep is given. Nothing calls this.
// main.stet claims that `pitches.terms_of` is the only way to any saved terms.
import calls { CallError }
import server/backend { User }
import server/private_rows { Private }
import ./pitches { ShownPitch }
import ./roles { Role }
import ./rows { Terms }
import ./state { State }
import ./story { Stakes }

type Outcome = replied(ShownPitch) | refused(CallError)

fn outcome_of(db: State, user: User, id: Text, stakes: Stakes) -> Outcome {
  :replied(pitches.shown(db, user, id, stakes) catch refusal { return :refused(refusal) })
}

// `asked_id` is the pitch that the user asks about, and `id` is the one whose terms are changed.
pub fn hidden_terms_change_nothing(
  edit db: State,
  user: User,
  asked_id: Text,
  id: Text,
  other: Terms,
  tap_ids: [Text],
  stakes: Stakes,
) -> ProofOnly<Bool> fails nothing {
  claim result

  // This doesn't ask access.stet, or a mistake there would change the rule along with the code.
  owner = db.terms.get(id)?.owner else return proof_only(true)
  if owner == user.id or user.role >= Role.manager.rank() { return proof_only(true) }

  before = (
    pitches.terms_of(db, user, asked_id),
    outcome_of(db, user, asked_id, stakes),
    story.stakes_for(db, tap_ids),
  )
  db.terms.put(id, Private(owner, other))
  after = (
    pitches.terms_of(db, user, asked_id),
    outcome_of(db, user, asked_id, stakes),
    story.stakes_for(db, tap_ids),
  )
  proof_only(identical(before, after))
}
