// The rules that every change has to pass, given the State before and after it. They're the last
// line of defense: a mutation checks first, and says why it refuses. They call none of the
// mutations' checks, so that one slip can't change both.
//
// Each part begins with its rules. The safeguard that each rule calls comes below, and the test
// that breaks it is in the part's .tests file, under the rule's name. All three go in one order.
//
// A rule that's followed by `proved require` is also proved: no mutation can even try to break it.
import server/members { Members }
import server/saved_state { Checks, Tx }
import ../share/names { name_key, no_pitch }
import ./roles { Role }
import ./rows { Pitch, Sighting, StruckResult, Visit }
import ./state { State }

part safeguards/team, safeguards/naming, safeguards/bar, safeguards/pitches, safeguards/history
part safeguards/taking_back, safeguards/agreement

fn is_by_manager(tx: Tx) -> Bool { tx.role >= Role.manager.rank() }

// This is the safeguards' own copy of `Sighting.is_from_visit`. `only_visits_confirm` sees to it
// that a sighting with a waiting period has a visit.
fn came_from_visit(sighting: Sighting) -> Bool { sighting.waiting_days is not none }

// Some rules are proved only for a book whose rows agree, which `agreement_rules` sees to. The
// tests that break a rule on purpose skip the proof.
pub spec fn starts_valid(before: State, tx: Tx) -> Bool { is_valid(before) and not tx.skips_proof }
