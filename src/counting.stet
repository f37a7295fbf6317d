// What counts. This reads all that has been seen on one tap, oldest first, and gives a verdict on
// each look. Every figure in the app is a tally of those verdicts.
import time { Date }

pub type Pouring = nothing | ours | rivals

// What a tap was pouring on `day`. Only a visit's look has `waiting_days`, which is the period that
// was in force when it was logged.
pub data Look { pouring: Pouring, day: Date, recorded_on: Date, waiting_days: Int? = none }

// A case's value is the position of an earlier look.
pub type Verdict =
  | no_change
  | won(from: Size)     // Our beer has gone on a rival's tap, and the wait begins.
  | counted(win: Size)  // A visit has confirmed the win.
  | lapsed(win: Size)   // The beer came off before the win had counted.
  | lost(win: Size?)    // A rival has taken a tap of ours, which we may have had from the start.

pub table Verdict.points(self) -> Int {
  :counted(_) => 1
  :lost(_)    => -1
  else        => 0
}

// Whose the tap is in the book. An empty tap stays with whoever held it last.
type Standing =
  | never_poured
  | theirs(seen: Size)
  | waiting(win: Size, from: Size)
  | ours(win: Size?)

pub fn judge(looks: [Look]) -> List<Verdict> {
  claim result.size == looks.size

  // Each verdict is borne out by the looks. In particular, only a rival's tap is won, and a win
  // counts only if it has lasted until a visit that's past the waiting period.
  claim every at in 0..looks.size { is_borne_out(looks, result, at) }

  // No win is overlooked, and one that has lasted until such a visit does count.
  claim every at in 0..looks.size { is_not_overlooked(looks, result, at) }

  // However often a tap changes hands, it's worth one at most, either way.
  claim -1 <= net(result) <= 1

  // A tap that was ours to begin with can't be a gain, so no run of swaps or refills makes one.
  claim if first_beer(looks) != :rivals { net(result) <= 0 }

  // A tap that a rival has taken back isn't a gain, and one that they took from us is a loss.
  claim if last_beer(looks) == :rivals {
    net(result) == if first_beer(looks) == :ours { -1 } else { 0 }
  }

  var verdicts = List<Verdict>(), standing = Standing.never_poured
  for at in 0..looks.size {
    invariant verdicts.size == at and fits(standing, looks, verdicts)
    invariant every done in 0..at { is_borne_out(looks, verdicts, done) }
    invariant every done in 0..at { is_not_overlooked(looks, verdicts, done) }
    invariant (standing is :never_poured) == (first_beer(looks[..at]) == :nothing)
    invariant if last_beer(looks[..at]) == :rivals { standing is :theirs(_) }
    invariant net(verdicts) == Int(standing is :ours(_)) - Int(first_beer(looks[..at]) == :ours)

    (verdict, next) = step(looks, at, standing)
    verdicts.push(verdict)
    standing = next
  }

  verdicts
}

fn step(looks: [Look], at: Size, standing: Standing) -> (Verdict, Standing) {
  match (standing, looks[at].pouring) {
    (:never_poured, :ours) => (:no_change, :ours(none))
    (:never_poured | :theirs(_), :rivals) => (:no_change, :theirs(at))
    (:theirs(seen), :ours) => (:won(seen), :waiting(at, seen))
    (:waiting(win, _), :ours) if confirms(looks[at], looks[win]) => (:counted(win), :ours(win))
    (:waiting(win, _), :rivals) => (:lapsed(win), :theirs(at))
    (:waiting(win, from), :nothing) => (:lapsed(win), :theirs(from))
    (:ours(win), :rivals) => (:lost(win), :theirs(at))
    else => (:no_change, standing)
  }
}

// The wait runs from the day that the win was recorded, so backdating a win can't shorten it.
fn confirms(look: Look, win: Look) -> Bool {
  look.waiting_days is some(days) and days_between(win.recorded_on, look.day) >= days
}

pub fn days_between(first: Date, last: Date) -> Int {
  Int(last.day_number()) - Int(first.day_number())
}

// ## What the claims mean

spec fn is_borne_out(looks: [Look], verdicts: [Verdict], at: Int) -> Bool {
  match verdicts[at] {
    :no_change => true
    :won(from) => from < at
      and looks[from].pouring == :rivals
      and looks[at - 1].pouring != :ours
      and looks[at].pouring == :ours
    :counted(win) => is_waiting(looks, verdicts, win, at)
      and looks[at].pouring == :ours
      and is_late_visit(looks[at], looks[win])
    :lapsed(win) => is_waiting(looks, verdicts, win, at) and looks[at].pouring != :ours
    :lost(_) => looks[at].pouring == :rivals
  }
}

spec fn is_not_overlooked(looks: [Look], verdicts: [Verdict], at: Int) -> Bool {
  if looks[at].pouring != :ours { return true }
  if at > 0 and looks[at - 1].pouring == :rivals { return verdicts[at] is :won(_) }
  every win in 0..at {
    if is_waiting(looks, verdicts, win, at) and is_late_visit(looks[at], looks[win]) {
      verdicts[at] is :counted(counted) and counted == win
    }
  }
}

// The look at `win` was a win, and until `at` our beer has stayed on without its being counted.
spec fn is_waiting(looks: [Look], verdicts: [Verdict], win: Int, at: Int) -> Bool {
  win < at and verdicts[win] is :won(_) and every since in win..at {
    looks[since].pouring == :ours and verdicts[since] is not :counted(_)
  }
}

// What a standing says about the looks that have been judged so far.
spec fn fits(standing: Standing, looks: [Look], verdicts: [Verdict]) -> Bool {
  at = verdicts.size
  none_waits = every win in 0..at { not is_waiting(looks, verdicts, win, at) }
  match standing {
    :theirs(seen) => seen < at and looks[seen].pouring == :rivals and looks[at - 1].pouring != :ours
    :waiting(win, from) =>
      from < win and looks[from].pouring == :rivals and is_waiting(looks, verdicts, win, at)
    else => none_waits and (at == 0 or looks[at - 1].pouring != :rivals)
  }
}

spec fn is_late_visit(look: Look, win: Look) -> Bool {
  look.waiting_days is some(days) and look.day.day_number() >= win.recorded_on.day_number() + days
}

spec fn net(verdicts: [Verdict]) -> Int { verdicts.sum(verdict => verdict.points()) }

spec fn first_beer(looks: [Look]) -> Pouring {
  if looks.is_empty() { return :nothing }
  earlier = first_beer(looks[..looks.size - 1])
  if earlier == :nothing { looks[looks.size - 1].pouring } else { earlier }
}

spec fn last_beer(looks: [Look]) -> Pouring {
  last = looks.last() else return :nothing
  if last.pouring == :nothing { last_beer(looks[..looks.size - 1]) } else { last.pouring }
}
