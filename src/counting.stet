// What counts. This reads all that has been seen on one tap, oldest first, and gives a verdict on
// each look. Every figure in the app is a tally of those verdicts. If beers have moved, the "tap"
// is one of the tracks that tracks.stet makes.
import time { Date }

pub type Pouring = nothing | ours | rivals

// What a tap was pouring on `day`. Only a visit's look has `waiting_days`, which is the period that
// was in force when it was logged.
pub data Look { pouring: Pouring, day: Date, recorded_on: Date, waiting_days: Int? = none }

// A case's value is the position of an earlier look.
pub type Verdict =
  | no_change
  | won(from: Size)     // Our beer has gone on a rival's tap, and the wait begins.
  | counted(win: Size)  // A visit has confirmed the win.
  | lapsed(win: Size)   // The beer came off before the win had counted.
  | lost(win: Size?)    // A rival has taken a tap of ours, which we may have had from the start.

pub table Verdict.points(self) -> Int {
  :counted(_) => 1
  :lost(_)    => -1
  else        => 0
}

// Whose the tap is in the book. An empty tap stays with whoever held it last.
pub type Standing =
  | never_poured
  | theirs(seen: Size)
  | waiting(win: Size, from: Size)
  | ours(win: Size?)

pub fn judge(looks: [Look]) -> List<Verdict> {
  claim result.size == looks.size

  // Each verdict is borne out by the looks. In particular, only a rival's tap is won, a win counts
  // only if it has lasted until a visit that's past the waiting period, and a loss names the win
  // that it undoes.
  claim every at in 0..looks.size { is_borne_out(looks, result, at) }

  // Nothing is overlooked: a win, its counting, its coming off, or a loss. So the looks leave no
  // choice of verdict.
  claim every at in 0..looks.size { is_not_overlooked(looks, result, at) }

  // Putting our beer where a rival's was last is a win, however long the tap has been empty.
  claim every at in 0..looks.size {
    if looks[at].pouring == :ours and last_beer(looks[..at]) == :rivals { result[at] is :won(_) }
  }

  // No rep bears a loss for a win that never counted, or twice for the same win.
  claim every win: Size {
    result.count(it => it == :lost(win)) <= result.count(it => it == :counted(win))
  }

  // However often a tap changes hands, it's worth one at most, either way.
  claim -1 <= net(result) <= 1

  // A tap that was ours to begin with can't be a gain, so no run of swaps or refills makes one.
  claim if first_beer(looks) != :rivals { net(result) <= 0 }

  // A tap that a rival has taken back isn't a gain, and one that they took from us is a loss.
  claim if last_beer(looks) == :rivals {
    net(result) == if first_beer(looks) == :ours { -1 } else { 0 }
  }

  // It's only a gain while we hold it.
  claim if last_beer(looks) != :ours { net(result) <= 0 }

  var verdicts = List<Verdict>(), standing = Standing.never_poured
  for at in 0..looks.size {
    invariant verdicts.size == at and fits(standing, looks, verdicts)
    invariant every done in 0..at { is_borne_out(looks, verdicts, done) }
    invariant every done in 0..at { is_not_overlooked(looks, verdicts, done) }
    invariant every done in 0..at {
      if looks[done].pouring == :ours and last_beer(looks[..done]) == :rivals {
        verdicts[done] is :won(_)
      }
    }

    invariant every win: Size {
      verdicts.count(it => it == :lost(win)) + Int(standing == :ours(win))
        <= verdicts.count(it => it == :counted(win))
    }

    invariant (standing is :never_poured) == (first_beer(looks[..at]) == :nothing)
    invariant if last_beer(looks[..at]) == :rivals { standing is :theirs(_) }
    invariant net(verdicts) == Int(standing is :ours(_)) - Int(first_beer(looks[..at]) == :ours)

    (verdict, next) = step(looks, at, standing)
    verdicts.push(verdict)
    standing = next
  }

  verdicts
}

pub fn step(looks: [Look], at: Size, standing: Standing) -> (Verdict, Standing) {
  match (standing, looks[at].pouring) {
    (:never_poured, :ours) => (:no_change, :ours(none))
    (:never_poured | :theirs(_), :rivals) => (:no_change, :theirs(at))
    (:theirs(seen), :ours) => (:won(seen), :waiting(at, seen))
    (:waiting(win, _), :ours) if confirms(looks[at], looks[win]) => (:counted(win), :ours(win))
    (:waiting(win, _), :rivals) => (:lapsed(win), :theirs(at))
    (:waiting(win, from), :nothing) => (:lapsed(win), :theirs(from))
    (:ours(win), :rivals) => (:lost(win), :theirs(at))
    else => (:no_change, standing)
  }
}

// The wait runs from the day that the win was recorded, so backdating a win can't shorten it.
fn confirms(look: Look, win: Look) -> Bool {
  look.waiting_days is some(days) and days_between(win.recorded_on, look.day) >= days
}

pub fn days_between(first: Date, last: Date) -> Int {
  Int(last.day_number()) - Int(first.day_number())
}

// ## What the claims mean

pub spec fn is_borne_out(looks: [Look], verdicts: [Verdict], at: Int) -> Bool {
  match verdicts[at] {
    :no_change => true
    :won(from) => is_theirs(looks, verdicts, from, at) and looks[at].pouring == :ours
    :counted(win) => is_waiting(looks, verdicts, win, at)
      and looks[at].pouring == :ours
      and is_late_visit(looks[at], looks[win])
    :lapsed(win) => is_waiting(looks, verdicts, win, at) and looks[at].pouring != :ours
    :lost(some(win)) => is_won_by(looks, verdicts, win, at) and looks[at].pouring == :rivals
    :lost(none) => was_always_ours(looks, at) and looks[at].pouring == :rivals
  }
}

spec fn is_not_overlooked(looks: [Look], verdicts: [Verdict], at: Int) -> Bool {
  (pouring, verdict) = (looks[at].pouring, verdicts[at])
  finds_wins = every from in 0..at {
    if is_theirs(looks, verdicts, from, at) and pouring == :ours { verdict == :won(from) }
  }

  settles_wins = every win in 0..at {
    if is_waiting(looks, verdicts, win, at) {
      if pouring != :ours {
        verdict == :lapsed(win)
      } else if is_late_visit(looks[at], looks[win]) {
        verdict == :counted(win)
      }
    }
  }

  finds_losses = if pouring == :rivals {
    if was_always_ours(looks, at) {
      verdict == :lost(none)
    } else {
      every win in 0..at {
        if is_won_by(looks, verdicts, win, at) { verdict == :lost(win) }
      }
    }
  }

  finds_wins and settles_wins and finds_losses
}

// Each of the next four says whose the tap is just before the look at `at`.

// It's the rival's that was seen at `seen`, since no win has counted since, and none is waiting.
spec fn is_theirs(looks: [Look], verdicts: [Verdict], seen: Int, at: Int) -> Bool {
  is_last_rival(looks, verdicts, seen, at) and looks[at - 1].pouring != :ours
}

// The look at `win` was a win, and our beer has stayed on without its being counted.
spec fn is_waiting(looks: [Look], verdicts: [Verdict], win: Int, at: Int) -> Bool {
  win < at and verdicts[win] is :won(_) and every since in win..at {
    looks[since].pouring == :ours and verdicts[since] is not :counted(_)
  }
}

// The win at `win` has counted, and no rival's beer has been seen since.
spec fn is_won_by(looks: [Look], verdicts: [Verdict], win: Size, at: Int) -> Bool {
  win < at
    and has_no_rival(looks, win, at)
    and any since in win..at { verdicts[since] == :counted(win) }
}

// It has poured our beer, and never a rival's.
spec fn was_always_ours(looks: [Look], at: Int) -> Bool {
  has_no_rival(looks, 0, at) and any seen in 0..at { looks[seen].pouring == :ours }
}

spec fn has_no_rival(looks: [Look], from: Int, to: Int) -> Bool {
  every at in from..to { looks[at].pouring != :rivals }
}

// A rival's beer was on at `seen`. None has been seen since, and no win has counted.
spec fn is_last_rival(looks: [Look], verdicts: [Verdict], seen: Int, at: Int) -> Bool {
  seen < at and looks[seen].pouring == :rivals and every since in seen + 1..at {
    looks[since].pouring != :rivals and verdicts[since] is not :counted(_)
  }
}

// What a standing says about the looks that have been judged so far.
spec fn fits(standing: Standing, looks: [Look], verdicts: [Verdict]) -> Bool {
  at = verdicts.size
  match standing {
    :never_poured => every seen in 0..at { looks[seen].pouring == :nothing }
    :theirs(seen) => is_theirs(looks, verdicts, seen, at)
    :waiting(win, from) => from < win
      and is_last_rival(looks, verdicts, from, at)
      and is_waiting(looks, verdicts, win, at)
    :ours(some(win)) => is_won_by(looks, verdicts, win, at)
    :ours(none) => was_always_ours(looks, at)
  }
}

spec fn is_late_visit(look: Look, win: Look) -> Bool {
  look.waiting_days is some(days) and look.day.day_number() >= win.recorded_on.day_number() + days
}

pub spec fn net(verdicts: [Verdict]) -> Int { verdicts.sum(verdict => verdict.points()) }

spec fn first_beer(looks: [Look]) -> Pouring {
  claim result == :nothing or any look in looks { look.pouring == result }

  if looks.is_empty() { return :nothing }
  earlier = first_beer(looks[..looks.size - 1])
  if earlier == :nothing { looks[looks.size - 1].pouring } else { earlier }
}

pub spec fn last_beer(looks: [Look]) -> Pouring {
  last = looks.last() else return :nothing
  if last.pouring == :nothing { last_beer(looks[..looks.size - 1]) } else { last.pouring }
}
