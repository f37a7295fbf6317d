// The figures: taps gained from rivals and lost to them, in all and by rep, beer, rival and month.
import calls { Seen }
import fields
import time { Date }
import server/backend { Now, Staff, Tx, User }
import ../share/names { name_key, no_pitch }
import ./account
import ./beers
import ./counting
import ./handovers { Holding }
import ./pipeline { Upshot }
import ./safeguards
import ./state { State }
import ./story { Event, Score }
import ./taps

pub type Period = last_30_days | last_90_days | this_year | all_time

// One line of a table. Each event is tallied under the day that it was seen, so a win can be in
// `pitches_won` for one period, and in `counted` for the next.
pub data Tally {
  key id: Text,
  name: Text,
  pitches_won: Int = 0,
  swaps: Int = 0,
  pushed_out: Int = 0,  // This is only for a beer: the times that another of ours has replaced it.
  waiting: Int = 0,
  counted: Int = 0,
  lost: Int = 0,
  net: Int = 0,
}

pub Tally is fields.Fields

pub data Month { first_day: Date, counted: Int, lost: Int }
pub data Share { upshot: Upshot, pitches: Int }

pub data Scoreboard {
  total: Tally,
  upshots: List<Share>,  // what has become of the pitches that were won in the period
  by_rep: List<Tally>,
  by_beer: List<Tally>,
  by_rival: List<Tally>,
  months: List<Month>,  // the last twelve, whatever the period
  our_taps: Int,
  all_taps: Int,
}

export query figures(_user: User, db: State, now: Now, period: Period) -> Scoreboard {
  // The headline is the points that the taps have scored in the period, and a rep's line has those
  // that go back to their pitches.
  claim if succeeds and story.all_events(db) returns all and db.settings.today(now) returns day {
    shows(result, db, story.scores(all).filter(score => is_in(period, score.day, day)))
  }

  // Each table adds up to it.
  claim succeeds and adds_up(result.by_rep, result.total)
  claim succeeds and adds_up(result.by_beer, result.total)
  claim succeeds and adds_up(result.by_rival, result.total)

  (today, all_events) = (db.settings.today(now), story.all_events(db))
  events = all_events.filter(event => period.includes(event.day, today))
  proof scores_in_period(all_events, period, today)
  proof scores_add_up(events)
  Scoreboard {
    total: total_of(events),
    upshots: upshots(events),
    by_rep: by_rep(db, events),
    by_beer: by_beer(db, events),
    by_rival: by_rival(db, events),
    months: last_twelve_months(all_events, today),
    our_taps: db.taps.all()
      .keys()
      .count(id => story.pouring(db, taps.state_of(db, id).beer_id) is :ours),
    all_taps: db.taps.size(),
  }
}

// The last 30 days are today and the 29 before it.
fn Period.includes(self, day: Date, today: Date) -> Bool {
  match self {
    :last_30_days => counting.days_between(day, today) < 30
    :last_90_days => counting.days_between(day, today) < 90
    :this_year => day.year == today.year
    :all_time => true
  }
}

fn total_of(events: [Event]) -> Tally {
  claim adds_up_to([result], events)

  var total = Tally { id: "", name: "" }
  for event in events { total.add(event) }
  total
}

fn Tally.add(edit self, event: Event) {
  // Nothing but a win that a visit has confirmed ever raises a net figure.
  claim @net - old @net
    == if event.kind is :counted { 1 } else if event.kind is :lost { -1 } else { 0 }

  if event.won_pitch_id() is not none { @pitches_won += 1 }
  if event.fate is :won { @waiting += 1 }
  match event.kind {
    :counted => (@counted, @net) = (@counted + 1, @net + 1)
    :lost => (@lost, @net) = (@lost + 1, @net - 1)
    :swapped => @swaps += 1
    :won | :lapsed | :filled | :moved => {}
  }
}

fn upshots(events: [Event]) -> List<Share> {
  won = events
    .filter(event => event.won_pitch_id() is not none)
    .map(event => pipeline.upshot_of_win(event.fate))
  Upshot.all
    .map(upshot => Share { upshot, pitches: won.count(it => it == upshot) })
    .filter(share => share.pitches > 0)
}

// What goes back to no pitch has a line of its own, so that the lines add up to the total.
fn by_rep(db: State, events: [Event]) -> List<Tally> {
  claim adds_up_to(result, events)
  claim credits_each_rep(result, db, story.scores(events))

  rep_lines(events, events.map(event => rep_for(db, event)))
}

// Their id and name.
fn rep_for(db: State, event: Event) -> (Text, Text) {
  id = story.rep_id(db, event) else ""
  name: Text = if id.is_empty() { no_pitch } else { account.name_of(db, id) }
  (id, name)
}

// This isn't given the book, which is how a handover is proved to make no difference to it.
fn rep_lines(events: [Event], reps: [(Text, Text)]) -> List<Tally> {
  proved require reps.size == events.size
  claim adds_up_to(result, events)
  claim every db: State {
    if are_reps_of(db, reps, events) { credits_each_rep(result, db, story.scores(events)) }
  }

  var lines = Map<Text, Tally>()
  for at, event in events {
    invariant adds_up_to(lines.values(), events[..at])
    invariant every id, line in lines { line.id == id }
    invariant every db: State {
      if are_reps_of(db, reps, events) {
        every id: Text {
          (lines.get(id)?.net else 0) == points_for(db, story.scores(events[..at]), id)
        }
      }
    }

    (id, name) = reps[at]
    lines.get_or_insert(id, Tally { id, name }).add(event)
  }

  best_first(lines)
}

fn by_beer(db: State, events: [Event]) -> List<Tally> {
  claim adds_up_to(result, events)

  var lines = Map<Text, Tally>()
  for at, event in events {
    invariant adds_up_to(lines.values(), events[..at])

    lines.get_or_insert(event.our_beer_id, beer_line(db, event.our_beer_id)).add(event)
    if event.kind is :swapped and event.other_beer_id is some(id) {
      lines.get_or_insert(id, beer_line(db, id)).pushed_out += 1
    }
  }

  best_first(lines)
}

fn beer_line(db: State, id: Str) -> Tally { Tally { id, name: beers.shown(db, id).name } }

fn by_rival(db: State, events: [Event]) -> List<Tally> {
  proved require every event in events { story.names_a_rival(db, event) }
  claim adds_up_to(result, events)

  var lines = Map<Text, Tally>()
  for at, event in events {
    invariant adds_up_to(lines.values(), events[..at])

    beer_id = event.other_beer_id else continue
    name = beers.shown(db, beer_id).rival else continue
    lines.get_or_insert(name_key(name), Tally { id: name_key(name), name }).add(event)
  }

  best_first(lines)
}

// A line that's all zeros is left out.
fn best_first(lines: Map<Text, Tally>) -> List<Tally> {
  claim result.sum(line => line.net) == lines.values().sum(line => line.net)
  claim result.sum(line => line.counted) == lines.values().sum(line => line.counted)
  claim result.sum(line => line.lost) == lines.values().sum(line => line.lost)
  claim every line in result { lines.values().has(line) }
  claim every _, line in lines { line.net == 0 or result.has(line) }

  lines.values()
    .filter(line => line != Tally { id: line.id, name: line.name })
    .sorted_by(line => (-line.net, -line.counted, line.name[..]))
}

fn last_twelve_months(events: [Event], today: Date) -> List<Month> {
  this_month = today.year_month()
  first = this_month.plus_months(-11) else this_month
  first.through(this_month).map(month => Month {
    first_day: month.first_day(),
    counted: events.count(event => event.kind is :counted and event.day.year_month() == month),
    lost: events.count(event => event.kind is :lost and event.day.year_month() == month),
  })
}

// Nothing calls this. It proves that the whole scoreboard is the same after a handover as before.
pub fn handover_changes_no_figure(
  staff: Staff,
  edit db: State,
  edit tx: Tx,
  seen: Seen<Holding>,
  to_id: Text,
  user: User,
  now: Now,
  period: Period,
) -> ProofOnly<Bool> fails nothing {
  proved require safeguards.is_valid(db)
  claim result

  (was, before) = (copy db, figures(user, db, now, period) catch _ { return proof_only(false) })
  handovers.hand_over(staff, edit db, edit tx, seen, to_id) catch _ { return proof_only(true) }
  after = figures(user, db, now, period) catch _ { return proof_only(false) }

  // The pitch was open, so no event goes back to it.
  (today, all_events) = (db.settings.today(now), story.all_events(was))
  prove every event in all_events { story.rep_id(db, event) == story.rep_id(was, event) }
  events = all_events.filter(event => period.includes(event.day, today))
  prove every event in events { rep_for(db, event) == rep_for(was, event) }
  prove events.map(event => rep_for(db, event)) == events.map(event => rep_for(was, event))
  prove identical(by_rep(db, events), by_rep(was, events))
  prove identical(before.by_rep, by_rep(was, events))
  prove identical(after.by_rep, by_rep(db, events))
  proof_only(identical(before, after))
}

// ## What the claims mean

spec fn is_in(period: Period, day: Date, today: Date) -> Bool {
  match period {
    :last_30_days => day.day_number() >= today.day_number() - 29
    :last_90_days => day.day_number() >= today.day_number() - 89
    :this_year => day.year == today.year
    :all_time => true
  }
}

spec fn shows(board: Scoreboard, db: State, scores: [Score]) -> Bool {
  board.total.net == scores.sum(score => score.points)
    and board.total.counted == scores.count(score => score.points == 1)
    and board.total.lost == scores.count(score => score.points == -1)
    and credits_each_rep(board.by_rep, db, scores)
}

spec fn adds_up(lines: [Tally], total: Tally) -> Bool {
  lines.sum(line => line.net) == total.net
    and lines.sum(line => line.counted) == total.counted
    and lines.sum(line => line.lost) == total.lost
}

spec fn adds_up_to(lines: [Tally], events: [Event]) -> Bool {
  lines.sum(line => line.net) == story.net(events)
    and lines.sum(line => line.counted) == events.count(event => event.kind is :counted)
    and lines.sum(line => line.lost) == events.count(event => event.kind is :lost)
}

spec fn credits_each_rep(lines: [Tally], db: State, scores: [Score]) -> Bool {
  are_right = every line in lines { line.net == points_for(db, scores, line.id) }
  are_right and every id: Text {
    points_for(db, scores, id) == 0 or any line in lines { line.id == id }
  }
}

// `rep_id` is "" for the points that go back to no pitch.
spec fn points_for(db: State, scores: [Score], rep_id: Text) -> Int {
  scores.sum(score => if rep_of(db, score.pitch_id) == rep_id { score.points } else { 0 })
}

spec fn rep_of(db: State, pitch_id: Text?) -> Text {
  id = pitch_id else return ""
  db.pitches.row(id)?.rep_id else ""
}

spec fn are_reps_of(db: State, reps: [(Text, Text)], events: [Event]) -> Bool {
  every at, event in events { reps[at].0 == rep_of(db, event.pitch_id) }
}

proof fn scores_in_period(events: [Event], period: Period, today: Date) {
  claim story.scores(events.filter(event => period.includes(event.day, today)))
    == story.scores(events).filter(score => is_in(period, score.day, today))
}

proof fn scores_add_up(events: [Event]) {
  claim story.scores(events).sum(score => score.points) == story.net(events)
  claim story.scores(events).count(score => score.points == 1)
    == events.count(event => event.kind is :counted)
  claim story.scores(events).count(score => score.points == -1)
    == events.count(event => event.kind is :lost)
}
