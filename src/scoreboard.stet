// The figures: taps gained from rivals and lost to them, in all and by rep, beer, rival and month.
import fields
import time { Date }
import server/backend { Now, User }
import ../share/names { name_key }
import ./account
import ./beers
import ./counting
import ./pipeline { Upshot }
import ./state { State }
import ./story { Move }
import ./taps

pub type Period = last_30_days | last_90_days | this_year | all_time

// One line of a table. Each move is tallied under the day that it was seen, so a win can be in
// `pitches_won` for one period, and in `counted` for the next.
pub data Tally {
  key id: Text,
  name: Text,
  pitches_won: Int = 0,
  swaps: Int = 0,
  pushed_out: Int = 0,  // This is only for a beer: the times that another of ours has replaced it.
  waiting: Int = 0,
  counted: Int = 0,
  lost: Int = 0,
  net: Int = 0,
}

pub Tally is fields.Fields

pub data Month { first_day: Date, counted: Int, lost: Int }
pub data Share { upshot: Upshot, pitches: Int }

pub data Scoreboard {
  total: Tally,
  upshots: List<Share>,  // what has become of the pitches that were won in the period
  by_rep: List<Tally>,
  by_beer: List<Tally>,
  by_rival: List<Tally>,
  months: List<Month>,  // the last twelve, whatever the period
  our_taps: Int,
  all_taps: Int,
}

export query figures(_user: User, db: State, now: Now, period: Period) -> Scoreboard {
  (today, all_moves) = (db.settings.today(now), story.all_moves(db))
  moves = all_moves.filter(move => period.includes(move.day, today))
  var total = Tally { id: "", name: "" }
  for move in moves { total.add(move) }

  Scoreboard {
    total,
    upshots: upshots(moves),
    by_rep: by_rep(db, moves),
    by_beer: by_beer(db, moves),
    by_rival: by_rival(db, moves),
    months: last_twelve_months(all_moves, today),
    our_taps: db.taps.all()
      .keys()
      .count(id => story.pouring(db, taps.state_of(db, id).beer_id) is :ours),
    all_taps: db.taps.size(),
  }
}

// The last 30 days are today and the 29 before it.
fn Period.includes(self, day: Date, today: Date) -> Bool {
  match self {
    :last_30_days => counting.days_between(day, today) < 30
    :last_90_days => counting.days_between(day, today) < 90
    :this_year => day.year == today.year
    :all_time => true
  }
}

fn Tally.add(edit self, move: Move) {
  // Nothing but a win that a visit has confirmed ever raises a net figure.
  claim @net - old @net
    == if move.kind is :counted { 1 } else if move.kind is :lost { -1 } else { 0 }

  if move.won_pitch_id() is not none { @pitches_won += 1 }
  if move.fate is :won { @waiting += 1 }
  match move.kind {
    :counted => (@counted, @net) = (@counted + 1, @net + 1)
    :lost => (@lost, @net) = (@lost + 1, @net - 1)
    :swapped => @swaps += 1
    :won | :lapsed | :filled => {}
  }
}

fn upshots(moves: [Move]) -> List<Share> {
  won = moves
    .filter(move => move.won_pitch_id() is not none)
    .map(move => pipeline.upshot_of_win(move.fate))
  Upshot.all
    .map(upshot => Share { upshot, pitches: won.count(it => it == upshot) })
    .filter(share => share.pitches > 0)
}

// What goes back to no pitch has a line of its own, so that the lines add up to the total.
fn by_rep(db: State, moves: [Move]) -> List<Tally> {
  var lines = Map<Text, Tally>()
  for move in moves {
    id = story.rep_id(db, move) else ""
    name: Text = if id.is_empty() { "No pitch" } else { account.name_of(db, id) }
    lines.get_or_insert(id, Tally { id, name }).add(move)
  }

  best_first(lines)
}

fn by_beer(db: State, moves: [Move]) -> List<Tally> {
  var lines = Map<Text, Tally>()
  for move in moves {
    lines.get_or_insert(move.our_beer_id, beer_line(db, move.our_beer_id)).add(move)
    if move.kind is :swapped and move.other_beer_id is some(id) {
      lines.get_or_insert(id, beer_line(db, id)).pushed_out += 1
    }
  }

  best_first(lines)
}

fn beer_line(db: State, id: Str) -> Tally { Tally { id, name: beers.shown(db, id).name } }

fn by_rival(db: State, moves: [Move]) -> List<Tally> {
  var lines = Map<Text, Tally>()
  for move in moves {
    beer_id = move.other_beer_id else continue
    name = beers.shown(db, beer_id).rival else continue
    lines.get_or_insert(name_key(name), Tally { id: name_key(name), name }).add(move)
  }

  best_first(lines)
}

// A line that's all zeros is left out.
fn best_first(lines: Map<Text, Tally>) -> List<Tally> {
  lines.values()
    .filter(line => line != Tally { id: line.id, name: line.name })
    .sorted_by(line => (-line.net, -line.counted, line.name[..]))
}

fn last_twelve_months(moves: [Move], today: Date) -> List<Month> {
  this_month = today.year_month()
  first = this_month.plus_months(-11) else this_month
  first.through(this_month).map(month => Month {
    first_day: month.first_day(),
    counted: moves.count(move => move.kind is :counted and move.day.year_month() == month),
    lost: moves.count(move => move.kind is :lost and move.day.year_month() == month),
  })
}
