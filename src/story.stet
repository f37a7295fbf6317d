// Turns a tap's sightings into the moves that a rep would talk of. No figure is saved. Each is
// worked out from these, so taking back a visit or correcting a beer can't leave one wrong.
import time { Date }
import ./counting { Look, Pouring, Verdict }
import ./rows { Sighting }
import ./state { State }

pub type MoveKind =
  | won      // Our beer went on a rival's tap.
  | counted  // A visit confirmed a win.
  | lapsed   // A win came off before it had counted.
  | lost     // A rival took a tap of ours.
  | swapped  // One of our beers replaced another.
  | filled   // Our beer went on an empty tap that wasn't a rival's.

pub data Move {
  kind: MoveKind,
  fate: MoveKind,  // A win has the kind of the last move that settled it. Any other has its own.
  tap_id: Text,
  record_id: Text,  // the sighting that showed it
  day: Date,
  recorded_on: Date,
  our_beer_id: Text,
  other_beer_id: Text?,  // what ours replaced, or what has replaced it
  pitch_id: Text?,       // the pitch that made it, or that made the win that it settles
}

// The pitch that was won by this very move, if there was one.
pub fn Move.won_pitch_id(self) -> Text? {
  if @kind is :won | :swapped | :filled { @pitch_id } else { none }
}

// What winning a pitch would do.
pub type Stakes = gain | swap | fill

type History { tap_id: Text, ids: List<Text>, sightings: List<Sighting>, looks: List<Look> }

fn History.new(db: State, tap_id: Str) -> History {
  var history = History { tap_id, ids: [], sightings: [], looks: [] }
  for row in db.sightings.all().under(tap_id) {
    sighting = row.value()
    history.looks.push(Look {
      pouring: pouring(db, sighting.beer_id),
      day: sighting.day,
      recorded_on: sighting.recorded_on,
      waiting_days: sighting.waiting_days.map(days => Int(days)),
    })

    history.ids.push(row.key().1)
    history.sightings.push(sighting)
  }

  history
}

pub fn pouring(db: State, beer_id: Text?) -> Pouring {
  id = beer_id else return :nothing
  if db.is_ours(id) { :ours } else { :rivals }
}

// Oldest first.
pub fn moves_of(db: State, tap_id: Str) -> List<Move> {
  history = History(db, tap_id)
  verdicts = counting.judge(history.looks)
  var moves = List<Move>()
  for at in 1..verdicts.size {
    if history.judged_move(verdicts, at) is some(move) {
      if move.kind is not :won and moves.find_last_where(it => it.kind is :won) is some(win) {
        moves[win].fate = move.kind
      }

      moves.push(move)
    }

    if verdicts[at] is not :won(_) and history.gainless_move(at) is some(move) { moves.push(move) }
  }

  moves
}

fn History.judged_move(self, verdicts: [Verdict], at: Size) -> Move? {
  match verdicts[at] {
    :no_change => none
    :won(from) => @move(:won, at, ours: at, other: from, pitched: at)
    :counted(win) => {
      :won(from) = verdicts[win] else panic("only a win is counted")
      @move(:counted, at, ours: win, other: from, pitched: win)
    }
    :lapsed(win) => @move(:lapsed, at, ours: at - 1, other: at, pitched: win)
    :lost(win) => {
      last_ours =
        @looks[..at].find_last_where(look => look.pouring is :ours) else panic("it was ours")
      @move(:lost, at, ours: last_ours, other: at, pitched: win)
    }
  }
}

// For one of our beers going on a tap that no rival has lost by it.
fn History.gainless_move(self, at: Size) -> Move? {
  if @looks[at].pouring is not :ours { return none }
  if @sightings[at].beer_id == @sightings[at - 1].beer_id { return none }
  kind: MoveKind = if @looks[at - 1].pouring is :ours { :swapped } else { :filled }
  @move(kind, at, ours: at, other: at - 1, pitched: at)
}

// Each number is the position of the sighting that gives that part of the move.
fn History.move(self, kind: MoveKind, at: Size, ours: Size, other: Size, pitched: Size?) -> Move {
  Move {
    kind,
    fate: kind,
    tap_id: @tap_id,
    record_id: @ids[at],
    day: @sightings[at].day,
    recorded_on: @sightings[at].recorded_on,
    our_beer_id: @sightings[ours].beer_id else panic("one of ours was on"),
    other_beer_id: @sightings[other].beer_id,
    pitch_id: if pitched is some(position) { @sightings[position].pitch_id } else { none },
  }
}

// The newest move that bears on whose the tap is. If it's :won, that win is still waiting.
pub fn standing(moves: [Move]) -> Move? {
  moves.last_where(move => move.kind is not (:swapped | :filled)).map(move => copy move)
}

// This asks how a win would be judged, so that the warning on a pitch can't disagree with its
// result.
pub fn stakes(db: State, tap_id: Str) -> Stakes {
  looks = History(db, tap_id).looks
  latest = looks.last() else panic("a tap is added with its first sighting")
  if_won =
    counting.judge(looks + [Look { pouring: :ours, day: latest.day, recorded_on: latest.day }])
  if if_won[looks.size] is :won(_) {
    :gain
  } else if latest.pouring is :ours {
    :swap
  } else {
    :fill
  }
}

// The first day on which a visit would count this win.
pub fn due_date(db: State, win: Move) -> Date {
  win.recorded_on.plus_days(db.settings.waiting_days) else panic("that's within a year of today")
}

// Each tap's moves are together, oldest first.
pub fn all_moves(db: State) -> List<Move> { db.taps.all().keys().flat_map(id => moves_of(db, id)) }

// The rep whose pitch a move goes back to, if it does.
pub fn rep_id(db: State, move: Move) -> Text? { db.pitches.get(try move.pitch_id)?.rep_id }
