// Turns a tap's sightings into the moves that a rep would talk of. No figure is saved. Each is
// worked out from these, so taking back a visit or correcting a beer can't leave one wrong.
import time { Date }
import ./counting { Look, Pouring, Verdict }
import ./rows { Sighting }
import ./state { State }

pub type MoveKind =
  | won      // Our beer went on a rival's tap.
  | counted  // A visit confirmed a win.
  | lapsed   // A win came off before it had counted.
  | lost     // A rival took a tap of ours.
  | swapped  // One of our beers replaced another.
  | filled   // Our beer went on an empty tap that wasn't a rival's.

pub data Move {
  kind: MoveKind,
  fate: MoveKind,  // A win has the kind of the last move that settled it. Any other has its own.
  tap_id: Text,
  record_id: Text,  // the sighting that showed it
  day: Date,
  recorded_on: Date,
  our_beer_id: Text,
  other_beer_id: Text?,  // what ours replaced, or what has replaced it
  pitch_id: Text?,       // the pitch that made it, or that made the win that it settles
}

// The pitch that was won by this very move, if there was one.
pub fn Move.won_pitch_id(self) -> Text? {
  if @kind is :won | :swapped | :filled { @pitch_id } else { none }
}

// What winning a pitch would do.
pub type Stakes = gain | swap | fill

// One tap's sightings, oldest first, with each one's id and how it looks to `counting.judge`.
type History { tap_id: Text, ids: List<Text>, sightings: List<Sighting>, looks: List<Look> }

fn History.new(db: State, tap_id: Str) -> History {
  claim result.tap_id == tap_id and result.is_saved_in(db)
  claim every id: Text {
    if db.sightings.row((tap_id, id)) is not none { result.ids.has(id) }
  }

  claim every at in 1..result.ids.size { result.ids[at - 1] < result.ids[at] }

  var history = History { tap_id, ids: [], sightings: [], looks: [] }
  for row in db.sightings.all().under(tap_id) {
    invariant history.tap_id == tap_id and history.is_saved_in(db)
    invariant every id: Text {
      if db.sightings.row((tap_id, id)) is not none {
        history.ids.has(id) or _rest.rows_left().get((tap_id, id)) is not none
      }
    }

    invariant every at in 1..history.ids.size { history.ids[at - 1] < history.ids[at] }
    invariant every id: Text {
      if history.ids.last() is some(last) and _rest.rows_left().get((tap_id, id)) is not none {
        last < id
      }
    }

    sighting = row.value()
    history.looks.push(Look {
      pouring: pouring(db, sighting.beer_id),
      day: sighting.day,
      recorded_on: sighting.recorded_on,
      waiting_days: sighting.waiting_days.map(days => Int(days)),
    })

    history.ids.push(row.key().1)
    history.sightings.push(sighting)
  }

  history
}

pub fn pouring(db: State, beer_id: Text?) -> Pouring {
  id = beer_id else return :nothing
  if db.is_ours(id) { :ours } else { :rivals }
}

// Oldest first.
pub fn moves_of(db: State, tap_id: Str) -> List<Move> {
  // The moves that score are just the verdicts that do, each on its day and to its pitch.
  claim scores(result) == scores_of(db, tap_id)
  claim every move in result { names_a_rival(db, move) }

  // So a tap is worth one at most, and nothing unless a rival has had it.
  claim -1 <= net(result) <= Int(has_poured_rivals(db, tap_id))

  // A sighting that won a pitch makes just one move, which is how its pitch gets an upshot.
  claim won_pitch_ids(result) == pitches_won_on(History(db, tap_id))

  history = History(db, tap_id)
  verdicts = counting.judge(history.looks)
  prove if not has_poured_rivals(db, tap_id) {
    every at in 0..history.looks.size { history.looks[at].pouring != :rivals }
  }

  prove counting.net(verdicts) <= Int(has_poured_rivals(db, tap_id))

  var moves = List<Move>()
  for at in 0..verdicts.size {
    invariant scores(moves)
      == range_list(0, at).flat_map(done => score_at(history.sightings, verdicts, done))
    invariant won_pitch_ids(moves)
      == range_list(0, at).flat_map(done => pitch_won_at(history.sightings, history.looks, done))
    invariant every move in moves { names_a_rival(db, move) }
    invariant net(moves) == counting.net(verdicts[..at])

    moves.append(history.moves_at(verdicts, at))
  }

  add_fates(edit moves)
  moves
}

// A visit can confirm a win and find a swap, so one sighting makes up to two moves.
fn History.moves_at(self, verdicts: [Verdict], at: Size) -> List<Move> {
  proved require at < verdicts.size
    and verdicts.size == @looks.size
    and verdicts.size == @sightings.size
  proved require every each_at in 0..verdicts.size {
    counting.is_borne_out(@looks, verdicts, each_at)
  }

  claim scores(result) == score_at(@sightings, verdicts, at)
  claim net(result) == verdicts[at].points()
  claim every db: State {
    if @is_saved_in(db) {
      won_pitch_ids(result) == pitch_won_at(@sightings, @looks, at)
        and every move in result { names_a_rival(db, move) }
    }
  }

  var moves = List<Move>()
  if @judged_move(verdicts, at) is some(move) { moves.push(move) }
  if at > 0 and verdicts[at] is not :won(_) and @gainless_move(at) is some(move) {
    moves.push(move)
  }

  moves
}

fn add_fates(edit moves: List<Move>) {
  claim scores(moves) == scores(old moves) and net(moves) == net(old moves)
  claim won_pitch_ids(moves) == won_pitch_ids(old moves)
  claim differ_only_in_fate(moves, old moves)

  var last_win: Size? = none
  for at in 0..moves.size {
    invariant differ_only_in_fate(moves, old moves)

    match moves[at].kind {
      :won => last_win = at
      :counted | :lapsed | :lost => if last_win is some(win) { moves[win].fate = moves[at].kind }
      :swapped | :filled => {}
    }
  }

  proof fates_score_nothing(moves, old moves)
}

fn History.judged_move(self, verdicts: [Verdict], at: Size) -> Move? {
  match verdicts[at] {
    :no_change => none
    :won(from) => @move(:won, at, ours: at, other: from, pitched: at)
    :counted(win) => {
      :won(from) = verdicts[win] else panic("only a win is counted")
      @move(:counted, at, ours: win, other: from, pitched: win)
    }
    :lapsed(win) => @move(:lapsed, at, ours: at - 1, other: at, pitched: win)
    :lost(win) => {
      last_ours =
        @looks[..at].find_last_where(look => look.pouring is :ours) else panic("it was ours")
      @move(:lost, at, ours: last_ours, other: at, pitched: win)
    }
  }
}

// For one of our beers going on a tap that no rival has lost by it.
fn History.gainless_move(self, at: Size) -> Move? {
  if @looks[at].pouring is not :ours { return none }
  if @sightings[at].beer_id == @sightings[at - 1].beer_id { return none }
  kind: MoveKind = if @looks[at - 1].pouring is :ours { :swapped } else { :filled }
  @move(kind, at, ours: at, other: at - 1, pitched: at)
}

// Each number is the position of the sighting that gives that part of the move.
fn History.move(self, kind: MoveKind, at: Size, ours: Size, other: Size, pitched: Size?) -> Move {
  Move {
    kind,
    fate: kind,
    tap_id: @tap_id,
    record_id: @ids[at],
    day: @sightings[at].day,
    recorded_on: @sightings[at].recorded_on,
    our_beer_id: @sightings[ours].beer_id else panic("one of ours was on"),
    other_beer_id: @sightings[other].beer_id,
    pitch_id: if pitched is some(position) { @sightings[position].pitch_id } else { none },
  }
}

// The newest move that bears on whose the tap is. If it's :won, that win is still waiting.
pub fn standing(moves: [Move]) -> Move? {
  moves.last_where(move => move.kind is not (:swapped | :filled)).map(move => copy move)
}

// This asks how a win would be judged, so that the warning on a pitch can't disagree with its
// result.
pub fn stakes(db: State, tap_id: Str) -> Stakes {
  looks = History(db, tap_id).looks
  latest = looks.last() else panic("a tap is added with its first sighting")
  if_won =
    counting.judge(looks + [Look { pouring: :ours, day: latest.day, recorded_on: latest.day }])
  if if_won[looks.size] is :won(_) {
    :gain
  } else if latest.pouring is :ours {
    :swap
  } else {
    :fill
  }
}

// The first day on which a visit would count this win.
pub fn due_date(db: State, win: Move) -> Date {
  win.recorded_on.plus_days(db.settings.waiting_days) else panic("that's within a year of today")
}

// Each tap's moves are together, oldest first.
pub fn all_moves(db: State) -> List<Move> {
  // This repeats the code, to tie the scoreboard's claims to those on `moves_of`.
  claim result == db.taps.all().keys().flat_map(id => moves_of(db, id))
  claim every move in result { names_a_rival(db, move) }

  // The brewery is never shown to have gained more taps than its rivals have had.
  claim net(result) <= db.taps.all().keys().count(id => has_poured_rivals(db, id))

  db.taps.all().keys().flat_map(id => moves_of(db, id))
}

// The rep whose pitch a move goes back to, if it does.
pub fn rep_id(db: State, move: Move) -> Text? { db.pitches.get(try move.pitch_id)?.rep_id }

// ## What the claims mean

// A point that has been gained or lost, and the pitch that it goes back to.
pub data Score { points: Int, day: Date, pitch_id: Text? }

pub spec fn scores(moves: [Move]) -> [Score] { moves.flat_map(move => score(move)) }

spec fn score(move: Move) -> [Score] {
  match move.kind {
    :counted => [Score { points: 1, day: move.day, pitch_id: move.pitch_id }]
    :lost => [Score { points: -1, day: move.day, pitch_id: move.pitch_id }]
    else => []
  }
}

pub spec fn net(moves: [Move]) -> Int {
  moves.sum(move => Int(move.kind is :counted) - Int(move.kind is :lost))
}

spec fn has_poured_rivals(db: State, tap_id: Text) -> Bool {
  any id: Text {
    db.sightings.row((tap_id, id)) is some(seen) and poured(db, seen.beer_id) == :rivals
  }
}

// What the verdicts on a tap's saved sightings are worth.
spec fn scores_of(db: State, tap_id: Str) -> [Score] {
  history = History(db, tap_id)
  verdicts = counting.judge(history.looks)
  range_list(0, verdicts.size).flat_map(at => score_at(history.sightings, verdicts, at))
}

spec fn score_at(sightings: [Sighting], verdicts: [Verdict], at: Int) -> [Score] {
  day = sightings[at].day
  match verdicts[at] {
    :counted(win) => [Score { points: 1, day, pitch_id: sightings[win].pitch_id }]
    :lost(some(win)) => [Score { points: -1, day, pitch_id: sightings[win].pitch_id }]
    :lost(none) => [Score { points: -1, day, pitch_id: none }]
    else => []
  }
}

spec fn won_pitch_ids(moves: [Move]) -> [Text] {
  moves.flat_map(move => if move.won_pitch_id() is some(id) { [id] } else { [] })
}

spec fn pitches_won_on(history: History) -> [Text] {
  range_list(0, history.looks.size)
    .flat_map(at => pitch_won_at(history.sightings, history.looks, at))
}

// The store's rules say that a sighting only names a pitch if it changes the tap to one of our
// beers.
spec fn pitch_won_at(sightings: [Sighting], looks: [Look], at: Int) -> [Text] {
  is_change =
    at > 0 and looks[at].pouring == :ours and sightings[at].beer_id != sightings[at - 1].beer_id
  if is_change and sightings[at].pitch_id is some(id) { [id] } else { [] }
}

// A move that scores is between one of our beers and one that isn't.
pub spec fn names_a_rival(db: State, move: Move) -> Bool {
  if move.kind is :counted | :lost {
    poured(db, move.our_beer_id) == :ours and poured(db, move.other_beer_id) == :rivals
  }
}

// Each sighting is a saved row, and its look says the same as it does.
spec fn History.is_saved_in(self, db: State) -> Bool {
  @sightings.size == @ids.size and @looks.size == @ids.size and every at in 0..@ids.size {
    db.sightings.row((@tap_id, @ids[at])) == @sightings[at]
      and is_look_at(db, @looks[at], @sightings[at])
  }
}

spec fn is_look_at(db: State, look: Look, sighting: Sighting) -> Bool {
  look.pouring == poured(db, sighting.beer_id)
    and look.day == sighting.day
    and look.recorded_on == sighting.recorded_on
    and look.waiting_days == sighting.waiting_days
}

spec fn poured(db: State, beer_id: Text?) -> Pouring {
  id = beer_id else return :nothing
  if db.beers.row(id) is some(beer) and beer.brewer is :us { :ours } else { :rivals }
}

spec fn differ_only_in_fate(these: [Move], those: [Move]) -> Bool {
  these.size == those.size
    and every at in 0..these.size { these[at] == Move { ..those[at], fate: these[at].fate } }
}

proof fn fates_score_nothing(these: [Move], those: [Move]) {
  require differ_only_in_fate(these, those)
  claim scores(these) == scores(those) and net(these) == net(those)
  claim won_pitch_ids(these) == won_pitch_ids(those)

  if these.size > 0 {
    fates_score_nothing(these[..these.size - 1], those[..those.size - 1])
  }
}
