// Plays generated days of work against the real server, and against a plain model of NOTES.md.
// The server judges each pub's whole history afresh. The model keeps a running score instead, and
// takes a record back by going back to the copy that it had before.
import calls
import time { Date }
import extra/data_table { Query }
import server/scenarios { TestClient, move_clock }
import ./checks
import ./counting
import ./corrections { newest_entry, take_back }
import ./diary { Entry, TakenBack }
import ./handovers { handing }
import ./helpers { Brewery, brewery, march }
import ./main { play }
import ./pipeline { Upshot }
import ./pitches { end_pitch, pitch }
import ./policy { set_wait }
import ./pubs { edit_pub }
import ./scoreboard { Tally }
import ./rows { Beer, ShortText, Sighting, Tap }
import ./state { State }
import ./story
import ./taps { TapLabel, relabel_tap }
import ./visits { Finding, logging }

type Who = ann | bo | manager
type OnTap = curlew | drover | crown | acorn | empty

// The Fleece's taps start as Crown, Drover, Acorn and nothing.
type Number = Int where 1 <= it <= 4
type Few = Int where 1 <= it <= 3
type Answer = same | unchecked | found(OnTap)

type Detail = number(Number) | place(Number) | name | town | contact

type Action =
  | pitch(Who, Number, OnTap)
  | decide(Who, Number, is_won: Bool)
  | win(Who, Number, OnTap)
  | hand_over(Who, Number, to: Who)
  | visit(Who, Answer, Answer, is_for_yesterday: Bool)
  | visit_all(Who, [Answer; 4])
  | check_later(Who, Few)
  | take_back(Who, nth_newest: Few)
  | change(Who, Detail)
  | pass_days(Few)
  | set_clock_back
  | set_wait(Few)

type Actions = List<Action> where it.size <= 30

table Who.title(self) -> Str {
  :ann     => "Ann"
  :bo      => "Bo"
  :manager => "Sales manager"
}

table OnTap.title(self) -> Str {
  :curlew => "Curlew"
  :drover => "Drover"
  :crown  => "Crown"
  :acorn  => "Acorn"
  :empty  => ""
}

fn OnTap.is_ours(self) -> Bool { self is :curlew | :drover }

// ## The model

// `pitch` is a position in the model's list of them.
data Win { pitch: Size?, beer: OnTap, from: OnTap, record: Size, day: Int, recorded_on: Int }
type Holder = nobody | rival(OnTap) | waiting(Win) | us(pitch: Size?)
data Point { worth: Int, pitch: Size?, ours: OnTap, theirs: OnTap }
data Swap { pitch: Size?, ours: OnTap, pushed_out: OnTap, day: Int }

// What a record found on one tap, and the pitch that this won.
data Sight { number: Number, beer: OnTap, won: Size? }

// A tap as it was after one of its records. What it has scored goes along the bar with its beer.
data TapCopy {
  record: Size?,
  day: Int,
  beer: OnTap,
  last_of_ours: OnTap,
  holder: Holder,
  points: List<Point> = [],
  swaps: List<Swap> = [],
  upshots: Map<Size, Upshot> = Map(),
}

data ModelPitch {
  tap: Number,
  beer: OnTap,
  maker: Who,
  rep: Who,
  opened: Int,
  ended_by: Size? = none,
}

// `changes` are the changes of beer that a visit found, and `taken_back` is by whom and on what
// day.
data Record {
  who: Who,
  is_visit: Bool,
  made_on: Int,
  changes: List<Text> = [],
  taken_back: (Who, Int)? = none,
}

data Model {
  today: Int = 1,
  wait: Int = 2,
  taps: List<List<TapCopy>>,
  pitches: List<ModelPitch> = [],
  records: List<Record> = [],
  told: List<Text> = [],  // what the diary should say of each pitch and handover, oldest first
}

fn Model.new() -> Model {
  first = TapCopy {
    record: none,
    day: 1,
    beer: :crown,
    last_of_ours: :empty,
    holder: :rival(:crown),
  }

  second = TapCopy { ..first, beer: :drover, last_of_ours: :drover, holder: :us(none) }
  third = TapCopy { ..first, beer: :acorn, holder: :rival(:acorn) }
  fourth = TapCopy { ..first, beer: :empty, holder: :nobody }
  Model { taps: [[first], [second], [third], [fourth]] }
}

fn Model.tap(self, number: Number) -> TapCopy {
  copy (@taps[number - 1].last() else panic("it has one"))
}

fn Model.open_pitch(self, number: Number) -> Size? {
  @pitches.find_where(it => it.tap == number and it.ended_by is none)
}

// Each of these returns false, and changes nothing, if the server should refuse.

fn Model.pitch(edit self, who: Who, number: Number, beer: OnTap) -> Bool {
  if not beer.is_ours() or beer == @tap(number).beer or @open_pitch(number) is not none {
    return false
  }

  @pitches.push(ModelPitch { tap: number, beer, maker: who, rep: who, opened: @today })
  @told.push("{march(@today)} {who.title()} pitched for {number}")
  true
}

fn Model.hand_over(edit self, who: Who, number: Number, to: Who) -> Bool {
  at = @open_pitch(number) else return false
  from = copy @pitches[at].rep
  if who != :manager or to == from { return false }
  @pitches[at].rep = to
  @told.push("{march(@today)} {who.title()} handed {number} from {from.title()} to {to.title()}")
  true
}

fn Model.decide(edit self, who: Who, number: Number, is_won: Bool) -> Bool {
  at = @open_pitch(number) else return false
  ModelPitch { rep, beer, .. } = copy @pitches[at]
  if who != rep and who != :manager { return false }
  if is_won and (beer == @tap(number).beer or @today < @tap(number).day) { return false }

  @pitches[at].ended_by = @records.size
  if is_won {
    @see(Sight { number, beer, won: at }, @tap(number), @today, is_visit: false)
  }

  @records.push(Record { who, is_visit: false, made_on: @today })
  true
}

// The taps whose pitches a visit would win if it were dated today, and doesn't. It has to ask.
fn Model.passed_over(self, answers: [(Number, Answer)], day: Int) -> List<Int> {
  var as_dated = copy self, as_today = copy self
  if not as_dated.visit(:ann, answers, day) { return [] }
  _ = as_today.visit(:ann, answers, @today)
  answers
    .filter(((number, _)) => as_dated.open_pitch(number) != as_today.open_pitch(number))
    .map(((number, _)) => Int(number))
}

fn Model.visit(edit self, who: Who, answers: [(Number, Answer)], day: Int) -> Bool {
  checked = answers.filter(((_, answer)) => answer != :unchecked)
  if checked.any(((number, _)) => day < @tap(number).day) { return false }
  var sights = List<Sight>()
  for (number, answer) in checked {
    before = @tap(number).beer
    beer = if answer is :found(found) { found } else { before }

    // Only a visit that's written up late can have come before a pitch that's in the book.
    var won: Size? = none
    if beer != before
        and @open_pitch(number) is some(at)
        and @pitches[at].beer == beer
        and not (day < @today and day < @pitches[at].opened) {
      @pitches[at].ended_by = @records.size
      won = at
    }

    sights.push(Sight { number, beer, won })
  }

  changes = sights
    .filter(it => it.beer != @tap(it.number).beer)
    .map(it => "{it.number}: {@tap(it.number).beer.title()} to {it.beer.title()}")
  var befores = @follow_moves(sights)
  spare_losses(sights, edit befores)
  for at, sight in sights { @see(sight, befores[at], day, is_visit: true) }
  @records.push(Record { who, is_visit: true, made_on: @today, changes })
  true
}

// For each sight, the tap that its beer has moved from, or else the one at the end of its chain.
fn Model.follow_moves(self, sights: [Sight]) -> List<TapCopy> {
  var moves = List<(Number, Number)>()
  for beer in OnTap.all.filter(it => it != :empty) {
    left = sights.filter(it => @tap(it.number).beer == beer and it.beer != beer)
    reached = sights
      .filter(it => @tap(it.number).beer != beer and it.beer == beer)
      .sorted_by(it => it.won is not none)
    for at in 0..min(left.size, reached.size) { moves.push((left[at].number, reached[at].number)) }
  }

  sights.map(sight => {
    if moves.first_where(move => move.1 == sight.number) is some((from, _)) { return @tap(from) }
    var end = sight.number
    while moves.first_where(move => move.0 == end) is some((_, to)) { end = to }
    @tap(end)
  })
}

// A tap isn't lost to the beer that a waiting win replaced, if one of ours is on that win's tap.
fn spare_losses(sights: [Sight], edit befores: List<TapCopy>) {
  for lost, sight in sights {
    :us(by) = copy befores[lost].holder else continue
    var best: (Size, Win)? = none
    for at, before in befores {
      :waiting(win) = before.holder else continue
      is_newest = if best is some((_, other)) { win.record > other.record } else { true }
      if win.from == sight.beer and sights[at].beer.is_ours() and is_newest { best = (at, win) }
    }

    (at, win) = best else continue
    replaced = befores[lost].beer
    befores[at].note_gainless(win.pitch, win.beer, replaced, win.day)
    (befores[at].holder, befores[lost].holder) = (:us(by), :rival(sight.beer))

    // The pitch's upshot goes with the standing.
    if by is some(pitch) and befores[lost].upshots.swap_remove(pitch) is some(upshot) {
      befores[at].upshots[pitch] = upshot
    }
  }
}

fn Model.take_back(edit self, who: Who, record: Size) -> Bool {
  if @records[record].taken_back is not none or (who != @records[record].who and who != :manager) {
    return false
  }

  checked_a_tap =
    @records[record].is_visit and @taps.any(copies => copies.any(it => it.record == record))
  if checked_a_tap and @today > @records[record].made_on + 7 and who != :manager { return false }

  is_buried = @taps.any(copies => copies[..copies.size - 1].any(it => it.record == record))
  is_outdated = @pitches.any(it => {
    it.ended_by == record and @tap(it.tap).record is some(newest) and newest > record
  })

  would_clash = @pitches.any(it => it.ended_by == record and @open_pitch(it.tap) is not none)
  if is_buried or is_outdated or would_clash { return false }

  for edit copies in @taps { copies.retain(it => it.record != record) }
  for edit it in @pitches {
    if it.ended_by == record { it.ended_by = none }
  }

  @records[record].taken_back = (who, @today)
  true
}

// No detail affects the score, so the model doesn't keep them.
fn Model.may_change(self, who: Who, detail: Detail) -> Bool {
  colleagues = @pitches.filter(it => it.ended_by is none and it.rep != who)
  who == :manager or match detail {
    :number(number) => colleagues.all(it => it.tap != number)
    :name | :town => colleagues.is_empty()
    :place(_) | :contact => true
  }
}

fn Model.see(edit self, sight: Sight, before: TapCopy, day: Int, is_visit: Bool) {
  Sight { number, beer, won } = sight
  var tap = TapCopy { ..before, record: @records.size, day, beer }
  if beer.is_ours() { tap.last_of_ours = beer }
  tap.note_gainless(won, beer, before.beer, day)
  match before.holder {
    :nobody => if beer.is_ours() { tap.holder = :us(none) }
    :rival(from) => if beer.is_ours() {
      tap.holder =
        :waiting(Win { pitch: won, beer, from, record: @records.size, day, recorded_on: @today })
      tap.note(won, :waiting)
    }
    :waiting(win) => if not beer.is_ours() {
      tap.holder = :rival(win.from)
      tap.note(win.pitch, :lapsed)
    } else if is_visit and day >= win.recorded_on + @wait {
      tap.holder = :us(win.pitch)
      tap.note(win.pitch, :counted)
      tap.points.push(Point { worth: 1, pitch: win.pitch, ours: win.beer, theirs: win.from })
    }
    :us(by) => if beer is :crown | :acorn {
      tap.note(by, :lost)
      tap.points.push(Point { worth: -1, pitch: by, ours: before.last_of_ours, theirs: beer })
    }
  }

  if beer is :crown | :acorn { tap.holder = :rival(beer) }
  @taps[number - 1].push(tap)
}

fn TapCopy.note_gainless(edit self, by: Size?, beer: OnTap, replaced: OnTap, day: Int) {
  @note(by, if replaced == beer { :moved } else if replaced == :empty { :filled } else { :swapped })
  if beer.is_ours() and replaced.is_ours() and replaced != beer {
    @swaps.push(Swap { pitch: by, ours: beer, pushed_out: replaced, day })
  }
}

fn TapCopy.note(edit self, by: Size?, upshot: Upshot) {
  if by is some(at) { @upshots[at] = upshot }
}

fn Model.bar(self) -> List<TapCopy> { [@tap(1), @tap(2), @tap(3), @tap(4)] }

// This is none if the pitch hasn't been won.
fn Model.upshot_of(self, pitch: Size) -> Upshot? {
  @bar().filter_map(tap => tap.upshots.get(pitch).map(it => copy it)).first().map(it => copy it)
}

fn numbered(answers: [Answer; 4]) -> List<(Number, Answer)> {
  [(1, answers[0]), (2, answers[1]), (3, answers[2]), (4, answers[3])]
}

fn Model.rep_of(self, by: Size?) -> Text {
  by.map(at => Text(@pitches[at].rep.title())) else "No pitch"
}

// ## Playing both

// `entries` has the diary's entry for each of the model's records.
type Game { b: Brewery, model: Model, entries: List<Entry> = [] }

fn Game.client(self, who: Who) -> TestClient {
  match who {
    :ann => copy @b.ann
    :bo => copy @b.bo
    :manager => copy @b.manager
  }
}

// A refusal has to be one that the user is told the reason for, and not a broken rule or a panic.
fn is_accepted(call: fn() fails calls.CallError) -> Bool {
  call() catch e {
    expect e.kind is :invalid | :forbidden
    return false
  }

  true
}

fn Game.play(edit self, action: Action) {
  match action {
    :pitch(who, number, beer) => if beer != :empty {
      expected = @model.pitch(who, number, beer)
      expect is_accepted(() => pitch(@client(who), @b.fleece, number, beer.title())) == expected
    }
    :decide(who, number, is_won) => if @model.open_pitch(number) is not none {
      expected = @model.decide(who, number, is_won)
      outcome: rows.Outcome = if is_won { :won } else { :declined }
      expect is_accepted(() => end_pitch(@client(who), @b.fleece, number, outcome)) == expected
    }
    :win(who, number, beer) => {
      @play(:pitch(who, number, beer))
      @play(:decide(who, number, true))
    }
    :hand_over(who, number, to) => if @model.open_pitch(number) is not none {
      expected = @model.hand_over(who, number, to)
      call = handing(@b.manager, @b.fleece, number, to.name)
      before = @b.bo.send(Server.scoreboard.figures(:all_time))
      expect is_accepted(() => @client(who).send(call)) == expected
      expect @b.bo.send(Server.scoreboard.figures(:all_time)) == before
    }
    :visit(who, first, second, is_for_yesterday) => {
      answers: List<(Number, Answer)> = [(1, first), (2, second)]
      day = @model.today - Int(is_for_yesterday)
      passed_over = @model.passed_over(answers, day)
      expected = @model.visit(who, answers, day)
      expect is_accepted(() => @visit(who, answers, day, passed_over)) == expected
    }
    :visit_all(who, found) => {
      (answers, day) = (numbered(found), @model.today)
      expected = @model.visit(who, answers, day)
      expect is_accepted(() => @visit(who, answers, day)) == expected
    }
    :check_later(who, days) => {
      @play(:pass_days(days))
      @play(:visit_all(who, [:same, :same, :same, :same]))
    }
    :take_back(who, nth_newest) => if nth_newest <= @entries.size {
      record = @entries.size - nth_newest
      expected = @model.take_back(who, record)
      entries = @client(who).send(Server.diary.at_pub(@b.fleece, 999)).entries
      expect entries.any(it => it.id == @entries[record].id and it.may_take_back) == expected
      expect is_accepted(() => take_back(@client(who), @entries[record])) == expected
    }
    :change(who, detail) => {
      expect is_accepted(() => @change(who, detail)) == @model.may_change(who, detail)
    }
    :pass_days(days) => @move_date(days)
    :set_clock_back => @move_date(-1)
    :set_wait(days) => {
      set_wait(@b.manager, days)
      @model.wait = days
    }
  }

  if @entries.size < @model.records.size { @entries.push(newest_entry(@b.ann, @b.fleece)) }
}

// The manager puts a number back, since the other actions go by it.
fn Game.change(self, who: Who, detail: Detail) {
  (client, fleece) = (@client(who), @b.fleece)
  match detail {
    :number(number) => {
      relabel_tap(client, fleece, number, TapLabel { number: 9 })
      relabel_tap(@b.manager, fleece, 9, TapLabel { number })
    }
    :place(number) => relabel_tap(client, fleece, number, TapLabel { number, place: "Snug" })
    :name => edit_pub(client, fleece, it => it.name = if it.name == "Ram" { "RAM" } else { "Ram" })
    :town => edit_pub(client, fleece, it => it.town = if it.town == "Ely" { "Rye" } else { "Ely" })
    :contact => edit_pub(client, fleece, it => it.contact = "Maureen")
  }
}

fn Game.move_date(edit self, days: Int) {
  move_clock(24h * days)
  @model.today += days
  if days > 0 and @model.today % 20 < days { @b.pass_days(0) }  // A session lasts a month.
}

// The user expects to be asked about the pitches for the taps in `passed_over`, and agrees.
fn Game.visit(self, who: Who, answers: [(Number, Answer)], day: Int, passed_over: [Int] = []) {
  shown = @b.ann.send(Server.taps.at_pub(@b.fleece))
  findings = answers.map(((number, answer)) => {
    tap_id = shown[number - 1].id
    match answer {
      :same => Finding { tap_id, found: :same }
      :unchecked => Finding { tap_id, found: :unchecked }
      :found(:empty) => Finding { tap_id, found: :empty }
      :found(beer) => Finding {
        tap_id,
        found: :changed,
        beer: ShortText.of(beer.title()) else panic("it's short"),
      }
    }
  })

  var given_up = List<Text>()
  if not passed_over.is_empty() {
    expect @client(who).send(logging(@b.fleece, shown, march(day), findings)) fails e
      and e.code == "misses-pitch"
    missed = @client(who).send(Server.visits.missed_pitches(march(day), findings))
    expect missed.map(it => it.tap) == passed_over
    given_up = missed.map(it => copy it.id)
  }

  _ = @client(who).send(logging(@b.fleece, shown, march(day), findings, given_up))
}

fn Game.compare(self) {
  taps = @model.bar()
  shown = @b.bo.send(Server.taps.at_pub(@b.fleece)).map(tap => Text(tap.beer?.name else ""))
  expect shown == taps.map(tap => Text(tap.beer.title()))

  (board, points) =
    (@b.bo.send(Server.scoreboard.figures(:all_time)), taps.flat_map(tap => copy tap.points))
  expect board.total.net == points.sum(point => point.worth)
  expect_lines(board.by_rep, points, point => @model.rep_of(point.pitch))
  expect_lines(board.by_beer, points, point => point.ours.title())
  expect_lines(board.by_rival, points, point => if point.theirs == :crown {
    "Northgate"
  } else {
    "Oak"
  })

  swaps = taps.flat_map(tap => copy tap.swaps)
  expect board.total.swaps == swaps.size
  for line in board.by_rep {
    expect line.swaps == swaps.count(it => @model.rep_of(it.pitch) == line.name)
  }

  for line in board.by_beer {
    expect line.swaps == swaps.count(it => it.ours.title() == line.name)
    expect line.pushed_out == swaps.count(it => it.pushed_out.title() == line.name)
  }

  var due = List<(Int, Date, Text, Text)>()
  for at, tap in taps {
    :waiting(win) = tap.holder else continue
    day = march(win.recorded_on + @model.wait)
    due.push((at + 1, day, @model.rep_of(win.pitch), win.from.title()))
  }

  listed = @b.bo.send(Server.checks.list())
    .map(it => (it.at.tap, it.due, Text(it.rep else "No pitch"), copy it.replaced))
  expect board.total.waiting == due.size
  expect listed.sorted() == due.sorted()

  for it in @b.bo.send(Server.pipeline.open()) {
    tap = taps[it.at.tap - 1]
    modeled = @model.pitches[@model.open_pitch(it.at.tap) else panic("it should be open")]
    expect (it.pitch.rep, it.pitch.made_by) == (modeled.rep.title(), modeled.maker.title())
    expect it.pitch.opened == march(modeled.opened) and it.is_mine == (modeled.rep == :bo)
    expect (it.pitch.terms is none) == (modeled.maker != :bo)
    expect it.days_open >= 0
    expect it.pitch.stakes
      == if tap.holder is :rival(_) { :gain } else if tap.beer == :empty { :fill } else { :swap }
  }

  var upshots = List<Upshot>()
  for at, it in @model.pitches {
    if it.ended_by is not none { upshots.push(@model.upshot_of(at) else :declined) }
  }

  closed = @b.bo.send(Server.pipeline.closed(false, Query { page_size: 50 })).rows
  expect closed.sorted_by(row => row.id[..]).map(row => row.upshot) == upshots
  expect closed.sorted_by(row => row.id[..]).map(row => copy row.rep)
    == @model.pitches.filter(it => it.ended_by is not none).map(it => Text(it.rep.title()))

  entries = @b.bo.send(Server.diary.at_pub(@b.fleece, 999)).entries
  expect entries.reversed().filter_map(entry => told_by(entry)) == @model.told
  for at, record in @model.records { expect_in_diary(entries, @entries[at], record) }
}

// A record stays as it was first shown, and says if it has been taken back.
fn expect_in_diary(entries: [Entry], first: Entry, record: Record) {
  entry = entries.first_where(it => it.id == first.id) else panic("it has left the diary")
  expect (entry.day, entry.who, entry.what) == (first.day, first.who, first.what)
  expect entry.taken_back
    == record.taken_back.map(((who, day)) => TakenBack { who: who.title(), day: march(day) })
  if record.taken_back is none { return }
  expect entry.news.all(it => it.events.is_empty())
  expect entry.news.map(it => "{it.tap}: {it.before else ""} to {it.after else ""}")
    == record.changes
}

fn told_by(entry: Entry) -> Text? {
  match entry.what {
    :pitched(tap, _) => "{entry.day} {entry.who} pitched for {tap}"
    :handed_over(tap, _, from, to) => "{entry.day} {entry.who} handed {tap} from {from} to {to}"
    else => none
  }
}

// Each point is on the line that `name_of` gives, and no line has any other.
fn expect_lines(lines: [Tally], points: [Point], name_of: fn(Point) -> Text) {
  expect points.all(point => lines.count(line => line.name == name_of(point)) == 1)
  for line in lines {
    own = points.filter(point => name_of(point) == line.name)
    expect (line.counted, line.lost)
      == (own.count(it => it.worth == 1), own.count(it => it.worth == -1))
    expect line.net == own.sum(point => point.worth)
  }
}

fn play_all(actions: [Action]) {
  play(() => {
    var game = Game { b: brewery(), model: Model() }
    game.play(:set_wait(2))
    for action in actions {
      game.play(action)
      game.compare()
    }
  })
}

test "the server agrees with a plain model" (actions: Actions) with scenarios {
  set_time_limit(5m)
  play_all(actions)
}

// Few generated runs get as far as this by themselves.
test "the server agrees with the model after one win has counted, and another has begun its wait" (
  actions: Actions,
) with scenarios {
  set_time_limit(5m)
  opening: List<Action> = [
    :win(:ann, 1, :curlew),
    :check_later(:bo, 2),
    :visit(:ann, :same, :found(:acorn), false),
    :win(:bo, 2, :curlew),
  ]
  play_all(opening + actions)
}

test "the server agrees with the model after the date has gone back past two open pitches" (
  actions: Actions,
) with scenarios {
  set_time_limit(5m)
  opening: List<Action> = [
    :pass_days(3),
    :pitch(:ann, 1, :curlew),
    :pitch(:bo, 2, :curlew),
    :set_clock_back,
    :visit(:bo, :found(:curlew), :unchecked, each(false, true)),
  ]
  play_all(opening + actions)
}

test "the server agrees with the model after pitches have changed hands" (actions: Actions)
    with scenarios {
  set_time_limit(5m)
  opening: List<Action> = [
    :pitch(:ann, 1, :curlew),
    :pitch(:bo, 2, :curlew),
    :pitch(:manager, 3, :drover),
    :pitch(:ann, 4, :drover),
    :hand_over(:manager, 1, :bo),
    :visit(:ann, :found(:curlew), :same, false),
    :check_later(:ann, 2),
    :hand_over(:manager, 2, :ann),
    :hand_over(:manager, 3, :bo),
  ]
  play_all(opening + actions)
}

type FewActions = List<Action> where it.size <= 6

test "the server agrees with the model as the week for taking a visit back runs out" (
  actions: FewActions,
) with scenarios {
  set_time_limit(5m)
  opening: List<Action> = [
    :pass_days(1),
    :visit(:ann, :same, :found(:acorn), true),
    :pass_days(3),
    :pass_days(3),
    :pass_days(each(1, 2)),
    :take_back(:ann, 1),
  ]
  play_all(opening + actions)
}

test "the server agrees with the model about who may change each detail of a pub or a tap" (
  actions: FewActions,
) with scenarios {
  set_time_limit(5m)
  opening: List<Action> = [:pitch(:ann, 1, :curlew)]
  details: List<Detail> = [:number(1), :number(2), :place(1), :name, :town, :contact]
  play_all(opening + actions + Who.all.flat_map(who => details.map(it => Action.change(who, it))))
}

// ## Without the server

// A scene is too slow to try many ways of moving beers. So this writes the rows itself.
type Happening =
  | pitch(Number, is_curlew: Bool)
  | win(Number, is_curlew: Bool)
  | visit([Answer; 4], days_later: Few)

fn Model.play(edit self, happening: Happening) {
  match happening {
    :pitch(number, is_curlew) => _ = @pitch(:ann, number, if is_curlew { :curlew } else { :drover })
    :win(number, is_curlew) => {
      @play(:pitch(number, is_curlew))
      _ = @decide(:ann, number, true)
    }
    :visit(answers, days_later) => {
      @today += days_later - 1
      _ = @visit(:ann, numbered(answers), @today)
    }
  }
}

// The taps are numbered backward, which should make no difference.
fn Model.as_rows(self) -> State {
  var db = State {}
  for beer in OnTap.all.filter(it => it != :empty) {
    brewer: rows.Brewer = if beer.is_ours() { :us } else { :rival("Oak") }
    db.beers.insert(beer.name, Beer { name: beer.name, brewer })
  }

  for at, copies in @taps {
    db.taps.insert("{at}", Tap { pub_id: "pub", number: 9 - at })
    for tap in copies {
      day = march(tap.day)
      var sighting = Sighting { beer_id: none, day, recorded_on: day, recorded_by: "ann" }
      if tap.beer != :empty { sighting.beer_id = Text(tap.beer.name) }
      var id = "{at}"
      if tap.record is some(record) {
        id = "r{record.zero_pad(6)}"
        won = @pitches.find_where(it => it.tap == at + 1 and it.ended_by == record)
        sighting.pitch_id = pitch_id(won)
        if @records[record].is_visit { sighting.waiting_days = @wait }
      }

      db.sightings.insert(("{at}", id), sighting)
    }
  }

  db
}

fn pitch_id(pitch: Size?) -> Text? { pitch.map(at => "{at}") }

fn described(what: Str, pitch: Text?, ours: Str, other: Str) -> Text {
  "{what} by {pitch else "no pitch"}: {ours}, {other}"
}

fn Model.figures(self) -> List<Text> {
  var found = List<Text>()
  for at, tap in @bar() {
    for it in tap.points {
      what = if it.worth == 1 { "counted" } else { "lost" }
      found.push(described(what, pitch_id(it.pitch), it.ours.name, it.theirs.name))
    }

    for it in tap.swaps {
      what = "swapped on {march(it.day)}"
      found.push(described(what, pitch_id(it.pitch), it.ours.name, it.pushed_out.name))
    }

    if tap.holder is :waiting(win) {
      what = "waiting on {at} from {march(win.recorded_on)}"
      found.push(described(what, pitch_id(win.pitch), win.beer.name, win.from.name))
    }
  }

  for at in 0..@pitches.size {
    if @upshot_of(at) is some(upshot) { found.push("pitch {at} is {upshot.name}") }
  }

  found.sorted()
}

fn figures_in(db: State) -> List<Text> {
  var found = List<Text>()
  for track in story.tracks_at(db, "pub") {
    for event in story.events_of(track) {
      if event.won_pitch_id() is some(id) {
        found.push("pitch {id} is {pipeline.upshot_of_win(event.fate).name}")
      }

      what: Text = match event.kind {
        :counted | :lost => event.kind.name
        :swapped => "swapped on {event.day}"
        :won if event.fate is :won => "waiting on {track.tap_id()} from {event.recorded_on}"
        else => continue
      }

      found.push(described(what, event.pitch_id, event.our_beer_id, event.other_beer_id else ""))
    }
  }

  found.sorted()
}

type Opening = nothing | two_wins_at_once | two_wins_in_turn

// Few generated runs would have several wins waiting, and several taps to lose, by themselves.
fn model_after(opening: Opening, happenings: [Happening]) -> Model {
  crowns = Happening.visit([:same, :same, :found(:crown), :found(:drover)], 1)
  first: List<Happening> = match opening {
    :nothing => []
    :two_wins_at_once => [
      crowns,
      :pitch(3, true),
      :visit([:found(:curlew), :same, :found(:curlew), :same], 1),
    ]
    :two_wins_in_turn => [crowns, :win(3, true), :win(1, false)]
  }

  var model = Model()
  for happening in first + happenings { model.play(happening) }
  model
}

test "the story of a pub agrees with the model" (happenings: List<Happening>) {
  model = model_after(each(Opening.all), happenings)
  expect figures_in(model.as_rows()) == model.figures()
}

test "the story of a pub agrees with the model on every visit that could come after two wins" {
  set_time_limit(2m)
  answers = [Answer.unchecked] + OnTap.all.map(beer => Answer.found(beer))
  for opening in [Opening.two_wins_at_once, Opening.two_wins_in_turn] {
    for n in 0..6 * 6 * 6 * 6 {
      found = [answers[n % 6], answers[n / 6 % 6], answers[n / 36 % 6], answers[n / 216]]
      model = model_after(opening, [:visit(found, 3)])
      expect figures_in(model.as_rows()) == model.figures()
    }
  }
}

// This only uses the model to write the rows.
test "finding the same beers on other taps changes no figure" (
  happenings: List<Happening>,
  exchanges: List<(Number, Number)>,
  days_later: Few,
) {
  before = model_after(each(Opening.all), happenings)
  var found =
    numbered([:same, :same, :same, :same]).map(((n, _)) => Answer.found(before.tap(n).beer))
  for (one, other) in exchanges { found.swap(one - 1, other - 1) }

  var moved = copy before, still = copy before
  moved.play(:visit([found[0], found[1], found[2], found[3]], days_later))
  still.play(:visit([:same, :same, :same, :same], days_later))
  expect tallied_events(moved) == tallied_events(still)
}

// All that the scoreboard goes by, apart from the pitches that are won by a move.
fn tallied_events(model: Model) -> List<Text> {
  story.events_at_pub(model.as_rows(), "pub")
    .filter(event => event.kind is not :moved)
    .map(event => {
      what = "{event.kind.name}, now {event.fate.name}, on {event.day}"
      described(what, event.pitch_id, event.our_beer_id, event.other_beer_id else "")
    })
    .sorted()
}

test "no pitch counts twice or early, and we gain no more taps than we hold" (
  happenings: List<Happening>,
) {
  model = model_after(each(Opening.all), happenings)
  events = story.events_at_pub(model.as_rows(), "pub")
  counted = events.filter(event => event.kind is :counted)
  for event in counted.filter(it => it.pitch_id is not none) {
    won = events.filter(it => it.won_pitch_id() == event.pitch_id)
    expect won.size == 1 and counted.count(it => it.pitch_id == event.pitch_id) == 1
    expect counting.days_between(won[0].day, event.day) >= model.wait
  }

  held = model.bar().count(tap => tap.holder is :us(_))
  expect counted.size - events.count(event => event.kind is :lost) <= held
  expect held <= model.bar().count(tap => tap.beer.is_ours() or tap.beer == :empty)
}
