// Plays generated days of work against the real server, and against a plain model of NOTES.md.
// The server judges each tap's whole history afresh. The model keeps a running score instead, and
// takes a record back by going back to the copy that it had before.
import calls { Seen }
import extra/data_table { Query }
import server/scenarios { TestClient, move_clock }
import ./corrections { newest_entry, take_back }
import ./diary { Entry }
import ./helpers { Brewery, brewery, march }
import ./main { play }
import ./pipeline { Upshot }
import ./pitches { end_pitch, pitch }
import ./policy { set_wait }
import ./pubs { edit_pub }
import ./scoreboard { Tally }
import ./rows { ShortText }
import ./taps { TapLabel, relabel_tap }
import ./visits { Finding }

type Who = ann | bo | manager
type OnTap = curlew | drover | crown | acorn | empty

// The Fleece's first tap starts as Crown, and its second as Drover.
type Number = Int where 1 <= it <= 2
type Few = Int where 1 <= it <= 3
type Answer = same | unchecked | found(OnTap)

type Detail = number(Number) | place(Number) | name | town | contact

type Action =
  | pitch(Who, Number, OnTap)
  | decide(Who, Number, is_won: Bool)
  | win(Who, Number, OnTap)
  | visit(Who, Answer, Answer, is_for_yesterday: Bool)
  | check_later(Who, Few)
  | take_back(Who, nth_newest: Few)
  | change(Who, Detail)
  | pass_days(Few)
  | set_clock_back
  | set_wait(Few)

type Actions = List<Action> where it.size <= 30

table Who.title(self) -> Str {
  :ann     => "Ann"
  :bo      => "Bo"
  :manager => "Sales manager"
}

table OnTap.title(self) -> Str {
  :curlew => "Curlew"
  :drover => "Drover"
  :crown  => "Crown"
  :acorn  => "Acorn"
  :empty  => ""
}

fn OnTap.is_ours(self) -> Bool { self is :curlew | :drover }

// ## The model

// `pitch` is a position in the model's list of them.
data Win { pitch: Size?, beer: OnTap, from: OnTap, recorded_on: Int }
type Holder = rival(OnTap) | waiting(Win) | us(pitch: Size?)
data Point { worth: Int, pitch: Size?, ours: OnTap, theirs: OnTap }

// A tap as it was after one of its records.
data TapCopy {
  record: Size?,
  day: Int,
  beer: OnTap,
  last_of_ours: OnTap,
  holder: Holder,
  points: List<Point> = [],
  upshots: Map<Size, Upshot> = Map(),
}

data ModelPitch { tap: Number, beer: OnTap, rep: Who, opened: Int, ended_by: Size? = none }
data Record { who: Who, is_visit: Bool, is_taken_back: Bool = false }

data Model {
  today: Int = 1,
  wait: Int = 2,
  taps: List<List<TapCopy>>,
  pitches: List<ModelPitch> = [],
  records: List<Record> = [],
}

fn Model.new() -> Model {
  first = TapCopy {
    record: none,
    day: 1,
    beer: :crown,
    last_of_ours: :empty,
    holder: :rival(:crown),
  }

  second = TapCopy { ..first, beer: :drover, last_of_ours: :drover, holder: :us(none) }
  Model { taps: [[first], [second]] }
}

fn Model.tap(self, number: Number) -> TapCopy {
  copy (@taps[number - 1].last() else panic("it has one"))
}

fn Model.open_pitch(self, number: Number) -> Size? {
  @pitches.find_where(it => it.tap == number and it.ended_by is none)
}

// Each of these returns false, and changes nothing, if the server should refuse.

fn Model.pitch(edit self, who: Who, number: Number, beer: OnTap) -> Bool {
  if not beer.is_ours() or beer == @tap(number).beer or @open_pitch(number) is not none {
    return false
  }

  @pitches.push(ModelPitch { tap: number, beer, rep: who, opened: @today })
  true
}

fn Model.decide(edit self, who: Who, number: Number, is_won: Bool) -> Bool {
  at = @open_pitch(number) else return false
  ModelPitch { rep, beer, .. } = copy @pitches[at]
  if who != rep and who != :manager { return false }
  if is_won and (beer == @tap(number).beer or @today < @tap(number).day) { return false }

  @pitches[at].ended_by = @records.size
  if is_won { @see(number, beer, @today, at, is_visit: false) }
  @records.push(Record { who, is_visit: false })
  true
}

fn Model.visit(edit self, who: Who, answers: [(Number, Answer)], day: Int) -> Bool {
  checked = answers.filter(((_, answer)) => answer != :unchecked)
  if checked.any(((number, _)) => day < @tap(number).day) { return false }
  for (number, answer) in checked {
    before = @tap(number).beer
    beer = if answer is :found(found) { found } else { before }

    // Only a visit that's written up late can have come before a pitch that's in the book.
    var won: Size? = none
    if beer != before
        and @open_pitch(number) is some(at)
        and @pitches[at].beer == beer
        and not (day < @today and day < @pitches[at].opened) {
      @pitches[at].ended_by = @records.size
      won = at
    }

    @see(number, beer, day, won, is_visit: true)
  }

  @records.push(Record { who, is_visit: true })
  true
}

fn Model.take_back(edit self, who: Who, record: Size) -> Bool {
  if @records[record].is_taken_back or (who != @records[record].who and who != :manager) {
    return false
  }

  is_buried = @taps.any(copies => copies[..copies.size - 1].any(it => it.record == record))
  is_outdated = @pitches.any(it => {
    it.ended_by == record and @tap(it.tap).record is some(newest) and newest > record
  })

  would_clash = @pitches.any(it => it.ended_by == record and @open_pitch(it.tap) is not none)
  if is_buried or is_outdated or would_clash { return false }

  for edit copies in @taps { copies.retain(it => it.record != record) }
  for edit it in @pitches {
    if it.ended_by == record { it.ended_by = none }
  }

  @records[record].is_taken_back = true
  true
}

// No detail affects the score, so the model doesn't keep them.
fn Model.may_change(self, who: Who, detail: Detail) -> Bool {
  colleagues = @pitches.filter(it => it.ended_by is none and it.rep != who)
  who == :manager or match detail {
    :number(number) => colleagues.all(it => it.tap != number)
    :name | :town => colleagues.is_empty()
    :place(_) | :contact => true
  }
}

fn Model.see(edit self, number: Number, beer: OnTap, day: Int, won: Size?, is_visit: Bool) {
  before = @tap(number)
  var tap = TapCopy { ..before, record: @records.size, day, beer }
  if beer.is_ours() { tap.last_of_ours = beer }
  tap.note(won, if before.beer == :empty { :filled } else { :swapped })
  match before.holder {
    :rival(from) => if beer.is_ours() {
      tap.holder = :waiting(Win { pitch: won, beer, from, recorded_on: @today })
      tap.note(won, :waiting)
    }
    :waiting(win) => if not beer.is_ours() {
      tap.holder = :rival(win.from)
      tap.note(win.pitch, :lapsed)
    } else if is_visit and day >= win.recorded_on + @wait {
      tap.holder = :us(win.pitch)
      tap.note(win.pitch, :counted)
      tap.points.push(Point { worth: 1, pitch: win.pitch, ours: win.beer, theirs: win.from })
    }
    :us(by) => if beer is :crown | :acorn {
      tap.note(by, :lost)
      tap.points.push(Point { worth: -1, pitch: by, ours: before.last_of_ours, theirs: beer })
    }
  }

  if beer is :crown | :acorn { tap.holder = :rival(beer) }
  @taps[number - 1].push(tap)
}

fn TapCopy.note(edit self, by: Size?, upshot: Upshot) {
  if by is some(at) { @upshots[at] = upshot }
}

fn Model.rep_of(self, by: Size?) -> Text {
  by.map(at => Text(@pitches[at].rep.title())) else "No pitch"
}

// ## Playing both

// `entries` has the diary's entry for each of the model's records.
type Game { b: Brewery, model: Model, entries: List<Entry> = [] }

fn Game.client(self, who: Who) -> TestClient {
  match who {
    :ann => copy @b.ann
    :bo => copy @b.bo
    :manager => copy @b.manager
  }
}

// A refusal has to be one that the user is told the reason for, and not a broken rule or a panic.
fn is_accepted(call: fn() fails calls.CallError) -> Bool {
  call() catch e {
    expect e.kind is :invalid | :forbidden
    return false
  }

  true
}

fn Game.play(edit self, action: Action) {
  match action {
    :pitch(who, number, beer) => if beer != :empty {
      expected = @model.pitch(who, number, beer)
      expect is_accepted(() => pitch(@client(who), @b.fleece, number, beer.title())) == expected
    }
    :decide(who, number, is_won) => if @model.open_pitch(number) is not none {
      expected = @model.decide(who, number, is_won)
      outcome: rows.Outcome = if is_won { :won } else { :declined }
      expect is_accepted(() => end_pitch(@client(who), @b.fleece, number, outcome)) == expected
    }
    :win(who, number, beer) => {
      @play(:pitch(who, number, beer))
      @play(:decide(who, number, true))
    }
    :visit(who, first, second, is_for_yesterday) => {
      answers: List<(Number, Answer)> = [(1, first), (2, second)]
      day = @model.today - Int(is_for_yesterday)
      expected = @model.visit(who, answers, day)
      expect is_accepted(() => @visit(who, answers, day)) == expected
    }
    :check_later(who, days) => {
      @play(:pass_days(days))
      @play(:visit(who, :same, :same, false))
    }
    :take_back(who, nth_newest) => if nth_newest <= @entries.size {
      record = @entries.size - nth_newest
      expected = @model.take_back(who, record)
      expect is_accepted(() => take_back(@client(who), @entries[record])) == expected
    }
    :change(who, detail) => {
      expect is_accepted(() => @change(who, detail)) == @model.may_change(who, detail)
    }
    :pass_days(days) => @move_date(days)
    :set_clock_back => @move_date(-1)
    :set_wait(days) => {
      set_wait(@b.manager, days)
      @model.wait = days
    }
  }

  if @entries.size < @model.records.size { @entries.push(newest_entry(@b.ann, @b.fleece)) }
}

// The manager puts a number back, since the other actions go by it.
fn Game.change(self, who: Who, detail: Detail) {
  (client, fleece) = (@client(who), @b.fleece)
  match detail {
    :number(number) => {
      relabel_tap(client, fleece, number, TapLabel { number: 9 })
      relabel_tap(@b.manager, fleece, 9, TapLabel { number })
    }
    :place(number) => relabel_tap(client, fleece, number, TapLabel { number, place: "Snug" })
    :name => edit_pub(client, fleece, it => it.name = if it.name == "Ram" { "RAM" } else { "Ram" })
    :town => edit_pub(client, fleece, it => it.town = if it.town == "Ely" { "Rye" } else { "Ely" })
    :contact => edit_pub(client, fleece, it => it.contact = "Maureen")
  }
}

fn Game.move_date(edit self, days: Int) {
  move_clock(24h * days)
  @model.today += days
  if days > 0 and @model.today % 20 < days { @b.pass_days(0) }  // A session lasts a month.
}

fn Game.visit(self, who: Who, answers: [(Number, Answer)], day: Int) {
  shown = @b.ann.send(Server.taps.at_pub(@b.fleece))
  findings = answers.map(((number, answer)) => {
    tap_id = shown[number - 1].id
    match answer {
      :same => Finding { tap_id, found: :same }
      :unchecked => Finding { tap_id, found: :unchecked }
      :found(:empty) => Finding { tap_id, found: :empty }
      :found(beer) => Finding {
        tap_id,
        found: :changed,
        beer: ShortText.of(beer.title()) else panic("it's short"),
      }
    }
  })

  seen = Seen.of(shown.map(tap => tap.state))
  _ = @client(who).send(Server.visits.log(@b.fleece, seen, march(day), findings))
}

fn Game.compare(self) {
  taps = [@model.tap(1), @model.tap(2)]
  shown = @b.bo.send(Server.taps.at_pub(@b.fleece))[..2].map(tap => Text(tap.beer?.name else ""))
  expect shown == taps.map(tap => Text(tap.beer.title()))

  (board, points) =
    (@b.bo.send(Server.scoreboard.figures(:all_time)), taps.flat_map(tap => copy tap.points))
  expect board.total.net == points.sum(point => point.worth)
  expect_lines(board.by_rep, points, point => @model.rep_of(point.pitch))
  expect_lines(board.by_beer, points, point => point.ours.title())
  expect_lines(board.by_rival, points, point => if point.theirs == :crown {
    "Northgate"
  } else {
    "Oak"
  })

  due = taps.filter_map(tap => if tap.holder is :waiting(win) {
    some((march(win.recorded_on + @model.wait), @model.rep_of(win.pitch), Text(win.from.title())))
  } else {
    none
  })

  listed = @b.bo.send(Server.checks.list())
    .map(it => (it.due, Text(it.rep else "No pitch"), copy it.replaced))
  expect listed.sorted() == due.sorted()

  expect @b.bo.send(Server.pipeline.open()).all(it => it.days_open >= 0)

  var upshots = List<Upshot>()
  for at, it in @model.pitches {
    if it.ended_by is not none {
      upshots.push(@model.tap(it.tap).upshots.get(at) else :declined)
    }
  }

  closed = @b.bo.send(Server.pipeline.closed(false, Query { page_size: 50 })).rows
  expect closed.sorted_by(row => row.id[..]).map(row => row.upshot) == upshots
}

// Each point is on the line that `name_of` gives, and no line has any other.
fn expect_lines(lines: [Tally], points: [Point], name_of: fn(Point) -> Text) {
  expect points.all(point => lines.count(line => line.name == name_of(point)) == 1)
  for line in lines {
    own = points.filter(point => name_of(point) == line.name)
    expect (line.counted, line.lost)
      == (own.count(it => it.worth == 1), own.count(it => it.worth == -1))
    expect line.net == own.sum(point => point.worth)
  }
}

fn play_all(actions: [Action]) {
  play(() => {
    var game = Game { b: brewery(), model: Model() }
    game.play(:set_wait(2))
    for action in actions {
      game.play(action)
      game.compare()
    }
  })
}

test "the server agrees with a plain model" (actions: Actions) with scenarios {
  set_time_limit(5m)
  play_all(actions)
}

// Few generated runs get as far as this by themselves.
test "it agrees too after a win has counted, and another has begun its wait" (actions: Actions)
    with scenarios {
  set_time_limit(5m)
  opening: List<Action> = [
    :win(:ann, 1, :curlew),
    :check_later(:bo, 2),
    :visit(:ann, :same, :found(:acorn), false),
    :win(:bo, 2, :curlew),
  ]
  play_all(opening + actions)
}

test "and after the date has gone back past two open pitches" (actions: Actions) with scenarios {
  set_time_limit(5m)
  opening: List<Action> = [
    :pass_days(3),
    :pitch(:ann, 1, :curlew),
    :pitch(:bo, 2, :curlew),
    :set_clock_back,
    :visit(:bo, :found(:curlew), :unchecked, each(false, true)),
  ]
  play_all(opening + actions)
}

type FewActions = List<Action> where it.size <= 6

test "and about who may change each detail, as pitches open and close" (actions: FewActions)
    with scenarios {
  set_time_limit(5m)
  opening: List<Action> = [:pitch(:ann, 1, :curlew)]
  details: List<Detail> = [:number(1), :number(2), :place(1), :name, :town, :contact]
  play_all(opening + actions + Who.all.flat_map(who => details.map(it => Action.change(who, it))))
}
