// These make a tap's history directly, so that they can try far more of them than a scene could.
import ./rows { Beer, Tap }

type OnTap = empty | curlew | drover | crown | acorn
type Gap = Int where 0 <= it <= 30
data Step { on_tap: OnTap, is_visit: Bool, days_later: Gap }

fn is_ours(on_tap: OnTap) -> Bool { on_tap is :curlew | :drover }

fn book_with(steps: [Step]) -> State {
  var db = State {}, day = Date { year: 2027, month: 1, day: 1 }
  for beer in OnTap.all.filter(it => it is not :empty) {
    brewer: rows.Brewer = if is_ours(beer) { :us } else { :rival("Oak") }
    db.beers.insert(beer.name, Beer { name: beer.name, brewer })
  }

  db.taps.insert("tap", Tap { pub_id: "pub", number: 1 })
  for at, step in steps {
    day = day.plus_days(step.days_later) else panic("it's in range")
    var sighting = Sighting { beer_id: none, day, recorded_on: day, recorded_by: "ann" }
    if step.on_tap is not :empty { sighting.beer_id = Text(step.on_tap.name) }
    if step.is_visit { sighting.waiting_days = 28 }
    db.sightings.insert(("tap", at.zero_pad(6)), sighting)
  }

  db
}

test "each event names the right beers, and each swap is found" (first: Step, rest: List<Step>) {
  steps = [first] + rest
  db = book_with(steps)
  events = events_at_pub(db, "pub")
  for event in events {
    other = pouring(db, event.other_beer_id)
    expect db.is_ours(event.our_beer_id)
    expect match event.kind {
      :won | :counted | :lost => other is :rivals
      :lapsed => other is not :ours
      :swapped => other is :ours and event.other_beer_id != event.our_beer_id
      :filled => other is :nothing
      :moved => false
    }
  }

  var swaps = 0
  for at in 1..steps.size {
    (before, after) = (steps[at - 1].on_tap, steps[at].on_tap)
    if is_ours(before) and is_ours(after) and before != after { swaps += 1 }
  }

  expect events.count(event => event.kind is :swapped) == swaps
}

test "every win is waiting, counted or lapsed, and just one of those" (
  first: Step,
  rest: List<Step>,
) {
  events = events_at_pub(book_with([first] + rest), "pub")
  wins = events.filter(event => event.kind is :won)
  expect wins.count(win => win.fate is :counted | :lost)
    == events.count(event => event.kind is :counted)
  expect wins.count(win => win.fate is :lapsed) == events.count(event => event.kind is :lapsed)
  expect wins.count(win => win.fate is :won)
    == if latest_win_or_loss(events)?.kind == some(:won) { 1 } else { 0 }
}
