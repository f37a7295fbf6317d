// The waiting period is 28 days throughout, and days are counted from the first of March.

fn date(day: Int) -> Date {
  Date.of(2027, 3, 1)?.plus_days(day) else panic("it's in range")
}

fn seen(pouring: Pouring, day: Int) -> Look {
  Look { pouring, day: date(day), recorded_on: date(day) }
}

fn visit(pouring: Pouring, day: Int) -> Look { Look { ..seen(pouring, day), waiting_days: 28 } }

const a_win: List<Look> = [seen(:rivals, 0), seen(:ours, 0)]

// The verdicts on the looks that follow a win on day 0.
fn after_a_win(looks: List<Look>) -> List<Verdict> { judge(a_win + looks)[2..].map(it => it) }

expect judge([]).is_empty()
expect judge(a_win) == [:no_change, :won(0)]

test "a win counts at the first visit on or after the last day of the wait, and only then" {
  visits: List<Look> = [visit(:ours, 27), visit(:ours, 28), visit(:ours, 60)]
  expect after_a_win(visits) == [:no_change, :counted(1), :no_change]
}

test "winning a swap on the tap doesn't confirm a win, or start its wait again" {
  expect after_a_win([seen(:ours, 40), visit(:ours, 41)]) == [:no_change, :counted(1)]
}

test "a win that comes off before it has counted is no gain and no loss" {
  expect after_a_win([visit(each(:rivals, :nothing), each(5, 400))]) == [:lapsed(1)]
}

test "a win that's put back on has to wait again" {
  looks: List<Look> = [visit(:nothing, 20), visit(:ours, 30), visit(:ours, 57), visit(:ours, 58)]
  expect after_a_win(looks) == [:lapsed(1), :won(0), :no_change, :counted(3)]
}

test "a counted win is lost when a rival takes the tap, and not when it's empty" {
  looks: List<Look> = [
    visit(:ours, 28), visit(:nothing, 40), visit(:rivals, 50), visit(:rivals, 60),
  ]
  expect after_a_win(looks) == [:counted(1), :no_change, :lost(1), :no_change]
}

test "a loss undoes the latest win, or none if the tap was ours from the start" {
  looks = [
    seen(:ours, 0), visit(:nothing, 1), visit(:rivals, 2), seen(:ours, 2), visit(:ours, 30),
    visit(:rivals, 31),
  ]
  expect judge(looks) == [:no_change, :no_change, :lost(none), :won(2), :counted(3), :lost(3)]
}

test "filling an empty tap wins it from the rival who held it last" {
  looks = [
    seen(:rivals, 0), visit(:rivals, 1), visit(:nothing, 2), visit(:nothing, 3), seen(:ours, 4),
  ]
  expect judge(looks)[4] == :won(1)
}

test "emptying a tap of ours and filling it again gains nothing" {
  looks = [seen(:ours, 0), visit(:nothing, 1), seen(:ours, 2), visit(:ours, 90)]
  expect judge(looks).all(verdict => verdict == :no_change)
}

test "the wait runs from the day that a backdated win was recorded" {
  backdated = Look { ..visit(:ours, 1), recorded_on: date(40) }
  looks = [seen(:rivals, 0), backdated, visit(:ours, 40), visit(:ours, 68)]
  expect judge(looks) == [:no_change, :won(0), :no_change, :counted(1)]
}

// ## Against a model

type Gap = Int where 0 <= it <= 30
data Happening { pouring: Pouring, is_visit: Bool, days_later: Gap }

// Works a spell of ours at a time, where `judge` works a look at a time.
fn model_points(looks: [Look]) -> List<Int> {
  var points = List.filled(looks.size, 0)
  var is_ours = looks.first_where(look => look.pouring != :nothing)?.pouring == some(:ours)
  for start, first in looks {
    if first.pouring == :rivals and is_ours {
      points[start] = -1
      is_ours = false
    }

    if first.pouring != :ours or is_ours or looks[start - 1].pouring == :ours { continue }
    for at in start..looks.size {
      if looks[at].pouring != :ours { break }
      if looks[at].waiting_days is none
          or first.day.plus_days(28)?.is_after(looks[at].day) != false {
        continue
      }

      points[at] = 1
      is_ours = true
      break
    }
  }

  points
}

test "the points agree with a plain model" (happenings: List<Happening>) {
  var looks = List<Look>(), day = 0
  for it in happenings {
    day += it.days_later
    looks.push(if it.is_visit { visit(it.pouring, day) } else { seen(it.pouring, day) })
  }

  expect judge(looks).map(verdict => verdict.points()) == model_points(looks)
}
