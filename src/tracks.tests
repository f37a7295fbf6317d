import tasks
import test_tabs { css }
import extra/data_table { Query }
import server/scenarios
import ./corrections { newest_entry, take_back }
import ./helpers { Brewery, board, brewery_with, by_rep, figures_on, march, return_checks }
import ./main { play }
import ./older_books { older_brewery }
import ./pipeline { Upshot }
import ./pitches { end_pitch, pitch, win }
import ./taps { TapLabel, add_tap, relabel_tap, tap_at }
import ./visits { find, visit, visiting }

with scenarios

// Oldest first.
fn upshots(b: Brewery) -> List<Upshot> {
  closed = b.ann.send(Server.pipeline.closed(false, Query {})).rows
  closed.sorted_by(row => row.id[..]).map(row => row.upshot)
}

// It's March 29th afterward.
fn count_anns_win(edit b: Brewery, number: Int) {
  win(b.ann, b.fleece, number, "Curlew")
  b.pass_days(28)
  expect find(b.bo, b.fleece, []) == (1, 0)
}

test "a win takes its wait, its point and its loss along the bar" {
  play(() => {
    var b = brewery_with(["Crown", "Acorn"])
    win(b.ann, b.fleece, 1, "Curlew")
    b.pass_days(9)
    expect find(b.bo, b.fleece, ["Acorn", "Curlew"]) == (0, 0)
    expect return_checks(b) == ["tap 2, Curlew for Crown, Ann, 2027-03-29"]
    expect [1, 2].map(n => tap_at(b.bo, b.fleece, n).progress) == [:no_win, :waiting(march(29))]

    b.pass_days(19)
    expect find(b.bo, b.fleece, ["Acorn", "Curlew"]) == (1, 0)
    expect by_rep(b) == ["Ann: net 1, counted 1, pitches 1"]
    expect figures_on(board(b).by_rival) == ["Northgate: net 1, counted 1, pitches 1"]

    b.pass_days(7)
    before = board(b)
    find(b.bo, b.fleece, ["Curlew", "Acorn"])
    expect board(b) == before and tap_at(b.bo, b.fleece, 1).progress == :counted(march(29))

    b.pass_days(7)
    expect find(b.bo, b.fleece, ["Crown", "Acorn"]) == (0, 1)
    expect by_rep(b) == ["Ann: counted 1, lost 1, pitches 1"]
  })
}

test "a pitch is judged against what finally came off" {
  play(() => {
    b = brewery_with(["Crown", "Drover", "Acorn"])
    pitch(b.ann, b.fleece, 1, "Curlew")
    expect find(b.bo, b.fleece, ["Curlew", "Crown", "Drover"]) == (0, 0)
    expect return_checks(b) == ["tap 1, Curlew for Acorn, Ann, 2027-03-29"]
    expect by_rep(b) == ["Ann: waiting 1, pitches 1"]
    expect figures_on(board(b).by_rival) == ["Oak: waiting 1, pitches 1"]
  })
}

test "a pitch is a swap if what finally came off was one of ours" {
  play(() => {
    b = brewery_with(["Crown", "Drover", "Acorn"])
    pitch(b.ann, b.fleece, 1, "Curlew")
    expect find(b.bo, b.fleece, ["Curlew", "Crown", "Acorn"]) == (0, 0)
    expect upshots(b) == [:swapped] and return_checks(b).is_empty()
    expect by_rep(b) == ["Ann: swaps 1, pitches 1"]
    expect figures_on(board(b).by_beer) == ["Curlew: swaps 1, pitches 1", "Drover: pushed out 1"]
  })
}

test "a pitch whose beer only moved there is won, and adds to no other figure" with test_tabs {
  is_recorded_first = each(false, true)
  play(() => {
    var b = brewery_with(["Crown", "Crown"])
    count_anns_win(edit b, 1)
    pitch(b.bo, b.fleece, 2, "Curlew")
    if is_recorded_first { end_pitch(b.bo, b.fleece, 2, :won) }
    b.pass_days(7)
    expect find(b.bo, b.fleece, ["Crown", "Curlew"]) == (0, 0)
    expect by_rep(b) == ["Ann: net 1, counted 1, pitches 1", "Bo: pitches 1"]
    expect return_checks(b).is_empty()

    tab = b.bo.open_tab("/pitches")
    expect tab.texts(css("tbody .badge")) == ["Moved", "Counted"]
    tab.visit("/")
    expect tab.is_visible("2 pitches won, 1 really won")
    expect tab.texts(css(".legend li"))[1] == "1 Moved only came from another tap"

    b.pass_days(7)
    expect find(b.bo, b.fleece, ["Crown", "Acorn"]) == (0, 1)
    expect by_rep(b) == ["Ann: counted 1, lost 1, pitches 1", "Bo: pitches 1"]
    expect upshots(b) == [:lost, :moved]
  })
}

test "an empty tap's standing passes along the chain" with test_tabs {
  play(() => {
    var b = brewery_with(["Crown", ""])
    win(b.ann, b.fleece, 1, "Curlew")
    b.pass_days(28)
    expect find(b.bo, b.fleece, ["", "Curlew"]) == (1, 0)

    tab = b.bo.open_tab("/pubs/{b.fleece}")
    tab.click("Pitch for tap 1")
    expect tab.is_visible("This tap is empty, and wasn't a rival's, so it gains nothing from them.")
    pitch(b.bo, b.fleece, 1, "Drover")
    expect b.bo.send(Server.pipeline.open()).map(it => it.pitch.stakes) == [:fill]
    end_pitch(b.bo, b.fleece, 1, :won)
    expect upshots(b) == [:counted, :filled] and board(b).total.net == 1
  })
}

test "of two taps that a beer has left, it has moved from the one that was added first" {
  play(() => {
    var b = brewery_with(["Curlew", "Crown", "Acorn"])
    count_anns_win(edit b, 2)
    b.pass_days(7)
    expect find(b.bo, b.fleece, ["Crown", "Crown", "Curlew"]) == (0, 1)
    expect by_rep(b) == ["Ann: counted 1, lost 1, pitches 1"] and return_checks(b).is_empty()

    before = board(b)
    relabel_tap(b.ann, b.fleece, 1, TapLabel { number: 9 })
    expect board(b) == before
    expect b.ann.send(Server.taps.at_pub(b.fleece)).map(tap => Int(tap.number)) == [2, 3, 9]
  })
}

test "of two taps that a beer has reached, it has moved to the one with no pitch" {
  play(() => {
    b = brewery_with(["Curlew", "Crown", "Acorn"])
    pitch(b.ann, b.fleece, 2, "Curlew")
    expect find(b.bo, b.fleece, ["Crown", "Curlew", "Curlew"]) == (0, 0)
    expect return_checks(b) == ["tap 2, Curlew for Acorn, Ann, 2027-03-29"]
  })
}

test "a move that's split between two visits isn't seen" {
  play(() => {
    var b = brewery_with(["Curlew", "Crown"])
    b.pass_days(9)
    visit(b.bo, b.fleece, [(1, "Crown")], others: :unchecked)
    visit(b.bo, b.fleece, [(2, "Curlew")], others: :unchecked)
    expect by_rep(b) == ["No pitch: net -1, lost 1, waiting 1"]
    expect return_checks(b) == ["tap 2, Curlew for Crown, No pitch, 2027-04-07"]
  })
}

test "a move to a newly fitted tap is seen only if that tap is added empty first" {
  is_added_empty = each(true, false)
  play(() => {
    var b = brewery_with(["Crown"])
    count_anns_win(edit b, 1)
    _ = add_tap(b.bo, b.fleece, 2, if is_added_empty { "" } else { "Curlew" })
    expect find(b.bo, b.fleece, ["Crown", "Curlew"]) == (0, Int(not is_added_empty))
  })
}

test "a win that's recorded before the visit can count, where the visit would have shown a move" {
  is_recorded_first = each(true, false)
  play(() => {
    var b = brewery_with(["Crown", "Acorn"])
    count_anns_win(edit b, 1)
    pitch(b.bo, b.fleece, 2, "Curlew")
    if is_recorded_first { end_pitch(b.bo, b.fleece, 2, :won) }
    b.pass_days(28)
    find(b.bo, b.fleece, ["", "Curlew"])
    expect (board(b).total.net, board(b).our_taps) == (if is_recorded_first { 2 } else { 1 }, 1)
  })
}

test "a waiting win didn't last if it moves to a tap where its beer was recorded as won" {
  play(() => {
    b = brewery_with(["Crown", "Crown"])
    win(b.ann, b.fleece, 1, "Curlew")
    win(b.bo, b.fleece, 2, "Curlew")
    expect find(b.bo, b.fleece, ["Crown", "Curlew"]) == (0, 0)
    expect upshots(b) == [:lapsed, :waiting]
    expect return_checks(b) == ["tap 2, Curlew for Crown, Bo, 2027-03-29"]
  })
}

test "two reps who find the same move at once record it once, and count its win once" {
  play(() => {
    var b = brewery_with(["Crown", "Acorn"])
    win(b.ann, b.fleece, 1, "Curlew")
    b.pass_days(28)
    reps = [copy b.ann, copy b.bo]
    call = visiting(b.ann, b.fleece, [(1, "Acorn"), (2, "Curlew")])
    simulate(only: [], () => {
      statuses = tasks.map_index(2, i => reps[i].post_call(call).status())
      expect statuses.count(status => status == 200) == 1
    })

    expect by_rep(b) == ["Ann: net 1, counted 1, pitches 1"]
    expect tap_at(b.bo, b.fleece, 2).progress == :counted(march(29))
  })
}

// ## A win that turns out to be a swap

// Ann has won tap 1 from Crown, and on March 29th Crown is found in place of our Drover.
fn exposed_swap() -> Brewery {
  var b = brewery_with(["Crown", "Drover"])
  win(b.ann, b.fleece, 1, "Curlew")
  b.pass_days(28)
  expect find(b.bo, b.fleece, ["Curlew", "Crown"]) == (0, 0)
  b
}

fn expect_only_anns_swap(b: Brewery) {
  expect by_rep(b) == ["Ann: swaps 1, pitches 1"] and board(b).by_rival.is_empty()
  expect figures_on(board(b).by_beer) == ["Curlew: swaps 1, pitches 1", "Drover: pushed out 1"]
  expect upshots(b) == [:swapped] and return_checks(b).is_empty()
}

test "a win is a swap if the beer that it replaced pushes out one of ours, and keeps its date" {
  play(() => {
    var b = exposed_swap()
    expect_only_anns_swap(b)
    b.pass_days(1)
    expect board(b, :last_30_days).total.swaps == 1
    b.pass_days(1)
    expect board(b, :last_30_days).total.swaps == 0
  })
}

test "an older book's win is a swap if the beer that it replaced pushed out one of ours" {
  play(() => expect_only_anns_swap(older_brewery(:before_moves)))
}

test "a win waits again if the visit that made it a swap is taken back, and can then count" {
  play(() => {
    var b = exposed_swap()
    take_back(b.bo, newest_entry(b.bo, b.fleece))
    expect return_checks(b) == ["tap 1, Curlew for Crown, Ann, 2027-03-29"]
    expect by_rep(b) == ["Ann: waiting 1, pitches 1"]

    if each(true, false) {
      find(b.bo, b.fleece, ["Curlew", "Acorn"])
    } else {
      find(b.bo, b.fleece, ["Curlew", "Drover"])
      b.pass_days(1)
      find(b.bo, b.fleece, ["Curlew", "Crown"])
    }

    expect by_rep(b) == ["Ann: net 1, counted 1, pitches 1", "No pitch: net -1, lost 1"]
  })
}

test "if several wins fit, the newest is the swap" {
  play(() => {
    var b = brewery_with(["Crown", "Crown", "Drover"])
    win(b.ann, b.fleece, 1, "Curlew")
    b.pass_days(1)
    win(b.bo, b.fleece, 2, "Curlew")
    b.pass_days(28)
    expect find(b.bo, b.fleece, ["Curlew", "Curlew", "Crown"]) == (1, 0)
    expect by_rep(b) == ["Ann: net 1, counted 1, pitches 1", "Bo: swaps 1, pitches 1"]
    expect figures_on(board(b).by_beer)[1] == "Drover: pushed out 1"
  })
}

test "of two wins that one visit found, or two taps that we'd lose, it's the first tap's" {
  play(() => {
    b = brewery_with(["Crown", "Crown", "Drover", "Curlew"])
    pitch(b.ann, b.fleece, 1, "Curlew")
    pitch(b.bo, b.fleece, 2, "Curlew")
    find(b.bo, b.fleece, ["Curlew", "Curlew"])
    (found, expected) =
      each(("Curlew", [Upshot.swapped, Upshot.waiting]), ("Crown", [Upshot.swapped, Upshot.moved]))
    expect find(b.bo, b.fleece, ["Curlew", "Curlew", "Crown", found]) == (0, 0)
    expect upshots(b) == expected
  })
}

test "a win only filled an empty tap, if that's what we'd have lost" {
  play(() => {
    b = brewery_with(["Crown", "Drover"])
    find(b.bo, b.fleece, ["Crown", ""])
    win(b.ann, b.fleece, 1, "Curlew")
    expect find(b.bo, b.fleece, ["Curlew", "Crown"]) == (0, 0)
    expect upshots(b) == [:filled] and by_rep(b) == ["Ann: pitches 1"]
  })
}

test "a loss stands if the visit didn't check the win's tap" {
  play(() => {
    b = brewery_with(["Crown", "Drover"])
    win(b.ann, b.fleece, 1, "Curlew")
    visit(b.bo, b.fleece, [(2, "Crown")], others: :unchecked)
    expect by_rep(b) == ["Ann: waiting 1, pitches 1", "No pitch: net -1, lost 1"]
  })
}
