import calls { Seen }
import test_tabs { css }
import extra/data_table { Query }
import server/scenarios
import ./checks
import ./helpers { Brewery, brewery_with, march }
import ./main { play }
import ./pipeline { Upshot }
import ./pitches { end_pitch, pitch, win }
import ./scoreboard { Period, Scoreboard, Tally }
import ./taps { TapLabel, relabel_tap, tap_at }
import ./visits { Finding, find }

with scenarios

fn board(b: Brewery, period: Period = :all_time) -> Scoreboard {
  b.ann.send(Server.scoreboard.figures(period))
}

// Each line, with those of its figures that aren't 0.
fn lines(table: [Tally]) -> List<Text> {
  table.map(line => {
    figures = [
      ("net", line.net), ("counted", line.counted), ("lost", line.lost), ("waiting", line.waiting),
      ("swaps", line.swaps), ("pushed out", line.pushed_out), ("pitches", line.pitches_won),
    ]
    shown = figures.filter(it => it.1 != 0).map(((name, count)) => "{name} {count}")
    "{line.name}: {shown.join(", ")}"
  })
}

fn by_rep(b: Brewery) -> List<Text> { lines(board(b).by_rep) }

fn return_checks(b: Brewery) -> List<Text> {
  b.ann.send(Server.checks.list()).map(it => {
    "tap {it.at.tap}, {it.beer} for {it.replaced}, {it.rep else "No pitch"}, {it.due}"
  })
}

// Oldest first.
fn upshots(b: Brewery) -> List<Upshot> {
  closed = b.ann.send(Server.pipeline.closed(false, Query {})).rows
  closed.sorted_by(row => row.id[..]).map(row => row.upshot)
}

// It's March 29th afterward.
fn count_anns_win(edit b: Brewery, number: Int) {
  win(b.ann, b.fleece, number, "Curlew")
  b.pass_days(28)
  expect find(b.bo, b.fleece, []) == (1, 0)
}

test "a win takes its wait, its point and its loss along the bar" {
  play(() => {
    var b = brewery_with(["Crown", "Acorn"])
    win(b.ann, b.fleece, 1, "Curlew")
    b.pass_days(9)
    expect find(b.bo, b.fleece, ["Acorn", "Curlew"]) == (0, 0)
    expect return_checks(b) == ["tap 2, Curlew for Crown, Ann, 2027-03-29"]
    expect [1, 2].map(n => tap_at(b.bo, b.fleece, n).progress) == [:no_win, :waiting(march(29))]

    b.pass_days(19)
    expect find(b.bo, b.fleece, ["Acorn", "Curlew"]) == (1, 0)
    expect by_rep(b) == ["Ann: net 1, counted 1, pitches 1"]
    expect lines(board(b).by_rival) == ["Northgate: net 1, counted 1, pitches 1"]

    b.pass_days(7)
    before = board(b)
    find(b.bo, b.fleece, ["Curlew", "Acorn"])
    expect board(b) == before and tap_at(b.bo, b.fleece, 1).progress == :counted(march(29))

    b.pass_days(7)
    expect find(b.bo, b.fleece, ["Crown", "Acorn"]) == (0, 1)
    expect by_rep(b) == ["Ann: counted 1, lost 1, pitches 1"]
  })
}

test "a pitch is judged against what finally came off" {
  play(() => {
    b = brewery_with(["Crown", "Drover", "Acorn"])
    pitch(b.ann, b.fleece, 1, "Curlew")
    expect find(b.bo, b.fleece, ["Curlew", "Crown", "Drover"]) == (0, 0)
    expect return_checks(b) == ["tap 1, Curlew for Acorn, Ann, 2027-03-29"]
    expect by_rep(b) == ["Ann: waiting 1, pitches 1"]
    expect lines(board(b).by_rival) == ["Oak: waiting 1, pitches 1"]
  })
}

test "it's a swap if that was one of ours" {
  play(() => {
    b = brewery_with(["Crown", "Drover", "Acorn"])
    pitch(b.ann, b.fleece, 1, "Curlew")
    expect find(b.bo, b.fleece, ["Curlew", "Crown", "Acorn"]) == (0, 0)
    expect upshots(b) == [:swapped] and return_checks(b).is_empty()
    expect by_rep(b) == ["Ann: swaps 1, pitches 1"]
    expect lines(board(b).by_beer) == ["Curlew: swaps 1, pitches 1", "Drover: pushed out 1"]
  })
}

test "a pitch whose beer only moved there is won, and adds to no other figure" with test_tabs {
  play(() => {
    var b = brewery_with(["Crown", "Crown"])
    count_anns_win(edit b, 1)
    pitch(b.bo, b.fleece, 2, "Curlew")
    b.pass_days(7)
    expect find(b.bo, b.fleece, ["Crown", "Curlew"]) == (0, 0)
    expect by_rep(b) == ["Ann: net 1, counted 1, pitches 1", "Bo: pitches 1"]
    expect return_checks(b).is_empty()

    tab = b.bo.open_tab("/pitches")
    expect tab.texts(css("tbody .badge")) == ["Moved", "Counted"]
    tab.visit("/")
    expect tab.is_visible("2 pitches won, 1 really won")
    expect tab.texts(css(".legend li"))[1] == "1 Moved only came from another tap"

    b.pass_days(7)
    expect find(b.bo, b.fleece, ["Crown", "Acorn"]) == (0, 1)
    expect by_rep(b) == ["Ann: counted 1, lost 1, pitches 1", "Bo: pitches 1"]
    expect upshots(b) == [:lost, :moved]
  })
}

test "an empty tap's standing passes along the chain" with test_tabs {
  play(() => {
    var b = brewery_with(["Crown", ""])
    win(b.ann, b.fleece, 1, "Curlew")
    b.pass_days(28)
    expect find(b.bo, b.fleece, ["", "Curlew"]) == (1, 0)

    tab = b.bo.open_tab("/pubs/{b.fleece}")
    tab.click("Pitch for tap 1")
    expect tab.is_visible("This tap is empty, and wasn't a rival's, so it gains nothing from them.")
    pitch(b.bo, b.fleece, 1, "Drover")
    expect b.bo.send(Server.pipeline.open()).map(it => it.pitch.stakes) == [:fill]
    end_pitch(b.bo, b.fleece, 1, :won)
    expect upshots(b) == [:counted, :filled] and board(b).total.net == 1
  })
}

test "of two taps that a beer has left, it has moved from the one that was added first" {
  play(() => {
    var b = brewery_with(["Curlew", "Crown", "Acorn"])
    count_anns_win(edit b, 2)
    b.pass_days(7)
    expect find(b.bo, b.fleece, ["Crown", "Crown", "Curlew"]) == (0, 1)
    expect by_rep(b) == ["Ann: counted 1, lost 1, pitches 1"] and return_checks(b).is_empty()

    before = board(b)
    relabel_tap(b.ann, b.fleece, 1, TapLabel { number: 9 })
    expect board(b) == before
    expect b.ann.send(Server.taps.at_pub(b.fleece)).map(tap => Int(tap.number)) == [2, 3, 9]
  })
}

test "of two taps that a beer has reached, it has moved to the one with no pitch" {
  play(() => {
    b = brewery_with(["Curlew", "Crown", "Acorn"])
    pitch(b.ann, b.fleece, 2, "Curlew")
    expect find(b.bo, b.fleece, ["Crown", "Curlew", "Curlew"]) == (0, 0)
    expect return_checks(b) == ["tap 2, Curlew for Acorn, Ann, 2027-03-29"]
  })
}

test "a move that's split between two visits isn't seen" {
  play(() => {
    var b = brewery_with(["Curlew", "Crown"])
    b.pass_days(9)
    for (at, beer) in [(0, "Crown"), (1, "Curlew")] {
      shown = b.bo.send(Server.taps.at_pub(b.fleece))
      findings = [
        Finding { tap_id: shown[at].id, found: :changed, beer },
        Finding { tap_id: shown[1 - at].id, found: :unchecked },
      ]
      seen = Seen.of(shown.map(tap => tap.state))
      _ = b.bo.send(Server.visits.log(b.fleece, seen, march(10), findings))
    }

    expect by_rep(b) == ["No pitch: net -1, lost 1, waiting 1"]
    expect return_checks(b) == ["tap 2, Curlew for Crown, No pitch, 2027-04-07"]
  })
}
