import calls { Edit }
import test_tabs { BrowserTab, css }
import server/scenarios
import ./beers { add_our_beer }
import ./helpers { brewery, busy_spring, march }
import ./main { play }
import ./people { rep }
import ./pitches { win }
import ./taps { add_tap }
import ./visits { visit }

with scenarios

expect Period.last_30_days.includes(march(1), march(30))
expect not Period.last_30_days.includes(march(1), march(31))
expect Period.last_90_days.includes(march(1), march(90))
expect not Period.last_90_days.includes(march(1), march(91))
expect Period.this_year.includes(march(1), march(306))  // That's December 31st.
expect not Period.this_year.includes(march(306), march(307))

test "each table adds up to the total, whatever the period" {
  play(() => {
    manager = busy_spring().manager
    for (period, counted, lost) in [(Period.all_time, 5, 2), (Period.last_30_days, 1, 2)] {
      board = manager.send(Server.scoreboard.figures(period))
      expect (board.total.counted, board.total.lost, board.total.net)
        == (counted, lost, counted - lost)
      expect board.upshots.sum(share => share.pitches) == board.total.pitches_won
      for table in [copy board.by_rep, copy board.by_beer, copy board.by_rival] {
        expect table.sum(line => line.counted) == counted and table.sum(line => line.lost) == lost
      }
    }
  })
}

test "a win stays with its rep and its beer if it's swapped while it waits" {
  play(() => {
    var b = brewery()
    win(b.ann, b.fleece, 1, "Curlew")
    win(b.bo, b.fleece, 1, "Drover")
    b.pass_days(28)
    visit(b.bo, b.fleece)
    board = b.bo.send(Server.scoreboard.figures(:all_time))
    expect board.by_rep.map(line => "{line.name} {line.net}") == ["Ann 1", "Bo 0"]
    expect board.by_beer.map(line => "{line.name} {line.net}") == ["Curlew 1", "Drover 0"]
  })
}

// ## Through the page

fn headline(tab: BrowserTab) -> List<Text> { tab.texts(css(".headline dd")) }

fn lines(tab: BrowserTab) -> List<Text> {
  width = tab.count(css("thead th"))
  tab.texts(css("tbody td")).chunks(width).map(cells => cells.join(" "))
}

test "the scoreboard tells real gains from swaps" with test_tabs {
  play(() => {
    tab = busy_spring().ann.open_tab("/")
    expect tab.texts(css(".headline dt")) == [
      "Net taps gained from rivals",
      "Wins counted",
      "Lost to rivals",
      "Wins still waiting",
      "Taps ours today",
    ]
    expect headline(tab) == ["+3", "5", "2", "1", "7 of 10"]
    expect tab.is_visible("8 pitches won, 3 really won")
    expect tab.texts(css(".legend li")) == [
      "3 Counted taken from a rival, and confirmed",
      "1 Waiting not yet confirmed by a visit",
      "1 Swap pushed out one of our own",
      "1 Empty tap took nothing from a rival",
      "1 Didn't last came off before it counted",
      "1 Counted, then lost a rival took it back",
    ]
    expect tab.attribute(css(".upshot-bar [data-upshot=counted]"), "style")
        ?.contains("flex-grow: 3")
      == true

    expect tab.texts(css("thead th"))
      == ["Rep", "Net", "Counted", "Lost", "Waiting", "Swaps", "Pitches won"]
    expect lines(tab) == ["Ann +2 2 0 0 1 4", "Bo +1 2 1 1 0 4", "No pitch 0 1 1 0 0 0"]
    tab.click("By beer")
    expect lines(tab) == ["Curlew +2 3 1 0 1 0", "Drover +1 2 1 1 0 1"]
    tab.click("By rival")
    expect lines(tab) == ["Northgate +4 4 0 0", "Oak −1 1 2 1"]

    tab.click("30 days")
    expect headline(tab) == ["−1", "1", "2", "1", "7 of 10"]
    expect tab.is_visible("1 pitch won, 0 really won")
    expect tab.texts(css(".months .up b")) == ["4", "1"]  // The chart doesn't follow the period.
  })
}

test "the chart has each month's gains and losses, to scale" with test_tabs {
  play(() => {
    tab = busy_spring().ann.open_tab("/")
    labels =
      [10, 11, 12].map(n => tab.attribute(css(".months li:nth-child({n})"), "aria-label") else "")
    expect labels == [
      "March 2027: 4 counted, 0 lost",
      "April 2027: 0 counted, 0 lost",
      "May 2027: 1 counted, 2 lost",
    ]
    expect tab.texts(css(".months .up b")) == ["4", "1"]
      and tab.texts(css(".months .down b")) == ["2"]

    heights = tab.bounding_boxes(css(".months span")).map(box => box.height)
    expect heights.map(height => (height / heights[1]).round()) == [4.0, 1.0, 2.0]
  })
}

test "time alone counts nothing, and an open scoreboard follows the visit that does"
    with test_tabs {
  play(() => {
    var b = brewery()
    win(b.ann, b.fleece, 1, "Curlew")
    b.pass_days(100)
    tab = b.manager.open_tab("/")
    expect headline(tab) == ["0", "0", "0", "1", "2 of 4"]
    expect tab.texts(css("#due .badge")) == ["Due 72 days ago"]

    visit(b.bo, b.fleece)
    expect scenarios.becomes_true(15s, () => headline(tab) == ["+1", "1", "0", "0", "2 of 4"])
    expect tab.is_visible("No win is waiting for a check.")
  })
}

test "the scoreboard has the four checks that are due first" with test_tabs {
  play(() => {
    var b = brewery()
    for number in reverse 5..=9 {
      _ = add_tap(b.ann, b.fleece, number, "Crown")
      win(b.ann, b.fleece, number, "Curlew")
      b.pass_days(1)
    }

    tab = b.ann.open_tab("/")
    expect tab.texts(css("#due li .muted")) == [9, 8, 7, 6].map(number => "Otley, tap {number}")
    tab.click("See all 5")
    expect tab.count(css(".errands li")) == 5
  })
}

test "an empty book says how to begin" with test_tabs {
  play(() => {
    tab = rep("Ann").open_tab("/")
    tab.click("Add a pub and its taps")
    expect tab.address() == "/pubs"
  })
}

// The cells that can be read without scrolling sideways. Each line's name comes first.
fn cells_in_view(tab: BrowserTab, width: Int) -> List<Text> {
  (texts, boxes) = (tab.texts(css("tbody td")), tab.bounding_boxes(css("tbody td")))
  var seen = List<Text>()
  for at, box in boxes {
    if box.x >= 0.0 and box.x + box.width <= F64(width) { seen.push(texts[at]) }
  }

  seen
}

test "a phone shows each rep's and each beer's swaps without scrolling sideways" with test_tabs {
  play(() => {
    var b = brewery()
    win(b.ann, b.fleece, 1, "Curlew")
    b.pass_days(28)
    visit(b.bo, b.fleece)
    win(b.ann, b.fleece, 1, "Drover")

    tab = b.ann.open_tab("/")
    tab.resize(390, 800)
    expect cells_in_view(tab, 390).join(" ") == "Ann +1 1 0 0 1 2"
    tab.click("By beer")
    expect cells_in_view(tab, 390).join(" ") == "Curlew +1 1 0 0 0 1 Drover 0 0 0 0 1 0"
  })
}

test "no figure in the standings is out of sight, whatever the screen or the names" with test_tabs {
  set_time_limit(2m)
  play(() => {
    b = brewery()
    name = each("Drover's Best Bitter", "W".repeat(80))
    _ = b.ann.send(Server.account.rename(Edit.of("Ann", name)))
    _ = add_our_beer(b.manager, name)
    for number in 1..=2 { win(b.ann, b.fleece, number, name) }

    tab = b.ann.open_tab("/")
    for grouping in ["By rep", "By beer", "By rival"] {
      tab.click(grouping)
      for width in [320, 390, 600, 700, 800, 1024, 1280] {
        tab.resize(width, 800)
        expect cells_in_view(tab, width) == tab.texts(css("tbody td"))
      }
    }
  })
}

test "the pitch chart says why it can differ from the headline, even when it's empty"
    with test_tabs {
  play(() => {
    var b = brewery()
    win(b.ann, b.fleece, 1, "Curlew")
    b.pass_days(30)
    visit(b.bo, b.fleece)

    tab = b.ann.open_tab("/")
    (period, title) =
      each(("All time", "1 pitch won, 1 really won"), ("30 days", "No pitches won yet"))
    tab.click(period)
    expect headline(tab)[1] == "1" and tab.is_visible(title)
    expect tab.texts(css("#upshots .aside")) == [
      "This chart covers only the pitches won in this period, as they stand today, so it can differ "
        + "from “Wins counted”, which has every win confirmed in the period, even one that was won "
        + "earlier, had no pitch or has since been lost.",
    ]
  })
}
