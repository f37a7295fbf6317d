// The small brewery that most scenes start from, and how they read its figures.
import time { Date }
import server/scenarios { TestClient, wait }
import ./account { signed_in }
import ./beers { add_our_beer, add_rival_beer }
import ./checks
import ./people { rep }
import ./pitches { end_pitch, pitch, win }
import ./pubs { add_pub }
import ./rows { ShortText }
import ./scoreboard { Period, Scoreboard, Tally }
import ./taps { add_tap }
import ./visits { visit }

pub data Brewery { manager: TestClient, ann: TestClient, bo: TestClient, fleece: Text }

// We brew Curlew and Drover. Northgate brews Crown, and Oak brews Acorn. The Fleece's four taps
// have Crown, Drover, Acorn and nothing.
pub fn brewery() -> Brewery { brewery_with(["Crown", "Drover", "Acorn", ""]) }

pub fn brewery_with(bar: [ShortText]) -> Brewery {
  (manager, ann, bo) = (signed_in("manager"), rep("Ann"), rep("Bo"))
  _ = (add_our_beer(manager, "Curlew"), add_our_beer(manager, "Drover"))
  _ = (add_rival_beer(ann, "Crown", "Northgate"), add_rival_beer(ann, "Acorn", "Oak"))
  fleece = add_pub(ann, "The Fleece")
  for i, beer in bar { _ = add_tap(ann, fleece, i + 1, beer) }
  Brewery { manager, ann, bo, fleece }
}

// Everyone signs in again afterward, since a session may have ended.
pub fn Brewery.pass_days(edit self, days: Int) {
  wait(24h * days)
  (@manager, @ann, @bo) = (signed_in("manager"), signed_in("Ann"), signed_in("Bo"))
}

// A scene starts on `march(1)`. A day past the 31st runs on into the following months.
pub fn march(day: Int) -> Date {
  Date.of(2027, 3, 1)?.plus_days(day - 1) else panic("it's in range")
}

// Ten weeks in which each kind of thing happens. It ends on May 10th, with five wins counted and
// two taps lost.
pub fn busy_spring() -> Brewery {
  var b = brewery()
  bull = add_pub(b.bo, "Black Bull", "Ilkley")
  for i, beer in ["Crown", "Crown", "Acorn", "Curlew", "Crown", "Acorn"] {
    _ = add_tap(b.bo, bull, i + 1, beer)
  }

  win(b.ann, b.fleece, 1, "Curlew")  // from Crown
  win(b.ann, b.fleece, 2, "Curlew")  // a swap for Drover
  win(b.ann, b.fleece, 3, "Drover")  // from Acorn
  win(b.ann, b.fleece, 4, "Drover")  // an empty tap
  win(b.bo, bull, 1, "Curlew")       // from Crown
  win(b.bo, bull, 2, "Drover")       // from Crown
  win(b.bo, bull, 3, "Curlew")       // from Acorn

  // On March 31st, four wins count, Bo's third hasn't lasted, and the landlord has put on a Curlew.
  // One visit that found both of those would show that the Curlew had moved.
  b.pass_days(30)
  visit(b.bo, b.fleece)
  visit(b.ann, bull, [(3, "Acorn")])
  visit(b.ann, bull, [(5, "Curlew")])

  // On May 10th that counts too, but Oak has taken Bo's second win, and a tap that we'd always had.
  b.pass_days(40)
  visit(b.bo, bull, [(2, "Acorn"), (4, "Acorn")])
  pitch(b.bo, bull, 4, "Curlew")
  end_pitch(b.bo, bull, 4, :declined)
  win(b.bo, bull, 6, "Drover")
  b
}

// ## Reading the figures back

pub fn board(b: Brewery, period: Period = :all_time) -> Scoreboard {
  b.ann.send(Server.scoreboard.figures(period))
}

// Each line, with those of its figures that aren't 0.
pub fn figures_on(table: [Tally]) -> List<Text> {
  table.map(line => {
    figures = [
      ("net", line.net), ("counted", line.counted), ("lost", line.lost), ("waiting", line.waiting),
      ("swaps", line.swaps), ("pushed out", line.pushed_out), ("pitches", line.pitches_won),
    ]
    shown = figures.filter(it => it.1 != 0).map(((name, count)) => "{name} {count}")
    "{line.name}: {shown.join(", ")}"
  })
}

pub fn by_rep(b: Brewery) -> List<Text> { figures_on(board(b).by_rep) }

pub fn return_checks(b: Brewery) -> List<Text> {
  b.ann.send(Server.checks.list()).map(it => {
    "tap {it.at.tap}, {it.beer} for {it.replaced}, {it.rep else "No pitch"}, {it.due}"
  })
}
