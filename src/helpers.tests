// The small brewery that most scenes start from.
import time { Date }
import server/scenarios { TestClient, wait }
import ./account { signed_in }
import ./beers { add_our_beer, add_rival_beer }
import ./people { rep }
import ./pubs { add_pub }
import ./taps { add_tap }

pub data Brewery { manager: TestClient, ann: TestClient, bo: TestClient, fleece: Text }

// We brew Curlew and Drover. Northgate brews Crown, and Oak brews Acorn. The Fleece's four taps
// have Crown, Drover, Acorn and nothing.
pub fn brewery() -> Brewery {
  (manager, ann, bo) = (signed_in("manager"), rep("Ann"), rep("Bo"))
  _ = (add_our_beer(manager, "Curlew"), add_our_beer(manager, "Drover"))
  _ = (add_rival_beer(ann, "Crown", "Northgate"), add_rival_beer(ann, "Acorn", "Oak"))
  fleece = add_pub(ann, "The Fleece")
  for i, beer in ["Crown", "Drover", "Acorn", ""] { _ = add_tap(ann, fleece, i + 1, beer) }
  Brewery { manager, ann, bo, fleece }
}

// Everyone signs in again afterward, since a session may have ended.
pub fn Brewery.pass_days(edit self, days: Int) {
  wait(24h * days)
  (@manager, @ann, @bo) = (signed_in("manager"), signed_in("Ann"), signed_in("Bo"))
}

// A scene starts on `march(1)`. A day past the 31st runs on into the following months.
pub fn march(day: Int) -> Date {
  Date.of(2027, 3, 1)?.plus_days(day - 1) else panic("it's in range")
}
