// The small brewery that most scenes start from.
import server/scenarios { TestClient }
import ./account { signed_in }
import ./beers { add_our_beer, add_rival_beer }
import ./people { rep }
import ./pubs { add_pub }
import ./taps { add_tap }

pub data Brewery { manager: TestClient, ann: TestClient, bo: TestClient, fleece: Text }

// We brew Curlew and Drover. Northgate brews Crown, and Oak brews Acorn. The Fleece's four taps
// have Crown, Drover, Acorn and nothing.
pub fn brewery() -> Brewery {
  (manager, ann, bo) = (signed_in("manager"), rep("Ann"), rep("Bo"))
  _ = (add_our_beer(manager, "Curlew"), add_our_beer(manager, "Drover"))
  _ = (add_rival_beer(ann, "Crown", "Northgate"), add_rival_beer(ann, "Acorn", "Oak"))
  fleece = add_pub(ann, "The Fleece")
  for i, beer in ["Crown", "Drover", "Acorn", ""] { _ = add_tap(ann, fleece, i + 1, beer) }
  Brewery { manager, ann, bo, fleece }
}
