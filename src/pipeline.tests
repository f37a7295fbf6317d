import test_tabs { css }
import server/scenarios
import ./helpers { brewery, brewery_with, busy_spring }
import ./main { play }
import ./pitches { pitch, win }
import ./visits { find }

with scenarios

test "open pitches are listed oldest first, and a rep can close only their own" with test_tabs {
  play(() => {
    var b = brewery()
    pitch(b.bo, b.fleece, 3, "Curlew", "Two for one")
    b.pass_days(5)
    pitch(b.ann, b.fleece, 2, "Curlew", "£80 a cask")
    tab = b.ann.open_tab("/pitches")
    expect tab.texts(css("#open li")) == [
      "The Fleece Otley, tap 3 Curlew in place of Acorn · Bo, open for 5 days",
      "The Fleece Otley, tap 2 Curlew in place of Drover · Ann, opened today Terms: £80 a cask Only a swap Record result",
    ]
    expect tab.is_visible("No pitch has a result yet.")

    tab.click("Mine")
    tab.click("Record result for The Fleece, tap 2")
    tab.click("They said no")
    tab.type("A word for the next rep", "Try in May")
    tab.click("Save result")
    expect tab.count(css("#open li")) == 0
    expect tab.texts(css("tbody td")) == [
      "The Fleece tap 2",
      "Curlew v. Drover Try in May Terms: £80 a cask",
      "Ann",
      "Mar 6",
      "They said no",
    ]
  })
}

test "each closed pitch says what came of it, and they can be narrowed down" with test_tabs {
  play(() => {
    tab = busy_spring().bo.open_tab("/pitches")
    expect tab.texts(css("tbody .badge")) == [
      "Waiting", "They said no", "Didn't last", "Counted, then lost", "Counted", "Empty tap",
      "Counted", "Swap", "Counted",
    ]
    tab.click("Mine")
    expect tab.texts(css("tbody .badge"))
      == ["Waiting", "They said no", "Didn't last", "Counted, then lost", "Counted"]

    tab.visit("/pitches?filter=upshot:counted&search=fleece&sort=beer")
    expect tab.texts(css("tbody td:nth-child(2)")) == ["Curlew v. Crown", "Drover v. Acorn"]
  })
}

test "a won pitch is shown against what finally came off" with test_tabs {
  play(() => {
    b = brewery_with(["Crown", "Drover", "Acorn", "Crown"])
    pitch(b.ann, b.fleece, 1, "Curlew")
    find(b.bo, b.fleece, ["Curlew", "Crown", "Drover"])
    win(b.ann, b.fleece, 4, "Curlew")
    find(b.bo, b.fleece, ["Curlew", "Crown", "Crown", "Curlew"])
    pitch(b.ann, b.fleece, 2, "Curlew")
    find(b.bo, b.fleece, ["Crown", "Curlew", ""])
    win(b.ann, b.fleece, 3, "Drover")

    expect b.ann.open_tab("/pitches").texts(css("tbody tr")) == [
      "The Fleece tap 3 Drover v. Empty Ann Mar 1 Waiting",
      "The Fleece tap 2 Curlew v. Crown Ann Mar 1 Moved",
      "The Fleece tap 4 Curlew v. Drover Ann Mar 1 Swap",
      "The Fleece tap 1 Curlew v. Acorn Ann Mar 1 Waiting",
    ]
  })
}
