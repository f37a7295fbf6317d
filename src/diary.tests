import test_tabs { css }
import server/scenarios
import ./beers { add_our_beer, add_rival_beer }
import ./helpers { brewery, brewery_with }
import ./main { play }
import ./pitches { end_pitch, pitch, win }
import ./visits { find, visit }

test "the diary tells what happened on each tap, newest first" with scenarios, test_tabs {
  play(() => {
    var b = brewery()
    win(b.ann, b.fleece, 1, "Curlew")
    pitch(b.bo, b.fleece, 3, "Drover")
    end_pitch(b.bo, b.fleece, 3, :declined)
    b.pass_days(28)
    _ = (add_our_beer(b.manager, "Merlin"), add_rival_beer(b.bo, "Zenith", "Summit"))
    visit(b.bo, b.fleece, [(1, "Merlin"), (2, "Zenith"), (3, ""), (4, "Merlin")])
    visit(b.ann, b.fleece)

    tab = b.ann.open_tab("/pubs/{b.fleece}")
    expect tab.texts(css(".diary .headline"))[..7] == [
      "Ann visited, and noted no changes",
      "Bo visited",
      "Bo got a no to Drover for tap 3",
      "Bo pitched Drover for tap 3",
      "Ann got Curlew on tap 1",
      "Ann pitched Curlew for tap 1",
      "Ann added tap 4, with nothing on it",
    ]
    expect tab.texts(css(".diary time"))[1..3] == ["Mar 29", "Mar 1"]
    expect tab.texts(css(".diary .news")) == [
      "Tap 1: Curlew → Merlin Counted +1 Swap",
      "Tap 2: Drover → Zenith Lost −1",
      "Tap 3: Acorn → empty",
      "Tap 4: empty → Merlin Empty tap",
      "Tap 1: Crown → Curlew Won from a rival",
    ]
  })
}

test "the diary shows each move" with scenarios, test_tabs {
  play(() => {
    var b = brewery_with(["Crown", "Acorn"])
    win(b.ann, b.fleece, 1, "Curlew")
    b.pass_days(9)
    find(b.bo, b.fleece, ["Acorn", "Curlew"])
    expect b.ann.open_tab("/pubs/{b.fleece}").texts(css(".diary li:first-child p")) == [
      "Bo visited",
      "Tap 1: Curlew → Acorn",
      "Acorn moved from tap 2.",
      "Tap 2: Acorn → Curlew",
      "Curlew moved from tap 1.",
    ]
  })
}

test "the diary says what finally came off, even if that's nothing" with scenarios, test_tabs {
  play(() => {
    var b = brewery()
    win(b.ann, b.fleece, 1, "Curlew")
    b.pass_days(28)
    find(b.bo, b.fleece, ["Drover", "Crown", "", "Curlew"])
    find(b.bo, b.fleece, ["Curlew", "Drover", "", "Curlew"])
    tab = b.ann.open_tab("/pubs/{b.fleece}")
    expect tab.texts(css(".diary li:nth-child(2) p"))[1..] == [
      "Tap 1: Curlew → Drover",
      "Drover moved from tap 2.",
      "Tap 2: Drover → Crown",
      "Nothing came off, since tap 4 was empty.",
      "Tap 3: Acorn → empty",
      "Tap 4: empty → Curlew Counted +1",
      "Curlew moved from tap 1.",
    ]
    expect tab.texts(css(".diary li:first-child p"))[1..] == [
      "Tap 1: Drover → Curlew Won from a rival",
      "What finally came off was Crown, from tap 2.",
      "Tap 2: Crown → Drover",
      "Drover moved from tap 1.",
    ]
  })
}

test "the diary says why a win became a swap, under both the win and the visit"
    with scenarios, test_tabs {
  (held, badge, upshot) = each(
    ("Drover", "Swap", "was a swap that pushed out Drover"),
    ("Curlew", "Moved", "only moved our Curlew"),
    ("", "Empty tap", "only filled an empty tap"),
  )
  play(() => {
    var b = brewery_with(["Crown", "Drover"])
    find(b.bo, b.fleece, ["Crown", held])
    win(b.ann, b.fleece, 1, "Curlew")
    b.pass_days(28)
    find(b.bo, b.fleece, ["Curlew", "Crown"])
    why = "Curlew replaced Crown on tap 1 on Mar 1, but Crown was found on tap 2 on Mar 29. "
      + "So that win {upshot}, and nothing was lost."
    expect b.ann.open_tab("/pubs/{b.fleece}").texts(css(".diary p"))[..6] == [
      "Bo visited",
      "Tap 2: {if held == "" { "empty" } else { held }} → Crown",
      why,
      "Ann got Curlew on tap 1",
      "Tap 1: Crown → Curlew {badge}",
      why,
    ]
  })
}

test "a long diary is shown a part at a time" with scenarios, test_tabs {
  play(() => {
    b = brewery()
    for _ in 0..13 { visit(b.ann, b.fleece) }
    tab = b.ann.open_tab("/pubs/{b.fleece}")
    expect tab.count(css(".diary li")) == 15
    tab.click("Show earlier entries")
    expect tab.count(css(".diary li")) == 17 and not tab.is_visible("Show earlier entries")
  })
}
