import test_tabs { css }
import server/scenarios
import ./beers { add_our_beer, add_rival_beer }
import ./helpers { brewery }
import ./main { play }
import ./pitches { end_pitch, pitch, win }
import ./visits { visit }

test "the diary tells what happened on each tap, newest first" with scenarios, test_tabs {
  play(() => {
    var b = brewery()
    win(b.ann, b.fleece, 1, "Curlew")
    pitch(b.bo, b.fleece, 3, "Drover")
    end_pitch(b.bo, b.fleece, 3, :declined)
    b.pass_days(28)
    _ = (add_our_beer(b.manager, "Merlin"), add_rival_beer(b.bo, "Zenith", "Summit"))
    visit(b.bo, b.fleece, [(1, "Merlin"), (2, "Zenith"), (3, ""), (4, "Merlin")])
    visit(b.ann, b.fleece)

    tab = b.ann.open_tab("/pubs/{b.fleece}")
    expect tab.texts(css(".diary .headline"))[..7] == [
      "Ann visited, and noted no changes",
      "Bo visited",
      "Bo got a no to Drover for tap 3",
      "Bo pitched Drover for tap 3",
      "Ann got Curlew on tap 1",
      "Ann pitched Curlew for tap 1",
      "Ann added tap 4, with nothing on it",
    ]
    expect tab.texts(css(".diary time"))[1..3] == ["Mar 29", "Mar 1"]
    expect tab.texts(css(".diary .news")) == [
      "Tap 1: Curlew → Merlin Counted +1 Swap",
      "Tap 2: Drover → Zenith Lost −1",
      "Tap 3: Acorn → empty",
      "Tap 4: empty → Merlin Empty tap",
      "Tap 1: Crown → Curlew Won from a rival",
    ]
  })
}

test "a long diary is shown a part at a time" with scenarios, test_tabs {
  play(() => {
    b = brewery()
    for _ in 0..13 { visit(b.ann, b.fleece) }
    tab = b.ann.open_tab("/pubs/{b.fleece}")
    expect tab.count(css(".diary li")) == 15
    tab.click("Show earlier entries")
    expect tab.count(css(".diary li")) == 17 and not tab.is_visible("Show earlier entries")
  })
}
