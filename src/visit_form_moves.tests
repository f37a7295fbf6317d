// The moves that the visit form shows as it's filled in.
import test_tabs { BrowserTab, css }
import server/scenarios { becomes_true }
import ./corrections { newest_entry }
import ./helpers { brewery, brewery_with }
import ./main { play }
import ./pitches { pitch, win }
import ./taps { TapLabel, relabel_tap }
import ./visit_form { answer }

with scenarios

fn moves_shown(tab: BrowserTab) -> List<Text> { tab.texts(css(".moves li")) }

test "the form says which beers have moved as it's filled in, even with no signal" with test_tabs {
  play(() => {
    b = brewery_with(["Crown", "Drover", "Acorn"])
    pitch(b.ann, b.fleece, 1, "Curlew")
    tab = b.bo.open_tab("/pubs/{b.fleece}/visit")
    tab.set_network(:offline)
    answer(tab, 2, "crown")
    expect moves_shown(tab).is_empty()
    answer(tab, 1, "Curlew")
    answer(tab, 3, "Drover")
    expect moves_shown(tab)
      == ["Crown has moved from tap 1 to tap 2.", "Drover has moved from tap 2 to tap 3."]

    tab.click("Tap 1: Not checked")
    expect moves_shown(tab) == ["Drover has moved from tap 2 to tap 3."]
    tab.click("Tap 1: Empty")
    expect moves_shown(tab).size == 2

    answer(tab, 1, "Curlew")
    tab.set_network(:ok)
    tab.click("Save visit")
    expect becomes_true(
      1m,
      () => tab.texts(css(".why")) == [
        "What finally came off was Acorn, from tap 3.",
        "Crown moved from tap 1.",
        "Drover moved from tap 2.",
      ],
    )
  })
}

test "the form pairs taps as the book will, by when they were added and whose pitch is won"
    with test_tabs {
  (day, to) = each(("2027-03-02", 3), ("2027-03-01", 9))
  play(() => {
    var b = brewery_with(["Curlew", "Crown", "Acorn"])
    relabel_tap(b.ann, b.fleece, 2, TapLabel { number: 9 })
    b.pass_days(1)
    pitch(b.ann, b.fleece, 9, "Curlew")
    tab = b.bo.open_tab("/pubs/{b.fleece}/visit")
    tab.click("Tap 1: Empty")
    for number in [3, 9] { answer(tab, number, "Curlew") }
    tab.type("Date of the visit", day)
    expect moves_shown(tab) == ["Curlew has moved from tap 1 to tap {to}."]

    tab.click("Save visit")
    if day == "2027-03-01" { tab.click("Save as dated") }
    news = newest_entry(b.bo, b.fleece).news
    expect news.filter(it => it.move == :moved_from(1)).map(it => it.tap) == [to]
  })
}

test "an answer that has to be given again shows no move" with test_tabs {
  play(() => {
    b = brewery()
    tab = b.bo.open_tab("/pubs/{b.fleece}/visit")
    tab.click("Tap 1: Empty")
    answer(tab, 2, "Crown")
    expect moves_shown(tab).size == 1
    win(b.ann, b.fleece, 2, "Curlew")
    expect becomes_true(15s, () => moves_shown(tab).is_empty())
  })
}
