import test_tabs { css }
import server/scenarios
import ./helpers { brewery }
import ./main { play }
import ./pitches { win }
import ./pubs { add_pub }
import ./taps { add_tap }
import ./visits { visit }

with scenarios

test "the list has each waiting win, by when it's due, until a visit settles it" with test_tabs {
  play(() => {
    var b = brewery()
    bull = add_pub(b.bo, "Black Bull", "Ilkley")
    for number in 1..=3 { _ = add_tap(b.bo, bull, number, "Acorn") }
    win(b.ann, b.fleece, 1, "Curlew")
    win(b.ann, b.fleece, 2, "Curlew")  // This is a swap, so it needs no check.
    b.pass_days(3)
    win(b.bo, bull, 1, "Curlew")
    win(b.ann, bull, 1, "Drover")  // So is this, and Bo's win goes on waiting.
    b.pass_days(1)
    visit(b.bo, bull, [(2, "Curlew")])
    b.pass_days(6)
    win(b.ann, b.fleece, 3, "Drover")
    b.pass_days(21)

    tab = b.ann.open_tab("/checks")
    expect tab.texts(css("#due li")) == [
      "The Fleece Otley, tap 1 Curlew in place of Crown · Ann, Mar 1 Due 3 days ago Log a visit",
      "Black Bull Ilkley, tap 1 Drover in place of Acorn · Bo, Mar 4 Due today Log a visit",
    ]
    expect tab.texts(css("#coming li")) == [
      "Black Bull Ilkley, tap 2 Curlew in place of Acorn · No pitch, Mar 5 Tomorrow",
      "The Fleece Otley, tap 3 Drover in place of Acorn · Ann, Mar 11 In 7 days, Apr 8",
    ]
    expect tab.texts(css("nav .badge")) == ["2"]
    tab.click("Mine")
    expect tab.texts(css(".errands div a")) == ["The Fleece", "The Fleece"]

    visit(b.bo, b.fleece, [(3, "Crown")])
    tab.reload()
    expect tab.is_visible("No win is due for a check.")
      and tab.is_visible("No other win is waiting.")
    expect tab.texts(css("nav .badge")) == ["1"]
  })
}
