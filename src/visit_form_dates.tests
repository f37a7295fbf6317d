// The date on the visit form, and the question that's asked before it costs a pitch its win.
import test_tabs { BrowserTab, css, open_blank_tab }
import server/scenarios { becomes_true, move_clock }
import ./account { sign_in_by_form }
import ./corrections { newest_entry }
import ./helpers { Brewery, brewery, brewery_with, march, return_checks }
import ./main { play }
import ./pitches { end_pitch, pitch, win }
import ./taps { tap_at }
import ./visit_form { answer }
import ./visits { visit }
import ./beers

with scenarios

test "a tap that was looked at on the last night of the wait isn't counted by saving after midnight"
    with test_tabs {
  play(() => {
    var b = brewery()
    win(b.ann, b.fleece, 1, "Curlew")
    b.pass_days(27)
    scenarios.wait(13h)  // It's now eleven at night on the 28th.
    tab = b.bo.open_tab("/pubs/{b.fleece}/visit")
    tab.click("Tap 1: No change")
    expect tab.value("Date of the visit") == "2027-03-28"
    scenarios.wait(90m)
    tab.click("Save visit")
    expect newest_entry(b.bo, b.fleece).day == march(28)
    expect tap_at(b.bo, b.fleece, 1).progress == :waiting(march(29))
  })
}

type Entering = an_answer | a_note | a_date
type Pause = idle | answering_more | offline | reloading

test "a visit has the date that its form showed when the rep began to fill it in" with test_tabs {
  set_time_limit(5m)
  (entering, pause) = (each(Entering.all), each(Pause.all))
  play(() => {
    b = brewery()
    tab = b.bo.open_tab("/pubs/{b.fleece}/visit")
    tab.set_allowed(:dialogs, true)

    // A form that nobody has touched does keep up with the date.
    move_clock(38h)  // It's now eleven at night on the 2nd.
    expect becomes_true(10m, () => tab.value("Date of the visit") == "2027-03-02")
    match entering {
      :an_answer => tab.click("Tap 1: Empty")
      :a_note => tab.type("Notes for the team", "Busy tonight")
      :a_date => tab.type("Date of the visit", "2027-03-01")
    }

    if pause is :offline { tab.set_network(:offline) }
    move_clock(2h)
    scenarios.wait(2m)
    match pause {
      :idle => {}
      :answering_more => tab.click("Tap 3: Empty")
      :offline => tab.set_network(:ok)
      :reloading => {
        tab.reload()
        tab.click("Continue here")  // The page asks before it brings back another day's answers.
      }
    }

    scenarios.wait(1m)
    tab.click("Save visit")
    entry = newest_entry(b.bo, b.fleece)
    expect entry.who == "Bo" and entry.day == march(if entering is :a_date { 1 } else { 2 })
    expect (tap_at(b.bo, b.fleece, 1).beer is none) == (entering is :an_answer)
  })
}

test "a date that's refused is pointed out at its field, and the answers stay" with test_tabs {
  play(() => {
    b = brewery()
    tab = b.bo.open_tab("/pubs/{b.fleece}/visit")
    tab.click("Tap 1: Empty")
    tab.type("Date of the visit", "2027-03-02")
    tab.click("Save visit")
    expect tab.texts(css(".visit-notes .field-error")) == ["A visit can't be dated in the future."]
    expect tab.is_checked("Tap 1: Empty")
  })
}

// ## A date that would cost a pitch its win

fn date_notice(tab: BrowserTab) -> List<Text> { tab.texts(css(".visit footer .old-date")) }

fn question(tab: BrowserTab) -> Text { tab.texts(css("dialog")).join("") }

fn visits_logged(b: Brewery) -> Int {
  b.manager.open_tab("/pubs/{b.fleece}").count(css(".headline", showing: "visited"))
}

test "a form that was left open says its date, and asks before that costs a pitch its win"
    with test_tabs {
  play(() => {
    b = brewery_with(["Crown", "Acorn"])
    tab = b.ann.open_tab("/pubs/{b.fleece}/visit")
    tab.click("Tap 2: Not checked")
    expect date_notice(tab).is_empty()
    move_clock(48h)
    pitch(b.ann, b.fleece, 1, "Curlew")
    move_clock(48h)
    scenarios.wait(1m)
    answer(tab, 1, "Curlew")
    expect date_notice(tab) == ["This visit is dated Mar 1, not today."]

    tab.click("Save visit")
    expect question(tab)
      .contains("Ann's pitch of Curlew for tap 1 was opened on Mar 3. This visit is dated Mar 1,")
    tab.click("Go back")
    expect visits_logged(b) == 0 and tab.count(css(".form-error")) == 0
    expect tab.value("What's on tap 1 now?") == "Curlew" and tab.is_checked("Tap 2: Not checked")

    tab.type("Date of the visit", "2027-03-05")
    expect date_notice(tab).is_empty()
    tab.click("Save visit")
    expect tab.is_visible("The visit is in the book.")
    expect return_checks(b) == ["tap 1, Curlew for Crown, Ann, 2027-04-02"]
  })
}

// Bo enters this beer for tap 1 on March 2nd, and has no signal while Ann pitches Curlew for it on
// the 3rd. It's now the 5th, and his form hasn't heard of that.
fn form_with_no_signal(b: Brewery, beer: Str) -> BrowserTab {
  move_clock(24h)
  tab = b.bo.open_tab("/pubs/{b.fleece}/visit")
  answer(tab, 1, beer)
  tab.set_network(:offline)
  move_clock(24h)
  pitch(b.ann, b.fleece, 1, "Curlew")
  move_clock(48h)
  tab
}

// The press comes first, so the visit is sent before the form has caught up.
fn save_as_signal_returns(tab: BrowserTab) {
  tab.click("Save visit")
  tab.set_network(:ok)
  scenarios.wait(15s)
}

test "a rep is asked about a pitch that was opened while they had no signal, and may save as dated"
    with test_tabs {
  play(() => {
    b = brewery_with(["Crown", "Acorn"])
    tab = form_with_no_signal(b, "Curlew")
    save_as_signal_returns(tab)
    expect question(tab)
      .contains("Ann's pitch of Curlew for tap 1 was opened on Mar 3. This visit is dated Mar 2,")
    expect visits_logged(b) == 0
    tab.click("Save as dated")
    expect tab.is_visible("The visit is in the book.") and visits_logged(b) == 1
    expect return_checks(b) == ["tap 1, Curlew for Crown, No pitch, 2027-04-02"]
    expect tap_at(b.ann, b.fleece, 1).pitch?.rep == "Ann"
  })
}

test "a rep isn't asked about a pitch if they found another beer, or date the visit on its day"
    with test_tabs {
  (beer, day, rep) = each(("Drover", "2027-03-02", "No pitch"), ("Curlew", "2027-03-03", "Ann"))
  play(() => {
    b = brewery_with(["Crown", "Acorn"])
    tab = form_with_no_signal(b, beer)
    tab.type("Date of the visit", day)
    save_as_signal_returns(tab)
    expect return_checks(b) == ["tap 1, {beer} for Crown, {rep}, 2027-04-02"]
  })
}

test "the question names every pitch, and is asked again if another opens while it's showing"
    with test_tabs {
  play(() => {
    var b = brewery()
    b.pass_days(2)
    pitch(b.ann, b.fleece, 1, "Curlew")
    pitch(b.bo, b.fleece, 3, "Drover")
    tab = b.bo.open_tab("/pubs/{b.fleece}/visit")
    for (number, beer) in [(1, "Curlew"), (3, "Drover"), (4, "Curlew")] {
      answer(tab, number, beer)
    }

    tab.type("Date of the visit", "2027-03-02")
    tab.click("Save visit")
    expect question(tab).contains(
      "Ann's pitch of Curlew for tap 1 was opened on Mar 3. "
        + "Bo's pitch of Drover for tap 3 was opened on Mar 3. This visit is dated Mar 2,"
    )

    pitch(b.manager, b.fleece, 4, "Curlew")
    tab.click("Save as dated")
    expect question(tab).contains("Sales manager's pitch of Curlew for tap 4")
    expect visits_logged(b) == 0
    tab.click("Save as dated")
    expect visits_logged(b) == 1
  })
}

test "saving as dated doesn't undo a win that was recorded while the question was showing"
    with test_tabs {
  play(() => {
    b = brewery_with(["Crown", "Acorn"])
    tab = form_with_no_signal(b, "Curlew")
    save_as_signal_returns(tab)
    end_pitch(b.ann, b.fleece, 1, :won)
    tab.click("Save as dated")
    expect tab.has_text(css(".form-error"), "changed") and visits_logged(b) == 0
  })
}

test "a visit that the rep has gone back to outlasts a reload, and they're asked again"
    with test_tabs {
  play(() => {
    b = brewery_with(["Crown", "Acorn"])
    tab = form_with_no_signal(b, "Curlew")
    tab.set_allowed(:dialogs, true)
    save_as_signal_returns(tab)
    tab.click("Go back")
    tab.reload()
    tab.click("Continue here")
    tab.click("Save visit")
    expect question(tab).contains("This visit is dated Mar 2,") and visits_logged(b) == 0
  })
}

test "a visit that's saved as dated is saved once, whatever the network does" with test_tabs {
  play(() => {
    b = brewery_with(["Crown", "Acorn"])
    tab = form_with_no_signal(b, "Curlew")
    save_as_signal_returns(tab)
    tab.set_network(each(:lost_request(1), :lost_reply(1), :repeat(5s)))
    tab.click("Save as dated")
    scenarios.wait(45s)
    expect visits_logged(b) == 1 and tab.address() == "/pubs/{b.fleece}"
  })
}

test "a rep isn't asked about a pitch until nothing else stops their visit" with test_tabs {
  play(() => {
    var b = brewery_with(["Crown", "Acorn"])
    b.pass_days(2)
    visit(b.ann, b.fleece, [(2, "Acorn")], others: :unchecked)
    pitch(b.ann, b.fleece, 1, "Curlew")
    tab = b.bo.open_tab("/pubs/{b.fleece}/visit")
    answer(tab, 1, "Curlew")
    tab.type("Date of the visit", "2027-03-02")
    tab.click("Save visit")
    expect question(tab) == ""
    expect tab.texts(css(".field-error"))
      == ["Tap 2 has a later record than that. Change the date, or mark that tap as not checked."]

    tab.click("Tap 2: Not checked")
    tab.click("Save visit")
    expect question(tab).contains("Ann's pitch of Curlew for tap 1 was opened on Mar 3.")
  })
}

test "going back from the question saves no visit, and no beer that was new to the book"
    with test_tabs {
  play(() => {
    var b = brewery_with(["Crown", "Acorn"])
    b.pass_days(2)
    pitch(b.ann, b.fleece, 1, "Curlew")
    tab = b.bo.open_tab("/pubs/{b.fleece}/visit")
    answer(tab, 1, "Curlew")
    tab.click("Tap 2: New beer")
    tab.type("What's on tap 2 now?", "Zenith")
    tab.type("New to the book. Which rival brews it?", "Summit")
    tab.type("Date of the visit", "2027-03-02")
    tab.click("Save visit")
    tab.click("Go back")
    expect visits_logged(b) == 0
    expect b.bo.send(Server.beers.list()).map(it => it.name)
      == ["Acorn", "Crown", "Curlew", "Drover"]
  })
}

test "the form says that its date has passed, even with no signal" with test_tabs {
  play(() => {
    b = brewery()
    scenarios.wait(14h + 55m)  // It's now five to midnight.
    tab = open_blank_tab()
    tab.set_time_zone("Asia/Tokyo")
    tab.visit("/pubs/{b.fleece}/visit")
    sign_in_by_form(tab, "bo", "a-password")
    tab.set_network(:offline)
    scenarios.wait(1m)
    expect date_notice(tab).is_empty()
    scenarios.wait(5m)
    expect date_notice(tab) == ["This visit is dated Mar 1, not today."]
  })
}
