// Filling in the visit form, and keeping its answers until they're saved.
import test_tabs { BrowserTab, css }
import server/scenarios { becomes_true }
import ./beers { beer_id, set_brewer }
import ./corrections { newest_entry, take_back }
import ./helpers { Brewery, brewery, march }
import ./main { play }
import ./pitches { win }
import ./policy { set_wait }
import ./scoreboard
import ./taps { tap_at }
import ./visits { visit }

with scenarios

// Says that this beer is now on the tap.
pub fn answer(tab: BrowserTab, number: Int, beer: Str) {
  tab.click("Tap {number}: New beer")
  tab.type("What's on tap {number} now?", beer)
  tab.press("escape")
}

test "a rep has to answer for a waiting win, and is told what the visit did" with test_tabs {
  play(() => {
    var b = brewery()
    win(b.ann, b.fleece, 1, "Curlew")
    b.pass_days(30)
    tab = b.bo.open_tab("/pubs/{b.fleece}")
    expect tab.texts(css(".tap .badge")) == ["Check due"]
    tab.click("Log a visit")
    tab.click("Tap 2: New beer")
    tab.type("What's on tap 2 now?", "Zenith")
    tab.type("New to the book. Which rival brews it?", "Summit")
    tab.click("Tap 3: Empty")
    tab.click("Save visit")
    expect tab.count(css(".field-error")) == 1

    tab.click("Tap 1: No change")
    tab.click("Save visit")
    expect tab.is_visible("The visit is in the book. 1 win now counts. 1 tap lost to a rival.")
    expect tab.texts(css(".clip strong")) == ["Curlew", "Zenith", "Empty", "Empty"]
    expect tab.texts(css(".tap .badge")) == ["Counted Mar 31"]
  })
}

test "a tap that wasn't checked isn't confirmed" with test_tabs {
  play(() => {
    var b = brewery()
    win(b.ann, b.fleece, 1, "Curlew")
    b.pass_days(28)
    tab = b.bo.open_tab("/pubs/{b.fleece}/visit")
    tab.click("Tap 1: Not checked")
    tab.click("Save visit")
    expect tab.is_visible("The visit is in the book.")
      and tab.texts(css(".tap .badge")) == ["Check due"]
  })
}

test "a stray press on a link doesn't lose a half-written visit" with test_tabs {
  play(() => {
    b = brewery()
    tab = b.ann.open_tab("/pubs/{b.fleece}/visit")
    tab.click("Tap 2: New beer")
    tab.type("What's on tap 2 now?", "Crown")
    tab.press("escape")
    tab.click("Pitches")  // The browser asks first, and a test's tab says no.
    expect tab.is_checked("Tap 2: New beer") and tab.value("What's on tap 2 now?") == "Crown"
    tab.click("Save visit")
    expect tab.texts(css(".clip strong")) == ["Crown", "Crown", "Acorn", "Empty"]
  })
}

test "a rep is stopped once if a tap is won while their form is open" with test_tabs {
  play(() => {
    b = brewery()
    tab = b.bo.open_tab("/pubs/{b.fleece}/visit")
    tab.click("Tap 1: New beer")
    tab.type("What's on tap 1 now?", "Acorn")
    tab.press("escape")
    win(b.ann, b.fleece, 1, "Curlew")
    scenarios.wait(15s)
    tab.click("Save visit")
    expect tab.has_text(css("body"), "changed") and tab.address().ends_with("/visit")
    expect tap_at(b.ann, b.fleece, 1).beer?.name == "Curlew"
  })
}

test "a rep is asked about a win that began to wait after their form was drawn" with test_tabs {
  play(() => {
    var b = brewery()
    win(b.ann, b.fleece, 1, "Curlew")
    b.pass_days(28)
    visit(b.ann, b.fleece)
    tab = b.bo.open_tab("/pubs/{b.fleece}/visit")
    take_back(b.ann, newest_entry(b.ann, b.fleece))
    tab.click("Save visit")
    expect tap_at(b.ann, b.fleece, 1).progress == :waiting(march(29))
    expect tab.is_visible(
      "A win here is now waiting for a check. Answer for that tap, and save again."
    )

    expect becomes_true(15s, () => not tab.is_checked("Tap 1: No change"))
    tab.click("Tap 1: No change")
    tab.click("Save visit")
    expect tab.is_visible("The visit is in the book. 1 win now counts.")
  })
}

// What the rest of the team may do while a rep's visit is on its way to the server.
type Meanwhile = take_back_newest | sell_drover | lose_tap | win_tap | check_pub | shorten_wait

fn Meanwhile.happen(self, b: Brewery) {
  match self {
    :take_back_newest => take_back(b.manager, newest_entry(b.manager, b.fleece))
    :sell_drover => set_brewer(b.manager, beer_id(b.ann, "Drover"), :rival("Oak"))
    :lose_tap => _ = visit(b.ann, b.fleece, [(1, "Crown")])
    :win_tap => win(b.ann, b.fleece, 1, "Curlew")
    :check_pub => _ = visit(b.ann, b.fleece)
    :shorten_wait => set_wait(b.manager, 1)
  }
}

test "a form that's saved untouched counts no win, whatever has happened since it was drawn"
    with test_tabs {
  set_time_limit(5m)
  interruptions = [each(Meanwhile.all), each(Meanwhile.all)]
  play(() => {
    // One win has counted, and a swap has never been checked.
    var b = brewery()
    set_wait(b.manager, 2)
    win(b.ann, b.fleece, 1, "Curlew")
    win(b.ann, b.fleece, 2, "Curlew")
    b.pass_days(2)
    expect visit(b.ann, b.fleece, [(1, "Curlew")], others: :unchecked) == (1, 0)

    tab = b.bo.open_tab("/pubs/{b.fleece}/visit")
    tab.set_network(:late_request(5s))
    tab.click("Save visit")
    for it in interruptions {
      it.happen(b) catch e { expect e.kind is :invalid }
    }

    counted = b.ann.send(Server.scoreboard.figures(:all_time)).total.counted
    scenarios.wait(10s)
    expect b.ann.send(Server.scoreboard.figures(:all_time)).total.counted == counted
  })
}

test "a reload keeps a half-written visit, after a beer has been picked from the list"
    with test_tabs {
  play(() => {
    b = brewery()
    tab = b.ann.open_tab("/pubs/{b.fleece}/visit")
    tab.set_allowed(:dialogs, true)
    tab.click("Tap 3: Empty")
    tab.click("Tap 2: New beer")
    tab.type("What's on tap 2 now?", "Cro")
    tab.click(css("[role=option]"))
    tab.reload()
    tab.click("Save visit")
    expect tab.texts(css(".clip strong")) == ["Crown", "Crown", "Empty", "Empty"]
  })
}

type BeerEntry = typed | picked | new_to_the_book
type Mishap = reloads | closes | follows_a_link

test "every answer outlasts each way of losing the page" with test_tabs {
  set_time_limit(5m)
  (entry, mishap) = (each(BeerEntry.all), each(Mishap.all))
  play(() => {
    b = brewery()
    win(b.ann, b.fleece, 1, "Curlew")
    address: Text = "/pubs/{b.fleece}/visit"
    var tab = b.bo.open_tab(address)
    tab.set_allowed(:dialogs, true)
    tab.type("Notes for the team", "Busy tonight")
    tab.click("Tap 1: No change")
    tab.click("Tap 3: Empty")
    tab.click("Tap 2: New beer")
    tab.type("What's on tap 2 now?", if entry is :new_to_the_book { "Zenith" } else { "Crown" })
    match entry {
      :typed => tab.press("escape")
      :picked => tab.click(css("[role=option]"))
      :new_to_the_book => tab.type("New to the book. Which rival brews it?", "Summit")
    }

    scenarios.wait(2s)
    match mishap {
      :reloads => tab.reload()
      :closes => {
        tab.close()
        tab = b.bo.open_tab(address)
      }
      :follows_a_link => {
        tab.click("Pitches")
        tab.back()
      }
    }

    tab.click("Save visit")
    found = if entry is :new_to_the_book { "Zenith" } else { "Crown" }
    expect tab.texts(css(".clip strong")) == ["Curlew", found, "Empty", "Empty"]
    expect newest_entry(b.bo, b.fleece).note == "Busy tonight"
  })
}

// This is what an earlier release kept on a device, with each id replaced by a name in brackets.
const half_written_visit: [u8] = embed "half_written_visit.json"

test "a visit that was half written before an upgrade opens, and can be saved" with test_tabs {
  play(() => {
    b = brewery()
    var draft = half_written_visit.utf8_lossy().replace("<pub>", b.fleece)
    for tap in b.bo.send(Server.taps.at_pub(b.fleece)) {
      draft = draft
        .replace("<tap {tap.number}>", tap.id)
        .replace("<beer {tap.number}>", tap.state.beer_id else "")
    }

    tab = b.bo.open_tab("/pubs/{b.fleece}")
    tab.store(:unsent, "stet-draft/7997f239-cef3-433e-b5af-cdf0f2882ee1", draft)
    tab.visit("/pubs/{b.fleece}/visit")
    tab.click("Save visit")
    expect tab.texts(css(".clip strong")) == ["Empty", "Zenith", "Acorn", "Empty"]
    expect newest_entry(b.bo, b.fleece).note == "Busy tonight"
  })
}

test "a visit is saved once, whatever the network does" with test_tabs {
  play(() => {
    b = brewery()
    tab = b.bo.open_tab("/pubs/{b.fleece}/visit")
    tab.click("Tap 1: Empty")
    tab.set_network(each(:lost_request(1), :lost_reply(1), :repeat(5s)))
    tab.click("Save visit")
    scenarios.wait(45s)
    expect tab.texts(css(".diary .headline")).count(it => it == "Bo visited") == 1
  })
}

test "a kept answer is asked again if its tap's beer has changed meanwhile" with test_tabs {
  play(() => {
    b = brewery()
    tab = b.bo.open_tab("/pubs/{b.fleece}/visit")
    tab.click("Tap 2: Empty")
    tab.click("Tap 3: Empty")
    scenarios.wait(2s)
    tab.close()
    win(b.ann, b.fleece, 2, "Curlew")

    again = b.bo.open_tab("/pubs/{b.fleece}/visit")
    expect again.count(css("small", text: "This tap has changed since you answered for it.")) == 1
    again.click("Save visit")
    expect again.count(css(".field-error")) == 1
    again.click("Tap 2: No change")
    again.click("Save visit")
    expect again.texts(css(".clip strong")) == ["Crown", "Curlew", "Empty", "Empty"]
  })
}

test "the next visit starts afresh, whether the last was saved or canceled" with test_tabs {
  play(() => {
    b = brewery()
    tab = b.bo.open_tab("/pubs/{b.fleece}/visit")
    tab.click("Tap 1: Not checked")
    tab.type("Notes for the team", "Busy tonight")
    if each(true, false) {
      tab.click("Save visit")
    } else {
      tab.click("Cancel")
      tab.click("Discard")
    }

    tab.click("Log a visit")
    expect tab.is_checked("Tap 1: No change") and tab.value("Notes for the team") == ""
  })
}

test "a visit isn't offered again if its reply is lost and the page is reloaded" with test_tabs {
  play(() => {
    b = brewery()
    tab = b.bo.open_tab("/pubs/{b.fleece}/visit")
    tab.set_allowed(:dialogs, true)
    tab.type("Notes for the team", "Busy tonight")
    tab.set_network(:lost_reply(5))
    tab.click("Save visit")
    tab.set_network(:ok)
    tab.reload()
    scenarios.wait(10s)
    expect newest_entry(b.bo, b.fleece).note == "Busy tonight"
    expect tab.value("Notes for the team") == ""
  })
}
