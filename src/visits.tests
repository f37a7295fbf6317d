import calls { ExportCall }
import tasks
import test_tabs { BrowserTab, css, open_blank_tab }
import server/scenarios { TestClient, becomes_true, kill, move_clock, start }
import ./account { sign_in_by_form }
import ./beers { beer_id, set_brewer }
import ./corrections { newest_entry, take_back }
import ./helpers { Brewery, brewery, brewery_with, march, return_checks }
import ./main { play }
import ./pitches { end_pitch, pitch, pitching, win }
import ./policy { set_wait }
import ./pubs { add_pub }
import ./taps { ShownTap, TapLabel, add_tap, relabel_tap, tap_at }
import ./diary
import ./scoreboard

with scenarios

// Every scene's call to log a visit is built here. `shown` is the taps as the rep's form has them.
pub fn logging(
  pub_id: Str,
  shown: [ShownTap],
  day: Date,
  findings: List<Finding>,
  given_up: List<Text> = [],
) -> ExportCall<VisitResult> {
  Server.visits.log(pub_id, Seen.of(shown.map(tap => tap.state)), day, findings, "", given_up)
}

// Each change is a tap's number and the beer that's on it, or "" if it's empty. `others` is the
// answer for the other taps, and `brewery` is for a beer that's new to the book.
pub fn visiting(
  client: TestClient,
  pub_id: Str,
  changes: [(Int, ShortText)] = [],
  on: Date? = none,
  others: Found = :same,
  brewery: ShortText = "",
  given_up: List<Text> = [],
) -> ExportCall<VisitResult> {
  shown = client.send(Server.taps.at_pub(pub_id))
  findings = shown.map(tap => match changes.first_where(change => change.0 == tap.number) {
    none => Finding { tap_id: tap.id, found: others }
    some((_, beer)) => Finding {
      tap_id: tap.id,
      found: if beer == "" { :empty } else { :changed },
      beer,
      brewery,
    }
  })

  logging(pub_id, shown, on else client.send(Server.policy.today()), findings, given_up)
}

// Returns how many wins it counted, and how many losses it found.
pub fn visit(
  client: TestClient,
  pub_id: Str,
  changes: [(Int, ShortText)] = [],
  on: Date? = none,
  others: Found = :same,
  brewery: ShortText = "",
) -> ignorable (Int, Int) {
  outcome = client.send(visiting(client, pub_id, changes, on, others, brewery))
  (outcome.counted, outcome.lost)
}

// A visit that finds these beers, from tap 1 up.
pub fn find(client: TestClient, pub_id: Str, bar: [ShortText]) -> ignorable (Int, Int) {
  visit(client, pub_id, List.filled_by(bar.size, at => (Int(at + 1), copy bar[at])))
}

test "a win counts at the first visit past the wait, by anyone, and a swap never does" {
  play(() => {
    var b = brewery()
    for number in [1, 2, 4] { win(b.ann, b.fleece, number, "Curlew") }
    b.pass_days(27)
    expect visit(b.ann, b.fleece) == (0, 0)
    b.pass_days(1)
    expect tap_at(b.ann, b.fleece, 1).progress == :waiting(march(29))
    expect visit(b.bo, b.fleece) == (1, 0)
    expect visit(b.ann, b.fleece) == (0, 0)
    expect tap_at(b.ann, b.fleece, 1).progress == :counted(march(29))
  })
}

test "a visit that finds a rival is a loss only if the tap had been ours" {
  play(() => {
    b = brewery()
    win(b.ann, b.fleece, 1, "Curlew")
    expect visit(b.bo, b.fleece, [(1, "Acorn"), (3, "Crown"), (4, "Crown")]) == (0, 0)
    expect tap_at(b.ann, b.fleece, 1).progress == :no_win
    expect visit(b.bo, b.fleece, [(2, "Crown")]) == (0, 1)
  })
}

test "no choice of date shortens the wait" {
  play(() => {
    var b = brewery()
    win(b.ann, b.fleece, 1, "Curlew")
    expect visit(b.ann, b.fleece, on: march(2)) fails e
      and e.message == "A visit can't be dated in the future."

    // This one is written up late. It was too early for the first win, and it starts the second.
    b.pass_days(30)
    expect visit(b.ann, b.fleece, [(3, "Curlew")], on: march(2)) == (0, 0)
    expect visit(b.ann, b.fleece) == (1, 0)
    expect tap_at(b.ann, b.fleece, 3).progress == :waiting(march(31 + 28))
    expect visit(b.ann, b.fleece, on: march(30)) fails e
      and e.message.starts_with("Tap 1 has a later record")
  })
}

test "a visit isn't dated more than 365 days back, whether or not it checked a tap" {
  play(() => {
    var b = brewery()
    too_old = "A visit can't be dated more than 365 days back."
    for day in [Date { year: 1, month: 1, day: 1 }, Date { year: 2026, month: 2, day: 28 }] {
      expect visit(b.ann, b.fleece, on: day, others: :unchecked) fails e
        and e.message == too_old
        and e.field == "day"
    }

    visit(b.ann, b.fleece, on: Date { year: 2026, month: 3, day: 1 }, others: :unchecked)

    // 2028 has a leap day, so a year is a day too long.
    b.pass_days(366)
    expect visit(b.ann, b.fleece, on: march(1)) fails e and e.message == too_old
    visit(b.ann, b.fleece, on: march(2))
  })
}

test "a new waiting period moves the wins that are waiting, and leaves those that have counted" {
  play(() => {
    var b = brewery()
    win(b.ann, b.fleece, 1, "Curlew")
    b.pass_days(10)
    win(b.ann, b.fleece, 3, "Curlew")
    expect visit(b.ann, b.fleece) == (0, 0)
    set_wait(b.manager, 7)
    expect tap_at(b.ann, b.fleece, 1).progress == :waiting(march(8))
    expect visit(b.ann, b.fleece) == (1, 0)

    set_wait(b.manager, 60)
    expect tap_at(b.ann, b.fleece, 1).progress == :counted(march(11))
    expect tap_at(b.ann, b.fleece, 3).progress == :waiting(march(11 + 60))
  })
}

test "finding the pitched beer wins the pitch, and finding another of ours makes it a swap" {
  play(() => {
    b = brewery()
    for number in [1, 3] { pitch(b.ann, b.fleece, number, "Curlew") }
    visit(b.bo, b.fleece, [(1, "Curlew"), (3, "Drover")])
    expect tap_at(b.ann, b.fleece, 1).pitch is none
    expect tap_at(b.ann, b.fleece, 3).pitch?.stakes == some(:swap)
  })
}

test "a beer that was on before it was pitched doesn't win the pitch, once that's agreed" {
  play(() => {
    var b = brewery()
    b.pass_days(2)
    pitch(b.ann, b.fleece, 1, "Curlew")
    id = tap_at(b.bo, b.fleece, 1).pitch?.id else panic("Ann has pitched")
    expect visit(b.bo, b.fleece, [(1, "Curlew")], on: march(2)) fails e and e.code == "misses-pitch"
    _ = b.bo.send(visiting(b.bo, b.fleece, [(1, "Curlew")], on: march(2), given_up: [id]))
    expect end_pitch(b.ann, b.fleece, 1, :won) fails e
      and e.message == "Curlew is already on this tap."
  })
}

test "a win over a beer that turns out to be ours stops being one" {
  play(() => {
    b = brewery()
    win(b.ann, b.fleece, 1, "Curlew")
    set_brewer(b.manager, beer_id(b.ann, "Crown"), :us)
    expect tap_at(b.ann, b.fleece, 1).progress == :no_win
  })
}

test "a visit from a screen that's out of date doesn't undo a colleague's win" {
  play(() => {
    b = brewery()
    late = visiting(b.bo, b.fleece, [(1, "Crown")])
    win(b.ann, b.fleece, 1, "Curlew")
    expect b.bo.send(late) fails e
      and e.message.starts_with("Someone has just changed this pub's taps.")
  })
}

test "a visit can't report on another pub's tap, on one tap twice, or on a nameless beer" {
  play(() => {
    b = brewery()
    shown = b.ann.send(Server.taps.at_pub(b.fleece))
    own = Finding { tap_id: tap_at(b.ann, b.fleece, 1).id, found: :same }
    other = Finding { ..own, tap_id: add_tap(b.ann, add_pub(b.ann, "Bull"), 1, "Crown") }
    for second in [
      other,
      copy own,
      Finding { tap_id: tap_at(b.ann, b.fleece, 2).id, found: :changed },
    ] {
      expect b.ann.send(logging(b.fleece, shown, march(1), [copy own, second])) fails e
        and e.kind is :invalid
    }
  })
}

test "a visit leaves alone a tap that it doesn't list, or didn't check, whatever beer it names" {
  play(() => {
    b = brewery()
    shown = b.ann.send(Server.taps.at_pub(b.fleece))
    unchecked = Finding { tap_id: shown[1].id, found: :unchecked, beer: "Crown" }
    _ = b.ann.send(logging(b.fleece, shown, march(1), [unchecked]))
    expect b.ann.send(Server.taps.at_pub(b.fleece)) == shown
  })
}

test "two reps who check a win at once count it once, and a restart keeps it" {
  play(() => {
    simulate(only: [], () => {
      var b = brewery()
      set_wait(b.manager, 1)
      win(b.ann, b.fleece, 1, "Curlew")
      b.pass_days(1)
      (reps, call) = ([copy b.ann, copy b.bo], visiting(b.ann, b.fleece))
      expect tasks.map_index(2, i => reps[i].send(call).counted).sum() == 1
      kill()
      start([])
      expect tap_at(b.ann, b.fleece, 1).progress == :counted(march(2))
    })
  })
}

test "a visit is saved once and whole, even if the server crashes or its disk fails" {
  play(() => {
    b = brewery()
    pitch(b.ann, b.fleece, 1, "Curlew")
    (same_call, call) = (
      b.bo.with_header("idempotency-key", "k1"),
      visiting(b.bo, b.fleece, [(1, "Curlew"), (2, "Acorn")]),
    )
    _ = simulate(() => same_call.post_call(call))
    expect same_call.send(call) == VisitResult { counted: 0, lost: 1 }
    entries = b.ann.send(Server.diary.at_pub(b.fleece, 20)).entries
    expect entries.count(entry => entry.what is :visited) == 1
    expect tap_at(b.ann, b.fleece, 1).pitch is none
  })
}

test "a rep has to answer for a waiting win, and is told what the visit did" with test_tabs {
  play(() => {
    var b = brewery()
    win(b.ann, b.fleece, 1, "Curlew")
    b.pass_days(30)
    tab = b.bo.open_tab("/pubs/{b.fleece}")
    expect tab.texts(css(".tap .badge")) == ["Check due"]
    tab.click("Log a visit")
    tab.click("Tap 2: New beer")
    tab.type("What's on tap 2 now?", "Zenith")
    tab.type("New to the book. Which rival brews it?", "Summit")
    tab.click("Tap 3: Empty")
    tab.click("Save visit")
    expect tab.count(css(".field-error")) == 1

    tab.click("Tap 1: No change")
    tab.click("Save visit")
    expect tab.is_visible("The visit is in the book. 1 win now counts. 1 tap lost to a rival.")
    expect tab.texts(css(".clip strong")) == ["Curlew", "Zenith", "Empty", "Empty"]
    expect tab.texts(css(".tap .badge")) == ["Counted Mar 31"]
  })
}

test "a tap that wasn't checked isn't confirmed" with test_tabs {
  play(() => {
    var b = brewery()
    win(b.ann, b.fleece, 1, "Curlew")
    b.pass_days(28)
    tab = b.bo.open_tab("/pubs/{b.fleece}/visit")
    tab.click("Tap 1: Not checked")
    tab.click("Save visit")
    expect tab.is_visible("The visit is in the book.")
      and tab.texts(css(".tap .badge")) == ["Check due"]
  })
}

test "a stray press on a link doesn't lose a half-written visit" with test_tabs {
  play(() => {
    b = brewery()
    tab = b.ann.open_tab("/pubs/{b.fleece}/visit")
    tab.click("Tap 2: New beer")
    tab.type("What's on tap 2 now?", "Crown")
    tab.press("escape")
    tab.click("Pitches")  // The browser asks first, and a test's tab says no.
    expect tab.is_checked("Tap 2: New beer") and tab.value("What's on tap 2 now?") == "Crown"
    tab.click("Save visit")
    expect tab.texts(css(".clip strong")) == ["Crown", "Crown", "Acorn", "Empty"]
  })
}

test "a rep is stopped once if a tap is won while their form is open" with test_tabs {
  play(() => {
    b = brewery()
    tab = b.bo.open_tab("/pubs/{b.fleece}/visit")
    tab.click("Tap 1: New beer")
    tab.type("What's on tap 1 now?", "Acorn")
    tab.press("escape")
    win(b.ann, b.fleece, 1, "Curlew")
    scenarios.wait(15s)
    tab.click("Save visit")
    expect tab.has_text(css("body"), "changed") and tab.address().ends_with("/visit")
    expect tap_at(b.ann, b.fleece, 1).beer?.name == "Curlew"
  })
}

test "a rep is asked about a win that began to wait after their form was drawn" with test_tabs {
  play(() => {
    var b = brewery()
    win(b.ann, b.fleece, 1, "Curlew")
    b.pass_days(28)
    visit(b.ann, b.fleece)
    tab = b.bo.open_tab("/pubs/{b.fleece}/visit")
    take_back(b.ann, newest_entry(b.ann, b.fleece))
    tab.click("Save visit")
    expect tap_at(b.ann, b.fleece, 1).progress == :waiting(march(29))
    expect tab.is_visible(
      "A win here is now waiting for a check. Answer for that tap, and save again."
    )

    expect becomes_true(15s, () => not tab.is_checked("Tap 1: No change"))
    tab.click("Tap 1: No change")
    tab.click("Save visit")
    expect tab.is_visible("The visit is in the book. 1 win now counts.")
  })
}

// What the rest of the team may do while a rep's visit is on its way to the server.
type Meanwhile = take_back_newest | sell_drover | lose_tap | win_tap | check_pub | shorten_wait

fn Meanwhile.happen(self, b: Brewery) {
  match self {
    :take_back_newest => take_back(b.manager, newest_entry(b.manager, b.fleece))
    :sell_drover => set_brewer(b.manager, beer_id(b.ann, "Drover"), :rival("Oak"))
    :lose_tap => _ = visit(b.ann, b.fleece, [(1, "Crown")])
    :win_tap => win(b.ann, b.fleece, 1, "Curlew")
    :check_pub => _ = visit(b.ann, b.fleece)
    :shorten_wait => set_wait(b.manager, 1)
  }
}

test "a form that's saved untouched counts no win, whatever has happened since it was drawn"
    with test_tabs {
  set_time_limit(5m)
  interruptions = [each(Meanwhile.all), each(Meanwhile.all)]
  play(() => {
    // One win has counted, and a swap has never been checked.
    var b = brewery()
    set_wait(b.manager, 2)
    win(b.ann, b.fleece, 1, "Curlew")
    win(b.ann, b.fleece, 2, "Curlew")
    b.pass_days(2)
    expect visit(b.ann, b.fleece, [(1, "Curlew")], others: :unchecked) == (1, 0)

    tab = b.bo.open_tab("/pubs/{b.fleece}/visit")
    tab.set_network(:late_request(5s))
    tab.click("Save visit")
    for it in interruptions {
      it.happen(b) catch e { expect e.kind is :invalid }
    }

    counted = b.ann.send(Server.scoreboard.figures(:all_time)).total.counted
    scenarios.wait(10s)
    expect b.ann.send(Server.scoreboard.figures(:all_time)).total.counted == counted
  })
}

test "a tap that was looked at on the last night of the wait isn't counted by saving after midnight"
    with test_tabs {
  play(() => {
    var b = brewery()
    win(b.ann, b.fleece, 1, "Curlew")
    b.pass_days(27)
    scenarios.wait(13h)  // It's now eleven at night on the 28th.
    tab = b.bo.open_tab("/pubs/{b.fleece}/visit")
    tab.click("Tap 1: No change")
    expect tab.value("Date of the visit") == "2027-03-28"
    scenarios.wait(90m)
    tab.click("Save visit")
    expect newest_entry(b.bo, b.fleece).day == march(28)
    expect tap_at(b.bo, b.fleece, 1).progress == :waiting(march(29))
  })
}

type Entering = an_answer | a_note | a_date
type Pause = idle | answering_more | offline | reloading

test "a visit has the date that its form showed when the rep began to fill it in" with test_tabs {
  set_time_limit(5m)
  (entering, pause) = (each(Entering.all), each(Pause.all))
  play(() => {
    b = brewery()
    tab = b.bo.open_tab("/pubs/{b.fleece}/visit")
    tab.set_allowed(:dialogs, true)

    // A form that nobody has touched does keep up with the date.
    move_clock(38h)  // It's now eleven at night on the 2nd.
    expect becomes_true(10m, () => tab.value("Date of the visit") == "2027-03-02")
    match entering {
      :an_answer => tab.click("Tap 1: Empty")
      :a_note => tab.type("Notes for the team", "Busy tonight")
      :a_date => tab.type("Date of the visit", "2027-03-01")
    }

    if pause is :offline { tab.set_network(:offline) }
    move_clock(2h)
    scenarios.wait(2m)
    match pause {
      :idle => {}
      :answering_more => tab.click("Tap 3: Empty")
      :offline => tab.set_network(:ok)
      :reloading => {
        tab.reload()
        tab.click("Continue here")  // The page asks before it brings back another day's answers.
      }
    }

    scenarios.wait(1m)
    tab.click("Save visit")
    entry = newest_entry(b.bo, b.fleece)
    expect entry.who == "Bo" and entry.day == march(if entering is :a_date { 1 } else { 2 })
    expect (tap_at(b.bo, b.fleece, 1).beer is none) == (entering is :an_answer)
  })
}

test "a reload keeps a half-written visit, after a beer has been picked from the list"
    with test_tabs {
  play(() => {
    b = brewery()
    tab = b.ann.open_tab("/pubs/{b.fleece}/visit")
    tab.set_allowed(:dialogs, true)
    tab.click("Tap 3: Empty")
    tab.click("Tap 2: New beer")
    tab.type("What's on tap 2 now?", "Cro")
    tab.click(css("[role=option]"))
    tab.reload()
    tab.click("Save visit")
    expect tab.texts(css(".clip strong")) == ["Crown", "Crown", "Empty", "Empty"]
  })
}

type BeerEntry = typed | picked | new_to_the_book
type Mishap = reloads | closes | follows_a_link

test "every answer outlasts each way of losing the page" with test_tabs {
  set_time_limit(5m)
  (entry, mishap) = (each(BeerEntry.all), each(Mishap.all))
  play(() => {
    b = brewery()
    win(b.ann, b.fleece, 1, "Curlew")
    address: Text = "/pubs/{b.fleece}/visit"
    var tab = b.bo.open_tab(address)
    tab.set_allowed(:dialogs, true)
    tab.type("Notes for the team", "Busy tonight")
    tab.click("Tap 1: No change")
    tab.click("Tap 3: Empty")
    tab.click("Tap 2: New beer")
    tab.type("What's on tap 2 now?", if entry is :new_to_the_book { "Zenith" } else { "Crown" })
    match entry {
      :typed => tab.press("escape")
      :picked => tab.click(css("[role=option]"))
      :new_to_the_book => tab.type("New to the book. Which rival brews it?", "Summit")
    }

    scenarios.wait(2s)
    match mishap {
      :reloads => tab.reload()
      :closes => {
        tab.close()
        tab = b.bo.open_tab(address)
      }
      :follows_a_link => {
        tab.click("Pitches")
        tab.back()
      }
    }

    tab.click("Save visit")
    found = if entry is :new_to_the_book { "Zenith" } else { "Crown" }
    expect tab.texts(css(".clip strong")) == ["Curlew", found, "Empty", "Empty"]
    expect newest_entry(b.bo, b.fleece).note == "Busy tonight"
  })
}

test "a date that's refused is pointed out at its field, and the answers stay" with test_tabs {
  play(() => {
    b = brewery()
    tab = b.bo.open_tab("/pubs/{b.fleece}/visit")
    tab.click("Tap 1: Empty")
    tab.type("Date of the visit", "2027-03-02")
    tab.click("Save visit")
    expect tab.texts(css(".visit-notes .field-error")) == ["A visit can't be dated in the future."]
    expect tab.is_checked("Tap 1: Empty")
  })
}

test "a visit is saved once, whatever the network does" with test_tabs {
  play(() => {
    b = brewery()
    tab = b.bo.open_tab("/pubs/{b.fleece}/visit")
    tab.click("Tap 1: Empty")
    tab.set_network(each(:lost_request(1), :lost_reply(1), :repeat(5s)))
    tab.click("Save visit")
    scenarios.wait(45s)
    expect tab.texts(css(".diary .headline")).count(it => it == "Bo visited") == 1
  })
}

test "a kept answer is asked again if its tap's beer has changed meanwhile" with test_tabs {
  play(() => {
    b = brewery()
    tab = b.bo.open_tab("/pubs/{b.fleece}/visit")
    tab.click("Tap 2: Empty")
    tab.click("Tap 3: Empty")
    scenarios.wait(2s)
    tab.close()
    win(b.ann, b.fleece, 2, "Curlew")

    again = b.bo.open_tab("/pubs/{b.fleece}/visit")
    expect again.count(css("small", text: "This tap has changed since you answered for it.")) == 1
    again.click("Save visit")
    expect again.count(css(".field-error")) == 1
    again.click("Tap 2: No change")
    again.click("Save visit")
    expect again.texts(css(".clip strong")) == ["Crown", "Curlew", "Empty", "Empty"]
  })
}

test "the next visit starts afresh, whether the last was saved or canceled" with test_tabs {
  play(() => {
    b = brewery()
    tab = b.bo.open_tab("/pubs/{b.fleece}/visit")
    tab.click("Tap 1: Not checked")
    tab.type("Notes for the team", "Busy tonight")
    if each(true, false) {
      tab.click("Save visit")
    } else {
      tab.click("Cancel")
      tab.click("Discard")
    }

    tab.click("Log a visit")
    expect tab.is_checked("Tap 1: No change") and tab.value("Notes for the team") == ""
  })
}

test "a visit isn't offered again if its reply is lost and the page is reloaded" with test_tabs {
  play(() => {
    b = brewery()
    tab = b.bo.open_tab("/pubs/{b.fleece}/visit")
    tab.set_allowed(:dialogs, true)
    tab.type("Notes for the team", "Busy tonight")
    tab.set_network(:lost_reply(5))
    tab.click("Save visit")
    tab.set_network(:ok)
    tab.reload()
    scenarios.wait(10s)
    expect newest_entry(b.bo, b.fleece).note == "Busy tonight"
    expect tab.value("Notes for the team") == ""
  })
}

// ## The moves that the form shows

fn answer(tab: BrowserTab, number: Int, beer: Str) {
  tab.click("Tap {number}: New beer")
  tab.type("What's on tap {number} now?", beer)
  tab.press("escape")
}

fn moves_shown(tab: BrowserTab) -> List<Text> { tab.texts(css(".moves li")) }

test "the form says which beers have moved as it's filled in, even with no signal" with test_tabs {
  play(() => {
    b = brewery_with(["Crown", "Drover", "Acorn"])
    pitch(b.ann, b.fleece, 1, "Curlew")
    tab = b.bo.open_tab("/pubs/{b.fleece}/visit")
    tab.set_network(:offline)
    answer(tab, 2, "crown")
    expect moves_shown(tab).is_empty()
    answer(tab, 1, "Curlew")
    answer(tab, 3, "Drover")
    expect moves_shown(tab)
      == ["Crown has moved from tap 1 to tap 2.", "Drover has moved from tap 2 to tap 3."]

    tab.click("Tap 1: Not checked")
    expect moves_shown(tab) == ["Drover has moved from tap 2 to tap 3."]
    tab.click("Tap 1: Empty")
    expect moves_shown(tab).size == 2

    answer(tab, 1, "Curlew")
    tab.set_network(:ok)
    tab.click("Save visit")
    expect becomes_true(
      1m,
      () => tab.texts(css(".why")) == [
        "What finally came off was Acorn, from tap 3.",
        "Crown moved from tap 1.",
        "Drover moved from tap 2.",
      ],
    )
  })
}

test "it pairs taps as the book will, by when they were added and whose pitch is won"
    with test_tabs {
  (day, to) = each(("2027-03-02", 3), ("2027-03-01", 9))
  play(() => {
    var b = brewery_with(["Curlew", "Crown", "Acorn"])
    relabel_tap(b.ann, b.fleece, 2, TapLabel { number: 9 })
    b.pass_days(1)
    pitch(b.ann, b.fleece, 9, "Curlew")
    tab = b.bo.open_tab("/pubs/{b.fleece}/visit")
    tab.click("Tap 1: Empty")
    for number in [3, 9] { answer(tab, number, "Curlew") }
    tab.type("Date of the visit", day)
    expect moves_shown(tab) == ["Curlew has moved from tap 1 to tap {to}."]

    tab.click("Save visit")
    if day == "2027-03-01" { tab.click("Save as dated") }
    news = newest_entry(b.bo, b.fleece).news
    expect news.filter(it => it.shift == :moved_from(1)).map(it => it.tap) == [to]
  })
}

test "an answer that has to be given again shows no move" with test_tabs {
  play(() => {
    b = brewery()
    tab = b.bo.open_tab("/pubs/{b.fleece}/visit")
    tab.click("Tap 1: Empty")
    answer(tab, 2, "Crown")
    expect moves_shown(tab).size == 1
    win(b.ann, b.fleece, 2, "Curlew")
    expect becomes_true(15s, () => moves_shown(tab).is_empty())
  })
}

// ## A date that would cost a pitch its win

fn date_notice(tab: BrowserTab) -> List<Text> { tab.texts(css(".visit footer .old-date")) }

fn question(tab: BrowserTab) -> Text { tab.texts(css("dialog")).join("") }

fn visits_logged(b: Brewery) -> Int {
  b.manager.open_tab("/pubs/{b.fleece}").count(css(".headline", showing: "visited"))
}

test "a form that was left open says its date, and asks before that costs a pitch its win"
    with test_tabs {
  play(() => {
    b = brewery_with(["Crown", "Acorn"])
    tab = b.ann.open_tab("/pubs/{b.fleece}/visit")
    tab.click("Tap 2: Not checked")
    expect date_notice(tab).is_empty()
    move_clock(48h)
    pitch(b.ann, b.fleece, 1, "Curlew")
    move_clock(48h)
    scenarios.wait(1m)
    answer(tab, 1, "Curlew")
    expect date_notice(tab) == ["This visit is dated Mar 1, not today."]

    tab.click("Save visit")
    expect question(tab)
      .contains("Ann's pitch of Curlew for tap 1 was opened on Mar 3. This visit is dated Mar 1,")
    tab.click("Go back")
    expect visits_logged(b) == 0 and tab.count(css(".form-error")) == 0
    expect tab.value("What's on tap 1 now?") == "Curlew" and tab.is_checked("Tap 2: Not checked")

    tab.type("Date of the visit", "2027-03-05")
    expect date_notice(tab).is_empty()
    tab.click("Save visit")
    expect tab.is_visible("The visit is in the book.")
    expect return_checks(b) == ["tap 1, Curlew for Crown, Ann, 2027-04-02"]
  })
}

// Bo enters this beer for tap 1 on March 2nd, and has no signal while Ann pitches Curlew for it on
// the 3rd. It's now the 5th, and his form hasn't heard of that.
fn form_with_no_signal(b: Brewery, beer: Str) -> BrowserTab {
  move_clock(24h)
  tab = b.bo.open_tab("/pubs/{b.fleece}/visit")
  answer(tab, 1, beer)
  tab.set_network(:offline)
  move_clock(24h)
  pitch(b.ann, b.fleece, 1, "Curlew")
  move_clock(48h)
  tab
}

// The press comes first, so the visit is sent before the form has caught up.
fn save_as_signal_returns(tab: BrowserTab) {
  tab.click("Save visit")
  tab.set_network(:ok)
  scenarios.wait(15s)
}

test "a rep is asked about a pitch that was opened while they had no signal, and may save as dated"
    with test_tabs {
  play(() => {
    b = brewery_with(["Crown", "Acorn"])
    tab = form_with_no_signal(b, "Curlew")
    save_as_signal_returns(tab)
    expect question(tab)
      .contains("Ann's pitch of Curlew for tap 1 was opened on Mar 3. This visit is dated Mar 2,")
    expect visits_logged(b) == 0
    tab.click("Save as dated")
    expect tab.is_visible("The visit is in the book.") and visits_logged(b) == 1
    expect return_checks(b) == ["tap 1, Curlew for Crown, No pitch, 2027-04-02"]
    expect tap_at(b.ann, b.fleece, 1).pitch?.rep == "Ann"
  })
}

test "they aren't asked if they found another beer, or date it the day of the pitch"
    with test_tabs {
  (beer, day, rep) = each(("Drover", "2027-03-02", "No pitch"), ("Curlew", "2027-03-03", "Ann"))
  play(() => {
    b = brewery_with(["Crown", "Acorn"])
    tab = form_with_no_signal(b, beer)
    tab.type("Date of the visit", day)
    save_as_signal_returns(tab)
    expect return_checks(b) == ["tap 1, {beer} for Crown, {rep}, 2027-04-02"]
  })
}

test "the question names every pitch, and is asked again if another opens while it's showing"
    with test_tabs {
  play(() => {
    var b = brewery()
    b.pass_days(2)
    pitch(b.ann, b.fleece, 1, "Curlew")
    pitch(b.bo, b.fleece, 3, "Drover")
    tab = b.bo.open_tab("/pubs/{b.fleece}/visit")
    for (number, beer) in [(1, "Curlew"), (3, "Drover"), (4, "Curlew")] {
      answer(tab, number, beer)
    }

    tab.type("Date of the visit", "2027-03-02")
    tab.click("Save visit")
    expect question(tab).contains(
      "Ann's pitch of Curlew for tap 1 was opened on Mar 3. "
        + "Bo's pitch of Drover for tap 3 was opened on Mar 3. This visit is dated Mar 2,"
    )

    pitch(b.manager, b.fleece, 4, "Curlew")
    tab.click("Save as dated")
    expect question(tab).contains("Sales manager's pitch of Curlew for tap 4")
    expect visits_logged(b) == 0
    tab.click("Save as dated")
    expect visits_logged(b) == 1
  })
}

test "agreeing doesn't undo a win that was recorded while the question was showing" with test_tabs {
  play(() => {
    b = brewery_with(["Crown", "Acorn"])
    tab = form_with_no_signal(b, "Curlew")
    save_as_signal_returns(tab)
    end_pitch(b.ann, b.fleece, 1, :won)
    tab.click("Save as dated")
    expect tab.has_text(css(".form-error"), "changed") and visits_logged(b) == 0
  })
}

test "a visit that the rep has gone back to outlasts a reload, and they're asked again"
    with test_tabs {
  play(() => {
    b = brewery_with(["Crown", "Acorn"])
    tab = form_with_no_signal(b, "Curlew")
    tab.set_allowed(:dialogs, true)
    save_as_signal_returns(tab)
    tab.click("Go back")
    tab.reload()
    tab.click("Continue here")
    tab.click("Save visit")
    expect question(tab).contains("This visit is dated Mar 2,") and visits_logged(b) == 0
  })
}

test "a visit that's saved as dated is saved once, whatever the network does" with test_tabs {
  play(() => {
    b = brewery_with(["Crown", "Acorn"])
    tab = form_with_no_signal(b, "Curlew")
    save_as_signal_returns(tab)
    tab.set_network(each(:lost_request(1), :lost_reply(1), :repeat(5s)))
    tab.click("Save as dated")
    scenarios.wait(45s)
    expect visits_logged(b) == 1 and tab.address() == "/pubs/{b.fleece}"
  })
}

test "the form says that its date has passed, even with no signal" with test_tabs {
  play(() => {
    b = brewery()
    scenarios.wait(14h + 55m)  // It's now five to midnight.
    tab = open_blank_tab()
    tab.set_time_zone("Asia/Tokyo")
    tab.visit("/pubs/{b.fleece}/visit")
    sign_in_by_form(tab, "bo", "a-password")
    tab.set_network(:offline)
    scenarios.wait(1m)
    expect date_notice(tab).is_empty()
    scenarios.wait(5m)
    expect date_notice(tab) == ["This visit is dated Mar 1, not today."]
  })
}

test "if a pitch is opened just as a backdated visit finds its beer, one of the two is refused" {
  play(() => {
    var b = brewery()
    b.pass_days(1)
    (opening, finding) = (
      b.ann.new_call(pitching(b.ann, b.fleece, 1, "Curlew")),
      b.bo.new_call(visiting(b.bo, b.fleece, [(1, "Curlew")], on: march(1))),
    )
    calls = each([copy opening, copy finding], [copy finding, copy opening])
    replies = simulate(only: [], () => tasks.map_index(2, i => calls[i].send()))
    expect replies.count(reply => reply.status() == 200) == 1
    tap = tap_at(b.ann, b.fleece, 1)
    expect (tap.pitch is none) == (tap.beer?.name == "Curlew")
  })
}
