import calls { ExportCall }
import tasks
import test_tabs { BrowserTab, css }
import extra/data_table { Query }
import server/scenarios { TestClient, wait }
import ./corrections { newest_entry, take_back }
import ./helpers { Brewery, board, brewery_with, by_rep, march, return_checks }
import ./main { play }
import ./older_books { older_brewery }
import ./people { id_of, invited, send_invitation }
import ./pipeline
import ./pitches { deciding, end_pitch, pitch }
import ./pubs { edit_pub }
import ./scoreboard { Period }
import ./taps { TapLabel, relabel_tap, tap_at }
import ./visits { visit }

with scenarios

pub fn handing(manager: TestClient, pub_id: Str, number: Int, name: Str) -> ExportCall<()> {
  open_pitch = tap_at(manager, pub_id, number).pitch else panic("there's no open pitch")
  Server.handovers.hand_over(Seen.of(open_pitch.holding), id_of(manager, name))
}

// The manager hands over the pitch for tap 1.
fn hand_to(b: Brewery, name: Str) { b.manager.send(handing(b.manager, b.fleece, 1, name)) }

// Ann pitches on March 1st, and it's March 5th afterward.
fn anns_pitch() -> Brewery {
  var b = brewery_with(["Crown", "Acorn"])
  pitch(b.ann, b.fleece, 1, "Curlew", "£80 a cask")
  b.pass_days(4)
  b
}

fn holder(b: Brewery) -> Text? { tap_at(b.manager, b.fleece, 1).pitch?.rep }

fn open_count(client: TestClient) -> Int {
  client.send(Server.pipeline.open()).count(it => it.is_mine)
}

// The rep on each closed pitch that's under this person's "Mine".
fn closed_reps(client: TestClient) -> List<Text> {
  client.send(Server.pipeline.closed(true, Query {})).rows.map(row => copy row.rep)
}

test "a pitch that's handed over keeps its tap, beer and day, and holds the tap for its new rep" {
  play(() => {
    b = anns_pitch()
    hand_to(b, "Bo")
    expect b.bo.send(Server.pipeline.open())
        .map(it => "{it.pitch.rep}, {it.pitch.beer}, tap {it.at.tap}, {it.days_open} days")
      == ["Bo, Curlew, tap 1, 4 days"]
    expect (open_count(b.ann), open_count(b.bo)) == (0, 1)

    expect end_pitch(b.ann, b.fleece, 1, :won) fails e
      and e.message == "Only the rep who has this pitch now, or a manager, can change its result."
    expect pitch(b.ann, b.fleece, 1, "Drover") fails e
      and e.message == "Bo already has an open pitch for this tap."
    expect edit_pub(b.ann, b.fleece, it => it.town = "Ely") fails e and e.kind is :forbidden
    expect relabel_tap(b.ann, b.fleece, 1, TapLabel { number: 9 }) fails e and e.kind is :forbidden
    relabel_tap(b.bo, b.fleece, 1, TapLabel { number: 9 })
  })
}

test "whatever comes of a handed-over pitch goes on the new rep's line, a later loss included" {
  play(() => {
    var b = anns_pitch()
    hand_to(b, "Bo")
    end_pitch(if each(true, false) { b.bo } else { b.manager }, b.fleece, 1, :won)
    expect closed_reps(b.bo) == ["Bo"] and closed_reps(b.ann).is_empty()
    expect return_checks(b) == ["tap 1, Curlew for Crown, Bo, 2027-04-02"]

    b.pass_days(28)
    expect visit(b.ann, b.fleece) == (1, 0)
    expect by_rep(b) == ["Bo: net 1, counted 1, pitches 1"]
    b.pass_days(7)
    expect visit(b.ann, b.fleece, [(1, "Crown")]) == (0, 1)
    expect by_rep(b) == ["Bo: counted 1, lost 1, pitches 1"]
  })
}

test "a pitch that's reopened stays with whoever had it last, and can be handed back" {
  play(() => {
    var b = anns_pitch()
    hand_to(b, "Bo")
    b.pass_days(1)
    visit(b.ann, b.fleece, [(1, "Curlew")], on: march(each(6, 2)))
    expect by_rep(b) == ["Bo: waiting 1, pitches 1"]
    take_back(b.ann, newest_entry(b.ann, b.fleece))
    expect holder(b) == "Bo" and by_rep(b).is_empty()

    hand_to(b, "Ann")
    end_pitch(b.ann, b.fleece, 1, :won)
    expect return_checks(b) == ["tap 1, Curlew for Crown, Ann, 2027-04-03"]
  })
}

test "only a manager hands a pitch over, to someone else who has joined and isn't disabled" {
  play(() => {
    b = anns_pitch()
    to_bo = handing(b.manager, b.fleece, 1, "Bo")
    for rep in [copy b.ann, copy b.bo] { expect rep.send(to_bo) fails e and e.kind is :forbidden }

    _ = b.manager.send(Server.people.set_disabled(id_of(b.manager, "Ann"), true))
    _ = send_invitation(b.manager, "Cy")
    b.manager.send(to_bo)
    expect hand_to(b, "Ann") fails e and e.message == "Ann has been disabled."
    expect hand_to(b, "Cy") fails e and e.message == "Cy hasn't joined yet."
    expect hand_to(b, "Bo") fails e and e.message == "Bo already has this pitch."
    seen = Seen.of(tap_at(b.bo, b.fleece, 1).pitch?.holding else panic("it's open"))
    expect b.manager.send(Server.handovers.hand_over(seen, "nobody")) fails e
      and e.message == "Choose someone on the team."
    expect holder(b) == "Bo"

    hand_to(b, "manager")
    expect (open_count(b.bo), open_count(b.manager)) == (0, 1)
  })
}

test "a late handover is refused if the pitch has changed hands, even if it has come back" {
  play(() => {
    b = anns_pitch()
    late = handing(b.manager, b.fleece, 1, "manager")
    hand_to(b, "Bo")
    hand_to(b, "Ann")
    expect b.manager.send(late) fails e
      and e.message == "This pitch has just changed hands, and Ann has it now. Look again."
    expect holder(b) == "Ann"
  })
}

test "a change of beer doesn't stop a handover, and a handover doesn't stop a manager's result" {
  play(() => {
    b = anns_pitch()
    to_bo = handing(b.manager, b.fleece, 1, "Bo")
    visit(b.ann, b.fleece, [(1, "Acorn")])
    declining = deciding(b.manager, b.fleece, 1, :declined)
    b.manager.send(to_bo)
    b.manager.send(declining)
    expect closed_reps(b.bo) == ["Bo"]
  })
}

test "of two handovers and a result that are saved at once, exactly one goes in" {
  play(() => {
    (b, (max, _)) = (anns_pitch(), invited("Max", :manager))
    people = [copy b.manager, copy max, copy b.ann]
    presses = [
      handing(b.manager, b.fleece, 1, "Bo"),
      handing(max, b.fleece, 1, "Max"),
      deciding(b.ann, b.fleece, 1, :declined),
    ]
    simulate(only: [], () => {
      statuses = tasks.map_index(3, i => people[i].post_call(presses[i]).status())
      expect statuses.count(status => status == 200) == 1 and statuses.all(status => status < 500)
      expect [open_count(b.bo), open_count(max), closed_reps(b.ann).size]
        == statuses.map(status => Int(status == 200))
    })
  })
}

test "after a handover, the terms stay with the rep who offered them, and the managers" {
  play(() => {
    b = anns_pitch()
    hand_to(b, "Bo")
    terms = [copy b.ann, copy b.manager, copy b.bo].map(
      it => tap_at(it, b.fleece, 1).pitch?.terms else "hidden"
    )
    expect terms == ["£80 a cask", "£80 a cask", "hidden"]
  })
}

test "an older book's pitch can be handed over, and every figure is as it was" {
  play(() => {
    b = older_brewery(:before_handovers)
    before = Period.all.map(period => board(b, period))
    hand_to(b, "Bo")
    expect holder(b) == "Bo" and Period.all.map(period => board(b, period)) == before
    expect by_rep(b) == ["Ann: net 1, counted 1, pitches 1"]
  })
}

// ## Through the page

// Newest first, without the taps that were added.
fn diary_of(b: Brewery) -> List<Text> {
  b.manager.open_tab("/pubs/{b.fleece}")
    .texts(css(".diary li"))
    .filter(entry => not entry.contains("added tap"))
}

test "the diary shows each handover on its day, and still says who pitched" with test_tabs {
  play(() => {
    var b = anns_pitch()
    hand_to(b, "Bo")
    first: List<Text> = [
      "Mar 5 Sales manager handed the pitch of Curlew for tap 1 from Ann to Bo",
      "Mar 1 Ann pitched Curlew for tap 1",
    ]
    expect diary_of(b) == first

    b.pass_days(1)
    visit(b.ann, b.fleece, [(1, "Curlew")])
    take_back(b.ann, newest_entry(b.ann, b.fleece))
    hand_to(b, "Ann")
    end_pitch(b.ann, b.fleece, 1, :won)
    expect diary_of(b)[..3] == [
      "Mar 6 Ann got Curlew on tap 1 Tap 1: Crown → Curlew Won from a rival Take back",
      "Mar 6 Sales manager handed the pitch of Curlew for tap 1 from Bo to Ann",
      "Mar 6 Ann visited Tap 1: Crown → Curlew Taken back by Ann on Mar 6",
    ]
    expect diary_of(b)[3..] == first
  })
}

test "the result form says who made a pitch, however far it has been handed on" with test_tabs {
  play(() => {
    b = anns_pitch()
    for name in ["manager", "Bo"] { hand_to(b, name) }
    tab = b.bo.open_tab("/pubs/{b.fleece}")
    tab.click("Record result for tap 1")
    expect tab.is_visible("Ann pitched Curlew on Mar 1, 2027. It was handed to Bo.")
  })
}

type Place = tap | list

fn Place.open(self, client: TestClient, b: Brewery) -> BrowserTab {
  client.open_tab(if self is :tap { "/pubs/{b.fleece}" } else { "/pitches" })
}

// How that screen's buttons end their labels.
table Place.label(self) -> Str {
  :tap  => "tap 1"
  :list => "The Fleece, tap 1"
}

// Leaves the form filled in, and not saved.
fn Place.choose(self, manager: TestClient, b: Brewery, name: Str) -> BrowserTab {
  tab = @open(manager, b)
  tab.click("Hand over the pitch for {@label()}")
  tab.type("Hand it to", name)
  tab
}

fn listed_as_mine(client: TestClient) -> List<Text> {
  client.open_tab("/pitches?mine=true").texts(css("#open li small:not(.note)"))
}

test "a manager hands a pitch over from its tap or from the list" with test_tabs {
  play(() => {
    b = anns_pitch()
    tab = each(Place.all).choose(b.manager, b, "Bo")
    expect tab.is_visible("Only Ann and the managers see its terms, whoever has it.")
    tab.click("Hand it over")
    expect tab.is_visible("The pitch has been handed over.") and tab.count(css("dialog")) == 0

    tab.visit("/pubs/{b.fleece}")
    expect tab.is_visible("Bo is pitching Curlew")
    expect listed_as_mine(b.bo) == ["Curlew in place of Crown · Bo, open for 4 days"]
    expect listed_as_mine(b.ann).is_empty()
  })
}

test "only a manager is offered a handover, and only the names that may have the pitch"
    with test_tabs {
  play(() => {
    (b, place) = (anns_pitch(), each(Place.all))
    for rep in [copy b.ann, copy b.bo] {
      screen = place.open(rep, b).screen()
      expect screen.contains("Curlew") and not screen.contains("Hand over")
    }

    _ = b.manager.send(Server.people.set_disabled(id_of(b.manager, "Ann"), true))
    _ = send_invitation(b.manager, "Cy")
    tab = place.choose(b.manager, b, "Bo")
    expect tab.texts(css("dialog option")) == ["Choose…", "Bo", "Sales manager"]
    tab.click("Hand it over")
    tab.click("Hand over the pitch for {place.label()}")
    expect tab.texts(css("dialog option")) == ["Choose…", "Sales manager"]
    tab.type("Hand it to", "Sales manager")
    tab.click("Hand it over")
    expect listed_as_mine(b.manager)
      == ["Curlew in place of Crown · Sales manager, open for 4 days"]

    _ = b.manager.send(Server.people.set_disabled(id_of(b.manager, "Bo"), true))
    tab.click("Hand over the pitch for {place.label()}")
    expect tab.is_visible("There's nobody to hand it to. Invite someone under Team.")
  })
}

// In the next three, the screen behind the form may or may not have caught up before it's saved.

test "a manager is told if the pitch has had a result since they chose a name" with test_tabs {
  play(() => {
    b = anns_pitch()
    tab = each(Place.all).choose(b.manager, b, "Bo")
    end_pitch(b.ann, b.fleece, 1, :declined)
    wait(each(0s, 10s))
    tab.click("Hand it over")
    expect tab.is_visible("This pitch already has a result.")
    expect closed_reps(b.ann) == ["Ann"]
    expect diary_of(b).count(entry => entry.contains("handed")) == 0
  })
}

test "a manager is told if another has handed the pitch over since they chose a name"
    with test_tabs {
  play(() => {
    (b, (max, _)) = (anns_pitch(), invited("Max", :manager))
    tab = each(Place.all).choose(max, b, "Max")
    hand_to(b, "Bo")
    wait(each(0s, 10s))
    tab.click("Hand it over")
    expect tab.is_visible("This pitch has just changed hands, and Bo has it now. Look again.")
    expect holder(b) == "Bo" and diary_of(b).count(entry => entry.contains("handed")) == 1
  })
}

test "a rep who is filling in a result is told that the pitch isn't theirs now" with test_tabs {
  play(() => {
    (b, (place, is_only_mine)) =
      (anns_pitch(), each((Place.tap, false), (Place.list, false), (Place.list, true)))
    tab = place.open(b.ann, b)
    if is_only_mine { tab.click("Mine") }
    tab.click("Record result for {place.label()}")
    tab.click("They said no")
    hand_to(b, "Bo")
    if each(false, true) {
      wait(10s)
      expect tab.is_visible("Ann pitched Curlew on Mar 1, 2027. It was handed to Bo.")
    }

    tab.click("Save result")
    expect tab.is_visible(
      "Only the rep who has this pitch now, or a manager, can change its result."
    )
    expect holder(b) == "Bo"

    tab.click("Cancel")
    wait(10s)
    expect not tab.screen().contains("Record result")
    expect tab.count(css("#open li")) == Int(place is :list and not is_only_mine)
  })
}

test "a pitch is handed over once, whatever the network does" with test_tabs {
  play(() => {
    b = anns_pitch()
    tab = Place.tap.choose(b.manager, b, "Bo")
    tab.set_network(each(:lost_request(1), :lost_reply(1), :repeat(5s)))
    tab.click("Hand it over")
    wait(45s)
    expect tab.is_visible("Bo is pitching Curlew") and tab.count(css("dialog")) == 0
    expect diary_of(b).count(entry => entry.contains("handed")) == 1
  })
}
