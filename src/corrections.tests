import calls { Seen }
import tasks
import test_tabs { css }
import server/scenarios { TestClient, move_clock }
import ./beers { add_rival_beer, rename_beer }
import ./diary { Entry }
import ./helpers { Brewery, board, brewery, brewery_with, by_rep, march, return_checks }
import ./main { play }
import ./pitches { end_pitch, pitch, pitching, win }
import ./rows { Outcome }
import ./taps { TapLabel, relabel_tap, tap_at }
import ./visits { visit }
import ./pubs

with scenarios

pub fn newest_entry(client: TestClient, pub_id: Str) -> Entry {
  copy client.send(Server.diary.at_pub(pub_id, 1)).entries[0]
}

pub fn take_back(client: TestClient, entry: Entry) {
  if entry.what is :decided(_, _, _, pitch_id) {
    client.send(Server.corrections.take_back_result(pitch_id, entry.id))
  } else {
    client.send(Server.corrections.take_back_visit(entry.id))
  }
}

test "taking back a visit undoes what it counted, lost and won" {
  play(() => {
    var b = brewery()
    win(b.ann, b.fleece, 1, "Curlew")
    pitch(b.ann, b.fleece, 3, "Curlew")
    b.pass_days(28)
    before = b.ann.send(Server.taps.at_pub(b.fleece))
    _ = add_rival_beer(b.bo, "Zenith", "Summit")
    expect visit(b.bo, b.fleece, [(2, "Zenith"), (3, "Curlew")]) == (1, 1)

    entry = newest_entry(b.bo, b.fleece)
    take_back(b.bo, entry)
    expect b.ann.send(Server.taps.at_pub(b.fleece)) == before
    expect b.ann.send(Server.pubs.list())[0].last_visit is none
    expect take_back(b.bo, entry) fails e and e.message == "That has already been taken back."
  })
}

test "a record can be taken back by whoever made it or a manager, and only they're offered that" {
  play(() => {
    b = brewery()
    if each(true, false) { visit(b.ann, b.fleece) } else { win(b.ann, b.fleece, 1, "Curlew") }
    offers =
      [copy b.ann, copy b.manager, copy b.bo].map(it => newest_entry(it, b.fleece).may_take_back)
    expect offers == [true, true, false]

    entry = newest_entry(b.bo, b.fleece)
    expect take_back(b.bo, entry) fails e and e.kind is :forbidden
    take_back(b.manager, entry)
  })
}

test "a rep can't reopen a pitch of theirs that a manager has withdrawn" {
  play(() => {
    b = brewery()
    pitch(b.ann, b.fleece, 1, "Curlew")
    end_pitch(b.manager, b.fleece, 1, :withdrawn)
    expect take_back(b.ann, newest_entry(b.ann, b.fleece)) fails e and e.kind is :forbidden
  })
}

test "a record can't be taken back from under a newer one" {
  play(() => {
    b = brewery()
    if each(true, false) { visit(b.ann, b.fleece) } else { win(b.ann, b.fleece, 1, "Curlew") }
    older = newest_entry(b.ann, b.fleece)
    visit(b.bo, b.fleece)
    expect not b.ann.send(Server.diary.at_pub(b.fleece, 2)).entries[1].may_take_back
    expect take_back(b.ann, older) fails e and e.message.starts_with("Something newer")
  })
}

test "taking something back never gives a tap a second open pitch" {
  play(() => {
    b = brewery()
    pitch(b.ann, b.fleece, 1, "Curlew")
    if each(none, some(Outcome.won), some(Outcome.declined)) is some(outcome) {
      end_pitch(b.ann, b.fleece, 1, outcome)
    } else {
      visit(b.ann, b.fleece, [(1, "Curlew")])
    }

    entry = newest_entry(b.ann, b.fleece)
    pitch(b.bo, b.fleece, 1, "Drover")
    expect take_back(b.ann, entry) fails e and e.message == Obstacle.has_new_pitch.message
  })
}

test "if a win is taken back just as its tap is pitched for, only one of the two goes through" {
  play(() => {
    b = brewery()
    win(b.ann, b.fleece, 1, "Curlew")
    entry = newest_entry(b.ann, b.fleece)
    :decided(_, _, _, pitch_id) = entry.what else panic("it's a result")
    (undoing, opening) = (
      b.ann.new_call(Server.corrections.take_back_result(pitch_id, entry.id)),
      b.bo.new_call(pitching(b.bo, b.fleece, 1, "Drover")),
    )
    calls = each([copy undoing, copy opening], [copy opening, copy undoing])
    replies = simulate(only: [], () => tasks.map_index(2, i => calls[i].send()))
    expect replies.map(reply => reply.status()).sorted() == [200, 400]

    tap = tap_at(b.bo, b.fleece, 1)
    outcome = "{tap.pitch?.rep else "Nobody"} against {tap.beer?.name else "nothing"}"
    expect outcome is "Ann against Crown" | "Bo against Curlew"
  })
}

test "a late call doesn't take back a newer result" {
  play(() => {
    b = brewery()
    pitch(b.ann, b.fleece, 1, "Curlew")
    end_pitch(b.ann, b.fleece, 1, :declined)
    entry = newest_entry(b.ann, b.fleece)
    take_back(b.ann, entry)
    end_pitch(b.ann, b.fleece, 1, :won)
    expect take_back(b.ann, entry) fails e and e.message == "That has already been taken back."
  })
}

test "a rep takes back a visit and then a win, from the diary" with test_tabs {
  play(() => {
    b = brewery()
    win(b.ann, b.fleece, 1, "Curlew")
    visit(b.ann, b.fleece, [(1, "Acorn")])
    tab = b.ann.open_tab("/pubs/{b.fleece}")
    tab.click("Take back: Ann visited")
    tab.click("Take it back")
    expect tab.texts(css(".struck div"))
      == ["Ann visited Tap 1: Curlew → Acorn Taken back by Ann on Mar 1"]
    tab.click("Take back: Ann got Curlew on tap 1")
    tab.click("Take it back")
    expect tab.texts(css(".clip strong"))[0] == "Crown" and tab.is_visible("Ann is pitching Curlew")
  })
}

test "an old refusal can't be taken back once a colleague has won the tap" {
  play(() => {
    b = brewery()
    pitch(b.ann, b.fleece, 1, "Curlew")
    end_pitch(b.ann, b.fleece, 1, :declined)
    refusal = newest_entry(b.ann, b.fleece)
    win(b.bo, b.fleece, 1, "Curlew")
    expect take_back(b.ann, refusal) fails e
      and e.message == "This tap has been looked at since. Make a new pitch."
    expect not b.ann.send(Server.diary.at_pub(b.fleece, 9)).entries.any(it => it.may_take_back)

    // The two come off in the order that they went on, newest first.
    take_back(b.bo, newest_entry(b.bo, b.fleece))
    end_pitch(b.bo, b.fleece, 1, :withdrawn)
    take_back(b.ann, refusal)
  })
}

test "a win that a visit found is taken back with the visit, by whoever logged that"
    with test_tabs {
  play(() => {
    b = brewery_with(["Crown", "Acorn"])
    pitch(b.ann, b.fleece, 1, "Curlew")
    pitch_id = tap_at(b.ann, b.fleece, 1).pitch?.id else panic("Ann has pitched")
    visit(b.bo, b.fleece, [(1, "Curlew")])
    entry = newest_entry(b.bo, b.fleece)
    expect b.manager.send(Server.corrections.take_back_result(pitch_id, entry.id)) fails e
      and e.message == "A visit won this pitch, so take back the visit."
    expect take_back(b.ann, entry) fails e and e.kind is :forbidden

    take_back(b.bo, entry)
    expect tap_at(b.ann, b.fleece, 1).pitch?.id == pitch_id
    expect struck_entries(b) == ["Mar 1 Bo visited Tap 1: Crown → Curlew Taken back by Bo on Mar 1"]
  })
}

// ## A week to take a visit back

const too_late =
  "That visit went into the book more than 7 days ago, so only a manager can take it back."

// Ann's win has counted. It's April 10th, and her visit of April 5th has just shown that it's lost.
fn anns_loss() -> Brewery {
  var b = brewery_with(["Crown", "Acorn"])
  win(b.ann, b.fleece, 1, "Curlew")
  b.pass_days(28)
  visit(b.bo, b.fleece)
  b.pass_days(12)
  visit(b.ann, b.fleece, [(1, "Crown")], on: march(31 + 5))
  expect anns_net(b) == 0
  b
}

fn anns_net(b: Brewery) -> Int {
  board(b).by_rep.filter(it => it.name == "Ann").sum(it => it.net)
}

test "a rep has until the 7th day after a visit went into the book to take it back" {
  play(() => {
    var b = anns_loss()
    b.pass_days(7)
    entry = newest_entry(b.ann, b.fleece)
    expect entry.may_take_back
    take_back(b.ann, entry)
    expect anns_net(b) == 1
  })
}

test "on the 8th day only a manager takes a visit back, even if a rep's screen offers it"
    with test_tabs {
  play(() => {
    var b = anns_loss()
    b.pass_days(7)
    tab = b.ann.open_tab("/pubs/{b.fleece}")
    tab.click("Take back: Ann visited")
    move_clock(24h)
    tab.click("Take it back")
    expect anns_net(b) == 0
    expect tab.is_visible(too_late) and not tab.is_visible("Take back: Ann visited")

    office = b.manager.open_tab("/pubs/{b.fleece}")
    office.click("Take back: Ann visited")
    office.click("Take it back")
    expect anns_net(b) == 1
  })
}

test "a visit that's late to take back is refused first for whose it is, then for a newer record" {
  play(() => {
    var b = brewery_with(["Crown", "Acorn"])
    visit(b.ann, b.fleece)
    anns = newest_entry(b.ann, b.fleece)
    b.pass_days(8)
    expect take_back(b.ann, anns) fails e and e.kind is :forbidden and e.message == too_late

    visit(b.bo, b.fleece, [(2, "Acorn")], others: :unchecked)
    for client in [copy b.ann, copy b.manager] {
      expect take_back(client, anns) fails e
        and e.kind is :invalid
        and e.message == "Something newer has been recorded since. Log a visit to put it right."
    }

    expect take_back(b.bo, anns) fails e
      and e.kind is :forbidden
      and e.message == "Only whoever recorded that, or a manager, can take it back."
  })
}

test "a result, or a visit that checked no tap, can be taken back at any age" {
  play(() => {
    var b = brewery()
    if each(true, false) {
      win(b.ann, b.fleece, 1, "Curlew")
    } else {
      visit(b.ann, b.fleece, others: :unchecked)
    }

    b.pass_days(200)
    entry = newest_entry(b.ann, b.fleece)
    expect entry.may_take_back
    take_back(b.ann, entry)
  })
}

// ## What stays in the diary

// Newest first.
pub fn struck_entries(b: Brewery) -> List<Text> {
  b.bo.open_tab("/pubs/{b.fleece}").texts(css(".diary .struck"))
}

test "a visit that's taken back still shows what it found, and says who took it back and when"
    with test_tabs {
  play(() => {
    var b = anns_loss()
    b.pass_days(8)
    take_back(b.manager, newest_entry(b.ann, b.fleece))
    expect struck_entries(b)
      == ["Apr 5 Ann visited Tap 1: Curlew → Crown Taken back by Sales manager on Apr 18"]
    expect anns_net(b) == 1
  })
}

test "a struck-out visit keeps its changes as its taps are checked, renumbered and removed"
    with test_tabs {
  play(() => {
    b = brewery()
    visit(b.ann, b.fleece, [(1, "Curlew"), (3, ""), (4, "Acorn")])
    take_back(b.ann, newest_entry(b.ann, b.fleece))
    b.ann.send(Server.taps.remove(tap_at(b.ann, b.fleece, 4).id))
    relabel_tap(b.ann, b.fleece, 1, TapLabel { number: 4 })
    visit(b.bo, b.fleece, [(3, "Drover")])
    expect struck_entries(b) == [
      "Mar 1 Ann visited Tap 3: Acorn → empty Tap 4: Crown → Curlew Tap 4: empty → Acorn "
        + "Taken back by Ann on Mar 1",
    ]
  })
}

test "a struck-out visit follows a beer's new name, and keeps its pub in the book" with test_tabs {
  play(() => {
    b = brewery_with(["Crown", "Acorn"])
    visit(b.ann, b.fleece, [(2, "Zenth")], brewery: "Summit")
    take_back(b.ann, newest_entry(b.ann, b.fleece))
    rename_beer(b.manager, "Zenth", "Zenith")
    for number in [1, 2] {
      b.ann.send(Server.taps.remove(tap_at(b.ann, b.fleece, number).id))
    }

    expect b.bo.open_tab("/pubs/{b.fleece}").count(css(".diary li")) == 1
    expect struck_entries(b)
      == ["Mar 1 Ann visited Tap 2: Acorn → Zenith Taken back by Ann on Mar 1"]

    seen = Seen.of(b.ann.send(Server.pubs.details(b.fleece)))
    expect b.ann.send(Server.pubs.remove(b.fleece, seen)) fails e
      and e.message == "This pub has taps or visits, so it stays in the book."
  })
}

test "a result that's taken back stays in its place, struck out, and adds to no figure"
    with test_tabs {
  play(() => {
    var b = brewery_with(["Crown", "Acorn"])
    pitch(b.ann, b.fleece, 1, "Curlew")
    open = tap_at(b.ann, b.fleece, 1).pitch else panic("Ann has pitched")
    b.ann.send(Server.pitches.decide(Seen.of(open.state), :won, "Cask on Friday"))
    won = newest_entry(b.ann, b.fleece)
    b.pass_days(1)
    pitch(b.bo, b.fleece, 2, "Drover")
    b.pass_days(26)
    take_back(b.manager, won)
    expect tap_at(b.ann, b.fleece, 1).pitch?.id == open.id
    expect by_rep(b).is_empty() and return_checks(b).is_empty()
    first = "Mar 1 Ann got Curlew on tap 1 Cask on Friday Taken back by Sales manager on Mar 28"
    expect struck_entries(b) == [first]

    end_pitch(b.ann, b.fleece, 1, :declined)
    take_back(b.ann, newest_entry(b.ann, b.fleece))
    end_pitch(b.ann, b.fleece, 1, :won)
    expect b.manager.open_tab("/pubs/{b.fleece}").texts(css(".diary li"))[..5] == [
      "Mar 28 Ann got Curlew on tap 1 Tap 1: Crown → Curlew Won from a rival Take back",
      "Mar 28 Ann got a no to Curlew for tap 1 Taken back by Ann on Mar 28",
      "Mar 2 Bo pitched Drover for tap 2",
      first,
      "Mar 1 Ann pitched Curlew for tap 1",
    ]
    expect struck_entries(b).size == 2
    expect by_rep(b) == ["Ann: waiting 1, pitches 1"]
    expect return_checks(b) == ["tap 1, Curlew for Crown, Ann, 2027-04-25"]
  })
}

test "if a rep and a manager take something back at once, it's struck out once, by whoever was first" {
  play(() => {
    b = brewery()
    if each(true, false) {
      visit(b.ann, b.fleece, [(1, "Curlew")])
    } else {
      win(b.ann, b.fleece, 1, "Curlew")
    }

    (entry, clients) = (newest_entry(b.ann, b.fleece), [copy b.ann, copy b.manager])
    refusals = simulate(only: [], () => tasks.map_index(2, i => refusal(clients[i], entry)))
    expect refusals.sorted() == ["", Obstacle.already_taken_back.message]
    struck =
      b.bo.send(Server.diary.at_pub(b.fleece, 9)).entries.filter_map(it => copy it.taken_back)
    expect struck.map(it => it.who) == [if refusals[0] == "" { "Ann" } else { "Sales manager" }]
  })
}

fn refusal(client: TestClient, entry: Entry) -> Text {
  take_back(client, entry) catch e { return e.message }
  ""
}
