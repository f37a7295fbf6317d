import calls { Seen }
import tasks
import test_tabs { css, role }
import server/scenarios { TestClient }
import ./account { signed_in }
import ./beers { add_our_beer }
import ./diary
import ./helpers { brewery, march }
import ./main { play }
import ./people { rep }
import ./pitches { end_pitch, pitch, pitching, win }
import ./pubs { add_pub }
import ./scoreboard
import ./visits { visit }

with scenarios

pub fn add_tap(client: TestClient, pub_id: Str, number: TapNumber, beer: ShortText) -> Text {
  client.send(Server.taps.add(pub_id, number, TypedBeer { beer }))
}

pub fn tap_at(client: TestClient, pub_id: Str, number: Int) -> ShownTap {
  listed = client.send(Server.taps.at_pub(pub_id))
  copy (listed.first_where(tap => tap.number == number) else panic("not listed"))
}

pub fn relabel_tap(client: TestClient, pub_id: Str, number: Int, label: TapLabel) {
  tap = tap_at(client, pub_id, number)
  change = Edit.of(TapLabel { number: tap.number, place: tap.place }, label)
  _ = client.send(Server.taps.relabel(tap.id, change))
}

test "a rep works along the bar, adding our beer, a new rival's and an empty tap" with test_tabs {
  play(() => {
    (ann, _) = (rep("Ann"), add_our_beer(signed_in("manager"), "Curlew"))
    tab = ann.open_tab("/pubs/{add_pub(ann, "The Fleece")}")
    tab.click("Add a tap")
    tab.type("Beer", "curl")
    tab.click(css("[role=option]"))
    expect tab.is_visible("One of ours.")
    tab.click("Add tap")
    tab.type("Beer", "Crown")
    tab.type("New to the book. Which rival brews it?", "Northgate")
    tab.type("Where it is", "Back bar")
    tab.click("Add tap")
    tab.click("Add tap")
    tab.click("Done")
    expect tab.texts(css(".tap h3")) == ["Tap 1", "Tap 2 Back bar", "Tap 3"]
    expect tab.texts(css(".clip strong")) == ["Curlew", "Crown", "Empty"]
    holders = [1, 2, 3].map(n => tab.attribute(css(".tap:nth-child({n})"), "data-holder") else "")
    expect holders == ["us", "rival", "nobody"]
    expect tab.texts(css(".clip small")) == ["Ours", "Northgate"]
  })
}

test "a slip in a beer's name doesn't quietly make it a rival's" {
  play(() => {
    (ann, _) = (rep("Ann"), add_our_beer(signed_in("manager"), "Curlew"))
    fleece = add_pub(ann, "The Fleece")
    expect add_tap(ann, fleece, 1, "Curlw") fails e
      and e.message.starts_with("Curlw isn't in the book.")

    _ = ann.send(Server.taps.add(fleece, 1, TypedBeer { beer: "CURLEW", brewery: "Northgate" }))
    expect ann.send(Server.beers.list()).map(beer => beer.rival) == [none]
  })
}

test "taps are listed by number, and two reps can't both add the same one" {
  play(() => {
    (ann, bo) = (rep("Ann"), rep("Bo"))
    fleece = add_pub(ann, "The Fleece")
    _ = (
      add_tap(ann, fleece, 10, ""),
      add_tap(ann, fleece, 2, ""),
      add_tap(bo, add_pub(bo, "Bull"), 2, ""),
    )
    expect add_tap(bo, fleece, 2, "") fails e and e.message == "The Fleece already has a tap 2."
    expect ann.send(Server.taps.at_pub(fleece)).map(tap => tap.number) == [2, 10]
  })
}

test "a rep relabels a tap, and removes a tap and a pub that were mistakes" with test_tabs {
  play(() => {
    ann = rep("Ann")
    fleece = add_pub(ann, "The Fleece")
    _ = add_tap(ann, fleece, 1, "")
    tab = ann.open_tab("/pubs/{fleece}")
    tab.click("Edit tap 1")
    tab.type("Number", "7")
    tab.click("Save")
    tab.click("Edit tap 7")
    tab.click("Remove tap")
    tab.click("Edit")
    tab.click("Remove pub")
    expect tab.is_visible("No pubs yet. Add the first one on your round.")
  })
}

test "a tap isn't removed by another rep or once it has a history, nor a pub that has taps" {
  play(() => {
    b = brewery()
    removing = Server.taps.remove(tap_at(b.ann, b.fleece, 1).id)
    expect not tap_at(b.bo, b.fleece, 1).may_remove
    expect b.bo.send(removing) fails e and e.kind is :forbidden

    if each(true, false) { visit(b.ann, b.fleece) } else { pitch(b.ann, b.fleece, 1, "Curlew") }
    expect not tap_at(b.manager, b.fleece, 1).may_remove
    expect b.manager.send(removing) fails e and e.message.starts_with("This tap has a history now.")
    seen = Seen.of(b.ann.send(Server.pubs.details(b.fleece)))
    expect b.manager.send(Server.pubs.remove(b.fleece, seen)) fails e and e.kind is :invalid
  })
}

test "a tap can't be given another's number" {
  play(() => {
    b = brewery()
    change = Edit.of(TapLabel { number: 1 }, TapLabel { number: 2 })
    expect b.ann.send(Server.taps.relabel(tap_at(b.ann, b.fleece, 1).id, change)) fails e
      and e.message == "The Fleece already has a tap 2."
  })
}

test "only its rep or a manager renumbers a tap that has an open pitch" with test_tabs {
  play(() => {
    b = brewery()
    pitch(b.ann, b.fleece, 1, "Curlew")
    tab = b.bo.open_tab("/pubs/{b.fleece}")
    tab.click("Edit tap 1")
    tab.type("Number", "9")
    tab.type("Where it is", "Snug")
    tab.click("Save")
    expect b.ann.send(Server.taps.at_pub(b.fleece)).map(tap => "{tap.number}{tap.place}")
      == ["1", "2", "3", "4"]
    expect tab.is_visible(
      "Ann is pitching for this tap, so only they or a manager can renumber it."
    )

    tab.type("Number", "1")
    tab.click("Save")
    expect tap_at(b.ann, b.fleece, 1).place == "Snug"
    relabel_tap(b.bo, b.fleece, 2, TapLabel { number: 6 })
    relabel_tap(b.ann, b.fleece, 1, TapLabel { number: 5 })
    relabel_tap(b.manager, b.fleece, 5, TapLabel { number: 1 })
    end_pitch(b.ann, b.fleece, 1, :withdrawn)
    relabel_tap(b.bo, b.fleece, 1, TapLabel { number: 9 })
    expect b.ann.send(Server.taps.at_pub(b.fleece)).map(tap => tap.number) == [3, 4, 6, 9]
  })
}

test "a renumbering that races a pitch is either saved before it or refused" {
  play(() => {
    b = brewery()
    (id, opening) = (tap_at(b.bo, b.fleece, 1).id, pitching(b.ann, b.fleece, 1, "Curlew"))
    renumbering = Server.taps.relabel(id, Edit.of(TapLabel { number: 1 }, TapLabel { number: 9 }))
    simulate(only: [], () => {
      (reply, once_pitched) = tasks.all(
        () => b.bo.post_call(renumbering),
        () => {
          _ = b.ann.send(opening)
          pitched_number(b.ann, b.fleece)
        },
      )

      expect (reply.status(), once_pitched) is (200, 9) | (403, 1)
      expect pitched_number(b.bo, b.fleece) == once_pitched
    })
  })
}

fn pitched_number(client: TestClient, pub_id: Str) -> Int {
  listed = client.send(Server.taps.at_pub(pub_id))
  listed.first_where(tap => tap.pitch is not none)?.number else panic("there's no open pitch")
}

test "saying where a tap is leaves its history and its waiting win alone" {
  play(() => {
    var b = brewery()
    win(b.ann, b.fleece, 1, "Curlew")
    b.pass_days(4)
    reading = Server.diary.at_pub(b.fleece, 50)
    entries = b.ann.send(reading)
    relabel_tap(b.bo, b.fleece, 1, TapLabel { number: 1, place: "Back bar" })
    tap = tap_at(b.ann, b.fleece, 1)
    expect tap.place == "Back bar" and tap.beer?.name == "Curlew"
    expect tap.progress == :waiting(march(29)) and b.ann.send(reading) == entries

    b.pass_days(24)
    expect visit(b.bo, b.fleece) == (1, 0)
    by_rep = b.bo.send(Server.scoreboard.figures(:all_time)).by_rep
    expect by_rep.map(line => "{line.name} {line.net}") == ["Ann 1"]
  })
}
