import calls { ExportCall }
import tasks
import test_tabs { css }
import server/scenarios { TestClient, wait }
import ./beers { beer_id, set_brewer }
import ./helpers { brewery }
import ./main { play }
import ./people { rep }
import ./taps { tap_at }

with scenarios

pub fn pitching(
  client: TestClient,
  pub_id: Str,
  number: Int,
  beer: Str,
  terms: Note = "",
) -> ExportCall<Text> {
  Server.pitches.open(Seen.of(tap_at(client, pub_id, number).state), beer_id(client, beer), terms)
}

pub fn pitch(client: TestClient, pub_id: Str, number: Int, beer: Str, terms: Note = "") {
  _ = client.send(pitching(client, pub_id, number, beer, terms))
}

pub fn deciding(client: TestClient, pub_id: Str, number: Int, outcome: Outcome) -> ExportCall<()> {
  open_pitch = tap_at(client, pub_id, number).pitch else panic("there's no open pitch")
  Server.pitches.decide(Seen.of(open_pitch.state), outcome)
}

pub fn end_pitch(client: TestClient, pub_id: Str, number: Int, outcome: Outcome) {
  client.send(deciding(client, pub_id, number, outcome))
}

pub fn win(client: TestClient, pub_id: Str, number: Int, beer: Str) {
  pitch(client, pub_id, number, beer)
  end_pitch(client, pub_id, number, :won)
}

test "a tap is taken until its pitch has a result, and only a win changes the beer" {
  play(() => {
    b = brewery()
    pitch(b.ann, b.fleece, 1, "Curlew")
    expect pitch(b.bo, b.fleece, 1, "Drover") fails e
      and e.message == "Ann already has an open pitch for this tap."
    expect pitch(b.ann, b.fleece, 1, "Drover") fails _
    pitch(b.bo, b.fleece, 3, "Drover")

    outcome = each(Outcome.won, Outcome.declined, Outcome.withdrawn)
    end_pitch(b.ann, b.fleece, 1, outcome)
    expect tap_at(b.bo, b.fleece, 1).beer?.name == if outcome is :won { "Curlew" } else { "Crown" }
    pitch(b.bo, b.fleece, 1, "Drover")
  })
}

test "of four reps who pitch for a tap at once, exactly one gets it" {
  play(() => {
    simulate(only: [], () => {
      b = brewery()
      reps = [copy b.ann, copy b.bo, rep("Cy"), rep("Di")]
      call = pitching(b.ann, b.fleece, 1, "Curlew")
      replies = tasks.map_index(reps.size, i => reps[i].post_call(call))
      expect replies.count(reply => reply.status() == 200) == 1
      expect replies.count(reply => reply.contains("already has an open pitch")) == 3
    })
  })
}

test "a pitch is for one of our beers that isn't on the tap, and that beer then stays ours" {
  play(() => {
    b = brewery()
    expect pitch(b.ann, b.fleece, 1, "Acorn") fails e
      and e.message == "Choose one of our own beers."
    expect pitch(b.ann, b.fleece, 2, "Drover") fails e
      and e.message == "Drover is already on this tap."
    pitch(b.ann, b.fleece, 2, "Curlew")
    expect set_brewer(b.manager, beer_id(b.ann, "Curlew"), :rival("Oak")) fails e
      and e.message == "Curlew has been pitched, so it has to stay one of ours."
  })
}

test "only its rep or a manager records a pitch's result, and only once" {
  play(() => {
    b = brewery()
    pitch(b.ann, b.fleece, 1, "Curlew")
    winning = deciding(b.ann, b.fleece, 1, :won)
    expect b.bo.send(winning) fails e and e.kind is :forbidden
    end_pitch(b.manager, b.fleece, 1, :withdrawn)
    expect b.ann.send(winning) fails e and e.message == "This pitch already has a result."
  })
}

test "a rep who still sees a rival on the tap is stopped from pitching against our own beer" {
  play(() => {
    b = brewery()
    late = pitching(b.bo, b.fleece, 1, "Drover")
    win(b.ann, b.fleece, 1, "Curlew")
    expect b.bo.send(late) fails e
      and e.message == "The beer on this tap has just changed. Look again."
  })
}

test "the terms of a pitch are shown to its rep and to managers, and not to another rep" {
  play(() => {
    b = brewery()
    pitch(b.ann, b.fleece, 1, "Curlew", "£80 a cask")
    terms = [copy b.ann, copy b.manager, copy b.bo].map(
      it => tap_at(it, b.fleece, 1).pitch?.terms else "hidden"
    )
    expect terms == ["£80 a cask", "£80 a cask", "hidden"]
  })
}

// ## Through the page

test "a rep pitches for a rival's tap and wins it, and it waits for a check" with test_tabs {
  play(() => {
    b = brewery()
    tab = b.ann.open_tab("/pubs/{b.fleece}")
    tab.click("Pitch for tap 1")
    expect tab.is_visible("A win would take this tap from Crown, by Northgate.")
    expect tab.texts(css("dialog option")) == ["Choose…", "Curlew", "Drover"]
    tab.type("Our beer", "Curlew")
    tab.type("Terms offered", "£80 a cask")
    tab.click("Open pitch")

    others = b.bo.open_tab("/pubs/{b.fleece}")
    expect others.is_visible("Ann is pitching Curlew")
    expect not others.is_visible("Pitch for tap 1")
      and not others.is_visible("Record result for tap 1")

    tab.click("Record result for tap 1")
    expect tab.is_visible("Terms: £80 a cask")
    tab.click("Won: Curlew is on the tap")
    tab.click("Save result")
    expect tab.texts(css(".clip strong")) == ["Curlew", "Drover", "Acorn", "Empty"]
    expect tab.texts(css(".tap .badge")) == ["Check from Mar 29"]
  })
}

test "a rep is warned that a swap or an empty tap gains nothing, and neither waits" with test_tabs {
  play(() => {
    b = brewery()
    tab = b.ann.open_tab("/pubs/{b.fleece}")
    tab.click("Pitch a swap for tap 2")
    expect tab.is_visible("This would push out our own Drover, so it gains nothing.")
    expect tab.texts(css("dialog option")) == ["Choose…", "Curlew"]
    tab.click("Cancel")
    tab.click("Pitch for tap 4")
    expect tab.is_visible("This tap is empty, and wasn't a rival's, so it gains nothing from them.")

    for number in [2, 4] { win(b.ann, b.fleece, number, "Curlew") }
    tab.reload()
    expect tab.texts(css(".clip strong")) == ["Crown", "Curlew", "Acorn", "Curlew"]
    expect tab.count(css(".tap .badge")) == 0
  })
}

test "a rep whose pitch arrives second is told whose it is" with test_tabs {
  play(() => {
    b = brewery()
    tab = b.bo.open_tab("/pubs/{b.fleece}")
    tab.click("Pitch for tap 1")
    tab.type("Our beer", "Drover")
    pitch(b.ann, b.fleece, 1, "Curlew")
    tab.click("Open pitch")
    expect tab.is_visible("Ann already has an open pitch for this tap.")
  })
}

test "a pitch is opened once, whatever the network does" with test_tabs {
  play(() => {
    b = brewery()
    tab = b.ann.open_tab("/pubs/{b.fleece}")
    tab.click("Pitch for tap 1")
    tab.type("Our beer", "Curlew")
    tab.set_network(each(:lost_request(1), :lost_reply(1), :repeat(5s)))
    tab.click("Open pitch")
    wait(45s)
    expect tab.is_visible("Ann is pitching Curlew") and tab.count(css("dialog")) == 0
  })
}
