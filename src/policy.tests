import test_tabs { css }
import server/scenarios { TestClient, kill, move_clock, start, wait }
import ./account { signed_in }
import ./corrections { newest_entry }
import ./helpers { brewery, march }
import ./main { play }
import ./people { rep }
import ./pitches { end_pitch, pitch, win }
import ./taps { tap_at }
import ./visits { visit }
import ./checks
import ./pipeline
import ./scoreboard

with scenarios

pub fn set_wait(client: TestClient, waiting_days: WaitingDays) {
  was = client.send(Server.policy.current())
  _ = client.send(Server.policy.update(Edit.of(was, Policy { ..was, waiting_days })))
}

fn set_zone(client: TestClient, time_zone: Name) {
  was = client.send(Server.policy.current())
  _ = client.send(Server.policy.update(Edit.of(was, Policy { ..was, time_zone })))
}

test "a manager sets the waiting period, and a rep can only read it" with test_tabs {
  play(() => {
    (office, ann) = (signed_in("manager").open_tab("/rules"), rep("Ann"))
    expect office.is_visible("A win has to last 28 days.")
    office.type("Days that a win must last", "0")
    office.click("Save")
    expect office.is_visible("Enter a number of days from 1 to 365.")
    office.type("Days that a win must last", "42")
    office.click("Save")

    tab = ann.open_tab("/rules")
    expect tab.is_visible("A win has to last 42 days.") and not tab.is_visible("Save")
    expect set_wait(ann, 1) fails e and e.kind is :forbidden
  })
}

test "the date is the one in the brewery's time zone" {
  play(() => {
    manager = signed_in("manager")
    expect set_zone(manager, "Middle/Earth") fails e and e.kind is :invalid
    wait(16h)  // It's now one in the morning in London.
    expect "{manager.send(Server.policy.today())}" == "2027-03-02"
    set_zone(manager, "America/Denver")
    expect "{manager.send(Server.policy.today())}" == "2027-03-01"
  })
}

// ## When the date goes back

test "a tap's history stays in order if the clock is set back within a day" {
  play(() => {
    b = brewery()
    win(b.ann, b.fleece, 1, "Curlew")
    move_clock(-5h)
    if each(true, false) {
      kill()
      start([])
    }

    visit(b.bo, b.fleece, [(1, "Acorn")])
    expect tap_at(b.ann, b.fleece, 1).beer?.name == "Acorn"
    expect newest_entry(b.bo, b.fleece).who == "Bo"
    move_clock(-1h)
    win(b.ann, b.fleece, 1, "Drover")
    expect tap_at(b.ann, b.fleece, 1).beer?.name == "Drover"
    expect b.ann.send(Server.checks.list()).map(check => check.replaced) == ["Acorn"]
  })
}

test "nothing goes on a tap with an earlier date than its newest record" {
  play(() => {
    var b = brewery()
    pitch(b.ann, b.fleece, 1, "Curlew")
    wait(16h)  // It's now one in the morning on the 2nd.
    visit(b.bo, b.fleece)
    if each(true, false) { move_clock(-2h) } else { set_zone(b.manager, "America/Denver") }

    expect end_pitch(b.ann, b.fleece, 1, :won) fails e
      and e.message == "This tap has a record that's dated after today, so a win can't go in yet."
    expect visit(b.bo, b.fleece) fails e and e.message.starts_with("Tap 1 has a later record")
    expect visit(b.bo, b.fleece, on: march(2)) fails e
      and e.message == "A visit can't be dated in the future."

    wait(8h)
    end_pitch(b.ann, b.fleece, 1, :won)
    expect tap_at(b.ann, b.fleece, 1).progress == :waiting(march(30))
  })
}

test "setting the clock back doesn't undo a win that has counted" {
  play(() => {
    var b = brewery()
    win(b.ann, b.fleece, 1, "Curlew")
    b.pass_days(28)
    visit(b.bo, b.fleece)
    move_clock(-24h * 20)
    expect tap_at(b.ann, b.fleece, 1).progress == :counted(march(29))
    expect b.ann.send(Server.scoreboard.figures(:all_time)).total.net == 1
  })
}

test "a visit that finds the pitched beer today wins the pitch, though the clock has gone back" {
  play(() => {
    b = brewery()
    wait(16h)  // It's now one in the morning on the 2nd.
    pitch(b.ann, b.fleece, 1, "Curlew")
    move_clock(-2h)
    expect b.ann.send(Server.pipeline.open()).map(it => it.days_open) == [0]
    visit(b.bo, b.fleece, [(1, "Curlew")])
    expect b.ann.send(Server.checks.list()).map(check => check.rep else "No pitch") == ["Ann"]
  })
}

test "What counts explains how beers are followed" with test_tabs {
  play(() => {
    tab = brewery().ann.open_tab("/rules")
    expect tab.texts(css(".rules strong"))[4..] == [
      "The book follows beers that move.",
      "What matters is what finally came off.",
      "A win can turn out to be a swap.",
    ]
  })
}
