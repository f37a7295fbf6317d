import test_tabs
import server/scenarios { TestClient, wait }
import ./account { signed_in }
import ./main { play }
import ./people { rep }

with scenarios

pub fn set_wait(client: TestClient, waiting_days: WaitingDays) {
  was = client.send(Server.policy.current())
  _ = client.send(Server.policy.update(Edit.of(was, Policy { ..was, waiting_days })))
}

fn set_zone(client: TestClient, time_zone: Name) {
  was = client.send(Server.policy.current())
  _ = client.send(Server.policy.update(Edit.of(was, Policy { ..was, time_zone })))
}

test "a manager sets the waiting period, and a rep can only read it" with test_tabs {
  play(() => {
    (office, ann) = (signed_in("manager").open_tab("/rules"), rep("Ann"))
    expect office.is_visible("A win has to last 28 days.")
    office.type("Days that a win must last", "0")
    office.click("Save")
    expect office.is_visible("Enter a number of days from 1 to 365.")
    office.type("Days that a win must last", "42")
    office.click("Save")

    tab = ann.open_tab("/rules")
    expect tab.is_visible("A win has to last 42 days.") and not tab.is_visible("Save")
    expect set_wait(ann, 1) fails e and e.kind is :forbidden
  })
}

test "the date is the one in the brewery's time zone" {
  play(() => {
    manager = signed_in("manager")
    expect set_zone(manager, "Middle/Earth") fails e and e.kind is :invalid
    wait(16h)  // It's now one in the morning in London.
    expect "{manager.send(Server.policy.today())}" == "2027-03-02"
    set_zone(manager, "America/Denver")
    expect "{manager.send(Server.policy.today())}" == "2027-03-01"
  })
}
