// What becomes of a manager's invitations when they're disabled or made a rep.
import server/scenarios { TestClient, anonymous, checkpoint, consistently, wait }
import ./account { mailed_code, signed_in }
import ./main { play }
import ./people { id_of, invited, joins, send_invitation }
import ./reset

with scenarios

fn still_invited(manager: TestClient) -> List<Text> {
  manager.send(Server.people.list()).filter(it => it.is_invited).map(it => copy it.name)
}

test "disabling a manager withdraws their invitations for good, and nobody else's" {
  play(() => {
    ((max, _), (mo, mo_id)) = (invited("Max", :manager), invited("Mo", :manager))
    (cy, di) = (send_invitation(mo, "Cy", :manager), send_invitation(mo, "Di"))
    expect joins(send_invitation(mo, "Ed"))
    flo = send_invitation(max, "Flo")

    max.send(Server.people.set_disabled(mo_id, true))
    expect not joins(cy) and not joins(di)
    expect max.send(Server.people.list()).map(it => it.name)
      == ["Sales manager", "Max", "Mo", "Ed", "Flo"]
    expect signed_in("Ed").send(Server.account.me()).name == "Ed"
    expect joins(flo)

    wait(11m)  // Nobody is mailed twice in ten minutes.
    since = checkpoint()
    for name in ["cy", "di", "ed"] {
      anonymous().send(Server.reset.send_link("{name}@example.com"))
    }

    _ = mailed_code("Ed", since)
    expect consistently(20s, () => since.outgoing_calls("MAIL").size == 1)

    max.send(Server.people.set_disabled(mo_id, false))
    expect not joins(cy)
    expect joins(send_invitation(max, "Di")) and not joins(di)
  })
}

test "making a manager a rep withdraws the invitations that they sent last" {
  play(() => {
    ((max, _), (mo, mo_id)) = (invited("Max", :manager), invited("Mo", :manager))
    (cy, _) = (send_invitation(mo, "Cy"), send_invitation(mo, "Di"))
    di = send_invitation(max, "Di")
    max.send(Server.people.set_role(mo_id, :rep))
    expect not joins(cy)
    expect still_invited(max) == ["Di"]
    expect joins(di)
  })
}
