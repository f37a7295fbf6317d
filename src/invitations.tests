// What becomes of a manager's invitations when they're disabled or made a rep.
import tasks
import test_tabs { css }
import server/scenarios { TestClient, anonymous, checkpoint, consistently, kill, start, wait }
import ./account { mailed_code, signed_in }
import ./main { play }
import ./older_books { open_older_book }
import ./people { id_of, invited, joins, send_invitation }
import ./reset
import ./roles { Role }

with scenarios

fn still_invited(manager: TestClient) -> List<Text> {
  manager.send(Server.people.list()).filter(it => it.is_invited).map(it => copy it.name)
}

test "disabling a manager withdraws their invitations for good, and nobody else's" {
  play(() => {
    ((max, _), (mo, mo_id)) = (invited("Max", :manager), invited("Mo", :manager))
    (cy, di) = (send_invitation(mo, "Cy", :manager), send_invitation(mo, "Di"))
    expect joins(send_invitation(mo, "Ed"))
    flo = send_invitation(max, "Flo")

    expect max.send(Server.people.set_disabled(mo_id, true)).map(it => it.name) == ["Cy", "Di"]
    expect not joins(cy) and not joins(di)
    expect max.send(Server.people.list()).map(it => it.name)
      == ["Sales manager", "Max", "Mo", "Ed", "Flo"]
    expect signed_in("Ed").send(Server.account.me()).name == "Ed"
    expect joins(flo)

    wait(11m)  // Nobody is mailed twice in ten minutes.
    since = checkpoint()
    for name in ["cy", "di", "ed"] {
      anonymous().send(Server.reset.send_link("{name}@example.com"))
    }

    _ = mailed_code("Ed", since)
    expect consistently(20s, () => since.outgoing_calls("MAIL").size == 1)

    expect max.send(Server.people.set_disabled(mo_id, false)).is_empty()
    expect not joins(cy)
    expect joins(send_invitation(max, "Di")) and not joins(di)
  })
}

test "making a manager a rep withdraws the invitations that they sent last" {
  play(() => {
    ((max, _), (mo, mo_id)) = (invited("Max", :manager), invited("Mo", :manager))
    (cy, _) = (send_invitation(mo, "Cy"), send_invitation(mo, "Di"))
    di = send_invitation(max, "Di")
    expect max.send(Server.people.set_role(mo_id, :rep)).map(it => it.name) == ["Cy"]
    expect not joins(cy)
    expect still_invited(max) == ["Di"]
    expect joins(di)
  })
}

test "Team says whose invitations were withdrawn, even if the reply is lost" with test_tabs {
  play(() => {
    ((max, _), (mo, _)) = (invited("Max", :manager), invited("Mo", :manager))
    _ = (
      send_invitation(mo, "Cy", :manager),
      send_invitation(mo, "Di"),
      send_invitation(max, "Flo"),
    )
    tab = max.open_tab("/people")
    tab.click("Disable manager@example.com")
    expect tab.count(css(".alert")) == 0

    tab.set_network(:lost_reply(1))
    tab.click(each("Disable mo@example.com", "Make mo@example.com a rep"))
    wait(1m)
    told: List<Text> = ["Cy (cy@example.com), as a manager", "Di (di@example.com), as a rep"]
    expect tab.texts(css(".alert li")) == told and tab.is_focused(css(".alert"))
    expect tab.texts(css(".list small"))
      == ["manager", "max", "mo", "flo"].map(it => "{it}@example.com")

    tab.type("Their name", "Di")
    tab.type("Their email", "di@example.com")
    tab.click("Invite")
    expect still_invited(max) == ["Flo", "Di"] and tab.texts(css(".alert li")) == told
  })
}

test "an invitation that's sent or accepted as its sender leaves is either withdrawn or in" {
  play(() => {
    (max, (mo, mo_id)) = (signed_in("manager"), invited("Mo", :manager))
    cy = send_invitation(mo, "Cy")
    leaving = each(Server.people.set_disabled(mo_id, true), Server.people.set_role(mo_id, :rep))
    simulate(only: [], () => {
      (told, has_joined, sent) = tasks.all(
        () => max.send(leaving).map(it => Text(it.name)),
        () => joins(cy),
        () => mo.post_call(Server.people.invite("Di", "di@example.com", :manager)),
      )

      expect sent.status() is 200 | 401 | 403
      expect told.has("Cy") != has_joined and told.has("Di") == (sent.status() == 200)
      expect still_invited(max).is_empty()
    })
  })
}

// ## A book that doesn't say who sent an invitation

const cys_older_code = "3b0f47ce896e36da6f8ee06c7465fban"

test "an older book's invitation is withdrawn when any manager is disabled, but not a rep" {
  play(() => {
    open_older_book(:before_inviters)
    max = signed_in("Max")
    expect still_invited(max) == ["Cy"]
    expect max.send(Server.people.set_disabled(id_of(max, "Bo"), true)).is_empty()
    expect still_invited(max) == ["Cy"]
    expect max.send(Server.people.set_disabled(id_of(max, "Mo"), true)).map(it => it.name) == ["Cy"]
    expect still_invited(max).is_empty() and not joins(cys_older_code)
  })
}

// ## Generated changes to the team, against a plain model

type Who = max | mo | bo | cy | di

// A turn picks one of the managers who can sign in.
type Turn = Int where 0 <= it <= 2

type Step =
  | invite(Turn, Who, Role)
  | accept(Who)
  | set_role(Turn, Who, Role)
  | set_disabled(Turn, Who, Bool)
  | delete(Turn, Who)
  | restart

type Steps = List<Step> where it.size <= 20

data Invite { sender: Who?, code: Text? }  // Disabling the invitee ends their code.
data Teammate { who: Who, role: Role, is_disabled: Bool = false, invite: Invite? = none }

// `codes` has every one that has been mailed.
data Team { people: List<Teammate>, codes: List<Text> }

fn Team.of_older_book() -> Team {
  Team {
    people: [
      Teammate { who: :max, role: :manager },
      Teammate { who: :mo, role: :manager },
      Teammate { who: :bo, role: :rep },
      Teammate { who: :cy, role: :manager, invite: Invite { sender: none, code: cys_older_code } },
    ],
    codes: [cys_older_code],
  }
}

fn Team.manager(self, turn: Turn) -> Who {
  able = @people.filter(it => it.role is :manager and it.invite is none and not it.is_disabled)
  able[turn % able.size].who
}

fn Team.position(self, who: Who) -> Size? { @people.find_where(it => it.who == who) }

// Returns whose invitations go when this person is disabled or given the other role.
fn Team.step_down(edit self, leaver: Teammate) -> List<Text> {
  if leaver.role is :rep or leaver.invite is not none { return [] }
  gone = @people.filter(
    it => it.invite is some(sent) and (sent.sender is none or sent.sender == leaver.who)
  )
  @people.retain(it => not gone.has(it))
  gone.map(it => Text(it.who.name))
}

fn Team.play(edit self, step: Step) {
  match step {
    :invite(turn, who, role) => {
      (by, at) = (@manager(turn), @position(who))
      if at is some(i) and (@people[i].invite is none or @people[i].is_disabled) { return }
      code = send_invitation(signed_in(by.name), who.name, role)
      @codes.push(code)
      invitee = Teammate { who, role, invite: Invite { sender: by, code } }
      if at is some(i) { @people[i] = invitee } else { @people.push(invitee) }
    }
    :accept(who) => {
      at = @position(who) else return
      expect joins(@people[at].invite?.code else return)
      @people[at].invite = none
    }
    :set_role(turn, who, role) => {
      (by, at) = (@manager(turn), @position(who) else return)
      was = copy @people[at]
      if by == who or role == was.role { return }
      client = signed_in(by.name)
      told = client.send(Server.people.set_role(id_of(client, who.name), role))
      @people[at].role = role
      expect told.map(it => it.name.lower_ascii()) == @step_down(was)
    }
    :set_disabled(turn, who, is_disabled) => {
      (by, at) = (@manager(turn), @position(who) else return)
      if by == who { return }
      client = signed_in(by.name)
      told = client.send(Server.people.set_disabled(id_of(client, who.name), is_disabled))
      @people[at].is_disabled = is_disabled
      if is_disabled and edit @people[at].invite is some(sent) { sent.code = none }
      gone = if is_disabled { @step_down(copy @people[at]) } else { [] }
      expect told.map(it => it.name.lower_ascii()) == gone
    }
    :delete(turn, who) => {
      at = @position(who) else return
      if @people[at].invite is none { return }
      client = signed_in(@manager(turn).name)
      client.send(Server.people.withdraw(id_of(client, who.name)))
      _ = @people.remove(at)
    }
    :restart => {
      kill()
      start([])
    }
  }
}

fn Team.compare(self) {
  listed = signed_in("manager").send(Server.people.list())[1..]
  expect listed.map(it => (it.name.lower_ascii(), it.role, it.is_invited, it.is_disabled))
    == @people.map(it => (Text(it.who.name), it.role, it.invite is not none, it.is_disabled))
}

test "a link works just while its sender has stayed a manager" (steps: Steps) {
  set_time_limit(5m)
  opening: List<Step> = [:invite(each(0, 1), :di, :manager)]
  play(() => {
    open_older_book(:before_inviters)
    var team = Team.of_older_book()
    for step in opening + steps {
      team.play(step)
      team.compare()
    }

    for code in team.codes {
      expect joins(code) == team.people.any(it => it.invite?.code == code)
    }
  })
}
