// The wins that need a return visit.
import time { Date }
import ../../share/names { no_pitch }
import ../../src/checks { Check }
import ../../src/policy
import ./layout { Shell }
import ./words { MineOrAll, short_date }

view ChecksScreen(edit mine: Bool = false) at "/checks" in Shell {
  live all = await Server.checks.list()
  live today = await Server.policy.today()
  live current = await Server.policy.current()
  live shown = @all.filter(check => check.is_mine or not @mine)

  <title>"Return checks"</title>
  <header>
    <hgroup>
      <h1>"Return checks"</h1>
      <p>
        "A win counts when a visit finds it still on after {@current.waiting_days.with_noun("day", "days")}."
      </p>
    </hgroup>
    <MineOrAll mine={edit @mine}/>
  </header>
  <section id="due">
    <h2>"Due now"</h2>
    <CheckList
      listed={@shown.filter(check => check.days_left <= 0)}
      today={@today}
      empty="No win is due for a check."
    />
  </section>
  <section id="coming">
    <h2>"Coming up"</h2>
    <CheckList
      listed={@shown.filter(check => check.days_left > 0)}
      today={@today}
      empty="No other win is waiting."
    />
  </section>
}

pub view CheckList(listed: List<Check>, today: Date, empty: Str) {
  if listed.is_empty() {
    <p class="empty">{empty}</p>
  } else {
    <ul class="list errands">
      for check in listed {
        <li>
          <div>
            <a href="/pubs/{check.at.pub_id}">{check.at.name}</a>
            <span class="muted">" {check.at.town}, tap {check.at.tap}"</span>
            <small>
              "{check.beer} in place of {check.replaced} · {check.rep else no_pitch}, {short_date(check.won_on, today)}"
            </small>
          </div>
          <span class="badge" class.warning={check.days_left <= 0}>{when_due(check, today)}</span>
          if check.days_left <= 0 {
            <a
              class="button small"
              href="/pubs/{check.at.pub_id}/visit"
              aria-label="Check {check.at.name}, tap {check.at.tap}"
            >
              "Log a visit"
            </a>
          }
        </li>
      }
    </ul>
  }
}

fn when_due(check: Check, today: Date) -> Text {
  match check.days_left {
    0 => "Due today"
    1 => "Tomorrow"
    days if days < 0 => "Due {(-days).with_noun("day", "days")} ago"
    days => "In {days} days, {short_date(check.due, today)}"
  }
}
