// What the server does with a visit. The form has its own tests, in visit_form*.tests.
import calls { ExportCall }
import tasks
import server/scenarios { TestClient, kill, start }
import ./beers { beer_id, set_brewer }
import ./helpers { brewery, brewery_with, march }
import ./main { play }
import ./pitches { end_pitch, pitch, pitching, win }
import ./policy { set_wait }
import ./pubs { add_pub }
import ./taps { ShownTap, add_tap, tap_at }
import ./diary

with scenarios

// Every scene's call to log a visit is built here. `shown` is the taps as the rep's form has them.
pub fn logging(
  pub_id: Str,
  shown: [ShownTap],
  day: Date,
  findings: List<Finding>,
  given_up: List<Text> = [],
) -> ExportCall<VisitResult> {
  Server.visits.log(pub_id, Seen.of(shown.map(tap => tap.state)), day, findings, "", given_up)
}

// Each change is a tap's number and the beer that's on it, or "" if it's empty. `others` is the
// answer for the other taps, and `brewery` is for a beer that's new to the book.
pub fn visiting(
  client: TestClient,
  pub_id: Str,
  changes: [(Int, ShortText)] = [],
  on: Date? = none,
  others: Found = :same,
  brewery: ShortText = "",
  given_up: List<Text> = [],
) -> ExportCall<VisitResult> {
  shown = client.send(Server.taps.at_pub(pub_id))
  findings = shown.map(tap => match changes.first_where(change => change.0 == tap.number) {
    none => Finding { tap_id: tap.id, found: others }
    some((_, beer)) => Finding {
      tap_id: tap.id,
      found: if beer == "" { :empty } else { :changed },
      beer,
      brewery,
    }
  })

  logging(pub_id, shown, on else client.send(Server.policy.today()), findings, given_up)
}

// Returns how many wins it counted, and how many losses it found.
pub fn visit(
  client: TestClient,
  pub_id: Str,
  changes: [(Int, ShortText)] = [],
  on: Date? = none,
  others: Found = :same,
  brewery: ShortText = "",
) -> ignorable (Int, Int) {
  outcome = client.send(visiting(client, pub_id, changes, on, others, brewery))
  (outcome.counted, outcome.lost)
}

// A visit that finds these beers, from tap 1 up.
pub fn find(client: TestClient, pub_id: Str, bar: [ShortText]) -> ignorable (Int, Int) {
  visit(client, pub_id, List.filled_by(bar.size, at => (Int(at + 1), copy bar[at])))
}

test "a win counts at the first visit past the wait, by anyone, and a swap never does" {
  play(() => {
    var b = brewery()
    for number in [1, 2, 4] { win(b.ann, b.fleece, number, "Curlew") }
    b.pass_days(27)
    expect visit(b.ann, b.fleece) == (0, 0)
    b.pass_days(1)
    expect tap_at(b.ann, b.fleece, 1).progress == :waiting(march(29))
    expect visit(b.bo, b.fleece) == (1, 0)
    expect visit(b.ann, b.fleece) == (0, 0)
    expect tap_at(b.ann, b.fleece, 1).progress == :counted(march(29))
  })
}

test "a visit that finds a rival is a loss only if the tap had been ours" {
  play(() => {
    b = brewery()
    win(b.ann, b.fleece, 1, "Curlew")
    expect visit(b.bo, b.fleece, [(1, "Acorn"), (3, "Crown"), (4, "Crown")]) == (0, 0)
    expect tap_at(b.ann, b.fleece, 1).progress == :no_win
    expect visit(b.bo, b.fleece, [(2, "Crown")]) == (0, 1)
  })
}

test "no choice of date shortens the wait" {
  play(() => {
    var b = brewery()
    win(b.ann, b.fleece, 1, "Curlew")
    expect visit(b.ann, b.fleece, on: march(2)) fails e
      and e.message == "A visit can't be dated in the future."

    // This one is written up late. It was too early for the first win, and it starts the second.
    b.pass_days(30)
    expect visit(b.ann, b.fleece, [(3, "Curlew")], on: march(2)) == (0, 0)
    expect visit(b.ann, b.fleece) == (1, 0)
    expect tap_at(b.ann, b.fleece, 3).progress == :waiting(march(31 + 28))
    expect visit(b.ann, b.fleece, on: march(30)) fails e
      and e.message.starts_with("Tap 1 has a later record")
  })
}

test "a visit isn't dated more than 365 days back, whether or not it checked a tap" {
  play(() => {
    var b = brewery()
    too_old = "A visit can't be dated more than 365 days back."
    for day in [Date { year: 1, month: 1, day: 1 }, Date { year: 2026, month: 2, day: 28 }] {
      expect visit(b.ann, b.fleece, on: day, others: :unchecked) fails e
        and e.message == too_old
        and e.field == "day"
    }

    visit(b.ann, b.fleece, on: Date { year: 2026, month: 3, day: 1 }, others: :unchecked)

    // 2028 has a leap day, so a year is a day too long.
    b.pass_days(366)
    expect visit(b.ann, b.fleece, on: march(1)) fails e and e.message == too_old
    visit(b.ann, b.fleece, on: march(2))
  })
}

test "a new waiting period reaches the wins that are waiting, and leaves those that have counted" {
  play(() => {
    var b = brewery()
    win(b.ann, b.fleece, 1, "Curlew")
    b.pass_days(10)
    win(b.ann, b.fleece, 3, "Curlew")
    expect visit(b.ann, b.fleece) == (0, 0)
    set_wait(b.manager, 7)
    expect tap_at(b.ann, b.fleece, 1).progress == :waiting(march(8))
    expect visit(b.ann, b.fleece) == (1, 0)

    set_wait(b.manager, 60)
    expect tap_at(b.ann, b.fleece, 1).progress == :counted(march(11))
    expect tap_at(b.ann, b.fleece, 3).progress == :waiting(march(11 + 60))
  })
}

test "finding the pitched beer wins the pitch, and finding another of ours makes it a swap" {
  play(() => {
    b = brewery()
    for number in [1, 3] { pitch(b.ann, b.fleece, number, "Curlew") }
    visit(b.bo, b.fleece, [(1, "Curlew"), (3, "Drover")])
    expect tap_at(b.ann, b.fleece, 1).pitch is none
    expect tap_at(b.ann, b.fleece, 3).pitch?.stakes == some(:swap)
  })
}

test "a beer that was on before it was pitched doesn't win the pitch, once that's agreed" {
  play(() => {
    var b = brewery()
    b.pass_days(2)
    pitch(b.ann, b.fleece, 1, "Curlew")
    id = tap_at(b.bo, b.fleece, 1).pitch?.id else panic("Ann has pitched")
    expect visit(b.bo, b.fleece, [(1, "Curlew")], on: march(2)) fails e and e.code == "misses-pitch"
    _ = b.bo.send(visiting(b.bo, b.fleece, [(1, "Curlew")], on: march(2), given_up: [id]))
    expect end_pitch(b.ann, b.fleece, 1, :won) fails e
      and e.message == "Curlew is already on this tap."
  })
}

test "a win over a beer that turns out to be ours stops being one" {
  play(() => {
    b = brewery()
    win(b.ann, b.fleece, 1, "Curlew")
    set_brewer(b.manager, beer_id(b.ann, "Crown"), :us)
    expect tap_at(b.ann, b.fleece, 1).progress == :no_win
  })
}

test "a visit from a screen that's out of date doesn't undo a colleague's win" {
  play(() => {
    b = brewery()
    late = visiting(b.bo, b.fleece, [(1, "Crown")])
    win(b.ann, b.fleece, 1, "Curlew")
    expect b.bo.send(late) fails e
      and e.message.starts_with("Someone has just changed this pub's taps.")
  })
}

test "a visit can't report on another pub's tap, on one tap twice, or on a nameless beer" {
  play(() => {
    b = brewery()
    shown = b.ann.send(Server.taps.at_pub(b.fleece))
    own = Finding { tap_id: tap_at(b.ann, b.fleece, 1).id, found: :same }
    other = Finding { ..own, tap_id: add_tap(b.ann, add_pub(b.ann, "Bull"), 1, "Crown") }
    for second in [
      other,
      copy own,
      Finding { tap_id: tap_at(b.ann, b.fleece, 2).id, found: :changed },
    ] {
      expect b.ann.send(logging(b.fleece, shown, march(1), [copy own, second])) fails e
        and e.kind is :invalid
    }
  })
}

test "a visit leaves alone a tap that it doesn't list, or didn't check, whatever beer it names" {
  play(() => {
    b = brewery()
    shown = b.ann.send(Server.taps.at_pub(b.fleece))
    unchecked = Finding { tap_id: shown[1].id, found: :unchecked, beer: "Crown" }
    _ = b.ann.send(logging(b.fleece, shown, march(1), [unchecked]))
    expect b.ann.send(Server.taps.at_pub(b.fleece)) == shown
  })
}

test "a beer that a visit adds to the book has a name of up to 80 characters" {
  play(() => {
    b = brewery_with(["Crown", "Acorn"])
    (too_long, longest) = (ShortText("z".repeat(81)), ShortText("z".repeat(80)))
    expect visit(b.ann, b.fleece, [(1, too_long)], brewery: "Summit") fails e
      and e.message == "Keep a beer's name to 80 characters."
    visit(b.ann, b.fleece, [(1, longest)], brewery: "Summit")
    expect tap_at(b.ann, b.fleece, 1).beer is some(it)
      and it.name == longest
      and it.rival == "Summit"
  })
}

test "two reps who check a win at once count it once, and a restart keeps it" {
  play(() => {
    simulate(only: [], () => {
      var b = brewery()
      set_wait(b.manager, 1)
      win(b.ann, b.fleece, 1, "Curlew")
      b.pass_days(1)
      (reps, call) = ([copy b.ann, copy b.bo], visiting(b.ann, b.fleece))
      expect tasks.map_index(2, i => reps[i].send(call).counted).sum() == 1
      kill()
      start([])
      expect tap_at(b.ann, b.fleece, 1).progress == :counted(march(2))
    })
  })
}

test "a visit is saved once and whole, even if the server crashes or its disk fails" {
  play(() => {
    b = brewery()
    pitch(b.ann, b.fleece, 1, "Curlew")
    (same_call, call) = (
      b.bo.with_header("idempotency-key", "k1"),
      visiting(b.bo, b.fleece, [(1, "Curlew"), (2, "Acorn")]),
    )
    _ = simulate(() => same_call.post_call(call))
    expect same_call.send(call) == VisitResult { counted: 0, lost: 1 }
    entries = b.ann.send(Server.diary.at_pub(b.fleece, 20)).entries
    expect entries.count(entry => entry.what is :visited) == 1
    expect tap_at(b.ann, b.fleece, 1).pitch is none
  })
}

test "if a pitch is opened just as a backdated visit finds its beer, one of the two is refused" {
  play(() => {
    var b = brewery()
    b.pass_days(1)
    (opening, finding) = (
      b.ann.new_call(pitching(b.ann, b.fleece, 1, "Curlew")),
      b.bo.new_call(visiting(b.bo, b.fleece, [(1, "Curlew")], on: march(1))),
    )
    calls = each([copy opening, copy finding], [copy finding, copy opening])
    replies = simulate(only: [], () => tasks.map_index(2, i => calls[i].send()))
    expect replies.count(reply => reply.status() == 200) == 1
    tap = tap_at(b.ann, b.fleece, 1)
    expect (tap.pitch is none) == (tap.beer?.name == "Curlew")
  })
}
