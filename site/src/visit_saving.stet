// Sending the visit form to the server, and asking first if its date would cost a pitch its win.
import calls { Seen }
import time { Date }
import widgets/dialog
import ../../src/taps { TapState }
import ../../src/visits { Finding, MissedPitch, VisitResult }
import ./visit_screen { Answer, Answers }
import ./words { short_date }

// `ticked` is read from the radio buttons, so what's saved is what the rep can see. Returns none if
// they go back. The server says when to ask, since the form may not have heard of a pitch. It may
// not have heard of today's date either, so `today` is only read then.
pub fn save(
  pub_id: Text,
  seen: Seen<List<TapState>>,
  today: fn() -> Date,
  answers: Answers,
  ticked: List<Finding>,
) -> VisitResult? {
  (findings, day) = (ticked.map(finding => with_beer(finding, answers.taps)), answers.day)
  var given_up = List<Text>()
  loop {
    return await Server.visits.log(pub_id, seen, day, findings, answers.note, given_up) catch e {
      if e.code != "misses-pitch" { fail e }
      missed = await Server.visits.missed_pitches(day, findings)
      if missed.all(pitch => given_up.has(pitch.id)) { fail e }
      if not await agrees_to_give_up(missed, day, today()) { return none }
      given_up = missed.map(pitch => copy pitch.id)
      continue
    }
  }
}

fn with_beer(finding: Finding, answers: [Answer]) -> Finding {
  given = answers.first_where(it => it.tap_id == finding.tap_id) else return finding
  Finding { ..finding, beer: given.typed.beer, brewery: given.typed.brewery }
}

fn agrees_to_give_up(missed: [MissedPitch], day: Date, today: Date) -> Bool {
  openings = missed.map(it => {
    "{it.rep}'s pitch of {it.beer} for tap {it.tap} was opened on {short_date(it.opened, today)}."
  })

  pitches = if missed.size == 1 { "that pitch" } else { "those pitches" }
  await dialog.confirm(
    "Save this visit as dated {short_date(day, today)}?",
    detail: "{openings.join(" ")} This visit is dated {short_date(day, today)}, "
      + "so it won't win {pitches}, which will stay open.",
    accept: "Save as dated",
    decline: "Go back",
    is_destructive: true,
  )
}

pub fn summary(outcome: VisitResult) -> Text {
  var text = "The visit is in the book."
  if outcome.counted > 0 {
    text += " {outcome.counted.with_noun("win now counts", "wins now count")}."
  }

  if outcome.lost > 0 {
    text += " {outcome.lost.with_noun("tap", "taps")} lost to a rival."
  }

  text
}
