// The form that a rep fills in at the bar.
import calls
import drafts
import editing { Draft }
import form_state
import locale
import router
import tab as browser_tab
import time { Date }
import widgets/dialog
import widgets/toasts
import ../../share/names { Lookup }
import ../../share/moves { Checked }
import ../../share/visit_dates
import ../../src/beers { ShownBeer, TypedBeer }
import ../../src/policy
import ../../src/pubs
import ../../src/rows { Note }
import ../../src/taps { ShownTap }
import ../../src/visits { Finding, Found, MissedPitch, VisitResult }
import ./beer_picker { BeerPicker }
import ./layout { Field, Shell }
import ./tap_card { Progress }
import ./words { short_date }

// `taps` has only the ones that the rep has answered for.
data Answers { day: Date, taps: List<Answer> = [], note: Note = "" }

// `beer_id` is what the tap was shown to be pouring. The answer is void if that has changed since.
data Answer { key tap_id: Text, beer_id: Text?, found: Found, typed: TypedBeer = TypedBeer {} }

view VisitScreen(id: Text) at "/pubs/{id}/visit" in Shell {
  live details = await Server.pubs.details(id)
  live at_pub = await Server.taps.at_pub(id)
  live today = await Server.policy.today()
  live decision = calls.deciding_on(@at_pub.map(tap => tap.state))

  // The date stops following today's at the first answer. A later one could count a win too soon.
  var draft = Draft<Answers>.blank().preset((edit new) => new.day.set(@today))

  // `ticked` is read from the radio buttons, so what's saved is what the rep can see. Returns none
  // if they go back. The server says when to ask, since the form may not have heard of a pitch.
  fn save(answers: Answers, ticked: List<Finding>) -> VisitResult? {
    findings = ticked.map(finding => with_beer(finding, answers.taps))
    (seen, day) = (copy @decision.seen, answers.day)
    var given_up = List<Text>()
    loop {
      return await Server.visits.log(id, seen, day, findings, answers.note, given_up) catch e {
        if e.code != "misses-pitch" { fail e }
        missed = await Server.visits.missed_pitches(day, findings)
        if missed.all(pitch => given_up.has(pitch.id)) { fail e }
        if not await agrees_to_give_up(missed, day, @today) { return none }
        given_up = missed.map(pitch => copy pitch.id)
        continue
      }
    }
  }

  task keep_answers {
    run while form_state.is_dirty("visit")

    await router.ask_before_leaving("Leave without saving this visit?")
  }

  <title>"Visit to {@details.name}"</title>
  <hgroup><h1>"What's on at {@details.name}?"</h1><p>{@details.town}</p></hgroup>
  <form
    id="visit"
    class="visit"
    edits={edit @draft}
    key={id}
    on.submit={
      outcome = await save(form) else return
      form.reset()
      toasts.show(summary(outcome), kind: :success)
      router.push("/pubs/{id}")
    }
  >
    <drafts.Autosave name="visit"/>
    for tap in @at_pub {
      <TapQuestion tap={tap} today={@today} answers={edit @draft.taps}/>
    }
    <MovesNotice
      at_pub={@at_pub}
      answers={@draft.taps}
      day={@draft.day.value() else @today}
      today={@today}
    />
    <div class="visit-notes">
      <Field label="Date of the visit" type="date" value={edit @draft.day} required/>
      <label>"Notes for the team" <textarea value={edit @draft.note}></textarea></label>
    </div>
    <footer>
      <DateNotice day={@draft.day.value()} today={@today}/>
      <button
        type="button"
        on.click={
          if form_state.is_dirty("visit")
              and not await dialog.confirm(
                "Discard this visit?",
                accept: "Discard",
                is_destructive: true,
              ) {
            return
          }

          form.reset()
          router.push("/pubs/{id}")
        }
      >
        "Cancel"
      </button>
      <button class="primary">"Save visit"</button>
    </footer>
  </form>
}

// `today` stands still while there's no signal, so this then goes by the device's clock.
view DateNotice(day: Date?, today: Date) {
  live policy = Server.policy.current()
  var device_today: Date? = none

  task follow_device_clock {
    run while not browser_tab.online

    loop {
      @device_today = locale.local_date(Clock.now(), @policy?.time_zone else "")
      await sleep(10s)
    }
  }

  now = if browser_tab.online { today } else { max(today, @device_today else today) }

  <div role="status">
    if day is some(dated) and dated != now {
      <strong class="old-date warning">
        "This visit is dated {short_date(dated, now)}, not today."
      </strong>
    }
  </div>
}

fn agrees_to_give_up(missed: [MissedPitch], day: Date, today: Date) -> Bool {
  openings = missed.map(it => {
    "{it.rep}'s pitch of {it.beer} for tap {it.tap} was opened on {short_date(it.opened, today)}."
  })

  pitches = if missed.size == 1 { "that pitch" } else { "those pitches" }
  await dialog.confirm(
    "Save this visit as dated {short_date(day, today)}?",
    detail: "{openings.join(" ")} This visit is dated {short_date(day, today)}, "
      + "so it won't win {pitches}, which will stay open.",
    accept: "Save as dated",
    decline: "Go back",
    is_destructive: true,
  )
}

fn summary(outcome: VisitResult) -> Text {
  var text = "The visit is in the book."
  if outcome.counted > 0 {
    text += " {outcome.counted.with_noun("win now counts", "wins now count")}."
  }

  if outcome.lost > 0 {
    text += " {outcome.lost.with_noun("tap", "taps")} lost to a rival."
  }

  text
}

fn with_beer(finding: Finding, answers: [Answer]) -> Finding {
  given = answers.first_where(it => it.tap_id == finding.tap_id) else return finding
  Finding { ..finding, beer: given.typed.beer, brewery: given.typed.brewery }
}

view TapQuestion(tap: ShownTap, today: Date, edit answers: Draft<List<Answer>>) {
  live position = @answers.find_where(it => it.tap_id.text() == tap.id)
  live is_void =
    @position is some(at) and @answers[at].beer_id.text() != (tap.state.beer_id else "")

  // A waiting win has no answer filled in, so that nobody confirms one by just saving.
  live chosen: Found? = if @position is some(at) {
    if @is_void { none } else { @answers[at].found.value() }
  } else if tap.progress is :waiting(_) {
    none
  } else {
    :same
  }

  fn choose(found: Found) {
    @answers.retain(it => it.tap_id.text() != tap.id)
    @answers.push(Draft.of(Answer { tap_id: tap.id, beer_id: tap.state.beer_id, found }))
  }

  <div class="tap-question" role="group" aria-label="Tap {tap.number}">
    <input type="hidden" name="ticked[{tap.number}].tap_id" value={tap.id}/>
    <input type="hidden" name="ticked[{tap.number}].is_prefilled" value="{@position is none}"/>
    <span class="tap-number" class.ours={tap.beer is some(beer) and beer.rival is none}>
      {tap.number}
    </span>
    <div class="asked">
      <strong>{tap.beer?.name else "Empty"}</strong>
      if tap.progress is :waiting(_) { <Progress progress={tap.progress} today={today}/> }
      if @is_void {
        <small role="alert">"This tap has changed since you answered for it."</small>
      }
      if not tap.place.is_blank() { <small>{tap.place}</small> }
      if tap.pitch is some(pitch) { <small>"{pitch.rep} is pitching {pitch.beer}"</small> }
    </div>
    <fieldset class="answers" name="ticked[{tap.number}].found" key={tap.state.beer_id}>
      for found in Found.all if found is not :empty or tap.beer is not none {
        <label>
          <input
            type="radio"
            name="ticked[{tap.number}].found"
            value={found.name}
            aria-label="Tap {tap.number}: {answer(found)}"
            checked={@chosen == found}
            required
            on.change={choose(found)}
          />
          {answer(found)}
        </label>
      }
    </fieldset>
    if @chosen == :changed and @position is some(at) {
      <div class="new-beer">
        <BeerPicker
          label="What's on tap {tap.number} now?"
          typed={edit @answers[at].typed}
          required
        />
      </div>
    }
  </div>
}

// The page works this out itself, so that it still does with no signal.
view MovesNotice(at_pub: List<ShownTap>, answers: Draft<List<Answer>>, day: Date, today: Date) {
  live known = Server.beers.list()
  live lookup = Lookup.of((@known else []).map(beer => beer.name))
  live moves = moves_found(at_pub, answers, @known else [], @lookup, day, today)

  <div role="status">
    if not @moves.is_empty() {
      <ul class="alert moves">
        for move in @moves { <li>{move}</li> }
      </ul>
    }
  </div>
}

fn moves_found(
  at_pub: [ShownTap],
  answers: Draft<List<Answer>>,
  known: [ShownBeer],
  lookup: Lookup,
  day: Date,
  today: Date,
) -> List<Text> {
  // Ids sort by when the taps were added.
  taps = at_pub.sorted_by(tap => tap.id[..])
  destinations = moves.destinations(taps.map(tap => {
    beer = beer_answered(tap, answers, known, lookup)
    wins_pitch = tap.pitch is some(pitch)
      and beer?.name == pitch.beer
      and not visit_dates.is_too_early_to_win(day, pitch.opened, today)
    Checked { before: tap.state.beer_id, after: beer?.id, wins_pitch }
  }))

  var moves = List<(Int, Text)>()
  for at, tap in taps {
    if destinations[at] is some(to) and tap.beer is some(beer) {
      moves.push(
        (tap.number, "{beer.name} has moved from tap {tap.number} to tap {taps[to].number}.")
      )
    }
  }

  moves.sorted().map(move => copy move.1)
}

// A beer that's new to the book can't have moved, so it's none, like an empty tap.
fn beer_answered(
  tap: ShownTap,
  answers: Draft<List<Answer>>,
  known: [ShownBeer],
  lookup: Lookup,
) -> ShownBeer? {
  at = answers.find_where(it => it.tap_id.text() == tap.id) else return tap.beer
  if answers[at].beer_id.text() != (tap.state.beer_id else "") { return tap.beer }
  name = answers[at].typed.beer.text()
  match answers[at].found.value() {
    some(:empty) => none
    some(:changed) if not name.is_blank() => known[try lookup.position_of(name)]
    else => tap.beer
  }
}

table answer(found: Found) -> Str {
  :same      => "No change"
  :changed   => "New beer"
  :empty     => "Empty"
  :unchecked => "Not checked"
}
