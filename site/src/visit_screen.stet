// The form that a rep fills in at the bar.
import calls
import form_state
import router
import time { Date }
import widgets/toasts
import ../../src/policy
import ../../src/pubs
import ../../src/taps { ShownTap }
import ../../src/visits { Found, VisitResult }
import ./beer_picker { BeerPicker }
import ./layout { Field, Shell }
import ./tap_card { Progress }

view VisitScreen(id: Text) at "/pubs/{id}/visit" in Shell {
  live details = await Server.pubs.details(id)
  live at_pub = await Server.taps.at_pub(id)
  live today = await Server.policy.today()
  live decision = calls.deciding_on(@at_pub.map(tap => tap.state))

  task keep_answers {
    run while form_state.is_dirty("visit")

    await router.ask_before_leaving("Leave without saving this visit?")
  }

  <title>"Visit to {@details.name}"</title>
  <hgroup><h1>"What's on at {@details.name}?"</h1><p>{@details.town}</p></hgroup>
  <form
    id="visit"
    class="visit"
    key={id}
    on.submit={
      outcome = await Server.visits.log(id, @decision.seen, form)
      form.reset()
      toasts.show(summary(outcome), kind: :success)
      router.push("/pubs/{id}")
    }
  >
    for tap in @at_pub { <TapQuestion tap={tap} today={@today}/> }
    <div class="visit-notes">
      <Field label="Date of the visit" name="day" type="date" value="{@today}" required/>
      <label>"Notes for the team" <textarea name="note"></textarea></label>
    </div>
    <footer>
      <button type="button" on.click={router.push("/pubs/{id}")}>"Cancel"</button>
      <button class="primary">"Save visit"</button>
    </footer>
  </form>
}

fn summary(outcome: VisitResult) -> Text {
  var text = "The visit is in the book."
  if outcome.counted > 0 {
    text += " {outcome.counted.with_noun("win now counts", "wins now count")}."
  }

  if outcome.lost > 0 {
    text += " {outcome.lost.with_noun("tap", "taps")} lost to a rival."
  }

  text
}

view TapQuestion(tap: ShownTap, today: Date) {
  var is_changed = false

  // A waiting win has no answer filled in, so that nobody confirms one by just saving.
  live is_prefilled = tap.progress is not :waiting(_)

  <div class="tap-question" role="group" aria-label="Tap {tap.number}">
    <input type="hidden" name="findings[{tap.number}].tap_id" value={tap.id}/>
    <input type="hidden" name="findings[{tap.number}].is_prefilled" value="{@is_prefilled}"/>
    <span class="tap-number" class.ours={tap.beer is some(beer) and beer.rival is none}>
      {tap.number}
    </span>
    <div class="asked">
      <strong>{tap.beer?.name else "Empty"}</strong>
      if tap.progress is :waiting(_) { <Progress progress={tap.progress} today={today}/> }
      if not tap.place.is_blank() { <small>{tap.place}</small> }
      if tap.pitch is some(pitch) { <small>"{pitch.rep} is pitching {pitch.beer}"</small> }
    </div>
    <fieldset class="answers" name="findings[{tap.number}].found">
      for found in Found.all if found is not :empty or tap.beer is not none {
        <label>
          <input
            type="radio"
            name="findings[{tap.number}].found"
            value={found.name}
            aria-label="Tap {tap.number}: {answer(found)}"
            checked={found is :same and @is_prefilled}
            required
            on.change={@is_changed = found is :changed}
          />
          {answer(found)}
        </label>
      }
    </fieldset>
    if @is_changed {
      <div class="new-beer">
        <BeerPicker
          label="What's on tap {tap.number} now?"
          beer_field="findings[{tap.number}].beer"
          brewery_field="findings[{tap.number}].brewery"
          required
        />
      </div>
    }
  </div>
}

table answer(found: Found) -> Str {
  :same      => "No change"
  :changed   => "New beer"
  :empty     => "Empty"
  :unchecked => "Not checked"
}
