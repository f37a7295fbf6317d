// One tap's line on the visit form.
import editing { Draft }
import time { Date }
import ../../src/taps { ShownTap }
import ../../src/visits { Found }
import ./beer_picker { BeerPicker }
import ./tap_card { Progress }
import ./visit_screen { Answer, answer_for }

pub view TapQuestion(tap: ShownTap, today: Date, edit answers: Draft<List<Answer>>) {
  live answered = answer_for(tap, @answers)

  // A waiting win has no answer filled in, so that nobody confirms one by just saving.
  live chosen: Found? = match @answered {
    :given(at) => @answers[at].found.value()
    :void => none
    :not_yet => if tap.progress is :waiting(_) { none } else { :same }
  }

  fn choose(found: Found) {
    @answers.retain(it => it.tap_id.text() != tap.id)
    @answers.push(Draft.of(Answer { tap_id: tap.id, beer_id: tap.state.beer_id, found }))
  }

  <div class="tap-question" role="group" aria-label="Tap {tap.number}">
    <input type="hidden" name="ticked[{tap.number}].tap_id" value={tap.id}/>
    <input type="hidden" name="ticked[{tap.number}].is_prefilled" value="{@answered is :not_yet}"/>
    <span class="tap-number" class.ours={tap.beer is some(beer) and beer.rival is none}>
      {tap.number}
    </span>
    <div class="asked">
      <strong>{tap.beer?.name else "Empty"}</strong>
      if tap.progress is :waiting(_) { <Progress progress={tap.progress} today={today}/> }
      if @answered is :void {
        <small role="alert">"This tap has changed since you answered for it."</small>
      }
      if not tap.place.is_blank() { <small>{tap.place}</small> }
      if tap.pitch is some(pitch) { <small>"{pitch.rep} is pitching {pitch.beer}"</small> }
    </div>
    <fieldset class="answers" name="ticked[{tap.number}].found" key={tap.state.beer_id}>
      for found in Found.all if found is not :empty or tap.beer is not none {
        <label>
          <input
            type="radio"
            name="ticked[{tap.number}].found"
            value={found.name}
            aria-label="Tap {tap.number}: {label_of(found)}"
            checked={@chosen == found}
            required
            on.change={choose(found)}
          />
          {label_of(found)}
        </label>
      }
    </fieldset>
    if @chosen == :changed and @answered is :given(at) {
      <div class="new-beer">
        <BeerPicker
          label="What's on tap {tap.number} now?"
          typed={edit @answers[at].typed}
          required
        />
      </div>
    }
  </div>
}

table label_of(found: Found) -> Str {
  :same      => "No change"
  :changed   => "New beer"
  :empty     => "Empty"
  :unchecked => "Not checked"
}
