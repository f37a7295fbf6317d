// The dialogs that open a pitch, hand it over and record its result.
import calls
import locale
import text_search
import widgets/dialog
import widgets/toasts
import ../../src/beers { ShownBeer }
import ../../src/handovers
import ../../src/people
import ../../src/pitches { ShownPitch }
import ../../src/story { Stakes }
import ../../src/taps { ShownTap }
import ./layout { Field }

pub view PitchDialog(tap: ShownTap, on.close) {
  live known = Server.beers.list()
  live offered = (@known else []).filter(beer => beer.rival is none and beer.id != tap.beer?.id)
  live decision = calls.deciding_on(tap.state)

  <dialog.Dialog aria-label="Pitch for tap {tap.number}" on.close={on.close()}>
    <form
      key={tap.id}
      on.submit={
        _ = await Server.pitches.open(@decision.seen, form)
        form.reset()
        on.close()
      }
    >
      <h2>"Pitch for tap {tap.number}"</h2>
      <StakesNotice stakes={tap.stakes} against={tap.beer}/>
      <label>
        "Our beer"
        <select name="beer_id" required>
          <option value="">"Choose…"</option>
          for beer in @offered { <option value={beer.id}>{beer.name}</option> }
        </select>
      </label>
      if @known is not none and @offered.is_empty() {
        <p class="muted">
          "There's no beer of ours to offer. A sales manager can add one under Beers."
        </p>
      }
      <label>
        "Terms offered"
        <textarea name="terms" placeholder="Only you and the managers see these."></textarea>
      </label>
      <footer>
        <button type="button" on.click={on.close()}>"Cancel"</button>
        <button class="primary">"Open pitch"</button>
      </footer>
    </form>
  </dialog.Dialog>
}

// `pitch` is a copy from when this was opened. So if it's closed or changes hands meanwhile, the
// dialog stays, and the server says why it refuses.
pub view HandOverDialog(pitch: ShownPitch, on.close) {
  live decision = calls.deciding_on(pitch.holding)
  live team = Server.people.list()
  live offered = (@team else [])
    .filter(it => not it.is_invited and not it.is_disabled and it.id != pitch.holding.rep_id)
    .sorted_by(it => text_search.fold(it.name))

  <dialog.Dialog aria-label="Hand over this pitch" on.close={on.close()}>
    <form
      key={pitch.id}
      on.submit={
        await Server.handovers.hand_over(@decision.seen, form)
        form.reset()
        toasts.show("The pitch has been handed over.", kind: :success)
        on.close()
      }
    >
      <h2>"Hand over this pitch"</h2>
      <PitchSummary pitch={pitch}/>
      <label>
        "Hand it to"
        <select name="to_id" required>
          <option value="">"Choose…"</option>
          for person in @offered { <option value={person.id}>{person.name}</option> }
        </select>
      </label>
      if @team is not none and @offered.is_empty() {
        <p class="muted">"There's nobody to hand it to. Invite someone under Team."</p>
      }
      if pitch.terms is some(terms) and not terms.is_blank() {
        <p class="muted">"Only {pitch.made_by} and the managers see its terms, whoever has it."</p>
      }
      <footer>
        <button type="button" on.click={on.close()}>"Cancel"</button>
        <button class="primary">"Hand it over"</button>
      </footer>
    </form>
  </dialog.Dialog>
}

// The button that records a pitch's result, with its dialog. That stays open if the pitch is handed
// to someone else meanwhile, so that the rep is told. `on.show` says whether it's open.
pub view ResultButton(pitch: ShownPitch, label: Str, on.show: Bool) {
  live decision = calls.deciding_on(pitch.state)
  var is_open = false

  fn show(is_shown: Bool) {
    @is_open = is_shown
    on.show(is_shown)
  }

  if pitch.may_decide {
    <button class="small" aria-label={label} on.click={show(true)}>"Record result"</button>
  }
  if @is_open {
    <dialog.Dialog aria-label="How did it go?" on.close={show(false)}>
      <form
        key={pitch.id}
        on.submit={
          await Server.pitches.decide(@decision.seen, form)
          toasts.show("The result is in the book.", kind: :success)
        }
      >
        <h2>"How did it go?"</h2>
        <ResultFields pitch={pitch}/>
        <footer>
          <button type="button" on.click={show(false)}>"Cancel"</button>
          <button class="primary">"Save result"</button>
        </footer>
      </form>
    </dialog.Dialog>
  }
}

view ResultFields(pitch: ShownPitch) {
  <PitchSummary pitch={pitch}/>
  <StakesNotice stakes={pitch.stakes} against={pitch.against}/>
  if pitch.terms is some(terms) and not terms.is_blank() {
    <p class="note muted">"Terms: {terms}"</p>
  }
  <fieldset name="outcome" class="choices">
    <label>
      <input type="radio" name="outcome" value="won" required/>"Won: {pitch.beer} is on the tap"
    </label>
    <label><input type="radio" name="outcome" value="declined"/>"They said no"</label>
    <label><input type="radio" name="outcome" value="withdrawn"/>"Withdrawn"</label>
  </fieldset>
  <Field label="A word for the next rep" name="remark"/>
}

view PitchSummary(pitch: ShownPitch) {
  <p class="muted">
    "{pitch.made_by} pitched {pitch.beer} on {locale.date(pitch.opened)}."
    if pitch.rep != pitch.made_by { " It was handed to {pitch.rep}." }
  </p>
}

view StakesNotice(stakes: Stakes, against: ShownBeer?) {
  match (stakes, against) {
    (:gain, some(beer)) => <p class="alert success">
      "A win would take this tap from {beer.name}, by {beer.rival else ""}."
    </p>
    (:gain, none) => <p class="alert success">
      "This tap is empty, but a rival had it last, so a win could count."
    </p>
    (:swap, _) => <p class="alert warning">
      "This would push out our own {against?.name else "beer"}, so it gains nothing."
    </p>
    (:fill, _) => <p class="alert">
      "This tap is empty, and wasn't a rival's, so it gains nothing from them."
    </p>
  }
}
