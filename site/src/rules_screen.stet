// What counts, in words, and the form where a manager sets the waiting period.
import editing { Draft }
import widgets/toasts
import ../../src/account
import ../../src/policy { Policy }
import ./layout { Field, Shell }

view RulesScreen() at "/rules" in Shell {
  live me = await Server.account.me()
  live current = await Server.policy.current()
  live wait = @current.waiting_days.with_noun("day", "days")

  <title>"What counts"</title>
  <h1>"What counts"</h1>
  <div class="columns top">
    <ol class="rules wide">
      <li>
        <strong>"Only a rival's tap can be won."</strong>
        "Putting one of our beers in place of another is a swap, and gains nothing."
      </li>
      <li>
        <strong>"A win has to last {@wait}."</strong>
        "The wait runs from the day that the win goes into the book."
      </li>
      <li>
        <strong>"Then someone has to go and look."</strong>
        "It counts at the first visit after the wait that finds our beer still on."
      </li>
      <li>
        <strong>"Losses come off the total."</strong>
        "A tap of ours that goes to a rival is one less. A win that never counted costs nothing."
      </li>
      <li>
        <strong>"The book follows beers that move."</strong>
        <span>
          "If one visit finds that a beer has left one tap and is newly on another, it has moved, "
          "and its win, its wait and its return check go with it. A pitch for the tap that it "
          "moved to is “Moved”, which is a pitch won and nothing more."
        </span>
      </li>
      <li>
        <strong>"What matters is what finally came off."</strong>
        <span>
          "If our beer pushes a rival's along, and that pushes out one of ours, it's a swap. So "
          "check every tap on the same visit, since a move that's split between two isn't seen."
        </span>
      </li>
      <li>
        <strong>"A win can turn out to be a swap."</strong>
        <span>
          "If the beer that it replaced is found on a tap of ours while the win is still on and "
          "waiting, nothing is lost and the win never counts. It's judged as if it had gone on that tap."
        </span>
      </li>
    </ol>
    if @me.is_manager { <PolicyForm current={@current}/> }
  </div>
}

view PolicyForm(current: Policy) {
  live zones = Server.policy.time_zones()
  var draft = Draft.of(current)

  <form
    class="card"
    edits={edit @draft}
    key={1}
    on.submit={
      await Server.policy.update(form)
      toasts.show("The settings have been saved.", kind: :success)
    }
  >
    <h2>"Settings"</h2>
    <Field
      label="Days that a win must last"
      type="number"
      value={edit @draft.waiting_days}
      required
    />
    <p class="muted">
      "Wins that are still waiting follow the new period. Those that have counted stay counted."
    </p>
    <label>
      "The brewery's time zone"
      <select value={edit @draft.time_zone}>
        for zone in @zones else [Text(current.time_zone)] { <option value={zone}>{zone}</option> }
      </select>
    </label>
    <button class="primary">"Save"</button>
  </form>
}
