// The form that a rep fills in at the bar.
import calls
import drafts
import editing { Draft }
import form_state
import router
import time { Date }
import widgets/dialog
import widgets/toasts
import ../../src/beers { TypedBeer }
import ../../src/policy
import ../../src/pubs
import ../../src/rows { Note }
import ../../src/taps { ShownTap }
import ../../src/visits { Found }
import ./date_notice { DateNotice }
import ./layout { Field, Shell }
import ./moves_notice { MovesNotice }
import ./tap_question { TapQuestion }
import ./visit_saving

// A half-written visit is kept on the rep's device with these fields' names, and with the name and
// file of `Answer`. Renaming or moving them would lose it.
//
// `taps` has only the ones that the rep has answered for.
pub data Answers { day: Date, taps: List<Answer> = [], note: Note = "" }

// `beer_id` is what the tap was shown to be pouring. The answer is void if that has changed since.
pub data Answer { key tap_id: Text, beer_id: Text?, found: Found, typed: TypedBeer = TypedBeer {} }

// Whether the rep has answered for a tap. `at` is their answer's position.
pub type Answered = not_yet | void | given(at: Size)

pub fn answer_for(tap: ShownTap, answers: Draft<List<Answer>>) -> Answered {
  at = answers.find_where(it => it.tap_id.text() == tap.id) else return :not_yet
  if answers[at].beer_id.text() == (tap.state.beer_id else "") { :given(at) } else { :void }
}

view VisitScreen(id: Text) at "/pubs/{id}/visit" in Shell {
  live details = await Server.pubs.details(id)
  live at_pub = await Server.taps.at_pub(id)
  live today = await Server.policy.today()
  live decision = calls.deciding_on(@at_pub.map(tap => tap.state))

  // The date stops following today's at the first answer. A later one could count a win too soon.
  var draft = Draft<Answers>.blank().preset((edit new) => new.day.set(@today))

  task keep_answers {
    run while form_state.is_dirty("visit")

    await router.ask_before_leaving("Leave without saving this visit?")
  }

  <title>"Visit to {@details.name}"</title>
  <hgroup><h1>"What's on at {@details.name}?"</h1><p>{@details.town}</p></hgroup>
  <form
    id="visit"
    class="visit"
    edits={edit @draft}
    key={id}
    on.submit={
      outcome = await visit_saving.save(id, copy @decision.seen, () => @today, form) else return
      form.reset()
      toasts.show(visit_saving.summary(outcome), kind: :success)
      router.push("/pubs/{id}")
    }
  >
    <drafts.Autosave name="visit"/>
    for tap in @at_pub {
      <TapQuestion tap={tap} today={@today} answers={edit @draft.taps}/>
    }
    <MovesNotice
      at_pub={@at_pub}
      answers={@draft.taps}
      day={@draft.day.value() else @today}
      today={@today}
    />
    <div class="visit-notes">
      <Field label="Date of the visit" type="date" value={edit @draft.day} required/>
      <label>"Notes for the team" <textarea value={edit @draft.note}></textarea></label>
    </div>
    <footer>
      <DateNotice day={@draft.day.value()} today={@today}/>
      <button
        type="button"
        on.click={
          if form_state.is_dirty("visit")
              and not await dialog.confirm(
                "Discard this visit?",
                accept: "Discard",
                is_destructive: true,
              ) {
            return
          }

          form.reset()
          router.push("/pubs/{id}")
        }
      >
        "Cancel"
      </button>
      <button class="primary">"Save visit"</button>
    </footer>
  </form>
}
