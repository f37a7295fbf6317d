// The dialogs that add a tap and edit one.
import editing { Draft }
import widgets/dialog
import widgets/toasts
import ../../src/beers { TypedBeer }
import ../../src/taps { ShownTap, TapLabel }
import ./beer_picker { BeerPicker }
import ./layout { Field }

// This stays open, so that a rep can work along the bar.
pub view NewTapDialog(pub_id: Text, next_number: Int, on.close) {
  var added = 0
  var draft = Draft<TypedBeer>.blank()

  <dialog.Dialog aria-label="New tap" on.close={on.close()}>
    // allow(unchecked-edit): The number is only a suggestion for a tap that isn't saved yet.
    <form
      edits={edit @draft}
      key={@added}
      on.submit={
        _ = await Server.taps.add(pub_id, form)
        toasts.show("The tap has been added.", kind: :success, duration: 2s)
        form.reset()
        @added += 1
      }
    >
      <h2>"New tap"</h2>
      <BeerPicker
        label="Beer"
        typed={edit @draft}
        placeholder="Leave blank if it's empty"
        autofocus
      />
      <div class="pair">
        <Field label="Number" name="number" type="number" value="{next_number}" required/>
        <Field label="Where it is" name="place" placeholder="Back bar, cask"/>
      </div>
      <footer>
        <button type="button" on.click={on.close()}>"Done"</button>
        <button class="primary">"Add tap"</button>
      </footer>
    </form>
  </dialog.Dialog>
}

pub view EditTapDialog(tap: ShownTap, on.close) {
  var draft = Draft.of(TapLabel { number: tap.number, place: tap.place })

  <dialog.Dialog aria-label="Edit this tap" on.close={on.close()}>
    <form
      edits={edit @draft}
      key={tap.id}
      on.submit={
        await Server.taps.relabel(tap.id, form)
        on.close()
      }
    >
      <h2>"Edit this tap"</h2>
      <div class="pair">
        <Field label="Number" type="number" value={edit @draft.number} required/>
        <Field label="Where it is" value={edit @draft.place}/>
      </div>
      <p class="muted">"If its beer has changed, log a visit."</p>
      <footer>
        if tap.may_remove {
          <button type="button" class="danger start" on.click={await Server.taps.remove(tap.id)}>
            "Remove tap"
          </button>
        }
        <button type="button" on.click={on.close()}>"Cancel"</button>
        <button class="primary">"Save"</button>
      </footer>
    </form>
  </dialog.Dialog>
}
