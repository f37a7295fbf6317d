// The dialog that adds taps. It stays open, so that a rep can work along the bar.
import widgets/dialog
import widgets/toasts
import ../../src/taps
import ./beer_picker { BeerPicker }
import ./layout { Field }

pub view NewTapDialog(pub_id: Text, next_number: Int, on.close) {
  var added = 0

  <dialog.Dialog aria-label="New tap" on.close={on.close()}>
    <form
      key={@added}
      on.submit={
        _ = await Server.taps.add(pub_id, form)
        toasts.show("The tap has been added.", kind: :success, duration: 2s)
        form.reset()
        @added += 1
      }
    >
      <h2>"New tap"</h2>
      <BeerPicker
        label="Beer"
        beer_field="beer"
        brewery_field="brewery"
        placeholder="Leave blank if it's empty"
        autofocus
      />
      <div class="pair">
        <Field label="Number" name="number" type="number" value="{next_number}" required/>
        <Field label="Where it is" name="place" placeholder="Back bar, cask"/>
      </div>
      <footer>
        <button type="button" on.click={on.close()}>"Done"</button>
        <button class="primary">"Add tap"</button>
      </footer>
    </form>
  </dialog.Dialog>
}
