// The dialogs that add a beer and edit one.
import editing { Draft }
import widgets/dialog
import ../../src/beers { BeerDetails }
import ./layout { Field }

pub view NewBeerDialog(is_manager: Bool, on.close) {
  var draft = Draft<BeerDetails>.blank()

  <dialog.Dialog aria-label="New beer" on.close={on.close()}>
    <form
      edits={edit @draft}
      key={1}
      on.submit={
        _ = await Server.beers.add(form)
        form.reset()
        on.close()
      }
    >
      <h2>"New beer"</h2>
      <BeerFields details={edit @draft} may_be_ours={is_manager}/>
      <footer>
        <button type="button" on.click={on.close()}>"Cancel"</button>
        <button class="primary">"Add beer"</button>
      </footer>
    </form>
  </dialog.Dialog>
}

pub view EditBeerDialog(id: Text, on.close) {
  live details = Server.beers.details(id)

  <dialog.Dialog aria-label="Edit this beer" on.close={on.close()}>
    if @details is some(saved) {
      <EditBeerForm id={id} details={saved} on.close={on.close()}/>
    }
  </dialog.Dialog>
}

view EditBeerForm(id: Text, details: BeerDetails, on.close) {
  var draft = Draft.of(details)

  <form
    edits={edit @draft}
    key={id}
    on.submit={
      await Server.beers.update(id, form)
      on.close()
    }
  >
    <h2>"Edit this beer"</h2>
    <BeerFields details={edit @draft} may_be_ours={true}/>
    <p class="muted">
      "If you change whose it is, every figure is worked out again, past ones too."
    </p>
    <footer>
      <button type="button" on.click={on.close()}>"Cancel"</button>
      <button class="primary">"Save"</button>
    </footer>
  </form>
}

view BeerFields(edit details: Draft<BeerDetails>, may_be_ours: Bool) {
  <Field label="Name" value={edit @details.name} required autofocus/>
  <label>
    "Whose is it?"
    <select value={edit @details.brewer} required>
      <option value="">"Choose…"</option>
      if may_be_ours { <option value="us">"Ours"</option> }
      <option value="rival">"A rival's"</option>
    </select>
  </label>
  if @details.brewer.rival.is_on() {
    <Field label="Brewery" value={edit @details.brewer.rival} required/>
  }
}
