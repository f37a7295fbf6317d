// The dialogs that add a pub and edit one.
import calls
import editing { Draft }
import router
import widgets/dialog
import ../../src/pubs { PubDetails }
import ./layout { Field }

pub view NewPubDialog(on.close) {
  var draft = Draft<PubDetails>.blank()

  <dialog.Dialog aria-label="New pub" on.close={on.close()}>
    <form
      edits={edit @draft}
      key={1}
      on.submit={
        id = await Server.pubs.add(form)
        form.reset()
        router.push("/pubs/{id}")
      }
    >
      <h2>"New pub"</h2>
      <PubFields details={edit @draft}/>
      <footer>
        <button type="button" on.click={on.close()}>"Cancel"</button>
        <button class="primary">"Add pub"</button>
      </footer>
    </form>
  </dialog.Dialog>
}

pub view EditPubDialog(id: Text, details: PubDetails, may_remove: Bool, on.close) {
  live decision = calls.deciding_on(details)
  var draft = Draft.of(details)

  <dialog.Dialog aria-label="Edit this pub" on.close={on.close()}>
    <form
      edits={edit @draft}
      key={id}
      on.submit={
        await Server.pubs.update(id, form)
        on.close()
      }
    >
      <h2>"Edit this pub"</h2>
      <PubFields details={edit @draft}/>
      <footer>
        if may_remove {
          <button
            type="button"
            class="danger start"
            on.click={
              await Server.pubs.remove(id, @decision.seen)
              router.replace("/pubs")
            }
          >
            "Remove pub"
          </button>
        }
        <button type="button" on.click={on.close()}>"Cancel"</button>
        <button class="primary">"Save"</button>
      </footer>
    </form>
  </dialog.Dialog>
}

view PubFields(edit details: Draft<PubDetails>) {
  <Field label="Name" value={edit @details.name} required autofocus/>
  <Field label="Town or district" value={edit @details.town} required/>
  <Field
    label="Who to ask for"
    value={edit @details.contact}
    placeholder="A name, and a phone number"
  />
  <label>
    "Notes"
    <textarea value={edit @details.notes} placeholder="Free of tie? Best day to call?"></textarea>
  </label>
}
