// One pub.
import icons { Icon }
import ../../src/pubs
import ./layout { Shell }
import ./pub_forms { EditPubDialog }

view PubScreen(id: Text) at "/pubs/{id}" in Shell {
  live details = await Server.pubs.details(id)
  var is_editing = false

  <title>{@details.name}</title>
  <header>
    <hgroup>
      <h1>{@details.name}</h1>
      <p>
        {@details.town}
        if not @details.contact.is_blank() { " · {@details.contact}" }
      </p>
    </hgroup>
    <button class="ghost" on.click={@is_editing = true}><Icon name={icons.pencil}/>"Edit"</button>
  </header>
  if not @details.notes.is_blank() { <p class="note">{@details.notes}</p> }
  if @is_editing {
    <EditPubDialog id={id} details={@details} on.close={@is_editing = false}/>
  }
}
