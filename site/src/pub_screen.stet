// One pub: its taps, and its diary.
import icons { Icon }
import ../../src/policy
import ../../src/pubs
import ../../src/taps
import ./diary { PubDiary }
import ./layout { Shell }
import ./pub_forms { EditPubDialog }
import ./tap_card { TapCard }
import ./tap_form { NewTapDialog }

view PubScreen(id: Text) at "/pubs/{id}" in Shell {
  live details = await Server.pubs.details(id)
  live at_pub = await Server.taps.at_pub(id)
  live today = await Server.policy.today()
  var is_editing = false
  var is_adding_tap = false

  <title>{@details.name}</title>
  <header>
    <hgroup>
      <h1>{@details.name}</h1>
      <p>
        {@details.town}
        if not @details.contact.is_blank() { " · {@details.contact}" }
      </p>
    </hgroup>
    <button class="ghost" on.click={@is_editing = true}><Icon name={icons.pencil}/>"Edit"</button>
    <button on.click={@is_adding_tap = true}><Icon name={icons.plus}/>"Add a tap"</button>
    <a class="button primary" href="/pubs/{id}/visit">
      <Icon name={icons.clipboard_check}/>"Log a visit"
    </a>
  </header>
  if not @details.notes.is_blank() { <p class="note">{@details.notes}</p> }
  if @at_pub.is_empty() {
    <p class="empty">"Add this pub's taps, with the beer that's on each today."</p>
  }
  <ul class="bar" aria-label="Taps">
    for tap in @at_pub { <TapCard tap={tap} today={@today}/> }
  </ul>
  <PubDiary pub_id={id} today={@today}/>
  if @is_adding_tap {
    <NewTapDialog
      pub_id={id}
      next_number={(@at_pub.last()?.number else 0) + 1}
      on.close={@is_adding_tap = false}
    />
  }
  if @is_editing {
    <EditPubDialog
      id={id}
      details={@details}
      may_remove={@at_pub.is_empty()}
      on.close={@is_editing = false}
    />
  }
}
