// Every pub in the book, to search, sort and filter.
import icons { Icon }
import locale
import extra/data_table { DataTable, Query }
import ../../src/pubs { ListedPub }
import ./layout { Shell }
import ./pub_forms { NewPubDialog }

view PubsScreen(
  edit search: Text = "",
  edit filter: Text = "",
  edit sort: Text = "",
  edit page: Int = 1,
  edit page_size: Int = 25,
) at "/pubs" in Shell {
  live listed = await Server.pubs.list()
  live query = Query {
    search: @search,
    filter: @filter,
    sort: @sort,
    page: @page,
    page_size: @page_size,
  }

  live columns = [
    data_table.column("name", "Pub"),
    data_table.column("town", "Town", filter: true, cell_class: "card-top"),
    data_table.column("bar_view", "The bar", has_data: false),
    data_table.column("ours", "Ours", cell_class: "wide-only", searchable: false),
    data_table.column("rivals", "Rivals'", cell_class: "wide-only", searchable: false),
    data_table.column("open_pitches", "Open pitches", cell_class: "wide-only", searchable: false),
    data_table.column("last_visit", "Last visit", searchable: false),
  ]
  live table = data_table.table(
    @listed,
    venue => venue.id,
    @columns,
    @query,
    default_sort: "name",
    on.query: (@search, @filter, @sort, @page, @page_size) = value.parts(),
  )
  var is_adding = false

  <title>"Pubs"</title>
  <header>
    <hgroup><h1>"Pubs"</h1><p>"{@listed.size.with_noun("pub", "pubs")} in the book"</p></hgroup>
    <button class="primary" on.click={@is_adding = true}>
      <Icon name={icons.plus}/>"Add a pub"
    </button>
  </header>
  <DataTable table={@table} label="Pubs" empty="No pubs yet. Add the first one on your round.">
    view cell(venue, field) {
      match field {
        "name" => <a class="row-link" href="/pubs/{venue.id}">{venue.name}</a>
        "bar_view" => <MiniBar venue={venue}/>
        "last_visit" => if venue.last_visit is some(day) {
          {locale.date(day)}
        } else {
          <span class="muted">"Not yet"</span>
        }
        else => "{@table.cell_text(venue, field)}"
      }
    }
  </DataTable>
  if @is_adding { <NewPubDialog on.close={@is_adding = false}/> }
}

view MiniBar(venue: ListedPub) {
  <span class="mini-bar" role="img" aria-label="{venue.ours} of {venue.bar.size} taps are ours">
    for i, pouring in venue.bar key i { <span data-pouring={pouring.name}></span> }
  </span>
}
