// Our beers, and the rivals'.
import icons { Icon }
import extra/data_table
import ../../src/account
import ../../src/beers { StockedBeer }
import ./beer_forms { EditBeerDialog, NewBeerDialog }
import ./layout { Shell }

view BeersScreen() at "/beers" in Shell {
  live me = await Server.account.me()
  live all = await Server.beers.stocked()
  var is_adding = false
  var editing: Text? = none

  <title>"Beers"</title>
  <header>
    <h1>"Beers"</h1>
    <button class="primary" on.click={@is_adding = true}>
      <Icon name={icons.plus}/>"Add a beer"
    </button>
  </header>
  <OurBeers
    listed={@all.filter(beer => beer.rival is none)}
    may_edit={@me.is_manager}
    on.edit={@editing = value}
  />
  <RivalBeers
    listed={@all.filter(beer => beer.rival is not none)}
    may_edit={@me.is_manager}
    on.edit={@editing = value}
  />
  if @is_adding {
    <NewBeerDialog is_manager={@me.is_manager} on.close={@is_adding = false}/>
  }
  if @editing is some(id) { <EditBeerDialog id={id} on.close={@editing = none}/> }
}

view OurBeers(listed: List<StockedBeer>, may_edit: Bool, on.edit: Text) {
  live columns = [
    data_table.column("name", "Beer"),
    data_table.column("taps", "Taps pouring it", searchable: false),
    data_table.actions_column("Edit"),
  ]
  live table = data_table.table(listed, beer => beer.id, @columns, default_sort: "-taps")

  <section id="our-beers">
    <h2>"Ours"</h2>
    <data_table.Table
      table={@table}
      label="Our beers"
      empty="A sales manager has to list our beers before anyone can pitch."
    >
      view cell(beer, field) {
        match field {
          "actions" => if may_edit {
            <EditButton name={beer.name} on.click={on.edit(beer.id)}/>
          }
          else => "{@table.cell_text(beer, field)}"
        }
      }
    </data_table.Table>
    if @table.page_count > 1 { <data_table.Footer table={@table}/> }
  </section>
}

view RivalBeers(listed: List<StockedBeer>, may_edit: Bool, on.edit: Text) {
  live columns = [
    data_table.column("name", "Beer"),
    data_table.column("rival", "Brewery", filter: true),
    data_table.column("taps", "Taps pouring it", searchable: false),
    data_table.actions_column("Edit"),
  ]
  live table = data_table.table(listed, beer => beer.id, @columns, default_sort: "-taps")

  <section id="rival-beers">
    <h2>"Rivals'"</h2>
    <data_table.DataTable
      table={@table}
      label="Rivals' beers"
      empty="Rivals' beers are listed here as reps find them on the bar."
    >
      view cell(beer, field) {
        match field {
          "actions" => if may_edit {
            <EditButton name={beer.name} on.click={on.edit(beer.id)}/>
          }
          else => "{@table.cell_text(beer, field)}"
        }
      }
    </data_table.DataTable>
  </section>
}

view EditButton(name: Str, ...button) {
  <button class="ghost icon small" aria-label="Edit {name}" ...><Icon name={icons.pencil}/></button>
}
