// The scoreboard's tables.
import extra/data_table { Column }
import widgets/tabs
import ../../src/scoreboard { Scoreboard, Tally }
import ./words { signed }

type Grouping = rep | beer | rival

pub view Standings(board: Scoreboard) {
  var grouping = Grouping.rep
  live lines = match @grouping {
    :rep => board.by_rep
    :beer => board.by_beer
    :rival => board.by_rival
  }

  <section>
    <tabs.Tabs
      id="standings"
      aria-label="Standings"
      items={Grouping.all}
      selected={@grouping}
      on.select={@grouping = value}
    >
      view label(choice) { "By {choice.name}" }
    </tabs.Tabs>
    <tabs.Panel id="standings">
      <TallyTable key={@grouping} lines={@lines} grouping={@grouping}/>
      if @grouping is :rep and @lines.any(line => line.id.is_empty()) {
        <small class="aside">
          "“No pitch” is for taps that we had from the start, or that a landlord changed unasked."
        </small>
      }
    </tabs.Panel>
  </section>
}

view TallyTable(lines: List<Tally>, grouping: Grouping) {
  live columns = columns_for(grouping)
  live table = data_table.table(lines, line => line.id, @columns)

  <data_table.Table
    table={@table}
    label="By {grouping.name}"
    class="standings in-pane"
    empty="Nothing has changed hands in this period."
  >
    view cell(line, field) {
      match field {
        "net" => <b class.success={line.net > 0} class.danger={line.net < 0}>{signed(line.net)}</b>
        else => "{@table.cell_text(line, field)}"
      }
    }
  </data_table.Table>
  if @table.page_count > 1 { <data_table.Footer table={@table}/> }
}

fn columns_for(grouping: Grouping) -> List<Column> {
  title = match grouping {
    :rep => "Rep"
    :beer => "Our beer"
    :rival => "Rival"
  }

  shared: List<(Text, Text)> = [
    ("name", title),
    ("net", "Net"),
    ("counted", "Counted"),
    ("lost", "Lost"),
    ("waiting", "Waiting"),
  ]
  own: List<(Text, Text)> = match grouping {
    :rep => [("swaps", "Swaps"), ("pitches_won", "Pitches won")]
    :beer => [("swaps", "Swapped in"), ("pushed_out", "Pushed out")]
    :rival => []
  }

  (shared + own).map(((field, label)) => data_table.column(field, label))
}
