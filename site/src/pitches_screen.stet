// The pitches that are open, and what came of the rest.
import time { Date }
import extra/data_table { FilterOption, Query }
import ../../src/pipeline { ClosedPitch, OpenPitch, Upshot }
import ../../src/pitches { ShownPitch }
import ../../src/policy
import ./layout { Shell }
import ./pitch_forms { HandOverDialog, ResultButton }
import ./words { MineOrAll, short_date, upshot_label, upshot_tone }

view PitchesScreen(
  edit mine: Bool = false,
  edit search: Text = "",
  edit filter: Text = "",
  edit sort: Text = "",
  edit page: Int = 1,
  edit page_size: Int = 25,
) at "/pitches" in Shell {
  live today = await Server.policy.today()
  live open = await Server.pipeline.open()
  live closed = await Server.pipeline.closed(@mine, Query {
    search: @search,
    filter: @filter,
    sort: @sort,
    page: @page,
    page_size: @page_size,
  })

  live query = Query {
    search: @search,
    filter: @filter,
    sort: @sort,
    page: @page,
    page_size: @page_size,
  }

  live columns = [
    data_table.column("at.name", "Pub"),
    data_table.column("beer", "Pitch", cell_class: "wrap"),
    data_table.column("rep", "Rep"),
    data_table.column("day", "Closed"),
    data_table.column("upshot", "What came of it", options: Upshot.all.map(it => FilterOption {
      value: it.name,
      label: upshot_label(it),
    })),
  ]
  live table = data_table.table(
    @closed.rows,
    pitch => pitch.id,
    @columns,
    @query,
    default_sort: "-day",
    server_total: @closed.total,
    is_loading: @closed.query != @query,
    on.query: (@search, @filter, @sort, @page, @page_size) = value.parts(),
  )

  <title>"Pitches"</title>
  <header><h1>"Pitches"</h1><MineOrAll mine={edit @mine}/></header>
  <OpenPitches all={@open} mine={@mine}/>
  <section>
    <h2>"Closed"</h2>
    <data_table.DataTable table={@table} label="Closed pitches" empty="No pitch has a result yet.">
      view cell(pitch, field) {
        <ClosedCell pitch={pitch} field={field} today={@today}/>
      }
    </data_table.DataTable>
  </section>
}

view OpenPitches(all: List<OpenPitch>, mine: Bool) {
  var handing: ShownPitch? = none

  <section id="open">
    <h2>"Open"</h2>
    if not all.any(it => it.is_mine or not mine) {
      <p class="empty">"No pitch is open. To make one, choose a tap on a pub's page."</p>
    }
    <ul class="list errands">
      for open in all {
        <OpenRow
          open={open}
          is_listed={open.is_mine or not mine}
          on.hand_over={@handing = open.pitch}
        />
      }
    </ul>
    if @handing is some(pitch) {
      <HandOverDialog pitch={pitch} on.close={@handing = none}/>
    }
  </section>
}

view OpenRow(open: OpenPitch, is_listed: Bool, on.hand_over) {
  var is_deciding = false

  // A pitch that's handed over doesn't leave "Mine" until its result's dialog has been closed.
  if not is_listed and not @is_deciding { return }

  (pitch, at) = (open.pitch, open.at)
  target = if pitch.against is some(beer) { "in place of {beer.name}" } else { "for an empty tap" }
  age = if open.days_open == 0 {
    "opened today"
  } else {
    "open for {open.days_open.with_noun("day", "days")}"
  }

  <li>
    <div>
      <a href="/pubs/{at.pub_id}">{at.name}</a>
      <span class="muted">" {at.town}, tap {at.tap}"</span>
      <small>"{pitch.beer} {target} · {pitch.rep}, {age}"</small>
      if pitch.terms is some(terms) and not terms.is_blank() {
        <small class="note">"Terms: {terms}"</small>
      }
    </div>
    match pitch.stakes {
      :gain => {}
      :swap => <span class="badge warning">"Only a swap"</span>
      :fill => <span class="badge">"Empty tap"</span>
    }
    <span class="row">
      if pitch.may_hand_over {
        <button
          class="small ghost"
          aria-label="Hand over the pitch for {at.name}, tap {at.tap}"
          on.click={on.hand_over()}
        >
          "Hand over"
        </button>
      }
      <ResultButton
        pitch={pitch}
        label="Record result for {at.name}, tap {at.tap}"
        on.show={@is_deciding = value}
      />
    </span>
  </li>
}

view ClosedCell(pitch: ClosedPitch, field: Str, today: Date) {
  match field {
    "at.name" => <span>
      <a class="row-link" href="/pubs/{pitch.at.pub_id}">{pitch.at.name}</a>
      <span class="muted">" tap {pitch.at.tap}"</span>
    </span>
    "beer" => <div>
      "{pitch.beer} " <span class="muted">"v. {pitch.against}"</span>
      if not pitch.remark.is_blank() { <small class="aside">{pitch.remark}</small> }
      if pitch.terms is some(terms) and not terms.is_blank() {
        <small class="aside">"Terms: {terms}"</small>
      }
    </div>
    "rep" => "{pitch.rep}"
    "day" => "{short_date(pitch.day, today)}"
    else => <span class="badge {upshot_tone(pitch.upshot)}">{upshot_label(pitch.upshot)}</span>
  }
}
