// The scoreboard's two drawings.
import locale
import ../../src/pipeline { Upshot }
import ../../src/scoreboard { Month, Share }
import ./words { upshot_label }

table meaning(upshot: Upshot) -> Str {
  :counted => "taken from a rival, and confirmed"
  :waiting => "not yet confirmed by a visit"
  :swapped => "pushed out one of our own"
  :filled  => "took nothing from a rival"
  :moved   => "only came from another tap"
  :lapsed  => "came off before it counted"
  :lost    => "a rival took it back"
  else     => ""
}

// Splits the pitches that were won by what has become of them.
pub view UpshotBar(shares: List<Share>) {
  won = shares.sum(share => share.pitches)
  real = shares.first_where(share => share.upshot is :counted)?.pitches else 0

  <h2>
    if won == 0 {
      "No pitches won yet"
    } else {
      "{won.with_noun("pitch", "pitches")} won, {real} really won"
    }
  </h2>
  if won == 0 {
    <p class="muted">"This will split the period's won pitches into real gains and swaps."</p>
  } else {
    <div class="upshot-bar" aria-hidden="true">
      for share in shares key share.upshot {
        <span data-upshot={share.upshot.name} style.flex-grow="{share.pitches}"></span>
      }
    </div>
    <ul class="legend">
      for share in shares key share.upshot {
        <li data-upshot={share.upshot.name}>
          <b>{share.pitches}</b>
          <span>{upshot_label(share.upshot)} <small>" {meaning(share.upshot)}"</small></span>
        </li>
      }
    </ul>
  }
  <small class="aside">
    "This chart covers only the pitches won in this period, as they stand today, so it can differ "
    "from “Wins counted”, which has every win confirmed in the period, even one that was won "
    "earlier, had no pitch or has since been lost."
  </small>
}

// Gains go up from the line, and losses go down, on one scale.
pub view MonthChart(months: List<Month>) {
  up = max(1, months.map(month => month.counted).max() else 0)
  down = max(1, months.map(month => month.lost).max() else 0)

  <h2>"Counted and lost, by month"</h2>
  <ol class="months">
    for month in months key month.first_day {
      <li aria-label="{locale.date(month.first_day, :month_and_year)}: {month.counted} counted, {month.lost} lost">
        <div class="up" style.flex-grow="{up}"><Bar count={month.counted} most={up}/></div>
        <div class="down" style.flex-grow="{down}"><Bar count={month.lost} most={down}/></div>
        <small>{locale.date(month.first_day, :short_month)}</small>
      </li>
    }
  </ol>
}

view Bar(count: Int, most: Int) {
  if count > 0 {
    <span style.height="{count * 100 / most}%"><b>{count}</b></span>
  }
}
