// The first screen: how many taps have really been won.
import ../../src/checks
import ../../src/policy
import ../../src/scoreboard { Period, Scoreboard }
import ./charts { MonthChart, UpshotBar }
import ./checks_screen { CheckList }
import ./layout { Shell }
import ./standings { Standings }
import ./words { signed }

const most_checks = 4

table period_label(period: Period) -> Str {
  :last_30_days => "30 days"
  :last_90_days => "90 days"
  :this_year    => "This year"
  :all_time     => "All time"
}

view ScoreboardScreen(edit period: Period = :all_time) at "/" in Shell {
  live board = await Server.scoreboard.figures(@period)

  <title>"Scoreboard"</title>
  <header>
    <h1>"Scoreboard"</h1>
    <div class="segmented" role="group" aria-label="Period">
      for choice in Period.all {
        <button aria-pressed={choice == @period} on.click={@period = choice}>
          {period_label(choice)}
        </button>
      }
    </div>
  </header>
  if @board.all_taps == 0 {
    <FirstSteps/>
  } else {
    <Headline board={@board}/>
    <div class="panels">
      <div class="card stack" id="upshots"><UpshotBar shares={@board.upshots}/></div>
      <div class="card stack"><MonthChart months={@board.months}/></div>
    </div>
    <NextChecks/>
    <Standings board={@board}/>
  }
}

view Headline(board: Scoreboard) {
  total = board.total

  <dl class="headline">
    <div class="net"><dt>"Net taps gained from rivals"</dt><dd>{signed(total.net)}</dd></div>
    <div><dt>"Wins counted"</dt><dd>{total.counted}</dd></div>
    <div><dt>"Lost to rivals"</dt><dd>{total.lost}</dd></div>
    <div><dt>"Wins still waiting"</dt><dd>{total.waiting}</dd></div>
    <div>
      <dt>"Taps ours today"</dt><dd>{board.our_taps} <small>" of {board.all_taps}"</small></dd>
    </div>
  </dl>
}

view NextChecks() {
  live all = Server.checks.list()
  live today = Server.policy.today()

  <section id="due">
    if @all is some(listed) and @today is some(day) {
      <header>
        <h2>"Next return checks"</h2>
        if listed.size > most_checks { <a href="/checks">"See all {listed.size}"</a> }
      </header>
      <CheckList
        listed={listed[..min(most_checks, listed.size)]}
        today={day}
        empty="No win is waiting for a check."
      />
    }
  </section>
}

view FirstSteps() {
  <ol class="rules card">
    <li>
      <strong><a href="/beers">"List our beers"</a></strong>
      "A sales manager does this, so that the book can tell ours from a rival's."
    </li>
    <li>
      <strong><a href="/pubs">"Add a pub and its taps"</a></strong>
      "Note what's on each tap today. That's where the score starts from."
    </li>
    <li>
      <strong><a href="/rules">"Pitch, then go back and check"</a></strong>
      "A tap taken from a rival counts once a later visit finds it still ours."
    </li>
  </ol>
}
