// The moves that a visit's answers show, listed as the form is filled in.
import editing { Draft }
import time { Date }
import ../../share/moves { Checked }
import ../../share/names { find_typed }
import ../../share/visit_dates
import ../../src/beers { ShownBeer }
import ../../src/taps { ShownTap }
import ./visit_screen { Answer, answer_for }

// The page works this out itself, so that it still does with no signal.
pub view MovesNotice(at_pub: List<ShownTap>, answers: Draft<List<Answer>>, day: Date, today: Date) {
  live known = Server.beers.list()
  live lines = move_lines(at_pub, answers, @known else [], day, today)

  <div role="status">
    if not @lines.is_empty() {
      <ul class="alert moves">
        for line in @lines { <li>{line}</li> }
      </ul>
    }
  </div>
}

fn move_lines(
  at_pub: [ShownTap],
  answers: Draft<List<Answer>>,
  known: [ShownBeer],
  day: Date,
  today: Date,
) -> List<Text> {
  named = find_typed(known.map(beer => beer.name), answers.map(it => Text(it.typed.beer.text())))

  // Ids sort by when the taps were added.
  taps = at_pub.sorted_by(tap => tap.id[..])
  destinations = moves.destinations(taps.map(tap => {
    beer = beer_answered(tap, answers, known, named)
    wins_pitch = tap.pitch is some(pitch)
      and beer?.name == pitch.beer
      and not visit_dates.is_too_early_to_win(day, pitch.opened, today)
    Checked { before: tap.state.beer_id, after: beer?.id, wins_pitch }
  }))

  var lines = List<(Int, Text)>()
  for at, tap in taps {
    if destinations[at] is some(to) and tap.beer is some(beer) {
      lines.push(
        (tap.number, "{beer.name} has moved from tap {tap.number} to tap {taps[to].number}.")
      )
    }
  }

  lines.sorted().map(line => copy line.1)
}

// `named` has the position in `known` of each answer's beer. One that's new to the book can't have
// moved, so it's none, like an empty tap.
fn beer_answered(
  tap: ShownTap,
  answers: Draft<List<Answer>>,
  known: [ShownBeer],
  named: [Size?],
) -> ShownBeer? {
  :given(at) = answer_for(tap, answers) else return tap.beer
  match answers[at].found.value() {
    some(:empty) => none
    some(:changed) if not answers[at].typed.beer.text().is_blank() => known[try named[at]]
    else => tap.beer
  }
}
