import server/scenarios
import ./helpers { busy_spring, march }
import ./main { play }

with scenarios

expect Period.last_30_days.includes(march(1), march(30))
expect not Period.last_30_days.includes(march(1), march(31))
expect Period.last_90_days.includes(march(1), march(90))
expect not Period.last_90_days.includes(march(1), march(91))
expect Period.this_year.includes(march(1), march(306))  // That's December 31st.
expect not Period.this_year.includes(march(306), march(307))

test "each table adds up to the total, whatever the period" {
  play(() => {
    manager = busy_spring().manager
    for (period, counted, lost) in [(Period.all_time, 5, 2), (Period.last_30_days, 1, 2)] {
      board = manager.send(Server.scoreboard.figures(period))
      expect (board.total.counted, board.total.lost, board.total.net)
        == (counted, lost, counted - lost)
      expect board.upshots.sum(share => share.pitches) == board.total.pitches_won
      for lines in [copy board.by_rep, copy board.by_beer, copy board.by_rival] {
        expect lines.sum(line => line.counted) == counted and lines.sum(line => line.lost) == lost
      }
    }
  })
}
