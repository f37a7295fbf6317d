// The wins that are waiting for a visit to confirm them.
import time { Date }
import server/backend { Now, User }
import ./account
import ./beers
import ./counting
import ./state { State }
import ./story { Event }
import ./taps { Whereabouts }

// `rep` is none if the landlord put the beer on without a pitch.
pub data Check {
  key tap_id: Text,
  at: Whereabouts,
  beer: Text,
  replaced: Text,
  rep: Text?,
  is_mine: Bool,
  won_on: Date,
  due: Date,
  days_left: Int,  // This is 0 on the day that it's due, and negative after that.
}

// Each comes with the id of the tap that its beer is on now.
fn waiting_wins(db: State) -> List<(Text, Event)> {
  var wins = List<(Text, Event)>()
  for pub_id in db.pubs.all().keys() {
    for track in story.tracks_at(db, pub_id) {
      if story.latest_win_or_loss(story.events_of(track)) is some(event) and event.kind is :won {
        wins.push((track.tap_id(), event))
      }
    }
  }

  wins
}

// The one that has been due longest comes first.
export query list(user: User, db: State, now: Now) -> List<Check> {
  today = db.settings.today(now)
  waiting_wins(db)
    .map(((tap_id, win)) => shown(db, user, tap_id, win, today))
    .sorted_by(check => (check.days_left, check.at.name[..], check.at.tap))
}

export query due_count(_user: User, db: State, now: Now) -> Int {
  today = db.settings.today(now)
  waiting_wins(db).count(((_, win)) => story.due_date(db, win) <= today)
}

fn shown(db: State, user: User, tap_id: Str, win: Event, today: Date) -> Check {
  (rep_id, due) = (story.rep_id(db, win), story.due_date(db, win))

  // Another of our beers may have gone on since the win, and that's the one to look for.
  pouring_id = taps.state_of(db, tap_id).beer_id else panic("an empty tap's win has lapsed")
  Check {
    tap_id,
    at: taps.whereabouts(db, tap_id),
    beer: beers.shown(db, pouring_id).name,
    replaced: beers.shown(db, win.other_beer_id else panic("a win replaces a rival's beer")).name,
    rep: rep_id.map(id => Text(account.name_of(db, id))),
    is_mine: rep_id == user.id,
    won_on: win.day,
    due,
    days_left: counting.days_between(today, due),
  }
}
