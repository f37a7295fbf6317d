// What the sales manager sets: how long a win must last, and the time zone that days are counted
// in.
import calls { Edit }
import time { Date }
import tzdata
import server/backend { Now, Staff, User }
import ./rows { Name, Settings, WaitingDays }
import ./state { State }

pub data Policy { waiting_days: WaitingDays, time_zone: Name }

export query current(_user: User, db: State) -> Policy {
  Policy { waiting_days: db.settings.waiting_days, time_zone: db.settings.time_zone }
}

export query today(_user: User, db: State, now: Now) -> Date { db.settings.today(now) }

export query time_zones(_staff: Staff) -> List<Text> { tzdata.names().sorted() }

export mutation update(_staff: Staff, edit db: State, change: Edit<Policy>) -> Policy {
  saved = Policy { waiting_days: db.settings.waiting_days, time_zone: db.settings.time_zone }
  typed = change.over(saved)
  if tzdata.load(typed.time_zone) is none {
    fail calls.invalid("Choose a time zone from the list.", field: "time_zone")
  }

  db.settings = Settings { waiting_days: typed.waiting_days, time_zone: typed.time_zone }
  typed
}
