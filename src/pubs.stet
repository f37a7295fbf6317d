// The list of pubs, which any rep can add to and correct.
import calls { Edit, Seen }
import fields
import time { Date }
import server/backend { Tx, User }
import ../share/names
import ./access
import ./counting { Pouring }
import ./rows { Name, Note, Pub, ShortText }
import ./state { State }
import ./story
import ./taps

pub data PubDetails { name: Name, town: Name, contact: ShortText = "", notes: Note = "" }

pub data ListedPub {
  key id: Text,
  name: Text,
  town: Text,
  bar: List<Pouring>,  // tap by tap
  ours: Int,
  rivals: Int,
  open_pitches: Int,
  last_visit: Date?,
}

pub ListedPub is fields.Fields

fn PubDetails.of_row(saved: Pub) -> PubDetails {
  PubDetails { name: saved.name, town: saved.town, contact: saved.contact, notes: saved.notes }
}

fn PubDetails.to_row(self) -> Pub {
  Pub { name: rows.tidy(@name), town: rows.tidy(@town), contact: @contact, notes: @notes }
}

export query list(_user: User, db: State) -> List<ListedPub> {
  db.pubs.all().to_list().map(((id, venue)) => listed(db, id, venue))
}

fn listed(db: State, id: Str, venue: Pub) -> ListedPub {
  tap_ids = taps.ids_at(db, id)
  bar = tap_ids.map(tap_id => story.pouring(db, taps.state_of(db, tap_id).beer_id))
  visits = db.visits.all_with_key(it => it.venue, id).values()
  ListedPub {
    id,
    name: venue.name,
    town: venue.town,
    ours: bar.count(pouring => pouring is :ours),
    rivals: bar.count(pouring => pouring is :rivals),
    open_pitches: tap_ids.sum(tap_id => db.pitches.count_by(it => it.open, tap_id)),
    last_visit: visits.filter(visit => visit.taken_back_by is none).map(visit => visit.day).max(),
    bar,
  }
}

export query details(user: User, db: State, id: Text) -> PubDetails {
  PubDetails.of_row(access.venue(db, user, id))
}

export mutation add(_user: User, edit db: State, edit tx: Tx, typed: PubDetails) -> Text {
  (id, venue) = (tx.new_id(), typed.to_row())
  names.check_has_key(venue.name, field: "name")
  check_not_listed(db, venue)
  db.pubs.insert(id, venue)
  id
}

export mutation update(
  user: User,
  edit db: State,
  id: Text,
  change: Edit<PubDetails>,
) -> PubDetails {
  saved = access.venue(db, user, id)
  venue = change.over(PubDetails.of_row(saved)).to_row()
  if venue.name != saved.name or venue.town != saved.town { access.check_may_rename(db, user, id) }
  if venue.name != saved.name { names.check_has_key(venue.name, field: "name") }
  if venue.identity() != saved.identity() { check_not_listed(db, venue) }
  db.pubs.put(id, venue)
  PubDetails.of_row(venue)
}

fn check_not_listed(db: State, venue: Pub) {
  if db.pubs.count_by(it => it.identity, venue.identity()) == 0 { return }
  other = copy db.pubs.all_with_key(it => it.identity, venue.identity()).values()[0]
  fail calls.invalid("{other.name} in {other.town} is already in the book.", field: "name")
}

// This is for a pub that was added by mistake.
export mutation remove(user: User, edit db: State, id: Text, seen: Seen<PubDetails>) {
  seen.check_unchanged(PubDetails.of_row(access.venue(db, user, id)))
  if db.taps.count_by(it => it.venue, id) > 0 or db.visits.count_by(it => it.venue, id) > 0 {
    fail calls.invalid("This pub has taps or visits, so it stays in the book.")
  }

  db.pubs.remove(id)
}
