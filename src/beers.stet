// The beers that the book knows: ours, which a manager lists, and the rivals' that reps come
// across.
import calls { Edit }
import fields
import server/backend { Staff, Tx, User }
import ../share/names { find_typed, name_key }
import ./access
import ./rows { Beer, Brewer, Name, ShortText }
import ./state { State }
import ./taps

pub data BeerDetails { name: Name, brewer: Brewer }

// `rival` is the brewery's name, or none for one of ours.
pub data ShownBeer { key id: Text, name: Text, rival: Text? }

// `taps` is how many are pouring it today.
pub data StockedBeer { key id: Text, name: Text, rival: Text?, taps: Int }

pub StockedBeer is fields.Fields

pub fn shown(db: State, id: Str) -> ShownBeer {
  beer = db.beers.get(id) else panic("a beer is never removed")
  rival: Text? = if beer.brewer is :rival(brewery) { brewery } else { none }
  ShownBeer { id, name: beer.name, rival }
}

// In the order of their names.
export query list(_user: User, db: State) -> List<ShownBeer> {
  db.beers.all_by(it => it.name).keys().map(id => shown(db, id))
}

export query stocked(user: User, db: State) -> List<StockedBeer> {
  var counts = Map<Text, Int>()
  for tap_id in db.taps.all().keys() {
    if taps.state_of(db, tap_id).beer_id is some(id) { counts.get_or_insert(id, 0) += 1 }
  }

  list(user, db).map(beer => StockedBeer {
    id: beer.id,
    name: beer.name,
    rival: beer.rival,
    taps: counts.get(beer.id) else 0,
  })
}

export query details(user: User, db: State, id: Text) -> BeerDetails {
  beer = access.beer(db, user, id)
  BeerDetails { name: beer.name, brewer: beer.brewer }
}

export mutation add(user: User, edit db: State, edit tx: Tx, typed: BeerDetails) -> Text {
  access.check_may_add_beer(user, typed.brewer)
  (id, beer) = (tx.new_id(), typed.to_row())
  names.check_has_key(beer.name, field: "name")
  check_not_listed(db, beer.name)
  db.beers.insert(id, beer)
  id
}

export mutation update(
  _staff: Staff,
  edit db: State,
  id: Text,
  change: Edit<BeerDetails>,
) -> BeerDetails {
  saved = db.beers.get(id) else fail calls.not_found("That beer isn't in the book.")
  beer = change.over(BeerDetails { name: saved.name, brewer: saved.brewer }).to_row()
  if beer.name != saved.name { names.check_has_key(beer.name, field: "name") }
  if name_key(beer.name) != name_key(saved.name) { check_not_listed(db, beer.name) }
  if beer.brewer != :us and db.pitches.count_by(it => it.beer, id) > 0 {
    fail calls.invalid("{saved.name} has been pitched, so it has to stay one of ours.")
  }

  db.beers.put(id, beer)
  BeerDetails { name: beer.name, brewer: beer.brewer }
}

// A beer as a rep has typed it at the bar. `brewery` is only needed if it's new to the book.
pub data TypedBeer { beer: ShortText = "", brewery: ShortText = "" }

// Returns the beer's id, or none for a blank. A name that's unknown may be a slip for one of ours,
// which would show as a loss, so it's only added if the rep has also said which rival brews it.
pub fn find_or_add(edit db: State, edit tx: Tx, typed: TypedBeer) -> Text? {
  claim if succeeds { only_adds_rivals(old db, db) }
  claim if succeeds and result is some(id) { db.beers.row(id) is not none }

  if typed.beer.is_blank() { return none }
  if named(db, typed.beer) is some((id, _)) { return id }

  names.check_has_key(typed.beer)
  name = Name.of(typed.beer) else fail calls.invalid("Keep a beer's name to 80 characters.")
  brewery = Name.of(typed.brewery) else fail calls.invalid(
    "{name} isn't in the book. Pick a beer from the list, or say which rival brews it."
  )
  new_id = tx.new_id()
  db.beers.insert(new_id, Beer { name: rows.tidy(name), brewer: :rival(rows.tidy(brewery)) })
  new_id
}

pub spec fn only_adds_rivals(before: State, after: State) -> Bool {
  every id: Text {
    identical(after.beers.row(id), before.beers.row(id))
      or (before.beers.row(id) is none and after.beers.row(id)?.brewer is some(:rival(_)))
  }
}

// The beer that a typed name means, and its id. The index narrows them down in the same order as
// `list` has, so the page finds the same one.
pub fn named(db: State, name: Str) -> (Text, Beer)? {
  alike = db.beers.all_with_key(it => it.name, name_key(name)).to_list()
  alike[try find_typed(alike.map(((_, beer)) => Text(beer.name)), [name])[0]]
}

fn check_not_listed(db: State, name: Str) {
  (_, other) = named(db, name) else return
  fail calls.invalid(
    "{other.name} is already in the book. If this is another, add its brewery to the name.",
    field: "name",
  )
}

fn BeerDetails.to_row(self) -> Beer {
  brewer: Brewer = if @brewer is :rival(brewery) { :rival(rows.tidy(brewery)) } else { :us }
  Beer { name: rows.tidy(@name), brewer }
}
