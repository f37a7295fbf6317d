// The rows that the server saves. A form shows the message that follows each `where`.
import time { Date }
import tzdata
import unicode
import server/store
import ../share/names { name_key }

pub type UserName = Text
  where not it.is_blank() and it.char_count() <= 100, "Enter a name of up to 100 characters."

pub type Name = Text
  where not it.is_blank() and it.char_count() <= 80, "Enter a name of up to 80 characters."

pub type ShortText = Text where it.char_count() <= 120, "Keep this to 120 characters."
pub type Note = Text where it.char_count() <= 2_000, "Keep this to 2,000 characters."

// Takes off the spaces that a phone's keyboard adds, so that a town is listed under one spelling.
pub fn tidy(name: Name) -> Name { Name.of(Text(unicode.trim(name))) else name }

// ## Pubs

pub data Pub { name: Name, town: Name, contact: ShortText = "", notes: Note = "" }

// Two pubs are the same if these are equal. A second copy of a pub would have second copies of its
// taps, which two reps could then pitch for.
pub fn Pub.identity(self) -> (Text, Text) { (name_key(@name), name_key(@town)) }

// Neither this nor a beer's name is a unique key, since a book in which an earlier release let two
// spellings in has to open. `State.rules` stops any more.
pub data PubIndexes { identity: store.Index<(Text, Text)> }

pub PubIndexes is store.Indexes<Text, Pub> {
  fn add_keys(edit self, _id: Text, venue: Pub) { @identity.add(venue.identity()) }
}

// ## Beers

pub type Brewer = us | rival(Name)
pub data Beer { name: Name, brewer: Brewer }

pub data BeerIndexes { name: store.Index<Text> }

pub BeerIndexes is store.Indexes<Text, Beer> {
  fn add_keys(edit self, _id: Text, beer: Beer) { @name.add(name_key(beer.name)) }
}

// ## Taps

pub type TapNumber = Int where 1 <= it <= 999, "Enter a number from 1 to 999."

// `place` helps the next rep to find it, as in "Back bar". What it pours is in its sightings.
pub data Tap { pub_id: Text, number: TapNumber, place: ShortText = "" }

pub data TapIndexes { venue: store.Index<Text>, number: store.Index<(Text, Int)> }

pub TapIndexes is store.Indexes<Text, Tap> {
  fn add_keys(edit self, _id: Text, tap: Tap) {
    @venue.add(tap.pub_id)
    @number.add_unique((tap.pub_id, tap.number))
  }
}

// What was on a tap on some day. It's saved under the id of its record, which is what someone
// entered at one go: a visit, a pitch's result, or the tap's being added.
pub data Sighting {
  beer_id: Text?,  // This is none if the tap was empty.
  day: Date,
  recorded_on: Date,
  recorded_by: Text,
  pitch_id: Text? = none,             // the pitch that this won
  waiting_days: WaitingDays? = none,  // A visit's has the period that was then in force.
} where day <= recorded_on

pub fn Sighting.is_from_visit(self) -> Bool { @waiting_days is not none }

// ## Pitches

pub type Outcome = won | declined | withdrawn

// `record_id` is the result's own id, or that of the visit that won the pitch. `against_id` is the
// beer that was on the tap just before.
pub data Ending {
  outcome: Outcome,
  record_id: Text,
  recorded_by: Text,
  day: Date,
  against_id: Text?,
  remark: ShortText = "",
}

// A result that has been taken back. No figure goes by it.
pub data StruckResult { ending: Ending, taken_back_by: Text, taken_back_on: Date }

// A pitch is open until it has an ending. `rep_id` is whoever has it now, or had it when it ended.
pub data Pitch { tap_id: Text, beer_id: Text, rep_id: Text, opened: Date, ending: Ending? = none }

// The first two are by a tap's id.
pub data PitchIndexes { tap: store.Index<Text>, open: store.Index<Text>, beer: store.Index<Text> }

pub PitchIndexes is store.Indexes<Text, Pitch> {
  fn add_keys(edit self, _id: Text, pitch: Pitch) {
    @tap.add(pitch.tap_id)
    @beer.add(pitch.beer_id)
    if pitch.ending is none { @open.add(pitch.tap_id) }
  }
}

// The price or the deal that a pitch offers.
pub data Terms { text: Note }

// A manager gave an open pitch to someone else. A pitch's first handover is from whoever made it.
pub data Handover { from_id: Text, to_id: Text, day: Date, recorded_by: Text }

// ## Visits

// Its sightings are saved under its own id, until it's taken back.
pub data Visit {
  pub_id: Text,
  rep_id: Text,
  day: Date,
  note: Note = "",
  taken_back_by: Text? = none,
  taken_back_on: Date? = none,  // An older book doesn't say.
}

// A change of beer that a visit had found when it was taken back. No figure goes by it. It has the
// number that its tap had then, since a tap with no other history can be removed.
pub data StruckChange { number: Int, before_id: Text?, after_id: Text? }

pub data VisitIndexes { venue: store.Index<Text> }

pub VisitIndexes is store.Indexes<Text, Visit> {
  fn add_keys(edit self, _id: Text, visit: Visit) { @venue.add(visit.pub_id) }
}

// ## Settings

pub type WaitingDays = Int where 1 <= it <= 365, "Enter a number of days from 1 to 365."

pub data Settings { waiting_days: WaitingDays = 28, time_zone: Name = "Europe/London" }

// The date at the brewery, which is the one that everything is recorded under.
pub fn Settings.today(self, now: Moment) -> Date {
  tzdata.load(@time_zone)?.to_local(now).date else time.date(now)
}
