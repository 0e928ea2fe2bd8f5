// The kinds of gear that the food bank lends, and how long each takes to recover from a loan.
import json { Json }

pub table Kind | title: Str         | plural: Str {
  cooler       | "Cooler"           | "Coolers"
  ice_pack     | "Ice pack"         | "Ice packs"
  freezer      | "Portable freezer" | "Portable freezers"
}

pub type Name = Text
  where not it.is_blank() and it.char_count() <= 60, "Enter a name of up to 60 characters."

pub type Note = Text where it.char_count() <= 300, "Keep it to 300 characters."
pub type Liters = Int where 1 <= it <= 2_000, "Enter from 1 to 2,000 liters."
pub type Hours = Int where 0 <= it <= 336, "Enter from 0 to 336 hours."
pub type Slots = Int where 0 <= it <= 10_000, "Enter from 0 to 10,000 slots."
pub type Quantity = Int where 1 <= it <= 99, "Choose a number from 1 to 99."

pub type TagPrefix = Text
  where 1 <= it.size <= 4 and it.bytes.all(c => c is 'a'..='z' | 'A'..='Z'),
    "Enter from 1 to 4 letters."

// So many pieces of one model.
pub data Line { model_id: Text, quantity: Quantity }

// What a piece needs between one loan and the next. It takes up `freezer_slots` while it chills.
pub data Recovery { wash_hours: Hours, dry_hours: Hours, chill_hours: Hours, freezer_slots: Slots }
  where chill_hours > 0 or freezer_slots == 0, "Gear that isn't chilled takes no freezer slots."

pub fn Recovery.hours(self) -> Int { @wash_hours + @dry_hours + @chill_hours }
pub fn Recovery.washing(self) -> Duration { 1h * @wash_hours }
pub fn Recovery.drying(self) -> Duration { 1h * @dry_hours }
pub fn Recovery.chilling(self) -> Duration { 1h * @chill_hours }

// An entry in the catalog. An ice pack's `liters` is how much it keeps cold. A cooler and its `ice`
// make a kit.
pub data Model {
  name: Name,
  kind: Kind,
  description: Note = "",
  liters: Liters,
  cold_hours: Hours,
  recovery: Recovery,
  ice: Line? = none,
}

// The whole of a model is public, and the coordinator sets all of it.
pub Model is Json

// A warm piece is clean and dry, but still needs its chill.
pub table Condition | title: Str {
  overdue           | "Overdue"
  out               | "Out"
  dirty             | "Dirty"
  drying            | "Drying"
  warm              | "Warm"
  chilling          | "Chilling"
  ready             | "Ready"
  aside             | "Set aside"
}
