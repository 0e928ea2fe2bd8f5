// What a pantry books, and the stages that its loan goes through.
import ./gear { Line }

pub const max_lines = 30

pub data Terms { pickup: Moment, due: Moment, lines: List<Line> }
  where pickup < due, "The return has to be after the pickup.",
    1 <= lines.size <= max_lines, "Choose from 1 to 30 kinds of gear.",
    lines.all(line => lines.count(it => it.model_id == line.model_id) == 1),
    "List each kind of gear once."

pub fn Terms.quantity_of(self, model_id: Str) -> Int {
  @lines.first_where(line => line.model_id == model_id)?.quantity else 0
}

// The two times at which a loan needs someone at the door.
pub table End | word: Str {
  pickup      | "pickup"
  due         | "return"
}

// Such as "pickup and return".
pub fn name_ends(ends: [End]) -> Text { ends.map(end => end.word).join(" and ") }

pub type Stage = booked | out | returned | canceled

// A stage, along with what the clock has made of it.
pub table Status | title: Str {
  booked         | "Booked"
  at_risk        | "At risk"
  out            | "Out"
  overdue        | "Overdue"
  returned       | "Returned"
  canceled       | "Canceled"
  lapsed         | "Not collected"
}

pub type Happening =
  | booked
  | changed
  | canceled
  | handed_over
  | expected_back(at: Moment)
  | checked_in(tags: List<Text>)
  | written_off(tags: List<Text>)

// `by` is a person's name.
pub data Event { at: Moment, by: Text, what: Happening }
