// What staff can do to a piece from the desk, and the key for each.

pub table Move | label: Str     | key: Str | done: Str {
  check_in     | "Check in"     | "i"      | "checked in"
  wash         | "Washed"       | "w"      | "signed off as washed"
  chill        | "Chill"        | "c"      | "put in to chill"
  take_out     | "Take out"     | "t"      | "taken out to warm up"
  soil         | "Needs a wash" | "d"      | "sent for a wash"
  set_aside    | "Set aside"    | "x"      | "set aside"
}
