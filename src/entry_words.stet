// The report's own words in an entry. report.stet and naming.stet write them, and fingerprints.stet
// looks for them to take an entry apart. Users keep reports that they've marked, so changing any of
// these stops their decisions from fitting.

// A label starts a line of an entry. It's padded to a `width` that it shares with its neighbors.
pub table Label | text: Str     | width: Int {
  was           | "was:"        | 5
  now           | "now:"        | 5
  words         | "words:"      | 11
  was_under     | "was under:"  | 11
  now_under     | "now under:"  | 11
  pointed_to    | "pointed to:" | 12
  points_to     | "points to:"  | 12
}

// As in "sent clause 4 is deleted", "clause 5, sent as clause 4" and "Schedule 1 at line 9".
pub const sent = "sent"
pub const sent_as = ", sent as"
pub const at_line = "at line"

// These follow the remark's first word and a number, as in "Line 2 of the list says".
pub const remark_start = "Line"
pub const says = "of the list says:"
pub const says_only = "of the list names the clause but says only"

pub const added_end = "+]"
