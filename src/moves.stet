// A move puts words where they may mean something else, so it's an edit though it changes none.
import ./draft { Draft }

// One that `is_binding` is at least a change to an obligation, whatever its words.
pub table Kind     | is_binding: Bool {
  to_clause        | false  // under another clause in the tree
  past_heading     | true   // under another heading or lead-in that has no number
  in_ranking       | true   // to a new place in a list whose order matters
  of_closing_words | true   // they close a list in one draft, and belong to an item in the other
}

// Where the words are in one draft, and the `holder` that they come under. It `is_under_heading`
// if one was found there that the tree doesn't show. In a move of closing words, the end that
// `is_closing` is the one where they come after the list.
pub data End { clause: Int, holder: Int?, is_under_heading: Bool, is_closing: Bool }

pub data Move { kind: Kind, was: End, now: End }

pub fn End.new(draft: Draft, kind: Kind, clause: Int, heading: Int?) -> End {
  is_rescoped = kind == :of_closing_words
  End {
    clause,
    holder: if is_rescoped { draft.scope(clause) } else { heading else draft.holders[clause] },
    is_under_heading: heading is not none,
    is_closing: is_rescoped and draft.closes.has(clause),
  }
}
