// Says which clause is meant, as a lawyer would.
import ./definitions
import ./draft { Draft }
import ./entry_words
import ./headings
import ./words

// As in "clause 4.2(a)", "Schedule 1, paragraph 2" and `clause 1.1, "Fees" (a)`.
pub fn name(draft: Draft, clause: Int) -> Text {
  var items = ""
  for outer in draft.lineage(clause) {
    number = draft.clauses[outer].number
    if number == "" {
      term = definitions.opening_term(draft.body(outer), draft.is_in_glossary(outer)) else break
      above = draft.lineage(outer).first_where(each => draft.clauses[each].number != "")
      place = if above is some(numbered) { "{numbered_name(draft, numbered)}, " } else { "" }
      return "{place}\"{words.join(term)}\"{if items == "" { "" } else { " " }}{items}"
    }

    if not draft.clauses[outer].has_item_mark() { break }
    items = number[number.find_last('(') else 0..] + items
  }

  name_under(draft, clause, draft.lineage(clause))
}

// Closing words that start with a capital are under the list's last item in the tree. This names
// them by the list.
pub fn scoped_name(draft: Draft, clause: Int) -> Text {
  last = draft.closes.get(clause) else return name(draft, clause)
  name_under(draft, clause, draft.lineage(last)[1..])
}

fn name_under(draft: Draft, clause: Int, lineage: [Int]) -> Text {
  line = draft.clauses[clause].line
  match lineage.first_where(each => draft.clauses[each].number != "") {
    none => "the text {entry_words.at_line} {line}"
    some(outer) if outer == clause => numbered_name(draft, clause)
    some(outer) => "{numbered_name(draft, outer)} {entry_words.at_line} {line}"
  }
}

pub fn is_named_by_line(draft: Draft, clause: Int) -> Bool {
  name(draft, clause).ends_with(" {entry_words.at_line} {draft.clauses[clause].line}")
}

// Names the nearest clause with a number, from this one up. It's "" if there's none.
pub fn holder_name(draft: Draft, clause: Int) -> Text {
  outer = draft.lineage(clause).first_where(each => draft.clauses[each].number != "") else return ""
  numbered_name(draft, outer)
}

fn numbered_name(draft: Draft, clause: Int) -> Text {
  number = draft.clauses[clause].number
  divisions = draft.numbers_above(clause)[1..].filter(outer => outer.has(' ')).reversed()
  is_attached = draft.attachment_of(clause) is not none
  own = if number.has(' ') {
    copy number
  } else if number.starts_with("(") {
    "item {number}"
  } else if is_attached {
    "paragraph {number}"
  } else {
    "clause {number}"
  }

  if is_attached or number.starts_with("(") { (divisions + [own]).join(", ") } else { own }
}

// Adds the nearest heading, as in "clause 4.2 (Payment)".
pub fn titled(draft: Draft, clause: Int) -> Text { name(draft, clause) + title(draft, clause) }

pub fn title(draft: Draft, clause: Int) -> Text {
  heading = draft.lineage(clause).first_where(outer => gives_title(draft, outer)) else return ""
  " ({words.join(draft.body(heading)).trim_suffix(".")})"
}

fn gives_title(draft: Draft, clause: Int) -> Bool {
  draft.clauses[clause].number != ""
    and draft.clauses[clause].subtree_end > clause + 1
    and headings.is_short_title(draft.body(clause))
}
