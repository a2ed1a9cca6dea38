// Says when a number in a citation may really be an amount, as the 5 of "clause 4 and 5 copies" is.
// No list of units is complete, so this goes by the words that can't be one.
import ./citations { Citation }
import ./figures
import ./lookalikes
import ./vocabulary
import ./words { Word, lower_at, set_of }

// Words that can follow a reference, and that no number counts.
const uncountable = set_of(
  "the a an this these that such any each either neither no not all its their it they we you there of at with from where when while until except save only also can cannot should would was were had being nor inclusive respectively hereof govern governs prevail prevails continue continues remain remains arise arises arising expire expires cease ceases survived applied relating regarding concerning"
)

// After these, a noun such as "clause" is complete without a number.
const pointers = set_of("this each every preceding previous following next")

// After these, "under 1.2" is where something comes from. After any other word, it may be a
// comparison, as in "a ratio under 1.2".
const sourced = set_of(
  "due payable owed owing late paid arising arise arises right rights obligation obligations duty duties liability liabilities liable claim claims notice notices remedy remedies indemnity warranty warranties licence license consent given served granted made required permitted provided supplied delivered terminate terminates terminated termination breach default entitled"
)

// `is_own` says that the number is that of the clause which has it, or of one above. One that
// `follows_dotted` has a dot, and is listed after a reference that has one.
pub fn may_be_amount(
  text: [Word],
  citation: Citation,
  index: Int,
  is_own: Bool,
  follows_dotted: Bool,
) -> Bool {
  claim if counts_something(text, citation, index) and not follows_dotted { result }
  claim if follows_dotted and is_listed_plainly(text, citation, index) {
    spec at = citation.cited[index].word
    (if counts_something(text, citation, index) and precedes_known_unit(text, at) { result })
      and (if precedes_other_word(text, at) { not result })
  }

  // "Under clause 4" is a reference, whatever follows it.
  claim if index == 0
      and citation.noun != ""
      and citation.cited.first() is some(cited)
      and text.get(cited.word - 1)?.text == "clause"
      and text.get(cited.word - 2)?.lower == "under" {
    not result
  }

  at = citation.cited[index].word
  if not is_plain_number(text[at]) or citation.cited[index].size > 1 { return false }
  if index == 0 or citation.cited[index].repeats_noun {
    if citation.noun == "" { return is_compared(text, at) }
    return follows_whole_phrase(text, at, is_own)
  }

  not is_in_open_list(text, citation, index)
    and may_count(text, at)
    and (not follows_dotted or has_known_unit(text, at))
}

spec fn is_listed_plainly(text: [Word], citation: Citation, index: Int) -> Bool {
  index > 0
    and citation.cited.get(index) is some(cited)
    and not cited.repeats_noun
    and 0 <= cited.word < text.size
}

spec fn precedes_known_unit(text: [Word], number: Int) -> Bool {
  text.get(number + 1) is some(next) and lookalikes.is_known_unit(next.lower)
}

// A word that's no known unit, and that doesn't lead on to one.
spec fn precedes_other_word(text: [Word], number: Int) -> Bool {
  text.get(number + 1) is some(next)
    and not lookalikes.is_known_unit(next.lower)
    and next.lower is not "and" | "or" | "to" | "-" | "(" | "above" | "below" | "clear"
      | "consecutive" | "full"
}

// Whether a plain number has no noun of its own, and has a word straight after it that could be any
// unit. It's further on in a citation whose noun is singular, or is a bare one after "under".
pub spec fn counts_something(text: [Word], citation: Citation, index: Int) -> Bool {
  cited = citation.cited.get(index) else return false
  number = text.get(cited.word) else return false
  has_no_noun = if index == 0 {
    citation.noun == "" and text.get(cited.word - 1)?.lower == "under"
  } else {
    not (cited.repeats_noun or citation.noun.ends_with("s") or citation.noun == "§")
  }

  has_no_noun and cited.size == 1 and is_plain_number(number) and precedes_unit(text, cited.word)
}

spec fn precedes_unit(text: [Word], number: Int) -> Bool {
  next = text.get(number + 1) else return false
  not (next.is_punctuation() or next.is_item_mark())
    and next.lower is not "above" | "below" | "and" | "or" | "to" | "of" | "(" | "-"
    and not (uncountable.has(next.lower) or lookalikes.sequels.has(next.lower))
}

fn is_plain_number(word: Word) -> Bool { word.starts_with_digit() and not word.text.has('(') }

// "Under 1.2 hectares" and "stays under 1.2", but not "Subject to 4.2 Units may be sold".
fn is_compared(text: [Word], at: Int) -> Bool {
  claim if text.get(at - 1)?.lower == "under" and precedes_unit(text, at) { result }

  match lower_at(text, at - 1) {
    "under" => may_count(text, at)
      or not (at == 1
        or text[at - 2].is_punctuation()
        or text[at - 2].is_item_mark()
        or sourced.has(text[at - 2].lower))
    "see" => may_count(text, at)
    "to" => lower_at(text, at - 2) == "subject"
      and may_count(text, at)
      and not (text[at - 2].is_capitalized() and text.get(at + 1)?.is_capitalized() == true)
    else => false
  }
}

// "Under this clause 2 copies are due" and "in part 2 days later", but not "this clause 2 limits
// it" in clause 2.
fn follows_whole_phrase(text: [Word], at: Int, is_own: Bool) -> Bool {
  lead = lower_at(text, at - 2)
  if text[at - 1].text == "part" { return may_count(text, at) }
  if lead is "that" | "such" or (lead == "this" and is_own) {
    return lookalikes.is_quantity(text, at)
  }

  pointers.has(lead) and may_count(text, at)
}

// "Clauses 3, 4" calls for another number, and "clauses 3 and 4" doesn't.
fn is_in_open_list(text: [Word], citation: Citation, index: Int) -> Bool {
  (citation.noun.ends_with("s") or citation.noun == "§")
    and citation.cited[1..index].all(
      earlier => text[earlier.word].is_item_mark() or lower_at(text, earlier.word - 1) == ","
    )
}

// Whether the word after a number could be what it counts. In "5 or 6 copies", both count them.
fn may_count(text: [Word], number: Int) -> Bool {
  claim if precedes_unit(text, number) { result }

  at = after_figures(text, number)
  next = text.get(at) else return false
  match next.lower[..] {
    "above" | "below" => lookalikes.before_direction(text, number, at + 1) == :figure
    "(" => figures.is_figure(figures.keys(text[at..].first_items(2)).last() else "")
    "-" => not next.follows_space

    // "0.5 of the price", but not "5 of the Agreement".
    "of" => lower_at(text, at + 1) is not "this" | "these"
      and not text[at + 1..].first_items(2)
        .any(word => word.is_capitalized() and names_document(word.lower))
    else => lookalikes.is_quantity(text, at - 1)
      or not (next.is_punctuation() or next.is_item_mark() or cannot_be_counted(next.lower))
  }
}

// As in "1.2 days", "1.2 or 1.5 clear days", "1.2-tonne" and "1.2 above base rate".
fn has_known_unit(text: [Word], number: Int) -> Bool {
  at = after_figures(text, number)
  unit = lower_at(text, at + 1)
  match lower_at(text, at) {
    "above" | "below" => lookalikes.before_direction(text, number, at + 1) == :figure
    "(" => figures.is_figure(figures.keys(text[at..].first_items(2)).last() else "")
    "-" | "clear" | "consecutive" | "full" =>
      lookalikes.is_known_unit(unit) or lookalikes.is_known_unit("{unit}s")
    next => lookalikes.is_known_unit(next)
  }
}

// Returns the position after a number, and after any that are joined to it.
fn after_figures(text: [Word], number: Int) -> Int {
  claim if text.get(number + 1)?.lower is not some("and" | "or" | "to" | "-") {
    result == number + 1
  }

  var at = number + 1
  while lower_at(text, at) is "and" | "or" | "to" | "-"
      and text.get(at + 1)?.starts_with_digit() == true {
    at += 2
  }

  at
}

fn names_document(lower: Str) -> Bool {
  citations.own_names.has(lower) or vocabulary.is_reference_noun(lower)
}

fn cannot_be_counted(lower: Str) -> Bool { uncountable.has(lower) or lookalikes.sequels.has(lower) }
