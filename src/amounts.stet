// Says when a number in a citation may really be an amount, as the 5 of "clause 4 and 5 copies" is.
// No list of units is complete, so this goes by the words that can't be one.
import ./citations { Citation }
import ./figures
import ./lookalikes
import ./units
import ./vocabulary
import ./words { Word, lower_at, set_of }

// Words that can follow a reference, and that no number counts.
const uncountable = set_of(
  "the a an this these that such any each either neither no not all its their it they we you there of at with from where when while until except save only also can cannot should would was were had being nor inclusive respectively hereof govern governs prevail prevails continue continues remain remains arise arises arising expire expires cease ceases survived applied relating regarding concerning"
)

// After these, a noun such as "clause" is complete without a number.
const pointers = set_of("this each every preceding previous following next")

// After these, "under 1.2" is where something comes from. After any other word, it may be a
// comparison, as in "a ratio under 1.2".
const sourced = set_of(
  "due payable owed owing late paid arising arise arises right rights obligation obligations duty duties liability liabilities liable claim claims notice notices remedy remedies indemnity warranty warranties licence license consent given served granted made required permitted provided supplied delivered terminate terminates terminated termination breach default entitled"
)

// `is_own` says that the number is that of the clause which has it, or of one above. One that
// `follows_dotted` has a dot, and is listed after a reference that has one.
pub fn may_be_amount(
  text: [Word],
  citation: Citation,
  index: Int,
  is_own: Bool,
  follows_dotted: Bool,
) -> Bool {
  claim if counts_something(text, citation, index) and not follows_dotted { result }
  claim if follows_dotted and is_listed_plainly(text, citation, index) {
    spec at = citation.cited[index].word
    (if counts_something(text, citation, index) and precedes_known_unit(text, at) { result })
      and (if precedes_other_word(text, at) { not result })
  }

  // "Under clause 4" is a reference, whatever follows it.
  claim if index == 0
      and citation.noun != ""
      and citation.cited.first() is some(cited)
      and text.get(cited.word - 1)?.text == "clause"
      and text.get(cited.word - 2)?.lower == "under" {
    not result
  }

  at = citation.cited[index].word
  if not is_plain_number(text[at]) or citation.cited[index].size > 1 { return false }
  if index == 0 or citation.cited[index].repeats_noun {
    if citation.noun == "" { return is_compared(text, at) }
    return follows_whole_phrase(text, at, is_own)
  }

  if is_in_open_list(text, citation, index) { return false }
  if follows_dotted { unit_after(text, at) == :known } else { may_count(text, at) }
}

spec fn is_listed_plainly(text: [Word], citation: Citation, index: Int) -> Bool {
  index > 0
    and citation.cited.get(index) is some(cited)
    and not cited.repeats_noun
    and 0 <= cited.word < text.size
}

spec fn precedes_known_unit(text: [Word], number: Int) -> Bool {
  text.get(number + 1) is some(next) and units.is_known(next.lower)
}

// A word that's no known unit, and that doesn't lead on to one.
spec fn precedes_other_word(text: [Word], number: Int) -> Bool {
  text.get(number + 1) is some(next)
    and not units.is_known(next.lower)
    and next.lower is not "and" | "or" | "to" | "-" | "(" | "above" | "below" | "clear"
      | "consecutive" | "full"
}

// Whether a plain number has no noun of its own, and has a word straight after it that could be any
// unit. It's further on in a citation whose noun is singular, or is a bare one after "under".
pub spec fn counts_something(text: [Word], citation: Citation, index: Int) -> Bool {
  cited = citation.cited.get(index) else return false
  number = text.get(cited.word) else return false
  has_no_noun = if index == 0 {
    citation.noun == "" and text.get(cited.word - 1)?.lower == "under"
  } else {
    not (cited.repeats_noun or citation.noun.ends_with("s") or citation.noun == "§")
  }

  has_no_noun and cited.size == 1 and is_plain_number(number) and precedes_unit(text, cited.word)
}

spec fn precedes_unit(text: [Word], number: Int) -> Bool {
  next = text.get(number + 1) else return false
  not (next.is_punctuation() or next.is_item_mark())
    and next.lower is not "above" | "below" | "and" | "or" | "to" | "of" | "(" | "-"
    and not (uncountable.has(next.lower) or lookalikes.sequels.has(next.lower))
}

fn is_plain_number(word: Word) -> Bool { word.starts_with_digit() and not word.text.has('(') }

// "Under 1.2 hectares" and "stays under 1.2", but not "Subject to 4.2 Units may be sold".
fn is_compared(text: [Word], at: Int) -> Bool {
  claim if text.get(at - 1)?.lower == "under" and precedes_unit(text, at) { result }

  match lower_at(text, at - 1) {
    "under" => may_count(text, at)
      or not (at == 1
        or text[at - 2].is_punctuation()
        or text[at - 2].is_item_mark()
        or sourced.has(text[at - 2].lower))
    "see" => may_count(text, at)
    "to" => lower_at(text, at - 2) == "subject"
      and may_count(text, at)
      and not (text[at - 2].is_capitalized() and text.get(at + 1)?.is_capitalized() == true)
    else => false
  }
}

// "Under this clause 2 copies are due" and "in part 2 days later", but not "this clause 2 limits
// it" in clause 2.
fn follows_whole_phrase(text: [Word], at: Int, is_own: Bool) -> Bool {
  lead = lower_at(text, at - 2)
  if text[at - 1].text == "part" { return may_count(text, at) }
  if lead is "that" | "such" or (lead == "this" and is_own) { return units.is_quantity(text, at) }

  pointers.has(lead) and may_count(text, at)
}

// "Clauses 3, 4" calls for another number, and "clauses 3 and 4" doesn't.
fn is_in_open_list(text: [Word], citation: Citation, index: Int) -> Bool {
  (citation.noun.ends_with("s") or citation.noun == "§")
    and citation.cited[1..index].all(
      earlier => text[earlier.word].is_item_mark() or lower_at(text, earlier.word - 1) == ","
    )
}

// How surely the words after a number are what it counts.
type Unit = absent | possible | known

// A unit is known in "1.2 days", "1.2 or 1.5 clear days", "1.2-tonne" and "1.2 above base rate",
// and only possible in "1.2 hectares". In "5 or 6 copies", both numbers count them.
fn unit_after(text: [Word], number: Int) -> Unit {
  claim if precedes_unit(text, number) { result != :absent }
  claim if precedes_unit(text, number) and precedes_known_unit(text, number) { result == :known }
  claim if precedes_other_word(text, number) { result != :known }

  at = after_figures(text, number)
  next = text.get(at) else return :absent
  match next.lower[..] {
    "above" | "below" => if lookalikes.before_direction(text, number, at + 1) == :figure {
      :known
    } else {
      :absent
    }
    "(" => if is_bracketed_figure(text, at) { :known } else { :absent }
    "-" if next.follows_space => :absent
    "-" | "clear" | "consecutive" | "full" => {
      unit = lower_at(text, at + 1)
      if units.is_known(unit) or units.is_known("{unit}s") { :known } else { :possible }
    }
    "of" => if names_document(text, at + 1) { :absent } else { :possible }
    _ if not units.is_quantity(text, at - 1) and cannot_be_counted(next) => :absent
    unit => if units.is_known(unit) { :known } else { :possible }
  }
}

fn may_count(text: [Word], number: Int) -> Bool {
  claim if precedes_unit(text, number) { result }

  unit_after(text, number) != :absent
}

// As in "5 (five)".
fn is_bracketed_figure(text: [Word], bracket: Int) -> Bool {
  figures.is_figure(figures.keys(text[bracket..].first_items(2)).last() else "")
}

// Returns the position after a number, and after any that are joined to it.
fn after_figures(text: [Word], number: Int) -> Int {
  claim if text.get(number + 1)?.lower is not some("and" | "or" | "to" | "-") {
    result == number + 1
  }

  var at = number + 1
  while lower_at(text, at) is "and" | "or" | "to" | "-"
      and text.get(at + 1)?.starts_with_digit() == true {
    at += 2
  }

  at
}

// As the words after "of" do in "5 of the Agreement", but not in "0.5 of the price".
fn names_document(text: [Word], start: Int) -> Bool {
  lower_at(text, start) is "this" | "these"
    or text[start..].first_items(2).any(
      word => word.is_capitalized()
        and (citations.own_names.has(word.lower) or vocabulary.is_reference_noun(word.lower))
    )
}

fn cannot_be_counted(word: Word) -> Bool {
  word.is_punctuation()
    or word.is_item_mark()
    or uncountable.has(word.lower)
    or lookalikes.sequels.has(word.lower)
}
