// Tells a reference from a figure where the same words can be either, as in "a breach of 1.2 above"
// and "1.2 above base rate", or "under condition 2" and "in good condition 2 days later".
import ./headings
import ./units
import ./vocabulary
import ./words { Word, lower_at, set_of }

// `either` gets the safe side of both. It's flagged if it's redirected, and changing it is an edit.
pub type Reading = reference | either | figure

// Whether the words before `at` call for a reference, as in "subject to 4.2".
pub fn is_invited(text: [Word], at: Int) -> Bool {
  lower_at(text, at - 1) is "under" | "see"
    or two_before(text, at) is "subject to" | "pursuant to" | "accordance with" | "out in"
}

fn two_before(text: [Word], at: Int) -> Text { "{lower_at(text, at - 2)} {lower_at(text, at - 1)}" }

// Nouns that refer to a clause, and are also everyday words.
pub fn is_everyday_noun(lower: Str) -> Bool { lower is "condition" | "conditions" | "art" | "arts" }

const determiners = set_of("the a an these those its their our your any such that")
const introducers = set_of("of under in to with by see this and or notwithstanding")

// Reads the number at `number`, which follows the everyday noun at `noun`.
pub fn after_noun(text: [Word], noun: Int, number: Int) -> Reading {
  match (has_everyday_sense(text, noun), units.is_quantity(text, number)) {
    (false, false) => :reference
    (true, true) => :figure
    else => :either
  }
}

fn has_everyday_sense(text: [Word], noun: Int) -> Bool {
  lead = text.get(noun - 1) else return false
  if two_before(text, noun) is "terms and" | "work of" | "works of" { return true }
  if text[noun].is_capitalized() {
    determiners.has(lead.lower) and lead.lower != "that"
  } else {
    not (lead.is_punctuation() or introducers.has(lead.lower))
  }
}

// Whether a line stops where a number may follow, as "a breach of Condition" does. A heading such
// as "Quality and Condition" doesn't.
pub fn ends_in_noun(line: [Word]) -> Bool {
  noun = line.size - if two_before(line, line.size) is "art ." | "arts ." { 2 } else { 1 }
  is_everyday_noun(lower_at(line, noun))
    and not has_everyday_sense(line, noun)
    and headings.is_prose(line)
}

const benchmarks = set_of("base prime par cost zero freezing inflation libor sonia sofr euribor")

// Words that can follow "1.2 above", and can't say what a figure is above.
pub const sequels = set_of(
  "shall will must may is are has have does do apply applies survive survives and or but if unless then in to for by on as within which"
)

const owners_of_clauses = set_of("breach breaches provisions purposes terms meaning requirements")

// "Described at 1.2 above" is a reference, and "set at 1.2 above" may be a figure.
const pointing_words = set_of(
  "out to described mentioned listed specified defined stated required permitted covered provided contemplated governed respect case generality operation"
)

// Reads the numbers in `first..end`, which ends with "above" or "below".
pub fn before_direction(text: [Word], first: Int, end: Int) -> Reading {
  lead = lower_at(text, first - 1)
  if lead == "notwithstanding"
      or (lead == "of" and owners_of_clauses.has(lower_at(text, first - 2))) {
    return :reference
  }

  after = if lower_at(text, end + 1) is "above" | "below" { end + 2 } else { end }
  object = lower_at(text, if lower_at(text, after) == "the" { after + 1 } else { after })
  if vocabulary.amount_units.has(lead) or benchmarks.has(object) { return :figure }
  if lead is "is" | "are" | "be" | "than" { return :either }
  if lead is "at" | "by" | "of" and not pointing_words.has(lower_at(text, first - 2)) {
    return :either
  }

  next = text.get(after) else return :reference
  if next.text is "." | "," | ";" | ":" | ")" | "(" | "-" or sequels.has(next.text) {
    return :reference
  }

  may_be_verb =
    next.text[0].is_letter() and not next.is_capitalized() and not determiners.has(next.text)
  if may_be_verb and lead is "" | "." | "in" | "with" { :reference } else { :either }
}
