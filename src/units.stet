// Knows the words that a number may count. No list of them is complete, so amounts.stet also allows
// for any other.
//
// The three tests take different words, since each is asked about a number in a different place.
// They share the units of time and money, and "per".
import ./vocabulary
import ./words { Word, set_of }

const measures = set_of(
  "times points percentage degrees units tonnes tons kg kilograms litres liters metres meters km miles"
)

// The general test, for a number that's already in doubt. It takes the measures, in any case.
pub fn is_known(lower: Str) -> Bool { is_common(lower) or measures.has(lower) }

// For a number that starts a line, which may be a date such as "1 May 2027". So this takes the
// months. It leaves out the measures, so "4.2 Units" and "4.2 Times" are read as headings.
pub fn is_unit_or_month(lower: Str) -> Bool { is_common(lower) or vocabulary.months.has(lower) }

// Whether the word after a number in a sentence surely makes it a quantity. This is the strictest,
// since it can keep the number from being followed as a reference at all. So it leaves out what may
// start the next phrase, as in "subject to 4.2 Units may be sold" and "subject to 4.2 £5 is due".
pub fn is_quantity(text: [Word], number: Int) -> Bool {
  next = text.get(number + 1) else return false
  vocabulary.time_units.has(next.lower)
    or next.lower is "%" | "percent" | "per" | "million"
    or measures.has(next.text)
    or (vocabulary.amount_units.has(next.text) and next.text[0].is_letter())
}

fn is_common(lower: Str) -> Bool {
  vocabulary.time_units.has(lower) or vocabulary.amount_units.has(lower) or lower == "per"
}
