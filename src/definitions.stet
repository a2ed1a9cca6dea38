// Recognizes the ways that a contract defines a term.
import ./labels
import ./vocabulary
import ./words { Word, lower_at }

const max_term_words = 8

// Whether a heading or a lead-in announces definitions, which can then be as bare as "Fees: …".
pub fn introduces_glossary(text: [Word]) -> Bool {
  text.first_items(25).any(
    word => word.lower is "definitions" | "meanings" | "interpretation" | "defined" | "glossary"
  )
}

// Returns the term that a paragraph starts by defining. A tab after it does what a colon does.
pub fn opening_term(text: [Word], is_in_glossary: Bool) -> [Word]? {
  if quoted_term(text, 0) is some((term, after)) {
    is_defined = goes_on_to_means(text, after)
      or is_in_glossary
      or lower_at(text, after) is ":" | "-"
      or text[after - 1].ends_cell
    return if is_defined { term } else { none }
  }

  term = try bare_term(text, 0)

  // The meaning in the next cell may start with a capital too.
  if is_in_glossary
      and term.find_where(word => word.ends_cell) is some(last)
      and not introduces_glossary(term[..last + 1]) {
    return term[..last + 1]
  }

  has_colon = is_in_glossary and lower_at(text, term.size) == ":" and not introduces_glossary(term)
  if has_colon
      or (says_means(text, term.size) and lower_at(text, term.size) is not "includes" | "include") {
    term
  } else {
    none
  }
}

// Returns every term that a clause defines, at its start or in passing.
pub fn terms(text: [Word], is_in_glossary: Bool) -> List<[Word]> {
  var found = List<[Word]>(), open_brackets = 0
  if opening_term(text, is_in_glossary) is some(term) { found.push(term) }
  for at in 1..text.size {
    before = text[at - 1].lower
    if before == "(" { open_brackets += 1 }
    if before == ")" and open_brackets > 0 { open_brackets -= 1 }
    if quoted_term(text, at) is some((term, after)) {
      is_naming = open_brackets > 0
        or before is "called" | "hereinafter"
        or (before is "the" | "a" | "an" | "as"
          and text[..at].last_items(4)
            .any(word => word.lower is "as" | "called" | "hereinafter" | "is" | "are"))
      if goes_on_to_means(text, after)
          or ((is_naming or lower_at(text, after) == ":") and term[0].is_capitalized()) {
        found.push(term)
      }
    } else if bracketed_term(text, at) is some(term) {
      found.push(term)
    } else if may_start_definition(text, at) and opening_term(text[at..], false) is some(term) {
      found.push(term)
    }
  }

  found
}

// As after a comma, "the term" or "in this contract".
fn may_start_definition(text: [Word], at: Int) -> Bool {
  lower_at(text, at - 1) is "." | ":" | ";" | "," | "term" | "expression"
    or lower_at(text, at - 2) is "this" | "these"
}

// Returns the term and the position after its closing quote.
fn quoted_term(text: [Word], at: Int) -> ([Word], Int)? {
  end = try words.closing_quote(text.first_items(at + max_term_words + 2), at)
  term = text[at + 1..if text[end - 1].text is "," | "." { end - 1 } else { end }]
  if term.is_empty() { none } else { (term, end + 1) }
}

// Reads the term in "Acme Limited (Supplier)", which was in bold before it became plain text. After
// a number, as in "clause 4 (Payment)", it's a title.
fn bracketed_term(text: [Word], at: Int) -> [Word]? {
  if text[at].text != "(" or labels.is_heading_number(text[at - 1]) or text[at - 1].is_item_mark() {
    return none
  }

  start = if lower_at(text, at + 1) == "the" { at + 2 } else { at + 1 }
  term = try bare_term(text, start)
  if lower_at(text, start + term.size) == ")" { term } else { none }
}

// Reads capitalized words such as "Change of Control", "Goods and Services" or "Phase 1".
fn bare_term(text: [Word], at: Int) -> [Word]? {
  rest = text[at..].first_items(max_term_words)
  var size = 0
  while size < rest.size and is_in_term(rest, size) { size += 1 }
  while size > 0 and rest[size - 1].text == "-" { size -= 1 }
  if size == 0 or not rest[0].is_capitalized() or rest[0].lower is "this" | "that" | "it" {
    return none
  }

  rest[..size]
}

fn is_in_term(text: [Word], at: Int) -> Bool {
  match text[at].text[..] {
    "of" | "-" => true
    "and" | "for" | "&" => text.get(at + 1)?.is_capitalized() == true
    else => text[at].is_capitalized()
      or (text[at].starts_with_digit() and not vocabulary.is_reference_noun(lower_at(text, at - 1)))
  }
}

// A quoted term may be qualified first, as in `"Affiliate" of a party means`, or be one of several.
fn goes_on_to_means(text: [Word], start: Int) -> Bool {
  if says_means(text, start) { return true }
  if lower_at(text, start) is not "of" | "in" | "for" | "with" | "as" | "when" | "(" | "," {
    return false
  }

  for at in start + 1..min(start + 14, text.size) {
    if text[at].text is "." | ";" { break }
    if text[at].lower is "means" | "mean" {
      return text[at - 1].lower is not "any" | "other" | "such" | "by" | "which" | "that"
    }
  }

  false
}

fn says_means(text: [Word], start: Int) -> Bool {
  var at = if lower_at(text, start) is ":" | "-" and lower_at(text, start + 1) == "means" {
    start + 1
  } else {
    start
  }

  // As in `"Party" or "Parties" means` and `"Affiliate", in relation to a party, means`.
  if lower_at(text, at) is "or" | "and" and quoted_term(text, at + 1) is some((_, after)) {
    at = after
  }

  if lower_at(text, at) == "," {
    at += 1 + (text[at + 1..].first_items(12).find_where(word => word.text == ",") else -1) + 1
  }

  if lower_at(text, at) is "shall" | "will" { at += 1 }
  match lower_at(text, at) {
    "means" | "mean" | "includes" | "include" | "refers" => true
    "has" | "have" => text[at..].first_items(4).any(word => word.lower.starts_with("meaning"))
    "is" => lower_at(text, at + 1) == "defined"
    else => false
  }
}
