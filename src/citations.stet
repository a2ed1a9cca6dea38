// Finds phrases such as "clauses 4.1 to 4.3" and "Schedule 1" in a run of words. Narrowing one by
// another, as in "paragraph 2 of Schedule 1", is left to qualifiers.stet.
import ./descriptions
import ./labels
import ./lookalikes { Reading }
import ./units
import ./vocabulary
import ./words { Word, lower_at, set_of }

// One number in a citation. In "clauses 4(a) and (b)", the second one's `number` is "4(b)". It
// takes up `size` words from `word`, which is more than one for "A-1".
pub data Cited {
  word: Int,
  size: Int = 1,
  number: Text,
  ends_range: Bool = false,
  repeats_noun: Bool = false,
}

// Which document a citation is about. "Section 5 of the Lease" may or may not be about this one.
pub type Document = unstated | this | perhaps_other | other

// A part of the contract that's cited with no number. "This Schedule" `is_own`, and "the Schedule"
// isn't.
pub data Enclosure { kind: Text, is_own: Bool }

// How surely a citation is narrowed by what's beside it. "Schedule 1, clause 2" may be a list of
// two.
pub type Tie = sure | likely | possible

// It takes up the words `first..end`. `within` has the numbers that narrow it, from the nearest,
// and `is_qualifier` says that it narrows another, as a schedule does its paragraph. In a list of
// changes, one that `is_aside` doesn't say where words changed, as in "to match clause 2".
pub data Citation {
  first: Int,
  end: Int,
  noun: Text,
  cited: List<Cited>,
  within: List<Text> = [],
  enclosure: Enclosure? = none,
  tie: Tie = :sure,
  is_qualifier: Bool = false,
  document: Document = :unstated,
  may_be_figure: Bool = false,
  is_aside: Bool = false,
}

// Which brackets after a number hold its title. In a contract, "(if any)" doesn't.
pub type Titles = capitalized | any_case

pub fn find_all(text: [Word], titles: Titles = :capitalized) -> List<Citation> {
  var found = List<Citation>(), at = 0
  while at < text.size {
    citation = citation_at(text, at, titles) else {
      at += 1
      continue
    }

    at = citation.end
    found.push(citation)
  }

  found
}

// Makes one range of "clause 4.1 to clause 4.3". That's only for a contract, since in a list of
// changes it gives the ends of a move.
pub fn join_ranges(text: [Word], found: [Citation]) -> List<Citation> {
  var joined = List<Citation>()
  for right in found {
    if edit joined.last() is some(left)
        and left.noun == right.noun
        and not (left.is_qualifier or right.is_qualifier)
        and right.first == left.end + 1
        and text[left.end].lower is "to" | "through"
        and right.document is :unstated | :this {
      var cited = copy right.cited
      cited[0].ends_range = true
      cited[0].repeats_noun = true
      left = Citation {
        ..right,
        first: left.first,
        cited: left.cited + cited,
        within: if right.within.is_empty() { left.within } else { right.within },
        may_be_figure: left.may_be_figure or right.may_be_figure,
      }
    } else {
      joined.push(right)
    }
  }

  joined
}

fn citation_at(text: [Word], at: Int, titles: Titles) -> Citation? {
  noun = text[at].lower
  if vocabulary.is_reference_noun(noun) {
    start = if lower_at(text, at + 1) == "." and noun.trim_suffix("s") is "cl" | "para" | "sec" {
      at + 2
    } else {
      at + 1
    }

    return numbers_from(text, at, start, noun, titles)
  }

  if lookalikes.is_everyday_noun(noun) { return everyday_citation(text, at, titles) }
  if not noun.has('.') { return none }
  bare = try numbers_from(text, at, at, "", titles)
  if lookalikes.is_invited(text, at) { return bare }

  // As in "4.1 and 4.2 above".
  if labels.steps(text[at].text.cut('(').0) is none { return none }
  end = at + 1 + try text[at..bare.end].find_last_where(word => word.lower is "above" | "below")
  read_as(
    Citation { ..bare, end, cited: bare.cited.filter(cited => cited.word < end) },
    lookalikes.before_direction(text, at, end),
  )
}

// Reads "Condition 4.2" and "Art. 4.2".
fn everyday_citation(text: [Word], at: Int, titles: Titles) -> Citation? {
  noun = text[at].lower
  is_article = noun.starts_with("art")
  start = if is_article and lower_at(text, at + 1) == "." { at + 2 } else { at + 1 }
  var citation = try numbers_from(text, at, start, noun.replace("art", "article"), titles)
  citation.noun = noun

  // As in "Art. 28 GDPR".
  if is_article and lower_at(text, citation.end) == "gdpr" { citation.document = :other }
  read_as(citation, lookalikes.after_noun(text, at, start))
}

fn read_as(citation: Citation, reading: Reading) -> Citation? {
  if reading == :figure { none } else { Citation { ..citation, may_be_figure: reading == :either } }
}

// Reads the list of numbers at `start`, for a citation that begins at `first`.
pub fn numbers_from(text: [Word], first: Int, start: Int, noun: Str, titles: Titles) -> Citation? {
  if not vocabulary.is_attachment_noun(noun) {
    return read_list(text, first, start, noun, titles, false)
  }

  hyphenated = try read_list(text, first, start, noun, titles, true)
  if noun.ends_with("s") and has_dashed_ranges(text, hyphenated.cited) {
    read_list(text, first, start, noun, titles, false)
  } else {
    hyphenated
  }
}

// "Schedules 1-3" and "Exhibits A-C" are ranges. "Exhibits A-1 and B-2" mixes letters with digits,
// and "Exhibits 1-2 and 1-3" repeats a part, so those aren't.
fn has_dashed_ranges(text: [Word], cited: [Cited]) -> Bool {
  parts = cited
    .filter(each => each.size > 1)
    .flat_map(each => text[each.word..each.word + each.size].filter(word => word.text != "-"))
  Set.of(parts.map(part => part.text)).size == parts.size
    and parts.all(part => part.starts_with_digit() == parts[0].starts_with_digit())
}

fn read_list(
  text: [Word],
  first: Int,
  start: Int,
  noun: Str,
  titles: Titles,
  joins_hyphens: Bool,
) -> Citation? {
  var cited: List<Cited> = [try number_at(text, start, noun, joins_hyphens)]
  var end = start + cited[0].size
  loop {
    last = cited[cited.size - 1].number
    if text.get(end) is some(mark) and mark.is_item_mark() {
      cited.push(Cited { word: end, number: last + mark.text })
      end += 1
      continue
    }

    is_plural = noun.ends_with("s") or noun == "§"
    title = end
    end = after_title(text, title)
    if end == title and titles == :any_case and title_end(text, title) is some(after) {
      end = after

      // In "clause 4 (30 to 45 days) and 5 (£1 to £2)", the first change isn't in clause 5.
      if not is_plural and text[title..end].any(may_tell_change) { break }
    }

    link_start = if is_plural or last.has('.') { after_brackets(text, end) } else { end }
    (next, link) = link_after(text, link_start) else break
    is_dash = text[link_start].text == "-" and text[link_start].follows_space
    if is_dash and not is_plural { break }
    number = number_at(text, next, noun, joins_hyphens) else break

    ends_range = link == :range
    word = text[next]
    if link_start > end and not (is_plural or word.text.has('.')) { break }
    if word.is_item_mark() {
      (stem, some(_)) = last.cut_last('(') else break
      cited.push(Cited { word: next, number: stem + word.text, ends_range })
    } else {
      // In "clause 5, 10 copies", the 10 is a quantity.
      is_in_list = link == :conjunction
        or link_after(text, next + number.size) is some((after, _))
          and number_at(text, after, noun, joins_hyphens) is not none
      if not (is_plural or word.text.has('.') or number.size > 1 or is_in_list) { break }
      cited.push(Cited { ..number, ends_range })
    }

    end = next + number.size
  }

  Citation { first, end, noun, cited, document: document_after(text, end) }
}

type Link = comma | conjunction | range

// Reads what joins two numbers of a list, and returns the position after it.
fn link_after(text: [Word], start: Int) -> (Int, Link)? {
  at = if lower_at(text, start) == "," and lower_at(text, start + 1) is "and" | "or" {
    start + 1
  } else {
    start
  }

  match lower_at(text, at) {
    "," => (at + 1, :comma)
    "and" if lower_at(text, at + 1) == "/" => (at + 3, :conjunction)
    "and" | "or" | "&" => (at + 1, :conjunction)
    "to" | "through" | "-" => (at + 1, :range)
    else => none
  }
}

fn number_at(text: [Word], at: Int, noun: Str, joins_hyphens: Bool) -> Cited? {
  word = try text.get(at)
  follows_noun = lower_at(text, at - 1) == noun
  if units.is_quantity(text, at) and not follows_noun { return none }
  kind = vocabulary.heading_noun(noun) else {
    is_number = (word.starts_with_digit() and not word.text.has(',')) or word.is_item_mark()
    return if is_number { Cited { word: at, number: word.text } } else { none }
  }

  if not (joins_hyphens or labels.is_heading_number(word)) { return none }
  size = if joins_hyphens { try labels.attachment_number_size(text, at) } else { 1 }
  Cited { word: at, size, number: "{kind} {words.join(text[at..at + size])}" }
}

// Skips the "(Payment)" of "clause 4 (Payment)", and words such as "above".
pub fn after_title(text: [Word], start: Int) -> Int {
  var at = start
  if lower_at(text, at) == "("
      and text[at..].first_items(12).find_where(word => word.text == ")") is some(size) {
    title = text[at + 1..at + size]
    is_title = title is [first, ..] and (first.is_capitalized() or first.text == "inclusive")
    if is_title
        and not title.any(
          word => vocabulary.is_reference_noun(word.lower) or word.starts_with_digit()
        ) {
      at += size + 1
    }
  }

  if lower_at(text, at) is "above" | "below" | "inclusive" | "hereof" { at + 1 } else { at }
}

// Returns the position after a title in any case, if one opens at `start`. Brackets that cite a
// clause aren't one.
pub fn title_end(text: [Word], start: Int) -> Int? {
  if lower_at(text, start) != "(" { return none }
  var depth = 0
  for at in start..text.size {
    word = text[at]
    if word.starts_with_digit() and word.text.has('.') { return none }
    if vocabulary.is_reference_noun(lower_at(text, at - 1))
        and (labels.is_heading_number(word) or word.is_item_mark()) {
      return none
    }

    if word.text == "(" { depth += 1 }
    if word.text == ")" { depth -= 1 }
    if depth == 0 { return at + 1 }
  }

  none
}

fn may_tell_change(word: Word) -> Bool {
  word.starts_with_digit() or word.text == "\"" or descriptions.is_verb(word.lower)
}

// A list goes on after any title, as in "clauses 4 (fees for 2027) and 5", unless that has a
// reference of its own.
fn after_brackets(text: [Word], start: Int) -> Int {
  if lower_at(text, start) is not "(" | "[" { return start }
  size = text[start..].first_items(16).find_where(word => word.text is ")" | "]") else return start
  has_reference = text[start..start + size].any(
    word => vocabulary.is_reference_noun(word.lower)
      or (word.starts_with_digit() and word.text.has('.'))
  )
  if has_reference { start } else { start + size + 1 }
}

pub const own_names = set_of("agreement contract terms conditions")
const law_names = set_of("act code regulation regulations directive gdpr rules statute convention")

fn document_after(text: [Word], end: Int) -> Document {
  if lower_at(text, end) != "of" { return :unstated }
  if lower_at(text, end + 1) is "this" | "these" {
    return if vocabulary.is_reference_noun(lower_at(text, end + 2)) { :unstated } else { :this }
  }

  rest = text[if lower_at(text, end + 1) == "the" { end + 2 } else { end + 1 }..]
  name = rest[..rest.find_where(word => not word.is_capitalized()) else rest.size]
  if name.is_empty() or vocabulary.is_reference_noun(name[0].lower) { return :unstated }
  if name.any(word => law_names.has(word.lower)) { return :other }
  if own_names.has(name[0].lower) { :this } else { :perhaps_other }
}
