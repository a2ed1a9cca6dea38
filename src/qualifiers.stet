// Narrows each citation by those beside it, as in "paragraph 2 of Schedule 1".
//
// Their list only gets the wording that's sure, since an item covers whatever it's read to name. A
// contract gets the looser wording too, since a doubtful reference there can stand for each of its
// readings, and be flagged if any of them changes.
import ./citations { Citation, Enclosure, Tie }
import ./vocabulary
import ./words { Word, lower_at, set_of }

// An item, in a paragraph, in an article, in a part, in a schedule.
const max_qualifiers = 4

pub fn cited_in_list(text: [Word]) -> List<Citation> {
  link_surely(text, citations.find_all(text, :any_case))
}

// Ranges are joined between the two passes. The first keeps "paragraph 1 of Schedule 1 to Schedule
// 2" from becoming one, and the second narrows both ends of "Section 1 to Section 3 in Article I".
pub fn cited_in_contract(text: [Word]) -> List<Citation> {
  link_loosely(text, citations.join_ranges(text, link_surely(text, citations.find_all(text))))
}

// Reads "paragraph 2 of Schedule 1" and "Schedule 1, paragraph 2".
fn link_surely(text: [Word], take found: List<Citation>) -> List<Citation> {
  for at in reverse 1..found.size {
    (left, right) = (copy found[at - 1], copy found[at])
    link = words_between(text, left, right)
    if link is "of" | "of this" and right.cited is [outer] {
      found[at - 1].within = [outer.number] + right.within.first_items(max_qualifiers - 1)
      found[at - 1].document = right.document
      found[at].is_qualifier = true
    } else if link is "" | ","
        and left.cited is [outer]
        and vocabulary.attachment_nouns.has(left.noun)
        and right.noun.starts_with("par") {
      found[at].within.push(outer.number)
      found[at - 1].is_qualifier = true
    }
  }

  found
}

// Reads "clause 2 of this Schedule", "paragraph 2 in Schedule 1" and "Article I, Section 2".
fn link_loosely(text: [Word], take found: List<Citation>) -> List<Citation> {
  for at in reverse 0..found.size {
    found[at] = narrowed_by_next(text, found[at], found.get(at + 1))
    if found[at].tie == :likely and found[at].enclosure is none and at + 1 < found.size {
      found[at + 1].is_qualifier = true
    }
  }

  for at in 1..found.size {
    (left, right) = (copy found[at - 1], copy found[at])
    if goes_inside(text, left, right) {
      tie = max_doubt(left.tie, comma_tie(text, left, right, found.get(at + 1)))
      within = (right.within + [left.cited[0].number] + left.within).sorted_by(rank)
      found[at] = Citation { ..right, within: copy within.first_items(max_qualifiers), tie }
      found[at - 1].is_qualifier = tie == :likely
    } else if shares_qualifier(text, left, right) {
      found[at] = Citation { ..right, within: left.within, tie: :possible }
    }
  }

  found
}

// Reads what comes after "of" or "in". The `next` citation is already narrowed.
fn narrowed_by_next(text: [Word], citation: Citation, next: Citation?) -> Citation {
  // These two are already linked, but the outer one may have been narrowed since.
  if next is some(outer) and outer.is_qualifier and is_after(text, citation, outer, "of") {
    return inside(citation, outer, :sure)
  }

  link = lower_at(text, citation.end)
  if link is not "of" | "in" { return citation }

  // In "list the goods under clause 2 in Schedule 1", the clause may be the main agreement's.
  is_plain = citation.noun.contains("par") or phrase_start(text, citation.first) == citation.first
  tie: Tie = if link == "of" { :sure } else if is_plain { :likely } else { :possible }
  own = rank(citation.cited[0].number)
  if next is some(outer)
      and is_after(text, citation, outer, link)
      and outer.cited is [only]
      and own < rank(only.number) {
    return inside(citation, outer, tie)
  }

  enclosure = enclosure_at(text, citation.end + 1) else return citation
  if own < rank("{enclosure.kind} 1") { Citation { ..citation, enclosure, tie } } else { citation }
}

fn inside(citation: Citation, outer: Citation, tie: Tie) -> Citation {
  within = Set.of([outer.cited[0].number] + outer.within + citation.within).keys()
  Citation {
    ..citation,
    within: copy within.first_items(max_qualifiers),
    enclosure: outer.enclosure,
    document: outer.document,
    tie: max_doubt(tie, outer.tie),
  }
}

fn max_doubt(a: Tie, b: Tie) -> Tie {
  if Int(a) > Int(b) { a } else { b }
}

// Whether only `link` is between two citations, apart from the "sub-" of "sub-clause".
fn is_after(text: [Word], left: Citation, right: Citation, link: Str) -> Bool {
  words_between(text, left, right).trim_suffix("sub-").trim() == link
}

// No link is longer than ", and sub-", so the rest of a long gap is left out.
fn words_between(text: [Word], left: Citation, right: Citation) -> Text {
  words.join(text[left.end..right.first].first_items(4)).lower_ascii()
}

// Reads "this Schedule", "the Schedule" or "the Fees Schedule".
fn enclosure_at(text: [Word], start: Int) -> Enclosure? {
  if lower_at(text, start) is not "this" | "the" | "that" | "such" { return none }
  is_own = text[start].lower == "this"
  for word in text[start + 1..].first_items(4) {
    if vocabulary.heading_noun(word.lower) is some(kind) {
      is_ours = is_own or vocabulary.is_attachment_noun(word.lower)
      return if is_ours { Enclosure { kind, is_own } } else { none }
    }

    if not word.is_capitalized() { break }
  }

  none
}

// An item can be in a clause, a clause in an article, that in a part, and that in an attachment.
fn rank(number: Str) -> Int {
  match number.cut(' ') {
    (_, none) => if number.starts_with("(") { 0 } else { 1 }
    ("Article", _) => 2
    ("Part", _) => 3
    else => attachment_rank
  }
}

const attachment_rank = 4

// As "Section 2" does after "Article I,". It doesn't if it's said to be somewhere else.
fn goes_inside(text: [Word], left: Citation, right: Citation) -> Bool {
  [outer] = left.cited else return false
  level = rank(outer.number)
  (is_after(text, left, right, ",") or is_after(text, left, right, ""))
    and not left.is_qualifier
    and right.noun != ""
    and rank(right.cited[0].number) < level
    and not right.within.any(number => rank(number) == level)
    and (level < attachment_rank or (right.document == :unstated and right.enclosure is none))
}

const introducers =
  set_of("subject notwithstanding despite under except save without if when unless where for as")

// The comma may also be a list's, or end a phrase, as in "Subject to Schedule 1, clause 2 applies".
fn comma_tie(text: [Word], left: Citation, right: Citation, next: Citation?) -> Tie {
  is_listed = (right.noun.starts_with("cl") and right.cited[1..].any(each => not each.ends_range))
    or (next is some(later)
      and is_listed_after(text, right, later)
      and not goes_inside(text, right, later))
  ends_phrase = introducers.has(text[phrase_start(text, left.first)].lower)
    and text.get(right.end)?.is_punctuation() == false
  has_comma = lower_at(text, left.end) == ","
  if has_comma and (is_listed or ends_phrase) { :possible } else { :likely }
}

fn is_listed_after(text: [Word], left: Citation, right: Citation) -> Bool {
  [",", "and", "or", ", and", ", or"].any(link => is_after(text, left, right, link))
}

// As "Section 3" may in "Article I, Section 2 and Section 3".
fn shares_qualifier(text: [Word], left: Citation, right: Citation) -> Bool {
  left.tie == :possible
    and is_listed_after(text, left, right)
    and right.noun == left.noun
    and right.within.is_empty()
    and right.enclosure is none
    and right.document == :unstated
}

// A phrase that's longer than this isn't a mere opening.
const max_phrase_words = 30

// Returns the position of the first word in the phrase that has the word `at`.
fn phrase_start(text: [Word], at: Int) -> Int {
  var start = at
  while start > max(at - max_phrase_words, 0)
      and text[start - 1].lower is not "." | "," | ";" | ":" | "(" | "and" | "but" {
    start -= 1
  }

  start
}
