// Cuts an item where a change cites a clause of its own, so that it doesn't go to one that was only
// mentioned before, as in "Further to our call on clause 1.1, we have changed clause 1.2".
import ./citations { Citation }
import ./descriptions { add_verbs, auxiliaries, delete_verbs, is_verb, move_verbs, split_verbs }
import ./figures
import ./redline { Span }
import ./statement { Statement }
import ./units
import ./vocabulary
import ./words { Word, lower_at, set_of }

// One that `is_mention` names a clause, and says nothing of a change to it.
pub data Part { text: List<Word>, is_mention: Bool = false }

// With one of these, "Clause 1.1 agreed." is a remark and no label.
const remarks = set_of("agreed accepted noted ok unchanged see")

// Returns where a label ends, if the text opens with one such as "Clause 1.1:", "1.1 Payment -",
// "Re clause 1.1:" or "Clause 1.1 (Payment).".
fn label_end(text: [Word]) -> Int? {
  cited = statement.cited_in(text)
  var others = List<Word>()
  for at, word in text {
    if cited.any(citation => citation.first <= at < citation.end) { continue }
    is_mark = word.text is ":" | "|" or (word.text == "-" and word.follows_space)
    if is_mark or word.text == "." or (at > 0 and text[at - 1].ends_cell) {
      is_label = names_place(statement.read(text[..at], []))
        and (others.all(other => other.is_capitalized() or vocabulary.is_glue(other))
          or (is_mark and (others.size <= 3 or cited.first()?.first == 0)))
      return if is_label { at } else { none }
    }

    if word.text == "," or auxiliaries.has(word.lower) or remarks.has(word.lower) { return none }
    if not word.is_punctuation() { others.push(word) }
  }

  none
}

fn names_place(said: Statement) -> Bool {
  not (said.citations.is_empty() and said.terms.is_empty())
}

// Cuts each of the `pieces` that make up an item's `text`. A label holds until a sentence opens
// with a clause of its own, and the rest is then read as if it were an item by itself.
pub fn cut_item(text: [Word], pieces: [List<Word>]) -> List<Part> {
  var label = label_end(text).map(end => Span { start: 0, end })
  starts = if label is none { [] } else { sentence_starts(text) }
  var found = List<Part>(), start = 0
  for piece in pieces {
    end = start + piece.size
    refusal = closing_refusal(piece)
    for at in starts.filter(each => start <= each < end) {
      held = label else break
      if at < held.end { continue }
      sentence = text[at..starts.first_where(next => next > at) else text.size]
      if not gives_way(text[held.start..held.end], sentence) { continue }
      if at > start { found.push(Part { text: text[start..at] + refusal }) }
      start = at
      label = label_end(text[at..]).map(size => Span { start: at, end: at + size })
    }

    found.extend(
      if label is none { cut(text[start..end]) } else { [Part { text: copy text[start..end] }] }
    )
    start = end
  }

  found
}

const short_forms = set_of("cf eg ie viz vs incl excl approx min max")

// Lists where each sentence but the first starts. A semicolon ends one too.
fn sentence_starts(text: [Word]) -> List<Int> {
  quote_starts = descriptions.quotations(text)
  is_free = free_words(text)
  List.filled_by(text.size, at => at).filter(at => {
    if at == 0 or not text[at].follows_space { return false }

    // A full stop may be inside the mark that closes a quotation or brackets.
    if text[at - 1].text is "\"" | "'" | ")" {
      return quote_starts[at] is none and lower_at(text, at - 2) == "."
    }

    is_short_form = short_forms.has(lower_at(text, at - 2))
      or (lower_at(text, at - 2) is "g" | "e" and lower_at(text, at - 3) == ".")
    is_free[at - 1]
      and (text[at - 1].text is ";" | "?" | "!" or (text[at - 1].text == "." and not is_short_form))
  })
}

// A closing "Not accepted" may be said of every clause before it.
fn closing_refusal(text: [Word]) -> List<Word> {
  last = sentence_starts(text).last() else return []
  if statement.is_bare_refusal(text[last..]) { text[last..] } else { [] }
}

const opening_words = set_of("in re regarding new old also and but sub -")

// Whether a sentence opens with a clause of its own, which ends what a label covers.
fn gives_way(label: [Word], sentence: [Word]) -> Bool {
  is_labeled = label_end(sentence) is some(end) and sentence[end].text != "."
  own = statement.cited_in(sentence).first() else return is_labeled
  if statement.cited_in(label).last() is some(outer) and is_relative(own, outer) { return false }

  // As in "1.5% is now 2.5%".
  if own.noun == "" and units.is_known(lower_at(sentence, own.end)) { return false }
  lead = sentence[..own.first]
  lead.all(word => opening_words.has(word.lower)) or (is_labeled and not opens_comparison(lead))
}

// A word is free if it's outside any quotation or citation.
fn free_words(text: [Word]) -> List<Bool> {
  quote_starts = descriptions.quotations(text)
  cited = statement.cited_in(text)
  List.filled_by(
    text.size,
    at => quote_starts[at] is none
      and not cited.any(citation => citation.first <= at < citation.end),
  )
}

fn cut(text: [Word]) -> List<Part> {
  is_free = free_words(text)
  has_denial = statement.read(text, []).denies_change()
  var found = List<Part>(), start = 0
  for at in 1..text.size {
    if not starts_phrase(text, is_free, at) { continue }
    phrase = text[at..phrase_end(text, is_free, at)]
    own = own_citation(phrase) else continue
    later = statement.read(copy phrase, [])
    if later.descriptions.is_empty() and not later.says(is_action) and not describes_change(later) {
      continue
    }

    earlier = statement.read(copy text[start..at], [])
    if not takes_over(earlier, later, own) { continue }
    if has_denial and shares_denial(earlier, text[at..]) { continue }
    found.push(Part { text: earlier.text, is_mention: not describes_change(earlier) })
    start = at
  }

  found.push(Part { text: text[start..] })
  found
}

fn starts_phrase(text: [Word], is_free: [Bool], at: Int) -> Bool {
  follows_break =
    is_free[at - 1] and text[at - 1].lower is "." | ";" | "," | ":" | "-" | "and" | "but"
  text[at].follows_space and (follows_break or (is_free[at] and text[at].lower == "we"))
}

// A phrase is a whole sentence if it starts one, and otherwise a part of one. That goes on past a
// bare "in clause 1.2,".
fn phrase_end(text: [Word], is_free: [Bool], start: Int) -> Int {
  is_sentence = text[start - 1].text is "." | ";"
  var is_bare = true
  for at in start..text.size {
    if not is_free[at] { continue }
    word = text[at].lower
    if word is "." | ";" and text.get(at + 1)?.follows_space != false { return at }
    ends_part = word is "," | "but"
      or (word == "we" and text[at - 1].text != ",")
      or (word == "and" and acts_on_clause(text[at + 1..]))
    if ends_part and not (is_sentence or is_bare) { return at }
    if word != "in" { is_bare = false }
  }

  text.size
}

// As after the "and" of "and have deleted clause 1.2", but not that of `deleted "x" and inserted
// "y" in clause 1.2`.
fn acts_on_clause(text: [Word]) -> Bool {
  verb = text.find_where(word => not auxiliaries.has(word.lower)) else return false
  object = lower_at(text, verb + 1)
  is_action(text[verb].lower) and (object == "new" or vocabulary.is_reference_noun(object))
}

// After one of these, a clause is cited for comparison, or as a reason.
const comparing_cues = set_of(
  "match matches matching mirror mirrors reflect reflects follow line consistent consistency align conform like unlike see per than except because since given view light subject it"
)

// Returns the first citation of a phrase, if that says where the phrase's change is.
fn own_citation(text: [Word]) -> Citation? {
  own = try statement.cited_in(text).first()
  before = text[..own.first]

  // "The reference to clause 2" is wording, and "is now in clause 2" ends a move.
  match (lower_at(before, before.size - 2), lower_at(before, before.size - 1)) {
    ("reference" | "references", "to") | ("now", "in" | "at" | "under") => return none
    else => {}
  }

  change = before.find_where(word => is_action(word.lower) or word.lower is "now" | "\"" | "'")
    else figures.keys(before).find_where(figures.is_figure)
    else return if opens_comparison(before) and not is_subject(text, own) { none } else { own }
  quote_starts = descriptions.quotations(before)
  for at in change..before.size {
    if quote_starts[at] is none
        and (before[at].lower == "as" or comparing_cues.has(before[at].lower)) {
      return none
    }
  }

  is_site = match word_before(text, own)[..] {
    "in" | "within" | "at" | "of" | "for" | "under" | "(" => true
    "to" => before.any(word => add_verbs.has(word.lower))
      or lower_at(before, before.size - 2) is "change" | "changes" | "amendment"
    "from" => before.any(word => delete_verbs.has(word.lower))
    lead => is_action(lead)
  }

  if is_site { own } else { none }
}

// As "to match" and "as in" do, unlike "as for".
fn opens_comparison(text: [Word]) -> Bool {
  lead = text[(text.find_last_where(word => word.text == ",") else -1) + 1..]
  lead.any(word => comparing_cues.has(word.lower))
    or (lead.last_items(2).any(word => word.lower == "as")
      and lower_at(lead, lead.size - 1) is not "for" | "to" | "regards" | "agreed")
}

// As in "except that clause 1.2 is changed", but not "since clause 1.2 is changed".
fn is_subject(text: [Word], citation: Citation) -> Bool {
  verb = text[citation.end..].first_where(
    word => not (auxiliaries.has(word.lower) or word.lower is "being" | ",")
  ) else return false
  is_action(verb.lower) and word_before(text, citation) is not "as" | "because" | "since"
}

fn is_action(lower: Str) -> Bool { is_verb(lower) or split_verbs.has(lower) }

fn word_before(text: [Word], citation: Citation) -> Text {
  text[..citation.first].last_where(
    word => word.lower is not "a" | "the" | "new" | "old" | "sub" | "-"
  )?.lower else ""
}

// Whether the change in the `later` phrase is in its `own` clause, and in no earlier one.
fn takes_over(earlier: Statement, later: Statement, own: Citation) -> Bool {
  if not names_place(earlier) { return false }
  if earlier.citations.last() is some(last) and is_relative(own, last) { return false }
  if describes_change(earlier) { return describes_change(later) and not refers_back(later) }
  last = earlier.citations.last() else return true
  gap = earlier.text[last.end..]
  if not gap.all(word => word.lower is "," | "and" | "also") { return true }

  // "In clause 1.1," says where the change is, and "clause 1.1, clause 1.2 and …" is a list.
  if opens_phrase(earlier.text, last) {
    return is_action(word_before(later.text, own))
      and describes_change(later)
      and not vocabulary.is_attachment_noun(last.noun)
  }

  is_listed = gap.any(word => word.lower == "and")
    or (word_before(earlier.text, last) is "in" | "of"
      and not lower_at(earlier.text, last.first - 2).ends_with("ed")
      and lower_at(later.text, own.end) is "and" | ",")
  not is_listed or later.text[..own.first].any(word => is_action(word.lower))
}

// "Paragraph 2" after a schedule, like "paragraph (b)" after a clause, means one inside it.
fn is_relative(own: Citation, outer: Citation) -> Bool {
  own.within.is_empty()
    and (own.cited[0].number.starts_with("(")
      or (vocabulary.is_attachment_noun(outer.noun) and own.noun.starts_with("par")))
}

fn opens_phrase(text: [Word], citation: Citation) -> Bool {
  start = citation.first - if lower_at(text, citation.first - 1) == "in" { 1 } else { 0 }
  lower_at(text, start - 1) is "" | "." | ";" | "," | "and"
}

// A figure alone doesn't, as in "with the 45 days of clause 1.1 in mind".
fn describes_change(said: Statement) -> Bool {
  is_cited = List.filled_by(
    said.text.size,
    at => said.citations.any(citation => citation.first <= at < citation.end),
  )

  descriptions.has_stated_change(said.text, is_cited)
    or said.says(
      word => [add_verbs, delete_verbs, move_verbs, split_verbs].any(verbs => verbs.has(word))
        or word is "new" | "punctuation"
    )
}

// As in "with the same deletion in clause 1.2", where the earlier words go for both clauses.
fn refers_back(said: Statement) -> Bool {
  said.says(word => word is "same" | "likewise" | "similarly" | "corresponding" | "too")
    and not said.has_quotation()
    and not said.descriptions.any(each => each.now?.keys.any(figures.is_figure) == true)
}

// "We reject the changes in clause 1.1, and …" and "… in clause 1.2, are rejected" deny both.
fn shares_denial(earlier: Statement, rest: [Word]) -> Bool {
  starts_afresh = rest[0].lower == "we" or earlier.text.last()?.lower is some("." | ";" | "but")
  opening = earlier.text[..earlier.citations.last()?.first else 0]
  statement.read(rest, []).denies_change()
    or (not starts_afresh and statement.read(opening, []).denies_change())
}
