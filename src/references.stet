// Works out which clauses each cross-reference in a draft points to.
import ./amounts
import ./citations { Citation, Enclosure }
import ./draft { Draft }
import ./labels
import ./qualifiers
import ./ranges { Range }
import ./redline { Span }
import ./vocabulary
import ./words { lower_at }

// `targets` is empty if no clause has the number, and has several if several do. An item that's
// lettered inside a paragraph isn't a clause, so `opening` has its first words, to know it by.
// `relied_on` adds the middle of a range, and is empty for the "Schedule 1" of "Part A of Schedule
// 1". Both ends of a range have the `range`. `size` is how many words its number takes up. If
// it `has_readings`, each of the targets may be the only one that's meant.
pub data Reference {
  phrase: Text,
  size: WordCount = 1,
  targets: List<Int>,
  opening: Text = "",
  relied_on: List<Int>,
  is_certain: Bool = true,
  may_be_figure: Bool = false,
  has_readings: Bool = false,
  range: Range? = none,
}

pub type WordCount = Int where it >= 1

// The clauses that have each number, in order. "4(a)(i)" is also under "(a)(i)" and "(i)".
// `attachments` has the kind and the clauses of each, even if its heading is a bare "SCHEDULE".
pub type Index { by_number: Map<Text, List<Int>>, attachments: List<(Text, Span)> }

pub fn Index.new(draft: Draft) -> Index {
  var by_number = Map<Text, List<Int>>()
  for at, clause in draft.clauses {
    for start, byte in clause.number.bytes {
      if start == 0 or byte == '(' { by_number.get_or_insert(clause.number[start..], []).push(at) }
    }
  }

  Index { by_number, attachments: find_attachments(draft) }
}

fn find_attachments(draft: Draft) -> List<(Text, Span)> {
  var found = List<(Text, Span)>()
  for at, clause in draft.clauses {
    noun = if clause.is_paragraph {
      bare_heading(draft, at)
    } else {
      clause.number.cut(' ').0.lower_ascii()
    }

    if not vocabulary.attachment_nouns.has(noun) { continue }
    if edit found.last() is some(last) { last.1.end = at }
    found.push((words.capitalized(noun), Span { start: at, end: draft.clauses.size }))
  }

  found
}

// Returns the first word of a heading such as "THE SCHEDULE", or "". With a number after it, it's a
// line of the contents.
fn bare_heading(draft: Draft, clause: Int) -> Text {
  body = draft.body(clause)
  noun = if lower_at(body, 0) == "the" { 1 } else { 0 }
  is_bare = labels.attachment_number_size(body, noun + 1) is none
    and draft.attachment_of(clause) is none
    and draft.is_caption(clause)
  if is_bare { lower_at(body, noun) } else { "" }
}

// `from` is the clause that has the citation, or none if it's outside the draft.
pub fn Index.resolve(self, draft: Draft, citation: Citation, number: Str, from: Int?) -> List<Int> {
  if citation.document == :other { return [] }
  path: List<Text> = citation.within.reversed() + [number]
  var found =
    @enclosed(draft, citation, path[0], from) else @nearest(draft, citation, path[0], from)
  for inner in path[1..].filter(each => each != "") {
    found = found.flat_map(outer => inside(draft, @numbered(inner), outer))
  }

  found
}

// Looks for a number in "this Schedule", or in each that "the Schedule" could be. Returns none if
// the citation has no such words, or the draft has no such part.
fn Index.enclosed(self, draft: Draft, citation: Citation, number: Str, from: Int?) -> List<Int>? {
  enclosure = try citation.enclosure
  spans = @spans(draft, enclosure, try from)
  if spans.is_empty() { return none }
  candidates = @numbered(number)
  if enclosure.is_own {
    for outer in draft.lineage(try from).filter(each => each >= spans[0].start) {
      found = inside(draft, candidates, outer)
      if not found.is_empty() { return found }
    }
  }

  spans.flat_map(span => least_nested(draft, candidates, span))
}

fn Index.spans(self, draft: Draft, enclosure: Enclosure, from: Int) -> List<Span> {
  if enclosure.is_own
      and draft.lineage(from)
          .first_where(outer => draft.clauses[outer].number.starts_with(enclosure.kind))
        is some(own) {
    return [subtree(draft, own)]
  }

  @attachments
    .filter(((kind, span)) => if enclosure.is_own {
      span.start <= from < span.end
    } else {
      kind == enclosure.kind
    })
    .map(each => each.1)
}

// Whether it's about a schedule or the like that isn't in the draft.
fn Index.is_adrift(self, draft: Draft, citation: Citation, from: Int) -> Bool {
  citation.enclosure is some(enclosure)
    and citation.tie == :sure
    and vocabulary.is_attachment_noun(enclosure.kind.lower_ascii())
    and @spans(draft, enclosure, from).is_empty()
}

// Where a citation may not be narrowed after all, it stands for what it would mean alone too.
fn Index.resolve_readings(
  self,
  draft: Draft,
  citation: Citation,
  number: Str,
  from: Int,
) -> (List<Int>, Text) {
  (found, opening) = @resolve_item(draft, citation, number, from)
  if citation.tie == :sure or (citation.tie == :likely and not found.is_empty()) {
    return (found, opening)
  }

  alone = Citation { ..citation, within: [], enclosure: none }
  (others, other_opening) = @resolve_item(draft, alone, number, from)
  openings = Set.of([opening, other_opening].filter(each => each != ""))
  (Set.of(found + others).keys().sorted(), openings.keys().join(" / "))
}

// Also returns the item's opening, if the last marks of a number such as "2(b)(i)" are inside a
// paragraph.
fn Index.resolve_item(
  self,
  draft: Draft,
  citation: Citation,
  number: Str,
  from: Int,
) -> (List<Int>, Text) {
  var stem = number[..], marks = List<Text>(), found = @resolve(draft, citation, number, from)
  while found.is_empty() and stem.cut_last('(') is (outer, some(mark)) {
    marks.insert(0, "({mark}")
    stem = outer
    found = @resolve(draft, citation, stem, from)
  }

  if marks.is_empty() { return (found, "") }
  for clause in found.reversed() {
    if nested_opening(inline_items(draft, clause), marks) is some(opening) {
      return ([clause], opening)
    }
  }

  ([], "")
}

// Finds each mark after the one before, and returns the opening of the last.
fn nested_opening(items: [InlineItem], marks: [Text]) -> Text? {
  var at = -1
  for mark in marks {
    at += 1 + try items[at + 1..].find_where(item => item.mark == mark)
  }

  items[at].opening
}

fn Index.numbered(self, number: Str) -> [Int] {
  alias = if number.strip_prefix("Article ") is some(bare) { copy bare } else { "Article {number}" }
  if @by_number.get(number) is some(found) { return found }
  if @by_number.get(alias) is some(found) { found } else { [] }
}

// Numbers start again in each schedule, where "paragraph 2" means its own and "clause 2" the
// main agreement's.
fn Index.nearest(self, draft: Draft, citation: Citation, number: Str, from: Int?) -> List<Int> {
  candidates = @numbered(number)
  is_relative = number.starts_with("(")
  means_main = citation.document == :this or citation.noun.starts_with("cl")
  in_main: List<Int> = if is_relative {
    []
  } else {
    candidates.filter(clause => not is_in_attachment(draft, clause))
  }

  if means_main and not in_main.is_empty() { return in_main }

  for outer in draft.lineage(from else return in_main) {
    if not is_relative and draft.clauses[outer].is_paragraph { continue }
    found = inside(draft, candidates, outer)
    if not found.is_empty() { return found }
  }

  in_main
}

fn inside(draft: Draft, candidates: [Int], outer: Int) -> List<Int> {
  least_nested(draft, candidates, subtree(draft, outer))
}

fn subtree(draft: Draft, clause: Int) -> Span {
  Span { start: clause, end: draft.clauses[clause].subtree_end }
}

// Returns the least deeply nested of the candidates that are among some clauses.
fn least_nested(draft: Draft, candidates: [Int], among: Span) -> List<Int> {
  start = candidates.partition_point(clause => clause < among.start)
  end = candidates.partition_point(clause => clause < among.end)
  depth = candidates[start..end].map(clause => draft.lineage(clause).size).min() else return []
  candidates[start..end].filter(clause => draft.lineage(clause).size == depth)
}

fn is_in_attachment(draft: Draft, clause: Int) -> Bool {
  draft.attachment_of(clause) is some(outer) and outer != clause
}

// Returns each reference by the position of its number.
pub fn find_all(draft: Draft) -> Map<Int, Reference> {
  index = Index.new(draft)
  var found = Map<Int, Reference>()
  for at, clause in draft.clauses {
    body = draft.body(at)
    for citation in qualifiers.cited_in_contract(body) {
      if citation.document == :other { continue }
      for cited, reference in citation_references(draft, index, citation, at) {
        found[clause.first + citation.cited[cited].word] = reference
      }
    }

    for word in 0..body.size {
      if neighbor_reference(draft, at, word) is some(reference) {
        found[clause.first + word] = reference
      }
    }
  }

  found
}

fn citation_references(
  draft: Draft,
  index: Index,
  citation: Citation,
  from: Int,
) -> List<Reference> {
  require 0 <= from < draft.clauses.size

  // A number that could count something is never a sure reference, whatever its unit, unless it has
  // a dot and is listed after a reference that has one.
  claim result.size == citation.cited.size
  claim every at in 0..result.size { is_wary(draft, citation, from, at, result) }

  var found = List<Reference>(), has_dotted = false
  for at, cited in citation.cited {
    invariant not has_dotted or has_dotted_before(citation, at, found)

    (targets, opening) = index.resolve_readings(draft, citation, cited.number, from)
    relied_on: List<Int> = if citation.is_qualifier { [] } else { copy targets }
    is_own = targets.any(target => draft.contains(target, from))
    is_dotted = cited.number.has('.')
    may_be_figure = citation.may_be_figure
      or amounts.may_be_amount(draft.body(from), citation, at, is_own, is_dotted and has_dotted)
    has_dotted = has_dotted or (is_dotted and not may_be_figure)
    found.push(Reference {
      phrase: phrase(citation, cited.number),
      size: cited.size,
      targets,
      opening,
      relied_on,
      is_certain: citation.document != :perhaps_other
        and not may_be_figure
        and not index.is_adrift(draft, citation, from),
      may_be_figure,
      has_readings: citation.tie == :possible or citation.enclosure?.is_own == false,
    })
  }

  for at, cited in citation.cited {
    if not cited.ends_range { continue }
    named = found[at - 1].targets + found[at].targets
    range = index.range(draft, citation, at, from, found[at - 1..at + 1])
    found[at].relied_on.extend(
      range.clauses(draft).filter(clause => not named.any(end => draft.contains(end, clause)))
    )

    found[at - 1].range = range
    found[at].range = range
  }

  found
}

spec fn is_wary(draft: Draft, citation: Citation, from: Int, at: Int, found: [Reference]) -> Bool {
  follows_dotted =
    citation.cited.get(at)?.number.has('.') == true and has_dotted_before(citation, at, found)
  0 <= from < draft.clauses.size
    and found.get(at) is some(reference)
    and if citation.may_be_figure
        or (amounts.counts_something(draft.body(from), citation, at) and not follows_dotted) {
          not reference.is_certain
        }
}

spec fn has_dotted_before(citation: Citation, at: Int, found: [Reference]) -> Bool {
  any earlier in 0..at {
    citation.cited.get(earlier)?.number.has('.') == true
      and found.get(earlier)?.may_be_figure == false
  }
}

// Reads the range that ends with the citation's number `at`. If no clause has the number of one of
// its `ends`, it covers those that there are.
fn Index.range(
  self,
  draft: Draft,
  citation: Citation,
  at: Int,
  from: Int,
  ends: [Reference],
) -> Range {
  (low, high) = (citation.cited[at - 1], citation.cited[at])
  var clauses = ends.flat_map(end => end.targets)
  if ends[0].targets.is_empty() or ends[0].targets.size != ends[1].targets.size {
    for number in ranges.between(@by_number.keys(), low.number, high.number) {
      clauses.extend(@resolve_readings(draft, citation, number, from).0)
    }
  }

  is_heading = vocabulary.heading_noun(citation.noun) is not none
  noun = if is_heading { words.capitalized(citation.noun) } else { citation.noun }
  written = words.join(draft.body(from)[low.word..high.word + high.size])
  Range {
    phrase: "{noun} {written}{narrowing(citation)}".trim_start(),
    word: draft.clauses[from].first + low.word,
    numbers: (low.number, high.number),
    ends: clauses.sorted()
      .group_by(clause => if is_in_attachment(draft, clause) {
        draft.attachment_of(clause)
      } else {
        none
      })
      .values()
      .map(run => (run[0], run[run.size - 1])),
    items: items_between(draft, ends, low.number, high.number),
    may_be_pair: high.repeats_noun,
  }
}

// Returns the openings of the items in a range that are lettered inside a paragraph.
fn items_between(draft: Draft, ends: [Reference], low: Str, high: Str) -> List<Text> {
  var found = List<Text>()
  for (end, number) in [(ends[0], low), (ends[1], high)] {
    if end.opening == "" { continue }
    items = inline_items(draft, end.targets[0])
    stem = number.cut_last('(').0
    covered = ranges.between(items.map(item => stem + item.mark), low, high)
    for item in items.filter(each => covered.has(stem + each.mark)) {
      found.push_unique(item.opening)
    }

    found.push_unique(end.opening)  // It counts even if the range is written backward.
  }

  found
}

fn phrase(citation: Citation, number: Str) -> Text {
  noun = citation.noun.trim_suffix("s")
  own = if noun == "art" { number.trim_prefix("Article ") } else { number }
  lead = if noun is "" | "§" or own.has(' ') { "" } else { "{noun} " }
  lead + own + narrowing(citation)
}

fn narrowing(citation: Citation) -> Text {
  if citation.tie == :possible { "" } else { citation.within.map(outer => " of {outer}").join("") }
}

pub data InlineItem { mark: Text, opening: Text }

const opening_words = 6

pub fn inline_items(draft: Draft, clause: Int) -> List<InlineItem> {
  body = draft.body(clause)
  starts = List.filled_by(body.size, at => at).filter(at => body[at].is_item_mark())
  items = List.filled_by(
    starts.size,
    index => body[starts[index] + 1..starts.get(index + 1) else body.size].map(
      word => if word.starts_with_digit() { "#" } else { word.lower }
    ),
  )

  var openings = List<Text>(), sharers = Map<Text, List<Int>>()
  for index, item in items {
    text = body[starts[index] + 1..].first_items(min(item.size, opening_words))
    size = text.find_where(word => word.is_punctuation()) else text.size
    openings.push(item[..size].join(" "))
    sharers.get_or_insert(openings[index], []).push(index)
  }

  // Items that start alike are known by as many words as it takes to tell them apart.
  for _, alike in sharers {
    if alike.size == 1 { continue }
    sorted = alike.sorted_by(index => items[index])
    for at, index in sorted {
      shared = [at - 1, at + 1]
        .filter_map(near => sorted.get(near))
        .map(other => items[index].common_prefix(items[other]).size)
      openings[index] = items[index].first_items((shared.max() else 0) + 1).join(" ")
    }
  }

  List.filled_by(starts.size, index => InlineItem {
    mark: body[starts[index]].text,
    opening: openings[index],
  })
}

// "The preceding clause" has no number, but an insertion redirects it all the same.
fn neighbor_reference(draft: Draft, from: Int, word: Int) -> Reference? {
  body = draft.body(from)
  direction = body[word].lower
  noun = lower_at(body, word + 1)
  if direction is not "preceding" | "previous" | "following" | "next" { return none }
  if noun is not "clause" | "section" | "paragraph"
      or body.get(word + 2) is some(after) and after.starts_with_digit() {
    return none
  }

  // The first clause under a heading comes after the last one under the heading before.
  var targets = List<Int>()
  for outer in draft.lineage(from) {
    beside = if direction is "following" | "next" {
      draft.clauses[outer].subtree_end
    } else {
      outer - 1
    }

    if not (0 <= beside < draft.clauses.size) { continue }
    parent = draft.clauses[outer].parent
    targets = [
      draft.lineage(beside).first_where(each => draft.clauses[each].parent == parent) else continue,
    ]
    break
  }

  Reference { phrase: "{direction} {noun}", relied_on: targets, targets }
}
