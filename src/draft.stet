// A contract as a tree of clauses. Each word of the text is in exactly one clause, as part of its
// label or of its body.
part numbering, openers

import ./definitions
import ./figures
import ./headings
import ./labels { Label }
import ./lookalikes
import ./outline { Outline, Placement }
import ./units
import ./vocabulary
import ./words { Word, lower_at }

// A numbered clause, or a paragraph with no number. Its own words are `first..end` in the draft,
// and its descendants are the clauses that follow it, up to `subtree_end`. A paragraph `is_opener`
// if it's a heading or lead-in that parts the clause after it from those before.
pub data Clause {
  label: Text,   // as written, such as "(a)"
  number: Text,  // in full, such as "4.2(a)" or "Schedule 1", or "" if it has none
  line: Int,
  parent: Int?,
  is_paragraph: Bool,
  follows_blank: Bool = false,
  is_opener: Bool = false,
  first: Int,
  end: Int,
  subtree_end: Int,
}

// Whether its number ends in a mark such as "(a)". A draft's "a)" and "a." are written so too.
pub fn Clause.has_item_mark(self) -> Bool { @number.ends_with(")") }

// `owners` gives the clause of each word and `lines` its line, and `holders` what each clause comes
// under. `closes` has the closing words of each list, with the list's last item. `respective` has
// the items whose closing words say "respectively".
pub type Draft {
  pub readonly clauses: List<Clause>,
  pub readonly words: List<Word>,
  pub readonly owners: List<Int>,
  pub readonly lines: List<Int> = [],
  pub readonly holders: List<Int?> = [],
  pub readonly closes: Map<Int, Int> = Map(),
  respective: Set<Int> = Set(),
}
  // Each word is in the body of its owner, and of no other clause.
  claim @owners.size == @words.size
  claim every word, owner in @owners {
    @clauses.get(owner) is some(clause) and clause.first <= word < clause.end
  }
  claim every at, clause in @clauses {
    0 <= clause.first <= clause.end <= @owners.size
      and every word in clause.first..clause.end { @owners[word] == at }
  }
  claim if @clauses.last() is some(last) { last.end == @words.size }
  claim every at in 0..@clauses.size - 1 { @clauses[at].end <= @clauses[@clauses.size - 1].first }

pub fn Draft.body(self, clause: Int) -> [Word] {
  @words[@clauses[clause].first..@clauses[clause].end]
}

// Whether a clause's sentence goes on in the clauses under it.
pub fn Draft.is_lead_in(self, clause: Int) -> Bool { headings.is_lead_in(@body(clause)) }

// Whether a clause is unfinished, as a heading or a lead-in is, so that what's under it belongs to
// it. An item of a list doesn't count, since it often has no stop.
pub fn Draft.is_open_ended(self, clause: Int) -> Bool {
  not @clauses[clause].has_item_mark() and not headings.is_finished(@body(clause))
}

// Whether a clause is an item of a list whose order matters, going by the list's lead-in and its
// closing words.
pub fn Draft.is_ranked(self, clause: Int) -> Bool {
  item = @clauses[clause]
  parent = item.parent else return false
  if @respective.has(clause) { return true }
  body = @body(parent)
  is_listed = item.has_item_mark() or (item.number == "" and not item.is_paragraph)
  (@is_lead_in(parent) or (is_listed and body.last()?.text == "."))
    and body.any(
      word => word.text == "order" or word.lower is "priority" | "precedence" | "respectively"
    )
}

// Whether a clause is lettered or bulleted, or has a number under a lead-in.
pub fn Draft.is_item(self, clause: Int) -> Bool {
  item = @clauses[clause]
  not item.is_paragraph
    and (item.number == ""
      or item.has_item_mark()
      or (item.parent is some(parent) and @is_lead_in(parent)))
}

// Closing words are a paragraph after a list's last item and a blank line. They go on through any
// more paragraphs, up to a caption.
fn Draft.find_closing_words(self) -> Map<Int, Int> {
  var found = Map<Int, Int>()
  for at in 1..@clauses.size {
    if not (@clauses[at].is_paragraph and @clauses[at].follows_blank) { continue }
    if @is_item(at - 1) and @ends_list(at - 1) {
      found[at] = at - 1
    } else if found.get(at - 1) is some(item) and @is_plain_paragraph(at) and not @is_caption(at) {
      found[at] = item
    }
  }

  found
}

// Where an inner list ends an outer one too, the closing words may be those of either.
fn Draft.find_respective_items(self) -> Set<Int> {
  var found = Set<Int>()
  last_items = Set.of(@closes.values())
  for closing, innermost in @closes {
    if not @body(closing).any(word => word.lower == "respectively") { continue }
    for last in @lineage(innermost) {
      parent = @clauses[last].parent else break
      if not (@is_item(last) and @ends_list(last)) { break }
      found.add(last)
      for item in @children(parent).filter(each => each < last and @is_item(each)).reversed() {
        if last_items.has(item) { break }  // It ends an earlier list under the same clause.
        found.add(item)
      }
    }
  }

  found
}

// An item that goes on from a paragraph in lower case is put under that paragraph.
fn Draft.ends_list(self, item: Int) -> Bool {
  next = @clauses[@clauses[item].subtree_end..].first_where(clause => not clause.is_paragraph)
    else return true
  is_beside = next.parent == @clauses[item].parent
    or (next.parent is some(parent) and parent > item and next.number != "")
  mark = next.number.cut_last('(').1?.trim_suffix(")") else ""
  not is_beside or words.item_positions(mark).any(((_, position)) => position == 1)
}

// Returns what some words come under, where they're closing words in one of the drafts: the
// list's lead-in, or the item that has them.
pub fn Draft.scope(self, clause: Int) -> Int? {
  if @closes.get(clause) is some(item) { return @clauses[item].parent }
  if @clauses[clause].is_paragraph { @holders[clause] } else { clause }
}

// Whether a clause is a heading, a lead-in or a table's cell that has no number.
pub fn Draft.is_caption(self, clause: Int) -> Bool {
  headings.is_caption(@body(clause)) and @is_plain_paragraph(clause)
}

pub fn Draft.is_plain_paragraph(self, clause: Int) -> Bool {
  @clauses[clause].is_paragraph
    and definitions.opening_term(@body(clause), @is_in_glossary(clause)) is none
}

// A paragraph comes under the last caption beside it in the tree, if there is one. A caption only
// comes under one that's straight before it, as a cell of a table does.
fn Draft.find_holders(self) -> List<Int?> {
  var found = List<Int?>(), last_captions = Map<Int?, Int>()
  for at, clause in @clauses {
    is_caption = @is_caption(at)
    if last_captions.get(clause.parent) is some(caption)
        and @is_plain_paragraph(at)
        and not clause.is_opener
        and (not is_caption or @clauses[caption].subtree_end == at) {
      found.push(caption)
    } else {
      found.push(clause.parent)
    }

    if is_caption { last_captions[clause.parent] = at }
  }

  found
}

// Whether `inner` is `outer` or one of its descendants.
pub fn Draft.contains(self, outer: Int, inner: Int) -> Bool {
  outer <= inner < @clauses[outer].subtree_end
}

// Lists a clause and then its ancestors, from the nearest.
pub fn Draft.lineage(self, clause: Int) -> List<Int> {
  var chain: List<Int> = [clause]
  while @clauses[chain[chain.size - 1]].parent is some(parent) { chain.push(parent) }
  chain
}

// Lists the numbers of a clause and its ancestors, from the nearest that has one.
pub fn Draft.numbers_above(self, clause: Int) -> List<Text> {
  @lineage(clause).map(outer => @clauses[outer].number).filter(number => number != "")
}

pub fn Draft.children(self, clause: Int) -> List<Int> {
  var found = List<Int>(), child = clause + 1
  while child < @clauses[clause].subtree_end {
    found.push(child)
    child = @clauses[child].subtree_end
  }

  found
}

pub fn Draft.is_in_glossary(self, clause: Int) -> Bool {
  @lineage(clause).any(outer => definitions.introduces_glossary(@body(outer)))
}

// Returns the schedule, exhibit or annex that a clause is in, which may be the clause itself.
pub fn Draft.attachment_of(self, clause: Int) -> Int? {
  top = try @lineage(clause).last()
  noun = @clauses[top].number.cut(' ').0.lower_ascii()
  if vocabulary.attachment_nouns.has(noun) { top } else { none }
}

pub fn read(text: Str) -> Draft {
  raw_lines = text.replace("\r\n", "\n").replace("\r", "\n").lines().map(without_markdown)
  lines = raw_lines.map(line => words.split(line))
  in_contents = contents_lines(raw_lines, lines)
  candidates = List.filled_by(lines.size, at => if in_contents[at] {
    none
  } else {
    labels.read_label(lines[at])
  })

  var reader = Reader {
    draft: Draft { clauses: [], words: [], owners: [] },
    outline: Outline.new(),
  }

  for at, line in lines {
    if line.is_empty() { continue }
    above: [Word] = if at == 0 or in_contents[at] or in_contents[at - 1] {
      []
    } else {
      lines[at - 1]
    }

    // The row "1.2 Quantity 500" in a table of definitions doesn't end in a page number.
    is_row = in_contents[at] and reader.is_in_numbered_glossary()
    label = if is_row { labels.read_label(line) } else { candidates[at] }
    if label is some(found)
        and reader.place_number(found, line, above, candidates[at + 1..]) is some(placement) {
      reader.start_numbered(found, placement, line, at + 1)
    } else {
      reader.add_plain(line, above, at + 1)
    }
  }

  reader.draft.holders = reader.draft.find_holders()
  reader.draft.closes = reader.draft.find_closing_words()
  reader.draft.respective = reader.draft.find_respective_items()
  reader.draft
}

type Reader { draft: Draft, outline: Outline, marks_top_numbers: Bool = false }

// The body of the clause that's being read.
fn Reader.last_words(self) -> [Word] {
  if @draft.clauses.is_empty() { [] } else { @draft.body(@draft.clauses.size - 1) }
}

fn Reader.start_numbered(
  edit self,
  label: Label,
  placement: Placement,
  line: [Word],
  line_number: Int,
) {
  if label.shape is :decimal([_]) and label.is_marked { @marks_top_numbers = true }

  // A number that's out of order stays among the words too, so any change to it counts as an edit.
  label_size = if placement.fit == :stray { 0 } else { label.size }
  clause = @start_listed(placement, line_number)
  outer = @draft.numbers_above(clause).first()
  prefix = if label.shape is :item(_) and outer is some(number) and not number.has(' ') {
    number
  } else {
    ""
  }

  @draft.clauses[clause].number = prefix + label.number
  @draft.clauses[clause].label = words.join(line[..label_size])
  @add_line(line[label_size..], line_number)
}

fn Reader.add_plain(edit self, line: [Word], above: [Word], line_number: Int) {
  if line[0].text is "•" | "◦" | "▪" or (line[0].text is "-" | "*" and not runs_on(above)) {
    _ = @start_listed(@outline.place_bullet(), line_number)
  } else if @starts_definition(line, above) {
    _ = @start(@outline.place_definition(), line_number)
  } else if above.is_empty() {
    _ = @start(@outline.place_paragraph(not line[0].is_capitalized()), line_number)
  }

  if above.is_empty() { @draft.clauses[@draft.clauses.size - 1].follows_blank = true }

  @add_line(line, line_number)
}

fn Reader.is_in_numbered_glossary(self) -> Bool {
  not @draft.clauses.is_empty()
    and @draft.lineage(@draft.clauses.size - 1).any(
      outer => @draft.clauses[outer].number != ""
        and definitions.introduces_glossary(@draft.body(outer))
    )
}

// The entries of a glossary needn't end in a full stop.
fn Reader.starts_definition(self, line: [Word], above: [Word]) -> Bool {
  is_in_glossary = not @draft.clauses.is_empty() and @draft.is_in_glossary(@draft.clauses.size - 1)
  may_end = is_in_glossary and not vocabulary.glue.has(lower_at(above, above.size - 1))
  (may_end or not runs_on(above)) and definitions.opening_term(line, is_in_glossary) is not none
}

fn Reader.start(edit self, placement: Placement, line: Int) -> Int {
  clause = @draft.clauses.size
  parent = @outline.enter(clause, placement)
  first = @draft.words.size
  @draft.clauses.push(Clause {
    label: "",
    number: "",
    line,
    parent,
    is_paragraph: placement.level is :paragraph | :definition,
    first,
    end: first,
    subtree_end: clause + 1,
  })

  for outer in @draft.lineage(clause) { @draft.clauses[outer].subtree_end = clause + 1 }
  clause
}

fn Reader.add_line(edit self, line: [Word], line_number: Int) {
  @draft.lines.grow_by(line.size, line_number)
  @add_words(line)
}

fn Reader.add_words(edit self, line: [Word]) {
  clause = @draft.clauses.size - 1
  @draft.words.extend(line)
  @draft.owners.grow_by(line.size, clause)
  @draft.clauses[clause].end = @draft.words.size
}

// Whether a line stops in the middle of a sentence.
fn runs_on(line: [Word]) -> Bool {
  last = line.last() else return false
  if last.lower is "and" | "or" and lower_at(line, line.size - 2) is ";" | "," { return false }
  last.text == "," or (last.text[0].is_letter() and not last.is_capitalized())
}

fn without_markdown(line: Str) -> Text {
  rest = line.trim_start_chars("#")
  (if rest.starts_with(" ") { rest } else { line }).replace("**", "")
}

// Finds the lines of a table of contents, whose numbers belong to other clauses. They end in a page
// number, or come between a "Contents" heading and the line that repeats the first entry.
fn contents_lines(raw_lines: [Text], lines: [List<Word>]) -> List<Bool> {
  var marked = raw_lines.map(line => {
    title = line.trim_end().trim_end_chars(digits)
    title.size < line.trim_end().size
      and (title.ends_with("\t") or title.trim_end().ends_with(".."))
  })

  heading = lines.find_where(
    line => words.join(line).lower_ascii() is "contents" | "table of contents"
  ) else return marked
  first =
    heading + (lines[heading..].find_where(line => entry_key(line) is not none) else return marked)
  size = lines[first + 1..].find_where(line => entry_key(line) == entry_key(lines[first]))
    else return marked
  marked[first..first + 1 + size].fill(true)
  marked
}

const digits = ascii_set("0123456789")

fn entry_key(line: [Word]) -> Text? {
  label = try labels.read_label(line)
  "{label.number} {lower_at(line, label.size)}"
}
