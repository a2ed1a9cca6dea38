// Cuts the other side's list of changes into items, and each item into statements.
import ./citations { Citation }
import ./descriptions
import ./mentions
import ./rows
import ./statement { Statement }
import ./words { Word, lower_at, set_of }

pub data Item { line: Int, text: Text, statements: List<Statement> }

data Entry { line: Int, text: List<Word>, has_marker: Bool, indent: Int, is_row: Bool = false }

pub fn read(text: Str) -> List<Item> {
  var items = List<Item>(), heading = List<Citation>()
  for entry in entries(text) {
    var statements = List<Statement>(), inherited = copy heading
    said = if entry.is_row { rows.as_sentence(entry.text) } else { copy entry.text }
    for part in mentions.cut_item(said, parts(said)) {
      var next = statement.read(part.text, inherited)
      if part.is_mention { next.descriptions.clear() }
      inherited = next.about()
      statements.push(next)
    }

    // "Clause 4 (Payment)" on a line of its own says where the next items are.
    if statements is [only] and is_heading(only) {
      heading = only.citations
      continue
    }

    if statements.any(each => not each.citations.is_empty()) { heading = [] }
    items.push(Item { line: entry.line, text: words.join(entry.text), statements })
  }

  items
}

fn is_heading(only: Statement) -> Bool {
  [citation] = only.citations else return false
  citation.first == 0
    and only.descriptions.is_empty()
    and only.text[citation.end..].all(
      word => word.is_punctuation() or word.is_capitalized() or word.lower is "and" | "of"
    )
    and not only.says(word => descriptions.is_verb(word) or word == "new")
}

// Whether it says that something changed, unlike a title or a greeting.
pub fn Item.claims_change(self) -> Bool {
  @statements.any(
    each => not each.about().is_empty()
      or not each.descriptions.is_empty()
      or each.says(word => descriptions.is_verb(word) and word != "changes")
  )
}

fn entries(text: Str) -> List<Entry> {
  raw_lines = text.replace("\r\n", "\n").replace("\r", "\n").lines()
  lines = raw_lines.map(raw => words.split(raw))
  var found = List<Entry>(), next_number = 1, is_open = false
  for index, kind in rows.kinds(lines) {
    line = lines[index]
    if line.is_empty() or kind == :frame {
      is_open = false
      continue
    }

    // "4. Payment" is the list's fourth item if it follows the third, and otherwise cites clause 4.
    is_counted = line[0].text == "{next_number}" and lower_at(line, 1) is "." | ")"
    if is_counted { next_number += 1 }
    above: [Word] = if is_open { found[found.size - 1].text } else { [] }
    marker = if is_counted { 2 } else { marker_size(line, above) }
    is_row = kind == :row
    own = if is_row { rows.contents(line) } else { line[marker..] }
    has_marker = is_row or marker > 0
    indent = raw_lines[index].size - raw_lines[index].trim_start().size
    if is_open
        and edit found.last() is some(last)
        and (statement.is_bare_refusal(own) or (not has_marker and continues(last, line, indent))) {
      last.text.extend(own)
    } else {
      found.push(Entry { line: index + 1, text: own, has_marker, indent, is_row })
    }

    is_open = true
  }

  found
}

// The last two are Word's, from its symbol fonts.
const bullets = set_of("- * + • · ∙ ◦ ○ ● ▪ ■ □ ‣ ⁃ ➢ ► \u{f0b7} \u{f0a7}")

// Returns how many words a line's bullet or letter takes up. `above` is the item that it may go on
// from.
fn marker_size(line: [Word], above: [Word]) -> Int {
  first = line[0]
  if first.starts_with_digit() { return 0 }
  is_tabbed = first.ends_cell and first.text.char_count() == 1 and not first.is_punctuation()
  if bullets.has(first.text) or first.is_item_mark() or is_tabbed { return 1 }

  is_lettered = not words.item_positions(first.text).is_empty()
    and line.get(1)?.follows_space == false
    and (line[1].text == ")" or (line[1].text == "." and line.get(2)?.follows_space == true))
  if not is_lettered { return 0 }

  // It may be a quoted clause's own letter, or the end of "(as in item b)".
  is_enclosed = is_in_quotation(above)
    or above.count(word => word.text == "(") > above.count(word => word.text == ")")
  if is_enclosed and statement.cited_in(line[2..]).first()?.first != 0 { 0 } else { 2 }
}

fn is_in_quotation(text: [Word]) -> Bool { text.count(word => word.text == "\"") % 2 == 1 }

fn continues(entry: Entry, line: [Word], indent: Int) -> Bool {
  starts_item = line[0].is_capitalized() or line[0].starts_with_digit()
  is_unfinished = lower_at(entry.text, entry.text.size - 1) is "to" | "from" | "with" | "the" | "of"
    | "in" | "and" | ","
  is_in_quotation(entry.text)
    or is_unfinished
    or (entry.has_marker and indent > entry.indent)
    or not (starts_item or citations.find_all(line).first()?.first == 0)
}

// Cuts "Clause 4: 30 to 45 days; clause 5: £1 to £2" in two, so that each change keeps its clause.
fn parts(text: [Word]) -> List<List<Word>> {
  quote_starts = descriptions.quotations(text)
  cited = citations.find_all(text).filter(citation => quote_starts[citation.first] is none)
  var found = List<List<Word>>(), start = 0
  for at in 1..text.size {
    is_in_citation = cited.any(citation => citation.first < at < citation.end)
    if quote_starts[at - 1] is not none or is_in_citation { continue }
    lead = text[at - 1].lower
    says_change = text[start..at].any(
      word => descriptions.is_verb(word.lower) or word.lower is "new" | "to" | "now" | "instead"
    )
    starts_clause = cited.any(citation => citation.first == at and citation.end + 1 < text.size)
      and cited.any(citation => start <= citation.first < at)
    if says_change
        and not finishes_move(text[start..at], text[at..])
        and (lead is ";" | "." and text[at].follows_space
          or (lead is "and" | ","
            and (starts_clause or has_own_count(text[start..], at - start)))) {
      found.push(text[start..at])
      start = at
    }
  }

  found.push(text[start..])
  with_refusals(found)
}

// As in "Clause 1(b) has moved. It is now clause 2(b)."
fn finishes_move(before: [Word], rest: [Word]) -> Bool {
  now = rest.first_items(3).find_where(word => word.lower == "now") else return false
  rest[..now].all(word => word.lower is "it" | "this" | "is")
    and citations.find_all(rest).first()?.first == now + 1
    and before.any(word => descriptions.move_verbs.has(word.lower))
}

// Whether one change ends and another starts, and just one of them says how often it was made:
// after "throughout and", or before "and references to".
fn has_own_count(text: [Word], at: Int) -> Bool {
  noun = if lower_at(text, at) == "all" { at + 1 } else { at }
  if lower_at(text, noun) == "references" and lower_at(text, noun + 1) == "to" {
    return lower_at(text, noun + 2) is not "it" | "them"
  }

  lower_at(text, at) is not "and" | "except" | "in"
    and text[..at].any(word => word.lower is "\"" | "'" | "to" | "with")
    and text[..at].any(word => word.lower is "throughout" | "everywhere" | "globally" | "twice")
    and text[at..].any(
      word => descriptions.is_verb(word.lower) or word.lower is "to" | "now" | "instead"
    )
}

// Puts a "Not accepted" back with the part that it refuses.
fn with_refusals(all: [List<Word>]) -> List<List<Word>> {
  var found = List<List<Word>>()
  for part in all {
    if statement.is_bare_refusal(part) and edit found.last() is some(last) {
      last.extend(part)
    } else {
      found.push(part)
    }
  }

  found
}
