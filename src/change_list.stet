// Cuts the other side's list of changes into items, and each item into statements.
import ./citations { Citation }
import ./descriptions
import ./mentions
import ./statement { Statement }
import ./words { Word, lower_at }

pub data Item { line: Int, text: Text, statements: List<Statement> }

data Entry { line: Int, text: List<Word>, has_marker: Bool, indent: Int }

pub fn read(text: Str) -> List<Item> {
  var items = List<Item>(), heading = List<Citation>()
  for entry in entries(text) {
    var statements = List<Statement>(), inherited = copy heading
    for part in mentions.cut_item(entry.text, parts(entry.text)) {
      var next = statement.read(part.text, inherited)
      if part.is_mention { next.descriptions.clear() }
      inherited = next.citations
      statements.push(next)
    }

    // "Clause 4 (Payment)" on a line of its own says where the next items are.
    if statements is [only] and is_heading(only) {
      heading = only.citations
      continue
    }

    if statements.any(each => each.citations.any(citation => citation.end > 0)) { heading = [] }
    items.push(Item { line: entry.line, text: words.join(entry.text), statements })
  }

  items
}

fn is_heading(only: Statement) -> Bool {
  [citation] = only.citations else return false
  citation.first == 0
    and citation.end > 0
    and only.descriptions.is_empty()
    and only.text[citation.end..].all(
      word => word.is_punctuation() or word.is_capitalized() or word.lower is "and" | "of"
    )
    and not only.says(word => descriptions.is_verb(word) or word == "new")
}

// Whether it says that something changed, unlike a title or a greeting.
pub fn Item.claims_change(self) -> Bool {
  @statements.any(
    each => not each.citations.is_empty()
      or not each.descriptions.is_empty()
      or each.says(word => descriptions.is_verb(word) and word != "changes")
  )
}

fn entries(text: Str) -> List<Entry> {
  var found = List<Entry>(), next_number = 1, is_open = false
  for index, raw in text.replace("\r\n", "\n").replace("\r", "\n").lines() {
    line = words.split(raw)
    if line.is_empty() {
      is_open = false
      continue
    }

    // "4. Payment" is the list's fourth item if it follows the third, and otherwise cites clause 4.
    is_counted = line[0].text == "{next_number}" and lower_at(line, 1) is "." | ")"
    if is_counted { next_number += 1 }
    marker_size = if is_counted {
      2
    } else if line[0].text is "-" | "*" | "•" or line[0].is_item_mark() {
      1
    } else {
      0
    }

    indent = raw.size - raw.trim_start().size
    if is_open
        and edit found.last() is some(last)
        and (statement.is_bare_refusal(line[marker_size..])
          or (marker_size == 0 and continues(last, line, indent))) {
      last.text.extend(line)
    } else {
      found.push(Entry {
        line: index + 1,
        text: line[marker_size..],
        has_marker: marker_size > 0,
        indent,
      })
    }

    is_open = true
  }

  found
}

fn continues(entry: Entry, line: [Word], indent: Int) -> Bool {
  is_in_quotation = entry.text.count(word => word.text == "\"") % 2 == 1
  starts_item = line[0].is_capitalized() or line[0].starts_with_digit()
  is_unfinished = lower_at(entry.text, entry.text.size - 1) is "to" | "from" | "with" | "the" | "of"
    | "in" | "and" | ","
  is_in_quotation
    or is_unfinished
    or (entry.has_marker and indent > entry.indent)
    or not (starts_item or citations.find_all(line).first()?.first == 0)
}

// Cuts "Clause 4: 30 to 45 days; clause 5: £1 to £2" in two, so that each change keeps its clause.
fn parts(text: [Word]) -> List<List<Word>> {
  openers = descriptions.quotations(text)
  cited = citations.find_all(text).filter(citation => openers[citation.first] is none)
  var found = List<List<Word>>(), start = 0
  for at in 1..text.size {
    is_in_citation = cited.any(citation => citation.first < at < citation.end)
    if openers[at - 1] is not none or is_in_citation { continue }
    lead = text[at - 1].lower
    says_change = text[start..at].any(
      word => descriptions.is_verb(word.lower) or word.lower is "new" | "to" | "now" | "instead"
    )
    starts_clause = cited.any(citation => citation.first == at and citation.end + 1 < text.size)
      and cited.any(citation => start <= citation.first < at)
    if says_change
        and not finishes_move(text[start..at], text[at..])
        and (lead is ";" | "." and text[at].follows_space
          or (lead is "and" | ","
            and (starts_clause or has_own_count(text[start..], at - start)))) {
      found.push(text[start..at])
      start = at
    }
  }

  found.push(text[start..])
  with_refusals(found)
}

// As in "Clause 1(b) has moved. It is now clause 2(b)."
fn finishes_move(before: [Word], rest: [Word]) -> Bool {
  now = rest.first_items(3).find_where(word => word.lower == "now") else return false
  rest[..now].all(word => word.lower is "it" | "this" | "is")
    and citations.find_all(rest).first()?.first == now + 1
    and before.any(word => descriptions.move_verbs.has(word.lower))
}

// Whether one change ends and another starts, and just one of them says how often it was made:
// after "throughout and", or before "and references to".
fn has_own_count(text: [Word], at: Int) -> Bool {
  noun = if lower_at(text, at) == "all" { at + 1 } else { at }
  if lower_at(text, noun) == "references" and lower_at(text, noun + 1) == "to" {
    return lower_at(text, noun + 2) is not "it" | "them"
  }

  lower_at(text, at) is not "and" | "except" | "in"
    and text[..at].any(word => word.lower is "\"" | "'" | "to" | "with")
    and text[..at].any(word => word.lower is "throughout" | "everywhere" | "globally" | "twice")
    and text[at..].any(
      word => descriptions.is_verb(word.lower) or word.lower is "to" | "now" | "instead"
    )
}

// Puts a "Not accepted" back with the part that it refuses.
fn with_refusals(all: [List<Word>]) -> List<List<Word>> {
  var found = List<List<Word>>()
  for part in all {
    if statement.is_bare_refusal(part) and edit found.last() is some(last) {
      last.extend(part)
    } else {
      found.push(part)
    }
  }

  found
}
