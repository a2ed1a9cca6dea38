// Reads the rows of a Markdown table in the other side's list, each of which is an item.
import ./descriptions
import ./statement
import ./words { Word }

// A table's `frame` is its header, and the rule below that.
pub type Kind = text | row | frame

// A row starts with a bar, or has one and is in a table with a rule.
pub fn kinds(lines: [List<Word>]) -> List<Kind> {
  var found = List<Kind>(), is_in_table = false
  for at, line in lines {
    has_bar = line.any(word => word.text == "|")
    is_above_rule = has_bar and lines.get(at + 1) is some(next) and is_rule(next)
    is_in_table = has_bar and (is_in_table or is_above_rule or line[0].text == "|")

    // A table with no header has its first item there.
    is_header =
      is_above_rule and not line.any(word => word.starts_with_digit() or word.text == "\"")
    found.push(if is_header or is_rule(line) { :frame } else if is_in_table { :row } else { :text })
  }

  found
}

fn is_rule(line: [Word]) -> Bool {
  line.any(word => word.text == "|") and line.all(word => word.text is "|" | "-" | ":")
}

// Leaves out a row's outer bars, and a first cell that's only the item's own number or letter.
pub fn contents(row: [Word]) -> [Word] {
  start = row.find_where(word => word.text != "|") else return []
  inner = row[start..=row.find_last_where(word => word.text != "|") else start]
  bar = inner.find_where(word => word.text == "|") else return inner
  is_count = (bar == 1 or (bar == 2 and inner[1].text is "." | ")"))
    and (inner[0].is_item_mark() or not words.item_positions(inner[0].text).is_empty())
  cites_clause = any at in bar..inner.size {
    inner[at].text == "|" and statement.cited_in(inner[at + 1..]).first()?.first == 0
  }

  // A number with no clause after it is the clause.
  if is_count and (cites_clause or not inner[0].starts_with_digit()) {
    inner[bar + 1..]
  } else {
    inner
  }
}

// Makes "Clause 7: deleted - not needed" of a row's cells.
pub fn as_sentence(row: [Word]) -> List<Word> {
  quote_starts = descriptions.quotations(row)
  var found = List<Word>(), mark = ":"
  for at, word in row {
    if word.text != "|" or quote_starts[at] is not none {
      found.push(Word {
        ..word,
        follows_space: word.follows_space or words.lower_at(row, at - 1) == "|",
      })
    } else if at > 0 and row[at - 1].text != "|" {
      found.push(Word { text: mark, lower: mark, follows_space: mark == "-" })
      mark = "-"
    }
  }

  found
}
