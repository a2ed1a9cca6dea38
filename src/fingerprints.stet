// Tells whether two entries of a report read the same. Today's entries are read just as the saved
// ones are, so an entry always reads the same as itself.
import ./marks
import ./report
import ./stakes { Stake }
import ./words

// What an edit's title says of the sent clause, besides a number. A paragraph with no number is
// known by its line in the sent draft, which the title only has after "sent as".
pub type Origin = numbered | sent_line(Int) | returned_line(Int)

// For an edit, `words` leaves out the clause's new number and heading, and a paragraph's lines.
pub data Key { words: Text, heading: Text = "", origin: Origin = :numbered }

// This leaves out spacing, line breaks and the remark about their list. `line` is an edited
// paragraph's in the returned draft, and `text` has no lines. It `is_renamed` if it was sent under
// another number.
pub data Fingerprint { text: Text, line: Int? = none, is_renamed: Bool = false, key: Key }

pub fn of(lines: [Text]) -> Fingerprint {
  all = lines.flat_map(line => texts_of(line))
  is_change = all is [_, class, ":", ..] and Stake.from_name(class.lower_ascii()) is not none
  kept = all[..(if is_change { remark_start(lines, all) } else { none }) else all.size]
  (if is_change { by_sent_clause(kept) } else { none })
    else Fingerprint { text: without_lines(kept), key: Key { words: kept.join(" ") } }
}

// Returns the 9 of a text that starts "at line 9".
fn line_at_start(text: [Text]) -> Int? {
  ["at", "line", number, ..] = text else return none
  number.to_int()
}

fn without_lines(text: [Text]) -> Text {
  var kept = List<Text>()
  for at, word in text {
    if at < 2 or line_at_start(text[at - 2..]) is none { kept.push(word) }
  }

  kept.join(" ")
}

// Words stay apart, since "a part" isn't "apart".
fn texts_of(line: Str) -> List<Text> { words.split(line).map(word => word.text) }

fn without_target_lines(body: [Text]) -> Text {
  start = new_targets_start(body) else return body.join(" ")
  "{body[..start].join(" ")} {without_lines(body[start..])}"
}

// An edit to a reference ends with where its targets now are. That's only looked for after the
// added words, since those could imitate it.
fn new_targets_start(body: [Text]) -> Int? {
  places = List.filled_by(body.size, at => at)
  edit_end = try places.last_where(at => body[at..] is ["+", "]", ..])
  old_targets = try places[edit_end..].first_where(at => body[at..] is ["pointed", "to", ":", ..])
  places[old_targets..].first_where(at => body[at..] is ["points", "to", ":", ..])
}

fn starts_label(text: [Text]) -> Bool {
  text is ["was" | "now" | "words", ":", ..]
    or text is ["was" | "now", "under", ":", ..]
    or text is ["pointed" | "points", "to", ":", ..]
}

fn starts_remark(text: [Text]) -> Bool {
  text is ["Line", _, "of", "the", "list", "says", ":", ..]
    or text is ["Line", _, "of", "the", "list", "names", "the", "clause", "but", "says", "only", ..]
}

// A quotation's later lines are indented past its label, of which this is the shortest.
const hanging_indent = "was: ".size

// Their draft may imitate a remark, to keep the words after it from being compared. So one doesn't
// count on a line that's laid out as a quotation, or in the middle of any line if added words end
// after it.
fn remark_start(lines: [Text], all: [Text]) -> Int? {
  var start = 0, margin: Int? = none, is_past_title = false
  for line in lines {
    own = texts_of(line)
    indent = marks.indent(line)
    if starts_label(own) { margin = indent }
    is_quotation = line.char_count() <= report.width
      and (starts_label(own) or (margin is some(left) and indent >= left + hanging_indent))
    for at in start..start + own.size {
      if starts_label(all[at..]) { is_past_title = true }
      if is_quotation or not is_past_title or not starts_remark(all[at..]) { continue }
      if at == start or not any end in at..all.size { all[end..] is ["+", "]", ..] } { return at }
    }

    start += own.size
  }

  none
}

// Makes one key of `AMOUNT: clause 3.1 (Cap) was: …` and `AMOUNT: clause 4.1 (Cap), sent as clause
// 3.1 was: …`. Returns none for any other shape of title. A heading and a term are in their words,
// so nothing inside those is taken for the report's own.
fn by_sent_clause(entry: [Text]) -> Fingerprint? {
  var name = List<Text>(), new_name = List<Text>(), titles = List<Text>()
  var at = 3, depth = 0, is_in_term = false, is_renumbered = false
  var line: Int? = none, origin = Origin.numbered
  while at < entry.size and depth >= 0 {
    if depth == 0 and not is_in_term {
      if entry[at..] is ["was", ":", ..] {
        parts = [entry[..3].join(" "), name.join(" "), without_target_lines(entry[at..])]
        key = Key { words: parts.join("\n"), heading: titles.join(" "), origin }
        return Fingerprint {
          text: without_lines(entry),
          line,
          is_renamed: is_renumbered and name != new_name,
          key,
        }
      }

      if starts_label(entry[at..]) { return none }
      if not is_renumbered
          and entry[at..] is [",", "sent", "as", noun, ..]
          and noun[0].is_letter() {
        new_name = replace(edit name, [])
        origin = :numbered
        is_renumbered = true
        at += 3
      }

      // A deleted paragraph is named by its sent line, which stays in the name.
      if origin == :numbered and entry[3] != "sent" and line_at_start(entry[at..]) is some(number) {
        origin = if is_renumbered { :sent_line(number) } else { :returned_line(number) }
        if not is_renumbered { line = number }
        at += 3
        continue
      }
    }

    word = entry[at]
    if word == "\"" and depth == 0 { is_in_term = not is_in_term }
    if word == "(" and not is_in_term { depth += 1 }
    if depth == 0 { name.push(word) }
    if (depth > 0 or is_in_term) and not is_renumbered { titles.push(word) }
    if word == ")" and not is_in_term { depth -= 1 }
    at += 1
  }

  none
}
