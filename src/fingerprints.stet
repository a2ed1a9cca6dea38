// Tells whether two entries of a report read the same. Today's entries are read just as the saved
// ones are, so an entry always reads the same as itself.
import ./entry_words { Label }
import ./marks
import ./report
import ./stakes { Stake }
import ./words

// What an edit's title says of the sent clause, besides a number. A paragraph with no number is
// known by its line in the sent draft, which the title only has after "sent as".
pub type Origin = numbered | sent_line(Int) | returned_line(Int)

// For an edit, `words` leaves out the clause's new number and heading, and a paragraph's lines.
pub data Key { words: Text, heading: Text = "", origin: Origin = :numbered }

// This leaves out spacing, line breaks and the remark about their list. `line` is an edited
// paragraph's in the returned draft, and `text` has no lines. It `is_renamed` if it was sent under
// another number.
pub data Fingerprint { text: Text, line: Int? = none, is_renamed: Bool = false, key: Key }

// The report's own words, cut up as an entry's are.
const labels: List<List<Text>> = Label.all.map(label => texts_of(label.text))
const sent_as: List<Text> = texts_of(entry_words.sent_as)
const at_line: List<Text> = texts_of(entry_words.at_line)
const added_end: List<Text> = texts_of(entry_words.added_end)
const remarks: List<List<Text>> = [texts_of(entry_words.says), texts_of(entry_words.says_only)]

pub fn of(lines: [Text]) -> Fingerprint {
  all = lines.flat_map(line => texts_of(line))
  if not is_change(all) { return word_for_word(all) }
  entry = all[..remark_start(lines, all) else all.size]
  by_sent_clause(entry) else word_for_word(entry)
}

// The entry for a change starts with its class, as in "* AMOUNT:".
fn is_change(entry: [Text]) -> Bool {
  entry is [_, class, ":", ..] and Stake.from_name(class.lower_ascii()) is not none
}

const class_size = 3

fn word_for_word(entry: [Text]) -> Fingerprint {
  Fingerprint { text: without_lines(entry), key: Key { words: entry.join(" ") } }
}

// Makes one key of `AMOUNT: clause 3.1 (Cap) was: …` and `AMOUNT: clause 4.1 (Cap), sent as clause
// 3.1 was: …`. Returns none for any other shape of title.
fn by_sent_clause(entry: [Text]) -> Fingerprint? {
  title = try read_title(entry[class_size..])
  (now, was) = (title.name, title.sent_name else title.name)
  origin: Origin = match was.line {
    none => :numbered
    some(line) => if title.sent_name is none { :returned_line(line) } else { :sent_line(line) }
  }

  class = entry[..class_size].join(" ")
  Fingerprint {
    text: without_lines(entry),
    line: now.line,
    is_renamed: was.words != now.words,
    key: Key {
      words: [class, was.words.join(" "), without_target_lines(title.body)].join("\n"),
      heading: now.heading.join(" "),
      origin,
    },
  }
}

// An edit's title has a `sent_name` after "sent as". `body` is the rest of the entry, from "was:".
data Title { name: Name, sent_name: Name?, body: [Text] }

fn read_title(text: [Text]) -> Title? {
  // A deleted paragraph is named by its sent line, which stays in the name.
  keeps_line = text.first() == entry_words.sent
  name =
    try read_name(text, keeps_line, at => starts_label(text[at..]) or starts_sent_name(text[at..]))
  var body = text[name.size..], sent_name: Name? = none
  if starts_sent_name(body) {
    rest = body[sent_as.size..]
    found = try read_name(rest, keeps_line, at => at > 0 and starts_label(rest[at..]))
    body = rest[found.size..]
    sent_name = found
  }

  if has_label(body, :was) { Title { name, sent_name, body } } else { none }
}

fn starts_sent_name(text: [Text]) -> Bool {
  text.starts_with(sent_as) and text.get(sent_as.size) is some(noun) and noun[0].is_letter()
}

// A clause's name in a title, where it takes up `size` words. `words` leaves out its line and the
// heading in brackets. `heading` has that, and any quoted term.
data Name { words: List<Text> = [], heading: List<Text> = [], line: Int? = none, size: Int = 0 }

// Reads up to the first position that `is_end`. A heading and a term are in the other side's words,
// so nothing inside those is taken for the report's own.
fn read_name(text: [Text], keeps_line: Bool, is_end: fn(Int) -> Bool) -> Name? {
  var name = Name {}
  while not is_end(name.size) {
    rest = text[name.size..]
    if not keeps_line and name.line is none and line_at_start(rest) is some(line) {
      name.line = line
      name.size += at_line.size + 1
      continue
    }

    piece = try first_piece(rest)
    if piece[0] == "(" { name.heading.extend(piece) } else { name.words.extend(piece) }
    if piece[0] == "\"" { name.heading.extend(piece[..piece.size - 1]) }
    name.size += piece.size
  }

  name
}

// Returns the first word, or all of the brackets or the quotation that it opens. Returns none if
// those don't match up.
fn first_piece(text: [Text]) -> [Text]? {
  if text.first() == "\"" {
    return text[..2 + try text[1..].find_where(word => word == "\"")]
  }

  var depth = 0
  for at, word in text {
    if word == "(" { depth += 1 }
    if word == ")" { depth -= 1 }
    if depth < 0 { break }
    if depth == 0 { return text[..at + 1] }
  }

  none
}

// Returns the 9 of a text that starts "at line 9".
fn line_at_start(text: [Text]) -> Int? {
  if text.starts_with(at_line) { text.get(at_line.size)?.to_int() } else { none }
}

fn without_lines(text: [Text]) -> Text {
  var kept = List<Str>()
  for at, word in text {
    if at < at_line.size or line_at_start(text[at - at_line.size..]) is none { kept.push(word) }
  }

  kept.join(" ")
}

// Words stay apart, since "a part" isn't "apart".
fn texts_of(line: Str) -> List<Text> { words.split(line).map(word => word.text) }

fn without_target_lines(body: [Text]) -> Text {
  start = new_targets_start(body) else return body.join(" ")
  "{body[..start].join(" ")} {without_lines(body[start..])}"
}

// An edit to a reference ends with where its targets now are. That's only looked for after the
// added words, since those could imitate it.
fn new_targets_start(body: [Text]) -> Int? {
  places = List.filled_by(body.size, at => at)
  edit_end = try places.last_where(at => body[at..].starts_with(added_end))
  old_targets = try places[edit_end..].first_where(at => has_label(body[at..], :pointed_to))
  places[old_targets..].first_where(at => has_label(body[at..], :points_to))
}

fn starts_label(text: [Text]) -> Bool { labels.any(label => text.starts_with(label)) }

fn has_label(text: [Text], label: Label) -> Bool { text.starts_with(labels[Int(label)]) }

fn starts_remark(text: [Text]) -> Bool {
  text is [first, _, ..]
    and first == entry_words.remark_start
    and remarks.any(remark => text[2..].starts_with(remark))
}

// A quotation's later lines are indented past its label, of which this is the shortest.
const hanging_indent = Label.was.width

// Their draft may imitate a remark, to keep the words after it from being compared. So one doesn't
// count on a line that's laid out as a quotation, or in the middle of any line if added words end
// after it.
fn remark_start(lines: [Text], all: [Text]) -> Int? {
  var start = 0, margin: Int? = none, is_past_title = false
  for line in lines {
    own = texts_of(line)
    indent = marks.indent(line)
    if starts_label(own) { margin = indent }
    is_quotation = line.char_count() <= report.width
      and (starts_label(own) or (margin is some(left) and indent >= left + hanging_indent))
    for at in start..start + own.size {
      is_past_title = is_past_title or starts_label(all[at..])
      if is_quotation or not is_past_title or not starts_remark(all[at..]) { continue }
      if at == start or not any end in at..all.size { all[end..].starts_with(added_end) } {
        return at
      }
    }

    start += own.size
  }

  none
}
