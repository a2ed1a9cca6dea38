// Reads what may be a clause's number from the start of a line. Whether it really is one depends
// on the lines around it, which outline.stet knows.
import ./definitions
import ./units
import ./vocabulary
import ./words { Counting, Word, lower_at }

pub type Shape =
  | attachment                   // Schedule 1
  | part                         // Part A
  | article                      // Article IV
  | decimal(List<Int>)           // 4.2, in `steps`
  | item(List<(Counting, Int)>)  // (a), a) or a., with each way to read it

// `size` is how many words it takes up. `is_marked` says that it's more than a bare figure or an
// initial, thanks to a dot, a bracket or a noun. It `may_be_quantity` if a unit with a capital
// comes next, as in "1.2 Hours of work".
pub data Label {
  shape: Shape,
  number: Text,
  size: Int,
  is_marked: Bool,
  may_be_quantity: Bool = false,
}

// Leaves room between 4 and 5 for 4A to 4Z.
pub const step = 32

pub fn read_label(line: [Word]) -> Label? {
  label = try (named_label(line) else decimal_label(line) else item_label(line))
  next = lower_at(line, label.size)

  // "30 Business Days" and "1.5 million" are figures, but "4.2 Business Continuity" is a heading,
  // and "1.1 Business Day means …" a definition.
  after = lower_at(line, label.size + 1)
  is_heading = next is "business" | "working" | "calendar" and not vocabulary.time_units.has(after)
  is_definition = label.is_marked and definitions.opening_term(line[label.size..], true) is not none
  ends_in_figure = label.size == 1 and not line[0].is_item_mark() and not is_definition
  if not ends_in_figure
      or not units.is_unit_or_month(next)
      or is_heading
      or next is "£" | "$" | "€" {
    return label
  }

  if not line[1].is_capitalized() or (not label.is_marked and is_only_quantity(line)) {
    return none
  }

  Label { ..label, may_be_quantity: true }
}

// Whether a line has nothing but figures and their units, as a table's cell does.
pub fn is_only_quantity(line: [Word]) -> Bool {
  line.all(
    word => word.starts_with_digit() or word.is_punctuation() or units.is_unit_or_month(word.lower)
  )
}

// Whether a word can follow "Schedule" or "Article" as its number.
pub fn is_heading_number(word: Word) -> Bool {
  word.starts_with_digit()
    or (word.is_capitalized()
      and (word.text.size == 1 or words.roman_value(word.lower) is not none))
}

// Returns how many words an attachment's number takes up, which is three for "A-1".
pub fn attachment_number_size(text: [Word], start: Int) -> Int? {
  first = try text.get(start)
  var end = start + 1
  while is_hyphenated_part(text, end + 1) { end += 2 }

  is_code = end > start + 1 and first.is_capitalized() and first.text == first.text.upper_ascii()
  if is_heading_number(first) or is_code { end - start } else { none }
}

// A dash with no spaces looks the same, as in "Schedule 1—a copy" and "Schedule 1—30 days".
fn is_hyphenated_part(text: [Word], at: Int) -> Bool {
  part = text.get(at) else return false
  if text[at - 1].text != "-" or text[at - 1].follows_space or part.follows_space { return false }
  if text.get(at + 1) is some(next)
      and (vocabulary.time_units.has(next.text)
        or (part.text == "a" and next.text[0] is 'a'..='z')) {
    return false
  }

  is_heading_number(part) or not words.item_positions(part.text).is_empty()
}

fn named_label(line: [Word]) -> Label? {
  noun = try line.first()
  if not (noun.is_capitalized() or noun.text == "§") { return none }
  start = if noun.lower == "art" and lower_at(line, 1) == "." { 2 } else { 1 }
  is_attachment = vocabulary.is_attachment_noun(noun.lower)
  end = start + if is_attachment { try attachment_number_size(line, start) } else { 1 }
  if end > line.size { return none }
  number = words.join(line[start..end])

  // "Schedule 1 lists the fees" and "Clause 4 (Fees) survives" are sentences.
  size = if lower_at(line, end) is "." | ":" | "-" { end + 1 } else { end }
  has_title = lower_at(line, size) == "("
    and line[size..].find_where(word => word.text == ")") == line.size - size - 1
  if line.get(size) is some(next)
      and not (has_title or next.is_capitalized() or next.text is "\"" | "[") {
    return none
  }

  if vocabulary.clause_nouns.has(noun.lower) or noun.lower == "condition" {
    return Label { shape: :decimal(try steps(number)), number, size, is_marked: true }
  }

  is_our_article = noun.lower == "art" and lower_at(line, end) != "gdpr"
  kind = try vocabulary.heading_noun(if is_our_article { "article" } else { noun.lower })
  if not (is_attachment or is_heading_number(line[start])) { return none }
  shape: Shape = match kind[..] {
    "Article" => :article
    "Part" => :part
    else => :attachment
  }

  Label { shape, number: "{kind} {number}", size, is_marked: true }
}

fn decimal_label(line: [Word]) -> Label? {
  first = try line.first()
  parts = try steps(first.text)
  size = if lower_at(line, 1) is "." | ")" and not line[1].follows_space { 2 } else { 1 }
  if line.get(size) is some(next) and not next.follows_space and not next.is_capitalized() {
    return none
  }

  Label { shape: :decimal(parts), number: first.text, size, is_marked: size == 2 or parts.size > 1 }
}

fn item_label(line: [Word]) -> Label? {
  first = try line.first()
  if first.is_item_mark() {
    readings = words.item_positions(first.text[1..first.text.size - 1])
    if readings.is_empty() { return none }
    return Label { shape: :item(readings), number: first.text, size: 1, is_marked: true }
  }

  [_, closer, next, ..] = line else return none
  readings = words.item_positions(first.text)
  if readings.is_empty() or closer.text is not "." | ")" or not next.follows_space { return none }
  Label { shape: :item(readings), number: "({first.text})", size: 2, is_marked: closer.text == ")" }
}

// Reads "4.2A" as a list that sorts in the order of the clauses.
pub fn steps(number: Str) -> List<Int>? {
  var parts = List<Int>()
  for part in number.split('.') {
    last = try part.bytes.last()
    has_letter = last is 'A'..='Z'
    digits = if has_letter { part[..part.size - 1] } else { part }
    if digits.size > 3 { return none }
    parts.push(
      Int(try digits.parse_digits(10)) * step + if has_letter { Int(last - 'A') + 1 } else { 0 }
    )
  }

  parts
}
