// Cuts text into the words that are compared. Spacing, line breaks and the style of quotes and
// dashes are dropped here. Capitals and punctuation are kept, since either can change a meaning.
import unicode

// A word, a number such as "10,000" or "4.2(a)", an item mark such as "(b)", or one symbol.
// `ends_cell` says that a tab comes after it on its line, as in a table that was pasted as text.
pub data Word { text: Text, lower: Text, follows_space: Bool, ends_cell: Bool = false }

pub fn Word.is_capitalized(self) -> Bool {
  @text.bytes.decode_char(0) is some((first, _)) and unicode.is_upper(first)
}

pub fn Word.starts_with_digit(self) -> Bool { @text.get(0) is some(first) and first.is_digit() }

// Whether it's a figure that isn't spelled out, such as "5", "5mn" or "½".
pub fn Word.is_numeral(self) -> Bool {
  @starts_with_digit()
    or (@text.bytes.decode_char(0) is some((first, _)) and first is '¼'..='¾' | '⅐'..='⅞')
}

pub fn Word.is_item_mark(self) -> Bool { @text.size > 1 and @text.starts_with("(") }

pub fn Word.is_punctuation(self) -> Bool { @text.size == 1 and ".,;:!?()[]\"'-".contains(@text) }

// Makes a Set from a list that's separated by spaces.
pub fn set_of(list: Str) -> Set<Text> { Set.of(list.words().map(word => copy word)) }

// Returns the word at a position in lower case, or "" if there's none, for looking ahead and back.
pub fn lower_at(words: [Word], at: Int) -> Str {
  if words.get(at) is some(word) { word.lower } else { "" }
}

// Whether a word is the point of ".5" or the minus of "-5", which is part of a figure and no mere
// punctuation.
pub fn is_sign(words: [Word], at: Int) -> Bool {
  words[at].text is "." | "-"
    and words.get(at + 1) is some(next)
    and next.starts_with_digit()
    and not next.follows_space
    and (words[at].follows_space or lower_at(words, at - 1) is "£" | "$" | "€" | "(" | "\"" | "-")
}

// Whether a word is a full stop, and not the point of "Ltd. and", "e.g." or "Mr. Smith".
pub fn ends_sentence(words: [Word], at: Int) -> Bool {
  if words[at].text != "." { return false }
  next = words.get(at + 1) else return true
  is_short_form = lower_at(words, at - 1) is "mr" | "mrs" | "ms" | "dr" | "st"
    or (lower_at(words, at - 1).size == 1 and lower_at(words, at - 2) == ".")
  if not next.follows_space { return next.text is "\"" | "'" | ")" | "]" }
  not is_short_form and (next.is_capitalized() or next.is_item_mark() or next.text is "\"" | "[")
}

// Joins words as they were spaced.
pub fn join(words: [Word]) -> Text {
  var text = ""
  for at, word in words {
    if at > 0 and word.follows_space { text.push(' ') }
    text.add(word.text)
  }

  text
}

// The text has to start with an ASCII letter.
pub fn capitalized(text: Str) -> Text { text[..1].upper_ascii() + text[1..] }

// Returns the position of the mark that closes a quotation, if one opens at `at`.
pub fn closing_quote(words: [Word], at: Int) -> Int? {
  mark = lower_at(words, at)
  if mark is not "\"" | "'" { return none }
  if not (words[at].follows_space or lower_at(words, at - 1) is "(" | "[" | ":") { return none }
  if words.get(at + 1)?.follows_space != false { return none }

  // A quotation may hold another, and the apostrophe of "30 days' notice" closes nothing.
  var depth = 0
  for end in at + 2..words.size {
    if words[end].text != mark { continue }
    if words[end].follows_space or words[end - 1].text == "(" {
      depth += 1
    } else if mark == "'"
        and words[end - 1].lower is "days" | "weeks" | "months" | "years"
        and lower_at(words, end + 1) is "notice" | "written" | "prior" {
      continue
    } else if depth == 0 {
      return end
    } else {
      depth -= 1
    }
  }

  none
}

pub fn split(line: Str) -> List<Word> {
  chars = unicode.nfc(line).char_list().filter_map(plain_form)
  var words = List<Word>(), start = 0
  while start < chars.size {
    if is_gap(chars[start]) {
      if chars[start] == '\t' and edit words.last() is some(last) { last.ends_cell = true }
      start += 1
      continue
    }

    end = word_end(chars, start)
    text = text_of(chars[start..end])
    follows_space = start == 0 or is_gap(chars[start - 1])
    words.push(Word { lower: unicode.lower(text), text, follows_space })
    start = end
  }

  words
}

// Returns none for the invisible characters that word processors leave behind. Direction marks
// aren't among them, since they can make "01" look like "10".
fn plain_form(char: Char) -> Char? {
  match char {
    '\u{ad}' | '\u{200b}' | '\u{2060}' | '\u{feff}' => none
    '“' | '”' | '„' => '"'
    '‘' | '’' => '\''
    '\u{2010}'..='\u{2015}' | '−' => '-'
    else => char
  }
}

fn is_gap(char: Char) -> Bool {
  char is '\t'..='\r' | '\u{85}'
    or unicode.category(char) is :space_separator | :line_separator | :paragraph_separator
}

fn is_word_char(char: Char) -> Bool {
  unicode.is_letter(char)
    or unicode.category(char) is :decimal_number | :nonspacing_mark | :spacing_mark
}

fn text_of(chars: [Char]) -> Text {
  var text = ""
  for char in chars { text.push_char(char) }
  text
}

fn word_end(chars: [Char], start: Int) -> Int {
  var end = start
  while end < chars.size and (is_word_char(chars[end]) or (end > start and joins(chars, end))) {
    end += 1
  }

  if end == start or chars[start].is_digit() {
    while item_mark_end(chars, end) is some(next) { end = next }
  }

  max(end, start + 1)
}

// Whether a mark is inside a word, as in "1,000.50" and "Buyer's".
fn joins(chars: [Char], at: Int) -> Bool {
  next = chars.get(at + 1) else return false
  match chars[at] {
    '.' | ',' => chars[at - 1].is_digit() and next.is_digit()
    '\'' => unicode.is_letter(chars[at - 1]) and unicode.is_letter(next)
    else => false
  }
}

// Finds the end of a mark such as "(a)", "(aa)", "(iv)" or "(12)".
fn item_mark_end(chars: [Char], start: Int) -> Int? {
  if chars.get(start) != '(' { return none }
  size = try chars[start + 1..].first_items(8).find(')')
  inside = text_of(chars[start + 1..start + 1 + size])
  if item_positions(inside).is_empty() { none } else { start + size + 2 }
}

pub type Counting = digits | letters | romans

// Lists the ways to read an item's mark. "i" is the ninth by letters and the first by romans.
pub fn item_positions(mark: Str) -> List<(Counting, Int)> {
  lower = mark.lower_ascii()
  var readings = List<(Counting, Int)>()
  if lower.size <= 3 and lower.parse_digits(10) is some(number) {
    readings.push((:digits, Int(number)))
  }

  if roman_value(lower) is some(value) { readings.push((:romans, value)) }
  if 1 <= lower.size <= 2 and lower[0].is_letter() and lower[0] == lower[lower.size - 1] {
    readings.push((:letters, Int(lower[0] - 'a') + 1 + 26 * (lower.size - 1)))
  }

  readings
}

const roman_tens: List<Text> = ["", "x", "xx", "xxx", "xl", "l"]
const roman_ones: List<Text> = ["", "i", "ii", "iii", "iv", "v", "vi", "vii", "viii", "ix"]

pub fn roman_value(lower: Str) -> Int? {
  if lower.is_empty() { return none }
  for tens, prefix in roman_tens {
    rest = lower.strip_prefix(prefix) else continue
    if roman_ones.find_where(ones => ones == rest) is some(ones) { return 10 * tens + ones }
  }

  none
}
