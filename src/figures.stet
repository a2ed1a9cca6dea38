// Gives one spelling to each figure, so that "forty-five (45)" in a draft is "45" in a list.
import ./vocabulary
import ./words { Word, lower_at }

const small_numbers: List<Text> = "zero one two three four five six seven eight nine ten eleven twelve thirteen fourteen fifteen sixteen seventeen eighteen nineteen".words()
  .map(word => copy word)

const tens: List<Text> =
  "twenty thirty forty fifty sixty seventy eighty ninety".words().map(word => copy word)

const digit_chars = ascii_set("0123456789,.")

// The key of a capital A in mid-sentence, as in "Class A", which isn't the article "a".
pub const letter_a = "A"

// Returns a key for each word. All the words of a figure have "=" and its value. Other words are
// in lower case, without a plural or possessive ending. The one exception is the `letter_a`.
pub fn keys(text: [Word]) -> List<Text> {
  var found = List<Text>()
  while found.size < text.size {
    at = found.size
    if (in_digits(text, at) else in_words(text, at)) is some((value, size)) {
      found.grow_by(size, "={value}")
    } else {
      found.push(word_key(text, at))
    }
  }

  found
}

pub fn is_figure(key: Str) -> Bool { key.size > 1 and key.starts_with("=") }

pub fn value_of(key: Str) -> F64? { (try key.strip_prefix("=")).to_float() }

// Returns the key of the currency, the "%" or the unit of time that goes with a figure.
pub fn unit_of(all: [Text], figure: Int) -> Text? {
  before = all[..figure].last_where(key => key != all[figure])
  if before is some(key) and key is "£" | "$" | "€" { return key }
  after = try all[figure..].first_where(key => key != all[figure] and key != "-")
  if vocabulary.time_units.has(after) or vocabulary.amount_units.has(after) { after } else { none }
}

fn word_key(text: [Word], at: Int) -> Text {
  lower = text[at].lower[..]
  is_percent = (lower == "per" and lower_at(text, at + 1) == "cent")
    or (lower == "cent" and lower_at(text, at - 1) == "per")
  if is_percent { return "%" }
  if words.is_sign(text, at) { return "sign {lower}" }
  is_mid_sentence = at > 0 and not words.ends_sentence(text, at - 1)
  if text[at].text is "A's" | "A'S" or (text[at].text == "A" and is_mid_sentence) {
    return letter_a
  }

  match lower {
    "percent" => "%"
    "pound" | "pounds" | "gbp" => "£"
    "dollar" | "dollars" | "usd" => "$"
    "euro" | "euros" | "eur" => "€"
    else => {
      stem = lower.trim_suffix("'s")
      if stem.size > 3 and not stem.ends_with("ss") { stem.trim_suffix("s") } else { stem }
    }
  }
}

fn zeros_of(scale: Str) -> Int? {
  match scale {
    "k" | "thousand" => 3
    "m" | "million" => 6
    "bn" | "billion" => 9
    else => none
  }
}

// Reads "10,000.00", "(30)", "1st", "1.5m" or "2 million". It works on text, so any size will do.
fn in_digits(text: [Word], at: Int) -> (Text, Int)? {
  word = text[at].lower.trim_prefix("(").trim_suffix(")")
  suffix = word.trim_start_chars(digit_chars)
  if not (word.get(0) is some(first) and first.is_digit()) { return none }

  // A comma that doesn't set off thousands, as in "1,5", makes another number.
  written = word[..word.size - suffix.size]
  is_grouped = written.cut('.').0.split(',').list()[1..].all(group => group.size == 3)
  digits = if is_grouped { written.replace(",", "") } else { copy written }
  if suffix is "st" | "nd" | "rd" | "th" { return (digits, 1) }

  scale = if suffix.is_empty() { lower_at(text, at + 1) } else { suffix }
  zeros = zeros_of(scale)
    else return if suffix.is_empty() { (copy digits.trim_suffix(".00"), 1) } else { none }
  (whole, after_point) = digits.cut('.')
  fraction = after_point else ""
  if fraction.size > zeros { return none }
  (
    copy (whole + fraction.pad_end(zeros, '0')).trim_start_chars("0"),
    if suffix.is_empty() { 2 } else { 1 },
  )
}

// Reads "one hundred and twenty-five thousand". Each part has to be smaller than the one before.
fn in_words(text: [Word], start: Int) -> (Text, Int)? {
  var (total, at) = (0, start), last_zeros = 12
  while below_thousand(text, if total > 0 and lower_at(text, at) == "and" { at + 1 } else { at })
      is some((value, end)) {
    zeros = zeros_of(lower_at(text, end)) else return ("{total + value}", end - start)
    if zeros >= last_zeros { break }
    total += value * 10.pow(zeros)
    last_zeros = zeros
    at = end + 1
  }

  if at == start { none } else { ("{total}", at - start) }
}

// Returns the value and the position after it.
fn below_thousand(text: [Word], at: Int) -> (Int, Int)? {
  (value, end) = try below_hundred(text, at)
  if lower_at(text, end) != "hundred" { return (value, end) }
  next = if lower_at(text, end + 1) == "and" { end + 2 } else { end + 1 }
  (rest, rest_end) = below_hundred(text, next) else (0, end + 1)
  (100 * value + rest, rest_end)
}

fn below_hundred(text: [Word], at: Int) -> (Int, Int)? {
  if small_numbers.find_where(name => name == lower_at(text, at)) is some(value) {
    return (value, at + 1)
  }

  value = 20 + 10 * try tens.find_where(name => name == lower_at(text, at))
  next = if lower_at(text, at + 1) == "-" { at + 2 } else { at + 1 }
  ones = small_numbers[1..10].find_where(name => name == lower_at(text, next))
    else return (value, at + 1)
  (value + ones + 1, next + 1)
}
