// Judges what an edit puts at stake, from the words that changed and then from those around them.
import ./comparison { Comparison, Edit, Excerpt, Version }
import ./figures
import ./vocabulary
import ./words { Word, lower_at, set_of }

// From the most pressing.
pub table Stake | is_major: Bool {
  amount        | true
  deadline      | true
  obligation    | true
  wording       | false
  punctuation   | false
}

const amount_words = set_of("vat half double twice unlimited uncapped")

const time_words = set_of(
  "within promptly immediately forthwith deadline daily weekly monthly quarterly annually annum anniversary noon midnight arrears due monday tuesday wednesday thursday friday saturday sunday"
)

const duty_verbs = set_of(
  "shall must will may cannot agrees agree undertakes warrants represents grants liable responsible entitled obliged obligated required indemnify indemnifies can can't won't shan't pay pays payable"
)

const duty_words = set_of(
  "not no never nor neither unless except without only sole solely reasonable reasonably best liability indemnity warranty consent terminate exclusive"
)

// How far a sentence is followed on each side of an edit. It's only there for text with no full
// stops, where each edit would otherwise cost as much as the whole draft.
const sentence_reach = 1000

pub fn of(compared: Comparison, change: Edit) -> Stake {
  // An edit is in the first group if it adds or removes a figure, a sum's unit or a word of duty,
  // or changes a ranking or what closing words govern, or passes a heading that has no number.
  claim every at in change.was.changed {
    if is_weighty(compared.sent, at) { result.is_major }
  }

  claim every at in change.now.changed {
    if is_weighty(compared.returned, at) { result.is_major }
  }

  claim if change.kind is :moved_clause(move)
      and move.kind is :in_ranking | :of_closing_words | :past_heading {
    result.is_major
  }

  claim (result == :punctuation) == compared.is_punctuation(change)

  if compared.is_punctuation(change) { return :punctuation }
  sides = [on_side(compared.sent, change.was), on_side(compared.returned, change.now)]
  binds = change.move()?.kind.is_binding == true or sides.any(side => side.states_duty)
  most_pressing(sides.flat_map(side => side.changed))
    else most_pressing(sides.flat_map(side => side.beside.filter(stake => stake != :obligation)))
    else (if binds { Stake.obligation } else { none })
    else most_pressing(sides.flat_map(side => side.in_sentence))
    else :wording
}

spec fn is_weighty(version: Version, at: Int) -> Bool {
  word = version.draft.words.get(at) else return false
  not (version.is_clause_number(at) or word.is_punctuation() or word.is_item_mark())
    and (word.starts_with_digit()
      or vocabulary.amount_units.has(word.lower)
      or duty_verbs.has(word.lower)
      or duty_words.has(word.lower))
}

fn most_pressing(stakes: [Stake]) -> Stake? { stakes.min_by(stake => Int(stake)) }

data Signs {
  changed: List<Stake>,
  beside: List<Stake>,
  in_sentence: List<Stake>,
  states_duty: Bool,
}

fn on_side(version: Version, excerpt: Excerpt) -> Signs {
  sentence = sentence_around(version, excerpt)
  Signs {
    changed: excerpt.changed.filter_map(at => of_word(version, at)),
    beside: (excerpt.leading.last_items(3) + excerpt.trailing.first_items(3))
      .filter(at => sentence.has(at))
      .filter_map(at => of_word(version, at)),
    in_sentence: sentence.filter_map(at => of_word(version, at)),
    states_duty: sentence.any(at => duty_verbs.has(version.draft.words[at].lower)),
  }
}

// Returns the positions of the sentence's words, and those of any lead-in, as in "The Seller
// shall:".
fn sentence_around(version: Version, excerpt: Excerpt) -> List<Int> {
  clause = excerpt.clauses.first() else return []
  draft = version.draft
  center =
    excerpt.changed.first() else excerpt.leading.last() else excerpt.trailing.first() else return []
  bounds = draft.clauses[draft.owners[center]]
  var start = center, end = center
  while start > max(bounds.first, center - sentence_reach)
      and not words.ends_sentence(draft.words, start - 1) {
    start -= 1
  }

  while end < min(bounds.end, center + sentence_reach)
      and not words.ends_sentence(draft.words, end) {
    end += 1
  }

  var sentence = List.filled_by(end - start, at => start + at)
  for outer in draft.lineage(clause)[1..].filter(each => draft.is_lead_in(each)) {
    lead_in = draft.clauses[outer]
    for at in max(lead_in.first, lead_in.end - sentence_reach)..lead_in.end { sentence.push(at) }
  }

  sentence
}

fn of_word(version: Version, at: Int) -> Stake? {
  claim if result is some(stake) { stake.is_major } else { not is_weighty(version, at) }

  text = version.draft.words
  lower = text[at].lower
  if version.is_clause_number(at) { return none }
  if text[at].is_item_mark() and not (at > 0 and is_figure(text[at - 1])) { return none }
  if is_figure(text[at]) {
    return if is_time_figure(text, at) { :deadline } else { :amount }
  }

  if vocabulary.amount_units.has(lower) or amount_words.has(lower) or words.is_sign(text, at) {
    return :amount
  }

  if is_time_word(text, at) { return :deadline }
  if duty_verbs.has(lower) or duty_words.has(lower) { :obligation } else { none }
}

fn is_figure(word: Word) -> Bool {
  word.is_numeral() or figures.is_figure(figures.keys([word])[0])
}

fn is_time_word(text: [Word], at: Int) -> Bool {
  lower = text[at].lower
  match lower[..] {
    "business" | "working" | "calendar" => vocabulary.time_units.has(lower_at(text, at + 1))
    "may" => text[at].text == "May"
      and [at - 1, at + 1].any(near => text.get(near) is some(word) and word.starts_with_digit())
    else =>
      vocabulary.time_units.has(lower) or vocabulary.months.has(lower) or time_words.has(lower)
  }
}

// As in "thirty (30) clear days", "1 May 2027", "1/5/2027" and "5 pm".
fn is_time_figure(text: [Word], at: Int) -> Bool {
  if vocabulary.amount_units.has(lower_at(text, at - 1)) { return false }
  rest = text[at..].first_items(8)
  next = at
    + (rest.find_where(
      word => not (is_figure(word)
        or word.lower is "-" | ":" | "hundred" | "and" | "clear" | "consecutive" | "full")
    ) else rest.size)
  unit = lower_at(text, next)
  is_year = text[at].text.to_int() is some(year)
    and 1900 <= year <= 2199
    and not vocabulary.amount_units.has(unit)
  is_year
    or unit is "am" | "pm" | "/"
      and lower_at(text, next + 1) is not "day" | "month" | "year" | "hour"
    or text[at].lower.ends_with("am")
    or text[at].lower.ends_with("pm")
    or (next < text.size and is_time_word(text, next) and not time_words.has(unit))
    or (at > 0 and vocabulary.months.has(text[at - 1].lower) and text[at - 1].is_capitalized())
}
