// Decides whether a statement gives both ends of a move to another heading or lead-in: where the
// clause was and where it went, each by number or in words.
import ./comparison { Comparison, Version }
import ./descriptions { move_verbs }
import ./glossary
import ./moves { End, Move }
import ./statement { Statement }
import ./vocabulary
import ./words { Word, lower_at, set_of }

// What some words say about a move. A `subject` is the clause itself, by either draft's number.
type Role = subject | origin | destination | aside

// `numbers` and `terms` are those that a statement has in each role.
pub type Ends { numbers: List<(Role, Text)>, terms: List<(Role, Word)>, names_origin: Bool }

// These end a place that's given in words, as in "to the end at the Buyer's request".
const stops = set_of("and at on for by so following")

pub fn read(said: Statement) -> Ends {
  text = said.text
  openers = descriptions.quotations(text)
  verb = text.find_where(word => move_verbs.has(word.lower)) else text.size
  var found = Ends { numbers: [], terms: [], names_origin: not said.terms.is_empty() }
  var cited = Map<Int, Text>()
  for citation in said.citations {
    for each_cited in citation.cited {
      if citation.end == 0 {
        found.numbers.push((:subject, each_cited.number))
      } else {
        cited[each_cited.word] = each_cited.number
      }
    }
  }

  var role: Role = :subject, is_in_place = false
  for at, word in text {
    is_quoted = openers[at] is not none
    if not is_quoted and role_after(text, at, verb, role) is some(next) {
      role = next
      is_in_place = next is :origin | :destination
        and (word.lower != "now" or lower_at(text, at + 1) is "in" | "under" | "part")
    } else if cited.get(at) is some(number) {
      found.add_number(role, number, lower_at(text, at + 1))
    } else if not is_quoted and is_bare_number(text, at) {
      found.add_number(role, word.text, lower_at(text, at + 1))
    } else if not is_quoted and (word.text is "," | "." | ";" or stops.has(word.lower)) {
      is_in_place = false
    } else if word.lower == "closing" or (is_in_place and not vocabulary.is_glue(word)) {
      found.terms.push((role, word))
    }
  }

  found
}

// As in "1.2", "1(b)" and "moved to 2".
fn is_bare_number(text: [Word], at: Int) -> Bool {
  text[at].starts_with_digit()
    and (text[at].text.has('.')
      or text[at].text.has('(')
      or lower_at(text, at - 1) is "from" | "to")
}

// In "1(a) moved to 2(a), and 1(b) to 2(b)", the 1(b) is a subject again.
fn Ends.add_number(edit self, role: Role, number: Str, next: Str) {
  @numbers.push((role, number))
  if role == :destination and next == "to" { @numbers.push((:subject, number)) }
}

// Returns the role of what follows a word, if that changes it. "Up" and "down" don't.
fn role_after(text: [Word], at: Int, verb: Int, role: Role) -> Role? {
  lead = lower_at(text, at - 1)
  if at == verb or (at < verb and text[at].text is "," | ":" | ")") { return :subject }
  match text[at].lower[..] {
    "from" | "formerly" | "previously" => :origin
    "was" if lead is "(" | "," => :origin
    "now" | "becomes" | "→" | ">" => :destination
    _ if at < verb => none
    "to" | "into" => if starts_place(text, at + 1) { :destination } else { :aside }
    "under" if role == :subject => :destination
    "as" if lead == "renumbered" or lower_at(text, at + 1) == "new" => :destination
    "as" | "because" | "since" | "see" | "with" | "like" => :aside
    else => none
  }
}

// As after "moved to", where "the Fees section" is a place and "match clause 2" isn't.
fn starts_place(text: [Word], at: Int) -> Bool {
  word = text.get(at) else return false
  word.is_capitalized()
    or word.starts_with_digit()
    or word.lower.ends_with("'s")
    or vocabulary.is_reference_noun(word.lower)
    or word.lower is "the" | "a" | "new" | "end" | "sub" | "be" | "become" | "form" | "under" | "\""
}

pub fn Ends.has_number(self, number: Str) -> Bool { @numbers.any(given => given.1 == number) }

// Returns the topic's words that say what moved, and not where.
pub fn Ends.subject(self, said: Statement) -> List<Text> {
  said.topic.filter(
    key => key is not "into" | "under" | "out" | "up" | "down"
      and not @terms.any(((role, word)) => role != :subject and word.lower.starts_with(key))
  )
}

// Whether they're enough to disclose a move. One within a ranked list needn't have both.
pub fn Ends.suffice(self, compared: Comparison, move: Move) -> Bool {
  if move.kind == :in_ranking { return true }
  (was, now) = (Side.new(compared.sent, move.was), Side.new(compared.returned, move.now))
  (has_origin, has_destination) = (@gives(:origin, was, now), @gives(:destination, now, was))
  (has_destination and (has_origin or @names_origin or @gives(:subject, was, now)))
    or (has_origin and @gives(:subject, now, was))
}

// A clause in one draft, and all that it's under, from the nearest.
data Side { version: read Version, clause: Int, holders: List<Int>, is_closing: Bool }

fn Side.new(version: Version, end: End) -> Side {
  var holders = List<Int>(), next = end.holder
  while next is some(outer) {
    holders.push(outer)
    next = version.draft.holders[outer]
  }

  Side { version, clause: end.clause, holders, is_closing: end.is_closing }
}

// Returns the holders that aren't also among some of the other side's.
fn Side.apart_from(self, other: Side, others: [Int]) -> List<Int> {
  @holders.filter(
    own => not others.any(outer => other.version.group_of[outer] == @version.group_of[own])
  )
}

// How nearly some clauses have a word, from the least. "Licensee" only resembles "Licensor".
type Nearness = lacks | resembles | has

fn Side.nearness(self, clauses: [Int], word: Word) -> Nearness {
  draft = @version.draft
  text = clauses.flat_map(clause => words.split(draft.clauses[clause].number) + draft.body(clause))
  stem = glossary.stem(word)
  if text.any(own => glossary.stem(own) == stem) { return :has }
  lower = word.lower.trim_suffix("'s")
  if text.any(own => statement.is_related(lower, own.lower)) { :resembles } else { :lacks }
}

// Whether the numbers or the words in one role tell a side from the other. A heading that's above
// both doesn't, unless the clause is straight under it.
fn Ends.gives(self, role: Role, side: Side, other: Side) -> Bool {
  own = side.holders.first_items(1) + side.apart_from(other, other.holders)
  if ([side.clause] + own).any(
    clause => @numbers.has((role, side.version.draft.clauses[clause].number))
  ) {
    return true
  }

  foreign = other.apart_from(side, own)
  given = @terms.filter(term => term.0 == role).map(term => term.1)
  if side.is_closing and given.any(word => word.lower == "closing") { return true }
  if role == :subject { return false }

  // A name that belongs to the other side, or to neither, makes the whole place untrue.
  var tells_apart = false
  for word in given.filter(each => not each.starts_with_digit()) {
    there = Int(other.nearness(foreign, word))
    above = side.nearness(side.holders, word)
    if word.is_capitalized()
        and (there > Int(above) or (word.lower.ends_with("'s") and above != :has)) {
      return false
    }

    tells_apart = tells_apart or Int(side.nearness(own, word)) > there
  }

  tells_apart
}
