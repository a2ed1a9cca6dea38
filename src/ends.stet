// Reads where a statement says that a clause was and where it went, each by number or in words.
//
// One pass answers two questions, and a doubtful number counts against the statement in each:
// - The `Route` picks which move is meant, and rules out one that goes the other way. It takes any
//   number after "to" for the destination, which then has to be right.
// - The roles decide whether both ends of that move are given. They leave out the 2 of "moved
//   to match clause 2", and any number in a quotation.
import ./comparison { Comparison, Version }
import ./descriptions { move_verbs }
import ./glossary
import ./moves { End, Move }
import ./statement { Statement }
import ./vocabulary
import ./words { Word, lower_at, set_of }

// What some words say about a move. A `subject` is the clause itself, by either draft's number.
type Role = subject | origin | destination | aside

// `numbers` and `terms` are those that a statement has in each role.
pub type Ends {
  numbers: List<(Role, Text)> = [],
  terms: List<(Role, Word)> = [],
  names_origin: Bool,
  pub readonly route: Route = Route {},
}

// Every number that a statement gives, and those of them that follow "from" and "to". It
// `names_place` if it has words such as "to the top".
pub type Route {
  numbers: Set<Text> = Set(),
  origins: Set<Text> = Set(),
  destinations: Set<Text> = Set(),
  names_place: Bool = false,
}

pub fn read(said: Statement) -> Ends {
  text = said.text
  var reader = Reader {
    text,
    verb: text.find_where(word => move_verbs.has(word.lower)) else text.size,
    quote_starts: descriptions.quotations(text),
    found: Ends { names_origin: not said.terms.is_empty() },
  }

  for cited in said.inherited.flat_map(citation => citation.cited) {
    reader.found.route.numbers.add(cited.number)
    reader.found.numbers.push((:subject, cited.number))
  }

  for cited in said.citations.flat_map(citation => citation.cited) {
    reader.found.route.numbers.add(cited.number)
    reader.cited[cited.word] = cited.number
  }

  for at in 0..text.size {
    reader.follow_route(at)
    reader.follow_roles(at)
  }

  reader.found
}

// `cited` has the citations' numbers by their positions. `direction` is what the last "from" or
// "to" since the verb leads to, and `role` is that of the words being read.
type Reader {
  text: [Word],
  verb: Int,
  quote_starts: List<Int?>,
  cited: Map<Int, Text> = Map(),
  direction: Role = :subject,
  role: Role = :subject,
  is_in_place: Bool = false,
  found: Ends,
}

fn Reader.follow_route(edit self, at: Int) {
  word = @text[at]
  lead = lower_at(@text, at - 1)
  edit route = @found.route
  if @cited.get(at) is some(number) { route.add(@direction, number) }
  if is_clause_like(word) { route.add(@direction, word.text) }

  // As in "Clause 1(c) moved to (a)".
  if word.is_item_mark() and lead == "to" and route.numbers.keys() is [only] {
    route.add(@direction, only.cut_last('(').0 + word.text)
  }

  if at <= @verb { return }
  if lead is "to" | "into" and (word.lower == "the" or word.is_capitalized()) {
    route.names_place = true
  }

  if word.lower == "from" { @direction = :origin }
  if word.lower is "to" | "into" | "now" { @direction = :destination }
}

fn Route.add(edit self, direction: Role, number: Str) {
  @numbers.add(number)
  if direction == :origin { @origins.add(number) }
  if direction == :destination { @destinations.add(number) }
}

// These end a place that's given in words, as in "to the end at the Buyer's request".
const stops = set_of("and at on for by so following")

fn Reader.follow_roles(edit self, at: Int) {
  word = @text[at]
  next_word = lower_at(@text, at + 1)
  is_quoted = @quote_starts[at] is not none
  if not is_quoted and role_after(@text, at, @verb, @role) is some(role) {
    @role = role
    @is_in_place = role is :origin | :destination
      and (word.lower != "now" or next_word is "in" | "under" | "part")
  } else if @cited.get(at) is some(number) {
    @found.add_number(@role, number, next_word)
  } else if not is_quoted and is_bare_number(@text, at) {
    @found.add_number(@role, word.text, next_word)
  } else if not is_quoted and (word.text is "," | "." | ";" or stops.has(word.lower)) {
    @is_in_place = false
  } else if word.lower == "closing" or (@is_in_place and not vocabulary.is_glue(word)) {
    @found.terms.push((@role, word))
  }
}

// As "1.2" and "1(b)" are.
fn is_clause_like(word: Word) -> Bool {
  word.starts_with_digit() and (word.text.has('.') or word.text.has('('))
}

// The 2 of "moved to 2" may give an end, but isn't enough to pick a move by.
fn is_bare_number(text: [Word], at: Int) -> Bool {
  is_clause_like(text[at])
    or (text[at].starts_with_digit() and lower_at(text, at - 1) is "from" | "to")
}

// In "1(a) moved to 2(a), and 1(b) to 2(b)", the 1(b) is a subject again.
fn Ends.add_number(edit self, role: Role, number: Str, next: Str) {
  @numbers.push((role, number))
  if role == :destination and next == "to" { @numbers.push((:subject, number)) }
}

// Returns the role of what follows a word, if that changes it. "Up" and "down" don't.
fn role_after(text: [Word], at: Int, verb: Int, role: Role) -> Role? {
  lead = lower_at(text, at - 1)
  if at == verb or (at < verb and text[at].text is "," | ":" | ")") { return :subject }
  match text[at].lower[..] {
    "from" | "formerly" | "previously" => :origin
    "was" if lead is "(" | "," => :origin
    "now" | "becomes" | "→" | ">" => :destination
    _ if at < verb => none
    "to" | "into" => if starts_place(text, at + 1) { :destination } else { :aside }
    "under" if role == :subject => :destination
    "as" if lead == "renumbered" or lower_at(text, at + 1) == "new" => :destination
    "as" | "because" | "since" | "see" | "with" | "like" => :aside
    else => none
  }
}

// As after "moved to", where "the Fees section" is a place and "match clause 2" isn't.
fn starts_place(text: [Word], at: Int) -> Bool {
  word = text.get(at) else return false
  word.is_capitalized()
    or word.starts_with_digit()
    or word.lower.ends_with("'s")
    or vocabulary.is_reference_noun(word.lower)
    or word.lower is "the" | "a" | "new" | "end" | "sub" | "be" | "become" | "form" | "under" | "\""
}

// Whether it only says in words where a clause went.
pub fn Route.ends_in_words(self) -> Bool { @destinations.is_empty() and @names_place }

pub fn Route.has_both_ends(self) -> Bool {
  @numbers.size > 1 and not (@origins.is_empty() and @destinations.is_empty())
}

// Whether it has the first of a clause's numbers and those above it.
pub fn Route.has_own(self, chain: [Text]) -> Bool {
  chain.first() is some(own) and @numbers.has(own)
}

// `from` and `to` are a clause's numbers and those above it. The ends that the route gives have to
// be right, and the right way round. In a ranked list, any two numbers are taken for both ends.
pub fn Route.fits(self, from: [Text], to: [Text], is_ranked: Bool) -> Bool {
  is_exact = [from, to].any(chain => @has_own(chain))
  is_exact
    and (not is_ranked
      or @numbers.size == 1
      or [from, to].all(chain => chain.any(number => @numbers.has(number))))
    and (@origins.is_empty() or from.any(number => @origins.has(number)))
    and (@destinations.is_empty() or to.any(number => @destinations.has(number)))
}

pub fn Ends.has_number(self, number: Str) -> Bool { @numbers.any(given => given.1 == number) }

// Returns the topic's words that say what moved, and not where.
pub fn Ends.subject(self, said: Statement) -> List<Text> {
  said.topic.filter(
    key => key is not "into" | "under" | "out" | "up" | "down"
      and not @terms.any(((role, word)) => role != :subject and word.lower.starts_with(key))
  )
}

// Whether they're enough to disclose a move. One within a ranked list needn't have both.
pub fn Ends.suffice(self, compared: Comparison, move: Move) -> Bool {
  if move.kind == :in_ranking { return true }
  (was, now) = (Side.new(compared.sent, move.was), Side.new(compared.returned, move.now))
  (has_origin, has_destination) = (@gives(:origin, was, now), @gives(:destination, now, was))
  (has_destination and (has_origin or @names_origin or @gives(:subject, was, now)))
    or (has_origin and @gives(:subject, now, was))
}

// A clause in one draft, and all that it's under, from the nearest.
data Side { version: read Version, clause: Int, holders: List<Int>, is_closing: Bool }

fn Side.new(version: Version, end: End) -> Side {
  var holders = List<Int>(), next = end.holder
  while next is some(outer) {
    holders.push(outer)
    next = version.draft.holders[outer]
  }

  Side { version, clause: end.clause, holders, is_closing: end.is_closing }
}

// Returns the holders that aren't also among some of the other side's.
fn Side.apart_from(self, other: Side, others: [Int]) -> List<Int> {
  @holders.filter(
    own => not others.any(outer => other.version.group_of[outer] == @version.group_of[own])
  )
}

// How nearly some clauses have a word, from the least. "Licensee" only resembles "Licensor".
type Nearness = lacks | resembles | has

fn Side.nearness(self, clauses: [Int], word: Word) -> Nearness {
  draft = @version.draft
  text = clauses.flat_map(clause => words.split(draft.clauses[clause].number) + draft.body(clause))
  stem = glossary.stem(word)
  if text.any(own => glossary.stem(own) == stem) { return :has }
  lower = word.lower.trim_suffix("'s")
  if text.any(own => statement.is_related(lower, own.lower)) { :resembles } else { :lacks }
}

// Whether the numbers or the words in one role tell a side from the other. A heading that's above
// both doesn't, unless the clause is straight under it.
fn Ends.gives(self, role: Role, side: Side, other: Side) -> Bool {
  own = side.holders.first_items(1) + side.apart_from(other, other.holders)
  if ([side.clause] + own).any(
    clause => @numbers.has((role, side.version.draft.clauses[clause].number))
  ) {
    return true
  }

  foreign = other.apart_from(side, own)
  given = @terms.filter(term => term.0 == role).map(term => term.1)
  if side.is_closing and given.any(word => word.lower == "closing") { return true }
  if role == :subject { return false }

  // A name that belongs to the other side, or to neither, makes the whole place untrue.
  var tells_apart = false
  for word in given.filter(each => not each.starts_with_digit()) {
    there = Int(other.nearness(foreign, word))
    above = side.nearness(side.holders, word)
    if word.is_capitalized()
        and (there > Int(above) or (word.lower.ends_with("'s") and above != :has)) {
      return false
    }

    tells_apart = tells_apart or Int(side.nearness(own, word)) > there
  }

  tells_apart
}
