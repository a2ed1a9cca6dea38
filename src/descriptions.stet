// Reads what an item of the list says was done to the words: "from 30 to 45 days", `deleted
// "promptly"`, `"may" replaced with "shall"` and the like.
import ./figures
import ./vocabulary
import ./words { Word, lower_at, set_of }

// Words of the contract as the list gives them, as keys. Unless they're quoted, the list's own
// words may be mixed in at either end. `start` is where it was read from in the statement.
pub data Phrase { start: Int, keys: List<Text>, is_quoted: Bool }

// An addition has no `was`, and a deletion no `now`. `replaces` is for "changed to 45 days", which
// says that some old words went without giving them.
pub data Description {
  was: Phrase?,
  now: Phrase?,
  replaces: Bool,
  trend: Trend? = none,
  anchor: Anchor? = none,
}

// Which way a figure is said to have gone.
pub type Trend = up | down

// The words that a change is said to be next to, as in `added "x" before "y"`.
pub data Anchor { keys: List<Text>, is_before: Bool }

pub fn Description.phrase_starts(self) -> List<Int> {
  [@was?.start, @now?.start].filter_map(start => start)
}

pub const add_verbs = set_of(
  "add adds added adding addition insert inserts inserted inserting insertion include included introduced"
)

pub const delete_verbs = set_of(
  "delete deletes deleted deleting deletion remove removes removed removing removal struck omitted dropped"
)

pub const move_verbs = set_of("move moves moved relocated")
pub const split_verbs = set_of("split divided merged combined")
const replace_verbs = set_of("replace replaces replaced replacing substituted renamed")

const change_verbs = set_of("change changes changed amend amends amended revised updated corrected")

fn trend_of(verb: Str) -> Trend? {
  match verb {
    "increase" | "increases" | "increased" | "raised" | "extend" | "extends" | "extended" => :up
    "reduce" | "reduces" | "reduced" | "lowered" | "decreased" | "shortened" => :down
    else => none
  }
}

fn is_change_verb(lower: Str) -> Bool { change_verbs.has(lower) or trend_of(lower) is not none }

pub const auxiliaries = set_of("has have been is are was were")
const fillers = set_of("a an the word words phrase text wording sentence new read reads of :")

const phrase_enders =
  set_of("because so since throughout instead rather now previously formerly becomes")

pub fn is_verb(lower: Str) -> Bool {
  add_verbs.has(lower)
    or delete_verbs.has(lower)
    or move_verbs.has(lower)
    or replace_verbs.has(lower)
    or is_change_verb(lower)
}

// Gives each word the position of the quote mark that opened its quotation, if it's in one.
pub fn quotations(text: [Word]) -> List<Int?> {
  var quote_starts = List<Int?>()
  while quote_starts.size < text.size {
    at = quote_starts.size
    if words.closing_quote(text, at) is some(end) {
      quote_starts.grow_by(end + 1 - at, at)
    } else {
      quote_starts.push(none)
    }
  }

  quote_starts
}

// `is_locator` marks the words that say where the change is, such as "Clause 4.2".
pub fn read(text: [Word], is_locator: [Bool]) -> List<Description> {
  var reader = read_stated(text, is_locator)
  if reader.found.is_empty() { reader.read_bare_figures() }
  reader.read_stray_old_figure()
  reader.found.flat_map(
    description => readings(description.was)
      .flat_map(was => readings(description.now)
        .map(now => Description { ..description, was, now }))
  )
}

// The list doesn't show whether a phrase starts a sentence of the draft, so its first A may be a
// letter, as in "A Shares", or an article, as in "A notice".
fn readings(phrase: Phrase?) -> List<Phrase?> {
  given = phrase else return [none]
  if given.keys.first() != figures.letter_a { return [given] }
  var article = copy given
  article.keys[0] = "a"
  [given, article]
}

// Whether some words are said to have changed, and not just given.
pub fn has_stated_change(text: [Word], is_locator: [Bool]) -> Bool {
  not read_stated(text, is_locator).found.is_empty()
}

fn read_stated(text: [Word], is_locator: [Bool]) -> Reader {
  var reader = Reader { text, is_locator, keys: figures.keys(text), quote_starts: quotations(text) }
  while reader.at < text.size { reader.step() }
  reader
}

// The words before `floor` have been used.
type Reader {
  text: [Word],
  is_locator: [Bool],
  keys: List<Text>,
  quote_starts: List<Int?>,
  found: List<Description> = [],
  at: Int = 0,
  floor: Int = 0,
  last_verb: Text = "",
}

fn Reader.word(self, at: Int) -> Str { lower_at(@text, at) }

fn Reader.step(edit self) {
  at = @at
  word = copy @word(at)
  @at += 1

  // As in `New clause 5: "…"`.
  if @word(at - 1) == ":"
      and (add_verbs.has(@last_verb) or @last_verb == "new")
      and @quoted(at) is some((now, _)) {
    @found.push(Description { was: none, now, replaces: false })
  }

  if @quote_starts[at] is not none or @is_locator[at] { return }

  if word is "." | ";" { @last_verb = "" }
  if is_verb(word) or (word == "new" and @is_locator.get(at + 1) == true) { @last_verb = word }
  if add_verbs.has(word) or delete_verbs.has(word) {
    @read_objects(at, add_verbs.has(word))
  } else if word is "instead" | "rather" | "previously" | "formerly"
      or (word == "was" and @word(at - 1) is "(" | ",") {
    @read_old_wording(at)
  } else if (word == "from" and at == @floor) or (word == "for" and @last_verb == "substituted") {
    @read_old_wording(at)
  } else if word is "to" | "with" | "by" | "→" | ">" | "now" | "becomes" {
    @read_replacement(at)
  }
}

// `added "x" and "y"`, or `"x" has been deleted`.
fn Reader.read_objects(edit self, verb: Int, is_addition: Bool) {
  var objects = List<Phrase>()
  before = @phrase_before(verb)
  after = @phrase_after(verb + 1, stops_at_to: false)
  is_passive = after?.0.is_quoted != true
    and (after is none
      or before?.0.is_quoted == true
      or @word(verb + 1) is "to" | "from" | "in" | "at" | "as" | "after" | "before")
  if is_passive {
    if before is some((phrase, _)) { objects.push(phrase) }
  } else if after is some((phrase, end)) {
    objects.push(phrase)

    // In "removed Affiliates from the indemnity", the rest says where.
    if @phrase_after(verb + 1, stops_at_to: true) is some((shorter, _)) and shorter != phrase {
      objects.push(shorter)
    }

    @at = end
    while phrase.is_quoted
        and @word(@at) is "and" | ","
        and @quoted(@at + 1) is some((next, next_end)) {
      objects.push(next)
      @at = next_end
    }
  }

  anchor = @anchor_at(@at)
  for phrase in objects {
    // `deleted "x" and inserted "y"` may be one edit or two.
    if is_addition and @found.last() is some(Description { was: some(was), now: none, .. }) {
      @found.push(Description { was, now: phrase, replaces: true })
    }

    @found.push(
      if is_addition {
        Description { was: none, now: phrase, replaces: false, anchor }
      } else {
        Description { was: phrase, now: none, replaces: false, anchor }
      }
    )
  }

  @floor = @at
}

fn Reader.anchor_at(self, cue: Int) -> Anchor? {
  if @word(cue) is not "before" | "after" { return none }
  (phrase, _) = try @phrase_after(cue + 1, stops_at_to: true)
  if phrase.is_quoted {
    Anchor { keys: phrase.keys, is_before: @word(cue) == "before" }
  } else {
    none
  }
}

fn Reader.read_replacement(edit self, pivot: Int) {
  before = @phrase_before(pivot)
  follows_from = before is some((_, start)) and @word(start - 1) == "from"
  is_replaced = replace_verbs.has(@last_verb)

  // In "the payment period changed to 45 days", the words before the verb aren't the old wording.
  was = if before is some((phrase, _)) {
    if phrase.is_quoted or follows_from or is_replaced { phrase } else { from_first_figure(phrase) }
  } else {
    none
  }

  is_pivot = match @word(pivot) {
    "with" | "by" => is_replaced
    "to" => was is not none or is_replaced or is_change_verb(@last_verb)
    ">" => @word(pivot - 1) is "-" | "="
    else => true
  }

  if not is_pivot { return }
  (now, end) = @phrase_after(pivot + 1, stops_at_to: true) else return
  @found.push(Description { was, now, replaces: true, trend: trend_of(@last_verb) })
  @at = end
  @floor = end
}

// "45 days instead of 30", "now 45 days (was 30)" and "increased to 45 from 30".
fn Reader.read_old_wording(edit self, cue: Int) {
  (was, end) = @phrase_after(
    if @word(cue) == "rather" { cue + 2 } else { cue + 1 },
    stops_at_to: true,
  ) else return
  if @word(cue) == "from" and (@word(end) == "to" or from_first_figure(was) is none) { return }
  if cue - @floor <= 1 and edit @found.last() is some(last) and last.replaces and last.was is none {
    last.was = was
  } else if @word(cue) != "from" {
    (now, _) = @phrase_before(if @word(cue - 1) is "(" | "," { cue - 1 } else { cue }) else return
    @found.push(Description { was, now, replaces: true })
  } else {
    return
  }

  @at = end
  @floor = end
}

// "Clause 4: payment within 45 days" gives a new figure, and a table's row the old and the new. A
// verb, as in "clarified the 45 days", makes it about something else.
fn Reader.read_bare_figures(edit self) {
  if not @is_locator.has(true)
      or @text.any(word => is_verb(word.lower) or word.lower.ends_with("ed")) {
    return
  }

  var phrases = List<Phrase>(), at = 0
  while at < @text.size {
    starts_figure = figures.is_figure(@keys[at]) or @keys[at] is "£" | "$" | "€"
    if starts_figure
        and @quote_starts[at] is none
        and @phrase_after(at, stops_at_to: true) is some((phrase, end)) {
      phrases.push(phrase)
      at = end
    } else {
      at += 1
    }
  }

  match phrases {
    [now] => @found.push(Description { was: none, now, replaces: true })
    [was, now] => @found.push(Description { was, now, replaces: true })
    else => {}
  }
}

// "Was 40 days, now 45 days" gives the old figure too, and so has to be right about it.
fn Reader.read_stray_old_figure(edit self) {
  for cue, word in @text {
    if @quote_starts[cue] is not none
        or word.lower is not "from" | "was" | "previously" | "formerly" {
      continue
    }

    (was, _) = @phrase_after(cue + 1, stops_at_to: true) else continue
    is_used = @found.any(each => each.phrase_starts().has(was.start))
    is_date = was.keys.any(key => vocabulary.months.has(key))  // "from 1 May" says when it starts.
    if is_used or is_date or from_first_figure(was) is none { continue }
    if edit @found.first_where(each => each.replaces and each.was is none) is some(open) {
      open.was = was
    }
  }
}

fn from_first_figure(phrase: Phrase) -> Phrase? {
  start = try phrase.keys.find_where(key => figures.is_figure(key) or key is "£" | "$" | "€")
  Phrase { start: phrase.start, keys: phrase.keys[start..], is_quoted: false }
}

// Returns the quotation that opens at `start`, and the position after it.
fn Reader.quoted(self, start: Int) -> (Phrase, Int)? {
  if @quote_starts.get(start) is not some(some(first)) or first != start or @is_locator[start] {
    return none
  }

  end = start
    + (@quote_starts[start..].find_where(each => each != start) else @quote_starts.size - start)
  (Phrase { start, keys: @keys[start + 1..end - 1], is_quoted: true }, end)
}

fn Reader.ends_phrase(self, at: Int) -> Bool {
  word = @word(at)
  if word == "," and vocabulary.months.has(@word(at - 2)) { return false }  // June 30, 2028
  if @quote_starts[at] is none and words.is_sign(@text, at) { return false }
  @quote_starts[at] is not none
    or @is_locator[at]
    or (@text[at].is_punctuation() and word is not "-" | "'")
    or (word == "-" and @text[at].follows_space)
    or word is "→" | ">" | "|"
    or is_verb(word)
    or phrase_enders.has(word)
}

// Returns the phrase and the position after it.
fn Reader.phrase_after(self, from: Int, stops_at_to: Bool) -> (Phrase, Int)? {
  var start = from
  while start < @text.size and @quote_starts[start] is none and fillers.has(@text[start].text) {
    start += 1
  }

  if @word(start) is "reference" | "references" and @word(start + 1) == "to" { start += 2 }
  if @quoted(start) is some(found) { return found }

  var end = start, has_figure = false
  while end < @text.size and not @ends_phrase(end) {
    if stops_at_to
        and (@word(end) is "to" | "from"
          or (has_figure and @word(end) == "and" and not figures.is_figure(@keys[end]))) {
      break
    }

    has_figure = has_figure or figures.is_figure(@keys[end])
    end += 1
  }

  if end == start {
    none
  } else {
    (Phrase { start, keys: @keys[start..end], is_quoted: false }, end)
  }
}

// Returns the phrase and its first position.
fn Reader.phrase_before(self, cue: Int) -> (Phrase, Int)? {
  var end = cue
  if @word(cue) == ">" { end -= 1 }
  while end > @floor and (auxiliaries.has(@word(end - 1)) or is_verb(@word(end - 1))) { end -= 1 }
  if end <= @floor { return none }
  if @quote_starts[end - 1] is some(start) { return ((try @quoted(start)).0, start) }

  var start = end
  while start > @floor and not @ends_phrase(start - 1) and @word(start - 1) is not "from" | "to" {
    start -= 1
  }

  if start == end {
    none
  } else {
    (Phrase { start, keys: @keys[start..end], is_quoted: false }, start)
  }
}
