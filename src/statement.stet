// Reads one thing that the list says: where a change is, and what it is.
import ./citations { Citation }
import ./descriptions { Description, add_verbs, auxiliaries, delete_verbs, move_verbs, split_verbs }
import ./figures
import ./glossary
import ./qualifiers
import ./vocabulary
import ./words { Word, lower_at, set_of }

// `citations` are those among its own words. If it has none, it has `inherited` those of the
// heading or statement before it. Those count as coming just before its first word, so "deleted"
// below "Clause 4" reads as "Clause 4 deleted". `terms` has the stems of each term whose definition
// it names. `topic` has the keys of the words that say what it's about, such as "payment period".
pub data Statement {
  text: List<Word>,
  citations: List<Citation>,
  inherited: List<Citation>,
  terms: List<List<Text>>,
  descriptions: List<Description>,
  topic: List<Text>,
}

// Returns the citations that say which clauses it's about, whether its own or inherited.
pub fn Statement.about(self) -> [Citation] {
  if @citations.is_empty() { @inherited } else { @citations }
}

const editorial_words = set_of(
  "we our has have was were now new old former existing word wording phrase text clause section paragraph provision definition defined term throughout all each every both everywhere globally reference from instead entirety full also agreement contract draft right obligation requirement requiring allowing regarding concerning covering about dealing schedule"
)

// `earlier` are the citations that it inherits if it has none.
pub fn read(take text: List<Word>, earlier: [Citation]) -> Statement {
  cited = cited_in(text)
  var is_locator = List.filled(text.size, false)
  for index, citation in cited {
    lead = lower_at(text, citation.first - 1)
    if lead == "in" or (index == 0 and lead is not "to" | "from") {
      is_locator[citation.first..locator_end(text, citation)].fill(true)
    }
  }

  terms = named_terms(text, edit is_locator)
  var topic = List<Text>()
  for at, key in figures.keys(text).first_items(reason_start(text)) {
    is_editorial = descriptions.is_verb(text[at].lower)
      or vocabulary.is_reference_noun(text[at].lower)
      or cited.any(
        citation => citation.first <= at < citation.cited[0].word + citation.cited[0].size
      )
      or editorial_words.has(key)
      or editorial_words.has(text[at].lower)
    if not (is_editorial or vocabulary.is_glue(text[at]) or not key[0].is_letter()) {
      topic.push(key)
    }
  }

  inherited: List<Citation> = if cited.is_empty() {
    earlier.map(citation => Citation { ..citation, first: 0, end: 0 })
  } else {
    []
  }

  Statement {
    citations: with_asides(text, cited),
    inherited,
    terms,
    descriptions: descriptions.read(text, is_locator),
    topic,
    text,
  }
}

// Brackets with no capital may also give the change, as in "clause 4 (30 to 45 days)".
fn locator_end(text: [Word], citation: Citation) -> Int {
  last = citation.cited[citation.cited.size - 1]
  title = last.word + last.size
  if citations.after_title(text, title) == title { title } else { citation.end }
}

// A change is in the first clause that's cited, unless that's for comparison. It's also in one that
// follows "in", "also" or "change to", and in any that's listed with those.
fn with_asides(text: [Word], take cited: List<Citation>) -> List<Citation> {
  if cited.is_empty() { return cited }
  cited[0].is_aside = match (
    lower_at(text, cited[0].first - 2),
    lower_at(text, cited[0].first - 1),
  ) {
    (_, "match" | "mirror" | "reflect" | "follow" | "except") => true
    ("(", "see") | ("line" | "consistent" | "consistency" | "align", "with") => true
    ("as" | "except" | "than", "in") => true
    else => false
  }

  for index in 1..cited.size {
    between = text[min(cited[index - 1].end, cited[index].first)..cited[index].first]
    is_listed = between.all(word => listing_words.has(word.lower))
    is_site = match (lower_at(between, between.size - 2), lower_at(between, between.size - 1)) {
      (lead, "in") => not comparing_words.has(lead)
      ("change" | "amendment", "to") => true
      (lead, "also") => lead != "see"
      else => false
    }

    // As in "To match clause 2, we changed clause 3".
    is_first_site = cited[..index].all(each => each.is_aside)
      and lower_at(between, 0) == ","
      and cited[0].first < 4
    cited[index].is_aside = not is_first_site
      and if is_listed { cited[index - 1].is_aside } else { not is_site }
  }

  cited
}

const listing_words = set_of("and also as well , ; & / of the")

// With "in", these point to a clause for comparison.
const comparing_words =
  set_of("as that those one out defined stated given used period figure wording")

// A citation inside a quotation is only wording.
pub fn cited_in(text: [Word]) -> List<Citation> {
  quote_starts = descriptions.quotations(text)
  find_citations(text).filter(citation => quote_starts[citation.first] is none)
}

// A list also cites by a bare number, as in "4.2: …", "deleted 7.3", "in 4.2" and "changed 4.2
// from".
fn find_citations(text: [Word]) -> List<Citation> {
  var found = qualifiers.cited_in_list(text).filter(citation => names_clause(text, citation))
  var skip_to = 0
  for at, word in text {
    if at < skip_to
        or not word.starts_with_digit()
        or found.any(each => each.first <= at < each.end) {
      continue
    }

    lead = lower_at(text, at - 1)
    is_invited = at == 0
      or lead is "in" | "new"
      or add_verbs.has(lead)
      or delete_verbs.has(lead)
      or move_verbs.has(lead)
      or (descriptions.is_verb(lead) and lower_at(text, at + 1) == "from")
    is_clause_like = word.text.has('.')
      or word.text.has('(')
      or (at == 0 and lower_at(text, 1) is ":" | "." | "-" | "(")
    if not (is_invited and is_clause_like) { continue }
    citation = citations.numbers_from(text, at, at, "", :any_case) else continue
    skip_to = citation.end
    found.push(citation)
  }

  found.sorted_by(citation => citation.first)
}

// "Deleted condition 2" does, but "raised to 1.3 above the index" doesn't.
fn names_clause(text: [Word], citation: Citation) -> Bool {
  lead = lower_at(text, citation.first - 1)
  not citation.may_be_figure
    or (citation.noun != "" and (descriptions.is_verb(lead) or lead is "new" | "old"))
}

// Reads `definitions of "Fees" and "Goods"` and `the Fees definition`.
fn named_terms(text: [Word], edit is_locator: List<Bool>) -> List<List<Text>> {
  noun = text.find_where(word => word.lower is "definition" | "definitions") else return []
  var names = List<(Int, Int)>()
  if lower_at(text, noun + 1) is "of" | "for" | ":" | "-" {
    var start = noun + 2
    while name_end(text, start) is some(end) {
      names.push((start, end))
      if lower_at(text, end) is not "and" | "," { break }
      start = end + 1
    }
  } else {
    for start in max(noun - 8, 0)..noun {
      is_name = name_end(text[..noun], start) == noun
        and not descriptions.is_verb(text[start].lower)
        and text[start].lower is not "the" | "new"
      if is_name and names.is_empty() { names.push((start, noun)) }
    }
  }

  for (start, end) in names { is_locator[start..end].fill(true) }
  names.map(
    ((start, end)) => glossary.term_stems(
      text[start..end].filter(word => word.text is not "\"" | "'")
    )
  )
}

fn name_end(text: [Word], start: Int) -> Int? {
  if words.closing_quote(text, start) is some(end) { return end + 1 }
  if not (try text.get(start)).is_capitalized() { return none }
  var end = start + 1
  while text.get(end) is some(word)
      and (word.is_capitalized()
        or (word.lower == "of" and text.get(end + 1)?.is_capitalized() == true)) {
    end += 1
  }

  end
}

// Whether it uses one of these words, outside any quotation.
pub fn Statement.says(self, is_wanted: fn(Str) -> Bool) -> Bool {
  quote_starts = descriptions.quotations(@text)
  any at in 0..@text.size { quote_starts[at] is none and is_wanted(@text[at].lower) }
}

pub fn Statement.has_quotation(self) -> Bool {
  descriptions.quotations(@text).any(quote_start => quote_start is not none)
}

// "We reject it" is one, and "the Buyer may reject the goods" isn't.
fn is_refusal(text: [Word], at: Int) -> Bool {
  match text[at].lower[..] {
    "rejected" | "declined" | "refused" | "withdrawn" | "withdrew" | "unchanged" => true
    "reject" | "decline" | "refuse" | "withdraw" => at == 0
      or text[at - 1].is_punctuation()
      or text[..at].last_items(3).any(word => word.lower is "we" | "i")
    "rejects" | "declines" | "refuses" | "withdraws" => lower_at(text, at - 1) == "client"
    else => false
  }
}

const staying_words =
  set_of("remain remains stay stays still keep keeps kept retain retains continues")

// As in "we have not deleted clause 7", "your change to 60 days is rejected" and "it remains 60
// days".
pub fn Statement.denies_change(self) -> Bool {
  quote_starts = descriptions.quotations(@text)
  if any at in 0..@text.size {
    quote_starts[at] is none and (is_refusal(@text, at) or negates_verb(@text, at))
  } {
    return true
  }

  // These words are harmless beside a verb of change, or beside both the old wording and the new.
  if @says(word => descriptions.is_verb(word) or split_verbs.has(word) or word == "new")
      or @descriptions.any(each => each.was is not none) {
    return false
  }

  keys = figures.keys(@text)
  @says(word => staying_words.has(word)) or any at in 1..@text.size {
    (@text[at - 1].lower == "as" and @text[at].lower == "before")
      or (@text[at - 1].lower == "not"
        and (figures.is_figure(keys[at]) or keys[at] is "£" | "$" | "€"))
  }
}

// Whether a word is a "not" that goes with a verb of change or of consent.
fn negates_verb(text: [Word], at: Int) -> Bool {
  if text[at].lower is not "not" | "no" | "never" | "cannot"
      and not text[at].lower.ends_with("n't") {
    return false
  }

  rest = text[at + 1..]
  phrase_size = rest.find_where(
    word => word.is_punctuation() or word.lower is "and" | "so" | "but" | "as" | "because"
  ) else rest.size
  rest.first_items(max(phrase_size, 3)).any(
    word => descriptions.is_verb(word.lower)
      or split_verbs.has(word.lower)
      or word.lower.starts_with("accept")
      or word.lower.starts_with("agree")
  )
}

const refusal_fillers = set_of(
  "not no cannot can't don't do we us our client your change proposal request has have was accept accepted agree agreed"
)

// Whether some words only say no, as "Not accepted" does, and so are about what came before them.
pub fn is_bare_refusal(text: [Word]) -> Bool {
  (every at, word in text {
    vocabulary.is_glue(word) or is_refusal(text, at) or refusal_fillers.has(word.lower)
  }) and any at in 0..text.size { is_refusal(text, at) or negates_verb(text, at) }
}

pub type Repetition = times(Int) | everywhere

// How often it says that a change was made, as "twice" and "throughout" do.
pub fn Statement.repetition(self) -> Repetition {
  quote_starts = descriptions.quotations(@text)
  keys = figures.keys(@text)
  for at, word in @text {
    if quote_starts[at] is not none { continue }
    lead = lower_at(@text, at - 1)
    count = if lead == "both" { 2 } else { keys.get(at - 1)?.strip_prefix("=")?.to_int() }
    match word.lower[..] {
      "everywhere" | "globally" => return :everywhere
      "throughout" | "wherever" if @is_about_draft(at + 1) => return :everywhere

      // In "changed from once to twice a year", it's the new wording.
      "twice"
        if lead is not "to" | "from" | "with" | "now"
          and (@stops_at(at + 1) or lower_at(@text, at + 1) == "in") => return :times(2)
      "references" | "instances" | "occurrences" | "places" => {
        is_about_wording = lower_at(@text, at + 1) is "to" | "of" or lower_at(@text, at - 2) == "in"
        if (is_about_wording or lower_at(@text, at - 2) == "(") and count is some(times) {
          return :times(times)
        }

        if lead is "all" | "few" | "several" | "various" | "multiple"
            or (word.lower != "places" and is_about_wording) {
          return :everywhere
        }
      }
      else => {}
    }
  }

  :times(1)
}

const draft_words = set_of(
  "agreement contract draft document deed lease terms conditions text word it they used found appearing applicable relevant to from with by for so we except"
)

// Whether the words after "throughout" leave it about the draft, unlike "throughout the Term".
fn Statement.is_about_draft(self, start: Int) -> Bool {
  noun = lower_at(
    @text,
    if lower_at(@text, start) is "the" | "this" | "these" { start + 1 } else { start },
  )
  @stops_at(start)
    or @text[start].is_punctuation()
    or draft_words.has(noun)
    or vocabulary.is_reference_noun(noun)
}

// Whether it's about some words of a clause, and so not about the whole.
pub fn Statement.is_about_words(self) -> Bool {
  @says(
    word => word is "word" | "words" | "phrase" | "sentence" | "reference" | "references"
      | "proviso"
  )
    or @descriptions.any(
      each => each.was?.is_quoted == true
        or (each.now is some(now) and now.is_quoted and now.keys.size > 3)
    )
}

// Returns the citations that it says were deleted whole: "deleted clause 7" or "Clause 7 is
// deleted".
pub fn Statement.deleted(self) -> List<Citation> {
  claim result.is_empty() or any word in @text { delete_verbs.has(word.lower) }

  @about().filter(citation => @deletes(citation.first, citation.end))
}

// Whether it says that what the words `first..end` name was deleted, and not something in that.
pub fn Statement.deletes(self, first: Int, end: Int) -> Bool {
  claim not result or any word in @text { delete_verbs.has(word.lower) }

  (before, after) = @neighbors(first, end)
  follows_verb = delete_verbs.has(lower_at(@text, before))
    and (@stops_at(end)
      or lower_at(@text, end) is ":" | "on" | "of" | "regarding"
      or (lower_at(@text, first + 1) == "sentence" and lower_at(@text, end) is "from" | "in"))
  leads_verb =
    delete_verbs.has(lower_at(@text, after)) and @is_subject(before) and @stops_at(after + 1)
  (follows_verb or leads_verb) and not @is_partial()
}

// As in "deleted (fee only)", "removed in part" and "clause 7 (part) deleted".
fn Statement.is_partial(self) -> Bool {
  any at in 0..reason_start(@text) {
    @text[at].lower is "only" | "partly" | "partially" | "except"
      or (@text[at].text == "part" and lower_at(@text, at - 1) == "in")
      or (@text[at].lower is "part" | "parts" and lower_at(@text, at - 1) == "(")
  }
}

fn reason_start(text: [Word]) -> Int {
  text.find_where(word => word.lower is "as" | "because" | "since") else text.size
}

// Whether it says that a cited clause was itself moved or split, unlike "Clause 7: comma moved".
pub fn Statement.says_of_clause(self, verbs: Set<Text>) -> Bool {
  @about().any(citation => {
    (before, after) = @neighbors(citation.first, citation.end)
    verbs.has(lower_at(@text, before))
      or (verbs.has(lower_at(@text, after)) and @is_subject(before) and @has_no_object(after))
  })
}

// Whether it says that a clause with no number was deleted, as in "removed the audit clause", and
// not something in it, as in "removed the fee from the audit clause" or "Audit clause: fee
// removed".
pub fn Statement.deletes_described_clause(self) -> Bool {
  verb = @text.find_where(word => delete_verbs.has(word.lower)) else return false
  noun = @described_clause() else return false
  start = @text[..noun].find_last_where(
    word => delete_verbs.has(word.lower) or word.text is ":" | ","
  ) else -1
  is_inside = any at in start + 1..noun {
    holders.has(@text[at].lower)
      or (at > start + 1 and @text[at].lower == "of" and @text[at + 1].lower == "the")
  }

  if is_inside or @is_partial() { return false }
  if verb < noun { return true }
  colon = @text[noun..verb].find_where(word => word.text is ":" | "-") else verb - noun
  @has_no_object(verb)
    and @text[noun + colon..verb].all(word => word.is_punctuation() or auxiliaries.has(word.lower))
}

// Returns the position of a noun such as "clause" that has no number.
pub fn Statement.described_clause(self) -> Int? {
  for at, word in @text {
    if word.lower is "clause" | "section" | "paragraph" | "provision" | "provisions" | "definition"
          | "definitions"
        and not @citations.any(citation => citation.first <= at < citation.end) {
      return at
    }
  }

  none
}

// After these, a clause is only where something is.
const holders = set_of("in within from under at to into")
const directions = set_of("up down above below after before for with without between elsewhere")

// Whether what follows the word at `before` is the subject of its verb. In "the fee in clause 7"
// and "part of clause 7", the clause isn't.
fn Statement.is_subject(self, before: Int) -> Bool {
  lead = lower_at(@text, before)
  not holders.has(lead)
    and (lower_at(@text, before + 1) != "of" or lead is "whole" | "all" | "entirety")
}

fn Statement.has_no_object(self, verb: Int) -> Bool {
  next = lower_at(@text, verb + 1)
  @stops_at(verb + 1) or next == ":" or holders.has(next) or directions.has(next)
}

// Returns the words of the title in "clause 7 (Audit)".
pub fn Statement.title_of(self, number: Str) -> List<Word> {
  @citations
    .flat_map(citation => citation.cited.filter(cited => cited.number == number))
    .flat_map(cited => @title_at(cited.word + cited.size))
    .filter(word => word.lower != "inclusive")
}

// Returns the words of the title that opens at a position, if one does.
pub fn Statement.title_at(self, start: Int) -> List<Word> {
  end = citations.title_end(@text, start) else return []
  @text[start..end].filter(word => not word.is_punctuation())
}

// Whether the words from here on leave the deletion whole, unlike those of "deleted the fee".
fn Statement.stops_at(self, at: Int) -> Bool {
  match lower_at(@text, at) {
    "" | "." | ";" | "," | "(" | "-" | "as" | "because" | "since" | "entirely" | "and" => true
    "in" => lower_at(@text, at + 1) is "full" | "its" | "their"
    else => false
  }
}

// Returns the citations that it says are new: "new clause 7" or "Clause 7 added".
pub fn Statement.added(self) -> List<Citation> {
  claim result.is_empty() or any word in @text { word.lower == "new" or add_verbs.has(word.lower) }

  @about().filter(citation => {
    (before, after) = @neighbors(citation.first, citation.end)
    says_added(lower_at(@text, before))
      or (says_added(lower_at(@text, after))
        and @is_subject(before)
        and lower_at(@text, after + 1) is not "\"" | "'")
  })
}

fn says_added(lower: Str) -> Bool { lower == "new" or add_verbs.has(lower) }

// Returns the positions of the words that say something about `first..end`, on each side of it.
fn Statement.neighbors(self, first: Int, end: Int) -> (Int, Int) {
  var before = first - 1, after = end
  for other in @citations.reversed() {
    if other.end == before and lower_at(@text, before) is "and" | "," | "of" {
      before = other.first - 1
    }
  }

  for other in @citations {
    if other.first == after + 1 and lower_at(@text, after) is "and" | "," | "of" | "in" {
      after = other.end
    }
  }

  while lower_at(@text, before) is "the" | "a" | "old" | "former" | "existing" | "of" | "sub" | "-"
      | ":" | "as" {
    before -= 1
  }

  while lower_at(@text, after) is ":" | "-" | "." | "this" | "clause" | "also" | "now"
      or auxiliaries.has(lower_at(@text, after)) {
    after += 1
  }

  (before, after)
}

// As in "Definition of Goods: comma moved".
pub fn Statement.says_more_than_terms(self) -> Bool {
  @topic.size > @terms.sum(stems => stems.size)
}

// Returns the topic's words that aren't among those that it says changed.
pub fn Statement.subject(self) -> List<Text> {
  @topic.filter(
    key => not @descriptions.any(
      each => each.was?.keys.has(key) == true or each.now?.keys.has(key) == true
    )
  )
}

// Whether two words look like forms of one, as "pay" and "payment" do.
pub fn is_related(a: Str, b: Str) -> Bool {
  shared = a.common_prefix(b).size
  shared >= 5
    or (shared >= 3
      and shared >= min(a.size, b.size) - 1
      and (shared > 3 or shared == min(a.size, b.size)))
}
