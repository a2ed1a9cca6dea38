// The English words that more than one module has to recognize, in lower case.
import ./words { set_of }

pub const clause_nouns = set_of(
  "clause clauses section sections paragraph paragraphs subclause subclauses subsection subsections subparagraph subparagraphs para paras cl cls sec secs §"
)

pub const attachment_nouns = set_of("schedule exhibit annex appendix attachment")

pub const time_units = set_of(
  "minute minutes hour hours day days week weeks month months quarter quarters year years business working calendar"
)

pub const months =
  set_of("january february march april may june july august september october november december")

pub const amount_units = set_of(
  "£ $ € ¥ ₹ % percent cent cents pence pound pounds sterling dollar dollars euro euros gbp usd eur chf cad aud thousand million billion"
)

// Returns the kind of heading that a word such as "Schedules" refers to, as in "Schedule".
pub fn heading_noun(lower: Str) -> Text? {
  singular = match lower {
    "annexes" => "annex"
    "appendices" => "appendix"
    else => lower.trim_suffix("s")
  }

  if not (attachment_nouns.has(singular) or singular is "article" | "part") { return none }
  words.capitalized(singular)
}

pub fn is_attachment_noun(lower: Str) -> Bool {
  heading_noun(lower) is some(kind) and attachment_nouns.has(kind.lower_ascii())
}

pub fn is_reference_noun(lower: Str) -> Bool {
  clause_nouns.has(lower) or heading_noun(lower) is not none
}

// Words that hold a sentence together, and say little by themselves.
pub const glue =
  set_of("a an the of to in on at for by with and that which is are be been it its this such as")

pub fn is_glue(word: words.Word) -> Bool { word.is_punctuation() or glue.has(word.lower) }

const placeholder_words = set_of("not used intentionally omitted deleted left blank reserved")

// Whether a clause only holds a number's place, as "[Not used]" does.
pub fn is_placeholder(text: [words.Word]) -> Bool {
  text.any(word => not word.is_punctuation())
    and text.all(word => word.is_punctuation() or placeholder_words.has(word.lower))
}
