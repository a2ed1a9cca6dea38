// Finds where a draft defines its terms, and where it uses them.
import ./definitions
import ./draft { Draft }
import ./words { Word }

// `roots` are the clauses that name the term, and `clauses` are all that give its meaning.
pub data Term {
  name: Text,
  stems: List<Text>,
  is_capitalized: Bool,
  roots: List<Int>,
  clauses: List<Int>,
}

// A term's one definition doesn't depend on itself, but a second depends on the first.
pub fn Term.is_only_named_by(self, clause: Int) -> Bool {
  not @roots.is_empty() and @roots.all(root => root == clause)
}

// Returns the terms by their stems, which "Fee" and "Fees" share.
pub fn terms(draft: Draft) -> Map<List<Text>, Term> {
  var found = Map<List<Text>, Term>()
  for clause in 0..draft.clauses.size {
    for name in definitions.terms(draft.body(clause), draft.is_in_glossary(clause)) {
      stems = term_stems(name)
      edit term = found.get_or_insert_by(stems, () => Term {
        name: words.join(name),
        stems,
        is_capitalized: name[0].is_capitalized(),
        roots: [],
        clauses: [],
      })

      term.roots.push(clause)
      term.clauses.extend(meaning(draft, clause))
    }
  }

  found
}

// A definition takes in its list, and a list that ends `(together, the "Goods")` is one too.
fn meaning(draft: Draft, clause: Int) -> List<Int> {
  sums_up = draft.body(clause).any(word => word.lower is "together" | "collectively")
  root = if sums_up
      and draft.clauses[clause].parent is some(parent)
      and draft.is_lead_in(parent)
      and not opens_definition(draft, clause) {
    parent
  } else {
    clause
  }

  if not (opens_definition(draft, root) or draft.is_lead_in(root)) { return [clause] }

  var found: List<Int> = [root], inner = root + 1
  while inner < draft.clauses[root].subtree_end {
    is_part = opens_definition(draft, root) and not draft.clauses[inner].is_paragraph
    if opens_definition(draft, inner) and not is_part {
      inner = draft.clauses[inner].subtree_end
    } else {
      found.push(inner)
      inner += 1
    }
  }

  found
}

pub fn opens_definition(draft: Draft, clause: Int) -> Bool {
  definitions.opening_term(draft.body(clause), draft.is_in_glossary(clause)) is not none
}

// "The Goods" is used as "the Goods" and "any Goods".
pub fn term_stems(name: [Word]) -> List<Text> {
  name[if name.size > 1 and name[0].lower == "the" { 1 } else { 0 }..].map(stem)
}

// Drops the endings of plurals and possessives, so that "Party" and "Parties'" agree.
pub fn stem(word: Word) -> Text {
  lower = word.lower.trim_suffix("'s")
  singular = lower.trim_suffix("s")
  regular_stem(if has_latin_is(singular) { singular.trim_suffix("i") + "es" } else { copy lower })
}

fn regular_stem(lower: Str) -> Text {
  if (lower.strip_suffix("ies") else lower.strip_suffix("ie")) is some(start) { return start + "y" }
  if lower.size <= 2 { return lower }
  if lower == "theses" { return lower }  // It would otherwise share the stem of "these".
  with_latin_ic(lower.trim_suffix("s").trim_suffix("e").trim_suffix("s").trim_suffix("s"))
}

// "Analysis" takes the stem of "Analyses". "APIs", "Taxis" and "VIII" have no such plural.
fn has_latin_is(singular: Str) -> Bool {
  singular.ends_with("i")
    and (singular.size > 3 or singular == "axi")
    and singular != "taxi"
    and words.roman_value(singular) is none
}

// "Index" and "Indexes" take the stem of "Indices". "Prix" has one syllable, and isn't "Price".
fn with_latin_ic(start: Str) -> Text {
  root = start.strip_suffix("ex") else start.strip_suffix("ix") else return start
  if root.bytes.any(byte => "aeiouy".has(byte)) { root + "ic" } else { start }
}

// Whether a term's words are at a position, and start with a capital if the term does.
spec fn appears(body: [Word], at: Int, term: Term) -> Bool {
  0 <= at < body.size
    and not term.stems.is_empty()
    and body.map(stem)[at..].starts_with(term.stems)
    and (body[at].is_capitalized() or not term.is_capitalized)
}

// Whether another term that this draft defines takes in all of a term's words at a position.
spec fn is_inside_another(body: [Word], at: Int, vocabulary: [Term], index: Int) -> Bool {
  any other, term in vocabulary {
    other != index and not term.roots.is_empty() and any start in 0..=at {
      appears(body, start, term)
        and start + term.stems.size >= at + (vocabulary.get(index)?.stems.size else 0)
    }
  }
}

pub spec fn uses_term(body: [Word], vocabulary: [Term], index: Int) -> Bool {
  opaque
  vocabulary.get(index) is some(term) and any at in 0..body.size {
    appears(body, at, term) and not is_inside_another(body, at, vocabulary, index)
  }
}

// Returns the clauses that use each term. "Service Credits" isn't a use of "Service", unless this
// draft doesn't define the longer term, and so gives it no roots.
pub fn users(draft: Draft, vocabulary: [Term]) -> List<List<Int>> {
  claim has_users(draft, vocabulary, result, draft.clauses.size)

  by_first_stem = index_terms(vocabulary)
  var found = List.filled(vocabulary.size, List<Int>())
  for clause in 0..draft.clauses.size {
    used = terms_used(draft.body(clause), vocabulary, by_first_stem)
    for done, index in used {
      invariant every other in used[..done] { 0 <= other < found.size and found[other].has(clause) }

      if found[index].last() != clause { found[index].push(clause) }
    }
  }

  found
}

// Whether each term's users are listed, among the clauses before `end`.
pub spec fn has_users(draft: Draft, vocabulary: [Term], found: [List<Int>], end: Int) -> Bool {
  found.size == vocabulary.size and every index, listed in found {
    every clause in 0..min(end, draft.clauses.size) {
      if uses_term(draft.body(clause), vocabulary, index) { listed.has(clause) }
    }
  }
}

spec fn is_indexed(vocabulary: [Term], by_first_stem: Map<Text, List<Int>>) -> Bool {
  every index in 0..vocabulary.size { is_listed(vocabulary, by_first_stem, index) }
}

spec fn is_listed(vocabulary: [Term], by_first_stem: Map<Text, List<Int>>, index: Int) -> Bool {
  vocabulary.get(index)?.stems.first() is some(first)
    and by_first_stem.get(first)?.has(index) == true
}

// Lists the terms that start with each stem, from the longest.
fn index_terms(vocabulary: [Term]) -> Map<Text, List<Int>> {
  claim is_indexed(vocabulary, result)

  var by_first_stem = Map<Text, List<Int>>()
  order = List.filled_by(vocabulary.size, at => at).sorted_by(at => -vocabulary[at].stems.size)
  for done, index in order {
    invariant every other in order[..done] { is_listed(vocabulary, by_first_stem, other) }

    by_first_stem.get_or_insert(vocabulary[index].stems[0], []).push(index)
  }

  by_first_stem
}

fn terms_used(body: [Word], vocabulary: [Term], by_first_stem: Map<Text, List<Int>>) -> List<Int> {
  proved require is_indexed(vocabulary, by_first_stem)
  claim every index in 0..vocabulary.size {
    if uses_term(body, vocabulary, index) { result.has(index) }
  }

  stems = body.map(stem)
  var found = List<Int>(), covered_to = 0
  spec var cover = (0, 0)
  for at, word in body {
    invariant covered_to == 0
      or (cover.0 <= at and covers(body, vocabulary, found, cover, covered_to))
    invariant every index in 0..vocabulary.size {
      every done in 0..at { is_settled(body, done, vocabulary, index, found) }
    }

    listed = by_first_stem.get(stems[at]) else continue
    for rank, index in listed {
      invariant covered_to == 0
        or (cover.0 <= at and covers(body, vocabulary, found, cover, covered_to))
      invariant every other in 0..vocabulary.size {
        every done in 0..at { is_settled(body, done, vocabulary, other, found) }
      }

      invariant every other in listed[..rank] { is_settled(body, at, vocabulary, other, found) }

      term = vocabulary[index]
      end = at + term.stems.size
      if end <= covered_to or not stems[at..].starts_with(term.stems) { continue }
      if term.is_capitalized and not word.is_capitalized() { continue }
      found.push(index)
      is_exact = not term.is_capitalized or body[end - 1].is_capitalized()
      if is_exact and not term.roots.is_empty() {
        covered_to = end
        spec cover = (at, index)
      }
    }
  }

  found
}

// Whether a defined term that was found, given by its position and its index, reaches to `end`.
spec fn covers(
  body: [Word],
  vocabulary: [Term],
  found: [Int],
  cover: (Int, Int),
  end: Int,
) -> Bool {
  vocabulary.get(cover.1) is some(term)
    and appears(body, cover.0, term)
    and not term.roots.is_empty()
    and cover.0 + term.stems.size == end
    and found.has(cover.1)
}

spec fn is_settled(body: [Word], at: Int, vocabulary: [Term], index: Int, found: [Int]) -> Bool {
  term = vocabulary.get(index) else return true
  found.has(index) or not appears(body, at, term) or is_inside_another(body, at, vocabulary, index)
}
