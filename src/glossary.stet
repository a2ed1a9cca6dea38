// Finds where a draft defines its terms, and where it uses them.
import ./definitions
import ./draft { Draft }
import ./words { Word }

// `roots` are the clauses that name the term, and `clauses` are all that give its meaning.
pub data Term {
  name: Text,
  stems: List<Text>,
  is_capitalized: Bool,
  roots: List<Int>,
  clauses: List<Int>,
}

// A term's one definition doesn't depend on itself, but a second depends on the first.
pub fn Term.is_only_named_by(self, clause: Int) -> Bool {
  not @roots.is_empty() and @roots.all(root => root == clause)
}

// Returns the terms by their stems, which "Fee" and "Fees" share.
pub fn terms(draft: Draft) -> Map<List<Text>, Term> {
  var found = Map<List<Text>, Term>()
  for clause in 0..draft.clauses.size {
    for name in definitions.terms(draft.body(clause), draft.is_in_glossary(clause)) {
      stems = name.map(stem)
      edit term = found.get_or_insert_by(stems, () => Term {
        name: words.join(name),
        stems,
        is_capitalized: name[0].is_capitalized(),
        roots: [],
        clauses: [],
      })

      term.roots.push(clause)
      term.clauses.extend(meaning(draft, clause))
    }
  }

  found
}

// A definition takes in its list, and a list that ends `(together, the "Goods")` is one too.
fn meaning(draft: Draft, clause: Int) -> List<Int> {
  sums_up = draft.body(clause).any(word => word.lower is "together" | "collectively")
  root = if sums_up
      and draft.clauses[clause].parent is some(parent)
      and draft.is_lead_in(parent)
      and not opens_definition(draft, clause) {
    parent
  } else {
    clause
  }

  if not (opens_definition(draft, root) or draft.is_lead_in(root)) { return [clause] }

  var found: List<Int> = [root], inner = root + 1
  while inner < draft.clauses[root].subtree_end {
    is_part = opens_definition(draft, root) and not draft.clauses[inner].is_paragraph
    if opens_definition(draft, inner) and not is_part {
      inner = draft.clauses[inner].subtree_end
    } else {
      found.push(inner)
      inner += 1
    }
  }

  found
}

pub fn opens_definition(draft: Draft, clause: Int) -> Bool {
  definitions.opening_term(draft.body(clause), draft.is_in_glossary(clause)) is not none
}

// Drops the endings of plurals and possessives, so that "Party" and "Parties'" agree.
pub fn stem(word: Word) -> Text {
  lower = word.lower.trim_suffix("'s")
  if (lower.strip_suffix("ies") else lower.strip_suffix("ie")) is some(start) { return start + "y" }
  if lower.size <= 2 {
    lower
  } else {
    lower.trim_suffix("s").trim_suffix("e").trim_suffix("s").trim_suffix("s")
  }
}

// Returns the clauses that use each term. "Service Credits" isn't a use of "Service", unless this
// draft doesn't define the longer term, and so gives it no roots.
pub fn users(draft: Draft, vocabulary: [Term]) -> List<List<Int>> {
  var by_first_stem = Map<Text, List<Int>>()
  for index in vocabulary.sorted_indexes((a, b) => a.stems.size > b.stems.size) {
    by_first_stem.get_or_insert(vocabulary[index].stems[0], []).push(index)
  }

  var found = List.filled(vocabulary.size, List<Int>())
  for clause in 0..draft.clauses.size {
    body = draft.body(clause)
    stems = body.map(stem)
    var covered_to = 0
    for at, word in body {
      for index in by_first_stem.get(stems[at]) else continue {
        term = vocabulary[index]
        end = at + term.stems.size
        if end <= covered_to or not stems[at..].starts_with(term.stems) { continue }
        if term.is_capitalized and not word.is_capitalized() { continue }
        if found[index].last() != clause { found[index].push(clause) }
        is_exact = not term.is_capitalized or body[end - 1].is_capitalized()
        if is_exact and not term.roots.is_empty() { covered_to = end }
      }
    }
  }

  found
}
