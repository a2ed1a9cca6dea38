// Finds the whole clauses that a statement says were added or deleted.
part of announcements

fn announced_clauses(
  compared: Comparison,
  finder: Finder,
  said: Statement,
  in_reach: [Int],
) -> List<Int> {
  claim every index in result { in_reach.has(index) and is_announced(compared, said, index) }

  deleted = whole_clauses(
    compared,
    compared.sent,
    finder.cited_whole(said.deleted())
      .flat_map(place => place.sent)
      .filter(clause => bears_title(compared.sent.draft, clause, said)),
    said,
    in_reach,
    :deleted_clause,
  )
  added = whole_clauses(
    compared,
    compared.returned,
    finder.cited_whole(said.added()).flat_map(place => place.returned),
    said,
    in_reach,
    :added_clause,
  )
  prove deleted.is_empty() or has_verb(said, delete_verbs)
  prove added.is_empty() or says_new(said)
  in_reach.filter(index => {
    change = compared.edits[index]
    match change.kind {
      :deleted_clause => places.covers(compared.sent.draft, deleted, change.was.clauses)
      :added_clause => places.covers(compared.returned.draft, added, change.now.clauses)
          and gives_figures(compared.returned, said, change.now.clauses[0])
        or is_placeholder_for(compared, deleted, change.now.clauses[0])
      :reworded | :moved_clause(_) => false
    }
  })
}

// Returns the clauses that are announced with all that's under them: by number, or else by topic.
fn whole_clauses(
  compared: Comparison,
  version: Version,
  cited: [Int],
  said: Statement,
  in_reach: [Int],
  kind: EditKind,
) -> List<Int> {
  claim result.is_empty()
    or not cited.is_empty()
    or if kind == :deleted_clause { has_verb(said, delete_verbs) } else { says_new(said) }

  is_deletion = kind == :deleted_clause
  draft = version.draft
  if not cited.is_empty() {
    if is_deletion { return copy cited }
    return cited.filter(
      clause => compared.groups[version.group_of[clause]].sent.is_empty()
        and (said.topic.is_empty() or topic_words_in(draft, clause, said) > 0)
    )
  }

  says_verb = said.says(word => if is_deletion {
    delete_verbs.has(word)
  } else {
    add_verbs.has(word) or word == "new"
  })

  if not says_verb or said.topic.is_empty() { return [] }

  // "Clause 3: removed the audit fee" doesn't say that the audit clause went.
  names_whole = if is_deletion {
    said.deletes_described_clause()
  } else {
    said.described_clause() is not none or not (said.about().is_empty() or said.has_quotation())
  }

  if not names_whole { return [] }

  unpaired = Set.of(
    in_reach
      .map(index => compared.edits[index])
      .filter(change => change.kind == kind)
      .flat_map(change => change.was.clauses + change.now.clauses)
  )
  tops = unpaired.keys()
    .filter(clause => not (draft.clauses[clause].parent is some(parent) and unpaired.has(parent)))
  if not said.terms.is_empty() {
    return if is_deletion and said.says_more_than_terms() { [] } else { tops }
  }

  best = tops.max_by(clause => topic_words_in(draft, clause, said)) else return []
  if 2 * topic_words_in(draft, best, said) > said.topic.size { [best] } else { [] }
}

fn topic_words_in(draft: Draft, clause: Int, said: Statement) -> Int {
  said.topic.count(key => is_within(draft, clause, key))
}

// "Clause 3 (Publicity) deleted" doesn't say that a clause on audits went.
fn bears_title(draft: Draft, clause: Int, said: Statement) -> Bool {
  is_true_title(
    said.title_of(draft.clauses[clause].number),
    key => is_within(draft, clause, key) or is_above(draft, clause, key),
  )
}

// "New clause 7 on audits" doesn't disclose a fee or a time limit in it.
fn gives_figures(version: Version, said: Statement, clause: Int) -> Bool {
  body = version.draft.body(clause)
  keys = figures.keys(body)
  for at, word in body {
    before = lower_at(body, at - 1)
    is_name = version.is_clause_number(version.draft.clauses[clause].first + at)
      or (vocabulary.is_reference_noun(before) and not word.starts_with_digit())
      or before is "act" | "regulations"
      or (word.is_item_mark() and not (at > 0 and figures.is_figure(keys[at - 1])))
    unit = figures.unit_of(keys, at)
    is_pronoun = word.lower == "one" and unit is none
    is_figure = figures.is_figure(keys[at]) or word.is_numeral()
    if is_figure and not (is_name or is_pronoun or gives_figure(said, keys[at], unit)) {
      return false
    }
  }

  true
}

// The figure isn't just the number of a clause that's cited, and doesn't come with another unit.
fn gives_figure(said: Statement, key: Str, unit: Text?) -> Bool {
  given = figures.keys(said.text)
  any at in 0..given.size {
    given[at] == key
      and not said.citations.any(
        citation => citation.cited.any(cited => cited.word <= at < cited.word + cited.size)
      )
      and (unit is none or figures.unit_of(given, at) is none or figures.unit_of(given, at) == unit)
  }
}

fn holds_place(compared: Comparison, clause: Int) -> Bool {
  vocabulary.is_placeholder(compared.returned.draft.body(clause))
}

fn is_placeholder_for(compared: Comparison, deleted: [Int], clause: Int) -> Bool {
  returned = compared.returned.draft
  holds_place(compared, clause)
    and deleted.any(
      gone => compared.sent.draft.clauses[gone].number == returned.clauses[clause].number
    )
}
