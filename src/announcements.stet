// Decides whether a statement announces that a whole clause was added, deleted, moved or split,
// or that a sentence was deleted. Those needn't be quoted.
import ./citations
import ./comparison { Comparison, Edit, EditKind, Excerpt, Version }
import ./descriptions { add_verbs, delete_verbs, move_verbs, split_verbs }
import ./draft { Draft }
import ./ends { Ends, Route }
import ./figures
import ./moves { Move }
import ./places { Finder }
import ./statement { Statement }
import ./vocabulary
import ./words { Word, lower_at }

// `in_reach` are the edits in the places that the statement names. Returns those that it announces.
pub fn announced(
  compared: Comparison,
  finder: Finder,
  said: Statement,
  in_reach: [Int],
) -> List<Int> {
  claim every index in result { in_reach.has(index) and is_announced(compared, said, index) }

  var found = announced_moves(compared, finder, said, in_reach)
  found.extend(
    in_reach.filter(index => deletes_sentence(compared, finder, said, compared.edits[index]))
  )
  if said.says(word => split_verbs.has(word)) and said.says_of_clause(split_verbs) {
    found.extend(in_reach.filter(index => is_seam(compared, compared.edits[index])))
  }

  if not said.is_about_words() {
    found.extend(announced_clauses(compared, finder, said, in_reach))
  }

  found
}

fn announced_clauses(
  compared: Comparison,
  finder: Finder,
  said: Statement,
  in_reach: [Int],
) -> List<Int> {
  claim every index in result { in_reach.has(index) and is_announced(compared, said, index) }

  deleted = whole_clauses(
    compared,
    compared.sent,
    finder.cited_whole(said.deleted())
      .flat_map(place => place.sent)
      .filter(clause => bears_title(compared.sent.draft, clause, said)),
    said,
    in_reach,
    :deleted_clause,
  )
  added = whole_clauses(
    compared,
    compared.returned,
    finder.cited_whole(said.added()).flat_map(place => place.returned),
    said,
    in_reach,
    :added_clause,
  )
  prove deleted.is_empty() or has_verb(said, delete_verbs)
  prove added.is_empty() or says_new(said)
  in_reach.filter(index => {
    change = compared.edits[index]
    match change.kind {
      :deleted_clause => places.covers(compared.sent.draft, deleted, change.was.clauses)
      :added_clause => places.covers(compared.returned.draft, added, change.now.clauses)
          and gives_figures(compared.returned, said, change.now.clauses[0])
        or is_placeholder_for(compared, deleted, change.now.clauses[0])
      :reworded | :moved_clause(_) => false
    }
  })
}

// Whether a statement has the verb for what an edit did. Inside a clause, that can only be to
// delete a sentence or to join the pieces of a split.
pub spec fn is_announced(compared: Comparison, said: Statement, index: Int) -> Bool {
  change = compared.edits.get(index) else return false
  match change.kind {
    :moved_clause(_) => has_verb(said, move_verbs)
    :deleted_clause => has_verb(said, delete_verbs)
    :added_clause => change.now.clauses.first() is some(clause)
      and ((says_new(said)
          and gives_figures(compared.returned, said, clause) returns _
          and gives_figures(compared.returned, said, clause))
        or (has_verb(said, delete_verbs)
          and holds_place(compared, clause) returns _
          and holds_place(compared, clause)))
    :reworded => says_sentence_went(said, change)
      or (has_verb(said, split_verbs)
        and is_seam(compared, change) returns _
        and is_seam(compared, change))
  }
}

spec fn says_sentence_went(said: Statement, change: Edit) -> Bool {
  has_verb(said, delete_verbs)
    and change.now.changed.is_empty()
    and any word in said.text { word.lower == "sentence" }
}

spec fn has_verb(said: Statement, verbs: Set<Text>) -> Bool {
  any word in said.text { verbs.has(word.lower) }
}

spec fn says_new(said: Statement) -> Bool {
  any word in said.text { word.lower == "new" or add_verbs.has(word.lower) }
}

// Returns the clauses that are announced with all that's under them: by number, or else by topic.
fn whole_clauses(
  compared: Comparison,
  version: Version,
  cited: [Int],
  said: Statement,
  in_reach: [Int],
  kind: EditKind,
) -> List<Int> {
  claim result.is_empty()
    or not cited.is_empty()
    or if kind == :deleted_clause { has_verb(said, delete_verbs) } else { says_new(said) }

  is_deletion = kind == :deleted_clause
  draft = version.draft
  if not cited.is_empty() {
    if is_deletion { return copy cited }
    return cited.filter(
      clause => compared.groups[version.group_of[clause]].sent.is_empty()
        and (said.topic.is_empty() or topic_words_in(draft, clause, said) > 0)
    )
  }

  says_verb = said.says(word => if is_deletion {
    delete_verbs.has(word)
  } else {
    add_verbs.has(word) or word == "new"
  })

  if not says_verb or said.topic.is_empty() { return [] }

  // "Clause 3: removed the audit fee" doesn't say that the audit clause went.
  names_whole = if is_deletion {
    said.deletes_described_clause()
  } else {
    said.described_clause() is not none or not (said.citations.is_empty() or said.has_quotation())
  }

  if not names_whole { return [] }

  unpaired = Set.of(
    in_reach
      .map(index => compared.edits[index])
      .filter(change => change.kind == kind)
      .flat_map(change => change.was.clauses + change.now.clauses)
  )
  tops = unpaired.keys()
    .filter(clause => not (draft.clauses[clause].parent is some(parent) and unpaired.has(parent)))
  if not said.terms.is_empty() {
    return if is_deletion and said.says_more_than_terms() { [] } else { tops }
  }

  best = tops.max_by(clause => topic_words_in(draft, clause, said)) else return []
  if 2 * topic_words_in(draft, best, said) > said.topic.size { [best] } else { [] }
}

fn topic_words_in(draft: Draft, clause: Int, said: Statement) -> Int {
  said.topic.count(key => is_within(draft, clause, key))
}

fn is_within(draft: Draft, clause: Int, key: Str) -> Bool {
  last = draft.clauses[clause].subtree_end - 1
  text = draft.words[draft.clauses[clause].first..draft.clauses[last].end]
  text.any(word => statement.is_related(key, word.lower))
}

fn is_above(draft: Draft, clause: Int, key: Str) -> Bool {
  draft.lineage(clause)[1..]
    .any(outer => draft.body(outer).any(word => statement.is_related(key, word.lower)))
}

// "Clause 3 (Publicity) deleted" doesn't say that a clause on audits went.
fn bears_title(draft: Draft, clause: Int, said: Statement) -> Bool {
  is_true_title(
    said.title_of(draft.clauses[clause].number),
    key => is_within(draft, clause, key) or is_above(draft, clause, key),
  )
}

fn is_true_title(title: [Word], is_in_draft: fn(Str) -> Bool) -> Bool {
  title.is_empty() or title.any(word => not vocabulary.is_glue(word) and is_in_draft(word.lower))
}

// "New clause 7 on audits" doesn't disclose a fee or a time limit in it.
fn gives_figures(version: Version, said: Statement, clause: Int) -> Bool {
  body = version.draft.body(clause)
  keys = figures.keys(body)
  for at, word in body {
    before = lower_at(body, at - 1)
    is_name = version.is_clause_number(version.draft.clauses[clause].first + at)
      or (vocabulary.is_reference_noun(before) and not word.starts_with_digit())
      or before is "act" | "regulations"
      or (word.is_item_mark() and not (at > 0 and figures.is_figure(keys[at - 1])))
    unit = figures.unit_of(keys, at)
    is_pronoun = word.lower == "one" and unit is none
    is_figure = figures.is_figure(keys[at]) or word.is_numeral()
    if is_figure and not (is_name or is_pronoun or gives_figure(said, keys[at], unit)) {
      return false
    }
  }

  true
}

// The figure isn't just the number of a clause that's cited, and doesn't come with another unit.
fn gives_figure(said: Statement, key: Str, unit: Text?) -> Bool {
  given = figures.keys(said.text)
  any at in 0..given.size {
    given[at] == key
      and not said.citations.any(
        citation => citation.end > 0
          and citation.cited.any(cited => cited.word <= at < cited.word + cited.size)
      )
      and (unit is none or figures.unit_of(given, at) is none or figures.unit_of(given, at) == unit)
  }
}

fn holds_place(compared: Comparison, clause: Int) -> Bool {
  vocabulary.is_placeholder(compared.returned.draft.body(clause))
}

fn is_placeholder_for(compared: Comparison, deleted: [Int], clause: Int) -> Bool {
  returned = compared.returned.draft
  holds_place(compared, clause)
    and deleted.any(
      gone => compared.sent.draft.clauses[gone].number == returned.clauses[clause].number
    )
}

// A move, with the position of its edit.
data Moved { index: Int, move: Move }

// "Clause 1.2 moved to 2.2" doesn't say that 2.2 moved to 1.2 as well.
fn announced_moves(
  compared: Comparison,
  finder: Finder,
  said: Statement,
  in_reach: [Int],
) -> List<Int> {
  claim every index in result {
    in_reach.has(index)
      and compared.edits.get(index)?.kind is some(:moved_clause(_))
      and has_verb(said, move_verbs)
  }

  if not said.says(word => move_verbs.has(word)) { return [] }
  all = in_reach.filter_map(index => Moved { index, move: try compared.edits[index].move() })
  given = ends.read(said)
  found = if said.terms.is_empty() {
    moves_of_clauses(compared, said, given, all)
  } else {
    moves_of_definitions(compared, finder, said, given, all)
  }

  found.map(each => each.index)
}

// A definition that's said to have moved hasn't just lost an item to another.
fn moves_of_definitions(
  compared: Comparison,
  finder: Finder,
  said: Statement,
  given: Ends,
  all: [Moved],
) -> List<Moved> {
  claim every found in result { all.has(found) }

  if given.subject(said).size > said.terms.sum(stems => stems.size) { return [] }
  roots = finder.named_by(said).flat_map(place => place.sent)
  all.filter(each => roots.has(each.move.was.clause) and given.suffice(compared, each.move))
}

fn moves_of_clauses(
  compared: Comparison,
  said: Statement,
  given: Ends,
  all: [Moved],
) -> List<Moved> {
  claim every found in result { all.has(found) }

  numbered = moves_by_number(compared, said, given.route, all)
    .filter(each => given.suffice(compared, each.move))

  // An item's move doesn't cover its taking the list's closing words along.
  items = numbered.filter(each => each.move.kind != :of_closing_words)
  if not items.is_empty() { return items }
  if not numbered.is_empty() { return numbered }

  // As in "The import duty has moved from the Seller's list to the Buyer's". With its number, as in
  // "the duty in clause 1(b)", that's only a part of the clause.
  subject = given.subject(said)
  best = all
      .filter(each => {
        move = each.move
        number = compared.sent.draft.clauses[move.was.clause].number
        move.kind != :in_ranking
          and (move.kind == :of_closing_words or not given.has_number(number))
          and 2 * words_in_move(compared, move, subject) > subject.size
          and given.suffice(compared, move)
      })
      .max_by(each => words_in_move(compared, each.move, subject))
    else return []
  [best]
}

fn words_in_move(compared: Comparison, move: Move, subject: [Text]) -> Int {
  subject.count(
    key => (move.kind == :of_closing_words and key == "closing")
      or is_within(compared.sent.draft, move.was.clause, key)
  )
}

// Returns the moves of the clauses whose numbers a statement gives.
fn moves_by_number(
  compared: Comparison,
  said: Statement,
  route: Route,
  all: [Moved],
) -> List<Moved> {
  claim every found in result { all.has(found) }

  if not (route.has_both_ends() or said.says_of_clause(move_verbs)) { return [] }
  (sent, returned) = (compared.sent.draft, compared.returned.draft)
  possible = all.filter(
    each => not (route.ends_in_words() and each.move.kind == :in_ranking)
      or said.topic.any(key => is_above(returned, each.move.now.clause, key))
  )

  var found = possible.filter(
    each => route.fits(
      sent.numbers_above(each.move.was.clause),
      returned.numbers_above(each.move.now.clause),
      each.move.kind == :in_ranking,
    )
  )
  if found.is_empty() {
    found = possible.filter(
      each => is_swap(compared, each.move)
        and route.fits(
          returned.numbers_above(each.move.now.clause),
          sent.numbers_above(each.move.was.clause),
          true,
        )
    )
  }

  // A number means the clause that left it, before one that arrived there.
  leaving = found.filter(each => route.has_own(sent.numbers_above(each.move.was.clause)))
  if leaving.is_empty() { found } else { leaving }
}

// When two neighbors in a ranked list swap, that's one edit, and either may be said to have moved.
fn is_swap(compared: Comparison, move: Move) -> Bool {
  (sent, returned) = (compared.sent.draft.clauses, compared.returned.draft.clauses)
  (left, reached) = (sent[move.was.clause], returned[move.now.clause])
  move.kind == :in_ranking
    and compared.groups.any(
      group => group.sent.any(
        clause => sent[clause].parent == left.parent and sent[clause].number == reached.number
      ) and group.returned.any(clause => returned[clause].number == left.number)
    )
}

// "Clause 3.1: last sentence deleted", or "last sentence (audit right) deleted".
fn deletes_sentence(compared: Comparison, finder: Finder, said: Statement, change: Edit) -> Bool {
  claim if result {
    change.kind == :reworded and says_sentence_went(said, change)
  }

  if change.kind != :reworded or not change.now.changed.is_empty() { return false }
  noun = said.text.find_where(word => word.lower == "sentence") else return false
  [clause] = change.was.clauses else return false
  if not said.says(word => delete_verbs.has(word))
      or not said.deletes(noun - 1, citations.title_end(said.text, noun + 1) else noun + 1)
      or lower_at(said.text, noun - 2) is "second" | "third" | "to"
      or not finder.named_by(said).any(place => not place.is_aside and place.sent.has(clause)) {
    return false
  }

  draft = compared.sent.draft
  var starts: List<Int> = [draft.clauses[clause].first]
  for at in draft.clauses[clause].first..draft.clauses[clause].end {
    if draft.words[at].text == "." or at + 1 == draft.clauses[clause].end { starts.push(at + 1) }
  }

  ordinal = match lower_at(said.text, noun - 1) {
    "first" => 0
    "second" => 1
    "third" => 2
    "last" | "final" => starts.size - 2
    else => return false
  }

  removed = change.was.changed
  starts.get(ordinal) == removed[0]
    and starts.get(ordinal + 1) == removed[0] + removed.size
    and is_true_title(
      said.title_at(noun + 1),
      key => is_above(draft, clause, key)
        or removed.any(at => statement.is_related(key, draft.words[at].lower)),
    )
}

// Whether an edit is only what a split or a merger takes: where two pieces meet, punctuation, an
// "and", or the clause's opening words again.
fn is_seam(compared: Comparison, change: Edit) -> Bool {
  if change.kind != :reworded { return false }
  group = compared.groups[compared.sent.group_of[change.was.clauses[0]]]
  if group.returned.size > 1 {
    joins(compared.returned, change.now, group.returned)
      and is_joiner(compared.sent, change.was.changed)
  } else {
    group.sent.size > 1
      and joins(compared.sent, change.was, group.sent)
      and is_joiner(compared.returned, change.now.changed)
  }
}

fn is_joiner(version: Version, positions: [Int]) -> Bool {
  version.words_at(positions)
    .all(word => word.is_punctuation() or word.is_item_mark() or word.lower == "and")
}

fn joins(version: Version, excerpt: Excerpt, pieces: [Int]) -> Bool {
  draft = version.draft
  around = excerpt.leading.last_items(2) + excerpt.changed + excerpt.trailing.first_items(2)
  if around.all(at => draft.owners[at] == draft.owners[around[0]]) { return false }
  start = excerpt.changed.find_where(at => not is_joiner(version, [at])) else return true
  repeated = excerpt.changed[start..]

  // The opening words can't bring a "not" with them, or leave one behind.
  opening = draft.body(pieces[0]).first_items(repeated.size + 1)
  draft.clauses[draft.owners[repeated[0]]].first == repeated[0]
    and opening
      .map(word => word.text)
      .starts_with(version.words_at(repeated).map(word => word.text))
    and not opening.any(word => word.lower is "not" | "no" | "never")
}
