// Decides whether a statement announces that a whole clause was added, deleted, moved or split,
// or that a sentence was deleted. Those needn't be quoted. Each has a part of its own.
part announced_clauses, announced_moves, announced_sentences, announced_splits

import ./citations
import ./comparison { Comparison, Edit, EditKind, Excerpt, Version }
import ./descriptions { add_verbs, delete_verbs, move_verbs, split_verbs }
import ./draft { Draft }
import ./ends { Ends, Route }
import ./figures
import ./moves { Move }
import ./places { Finder }
import ./statement { Statement }
import ./vocabulary
import ./words { Word, lower_at }

// `in_reach` are the edits in the places that the statement names. Returns those that it announces.
pub fn announced(
  compared: Comparison,
  finder: Finder,
  said: Statement,
  in_reach: [Int],
) -> List<Int> {
  claim every index in result { in_reach.has(index) and is_announced(compared, said, index) }

  var found = announced_moves(compared, finder, said, in_reach)
  found.extend(
    in_reach.filter(index => deletes_sentence(compared, finder, said, compared.edits[index]))
  )
  if said.says(word => split_verbs.has(word)) and said.says_of_clause(split_verbs) {
    found.extend(in_reach.filter(index => is_seam(compared, compared.edits[index])))
  }

  if not said.is_about_words() {
    found.extend(announced_clauses(compared, finder, said, in_reach))
  }

  found
}

// Whether a statement has the verb for what an edit did. Inside a clause, that can only be to
// delete a sentence or to join the pieces of a split.
pub spec fn is_announced(compared: Comparison, said: Statement, index: Int) -> Bool {
  change = compared.edits.get(index) else return false
  match change.kind {
    :moved_clause(_) => has_verb(said, move_verbs)
    :deleted_clause => has_verb(said, delete_verbs)
    :added_clause => change.now.clauses.first() is some(clause)
      and ((says_new(said)
          and gives_figures(compared.returned, said, clause) returns _
          and gives_figures(compared.returned, said, clause))
        or (has_verb(said, delete_verbs)
          and holds_place(compared, clause) returns _
          and holds_place(compared, clause)))
    :reworded => says_sentence_went(said, change)
      or (has_verb(said, split_verbs)
        and is_seam(compared, change) returns _
        and is_seam(compared, change))
  }
}

spec fn says_sentence_went(said: Statement, change: Edit) -> Bool {
  has_verb(said, delete_verbs)
    and change.now.changed.is_empty()
    and any word in said.text { word.lower == "sentence" }
}

spec fn has_verb(said: Statement, verbs: Set<Text>) -> Bool {
  any word in said.text { verbs.has(word.lower) }
}

spec fn says_new(said: Statement) -> Bool {
  any word in said.text { word.lower == "new" or add_verbs.has(word.lower) }
}

fn is_within(draft: Draft, clause: Int, key: Str) -> Bool {
  last = draft.clauses[clause].subtree_end - 1
  text = draft.words[draft.clauses[clause].first..draft.clauses[last].end]
  text.any(word => statement.is_related(key, word.lower))
}

fn is_above(draft: Draft, clause: Int, key: Str) -> Bool {
  draft.lineage(clause)[1..]
    .any(outer => draft.body(outer).any(word => statement.is_related(key, word.lower)))
}

fn is_true_title(title: [Word], is_in_draft: fn(Str) -> Bool) -> Bool {
  title.is_empty() or title.any(word => not vocabulary.is_glue(word) and is_in_draft(word.lower))
}
