// Decides whether an edit is the deletion of a sentence that a statement names.
part of announcements

// "Clause 3.1: last sentence deleted", or "last sentence (audit right) deleted".
fn deletes_sentence(compared: Comparison, finder: Finder, said: Statement, change: Edit) -> Bool {
  claim if result {
    change.kind == :reworded and says_sentence_went(said, change)
  }

  if change.kind != :reworded or not change.now.changed.is_empty() { return false }
  noun = said.text.find_where(word => word.lower == "sentence") else return false
  [clause] = change.was.clauses else return false
  if not said.says(word => delete_verbs.has(word))
      or not said.deletes(noun - 1, citations.title_end(said.text, noun + 1) else noun + 1)
      or lower_at(said.text, noun - 2) is "second" | "third" | "to"
      or not finder.named_by(said).any(place => not place.is_aside and place.sent.has(clause)) {
    return false
  }

  draft = compared.sent.draft
  var starts: List<Int> = [draft.clauses[clause].first]
  for at in draft.clauses[clause].first..draft.clauses[clause].end {
    if draft.words[at].text == "." or at + 1 == draft.clauses[clause].end { starts.push(at + 1) }
  }

  ordinal = match lower_at(said.text, noun - 1) {
    "first" => 0
    "second" => 1
    "third" => 2
    "last" | "final" => starts.size - 2
    else => return false
  }

  removed = change.was.changed
  starts.get(ordinal) == removed[0]
    and starts.get(ordinal + 1) == removed[0] + removed.size
    and is_true_title(
      said.title_at(noun + 1),
      key => is_above(draft, clause, key)
        or removed.any(at => statement.is_related(key, draft.words[at].lower)),
    )
}
