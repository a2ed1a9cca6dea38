// Recognizes the edits that a statement covers by saying that a clause was split.
part of announcements

// Whether an edit is only what a split or a merger takes: where two pieces meet, punctuation, an
// "and", or the clause's opening words again.
fn is_seam(compared: Comparison, change: Edit) -> Bool {
  if change.kind != :reworded { return false }
  group = compared.groups[compared.sent.group_of[change.was.clauses[0]]]
  if group.returned.size > 1 {
    joins(compared.returned, change.now, group.returned)
      and is_joiner(compared.sent, change.was.changed)
  } else {
    group.sent.size > 1
      and joins(compared.sent, change.was, group.sent)
      and is_joiner(compared.returned, change.now.changed)
  }
}

fn is_joiner(version: Version, positions: [Int]) -> Bool {
  version.words_at(positions)
    .all(word => word.is_punctuation() or word.is_item_mark() or word.lower == "and")
}

fn joins(version: Version, excerpt: Excerpt, pieces: [Int]) -> Bool {
  draft = version.draft
  around = excerpt.leading.last_items(2) + excerpt.changed + excerpt.trailing.first_items(2)
  if around.all(at => draft.owners[at] == draft.owners[around[0]]) { return false }
  start = excerpt.changed.find_where(at => not is_joiner(version, [at])) else return true
  repeated = excerpt.changed[start..]

  // The opening words can't bring a "not" with them, or leave one behind.
  opening = draft.body(pieces[0]).first_items(repeated.size + 1)
  draft.clauses[draft.owners[repeated[0]]].first == repeated[0]
    and opening
      .map(word => word.text)
      .starts_with(version.words_at(repeated).map(word => word.text))
    and not opening.any(word => word.lower is "not" | "no" | "never")
}
