// Finds the moves that a statement announces, by number or in words.
part of announcements

// A move, with the position of its edit.
data Moved { index: Int, move: Move }

// "Clause 1.2 moved to 2.2" doesn't say that 2.2 moved to 1.2 as well.
fn announced_moves(
  compared: Comparison,
  finder: Finder,
  said: Statement,
  in_reach: [Int],
) -> List<Int> {
  claim every index in result {
    in_reach.has(index)
      and compared.edits.get(index)?.kind is some(:moved_clause(_))
      and has_verb(said, move_verbs)
  }

  if not said.says(word => move_verbs.has(word)) { return [] }
  all = in_reach.filter_map(index => Moved { index, move: try compared.edits[index].move() })
  given = ends.read(said)
  found = if said.terms.is_empty() {
    moves_of_clauses(compared, said, given, all)
  } else {
    moves_of_definitions(compared, finder, said, given, all)
  }

  found.map(each => each.index)
}

// A definition that's said to have moved hasn't just lost an item to another.
fn moves_of_definitions(
  compared: Comparison,
  finder: Finder,
  said: Statement,
  given: Ends,
  all: [Moved],
) -> List<Moved> {
  claim every found in result { all.has(found) }

  if given.subject(said).size > said.terms.sum(stems => stems.size) { return [] }
  roots = finder.named_by(said).flat_map(place => place.sent)
  all.filter(each => roots.has(each.move.was.clause) and given.suffice(compared, each.move))
}

fn moves_of_clauses(
  compared: Comparison,
  said: Statement,
  given: Ends,
  all: [Moved],
) -> List<Moved> {
  claim every found in result { all.has(found) }

  numbered = moves_by_number(compared, said, given.route, all)
    .filter(each => given.suffice(compared, each.move))

  // An item's move doesn't cover its taking the list's closing words along.
  items = numbered.filter(each => each.move.kind != :of_closing_words)
  if not items.is_empty() { return items }
  if not numbered.is_empty() { return numbered }

  // As in "The import duty has moved from the Seller's list to the Buyer's". With its number, as in
  // "the duty in clause 1(b)", that's only a part of the clause.
  subject = given.subject(said)
  best = all
      .filter(each => {
        move = each.move
        number = compared.sent.draft.clauses[move.was.clause].number
        move.kind != :in_ranking
          and (move.kind == :of_closing_words or not given.has_number(number))
          and 2 * words_in_move(compared, move, subject) > subject.size
          and given.suffice(compared, move)
      })
      .max_by(each => words_in_move(compared, each.move, subject))
    else return []
  [best]
}

fn words_in_move(compared: Comparison, move: Move, subject: [Text]) -> Int {
  subject.count(
    key => (move.kind == :of_closing_words and key == "closing")
      or is_within(compared.sent.draft, move.was.clause, key)
  )
}

// Returns the moves of the clauses whose numbers a statement gives.
fn moves_by_number(
  compared: Comparison,
  said: Statement,
  route: Route,
  all: [Moved],
) -> List<Moved> {
  claim every found in result { all.has(found) }

  if not (route.has_both_ends() or said.says_of_clause(move_verbs)) { return [] }
  (sent, returned) = (compared.sent.draft, compared.returned.draft)
  possible = all.filter(
    each => not (route.ends_in_words() and each.move.kind == :in_ranking)
      or said.topic.any(key => is_above(returned, each.move.now.clause, key))
  )

  var found = possible.filter(
    each => route.fits(
      sent.numbers_above(each.move.was.clause),
      returned.numbers_above(each.move.now.clause),
      each.move.kind == :in_ranking,
    )
  )
  if found.is_empty() {
    found = possible.filter(
      each => is_swap(compared, each.move)
        and route.fits(
          returned.numbers_above(each.move.now.clause),
          sent.numbers_above(each.move.was.clause),
          true,
        )
    )
  }

  // A number means the clause that left it, before one that arrived there.
  leaving = found.filter(each => route.has_own(sent.numbers_above(each.move.was.clause)))
  if leaving.is_empty() { found } else { leaving }
}

// When two neighbors in a ranked list swap, that's one edit, and either may be said to have moved.
fn is_swap(compared: Comparison, move: Move) -> Bool {
  (sent, returned) = (compared.sent.draft.clauses, compared.returned.draft.clauses)
  (left, reached) = (sent[move.was.clause], returned[move.now.clause])
  move.kind == :in_ranking
    and compared.groups.any(
      group => group.sent.any(
        clause => sent[clause].parent == left.parent and sent[clause].number == reached.number
      ) and group.returned.any(clause => returned[clause].number == left.number)
    )
}
