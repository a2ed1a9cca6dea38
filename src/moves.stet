// Finds the moves. A move puts words where they may mean something else, so it's an edit though it
// changes none.
import ./draft { Draft }
import ./pairing { Group, Pairing }
import ./passages { Passages }
import ./pieces { Piece }

// One that `is_binding` is at least a change to an obligation, whatever its words.
pub table Kind     | is_binding: Bool {
  to_clause        | false  // under another clause in the tree
  past_heading     | true   // under another heading or lead-in that has no number
  in_ranking       | true   // to a new place in a list whose order matters
  of_closing_words | true   // they close a list in one draft, and belong to an item in the other
}

// Where the words are in one draft, and the `holder` that they come under. It `is_under_heading`
// if one was found there that the tree doesn't show. In a move of closing words, the end that
// `is_closing` is the one where they come after the list.
pub data End { clause: Int, holder: Int?, is_under_heading: Bool, is_closing: Bool }

pub data Move { kind: Kind, was: End, now: End }

fn End.new(draft: Draft, kind: Kind, clause: Int, heading: Int?) -> End {
  is_rescoped = kind == :of_closing_words
  End {
    clause,
    holder: if is_rescoped { draft.scope(clause) } else { heading else draft.holders[clause] },
    is_under_heading: heading is not none,
    is_closing: is_rescoped and draft.closes.has(clause),
  }
}

// The `displaced` pieces are those whose moving explains the new order, and the `reranked` ones do
// that within a ranked list.
pub data Finder {
  sent: read Draft,
  returned: read Draft,
  paired: read Pairing,
  displaced: Set<Piece>,
  reranked: Set<Piece>,
  passages: Passages,
}

pub fn Finder.new(sent: Draft, returned: Draft, paired: Pairing) -> Finder {
  claim identical(result.sent, sent)
    and identical(result.returned, returned)
    and identical(result.paired, paired)

  all = List
    .filled_by(paired.groups.size, index => pieces.of(index, paired.groups[index]))
    .flatten()
    .filter(piece => not is_rescoped(sent, returned, paired, piece))
  Finder {
    sent,
    returned,
    paired,
    displaced: pieces.displaced(all),
    reranked: reranked_pieces(sent, returned, paired, all),
    passages: Passages.new(sent, returned, paired),
  }
}

pub fn Finder.move_of(self, piece: Piece) -> Move? {
  claim if has_moved(@sent, @returned, @paired, piece.sent, piece.returned) {
    result is some(move) and move.kind is :to_clause | :past_heading
  }

  claim if @paired.groups.get(piece.group) is some(group)
      and changes_scope(@sent, @returned, group, piece.sent, piece.returned) {
    result is some(move) and move.kind == :of_closing_words
  }

  is_moved = @has_moved_in_tree(piece)
  passage = if is_moved { none } else { @passages.passage(piece.sent, piece.returned) }
  kind: Kind = if is_rescoped(@sent, @returned, @paired, piece) {
    :of_closing_words
  } else if is_moved and not changes_list(@sent, @returned, @paired, piece) {
    :to_clause
  } else if is_moved or passage is not none {
    :past_heading
  } else if @reranked.has(piece) {
    :in_ranking
  } else {
    return none
  }

  Move {
    kind,
    was: End.new(@sent, kind, piece.sent, passage?.was),
    now: End.new(@returned, kind, piece.returned, passage?.now),
  }
}

fn Finder.has_moved_in_tree(self, piece: Piece) -> Bool {
  claim if has_moved(@sent, @returned, @paired, piece.sent, piece.returned) { result }

  if @sent.clauses[piece.sent].is_paragraph or @returned.clauses[piece.returned].is_paragraph {
    return paragraph_moved(@sent, @returned, @paired, piece, @displaced.has(piece))
  }

  outer_group(@sent, @paired.group_of_sent, piece.sent)
    != outer_group(@returned, @paired.group_of_returned, piece.returned)
}

// One draft, with the group of each of its clauses.
data Side { draft: read Draft, group_of: [Int] }

// Whether a piece is closing words in one draft, and part of an item in the other.
pub fn is_rescoped(sent: Draft, returned: Draft, paired: Pairing, piece: Piece) -> Bool {
  claim if paired.groups.get(piece.group) is some(own)
      and changes_scope(sent, returned, own, piece.sent, piece.returned) {
    result
  }

  claim not result
    or sent.clauses.get(piece.sent)?.is_paragraph == true
    or returned.clauses.get(piece.returned)?.is_paragraph == true

  was = Side { draft: sent, group_of: paired.group_of_sent }
  now = Side { draft: returned, group_of: paired.group_of_returned }
  group = paired.groups[piece.group]
  (sent.clauses[piece.sent].is_paragraph or returned.clauses[piece.returned].is_paragraph)
    and (joins_item(was, piece.sent, group.sent, now, piece.returned)
      or joins_item(now, piece.returned, group.returned, was, piece.sent))
}

// Whether a clause of one draft is closing words, and its `counterpart` in the other is part of an
// item. `members` are the clauses of its own draft that are in its group.
fn joins_item(own: Side, clause: Int, members: [Int], other: Side, counterpart: Int) -> Bool {
  last = own.draft.closes.get(clause) else return false
  lead_in = own.draft.clauses[last].parent

  // A list that's run into one sentence, from its lead-in to its end, means the same.
  if lead_in is some(outer) and members.has(outer) and members.has(last) { return false }
  if other.draft.closes.has(counterpart) { return false }
  item = other.draft.scope(counterpart) else return false
  if not other.draft.is_item(item) { return false }
  if members.any(member => own.draft.is_item(member)) { return true }

  // They may also be an item by themselves, or a paragraph that an item has passed.
  list = other.draft.clauses[item].parent
  list.map(outer => other.group_of[outer]) == lead_in.map(outer => own.group_of[outer])
    and (item == counterpart
      or (list is some(outer)
        and other.draft.children(outer)
          .any(later => later > item and own.group_of[..clause].has(other.group_of[later]))))
}

// A paragraph falls under whatever is before it, as signatures do under the last clause. So it
// hasn't moved just because a clause before it was added or deleted, unless that's its own heading.
fn paragraph_moved(
  sent: Draft,
  returned: Draft,
  paired: Pairing,
  piece: Piece,
  is_displaced: Bool,
) -> Bool {
  was = outer_holder(sent, paired.group_of_sent, piece.sent)
  now = outer_holder(returned, paired.group_of_returned, piece.returned)
  was_under = was.map(clause => paired.group_of_sent[clause])
  now_under = now.map(clause => paired.group_of_returned[clause])
  if was_under == now_under { return false }

  // A caption that still has its text under it is a heading, and not a cell.
  if heads_text(sent, piece.sent)
      and heads_text(returned, piece.returned)
      and paired.group_of_sent[piece.sent + 1] == paired.group_of_returned[piece.returned + 1]
      and outer_group(sent, paired.group_of_sent, piece.sent)
        == outer_group(returned, paired.group_of_returned, piece.returned) {
    return false
  }

  old_holder = if was_under is some(group) { paired.groups[group].returned } else { [] }
  new_holder = if now_under is some(group) { paired.groups[group].sent } else { [] }
  is_under_heading = was is some(outer) and sent.is_open_ended(outer)
    or now is some(outer) and returned.is_open_ended(outer)
  is_displaced
    or old_holder.any(at => at > piece.returned)
    or new_holder.any(at => at > piece.sent)
    or (is_under_heading and not old_holder.is_empty() and not new_holder.is_empty())
    or is_first_under_heading(sent, piece.sent)
    or is_first_under_heading(returned, piece.returned)
}

// Whether a numbered item that has moved is still in the same clause, under another of its
// lead-ins.
fn changes_list(sent: Draft, returned: Draft, paired: Pairing, piece: Piece) -> Bool {
  sent.clauses[piece.sent].number != ""
    and returned.clauses[piece.returned].number != ""
    and list_owner(sent, piece.sent).map(outer => paired.group_of_sent[outer])
      == list_owner(returned, piece.returned).map(outer => paired.group_of_returned[outer])
}

fn list_owner(draft: Draft, item: Int) -> Int? {
  draft.lineage(item)[1..].first_where(outer => not draft.is_plain_paragraph(outer))
}

fn outer_holder(draft: Draft, group_of: [Int], clause: Int) -> Int? {
  var outer = try draft.holders[clause]
  while group_of[outer] == group_of[clause] { outer = try draft.holders[outer] }
  outer
}

fn heads_text(draft: Draft, clause: Int) -> Bool {
  draft.is_caption(clause) and clause + 1 < draft.clauses.size and not draft.is_caption(clause + 1)
}

// The heading has to have a number.
fn is_first_under_heading(draft: Draft, clause: Int) -> Bool {
  draft.clauses[clause].parent == clause - 1
    and draft.clauses[clause - 1].number != ""
    and draft.is_open_ended(clause - 1)
}

// Each ranked list is looked at by itself, since the whole list may have moved too.
fn reranked_pieces(sent: Draft, returned: Draft, paired: Pairing, all: [Piece]) -> Set<Piece> {
  var by_lead_in = Map<Int, List<Piece>>()
  for piece in all {
    lead_in = ranking_group(sent, paired.group_of_sent, piece.sent)
      else ranking_group(returned, paired.group_of_returned, piece.returned)
      else continue
    was_under = outer_group(sent, paired.group_of_sent, piece.sent)
    if was_under == outer_group(returned, paired.group_of_returned, piece.returned) {
      by_lead_in.get_or_insert(lead_in, []).push(piece)
    }
  }

  Set.of(by_lead_in.values().flat_map(items => moved_items(items)))
}

// When the first and the third swap, it's they that moved, and not the second.
fn moved_items(items: [Piece]) -> List<Piece> {
  fewest = pieces.displaced(items).keys()
  before = items.sorted_by(piece => piece.sent)
  var out_of_place = List<Piece>()
  for at, piece in items.sorted_by(piece => piece.returned) {
    if piece != before[at] { out_of_place.push(piece) }
  }

  if out_of_place.size == fewest.size { out_of_place } else { fewest }
}

fn ranking_group(draft: Draft, group_of: [Int], clause: Int) -> Int? {
  if draft.is_ranked(clause) { group_of[try draft.clauses[clause].parent] } else { none }
}

fn outer_group(draft: Draft, group_of: [Int], clause: Int) -> Int? {
  draft.lineage(clause)
    .map(outer => group_of[outer])
    .first_where(group => group != group_of[clause])
}

pub spec fn has_moved(sent: Draft, returned: Draft, paired: Pairing, was: Int, now: Int) -> Bool {
  sent.clauses.get(was)?.is_paragraph == false
    and returned.clauses.get(now)?.is_paragraph == false
    and outer_group(sent, paired.group_of_sent, was)
      != outer_group(returned, paired.group_of_returned, now)
}

pub spec fn changes_scope(sent: Draft, returned: Draft, group: Group, was: Int, now: Int) -> Bool {
  is_with_item(sent, group.sent, was, returned, now)
    or is_with_item(returned, group.returned, now, sent, was)
}

// Whether closing words and an item, without the list's lead-in, are one item in the other draft.
spec fn is_with_item(
  own: Draft,
  members: [Int],
  clause: Int,
  other: Draft,
  counterpart: Int,
) -> Bool {
  own.clauses.get(clause)?.is_paragraph == true
    and own.closes.get(clause) is some(last)
    and own.clauses.get(last) is some(item)
    and not (item.parent is some(lead_in) and members.has(lead_in))
    and (any member in members { is_an_item(own, member) })
    and is_an_item(other, counterpart)
    and not other.closes.has(counterpart)
}

spec fn is_an_item(draft: Draft, clause: Int) -> Bool {
  draft.is_item(clause) returns _ and draft.is_item(clause)
}
