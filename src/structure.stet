// Tells how the paired clauses were rearranged, apart from any change to their words.
import diff
import ./draft { Draft }
import ./moves { End, Move }
import ./pairing { Group, Pairing }
import ./passages { Passages }

// Only a move can change a meaning.
pub type Rearrangement = renumbered | reordered | split | merged | moved(Move)

pub data Shift { how: Rearrangement, sent: List<Int>, returned: List<Int> }

// The words that a clause of one draft shares with a clause of the other.
data Piece { group: Int, sent: Int, returned: Int }

pub fn shifts(sent: Draft, returned: Draft, paired: Pairing) -> List<Shift> {
  // A clause that's now under another heading or lead-in has moved. This leaves out paragraphs with
  // no number.
  claim every group in paired.groups {
    every was in group.sent {
      every now in group.returned {
        if has_moved(sent, returned, paired, was, now) { lists_move(result, was, now) }
      }
    }
  }

  // So have closing words that are merged with an item, or split off one.
  claim every group in paired.groups {
    every was in group.sent {
      every now in group.returned {
        if changes_scope(sent, returned, group, was, now) { lists_rescoping(result, was, now) }
      }
    }
  }

  all = List
    .filled_by(paired.groups.size, index => pieces(index, paired.groups[index]))
    .flatten()
    .filter(piece => not is_rescoped(sent, returned, paired, piece))
  displaced = displaced_pieces(all)
  reranked = reranked_pieces(sent, returned, paired, all)
  displaced_clauses = Set.of(displaced.keys().map(piece => piece.returned))
  headed = Passages.new(sent, returned, paired)
  var found = List<Shift>()
  for index, group in paired.groups {
    invariant every done in paired.groups[..index] {
      every was in done.sent {
        every now in done.returned {
          if has_moved(sent, returned, paired, was, now) { lists_move(found, was, now) }
        }
      }
    }

    invariant every done in paired.groups[..index] {
      every was in done.sent {
        every now in done.returned {
          if changes_scope(sent, returned, done, was, now) { lists_rescoping(found, was, now) }
        }
      }
    }

    own = pieces(index, group)
    rest = own.filter(piece => not is_rescoped(sent, returned, paired, piece))
    if rest.size > 1 {
      found.push(
        if group.sent.size > 1 {
          Shift { how: :merged, sent: rest.map(piece => piece.sent), returned: group.returned }
        } else {
          Shift { how: :split, sent: group.sent, returned: rest.map(piece => piece.returned) }
        }
      )
    }

    for at, piece in own {
      invariant every done in own[..at] {
        if has_moved(sent, returned, paired, done.sent, done.returned) {
          lists_move(found, done.sent, done.returned)
        }
      }

      invariant every done in own[..at] {
        if changes_scope(sent, returned, group, done.sent, done.returned) {
          lists_rescoping(found, done.sent, done.returned)
        }
      }

      was_under = outer_group(sent, paired.group_of_sent, piece.sent)
      now_under = outer_group(returned, paired.group_of_returned, piece.returned)

      is_loose =
        sent.clauses[piece.sent].is_paragraph or returned.clauses[piece.returned].is_paragraph
      is_moved = if is_loose {
        paragraph_moved(sent, returned, paired, piece, displaced.has(piece))
      } else {
        was_under != now_under
      }

      passage = if is_moved { none } else { headed.passage(piece.sent, piece.returned) }
      kind: moves.Kind? = if is_rescoped(sent, returned, paired, piece) {
        :of_closing_words
      } else if is_moved and not changes_list(sent, returned, paired, piece) {
        :to_clause
      } else if is_moved or passage is not none {
        :past_heading
      } else if reranked.has(piece) {
        :in_ranking
      } else {
        none
      }

      rides_along =
        returned.clauses[piece.returned].parent is some(parent) and displaced_clauses.has(parent)
      how: Rearrangement = if kind is some(known) {
        :moved(Move {
          kind: known,
          was: End.new(sent, known, piece.sent, passage?.was),
          now: End.new(returned, known, piece.returned, passage?.now),
        })
      } else if displaced.has(piece)
          and not rides_along
          and not returned.is_ranked(piece.returned) {
        :reordered
      } else if rest.size == 1 and is_renumbered(sent, returned, piece) {
        :renumbered
      } else {
        continue
      }

      found.push(Shift { how, sent: [piece.sent], returned: [piece.returned] })
    }
  }

  found
}

// One draft, with the group of each of its clauses.
data Side { draft: read Draft, group_of: [Int] }

fn is_rescoped(sent: Draft, returned: Draft, paired: Pairing, piece: Piece) -> Bool {
  claim if paired.groups.get(piece.group) is some(own)
      and changes_scope(sent, returned, own, piece.sent, piece.returned) {
    result
  }

  claim not result
    or sent.clauses.get(piece.sent)?.is_paragraph == true
    or returned.clauses.get(piece.returned)?.is_paragraph == true

  was = Side { draft: sent, group_of: paired.group_of_sent }
  now = Side { draft: returned, group_of: paired.group_of_returned }
  group = paired.groups[piece.group]
  (sent.clauses[piece.sent].is_paragraph or returned.clauses[piece.returned].is_paragraph)
    and (joins_item(was, piece.sent, group.sent, now, piece.returned)
      or joins_item(now, piece.returned, group.returned, was, piece.sent))
}

// Whether a clause of one draft is closing words, and its `counterpart` in the other is part of an
// item. `members` are the clauses of its own draft that are in its group.
fn joins_item(own: Side, clause: Int, members: [Int], other: Side, counterpart: Int) -> Bool {
  last = own.draft.closes.get(clause) else return false
  lead_in = own.draft.clauses[last].parent

  // A list that's run into one sentence, from its lead-in to its end, means the same.
  if lead_in is some(outer) and members.has(outer) and members.has(last) { return false }
  if other.draft.closes.has(counterpart) { return false }
  item = other.draft.scope(counterpart) else return false
  if not other.draft.is_item(item) { return false }
  if members.any(member => own.draft.is_item(member)) { return true }

  // They may also be an item by themselves, or a paragraph that an item has passed.
  list = other.draft.clauses[item].parent
  list.map(outer => other.group_of[outer]) == lead_in.map(outer => own.group_of[outer])
    and (item == counterpart
      or (list is some(outer)
        and other.draft.children(outer)
          .any(later => later > item and own.group_of[..clause].has(other.group_of[later]))))
}

// A paragraph falls under whatever is before it, as signatures do under the last clause. So it
// hasn't moved just because a clause before it was added or deleted, unless that's its own heading.
fn paragraph_moved(
  sent: Draft,
  returned: Draft,
  paired: Pairing,
  piece: Piece,
  is_displaced: Bool,
) -> Bool {
  was = outer_holder(sent, paired.group_of_sent, piece.sent)
  now = outer_holder(returned, paired.group_of_returned, piece.returned)
  was_under = was.map(clause => paired.group_of_sent[clause])
  now_under = now.map(clause => paired.group_of_returned[clause])
  if was_under == now_under { return false }

  // A caption that still has its text under it is a heading, and not a cell.
  if heads_text(sent, piece.sent)
      and heads_text(returned, piece.returned)
      and paired.group_of_sent[piece.sent + 1] == paired.group_of_returned[piece.returned + 1]
      and outer_group(sent, paired.group_of_sent, piece.sent)
        == outer_group(returned, paired.group_of_returned, piece.returned) {
    return false
  }

  old_holder = if was_under is some(group) { paired.groups[group].returned } else { [] }
  new_holder = if now_under is some(group) { paired.groups[group].sent } else { [] }
  is_under_heading = was is some(outer) and sent.is_open_ended(outer)
    or now is some(outer) and returned.is_open_ended(outer)
  is_displaced
    or old_holder.any(at => at > piece.returned)
    or new_holder.any(at => at > piece.sent)
    or (is_under_heading and not old_holder.is_empty() and not new_holder.is_empty())
    or is_first_under_heading(sent, piece.sent)
    or is_first_under_heading(returned, piece.returned)
}

// Whether a numbered item that has moved is still in the same clause, under another of its
// lead-ins.
fn changes_list(sent: Draft, returned: Draft, paired: Pairing, piece: Piece) -> Bool {
  sent.clauses[piece.sent].number != ""
    and returned.clauses[piece.returned].number != ""
    and list_owner(sent, piece.sent).map(outer => paired.group_of_sent[outer])
      == list_owner(returned, piece.returned).map(outer => paired.group_of_returned[outer])
}

fn list_owner(draft: Draft, item: Int) -> Int? {
  draft.lineage(item)[1..].first_where(outer => not draft.is_plain_paragraph(outer))
}

fn outer_holder(draft: Draft, group_of: [Int], clause: Int) -> Int? {
  var outer = try draft.holders[clause]
  while group_of[outer] == group_of[clause] { outer = try draft.holders[outer] }
  outer
}

fn heads_text(draft: Draft, clause: Int) -> Bool {
  draft.is_caption(clause) and clause + 1 < draft.clauses.size and not draft.is_caption(clause + 1)
}

// The heading has to have a number.
fn is_first_under_heading(draft: Draft, clause: Int) -> Bool {
  draft.clauses[clause].parent == clause - 1
    and draft.clauses[clause - 1].number != ""
    and draft.is_open_ended(clause - 1)
}

spec fn has_moved(sent: Draft, returned: Draft, paired: Pairing, was: Int, now: Int) -> Bool {
  sent.clauses.get(was)?.is_paragraph == false
    and returned.clauses.get(now)?.is_paragraph == false
    and outer_group(sent, paired.group_of_sent, was)
      != outer_group(returned, paired.group_of_returned, now)
}

spec fn lists_move(found: [Shift], was: Int, now: Int) -> Bool {
  any shift in found {
    shift.how is :moved(move)
      and move.kind is :to_clause | :past_heading
      and shift.sent == [was]
      and shift.returned == [now]
  }
}

spec fn changes_scope(sent: Draft, returned: Draft, group: Group, was: Int, now: Int) -> Bool {
  is_with_item(sent, group.sent, was, returned, now)
    or is_with_item(returned, group.returned, now, sent, was)
}

// Whether closing words and an item, without the list's lead-in, are one item in the other draft.
spec fn is_with_item(
  own: Draft,
  members: [Int],
  clause: Int,
  other: Draft,
  counterpart: Int,
) -> Bool {
  own.clauses.get(clause)?.is_paragraph == true
    and own.closes.get(clause) is some(last)
    and own.clauses.get(last) is some(item)
    and not (item.parent is some(lead_in) and members.has(lead_in))
    and (any member in members { is_an_item(own, member) })
    and is_an_item(other, counterpart)
    and not other.closes.has(counterpart)
}

spec fn is_an_item(draft: Draft, clause: Int) -> Bool {
  draft.is_item(clause) returns _ and draft.is_item(clause)
}

spec fn lists_rescoping(found: [Shift], was: Int, now: Int) -> Bool {
  any shift in found {
    shift.how is :moved(move)
      and move.kind == :of_closing_words
      and shift.sent == [was]
      and shift.returned == [now]
  }
}

fn pieces(index: Int, group: Group) -> List<Piece> {
  claim every piece in result { piece.group == index }
  claim every sent in group.sent {
    every returned in group.returned { result.has(Piece { group: index, sent, returned }) }
  }

  group.sent.flat_map(sent => group.returned.map(returned => Piece {
    group: index,
    sent,
    returned,
  }))
}

// Returns the fewest pieces whose moving explains the new order.
fn displaced_pieces(all: [Piece]) -> Set<Piece> {
  before = all.sorted_by(piece => piece.sent)
  after = all.sorted_by(piece => piece.returned)
  Set.of(diff.items(before, after)
    .filter_map(change => if change is :added(at) { after[at] } else { none }))
}

// Each ranked list is looked at by itself, since the whole list may have moved too.
fn reranked_pieces(sent: Draft, returned: Draft, paired: Pairing, all: [Piece]) -> Set<Piece> {
  var by_lead_in = Map<Int, List<Piece>>()
  for piece in all {
    lead_in = ranking_group(sent, paired.group_of_sent, piece.sent)
      else ranking_group(returned, paired.group_of_returned, piece.returned)
      else continue
    was_under = outer_group(sent, paired.group_of_sent, piece.sent)
    if was_under == outer_group(returned, paired.group_of_returned, piece.returned) {
      by_lead_in.get_or_insert(lead_in, []).push(piece)
    }
  }

  Set.of(by_lead_in.values().flat_map(items => moved_items(items)))
}

// When the first and the third swap, it's they that moved, and not the second.
fn moved_items(items: [Piece]) -> List<Piece> {
  fewest = displaced_pieces(items).keys()
  before = items.sorted_by(piece => piece.sent)
  var out_of_place = List<Piece>()
  for at, piece in items.sorted_by(piece => piece.returned) {
    if piece != before[at] { out_of_place.push(piece) }
  }

  if out_of_place.size == fewest.size { out_of_place } else { fewest }
}

fn ranking_group(draft: Draft, group_of: [Int], clause: Int) -> Int? {
  if draft.is_ranked(clause) { group_of[try draft.clauses[clause].parent] } else { none }
}

fn outer_group(draft: Draft, group_of: [Int], clause: Int) -> Int? {
  draft.lineage(clause)
    .map(outer => group_of[outer])
    .first_where(group => group != group_of[clause])
}

// 4.1 becoming 5.1 goes without saying, once 4 has become 5.
fn is_renumbered(sent: Draft, returned: Draft, piece: Piece) -> Bool {
  sent.clauses[piece.sent].number != returned.clauses[piece.returned].number
    and own_part(sent, piece.sent) != own_part(returned, piece.returned)
}

fn own_part(draft: Draft, clause: Int) -> Str {
  number = draft.clauses[clause].number[..]
  parent = draft.lineage(clause)[1..].first_where(outer => draft.clauses[outer].number != "")
    else return number
  number.trim_prefix(draft.clauses[parent].number)
}
