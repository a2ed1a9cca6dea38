// Tells how the paired clauses were rearranged, apart from any change to their words.
import ./draft { Draft }
import ./moves { Finder, Move, changes_scope, has_moved }
import ./pairing { Group, Pairing }
import ./pieces { Piece }

// Only a move can change a meaning.
pub type Rearrangement = renumbered | reordered | split | merged | moved(Move)

pub data Shift { how: Rearrangement, sent: List<Int>, returned: List<Int> }

pub fn shifts(sent: Draft, returned: Draft, paired: Pairing) -> List<Shift> {
  // A clause that's now under another heading or lead-in has moved. This leaves out paragraphs with
  // no number.
  claim every group in paired.groups {
    every was in group.sent {
      every now in group.returned {
        if has_moved(sent, returned, paired, was, now) { lists_move(result, was, now) }
      }
    }
  }

  // So have closing words that are merged with an item, or split off one.
  claim every group in paired.groups {
    every was in group.sent {
      every now in group.returned {
        if changes_scope(sent, returned, group, was, now) { lists_rescoping(result, was, now) }
      }
    }
  }

  finder = Finder.new(sent, returned, paired)
  displaced_clauses = Set.of(finder.displaced.keys().map(piece => piece.returned))
  var found = List<Shift>()
  for index, group in paired.groups {
    invariant every done in paired.groups[..index] {
      every was in done.sent {
        every now in done.returned {
          if has_moved(sent, returned, paired, was, now) { lists_move(found, was, now) }
        }
      }
    }

    invariant every done in paired.groups[..index] {
      every was in done.sent {
        every now in done.returned {
          if changes_scope(sent, returned, done, was, now) { lists_rescoping(found, was, now) }
        }
      }
    }

    own = pieces.of(index, group)
    staying = own.filter(piece => not moves.is_rescoped(sent, returned, paired, piece))
    if staying.size > 1 { found.push(split_or_merger(group, staying)) }
    found.extend(shifts_of_pieces(finder, displaced_clauses, own, staying.size == 1))
  }

  found
}

fn split_or_merger(group: Group, own: [Piece]) -> Shift {
  if group.sent.size > 1 {
    Shift { how: :merged, sent: own.map(piece => piece.sent), returned: group.returned }
  } else {
    Shift { how: :split, sent: group.sent, returned: own.map(piece => piece.returned) }
  }
}

// Unless their group `is_whole`, its split or merger already gives the pieces' new numbers.
fn shifts_of_pieces(
  finder: Finder,
  displaced_clauses: Set<Int>,
  own: [Piece],
  is_whole: Bool,
) -> List<Shift> {
  claim every piece in own {
    if has_moved(finder.sent, finder.returned, finder.paired, piece.sent, piece.returned) {
      lists_move(result, piece.sent, piece.returned)
    }
  }

  claim every piece in own {
    if finder.paired.groups.get(piece.group) is some(group)
        and changes_scope(finder.sent, finder.returned, group, piece.sent, piece.returned) {
      lists_rescoping(result, piece.sent, piece.returned)
    }
  }

  own.filter_map(piece => {
    how: Rearrangement = if finder.move_of(piece) is some(move) {
      :moved(move)
    } else if is_reordered(finder, displaced_clauses, piece) {
      :reordered
    } else if is_whole and is_renumbered(finder.sent, finder.returned, piece) {
      :renumbered
    } else {
      return none
    }

    Shift { how, sent: [piece.sent], returned: [piece.returned] }
  })
}

// A clause that only went along with the one above it isn't listed. In a ranked list, the items
// that changed the order are moves, and the rest just have new numbers.
fn is_reordered(finder: Finder, displaced_clauses: Set<Int>, piece: Piece) -> Bool {
  rides_along =
    finder.returned.clauses[piece.returned].parent is some(parent) and displaced_clauses.has(parent)
  finder.displaced.has(piece) and not rides_along and not finder.returned.is_ranked(piece.returned)
}

spec fn lists_move(found: [Shift], was: Int, now: Int) -> Bool {
  any shift in found {
    shift.how is :moved(move)
      and move.kind is :to_clause | :past_heading
      and shift.sent == [was]
      and shift.returned == [now]
  }
}

spec fn lists_rescoping(found: [Shift], was: Int, now: Int) -> Bool {
  any shift in found {
    shift.how is :moved(move)
      and move.kind == :of_closing_words
      and shift.sent == [was]
      and shift.returned == [now]
  }
}

// 4.1 becoming 5.1 goes without saying, once 4 has become 5.
fn is_renumbered(sent: Draft, returned: Draft, piece: Piece) -> Bool {
  sent.clauses[piece.sent].number != returned.clauses[piece.returned].number
    and own_part(sent, piece.sent) != own_part(returned, piece.returned)
}

fn own_part(draft: Draft, clause: Int) -> Str {
  number = draft.clauses[clause].number[..]
  parent = draft.lineage(clause)[1..].first_where(outer => draft.clauses[outer].number != "")
    else return number
  number.trim_prefix(draft.clauses[parent].number)
}
