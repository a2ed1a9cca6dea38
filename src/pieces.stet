// Cuts the groups of paired clauses into pieces, which are what can move or change their order.
import diff
import ./pairing { Group }

// The words that a clause of one draft shares with a clause of the other.
pub data Piece { group: Int, sent: Int, returned: Int }

pub fn of(index: Int, group: Group) -> List<Piece> {
  claim every piece in result { piece.group == index }
  claim every sent in group.sent {
    every returned in group.returned { result.has(Piece { group: index, sent, returned }) }
  }

  group.sent.flat_map(sent => group.returned.map(returned => Piece {
    group: index,
    sent,
    returned,
  }))
}

// Returns the fewest pieces whose moving explains the new order.
pub fn displaced(all: [Piece]) -> Set<Piece> {
  before = all.sorted_by(piece => piece.sent)
  after = all.sorted_by(piece => piece.returned)
  Set.of(diff.items(before, after)
    .filter_map(change => if change is :added(at) { after[at] } else { none }))
}
