// Lines up the clauses that read the same in both drafts. A plain diff could take one price for the
// same price in the next cell, and a decision on one would then cover the other. So the `repeated`
// keys are left out at first, and lined up between the others.
import diff

// Returns positions in each draft, in order.
pub fn pairs(sent: [Text], returned: [Text], repeated: Set<Text>) -> List<(Int, Int)> {
  (was, now) = (unrepeated(sent, repeated), unrepeated(returned, repeated))
  anchors = by_diff(was.map(at => sent[at]), now.map(at => returned[at]))
    .map(((before, after)) => (was[before], now[after]))

  var found = List<(Int, Int)>(), start = (0, 0)
  for end in anchors + [(sent.size, returned.size)] {
    if sent[start.0..end.0].any(key => repeated.has(key)) {
      between = in_stretch(sent[start.0..end.0], returned[start.1..end.1])
      found.extend(between.map(((before, after)) => (start.0 + before, start.1 + after)))
    }

    if end.0 < sent.size { found.push(end) }
    start = (end.0 + 1, end.1 + 1)
  }

  found
}

fn unrepeated(keys: [Text], repeated: Set<Text>) -> List<Int> {
  List.filled_by(keys.size, at => at).filter(at => not repeated.has(keys[at]))
}

// Each clause keeps its place, unless fewer changes explain it otherwise.
fn in_stretch(sent: [Text], returned: [Text]) -> List<(Int, Int)> {
  in_place = List
    .filled_by(min(sent.size, returned.size), at => (at, at))
    .filter(((at, _)) => sent[at] == returned[at])
  shifted = by_diff(sent, returned)
  end = (sent.size, returned.size)
  if count_changes(in_place, end) <= count_changes(shifted, end) { in_place } else { shifted }
}

fn by_diff(sent: [Text], returned: [Text]) -> List<(Int, Int)> {
  diff.items(sent, returned)
    .filter_map(change => if change is :same(before, after) { (before, after) } else { none })
}

// A clause that takes another's place is one change.
fn count_changes(kept: [(Int, Int)], end: (Int, Int)) -> Int {
  var count = 0, start = (0, 0)
  for next in kept + [end] {
    count += max(next.0 - start.0, next.1 - start.1)
    start = (next.0 + 1, next.1 + 1)
  }

  count
}

test "a cell that's changed keeps its place, and one that's added doesn't shift the rest" {
  repeated = Set.of<Text>(["40", "50"])
  expect pairs(["a", "40", "40"], ["b", "45", "40"], repeated) == [(2, 2)]
  expect pairs(["40", "50", "40", "50"], ["9", "40", "50", "40", "50"], repeated)
    == [(0, 1), (1, 2), (2, 3), (3, 4)]
}
