// Carries the decisions of a saved report forward to today's changes and redirected references.
import ./decision_lines
import ./fingerprints
import ./marks { Decision, Saved }
import ./matching { Current }
import ./report
import ./review { Point, Review }
import ./stakes { Stake }

// `unfitted` are the saved entries whose decisions fit nothing, in the file's order.
pub data Decided { fitted: Map<Point, Decision>, unfitted: List<Saved> }

pub fn decide(reviewed: Review, saved: [Saved]) -> Decided {
  // Each decision was marked on an entry that reads the same.
  claim every point, decision in result.fitted {
    any entry in saved {
      entry.decision == decision and reads_the_same(entry.lines, report.entry(reviewed, point))
    }
  }

  // A saved decision is listed as fitting nothing, unless an entry that reads the same is decided.
  claim every entry in saved {
    if entry.decision is not none {
      result.unfitted.has(entry) or any point in reviewed.points() {
        result.fitted.has(point) and reads_the_same(entry.lines, report.entry(reviewed, point))
      }
    }
  }

  points = reviewed.points().sorted_by(order_if_undisclosed)
  before = saved.map(entry => fingerprints.of(entry.lines))
  now = points.map(point => fingerprints.of(report.entry(reviewed, point)))
  followed = decision_lines.follow(reviewed, points, before, now)
  confusable = decision_lines.confusable(reviewed.compared, points, before, now)
  matches = matching.pair(saved, followed.saved, List.filled_by(points.size, at => Current {
    fingerprint: followed.current[at],
    is_disclosed: points[at].is_disclosed(),
  }))

  var decided = Decided { fitted: Map(), unfitted: [] }, used = Set<Int>()
  for at, point in points {
    invariant every entry in used {
      any done in 0..at { matches[done] == entry and decided.fitted.has(points[done]) }
    }

    if confusable.has(at) { continue }
    entry = matches[at] else continue
    decided.fitted[point] = saved[entry].decision else continue
    used.add(entry)
  }

  for at, entry in saved {
    if entry.decision is not none and not used.has(at) { decided.unfitted.push(entry) }
  }

  decided
}

// Only an edited paragraph's line in the returned draft may differ, or give way to its sent one.
// So may the heading above it.
spec fn reads_the_same(saved: [Text], current: [Text]) -> Bool {
  spec was = fingerprints.of(saved).key
  spec now = fingerprints.of(current).key
  was.words == now.words
    and (was.heading == now.heading or (was.origin != :numbered and now.origin != :numbered))
    and (was.origin == now.origin
      or was.origin is :returned_line(_)
      or now.origin is :returned_line(_))
}

// References come just after the changes to obligations.
fn order_if_undisclosed(point: Point) -> (Int, Bool, Int) {
  match point {
    :change(finding) => (Int(finding.stake), false, finding.change)
    :reference(pair) => (Int(Stake.obligation), true, pair.returned)
  }
}

pub fn Decided.accepts(self, point: Point) -> Bool { @fitted.get(point)?.answer == :accept }

pub fn Decided.undecided(self, reviewed: Review) -> Int {
  reviewed.points().count(point => not @fitted.has(point))
}

pub fn Decided.objections(self, reviewed: Review) -> List<Point> {
  reviewed.points().filter(point => @fitted.get(point)?.answer == :object)
}

pub fn Decided.accepts_all(self, reviewed: Review) -> Bool {
  claim result == every point in reviewed.points() {
    @fitted.get(point) is some(decision) and decision.answer == :accept
  }

  reviewed.points().all(point => @accepts(point))
}
