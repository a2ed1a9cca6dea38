// Follows edited paragraphs with no number to their new lines. An entry mostly gives just a line in
// the returned draft, so which sent paragraph a saved one was about has to be worked out.
import ./comparison { Comparison, Edit }
import ./naming
import ./quotations { Index }
import ./readings { Origin, Reading }
import ./review { Point }

pub data Followed { saved: List<Reading>, current: List<Reading> }

// `now` is how each of the points reads, and `before` each saved entry. Returns those with a key
// that's the same for the same sent paragraph, wherever that's known.
pub fn follow(
  compared: Comparison,
  points: [Point],
  before: [Reading],
  now: [Reading],
) -> Followed {
  claim are_followed(before, result.saved) and are_followed(now, result.current)

  origins = trace(compared, points, before, now)

  // A paragraph falls under whatever clause is before it. So if that has another number than it was
  // sent with, then or now, the heading may be another clause's too.
  var rehoused = Set<Text>()
  for all in [before, now] {
    for reading in all {
      if reading.key.origin is :sent_line(_) { rehoused.add(reading.key.words) }
    }
  }

  Followed {
    saved: with_origins(before, origins.saved, rehoused),
    current: with_origins(now, origins.current, rehoused),
  }
}

// Only a bare line is replaced, and only a paragraph loses its heading.
pub spec fn are_followed(all: [Reading], followed: [Reading]) -> Bool {
  followed.size == all.size and every at, reading in all {
    spec key = followed[at].key
    key.words == reading.key.words
      and (key.origin == reading.key.origin or reading.key.origin is :returned_line(_))
      and (key.heading == reading.key.heading or key.origin is :sent_line(_))
  }
}

fn with_origins(all: [Reading], origins: Map<Int, Origin>, rehoused: Set<Text>) -> List<Reading> {
  claim are_followed(all, result)

  List.filled_by(all.size, at => {
    var key = copy all[at].key
    if key.origin is :returned_line(_) and origins.get(at) is some(known) { key.origin = known }
    if key.origin is :sent_line(_) and rehoused.has(key.words) { key.heading = "" }
    Reading { ..all[at], key }
  })
}

// The sent paragraphs of some entries, by the entries' positions. The rest go by their titles.
data Origins { saved: Map<Int, Origin>, current: Map<Int, Origin> }

fn trace(compared: Comparison, points: [Point], before: [Reading], now: [Reading]) -> Origins {
  var found = Origins { saved: Map(), current: Map() }, index: Index? = none
  saved_by_words = paragraphs_by_words(before)
  for words, current in paragraphs_by_words(now) {
    saved = saved_by_words.get(words) else continue
    old_lines = bare_lines(before, saved)
    new_lines = bare_lines(now, current)
    if old_lines == new_lines { continue }
    edits = current.filter_map(at => rewording(compared, points[at]))
    if edits.size < current.size { continue }

    if index is none { index = Index.new(compared) }
    edit made = index else panic("it was just made")
    known = sent_clauses_at(old_lines, made.sources(edits[0]), edits)
    if known is some(sent_clauses) and saved.size == current.size {
      for at in saved {
        if before[at].key.origin is :returned_line(line) {
          found.saved[at] = origin_of(compared, sent_clauses[line])
        }
      }
    } else if are_nested(old_lines, new_lines) and not has_other_clause(compared, edits, known) {
      continue  // Nothing shows that a line has shifted, so each entry goes by its own.
    }

    // A saved entry that's left with a bare line fits none of these.
    for nth, at in current {
      found.current[at] = origin_of(compared, edits[nth].was.clauses[0])
    }
  }

  found
}

// Groups the entries whose titles have a line, and that read alike apart from it.
fn paragraphs_by_words(all: [Reading]) -> Map<Text, List<Int>> {
  var groups = Map<Text, List<Int>>()
  for at, reading in all {
    if reading.line is not none or reading.key.origin != :numbered {
      groups.get_or_insert(reading.key.words, []).push(at)
    }
  }

  groups
}

// Returns the lines of the entries that don't say what they were sent as, in order.
fn bare_lines(all: [Reading], group: [Int]) -> List<Int> {
  group
    .filter_map(at => if all[at].key.origin is :returned_line(line) { line } else { none })
    .sorted()
}

fn rewording(compared: Comparison, point: Point) -> Edit? {
  :change(finding) = point else return none
  change = compared.edits[finding.change]
  if change.kind == :reworded { change } else { none }
}

// Returns the sent clause for each saved line, if the quotation's `sources` leave no doubt: they're
// all in one clause, or each had an entry, and today's `edits` have them in the sent order.
fn sent_clauses_at(lines: [Int], sources: [Int], edits: [Edit]) -> Map<Int, Int>? {
  first = try sources.first()
  if sources.last() == first { return Map.of(lines, line => (line, first)) }
  order = edits.sorted_by(change => change.now.clauses[0]).map(change => change.was.clauses[0])
  if lines.size != sources.size or not order.is_sorted() { return none }

  var clauses = Map<Int, Int>()
  for at, line in lines {
    // Lines don't give the order of paragraphs that were merged.
    if clauses.get_or_insert(line, sources[at]) != sources[at] { return none }
  }

  clauses
}

// Whether entries have only come or only gone, and some have stayed. No shift alone does that.
fn are_nested(old_lines: [Int], new_lines: [Int]) -> Bool {
  (was, now) = (Set.of(old_lines), Set.of(new_lines))
  was.has_any(now) and (was.has_all(now) or now.has_all(was))
}

// Whether an edit is at a line that's known to have had another sent clause.
fn has_other_clause(compared: Comparison, edits: [Edit], known: Map<Int, Int>?) -> Bool {
  sent_clauses = known else return false
  edits.any(change => {
    line = compared.returned.draft.clauses[change.now.clauses[0]].line
    sent_clauses.get(line) is some(clause) and clause != change.was.clauses[0]
  })
}

fn origin_of(compared: Comparison, clause: Int) -> Origin {
  draft = compared.sent.draft
  if naming.is_named_by_line(draft, clause) {
    :sent_line(draft.clauses[clause].line)
  } else {
    :numbered
  }
}
