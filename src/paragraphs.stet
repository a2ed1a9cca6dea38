// Follows edited paragraphs with no number to their new lines. An entry mostly gives just a line in
// the returned draft, so which sent paragraph a saved one was about has to be worked out.
import ./comparison { Comparison, Edit }
import ./naming
import ./quotations { Index }
import ./readings { Origin, Reading }
import ./review { Point }

// The sent paragraphs of some entries, by the entries' positions. The rest go by their titles.
pub data Origins { saved: Map<Int, Origin>, current: Map<Int, Origin> }

// `now` is how each of the points reads, and `before` each saved entry.
pub fn trace(compared: Comparison, points: [Point], before: [Reading], now: [Reading]) -> Origins {
  var found = Origins { saved: Map(), current: Map() }, index: Index? = none
  saved_by_words = paragraphs_by_words(before)
  for words, current in paragraphs_by_words(now) {
    saved = saved_by_words.get(words) else continue
    old_lines = bare_lines(before, saved)
    if old_lines == bare_lines(now, current) { continue }
    edits = current.filter_map(at => rewording(compared, points[at]))
    if edits.size < current.size { continue }

    if index is none { index = Index.new(compared) }
    edit made = index else panic("it was just made")
    sent_clauses = sent_clauses_at(old_lines, made.sources(edits[0])) else continue
    for at in saved {
      if before[at].key.origin is :returned_line(line) {
        found.saved[at] = origin_of(compared, sent_clauses[line])
      }
    }

    for nth, at in current {
      found.current[at] = origin_of(compared, edits[nth].was.clauses[0])
    }
  }

  found
}

// Groups the entries whose titles have a line, and that read alike apart from it.
fn paragraphs_by_words(all: [Reading]) -> Map<Text, List<Int>> {
  var groups = Map<Text, List<Int>>()
  for at, reading in all {
    if reading.line is not none or reading.key.origin != :numbered {
      groups.get_or_insert(reading.key.words, []).push(at)
    }
  }

  groups
}

// Returns the lines of the entries that don't say what they were sent as, in order.
fn bare_lines(all: [Reading], group: [Int]) -> List<Int> {
  group
    .filter_map(at => if all[at].key.origin is :returned_line(line) { line } else { none })
    .sorted()
}

fn rewording(compared: Comparison, point: Point) -> Edit? {
  :change(finding) = point else return none
  change = compared.edits[finding.change]
  if change.kind == :reworded { change } else { none }
}

// Returns the sent clause for each saved line, if the quotation's `sources` leave no doubt.
fn sent_clauses_at(lines: [Int], sources: [Int]) -> Map<Int, Int>? {
  first = try sources.first()
  if sources.last() == first { Map.of(lines, line => (line, first)) } else { none }
}

fn origin_of(compared: Comparison, clause: Int) -> Origin {
  draft = compared.sent.draft
  if naming.is_named_by_line(draft, clause) {
    :sent_line(draft.clauses[clause].line)
  } else {
    :numbered
  }
}
