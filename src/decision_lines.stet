// Keeps a decision with its entry where that's known by a line, as a paragraph with no number is.
// An entry only gives the sent line where it has to, and otherwise its quoted words show which sent
// paragraph it's about.
import ./comparison { Comparison }
import ./fingerprints { Key, Origin, Fingerprint }
import ./naming
import ./review { Point, Review }

pub data Followed { saved: List<Fingerprint>, current: List<Fingerprint> }

// `now` is how each of the points reads, and `before` each saved entry. Returns those with a key
// that's the same for the same sent paragraph, wherever that's known.
pub fn follow(
  reviewed: Review,
  points: [Point],
  before: [Fingerprint],
  now: [Fingerprint],
) -> Followed {
  claim are_followed(before, result.saved) and are_followed(now, result.current)

  origins = trace(reviewed, points, before, now)

  // A paragraph falls under whatever clause is before it. So if that has another number than it was
  // sent with, then or now, the heading may be another clause's too.
  var rehoused = Set<Text>()
  for all in [before, now] {
    for fingerprint in all {
      if fingerprint.is_renamed and fingerprint.key.origin is :sent_line(_) {
        rehoused.add(fingerprint.key.words)
      }
    }
  }

  Followed {
    saved: with_origins(before, origins.saved, rehoused),
    current: with_origins(now, origins.current, rehoused),
  }
}

// Only a bare line is replaced, and only a paragraph loses its heading.
pub spec fn are_followed(all: [Fingerprint], followed: [Fingerprint]) -> Bool {
  followed.size == all.size and every at, fingerprint in all {
    spec key = followed[at].key
    key.words == fingerprint.key.words
      and (key.origin == fingerprint.key.origin or fingerprint.key.origin is :returned_line(_))
      and (key.heading == fingerprint.key.heading or key.origin is :sent_line(_))
  }
}

fn with_origins(
  all: [Fingerprint],
  origins: Map<Int, Origin>,
  rehoused: Set<Text>,
) -> List<Fingerprint> {
  claim are_followed(all, result)

  List.filled_by(all.size, at => {
    var key = copy all[at].key
    if key.origin is :returned_line(_) and origins.get(at) is some(known) { key.origin = known }
    if key.origin is :sent_line(_) and rehoused.has(key.words) { key.heading = "" }
    Fingerprint { ..all[at], key }
  })
}

// The sent paragraphs of some entries, by the entries' positions. The rest go by their titles.
data Origins { saved: Map<Int, Origin>, current: Map<Int, Origin> }

fn trace(reviewed: Review, points: [Point], before: [Fingerprint], now: [Fingerprint]) -> Origins {
  var found = Origins { saved: Map(), current: Map() }
  saved_by_words = paragraphs_by_words(before)
  for words, current in paragraphs_by_words(now) {
    saved = saved_by_words.get(words) else continue

    // Where several paragraphs have the words, today's entries all give a sent line. So a saved
    // entry that's left with a bare line fits none of them.
    origins = Set.of(current.map(at => sole_origin(reviewed, points[at]))).keys()
    [some(origin)] = origins else continue
    for at in saved { found.saved[at] = origin }
    for at in current { found.current[at] = origin }
  }

  found
}

// Groups the entries whose titles have a line, and that read alike apart from it.
fn paragraphs_by_words(all: [Fingerprint]) -> Map<Text, List<Int>> {
  var groups = Map<Text, List<Int>>()
  for at, fingerprint in all {
    if fingerprint.line is not none or fingerprint.key.origin != :numbered {
      groups.get_or_insert(fingerprint.key.words, []).push(at)
    }
  }

  groups
}

// Returns the sent paragraph of an edit, if no other has its quoted words.
fn sole_origin(reviewed: Review, point: Point) -> Origin? {
  :change(finding) = point else return none
  change = reviewed.compared.edits[finding.change]
  if change.kind != :reworded or reviewed.repeated.has(finding.change) { return none }
  origin_of(reviewed.compared, change.was.clauses[0])
}

fn origin_of(compared: Comparison, clause: Int) -> Origin {
  draft = compared.sent.draft
  if naming.is_named_by_line(draft, clause) {
    :sent_line(draft.clauses[clause].line)
  } else {
    :numbered
  }
}

// A redirected reference or a new paragraph is known by its line alone. Where several read alike,
// one may now be at another's line, unless they're all at the lines that they had. Returns the
// positions of those that can't be told apart.
pub fn confusable(
  compared: Comparison,
  points: [Point],
  before: [Fingerprint],
  now: [Fingerprint],
) -> Set<Int> {
  (saved, current) = (keys_by_text(before), keys_by_text(now))
  var found = Set<Int>(), is_same = Map<Text, Bool>()
  for at, point in points {
    if point is :change(finding) and compared.edits[finding.change].kind != :added_clause {
      continue
    }

    text = now[at].text
    if not is_same.get_or_insert_by(text, () => saved.get(text) == current.get(text)) {
      found.add(at)
    }
  }

  found
}

fn keys_by_text(all: [Fingerprint]) -> Map<Text, Set<Key>> {
  var found = Map<Text, Set<Key>>()
  for fingerprint in all {
    found.get_or_insert(fingerprint.text, Set()).add(fingerprint.key)
  }

  found
}
