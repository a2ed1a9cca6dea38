// Measures how alike two clauses are, by the words and the pairs of words that they share.
import ./draft { Draft }
import ./vocabulary
import ./words { Word }

// Figures all look alike in a pair of words, since they change far more often than their sentences.
pub fn features(text: [Word]) -> List<Text> {
  var found = List<Text>(), previous = ""
  for word in text {
    if word.is_punctuation() or word.is_item_mark() { continue }
    current = if word.starts_with_digit() { "#" } else { word.lower }
    if not vocabulary.is_glue(word) { found.push(word.lower) }
    if previous != "" { found.push("{previous} {current}") }
    previous = current
  }

  found
}

// The features of each clause in a draft, and the clauses that have each feature.
pub data Profile { features: List<Set<Text>>, holders: Map<Text, List<Int>> }

pub fn Profile.new(draft: Draft) -> Profile {
  sets = List.filled_by(draft.clauses.size, clause => Set.of(features(draft.body(clause))))
  var holders = Map<Text, List<Int>>()
  for clause, set in sets {
    for feature in set { holders.get_or_insert(feature, []).push(clause) }
  }

  Profile { features: sets, holders }
}

// Lists a few clauses that share the rarest of these features, so that not every pair is scored.
pub fn Profile.candidates(self, wanted: Set<Text>, is_eligible: fn(Int) -> Bool) -> List<Int> {
  shared = wanted.keys().filter(feature => @holders.has(feature))
  var found = Set<Int>()
  for feature in shared.sorted_by(feature => @holders[feature].size).first_items(24) {
    for clause in @holders[feature].first_items(200) {
      if found.size == 24 { return found.keys() }
      if is_eligible(clause) { found.add(clause) }
    }
  }

  found.keys()
}

pub fn percent(sent: Profile, sent_clause: Int, returned: Profile, returned_clause: Int) -> Int {
  var sent_total = 0, returned_total = 0, shared = 0
  for feature in sent.features[sent_clause] {
    value = weight(feature, sent, returned)
    sent_total += value
    if returned.features[returned_clause].has(feature) { shared += value }
  }

  for feature in returned.features[returned_clause] {
    returned_total += weight(feature, sent, returned)
  }

  if shared == 0 { 0 } else { 200 * shared / (sent_total + returned_total) }
}

// "The Supplier shall" says little about which clause this is.
fn weight(feature: Str, sent: Profile, returned: Profile) -> Int {
  if feature[0].is_digit() { return 1 }
  match max(sent.holders.get(feature)?.size else 0, returned.holders.get(feature)?.size else 0) {
    0..=1 => 4
    2 => 3
    3..=5 => 2
    else => 1
  }
}

pub fn count_features(text: [Word]) -> Map<Text, Int> {
  var counts = Map<Text, Int>()
  for feature in features(text) { counts.increment(feature) }
  counts
}

// What's left of a clause once the pieces that are known to come from it are taken away.
pub type Remainder { counts: Map<Text, Int> }

pub fn Remainder.new(whole: [Word]) -> Remainder { Remainder { counts: count_features(whole) } }

pub fn Remainder.take_away(edit self, piece: [Word]) {
  for feature in features(piece) {
    if edit @counts.get(feature) is some(count) { count -= 1 }
  }
}

// A piece may repeat the subject of the sentence that it was cut from, but a mere copy isn't one.
pub fn Remainder.has_piece(self, piece: Set<Text>) -> Bool {
  in_whole = piece.count(feature => @counts.has(feature))
  unclaimed = piece.count(feature => @counts.get(feature) is some(count) and count > 0)
  unclaimed > 0 and 100 * in_whole >= 60 * piece.size and 100 * unclaimed >= 30 * piece.size
}

// Sorts the pieces of a clause into the order that they have in it, if each has words of its own
// to go by.
pub fn in_order_of(whole: [Word], draft: Draft, pieces: [Int]) -> List<Int> {
  if pieces.size == 1 { return copy pieces }
  in_whole = count_features(whole)
  in_pieces = count_features(pieces.flat_map(piece => copy draft.body(piece)))
  var middles = Map<Int, Int>()
  for piece in pieces {
    positions = features(draft.body(piece))
      .filter(feature => in_whole.get(feature) == 1 and in_pieces.get(feature) == 1)
      .filter_map(feature => in_whole.position(feature))
    middles[piece] = positions.sorted().get(positions.size / 2) else return copy pieces
  }

  pieces.sorted_by(piece => middles[piece])
}
