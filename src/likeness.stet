// Measures how alike two clauses are, by the words and the pairs of words that they share.
import ./draft { Draft }
import ./vocabulary
import ./words { Word }

// Figures all look alike in a pair of words, since they change far more often than their sentences.
pub fn features(text: [Word]) -> List<Text> {
  var found = List<Text>(), previous = ""
  for word in text {
    if word.is_punctuation() or word.is_item_mark() { continue }
    current = if word.starts_with_digit() { "#" } else { word.lower }
    if not vocabulary.is_glue(word) { found.push(word.lower) }
    if previous != "" { found.push("{previous} {current}") }
    previous = current
  }

  found
}

// The features of each clause in a draft, and the clauses that have each feature.
pub data Profile { features: List<Set<Text>>, holders: Map<Text, List<Int>> }

pub fn Profile.new(draft: Draft) -> Profile {
  sets = List.filled_by(draft.clauses.size, clause => Set.of(features(draft.body(clause))))
  var holders = Map<Text, List<Int>>()
  for clause, set in sets {
    for feature in set { holders.get_or_insert(feature, []).push(clause) }
  }

  Profile { features: sets, holders }
}

// Lists a few clauses that share the rarest of these features, so that not every pair is scored.
pub fn Profile.candidates(self, wanted: Set<Text>, is_eligible: fn(Int) -> Bool) -> List<Int> {
  shared = wanted.keys().filter(feature => @holders.has(feature))
  var found = Set<Int>()
  for feature in shared.sorted_by(feature => @holders[feature].size).first_items(24) {
    for clause in @holders[feature].first_items(200) {
      if found.size == 24 { return found.keys() }
      if is_eligible(clause) { found.add(clause) }
    }
  }

  found.keys()
}

// Both are percentages: of the two clauses together, and of the shorter one.
pub data Likeness { overall: Int, of_shorter: Int }

pub fn measure(
  sent: Profile,
  sent_clause: Int,
  returned: Profile,
  returned_clause: Int,
) -> Likeness {
  var sent_total = 0, returned_total = 0, shared = 0
  for feature in sent.features[sent_clause] {
    value = weight(feature, sent, returned)
    sent_total += value
    if returned.features[returned_clause].has(feature) { shared += value }
  }

  for feature in returned.features[returned_clause] {
    returned_total += weight(feature, sent, returned)
  }

  if shared == 0 { return Likeness { overall: 0, of_shorter: 0 } }
  Likeness {
    overall: 200 * shared / (sent_total + returned_total),
    of_shorter: 100 * shared / min(sent_total, returned_total),
  }
}

// "The Supplier shall" says little about which clause this is.
fn weight(feature: Str, sent: Profile, returned: Profile) -> Int {
  if feature[0].is_digit() { return 1 }
  match max(sent.holders.get(feature)?.size else 0, returned.holders.get(feature)?.size else 0) {
    0..=1 => 4
    2 => 3
    3..=5 => 2
    else => 1
  }
}
