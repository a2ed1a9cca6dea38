// A range such as "clauses 4.1 to 4.3", which stands for every clause in it.
import ./draft { Draft }
import ./labels
import ./words { Counting }

// `word` is the position of its first number, and `numbers` has both. `ends` are its first and last
// clauses, in each schedule that it may be about or in the main agreement. `items` has the openings
// of the items that it covers inside a paragraph. "Apply clause 1 to clause 3" `may_be_pair`, and
// no range at all.
pub data Range {
  phrase: Text,
  word: Int,
  numbers: (Text, Text),
  ends: List<(Int, Int)>,
  items: List<Text>,
  may_be_pair: Bool,
}

// "Clauses 1.2 to 2.3" takes in what's under 2.3, but not the whole of 2.
pub fn Range.has(self, draft: Draft, clause: Int) -> Bool {
  @ends.any(
    ((first, last)) => draft.contains(last, clause)
      or (first <= clause < last and not draft.contains(clause, last))
  )
}

pub fn Range.clauses(self, draft: Draft) -> List<Int> {
  @ends
    .flat_map(
      ((first, last)) => List.filled_by(draft.clauses[last].subtree_end - first, at => first + at)
    )
    .filter(clause => @has(draft, clause))
}

// Returns those of the numbers that come from `low` to `high`.
pub fn between(numbers: [Text], low: Str, high: Str) -> List<Text> {
  (from, to) = (low.trim_prefix("Article "), high.trim_prefix("Article "))
  var stem = from.common_prefix(to).size
  while stem > 0 and not separators.has(from[stem - 1]) { stem -= 1 }

  is_roman = [from, to].all(end => rank(end[stem..], :romans) is not none)
  counting: Counting = if is_roman { :romans } else { :letters }
  least = rank(from[stem..], counting) else return []
  most = rank(to[stem..], counting) else return []
  var found = List<Text>()
  for number in numbers {
    rest = number.trim_prefix("Article ").strip_prefix(from[..stem]) else continue
    place = rank(rest, counting) else continue
    if least <= place <= most { found.push(number) }
  }

  found
}

const separators = ascii_set(" .(-")

// Reads "4.2(b)" as a list that sorts in the order of the clauses.
fn rank(number: Str, counting: Counting) -> List<Int>? {
  var found = List<Int>()
  for part in number.replace(")", "").split_in(separators) {
    found.push(
      try (labels.steps(part)?.first()
        else words.item_positions(part).first_where(reading => reading.0 == counting)?.1)
    )
  }

  found
}
