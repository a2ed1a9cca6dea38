// Lines up the words of a clause with those of its counterpart, so that the edits read naturally.
import diff
import ./redline { Kept, Redline, Token, alike, covers_after, covers_before, is_sound }
import ./vocabulary

pub fn align(before: [Token], after: [Token]) -> Redline {
  claim is_sound(before, after, result.kept)
  claim every word in 0..before.size { covers_before(result, word) }
  claim every word in 0..after.size { covers_after(result, word) }

  // A clause in which only references were renumbered has no edits, and each word keeps its place.
  claim if before.size == after.size
      and every at in 0..before.size { alike(before[at], after[at]) } {
    result.hunks.is_empty()
      and every at in 0..before.size { result.kept.has(Kept { before: at, after: at }) }
  }

  if before.size == after.size
      and every at in 0..before.size { redline.is_alike(before[at], after[at]) } {
    return Redline {
      kept: List.filled_by(before.size, at => Kept { before: at, after: at }),
      hunks: [],
    }
  }

  redline.cut(before, after, propose(before, after))
}

// How references are told apart. No one way suits every list of them: "4, 5 and 6" may have been
// renumbered, left as it was while the clauses moved, or shortened.
type Keying = by_place | by_target | by_text

fn propose(before: [Token], after: [Token]) -> List<Kept> {
  has_references = before.any(token => token.target is not none)
  keyings: List<Keying> = if has_references { copy Keying.all } else { [:by_text] }
  options = keyings.map(keying => matching(before, after, keying))
  best = options.find_max_by(option => worth(before, after, option)) else panic("there is a keying")
  var kept = copy options[best]
  slide_to_sentences(before, after, edit kept)
  without_stray_glue(before, after, kept)
}

fn matching(before: [Token], after: [Token], keying: Keying) -> List<Kept> {
  changes =
    diff.items(before.map(token => key(token, keying)), after.map(token => key(token, keying)))
  changes.filter_map(change => {
    :same(from, to) = change else return none
    if redline.is_alike(before[from], after[to]) { Kept { before: from, after: to } } else { none }
  })
}

fn key(token: Token, keying: Keying) -> Text {
  target = token.target else return token.text
  match keying {
    :by_place => " "
    :by_target => " {target}"
    :by_text => token.text
  }
}

// Keeping more words comes first, so a list that reads the same is never shown as edited.
fn worth(before: [Token], after: [Token], kept: [Kept]) -> (Int, Int) {
  (kept.size, -kept.count(pair => redline.is_redirected(before[pair.before], after[pair.after])))
}

// When a new sentence starts as the next one does, the difference can be read as "may object. The
// Buyer". This turns it into "The Buyer may object."
fn slide_to_sentences(before: [Token], after: [Token], edit kept: List<Kept>) {
  for at in 1..kept.size {
    removed = kept[at].before - kept[at - 1].before - 1
    added = kept[at].after - kept[at - 1].after - 1
    if (removed == 0) == (added == 0) { continue }
    distance = if added > 0 {
      slide_distance(after, kept[at].after - added, kept[at].after)
    } else {
      slide_distance(before, kept[at].before - removed, kept[at].before)
    }

    if distance == 0 or distance > at { continue }
    first = kept[at - distance]
    last = kept[at - 1]
    if last.before - first.before != distance - 1 or last.after - first.after != distance - 1 {
      continue
    }

    for edit pair in kept[at - distance..at] {
      pair = Kept { before: pair.before + removed, after: pair.after + added }
    }
  }
}

fn slide_distance(tokens: [Token], start: Int, end: Int) -> Int {
  for distance in 0..=start {
    if tokens[end - distance - 1].text is "." | ";" { return distance }
    if distance == start or tokens[start - distance - 1] != tokens[end - distance - 1] { break }
  }

  0
}

// A rewritten passage shares a "the" or an "of" with the old one by chance. It's one edit.
fn without_stray_glue(before: [Token], after: [Token], kept: [Kept]) -> List<Kept> {
  var result = List<Kept>(), start = 0
  while start < kept.size {
    var end = start + 1
    while end < kept.size and gap_before(kept, end, before, after) == 0 { end += 1 }
    is_stray = end - start <= 2
      and gap_before(kept, start, before, after) >= 3
      and gap_before(kept, end, before, after) >= 3
      and kept[start..end].all(pair => vocabulary.glue.has(before[pair.before].text))
    if not is_stray { result.extend(kept[start..end]) }
    start = end
  }

  result
}

// Counts the edited words just before a kept pair, or after the last one.
fn gap_before(kept: [Kept], at: Int, before: [Token], after: [Token]) -> Int {
  left = kept.get(at - 1) else Kept { before: -1, after: -1 }
  right = kept.get(at) else Kept { before: before.size, after: after.size }
  right.before - left.before + right.after - left.after - 2
}
