// Finds the clauses that went under another heading or lead-in, where that has no number and so may
// not be above them in the tree.
//
// The text often can't show whether some words are a heading, or a table's last cell or the end of
// a wrapped line. They count as one here, but only for a clause that passes them.
import ./draft { Draft }
import ./headings
import ./pairing { Pairing }
import ./vocabulary
import ./words { Word }

// The clauses that hold the heading in each draft. It's none where the tree has it, or there's
// none.
pub data Passage { was: Int?, now: Int? }

// Where one heading is straight above another, they're `outer` and `inner`.
type Rank = inner | outer

// `over_sent` and `over_returned` have what each clause comes under, by rank.
pub type Passages {
  sent: read Draft,
  returned: read Draft,
  paired: read Pairing,
  over_sent: List<List<Int?>> = [],
  over_returned: List<List<Int?>> = [],
}

pub fn Passages.new(sent: Draft, returned: Draft, paired: Pairing) -> Passages {
  var found = Passages { sent, returned, paired }
  for rank in Rank.all {
    // Words that may be a heading in one draft are one in the other too, however they're laid out.
    groups = (
      heading_groups(sent, paired, paired.group_of_sent, rank)
        + heading_groups(returned, paired, paired.group_of_returned, rank)
    ).map(group => paired.groups[group])
    found.over_sent.push(headed_by(sent, Set.of(groups.filter_map(group => group.sent.max()))))
    found.over_returned.push(
      headed_by(returned, Set.of(groups.filter_map(group => group.returned.max())))
    )
  }

  found
}

// Returns the two headings, if the sent clause `was` is under another one as `now`.
pub fn Passages.passage(self, was: Int, now: Int) -> Passage? {
  Rank.all
    .map(rank => Passage { was: @over_sent[Int(rank)][was], now: @over_returned[Int(rank)][now] })
    .first_where(passage => @has_passed(passage, was, now))
}

// The headings may differ though the clause has passed neither, as where a new sub-clause comes
// after a table, or two of its rows swap.
fn Passages.has_passed(self, passage: Passage, was: Int, now: Int) -> Bool {
  left = passage.was.map(heading => @paired.group_of_sent[heading])
  reached = passage.now.map(heading => @paired.group_of_returned[heading])
  if left == reached { return false }

  // Where each heading is in the other draft. One that's new or gone is after everything.
  left_at = left.map(group => @paired.groups[group].returned.max() else Int.max_value())
  reached_at = reached.map(group => @paired.groups[group].sent.max() else Int.max_value())
  if left_at is some(at) and at > now { return true }
  if reached_at is some(at) and at > was { return true }

  // Both are before it in each draft, but they may have changed places.
  (some(left_now), some(reached_was), some(left_was), some(reached_now)) =
    (left_at, reached_at, passage.was, passage.now) else return false
  left_now < reached_now
    and reached_was < left_was
    and (@sent.clauses[was].is_paragraph
      or @sent.clauses[reached_was..=left_was].any(clause => not clause.is_paragraph)
      or @returned.clauses[left_now..=reached_now].any(clause => not clause.is_paragraph))
}

// Adding or deleting a heading only moves what's under it if it's surely a heading.
fn heading_groups(draft: Draft, paired: Pairing, group_of: [Int], rank: Rank) -> List<Int> {
  candidates(draft, rank)
    .filter(clause => {
      group = paired.groups[group_of[clause]]
      draft.clauses[clause].is_opener or not (group.sent.is_empty() or group.returned.is_empty())
    })
    .map(clause => group_of[clause])
}

// A heading is over the paragraphs after it, and over the next numbered clause or item with the
// rest of that list, up to the next heading.
fn headed_by(draft: Draft, heading_clauses: Set<Int>) -> List<Int?> {
  var found = List<Int?>(), by_parent = Map<Int?, Int>(), last: Int? = none
  for at, clause in draft.clauses {
    if clause.is_paragraph {
      found.push(if heading_clauses.has(at) { none } else { last })
    } else {
      if last.take() is some(heading) { by_parent[clause.parent] = heading }
      found.push(by_parent.get(clause.parent))
    }

    if heading_clauses.has(at) { last = at }
  }

  found
}

// Lists the clauses that may be headings of a rank, or may have one among their lines.
fn candidates(draft: Draft, rank: Rank) -> List<Int> {
  var found = List<Int>(), stacked = List<Int>()
  for at, clause in draft.clauses {
    if not clause.is_paragraph {
      if stacked.get(stacked.size - 1 - Int(rank)) is some(heading) { found.push(heading) }
      stacked.clear()
    }

    if heading_line(draft, at) is not none {
      if rank == :inner { found.push(at) }
      stacked.push(at)
    } else if leads_next(draft, at) or (draft.is_caption(at) and is_free_title(draft, at)) {
      stacked.push(at)
    } else if draft.is_caption(at) {
      // After a cell such as "£500", the captions before it look like a table's too.
      stacked.retain(
        earlier => draft.body(earlier).all(word => word.text == word.text.upper_ascii())
      )
    }
  }

  found
}

// The caption after a number that's alone on its line is that clause's own.
fn is_free_title(draft: Draft, caption: Int) -> Bool {
  is_own = draft.clauses[caption].parent == caption - 1 and draft.body(caption - 1).is_empty()
  headings.is_title(draft.body(caption)) and not is_own
}

// Whether a clause leads into the next, which has a number or a bullet and isn't under it.
fn leads_next(draft: Draft, clause: Int) -> Bool {
  next = draft.clauses.get(clause + 1) else return false
  if next.is_paragraph or next.parent == clause { return false }
  body = draft.body(clause)
  if draft.clauses[clause].is_opener
      or body.last()?.text == ":"
      or starts_again(draft, clause + 1) {
    return true
  }

  draft.is_plain_paragraph(clause)
    and (headings.announces_list(body)
      or headings.is_title_with_stop(body)
      or (headings.is_lead_in(body) and body.last()?.text is not some(";" | ",")))
}

// Whether a clause starts a list that's straight after another like it. An item that's out of order
// does too, since its list's (a) may be inside the lead-in.
fn starts_again(draft: Draft, at: Int) -> Bool {
  next = draft.clauses[at]
  is_item = next.has_item_mark()
  is_first = next.number == "1" or next.number.ends_with("(a)") or next.number.ends_with("(1)")
  (is_first or (is_item and next.label == "")) and draft.lineage(at - 1).any(outer => {
    earlier = draft.clauses[outer]
    earlier.parent == next.parent and earlier.number != "" and earlier.has_item_mark() == is_item
  })
}

// Returns the last line in a clause of several that would be a heading or lead-in if it stood
// alone. A numbered clause's first line is its own.
pub fn heading_line(draft: Draft, clause: Int) -> [Word]? {
  (first, last) = (draft.clauses[clause].first, draft.clauses[clause].end - 1)
  if first > last or draft.lines[first] == draft.lines[last] { return none }
  var end = last + 1
  for start in reverse first..=last {
    if start > first and draft.lines[start - 1] == draft.lines[start] { continue }
    is_apart = if start == first {
      draft.is_plain_paragraph(clause)
        and (draft.words[end - 1].text == ":" or draft.words[end].is_capitalized())
    } else {
      not vocabulary.glue.has(draft.words[start - 1].lower)
    }

    if is_apart and headings.is_heading_line(draft.words[start..end]) {
      return draft.words[start..end]
    }

    end = start
  }

  none
}
