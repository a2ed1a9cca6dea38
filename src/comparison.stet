// Finds every edit between two drafts, and every reference that was renumbered or redirected.
import ./alignment
import ./draft { Draft }
import ./pairing { Group }
import ./ranges { Range }
import ./redline { Coverage, Covered, Span, Target, Token }
import ./references { Reference }
import ./structure { Shift }
import ./vocabulary
import ./words { Word }

// A draft with its references, by their words' positions, and the group of each clause. `cited`
// has every word that's in the number of a reference, and can't be a figure.
pub data Version {
  draft: Draft,
  references: Map<Int, Reference>,
  cited: Set<Int>,
  group_of: List<Int>,
}

fn Version.new(take draft: Draft, take group_of: List<Int>) -> Version {
  found = references.find_all(draft)
  var cited = Set<Int>()
  for at, reference in found {
    if not reference.may_be_figure {
      cited.extend(List.filled_by(reference.size, word => at + word))
    }
  }

  Version { draft, references: found, cited, group_of }
}

// One side of an edit, as positions of words in a draft, with a few on either side. `clauses` are
// those that it touches, and is empty on the side where a whole clause doesn't exist.
pub data Excerpt { clauses: List<Int>, leading: List<Int>, changed: List<Int>, trailing: List<Int> }

pub type EditKind = reworded | added_clause | deleted_clause | moved_clause
pub data Edit { kind: EditKind, was: Excerpt, now: Excerpt, changes_rank: Bool = false }

// The same reference in each draft, by its word's position.
pub data ReferencePair { sent: Int, returned: Int }

pub data Comparison {
  sent: Version,
  returned: Version,
  groups: List<Group>,
  shifts: List<Shift>,
  edits: List<Edit> = [],
  redirected: List<ReferencePair> = [],
  renumbered: List<ReferencePair> = [],
}

const context_words = 8

pub fn Version.words_at(self, positions: [Int]) -> List<Word> {
  positions.map(at => @draft.words[at])
}

// A token is a word, or the whole of a reference's number such as "A-1".
fn Version.token_end(self, at: Int) -> Int { at + (@references.get(at)?.size else 1) }

fn Version.token_text(self, at: Int) -> Text { words.join(@draft.words[at..@token_end(at)]) }

// Returns the index in a passage at which each token starts, and then the passage's size.
fn Version.token_bounds(self, passage: [Int]) -> List<Int> {
  var bounds: List<Int> = [0], index = 0
  while index < passage.size {
    index += @token_end(passage[index]) - passage[index]
    bounds.push(index)
  }

  bounds
}

// Whether a word is the number of a clause, here or in another document, and can't be a figure.
pub fn Version.is_clause_number(self, at: Int) -> Bool {
  @cited.has(at)
    or (@draft.words[at].starts_with_digit()
      and vocabulary.is_reference_noun(words.lower_at(@draft.words, at - 1))
      and not @references.has(at))
}

// Whether some words are the number of one reference, and nothing more.
pub fn Version.is_one_reference(self, positions: [Int]) -> Bool {
  positions is [first, ..] and @cited.has(first) and @references.get(first)?.size == positions.size
}

pub fn Comparison.is_punctuation(self, change: Edit) -> Bool {
  change.kind == :reworded
    and change.was.changed.all(at => @sent.is_punctuation(at))
    and change.now.changed.all(at => @returned.is_punctuation(at))
}

fn Version.is_punctuation(self, at: Int) -> Bool {
  @draft.words[at].is_punctuation() and not words.is_sign(@draft.words, at)
}

pub fn compare(take sent: Draft, take returned: Draft) -> Comparison {
  paired = pairing.pair(sent, returned)
  shifts = structure.shifts(sent, returned, paired)
  var comparison = Comparison {
    shifts,
    sent: Version.new(sent, paired.group_of_sent),
    returned: Version.new(returned, paired.group_of_returned),
    groups: paired.groups,
  }

  for group in 0..comparison.groups.size { comparison.compare_group(group) }
  comparison.add_moves()
  comparison.find_carried_references()
  comparison.redirected = comparison.redirected
    .map(pair => comparison.whole_reference(pair))
    .sorted_by(pair => pair.returned)
  comparison.redirected.dedup_by(pair => pair.returned)
  comparison
}

fn Comparison.compare_group(edit self, index: Int) {
  group = copy @groups[index]
  was = positions(@sent.draft, group.sent)
  now = positions(@returned.draft, group.returned)
  if group.sent.is_empty() or group.returned.is_empty() {
    @edits.push(Edit {
      kind: if group.sent.is_empty() { :added_clause } else { :deleted_clause },
      was: Excerpt { clauses: group.sent, leading: [], changed: was, trailing: [] },
      now: Excerpt { clauses: group.returned, leading: [], changed: now, trailing: [] },
    })

    return
  }

  was_bounds = @sent.token_bounds(was)
  now_bounds = @returned.token_bounds(now)
  was_starts = was_bounds[..was_bounds.size - 1].map(bound => was[bound])
  now_starts = now_bounds[..now_bounds.size - 1].map(bound => now[bound])
  before = was_starts.map(at => @sent_token(at))
  after = now_starts.map(at => @returned_token(at))
  lined_up = alignment.align(before, after)
  for hunk in lined_up.hunks {
    @edits.push(Edit {
      kind: :reworded,
      was: excerpt(@sent.draft, group.sent, was, in_words(hunk.removed, was_bounds)),
      now: excerpt(@returned.draft, group.returned, now, in_words(hunk.added, now_bounds)),
    })
  }

  for pair in redline.redirected(before, after, lined_up.kept) {
    @redirected.push(ReferencePair {
      sent: was_starts[pair.before],
      returned: now_starts[pair.after],
    })
  }

  for pair in lined_up.kept {
    if before[pair.before].text != after[pair.after].text {
      @renumbered.push(ReferencePair {
        sent: was_starts[pair.before],
        returned: now_starts[pair.after],
      })
    }
  }
}

fn in_words(tokens: Span, bounds: [Int]) -> Span {
  Span { start: bounds[tokens.start], end: bounds[tokens.end] }
}

// A range that reads the same is one reference, which goes by its first number.
fn Comparison.whole_reference(self, pair: ReferencePair) -> ReferencePair {
  if @ranges(pair) is some((was, now)) and was.numbers == now.numbers {
    ReferencePair { sent: was.word, returned: now.word }
  } else {
    pair
  }
}

// Returns the range that a reference is an end of, if it's one in both drafts.
pub fn Comparison.ranges(self, pair: ReferencePair) -> (Range, Range)? {
  (try @sent.references[pair.sent].range, try @returned.references[pair.returned].range)
}

pub fn Comparison.has_same_target(self, pair: ReferencePair) -> Bool {
  @sent_token(pair.sent).target == @returned_token(pair.returned).target
}

// A move under another heading or lead-in, or within a ranked list, is an edit, though it changes
// no word.
fn Comparison.add_moves(edit self) {
  for shift in @shifts.filter(each => each.how is :moved | :reranked) {
    @edits.push(Edit {
      kind: :moved_clause,
      was: opening(@sent.draft, shift.sent),
      now: opening(@returned.draft, shift.returned),
      changes_rank: shift.how == :reranked,
    })
  }
}

fn opening(draft: Draft, clauses: [Int]) -> Excerpt {
  excerpt(draft, clauses, positions(draft, clauses), Span { start: 0, end: 0 })
}

fn positions(draft: Draft, clauses: [Int]) -> List<Int> {
  clauses.flat_map(
    clause => List.filled_by(draft.body(clause).size, at => draft.clauses[clause].first + at)
  )
}

fn excerpt(draft: Draft, clauses: [Int], passage: [Int], span: Span) -> Excerpt {
  changed = passage[span.start..span.end]
  var touched = changed.map(at => draft.owners[at])
  touched.dedup()
  if touched.is_empty() {
    beside = passage.get(span.start - 1) else passage.first()
    touched.push(if beside is some(at) { draft.owners[at] } else { clauses[0] })
  }

  Excerpt {
    clauses: touched,
    leading: passage[..span.start].last_items(context_words),
    changed,
    trailing: passage[span.end..].first_items(context_words),
  }
}

fn Comparison.sent_token(self, at: Int) -> Token { @token(@sent, at, group => group.sent) }

fn Comparison.returned_token(self, at: Int) -> Token {
  @token(@returned, at, group => group.returned)
}

fn Comparison.token(self, version: Version, at: Int, members: fn(Group) -> List<Int>) -> Token {
  draft = version.draft
  reference = version.references.get(at) else return Token { text: draft.words[at].text }
  groups = reference.targets.map(clause => {
    group = version.group_of[clause]
    (group, members(@groups[group]).all(member => draft.contains(clause, member)))
  })

  target = Target { groups: groups.sorted(), opening: reference.opening }
  range = reference.range.map(each => @coverage(version, each, target, members))
  Token {
    text: version.token_text(at),
    may_renumber: reference.is_certain and not groups.is_empty() and range?.lasting.groups != [],
    target,
    range,
  }
}

fn Comparison.coverage(
  self,
  version: Version,
  range: Range,
  target: Target,
  members: fn(Group) -> List<Int>,
) -> Coverage {
  var groups = @counted(version, range).map(clause => version.group_of[clause]).sorted()
  groups.dedup()
  all = groups.map(
    group => (group, members(@groups[group]).all(member => range.has(version.draft, member)))
  )

  lasting = all.filter(
    ((group, _)) => not @groups[group].sent.is_empty() and not @groups[group].returned.is_empty()
  )
  items = range.items.sorted()
  lasting_items =
    items.filter(item => lasting.any(((group, _)) => @keeps_item(@groups[group], item)))
  end: Target? = if range.may_be_pair { target } else { none }
  Coverage {
    numbers: range.numbers,
    all: Covered { groups: all, items, end },
    lasting: Covered { groups: lasting, items: lasting_items, end },
  }
}

// Whether an item is lettered inside one of a group's paragraphs in both drafts.
fn Comparison.keeps_item(self, group: Group, item: Str) -> Bool {
  has_item(@sent.draft, group.sent, item) and has_item(@returned.draft, group.returned, item)
}

fn has_item(draft: Draft, clauses: [Int], item: Str) -> Bool {
  clauses.any(clause => references.inline_items(draft, clause).any(each => each.opening == item))
}

// Returns a range's clauses, apart from text that has a number in neither draft. That falls under
// whatever clause is before it, as signatures do under the last.
fn Comparison.counted(self, version: Version, range: Range) -> List<Int> {
  range.clauses(version.draft).filter(clause => {
    group = @groups[version.group_of[clause]]
    group.sent.any(member => @sent.draft.clauses[member].number != "")
      or group.returned.any(member => @returned.draft.clauses[member].number != "")
  })
}

// A clause that left or entered a range. After a split or a merger, only a part of it may have.
pub data Crossing { clause: Int, is_whole: Bool }

// Returns the sent clauses that left a range and the returned ones that entered it, without those
// under them.
pub fn Comparison.crossings(self, was: Range, now: Range) -> (List<Crossing>, List<Crossing>) {
  (
    @only_in(@sent, was, group => group.returned.map(clause => now.has(@returned.draft, clause))),
    @only_in(@returned, now, group => group.sent.map(clause => was.has(@sent.draft, clause))),
  )
}

// `in_other` says which of a group's clauses are in the other draft's range.
fn Comparison.only_in(
  self,
  version: Version,
  range: Range,
  in_other: fn(Group) -> List<Bool>,
) -> List<Crossing> {
  var found = List<Crossing>()
  for clause in @counted(version, range) {
    if found.last() is some(last)
        and last.is_whole
        and version.draft.contains(last.clause, clause) {
      continue
    }

    pieces = in_other(@groups[version.group_of[clause]])
    is_whole = not pieces.has(true)
    if is_whole or pieces.has(false) { found.push(Crossing { clause, is_whole }) }
  }

  found
}

// A reference can also stay the same inside an edit: in a clause that was rewritten around it, or
// in a sentence that was carried to another clause.
fn Comparison.find_carried_references(edit self) {
  var removed = Map<Text, Int>()
  for change in @edits {
    for at in change.was.changed {
      for key in @sent.carry_keys(at) { removed[key] = at }
    }
  }

  for change in @edits {
    for returned in change.now.changed {
      sent =
        @returned.carry_keys(returned).filter_map(key => removed.get(key)).first() else continue
      if redline.is_redirected(@sent_token(sent), @returned_token(returned)) {
        @redirected.push(ReferencePair { sent, returned })
      }
    }
  }
}

// A reference is known by its group, by the words before it or by the words after it.
fn Version.carry_keys(self, at: Int) -> List<Text> {
  if not @references.has(at) { return [] }
  owner = @draft.owners[at]
  clause = @draft.clauses[owner]
  [
    "{@token_text(at)} in group {@group_of[owner]}",
    words.join(@draft.words[clause.first..@token_end(at)].last_items(5)),
  ] + if at + 5 <= clause.end { [words.join(@draft.words[at..at + 5])] } else { [] }
}
