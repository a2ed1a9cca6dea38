// Finds every edit between two drafts, and every reference that was renumbered or redirected.
import ./accounting {
  are_counterparts, are_in_order, clause_of, group_of, has_returned_word, has_sent_word,
  is_in_token, is_flagged, is_true_renumbering, judges_kept, keeps_order, lists_renumbered,
  shows_move,
}
import ./alignment
import ./carried
import ./draft { Draft }
import ./moves { Move }
import ./pairing { Group, has_no_repeats, is_partition }
import ./ranges { Range }
import ./redline { Hunk, Kept, Span, Token }
import ./references { Reference }
import ./structure { Shift }
import ./tokens { Paired }
import ./vocabulary
import ./words { Word }

// A draft with its references, by their words' positions, and the group of each clause. `cited`
// has every word that's in the number of a reference, and can't be a figure.
pub data Version {
  draft: Draft,
  references: Map<Int, Reference>,
  cited: Set<Int>,
  group_of: List<Int>,
}

fn Version.new(take draft: Draft, take group_of: List<Int>) -> Version {
  found = references.find_all(draft)
  var cited = Set<Int>()
  for at, reference in found {
    if not reference.may_be_figure {
      cited.extend(List.filled_by(reference.size, word => at + word))
    }
  }

  Version { draft, references: found, cited, group_of }
}

// One side of an edit, as positions of words in a draft, with a few on either side. `clauses` are
// those that it touches, and is empty on the side where a whole clause doesn't exist.
pub data Excerpt { clauses: List<Int>, leading: List<Int>, changed: List<Int>, trailing: List<Int> }

pub type EditKind = reworded | added_clause | deleted_clause | moved_clause(Move)

pub data Edit { kind: EditKind, was: Excerpt, now: Excerpt }

pub fn Edit.move(self) -> Move? {
  if @kind is :moved_clause(move) { move } else { none }
}

// The same word or reference in each draft, by its position.
pub data TokenPair { sent: Int, returned: Int }

pub data Comparison {
  sent: Version,
  returned: Version,
  groups: List<Group>,
  shifts: List<Shift>,
  edits: List<Edit> = [],
  redirected: List<TokenPair> = [],
  renumbered: List<TokenPair> = [],
  kept: ProofOnly<List<TokenPair>> = proof_only([]),
}

const context_words = 8

pub fn Comparison.paired(self) -> Paired {
  Paired { sent: @sent, returned: @returned, groups: @groups }
}

pub fn Version.words_at(self, positions: [Int]) -> List<Word> {
  positions.map(at => @draft.words[at])
}

// A token is a word, or the whole of a reference's number such as "A-1".
fn Version.token_end(self, at: Int) -> Int { at + (@references.get(at)?.size else 1) }

pub fn Version.token_text(self, at: Int) -> Text { words.join(@draft.words[at..@token_end(at)]) }

// Returns the position at which each token of some clauses starts.
fn Version.token_starts(self, clauses: [Int]) -> List<Int> {
  claim every word, owner in @draft.owners {
    if clauses.has(owner) {
      any start in result { is_in_token(self, start, word) }
    }
  }

  claim every start in result {
    0 <= start < @draft.owners.size and clauses.has(clause_of(self, start))
  }

  claim if has_no_repeats(clauses) { rises(self, result) }

  var starts = List<Int>()
  for index, clause in clauses {
    var at = @draft.clauses[clause].first
    while at < @draft.clauses[clause].end {
      invariant every word, owner in @draft.owners {
        if clauses[..index].has(owner) or (owner == clause and word < at) {
          any start in starts { is_in_token(self, start, word) }
        }
      }

      invariant every start in starts {
        0 <= start < @draft.owners.size
          and (clauses[..index].has(clause_of(self, start))
            or (clause_of(self, start) == clause and start < at))
      }

      invariant if has_no_repeats(clauses) { rises(self, starts) }

      starts.push(at)
      at = @token_end(at)
    }
  }

  starts
}

spec fn rises(version: Version, starts: [Int]) -> Bool {
  every later in 0..starts.size {
    every earlier in 0..later { are_in_order(version, starts[earlier], starts[later]) }
  }
}

fn Version.token_words(self, starts: [Int]) -> List<Int> {
  claim every start in starts {
    every word: Int {
      if is_in_token(self, start, word) { result.has(word) }
    }
  }

  var found = List<Int>()
  for start in starts {
    for at in start..@token_end(start) { found.push(at) }
  }

  found
}

// Whether a word is the number of a clause, here or in another document, and can't be a figure.
pub fn Version.is_clause_number(self, at: Int) -> Bool {
  @cited.has(at)
    or (@draft.words[at].starts_with_digit()
      and vocabulary.is_reference_noun(words.lower_at(@draft.words, at - 1))
      and not @references.has(at))
}

// Whether some words are the number of one reference, and nothing more.
pub fn Version.is_one_reference(self, positions: [Int]) -> Bool {
  positions is [first, ..] and @cited.has(first) and @references.get(first)?.size == positions.size
}

pub fn Comparison.is_punctuation(self, change: Edit) -> Bool {
  change.kind == :reworded
    and change.was.changed.all(at => @sent.is_punctuation(at))
    and change.now.changed.all(at => @returned.is_punctuation(at))
}

fn Version.is_punctuation(self, at: Int) -> Bool {
  @draft.words[at].is_punctuation() and not words.is_sign(@draft.words, at)
}

pub fn compare(take sent: Draft, take returned: Draft) -> Comparison {
  claim identical(result.sent.draft, old sent) and identical(result.returned.draft, old returned)

  // Every word of each draft is in an edit, or was kept.
  claim every word in 0..result.sent.draft.words.size {
    has_sent_word(result.sent, result.edits, result.kept, word)
  }

  claim every word in 0..result.returned.draft.words.size {
    has_returned_word(result.returned, result.edits, result.kept, word)
  }

  // A kept word has one counterpart, which is alike, and is in a clause that its own is paired
  // with.
  claim keeps_order(result.sent, result.returned, result.kept)
  claim every pair in result.kept { are_counterparts(result.paired(), pair) }

  // Each move is an edit too, though it changes no word.
  claim identical(
    result.shifts,
    structure.shifts(old sent, old returned, pairing.pair(old sent, old returned)),
  )
  claim every shift in result.shifts { shows_move(result.edits, shift) }

  // A kept word that reads otherwise is listed as renumbered, and only a sure reference can be.
  claim lists_renumbered(result.paired(), result.kept, result.renumbered)
  claim every pair in result.renumbered { is_true_renumbering(result.paired(), pair) }

  // A redirected reference is flagged if it was kept, and if it was carried from one edit to
  // another.
  claim every pair in result.kept + carried.redirected(result.paired(), result.edits) {
    if result.paired().is_redirected(pair) { is_flagged(result.paired(), result.redirected, pair) }
  }

  // Nothing else is flagged.
  claim every flagged in result.redirected {
    any pair: TokenPair {
      result.paired().is_redirected(pair) and result.paired().whole_reference(pair) == flagged
    }
  }

  pairs = pairing.pair(sent, returned)
  shifts = structure.shifts(sent, returned, pairs)
  var comparison = Comparison {
    shifts,
    sent: Version.new(sent, pairs.group_of_sent),
    returned: Version.new(returned, pairs.group_of_returned),
    groups: pairs.groups,
  }

  found = compare_groups(comparison.paired())
  comparison.edits = found.edits + move_edits(comparison.paired(), comparison.shifts)
  comparison.kept = found.kept
  comparison.renumbered = found.renumbered
  comparison.redirected = each_once(
    comparison.paired(),
    found.redirected + carried.redirected(comparison.paired(), comparison.edits),
  )
  comparison
}

// Lists the references in the returned draft's order.
fn each_once(paired: Paired, pairs: [TokenPair]) -> List<TokenPair> {
  claim every pair in pairs { is_flagged(paired, result, pair) }
  claim every flagged in result {
    any pair in pairs { paired.whole_reference(pair) == flagged }
  }

  var whole = pairs.map(pair => paired.whole_reference(pair)).sorted_by(pair => pair.returned)
  whole.dedup_by(pair => pair.returned)
  whole
}

data Differences {
  edits: List<Edit> = [],
  redirected: List<TokenPair> = [],
  renumbered: List<TokenPair> = [],
  kept: ProofOnly<List<TokenPair>> = proof_only([]),
}

fn compare_groups(paired: Paired) -> Differences {
  proved require is_partition(paired.groups.map(group => group.sent), paired.sent.group_of)
  proved require is_partition(paired.groups.map(group => group.returned), paired.returned.group_of)
  proved require paired.sent.group_of.size == paired.sent.draft.clauses.size
  proved require paired.returned.group_of.size == paired.returned.draft.clauses.size
  claim every word in 0..paired.sent.draft.words.size {
    has_sent_word(paired.sent, result.edits, result.kept, word)
  }

  claim every word in 0..paired.returned.draft.words.size {
    has_returned_word(paired.returned, result.edits, result.kept, word)
  }

  claim keeps_order(paired.sent, paired.returned, result.kept)
  claim every pair in result.kept { are_counterparts(paired, pair) }
  claim judges_kept(paired, result.kept, result.redirected, result.renumbered)

  var all = Differences {}
  for index, group in paired.groups {
    invariant every word in 0..paired.sent.draft.words.size {
      if group_of(paired.sent, word) < index {
        has_sent_word(paired.sent, all.edits, all.kept, word)
      }
    }

    invariant every word in 0..paired.returned.draft.words.size {
      if group_of(paired.returned, word) < index {
        has_returned_word(paired.returned, all.edits, all.kept, word)
      }
    }

    invariant judges_kept(paired, all.kept, all.redirected, all.renumbered)
    invariant every pair in all.kept {
      are_counterparts(paired, pair) and group_of(paired.sent, pair.sent) < index
    }

    found = compare_group(paired, group)
    all.edits.extend(found.edits)
    all.redirected.extend(found.redirected)
    all.renumbered.extend(found.renumbered)
    all.kept = proof_only(all.kept + found.kept)
  }

  all
}

fn compare_group(paired: Paired, group: Group) -> Differences {
  claim every word, owner in paired.sent.draft.owners {
    if group.sent.has(owner) { has_sent_word(paired.sent, result.edits, result.kept, word) }
  }

  claim every word, owner in paired.returned.draft.owners {
    if group.returned.has(owner) {
      has_returned_word(paired.returned, result.edits, result.kept, word)
    }
  }

  claim every pair in result.kept {
    group.sent.has(clause_of(paired.sent, pair.sent))
      and group.returned.has(clause_of(paired.returned, pair.returned))
      and redline.alike(paired.sent_token(pair.sent), paired.returned_token(pair.returned))
  }

  claim if has_no_repeats(group.sent) and has_no_repeats(group.returned) {
    keeps_order(paired.sent, paired.returned, result.kept)
  }

  claim judges_kept(paired, result.kept, result.redirected, result.renumbered)

  // Paired clauses in which only references were renumbered have no edits.
  spec sent_starts = paired.sent.token_starts(group.sent)
  spec returned_starts = paired.returned.token_starts(group.returned)
  claim if not group.sent.is_empty()
      and not group.returned.is_empty()
      and sent_starts.size == returned_starts.size
      and every at, start in sent_starts {
        redline.alike(paired.sent_token(start), paired.returned_token(returned_starts[at]))
      } {
    result.edits.is_empty()
  }

  was = paired.sent.token_starts(group.sent)
  now = paired.returned.token_starts(group.returned)
  if group.sent.is_empty() or group.returned.is_empty() {
    whole = Edit {
      kind: if group.sent.is_empty() { :added_clause } else { :deleted_clause },
      was: Excerpt {
        clauses: group.sent,
        leading: [],
        changed: paired.sent.token_words(was),
        trailing: [],
      },
      now: Excerpt {
        clauses: group.returned,
        leading: [],
        changed: paired.returned.token_words(now),
        trailing: [],
      },
    }

    return Differences { edits: [whole] }
  }

  before = was.map(at => paired.sent_token(at))
  after = now.map(at => paired.returned_token(at))
  lined_up = alignment.align(before, after)
  proof redline.kept_in_order(before, after, lined_up.kept)
  Differences {
    ..judge_kept(paired, was, now, before, after, lined_up.kept),
    edits: rewordings(paired, group, was, now, lined_up.hunks),
  }
}

fn rewordings(paired: Paired, group: Group, was: [Int], now: [Int], hunks: [Hunk]) -> List<Edit> {
  claim every hunk in hunks {
    every at, start in was {
      every word: Int {
        if hunk.removed.start <= at < hunk.removed.end and is_in_token(paired.sent, start, word) {
          any change in result { change.was.changed.has(word) }
        }
      }
    }
  }

  claim every hunk in hunks {
    every at, start in now {
      every word: Int {
        if hunk.added.start <= at < hunk.added.end and is_in_token(paired.returned, start, word) {
          any change in result { change.now.changed.has(word) }
        }
      }
    }
  }

  hunks.map(hunk => Edit {
    kind: :reworded,
    was: paired.sent.excerpt(group.sent, was, hunk.removed),
    now: paired.returned.excerpt(group.returned, now, hunk.added),
  })
}

// `before` and `after` are the tokens that start at `was` and `now`.
fn judge_kept(
  paired: Paired,
  was: [Int],
  now: [Int],
  before: [Token],
  after: [Token],
  kept: [Kept],
) -> Differences {
  proved require before.size == was.size and after.size == now.size
  proved require every at, start in was {
    paired.sent_token(start) returns _ and paired.sent_token(start) == before[at]
  }

  proved require every at, start in now {
    paired.returned_token(start) returns _ and paired.returned_token(start) == after[at]
  }

  proved require redline.is_sound(before, after, kept)
  claim result.kept
    == kept.map(pair => TokenPair { sent: was[pair.before], returned: now[pair.after] })
  claim judges_kept(paired, result.kept, result.redirected, result.renumbered)

  redirected = placed(redline.redirected(before, after, kept), was, now)
  renumbered =
    placed(kept.filter(pair => before[pair.before].text != after[pair.after].text), was, now)
  spec all = kept.map(pair => TokenPair { sent: was[pair.before], returned: now[pair.after] })
  prove every pair in all {
    if paired.is_redirected(pair) { redirected.has(pair) }
  }

  prove every pair in redirected { paired.is_redirected(pair) }
  prove lists_renumbered(paired, all, renumbered)
  prove every pair in renumbered { is_true_renumbering(paired, pair) } by {
    accounting.alike_is_renumbering(paired, pair)
  }

  Differences { redirected, renumbered, kept: proof_only(all) }
}

fn placed(kept: [Kept], was: [Int], now: [Int]) -> List<TokenPair> {
  kept.map(pair => TokenPair { sent: was[pair.before], returned: now[pair.after] })
}

pub fn Comparison.has_same_target(self, pair: TokenPair) -> Bool {
  @paired().sent_token(pair.sent).target == @paired().returned_token(pair.returned).target
}

// A move is an edit, though it changes no word.
fn move_edits(paired: Paired, shifts: [Shift]) -> List<Edit> {
  claim every shift in shifts { shows_move(result, shift) }

  shifts.filter_map(shift => {
    :moved(move) = shift.how else return none
    Edit {
      kind: :moved_clause(move),
      was: paired.sent.opening(shift.sent),
      now: paired.returned.opening(shift.returned),
    }
  })
}

fn Version.opening(self, clauses: [Int]) -> Excerpt {
  claim result.changed.is_empty() and result.clauses is [clause] and clauses.has(clause)

  @excerpt(clauses, @token_starts(clauses), Span { start: 0, end: 0 })
}

// `span` picks from the tokens of the clauses, which start at `starts`.
fn Version.excerpt(self, clauses: [Int], starts: [Int], span: Span) -> Excerpt {
  claim every at, start in starts {
    every word: Int {
      if span.start <= at < span.end and is_in_token(self, start, word) { result.changed.has(word) }
    }
  }

  changed = @token_words(starts[span.start..span.end])
  var touched = changed.map(at => @draft.owners[at])
  touched.dedup()
  if touched.is_empty() {
    beside = starts.get(span.start - 1) else starts.first()
    touched.push(if beside is some(at) { @draft.owners[at] } else { clauses[0] })
  }

  leading = @token_words(starts[..span.start].last_items(context_words))
  trailing = @token_words(starts[span.end..].first_items(context_words))
  Excerpt {
    clauses: touched,
    leading: leading.last_items(context_words),
    changed,
    trailing: trailing.first_items(context_words),
  }
}

// A clause that left or entered a range. After a split or a merger, only a part of it may have.
pub data Crossing { clause: Int, is_whole: Bool }

// Returns the sent clauses that left a range and the returned ones that entered it, without those
// under them.
pub fn Comparison.crossings(self, was: Range, now: Range) -> (List<Crossing>, List<Crossing>) {
  (
    @only_in(@sent, was, group => group.returned.map(clause => now.has(@returned.draft, clause))),
    @only_in(@returned, now, group => group.sent.map(clause => was.has(@sent.draft, clause))),
  )
}

// `in_other` says which of a group's clauses are in the other draft's range.
fn Comparison.only_in(
  self,
  version: Version,
  range: Range,
  in_other: fn(Group) -> List<Bool>,
) -> List<Crossing> {
  var found = List<Crossing>()
  for clause in @paired().counted(version, range) {
    if found.last() is some(last)
        and last.is_whole
        and version.draft.contains(last.clause, clause) {
      continue
    }

    pieces = in_other(@groups[version.group_of[clause]])
    is_whole = not pieces.has(true)
    if is_whole or pieces.has(false) { found.push(Crossing { clause, is_whole }) }
  }

  found
}
