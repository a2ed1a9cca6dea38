// Cuts two runs of words into what was kept and what was edited. The alignment that it starts from
// is only a proposal, so a mistake there can't hide a word.

// What a reference points to, in terms that both drafts share: each clause's group, and whether it
// takes in the whole group. A reference to a number that no clause has, has no groups.
pub data Target { groups: List<(Int, Bool)>, opening: Text = "" }

// What a range covers, in the same terms. `items` has the openings of those inside a paragraph. If
// it may be just two references, `end` has what this one points to.
pub data Covered { groups: List<(Int, Bool)>, items: List<Text>, end: Target? }

// `lasting` leaves out what's only in one of the drafts.
pub data Coverage { numbers: (Text, Text), all: Covered, lasting: Covered }

// `may_renumber` is for a reference that surely points to a clause of this contract. Both ends of a
// range have its coverage.
pub data Token {
  text: Text,
  target: Target? = none,
  may_renumber: Bool = false,
  range: Coverage? = none,
}

pub data Kept { before: Int, after: Int }
pub data Span { start: Int, end: Int }
pub data Hunk { removed: Span, added: Span }
pub data Redline { kept: List<Kept>, hunks: List<Hunk> }

pub fn is_alike(before: Token, after: Token) -> Bool {
  claim result == alike(before, after)

  if before.text == after.text { return true }
  if not (before.may_renumber and after.may_renumber) { return false }
  if before.range is some(was) and after.range is some(now) { return was.lasting == now.lasting }
  before.target == after.target
}

// Two words are alike if they read the same, are references to the same clause, or are ends of a
// range that no clause of both drafts has left or entered.
pub spec fn alike(before: Token, after: Token) -> Bool {
  before.text == after.text
    or (before.may_renumber and after.may_renumber and match (before.range, after.range) {
      (some(was), some(now)) => was.lasting == now.lasting
      else => before.target == after.target
    })
}

pub spec fn is_sound(before: [Token], after: [Token], kept: [Kept]) -> Bool {
  (every pair in kept {
    0 <= pair.before < before.size
      and 0 <= pair.after < after.size
      and alike(before[pair.before], after[pair.after])
  })
    and (every at in 1..kept.size {
      kept[at - 1].before < kept[at].before and kept[at - 1].after < kept[at].after
    })
}

pub proof fn kept_in_order(before: [Token], after: [Token], kept: [Kept]) {
  require is_sound(before, after, kept)
  claim every later in 0..kept.size {
    every earlier in 0..later {
      kept[earlier].before < kept[later].before and kept[earlier].after < kept[later].after
    }
  }
}

pub spec fn covers_before(redline: Redline, word: Int) -> Bool {
  (any pair in redline.kept { pair.before == word })
    or (any hunk in redline.hunks { hunk.removed.start <= word < hunk.removed.end })
}

pub spec fn covers_after(redline: Redline, word: Int) -> Bool {
  (any pair in redline.kept { pair.after == word })
    or (any hunk in redline.hunks { hunk.added.start <= word < hunk.added.end })
}

pub fn cut(before: [Token], after: [Token], proposed: [Kept]) -> Redline {
  // Every word is either in a hunk, or was kept: in the same order, and alike in both drafts.
  claim is_sound(before, after, result.kept)
  claim every word in 0..before.size { covers_before(result, word) }
  claim every word in 0..after.size { covers_after(result, word) }

  var redline = Redline { kept: [], hunks: [] }, next_before = 0, next_after = 0
  for pair in proposed {
    invariant every earlier in redline.kept {
      earlier.before < next_before and earlier.after < next_after
    }

    is_ahead = next_before <= pair.before < before.size and next_after <= pair.after < after.size
    if not is_ahead or not is_alike(before[pair.before], after[pair.after]) { continue }
    redline.add_hunk(
      Span { start: next_before, end: pair.before },
      Span { start: next_after, end: pair.after },
    )
    redline.kept.push(pair)
    next_before = pair.before + 1
    next_after = pair.after + 1
  }

  redline.add_hunk(
    Span { start: next_before, end: before.size },
    Span { start: next_after, end: after.size },
  )
  redline
}

fn Redline.add_hunk(edit self, removed: Span, added: Span) {
  if removed.start < removed.end or added.start < added.end { @hunks.push(Hunk { removed, added }) }
}

// Returns the references that read the same in both drafts and point to different things.
pub fn redirected(before: [Token], after: [Token], kept: [Kept]) -> List<Kept> {
  require every pair in kept {
    0 <= pair.before < before.size and 0 <= pair.after < after.size
  }

  claim every pair in kept {
    spec was = before[pair.before]
    spec now = after[pair.after]
    spec points_elsewhere = was.target is some(from) and now.target is some(to) and from != to
    if was.text == now.text {
      match (was.range, now.range) {
        (some(from), some(to)) if from.numbers == to.numbers => if from.all != to.all {
          result.has(pair)
        }
        (some(from), some(to)) => if points_elsewhere and from.lasting != to.lasting {
          result.has(pair)
        }
        else => if points_elsewhere { result.has(pair) }
      }
    }
  }

  // A reference that still points to the same clause raises no alarm, nor does a range that's the
  // same as it was.
  claim every pair in result {
    spec was = before[pair.before]
    spec now = after[pair.after]
    kept.has(pair) and match (was.range, now.range) {
      (some(from), some(to)) if from.numbers == to.numbers => from.all != to.all
      (some(from), some(to)) => from.lasting != to.lasting and was.target != now.target
      else => was.target != now.target
    }
  }

  claim every pair in kept {
    result.has(pair) == is_redirected(before[pair.before], after[pair.after])
  }

  kept.filter(pair => is_redirected(before[pair.before], after[pair.after]))
}

pub fn is_redirected(before: Token, after: Token) -> Bool {
  claim if result { before.text == after.text }

  if before.text != after.text { return false }
  if before.range is some(was) and after.range is some(now) {
    if was.numbers == now.numbers { return was.all != now.all }
    if was.lasting == now.lasting { return false }
  }

  before.target is not none and after.target is not none and before.target != after.target
}
