// The terms in which the claims say that a comparison loses no word, and judges each reference.
import ./comparison { Edit, TokenPair, Version }
import ./redline
import ./structure { Shift }
import ./tokens { Paired }

// Whether a word of the sent draft is shown as removed, or was kept.
pub spec fn has_sent_word(sent: Version, edits: [Edit], kept: [TokenPair], word: Int) -> Bool {
  (any change in edits { change.was.changed.has(word) })
    or (any pair in kept { is_in_token(sent, pair.sent, word) })
}

// Whether a word of the returned draft is shown as added, or was kept.
pub spec fn has_returned_word(
  returned: Version,
  edits: [Edit],
  kept: [TokenPair],
  word: Int,
) -> Bool {
  (any change in edits { change.now.changed.has(word) })
    or (any pair in kept { is_in_token(returned, pair.returned, word) })
}

pub spec fn is_in_token(version: Version, start: Int, word: Int) -> Bool {
  start <= word < start + (version.references.get(start)?.size else 1)
}

pub spec fn clause_of(version: Version, word: Int) -> Int { version.draft.owners.get(word) else -1 }

pub spec fn group_of(version: Version, word: Int) -> Int {
  version.group_of.get(clause_of(version, word)) else -1
}

pub spec fn are_counterparts(paired: Paired, pair: TokenPair) -> Bool {
  0 <= pair.sent < paired.sent.draft.words.size
    and 0 <= pair.returned < paired.returned.draft.words.size
    and group_of(paired.sent, pair.sent) == group_of(paired.returned, pair.returned)
    and redline.alike(paired.sent_token(pair.sent), paired.returned_token(pair.returned))
}

// Whether two words of one clause come in this order. So they aren't the same word.
pub spec fn are_in_order(version: Version, earlier: Int, later: Int) -> Bool {
  earlier < later or clause_of(version, earlier) != clause_of(version, later)
}

// No word is kept twice, and the kept words of each clause stay in their order.
pub spec fn keeps_order(sent: Version, returned: Version, kept: [TokenPair]) -> Bool {
  every later in 0..kept.size {
    every earlier in 0..later {
      are_in_order(sent, kept[earlier].sent, kept[later].sent)
        and are_in_order(returned, kept[earlier].returned, kept[later].returned)
    }
  }
}

pub spec fn shows_move(edits: [Edit], shift: Shift) -> Bool {
  :moved(move) = shift.how else return true
  any change in edits {
    change.kind == :moved_clause(move)
      and change.was.clauses is [was]
      and change.now.clauses is [now]
      and shift.sent.has(was)
      and shift.returned.has(now)
  }
}

// Whether a pair is a reference in both drafts that reads the same, and that leads to a clause in
// one of them whose counterpart it doesn't lead to in the other. This leaves out ranges.
pub spec fn is_left_behind(paired: Paired, pair: TokenPair) -> Bool {
  paired.sent.references.get(pair.sent) is some(was)
    and paired.returned.references.get(pair.returned) is some(now)
    and (was.range is none or now.range is none)
    and paired.sent.token_text(pair.sent) == paired.returned.token_text(pair.returned)
    and not are_same_clauses(paired, was.targets, now.targets)
}

// Whether a pair surely points into this contract in both drafts, and unless it's an end of a
// range, to the same clauses.
pub spec fn is_true_renumbering(paired: Paired, pair: TokenPair) -> Bool {
  paired.sent.references.get(pair.sent) is some(was)
    and paired.returned.references.get(pair.returned) is some(now)
    and was.is_certain
    and now.is_certain
    and not was.targets.is_empty()
    and not now.targets.is_empty()
    and ((was.range is not none and now.range is not none)
      or are_same_clauses(paired, was.targets, now.targets))
}

spec fn are_same_clauses(paired: Paired, was: [Int], now: [Int]) -> Bool {
  (every sent in was {
    any returned in now { are_paired(paired, sent, returned) }
  })
    and (every returned in now {
      any sent in was { are_paired(paired, sent, returned) }
    })
}

spec fn are_paired(paired: Paired, sent: Int, returned: Int) -> Bool {
  paired.sent.group_of.get(sent) == paired.returned.group_of.get(returned)
}

// Whether each kept pair is listed as redirected if it is, and as renumbered if it reads otherwise.
pub spec fn judges_kept(
  paired: Paired,
  kept: [TokenPair],
  redirected: [TokenPair],
  renumbered: [TokenPair],
) -> Bool {
  (every pair in kept {
    if paired.is_redirected(pair) { redirected.has(pair) }
  })
    and (every pair in redirected { paired.is_redirected(pair) })
    and (every pair in renumbered { is_true_renumbering(paired, pair) })
    and lists_renumbered(paired, kept, renumbered)
}

pub spec fn lists_renumbered(paired: Paired, kept: [TokenPair], renumbered: [TokenPair]) -> Bool {
  (every pair in kept { reads_the_same(paired, pair) or renumbered.has(pair) })
    and (every pair in renumbered { kept.has(pair) and not reads_the_same(paired, pair) })
}

spec fn reads_the_same(paired: Paired, pair: TokenPair) -> Bool {
  paired.sent_token(pair.sent).text == paired.returned_token(pair.returned).text
}

pub spec fn is_flagged(paired: Paired, redirected: [TokenPair], pair: TokenPair) -> Bool {
  any flagged in redirected { flagged.returned == paired.whole_reference(pair).returned }
}

// A reference that's left behind is one that `Paired.is_redirected` finds.
pub proof fn left_behind_is_redirected(paired: Paired, pair: TokenPair) {
  claim if paired.sent_token(pair.sent) returns was
      and paired.returned_token(pair.returned) returns now {
    if is_left_behind(paired, pair) { redline.is_redirected(was, now) }
  }
}

// Words that are alike and read otherwise are a true renumbering.
pub proof fn alike_is_renumbering(paired: Paired, pair: TokenPair) {
  claim if paired.sent_token(pair.sent) returns was
      and paired.returned_token(pair.returned) returns now {
    if redline.alike(was, now) and was.text != now.text { is_true_renumbering(paired, pair) }
  }
}
