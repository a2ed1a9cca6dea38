// The terms in which the claims say that a comparison loses no word.
import ./comparison { Edit, TokenPair, Version }
import ./redline
import ./structure { Shift }
import ./tokens { Paired }

// Whether a word of the sent draft is shown as removed, or was kept.
pub spec fn has_sent_word(sent: Version, edits: [Edit], kept: [TokenPair], word: Int) -> Bool {
  (any change in edits { change.was.changed.has(word) })
    or (any pair in kept { is_in_token(sent, pair.sent, word) })
}

// Whether a word of the returned draft is shown as added, or was kept.
pub spec fn has_returned_word(
  returned: Version,
  edits: [Edit],
  kept: [TokenPair],
  word: Int,
) -> Bool {
  (any change in edits { change.now.changed.has(word) })
    or (any pair in kept { is_in_token(returned, pair.returned, word) })
}

pub spec fn is_in_token(version: Version, start: Int, word: Int) -> Bool {
  start <= word < start + (version.references.get(start)?.size else 1)
}

pub spec fn clause_of(version: Version, word: Int) -> Int { version.draft.owners.get(word) else -1 }

pub spec fn group_of(version: Version, word: Int) -> Int {
  version.group_of.get(clause_of(version, word)) else -1
}

pub spec fn are_counterparts(paired: Paired, pair: TokenPair) -> Bool {
  0 <= pair.sent < paired.sent.draft.words.size
    and 0 <= pair.returned < paired.returned.draft.words.size
    and group_of(paired.sent, pair.sent) == group_of(paired.returned, pair.returned)
    and redline.alike(paired.sent_token(pair.sent), paired.returned_token(pair.returned))
}

// Whether two words of one clause come in this order. So they aren't the same word.
pub spec fn are_in_order(version: Version, earlier: Int, later: Int) -> Bool {
  earlier < later or clause_of(version, earlier) != clause_of(version, later)
}

// No word is kept twice, and the kept words of each clause stay in their order.
pub spec fn keeps_order(sent: Version, returned: Version, kept: [TokenPair]) -> Bool {
  every later in 0..kept.size {
    every earlier in 0..later {
      are_in_order(sent, kept[earlier].sent, kept[later].sent)
        and are_in_order(returned, kept[earlier].returned, kept[later].returned)
    }
  }
}

pub spec fn shows_move(edits: [Edit], shift: Shift) -> Bool {
  shift.how is not :moved | :reranked or any change in edits {
    change.kind == :moved_clause
      and change.was.clauses is [was]
      and change.now.clauses is [now]
      and shift.sent.has(was)
      and shift.returned.has(now)
  }
}
