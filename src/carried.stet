// A reference can also stay the same inside an edit: in a clause that was rewritten around it, or
// in words that were carried to another clause. This finds those that now point elsewhere.
import ./comparison { Edit, TokenPair, Version }
import ./lookalikes
import ./tokens { Paired }
import ./vocabulary
import ./words { Word }

// A reference among an edit's words, with one of the keys that it's known by.
data Mention { at: Int, key: Text }

pub fn redirected(paired: Paired, edits: [Edit]) -> List<TokenPair> {
  claim every from in edits {
    every to in edits {
      every was, sent in from.was.changed {
        every now, returned in to.now.changed {
          if are_one_reference(paired, from.was.changed, was, to.now.changed, now)
              and paired.is_redirected(TokenPair { sent, returned }) {
            any pair in result { pair.returned == returned }
          }
        }
      }
    }
  }

  claim every pair in result { paired.is_redirected(pair) }

  removed = edits.flat_map(change => mentions(paired.sent, change.was.changed))
  added = edits.flat_map(change => mentions(paired.returned, change.now.changed))

  // Without this step, the proof needs the longer search.
  prove every change in edits {
    has_mentions(removed, paired.sent, change.was.changed)
      and has_mentions(added, paired.returned, change.now.changed)
  }

  compare_mentions(paired, removed, added)
}

// Whether a removed word and an added one are references that have a key in common.
pub spec fn are_one_reference(
  paired: Paired,
  removed: [Int],
  was: Int,
  added: [Int],
  now: Int,
) -> Bool {
  removed.get(was) is some(sent)
    and paired.sent.references.has(sent)
    and added.get(now) is some(returned)
    and paired.returned.references.has(returned)
    and any key in keys(paired.sent, removed, was) { keys(paired.returned, added, now).has(key) }
}

fn compare_mentions(paired: Paired, removed: [Mention], added: [Mention]) -> List<TokenPair> {
  claim every was in removed {
    every now in added {
      if was.key == now.key and paired.is_redirected(TokenPair { sent: was.at, returned: now.at }) {
        any pair in result { pair.returned == now.at }
      }
    }
  }

  claim every pair in result { paired.is_redirected(pair) }

  by_key = index(paired, removed)
  added.filter_map(mention => first_redirected(paired, try by_key.get(mention.key), mention.at))
}

fn first_redirected(paired: Paired, removed: [Int], returned: Int) -> TokenPair? {
  claim match result {
    some(pair) => pair.returned == returned and paired.is_redirected(pair)
    none => every sent in removed { not paired.is_redirected(TokenPair { sent, returned }) }
  }

  sent = try removed.first_where(at => paired.is_redirected(TokenPair { sent: at, returned }))
  TokenPair { sent, returned }
}

// Leaves out a repeat of the same reference, since boilerplate can have thousands.
fn index(paired: Paired, removed: [Mention]) -> Map<Text, List<Int>> {
  claim every mention in removed {
    result.get(mention.key) is some(known)
      and any at in known { paired.sent_token(at) == paired.sent_token(mention.at) }
  }

  var by_key = Map<Text, List<Int>>()
  for mention in removed {
    token = paired.sent_token(mention.at)
    edit known = by_key.get_or_insert(mention.key, [])
    if not (known.last() is some(last) and paired.sent_token(last) == token) {
      known.push(mention.at)
    }
  }

  by_key
}

spec fn has_mentions(found: [Mention], version: Version, changed: [Int]) -> Bool {
  every index, at in changed {
    if version.references.has(at) {
      every key in keys(version, changed, index) { found.has(Mention { at, key }) }
    }
  }
}

fn mentions(version: Version, changed: [Int]) -> List<Mention> {
  claim has_mentions(result, version, changed)

  var found = List<Mention>()
  for index, at in changed {
    // Without this, the proof needs the longer search.
    invariant every done in 0..index {
      if version.references.has(changed[done]) {
        every key in keys(version, changed, done) { found.has(Mention { at: changed[done], key }) }
      }
    }

    if not version.references.has(at) { continue }
    found.extend(keys(version, changed, index).map(key => Mention { at, key }))
  }

  found
}

// A reference is known by its group, by the words before it, by the words after it, or by the
// changed words around it, up to any punctuation.
fn keys(version: Version, changed: [Int], index: Int) -> List<Text> {
  at = changed[index]
  text = version.draft.words
  owner = version.draft.owners[at]
  clause = version.draft.clauses[owner]
  size = version.references[at].size
  var found: List<Text> = [
    "in group {version.group_of[owner]}",
    "after {words.join(text[clause.first..at + size].last_items(5))}",
  ]
  if at + 5 <= clause.end { found.push("before {words.join(text[at..at + 5])}") }

  left = changed[..index].last_items(4).reversed().map(word => text[word])
  right = changed[index + size..].first_items(4).map(word => text[word])
  around = up_to_punctuation(left).reversed() + up_to_punctuation(right)
  if not around.is_empty() { found.push("among {around.join(" ")}") }

  reading = address(version.references[at].phrase)
  found.map(key => "{reading} {key}")
}

fn up_to_punctuation(text: [Word]) -> List<Text> {
  text[..text.find_where(word => word.is_punctuation()) else text.size].map(word => word.lower)
}

// "Section 1" reads the same as "clause 1", but "Schedule 1" doesn't.
fn address(phrase: Str) -> Text {
  phrase.words()
    .filter(
      word => not (vocabulary.clause_nouns.has(word)
        or lookalikes.is_everyday_noun(word)
        or word == "Article")
    )
    .join(" ")
}
