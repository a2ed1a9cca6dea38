// A reference can also stay the same inside an edit: in a clause that was rewritten around it, or
// in words that were carried to another clause. This finds those that now point elsewhere.
import ./comparison { Edit, TokenPair, Version }
import ./lookalikes
import ./redline
import ./tokens { Paired }
import ./vocabulary
import ./words { Word }

// A reference among an edit's words, with the keys that it's known by, from the surest.
pub data Mention { at: Int, keys: List<Text> }

pub fn redirected(paired: Paired, edits: [Edit]) -> List<TokenPair> {
  compare_mentions(
    paired,
    edits.flat_map(change => mentions(paired.sent, change.was.changed)),
    edits.flat_map(change => mentions(paired.returned, change.now.changed)),
  )
}

fn compare_mentions(paired: Paired, removed: [Mention], added: [Mention]) -> List<TokenPair> {
  by_key = index(paired, removed)
  added.filter_map(mention => {
    key = try mention.keys.first_where(each => by_key.has(each))
    now = paired.returned_token(mention.at)
    sent = try by_key[key].first_where(at => redline.is_redirected(paired.sent_token(at), now))
    TokenPair { sent, returned: mention.at }
  })
}

// Leaves out a repeat of the same reference, since boilerplate can have thousands.
fn index(paired: Paired, removed: [Mention]) -> Map<Text, List<Int>> {
  var by_key = Map<Text, List<Int>>()
  for mention in removed {
    token = paired.sent_token(mention.at)
    for key in mention.keys {
      edit known = by_key.get_or_insert(key, [])
      if not (known.last() is some(last) and paired.sent_token(last) == token) {
        known.push(mention.at)
      }
    }
  }

  by_key
}

fn mentions(version: Version, changed: [Int]) -> List<Mention> {
  List
    .filled_by(changed.size, index => index)
    .filter(index => version.references.has(changed[index]))
    .map(index => Mention { at: changed[index], keys: keys(version, changed, index) })
}

// A reference is known by its group, by the words before it, by the words after it, or by the
// changed words around it, up to any punctuation.
fn keys(version: Version, changed: [Int], index: Int) -> List<Text> {
  at = changed[index]
  text = version.draft.words
  owner = version.draft.owners[at]
  clause = version.draft.clauses[owner]
  size = version.references[at].size
  var found: List<Text> = [
    "in group {version.group_of[owner]}",
    "after {words.join(text[clause.first..at + size].last_items(5))}",
  ]
  if at + 5 <= clause.end { found.push("before {words.join(text[at..at + 5])}") }

  left = changed[..index].last_items(4).reversed().map(word => text[word])
  right = changed[index + size..].first_items(4).map(word => text[word])
  around = up_to_punctuation(left).reversed() + up_to_punctuation(right)
  if not around.is_empty() { found.push("among {around.join(" ")}") }

  reading = address(version.references[at].phrase)
  found.map(key => "{reading} {key}")
}

fn up_to_punctuation(text: [Word]) -> List<Text> {
  text[..text.find_where(word => word.is_punctuation()) else text.size].map(word => word.lower)
}

// "Section 1" reads the same as "clause 1", but "Schedule 1" doesn't.
fn address(phrase: Str) -> Text {
  phrase.words()
    .filter(
      word => not (vocabulary.clause_nouns.has(word)
        or lookalikes.is_everyday_noun(word)
        or word == "Article")
    )
    .join(" ")
}
