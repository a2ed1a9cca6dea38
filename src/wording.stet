// Decides whether a description fits an edit. It fits if its words are really there, at the edit's
// place in each draft, and take in all the words that changed.
import ./comparison { Edit, Excerpt }
import ./descriptions { Anchor, Description, Phrase, Trend }
import ./draft { Draft }
import ./figures
import ./vocabulary
import ./words { set_of }

const trifles = set_of("a an the . , ; : ! ? ( ) [ ] \" ' -")
const negations = set_of("not no never nor neither non cannot unless except without")

// A draft as keys, with one for each figure. `ends` says how many keys there are up to and
// including each word. Unless it `is_exact`, it leaves out articles and punctuation.
pub data Keyed { keys: List<Text>, ends: List<Int>, is_exact: Bool }

fn Keyed.new(all: [Text], is_exact: Bool) -> Keyed {
  claim result.is_exact == is_exact and is_keyed(all, result)
  claim every key in result.keys { all.has(key) }

  var keys = List<Text>(), ends = List<Int>()
  for at, key in all {
    invariant ends.size == at and keys.size == (ends.last() else 0)

    is_repeat = at > 0 and all[at - 1] == key and figures.is_figure(key)
    if not is_repeat and (is_exact or not trifles.has(key)) { keys.push(key) }
    ends.push(keys.size)
  }

  Keyed { keys, ends, is_exact }
}

pub spec fn is_keyed(all: [Text], keyed: Keyed) -> Bool {
  has_keys(all, keyed.keys, keyed.ends, keyed.is_exact)
}

spec fn has_keys(all: [Text], keys: [Text], ends: [Int], is_exact: Bool) -> Bool {
  ends.size == all.size
    and (every at, key in all {
      (not is_exact and trifles.has(key)) or keys.get(ends[at] - 1) == key
    })
    and (every later in 0..ends.size {
      every earlier in 0..=later { ends[earlier] <= ends[later] }
    })
    and (every end in ends { end <= keys.size })
}

// `all` has a key for every word.
pub data Wording { all: List<Text>, loose: Keyed, exact: Keyed }

pub fn Wording.new(draft: Draft) -> Wording {
  claim is_worded(result)

  all = List.filled_by(draft.clauses.size, clause => clause_keys(draft, clause)).flatten()
  Wording { loose: Keyed.new(all, false), exact: Keyed.new(all, true), all }
}

// The first word of "(a) A Shares" is in mid-sentence if it goes on from a lead-in.
fn clause_keys(draft: Draft, clause: Int) -> List<Text> {
  var keys = figures.keys(draft.body(clause))
  if draft.body(clause).first()?.text == "A"
      and draft.clauses[clause].parent is some(parent)
      and draft.is_lead_in(parent) {
    keys[0] = figures.letter_a
  }

  keys
}

pub spec fn is_worded(wording: Wording) -> Bool {
  is_keyed(wording.all, wording.loose) and is_keyed(wording.all, wording.exact)
}

// One side of an edit, whose keys are `start..end`.
data Site { keyed: read Keyed, start: Int, end: Int }

fn Site.changed(self) -> [Text] { @keyed.keys[@start..@end] }

fn site(all: [Text], keyed: Keyed, excerpt: Excerpt) -> Site {
  claim if is_keyed(all, keyed) {
    every at, key in all {
      if excerpt.changed.has(at) and not trifles.has(key) { has_key(result, key) }
    }
  }

  counted = excerpt.changed.filter(at => keyed.is_exact or not trifles.has(all[at]))
  if counted.min() is some(first) and counted.max() is some(last) {
    return Site { keyed, start: keyed.ends[first] - 1, end: keyed.ends[last] }
  }

  at = if excerpt.leading.last() is some(last) {
    keyed.ends[last]
  } else if excerpt.trailing.first() is some(first) {
    keyed.ends.get(first - 1) else 0
  } else {
    0
  }

  Site { keyed, start: at, end: at }
}

spec fn has_key(place: Site, key: Text) -> Bool {
  any at in place.start..place.end { place.keyed.keys.get(at) == key }
}

pub data Sites { was: Site, now: Site }

pub fn Sites.new(sent: Wording, returned: Wording, change: Edit) -> Sites {
  claim if is_worded(sent) and is_worded(returned) { takes_in(result, sent, returned, change) }

  var was = site(sent.all, sent.loose, change.was)
  var now = site(returned.all, returned.loose, change.now)
  if was.changed().is_empty() and now.changed().is_empty() {
    return Sites {
      was: site(sent.all, sent.exact, change.was),
      now: site(returned.all, returned.exact, change.now),
    }
  }

  // Adding words at the start of a sentence also takes the capital from its old first word.
  starts_sentence = change.was.leading.last().map(at => sent.all[at] == ".") else true
  if starts_sentence
      and was.changed() != now.changed()
      and was.changed().last() is some(last)
      and now.changed().last() == last {
    was.end -= 1
    now.end -= 1
  }

  Sites { was, now }
}

// Whether the sites take in each word of an edit, apart from articles, punctuation and a last word
// that's on both sides.
pub spec fn takes_in(sites: Sites, sent: Wording, returned: Wording, change: Edit) -> Bool {
  (every at, key in sent.all {
    if change.was.changed.has(at) { is_excused(sites, key) or has_key(sites.was, key) }
  })
    and (every at, key in returned.all {
      if change.now.changed.has(at) { is_excused(sites, key) or has_key(sites.now, key) }
    })
}

spec fn is_excused(sites: Sites, key: Text) -> Bool {
  trifles.has(key)
    or (sites.was.keyed.keys.get(sites.was.end) == key
      and sites.now.keyed.keys.get(sites.now.end) == key)
}

// Whether a phrase has each of a site's keys, apart from joining words such as "and".
spec fn gives(phrase: Phrase?, place: Site) -> Bool {
  every at in place.start..place.end {
    if place.keyed.keys.get(at) is some(key) {
      phrase?.keys.has(key) == true or (phrase is not none and vocabulary.glue.has(key))
    }
  }
}

// Whether a description gives all that was added, and all that was removed unless it only gives new
// wording. Even then, only a quotation can cover the loss of a "not".
pub spec fn gives_changes(description: Description, sites: Sites) -> Bool {
  gives(description.now, sites.now)
    and if description.was is none and description.replaces {
      description.now?.is_quoted == true or every key in negations { not has_key(sites.was, key) }
    } else {
      gives(description.was, sites.was)
    }
}

// Where a phrase was found. It takes in `left` and `right` unchanged keys beside the changed ones,
// and `skipped` of its first keys weren't there.
data Found { position: Int, left: Int, right: Int, skipped: Int }

// Returns the position of the words that the description fits, which all the edits that are part
// of one described change share.
pub fn Sites.fit(self, description: Description) -> Int? {
  claim if result is not none { gives_changes(description, self) }

  removed = @was.changed()
  added = @now.changed()
  if removed.is_empty() and added.is_empty() { return none }
  if description.anchor is some(anchor) and not (@was.is_at(anchor) or @now.is_at(anchor)) {
    return none
  }

  was = description.was else {
    now = try description.now
    if description.trend is some(trend) and @goes_against(trend, now) { return none }
    if description.replaces { return @fit_new_wording(now) }
    return if removed.is_empty() { locate_joined(now, @now)?.position } else { none }
  }

  now = description.now else {
    // A quotation that's said to be deleted has to be gone altogether.
    found = try locate_joined(was, @was)
    is_gone = not was.is_quoted or found.left + found.right == 0
    return if added.is_empty() and is_gone { found.position } else { none }
  }

  before = try locate(was, @was)
  after = try locate(now, @now)

  // "Seller" to "Buyer" isn't "Seller" to "Seller Buyer", and doesn't cover a change of capitals.
  if removed.is_empty() and after.left + after.right == 0 { return none }
  if added.is_empty() and before.left + before.right == 0 { return none }
  if removed == added and not @was.keyed.is_exact and after.left + after.right > 0 { return none }
  after.position
}

// Whether a site is just before or after some words, as an anchor says.
fn Site.is_at(self, anchor: Anchor) -> Bool {
  wanted = Keyed.new(anchor.keys, @keyed.is_exact).keys
  if anchor.is_before {
    @keyed.keys[@end..].starts_with(wanted)
  } else {
    @keyed.keys[..@start].ends_with(wanted)
  }
}

// Whether a figure went down where it's said to have gone up, or the reverse. A date has several
// figures, and one of them may well fall when it's put off.
fn Sites.goes_against(self, trend: Trend, phrase: Phrase) -> Bool {
  [removed] = @was.changed() else return false
  [added] = @now.changed() else return false
  if phrase.keys.any(key => figures.is_figure(key) and key != added) { return false }
  was = figures.value_of(removed) else return false
  now = figures.value_of(added) else return false
  if trend == :up { now < was } else { now > was }
}

// "Changed to 45 days" covers the figure that gave way, but not a word that went with it.
fn Sites.fit_new_wording(self, phrase: Phrase) -> Int? {
  removed = @was.changed()
  added = @now.changed()
  found = try locate(phrase, @now)
  if removed == added { return none }
  if phrase.is_quoted and found.left > 0 and found.right > 0 { return found.position }

  is_like_for_like = removed.size <= added.size
    and not removed.any(key => negations.has(key))
    and removed.count(figures.is_figure) <= added.count(figures.is_figure)
  is_named = not added.is_empty() and (found.skipped == 0 or added.any(figures.is_figure))
  if is_like_for_like and is_named { found.position } else { none }
}

// The list may leave out the "and" or "on" that joins an addition to its sentence.
fn locate_joined(phrase: Phrase, whole: Site) -> Found? {
  claim if result is not none { gives(phrase, whole) }

  changed = whole.changed()
  if changed.is_empty() { return none }
  for joiners in 0..min(3, changed.size) {
    if locate(phrase, Site { ..whole, start: whole.start + joiners }) is some(found) {
      return found
    }

    if not vocabulary.glue.has(changed[joiners]) { break }
  }

  if changed.size > 1 and changed.last() == "and" {
    locate(phrase, Site { ..whole, end: whole.end - 1 })
  } else {
    none
  }
}

fn locate(phrase: Phrase, place: Site) -> Found? {
  claim if result is not none { gives(phrase, place) }

  // A quotation is really there, whole, and takes in all the keys that changed.
  spec quoted = Keyed.new(phrase.keys, place.keyed.is_exact).keys
  claim if phrase.is_quoted and result is some(found) {
    0 <= found.position <= place.start
      and place.end <= found.position + quoted.size <= place.keyed.keys.size
      and place.keyed.keys[found.position..found.position + quoted.size] == quoted
  }

  if place.keyed.is_exact and not phrase.is_quoted { return none }
  wanted = Keyed.new(phrase.keys, place.keyed.is_exact).keys
  keys = place.keyed.keys
  size = place.end - place.start
  for offset in 0..=wanted.size - size {
    if wanted[offset..offset + size] != place.changed() { continue }
    left = wanted[..offset].common_suffix(keys[..place.start]).size
    right = wanted[offset + size..].common_prefix(keys[place.end..]).size
    matched = wanted[offset - left..offset + size + right]
    unmatched = wanted[..offset - left] + wanted[offset + size + right..]
    nearby = keys[max(place.start - 4, 0)..min(place.end + 4, keys.size)]

    // Unquoted words may come with the list's own, but not with a figure or a "not" that's untrue.
    is_close = not phrase.is_quoted
      and (2 * matched.size > wanted.size or matched.any(figures.is_figure))
      and unmatched.all(key => not is_decisive(key) or nearby.has(key))
    if not matched.is_empty() and (unmatched.is_empty() or is_close) {
      return Found { position: place.start - left, left, right, skipped: offset - left }
    }
  }

  none
}

fn is_decisive(key: Str) -> Bool {
  figures.is_figure(key)
    or negations.has(key)
    or vocabulary.time_units.has(key)
    or vocabulary.amount_units.has(key)
}
