// Matches the entries of a saved report with today's.
import ./fingerprints { Key, Fingerprint }
import ./marks { Saved, Section }

pub data Current { fingerprint: Fingerprint, is_disclosed: Bool }

// Returns the position of the saved entry for each current one. Those have to be in the order that
// a report would give them if nothing were disclosed or accepted. `before` is how each saved one
// reads.
pub fn pair(saved: [Saved], before: [Fingerprint], current: [Current]) -> List<Int?> {
  require before.size == saved.size
  claim result.size == current.size

  // An entry is only matched with one that reads the same.
  claim every at, found in result {
    if found is some(entry) {
      0 <= entry < saved.size and before[entry].key == current[at].fingerprint.key
    }
  }

  // That's only where there are as many of them as before, and no saved entry is matched twice.
  spec new_fingerprints = current.map(entry => entry.fingerprint)
  claim every at, found in result {
    found is none
      or count_of(before, new_fingerprints[at].key)
        == count_of(new_fingerprints, new_fingerprints[at].key)
  }

  claim is_one_to_one(result)

  now = current.map(entry => entry.fingerprint)
  saved_by_key = positions_by_key(before)
  current_by_key = positions_by_key(now)
  matcher = Matcher { saved, current, before, now, bounds: bounds(saved, before, current_by_key) }
  var found: List<Int?> = List.filled(current.size, none), scattered = Set<Key>()
  for key, places in current_by_key {
    invariant every place, matched in found {
      if matched is some(entry) {
        0 <= entry < saved.size
          and before[entry].key == now[place].key
          and not _rest.has(now[place].key)
          and count_of(before, now[place].key) == count_of(now, now[place].key)
      }
    }

    alike = saved_by_key.get(key) else continue
    if alike.size != places.size { continue }
    if matcher.are_scattered(alike) {
      if matcher.have_new_numbers(alike, places) { continue }
      scattered.add(key)
    }

    ranks = matcher.ranks(alike, places)
    ordered = alike.sorted_by(each => ranks[each])
    proof permutation_distinct(ordered, alike, each => each)
    spec earlier = found
    for at, entry in ordered {
      invariant is_one_to_one(found)
      invariant every place, matched in found {
        if matched is some(other) {
          0 <= other < saved.size
            and before[other].key == now[place].key
            and count_of(before, now[place].key) == count_of(now, now[place].key)
            and if now[place].key == key {
              ordered[..at].has(other)
            } else {
              earlier[place] is not none
            }
        }
      }

      found[places[at]] = entry
    }
  }

  // A decision that may have gone to the wrong one of several is better made again.
  if matcher.keeps_sections_in_order(found, scattered) { return found }
  List.filled_by(found.size, at => if scattered.has(now[at].key) { none } else { found[at] })
}

spec fn count_of(all: [Fingerprint], key: Key) -> Int {
  all.count(fingerprint => fingerprint.key == key)
}

spec fn is_one_to_one(matches: [Int?]) -> Bool {
  every later in 0..matches.size {
    every earlier in 0..later { matches[later] is none or matches[later] != matches[earlier] }
  }
}

fn positions_by_key(all: [Fingerprint]) -> Map<Key, List<Int>> {
  claim are_groups(result, all)

  var groups = Map<Key, List<Int>>()
  for at, fingerprint in all {
    invariant are_groups(groups, all[..at])
    invariant every key: Key { groups.has(key) or count_of(all[..at], key) == 0 }

    groups.get_or_insert(fingerprint.key, []).push(at)
  }

  groups
}

spec fn are_groups(groups: Map<Key, List<Int>>, all: [Fingerprint]) -> Bool {
  every key, group in groups {
    group.size == count_of(all, key)
      and group.all_distinct(each => each)
      and every at in group { 0 <= at < all.size and all[at].key == key }
  }
}

// The first and last of today's places that a saved entry could have, going by the entries above
// and below it in its section.
data Bounds { first: Int, last: Int }

fn bounds(saved: [Saved], before: [Fingerprint], places: Map<Key, List<Int>>) -> List<Bounds> {
  var found = before.map(fingerprint => if places.get(fingerprint.key) is some(own) {
    Bounds { first: own[0], last: own[own.size - 1] }
  } else {
    Bounds { first: 0, last: Int.max_value() }
  })

  for at in 1..saved.size {
    if saved[at].section != saved[at - 1].section { continue }
    found[at].first = max(found[at].first, found[at - 1].first)
  }

  for at in reverse 1..saved.size {
    if saved[at].section != saved[at - 1].section { continue }
    found[at - 1].last = min(found[at - 1].last, found[at].last)
  }

  found
}

type Matcher {
  saved: [Saved],
  current: [Current],
  before: [Fingerprint],
  now: [Fingerprint],
  bounds: List<Bounds>,
}

// Whether it matters which is which, and they aren't in one section to show their order.
fn Matcher.are_scattered(self, alike: [Int]) -> Bool {
  first = @saved[alike[0]]
  alike.any(at => @saved[at].section != first.section)
    and alike.any(at => @saved[at].decision != first.decision)
}

// Entries with one key may be in different clauses, as the pieces of a split are. Their numbers
// only say which is which if those haven't changed.
fn Matcher.have_new_numbers(self, alike: [Int], places: [Int]) -> Bool {
  places.any(at => @now[at].text != @now[places[0]].text)
    and alike.map(at => @before[at].text).sorted() != places.map(at => @now[at].text).sorted()
}

// Whether the `scattered` entries were matched in step with their neighbors in the file. Disclosed
// changes aren't sorted by class, so their order says nothing.
fn Matcher.keeps_sections_in_order(self, matches: [Int?], scattered: Set<Key>) -> Bool {
  var latest = Map<Section, Int>()
  for entry in matches.filter_map(each => each) {
    section = @saved[entry].section
    if section != :disclosed
        and latest.get(section) is some(previous)
        and previous > entry
        and (scattered.has(@before[previous].key) or scattered.has(@before[entry].key)) {
      return false
    }

    latest[section] = entry
  }

  true
}

// Puts saved entries that read alike in the draft's order. Each section has them in that order, but
// the file as a whole doesn't, since those that are accepted or disclosed come later. Their
// lines give that order, where they have any.
fn Matcher.ranks(self, alike: [Int], places: [Int]) -> Map<Int, Int> {
  is_disclosed_as_before = alike.count(at => @saved[at].section == :disclosed)
    == places.count(at => @current[at].is_disclosed)
  by_line = alike.sorted_by(at => @before[at].line else 0)
  var sections = by_line.group_by(at => @saved[at].section).values().map(each => each.reversed())
  var found = Map<Int, Int>()
  for place in places.sorted_by(at => @now[at].line else 0) {
    // An item of their list goes to the first of the edits that it fits.
    wants_disclosed = @current[place].is_disclosed or not is_disclosed_as_before
    edit best = sections.min_by(section => {
      next = section[section.size - 1]
      (
        @before[next].text != @now[place].text,
        @before[next].line else 0,
        (@saved[next].section == :disclosed) != wants_disclosed,
        @bounds[next].first > place,
        @bounds[next].last,
      )
    }) else panic("there are as many as before")

    found[best.remove(best.size - 1)] = place
    sections.retain(section => not section.is_empty())
  }

  found
}
