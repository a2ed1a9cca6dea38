// Decides which clauses of the returned draft came from which clauses of the sent one. It goes by
// their words and not their numbers. A wrong guess makes the report longer, but hides no word.
import diff
import ./draft { Draft }
import ./likeness { Profile }

// Clauses that have the same words, give or take the edits. An added clause has nothing in `sent`,
// and a deleted one nothing in `returned`.
pub data Group { sent: List<Int>, returned: List<Int> }

// The groups are in the returned draft's order, with each deleted clause where it used to be.
pub data Pairing { groups: List<Group>, group_of_sent: List<Int>, group_of_returned: List<Int> }

pub fn pair(sent: Draft, returned: Draft) -> Pairing {
  var matches = Matches { sent: Side.new(sent), returned: Side.new(returned) }
  matches.pair_unchanged()
  matches.pair_similar()
  matches.pair_by_children()
  matches.pair_by_number()
  matches.finish()
}

// `partners` has the clause in the other draft that each one is matched with. `gaps` counts the
// unchanged clauses before each, so clauses with the same gap are in the same place.
data Side { draft: read Draft, profile: Profile, partners: List<Int?>, gaps: List<Int> }

fn Side.new(draft: Draft) -> Side {
  size = draft.clauses.size
  Side {
    draft,
    profile: Profile.new(draft),
    partners: List.filled(size, none),
    gaps: List.filled(size, 0),
  }
}

fn Side.is_free(self, clause: Int) -> Bool { @partners[clause] is none }

fn Side.free_clauses(self) -> List<Int> {
  List.filled_by(@partners.size, clause => clause).filter(clause => @is_free(clause))
}

fn Side.text(self, clause: Int) -> Text { @draft.body(clause).map(word => word.text).join(" ") }

// The start of the parent is part of the key, as the same words may be in two different lists.
fn Side.key(self, clause: Int) -> Text {
  parent = @draft.clauses[clause].parent else return @text(clause)
  lead_in = @draft.body(parent).first_items(20).map(word => word.text).join(" ")
  "{lead_in}\n{@text(clause)}"
}

fn Side.has_children(self, clause: Int) -> Bool { @draft.clauses[clause].subtree_end > clause + 1 }

fn Side.is_short(self, clause: Int) -> Bool { @draft.body(clause).size <= 6 }

fn Side.in_gap(self, gap: Int) -> (Int, Int) {
  (@gaps.partition_point(each => each < gap), @gaps.partition_point(each => each <= gap))
}

data Matches { sent: Side, returned: Side }

fn Matches.link(edit self, sent: Int, returned: Int) {
  @sent.partners[sent] = returned
  @returned.partners[returned] = sent
}

fn Matches.pair_unchanged(edit self) {
  sent_keys = List.filled_by(@sent.partners.size, clause => @sent.key(clause))
  returned_keys = List.filled_by(@returned.partners.size, clause => @returned.key(clause))
  var gap = 0
  for change in diff.items(sent_keys, returned_keys) {
    match change {
      :removed(sent) => @sent.gaps[sent] = gap
      :added(returned) => @returned.gaps[returned] = gap
      :same(sent, returned) => {
        @sent.gaps[sent] = gap
        @returned.gaps[returned] = gap

        // A bare "Schedule 2" is known only by what's under it.
        if not @sent.draft.body(sent).is_empty() {
          @link(sent, returned)
          gap += 1
        }
      }
    }
  }
}

data Candidate { score: Int, distance: Int, sent: Int, returned: Int }

fn Matches.pair_similar(edit self) {
  var candidates = List<Candidate>()
  for sent in @sent.free_clauses() {
    (start, end) = @returned.in_gap(@sent.gaps[sent])
    opposite = start + sent - @sent.in_gap(@sent.gaps[sent]).0
    var others =
      @returned.profile.candidates(@sent.profile.features[sent], each => @returned.is_free(each))
    for near in max(start, opposite - 3)..min(end, opposite + 4) {
      if @returned.is_free(near) { others.push_unique(near) }
    }

    for returned in others {
      score = @score(sent, returned) else continue
      candidates.push(Candidate { score, distance: (returned - opposite).abs(), sent, returned })
    }
  }

  for best in candidates.sorted_by(each => (-each.score, each.distance)) {
    if @sent.is_free(best.sent) and @returned.is_free(best.returned) {
      @link(best.sent, best.returned)
    }
  }
}

// Returns none if the clauses are too different to be the same one. Staying in place counts for a
// lot, so that two clauses which swapped their figures aren't taken to have swapped places.
fn Matches.score(self, sent: Int, returned: Int) -> Int? {
  alike = likeness.measure(@sent.profile, sent, @returned.profile, returned)
  is_in_place = @sent.gaps[sent] == @returned.gaps[returned]
  are_headings = @sent.has_children(sent)
    and @returned.has_children(returned)
    and @sent.is_short(sent)
    and @returned.is_short(returned)
  is_part = alike.of_shorter >= 80
    and min(@sent.profile.features[sent].size, @returned.profile.features[returned].size) >= 5
  needed = if are_headings { 100 } else if is_in_place { 45 } else { 55 }
  if alike.overall < needed and (are_headings or not is_part) { return none }
  alike.overall + if is_in_place { 25 } else { 0 }
}

// A reworded heading is the same clause if it has the same clauses under it.
fn Matches.pair_by_children(edit self) {
  for sent in @sent.free_clauses().reversed() {
    children = @sent.draft.children(sent)
    var votes = Map<Int, Int>()
    for child in children {
      partner = @sent.partners[child] else continue
      parent = @returned.draft.clauses[partner].parent else continue
      if @returned.is_free(parent) { votes.increment(parent) }
    }

    best = votes.entry_list().max_by(vote => vote.value) else continue
    if 2 * best.value >= children.size or @sent.draft.body(sent).is_empty() {
      @link(sent, best.key)
    }
  }
}

// "(b) London" and "(b) Paris" share no word, and are still one item.
fn Matches.pair_by_number(edit self) {
  var waiting = Map<(Int, Text), Int>()
  for returned in @returned.free_clauses() {
    if @returned.is_short(returned) and not @returned.has_children(returned) {
      waiting[(@returned.gaps[returned], @returned.draft.clauses[returned].number)] = returned
    }
  }

  for sent in @sent.free_clauses() {
    if not @sent.is_short(sent) or @sent.has_children(sent) { continue }
    place = (@sent.gaps[sent], @sent.draft.clauses[sent].number)
    if waiting.swap_remove(place) is some(returned) { @link(sent, returned) }
  }
}

fn Matches.finish(self) -> Pairing {
  var placed = List<(Int, Group)>(), position = -1
  for sent, partner in @sent.partners {
    if partner is some(returned) { position = returned }
    placed.push(
      (position, Group { sent: [sent], returned: if partner is some(one) { [one] } else { [] } })
    )
  }

  for returned in @returned.free_clauses() {
    placed.push((returned, Group { sent: [], returned: [returned] }))
  }

  groups = placed.sorted_by(each => each.0).map(each => each.1)
  Pairing {
    group_of_sent: group_of(groups.map(group => group.sent), @sent.partners.size),
    group_of_returned: group_of(groups.map(group => group.returned), @returned.partners.size),
    groups,
  }
}

// A clause that was in no group would never be compared, so that's checked on every run.
fn group_of(members: [List<Int>], clause_count: Int) -> List<Int> {
  var found: List<Int?> = List.filled(clause_count, none)
  for group, clauses in members {
    for clause in clauses {
      if found[clause] is not none { panic("a clause is in two groups") }
      found[clause] = group
    }
  }

  found.map(group => group else panic("a clause is in no group"))
}
