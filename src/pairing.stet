// Decides which clauses of the returned draft came from which clauses of the sent one. It goes by
// their words and not their numbers. A wrong guess makes the report longer, but hides no word.
import ./draft { Draft }
import ./likeness { Profile, Remainder }
import ./unchanged
import ./vocabulary

// Clauses that have the same words, give or take the edits. An added clause has nothing in `sent`,
// and a deleted one nothing in `returned`. A split has several in `returned`, and a merger several
// in `sent`, in the order of the whole's words.
pub data Group { sent: List<Int>, returned: List<Int> }

// The groups are in the returned draft's order, with each deleted clause where it used to be.
pub data Pairing { groups: List<Group>, group_of_sent: List<Int>, group_of_returned: List<Int> }

// Anything shorter turns up inside other clauses by chance.
const min_distinctive_features = 5

pub fn pair(sent: Draft, returned: Draft) -> Pairing {
  // This holds because `group_of` checks it on every run.
  claim is_partition(result.groups.map(group => group.sent), result.group_of_sent)
  claim is_partition(result.groups.map(group => group.returned), result.group_of_returned)
  claim result.group_of_sent.size == sent.clauses.size
  claim result.group_of_returned.size == returned.clauses.size

  var matches = Matches { sent: Side.new(sent), returned: Side.new(returned) }
  matches.pair_unchanged()
  matches.pair_similar()
  attach_pieces(edit matches.returned, matches.sent)
  attach_pieces(edit matches.sent, matches.returned)
  matches.pair_by_number()
  matches.pair_by_children()
  matches.finish()
}

// `partners` has the clause in the other draft that each one is matched with, which all the pieces
// of a split share. `gaps` counts the unchanged clauses before each, so clauses with the same gap
// are in the same place.
data Side { draft: read Draft, profile: Profile, partners: List<Int?>, gaps: List<Int> }

fn Side.new(draft: Draft) -> Side {
  size = draft.clauses.size
  Side {
    draft,
    profile: Profile.new(draft),
    partners: List.filled(size, none),
    gaps: List.filled(size, 0),
  }
}

fn Side.is_free(self, clause: Int) -> Bool { @partners[clause] is none }

fn Side.free_clauses(self) -> List<Int> {
  List.filled_by(@partners.size, clause => clause).filter(clause => @is_free(clause))
}

fn Side.text(self, clause: Int) -> Text { @draft.body(clause).map(word => word.text).join(" ") }

// The start of the parent is part of the key, as the same words may be in two different lists.
fn Side.key(self, clause: Int) -> Text {
  parent = @draft.clauses[clause].parent else return @text(clause)
  lead_in = @draft.body(parent).first_items(20).map(word => word.text).join(" ")
  "{lead_in}\n{@text(clause)}"
}

fn Side.has_children(self, clause: Int) -> Bool { @draft.clauses[clause].subtree_end > clause + 1 }

fn Side.is_short(self, clause: Int) -> Bool { @draft.body(clause).size <= 6 }

fn Side.is_short_item(self, clause: Int) -> Bool {
  @is_short(clause)
    and not @has_children(clause)
    and not vocabulary.is_placeholder(@draft.body(clause))
}

// Whether nearly all of a clause is in another. A short one needs the next clauses to bear it out,
// as the items of a list do.
fn Side.starts_part_of(self, clause: Int, whole: Set<Text>) -> Bool {
  var size = 0
  for next in clause..min(clause + 3, @partners.size) {
    features = @profile.features[next]
    if not @is_free(next) or features.is_empty() { return false }
    if 100 * features.count(feature => whole.has(feature)) < 75 * features.size { return false }
    size += features.size
    if size >= min_distinctive_features { return true }
  }

  false
}

fn Side.in_gap(self, gap: Int) -> (Int, Int) {
  (@gaps.partition_point(each => each < gap), @gaps.partition_point(each => each <= gap))
}

data Matches { sent: Side, returned: Side }

fn Matches.link(edit self, sent: Int, returned: Int) {
  @sent.partners[sent] = returned
  @returned.partners[returned] = sent
}

fn Matches.pair_unchanged(edit self) {
  sent_keys = List.filled_by(@sent.partners.size, clause => @sent.key(clause))
  returned_keys = List.filled_by(@returned.partners.size, clause => @returned.key(clause))
  var counts = Map<Text, Int>()
  for clause, key in sent_keys {
    if @sent.draft.clauses[clause].is_paragraph { counts.increment(key) }
  }

  repeated = Set.of(counts.filter_map((key, count) => if count > 1 { copy key } else { none }))
  for (sent, returned) in unchanged.pairs(sent_keys, returned_keys, repeated) {
    // A bare "Schedule 2" is known only by what's under it.
    if not @sent.draft.body(sent).is_empty() { @link(sent, returned) }
  }

  @sent.count_gaps()
  @returned.count_gaps()
}

fn Side.count_gaps(edit self) {
  for clause in 1..@gaps.size {
    @gaps[clause] = @gaps[clause - 1] + if @is_free(clause - 1) { 0 } else { 1 }
  }
}

data Candidate { score: Int, distance: Int, sent: Int, returned: Int }

fn Matches.pair_similar(edit self) {
  var candidates = List<Candidate>()
  for sent in @sent.free_clauses() {
    (start, end) = @returned.in_gap(@sent.gaps[sent])
    opposite = start + sent - @sent.in_gap(@sent.gaps[sent]).0
    var others =
      @returned.profile.candidates(@sent.profile.features[sent], each => @returned.is_free(each))
    for near in max(start, opposite - 3)..min(end, opposite + 4) {
      if @returned.is_free(near) { others.push_unique(near) }
    }

    for returned in others {
      score = @score(sent, returned) else continue
      candidates.push(Candidate { score, distance: (returned - opposite).abs(), sent, returned })
    }
  }

  for best in candidates.sorted_by(each => (-each.score, each.distance)) {
    if @sent.is_free(best.sent) and @returned.is_free(best.returned) {
      @link(best.sent, best.returned)
    }
  }
}

// Returns none if the clauses are too different to be the same one. Staying in place counts for a
// lot, so that two clauses which swapped their figures aren't taken to have swapped places.
fn Matches.score(self, sent: Int, returned: Int) -> Int? {
  percent = likeness.percent(@sent.profile, sent, @returned.profile, returned)
  is_in_place = @sent.gaps[sent] == @returned.gaps[returned]
  are_headings = @sent.has_children(sent)
    and @returned.has_children(returned)
    and @sent.is_short(sent)
    and @returned.is_short(returned)
  is_part = @returned.starts_part_of(returned, @sent.profile.features[sent])
    or @sent.starts_part_of(sent, @returned.profile.features[returned])
  needed = if are_headings { 100 } else if is_in_place { 45 } else { 55 }
  if percent < needed and (are_headings or not is_part) { return none }

  // In a ranked list, though, "Schedule 1" and "Schedule 2" do swap places.
  is_same_item =
    percent == 100 and (@sent.draft.is_ranked(sent) or @returned.draft.is_ranked(returned))
  percent + (if is_in_place { 25 } else { 0 }) + (if is_same_item { 25 } else { 0 })
}

// Finds the rest of each clause that was split, once one piece of it has been paired. With the
// drafts the other way round, it finds mergers.
fn attach_pieces(edit pieces: Side, wholes: Side) {
  // A clause that's itself a piece can't be split again.
  var is_piece = Set<Int>()
  for clause, partner in wholes.partners {
    if partner is some(other) and pieces.partners[other] is some(first) and first != clause {
      is_piece.extend([clause, first])
    }
  }

  var remainders = Map<Int, Remainder>()
  forward = List.filled_by(pieces.partners.size, clause => clause)
  for order in [forward, forward.reversed()] {
    var neighbor: Int? = none
    for piece in order {
      if pieces.is_free(piece) {
        features = pieces.profile.features[piece]
        var options: List<Int> = if neighbor is some(whole) { [whole] } else { [] }
        if features.size >= min_distinctive_features {
          options.extend(wholes.profile.candidates(features, whole => not wholes.is_free(whole)))
        }

        for whole in options.filter(each => not is_piece.has(each)) {
          edit remainder =
            remainders.get_or_insert_by(whole, () => wholes.remainder(whole, pieces.draft))
          if not remainder.has_piece(features) { continue }
          remainder.take_away(pieces.draft.body(piece))
          pieces.partners[piece] = whole
          break
        }
      }

      neighbor = pieces.partners[piece] else neighbor
    }
  }
}

fn Side.remainder(self, whole: Int, other_draft: Draft) -> Remainder {
  var remainder = Remainder.new(@draft.body(whole))
  remainder.take_away(
    other_draft.body(@partners[whole] else panic("only a paired clause is split"))
  )
  remainder
}

// A reworded heading is the same clause if it has the same clauses under it.
fn Matches.pair_by_children(edit self) {
  for sent in @sent.free_clauses().reversed() {
    children = @sent.draft.children(sent)
    var votes = Map<Int, Int>()
    for child in children {
      partner = @sent.partners[child] else continue
      parent = @returned.draft.clauses[partner].parent else continue
      if @returned.is_free(parent) { votes.increment(parent) }
    }

    best = votes.entry_list().max_by(vote => vote.value) else continue
    if 2 * best.value >= children.size or @sent.draft.body(sent).is_empty() {
      @link(sent, best.key)
    }
  }
}

// "(b) London" and "(b) Paris" share no word, and are still one item.
fn Matches.pair_by_number(edit self) {
  var waiting = Map<(Int, Text), List<Int>>()
  for returned in @returned.free_clauses().reversed() {
    if @returned.is_short_item(returned) {
      place = (@returned.gaps[returned], @returned.draft.clauses[returned].number)
      waiting.get_or_insert(place, []).push(returned)
    }
  }

  for sent in @sent.free_clauses() {
    if not @sent.is_short_item(sent) { continue }
    place = (@sent.gaps[sent], @sent.draft.clauses[sent].number)
    if edit waiting.get(place) is some(rivals) and rivals.pop() is some(returned) {
      @link(sent, returned)
    }
  }
}

// Lists the clauses that are matched with each clause of the other draft.
fn Side.by_partner(self) -> Map<Int, List<Int>> {
  var found = Map<Int, List<Int>>()
  for clause, partner in @partners {
    if partner is some(other) { found.get_or_insert(other, []).push(clause) }
  }

  found
}

fn Matches.finish(self) -> Pairing {
  sent_pieces = @sent.by_partner()
  returned_pieces = @returned.by_partner()
  var placed = List<(Int, Group)>(), position = -1
  for sent, partner in @sent.partners {
    returned = partner else {
      placed.push((position, Group { sent: [sent], returned: [] }))
      continue
    }

    position = returned
    if @returned.partners[returned] != sent { continue }
    placed.push(
      (
        position,
        Group {
          sent: likeness.in_order_of(
            @returned.draft.body(returned),
            @sent.draft,
            sent_pieces[returned],
          ),
          returned: likeness.in_order_of(
            @sent.draft.body(sent),
            @returned.draft,
            returned_pieces[sent],
          ),
        },
      )
    )
  }

  for returned in @returned.free_clauses() {
    placed.push((returned, Group { sent: [], returned: [returned] }))
  }

  groups = placed.sorted_by(each => each.0).map(each => each.1)
  Pairing {
    group_of_sent: group_of(groups.map(group => group.sent), @sent.draft.clauses.size),
    group_of_returned: group_of(groups.map(group => group.returned), @returned.draft.clauses.size),
    groups,
  }
}

// Whether each clause is listed just once among the members, in the group that `groups` gives it.
pub spec fn is_partition(members: [List<Int>], groups: [Int]) -> Bool {
  (every clause, group in groups { 0 <= group < members.size and members[group].has(clause) })
    and every group, clauses in members {
      has_no_repeats(clauses) and every clause in clauses { groups.get(clause) == group }
    }
}

pub spec fn has_no_repeats(clauses: [Int]) -> Bool {
  every later in 0..clauses.size {
    every earlier in 0..later { clauses[earlier] != clauses[later] }
  }
}

// A clause that was in no group would never be compared, so that's checked on every run.
fn group_of(members: [List<Int>], clause_count: Int) -> List<Int> {
  claim result.size == clause_count and is_partition(members, result)

  var found: List<Int?> = List.filled(clause_count, none)
  for group, clauses in members {
    invariant every clause, known in found {
      if known is some(at) { 0 <= at < group and members[at].has(clause) }
    }

    invariant every at in 0..group {
      has_no_repeats(members[at])
        and every clause in members[at] { 0 <= clause < found.size and found[clause] == at }
    }

    for clause in clauses {
      if found[clause] is not none { panic("a clause is in two groups") }
      found[clause] = group
    }
  }

  found.map(group => group else panic("a clause is in no group"))
}
