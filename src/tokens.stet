// Gives each word and reference a token, in terms that both drafts share.
import ./comparison { TokenPair, Version }
import ./draft { Draft }
import ./pairing { Group }
import ./ranges { Range }
import ./redline { Coverage, Covered, Target, Token }
import ./references

// All that a token depends on.
pub data Paired { sent: read Version, returned: read Version, groups: [Group] }

pub fn Paired.sent_token(self, at: Int) -> Token { @token(@sent, at, group => group.sent) }

pub fn Paired.returned_token(self, at: Int) -> Token {
  @token(@returned, at, group => group.returned)
}

pub fn Paired.is_redirected(self, pair: TokenPair) -> Bool {
  redline.is_redirected(@sent_token(pair.sent), @returned_token(pair.returned))
}

// A range that reads the same is one reference, which goes by its first number.
pub fn Paired.whole_reference(self, pair: TokenPair) -> TokenPair {
  if @ranges(pair) is some((was, now)) and was.numbers == now.numbers {
    TokenPair { sent: was.word, returned: now.word }
  } else {
    pair
  }
}

// Returns the range that a reference is an end of, if it's one in both drafts.
pub fn Paired.ranges(self, pair: TokenPair) -> (Range, Range)? {
  (try @sent.references[pair.sent].range, try @returned.references[pair.returned].range)
}

fn Paired.token(self, version: Version, at: Int, members: fn(Group) -> List<Int>) -> Token {
  claim match version.references.get(at) {
    none => result.target is none
      and not result.may_renumber
      and version.draft.words.get(at)?.text == result.text
    some(reference) => result.text == version.token_text(at)
      and (result.range is none) == (reference.range is none)
      and (not result.may_renumber or (reference.is_certain and not reference.targets.is_empty()))
      and result.target is some(target)
      and has_groups_of(version, reference.targets, target)
  }

  // Without this, code that never let a reference be renumbered would meet every other claim.
  claim if version.references.get(at) is some(reference)
      and reference.is_certain
      and not reference.targets.is_empty()
      and reference.range is none {
    result.may_renumber
  }

  draft = version.draft
  reference = version.references.get(at) else return Token { text: draft.words[at].text }
  groups = reference.targets.map(clause => {
    group = version.group_of[clause]
    (group, members(@groups[group]).all(member => draft.contains(clause, member)))
  })

  // Two readings that exchange their clauses have both changed.
  target = Target {
    groups: if reference.has_readings { groups } else { groups.sorted() },
    opening: reference.opening,
  }

  range = reference.range.map(each => @coverage(version, each, target, members))
  Token {
    text: version.token_text(at),
    may_renumber: reference.is_certain and not groups.is_empty() and range?.lasting.groups != [],
    target,
    range,
  }
}

spec fn has_groups_of(version: Version, clauses: [Int], target: Target) -> Bool {
  (every clause in clauses {
    any found in target.groups { version.group_of.get(clause) == found.0 }
  })
    and (every found in target.groups {
      any clause in clauses { version.group_of.get(clause) == found.0 }
    })
}

fn Paired.coverage(
  self,
  version: Version,
  range: Range,
  target: Target,
  members: fn(Group) -> List<Int>,
) -> Coverage {
  var groups = @counted(version, range).map(clause => version.group_of[clause]).sorted()
  groups.dedup()
  all = groups.map(
    group => (group, members(@groups[group]).all(member => range.has(version.draft, member)))
  )

  lasting = all.filter(
    ((group, _)) => not @groups[group].sent.is_empty() and not @groups[group].returned.is_empty()
  )
  items = range.items.sorted()
  lasting_items =
    items.filter(item => lasting.any(((group, _)) => @keeps_item(@groups[group], item)))
  end: Target? = if range.may_be_pair { target } else { none }
  Coverage {
    numbers: range.numbers,
    all: Covered { groups: all, items, end },
    lasting: Covered { groups: lasting, items: lasting_items, end },
  }
}

// Whether an item is lettered inside one of a group's paragraphs in both drafts.
fn Paired.keeps_item(self, group: Group, item: Str) -> Bool {
  has_item(@sent.draft, group.sent, item) and has_item(@returned.draft, group.returned, item)
}

fn has_item(draft: Draft, clauses: [Int], item: Str) -> Bool {
  clauses.any(clause => references.inline_items(draft, clause).any(each => each.opening == item))
}

// Returns a range's clauses, apart from text that has a number in neither draft. That falls under
// whatever clause is before it, as signatures do under the last.
pub fn Paired.counted(self, version: Version, range: Range) -> List<Int> {
  range.clauses(version.draft).filter(clause => {
    group = @groups[version.group_of[clause]]
    group.sent.any(member => @sent.draft.clauses[member].number != "")
      or group.returned.any(member => @returned.draft.clauses[member].number != "")
  })
}
