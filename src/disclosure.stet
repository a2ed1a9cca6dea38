// Checks each edit against the other side's list. An edit is undisclosed until an item is found
// that describes it.
import ./allowance { Fit }
import ./announcements
import ./change_list { Item }
import ./comparison { Comparison, Edit, Version }
import ./descriptions { add_verbs, delete_verbs, move_verbs }
import ./places { Finder, Place }
import ./statement { Repetition, Statement }
import ./wording { Sites, Wording }
import ./words { Word }

// Items are given by their position in the list. `near` is the one that comes closest to naming the
// edit's clause.
pub type Verdict = disclosed(item: Int) | undisclosed(near: Int?)

// There's a verdict for each edit. `unmatched` are the items that say something changed, and that
// describe nothing which did.
pub data Outcome { verdicts: List<Verdict>, unmatched: List<Int> }

pub fn check(compared: Comparison, items: [Item]) -> Outcome {
  claim result.verdicts.size == compared.edits.size

  // An edit is only disclosed by an item with a statement that describes it.
  claim every change, verdict in result.verdicts {
    if verdict is :disclosed(item) {
      is_described(
        Checker.new(
          compared,
          Wording.new(compared.sent.draft),
          Wording.new(compared.returned.draft),
        ),
        items,
        item,
        change,
      )
    }
  }

  sent = Wording.new(compared.sent.draft)
  returned = Wording.new(compared.returned.draft)
  Checker.new(compared, sent, returned).check(items)
}

spec fn is_described(checker: Checker, items: [Item], item: Int, change: Int) -> Bool {
  items.get(item) is some(found) and any said in found.statements {
    describes(checker, said, checker.finder.named_by(said), change)
  }
}

// The statement isn't a denial, and the edit is in a place that it names, if it names any. It
// either gives the edit's words, or announces it, or says that punctuation was changed and that's
// all.
spec fn describes(checker: Checker, said: Statement, named: [Place], index: Int) -> Bool {
  opaque
  change = checker.compared.edits.get(index) else return false
  is_near = named.is_empty() or any place in named { lies_in(checker.compared, change, place) }
  is_there = named.is_empty() or any place in named {
    not place.is_aside and lies_in(checker.compared, change, place)
  }

  is_punctuation =
    checker.compared.is_punctuation(change) returns _ and checker.compared.is_punctuation(change)
  said.denies_change() returns _
    and not said.denies_change()
    and ((is_there and gives_words(checker, said, index))
      or (is_near and announcements.is_announced(checker.compared, said, index))
      or (is_there
        and not named.is_empty()
        and is_punctuation
        and says_punctuation(said) returns _
        and says_punctuation(said)))
}

spec fn lies_in(compared: Comparison, change: Edit, place: Place) -> Bool {
  place.holds(compared, change) returns _ and place.holds(compared, change)
}

spec fn gives_words(checker: Checker, said: Statement, index: Int) -> Bool {
  checker.sites.get(index) is some(sites) and any description in said.descriptions {
    sites.fit(description) returns _
      and sites.fit(description) is not none
      and wording.gives_changes(description, sites)
  }
}

fn Checker.new(compared: Comparison, sent: Wording, returned: Wording) -> Checker {
  claim identical(result.compared, compared) and result.sites.size == compared.edits.size
  claim if wording.is_worded(sent) and wording.is_worded(returned) {
    every index, change in compared.edits {
      wording.takes_in(result.sites[index], sent, returned, change)
    }
  }

  sites = compared.edits.map(change => Sites.new(sent, returned, change))
  Checker { compared, finder: Finder.new(compared), sent, returned, sites }
}

fn Checker.check(self, items: [Item]) -> Outcome {
  claim result.verdicts.size == @compared.edits.size
  claim every change, verdict in result.verdicts {
    if verdict is :disclosed(item) { is_described(self, items, item, change) }
  }

  var disclosed_by = Map<Int, Int>(), named_by = Map<Int, (Int, Int)>(), matched = Set<Int>()

  // Statements that say where go first, so that the others aren't spent on the same edits.
  for wants_places in [true, false] {
    invariant every known, by_item in disclosed_by { is_described(self, items, by_item, known) }

    for index, item in items {
      for said in item.statements {
        named = @finder.named_by(said)
        if named.is_empty() == wants_places { continue }
        in_reach = @in_reach(named)
        if @describes_layout(said, named, in_reach) { matched.add(index) }
        for (change, place) in in_reach.filter(_ => wants_places) {
          breadth = named[place].breadth(@compared)
          if named_by.get(change) is some((narrowest, _)) and narrowest <= breadth { continue }
          named_by[change] = (breadth, index)
        }

        open = in_reach.filter(((change, _)) => wants_places or not disclosed_by.has(change))
        for change in @described_by(said, named, open) {
          matched.add(index)
          if not disclosed_by.has(change) { disclosed_by[change] = index }
        }
      }
    }
  }

  Outcome {
    verdicts: List.filled_by(
      @compared.edits.size,
      change => if disclosed_by.get(change) is some(item) {
        Verdict.disclosed(item)
      } else {
        Verdict.undisclosed(named_by.get(change)?.1)
      },
    ),
    unmatched: List
      .filled_by(items.size, index => index)
      .filter(index => items[index].claims_change() and not matched.has(index)),
  }
}

data Checker {
  compared: read Comparison,
  finder: Finder,
  sent: read Wording,
  returned: read Wording,
  sites: List<Sites>,
}

// Lists each edit that's in one of the places, with the first such place. No places means anywhere.
fn Checker.in_reach(self, named: [Place]) -> List<(Int, Int)> {
  claim every found in result { is_in_place(self, named, found.0, found.1) }

  var found = List<(Int, Int)>()
  for index, change in @compared.edits {
    place = if named.is_empty() {
      0
    } else {
      named.find_where(each => each.holds(@compared, change)) else continue
    }

    found.push((index, place))
  }

  found
}

spec fn is_in_place(checker: Checker, named: [Place], index: Int, place: Int) -> Bool {
  checker.compared.edits.get(index) is some(change)
    and (named.is_empty()
      or (named.get(place) is some(found) and lies_in(checker.compared, change, found)))
}

fn Checker.described_by(
  self,
  said: Statement,
  named: [Place],
  in_reach: [(Int, Int)],
) -> List<Int> {
  proved require every found in in_reach { is_in_place(self, named, found.0, found.1) }
  claim every change in result { describes(self, said, named, change) }

  if said.denies_change() { return [] }
  at_sites = in_reach.filter(((_, place)) => named.is_empty() or not named[place].is_aside)
  var found = @by_wording(said, named, at_sites).map(fit => fit.change)
  found.extend(announcements.announced(@compared, @finder, said, in_reach.map(each => each.0)))
  if not named.is_empty() and says_punctuation(said) {
    marks = at_sites.filter(((index, _)) => @compared.is_punctuation(@compared.edits[index]))
    found.extend(@by_punctuation(said, marks))
  }

  found
}

fn says_punctuation(said: Statement) -> Bool {
  said.says(word => word is "punctuation" | "comma" | "commas" | "semicolon" | "semicolons")
}

// "Punctuation" covers all the edits that are only that. "Comma added" covers one in each place.
fn Checker.by_punctuation(self, said: Statement, in_reach: [(Int, Int)]) -> List<Int> {
  claim every change in result {
    any found in in_reach { found.0 == change }
  }

  if said.says(word => word == "punctuation") { return in_reach.map(each => each.0) }
  is_single = said.repetition() == :times(1)
    and not said.says(word => word is "commas" | "semicolons" or move_verbs.has(word))
  var found = List<Int>(), spent = Set<Int>()
  for (change, place) in in_reach {
    if (is_single and spent.has(place)) or not @gives_marks(said, @compared.edits[change]) {
      continue
    }

    spent.add(place)
    found.push(change)
  }

  found
}

// Whether a statement names each mark of an edit, and isn't wrong about whether it came or went.
fn Checker.gives_marks(self, said: Statement, change: Edit) -> Bool {
  (adds, deletes) =
    (said.says(word => add_verbs.has(word)), said.says(word => delete_verbs.has(word)))
  if adds != deletes and not (if adds { change.was } else { change.now }).changed.is_empty() {
    return false
  }

  (
    @compared.sent.words_at(change.was.changed) + @compared.returned.words_at(change.now.changed)
  ).all(mark => match mark.text[..] {
    "," => said.says(word => word is "comma" | "commas")
    ";" => said.says(word => word is "semicolon" | "semicolons")
    else => false
  })
}

// Renumbering and the like need no disclosure, but an item that reports them isn't false.
// "Moved" isn't about those where the clause went to another heading, unless it's a new order.
fn Checker.describes_layout(self, said: Statement, named: [Place], in_reach: [(Int, Int)]) -> Bool {
  is_about_layout = said.says(
    word => word is "split" | "merged" | "combined" | "reordered"
      or word.starts_with("renumber")
      or word.starts_with("reference")
  )
  if not (is_about_layout or said.says(word => word == "moved")) { return false }
  has_other_heading = in_reach.any(
    ((index, _)) => @compared.edits[index].move() is some(move) and move.kind != :in_ranking
  )

  @compared.shifts.any(
    shift => (is_about_layout or not has_other_heading or shift.how == :reordered)
      and (named.is_empty()
        or named.any(
          place => places.covers(@compared.sent.draft, place.sent, shift.sent[..1])
            or places.covers(@compared.returned.draft, place.returned, shift.returned[..1])
        ))
  ) or (said.says(word => word.starts_with("reference")) and not @compared.renumbered.is_empty())
}

// A description is used once in each place, for the edit whose surroundings it suits best, unless
// it says "twice", "throughout" or the like.
fn Checker.by_wording(self, said: Statement, named: [Place], in_reach: [(Int, Int)]) -> List<Fit> {
  claim every fit in result { is_true_fit(self, said, in_reach, fit) }

  // One honest item never covers a second edit with the same words, in the same place.
  claim if repetition(said, named) == :times(1) {
    every a in result {
      every b in result { not allowance.are_rivals(a, b) }
    }
  }

  fits = @fits(said, in_reach)
  :times(times) = repetition(said, named) else return fits
  subject = said.subject()
  is_located = subject.is_empty() or not named.is_empty() or times > 1
  ranked = fits
    .map(fit => (fit, @relevance(subject, @compared.edits[fit.change])))
    .filter(((_, relevance)) => is_located or relevance > 0)
    .sorted_by(((fit, relevance)) => (-fit.phrases.size, fit.description, -relevance))
  allowance.spend_times(ranked.map(each => each.0), times)
}

spec fn is_true_fit(checker: Checker, said: Statement, in_reach: [(Int, Int)], fit: Fit) -> Bool {
  in_reach.has((fit.change, fit.place))
    and checker.sites.get(fit.change) is some(sites)
    and said.descriptions.get(fit.description) is some(description)
    and sites.fit(description) returns _
    and sites.fit(description) == fit.position
    and wording.gives_changes(description, sites)
    and fit.phrases == description.phrase_starts()
}

fn repetition(said: Statement, named: [Place]) -> Repetition {
  if named.any(place => place.is_range and not place.is_aside) {
    :everywhere
  } else {
    said.repetition()
  }
}

fn Checker.fits(self, said: Statement, in_reach: [(Int, Int)]) -> List<Fit> {
  claim every fit in result { is_true_fit(self, said, in_reach, fit) }

  var found = List<Fit>()
  for index, description in said.descriptions {
    for (change, place) in in_reach {
      position = @sites[change].fit(description) else continue
      if @hides_capitals(said, @compared.edits[change]) { continue }
      found.push(Fit {
        change,
        place,
        description: index,
        phrases: description.phrase_starts(),
        position,
      })
    }
  }

  found
}

// Keys have no capitals, and "Business Days" is a defined term where "business days" isn't. So a
// word that gains or loses its capital in mid-sentence has to be given as it's now written.
fn Checker.hides_capitals(self, said: Statement, change: Edit) -> Bool {
  removed = mid_sentence(@compared.sent, change.was.changed)
  mid_sentence(@compared.returned, change.now.changed).any(
    now => removed.any(was => was.lower == now.lower and was.text != now.text)
      and not removed.any(was => was.text == now.text)
      and not said.text.any(word => word.text == now.text)
  )
}

fn mid_sentence(version: Version, positions: [Int]) -> List<Word> {
  draft = version.draft
  version.words_at(
    positions.filter(
      at => at > draft.clauses[draft.owners[at]].first and draft.words[at - 1].text != "."
    )
  )
}

// Scores a subject's words by whether they're in the edit's clause and headings, and beside it.
fn Checker.relevance(self, subject: [Text], change: Edit) -> Int {
  is_in_returned = not change.now.clauses.is_empty()
  excerpt = if is_in_returned { change.now } else { change.was }
  draft = if is_in_returned { @compared.returned.draft } else { @compared.sent.draft }
  keys = if is_in_returned { @returned.all } else { @sent.all }
  subject.sum(word => {
    is_beside = (excerpt.leading + excerpt.trailing).any(at => statement.is_related(word, keys[at]))
    is_above = draft.lineage(excerpt.clauses[0]).any(clause => {
      keys[draft.clauses[clause].first..draft.clauses[clause].end].any(
        key => statement.is_related(word, key)
      )
    })

    if is_beside { 2 } else if is_above { 1 } else { 0 }
  })
}
