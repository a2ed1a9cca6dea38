// Checks each edit against the other side's list. An edit is undisclosed until an item is found
// that describes it.
import ./allowance { Fit }
import ./announcements
import ./change_list { Item }
import ./comparison { Comparison, Edit }
import ./places { Finder, Place }
import ./statement { Repetition, Statement }
import ./wording { Sites, Wording }

// Items are given by their position in the list. `near` is the one that comes closest to naming the
// edit's clause.
pub type Verdict = disclosed(item: Int) | undisclosed(near: Int?)

// There's a verdict for each edit. `unmatched` are the items that say something changed, and that
// describe nothing which did.
pub data Outcome { verdicts: List<Verdict>, unmatched: List<Int> }

pub fn check(compared: Comparison, items: [Item]) -> Outcome {
  claim result.verdicts.size == compared.edits.size

  sent = Wording.new(compared.sent.draft)
  returned = Wording.new(compared.returned.draft)
  sites = compared.edits.map(change => Sites.new(sent, returned, change))
  checker = Checker { compared, finder: Finder.new(compared), sent, returned, sites }
  var disclosed_by = Map<Int, Int>(), named_by = Map<Int, (Int, Int)>(), matched = Set<Int>()

  // Statements that say where go first, so that the others aren't spent on the same edits.
  for wants_places in [true, false] {
    for index, item in items {
      for said in item.statements {
        named = checker.finder.named_by(said)
        if named.is_empty() == wants_places { continue }
        if checker.describes_layout(said, named) { matched.add(index) }
        in_reach = checker.in_reach(named)
        for (change, place) in in_reach.filter(_ => wants_places) {
          breadth = named[place].breadth(compared)
          if named_by.get(change) is some((narrowest, _)) and narrowest <= breadth { continue }
          named_by[change] = (breadth, index)
        }

        open = in_reach.filter(((change, _)) => wants_places or not disclosed_by.has(change))
        for change in checker.described_by(said, named, open) {
          matched.add(index)
          if not disclosed_by.has(change) { disclosed_by[change] = index }
        }
      }
    }
  }

  Outcome {
    verdicts: List.filled_by(
      compared.edits.size,
      change => if disclosed_by.get(change) is some(item) {
        Verdict.disclosed(item)
      } else {
        Verdict.undisclosed(named_by.get(change)?.1)
      },
    ),
    unmatched: List
      .filled_by(items.size, index => index)
      .filter(index => items[index].claims_change() and not matched.has(index)),
  }
}

data Checker {
  compared: read Comparison,
  finder: Finder,
  sent: read Wording,
  returned: read Wording,
  sites: [Sites],
}

// Lists each edit that's in one of the places, with the first such place. No places means anywhere.
fn Checker.in_reach(self, named: [Place]) -> List<(Int, Int)> {
  var found = List<(Int, Int)>()
  for index, change in @compared.edits {
    place = if named.is_empty() {
      0
    } else {
      named.find_where(each => each.holds(@compared, change)) else continue
    }

    found.push((index, place))
  }

  found
}

fn Checker.described_by(
  self,
  said: Statement,
  named: [Place],
  in_reach: [(Int, Int)],
) -> List<Int> {
  if said.denies_change() { return [] }
  at_sites = in_reach.filter(((_, place)) => named.is_empty() or not named[place].is_aside)
  var found = @by_wording(said, named, at_sites)
  found.extend(announcements.announced(@compared, @finder, said, in_reach.map(each => each.0)))
  if not named.is_empty()
      and said.says(
        word => word is "punctuation" | "comma" | "commas" | "semicolon" | "semicolons"
      ) {
    for (index, _) in at_sites {
      if @compared.is_punctuation(@compared.edits[index]) { found.push(index) }
    }
  }

  found
}

// Renumbering and the like need no disclosure, but an item that reports them isn't false.
fn Checker.describes_layout(self, said: Statement, named: [Place]) -> Bool {
  is_about_layout = said.says(
    word => word is "split" | "merged" | "combined" | "moved" | "reordered"
      or word.starts_with("renumber")
      or word.starts_with("reference")
  )
  is_about_layout
    and (@compared.shifts.any(
      shift => named.is_empty()
        or named.any(
          place => places.covers(@compared.sent.draft, place.sent, shift.sent[..1])
            or places.covers(@compared.returned.draft, place.returned, shift.returned[..1])
        )
    ) or (said.says(word => word.starts_with("reference")) and not @compared.renumbered.is_empty()))
}

// A description is used once in each place, for the edit whose surroundings it suits best, unless
// it says "twice", "throughout" or the like.
fn Checker.by_wording(self, said: Statement, named: [Place], in_reach: [(Int, Int)]) -> List<Int> {
  fits = @fits(said, in_reach)
  :times(times) = repetition(said, named) else return fits.map(fit => fit.change)
  subject = said.subject()
  is_located = subject.is_empty() or not named.is_empty() or times > 1
  var left = fits
    .map(fit => (fit, @relevance(subject, @compared.edits[fit.change])))
    .filter(((_, relevance)) => is_located or relevance > 0)
    .sorted_by(((fit, relevance)) => (-fit.phrases.size, fit.description, -relevance))
    .map(each => each.0)
  var found = List<Int>()
  for _ in 0..min(times, fits.size) {
    found.extend(allowance.spend(left).map(fit => fit.change))
    left.retain(fit => not found.has(fit.change))
  }

  found
}

fn repetition(said: Statement, named: [Place]) -> Repetition {
  if named.any(place => place.is_range and not place.is_aside) {
    :everywhere
  } else {
    said.repetition()
  }
}

fn Checker.fits(self, said: Statement, in_reach: [(Int, Int)]) -> List<Fit> {
  var found = List<Fit>()
  for index, description in said.descriptions {
    for (change, place) in in_reach {
      position = @sites[change].fit(description) else continue
      found.push(Fit {
        change,
        place,
        description: index,
        phrases: description.phrase_starts(),
        position,
      })
    }
  }

  found
}

// Scores a subject's words by whether they're in the edit's clause and headings, and beside it.
fn Checker.relevance(self, subject: [Text], change: Edit) -> Int {
  is_in_returned = not change.now.clauses.is_empty()
  excerpt = if is_in_returned { change.now } else { change.was }
  draft = if is_in_returned { @compared.returned.draft } else { @compared.sent.draft }
  keys = if is_in_returned { @returned.all } else { @sent.all }
  subject.sum(word => {
    is_beside = (excerpt.leading + excerpt.trailing).any(at => statement.is_related(word, keys[at]))
    is_above = draft.lineage(excerpt.clauses[0]).any(clause => {
      keys[draft.clauses[clause].first..draft.clauses[clause].end].any(
        key => statement.is_related(word, key)
      )
    })

    if is_beside { 2 } else if is_above { 1 } else { 0 }
  })
}
