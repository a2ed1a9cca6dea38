// Works out which clauses a statement in the list is about. Its numbers may be those of either
// draft, since firms differ on that.
import ./citations { Citation }
import ./comparison { Comparison, Edit }
import ./draft { Draft }
import ./glossary { Term }
import ./references { Index }
import ./statement { Statement }

// The clauses that one number or one term stands for in each draft.
pub data Place {
  sent: List<Int>,
  returned: List<Int>,
  is_range: Bool = false,
  is_aside: Bool = false,
}

pub fn Place.holds(self, compared: Comparison, change: Edit) -> Bool {
  covers(compared.sent.draft, @sent, change.was.clauses)
    or covers(compared.returned.draft, @returned, change.now.clauses)
}

// How many clauses it takes in.
pub fn Place.breadth(self, compared: Comparison) -> Int {
  max(
    @sent.sum(root => compared.sent.draft.clauses[root].subtree_end - root),
    @returned.sum(root => compared.returned.draft.clauses[root].subtree_end - root),
  )
}

pub fn covers(draft: Draft, roots: [Int], clauses: [Int]) -> Bool {
  not clauses.is_empty() and clauses.all(clause => roots.any(root => draft.contains(root, clause)))
}

type Lookup { draft: read Draft, index: Index, terms: Map<List<Text>, Term> }

fn Lookup.new(draft: Draft) -> Lookup {
  Lookup { draft, index: Index.new(draft), terms: glossary.terms(draft) }
}

// Unless the clause `is_whole`, an item that's lettered inside a paragraph stands for the
// paragraph.
fn Lookup.clauses(self, citation: Citation, at: Int, is_whole: Bool) -> List<Int> {
  cited = citation.cited[at]
  var found = @index.resolve(@draft, citation, cited.number, none)

  if found.is_empty() and not is_whole and cited.number.cut_last('(') is (stem, some(mark)) {
    found = @index.resolve(@draft, citation, stem, none)
      .filter(clause => @draft.body(clause).any(word => word.text == "({mark}"))
  }

  if cited.ends_range
      and found.first() is some(end)
      and @index.resolve(@draft, citation, citation.cited[at - 1].number, none).first()
        is some(start) {
    for middle in start + 1..end {
      if not @draft.contains(middle, end) { found.push(middle) }
    }
  }

  found
}

pub type Finder { sent: Lookup, returned: Lookup }

pub fn Finder.new(compared: Comparison) -> Finder {
  Finder { sent: Lookup.new(compared.sent.draft), returned: Lookup.new(compared.returned.draft) }
}

// Returns the clauses that are cited as a whole.
pub fn Finder.cited_whole(self, citations: [Citation]) -> List<Place> {
  claim if citations.is_empty() { result.is_empty() }

  @cited(citations, true)
}

fn Finder.cited(self, citations: [Citation], is_whole: Bool) -> List<Place> {
  claim if citations.is_empty() { result.is_empty() }

  citations
    .filter(citation => not citation.is_qualifier)
    .flat_map(citation => List.filled_by(citation.cited.size, at => Place {
      sent: @sent.clauses(citation, at, is_whole),
      returned: @returned.clauses(citation, at, is_whole),
      is_range: citation.cited[at].ends_range,
      is_aside: citation.is_aside,
    }))
}

// A named definition is narrower than the clause that it's in, so it wins.
pub fn Finder.named_by(self, said: Statement) -> List<Place> {
  if said.terms.is_empty() { return @narrowed(@cited(said.about(), false)) }
  said.terms.map(stems => Place {
    sent: @sent.terms.get(stems)?.roots else [],
    returned: @returned.terms.get(stems)?.roots else [],
  })
}

// In "clause 2.1: changed in clause 2", the change is in 2.1 alone. Asides go last, since an edit
// belongs to the first place that holds it.
fn Finder.narrowed(self, named: [Place]) -> List<Place> {
  named
    .map(place => Place {
      ..place,
      is_aside: place.is_aside
        or (not place.is_range and named.any(inner => @is_inside(inner, place))),
    })
    .sorted_by(place => place.is_aside)
}

fn Finder.is_inside(self, inner: Place, outer: Place) -> Bool {
  not inner.is_aside
    and ((inner.sent != outer.sent and covers(@sent.draft, outer.sent, inner.sent))
      or (inner.returned != outer.returned
        and covers(@returned.draft, outer.returned, inner.returned)))
}
