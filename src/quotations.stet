// Finds the sent paragraphs that an entry could be about, going by the words that it quotes.
import ./comparison { Comparison, Edit, Excerpt }
import ./naming
import ./report

// `holders` names the numbered clause above each sent one. `positions` has where each word is under
// each of those names, in the clauses that an entry may name by a line. `found` is a cache.
pub type Index {
  compared: read Comparison,
  holders: List<Text>,
  positions: Map<(Text, Text), List<Int>>,
  found: Map<(Text, Text), Frozen<List<Int>>> = Map(),
}

pub fn Index.new(compared: Comparison) -> Index {
  draft = compared.sent.draft
  holders = List.filled_by(draft.clauses.size, clause => naming.holder_name(draft, clause))
  var positions = Map<(Text, Text), List<Int>>()
  for at, clause in draft.clauses {
    // A numbered clause is named by a line too, where a paragraph was split off it.
    pieces = compared.groups[compared.sent.group_of[at]].returned
    if naming.is_named_by_line(draft, at)
        or pieces.any(piece => naming.is_named_by_line(compared.returned.draft, piece)) {
      for word in clause.first..clause.end {
        positions.get_or_insert((holders[at], draft.words[word].text), []).push(word)
      }
    }
  }

  Index { compared, holders, positions }
}

// Returns the sent clause of each spot that would be quoted as a rewording is, in order.
pub fn Index.sources(edit self, change: Edit) -> Frozen<List<Int>> {
  draft = @compared.sent.draft
  own = change.was.clauses[0]
  quoted = (change.was.leading + change.was.changed + change.was.trailing).filter(
    at => draft.owners[at] == own
  )
  key = (@holders[own], @quotation(own, quoted))
  if not @found.has(key) { @found[key] = Frozen.of(@search(own, quoted)) }
  @found[key]
}

fn Index.search(self, own: Int, quoted: [Int]) -> List<Int> {
  draft = @compared.sent.draft
  rarest = quoted.min_by(at => @spots(own, at).size) else return [own]
  wanted = @quotation(own, quoted)
  @spots(own, rarest).filter_map(spot => {
    shift = spot - rarest
    clause = draft.owners[spot]
    has_words = quoted.all(
      at => draft.owners.get(at + shift) == clause
        and draft.words[at + shift].text == draft.words[at].text
    )
    if has_words and @quotation(clause, quoted.map(at => at + shift)) == wanted {
      clause
    } else {
      none
    }
  })
}

// Where else a word of a clause is, under the same name.
fn Index.spots(self, clause: Int, at: Int) -> [Int] {
  key = (@holders[clause], @compared.sent.draft.words[at].text)
  if @positions.get(key) is some(all) { all } else { [] }
}

// This shows whether the words start or end their clause, too.
fn Index.quotation(self, clause: Int, quoted: [Int]) -> Text {
  excerpt = Excerpt { clauses: [clause], leading: quoted, changed: [], trailing: [] }
  report.quote(@compared.sent, excerpt, "", "").replace(" ", "")
}
