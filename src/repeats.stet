// Finds the sent paragraphs that an entry could be about, going by the words that it quotes.
import ./comparison { Comparison, Edit, Excerpt }
import ./naming
import ./report

// Returns the edits whose entries could be about another sent paragraph, unless they say which.
pub fn find(compared: Comparison) -> Set<Int> {
  var found = Set<Int>(), index: Index? = none
  for at, change in compared.edits {
    if change.kind != :reworded { continue }
    own = change.was.clauses[0]
    if not (naming.is_named_by_line(compared.sent.draft, own)
        or naming.is_named_by_line(compared.returned.draft, change.now.clauses[0])) {
      continue
    }

    if index is none { index = Index.new(compared) }
    edit made = index else panic("it was just made")
    if made.has_other_source(change) { found.add(at) }
  }

  found
}

// `holders` names the numbered clause above each sent one. `positions` has where each word is under
// each of those names, in the clauses that an entry may name by a line. `found` is a cache.
type Index {
  compared: read Comparison,
  holders: List<Text>,
  positions: Map<(Text, Text), List<Int>>,
  found: Map<(Text, Text), Frozen<List<Int>>> = Map(),
}

fn Index.new(compared: Comparison) -> Index {
  draft = compared.sent.draft
  holders = List.filled_by(draft.clauses.size, clause => naming.holder_name(draft, clause))
  var positions = Map<(Text, Text), List<Int>>()
  for at, clause in draft.clauses {
    // A numbered clause is named by a line too, where a paragraph was split off it.
    pieces = compared.groups[compared.sent.group_of[at]].returned
    if naming.is_named_by_line(draft, at)
        or pieces.any(piece => naming.is_named_by_line(compared.returned.draft, piece)) {
      for word in clause.first..clause.end {
        positions.get_or_insert((holders[at], draft.words[word].text), []).push(word)
      }
    }
  }

  Index { compared, holders, positions }
}

// Where paragraphs were merged, a quotation runs on from one into the next. Another paragraph may
// then have all of its words, or just those of the edited one.
fn Index.has_other_source(edit self, change: Edit) -> Bool {
  own = change.was.clauses[0]
  quoted = change.was.leading + change.was.changed + change.was.trailing
  for part in [quoted.filter(at => @compared.sent.draft.owners[at] == own), quoted] {
    if @sources(own, part).any(clause => clause != own) { return true }
  }

  false
}

// Returns each sent clause that would be quoted as some words are, under the same name as `own`.
fn Index.sources(edit self, own: Int, quoted: [Int]) -> Frozen<List<Int>> {
  key = (@holders[own], @quotation(own, quoted))
  if not @found.has(key) { @found[key] = Frozen.of(@search(own, quoted)) }
  @found[key]
}

fn Index.search(self, own: Int, quoted: [Int]) -> List<Int> {
  draft = @compared.sent.draft
  rarest = quoted.find_min_by(at => @spots(own, at).size) else return []
  wanted = @quotation(own, quoted)
  var found = @spots(own, quoted[rarest]).filter_map(spot => {
    clause = draft.owners[spot]
    start = spot - rarest
    has_words = every nth, at in quoted {
      draft.owners.get(start + nth) == clause
        and draft.words[start + nth].text == draft.words[at].text
    }

    if has_words and @quotation(clause, List.filled_by(quoted.size, nth => start + nth)) == wanted {
      clause
    } else {
      none
    }
  })

  found.dedup()
  found
}

// Where else a word of a clause is, under the same name.
fn Index.spots(self, clause: Int, at: Int) -> [Int] {
  key = (@holders[clause], @compared.sent.draft.words[at].text)
  if @positions.get(key) is some(all) { all } else { [] }
}

// This shows whether the words start or end their clause, too.
fn Index.quotation(self, clause: Int, quoted: [Int]) -> Text {
  excerpt = Excerpt { clauses: [clause], leading: quoted, changed: [], trailing: [] }
  report.quote(@compared.sent, excerpt, "", "").replace(" ", "")
}
