// Takes a heading or lead-in with no number out of the clause before it, as "The Buyer shall:" has
// to be taken out of the last item of the Seller's list. It's found by its words and not by its
// line breaks, so rewrapping makes no difference.
part of draft

// Starts a numbered clause or an item, after any opener that the text so far ends with.
fn Reader.start_listed(edit self, placement: Placement, line: Int) -> Int {
  first = @opener_start(placement) else return @start(placement, line)
  opener = @outline.place_opener(placement)
  if first == @draft.clauses[@draft.clauses.size - 1].first {
    @lift_last(opener)
  } else {
    @split_last(first, opener)
  }

  @draft.clauses[@draft.clauses.size - 1].is_opener = true
  depth = if placement.level is :decimal(_) { opener.depth } else { opener.depth + 1 }
  @start(Placement { ..placement, depth }, line)
}

// Returns the position of an opener's first word. A list that starts again at (a) takes whatever
// sentence is before it. Anything else needs a caption that comes after a whole sentence.
fn Reader.opener_start(self, next: Placement) -> Int? {
  starts_again = next.level is :item(_, _) and next.fit == :first
  goes_on = next.fit is :next | :later and next.level is not :heading(_)
  if not (starts_again or goes_on) or not @outline.has_sibling(next) { return none }

  last = @draft.clauses.size - 1
  clause = @draft.clauses[last]
  body = @draft.body(last)
  is_lead_in = starts_again or body.last()?.text == ":"
  if @draft.is_plain_paragraph(last) {
    is_whole = is_lead_in or headings.is_title(body)
    follows_sentence = headings.ends_in_stop(@draft.body(last - 1))
    if starts_again or (is_whole and follows_sentence) { return clause.first }
  }

  // The dot of a number that's compared as a word ends no sentence.
  number_size = if clause.label == "" { labels.read_label(body)?.size else 0 } else { 0 }
  start = number_size + try last_sentence(body[number_size..], is_lead_in)
  if is_lead_in or headings.is_run_in_title(body[start..]) { clause.first + start } else { none }
}

// Returns where the last of several sentences starts. A lead-in may also come after an item's ";
// and".
fn last_sentence(text: [Word], is_lead_in: Bool) -> Int? {
  for at in reverse 1..text.size {
    if not text[at].follows_space or text[at].lower is "and" | "or" { continue }
    stop = if text[at - 1].text is "\"" | "'" | ")" | "]" | "and" | "or" { at - 2 } else { at - 1 }
    if stop >= 0 and (words.ends_sentence(text, stop) or (is_lead_in and text[stop].text == ";")) {
      return at
    }
  }

  none
}

// Gives the last clause another place in the tree.
fn Reader.lift_last(edit self, placement: Placement) {
  last = @draft.clauses.size - 1
  for outer in @draft.lineage(last) { @draft.clauses[outer].subtree_end = last }

  @draft.clauses[last].parent = @outline.enter(last, placement)
  for outer in @draft.lineage(last) { @draft.clauses[outer].subtree_end = last + 1 }
}

// Makes a new clause of the last one's words from `first` on.
fn Reader.split_last(edit self, first: Int, placement: Placement) {
  require @draft.clauses.last() is some(last) and last.first <= first <= last.end

  rest = @draft.words.split_off(first)
  @draft.owners.truncate(first)
  @draft.clauses[@draft.clauses.size - 1].end = first
  _ = @start(placement, @draft.lines[first])
  @add_words(rest)
}
