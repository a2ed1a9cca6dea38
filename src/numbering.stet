// Decides whether the label at the start of a line is a clause's number, or just a figure or the
// end of a wrapped reference. A figure that was taken for a number could be changed under cover of
// renumbering, so a label has to fit both the numbers around it and the sentence before it.
//
// Each shape of label has its own rule. They all start with the line above, since a heading such as
// "Spare parts" ends as a wrapped sentence does.
part of draft

// `placement` is where it would go as a clause, and `later` has the labels of the lines below.
data Candidate { label: read Label, placement: read Placement, line: [Word], later: [Label?] }

fn Candidate.is_in_order(self) -> Bool { @placement.fit is :next | :first }

fn Candidate.is_alone(self) -> Bool { @line.size == @label.size }

fn Candidate.starts_sentence(self) -> Bool {
  @line.get(@label.size) is some(word) and (word.is_capitalized() or word.text is "\"" | "[")
}

// Returns where the new clause goes, or none if the label is only some of the line's words.
fn Reader.place_number(
  self,
  label: Label,
  line: [Word],
  above: [Word],
  later: [Label?],
) -> Placement? {
  next_number = if label.shape is :item(_) { next_label(later)?.number else "" } else { "" }
  placement = @outline.place(label, next_number)
  candidate = Candidate { label, placement, line, later }
  is_number = match label.shape {
    :attachment | :part | :article => @starts_division(candidate, above)
    :item(_) => @starts_item(candidate, above) and not @is_bracketed_figure(candidate, next_number)
    :decimal(parts) => @starts_clause(candidate, parts, above)
  }

  if not is_number { return none }
  is_doubtful = label.shape is :decimal(parts) and @is_doubtful(candidate, parts)
  if is_doubtful { Placement { ..placement, fit: :stray } } else { placement }
}

// The rule for a schedule, a part or an article.
fn Reader.starts_division(self, candidate: Candidate, above: [Word]) -> Bool {
  is_headed = may_run_on(above)
    and headings.ends_in_heading(@last_words())
    and @outline.is_inside_last(candidate.placement)
  lead: [Word] = if is_headed { [] } else { above }
  not invites_number(lead)
    and not @is_defined_term(candidate.line, lead)
    and not @is_listed_reference(candidate)
    and (not runs_on(lead) or candidate.is_alone())
}

// In a table of definitions, "Part" may be the term and "A Spare Part" its meaning.
fn Reader.is_defined_term(self, line: [Word], lead: [Word]) -> Bool {
  line[0].ends_cell
    and lower_at(line, 1) == "a"
    and line.size > 3
    and not line[1].ends_cell
    and @starts_definition(line, lead)
}

// After a lead-in or another of its kind, "Schedule 1 (Fees)" is one of a list of references.
fn Reader.is_listed_reference(self, candidate: Candidate) -> Bool {
  vocabulary.is_reference_noun(candidate.line[0].lower)
    and lower_at(candidate.line, candidate.label.size) == "("
    and lower_at(@draft.words, @draft.words.size - 1) is ":" | ";" | "," | ")" | "and" | "or"
}

// The rule for a mark such as "(a)".
fn Reader.starts_item(self, candidate: Candidate, above: [Word]) -> Bool {
  fit = candidate.placement.fit
  is_headed = may_run_on(above)
    and headings.ends_in_heading(@last_words())
    and fit == :first
    and starts_second_item(candidate.later)
  lead: [Word] = if is_headed { [] } else { above }
  if invites_number(lead) { return fit == :next and not ends_in_reference(lead) }
  if runs_on(lead) {
    return fit == :next or (fit == :first and candidate.starts_sentence())
  }

  // In "(1) this, and" followed by "(2) that", both are inside one sentence.
  is_inline = lower_at(lead, lead.size - 1) is "and" | "or"
    and @draft.words.last_items(60).any(word => word.is_item_mark())
  candidate.is_in_order() or (candidate.label.is_marked and not is_inline)
}

// Whether a line starts with the "(1)" of "within One (1) Business Day". With just the number
// before it or just the unit after, it's an item if the list bears that out.
fn Reader.is_bracketed_figure(self, candidate: Candidate, next_number: Str) -> Bool {
  mark = candidate.line[0]
  if not mark.is_item_mark() or @draft.clauses.is_empty() { return false }
  value = mark.text[1..mark.text.size - 1].to_int() else return false
  before = @last_words().last_items(8)
  key = figures.keys(before).last() else ""
  is_spelled = figures.is_figure(key) and before[before.size - 1].text[0].is_letter()
  has_unit = units.is_known(lower_at(candidate.line, 1))
  if is_spelled and has_unit { return true }

  is_next = candidate.placement.fit == :next and next_number != mark.text
  if is_spelled and headings.is_prose(before) { return key == "={value}" or not is_next }
  (is_spelled or has_unit) and not is_next and next_number != "({value + 1})"
}

// The rule for a number such as "4" or "4.2".
fn Reader.starts_clause(self, candidate: Candidate, parts: [Int], above: [Word]) -> Bool {
  is_headed = may_run_on(above) and @shows_heading_above(candidate, parts)
  lead: [Word] = if is_headed { [] } else { above }
  not invites_number(lead)
    and not @is_listed_reference(candidate)
    and @suits_text(candidate, parts, lead)
    and not @is_quantity(candidate, parts, lead)
}

// Whether the line above is a heading, though it ends as if its sentence ran on. A number that's in
// order needs two signs of that, and one after a gap needs three.
fn Reader.shows_heading_above(self, candidate: Candidate, parts: [Int]) -> Bool {
  if is_ruled_out(parts, candidate.later) { return false }
  is_heading = headings.ends_in_heading(@last_words())
  is_inside = @outline.is_inside_last(candidate.placement)
  is_opening = candidate.starts_sentence() or candidate.line.last()?.text == ":"
  is_borne_out = @is_borne_out(parts, candidate.later)
  match candidate.placement.fit {
    :next | :first => [is_inside, is_opening, is_heading or is_borne_out].count(sign => sign) >= 2
    :later => is_heading and is_opening and (is_inside or is_borne_out)
    :stray => false
  }
}

// The more a number looks like part of a sentence, the better it has to fit the numbering.
fn Reader.suits_text(self, candidate: Candidate, parts: [Int], lead: [Word]) -> Bool {
  (is_opening, is_in_order) = (candidate.starts_sentence(), candidate.is_in_order())
  may_be_cited = runs_on(lead) or lookalikes.ends_in_noun(lead)
  if not candidate.label.is_marked { return is_opening and is_in_order and not @marks_top_numbers }
  if candidate.is_alone() { return is_in_order and not may_be_cited }
  if may_be_cited { return is_opening and is_in_order }
  is_opening or is_in_order or (candidate.placement.fit == :later and parts.size > 1)
}

// Whether the 1.2 of "1.2 Hours" counts hours. It's a clause's number after a whole sentence or a
// heading, or if the next number bears it out.
fn Reader.is_quantity(self, candidate: Candidate, parts: [Int], lead: [Word]) -> Bool {
  if not candidate.label.may_be_quantity { return false }
  fit = candidate.placement.fit
  is_bare = labels.is_only_quantity(candidate.line)
  if fit == :stray or (fit == :later and is_bare) or is_ruled_out(parts, candidate.later) {
    return true
  }

  if not is_bare and @is_borne_out(parts, candidate.later) { return false }
  if not candidate.label.is_marked or runs_on(lead) { return true }
  last = @draft.clauses.last() else return false
  if headings.is_finished(@last_words()) { return false }

  // A short paragraph may be the cell before it.
  is_sentence = not is_bare and candidate.line.last()?.text is some("." | ":")
  not (headings.ends_in_heading(@last_words()) and (last.number != "" or is_sentence))
}

// Any figure fits after a gap in the numbering. So such a number has to be borne out by the next
// one, or else come soon after the last, and not in the middle of a sentence or a table. One that's
// doubtful still starts a clause, but is compared as a word too.
fn Reader.is_doubtful(self, candidate: Candidate, parts: [Int]) -> Bool {
  if candidate.placement.fit != :later { return false }
  if next_sure_decimal(candidate.later) is some(next) and @outline.bears_out(parts, next) {
    return false
  }

  candidate.label.may_be_quantity or @outline.is_leap(parts) or not @is_at_break(parts)
}

// Whether the text so far ends with a whole sentence or item, or with a heading. The clause that a
// number would be straight under counts as one, whatever its words.
fn Reader.is_at_break(self, parts: [Int]) -> Bool {
  last = @draft.clauses.last() else return true
  body = @last_words()
  is_heading =
    labels.steps(last.number) == copy parts[..parts.size - 1] or headings.is_all_capitalized(body)
  headings.is_finished(body) or (is_heading and not headings.is_lead_in(body))
}

// Whether the next number is under this one, or only fits because of it.
fn Reader.is_borne_out(self, parts: [Int], later: [Label?]) -> Bool {
  next = next_decimal(later) else return false
  next == parts + [labels.step] or @outline.bears_out(parts, next)
}

// Whether the next number is this one again, or one that has to come before it.
fn is_ruled_out(parts: [Int], later: [Label?]) -> Bool {
  next_decimal(later) is some(next) and not outline.may_follow(parts, next)
}

// Returns the next number that isn't an item's, unless a schedule or the like comes first.
fn next_decimal(later: [Label?]) -> List<Int>? {
  next = try try later.first_where(each => each is some(label) and label.shape is not :item(_))
  if next.shape is :decimal(parts) { parts } else { none }
}

// Unlike `next_decimal`, this looks past a schedule's heading, and past what may be a quantity, so
// that one cell of a table doesn't vouch for another.
fn next_sure_decimal(later: [Label?]) -> List<Int>? {
  next = try try later.first_where(
    each => each is some(label) and label.shape is :decimal(_) and not label.may_be_quantity
  )
  if next.shape is :decimal(parts) { parts } else { none }
}

fn next_label(later: [Label?]) -> Label? {
  try later.first_where(each => each?.may_be_quantity == false)
}

fn starts_second_item(later: [Label?]) -> Bool {
  next_label(later)?.shape is some(:item(readings)) and readings.any(reading => reading.1 == 2)
}

// Whether a line ends in any of the ways that count against a number on the next.
fn may_run_on(line: [Word]) -> Bool {
  runs_on(line) or invites_number(line) or lookalikes.ends_in_noun(line)
}

// Whether the next line is likely to go on with a figure or a reference.
fn invites_number(line: [Word]) -> Bool {
  last = lower_at(line, line.size - 1)
  ends_in_reference(line)
    or last is "£" | "$" | "€"
    or (runs_on(line) and last is "to" | "of" | "at" | "by" | "in")
}

// Whether a line ends as "clause" and "clauses 4.1 and" do. A heading such as "Delivery Schedule"
// doesn't.
fn ends_in_reference(line: [Word]) -> Bool {
  last = lower_at(line, line.size - 1)
  if last is "and" | "or" | "," {
    line.get(line.size - 2) is some(before)
      and (before.starts_with_digit() or before.is_item_mark())
  } else {
    vocabulary.is_reference_noun(last) and (line.size > 6 or runs_on(line[..line.size - 1]))
  }
}
