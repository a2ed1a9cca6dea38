// Tells a clause's number from a figure or a reference, where the words beside it suit either. A
// heading such as "Spare parts" ends as a wrapped reference does, and "1.2 Hours of work" starts as
// a quantity does. So this goes by how the number fits those around it.
part of draft

// Whether the line above is a heading, though it ends as if its sentence ran on.
fn Reader.follows_heading(
  self,
  label: Label,
  placement: Placement,
  line: [Word],
  later: [Label?],
) -> Bool {
  is_heading = headings.ends_in_heading(@last_words())
  is_inside = @outline.is_inside_last(placement)
  match label.shape {
    :attachment | :part | :article => is_heading and is_inside
    :item(_) => is_heading and placement.fit == :first and starts_second_item(later)
    :decimal(parts) => {
      if is_ruled_out(parts, later) { return false }
      is_opening = starts_sentence(label, line) or line[line.size - 1].text == ":"
      is_borne_out = @is_borne_out(parts, later)
      match placement.fit {
        :next | :first =>
          [is_inside, is_opening, is_heading or is_borne_out].count(sign => sign) >= 2
        :later => is_heading and is_opening and (is_inside or is_borne_out)
        :stray => false
      }
    }
  }
}

// Whether the 1.2 of "1.2 Hours" counts hours. It's a clause's number after a whole sentence or a
// heading, or if the next number bears it out. `above` is empty after a heading.
fn Reader.is_quantity(
  self,
  label: Label,
  placement: Placement,
  line: [Word],
  above: [Word],
  later: [Label?],
) -> Bool {
  if not label.may_be_quantity { return false }
  :decimal(parts) = label.shape else return true
  is_bare = labels.is_only_quantity(line)
  if placement.fit == :stray
      or (placement.fit == :later and is_bare)
      or is_ruled_out(parts, later) {
    return true
  }

  if not is_bare and @is_borne_out(parts, later) { return false }
  if not label.is_marked or runs_on(above) { return true }
  last = @draft.clauses.last() else return false
  if headings.is_finished(@last_words()) { return false }

  // A short paragraph may be the cell before it.
  is_sentence = not is_bare and line[line.size - 1].text is "." | ":"
  not (headings.ends_in_heading(@last_words()) and (last.number != "" or is_sentence))
}

fn starts_sentence(label: Label, line: [Word]) -> Bool {
  line.get(label.size) is some(word) and (word.is_capitalized() or word.text is "\"" | "[")
}

// Whether the next number is under this one, or only fits because of it.
fn Reader.is_borne_out(self, parts: [Int], later: [Label?]) -> Bool {
  next = next_decimal(later) else return false
  next == parts + [labels.step] or @outline.bears_out(parts, next)
}

// Whether the next number is this one again, or one that has to come before it.
fn is_ruled_out(parts: [Int], later: [Label?]) -> Bool {
  next_decimal(later) is some(next) and not outline.may_follow(parts, next)
}

// Returns the next number that isn't an item's, unless a schedule or the like comes first.
fn next_decimal(later: [Label?]) -> List<Int>? {
  next = try try later.first_where(each => each is some(label) and label.shape is not :item(_))
  if next.shape is :decimal(parts) { parts } else { none }
}

fn next_label(later: [Label?]) -> Label? {
  try later.first_where(each => each?.may_be_quantity == false)
}

fn starts_second_item(later: [Label?]) -> Bool {
  next_label(later)?.shape is some(:item(readings)) and readings.any(reading => reading.1 == 2)
}
