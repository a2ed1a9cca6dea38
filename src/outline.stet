// Tracks the clauses that are open while a draft is read, and decides where the next one goes.
import ./labels { Label, step }
import ./words { Counting }

pub data ItemStyle { counting: Counting, is_upper: Bool }

pub type Level =
  | heading(rank: Int)  // an attachment, a part or an article, from the outermost
  | decimal(List<Int>)
  | item(style: ItemStyle, position: Int)
  | definition
  | paragraph
  | bullet

// How a label fits the numbers before it: as the very next, as the first of a list, after a gap,
// or not at all.
pub type Fit = next | first | later | stray

// `depth` is how many of the open clauses stay open, as the new one's ancestors.
pub data Placement { level: Level, depth: Int, fit: Fit }

data Open { clause: Int, level: Level }

// `last_stray` lets the numbering pick up again after a jump, as when a clause is moved and keeps
// its number.
pub type Outline {
  open: List<Open> = [],
  last_decimal: List<Int> = [],
  last_stray: List<Int>? = none,
}

pub fn Outline.new() -> Outline { Outline {} }

// Opens a clause, and returns its parent.
pub fn Outline.enter(edit self, clause: Int, placement: Placement) -> Int? {
  @open.truncate(placement.depth)
  parent = @open.last()?.clause
  @open.push(Open { clause, level: placement.level })
  if placement.level is :decimal(parts) {
    @last_stray = if placement.fit == :stray { parts } else { none }
    if placement.fit != :stray { @last_decimal = parts }
  }

  if placement.level is :heading(0) { @last_decimal = [] }
  parent
}

// `next_item` is the number of the next item in the draft, which tells "(i)" the letter from "(i)"
// the numeral.
pub fn Outline.place(self, label: Label, next_item: Str) -> Placement {
  match label.shape {
    :attachment => @place_heading(0)
    :part => @place_heading(1)
    :article => @place_heading(2)
    :decimal(parts) => {
      depth = @depth_while(level => match level {
        :heading(_) => true
        :decimal(outer) => outer.size < parts.size and parts.starts_with(outer)
        else => false
      })

      resumes = @last_stray is some(stray) and decimal_fit(stray, parts) == :next
      fit: Fit = if resumes { :next } else { decimal_fit(@last_decimal, parts) }
      Placement { level: :decimal(parts), depth, fit }
    }
    :item(readings) => {
      is_upper = label.number != label.number.lower_ascii()
      is_numeral = label.number.lower_ascii() == "(i)" and next_item.lower_ascii() == "(ii)"
      readings
          .filter(((counting, _)) => counting == :romans or not is_numeral)
          .map(((counting, position)) => @place_item(ItemStyle { counting, is_upper }, position))
          .min_by(placement => (Int(placement.fit), -placement.depth))
        else panic("an item has a reading")
    }
  }
}

// Whether the number `next` only fits because of one that came after a gap.
pub fn Outline.bears_out(self, parts: [Int], next: [Int]) -> Bool {
  decimal_fit(parts, next) == :next and decimal_fit(@last_decimal, next) is :later | :stray
}

// Whether a new clause would be straight under the last one.
pub fn Outline.is_inside_last(self, placement: Placement) -> Bool { placement.depth == @open.size }

// Whether a new clause comes after another in the same list.
pub fn Outline.has_sibling(self, placement: Placement) -> Bool {
  @open.get(placement.depth)?.level is some(:decimal(_) | :item(_, _) | :bullet)
}

// Places the heading or lead-in of a clause that has a sibling. It goes beside a clause with a
// decimal number. An item goes under it, so it goes beside the lead-in that the list had.
pub fn Outline.place_opener(self, next: Placement) -> Placement {
  has_lead_in = next.level is not :decimal(_) and @open.get(next.depth - 1)?.level == :paragraph
  Placement {
    level: :paragraph,
    depth: if has_lead_in { next.depth - 1 } else { next.depth },
    fit: :next,
  }
}

// Whether the number `next` could come after another.
pub fn may_follow(parts: [Int], next: [Int]) -> Bool {
  parts != next and decimal_fit(parts, next) != :stray
}

// Whether a number leaves out ten or more, as 4.50 does after 4.1.
pub fn Outline.is_leap(self, parts: [Int]) -> Bool {
  shared = @last_decimal.common_prefix(parts).size
  if @last_decimal.is_empty() { return parts[1..].any(part => part != step) }
  parts[shared] - (@last_decimal.get(shared) else 0) > 10 * step
}

// A paragraph that starts in lower case after a list finishes the sentence that led into the list.
pub fn Outline.place_paragraph(self, continues_sentence: Bool) -> Placement {
  var depth = @depth_while(level => level is not :bullet)
  if depth > 0 and @open[depth - 1].level is :paragraph {
    depth -= 1
  } else if depth > 0 and continues_sentence and @open[depth - 1].level is :item(_, _) {
    depth -= 1
    if depth > 0 and @open[depth - 1].level is :paragraph { depth -= 1 }
  }

  Placement { level: :paragraph, depth, fit: :next }
}

// Definitions with no numbers are siblings, and each holds the items and paragraphs after it.
pub fn Outline.place_definition(self) -> Placement {
  depth = @depth_while(level => level is not :definition | :bullet)
  Placement { level: :definition, depth, fit: :next }
}

pub fn Outline.place_bullet(self) -> Placement {
  Placement { level: :bullet, depth: @depth_while(level => level is not :bullet), fit: :next }
}

fn Outline.depth_while(self, stays_open: fn(Level) -> Bool) -> Int {
  @open.find_where(open => not stays_open(open.level)) else @open.size
}

fn Outline.place_heading(self, rank: Int) -> Placement {
  depth = @depth_while(level => level is :heading(outer) and outer < rank)
  Placement { level: :heading(rank), depth, fit: :later }
}

fn Outline.place_item(self, style: ItemStyle, position: Int) -> Placement {
  level = Level.item(style, position)
  for depth, open in reverse @open {
    :item(open_style, last) = open.level else continue
    if open_style != style { continue }
    fit: Fit = if position == last + 1 {
      :next
    } else if position == 1 {
      :first
    } else if last < position <= last + 3 {
      :later
    } else {
      :stray
    }

    return Placement { level, depth, fit }
  }

  fit: Fit = if position == 1 { :first } else if position <= 3 { :later } else { :stray }
  Placement { level, depth: @depth_while(outer => outer is not :bullet), fit }
}

fn decimal_fit(last: [Int], parts: [Int]) -> Fit {
  shared = last.common_prefix(parts).size
  if parts.all(part => part == step) and parts != last and shared == 0 { return :first }
  if last.is_empty() { return :later }
  if shared == parts.size {
    return if parts == [step] { :first } else { :stray }
  }

  gain = parts[shared] - (last.get(shared) else 0)
  starts_lists = parts[shared + 1..].all(part => part == step)
  if gain <= 0 { return :stray }
  if gain <= step and starts_lists { return :next }
  if gain <= step or starts_lists { :later } else { :stray }
}
