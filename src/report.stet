// Writes a review as plain text, with what needs reading most at the top.
part reply

import printf
import unicode/wrapping
import ./change_list { Item }
import ./comparison { Comparison, Crossing, Edit, Excerpt, TokenPair, Version }
import ./decisions { Decided }
import ./dependence { ChangedTerm, Link, Shifted }
import ./draft { Draft }
import ./entry_words { Label }
import ./marks { Section }
import ./moves { End, Move }
import ./naming { name, titled }
import ./passages
import ./ranges { Range }
import ./references { Reference }
import ./review { Finding, Point, Review }
import ./structure { Shift }
import ./words

pub const width = 92

type Page { text: Text = "" }

// The other side wrote some of this text, so it mustn't be able to control the terminal.
fn Page.line(edit self, lead: Str, text: Str) {
  safe = printf.replace_control_chars(text)
  for at, row in wrapping.at_spaces(safe, F64(width - lead.size), word => F64(word.char_count())) {
    @text.add("{if at == 0 { copy lead } else { " ".repeat(lead.size) }}{row}\n")
  }
}

fn Page.entry(edit self, title: Str) {
  @text.add("\n")
  @line("* ", title)
}

fn Page.detail(edit self, text: Str) { @line("  ", text) }

// Adds a line of an entry. A decision is fitted by these, so each has to have a `Label`.
fn Page.labeled(edit self, label: Label, text: Str) {
  @line("  {label.text.pad_end(label.width)}", text)
}

fn Page.heading(edit self, title: Str, count: Int) {
  if count > 0 { @text.add("\n== {title} ==\n") }
}

// Adds a line as it was typed, unwrapped and with its tabs.
fn Page.verbatim(edit self, line: Str) {
  @text.add("{line.split('\t').map(piece => printf.replace_control_chars(piece)).join("\t")}\n")
}

// Returns the lines of one entry, without a mark.
pub fn entry(reviewed: Review, point: Point) -> List<Text> {
  var page = Page {}
  page.point(reviewed, point)
  page.text.trim_start().lines().map(line => copy line)
}

// There are only marks if there's a file of decisions, even an empty one.
pub fn write(reviewed: Review, decided: Decided? = none) -> Text {
  // Each finding, redirected reference and changed definition is put on the page.
  claim every finding in reviewed.findings.major
      + reviewed.findings.minor
      + reviewed.findings.disclosed {
    is_shown(finding)
  }

  claim every pair in reviewed.compared.redirected {
    any Page.redirect(_, _, shown) returned _ { shown == pair }
  }

  claim every term in reviewed.effects.terms {
    any Page.term(_, _, shown) returned _ { shown == term }
  }

  // None of them comes before an undisclosed amount, deadline or obligation that isn't accepted.
  claim before Page.finding(_, _, finding) {
    is_pressing(reviewed, decided, finding) or are_pressing_shown(reviewed, decided)
  }

  claim before Page.redirect(_, _, _) { are_pressing_shown(reviewed, decided) }
  claim before Page.term(_, _, _) { are_pressing_shown(reviewed, decided) }

  compared = reviewed.compared
  findings = reviewed.findings
  var page = Page {}
  page.summary(reviewed, decided)

  major = review.changes(findings.major)
  redirected = reviewed.references()
  minor = review.changes(findings.minor)
  prove every finding in findings.major { major.has(:change(finding)) }
  prove every finding in findings.minor { minor.has(:change(finding)) }
  prove every pair in compared.redirected { redirected.has(:reference(pair)) }
  page.section(reviewed, decided, :major, unaccepted(decided, major))
  prove are_pressing_shown(reviewed, decided)
  page.section(reviewed, decided, :redirected, unaccepted(decided, redirected))
  page.section(reviewed, decided, :minor, unaccepted(decided, minor))

  page.heading(
    "Changed definitions, and the clauses that depend on them",
    reviewed.effects.terms.size,
  )
  for term in reviewed.effects.terms { page.term(compared, term) }
  page.heading("Same words, but the meaning may have shifted", reviewed.effects.shifted.size)
  for shifted in reviewed.effects.shifted { page.entry(shift_in_meaning(compared, shifted)) }

  accepted = (major + redirected + minor).filter(point => is_accepted(decided, point))
  page.section(reviewed, decided, :accepted, accepted)
  page.section(reviewed, decided, :disclosed, review.changes(findings.disclosed))
  if decided is some(all) { page.unfitted(all) }

  page.heading("Items in the list that describe no change that was found", reviewed.unmatched.size)
  for item in reviewed.unmatched {
    page.entry("line {reviewed.items[item].line}: {reviewed.items[item].text}")
  }

  harmless =
    compared.shifts.filter_map(shift => rearrangement(compared, shift)) + renumberings(compared)
  page.heading("Harmless: numbering and layout", harmless.size)
  if not harmless.is_empty() { page.text.add("\n") }
  for text in harmless { page.line("* ", text) }
  page.text
}

spec fn is_shown(finding: Finding) -> Bool {
  any Page.finding(_, _, shown) returned _ { shown == finding }
}

spec fn is_pressing(reviewed: Review, decided: Decided?, finding: Finding) -> Bool {
  reviewed.findings.major.has(finding)
    and not (decided is some(all) and all.fitted.get(:change(finding))?.answer == :accept)
}

spec fn are_pressing_shown(reviewed: Review, decided: Decided?) -> Bool {
  every finding in reviewed.findings.major {
    if is_pressing(reviewed, decided, finding) { is_shown(finding) }
  }
}

fn is_accepted(decided: Decided?, point: Point) -> Bool {
  decided is some(all) and all.accepts(point)
}

fn unaccepted(decided: Decided?, points: [Point]) -> List<Point> {
  points.filter(point => not is_accepted(decided, point))
}

fn Page.section(edit self, reviewed: Review, decided: Decided?, section: Section, points: [Point]) {
  claim every point in points {
    if point is :change(finding) { is_shown(finding) }
  }

  claim every point in points {
    if point is :reference(pair) {
      any Page.redirect(_, _, shown) returned _ { shown == pair }
    }
  }

  claim before Page.finding(_, _, finding) { points.has(:change(finding)) }
  claim before Page.redirect(_, _, pair) { points.has(:reference(pair)) }

  @heading(section.title, points.size)
  for point in points {
    @point(reviewed, point)
    if decided is some(all) { @verbatim(marks.write(all.fitted.get(point))) }
  }
}

fn Page.point(edit self, reviewed: Review, point: Point) {
  match point {
    :change(finding) => @finding(reviewed, finding)
    :reference(pair) => @redirect(reviewed.compared, pair)
  }
}

fn Page.unfitted(edit self, decided: Decided) {
  @heading(Section.unfitted.title, decided.unfitted.size)
  for saved in decided.unfitted {
    @text.add("\n")
    for line in saved.lines { @verbatim(line) }
    @verbatim(marks.write(saved.decision))
  }
}

fn Page.summary(edit self, reviewed: Review, decided: Decided?) {
  findings = reviewed.findings
  undisclosed = findings.major.size + findings.minor.size
  major = if undisclosed == 0 {
    ""
  } else {
    " ({findings.major.size} to amounts, deadlines or obligations)"
  }

  @line("Undisclosed changes:   ", "{undisclosed}{major}")
  @line("Redirected references: ", "{reviewed.compared.redirected.size}")
  @line("Changed definitions:   ", "{reviewed.effects.terms.size}")
  @line("Disclosed changes:     ", "{findings.disclosed.size}")
  if decided is some(all) {
    @line("Undecided:             ", "{all.undecided(reviewed)}")
    @line("Objections:            ", "{all.objections(reviewed).size}")
  }

  if not reviewed.compared.edits.is_empty() or not reviewed.is_clear() {
    @legend("the returned draft's")
  }
}

fn Page.legend(edit self, whose: Str) {
  @text.add(
    "\nNumbers are {whose} unless marked \"sent\". Changes read [-removed-] and [+added+].\n"
  )
}

fn Page.finding(edit self, reviewed: Review, finding: Finding) {
  @change(reviewed, "{finding.stake.name.upper_ascii()}: ", finding.change)
  match finding.verdict {
    :disclosed(item) => @remark(reviewed.items[item], entry_words.says)
    :undisclosed(some(item)) => @remark(reviewed.items[item], "{entry_words.says_only}:")
    :undisclosed(none) => {}
  }
}

fn Page.remark(edit self, item: Item, says: Str) {
  @detail("{entry_words.remark_start} {item.line} {says} {item.text}")
}

fn Page.change(edit self, reviewed: Review, class: Str, index: Int) {
  compared = reviewed.compared
  change = compared.edits[index]
  @entry("{class}{place(compared, change, reviewed.repeated.has(index))}")
  if change.move() is some(move) {
    // An item that closing words have joined has its own words too.
    moved = if move.was.is_closing {
      quote(compared.sent, change.was, "", "")
    } else {
      quote(compared.returned, change.now, "", "")
    }

    @labeled(:words, moved)
    @labeled(:was_under, holder(compared.sent.draft, move.was))
    @labeled(:now_under, holder(compared.returned.draft, move.now))
  } else {
    if not change.was.clauses.is_empty() {
      @labeled(:was, quote(compared.sent, change.was, "[-", "-]"))
    }

    if not change.now.clauses.is_empty() {
      @labeled(:now, quote(compared.returned, change.now, "[+", entry_words.added_end))
    }
  }

  // New numbers in a reference don't show what it was changed from and to.
  if compared.sent.is_one_reference(change.was.changed)
      and compared.returned.is_one_reference(change.now.changed) {
    @targets(compared, TokenPair { sent: change.was.changed[0], returned: change.now.changed[0] })
  }
}

fn place(compared: Comparison, change: Edit, is_repeated: Bool) -> Text {
  if change.move() is some(move) { return place_of_move(compared, move) }
  was = change.was.clauses.first().map(clause => name(compared.sent.draft, clause))
  clause = change.now.clauses.first()
    else return "{entry_words.sent} {titled(compared.sent.draft, change.was.clauses[0])} is deleted"
  now = titled(compared.returned.draft, clause)
  sent_name = was else return "{now} is new"
  was_numbered = compared.sent.draft.numbers_above(change.was.clauses[0])
  if was_numbered == compared.returned.draft.numbers_above(clause) and not is_repeated {
    now
  } else {
    "{now}{entry_words.sent_as} {sent_name}"
  }
}

fn place_of_move(compared: Comparison, move: Move) -> Text {
  (sent, returned) = (compared.sent.draft, compared.returned.draft)
  (left, reached) = if move.kind == :of_closing_words {
    title = naming.title(returned, move.now.holder else move.now.clause)
    (
      naming.scoped_name(sent, move.was.clause),
      naming.scoped_name(returned, move.now.clause) + title,
    )
  } else {
    (name(sent, move.was.clause), titled(returned, move.now.clause))
  }

  "{reached} has moved from sent {left}"
}

// Shows one side of an edit in its surroundings.
pub fn quote(version: Version, excerpt: Excerpt, open: Str, close: Str) -> Text {
  // However long an edit is, none of its words is left out.
  claim every at in excerpt.changed { has_word(result, version, at) }

  draft = version.draft
  all = excerpt.leading + excerpt.changed + excerpt.trailing
  first = all.first() else return "{draft.clauses[excerpt.clauses[0]].label} (with no words)"
  var text = if first > draft.clauses[draft.owners[first]].first { "…" } else { "" }
  for index, at in all {
    invariant every done in all[..index] { has_word(text, version, done) }

    if index > 0
        and (draft.words[at].follows_space or draft.owners[at] != draft.owners[all[index - 1]]) {
      text.push(' ')
    }

    if excerpt.changed.first() == at { text.add(open) }
    text.add(draft.words[at].text)
    if excerpt.changed.last() == at { text.add(close) }
  }

  last = all[all.size - 1]
  rest = draft.words[last + 1..draft.clauses[draft.owners[last]].end]
  if rest is [stop] and stop.is_punctuation() {
    text.add(stop.text)
  } else if not rest.is_empty() {
    text.add("…")
  }

  text
}

spec fn has_word(text: [u8], version: Version, at: Int) -> Bool {
  version.draft.words.get(at) is some(word) and text.contains(word.text)
}

fn holder(draft: Draft, end: End) -> Text {
  outer = end.holder else return "no heading"
  if end.is_under_heading
      and not draft.clauses[outer].is_paragraph
      and passages.heading_line(draft, outer) is some(line) {
    return "the heading in {name(draft, outer)}: {words.join(line)}"
  }

  with_opening(draft, outer)
}

fn with_opening(draft: Draft, clause: Int) -> Text {
  body = draft.body(clause)
  if body.is_empty() { return name(draft, clause) }
  "{name(draft, clause)}: {words.join(body.first_items(12))}{if body.size > 12 { " …" } else { "" }}"
}

fn Page.redirect(edit self, compared: Comparison, pair: TokenPair) {
  returned = compared.returned
  holder_name = titled(returned.draft, returned.draft.owners[pair.returned])
  if compared.paired().ranges(pair) is some((was, now)) and was.numbers == now.numbers {
    @entry("{holder_name} still says \"{now.phrase}\"")
    lines = range_changes(compared, was, now)
    for text in lines { @detail(words.capitalized(text)) }
    if lines.is_empty() {
      @detail("It covers the same clauses, but starts or ends at another one.")
    }
  } else {
    @entry("{holder_name} still says \"{returned.references[pair.returned].phrase}\"")
    @targets(compared, pair)
  }
}

fn range_changes(compared: Comparison, was: Range, now: Range) -> List<Text> {
  (left, entered) = compared.crossings(was, now)
  gone = left.map(each => crossed(compared.sent.draft, each, "sent ")) + items_only_in(was, now)
  come = entered.map(each => crossed(compared.returned.draft, each, "")) + items_only_in(now, was)
  gone.map(each => "{each} has left the range.") + come.map(each => "{each} has entered the range.")
}

fn crossed(draft: Draft, crossing: Crossing, prefix: Str) -> Text {
  "{if crossing.is_whole { "" } else { "part of " }}{prefix}{name(draft, crossing.clause)}"
}

fn items_only_in(range: Range, other: Range) -> List<Text> {
  range.items
    .filter(item => not other.items.has(item))
    .map(item => "the item that starts \"{item}\"")
}

fn Page.targets(edit self, compared: Comparison, pair: TokenPair) {
  before = compared.sent.references[pair.sent]
  @labeled(:pointed_to, pointee(compared.sent.draft, before, "sent "))
  @labeled(
    :points_to,
    pointee(compared.returned.draft, compared.returned.references[pair.returned], ""),
  )
  if not before.opening.is_empty() { return }
  for target in before.targets {
    heirs = compared.groups[compared.sent.group_of[target]].returned
    fate = if heirs.is_empty() {
      "was deleted"
    } else {
      "is now {names(compared.returned.draft, heirs)}"
    }

    @detail("Sent {name(compared.sent.draft, target)} {fate}.")
  }
}

fn pointee(draft: Draft, reference: Reference, prefix: Str) -> Text {
  if reference.targets.is_empty() { return "nothing, as no clause has that number" }
  reference.targets
    .map(target => {
      if reference.opening.is_empty() {
        prefix + with_opening(draft, target)
      } else {
        "the item in {prefix}{name(draft, target)} that starts \"{reference.opening}\""
      }
    })
    .join("; and ")
}

fn names(draft: Draft, clauses: [Int]) -> Text {
  clauses.map(clause => name(draft, clause)).join("; ")
}

fn Page.term(edit self, compared: Comparison, term: ChangedTerm) {
  returned = compared.returned.draft
  what = if term.returned.is_empty() {
    "is no longer defined"
  } else if term.sent.is_empty() {
    "is newly defined"
  } else {
    "has changed"
  }

  @entry(
    "\"{term.name}\" {what}. {if term.dependents.is_empty() { "No clause depends on it." } else { "These depend on it:" }}"
  )
  for dependent in term.dependents {
    @line("  - ", "{name(returned, dependent.clause)} {reliance(returned, dependent.link, "")}")
  }
}

fn reliance(draft: Draft, link: Link, prefix: Str) -> Text {
  match link {
    :uses_term(term) => "uses \"{term}\""
    :refers_to(clause) => "refers to {prefix}{name(draft, clause)}"
    :continues(lead_in) => "continues {prefix}{name(draft, lead_in)}"
  }
}

fn shift_in_meaning(compared: Comparison, shifted: Shifted) -> Text {
  draft = if shifted.is_in_sent { compared.sent.draft } else { compared.returned.draft }
  prefix = if shifted.is_in_sent { "sent " } else { "" }
  is_direct = shifted.link is :refers_to(cause) | :continues(cause) and cause == shifted.origin
  ending = if is_direct {
    "which changed"
  } else {
    "and so depends on {prefix}{name(draft, shifted.origin)}, which changed"
  }

  "{name(compared.returned.draft, shifted.clause)} {reliance(draft, shifted.link, prefix)}, {ending}"
}

fn rearrangement(compared: Comparison, shift: Shift) -> Text? {
  verb = match shift.how {
    :moved(_) => return none  // It's among the edits.
    :renumbered => "is now"
    :reordered => "is in a new order, as"
    :split => "is split into"
    :merged => "are merged into"
  }

  "sent {names(compared.sent.draft, shift.sent)} {verb} {names(compared.returned.draft, shift.returned)}"
}

fn renumberings(compared: Comparison) -> List<Text> {
  returned = compared.returned
  var found = List<Text>(), shown_ranges = Set<Int>()
  for pair in compared.renumbered {
    holder_name = name(returned.draft, returned.draft.owners[pair.returned])
    if compared.paired().ranges(pair) is some((was, now)) and not compared.has_same_target(pair) {
      if shown_ranges.has(now.word) { continue }
      shown_ranges.add(now.word)
      found.push(
        "in {holder_name}, \"{was.phrase}\" became \"{now.phrase}\", which covers the same clauses, apart from any that are new or deleted"
      )
    } else {
      was = compared.sent.references[pair.sent].phrase
      now = returned.references[pair.returned].phrase
      found.push("in {holder_name}, \"{was}\" became \"{now}\", which is the same clause")
    }
  }

  found
}
