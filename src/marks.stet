// Reads a saved report, with the marks that were added to it.
import unicode

// The sections that have entries for changes and redirected references.
pub table Section | title: Str {
  major           | "UNDISCLOSED: amounts, deadlines and obligations"
  redirected      | "References that read the same but now point elsewhere"
  minor           | "UNDISCLOSED: other changes"
  accepted        | "UNDISCLOSED or redirected, but accepted"
  disclosed       | "Disclosed changes"
  unfitted        | "Decisions that fit no change that was found"
}

pub type Answer = accept | object

// `note` is empty if there's none.
pub data Decision { answer: Answer, note: Text = "" }

// `lines` are as the file has them, without the mark.
pub data Saved { section: Section, lines: List<Text>, decision: Decision? }

pub table Problem | message: Str {
  unknown         | "a mark has to be accept, object or undecided, and only the first two may have a colon and a note"
  second          | "there's already a decision for this entry or section"
  misplaced       | "a mark has to be below the entry for a change or a redirected reference, or straight below their section's heading"
  runs_on         | "a mark has to be one line, and come after the whole entry"
}

pub data Refusal { line: Int, problem: Problem }

// Returns the entries for changes and redirected references, whether or not they're decided.
pub fn read(text: Str) -> List<Saved> {
  // Every decision was read from a line that has > in its first column.
  claim before read_mark(line, _) { line.get(0) == '>' }
  claim if succeeds {
    every entry in result { was_read(entry.decision) }
  }

  var reader = Reader {}
  for index, line in text.replace("\r\n", "\n").replace("\r", "\n").lines() {
    invariant was_read(reader.shared) and every entry in reader.found { was_read(entry.decision) }

    // The other side's words are never in the first column of a report, so nothing is trimmed.
    if line.starts_with(">") { reader.add_mark(line, index + 1) } else { reader.add_text(line) }
  }

  reader.found.filter(saved => saved.section != :unfitted)
}

spec fn was_read(decision: Decision?) -> Bool {
  decision is none or any read_mark(_, _) returned mark { mark == decision }
}

pub fn write(decision: Decision?) -> Text {
  given = decision else return "> undecided"
  "> {given.answer.name}{if given.note.is_empty() { "" } else { ": " }}{given.note}"
}

// Returns none for "undecided".
fn read_mark(line: Str, number: Int) -> Decision? {
  (start, note) = line[1..].cut(':')
  word = unicode.trim(start).lower_ascii()
  if word == "undecided" and note is none { return none }
  answer = Answer.from_name(word) else fail Refusal { line: number, problem: :unknown }
  Decision { answer, note: unicode.trim(note else "") }
}

// What a mark on the next line would be for.
type Target = section | entry | nothing

// `shared` is the decision below the section's heading, and `decided_at` the line of the target's.
type Reader {
  found: List<Saved> = [],
  section: Section? = none,
  shared: Decision? = none,
  target: Target = :nothing,
  decided_at: Int? = none,
  follows_blank: Bool = false,
}

fn Reader.add_mark(edit self, line: Str, number: Int) {
  mark = read_mark(line, number)
  if @target == :nothing { fail Refusal { line: number, problem: :misplaced } }
  @follows_blank = false
  decision = mark else return
  if @decided_at is not none { fail Refusal { line: number, problem: :second } }
  @decided_at = number
  if @target == :section { @shared = decision } else { @found[@found.size - 1].decision = decision }
}

fn Reader.add_text(edit self, line: Str) {
  if line.is_blank() {
    if @target == :section { @aim_at(:nothing) }
  } else if line.starts_with("==") {
    title = unicode.words(line.trim_end().trim_chars("=")).join(" ")
    @section = Section.all.first_where(section => section.title == title)
    @shared = none
    @aim_at(if @section is none | some(:unfitted) { :nothing } else { :section })
  } else if line.starts_with("*") and @section is some(section) {
    @found.push(Saved { section, lines: [line], decision: @shared })
    @aim_at(:entry)
  } else if @follows_blank and indent(line) == 0 {
    @aim_at(:nothing)
  } else if @decided_at is some(number) {
    fail Refusal { line: number, problem: :runs_on }
  } else if @target == :entry {
    @found[@found.size - 1].lines.push(line)
  } else {
    @aim_at(:nothing)
  }

  @follows_blank = line.is_blank()
}

fn Reader.aim_at(edit self, target: Target) {
  @target = target
  @decided_at = none
}

pub fn indent(line: Str) -> Int {
  line.char_list().find_where(char => not char.is_space()) else 0
}
