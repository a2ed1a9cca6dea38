// Helpers for the tests of more than one module.
import ./comparison { Comparison }
import ./draft

// No word that the program knows starts with a z.
pub fn made_up_word(letters: [u8], start: Str = "z") -> Text {
  start + letters.map(byte => 'a' + byte % 26).utf8_lossy()
}

const edit_marks = ascii_set("<|>")

// Compares the two drafts in a text that has the old words and the new ones as <old|new>.
pub fn compare_marked(text: Str) -> Comparison {
  [start, was, now, end] = text.split_in(edit_marks) else panic("the text has one <old|new>")
  comparison.compare(draft.read(start + was + end), draft.read(start + now + end))
}

// Fills in the undecided entries of a report, in order. `mark` gives the words for each, from 0.
pub fn with_marks(report: Str, mark: fn(Int) -> Text) -> Text {
  var marked = "", count = 0
  for line in report.lines() {
    if line == "> undecided" {
      marked.add("> {mark(count)}\n")
      count += 1
    } else {
      marked.add("{line}\n")
    }
  }

  marked
}
