// Tells a heading from a sentence by its words. Plain text has no bold type, so this is a guess,
// and every such guess is made here. The callers add what they know of the clauses around it.
//
// There are several tests because a wrong guess costs something different each time:
// - `is_caption` and the tests that are built on it decide whether a clause that passes some words
//   has moved. They're strict, since any false heading can raise a false alarm.
// - `ends_in_heading` and `is_all_capitalized` are only evidence for the number on the next line,
//   which has to fit the numbers around it too. So they allow much longer headings.
// - `is_short_title` only chooses the words that the report prints after a clause's number.
import ./vocabulary
import ./words { Word, set_of }

// What the report will print in brackets, as in "clause 4.2 (Payment)".
const max_title_words = 6

// With nothing else to go by, more words than this are a sentence, even with no full stop.
const max_caption_words = 8

// A heading may be this long where the next number bears it out, and it has no verb.
const max_heading_words = 16

// Whether some words end with a sentence or an item.
pub fn ends_in_stop(text: [Word]) -> Bool { ends_in_mark(text, ".;") }

// Whether a clause is complete, so that what follows doesn't go on from it. A placeholder such as
// "[Not used]" is, though it has no stop.
pub fn is_finished(text: [Word]) -> Bool { ends_in_mark(text, ".;]") }

// One more word may follow the mark, as a closing quote or the "and" of "; and" does.
fn ends_in_mark(text: [Word], marks: Str) -> Bool {
  text.last_items(2).any(word => word.text.size == 1 and marks.has(word.text[0]))
}

// Whether some words could be a heading, a lead-in with a colon, or a table's cell. A comma rules
// that out as a stop does, since the sentence goes on. A tab shows a whole row.
pub fn is_caption(text: [Word]) -> Bool {
  (text.size <= max_caption_words or text.last()?.text == ":")
    and not ends_in_mark(text, ".;,")
    and not text.any(word => word.ends_cell)
}

// A capital tells a heading from a cell such as "£500".
pub fn is_title(text: [Word]) -> Bool { starts_with_capital(text) and is_caption(text) }

// With no blank line to set it off, a title has to be in capitals or Title Case. Otherwise it may
// just be a sentence that lacks its full stop.
pub fn is_run_in_title(text: [Word]) -> Bool { is_title(text) and not is_prose(text) }

// Whether one line of a longer clause would be a heading or lead-in if it stood alone. One that
// ends in "of" or the like was only wrapped there.
pub fn is_heading_line(line: [Word]) -> Bool {
  starts_with_capital(line)
    and (is_caption(line) or (announces_list(line) and line[line.size - 1].text == "."))
    and not vocabulary.glue.has(line[line.size - 1].lower)
}

// As "BUYER'S DUTIES." is. "Buyer's duties." can't be told from a sentence.
pub fn is_title_with_stop(text: [Word]) -> Bool {
  text.last()?.text == "." and is_heading_line(text[..text.size - 1]) and not is_prose(text)
}

pub fn announces_list(text: [Word]) -> Bool {
  text.any(word => word.lower is "following" | "follows")
}

// Whether a sentence goes on in whatever comes after it.
pub fn is_lead_in(text: [Word]) -> Bool {
  last = text.last() else return false
  last.text is ":" | "-" | ","
    or (last.text != "." and text.size > max_caption_words)
    or last.lower is "shall" | "will" | "must" | "may" | "not" | "to" | "for" | "if"
}

const verbs = set_of("shall will must may is are be has have means")
const loose_ends = set_of("a an the of to in on at for by with and or within under than")

// Whether the words since the last stop have a capital, and none of a sentence's verbs. They can't
// end in "of" or "in" either, unless that has a hyphen, as in "Step-in". This is asked of a line
// that seems to run on, so it goes by the words and not by their case.
pub fn ends_in_heading(text: [Word]) -> Bool {
  recent = text.last_items(max_heading_words + 1)
  heading = recent[(recent.find_last_where(word => word.text is "." | ";") else -1) + 1..]
  last = heading.last() else return false
  heading.size <= max_heading_words
    and starts_with_capital(heading)
    and not heading.any(word => word.text == ":" or (verbs.has(word.text) and word.follows_space))
    and not (last.text == "," or (loose_ends.has(last.text) and last.follows_space))
}

// Whether some words have one in lower case that a heading would give a capital.
pub fn is_prose(text: [Word]) -> Bool {
  text.any(
    word => word.text[0].is_letter() and not word.is_capitalized() and not vocabulary.is_glue(word)
  )
}

// This asks more than that they aren't prose. It also rules out a figure, since the number that
// comes after "Gold £500" is likely to be another cell.
pub fn is_all_capitalized(text: [Word]) -> Bool {
  text.all(word => word.is_capitalized() or vocabulary.is_glue(word))
}

// Whether a clause's words can stand for those under it. They may end in a full stop.
pub fn is_short_title(text: [Word]) -> Bool {
  text.size <= max_title_words and starts_with_capital(text) and not is_lead_in(text)
}

fn starts_with_capital(text: [Word]) -> Bool { text.first()?.is_capitalized() == true }
