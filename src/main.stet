// unmentioned SENT RETURNED LIST [--decisions FILE [--reply]]
//
// Exits with 0 if the list tells the whole story, 1 if it doesn't, and 2 if it couldn't be checked.
// With decisions, 0 means that everything is accepted, or that the reply was printed.
import cli
import io
import system
import ./decisions
import ./marks { Saved }
import ./report
import ./review

// Compares a returned contract with the draft that was sent, and reports the edits that are missing
// from the other side's list of changes. All the files are plain text.
data Options {
  sent: cli.File,        // the draft that you sent
  returned: cli.File,    // the clean draft that came back
  list: cli.File,        // their list of changes, which may be empty
  decisions: cli.File?,  // a saved report with your marks, which may be empty
  reply: Bool,           // print a letter with your objections, in place of the report
} where not reply or decisions is not none, "--reply needs --decisions"

Options is cli.Cli {
  sent as "SENT", returned as "RETURNED", list as "LIST", decisions as "--decisions FILE"
}

data Unreadable { message: Text }

fn read_text(file: cli.File) -> Text {
  contents = io.read(file.path()) catch e { fail Unreadable { message: "{e}" } }
  is_document = ["PK\u{3}\u{4}", "%PDF-", "\{\\rtf"].any(start => contents.starts_with(start))
  if is_document or contents.has(0) { fail not_plain_text(file) }
  contents.into_text() else fail not_plain_text(file)
}

fn not_plain_text(file: cli.File) -> Unreadable {
  Unreadable {
    message: "\"{file.text()}\" isn't plain text in UTF-8. In Word, use Save As, choose Plain Text, and then Unicode (UTF-8).",
  }
}

// An export that failed would otherwise compare as a contract with nothing wrong.
fn read_draft(file: cli.File) -> Text {
  text = read_text(file)
  if text.trim_prefix("\u{feff}").is_blank() {
    fail Unreadable { message: "\"{file.text()}\" is empty" }
  }

  text
}

fn read_marks(file: cli.File) -> List<Saved> {
  marks.read(read_text(file)) catch marks.Refusal { line, problem } {
    fail Unreadable { message: "\"{file.text()}\", line {line}: {problem.message}" }
  }
}

fn refuse(message: Str) -> u8 { io.report(2, "unmentioned: {system.unquoted_line(message)}") }

fn print_reply(reviewed: review.Review, decided: decisions.Decided) -> u8 {
  letter = report.reply(reviewed, decided) else {
    count = decided.undecided(reviewed).with_noun("entry is", "entries are")
    return refuse("{count} undecided, so there's no reply yet. Leave out --reply to see which.")
  }

  io.with_stdout(add => add(letter)) catch e {
    return io.report(2, "unmentioned: the reply is incomplete: {e}")
  }

  0
}

fn main() -> u8 {
  // The three files are read in their roles.
  claim before review.review(sent, returned, list) {
    any cli.read<Options>(_, _, _, _, _) returned options {
      read_draft(options.sent) returned sent
        and read_draft(options.returned) returned returned
        and read_text(options.list) returned list
    }
  }

  // So is the file of decisions, and they're fitted to the same review.
  claim before decisions.decide(fitted_to, saved) {
    last review.review returned reviewed
      and identical(fitted_to, reviewed)
      and last cli.read<Options> returned options
      and options.decisions is some(file)
      and read_marks(file) returned saved
  }

  // Given a valid command line, it ends with 2 unless the whole report or reply was printed. After
  // a reply it ends with 0. After a report it ends with 0 if the review is clear, or with decisions
  // if everything is accepted, and otherwise with 1.
  claim cli.read<Options> failed _
    or result == 2
    or (last cli.read<Options> returned options
      and last review.review returned reviewed
      and if options.decisions is none {
        io.printed() == report.write(reviewed) and result == if reviewed.is_clear() { 0 } else { 1 }
      } else {
        last decisions.decide returned decided
          and if options.reply {
            report.reply(reviewed, decided) is some(letter)
              and io.printed() == letter
              and result == 0
          } else {
            io.printed() == report.write(reviewed, decided)
              and result == if decided.accepts_all(reviewed) { 0 } else { 1 }
          }
      })

  // It only ends with 2 if something couldn't be read or written, or there's no reply yet.
  claim result != 2
    or cli.read<Options> failed _
    or read_draft failed _
    or read_text failed _
    or read_marks failed _
    or io.with_stdout failed _
    or report.reply returned none

  options = cli.read<Options>("unmentioned") catch e { return cli.report(e) }
  reviewed = review.review(
    read_draft(options.sent),
    read_draft(options.returned),
    read_text(options.list),
  ) catch e {
    return refuse(e.message)
  }

  var decided: decisions.Decided? = none
  if options.decisions is some(file) {
    decided = decisions.decide(reviewed, read_marks(file)) catch e { return refuse(e.message) }
  }

  if options.reply and decided is some(all) { return print_reply(reviewed, all) }

  io.with_stdout(add => add(report.write(reviewed, decided))) catch e {
    return io.report(2, "unmentioned: the report is incomplete: {e}")
  }

  is_settled = if decided is some(all) { all.accepts_all(reviewed) } else { reviewed.is_clear() }
  if is_settled { 0 } else { 1 }
}
