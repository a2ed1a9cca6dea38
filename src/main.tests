// These tests run the real main on a simulated machine. The main_*.tests files use the same
// helpers, and each compares whole reports for one subject.
import server/scenarios { CommandResult, run_command }

const sent: [u8] = embed "../example/sent.txt"
const returned: [u8] = embed "../example/returned.txt"
const changes: [u8] = embed "../example/changes.txt"
const expected_report: [u8] = embed "../example/report.txt"

pub fn with_files(sent_text: [u8], returned_text: [u8], list: [u8], scene: fn()) {
  files = [("sent", sent_text), ("returned", returned_text), ("list", list)]
  scenarios.run(main, autostart: false, files: files, scene)
}

pub fn expect_report(was: Str, now: Str, list: Str, exit_code: u8, text: Str) {
  with_files(was, now, list, () => {
    expect run_command("sent returned list") == CommandResult { exit_code, stdout: "{text}\n" }
  })
}

// Runs with `marked` as the file of decisions, and checks that it's left as it was.
pub fn expect_decided(
  was: Str,
  now: Str,
  list: Str,
  marked: Str,
  options: Str,
  expected: CommandResult,
) {
  with_files(was, now, list, () => {
    scenarios.write_file("marked", marked)
    expect run_command("sent returned list --decisions marked{options}") == expected
    expect scenarios.read_file("marked") == marked
  })
}

pub fn printed(exit_code: u8, text: Str) -> CommandResult {
  CommandResult { exit_code, stdout: "{text}\n" }
}

pub fn refused(message: Str) -> CommandResult {
  CommandResult { exit_code: 2, stderr: "unmentioned: {message}\n" }
}

// The figures that open a report. The last two are only there with a file of decisions.
pub data Counts {
  major: Int = 0,
  minor: Int = 0,
  redirected: Int = 0,
  definitions: Int = 0,
  disclosed: Int = 0,
  undecided: Int? = none,
  objections: Int = 0,
}

// Returns a whole report, with these counts and the legend above its sections.
pub fn Counts.above(self, sections: Str) -> Text {
  undisclosed = @major + @minor
  detail = if undisclosed == 0 { "" } else { " ({@major} to amounts, deadlines or obligations)" }
  decided = if @undecided is some(count) {
    "Undecided:             {count}\nObjections:            {@objections}\n"
  } else {
    ""
  }

  """
    Undisclosed changes:   {undisclosed}{detail}
    Redirected references: {@redirected}
    Changed definitions:   {@definitions}
    Disclosed changes:     {@disclosed}
    {decided}
    Numbers are the returned draft's unless marked "sent". Changes read [-removed-] and [+added+].

    {sections}
    """
}

test "the example gives the report that's saved beside it" with scenarios {
  with_files(sent, returned, changes, () => {
    expect run_command("sent returned list")
      == CommandResult { exit_code: 1, stdout: expected_report.utf8_lossy() }
  })
}

test "a draft that came back unchanged gives four counts of 0" with scenarios {
  with_files(sent, sent, "", () => {
    expect run_command("sent returned list") == CommandResult {
      stdout: "Undisclosed changes:   0\nRedirected references: 0\nChanged definitions:   0\nDisclosed changes:     0\n",
    }
  })
}

test "an honest list exits with 0" with scenarios {
  with_files(sent, sent.replace("£90", "£95"), "Support rate changed from £90 to £95.", () => {
    expect run_command("sent returned list").exit_code == 0
  })
}

test "the smallest undisclosed change isn't all clear" with scenarios {
  with_files("1. We met in Leeds.", each("1. We met in York.", "1. We met, in Leeds."), "", () => {
    expect run_command("sent returned list").exit_code == 1
  })
}

test "a file that isn't plain text is refused" with scenarios {
  contents = concat([each("PK\u{3}\u{4}word", "%PDF-1.7", "\{\\rtf1", "1\u{0}.\u{0}")])
  with_files(sent, each(contents, [0xa3, '5']), "", () => {
    result = run_command("sent returned list")
    expect result.exit_code == 2 and result.stdout == ""
    expect result.stderr.starts_with("unmentioned: \"returned\" isn't plain text in UTF-8.")
  })
}

test "a returned PDF is refused, with advice to save it as text" with scenarios {
  with_files("1. The Buyer shall pay the price.\n", "%PDF-1.7\n", "", () => {
    expect run_command("sent returned list") == refused(
      "\"returned\" isn't plain text in UTF-8. In Word, use Save As, choose Plain Text, and then Unicode (UTF-8)."
    )
  })
}

test "a missing file, an empty draft and a missing argument exit with 2" with scenarios {
  with_files(sent, " \n", "", () => {
    expect run_command("sent sent x")
      == CommandResult { exit_code: 2, stderr: "unmentioned: \"x\": no such file or folder\n" }
    expect run_command("sent returned list")
      == CommandResult { exit_code: 2, stderr: "unmentioned: \"returned\" is empty\n" }
    expect run_command("sent returned").exit_code == 2
  })
}

test "their text can't control the terminal" with scenarios {
  with_files("1. Pay the price.", "1. Pay the \u{1b}[2J price.", "Clause 1: \u{1b}[2J", () => {
    result = run_command("sent returned list")
    expect result.exit_code == 1 and not result.stdout.has(0x1b)
  })
}
