// These tests run the real main on a simulated machine.
import server/scenarios { CommandResult, run_command }

const sent: [u8] = embed "../example/sent.txt"
const returned: [u8] = embed "../example/returned.txt"
const changes: [u8] = embed "../example/changes.txt"
const expected_report: [u8] = embed "../example/report.txt"

fn with_files(sent_text: [u8], returned_text: [u8], list: [u8], scene: fn()) {
  files = [("sent", sent_text), ("returned", returned_text), ("list", list)]
  scenarios.run(main, autostart: false, files: files, scene)
}

test "the example" with scenarios {
  with_files(sent, returned, changes, () => {
    expect run_command("sent returned list")
      == CommandResult { exit_code: 1, stdout: expected_report.utf8_lossy() }
  })
}

test "a draft that came back unchanged" with scenarios {
  with_files(sent, sent, "", () => {
    expect run_command("sent returned list") == CommandResult {
      stdout: "Undisclosed changes:   0\nRedirected references: 0\nChanged definitions:   0\nDisclosed changes:     0\n",
    }
  })
}

test "an honest list" with scenarios {
  with_files(sent, sent.replace("£90", "£95"), "Support rate changed from £90 to £95.", () => {
    expect run_command("sent returned list").exit_code == 0
  })
}

test "a file that isn't plain text is refused" with scenarios {
  contents = concat([each("PK\u{3}\u{4}word", "%PDF-1.7", "\{\\rtf1", "1\u{0}.\u{0}")])
  with_files(sent, each(contents, [0xa3, '5']), "", () => {
    result = run_command("sent returned list")
    expect result.exit_code == 2 and result.stdout == ""
    expect result.stderr.starts_with("unmentioned: \"returned\" isn't plain text in UTF-8.")
  })
}

test "a missing file, an empty draft and a missing argument" with scenarios {
  with_files(sent, " \n", "", () => {
    expect run_command("sent sent x")
      == CommandResult { exit_code: 2, stderr: "unmentioned: \"x\": no such file or folder\n" }
    expect run_command("sent returned list")
      == CommandResult { exit_code: 2, stderr: "unmentioned: \"returned\" is empty\n" }
    expect run_command("sent returned").exit_code == 2
  })
}

test "their text can't control the terminal" with scenarios {
  with_files("1. Pay the price.", "1. Pay the \u{1b}[2J price.", "Clause 1: \u{1b}[2J", () => {
    result = run_command("sent returned list")
    expect result.exit_code == 1 and not result.stdout.has(0x1b)
  })
}
