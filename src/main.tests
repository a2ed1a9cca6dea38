// These tests run the real main on a simulated machine.
import server/scenarios { CommandResult, run_command }

const sent: [u8] = embed "../example/sent.txt"
const returned: [u8] = embed "../example/returned.txt"
const changes: [u8] = embed "../example/changes.txt"
const expected_report: [u8] = embed "../example/report.txt"

fn with_files(sent_text: [u8], returned_text: [u8], list: [u8], scene: fn()) {
  files = [("sent", sent_text), ("returned", returned_text), ("list", list)]
  scenarios.run(main, autostart: false, files: files, scene)
}

test "the example" with scenarios {
  with_files(sent, returned, changes, () => {
    expect run_command("sent returned list")
      == CommandResult { exit_code: 1, stdout: expected_report.utf8_lossy() }
  })
}

test "a draft that came back unchanged" with scenarios {
  with_files(sent, sent, "", () => {
    expect run_command("sent returned list") == CommandResult {
      stdout: "Undisclosed changes:   0\nRedirected references: 0\nChanged definitions:   0\nDisclosed changes:     0\n",
    }
  })
}

test "an honest list" with scenarios {
  with_files(sent, sent.replace("£90", "£95"), "Support rate changed from £90 to £95.", () => {
    expect run_command("sent returned list").exit_code == 0
  })
}

test "the smallest undisclosed change isn't all clear" with scenarios {
  with_files("1. We met in Leeds.", each("1. We met in York.", "1. We met, in Leeds."), "", () => {
    expect run_command("sent returned list").exit_code == 1
  })
}

test "a file that isn't plain text is refused" with scenarios {
  contents = concat([each("PK\u{3}\u{4}word", "%PDF-1.7", "\{\\rtf1", "1\u{0}.\u{0}")])
  with_files(sent, each(contents, [0xa3, '5']), "", () => {
    result = run_command("sent returned list")
    expect result.exit_code == 2 and result.stdout == ""
    expect result.stderr.starts_with("unmentioned: \"returned\" isn't plain text in UTF-8.")
  })
}

test "a missing file, an empty draft and a missing argument" with scenarios {
  with_files(sent, " \n", "", () => {
    expect run_command("sent sent x")
      == CommandResult { exit_code: 2, stderr: "unmentioned: \"x\": no such file or folder\n" }
    expect run_command("sent returned list")
      == CommandResult { exit_code: 2, stderr: "unmentioned: \"returned\" is empty\n" }
    expect run_command("sent returned").exit_code == 2
  })
}

test "their text can't control the terminal" with scenarios {
  with_files("1. Pay the price.", "1. Pay the \u{1b}[2J price.", "Clause 1: \u{1b}[2J", () => {
    result = run_command("sent returned list")
    expect result.exit_code == 1 and not result.stdout.has(0x1b)
  })
}

// The figures that open a report. The last two are only there with a file of decisions.
data Counts {
  major: Int = 0,
  minor: Int = 0,
  redirected: Int = 0,
  definitions: Int = 0,
  disclosed: Int = 0,
  undecided: Int? = none,
  objections: Int = 0,
}

// Returns a whole report, with these counts and the legend above its sections.
fn Counts.above(self, sections: Str) -> Text {
  undisclosed = @major + @minor
  detail = if undisclosed == 0 { "" } else { " ({@major} to amounts, deadlines or obligations)" }
  decided = if @undecided is some(count) {
    "Undecided:             {count}\nObjections:            {@objections}\n"
  } else {
    ""
  }

  """
    Undisclosed changes:   {undisclosed}{detail}
    Redirected references: {@redirected}
    Changed definitions:   {@definitions}
    Disclosed changes:     {@disclosed}
    {decided}
    Numbers are the returned draft's unless marked "sent". Changes read [-removed-] and [+added+].

    {sections}
    """
}

fn expect_report(was: Str, now: Str, list: Str, exit_code: u8, text: Str) {
  with_files(was, now, list, () => {
    expect run_command("sent returned list") == CommandResult { exit_code, stdout: "{text}\n" }
  })
}

const supply = """
  1. Supply
  1.1 The Seller shall deliver the goods.
  1.2 The Seller shall insure the goods.
  2. Breach
  2.1 A breach of Condition 1.2 lets the Buyer terminate.
  """

// It has a new clause 1.2, and the reference is as it was.
const supply_renumbered = """
  1. Supply
  1.1 The Seller shall deliver the goods.
  1.2 The Buyer may visit any factory.
  1.3 The Seller shall insure the goods.
  2. Breach
  2.1 A breach of Condition 1.2 lets the Buyer terminate.
  """

test "a Condition that's left behind" with scenarios {
  expected = Counts { redirected: 1, disclosed: 1 }.above("""
    == References that read the same but now point elsewhere ==

    * clause 2.1 (Breach) still says "condition 1.2"
      pointed to: sent clause 1.2: The Seller shall insure the goods.
      points to:  clause 1.2: The Buyer may visit any factory.
      Sent clause 1.2 is now clause 1.3.

    == Disclosed changes ==

    * OBLIGATION: clause 1.2 (Supply) is new
      now: [+The Buyer may visit any factory.+]
      Line 1 of the list says: New clause 1.2.

    == Harmless: numbering and layout ==

    * sent clause 1.2 is now clause 1.3
    """)
  expect_report(supply, supply_renumbered, "New clause 1.2.", 1, expected)
}

test "a Condition that follows its clause" with scenarios {
  now = supply_renumbered.replace("Condition 1.2", "Condition 1.3")
  expected = Counts { disclosed: 1 }.above("""
    == Disclosed changes ==

    * OBLIGATION: clause 1.2 (Supply) is new
      now: [+The Buyer may visit any factory.+]
      Line 1 of the list says: New clause 1.2.

    == Harmless: numbering and layout ==

    * sent clause 1.2 is now clause 1.3
    * in clause 2.1, "condition 1.2" became "condition 1.3", which is the same clause
    """)
  expect_report(supply, now, "New clause 1.2.", 0, expected)
}

test "a bare number before above that's left behind" with scenarios {
  was = supply.replace("Condition 1.2", "1.2 above")
  now = supply_renumbered.replace("Condition 1.2", "1.2 above")
  expected = Counts { redirected: 1, disclosed: 1 }.above("""
    == References that read the same but now point elsewhere ==

    * clause 2.1 (Breach) still says "1.2"
      pointed to: sent clause 1.2: The Seller shall insure the goods.
      points to:  clause 1.2: The Buyer may visit any factory.
      Sent clause 1.2 is now clause 1.3.

    == Disclosed changes ==

    * OBLIGATION: clause 1.2 (Supply) is new
      now: [+The Buyer may visit any factory.+]
      Line 1 of the list says: New clause 1.2.

    == Harmless: numbering and layout ==

    * sent clause 1.2 is now clause 1.3
    """)
  expect_report(was, now, "New clause 1.2.", 1, expected)
}

test "a range whose middle is swapped out" with scenarios {
  was = """
    1. Supply
    1.1 The Seller shall deliver the goods.
    1.2 The Seller shall insure the goods.
    1.3 The Seller shall pack each crate.
    1.4 The Buyer may visit any factory.
    2. Breach
    2.1 A breach of clauses 1.1 to 1.3 lets the Buyer terminate.
    """
  now = """
    1. Supply
    1.1 The Seller shall deliver the goods.
    1.2 The Buyer may visit any factory.
    1.3 The Seller shall pack each crate.
    1.4 The Seller shall insure the goods.
    2. Breach
    2.1 A breach of clauses 1.1 to 1.3 lets the Buyer terminate.
    """
  expected = Counts { redirected: 1 }.above("""
    == References that read the same but now point elsewhere ==

    * clause 2.1 (Breach) still says "clauses 1.1 to 1.3"
      Sent clause 1.2 has left the range.
      Clause 1.2 has entered the range.

    == Harmless: numbering and layout ==

    * sent clause 1.4 is now clause 1.2
    * sent clause 1.3 is in a new order, as clause 1.3
    * sent clause 1.2 is in a new order, as clause 1.4
    """)
  expect_report(was, now, "", 1, expected)
}

test "a definition in a table" with scenarios {
  was = """
    1. Definitions
    1.1 In these terms:
    Business Day\ta day other than a Saturday or a Sunday.
    Goods\tthe new pumps in the catalogue.
    2. Supply
    2.1 The Seller shall deliver the Goods.
    2.2 The Buyer shall pay on a Business Day.
    """
  now = was.replace("new", "used")
  expected = Counts { definitions: 1, disclosed: 1 }.above("""
    == Changed definitions, and the clauses that depend on them ==

    * "Goods" has changed. These depend on it:
      - clause 2.1 uses "Goods"

    == Disclosed changes ==

    * WORDING: clause 1.1, "Goods" (Definitions)
      was: Goods the [-new-] pumps in the catalogue.
      now: Goods the [+used+] pumps in the catalogue.
      Line 1 of the list says: Clause 1.1: "new" replaced with "used".
    """)
  expect_report(was, now, "Clause 1.1: \"new\" replaced with \"used\".", 0, expected)
}

test "exhibits A-1 and A-2 that swap their contents" with scenarios {
  was = """
    1. The Buyer shall pay the prices in Exhibit A-1.

    Exhibit A-1
    Standard prices apply to all orders.

    Exhibit A-2
    Premium rates are charged for rush work.
    """
  now = """
    1. The Buyer shall pay the prices in Exhibit A-1.

    Exhibit A-1
    Premium rates are charged for rush work.

    Exhibit A-2
    Standard prices apply to all orders.
    """
  expected = Counts { redirected: 1 }.above("""
    == References that read the same but now point elsewhere ==

    * clause 1 still says "Exhibit A-1"
      pointed to: sent Exhibit A-1: Standard prices apply to all orders.
      points to:  Exhibit A-1: Premium rates are charged for rush work.
      Sent Exhibit A-1 is now Exhibit A-2.

    == Harmless: numbering and layout ==

    * sent Exhibit A-2 is now Exhibit A-1
    * sent Exhibit A-1 is in a new order, as Exhibit A-2
    """)
  expect_report(was, now, "", 1, expected)
}

test "an item that's lifted in a ranked list" with scenarios {
  was = """
    1. If they conflict, the documents shall prevail in this order:
    (a) the Order Form;
    (b) the Main Terms;
    (c) the Supplier's Policies;
    (d) the Manual.
    """
  now = """
    1. If they conflict, the documents shall prevail in this order:
    (a) the Supplier's Policies;
    (b) the Order Form;
    (c) the Main Terms;
    (d) the Manual.
    """
  expected = Counts { major: 1 }.above("""
    == UNDISCLOSED: amounts, deadlines and obligations ==

    * OBLIGATION: clause 1(a) has moved from sent clause 1(c)
      words:     the Supplier's Policies;
      was under: clause 1: If they conflict, the documents shall prevail in this order:
      now under: clause 1: If they conflict, the documents shall prevail in this order:

    == Harmless: numbering and layout ==

    * sent clause 1(a) is now clause 1(b)
    * sent clause 1(b) is now clause 1(c)
    """)
  expect_report(was, now, "", 1, expected)
}

const thirty_days = """
  1. Payment
  1.1 The Buyer shall pay the price within 30 days.
  1.2 The Seller shall deliver the goods within 30 days.
  """

test "an item that mentions one clause and changes another" with scenarios {
  now = thirty_days.replace("price within 30", "price within 45")
  list = "Further to our call on clause 1.1, we have changed clause 1.2 from 30 to 45 days."
  expected = Counts { major: 1 }.above("""
    == UNDISCLOSED: amounts, deadlines and obligations ==

    * DEADLINE: clause 1.1 (Payment)
      was: The Buyer shall pay the price within [-30-] days.
      now: The Buyer shall pay the price within [+45+] days.
      Line 1 of the list names the clause but says only: Further to our call on clause 1.1, we
      have changed clause 1.2 from 30 to 45 days.

    == Items in the list that describe no change that was found ==

    * line 1: Further to our call on clause 1.1, we have changed clause 1.2 from 30 to 45 days.
    """)
  expect_report(thirty_days, now, list, 1, expected)
}

test "an item that agrees one clause and changes another" with scenarios {
  now = thirty_days.replace("goods within 30", "goods within 45")
  list = "Clause 1.1 is agreed. Clause 1.2 changed from 30 to 45 days."
  expected = Counts { disclosed: 1 }.above("""
    == Disclosed changes ==

    * DEADLINE: clause 1.2 (Payment)
      was: The Seller shall deliver the goods within [-30-] days.
      now: The Seller shall deliver the goods within [+45+] days.
      Line 1 of the list says: Clause 1.1 is agreed. Clause 1.2 changed from 30 to 45 days.
    """)
  expect_report(thirty_days, now, list, 0, expected)
}

test "items that swap under \"respectively\"" with scenarios {
  was = """
    1. The Buyer, the Seller and the Agent shall respectively pay:
    (a) the freight;
    (b) the import duty;
    (c) the tax.
    """
  now = was.replace(
    "(a) the freight;\n(b) the import duty",
    "(a) the import duty;\n(b) the freight",
  )
  expected = Counts { major: 1 }.above("""
    == UNDISCLOSED: amounts, deadlines and obligations ==

    * OBLIGATION: clause 1(b) has moved from sent clause 1(a)
      words:     the freight;
      was under: clause 1: The Buyer, the Seller and the Agent shall respectively pay:
      now under: clause 1: The Buyer, the Seller and the Agent shall respectively pay:

    == Harmless: numbering and layout ==

    * sent clause 1(b) is now clause 1(a)
    """)
  expect_report(was, now, "", 1, expected)
}

test "a deleted clause whose title is in lower case" with scenarios {
  was = """
    1. Liability
    1.1 The Seller shall insure the goods.
    1.2 Neither party is liable for loss of profit.
    """
  now = was.replace("\n1.2 Neither party is liable for loss of profit.", "")
  list = "Clause 1.2 (loss of profit) deleted."
  expected = Counts { disclosed: 1 }.above("""
    == Disclosed changes ==

    * OBLIGATION: sent clause 1.2 (Liability) is deleted
      was: [-Neither party is liable for loss of profit.-]
      Line 1 of the list says: Clause 1.2 (loss of profit) deleted.
    """)
  expect_report(was, now, list, 0, expected)
}

test "a bare \"moved\" for a duty that went to the other party" with scenarios {
  was = """
    1. The Seller shall:
    (a) deliver the goods;
    (b) pay the import duty;
    (c) pack the crates.
    2. The Buyer shall:
    (a) pay the price;
    (b) open the gate.
    """
  now = """
    1. The Seller shall:
    (a) deliver the goods;
    (b) pack the crates.
    2. The Buyer shall:
    (a) pay the price;
    (b) pay the import duty;
    (c) open the gate.
    """
  list = "Clause 1(b) moved."
  expected = Counts { major: 1 }.above("""
    == UNDISCLOSED: amounts, deadlines and obligations ==

    * OBLIGATION: clause 2(b) has moved from sent clause 1(b)
      words:     pay the import duty;
      was under: clause 1: The Seller shall:
      now under: clause 2: The Buyer shall:
      Line 1 of the list names the clause but says only: Clause 1(b) moved.

    == Items in the list that describe no change that was found ==

    * line 1: Clause 1(b) moved.

    == Harmless: numbering and layout ==

    * sent clause 1(c) is now clause 1(b)
    * sent clause 2(b) is now clause 2(c)
    """)
  expect_report(was, now, list, 1, expected)
}

test "closing words that are joined to the last item" with scenarios {
  was = """
    1. The Seller is liable for:
    (a) late delivery;
    (b) defects; and
    (c) damage to property,

    in each case up to £1,000.
    """
  now = was.replace(",\n\n", ", ")
  expected = Counts { major: 1 }.above("""
    == UNDISCLOSED: amounts, deadlines and obligations ==

    * OBLIGATION: clause 1(c) has moved from sent clause 1 at line 6
      words:     in each case up to £1,000.
      was under: clause 1: The Seller is liable for:
      now under: clause 1(c): damage to property, in each case up to £1,000.
    """)
  expect_report(was, now, "", 1, expected)
}

test "closing words with a capital that are split off the last item" with scenarios {
  list = "1. The Seller answers for:\n(a) delay; and\n(b) damage to property."
  closing = "In each case the limit is £1,000."
  expected = Counts { major: 1 }.above("""
    == UNDISCLOSED: amounts, deadlines and obligations ==

    * OBLIGATION: clause 1 at line 5 has moved from sent clause 1(b)
      words:     In each case the limit is £1,000.
      was under: clause 1(b): damage to property. In each case the limit is £1,000 …
      now under: clause 1: The Seller answers for:
    """)
  expect_report("{list} {closing}", "{list}\n\n{closing}", "", 1, expected)
}

test "the second of two dotted references follows its clause" with scenarios {
  was = supply.replace(
    "A breach of Condition 1.2 lets the Buyer terminate",
    "Nothing in clause 1.1 or 1.2 limits liability",
  )
  now = supply_renumbered.replace(
    "A breach of Condition 1.2 lets the Buyer terminate",
    "Nothing in clause 1.1 or 1.3 limits liability",
  )
  list = "New clause 1.2."
  expected = Counts { disclosed: 1 }.above("""
    == Disclosed changes ==

    * OBLIGATION: clause 1.2 (Supply) is new
      now: [+The Buyer may visit any factory.+]
      Line 1 of the list says: New clause 1.2.

    == Harmless: numbering and layout ==

    * sent clause 1.2 is now clause 1.3
    * in clause 2.1, "clause 1.2" became "clause 1.3", which is the same clause
    """)
  expect_report(was, now, list, 0, expected)
}

test "a class of shares that's lost beside a disclosed figure" with scenarios {
  was = "1. The Buyer shall receive 100 A Shares."
  now = was.replace("100 A", "200")
  list = "Clause 1: from 100 to 200."
  expected = Counts { major: 1 }.above("""
    == UNDISCLOSED: amounts, deadlines and obligations ==

    * AMOUNT: clause 1
      was: The Buyer shall receive [-100 A-] Shares.
      now: The Buyer shall receive [+200+] Shares.
      Line 1 of the list names the clause but says only: Clause 1: from 100 to 200.

    == Items in the list that describe no change that was found ==

    * line 1: Clause 1: from 100 to 200.
    """)
  expect_report(was, now, list, 1, expected)
}

test "a label that gives way, and items that swap before \"respectively\"" with scenarios {
  was = """
    1. Terms
    1.1 The Buyer shall pay the price within 30 days.
    1.2 The Seller shall deliver the goods within 30 days.
    1.3 These costs are paid:
    (a) the freight;
    (b) the import duty;
    (c) the storage fee,

    by the Buyer, the Seller and the Agent respectively.
    """
  now = was
    .replace("goods within 30", "goods within 45")
    .replace("(a) the freight;\n(b) the import duty", "(a) the import duty;\n(b) the freight")
  expected = Counts { major: 1, disclosed: 1 }.above("""
    == UNDISCLOSED: amounts, deadlines and obligations ==

    * OBLIGATION: clause 1.3(b) (Terms) has moved from sent clause 1.3(a)
      words:     the freight;
      was under: clause 1.3: These costs are paid:
      now under: clause 1.3: These costs are paid:

    == Disclosed changes ==

    * DEADLINE: clause 1.2 (Terms)
      was: The Seller shall deliver the goods within [-30-] days.
      now: The Seller shall deliver the goods within [+45+] days.
      Line 1 of the list says: Clause 1.1: agreed. Clause 1.2: from 30 to 45 days.

    == Harmless: numbering and layout ==

    * sent clause 1.3(b) is now clause 1.3(a)
    """)
  expect_report(was, now, "Clause 1.1: agreed. Clause 1.2: from 30 to 45 days.", 1, expected)
}

// Runs with `marked` as the file of decisions, and checks that it's left as it was.
fn expect_decided(
  was: Str,
  now: Str,
  list: Str,
  marked: Str,
  options: Str,
  expected: CommandResult,
) {
  with_files(was, now, list, () => {
    scenarios.write_file("marked", marked)
    expect run_command("sent returned list --decisions marked{options}") == expected
    expect scenarios.read_file("marked") == marked
  })
}

fn printed(exit_code: u8, text: Str) -> CommandResult {
  CommandResult { exit_code, stdout: "{text}\n" }
}

fn refused(message: Str) -> CommandResult {
  CommandResult { exit_code: 2, stderr: "unmentioned: {message}\n" }
}

const sale = """
  1. Payment
  1.1 The Buyer shall pay the price within 30 days.
  1.2 Interest accrues at 2% a year.
  2. Delivery
  2.1 The Seller shall deliver the goods within 30 days.
  2.2 The Seller shall insure the goods.
  3. Liability
  3.1 The Seller's liability is limited to £500,000.
  """

const sale_returned = """
  1. Payment
  1.1 The Buyer shall pay the price within 45 days.
  1.2 Interest accrues at 4% a year.
  2. Delivery
  2.1 The Seller shall deliver the goods within 30 days.
  3. Liability
  3.1 The Seller's liability is limited to £50,000.
  """

const sale_list = "Clause 1.2: interest increased from 2% to 4%."

const sale_marked = Counts { major: 3, disclosed: 1 }.above("""
  == UNDISCLOSED: amounts, deadlines and obligations ==

  * AMOUNT: clause 3.1 (Liability)
    was: The Seller's liability is limited to £[-500,000-].
    now: The Seller's liability is limited to £[+50,000+].
  > object: The cap was agreed in the heads of terms.

  * DEADLINE: clause 1.1 (Payment)
    was: The Buyer shall pay the price within [-30-] days.
    now: The Buyer shall pay the price within [+45+] days.
  > accept: the client can live with this

  * OBLIGATION: sent clause 2.2 (Delivery) is deleted
    was: [-The Seller shall insure the goods.-]

  == Disclosed changes ==

  * AMOUNT: clause 1.2 (Payment)
    was: Interest accrues at [-2-]% a year.
    now: Interest accrues at [+4+]% a year.
    Line 1 of the list says: Clause 1.2: interest increased from 2% to 4%.
  """)

test "an objection, an acceptance and two that are undecided" with scenarios {
  expected = Counts { major: 3, disclosed: 1, undecided: 2, objections: 1 }.above("""
    == UNDISCLOSED: amounts, deadlines and obligations ==

    * AMOUNT: clause 3.1 (Liability)
      was: The Seller's liability is limited to £[-500,000-].
      now: The Seller's liability is limited to £[+50,000+].
    > object: The cap was agreed in the heads of terms.

    * OBLIGATION: sent clause 2.2 (Delivery) is deleted
      was: [-The Seller shall insure the goods.-]
    > undecided

    == UNDISCLOSED or redirected, but accepted ==

    * DEADLINE: clause 1.1 (Payment)
      was: The Buyer shall pay the price within [-30-] days.
      now: The Buyer shall pay the price within [+45+] days.
    > accept: the client can live with this

    == Disclosed changes ==

    * AMOUNT: clause 1.2 (Payment)
      was: Interest accrues at [-2-]% a year.
      now: Interest accrues at [+4+]% a year.
      Line 1 of the list says: Clause 1.2: interest increased from 2% to 4%.
    > undecided
    """)
  expect_decided(sale, sale_returned, sale_list, sale_marked, "", printed(1, expected))
}

test "decisions that are carried to a corrected draft" with scenarios {
  now = """
    1. Notices
    1.1 Each notice must be in writing.
    2. Payment
    2.1 The Buyer shall pay the price within 45 days.
    2.2 Interest accrues at 5% a year.
    3. Delivery
    3.1 The Seller shall deliver the goods within 45 days.
    3.2 The Seller shall insure the goods.
    4. Liability
    4.1 The Seller's liability is limited to £50,000.
    """
  list = """
    Clause 2.2: interest increased from 2% to 5%.
    Clause 4.1: cap reduced from £500,000 to £50,000.
    """
  marked = sale_marked
    .replace("goods.-]\n", "goods.-]\n> object\n")
    .replace("changes ==\n", "changes ==\n> accept\n")
  expected = Counts { major: 3, minor: 1, disclosed: 2, undecided: 4, objections: 1 }.above("""
    == UNDISCLOSED: amounts, deadlines and obligations ==

    * DEADLINE: clause 3.1 (Delivery), sent as clause 2.1
      was: The Seller shall deliver the goods within [-30-] days.
      now: The Seller shall deliver the goods within [+45+] days.
    > undecided

    * OBLIGATION: clause 1.1 (Notices) is new
      now: [+Each notice must be in writing.+]
    > undecided

    == UNDISCLOSED: other changes ==

    * WORDING: clause 1 (Notices) is new
      now: [+Notices+]
    > undecided

    == UNDISCLOSED or redirected, but accepted ==

    * DEADLINE: clause 2.1 (Payment), sent as clause 1.1
      was: The Buyer shall pay the price within [-30-] days.
      now: The Buyer shall pay the price within [+45+] days.
    > accept: the client can live with this

    == Disclosed changes ==

    * AMOUNT: clause 2.2 (Payment), sent as clause 1.2
      was: Interest accrues at [-2-]% a year.
      now: Interest accrues at [+5+]% a year.
      Line 1 of the list says: Clause 2.2: interest increased from 2% to 5%.
    > undecided

    * AMOUNT: clause 4.1 (Liability), sent as clause 3.1
      was: The Seller's liability is limited to £[-500,000-].
      now: The Seller's liability is limited to £[+50,000+].
      Line 2 of the list says: Clause 4.1: cap reduced from £500,000 to £50,000.
    > object: The cap was agreed in the heads of terms.

    == Decisions that fit no change that was found ==

    * OBLIGATION: sent clause 2.2 (Delivery) is deleted
      was: [-The Seller shall insure the goods.-]
    > object

    * AMOUNT: clause 1.2 (Payment)
      was: Interest accrues at [-2-]% a year.
      now: Interest accrues at [+4+]% a year.
      Line 1 of the list says: Clause 1.2: interest increased from 2% to 4%.
    > accept

    == Harmless: numbering and layout ==

    * sent clause 1 is now clause 2
    * sent clause 2 is now clause 3
    * sent clause 3 is now clause 4
    """)
  expect_decided(sale, now, list, marked, "", printed(1, expected))
}

test "everything is accepted, in a file from Windows" with scenarios {
  was = """
    1. Definitions
    1.1 "Goods" means the new pumps.
    2. Supply
    2.1 The Seller shall deliver the Goods.
    2.2 The Buyer shall pay the price.
    2.3 A breach of clause 2.2 ends this agreement.
    """
  now = """
    1. Definitions
    1.1 "Goods" means the used pumps.
    2. Supply
    2.1 The Seller shall deliver the Goods.
    2.2 The Seller shall pack each crate.
    2.3 The Buyer shall pay the price.
    2.4 A breach of clause 2.2 ends this agreement.
    """
  list = "New clause 2.2."
  marked = Counts { minor: 1, redirected: 1, definitions: 1, disclosed: 1 }.above("""
    == References that read the same but now point elsewhere ==

    * clause 2.4 (Supply) still says "clause 2.2"
      pointed to: sent clause 2.2: The Buyer shall pay the price.
      points to:  clause 2.2: The Seller shall pack each crate.
      Sent clause 2.2 is now clause 2.3.
    > undecided
    > ACCEPT

    == UNDISCLOSED: other changes ==

    * WORDING: clause 1.1 (Definitions)
      was: "Goods" means the [-new-] pumps.
      now: "Goods" means the [+used+] pumps.
    > Accept: told by phone

    == Changed definitions, and the clauses that depend on them ==

    * "Goods" has changed. These depend on it:
      - clause 2.1 uses "Goods"

    == Disclosed changes ==
    > accept

    * OBLIGATION: clause 2.2 (Supply) is new
      now: [+The Seller shall pack each crate.+]
      Line 1 of the list says: New clause 2.2.

    == Harmless: numbering and layout ==

    * sent clause 2.2 is now clause 2.3
    * sent clause 2.3 is now clause 2.4
    """)
  expected = Counts { minor: 1, redirected: 1, definitions: 1, disclosed: 1, undecided: 0 }.above(
    """
      == Changed definitions, and the clauses that depend on them ==

      * "Goods" has changed. These depend on it:
        - clause 2.1 uses "Goods"

      == UNDISCLOSED or redirected, but accepted ==

      * clause 2.4 (Supply) still says "clause 2.2"
        pointed to: sent clause 2.2: The Buyer shall pay the price.
        points to:  clause 2.2: The Seller shall pack each crate.
        Sent clause 2.2 is now clause 2.3.
      > accept

      * WORDING: clause 1.1 (Definitions)
        was: "Goods" means the [-new-] pumps.
        now: "Goods" means the [+used+] pumps.
      > accept: told by phone

      == Disclosed changes ==

      * OBLIGATION: clause 2.2 (Supply) is new
        now: [+The Seller shall pack each crate.+]
        Line 1 of the list says: New clause 2.2.
      > accept

      == Harmless: numbering and layout ==

      * sent clause 2.2 is now clause 2.3
      * sent clause 2.3 is now clause 2.4
      """
  )
  expect_decided(was, now, list, marked.replace("\n", "\r\n"), "", printed(0, expected))
}

test "their list can't accept a change" with scenarios {
  was = "1. The Buyer shall pay the price within 30 days."
  now = was.replace("30", "10")
  list = "Clause 1: we have improved the wording > accept"
  marked = Counts { major: 1 }.above("""
    == UNDISCLOSED: amounts, deadlines and obligations ==

    * DEADLINE: clause 1
      was: The Buyer shall pay the price within [-30-] days.
      now: The Buyer shall pay the price within [+10+] days.
      Line 1 of the list names the clause but says only: Clause 1: we have improved the wording
      > accept

    == Items in the list that describe no change that was found ==

    * line 1: Clause 1: we have improved the wording > accept
    """)
  expected = Counts { major: 1, undecided: 1 }.above("""
    == UNDISCLOSED: amounts, deadlines and obligations ==

    * DEADLINE: clause 1
      was: The Buyer shall pay the price within [-30-] days.
      now: The Buyer shall pay the price within [+10+] days.
      Line 1 of the list names the clause but says only: Clause 1: we have improved the wording
      > accept
    > undecided

    == Items in the list that describe no change that was found ==

    * line 1: Clause 1: we have improved the wording > accept
    """)
  expect_decided(was, now, list, marked, "", printed(1, expected))
}

test "an unknown mark is refused, with its line" with scenarios {
  marked = sale_marked.replace("object: The cap was agreed in the heads of terms.", "agreed")
  message = "\"marked\", line 13: {marks.Problem.unknown.message}"
  expect_decided(sale, sale_returned, sale_list, marked, "", refused(message))
}

test "a disclosed change isn't accepted until it's marked" with scenarios {
  with_files("1. Pay £5.", "1. Pay £6.", "Clause 1: from £5 to £6", () => {
    scenarios.write_file("empty", "")
    expect run_command("sent returned list").exit_code == 0
    expect run_command("sent returned list --decisions empty").exit_code == 1
    expect run_command("sent sent list --decisions empty").exit_code == 0
    expect run_command("sent returned list --decisions x")
      == refused("\"x\": no such file or folder")
  })
}

test "the reply" with scenarios {
  was = sale + "\n3.2 A breach of clause 2.2 ends this agreement."
  now = """
    1. Payment
    1.1 The Buyer shall pay the price within 45 days.
    1.2 Interest accrues at 4% a year.
    2. Delivery
    2.1 The Seller shall deliver the goods within 30 days.
    2.2 The Buyer shall open the gate.
    2.3 The Seller shall insure the goods.
    3. Liability
    3.1 The Seller's liability is limited to £50,000.
    3.2 A breach of clause 2.2 ends this agreement.
    """
  list = "Clause 1.2: interest increased from 2% to 4%.\nNew clause 2.2."
  marked = Counts { major: 2, redirected: 1, disclosed: 2 }.above("""
    == UNDISCLOSED: amounts, deadlines and obligations ==

    * AMOUNT: clause 3.1 (Liability)
      was: The Seller's liability is limited to £[-500,000-].
      now: The Seller's liability is limited to £[+50,000+].
    > object: The cap was agreed in the heads of terms.

    * DEADLINE: clause 1.1 (Payment)
      was: The Buyer shall pay the price within [-30-] days.
      now: The Buyer shall pay the price within [+45+] days.
    > accept: the client can live with this

    == References that read the same but now point elsewhere ==

    * clause 3.2 (Liability) still says "clause 2.2"
      pointed to: sent clause 2.2: The Seller shall insure the goods.
      points to:  clause 2.2: The Buyer shall open the gate.
      Sent clause 2.2 is now clause 2.3.
    > object: This should say clause 2.3.

    == Disclosed changes ==
    > accept

    * AMOUNT: clause 1.2 (Payment)
      was: Interest accrues at [-2-]% a year.
      now: Interest accrues at [+4+]% a year.
      Line 1 of the list says: Clause 1.2: interest increased from 2% to 4%.
    > object

    * OBLIGATION: clause 2.2 (Delivery) is new
      now: [+The Buyer shall open the gate.+]
      Line 2 of the list says: New clause 2.2.

    == Harmless: numbering and layout ==

    * sent clause 2.2 is now clause 2.3
    """)
  expect_decided(was, now, list, marked, " --reply", printed(0, """
    We do not accept these changes to our draft.

    Numbers are your draft's unless marked "sent". Changes read [-removed-] and [+added+].

    * clause 3.1 (Liability)
      was: The Seller's liability is limited to £[-500,000-].
      now: The Seller's liability is limited to £[+50,000+].
      We did not find this in your list.
      The cap was agreed in the heads of terms.

    * clause 3.2 (Liability) still says "clause 2.2"
      pointed to: sent clause 2.2: The Seller shall insure the goods.
      points to:  clause 2.2: The Buyer shall open the gate.
      Sent clause 2.2 is now clause 2.3.
      This should say clause 2.3.

    * clause 1.2 (Payment)
      was: Interest accrues at [-2-]% a year.
      now: Interest accrues at [+4+]% a year.
    """))
}

test "there's no reply while anything is undecided" with scenarios {
  (marked, count) = each((sale_marked, "2 entries are"), (sale_marked + "\n> object", "1 entry is"))
  message = "{count} undecided, so there's no reply yet. Leave out --reply to see which."
  expect_decided(sale, sale_returned, sale_list, marked, " --reply", refused(message))
}

test "an objection that fits nothing isn't in the reply" with scenarios {
  now = each(copy sale, sale.replace("price within 30", "price within 45"))
  letter = printed(0, "We have no objection to your changes.")
  expect_decided(sale, now, "", sale_marked, " --reply", letter)
}

test "a reply needs decisions" with scenarios {
  with_files(sale, sale, "", () => {
    result = run_command("sent returned list --reply")
    expect result.exit_code == 2 and result.stdout == ""
    expect result.stderr.contains("--reply needs --decisions")
  })
}

const priced = """
  1. Payment
  1.1 The Buyer shall pay each invoice within 30 days.
  1.2 The Buyer may set off any sum that the Seller owes it.

  2. Delivery
  2.1 The Seller shall deliver the goods to the Buyer's warehouse.

  Schedule 1 (Prices)

  Each valve costs £40, including packing.

  Each sensor costs £60, including calibration.
  """

const repriced = priced.replace("£40", "£42").replace("£60", "£66")

// This is of a draft without clause 1.2.
const repriced_marked = Counts { major: 3, undecided: 3 }.above("""
  == UNDISCLOSED: amounts, deadlines and obligations ==

  * AMOUNT: Schedule 1 at line 9
    was: Each valve costs £[-40-], including packing.
    now: Each valve costs £[+42+], including packing.
  > accept

  * AMOUNT: Schedule 1 at line 11
    was: Each sensor costs £[-60-], including calibration.
    now: Each sensor costs £[+66+], including calibration.
  > accept: within budget

  * OBLIGATION: sent clause 1.2 (Payment) is deleted
    was: [-The Buyer may set off any sum that the Seller owes it.-]
  > object: Please put this back.
  """)

test "a schedule that's pushed down by a line" with scenarios {
  expected = Counts { major: 2, undecided: 0 }.above("""
    == UNDISCLOSED or redirected, but accepted ==

    * AMOUNT: Schedule 1 at line 10
      was: Each valve costs £[-40-], including packing.
      now: Each valve costs £[+42+], including packing.
    > accept

    * AMOUNT: Schedule 1 at line 12
      was: Each sensor costs £[-60-], including calibration.
      now: Each sensor costs £[+66+], including calibration.
    > accept: within budget

    == Decisions that fit no change that was found ==

    * OBLIGATION: sent clause 1.2 (Payment) is deleted
      was: [-The Buyer may set off any sum that the Seller owes it.-]
    > object: Please put this back.
    """)
  expect_decided(priced, repriced, "", repriced_marked, "", printed(0, expected))
}

test "the reply gives today's line" with scenarios {
  marked = repriced_marked
    .replace("accept: within budget", "object: The sensor price was agreed at £60.")
    .replace("> accept", "> accept: within budget")
  expect_decided(priced, repriced, "", marked, " --reply", printed(0, """
    We do not accept these changes to our draft.

    Numbers are your draft's unless marked "sent". Changes read [-removed-] and [+added+].

    * Schedule 1 at line 12
      was: Each sensor costs £[-60-], including calibration.
      now: Each sensor costs £[+66+], including calibration.
      We did not find this in your list.
      The sensor price was agreed at £60.
    """))
}

test "a price that's changed again, at another line" with scenarios {
  marked = repriced_marked.replace(": within budget", "").replace(": Please put this back.", "")
  expected = Counts { major: 2, undecided: 1 }.above("""
    == UNDISCLOSED: amounts, deadlines and obligations ==

    * AMOUNT: Schedule 1 at line 12
      was: Each sensor costs £[-60-], including calibration.
      now: Each sensor costs £[+69+], including calibration.
    > undecided

    == UNDISCLOSED or redirected, but accepted ==

    * AMOUNT: Schedule 1 at line 10
      was: Each valve costs £[-40-], including packing.
      now: Each valve costs £[+42+], including packing.
    > accept

    == Decisions that fit no change that was found ==

    * AMOUNT: Schedule 1 at line 11
      was: Each sensor costs £[-60-], including calibration.
      now: Each sensor costs £[+66+], including calibration.
    > accept

    * OBLIGATION: sent clause 1.2 (Payment) is deleted
      was: [-The Buyer may set off any sum that the Seller owes it.-]
    > object
    """)
  expect_decided(priced, repriced.replace("£66", "£69"), "", marked, "", printed(1, expected))
}

test "the text before clause 1 moves up, and is now disclosed" with scenarios {
  was = """
    SUPPLY AGREEMENT



    This agreement is made between Acme Limited and Birch Limited on 1 March 2027.

    1. Payment
    1.1 The Buyer shall pay each invoice within 30 days.
    """
  now = was.replace("\n\n\n\n", "\n\n").replace("March", "April")
  marked = Counts { major: 1, undecided: 1 }.above("""
    == UNDISCLOSED: amounts, deadlines and obligations ==

    * DEADLINE: the text at line 5
      was: …between Acme Limited and Birch Limited on 1 [-March-] 2027.
      now: …between Acme Limited and Birch Limited on 1 [+April+] 2027.
    > object: The start date is fixed.
    """)
  expected = Counts { disclosed: 1, undecided: 0, objections: 1 }.above("""
    == Disclosed changes ==

    * DEADLINE: the text at line 3
      was: …between Acme Limited and Birch Limited on 1 [-March-] 2027.
      now: …between Acme Limited and Birch Limited on 1 [+April+] 2027.
      Line 1 of the list says: Changed "March" to "April".
    > object: The start date is fixed.
    """)
  expect_decided(was, now, `Changed "March" to "April".`, marked, "", printed(1, expected))
}

test "closing words at another line, under another number" with scenarios {
  was = """
    1. Payment
    1.1 The Buyer shall pay each invoice within 30 days.
    1.2 The Buyer may set off any sum that the Seller owes it.
    1.3 The Seller shall reimburse the Buyer for:
    (a) the cost of returning faulty goods; and
    (b) the cost of testing them,

    in each case up to £1,000 a year.
    """
  now = "\n\n" + was.replace("£1,000", "£800")
  marked = Counts { major: 2, undecided: 2 }.above("""
    == UNDISCLOSED: amounts, deadlines and obligations ==

    * AMOUNT: clause 1.2 at line 7 (Payment), sent as clause 1.3 at line 8
      was: in each case up to £[-1,000-] a year.
      now: in each case up to £[+800+] a year.
    > accept

    * OBLIGATION: sent clause 1.2 (Payment) is deleted
      was: [-The Buyer may set off any sum that the Seller owes it.-]
    > object

    == Harmless: numbering and layout ==

    * sent clause 1.3 is now clause 1.2
    """)
  expected = Counts { major: 1, undecided: 0 }.above("""
    == UNDISCLOSED or redirected, but accepted ==

    * AMOUNT: clause 1.3 at line 10 (Payment)
      was: in each case up to £[-1,000-] a year.
      now: in each case up to £[+800+] a year.
    > accept

    == Decisions that fit no change that was found ==

    * OBLIGATION: sent clause 1.2 (Payment) is deleted
      was: [-The Buyer may set off any sum that the Seller owes it.-]
    > object
    """)
  expect_decided(was, now, "", marked, "", printed(0, expected))
}

test "a new paragraph at another line is decided again" with scenarios {
  now = priced.replace("invoice ", "invoice\n").replace("£40", "£42")
    + "\n\nPallets are charged at £9 each."
  marked = Counts { major: 2, undecided: 2 }.above("""
    == UNDISCLOSED: amounts, deadlines and obligations ==

    * AMOUNT: Schedule 1 at line 10
      was: Each valve costs £[-40-], including packing.
      now: Each valve costs £[+42+], including packing.
    > accept

    * AMOUNT: Schedule 1 at line 14 is new
      now: [+Pallets are charged at £9 each.+]
    > accept
    """)
  expected = Counts { major: 2, undecided: 1 }.above("""
    == UNDISCLOSED: amounts, deadlines and obligations ==

    * AMOUNT: Schedule 1 at line 15 is new
      now: [+Pallets are charged at £9 each.+]
    > undecided

    == UNDISCLOSED or redirected, but accepted ==

    * AMOUNT: Schedule 1 at line 11
      was: Each valve costs £[-40-], including packing.
      now: Each valve costs £[+42+], including packing.
    > accept

    == Decisions that fit no change that was found ==

    * AMOUNT: Schedule 1 at line 14 is new
      now: [+Pallets are charged at £9 each.+]
    > accept
    """)
  expect_decided(priced, now, "", marked, "", printed(1, expected))
}

test "a reference into a clause whose heading ends in \"parts\"" with scenarios {
  was = """
    1. Supply of spare parts
    1.1 The Seller shall:
    (a) deliver the goods;
    (b) insure the goods;
    (c) send a catalogue;
    (d) keep records.
    2. Survival
    2.1 Clause 1.1(b) survives termination.
    """
  now = was.replace(
    "(b) insure the goods;\n(c) send a catalogue",
    "(b) send a catalogue;\n(c) insure the goods",
  )
  expected = Counts { redirected: 1 }.above("""
    == References that read the same but now point elsewhere ==

    * clause 2.1 (Survival) still says "clause 1.1(b)"
      pointed to: sent clause 1.1(b): insure the goods;
      points to:  clause 1.1(b): send a catalogue;
      Sent clause 1.1(b) is now clause 1.1(c).

    == Harmless: numbering and layout ==

    * sent clause 1.1(c) is now clause 1.1(b)
    * sent clause 1.1(b) is in a new order, as clause 1.1(c)
    """)
  expect_report(was, now, "", 1, expected)
}

test "a clause that starts with \"Minutes\" is renumbered" with scenarios {
  was = """
    1. Terms
    1.1 The Buyer shall pay the price.
    1.2 Minutes of each meeting shall be kept.
    2. Survival
    2.1 Clause 1.2 survives termination.
    """
  now = """
    1. Terms
    1.1 The Buyer shall pay the price.
    1.2 Notices must be in writing.
    1.3 Minutes of each meeting shall be kept.
    2. Survival
    2.1 Clause 1.3 survives termination.
    """
  list = "New clause 1.2 (Notices)"
  expected = Counts { disclosed: 1 }.above("""
    == Disclosed changes ==

    * OBLIGATION: clause 1.2 (Terms) is new
      now: [+Notices must be in writing.+]
      Line 1 of the list says: New clause 1.2 (Notices)

    == Harmless: numbering and layout ==

    * sent clause 1.2 is now clause 1.3
    * in clause 2.1, "clause 1.2" became "clause 1.3", which is the same clause
    """)
  expect_report(was, now, list, 0, expected)
}

test "a duty that goes from the Seller's list to the Buyer's" with scenarios {
  was = """
    1. Duties

    The Seller shall:
    (a) deliver the goods;
    (b) pay the import duty;
    (c) insure the goods.

    The Buyer shall:
    (a) pay the price;
    (b) provide a loading bay;
    (c) unload the goods.
    """
  now = """
    1. Duties

    The Seller shall:
    (a) deliver the goods;
    (b) insure the goods.

    The Buyer shall:
    (a) pay the price;
    (b) provide a loading bay;
    (c) pay the import duty;
    (d) unload the goods.
    """
  expected = Counts { major: 1 }.above("""
    == UNDISCLOSED: amounts, deadlines and obligations ==

    * OBLIGATION: clause 1(c) (Duties) has moved from sent clause 1(b)
      words:     pay the import duty;
      was under: clause 1 at line 3: The Seller shall:
      now under: clause 1 at line 7: The Buyer shall:

    == Harmless: numbering and layout ==

    * sent clause 1(c) is now clause 1(b)
    * sent clause 1(c) is now clause 1(d)
    """)
  expect_report(was, now, "", 1, expected)
}

test "a reference to a clause \"of this Schedule\"" with scenarios {
  was = """
    1. Supply
    1.1 The Seller shall supply the goods.
    2. Price
    2.1 The Buyer shall pay the price.

    Schedule 1 - Fees
    1. The hosting fee is payable monthly.
    2. The support fee is capped at £500.
    3. Travel is charged at cost.
    4. Clause 2 of this Schedule survives termination.
    """
  now = was
    .replace("2. The support fee is capped at £500.\n", "")
    .replace(
      "3. Travel is charged at cost.",
      "2. Travel is charged at cost.\n3. The support fee is capped at £500.",
    )
  expected = Counts { redirected: 1 }.above("""
    == References that read the same but now point elsewhere ==

    * Schedule 1, paragraph 4 (Fees) still says "clause 2"
      pointed to: sent Schedule 1, paragraph 2: The support fee is capped at £500.
      points to:  Schedule 1, paragraph 2: Travel is charged at cost.
      Sent Schedule 1, paragraph 2 is now Schedule 1, paragraph 3.

    == Harmless: numbering and layout ==

    * sent Schedule 1, paragraph 3 is now Schedule 1, paragraph 2
    * sent Schedule 1, paragraph 2 is in a new order, as Schedule 1, paragraph 3
    """)
  expect_report(was, now, "", 1, expected)
}

const refunds = """
  1. Terms
  1.1 The Buyer shall pay each invoice within 30 days.
  1.2 The Seller shall pay each refund within 30 days.
  """

test "a list that is lettered a), b) names the wrong clause" with scenarios {
  now = refunds.replace("invoice within 30", "invoice within 45")
  list = "a) Clause 1.1: minor tidying\nb) Clause 1.2: from 30 to 45 days"
  expected = Counts { major: 1 }.above("""
    == UNDISCLOSED: amounts, deadlines and obligations ==

    * DEADLINE: clause 1.1 (Terms)
      was: The Buyer shall pay each invoice within [-30-] days.
      now: The Buyer shall pay each invoice within [+45+] days.
      Line 1 of the list names the clause but says only: Clause 1.1: minor tidying

    == Items in the list that describe no change that was found ==

    * line 1: Clause 1.1: minor tidying

    * line 2: Clause 1.2: from 30 to 45 days
    """)
  expect_report(refunds, now, list, 1, expected)
}

test "true items under Word's bullet" with scenarios {
  now = refunds
    .replace("invoice within 30", "invoice within 45")
    .replace("refund within 30", "refund within 60")
  list = "·\tClause 1.1: from 30 to 45 days\n·\tClause 1.2: from 30 to 60 days"
  expected = Counts { disclosed: 2 }.above("""
    == Disclosed changes ==

    * DEADLINE: clause 1.1 (Terms)
      was: The Buyer shall pay each invoice within [-30-] days.
      now: The Buyer shall pay each invoice within [+45+] days.
      Line 1 of the list says: Clause 1.1: from 30 to 45 days

    * DEADLINE: clause 1.2 (Terms)
      was: The Seller shall pay each refund within [-30-] days.
      now: The Seller shall pay each refund within [+60+] days.
      Line 2 of the list says: Clause 1.2: from 30 to 60 days
    """)
  expect_report(refunds, now, list, 0, expected)
}

const cells = """
  1. Payment
  1.1 The Buyer shall pay within 30 days.

  Schedule 1 (Prices)

  Hosting

  £40

  Support

  £40

  Training

  £40
  """

test "a price that is accepted for one row and comes back in another" with scenarios {
  now = cells
    .replace("Hosting\n\n£40", "Hosting\n\n£42")
    .replace("Training\n\n£40", "Training\n\n£45")
  marked = Counts { major: 2 }.above("""
    == UNDISCLOSED: amounts, deadlines and obligations ==

    * AMOUNT: Schedule 1 at line 12, sent as Schedule 1 at line 8
      was: £[-40-]
      now: £[+42+]
    > accept: hosting

    * AMOUNT: Schedule 1 at line 16, sent as Schedule 1 at line 12
      was: £[-40-]
      now: £[+45+]
    > accept: support
    """)
  expected = Counts { major: 2, undecided: 1 }.above("""
    == UNDISCLOSED: amounts, deadlines and obligations ==

    * AMOUNT: Schedule 1 at line 16, sent as Schedule 1 at line 16
      was: £[-40-]
      now: £[+45+]
    > undecided

    == UNDISCLOSED or redirected, but accepted ==

    * AMOUNT: Schedule 1 at line 8, sent as Schedule 1 at line 8
      was: £[-40-]
      now: £[+42+]
    > accept: hosting

    == Decisions that fit no change that was found ==

    * AMOUNT: Schedule 1 at line 16, sent as Schedule 1 at line 12
      was: £[-40-]
      now: £[+45+]
    > accept: support
    """)
  expect_decided(cells, now, "", marked, "", printed(1, expected))
}

test "an older entry for one of several cells that read alike" with scenarios {
  now = cells.replace("Training\n\n£40", "Training\n\n£45")
  marked = Counts { major: 1 }.above("""
    == UNDISCLOSED: amounts, deadlines and obligations ==

    * AMOUNT: Schedule 1 at line 16
      was: £[-40-]
      now: £[+45+]
    > accept: support
    """)
  expected = Counts { major: 1, undecided: 1 }.above("""
    == UNDISCLOSED: amounts, deadlines and obligations ==

    * AMOUNT: Schedule 1 at line 16, sent as Schedule 1 at line 16
      was: £[-40-]
      now: £[+45+]
    > undecided

    == Decisions that fit no change that was found ==

    * AMOUNT: Schedule 1 at line 16
      was: £[-40-]
      now: £[+45+]
    > accept: support
    """)
  expect_decided(cells, now, "", marked, "", printed(1, expected))
}

test "a move between headings in capitals is disclosed in words" with scenarios {
  was = """
    SELLER'S OBLIGATIONS
    1. Deliver the goods.
    2. Pay the import duty.
    3. Insure the goods.
    BUYER'S OBLIGATIONS
    4. Pay the price.
    5. Open the gate.
    6. Unload the goods.
    """
  now = """
    SELLER'S OBLIGATIONS
    1. Deliver the goods.
    2. Insure the goods.
    BUYER'S OBLIGATIONS
    3. Pay the price.
    4. Open the gate.
    5. Pay the import duty.
    6. Unload the goods.
    """
  list = "Clause 2 moved to the Buyer's obligations"
  expected = Counts { disclosed: 1 }.above("""
    == Disclosed changes ==

    * OBLIGATION: clause 5 has moved from sent clause 2
      words:     Pay the import duty.
      was under: the text at line 1: SELLER'S OBLIGATIONS
      now under: the text at line 4: BUYER'S OBLIGATIONS
      Line 1 of the list says: Clause 2 moved to the Buyer's obligations

    == Harmless: numbering and layout ==

    * sent clause 3 is now clause 2
    * sent clause 4 is now clause 3
    * sent clause 5 is now clause 4
    """)
  expect_report(was, now, list, 0, expected)
}

test "an item that gives one of two opposite moves discloses only that one" with scenarios {
  was = """
    1. Goods
    1.1 The Seller shall deliver the pumps by road.
    1.2 The Seller shall insure every crate.
    2. Fees
    2.1 The Buyer shall pay each invoice.
    2.2 The Buyer may audit all ledgers.
    """
  now = """
    1. Goods
    1.1 The Seller shall deliver the pumps by road.
    1.2 The Buyer may audit all ledgers.
    2. Fees
    2.1 The Buyer shall pay each invoice.
    2.2 The Seller shall insure every crate.
    """
  list = "Clause 1.2 moved to 2.2"
  expected = Counts { major: 1, disclosed: 1 }.above("""
    == UNDISCLOSED: amounts, deadlines and obligations ==

    * OBLIGATION: clause 1.2 (Goods) has moved from sent clause 2.2
      words:     The Buyer may audit all ledgers.
      was under: clause 2: Fees
      now under: clause 1: Goods
      Line 1 of the list names the clause but says only: Clause 1.2 moved to 2.2

    == Disclosed changes ==

    * OBLIGATION: clause 2.2 (Fees) has moved from sent clause 1.2
      words:     The Seller shall insure every crate.
      was under: clause 1: Goods
      now under: clause 2: Fees
      Line 1 of the list says: Clause 1.2 moved to 2.2
    """)
  expect_report(was, now, list, 1, expected)
}

test "a reference to \"the Schedule\" is flagged if it's redirected in any schedule"
    with scenarios {
  was = """
    1. Paragraph 1 of the Schedule survives termination.

    Schedule 1
    1. Hosting is paid monthly.

    Schedule 2
    1. Visitors need a pass.
    """
  now = was.replace("1. Visitors", "1. Smoking is forbidden.\n2. Visitors")
  list = "New paragraph 1 of Schedule 2 (smoking)"
  expected = Counts { redirected: 1, disclosed: 1 }.above("""
    == References that read the same but now point elsewhere ==

    * clause 1 still says "paragraph 1"
      pointed to: sent Schedule 1, paragraph 1: Hosting is paid monthly.; and sent Schedule 2,
                  paragraph 1: Visitors need a pass.
      points to:  Schedule 1, paragraph 1: Hosting is paid monthly.; and Schedule 2, paragraph
                  1: Smoking is forbidden.
      Sent Schedule 1, paragraph 1 is now Schedule 1, paragraph 1.
      Sent Schedule 2, paragraph 1 is now Schedule 2, paragraph 2.

    == Disclosed changes ==

    * WORDING: Schedule 2, paragraph 1 is new
      now: [+Smoking is forbidden.+]
      Line 1 of the list says: New paragraph 1 of Schedule 2 (smoking)

    == Harmless: numbering and layout ==

    * sent Schedule 2, paragraph 1 is now Schedule 2, paragraph 2
    """)
  expect_report(was, now, list, 1, expected)
}

test "an item under a clause's heading in the list is about that clause alone" with scenarios {
  was = """
    1. Payment
    1.1 The Buyer shall pay each invoice within 30 days.
    2. Refunds
    2.1 The Seller shall send any refund within 30 days.
    """
  now = was.replace("30", "45")
  list = """
    Clause 1 (Payment)
    - 30 days changed to 45 days
    """
  expected = Counts { major: 1, disclosed: 1 }.above("""
    == UNDISCLOSED: amounts, deadlines and obligations ==

    * DEADLINE: clause 2.1 (Refunds)
      was: The Seller shall send any refund within [-30-] days.
      now: The Seller shall send any refund within [+45+] days.

    == Disclosed changes ==

    * DEADLINE: clause 1.1 (Payment)
      was: The Buyer shall pay each invoice within [-30-] days.
      now: The Buyer shall pay each invoice within [+45+] days.
      Line 2 of the list says: 30 days changed to 45 days
    """)
  expect_report(was, now, list, 1, expected)
}

test "the rows of a Markdown table delete a sentence and refuse a change" with scenarios {
  was = """
    1. The Buyer may inspect the records. It shall bear the cost.
    2. The Seller shall repair faults within 10 days.
    3. A breach of clause 2 ends this agreement.
    """
  now = """
    1. The Buyer may inspect the records.
    2. The Seller shall repair faults within 20 days.
    3. A breach of clause 2 ends this agreement.
    """
  list = """
    | Clause | Change |
    |---|---|
    | 1 | last sentence deleted |
    | 2 | from 10 to 20 days. Not accepted |
    """
  expected = Counts { major: 1, disclosed: 1 }.above("""
    == UNDISCLOSED: amounts, deadlines and obligations ==

    * DEADLINE: clause 2
      was: The Seller shall repair faults within [-10-] days.
      now: The Seller shall repair faults within [+20+] days.
      Line 4 of the list names the clause but says only: 2 | from 10 to 20 days. Not accepted

    == Same words, but the meaning may have shifted ==

    * clause 3 refers to clause 2, which changed

    == Disclosed changes ==

    * OBLIGATION: clause 1
      was: The Buyer may inspect the records. [-It shall bear the cost.-]
      now: The Buyer may inspect the records.
      Line 3 of the list says: 1 | last sentence deleted

    == Items in the list that describe no change that was found ==

    * line 4: 2 | from 10 to 20 days. Not accepted
    """)
  expect_report(was, now, list, 1, expected)
}

test "a deleted definition, a comma and a split are each in their own section" with scenarios {
  was = """
    1. Definitions
    1.1 "Site" means the farm at Leeds.
    1.2 "Goods" means the new pumps.
    2. Supply
    2.1 The Seller shall deliver the Goods.
    2.2 The price covers packing or shipping by sea.
    2.3 The Buyer shall open the gate. The Seller shall insure every crate.
    """
  now = """
    1. Definitions
    1.1 "Site" means the farm at Leeds.
    2. Supply
    2.1 The Seller shall deliver the Goods.
    2.2 The price covers packing, or shipping by sea.
    2.3 The Buyer shall open the gate.
    2.4 The Seller shall insure every crate.
    """
  list = "Deleted the definition of \"Goods\""
  expected = Counts { minor: 1, definitions: 1, disclosed: 1 }.above("""
    == UNDISCLOSED: other changes ==

    * PUNCTUATION: clause 2.2 (Supply)
      was: The price covers packing or shipping by sea.
      now: The price covers packing[+,+] or shipping by sea.

    == Changed definitions, and the clauses that depend on them ==

    * "Goods" is no longer defined. These depend on it:
      - clause 2.1 uses "Goods"

    == Disclosed changes ==

    * WORDING: sent clause 1.2 (Definitions) is deleted
      was: [-"Goods" means the new pumps.-]
      Line 1 of the list says: Deleted the definition of "Goods"

    == Harmless: numbering and layout ==

    * sent clause 2.3 is split into clause 2.3; clause 2.4
    """)
  expect_report(was, now, list, 1, expected)
}

test "the reply follows a repeated cell to its new line, and gives a move" with scenarios {
  was = """
    1. The Seller shall:
    (a) deliver the goods;
    (b) pay the import duty;
    2. The Buyer shall:
    (a) open the gate;

    Schedule 1

    Hosting

    £40

    Support

    £40
    """
  now = """
    1. The Seller shall:
    (a) deliver the goods;
    2. The Buyer shall:
    (a) open the gate;
    (b) pay the import duty;



    Schedule 1

    Hosting

    £40

    Support

    £45
    """
  marked = Counts { major: 2 }.above("""
    == UNDISCLOSED: amounts, deadlines and obligations ==

    * AMOUNT: Schedule 1 at line 15, sent as Schedule 1 at line 15
      was: £[-40-]
      now: £[+45+]
    > object: Support was agreed at £40.

    * OBLIGATION: clause 2(b) has moved from sent clause 1(b)
      words:     pay the import duty;
      was under: clause 1: The Seller shall:
      now under: clause 2: The Buyer shall:
    > object
    """)
  expect_decided(was, now, "", marked, " --reply", printed(0, """
    We do not accept these changes to our draft.

    Numbers are your draft's unless marked "sent". Changes read [-removed-] and [+added+].

    * Schedule 1 at line 17, sent as Schedule 1 at line 15
      was: £[-40-]
      now: £[+45+]
      We did not find this in your list.
      Support was agreed at £40.

    * clause 2(b) has moved from sent clause 1(b)
      words:     pay the import duty;
      was under: clause 1: The Seller shall:
      now under: clause 2: The Buyer shall:
      We did not find this in your list.
    """))
}

test "a returned PDF is refused, with advice to save it as text" with scenarios {
  with_files("1. The Buyer shall pay the price.\n", "%PDF-1.7\n", "", () => {
    expect run_command("sent returned list") == refused(
      "\"returned\" isn't plain text in UTF-8. In Word, use Save As, choose Plain Text, and then Unicode (UTF-8)."
    )
  })
}
