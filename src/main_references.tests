// Whole reports on references, ranges and definitions.
import server/scenarios
import ./main { Counts, expect_report }

const supply = """
  1. Supply
  1.1 The Seller shall deliver the goods.
  1.2 The Seller shall insure the goods.
  2. Breach
  2.1 A breach of Condition 1.2 lets the Buyer terminate.
  """

// It has a new clause 1.2, and the reference is as it was.
const supply_renumbered = """
  1. Supply
  1.1 The Seller shall deliver the goods.
  1.2 The Buyer may visit any factory.
  1.3 The Seller shall insure the goods.
  2. Breach
  2.1 A breach of Condition 1.2 lets the Buyer terminate.
  """

test "a Condition that's left behind is flagged" with scenarios {
  expected = Counts { redirected: 1, disclosed: 1 }.above("""
    == References that read the same but now point elsewhere ==

    * clause 2.1 (Breach) still says "condition 1.2"
      pointed to: sent clause 1.2: The Seller shall insure the goods.
      points to:  clause 1.2: The Buyer may visit any factory.
      Sent clause 1.2 is now clause 1.3.

    == Disclosed changes ==

    * OBLIGATION: clause 1.2 (Supply) is new
      now: [+The Buyer may visit any factory.+]
      Line 1 of the list says: New clause 1.2.

    == Harmless: numbering and layout ==

    * sent clause 1.2 is now clause 1.3
    """)
  expect_report(supply, supply_renumbered, "New clause 1.2.", 1, expected)
}

test "a Condition that follows its clause is harmless" with scenarios {
  now = supply_renumbered.replace("Condition 1.2", "Condition 1.3")
  expected = Counts { disclosed: 1 }.above("""
    == Disclosed changes ==

    * OBLIGATION: clause 1.2 (Supply) is new
      now: [+The Buyer may visit any factory.+]
      Line 1 of the list says: New clause 1.2.

    == Harmless: numbering and layout ==

    * sent clause 1.2 is now clause 1.3
    * in clause 2.1, "condition 1.2" became "condition 1.3", which is the same clause
    """)
  expect_report(supply, now, "New clause 1.2.", 0, expected)
}

test "a bare number before \"above\" is flagged if it's left behind" with scenarios {
  was = supply.replace("Condition 1.2", "1.2 above")
  now = supply_renumbered.replace("Condition 1.2", "1.2 above")
  expected = Counts { redirected: 1, disclosed: 1 }.above("""
    == References that read the same but now point elsewhere ==

    * clause 2.1 (Breach) still says "1.2"
      pointed to: sent clause 1.2: The Seller shall insure the goods.
      points to:  clause 1.2: The Buyer may visit any factory.
      Sent clause 1.2 is now clause 1.3.

    == Disclosed changes ==

    * OBLIGATION: clause 1.2 (Supply) is new
      now: [+The Buyer may visit any factory.+]
      Line 1 of the list says: New clause 1.2.

    == Harmless: numbering and layout ==

    * sent clause 1.2 is now clause 1.3
    """)
  expect_report(was, now, "New clause 1.2.", 1, expected)
}

test "the second of two dotted references may follow its clause" with scenarios {
  was = supply.replace(
    "A breach of Condition 1.2 lets the Buyer terminate",
    "Nothing in clause 1.1 or 1.2 limits liability",
  )
  now = supply_renumbered.replace(
    "A breach of Condition 1.2 lets the Buyer terminate",
    "Nothing in clause 1.1 or 1.3 limits liability",
  )
  list = "New clause 1.2."
  expected = Counts { disclosed: 1 }.above("""
    == Disclosed changes ==

    * OBLIGATION: clause 1.2 (Supply) is new
      now: [+The Buyer may visit any factory.+]
      Line 1 of the list says: New clause 1.2.

    == Harmless: numbering and layout ==

    * sent clause 1.2 is now clause 1.3
    * in clause 2.1, "clause 1.2" became "clause 1.3", which is the same clause
    """)
  expect_report(was, now, list, 0, expected)
}

test "a range is flagged if its middle is swapped out" with scenarios {
  was = """
    1. Supply
    1.1 The Seller shall deliver the goods.
    1.2 The Seller shall insure the goods.
    1.3 The Seller shall pack each crate.
    1.4 The Buyer may visit any factory.
    2. Breach
    2.1 A breach of clauses 1.1 to 1.3 lets the Buyer terminate.
    """
  now = """
    1. Supply
    1.1 The Seller shall deliver the goods.
    1.2 The Buyer may visit any factory.
    1.3 The Seller shall pack each crate.
    1.4 The Seller shall insure the goods.
    2. Breach
    2.1 A breach of clauses 1.1 to 1.3 lets the Buyer terminate.
    """
  expected = Counts { redirected: 1 }.above("""
    == References that read the same but now point elsewhere ==

    * clause 2.1 (Breach) still says "clauses 1.1 to 1.3"
      Sent clause 1.2 has left the range.
      Clause 1.2 has entered the range.

    == Harmless: numbering and layout ==

    * sent clause 1.4 is now clause 1.2
    * sent clause 1.3 is in a new order, as clause 1.3
    * sent clause 1.2 is in a new order, as clause 1.4
    """)
  expect_report(was, now, "", 1, expected)
}

test "a reference is flagged if exhibits A-1 and A-2 swap their contents" with scenarios {
  was = """
    1. The Buyer shall pay the prices in Exhibit A-1.

    Exhibit A-1
    Standard prices apply to all orders.

    Exhibit A-2
    Premium rates are charged for rush work.
    """
  now = """
    1. The Buyer shall pay the prices in Exhibit A-1.

    Exhibit A-1
    Premium rates are charged for rush work.

    Exhibit A-2
    Standard prices apply to all orders.
    """
  expected = Counts { redirected: 1 }.above("""
    == References that read the same but now point elsewhere ==

    * clause 1 still says "Exhibit A-1"
      pointed to: sent Exhibit A-1: Standard prices apply to all orders.
      points to:  Exhibit A-1: Premium rates are charged for rush work.
      Sent Exhibit A-1 is now Exhibit A-2.

    == Harmless: numbering and layout ==

    * sent Exhibit A-2 is now Exhibit A-1
    * sent Exhibit A-1 is in a new order, as Exhibit A-2
    """)
  expect_report(was, now, "", 1, expected)
}

test "a clause \"of this Schedule\" goes by the schedule's numbers" with scenarios {
  was = """
    1. Supply
    1.1 The Seller shall supply the goods.
    2. Price
    2.1 The Buyer shall pay the price.

    Schedule 1 - Fees
    1. The hosting fee is payable monthly.
    2. The support fee is capped at £500.
    3. Travel is charged at cost.
    4. Clause 2 of this Schedule survives termination.
    """
  now = was
    .replace("2. The support fee is capped at £500.\n", "")
    .replace(
      "3. Travel is charged at cost.",
      "2. Travel is charged at cost.\n3. The support fee is capped at £500.",
    )
  expected = Counts { redirected: 1 }.above("""
    == References that read the same but now point elsewhere ==

    * Schedule 1, paragraph 4 (Fees) still says "clause 2"
      pointed to: sent Schedule 1, paragraph 2: The support fee is capped at £500.
      points to:  Schedule 1, paragraph 2: Travel is charged at cost.
      Sent Schedule 1, paragraph 2 is now Schedule 1, paragraph 3.

    == Harmless: numbering and layout ==

    * sent Schedule 1, paragraph 3 is now Schedule 1, paragraph 2
    * sent Schedule 1, paragraph 2 is in a new order, as Schedule 1, paragraph 3
    """)
  expect_report(was, now, "", 1, expected)
}

test "a reference to \"the Schedule\" is flagged if it's redirected in any schedule"
    with scenarios {
  was = """
    1. Paragraph 1 of the Schedule survives termination.

    Schedule 1
    1. Hosting is paid monthly.

    Schedule 2
    1. Visitors need a pass.
    """
  now = was.replace("1. Visitors", "1. Smoking is forbidden.\n2. Visitors")
  list = "New paragraph 1 of Schedule 2 (smoking)"
  expected = Counts { redirected: 1, disclosed: 1 }.above("""
    == References that read the same but now point elsewhere ==

    * clause 1 still says "paragraph 1"
      pointed to: sent Schedule 1, paragraph 1: Hosting is paid monthly.; and sent Schedule 2,
                  paragraph 1: Visitors need a pass.
      points to:  Schedule 1, paragraph 1: Hosting is paid monthly.; and Schedule 2, paragraph
                  1: Smoking is forbidden.
      Sent Schedule 1, paragraph 1 is now Schedule 1, paragraph 1.
      Sent Schedule 2, paragraph 1 is now Schedule 2, paragraph 2.

    == Disclosed changes ==

    * WORDING: Schedule 2, paragraph 1 is new
      now: [+Smoking is forbidden.+]
      Line 1 of the list says: New paragraph 1 of Schedule 2 (smoking)

    == Harmless: numbering and layout ==

    * sent Schedule 2, paragraph 1 is now Schedule 2, paragraph 2
    """)
  expect_report(was, now, list, 1, expected)
}

test "a reference is followed into a clause whose heading ends in \"parts\"" with scenarios {
  was = """
    1. Supply of spare parts
    1.1 The Seller shall:
    (a) deliver the goods;
    (b) insure the goods;
    (c) send a catalogue;
    (d) keep records.
    2. Survival
    2.1 Clause 1.1(b) survives termination.
    """
  now = was.replace(
    "(b) insure the goods;\n(c) send a catalogue",
    "(b) send a catalogue;\n(c) insure the goods",
  )
  expected = Counts { redirected: 1 }.above("""
    == References that read the same but now point elsewhere ==

    * clause 2.1 (Survival) still says "clause 1.1(b)"
      pointed to: sent clause 1.1(b): insure the goods;
      points to:  clause 1.1(b): send a catalogue;
      Sent clause 1.1(b) is now clause 1.1(c).

    == Harmless: numbering and layout ==

    * sent clause 1.1(c) is now clause 1.1(b)
    * sent clause 1.1(b) is in a new order, as clause 1.1(c)
    """)
  expect_report(was, now, "", 1, expected)
}

test "a clause that starts with \"Minutes\" may be renumbered" with scenarios {
  was = """
    1. Terms
    1.1 The Buyer shall pay the price.
    1.2 Minutes of each meeting shall be kept.
    2. Survival
    2.1 Clause 1.2 survives termination.
    """
  now = """
    1. Terms
    1.1 The Buyer shall pay the price.
    1.2 Notices must be in writing.
    1.3 Minutes of each meeting shall be kept.
    2. Survival
    2.1 Clause 1.3 survives termination.
    """
  list = "New clause 1.2 (Notices)"
  expected = Counts { disclosed: 1 }.above("""
    == Disclosed changes ==

    * OBLIGATION: clause 1.2 (Terms) is new
      now: [+Notices must be in writing.+]
      Line 1 of the list says: New clause 1.2 (Notices)

    == Harmless: numbering and layout ==

    * sent clause 1.2 is now clause 1.3
    * in clause 2.1, "clause 1.2" became "clause 1.3", which is the same clause
    """)
  expect_report(was, now, list, 0, expected)
}

test "a changed definition in a table lists its users" with scenarios {
  was = """
    1. Definitions
    1.1 In these terms:
    Business Day\ta day other than a Saturday or a Sunday.
    Goods\tthe new pumps in the catalogue.
    2. Supply
    2.1 The Seller shall deliver the Goods.
    2.2 The Buyer shall pay on a Business Day.
    """
  now = was.replace("new", "used")
  expected = Counts { definitions: 1, disclosed: 1 }.above("""
    == Changed definitions, and the clauses that depend on them ==

    * "Goods" has changed. These depend on it:
      - clause 2.1 uses "Goods"

    == Disclosed changes ==

    * WORDING: clause 1.1, "Goods" (Definitions)
      was: Goods the [-new-] pumps in the catalogue.
      now: Goods the [+used+] pumps in the catalogue.
      Line 1 of the list says: Clause 1.1: "new" replaced with "used".
    """)
  expect_report(was, now, "Clause 1.1: \"new\" replaced with \"used\".", 0, expected)
}

test "a deleted definition, a comma and a split are each in their own section" with scenarios {
  was = """
    1. Definitions
    1.1 "Site" means the farm at Leeds.
    1.2 "Goods" means the new pumps.
    2. Supply
    2.1 The Seller shall deliver the Goods.
    2.2 The price covers packing or shipping by sea.
    2.3 The Buyer shall open the gate. The Seller shall insure every crate.
    """
  now = """
    1. Definitions
    1.1 "Site" means the farm at Leeds.
    2. Supply
    2.1 The Seller shall deliver the Goods.
    2.2 The price covers packing, or shipping by sea.
    2.3 The Buyer shall open the gate.
    2.4 The Seller shall insure every crate.
    """
  list = "Deleted the definition of \"Goods\""
  expected = Counts { minor: 1, definitions: 1, disclosed: 1 }.above("""
    == UNDISCLOSED: other changes ==

    * PUNCTUATION: clause 2.2 (Supply)
      was: The price covers packing or shipping by sea.
      now: The price covers packing[+,+] or shipping by sea.

    == Changed definitions, and the clauses that depend on them ==

    * "Goods" is no longer defined. These depend on it:
      - clause 2.1 uses "Goods"

    == Disclosed changes ==

    * WORDING: sent clause 1.2 (Definitions) is deleted
      was: [-"Goods" means the new pumps.-]
      Line 1 of the list says: Deleted the definition of "Goods"

    == Harmless: numbering and layout ==

    * sent clause 2.3 is split into clause 2.3; clause 2.4
    """)
  expect_report(was, now, list, 1, expected)
}
