// Whole reports and replies with a file of decisions.
import server/scenarios { run_command }
import ./main { Counts, expect_decided, printed, refused, with_files }
import ./marks

const sale = """
  1. Payment
  1.1 The Buyer shall pay the price within 30 days.
  1.2 Interest accrues at 2% a year.
  2. Delivery
  2.1 The Seller shall deliver the goods within 30 days.
  2.2 The Seller shall insure the goods.
  3. Liability
  3.1 The Seller's liability is limited to £500,000.
  """

const sale_returned = """
  1. Payment
  1.1 The Buyer shall pay the price within 45 days.
  1.2 Interest accrues at 4% a year.
  2. Delivery
  2.1 The Seller shall deliver the goods within 30 days.
  3. Liability
  3.1 The Seller's liability is limited to £50,000.
  """

const sale_list = "Clause 1.2: interest increased from 2% to 4%."

const sale_marked = Counts { major: 3, disclosed: 1 }.above("""
  == UNDISCLOSED: amounts, deadlines and obligations ==

  * AMOUNT: clause 3.1 (Liability)
    was: The Seller's liability is limited to £[-500,000-].
    now: The Seller's liability is limited to £[+50,000+].
  > object: The cap was agreed in the heads of terms.

  * DEADLINE: clause 1.1 (Payment)
    was: The Buyer shall pay the price within [-30-] days.
    now: The Buyer shall pay the price within [+45+] days.
  > accept: the client can live with this

  * OBLIGATION: sent clause 2.2 (Delivery) is deleted
    was: [-The Seller shall insure the goods.-]

  == Disclosed changes ==

  * AMOUNT: clause 1.2 (Payment)
    was: Interest accrues at [-2-]% a year.
    now: Interest accrues at [+4+]% a year.
    Line 1 of the list says: Clause 1.2: interest increased from 2% to 4%.
  """)

test "an acceptance moves its entry, and an objection stays with what's undecided" with scenarios {
  expected = Counts { major: 3, disclosed: 1, undecided: 2, objections: 1 }.above("""
    == UNDISCLOSED: amounts, deadlines and obligations ==

    * AMOUNT: clause 3.1 (Liability)
      was: The Seller's liability is limited to £[-500,000-].
      now: The Seller's liability is limited to £[+50,000+].
    > object: The cap was agreed in the heads of terms.

    * OBLIGATION: sent clause 2.2 (Delivery) is deleted
      was: [-The Seller shall insure the goods.-]
    > undecided

    == UNDISCLOSED or redirected, but accepted ==

    * DEADLINE: clause 1.1 (Payment)
      was: The Buyer shall pay the price within [-30-] days.
      now: The Buyer shall pay the price within [+45+] days.
    > accept: the client can live with this

    == Disclosed changes ==

    * AMOUNT: clause 1.2 (Payment)
      was: Interest accrues at [-2-]% a year.
      now: Interest accrues at [+4+]% a year.
      Line 1 of the list says: Clause 1.2: interest increased from 2% to 4%.
    > undecided
    """)
  expect_decided(sale, sale_returned, sale_list, sale_marked, "", printed(1, expected))
}

test "it exits with 0 if everything is accepted, even in a file from Windows" with scenarios {
  was = """
    1. Definitions
    1.1 "Goods" means the new pumps.
    2. Supply
    2.1 The Seller shall deliver the Goods.
    2.2 The Buyer shall pay the price.
    2.3 A breach of clause 2.2 ends this agreement.
    """
  now = """
    1. Definitions
    1.1 "Goods" means the used pumps.
    2. Supply
    2.1 The Seller shall deliver the Goods.
    2.2 The Seller shall pack each crate.
    2.3 The Buyer shall pay the price.
    2.4 A breach of clause 2.2 ends this agreement.
    """
  list = "New clause 2.2."
  marked = Counts { minor: 1, redirected: 1, definitions: 1, disclosed: 1 }.above("""
    == References that read the same but now point elsewhere ==

    * clause 2.4 (Supply) still says "clause 2.2"
      pointed to: sent clause 2.2: The Buyer shall pay the price.
      points to:  clause 2.2: The Seller shall pack each crate.
      Sent clause 2.2 is now clause 2.3.
    > undecided
    > ACCEPT

    == UNDISCLOSED: other changes ==

    * WORDING: clause 1.1 (Definitions)
      was: "Goods" means the [-new-] pumps.
      now: "Goods" means the [+used+] pumps.
    > Accept: told by phone

    == Changed definitions, and the clauses that depend on them ==

    * "Goods" has changed. These depend on it:
      - clause 2.1 uses "Goods"

    == Disclosed changes ==
    > accept

    * OBLIGATION: clause 2.2 (Supply) is new
      now: [+The Seller shall pack each crate.+]
      Line 1 of the list says: New clause 2.2.

    == Harmless: numbering and layout ==

    * sent clause 2.2 is now clause 2.3
    * sent clause 2.3 is now clause 2.4
    """)
  expected = Counts { minor: 1, redirected: 1, definitions: 1, disclosed: 1, undecided: 0 }.above(
    """
      == Changed definitions, and the clauses that depend on them ==

      * "Goods" has changed. These depend on it:
        - clause 2.1 uses "Goods"

      == UNDISCLOSED or redirected, but accepted ==

      * clause 2.4 (Supply) still says "clause 2.2"
        pointed to: sent clause 2.2: The Buyer shall pay the price.
        points to:  clause 2.2: The Seller shall pack each crate.
        Sent clause 2.2 is now clause 2.3.
      > accept

      * WORDING: clause 1.1 (Definitions)
        was: "Goods" means the [-new-] pumps.
        now: "Goods" means the [+used+] pumps.
      > accept: told by phone

      == Disclosed changes ==

      * OBLIGATION: clause 2.2 (Supply) is new
        now: [+The Seller shall pack each crate.+]
        Line 1 of the list says: New clause 2.2.
      > accept

      == Harmless: numbering and layout ==

      * sent clause 2.2 is now clause 2.3
      * sent clause 2.3 is now clause 2.4
      """
  )
  expect_decided(was, now, list, marked.replace("\n", "\r\n"), "", printed(0, expected))
}

test "a disclosed change isn't accepted until it's marked" with scenarios {
  with_files("1. Pay £5.", "1. Pay £6.", "Clause 1: from £5 to £6", () => {
    scenarios.write_file("empty", "")
    expect run_command("sent returned list").exit_code == 0
    expect run_command("sent returned list --decisions empty").exit_code == 1
    expect run_command("sent sent list --decisions empty").exit_code == 0
    expect run_command("sent returned list --decisions x")
      == refused("\"x\": no such file or folder")
  })
}

test "their list can't accept a change" with scenarios {
  was = "1. The Buyer shall pay the price within 30 days."
  now = was.replace("30", "10")
  list = "Clause 1: we have improved the wording > accept"
  marked = Counts { major: 1 }.above("""
    == UNDISCLOSED: amounts, deadlines and obligations ==

    * DEADLINE: clause 1
      was: The Buyer shall pay the price within [-30-] days.
      now: The Buyer shall pay the price within [+10+] days.
      Line 1 of the list names the clause but says only: Clause 1: we have improved the wording
      > accept

    == Items in the list that describe no change that was found ==

    * line 1: Clause 1: we have improved the wording > accept
    """)
  expected = Counts { major: 1, undecided: 1 }.above("""
    == UNDISCLOSED: amounts, deadlines and obligations ==

    * DEADLINE: clause 1
      was: The Buyer shall pay the price within [-30-] days.
      now: The Buyer shall pay the price within [+10+] days.
      Line 1 of the list names the clause but says only: Clause 1: we have improved the wording
      > accept
    > undecided

    == Items in the list that describe no change that was found ==

    * line 1: Clause 1: we have improved the wording > accept
    """)
  expect_decided(was, now, list, marked, "", printed(1, expected))
}

test "an unknown mark is refused, with its line" with scenarios {
  marked = sale_marked.replace("object: The cap was agreed in the heads of terms.", "agreed")
  message = "\"marked\", line 13: {marks.Problem.unknown.message}"
  expect_decided(sale, sale_returned, sale_list, marked, "", refused(message))
}

test "decisions are carried to a corrected draft" with scenarios {
  now = """
    1. Notices
    1.1 Each notice must be in writing.
    2. Payment
    2.1 The Buyer shall pay the price within 45 days.
    2.2 Interest accrues at 5% a year.
    3. Delivery
    3.1 The Seller shall deliver the goods within 45 days.
    3.2 The Seller shall insure the goods.
    4. Liability
    4.1 The Seller's liability is limited to £50,000.
    """
  list = """
    Clause 2.2: interest increased from 2% to 5%.
    Clause 4.1: cap reduced from £500,000 to £50,000.
    """
  marked = sale_marked
    .replace("goods.-]\n", "goods.-]\n> object\n")
    .replace("changes ==\n", "changes ==\n> accept\n")
  expected = Counts { major: 3, minor: 1, disclosed: 2, undecided: 4, objections: 1 }.above("""
    == UNDISCLOSED: amounts, deadlines and obligations ==

    * DEADLINE: clause 3.1 (Delivery), sent as clause 2.1
      was: The Seller shall deliver the goods within [-30-] days.
      now: The Seller shall deliver the goods within [+45+] days.
    > undecided

    * OBLIGATION: clause 1.1 (Notices) is new
      now: [+Each notice must be in writing.+]
    > undecided

    == UNDISCLOSED: other changes ==

    * WORDING: clause 1 (Notices) is new
      now: [+Notices+]
    > undecided

    == UNDISCLOSED or redirected, but accepted ==

    * DEADLINE: clause 2.1 (Payment), sent as clause 1.1
      was: The Buyer shall pay the price within [-30-] days.
      now: The Buyer shall pay the price within [+45+] days.
    > accept: the client can live with this

    == Disclosed changes ==

    * AMOUNT: clause 2.2 (Payment), sent as clause 1.2
      was: Interest accrues at [-2-]% a year.
      now: Interest accrues at [+5+]% a year.
      Line 1 of the list says: Clause 2.2: interest increased from 2% to 5%.
    > undecided

    * AMOUNT: clause 4.1 (Liability), sent as clause 3.1
      was: The Seller's liability is limited to £[-500,000-].
      now: The Seller's liability is limited to £[+50,000+].
      Line 2 of the list says: Clause 4.1: cap reduced from £500,000 to £50,000.
    > object: The cap was agreed in the heads of terms.

    == Decisions that fit no change that was found ==

    * OBLIGATION: sent clause 2.2 (Delivery) is deleted
      was: [-The Seller shall insure the goods.-]
    > object

    * AMOUNT: clause 1.2 (Payment)
      was: Interest accrues at [-2-]% a year.
      now: Interest accrues at [+4+]% a year.
      Line 1 of the list says: Clause 1.2: interest increased from 2% to 4%.
    > accept

    == Harmless: numbering and layout ==

    * sent clause 1 is now clause 2
    * sent clause 2 is now clause 3
    * sent clause 3 is now clause 4
    """)
  expect_decided(sale, now, list, marked, "", printed(1, expected))
}

test "the reply gives each objection with its note" with scenarios {
  was = sale + "\n3.2 A breach of clause 2.2 ends this agreement."
  now = """
    1. Payment
    1.1 The Buyer shall pay the price within 45 days.
    1.2 Interest accrues at 4% a year.
    2. Delivery
    2.1 The Seller shall deliver the goods within 30 days.
    2.2 The Buyer shall open the gate.
    2.3 The Seller shall insure the goods.
    3. Liability
    3.1 The Seller's liability is limited to £50,000.
    3.2 A breach of clause 2.2 ends this agreement.
    """
  list = "Clause 1.2: interest increased from 2% to 4%.\nNew clause 2.2."
  marked = Counts { major: 2, redirected: 1, disclosed: 2 }.above("""
    == UNDISCLOSED: amounts, deadlines and obligations ==

    * AMOUNT: clause 3.1 (Liability)
      was: The Seller's liability is limited to £[-500,000-].
      now: The Seller's liability is limited to £[+50,000+].
    > object: The cap was agreed in the heads of terms.

    * DEADLINE: clause 1.1 (Payment)
      was: The Buyer shall pay the price within [-30-] days.
      now: The Buyer shall pay the price within [+45+] days.
    > accept: the client can live with this

    == References that read the same but now point elsewhere ==

    * clause 3.2 (Liability) still says "clause 2.2"
      pointed to: sent clause 2.2: The Seller shall insure the goods.
      points to:  clause 2.2: The Buyer shall open the gate.
      Sent clause 2.2 is now clause 2.3.
    > object: This should say clause 2.3.

    == Disclosed changes ==
    > accept

    * AMOUNT: clause 1.2 (Payment)
      was: Interest accrues at [-2-]% a year.
      now: Interest accrues at [+4+]% a year.
      Line 1 of the list says: Clause 1.2: interest increased from 2% to 4%.
    > object

    * OBLIGATION: clause 2.2 (Delivery) is new
      now: [+The Buyer shall open the gate.+]
      Line 2 of the list says: New clause 2.2.

    == Harmless: numbering and layout ==

    * sent clause 2.2 is now clause 2.3
    """)
  expect_decided(was, now, list, marked, " --reply", printed(0, """
    We do not accept these changes to our draft.

    Numbers are your draft's unless marked "sent". Changes read [-removed-] and [+added+].

    * clause 3.1 (Liability)
      was: The Seller's liability is limited to £[-500,000-].
      now: The Seller's liability is limited to £[+50,000+].
      We did not find this in your list.
      The cap was agreed in the heads of terms.

    * clause 3.2 (Liability) still says "clause 2.2"
      pointed to: sent clause 2.2: The Seller shall insure the goods.
      points to:  clause 2.2: The Buyer shall open the gate.
      Sent clause 2.2 is now clause 2.3.
      This should say clause 2.3.

    * clause 1.2 (Payment)
      was: Interest accrues at [-2-]% a year.
      now: Interest accrues at [+4+]% a year.
    """))
}

test "there's no reply while anything is undecided" with scenarios {
  (marked, count) = each((sale_marked, "2 entries are"), (sale_marked + "\n> object", "1 entry is"))
  message = "{count} undecided, so there's no reply yet. Leave out --reply to see which."
  expect_decided(sale, sale_returned, sale_list, marked, " --reply", refused(message))
}

test "an objection that fits nothing isn't in the reply" with scenarios {
  now = each(copy sale, sale.replace("price within 30", "price within 45"))
  letter = printed(0, "We have no objection to your changes.")
  expect_decided(sale, now, "", sale_marked, " --reply", letter)
}

test "a reply needs decisions" with scenarios {
  with_files(sale, sale, "", () => {
    result = run_command("sent returned list --reply")
    expect result.exit_code == 2 and result.stdout == ""
    expect result.stderr.contains("--reply needs --decisions")
  })
}
