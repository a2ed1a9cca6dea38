// Whole reports on what their list discloses, and how it may be laid out.
import server/scenarios
import ./main { Counts, expect_report }

const thirty_days = """
  1. Payment
  1.1 The Buyer shall pay the price within 30 days.
  1.2 The Seller shall deliver the goods within 30 days.
  """

test "an item discloses nothing in a clause that it only mentions" with scenarios {
  now = thirty_days.replace("price within 30", "price within 45")
  list = "Further to our call on clause 1.1, we have changed clause 1.2 from 30 to 45 days."
  expected = Counts { major: 1 }.above("""
    == UNDISCLOSED: amounts, deadlines and obligations ==

    * DEADLINE: clause 1.1 (Payment)
      was: The Buyer shall pay the price within [-30-] days.
      now: The Buyer shall pay the price within [+45+] days.
      Line 1 of the list names the clause but says only: Further to our call on clause 1.1, we
      have changed clause 1.2 from 30 to 45 days.

    == Items in the list that describe no change that was found ==

    * line 1: Further to our call on clause 1.1, we have changed clause 1.2 from 30 to 45 days.
    """)
  expect_report(thirty_days, now, list, 1, expected)
}

test "an item may agree one clause and disclose a change in another" with scenarios {
  now = thirty_days.replace("goods within 30", "goods within 45")
  list = "Clause 1.1 is agreed. Clause 1.2 changed from 30 to 45 days."
  expected = Counts { disclosed: 1 }.above("""
    == Disclosed changes ==

    * DEADLINE: clause 1.2 (Payment)
      was: The Seller shall deliver the goods within [-30-] days.
      now: The Seller shall deliver the goods within [+45+] days.
      Line 1 of the list says: Clause 1.1 is agreed. Clause 1.2 changed from 30 to 45 days.
    """)
  expect_report(thirty_days, now, list, 0, expected)
}

test "an item under a clause's heading in the list is about that clause alone" with scenarios {
  was = """
    1. Payment
    1.1 The Buyer shall pay each invoice within 30 days.
    2. Refunds
    2.1 The Seller shall send any refund within 30 days.
    """
  now = was.replace("30", "45")
  list = """
    Clause 1 (Payment)
    - 30 days changed to 45 days
    """
  expected = Counts { major: 1, disclosed: 1 }.above("""
    == UNDISCLOSED: amounts, deadlines and obligations ==

    * DEADLINE: clause 2.1 (Refunds)
      was: The Seller shall send any refund within [-30-] days.
      now: The Seller shall send any refund within [+45+] days.

    == Disclosed changes ==

    * DEADLINE: clause 1.1 (Payment)
      was: The Buyer shall pay each invoice within [-30-] days.
      now: The Buyer shall pay each invoice within [+45+] days.
      Line 2 of the list says: 30 days changed to 45 days
    """)
  expect_report(was, now, list, 1, expected)
}

test "a deleted clause may have its title in lower case" with scenarios {
  was = """
    1. Liability
    1.1 The Seller shall insure the goods.
    1.2 Neither party is liable for loss of profit.
    """
  now = was.replace("\n1.2 Neither party is liable for loss of profit.", "")
  list = "Clause 1.2 (loss of profit) deleted."
  expected = Counts { disclosed: 1 }.above("""
    == Disclosed changes ==

    * OBLIGATION: sent clause 1.2 (Liability) is deleted
      was: [-Neither party is liable for loss of profit.-]
      Line 1 of the list says: Clause 1.2 (loss of profit) deleted.
    """)
  expect_report(was, now, list, 0, expected)
}

test "a disclosed figure doesn't cover a class of shares that's lost beside it" with scenarios {
  was = "1. The Buyer shall receive 100 A Shares."
  now = was.replace("100 A", "200")
  list = "Clause 1: from 100 to 200."
  expected = Counts { major: 1 }.above("""
    == UNDISCLOSED: amounts, deadlines and obligations ==

    * AMOUNT: clause 1
      was: The Buyer shall receive [-100 A-] Shares.
      now: The Buyer shall receive [+200+] Shares.
      Line 1 of the list names the clause but says only: Clause 1: from 100 to 200.

    == Items in the list that describe no change that was found ==

    * line 1: Clause 1: from 100 to 200.
    """)
  expect_report(was, now, list, 1, expected)
}

const refunds = """
  1. Terms
  1.1 The Buyer shall pay each invoice within 30 days.
  1.2 The Seller shall pay each refund within 30 days.
  """

test "items that are lettered a), b) each keep their own clause" with scenarios {
  now = refunds.replace("invoice within 30", "invoice within 45")
  list = "a) Clause 1.1: minor tidying\nb) Clause 1.2: from 30 to 45 days"
  expected = Counts { major: 1 }.above("""
    == UNDISCLOSED: amounts, deadlines and obligations ==

    * DEADLINE: clause 1.1 (Terms)
      was: The Buyer shall pay each invoice within [-30-] days.
      now: The Buyer shall pay each invoice within [+45+] days.
      Line 1 of the list names the clause but says only: Clause 1.1: minor tidying

    == Items in the list that describe no change that was found ==

    * line 1: Clause 1.1: minor tidying

    * line 2: Clause 1.2: from 30 to 45 days
    """)
  expect_report(refunds, now, list, 1, expected)
}

test "true items under Word's bullet disclose their changes" with scenarios {
  now = refunds
    .replace("invoice within 30", "invoice within 45")
    .replace("refund within 30", "refund within 60")
  list = "·\tClause 1.1: from 30 to 45 days\n·\tClause 1.2: from 30 to 60 days"
  expected = Counts { disclosed: 2 }.above("""
    == Disclosed changes ==

    * DEADLINE: clause 1.1 (Terms)
      was: The Buyer shall pay each invoice within [-30-] days.
      now: The Buyer shall pay each invoice within [+45+] days.
      Line 1 of the list says: Clause 1.1: from 30 to 45 days

    * DEADLINE: clause 1.2 (Terms)
      was: The Seller shall pay each refund within [-30-] days.
      now: The Seller shall pay each refund within [+60+] days.
      Line 2 of the list says: Clause 1.2: from 30 to 60 days
    """)
  expect_report(refunds, now, list, 0, expected)
}

test "the rows of a Markdown table delete a sentence and refuse a change" with scenarios {
  was = """
    1. The Buyer may inspect the records. It shall bear the cost.
    2. The Seller shall repair faults within 10 days.
    3. A breach of clause 2 ends this agreement.
    """
  now = """
    1. The Buyer may inspect the records.
    2. The Seller shall repair faults within 20 days.
    3. A breach of clause 2 ends this agreement.
    """
  list = """
    | Clause | Change |
    |---|---|
    | 1 | last sentence deleted |
    | 2 | from 10 to 20 days. Not accepted |
    """
  expected = Counts { major: 1, disclosed: 1 }.above("""
    == UNDISCLOSED: amounts, deadlines and obligations ==

    * DEADLINE: clause 2
      was: The Seller shall repair faults within [-10-] days.
      now: The Seller shall repair faults within [+20+] days.
      Line 4 of the list names the clause but says only: 2 | from 10 to 20 days. Not accepted

    == Same words, but the meaning may have shifted ==

    * clause 3 refers to clause 2, which changed

    == Disclosed changes ==

    * OBLIGATION: clause 1
      was: The Buyer may inspect the records. [-It shall bear the cost.-]
      now: The Buyer may inspect the records.
      Line 3 of the list says: 1 | last sentence deleted

    == Items in the list that describe no change that was found ==

    * line 4: 2 | from 10 to 20 days. Not accepted
    """)
  expect_report(was, now, list, 1, expected)
}
