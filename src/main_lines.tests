// Whole reports and replies where a decision is on an entry that's known by its line.
import server/scenarios
import ./main { Counts, expect_decided, printed }

const priced = """
  1. Payment
  1.1 The Buyer shall pay each invoice within 30 days.
  1.2 The Buyer may set off any sum that the Seller owes it.

  2. Delivery
  2.1 The Seller shall deliver the goods to the Buyer's warehouse.

  Schedule 1 (Prices)

  Each valve costs £40, including packing.

  Each sensor costs £60, including calibration.
  """

const repriced = priced.replace("£40", "£42").replace("£60", "£66")

// This is of a draft without clause 1.2.
const repriced_marked = Counts { major: 3, undecided: 3 }.above("""
  == UNDISCLOSED: amounts, deadlines and obligations ==

  * AMOUNT: Schedule 1 at line 9
    was: Each valve costs £[-40-], including packing.
    now: Each valve costs £[+42+], including packing.
  > accept

  * AMOUNT: Schedule 1 at line 11
    was: Each sensor costs £[-60-], including calibration.
    now: Each sensor costs £[+66+], including calibration.
  > accept: within budget

  * OBLIGATION: sent clause 1.2 (Payment) is deleted
    was: [-The Buyer may set off any sum that the Seller owes it.-]
  > object: Please put this back.
  """)

test "decisions follow a schedule that's pushed down by a line" with scenarios {
  expected = Counts { major: 2, undecided: 0 }.above("""
    == UNDISCLOSED or redirected, but accepted ==

    * AMOUNT: Schedule 1 at line 10
      was: Each valve costs £[-40-], including packing.
      now: Each valve costs £[+42+], including packing.
    > accept

    * AMOUNT: Schedule 1 at line 12
      was: Each sensor costs £[-60-], including calibration.
      now: Each sensor costs £[+66+], including calibration.
    > accept: within budget

    == Decisions that fit no change that was found ==

    * OBLIGATION: sent clause 1.2 (Payment) is deleted
      was: [-The Buyer may set off any sum that the Seller owes it.-]
    > object: Please put this back.
    """)
  expect_decided(priced, repriced, "", repriced_marked, "", printed(0, expected))
}

test "a decision follows the text before clause 1 up, though it's now disclosed" with scenarios {
  was = """
    SUPPLY AGREEMENT



    This agreement is made between Acme Limited and Birch Limited on 1 March 2027.

    1. Payment
    1.1 The Buyer shall pay each invoice within 30 days.
    """
  now = was.replace("\n\n\n\n", "\n\n").replace("March", "April")
  marked = Counts { major: 1, undecided: 1 }.above("""
    == UNDISCLOSED: amounts, deadlines and obligations ==

    * DEADLINE: the text at line 5
      was: …between Acme Limited and Birch Limited on 1 [-March-] 2027.
      now: …between Acme Limited and Birch Limited on 1 [+April+] 2027.
    > object: The start date is fixed.
    """)
  expected = Counts { disclosed: 1, undecided: 0, objections: 1 }.above("""
    == Disclosed changes ==

    * DEADLINE: the text at line 3
      was: …between Acme Limited and Birch Limited on 1 [-March-] 2027.
      now: …between Acme Limited and Birch Limited on 1 [+April+] 2027.
      Line 1 of the list says: Changed "March" to "April".
    > object: The start date is fixed.
    """)
  expect_decided(was, now, `Changed "March" to "April".`, marked, "", printed(1, expected))
}

test "a decision follows closing words to another line, under another number" with scenarios {
  was = """
    1. Payment
    1.1 The Buyer shall pay each invoice within 30 days.
    1.2 The Buyer may set off any sum that the Seller owes it.
    1.3 The Seller shall reimburse the Buyer for:
    (a) the cost of returning faulty goods; and
    (b) the cost of testing them,

    in each case up to £1,000 a year.
    """
  now = "\n\n" + was.replace("£1,000", "£800")
  marked = Counts { major: 2, undecided: 2 }.above("""
    == UNDISCLOSED: amounts, deadlines and obligations ==

    * AMOUNT: clause 1.2 at line 7 (Payment), sent as clause 1.3 at line 8
      was: in each case up to £[-1,000-] a year.
      now: in each case up to £[+800+] a year.
    > accept

    * OBLIGATION: sent clause 1.2 (Payment) is deleted
      was: [-The Buyer may set off any sum that the Seller owes it.-]
    > object

    == Harmless: numbering and layout ==

    * sent clause 1.3 is now clause 1.2
    """)
  expected = Counts { major: 1, undecided: 0 }.above("""
    == UNDISCLOSED or redirected, but accepted ==

    * AMOUNT: clause 1.3 at line 10 (Payment)
      was: in each case up to £[-1,000-] a year.
      now: in each case up to £[+800+] a year.
    > accept

    == Decisions that fit no change that was found ==

    * OBLIGATION: sent clause 1.2 (Payment) is deleted
      was: [-The Buyer may set off any sum that the Seller owes it.-]
    > object
    """)
  expect_decided(was, now, "", marked, "", printed(0, expected))
}

test "the reply gives today's line" with scenarios {
  marked = repriced_marked
    .replace("accept: within budget", "object: The sensor price was agreed at £60.")
    .replace("> accept", "> accept: within budget")
  expect_decided(priced, repriced, "", marked, " --reply", printed(0, """
    We do not accept these changes to our draft.

    Numbers are your draft's unless marked "sent". Changes read [-removed-] and [+added+].

    * Schedule 1 at line 12
      was: Each sensor costs £[-60-], including calibration.
      now: Each sensor costs £[+66+], including calibration.
      We did not find this in your list.
      The sensor price was agreed at £60.
    """))
}

test "the reply follows a repeated cell to its new line, and gives a move" with scenarios {
  was = """
    1. The Seller shall:
    (a) deliver the goods;
    (b) pay the import duty;
    2. The Buyer shall:
    (a) open the gate;

    Schedule 1

    Hosting

    £40

    Support

    £40
    """
  now = """
    1. The Seller shall:
    (a) deliver the goods;
    2. The Buyer shall:
    (a) open the gate;
    (b) pay the import duty;



    Schedule 1

    Hosting

    £40

    Support

    £45
    """
  marked = Counts { major: 2 }.above("""
    == UNDISCLOSED: amounts, deadlines and obligations ==

    * AMOUNT: Schedule 1 at line 15, sent as Schedule 1 at line 15
      was: £[-40-]
      now: £[+45+]
    > object: Support was agreed at £40.

    * OBLIGATION: clause 2(b) has moved from sent clause 1(b)
      words:     pay the import duty;
      was under: clause 1: The Seller shall:
      now under: clause 2: The Buyer shall:
    > object
    """)
  expect_decided(was, now, "", marked, " --reply", printed(0, """
    We do not accept these changes to our draft.

    Numbers are your draft's unless marked "sent". Changes read [-removed-] and [+added+].

    * Schedule 1 at line 17, sent as Schedule 1 at line 15
      was: £[-40-]
      now: £[+45+]
      We did not find this in your list.
      Support was agreed at £40.

    * clause 2(b) has moved from sent clause 1(b)
      words:     pay the import duty;
      was under: clause 1: The Seller shall:
      now under: clause 2: The Buyer shall:
      We did not find this in your list.
    """))
}

test "a price that's changed again, at another line, is decided again" with scenarios {
  marked = repriced_marked.replace(": within budget", "").replace(": Please put this back.", "")
  expected = Counts { major: 2, undecided: 1 }.above("""
    == UNDISCLOSED: amounts, deadlines and obligations ==

    * AMOUNT: Schedule 1 at line 12
      was: Each sensor costs £[-60-], including calibration.
      now: Each sensor costs £[+69+], including calibration.
    > undecided

    == UNDISCLOSED or redirected, but accepted ==

    * AMOUNT: Schedule 1 at line 10
      was: Each valve costs £[-40-], including packing.
      now: Each valve costs £[+42+], including packing.
    > accept

    == Decisions that fit no change that was found ==

    * AMOUNT: Schedule 1 at line 11
      was: Each sensor costs £[-60-], including calibration.
      now: Each sensor costs £[+66+], including calibration.
    > accept

    * OBLIGATION: sent clause 1.2 (Payment) is deleted
      was: [-The Buyer may set off any sum that the Seller owes it.-]
    > object
    """)
  expect_decided(priced, repriced.replace("£66", "£69"), "", marked, "", printed(1, expected))
}

test "a new paragraph at another line is decided again" with scenarios {
  now = priced.replace("invoice ", "invoice\n").replace("£40", "£42")
    + "\n\nPallets are charged at £9 each."
  marked = Counts { major: 2, undecided: 2 }.above("""
    == UNDISCLOSED: amounts, deadlines and obligations ==

    * AMOUNT: Schedule 1 at line 10
      was: Each valve costs £[-40-], including packing.
      now: Each valve costs £[+42+], including packing.
    > accept

    * AMOUNT: Schedule 1 at line 14 is new
      now: [+Pallets are charged at £9 each.+]
    > accept
    """)
  expected = Counts { major: 2, undecided: 1 }.above("""
    == UNDISCLOSED: amounts, deadlines and obligations ==

    * AMOUNT: Schedule 1 at line 15 is new
      now: [+Pallets are charged at £9 each.+]
    > undecided

    == UNDISCLOSED or redirected, but accepted ==

    * AMOUNT: Schedule 1 at line 11
      was: Each valve costs £[-40-], including packing.
      now: Each valve costs £[+42+], including packing.
    > accept

    == Decisions that fit no change that was found ==

    * AMOUNT: Schedule 1 at line 14 is new
      now: [+Pallets are charged at £9 each.+]
    > accept
    """)
  expect_decided(priced, now, "", marked, "", printed(1, expected))
}

const cells = """
  1. Payment
  1.1 The Buyer shall pay within 30 days.

  Schedule 1 (Prices)

  Hosting

  £40

  Support

  £40

  Training

  £40
  """

test "accepting a price in one row doesn't accept it in another" with scenarios {
  now = cells
    .replace("Hosting\n\n£40", "Hosting\n\n£42")
    .replace("Training\n\n£40", "Training\n\n£45")
  marked = Counts { major: 2 }.above("""
    == UNDISCLOSED: amounts, deadlines and obligations ==

    * AMOUNT: Schedule 1 at line 12, sent as Schedule 1 at line 8
      was: £[-40-]
      now: £[+42+]
    > accept: hosting

    * AMOUNT: Schedule 1 at line 16, sent as Schedule 1 at line 12
      was: £[-40-]
      now: £[+45+]
    > accept: support
    """)
  expected = Counts { major: 2, undecided: 1 }.above("""
    == UNDISCLOSED: amounts, deadlines and obligations ==

    * AMOUNT: Schedule 1 at line 16, sent as Schedule 1 at line 16
      was: £[-40-]
      now: £[+45+]
    > undecided

    == UNDISCLOSED or redirected, but accepted ==

    * AMOUNT: Schedule 1 at line 8, sent as Schedule 1 at line 8
      was: £[-40-]
      now: £[+42+]
    > accept: hosting

    == Decisions that fit no change that was found ==

    * AMOUNT: Schedule 1 at line 16, sent as Schedule 1 at line 12
      was: £[-40-]
      now: £[+45+]
    > accept: support
    """)
  expect_decided(cells, now, "", marked, "", printed(1, expected))
}

test "an entry with no sent line fits none of several cells that read alike" with scenarios {
  now = cells.replace("Training\n\n£40", "Training\n\n£45")
  marked = Counts { major: 1 }.above("""
    == UNDISCLOSED: amounts, deadlines and obligations ==

    * AMOUNT: Schedule 1 at line 16
      was: £[-40-]
      now: £[+45+]
    > accept: support
    """)
  expected = Counts { major: 1, undecided: 1 }.above("""
    == UNDISCLOSED: amounts, deadlines and obligations ==

    * AMOUNT: Schedule 1 at line 16, sent as Schedule 1 at line 16
      was: £[-40-]
      now: £[+45+]
    > undecided

    == Decisions that fit no change that was found ==

    * AMOUNT: Schedule 1 at line 16
      was: £[-40-]
      now: £[+45+]
    > accept: support
    """)
  expect_decided(cells, now, "", marked, "", printed(1, expected))
}
