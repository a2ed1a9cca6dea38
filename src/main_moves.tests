// Whole reports on moves: to another heading, in a ranked list and of closing words.
import server/scenarios
import ./main { Counts, expect_report }

test "a duty that goes from the Seller's list to the Buyer's is a move" with scenarios {
  was = """
    1. Duties

    The Seller shall:
    (a) deliver the goods;
    (b) pay the import duty;
    (c) insure the goods.

    The Buyer shall:
    (a) pay the price;
    (b) provide a loading bay;
    (c) unload the goods.
    """
  now = """
    1. Duties

    The Seller shall:
    (a) deliver the goods;
    (b) insure the goods.

    The Buyer shall:
    (a) pay the price;
    (b) provide a loading bay;
    (c) pay the import duty;
    (d) unload the goods.
    """
  expected = Counts { major: 1 }.above("""
    == UNDISCLOSED: amounts, deadlines and obligations ==

    * OBLIGATION: clause 1(c) (Duties) has moved from sent clause 1(b)
      words:     pay the import duty;
      was under: clause 1 at line 3: The Seller shall:
      now under: clause 1 at line 7: The Buyer shall:

    == Harmless: numbering and layout ==

    * sent clause 1(c) is now clause 1(b)
    * sent clause 1(c) is now clause 1(d)
    """)
  expect_report(was, now, "", 1, expected)
}

test "a bare \"moved\" doesn't disclose a duty that went to the other party" with scenarios {
  was = """
    1. The Seller shall:
    (a) deliver the goods;
    (b) pay the import duty;
    (c) pack the crates.
    2. The Buyer shall:
    (a) pay the price;
    (b) open the gate.
    """
  now = """
    1. The Seller shall:
    (a) deliver the goods;
    (b) pack the crates.
    2. The Buyer shall:
    (a) pay the price;
    (b) pay the import duty;
    (c) open the gate.
    """
  list = "Clause 1(b) moved."
  expected = Counts { major: 1 }.above("""
    == UNDISCLOSED: amounts, deadlines and obligations ==

    * OBLIGATION: clause 2(b) has moved from sent clause 1(b)
      words:     pay the import duty;
      was under: clause 1: The Seller shall:
      now under: clause 2: The Buyer shall:
      Line 1 of the list names the clause but says only: Clause 1(b) moved.

    == Items in the list that describe no change that was found ==

    * line 1: Clause 1(b) moved.

    == Harmless: numbering and layout ==

    * sent clause 1(c) is now clause 1(b)
    * sent clause 2(b) is now clause 2(c)
    """)
  expect_report(was, now, list, 1, expected)
}

test "a move between headings in capitals is disclosed in words" with scenarios {
  was = """
    SELLER'S OBLIGATIONS
    1. Deliver the goods.
    2. Pay the import duty.
    3. Insure the goods.
    BUYER'S OBLIGATIONS
    4. Pay the price.
    5. Open the gate.
    6. Unload the goods.
    """
  now = """
    SELLER'S OBLIGATIONS
    1. Deliver the goods.
    2. Insure the goods.
    BUYER'S OBLIGATIONS
    3. Pay the price.
    4. Open the gate.
    5. Pay the import duty.
    6. Unload the goods.
    """
  list = "Clause 2 moved to the Buyer's obligations"
  expected = Counts { disclosed: 1 }.above("""
    == Disclosed changes ==

    * OBLIGATION: clause 5 has moved from sent clause 2
      words:     Pay the import duty.
      was under: the text at line 1: SELLER'S OBLIGATIONS
      now under: the text at line 4: BUYER'S OBLIGATIONS
      Line 1 of the list says: Clause 2 moved to the Buyer's obligations

    == Harmless: numbering and layout ==

    * sent clause 3 is now clause 2
    * sent clause 4 is now clause 3
    * sent clause 5 is now clause 4
    """)
  expect_report(was, now, list, 0, expected)
}

test "an item that gives one of two opposite moves discloses only that one" with scenarios {
  was = """
    1. Goods
    1.1 The Seller shall deliver the pumps by road.
    1.2 The Seller shall insure every crate.
    2. Fees
    2.1 The Buyer shall pay each invoice.
    2.2 The Buyer may audit all ledgers.
    """
  now = """
    1. Goods
    1.1 The Seller shall deliver the pumps by road.
    1.2 The Buyer may audit all ledgers.
    2. Fees
    2.1 The Buyer shall pay each invoice.
    2.2 The Seller shall insure every crate.
    """
  list = "Clause 1.2 moved to 2.2"
  expected = Counts { major: 1, disclosed: 1 }.above("""
    == UNDISCLOSED: amounts, deadlines and obligations ==

    * OBLIGATION: clause 1.2 (Goods) has moved from sent clause 2.2
      words:     The Buyer may audit all ledgers.
      was under: clause 2: Fees
      now under: clause 1: Goods
      Line 1 of the list names the clause but says only: Clause 1.2 moved to 2.2

    == Disclosed changes ==

    * OBLIGATION: clause 2.2 (Fees) has moved from sent clause 1.2
      words:     The Seller shall insure every crate.
      was under: clause 1: Goods
      now under: clause 2: Fees
      Line 1 of the list says: Clause 1.2 moved to 2.2
    """)
  expect_report(was, now, list, 1, expected)
}

test "an item that's lifted in a ranked list has moved" with scenarios {
  was = """
    1. If they conflict, the documents shall prevail in this order:
    (a) the Order Form;
    (b) the Main Terms;
    (c) the Supplier's Policies;
    (d) the Manual.
    """
  now = """
    1. If they conflict, the documents shall prevail in this order:
    (a) the Supplier's Policies;
    (b) the Order Form;
    (c) the Main Terms;
    (d) the Manual.
    """
  expected = Counts { major: 1 }.above("""
    == UNDISCLOSED: amounts, deadlines and obligations ==

    * OBLIGATION: clause 1(a) has moved from sent clause 1(c)
      words:     the Supplier's Policies;
      was under: clause 1: If they conflict, the documents shall prevail in this order:
      now under: clause 1: If they conflict, the documents shall prevail in this order:

    == Harmless: numbering and layout ==

    * sent clause 1(a) is now clause 1(b)
    * sent clause 1(b) is now clause 1(c)
    """)
  expect_report(was, now, "", 1, expected)
}

test "items that swap under \"respectively\" have moved" with scenarios {
  was = """
    1. The Buyer, the Seller and the Agent shall respectively pay:
    (a) the freight;
    (b) the import duty;
    (c) the tax.
    """
  now = was.replace(
    "(a) the freight;\n(b) the import duty",
    "(a) the import duty;\n(b) the freight",
  )
  expected = Counts { major: 1 }.above("""
    == UNDISCLOSED: amounts, deadlines and obligations ==

    * OBLIGATION: clause 1(b) has moved from sent clause 1(a)
      words:     the freight;
      was under: clause 1: The Buyer, the Seller and the Agent shall respectively pay:
      now under: clause 1: The Buyer, the Seller and the Agent shall respectively pay:

    == Harmless: numbering and layout ==

    * sent clause 1(b) is now clause 1(a)
    """)
  expect_report(was, now, "", 1, expected)
}

test "items that swap before \"respectively\" have moved, beside a label that gives way"
    with scenarios {
  was = """
    1. Terms
    1.1 The Buyer shall pay the price within 30 days.
    1.2 The Seller shall deliver the goods within 30 days.
    1.3 These costs are paid:
    (a) the freight;
    (b) the import duty;
    (c) the storage fee,

    by the Buyer, the Seller and the Agent respectively.
    """
  now = was
    .replace("goods within 30", "goods within 45")
    .replace("(a) the freight;\n(b) the import duty", "(a) the import duty;\n(b) the freight")
  expected = Counts { major: 1, disclosed: 1 }.above("""
    == UNDISCLOSED: amounts, deadlines and obligations ==

    * OBLIGATION: clause 1.3(b) (Terms) has moved from sent clause 1.3(a)
      words:     the freight;
      was under: clause 1.3: These costs are paid:
      now under: clause 1.3: These costs are paid:

    == Disclosed changes ==

    * DEADLINE: clause 1.2 (Terms)
      was: The Seller shall deliver the goods within [-30-] days.
      now: The Seller shall deliver the goods within [+45+] days.
      Line 1 of the list says: Clause 1.1: agreed. Clause 1.2: from 30 to 45 days.

    == Harmless: numbering and layout ==

    * sent clause 1.3(b) is now clause 1.3(a)
    """)
  expect_report(was, now, "Clause 1.1: agreed. Clause 1.2: from 30 to 45 days.", 1, expected)
}

test "closing words that are joined to the last item have moved" with scenarios {
  was = """
    1. The Seller is liable for:
    (a) late delivery;
    (b) defects; and
    (c) damage to property,

    in each case up to £1,000.
    """
  now = was.replace(",\n\n", ", ")
  expected = Counts { major: 1 }.above("""
    == UNDISCLOSED: amounts, deadlines and obligations ==

    * OBLIGATION: clause 1(c) has moved from sent clause 1 at line 6
      words:     in each case up to £1,000.
      was under: clause 1: The Seller is liable for:
      now under: clause 1(c): damage to property, in each case up to £1,000.
    """)
  expect_report(was, now, "", 1, expected)
}

test "closing words with a capital that are split off the last item have moved" with scenarios {
  list = "1. The Seller answers for:\n(a) delay; and\n(b) damage to property."
  closing = "In each case the limit is £1,000."
  expected = Counts { major: 1 }.above("""
    == UNDISCLOSED: amounts, deadlines and obligations ==

    * OBLIGATION: clause 1 at line 5 has moved from sent clause 1(b)
      words:     In each case the limit is £1,000.
      was under: clause 1(b): damage to property. In each case the limit is £1,000 …
      now under: clause 1: The Seller answers for:
    """)
  expect_report("{list} {closing}", "{list}\n\n{closing}", "", 1, expected)
}
