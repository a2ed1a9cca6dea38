test "each kind of clause is named as a lawyer would name it" {
  contract = draft.read("""
    Supply Agreement
    1. Definitions
    "Goods" means:
    (a) pens.
    2. Payment
    2.1 The Buyer shall:
    (a) pay.

    Time is of the essence.
    Schedule 1
    Part A
    1. Rates are fixed.
    """)
  expect List.filled_by(contract.clauses.size, clause => name(contract, clause)) == [
    "the text at line 1",
    "clause 1",
    "clause 1, \"Goods\"",
    "clause 1, \"Goods\" (a)",
    "clause 2",
    "clause 2.1",
    "clause 2.1(a)",
    "clause 2.1(a) at line 9",
    "Schedule 1",
    "Schedule 1, Part A",
    "Schedule 1, Part A, paragraph 1",
  ]
  expect titled(contract, 6) == "clause 2.1(a) (Payment)"
}
