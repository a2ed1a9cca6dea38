import ./helpers { compare_marked }

// The text has the old words and the new ones as <old|new>.
fn stake(text: Str) -> List<Stake> {
  compared = compare_marked(text)
  compared.edits.map(change => of(compared, change))
}

test "a change to a sum, its currency or the words beside it is to an amount" {
  expect stake(
    each(
      "1. The Buyer shall pay £<2000|2500> monthly.",
      "1. The Buyer shall pay <£|$>500 each month.",
      "1. Interest runs at <two|four> per cent a year.",
      "1. The price of £500 <excludes|includes> tax.",
    )
  ) == [:amount]
}

test "a change to a period, a date or a word of time is to a deadline" {
  expect stake(
    each(
      "1. The Buyer shall pay within <thirty (30)|forty-five (45)> days.",
      "1. The Buyer shall pay within 30 <|Business >Days of the invoice.",
      "1. The Buyer shall pay within 30 days of <invoice|acceptance>.",
      "1. The lease ends on <1|31> May 2027.",
      "1. The lease ends on 1 <May|June> 2027.",
      "1. The lease ends on 1 May <2027|2028>.",
      "1. The Seller shall <promptly |>repair the goods.",
    )
  ) == [:deadline]
}

test "a change to a word of duty, or in a sentence that has one, is to an obligation" {
  expect stake(
    each(
      "1. The Seller <shall|may> repair the goods.",
      "1. The Seller is <|not >liable for the goods.",
      "1. The Seller shall deliver <and install |>the goods.",
      "1. The Seller shall:\n(a) deliver the <new|used> goods by road.",
    )
  ) == [:obligation]
}

test "an edit with no amount, deadline or duty is wording or punctuation" {
  expect stake("1. The parties met in <Leeds|York> to discuss the work.") == [:wording]
  expect stake("1. The parties met in Leeds<| and (2) in York> to discuss the work.") == [:wording]
  expect stake("1. The Buyer shall pay £5<,|> and collect.") == [:punctuation]
}

test "a figure that looks like a reference keeps its stake" {
  expect stake("1. Interest runs at <1.2|1.3> above {each("base rate", "the index")}.") == [:amount]
  expect stake("1. Return it in good condition <2|3> days later.") == [:deadline]
}

test "the number of an exhibit isn't an amount" {
  expect stake("1. The plans are in Exhibit A-<1|2>.") == [:wording]
}

test "a point or a minus before a figure changes the amount" {
  expect stake(
    each("1. Interest runs at <|.>5% a year.", "1. Keep it at <-|>5 or so.", "1. It costs £<|.>50.")
  ) == [:amount]
  expect stake("1. It costs £5<|.> 6 are included.") == [:punctuation]
}

test "a figure after a complete reference keeps its stake" {
  expect stake("1. It may end in whole or in part <30|60> clear days later.") == [:deadline]
  expect stake("1. It comes with clause 4 and <5|6> copies of the plan.") == [:amount]
}

test "a duty or a deadline isn't filed as mere wording" {
  (text, expected) = each(
    ("1. The Seller shall give Acme Ltd. the <new|used> pumps.", Stake.obligation),
    ("1. The Seller <can|can't> end it.", Stake.obligation),
    ("1. The <Buyer|Seller> pays the freight.", Stake.obligation),
    ("1. Payment is due on <delivery|acceptance>.", Stake.deadline),
    ("1. Delivery is on <Monday|Friday>.", Stake.deadline),
    ("1. The share is <½|¼>.", Stake.amount),
  )
  expect stake(text) == [expected]
}

table Filler | text: Str {
  plain      | "and the spare parts"
  company    | "for Acme Ltd. and its agents"
  example    | "e.g. hoses"
  person     | "to Mr. Smith"
  place      | "in the U.S. Virgin Islands"
  long       | "with all of the valves, seals, hoses, clamps, gauges, filters and manuals that go with them and with the tools, oils, crates and labels that its own engineers use on its own sites"
}

test "a change anywhere in a sentence with a duty is to an obligation" (fillers: List<Filler>) {
  between = fillers.first_items(12).map(filler => filler.text).join(" ")
  expect stake("1. The Seller shall send {between} the <new|used> pumps.") == [:obligation]
  expect stake("1. Both <new|used> pumps {between} shall be sent.") == [:obligation]
  expect stake("1. The Seller shall send it {between}. The <new|used> pumps are red.") == [:wording]
}
