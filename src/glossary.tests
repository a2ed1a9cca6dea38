fn names(text: Str) -> Text {
  terms(draft.read(text)).values().map(term => term.name).join("|")
}

test "the ways to define a term" {
  expect names(
    each(
      "1. “Total Fees” means the price.",
      "1. In this Deed, 'Total Fees' shall mean the price.",
      "1. Total Fees has the meaning given below.",
      "1. \"Total Fees\", for any year, means the price.",
      "1. The Buyer pays the price (the \"Total Fees\").",
      "1. The price is referred to as the \"Total Fees.\"",
      "1. The Buyer pays the price (Total Fees) under clause 1 (Payment).",
      "1. Definitions\nTotal Fees: the price.",
    )
  ) == "Total Fees"
}

test "a glossary's entries needn't have full stops" {
  expect names("1. Definitions\nTerm: three years\nSite: the farm") == "Term|Site"
}

test "other quotations and colons define nothing" {
  expect names("1. Mark each page \"Private\".\nAttention: the director.") == ""
}

test "a tab defines a term just where a colon would" {
  text = each(
    "1. Definitions\nFees#the price.",
    "1. Delivery\nFees#the price.",
    "1. Delivery\n\"Fees\"#the price.",
    "1. Definitions#These apply.",
    "1. Definitions\nThe fees#the price.",
  )
  expect names(text.replace("#", "\t")) == names(text.replace("#", ": "))
}

test "an indented line isn't the meaning of the heading above it" {
  expect names("1. Interpretation\n1.1\tHeadings\n\tThey are for convenience.") == ""
}

test "a definition holds its list, and not the next definition" {
  contract =
    draft.read("1. Definitions\n\"Goods\" means:\n(a) pens; and\n(b) ink.\n\"Site\" means Leeds.")
  expect terms(contract).values().map(term => term.clauses) == [[1, 2, 3], [4]]
}

test "a term is used in the plural, the possessive and capitals, not in a longer term or lower case" {
  contract = draft.read("""
    1. "Service" means cleaning.
    2. "Service Credit" means a refund.
    3. The Services start today.
    4. The Service's price is fixed.
    5. THE SERVICE IS PROVIDED AS IS.
    6. Service Credits are paid yearly.
    7. Notice takes effect on service.
    """)
  expect users(contract, terms(contract).values()) == [[0, 2, 3, 4], [1, 5]]
}

test "a term and its plural have one stem" {
  pair = words.split(
    each(
      "Loss Losses",
      "Party Parties",
      "Fee Fees",
      "Tax Taxes",
      "Expense Expenses",
      "Bonus Bonuses",
      "SOW SOWs",
      "Cookie Cookies",
    )
  )
  expect stem(pair[0]) == stem(pair[1])
}

test "short words keep their plurals, and don't become other words" {
  same = words.split(each("API APIs", "KPI KPIS", "Axis Axes", "Taxi Taxis", "Thesis Theses"))
  expect stem(same[0]) == stem(same[1])
  apart =
    words.split(each("Taxis Tax", "API AP", "Prix Price", "Thesis These", "This The", "VIII VII"))
  expect stem(apart[0]) != stem(apart[1])
}
