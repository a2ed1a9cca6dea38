test "undisclosed edits are sorted by what's at stake" {
  sent = "1. We met in Leeds.\n2. The Seller shall insure the goods.\n3. Pay within 30 days.\n4. The price is £5.\n5. The fee is £1."
  returned = sent
    .replace("Leeds", "York")
    .replace("shall", "may")
    .replace("30", "60")
    .replace("£5", "£6")
    .replace("£1", "£2")
  reviewed = review(sent, returned, "Clause 5: £1 changed to £2")
  expect reviewed.findings.major.map(finding => finding.stake) == [:amount, :deadline, :obligation]
  expect reviewed.findings.minor.map(finding => finding.stake) == [:wording]
  expect reviewed.findings.disclosed.map(finding => finding.change) == [4]
  expect not reviewed.is_clear()
}

test "a redirected reference isn't clear, whatever the list says" {
  sent = "1. See clause 2.\n2. Liability is capped."
  list = "New clause 2. The reference to clause 2 in clause 1 is intended."
  reviewed = review(sent, "1. See clause 2.\n2. Audits are yearly.\n3. Liability is capped.", list)
  expect reviewed.findings.disclosed.size == 1 and not reviewed.is_clear()
  expect review(sent, "1. See clause 3.\n2. Audits are yearly.\n3. Liability is capped.", list)
    .is_clear()
}

type Place = Int where 0 <= it <= 3

const documents: List<Text> = [
  "the Order Form",
  "Schedule 1 to the Main Terms",
  "the Supplier's Policies, being:\n(i) those on travel;\n(ii) those on security",
  "Schedule 2 to the Main Terms",
]

// The list is clause 1.1 or 1.2, among clauses that stay in their order.
fn with_list(lead_in: Str, order: [Int], comes_last: Bool) -> Text {
  var list = "{lead_in}\n"
  for at, document in order { list.add("({"abcd"[at..at + 1]}) {documents[document]};\n") }

  others = [
    "Headings are for convenience.\n",
    "Notices go by post.\n",
    "English law governs.\n",
  ].map(text => copy text)
  clauses = if comes_last { others + [list] } else { [list] + others }
  "1. General\n" + List.filled_by(4, at => "1.{at + 1} {clauses[at]}").join("")
}

test "any new order of a ranked list is in the first group, and that of another list is harmless" (
  swaps: List<(Place, Place)>,
  moves_list: Bool,
) {
  (lead_in, is_ranked) = each(
    ("The documents shall prevail in this order:", true),
    ("The documents rank in the following order.", true),
    ("Priority goes to:", true),
    ("The precedence of the documents is:", true),
    ("Each Order is made up of:", false),
    ("The Seller keeps records of orders and of:", false),
  )
  original: List<Int> = [0, 1, 2, 3]
  var order = copy original
  for (a, b) in swaps { order.swap(a, b) }

  reviewed = review(with_list(lead_in, original, false), with_list(lead_in, order, moves_list), "")
  if is_ranked and order != original {
    expect not reviewed.findings.major.is_empty() and reviewed.findings.minor.is_empty()
    expect reviewed.compared.edits.all(change => change.kind == :moved_clause)
  } else {
    expect reviewed.compared.edits.all(change => change.kind != :moved_clause)
  }
}

test "a figure that starts a line isn't renumbered" {
  (sent, was, now) = each(
    ("4. Fees\n4.1 The fee per unit is USD\n4.50 plus tax.\n5. Law", "4.50", "4.95"),
    ("1. Term\n1.1 It ends on June\n15. Renewal is by consent.\n2. Law", "15", "30"),
    ("1. Fees\n1.1 The multipliers are:\n1.5\tWeekends\n1.75\tHolidays\n2. Law", "1.75", "1.95"),
    ("1. Fees are below.\nSchedule 1\n10.50 Standard rate\n20.75 Premium rate", "10.50", "19.50"),
  )
  expect review(sent, sent.replace(was, now), "").findings.major.size == 1
}
