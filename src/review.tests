test "undisclosed edits are sorted by what's at stake" {
  sent = "1. We met in Leeds.\n2. The Seller shall insure the goods.\n3. Pay within 30 days.\n4. The price is £5.\n5. The fee is £1."
  returned = sent
    .replace("Leeds", "York")
    .replace("shall", "may")
    .replace("30", "60")
    .replace("£5", "£6")
    .replace("£1", "£2")
  reviewed = review(sent, returned, "Clause 5: £1 changed to £2")
  expect reviewed.findings.major.map(finding => finding.stake) == [:amount, :deadline, :obligation]
  expect reviewed.findings.minor.map(finding => finding.stake) == [:wording]
  expect reviewed.findings.disclosed.map(finding => finding.change) == [4]
  expect not reviewed.is_clear()
}

test "a redirected reference isn't clear, whatever the list says" {
  sent = "1. See clause 2.\n2. Liability is capped."
  list = "New clause 2. The reference to clause 2 in clause 1 is intended."
  reviewed = review(sent, "1. See clause 2.\n2. Audits are yearly.\n3. Liability is capped.", list)
  expect reviewed.findings.disclosed.size == 1 and not reviewed.is_clear()
  expect review(sent, "1. See clause 3.\n2. Audits are yearly.\n3. Liability is capped.", list)
    .is_clear()
}
