fn spelled(text: Str) -> Text {
  var found = keys(words.split(text))
  found.dedup()
  found.join(" ")
}

test "the ways to write one figure" {
  expect spelled(each("45", "forty-five (45)", "Forty five", "45th")) == "=45"
  expect spelled(each("1,500,000.00", "1.5m", "1.5 million", "one million five hundred thousand"))
    == "=1500000"
  expect spelled("one hundred and twenty-five thousand and six") == "=125006"
  expect spelled(each("4%", "4 per cent", "four percent")) == "=4 %"
  expect spelled(each("£5", "GBP 5")) == "£ =5"
}

test "figures that differ stay different" {
  expect spelled("thirty (60)") == "=30 =60"
  expect spelled("1,5 15 1.5 4.1 4.10") == "=1,5 =15 =1.5 =4.1 =4.10"
  expect spelled("99999999999999999999999 billion") == "=99999999999999999999999000000000"
}

test "other words lose their endings" {
  expect spelled("Buyer's Days unless 4.2(a) (b)") == "buyer day unless 4.2(a) (b)"
}
