fn cut(line: Str) -> Text { split(line).map(word => word.text).join("|") }

test "figures and clause numbers stay whole" {
  expect cut("Pay £10,000.50 under 4.2(a)(iv), or (b).")
    == "Pay|£|10,000.50|under|4.2(a)(iv)|,|or|(b)|."
  expect cut("thirty (30) days' notice (not less)") == "thirty|(30)|days|'|notice|(|not|less|)"
  expect cut("the Buyer's non-exclusive right") == "the|Buyer's|non|-|exclusive|right"
}

test "typography makes no difference" {
  expect cut("“Fee”\u{a0}– the Buyer’s caf\u{ad}e\u{301}") == cut("\"Fee\" - the  Buyer's café")
}

test "a direction mark isn't dropped" { expect cut("\u{202e}01") == "\u{202e}|01" }

test "a mark can be read in more than one way" {
  expect item_positions("i") == [(:romans, 1), (:letters, 9)]
  expect item_positions("BB") == [(:letters, 28)]
  expect item_positions("xiv") == [(:romans, 14)]
  expect item_positions("and").is_empty()
}

test "no printable character is lost" (bytes: List<u8>) {
  line = bytes.map(byte => ' ' + byte % 95).utf8_lossy()
  expect join(split(line)) == line.words().list().join(" ")
}
