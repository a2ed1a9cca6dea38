test "a word may be a unit for one purpose and not for another" {
  (word, is_unit, at_line_start, in_sentence) = each(
    ("Days", true, true, true),
    ("pounds", true, true, true),
    ("Pounds", true, true, false),
    ("£", true, true, false),
    ("tonnes", true, false, true),
    ("Units", true, false, false),
    ("May", false, true, false),
    ("hectares", false, false, false),
  )
  text = words.split("4.2 {word}")
  expect (is_known(text[1].lower), is_unit_or_month(text[1].lower), is_quantity(text, 0))
    == (is_unit, at_line_start, in_sentence)
}
