fn title_of_size(size: Int) -> List<Word> { words.split("Fees ".repeat(size)) }

test "a title in the report has up to 6 words, a caption 8, and a heading above a number 16" {
  expect is_short_title(title_of_size(6)) and not is_short_title(title_of_size(7))
  expect is_caption(title_of_size(8)) and not is_caption(title_of_size(9))
  expect ends_in_heading(title_of_size(16)) and not ends_in_heading(title_of_size(17))
}

test "a placeholder is finished with no stop, and a comma only rules out a caption" {
  (line, has_stop, is_complete, may_be_caption) = each(
    ("We pay.", true, true, false),
    ("the goods; and", true, true, false),
    ("[Not used]", false, true, true),
    ("the goods,", false, false, false),
    ("Spare parts", false, false, true),
  )
  text = words.split(line)
  expect (ends_in_stop(text), is_finished(text), is_caption(text))
    == (has_stop, is_complete, may_be_caption)
}

test "a title needs Title Case if it's run in or has a full stop" {
  expect is_title(words.split("Buyer's duties")) and not is_title(words.split("£500"))
  expect is_run_in_title(words.split("Duties of the Buyer"))
  expect not is_run_in_title(words.split("Buyer's duties"))
  expect is_title_with_stop(words.split("Buyer's Duties."))
  expect not is_title_with_stop(words.split("Buyer's duties."))
}

test "a row with a figure is neither prose nor all capitalized" {
  row = words.split("Gold £500")
  expect not is_prose(row) and not is_all_capitalized(row)
}
