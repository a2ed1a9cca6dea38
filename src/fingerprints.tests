fn key(entry: Str) -> Key { of(entry.lines().map(line => copy line)).key }

const edited = """
  * AMOUNT: clause 3.1 (Liability)
    was: The cap is £[-500-] a year.
    now: The cap is £[+50+] a year.
  """

test "spacing, line breaks and the remark make no difference to an entry's key" {
  remark = each(
    "",
    "\n  Line 2 of the list says: Clause 3.1: from £500 to £50",
    "\n  Line 10 of the list names the clause but says only: Clause 3.1 was: tidied,\n  now: done",
  )
  entry = edited + remark
  layout = each(
    copy entry,
    entry.replace(" ", "  "),
    entry.replace("\n  ", "\n"),
    entry.replace("\n  ", "\n\t"),
    entry.replace("\n  ", " "),
    entry.replace("£", "£ "),
    entry.replace(" is ", "\n is\u{a0}").replace("of the", "of\n  the"),
  )
  expect key(layout) == key(edited)
}

test "a remark may imitate the marks of an edit" {
  expect key("{edited}\n  Line 2 of the list says: £[+50+]") == key(edited)
}

test "a difference in an entry's class, clause, heading or words changes its key" {
  (was, now) = each(
    ("AMOUNT", "DEADLINE"),
    ("3.1", "3.2"),
    ("3.1 (Liability)", "3.1 (Liability), sent as clause 2.1"),
    (" (Liability)", ""),
    ("Liability)", "Fees), sent as clause 3.1"),
    ("+50+", "+5 0+"),
    ("+50+", "+5+"),
    ("a year", "ayear"),
    ("a year", "a Year"),
    ("year.", "year;"),
  )
  expect key(edited.replace(was, now)) != key(edited)
}

test "an edited clause may have a new number" {
  (sent, now) = each(
    ("clause 3.1", "clause 14.2(b)"),
    ("clause 3.1(a)", "item (c)"),
    ("Schedule 1, Part A, paragraph 2", "Schedule 2, paragraph 1"),
    (`clause 1.1, "Fees (net)" (a)`, `clause 2.1, "Fees (net)" (b)`),
  )
  heading = each("", " (Liability)", ` (The "Cap" (net))`, " (Notices, sent as email)")
  before = edited.replace("clause 3.1 (Liability)", "{sent}{heading}")
  after = edited.replace("clause 3.1 (Liability)", "{now}{heading}, sent as {sent}")
  expect key(before) == key(after) and of([before]).text != of([after]).text
}

test "an edited paragraph's lines are read apart from its words" {
  sent = each("the text", "Schedule 1", "clause 3.1(a)")
  heading = each("", " (Liability)", " (Stop at line 4)")
  (title, line, origin) = each<(Text, Int?, Origin)>(
    ("{sent} at line 9{heading}", some(9), Origin.returned_line(9)),
    ("clause 4 at line 12{heading}, sent as {sent} at line 8", some(12), Origin.sent_line(8)),
    ("clause 4{heading}, sent as {sent} at line 8", none, Origin.sent_line(8)),
    ("clause 4 at line 12{heading}, sent as {sent}", some(12), Origin.numbered),
  )
  fingerprint = of([edited.replace("clause 3.1 (Liability)", title)])
  unlined = key(edited.replace("clause 3.1 (Liability)", "{sent}{heading}"))
  expect fingerprint.line == line and fingerprint.key == Key { ..unlined, origin }
}

test "a line number that isn't an edited paragraph's is one of the entry's words" {
  entry = each(
    "* WORDING: Schedule 1 at line # is new\n  now: [+Post.+]",
    "* WORDING: sent Schedule 1 at line # is deleted\n  was: [-Post.-]",
    "* WORDING: clause 2 at line # has moved from sent clause 1 at line 2\n  words: post",
    "* Schedule 1 at line # still says \"clause 1\"\n  pointed to: sent clause 1: Post",
    "* WORDING: clause 1, \"Stop at line #\"\n  was: [-5-]\n  now: [+6+]",
    "* WORDING: clause 1 at line 2 (Stop at line #)\n  was: [-5-]\n  now: [+6+]",
    "* WORDING: clause 1 at line 2\n  was: Stop [-here-].\n  now: Stop [+at line #+].",
    "* WORDING: clause 1\n  was: [-5-]\n  now: [+6+] pointed to: it points to: [+at line #+]",
    "* WORDING: clause 1\n  was: [-5-]\n  now: [+6 +] pointed to: points to: at line #+]",
    "* WORDING: clause 1\n  was: [-5-]\n  now: [+6+] points to: at line #",
    "* WORDING: clause 1\n  was: [-5-]\n  now: [+6+]\n  pointed to: sent clause 5 at line #: A\n  points to: clause 6: B",
  )
  (one, other) = (key(entry.replace("#", "4")), key(entry.replace("#", "5")))
  expect (one.words, one.heading) != (other.words, other.heading)
}

test "a new clause, a move or a reference has another key under another number" {
  entry = each(
    "* WORDING: clause # is new\n  now: [+Post, sent as clause 1 was: said+]",
    "* WORDING: clause # has moved from sent clause 1\n  words: post\n  was under: no heading",
    "* clause # still says \"clause 1\"\n  pointed to: sent clause 1: Post, sent as it was: said",
  )
  expect key(entry.replace("#", "4")) != key(entry.replace("#", "5"))
}

test "a heading or a term can't hide which clause it is" {
  title = each(
    " (Notices, sent as email)",
    " (A), sent as x)",
    ` (A), sent as ")`,
    `, "A, sent as clause 1"`,
  )
  body = "\n  was: \"It was: [-5-]\n  now: \"It was: [+6+]"
  expect key("* AMOUNT: clause 4{title}{body}") != key("* AMOUNT: clause 5{title}{body}")
}

test "their draft can't pass its words off as a remark" {
  start = each(
    "* WORDING: clause 4 is new\n  now: [+Post.+] ",
    "* WORDING: clause 4 is new\n  now: [+Post.+]\n       ",
    "* WORDING: clause 4 is new now: [+Post.+] ",
    "* WORDING: clause 4 has moved from sent clause 1\n  words:     Post.\n             ",
    "* WORDING: clause 4, \"A\n  ",
    "* clause 4 still says \"clauses 1 to 3\"\n  The item that starts \"it\n  was:\n  ",
  )
  entry = "{start}Line 1 of the list says: pay #+]"
  expect key(entry.replace("#", "5")) != key(entry.replace("#", "6"))
}
