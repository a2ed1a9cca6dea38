import ./redline { Target }

// "5@4" is a reference that reads 5 and points to group 4.
fn tokens(text: Str) -> List<Token> {
  text.words().map(word => {
    (number, some(digits)) = word.cut('@') else return Token { text: word }
    group = digits.to_int() else panic("a group is a number")
    Token { text: number, target: Target { groups: [(group, true)] }, may_renumber: true }
  })
}

fn changes(before_text: Str, after_text: Str) -> Text {
  before = tokens(before_text)
  after = tokens(after_text)
  lined_up = align(before, after)
  edits = lined_up.hunks.map(hunk => {
    removed = before[hunk.removed.start..hunk.removed.end].map(token => token.text).join(" ")
    added = after[hunk.added.start..hunk.added.end].map(token => token.text).join(" ")
    "{removed}>{added}"
  })

  alarms = redline.redirected(before, after, lined_up.kept).map(pair => "!{after[pair.after].text}")
  (edits + alarms).join("|")
}

test "the hunks show the words that were replaced, removed and added" {
  expect changes("shall not pay in 30 days", "shall pay in 60 days net") == "not>|30>60|>net"
}

test "a list of references lines up when it's renumbered, left behind or shortened" {
  expect changes("see 4@4 , 5@5 , 6@6 now", "see 5@4 , 6@5 , 7@6 later") == "now>later"
  expect changes("see 4@4 , 5@5 , 6@6 now", "see 4@9 , 5@4 , 6@5 later") == "now>later|!4|!5|!6"
  expect changes("see 4@4 , 5@5 , 6@6", "see 5@4 , 7@6") is "5 ,>" | ", 5>"
}

test "a reference that's changed to another clause is an edit" {
  expect changes("see 4@4", "see 5@5") == "4>5"
}

test "a new sentence is shown whole" {
  expect changes("Go . The Buyer pays .", "Go . The Buyer may object . The Buyer pays .")
    == ">The Buyer may object ."
}

test "a rewritten passage is one edit" {
  expect changes("pay all costs of any repair", "pay one half of the agreed price")
    == "all costs of any repair>one half of the agreed price"
}

table Sample | text: Str {
  the        | "the"
  fee        | "fee"
  stop       | "."
  four       | "4@4"
  five       | "5@4"
  other_four | "4@5"
}

test "applying the hunks to one side gives the other" (from: List<Sample>, to: List<Sample>) {
  before = tokens(from.map(sample => sample.text).join(" "))
  after = tokens(to.map(sample => sample.text).join(" "))
  var rebuilt = copy before
  for hunk in align(before, after).hunks.reversed() {
    rebuilt.replace_range(
      hunk.removed.start,
      hunk.removed.end,
      copy after[hunk.added.start..hunk.added.end],
    )
  }

  expect rebuilt.size == after.size
  for at, token in rebuilt {
    expect token.text == after[at].text
      or (token.target is not none and token.target == after[at].target)
  }
}
