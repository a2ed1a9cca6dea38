import ./helpers { compare_marked }

// The text has the old words and the new ones as <old|new>. Returns whether the item fits each
// edit.
fn fits(text: Str, item: Str) -> Bool {
  compared = compare_marked("1. {text}")
  expect not compared.edits.is_empty()
  sent = Wording.new(compared.sent.draft)
  returned = Wording.new(compared.returned.draft)
  said = words.split(item)
  described = descriptions.read(said, List.filled(said.size, false))
  compared.edits.all(
    change => described.any(each => Sites.new(sent, returned, change).fit(each) is not none)
  )
}

const period = "The Buyer shall pay within <thirty (30)|forty-five (45)> days of the invoice."

test "a change of figure fits an item that describes it rightly" {
  expect fits(
    period,
    each("from 30 to 45 days", "extended to 45 days", "now 45 days to suit the Buyer"),
  )
}

test "an item with the wrong figure, direction or unit doesn't fit" {
  expect not fits(
    period,
    each(
      "from 30 to 40 days",
      "from 40 to 45 days",
      "from 45 to 30 days",
      "from 30 to 45 months",
      "extended by 45 days",
      "period extended",
    ),
  )
}

test "an item doesn't cover a word that's slipped in beside its change" {
  expect not fits(
    "The Buyer shall pay each invoice within <30|45 working> days.",
    "from 30 to 45 days",
  )
  expect not fits(
    "The Seller <shall not|may> assign this contract to others.",
    "changed to \"may\"",
  )
  expect not fits(
    "The <Seller|Seller and Buyer> shall pay the whole duty.",
    "\"Seller\" changed to \"Buyer\"",
  )
  expect not fits("The Seller shall store the goods<| safely at your cost>.", "added \"safely\"")
}

test "a quotation has to be true" {
  text = "The Buyer shall pay all the duty<| and shall be liable to the Seller>."
  expect fits(text, "added \"shall be liable to the Seller\"")
  expect not fits(
    text,
    each(
      "added \"shall not be liable to the Seller\"",
      "added \"the Seller shall be liable\"",
      "deleted \"shall be liable to the Seller\"",
    ),
  )
}

test "a word that's only mentioned isn't described" {
  expect not fits(
    "The <Seller|Buyer> shall pay the duty.",
    each("Buyer's period changed to 45 days", "amended to reflect Buyer practice"),
  )
}

test "a quotation can span several edits, or restate the sentence" {
  expect fits(
    "Pay the price in <30 days from receipt|45 days from dispatch>.",
    "\"30 days from receipt\" is now \"45 days from dispatch\"",
  )
  expect fits(
    "The Seller shall <promptly |>repair the goods.",
    "amended to read \"The Seller shall repair the goods\"",
  )
}

test "new words at the start of a sentence may take its capital" {
  expect fits("<Payment|If asked, payment> is due on the day of delivery.", "added \"If asked,\"")
}

test "a comma has to be quoted" {
  text = "It covers packing<,|> or shipping of the goods."
  expect fits(text, "\"packing, or\" changed to \"packing or\"")
  expect not fits(text, "changed to packing or shipping")
}

test "Class A isn't Class with an article" {
  expect not fits("The Buyer shall receive the Class <A|B> Shares.", "added \"B\"")
}

type Letter = Int where 0 <= it <= 3

test "a letter in mid-sentence has to be given, whichever it is" (was: Letter, now: Letter) {
  if was == now { return }
  (old_letter, new_letter) = ("ABCD"[was..was + 1], "ABCD"[now..now + 1])
  (form, ending) = each(
    ("The Buyer shall receive the Class # Shares in full.", ""),
    ("The Buyer shall receive 100 # Shares in full.", ""),
    ("The whole cost is at Party # own risk in each case.", "'s"),
    ("The Buyer shall receive:\n(a) # Shares in the Company.", ""),
  )
  (before, after) = (old_letter + ending, new_letter + ending)
  changed = form.replace("#", "<{before}|{after}>")
  expect fits(changed, "\"{before}\" changed to \"{after}\"")
  expect not fits(changed, "added \"{after}\"") and not fits(changed, "deleted \"{before}\"")

  lost = form.replace("#", "<new {before}|old>")
  expect fits(lost, "\"new {before}\" changed to \"old\"")
  expect not fits(lost, "\"new\" changed to \"old\"")
}

test "an A that starts a sentence or a quotation may still be an article" {
  text = "The Buyer shall pay the price in full.<| A receipt is then due.>"
  expect fits(text, "added \"{each("A ", "a ", "")}receipt is then due\"")
  expect fits("<A|Any written> notice may go by post to the Buyer.", "added \"Any written\"")
  expect fits("A Party <may|shall> end it by notice.", `"A Party may" changed to "A Party shall"`)
  expect fits("It gets 100 <A|B> Shares in all.", `"A Shares" changed to "B Shares"`)
}
