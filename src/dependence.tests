import ./draft
import ./helpers { made_up_word }

// Shows each changed term with its dependents' numbers, and then the other clauses that shifted.
fn effects(sent: Str, returned: Str) -> Text {
  compared = comparison.compare(draft.read(sent), draft.read(returned))
  clauses = compared.returned.draft.clauses
  found = trace_effects(compared)
  terms = found.terms.map(
    term => "{term.name}: {term.dependents.map(each => clauses[each.clause].number).join(" ")}"
  )
  (terms + found.shifted.map(each => "~{clauses[each.clause].number}")).join("|")
}

const contract = """
  1. "Business Day" means a day other than Sunday.
  2. "Due Date" means the tenth Business Day of the month.
  3. The Buyer shall pay by the Due Date.
  4. Interest runs on sums that are late under clause 3.
  5. On Business Days the Seller shall:
  (a) answer the telephone; and
  (b) open the warehouse.
  6. English law governs.
  """

test "nothing shifts if nothing changes" { expect effects(contract, contract) == "" }

test "a changed definition reaches through definitions, references and lead-ins" {
  expect effects(contract, contract.replace("Sunday", "Monday"))
    == "Business Day: 2 3 4 5 5(a) 5(b)"
}

test "a definition that's deleted or added lists the clauses that use its term" {
  without = contract.replace("2. \"Due Date\" means the tenth Business Day of the month.\n", "")
  expect effects(contract, without) == "Due Date: 3 4"
  expect effects(without, contract) == "Due Date: 3 4"
}

test "a definition that loses an item has changed" {
  sent = "1. \"Goods\" means:\n(a) pens;\n(b) ink;\n2. The Seller supplies the Goods."
  expect effects(sent, sent.replace("(b) ink;\n", "")) == "Goods: 2"
}

test "a definition whose reference is redirected has changed" {
  start = "1. \"Cap\" means the sum in clause 3.\n2. Claims stop at the Cap.\n"
  expect effects("{start}3. One pound.\n4. No audits.", "{start}3. No audits.\n4. One pound.")
    == "Cap: 2"
}

test "clauses that rely on an edited clause may have shifted" {
  expect effects(contract, contract.replace("shall pay", "may pay")) == "~4"
  expect effects(contract, contract.replace("Seller shall:", "Seller shall not:")) == "~5(a)|~5(b)"
}

test "a term's users may have shifted if the schedule that defines it changed" {
  sent = "1. \"Fees\" means the sums in Schedule 1.\n2. The Buyer pays the Fees.\nSchedule 1\n1. Each visit costs £5."
  expect effects(sent, sent.replace("£5", "£6")) == "~1|~2"
}

test "a clause may have shifted if its range loses a clause from the middle" {
  expect effects(
    "1. Clauses 2 to 4 survive.\n2. Secrets are kept.\n3. Audits are yearly.\n4. English law governs.",
    "1. Clauses 2 to 3 survive.\n2. Secrets are kept.\n3. English law governs.",
  ) == "~1"
}

test "definitions that use each other are each listed once" {
  sent = "1. \"Goods\" means pens on an Order.\n2. \"Order\" means a request for Goods."
  expect effects(sent, sent.replace("pens", "inks")) == "Goods: 1 2"
}

test "a changed definition reaches the same clauses, however the definitions are laid out" {
  row = each("\"T\" means M", "T means M", "T: M", "T\tM", "T \t M", "\"T\"\tM", "\tT\t\tM")
  numbers = each(["", "", ""], ["1.1\t", "1.2\t", "1.3\t"], ["(a) ", "(b) ", "(c) "])
  meaning = each(
    "the new pumps",
    "New Acme pumps",
    "2 new pumps",
    "\n(i) new pumps; and\n(ii) hoses",
    "500",
  )
  stop = each(".", ";", "")
  entries = [
    ("Business Day", "Monday to Friday"),
    ("Goods", meaning),
    ("Price of Work", "£5 for Goods"),
  ]
  var sent = "1. Definitions\n"
  for at, (term, text) in entries {
    (start, some(rest)) = row.cut('T') else panic("a row has a term")
    sent.add("{numbers[at]}{start}{term}{rest.replace("M", text)}{stop}\n")
  }

  sent.add(
    "2. The Seller delivers the Goods.\n3. The Buyer pays the Price of Work.\n4. Ring on a Business Day."
  )
  price = if numbers[2] == "(c) " { "1(c)" } else { numbers[2].trim() }
  expect effects(sent, sent.replace("pumps", "valves").replace("500", "600")).cut('|').0
    == "Goods: {price} 2 3"
}

test "a clause that adds to a definition depends on it too" {
  sent = "1. \"Goods\" means pens.\n2. Risk in the Goods passes now. \"Goods\" includes packaging.\n3. Clause 2 survives."
  expect effects(sent, sent.replace("pens", "inks")) == "Goods: 1 2 3"
}

type Number = Int where 1 <= it <= 6

// Each clause defines a term or states a duty, and may lead into an item.
data Plan { defines: Bool, term: Number?, is_plural: Bool, cites: Number?, has_item: Bool }

const names: List<Text> = ["Cookie", "Party", "Business Day", "Loss", "Licence", "Box"]
const plurals: List<Text> = ["Cookies", "Parties", "Business Days", "Losses", "Licences", "Boxes"]

test "a changed definition lists just the clauses that lead to it" (plans: [Plan; 5]) {
  var sent = "1. \"Cookie\" means a small file.\n"
  for at, plan in plans {
    sent.add(
      if plan.defines {
        "{at + 2}. \"{names[at + 1]}\" means work"
      } else {
        "{at + 2}. We shall do job{at}"
      }
    )
    if plan.term is some(term) {
      sent.add(" on the {(if plan.is_plural { plurals } else { names })[term - 1]}")
    }

    if plan.cites is some(number) { sent.add(" under clause {number}") }
    sent.add(if plan.has_item { ":\n(a) with care.\n" } else { ".\n" })
  }

  var reached = Set<Int>()
  for _ in 0..plans.size {
    for at, plan in plans {
      by_term =
        plan.term is some(term) and (term == 1 or (plans[term - 2].defines and reached.has(term)))
      by_number = plan.cites is some(number) and reached.has(number)
      if by_term or by_number { reached.add(at + 2) }
    }
  }

  expected = reached.keys()
    .sorted()
    .map(number => if plans[number - 2].has_item { "{number} {number}(a)" } else { "{number}" })
  expect effects(sent, sent.replace("small", "large")).cut('|').0 == "Cookie: {expected.join(" ")}"
}

test "a definition is followed whatever its term and its wording" {
  (definition, term) = each(
    ("Phase 1 means", "Phase 1"),
    ("Goods and Services means", "Goods and Services"),
    ("The Goods means", "Goods"),
    ("Definitions\n1.1 Business Day means", "Business Day"),
    ("\"Affiliate\" of a party means", "Affiliate"),
    ("Definitions\nTier 1 Support\t", "Tier 1 Support"),
  )
  sent = "1. {definition} the new thing.\n2. It covers any {term} today."
  expect effects(sent, sent.replace("new", "old")).ends_with("{term}: 2")
}

table TermShape | text: Str {
  word          | "Goods"
  numbered      | "Phase 1"
  coded         | "Tier 2 Support"
  paired        | "Goods and Services"
  joined        | "R&D"
  timed         | "Business Day"
  linked        | "Fit for Purpose"
  owned         | "Change of Control"
}

// The term goes at the @.
table Layout | text: Str {
  quoted     | `"@" means new pumps.`
  bare       | `@ means new pumps.`
  article    | `The @ shall mean new pumps.`
  in_quotes  | `"The @" means new pumps.`
  lead       | `In this contract @ means new pumps.`
  named      | `The term @ means new pumps.`
  qualified  | `"@" of a party means new pumps.`
  bracketed  | `"@" (as amended) means new pumps.`
  listed     | `"@", "Items" and "Stock" mean new pumps.`
  dashed     | `@ - means new pumps.`
  colon      | `In this contract "@": new pumps.`
  in_passing | `We sell new pumps (the "@").`
  glossary   | "Definitions\n@: new pumps."
  table_row  | "Definitions\n@\tnew pumps."
  numbered   | "Definitions\n1.1 @ means new pumps."
}

test "any term in any layout lists its user, and no other clause" (
  shape: TermShape,
  layout: Layout,
) {
  sent = "1. {layout.text.replace("@", shape.text)}\n2. It covers any {shape.text} today.\n3. Law."
  found = effects(sent, sent.replace("pumps", "valves")).split('|').list()
  expect found.any(entry => entry.trim_prefix("The ") == "{shape.text}: 2")
}

test "a changed term lists the clauses that use its Latin plural" {
  (term, plural) = each(("Analysis", "Analyses"), ("Index", "Indices"))
  sent = "1. \"{term}\" means the new report.\n2. The Seller keeps the {plural}."
  expect effects(sent, sent.replace("new", "old")) == "{term}: 2"
}

table Ending | singular: Str | plural: Str {
  greek      | "is"          | "es"
  sis        | "sis"         | "ses"
  ex         | "ex"          | "ices"
  ix         | "ix"          | "ices"
  plain_ex   | "ex"          | "exes"
  plain_ix   | "ix"          | "ixes"
  plain_ice  | "ice"         | "ices"
  plain_i    | "i"           | "is"
}

test "a term is followed between its singular and its plural, whatever it starts with" (
  letters: [u8; 3],
  ending: Ending,
  is_defined_in_plural: Bool,
) {
  // It needs a vowel, since a word of one syllable, such as "Prix", has no Latin plural.
  start = made_up_word(letters, "Za")
  (singular, plural) = (start + ending.singular, start + ending.plural)
  (term, used) = if is_defined_in_plural { (plural, singular) } else { (singular, plural) }
  sent =
    "1. \"{term}\" means new work.\n2. Keep the {used}.\n3. Keep the {used.upper_ascii()}.\n4. Law."
  expect effects(sent, sent.replace("new work", "old work")) == "{term}: 2 3"
}
