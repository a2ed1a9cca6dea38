import ./marks { Decision }

fn lines(title: Str) -> List<Text> { ["* AMOUNT: {title}", "  was: £[-5-]", "  now: £[+6+]"] }

// Each one's note is its position, so no two decisions are the same.
fn file(entries: [(Str, Section)]) -> List<Saved> {
  List.filled_by(entries.size, at => Saved {
    section: entries[at].1,
    lines: lines(entries[at].0),
    decision: Decision { answer: :accept, note: "{at}" },
  })
}

fn fingerprints_of(saved: [Saved]) -> List<Fingerprint> {
  saved.map(entry => fingerprints.of(entry.lines))
}

// A title that ends in ! is disclosed.
fn matched(saved: [Saved], titles: [Str]) -> Text {
  current = titles.map(title => Current {
    fingerprint: fingerprints.of(lines(title.trim_suffix("!"))),
    is_disclosed: title.ends_with("!"),
  })

  pair(saved, fingerprints_of(saved), current)
    .map(at => if at is some(found) { "{found}" } else { "-" })
    .join("")
}

test "an entry is matched wherever it now is" {
  saved = file([("clause 1", :major), ("clause 2", :accepted), ("clause 3", :disclosed)])
  expect matched(saved, ["clause 1, sent as clause 3", "clause 2!", "clause 4"]) == "21-"
}

test "entries that read alike are matched in order, if there are as many" {
  saved = file([("clause 1", :major), ("clause 1", :major), ("clause 2", :major)])
  expect matched(saved, [each("clause 1", "clause 1!"), "clause 1", "clause 2"]) == "012"
  expect matched(saved, ["clause 1", "clause 2"]) == "-2"
  expect matched(saved, ["clause 1", "clause 1", "clause 1", "clause 2", "clause 2"]) == "-----"
}

test "an accepted entry goes back to its place among those that read alike" {
  today: List<Str> = ["clause 1", "clause 2", "clause 1"]
  (one, two) = ("clause 1", "clause 2")
  expect matched(file([(two, :major), (one, :major), (one, :accepted)]), today) == "201"
  expect matched(file([(one, :major), (one, :accepted), (two, :accepted)]), today) == "120"
  expect matched(file([(one, :major), (two, :major), (one, :accepted)]), today) == "012"
  expect matched(file([(one, :major), (two, :accepted), (one, :accepted)]), today) == "012"
}

test "a disclosed entry goes back to its place among those that read alike" {
  saved = file([("clause 1", :major), ("clause 1", :disclosed)])
  expect matched(saved, ["clause 1", "clause 1!"]) == "01"
  expect matched(saved, ["clause 1!", "clause 1"]) == "10"
  expect matched(saved, each(["clause 1", "clause 1"], ["clause 1!", "clause 1!"])) == "10"
}

test "the pieces of a split are told apart by their numbers, or not matched" {
  saved = file([("clause 2, sent as clause 1", :major), ("clause 1", :accepted)])
  expect matched(saved, ["clause 1", "clause 2, sent as clause 1"]) == "10"

  renumbered: List<Str> = ["clause 2, sent as clause 1", "clause 3, sent as clause 1"]
  expect matched(saved, renumbered) == "--"
  expect matched(file([("clause 1", :major), ("clause 2, sent as clause 1", :major)]), renumbered)
    == "01"
}

test "pieces with no number are told apart by the order of their lines" {
  titles = [7, 9, 11].map(line => "clause 2 at line {line}, sent as clause 1")
  saved = file([(titles[1], :major), (titles[0], :accepted)])
  (upper, lower) = each((0, 1), (1, 2))
  expect matched(saved, [titles[upper], titles[lower]]) == "10"
  expect matched(saved, [titles[lower], titles[upper]]) == "01"
}

type Number = Int where 1 <= it <= 3

test "each entry is matched once, with one that reads the same" (
  before: List<(Number, Section)>,
  now: List<Number>,
) {
  saved = before.map(((number, section)) => Saved {
    section,
    lines: lines("clause {number}"),
    decision: none,
  })

  found = pair(
    saved,
    fingerprints_of(saved),
    now.map(number => Current {
      fingerprint: fingerprints.of(lines("clause {number}")),
      is_disclosed: false,
    }),
  )
  for at, number in now {
    is_as_many = before.count(each => each.0 == number) == now.count(each => each == number)
    expect found[at].map(entry => before[entry].0) == if is_as_many { number } else { none }
    expect found[at] is none or found.count(each => each == found[at]) == 1
  }
}

test "no section of the file comes back in another order" (today: [(Number, Bool); 7]) {
  titles = today.map(((number, _)) => "clause {number}")
  places = List.filled_by(today.size, at => at).sorted_by(at => today[at].1)
  saved =
    file(places.map(at => (titles[at][..], if today[at].1 { Section.accepted } else { :major })))
  found =
    matched(saved, titles.map(title => title[..])).char_list().filter_map(char => char.to_digit(10))
  for section in [Section.major, :accepted] {
    expect found.filter(entry => saved[Int(entry)].section == section).is_sorted()
  }
}

test "entries that read alike aren't matched against the order of their neighbors" {
  (one, two) = ("clause 1", "clause 2")
  saved = file([(one, :major), (two, :major), (one, :accepted), ("clause 3", :accepted)])
  expect matched(saved, [one, one, two, "clause 3"]) == "0213"
  expect matched(saved, [two, one, one, "clause 3"]) == "1--3"
}
