// Drafts the letter that gives our objections to the other side.
part of report

// Returns none while anything is undecided, since they could take silence for consent.
pub fn reply(reviewed: Review, decided: Decided) -> Text? {
  claim (result is none) == any point in reviewed.points() { not decided.fitted.has(point) }

  // It has every objection that fits, with its note.
  claim result is none or every point in reviewed.points() {
    if decided.fitted.get(point) is some(decision) and decision.answer == :object {
      any Page.objection(_, _, shown, note) returned _ { shown == point and note == decision.note }
    }
  }

  // It has no other entry, and no other note.
  claim before Page.objection(_, _, point, note) {
    decided.fitted.get(point) is some(decision)
      and decision.answer == :object
      and decision.note == note
  }

  if decided.undecided(reviewed) > 0 { return none }
  objections = decided.objections(reviewed)
  if objections.is_empty() { return "We have no objection to your changes.\n" }

  var page = Page { text: "We do not accept these changes to our draft.\n" }
  page.legend("your draft's")
  for point in objections { page.objection(reviewed, point, decided.fitted[point].note) }

  page.text
}

fn Page.objection(edit self, reviewed: Review, point: Point, note: Str) {
  match point {
    :change(finding) => {
      @change(reviewed, "", finding.change)
      if not point.is_disclosed() { @detail("We did not find this in your list.") }
    }
    :reference(pair) => @redirect(reviewed.compared, pair)
  }

  if not note.is_empty() { @detail(note.replace("\t", " ")) }
}
