// Keeps one honest item from covering a second edit, where its words would fit several.

// An edit that a description fits, at a `position` in one of the places that its statement names.
// `phrases` are where the description's words start in the statement. Descriptions that share one
// are rival readings, as when `deleted "x" and inserted "y"` may be one edit or two.
pub data Fit { change: Int, place: Int, description: Int, phrases: List<Int>, position: Int }

// Whether accepting both would use some words of the statement twice in one place.
pub spec fn are_rivals(a: Fit, b: Fit) -> Bool {
  a.place == b.place
    and if a.description == b.description {
      a.position != b.position
    } else {
      any phrase in a.phrases { b.phrases.has(phrase) }
    }
}

// Spends a statement's words as many times as it says that its change was made.
pub fn spend_times(fits: [Fit], times: Int) -> List<Fit> {
  claim every fit in result { fits.has(fit) }
  claim if times == 1 {
    every a in result {
      every b in result { not are_rivals(a, b) }
    }
  }

  claim if times >= 1 {
    every fit in fits {
      any other in result { other.change == fit.change or are_rivals(fit, other) }
    }
  }

  if times < 1 { return [] }
  var accepted = spend(fits)
  for _ in 1..min(times, fits.size) {
    covered = Set.of(accepted.map(fit => fit.change))
    accepted.extend(spend(fits.filter(fit => not covered.has(fit.change))))
  }

  accepted
}

// Accepts what it can of the fits, which come in order of preference.
fn spend(fits: [Fit]) -> List<Fit> {
  claim every fit in result { fits.has(fit) }
  claim every a in result {
    every b in result { not are_rivals(a, b) }
  }

  // A fit is only passed over if its edit is covered already, or its words are spent.
  claim every fit in fits {
    any other in result { other.change == fit.change or are_rivals(fit, other) }
  }

  var accepted = List<Fit>()
  for fit in fits {
    if not accepted.any(other => other.change == fit.change or clash(fit, other)) {
      accepted.push(fit)
    }
  }

  accepted
}

fn clash(a: Fit, b: Fit) -> Bool {
  if a.place != b.place { return false }
  if a.description == b.description { return a.position != b.position }
  a.phrases.any(phrase => b.phrases.has(phrase))
}
