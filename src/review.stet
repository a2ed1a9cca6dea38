// Puts the whole comparison together, and sorts its edits by how urgently they need reading.
import ./change_list { Item }
import ./comparison { Comparison, TokenPair }
import ./dependence { Effects }
import ./disclosure { Verdict }
import ./draft
import ./repeats
import ./stakes { Stake }

// `change` is a position in the comparison's edits.
pub data Finding { change: Int, stake: Stake, verdict: Verdict }

// `major` and `minor` are the undisclosed ones.
pub data Findings { major: List<Finding>, minor: List<Finding>, disclosed: List<Finding> }

// `repeated` has the edits whose quoted words are in several sent paragraphs.
pub data Review {
  compared: Comparison,
  findings: Findings,
  effects: Effects,
  items: List<Item>,
  unmatched: List<Int>,
  repeated: Set<Int>,
}

pub fn review(sent: Str, returned: Str, list: Str) -> Review {
  // What's proved of the comparison and the verdicts holds of the review.
  claim identical(result.compared, comparison.compare(draft.read(sent), draft.read(returned)))
  claim identical(result.items, change_list.read(list))
  claim identical(result.effects, dependence.trace_effects(result.compared))
  spec verdicts = disclosure.check(result.compared, result.items).verdicts
  spec filed = result.findings.major + result.findings.minor + result.findings.disclosed
  claim every change in 0..result.compared.edits.size { times_filed(result.findings, change) == 1 }
  claim every finding in filed {
    verdicts.get(finding.change) == finding.verdict
      and result.compared.edits.get(finding.change) is some(change)
      and finding.stake == stakes.of(result.compared, change)
  }

  claim every finding in filed {
    result.findings.disclosed.has(finding) == (finding.verdict is :disclosed(_))
      and result.findings.major.has(finding)
        == (finding.verdict is :undisclosed(_)
          and finding.stake is :amount | :deadline | :obligation)
  }

  // It's clear exactly when every edit is disclosed and no reference is redirected.
  claim result.is_clear()
    == (result.compared.redirected.is_empty()
      and every verdict in verdicts { verdict is :disclosed(_) })

  compared = comparison.compare(draft.read(sent), draft.read(returned))
  items = change_list.read(list)
  outcome = disclosure.check(compared, items)
  findings = triage(compared.edits.map(change => stakes.of(compared, change)), outcome.verdicts)
  Review {
    findings,
    effects: dependence.trace_effects(compared),
    unmatched: outcome.unmatched,
    repeated: repeats.find(compared),
    compared,
    items,
  }
}

fn triage(at_stake: [Stake], verdicts: [Verdict]) -> Findings {
  require at_stake.size == verdicts.size

  // Every edit is reported, under its own verdict.
  claim every change in 0..verdicts.size {
    spec finding = Finding { change, stake: at_stake[change], verdict: verdicts[change] }
    match (finding.verdict, finding.stake) {
      (:disclosed(_), _) => result.disclosed.has(finding)
      (_, :amount | :deadline | :obligation) => result.major.has(finding)
      else => result.minor.has(finding)
    }
  }

  // Nothing else is mixed in with the pressing ones, and nothing undisclosed with the disclosed.
  claim every finding in result.major {
    finding.verdict is :undisclosed(_) and finding.stake is :amount | :deadline | :obligation
  }

  claim every finding in result.minor {
    finding.verdict is :undisclosed(_) and finding.stake is :wording | :punctuation
  }

  claim every finding in result.disclosed { finding.verdict is :disclosed(_) }

  // No edit is in two groups, or twice in one, and no finding is made up.
  claim every change in 0..verdicts.size { times_filed(result, change) == 1 }
  claim every finding in result.major + result.minor + result.disclosed {
    at_stake.get(finding.change) == finding.stake
      and verdicts.get(finding.change) == finding.verdict
  }

  // Amounts come first, then deadlines, then obligations.
  claim every at in 1..result.major.size {
    Int(result.major[at - 1].stake) <= Int(result.major[at].stake)
  }

  all = List.filled_by(verdicts.size, change => Finding {
    change,
    stake: at_stake[change],
    verdict: verdicts[change],
  })

  undisclosed = all
    .filter(finding => finding.verdict is :undisclosed(_))
    .sorted_by(finding => Int(finding.stake))
  Findings {
    major: undisclosed.filter(finding => finding.stake.is_major),
    minor: undisclosed.filter(finding => not finding.stake.is_major),
    disclosed: all.filter(finding => finding.verdict is :disclosed(_)),
  }
}

spec fn times_filed(findings: Findings, change: Int) -> Int {
  findings.major.count(finding => finding.change == change)
    + findings.minor.count(finding => finding.change == change)
    + findings.disclosed.count(finding => finding.change == change)
}

// Whether the list tells the whole story.
pub fn Review.is_clear(self) -> Bool {
  @findings.major.is_empty() and @findings.minor.is_empty() and @compared.redirected.is_empty()
}

// Something that can be accepted or objected to.
pub type Point = change(Finding) | reference(TokenPair)

pub fn Point.is_disclosed(self) -> Bool {
  self is :change(finding) and finding.verdict is :disclosed(_)
}

pub fn changes(findings: [Finding]) -> List<Point> {
  findings.map(finding => Point.change(finding))
}

pub fn Review.references(self) -> List<Point> {
  @compared.redirected.map(pair => Point.reference(pair))
}

// Lists every change and redirected reference, in the report's usual order.
pub fn Review.points(self) -> List<Point> {
  claim every finding in @findings.major + @findings.minor + @findings.disclosed {
    result.has(:change(finding))
  }

  claim every pair in @compared.redirected { result.has(:reference(pair)) }

  changes(@findings.major) + @references() + changes(@findings.minor) + changes(@findings.disclosed)
}
