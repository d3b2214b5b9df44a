// Settles what happens to each old address, and makes the rules that carry that out.
import ./address { Address }
import ./condense
import ./matching { Match }
import ./plan { Plan }
import ./rules { Rules }

pub type Outcome = review | redirect(Address) | unchanged

pub fn Outcome.target(self) -> Address? {
  if self is :redirect(target) { target } else { none }
}

pub data Row { found: Match, outcome: Outcome }

pub data Settlement { rows: Map<Address, Row>, rules: Rules }

fn outcome_of(place: Address, found: Match, live: Set<Address>) -> Outcome {
  claim (result is :unchanged) == live.has(place)
  claim (result is :redirect(_)) == (found.finding.is_strong and not live.has(place))
  claim if result is :redirect(target) { is_accepted(found, target) }

  if live.has(place) { return :unchanged }
  if found.finding.is_strong { :redirect(found.candidates[0].address) } else { :review }
}

spec fn is_accepted(found: Match, target: Address) -> Bool {
  matching.is_convincing(found.candidates) and found.candidates.first()?.address == target
}

pub fn settle(matches: [Match], live: Set<Address>) -> Settlement {
  // The rules do just what the review sheet says, in one step.
  claim every place, row in result.rows { result.rules.follow(place) == row.outcome.target() }
  claim every _, row in result.rows {
    if row.outcome is :redirect(target) {
      is_accepted(row.found, target) and live.has(target) and result.rules.follow(target) is none
    }
  }

  claim every place in live { result.rules.follow(place) is none }
  claim every place: Address {
    if result.rules.follow(place) is some(target) and target.is_home() {
      result.rows.get(place) is some(row) and row.outcome == :redirect(target)
    }
  }

  var rows = Map<Address, Row>()
  for found in matches {
    for place in found.addresses {
      rows[place] = Row { found, outcome: outcome_of(place, found, live) }
    }
  }

  rules = condense.condense(plan_for(rows, live))
  Settlement { rows, rules }
}

fn plan_for(rows: Map<Address, Row>, live: Set<Address>) -> Plan {
  var plan = Plan(live)
  for place, row in rows {
    if row.outcome is :redirect(target) { plan.move(place, target) } else { plan.leave(place) }
  }

  plan
}
