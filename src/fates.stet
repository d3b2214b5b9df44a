// Gives each earlier redirect the fate of the address that the old server sent it to.
import ./address { Address }
import ./chains { Chains, End }
import ./link { Link }
import ./outcome { Outcome, Row }

// An earlier redirect that's gone, and has no decision of its own.
pub spec fn is_inherited(row: Row) -> Bool {
  row.found.finding() is :earlier_redirect and row.presence is :gone and row.entry.decision is none
}

// Returns the address whose fate the row shares, if it's an earlier redirect and nothing outranks
// that.
fn waits_on(row: Row) -> Link? {
  if row.presence is :gone and row.entry.decision is none { row.found.next() } else { none }
}

// The outcome is what an earlier redirect is owed, given that of its next address.
pub spec fn shares_fate(
  outcome: Outcome,
  next: Link,
  of_next: Outcome,
  can_name_next: Bool,
) -> Bool {
  outcome == match of_next {
    :unchanged if can_name_next and not next.may_be_home() => Outcome.redirect(next)
    :redirect(target) if not target.may_be_home() => :redirect(target)
    :declined => :declined
    else => :review
  }
}

// These earlier redirects only lead to each other, and none exists or was decided.
pub spec fn is_unbroken_loop(ring: Set<Address>, rows: Map<Address, Row>) -> Bool {
  every place in ring {
    rows.get(place) is some(row)
      and is_inherited(row)
      and row.found.next() is some(next)
      and ring.has(next.address)
  }
}

pub fn share_fates(edit rows: Map<Address, Row>, endpoints: Set<Link>) {
  claim every place: Address { rows.has(place) == (old rows).has(place) }
  claim every place, row in rows {
    (old rows).get(place) is some(was)
      and identical(row, Row { ..was, outcome: row.outcome, destination: row.destination })
      and (is_inherited(row) or row.outcome == was.outcome)
  }

  claim every _, row in rows {
    if is_inherited(row) {
      row.found.next() is some(next)
        and rows.get(next.address) is some(next_row)
        and shares_fate(row.outcome, next, next_row.outcome, next.is_among(endpoints))
    }
  }

  claim every _, row in rows {
    if row.outcome is :redirect(target) {
      target.is_among(endpoints) or any _, was in old rows { was.outcome == row.outcome }
    }
  }

  claim every ring: Set<Address> {
    if is_unbroken_loop(ring, rows) {
      every place in ring { rows.get(place)?.outcome == :review }
    }
  }

  followed = Chains(steps_of(rows))
  fates = fates_of(rows, followed, endpoints)
  spec before = rows
  apply_fates(edit rows, fates)
  prove every place, row in rows {
    before.get(place) is some(was)
      and is_inherited(row) == is_inherited(was)
      and row.found.next() == was.found.next()
      and (if is_inherited(row) {
        is_offered(row.outcome, followed.end_from(Link.to(place)), before, endpoints)
      } else {
        row.outcome == was.outcome
      })
  }

  prove every ring: Set<Address> {
    if is_unbroken_loop(ring, rows) { chains.has_no_exit(ring, followed.steps) }
  }
}

fn steps_of(rows: Map<Address, Row>) -> Map<Address, Link> {
  claim every place: Address {
    result.get(place)
      == if rows.get(place) is some(row) and is_inherited(row) { row.found.next() } else { none }
  }

  var steps = Map<Address, Link>()
  for place, row in rows {
    if waits_on(row) is some(next) { steps[place] = next }
  }

  steps
}

// What becomes of an earlier redirect, going by the end of its chain.
data Fate { outcome: Outcome, destination: Link? = none }

spec fn is_offered(
  outcome: Outcome,
  end: End,
  rows: Map<Address, Row>,
  endpoints: Set<Link>,
) -> Bool {
  :at(last) = end else return outcome is :review
  rows.get(last.address) is some(row)
    and shares_fate(outcome, last, row.outcome, last.is_among(endpoints))
}

// Returns the fate that each earlier redirect's next address offers it.
fn fates_of(rows: Map<Address, Row>, followed: Chains, endpoints: Set<Link>) -> Map<Address, Fate> {
  claim every place, row in rows {
    if row.found.next() is some(next) {
      result.get(place) is some(fate)
        and is_offered(fate.outcome, followed.end_from(next), rows, endpoints)
    }
  }

  var fates = Map<Address, Fate>()
  for place, row in rows {
    next = row.found.next() else continue
    fates[place] = fate_at(followed.end_from(next), rows, endpoints)
  }

  fates
}

fn fate_at(end: End, rows: Map<Address, Row>, endpoints: Set<Link>) -> Fate {
  claim is_offered(result.outcome, end, rows, endpoints)

  :at(last) = end else return Fate { outcome: :review }
  row = rows.get(last.address) else panic("a next address has a row")
  match row.outcome {
    :unchanged if last.is_among(endpoints) => Fate {
      outcome: Outcome.toward(last),
      destination: last,
    }
    :unchanged => Fate { outcome: :review }
    :redirect(target) => Fate { outcome: Outcome.toward(target), destination: target }
    :declined => Fate { outcome: :declined }
    :review => Fate { outcome: :review, destination: row.found.best() }
  }
}

// Only an inherited outcome changes, and the destination that the sheet shows.
spec fn has_taken(row: Row, was: Row, fate: Fate?) -> Bool {
  identical(row, Row { ..was, outcome: row.outcome, destination: row.destination })
    and row.outcome
      == if is_inherited(was) and fate is some(given) { given.outcome } else { was.outcome }
}

fn apply_fates(edit rows: Map<Address, Row>, fates: Map<Address, Fate>) {
  claim every place: Address { rows.has(place) == (old rows).has(place) }
  claim every place, row in rows {
    (old rows).get(place) is some(was) and has_taken(row, was, fates.get(place))
  }

  for place, fate in fates {
    invariant every other: Address { rows.has(other) == (old rows).has(other) }
    invariant every other, row in rows {
      (old rows).get(other) is some(was)
        and has_taken(row, was, if _rest.has(other) { none } else { fates.get(other) })
    }

    edit row = rows.get(place) else panic("a fate is for a row")
    take_fate(edit row, fate)
  }
}

fn take_fate(edit row: Row, fate: Fate) {
  claim has_taken(row, old row, fate)

  row.destination = fate.destination
  if waits_on(row) is not none { row.outcome = fate.outcome }
}
