// Makes the rules that carry out the rows' outcomes.
import ./address { Address }
import ./condense
import ./link { Link }
import ./outcome { Row }
import ./plan { Plan }
import ./rules { Rules }

// These claims are settle's, as far as they only depend on the rows.
pub fn rules_of(rows: Map<Address, Row>, live: Set<Address>, hidden: Set<Address>) -> Rules {
  proved require every place in hidden { not place.has_query() }

  claim every place, row in rows { result.follow(place) == row.outcome.target() }
  claim every place in live { result.follow(place) is none }
  claim every place in hidden { rows.has(place) or result.follow(place) is none }
  claim every _, row in rows {
    if row.outcome is :redirect(target) { result.follow(target.address) is none }
  }

  claim every page in live {
    every place: Address {
      if page.has_query()
          and place.has_query()
          and place.path == page.path
          and result.follow(place) is some(target) {
        is_sent_by_row(place, target, rows)
      }
    }
  }

  claim every place: Address {
    every base in place.untagged() {
      if covers(base, place, rows, live) and result.follow(place) returns _ {
        result.follow(place) == rows.get(base)?.outcome.target()
      }
    }
  }

  claim every place: Address {
    if result.follow(place) is some(target) and target.may_be_home() {
      rows.get(place) is some(row) and row.outcome == :redirect(target)
    }
  }

  claim every long, row in rows {
    if not long.has_query()
        and long.short_spelling() is some(short)
        and row.outcome is :redirect(target)
        and not (rows.has(short) or live.has(short) or hidden.has(short)) {
      result.follow(short) == if target.may_be_home() { none } else { some(target) }
    }
  }

  claim every long, _ in rows {
    if not long.has_query()
        and long.short_spelling() is some(short)
        and not rows.has(short)
        and result.follow(long) returns _
        and result.follow(short) is some(target) {
      (result.follow(long) == target and result.follow(target.address) is none)
        or result.has_rule_without_slash(short, target)
    }
  }

  claim every long: Address {
    if long.short_spelling() is some(short) and is_only_short(long, short, rows, live) {
      result.keeps_query_with(long, short, live)
    }
  }

  var plan = plan_for(rows, live, hidden)
  spec accepted = plan
  plan.add_short_spellings()
  prove every place: Address {
    if place.has_query() { plan.knows(place) == (rows.has(place) or live.has(place)) }
  }

  prove every place: Address {
    if place.has_query() { plan.moves.get(place) == rows.get(place)?.outcome.target() }
  }

  prove every base, target in plan.moves {
    if plan.sends_tags(base, target) { rows.get(base)?.outcome.target() == target }
  }

  prove every long: Address {
    if long.short_spelling() is some(short) and is_only_short(long, short, rows, live) {
      plan.treats_tags_alike(long, short)
    }
  }

  prove every long, row in rows {
    if not long.has_query() and long.short_spelling() is some(short) and not accepted.knows(short) {
      plan.moves.get(short)
          == (if row.outcome is :redirect(target) and not target.may_be_home() {
            some(target)
          } else {
            none
          })
        and (row.outcome is not :redirect(_) or plan.moves.has(short) or plan.staying.has(short))
    }
  }

  rules = Rules.carry_out(plan, condense.folder_rules(plan))
  prove every long, row in rows {
    if not long.has_query() and long.short_spelling() is some(short) and not rows.has(short) {
      if row.outcome is :redirect(_) {
        plan.knows(short) and rules.follow(short) == plan.moves.get(short)
      } else {
        plan.staying.has(long) and plan.moves.get(short) is none
      }
    }
  }

  prove every long, row in rows {
    if not long.has_query()
        and long.short_spelling() is some(short)
        and not rows.has(short)
        and plan.moves.get(short) is some(target) {
      row.outcome == :redirect(target)
        and rules.follow(long) == target
        and rules.follow(target.address) is none
    }
  }

  rules
}

fn plan_for(rows: Map<Address, Row>, live: Set<Address>, hidden: Set<Address>) -> Plan {
  claim identical(result.live, live)
  claim every place: Address { result.moves.get(place) == rows.get(place)?.outcome.target() }
  claim every place, row in rows { row.outcome is :redirect(_) or result.staying.has(place) }
  claim every place: Address {
    result.knows(place) == (rows.has(place) or live.has(place) or hidden.has(place))
  }

  var plan = Plan(live)
  for place, row in rows {
    if row.outcome is :redirect(target) { plan.move(place, target) } else { plan.leave(place) }
  }

  for place in hidden {
    if not plan.knows(place) { plan.leave(place) }
  }

  plan
}

spec fn is_known(place: Address, rows: Map<Address, Row>, live: Set<Address>) -> Bool {
  rows.has(place) or live.has(place)
}

spec fn leads_home(row: Row) -> Bool { row.outcome is :redirect(target) and target.may_be_home() }

// The target is that of the address's own row, or of a row that it only adds tags to.
pub spec fn is_sent_by_row(place: Address, target: Link, rows: Map<Address, Row>) -> Bool {
  rows.get(place)?.outcome.target() == target
    or any base in place.untagged() { rows.get(base)?.outcome.target() == target }
}

// `place` has no row and doesn't exist. Of the addresses that it only adds tags to, `base` is the
// longest that does either, and that's a row with a query which doesn't lead home.
pub spec fn covers(
  base: Address,
  place: Address,
  rows: Map<Address, Row>,
  live: Set<Address>,
) -> Bool {
  base.has_query()
    and rows.get(base) is some(row)
    and not leads_home(row)
    and not is_known(place, rows, live)
    and every other in place.untagged() {
      other.query.size <= base.query.size or not is_known(other, rows, live)
    }
}

// Without its slash, the query has no row and doesn't exist, with its tags or with fewer. With its
// slash and fewer tags, it doesn't lead home.
pub spec fn is_only_short(
  long: Address,
  short: Address,
  rows: Map<Address, Row>,
  live: Set<Address>,
) -> Bool {
  not is_known(short, rows, live)
    and (every base in short.untagged() { not (base.has_query() and is_known(base, rows, live)) })
    and every base in long.untagged() {
      not (base.has_query() and rows.get(base) is some(row) and leads_home(row))
    }
}
