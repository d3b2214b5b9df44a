// Makes the rules that carry out the rows' outcomes.
import ./address { Address }
import ./condense
import ./outcome { Row }
import ./plan { Plan }
import ./promises
import ./rules { Rules }

pub fn rules_of(rows: Map<Address, Row>, live: Set<Address>, hidden: Set<Address>) -> Rules {
  proved require every place in hidden { not place.has_query() }

  claim every place, row in rows { result.follow(place) == row.outcome.target() }
  claim every _, row in rows {
    if row.outcome is :redirect(target) { result.follow(target.address) is none }
  }

  claim every place in live { result.follow(place) is none }
  claim every place in hidden { rows.has(place) or result.follow(place) is none }
  claim every page in live { promises.spares_other_queries(result, rows, page) }
  claim promises.dumps_nothing_home(result, rows)
  claim promises.redirects_without_slash(result, rows, live, hidden)
  claim promises.never_strays_without_slash(result, rows)
  claim promises.keeps_queries_without_slash(result, rows, live)
  claim promises.ignores_tags(result, rows, live)

  var plan = plan_for(rows, live, hidden)
  spec accepted = plan
  plan.add_short_forms()
  prove every place: Address {
    if place.has_query() { plan.knows(place) == (rows.has(place) or live.has(place)) }
  }

  prove every place: Address {
    if place.has_query() { plan.moves.get(place) == rows.get(place)?.outcome.target() }
  }

  prove every base, target in plan.moves {
    if plan.justifies_tagged_link(base, target) { rows.get(base)?.outcome.target() == target }
  }

  prove every long: Address {
    if long.short_form() is some(short) and promises.is_only_short(long, short, rows, live) {
      plan.treats_tags_alike(long, short)
    }
  }

  prove every long, row in rows {
    if not long.has_query() and long.short_form() is some(short) and not accepted.knows(short) {
      plan.moves.get(short)
          == (if row.outcome is :redirect(target) and not target.may_be_home() {
            some(target)
          } else {
            none
          })
        and (row.outcome is not :redirect(_) or plan.moves.has(short) or plan.staying.has(short))
    }
  }

  rules = Rules.carry_out(plan, condense.folder_rules(plan))
  prove every long, row in rows {
    if not long.has_query() and long.short_form() is some(short) and not rows.has(short) {
      if row.outcome is :redirect(_) {
        plan.knows(short) and rules.follow(short) == plan.moves.get(short)
      } else {
        plan.staying.has(long) and plan.moves.get(short) is none
      }
    }
  }

  prove every long, row in rows {
    if not long.has_query()
        and long.short_form() is some(short)
        and not rows.has(short)
        and plan.moves.get(short) is some(target) {
      row.outcome == :redirect(target)
        and rules.follow(long) == target
        and rules.follow(target.address) is none
    }
  }

  rules
}

fn plan_for(rows: Map<Address, Row>, live: Set<Address>, hidden: Set<Address>) -> Plan {
  claim identical(result.live, live)
  claim every place: Address { result.moves.get(place) == rows.get(place)?.outcome.target() }
  claim every place, row in rows { row.outcome is :redirect(_) or result.staying.has(place) }
  claim every place: Address {
    result.knows(place) == (rows.has(place) or live.has(place) or hidden.has(place))
  }

  var plan = Plan(live)
  for place, row in rows {
    if row.outcome is :redirect(target) { plan.move(place, target) } else { plan.leave(place) }
  }

  for place in hidden {
    if not plan.knows(place) { plan.leave(place) }
  }

  plan
}
