// What's promised of where visitors go, given the rows and what the new site has. rules_of proves
// each of these, and settle claims it for the whole run.
import ./address { Address }
import ./link { Link }
import ./outcome { Row }
import ./rules { Rules }

// Only an address whose own row says so leads to the home page.
pub spec fn dumps_nothing_home(rules: Rules, rows: Map<Address, Row>) -> Bool {
  every place: Address {
    if rules.follow(place) is some(target) and target.may_be_home() {
      rows.get(place) is some(row) and row.outcome == :redirect(target)
    }
  }
}

// If the page has a query, no other query at its path is redirected, unless the sheet says so of it
// or of an address that it only adds tags to.
pub spec fn spares_other_queries(rules: Rules, rows: Map<Address, Row>, page: Address) -> Bool {
  every place: Address {
    if page.has_query()
        and place.has_query()
        and place.path == page.path
        and rules.follow(place) is some(target) {
      is_sent_by_row(place, target, rows)
    }
  }
}

// The target is that of the address's own row, or of a row that it only adds tags to.
spec fn is_sent_by_row(place: Address, target: Link, rows: Map<Address, Row>) -> Bool {
  rows.get(place)?.outcome.target() == target
    or any base in place.untagged() { rows.get(base)?.outcome.target() == target }
}

// A link with tags goes where the row without them does, unless that's the home page.
pub spec fn ignores_tags(rules: Rules, rows: Map<Address, Row>, live: Set<Address>) -> Bool {
  every place: Address {
    every base in place.untagged() {
      if covers(base, place, rows, live) and rules.follow(place) returns _ {
        rules.follow(place) == rows.get(base)?.outcome.target()
      }
    }
  }
}

// `place` has no row and doesn't exist. Of the addresses that it only adds tags to, `base` is the
// longest that does either, and that's a row with a query which doesn't lead home.
spec fn covers(base: Address, place: Address, rows: Map<Address, Row>, live: Set<Address>) -> Bool {
  base.has_query()
    and rows.get(base) is some(row)
    and not leads_home(row)
    and not is_known(place, rows, live)
    and every other in place.untagged() {
      other.query.size <= base.query.size or not is_known(other, rows, live)
    }
}

// A redirected address is redirected without its slash too, unless that has a row, may exist or
// would lead home.
pub spec fn redirects_without_slash(
  rules: Rules,
  rows: Map<Address, Row>,
  live: Set<Address>,
  hidden: Set<Address>,
) -> Bool {
  every long, row in rows {
    if not long.has_query()
        and long.short_form() is some(short)
        and row.outcome is :redirect(target)
        and not (rows.has(short) or live.has(short) or hidden.has(short)) {
      rules.follow(short) == if target.may_be_home() { none } else { some(target) }
    }
  }
}

// Whatever a row's outcome, leaving off its slash takes a visitor nowhere else on its account. A
// claim supposes that its own calls return, but a spec function has to say so.
pub spec fn never_strays_without_slash(rules: Rules, rows: Map<Address, Row>) -> Bool {
  every long, _ in rows {
    if not long.has_query()
        and long.short_form() is some(short)
        and not rows.has(short)
        and rules.follow(long) returns _
        and rules.follow(short) returns some(target)
        and rules.follow(target.address) returns _
        and (every rule in rules.folders { rule.follow(short) returns _ }) {
      (rules.follow(long) == target and rules.follow(target.address) is none)
        or rules.has_rule_without_slash(short, target)
    }
  }
}

// A query goes to the same place with the slash or without, unless its tags tie it to another row.
pub spec fn keeps_queries_without_slash(
  rules: Rules,
  rows: Map<Address, Row>,
  live: Set<Address>,
) -> Bool {
  every long: Address {
    if long.short_form() is some(short) and is_only_short(long, short, rows, live) {
      rules.keeps_query_with(long, short, live)
    }
  }
}

// Without its slash, the query has no row and doesn't exist, with its tags or with fewer. With its
// slash and fewer tags, it doesn't lead home.
pub spec fn is_only_short(
  long: Address,
  short: Address,
  rows: Map<Address, Row>,
  live: Set<Address>,
) -> Bool {
  not is_known(short, rows, live)
    and (every base in short.untagged() { not (base.has_query() and is_known(base, rows, live)) })
    and every base in long.untagged() {
      not (base.has_query() and rows.get(base) is some(row) and leads_home(row))
    }
}

spec fn is_known(place: Address, rows: Map<Address, Row>, live: Set<Address>) -> Bool {
  rows.has(place) or live.has(place)
}

spec fn leads_home(row: Row) -> Bool { row.outcome is :redirect(target) and target.may_be_home() }
