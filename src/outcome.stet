// Settles what happens to each old address, and makes the rules that carry that out.
import ./address { Address }
import ./condense
import ./decisions { Decision, Entry }
import ./fates { is_inherited, is_unbroken_loop, share_fates, shares_fate }
import ./feasibility { is_feasible }
import ./link { Link }
import ./matching { Match }
import ./plan { Plan }
import ./rules { Rules }
import ./site { Site }

pub type Outcome = review | redirect(Link) | declined | unchanged

pub fn Outcome.target(self) -> Link? {
  if self is :redirect(target) { target } else { none }
}

// What the new copy says about an address. It can't show a page at the name of one of its folders.
pub type Presence = live | hidden | gone

fn presence_of(place: Address, live: Set<Address>, hidden: Set<Address>) -> Presence {
  if live.has(place) { :live } else if hidden.has(place) { :hidden } else { :gone }
}

pub data Row {
  found: Match,
  entry: Entry,
  presence: Presence,
  follows: Address? = none,  // The page's other address, if the decision for that one applies here.
  outcome: Outcome,
  destination: Link? = none,  // Where an earlier redirect's chain leads, or would.
}

// The decision that applies to a row.
spec fn decision_for(row: Row, entries: Map<Address, Entry>) -> Decision? {
  if row.follows is some(other) { entries.get(other)?.decision } else { row.entry.decision }
}

// An address that's gone and undecided follows any decision for its page, and no other address
// does.
spec fn follows_as_due(row: Row, entries: Map<Address, Entry>) -> Bool {
  may_follow = row.presence is :gone and row.entry.decision is none
  if row.follows is some(other) {
    may_follow and row.found.addresses.has(other) and entries.get(other)?.decision is not none
  } else {
    not may_follow or every other in row.found.addresses { entries.get(other)?.decision is none }
  }
}

pub data Settlement { rows: Map<Address, Row>, rules: Rules }

// A reviewer chose the target, or else nobody has decided and it's a convincing best match, or a
// file's one copy.
spec fn is_accepted(found: Match, decision: Decision?, target: Link) -> Bool {
  match decision {
    some(:redirect(chosen)) => chosen == target
    some(:no_redirect) => false
    none => is_only_copy(found, target)
      or (matching.is_convincing(found.candidates) and found.candidates.first()?.link == target)
  }
}

spec fn is_only_copy(found: Match, target: Link) -> Bool {
  found.copies == [target] and not target.may_be_home()
}

spec fn has_safe_copy(found: Match) -> Bool {
  found.copies.first() is some(target) and is_only_copy(found, target)
}

// The row has the outcome that it's owed. An address that exists outranks a decision, and a
// decision outranks a match.
spec fn is_due(row: Row, decision: Decision?) -> Bool {
  is_live = row.presence is :live
  is_safe =
    row.presence is :gone and (row.found.finding is :same | :combined or has_safe_copy(row.found))
  match row.outcome {
    :unchanged => is_live
    :declined => not is_live and decision is some(:no_redirect)
    :review => not is_live and decision is none and not is_safe
    :redirect(target) => not is_live
      and (decision == some(Decision.redirect(target))
        or (decision is none
          and is_safe
          and (if has_safe_copy(row.found) {
            row.found.copies == [target]
          } else {
            row.found.candidates.first()?.link == target
          })))
  }
}

fn outcome_of(found: Match, decision: Decision?, presence: Presence) -> Outcome {
  claim (result is :unchanged) == (presence is :live)
  claim (result is :review)
    == (decision is none
      and (presence is :hidden
        or (presence is :gone and not found.finding.is_strong and not has_safe_copy(found))))
  claim (result is :declined) == (presence is not :live and decision is some(:no_redirect))
  claim if result is :redirect(target) { is_accepted(found, decision, target) }

  if presence is :live { return :unchanged }
  match decision {
    some(:redirect(chosen)) => :redirect(chosen)
    some(:no_redirect) => :declined
    none if presence is :gone and found.finding.is_strong => :redirect(found.candidates[0].link)
    none if presence is :gone and found.finding is :same_file => Outcome.toward(found.copies[0])
    none => :review
  }
}

// Bytes or an earlier redirect aren't enough to lead an address to the home page.
pub fn Outcome.toward(target: Link) -> Outcome {
  if target.may_be_home() { :review } else { :redirect(target) }
}

pub spec fn suggests_endpoints(matches: [Match], new_site: Site) -> Bool {
  every found in matches {
    (every candidate in found.candidates { new_site.is_endpoint(candidate.link) })
      and (every place in found.copies { new_site.is_endpoint(place) })
  }
}

spec fn is_known(place: Address, rows: Map<Address, Row>, live: Set<Address>) -> Bool {
  rows.has(place) or live.has(place)
}

spec fn leads_home(row: Row) -> Bool { row.outcome is :redirect(target) and target.may_be_home() }

// The target is that of the address's own row, or of a row that it only adds tags to.
spec fn is_sent_by_row(place: Address, target: Link, rows: Map<Address, Row>) -> Bool {
  rows.get(place)?.outcome.target() == target
    or any base in place.untagged() { rows.get(base)?.outcome.target() == target }
}

// `place` has no row and doesn't exist. Of the addresses that it only adds tags to, `base` is the
// longest that does either, and that's a row with a query which doesn't lead home.
spec fn covers(base: Address, place: Address, rows: Map<Address, Row>, live: Set<Address>) -> Bool {
  base.has_query()
    and rows.get(base) is some(row)
    and not leads_home(row)
    and not is_known(place, rows, live)
    and every other in place.untagged() {
      other.query.size <= base.query.size or not is_known(other, rows, live)
    }
}

// Without its slash, the query has no row and doesn't exist, with its tags or with fewer. With its
// slash and fewer tags, it doesn't lead home.
spec fn is_only_short(
  long: Address,
  short: Address,
  rows: Map<Address, Row>,
  live: Set<Address>,
) -> Bool {
  not is_known(short, rows, live)
    and (every base in short.untagged() { not (base.has_query() and is_known(base, rows, live)) })
    and every base in long.untagged() {
      not (base.has_query() and rows.get(base) is some(row) and leads_home(row))
    }
}

pub fn settle(matches: [Match], entries: Map<Address, Entry>, new_site: Site) -> Settlement {
  proved require every place, entry in entries { is_feasible(place, entry, matches, new_site) }
  proved require suggests_endpoints(matches, new_site)

  // No decision or note is lost, and a page that a reviewer chose is where the address leads.
  claim every place, entry in entries {
    result.rows.get(place)?.entry == entry
      and (if entry.decision is some(:redirect(chosen)) { result.rules.follow(place) == chosen })
  }

  // Every old address has a row, with its own page's match and what the reviewer wrote.
  claim every found in matches {
    every place in found.addresses { result.rows.has(place) }
  }

  claim every place, row in result.rows {
    matches.has(row.found) and row.found.addresses.has(place)
  }

  claim every place, row in result.rows { row.entry == (entries.get(place) else Entry {}) }

  // The sheet shows a reviewer's choice or a strong match as redirected, and a weak one as in
  // review.
  claim every _, row in result.rows {
    follows_as_due(row, entries) and (is_inherited(row) or is_due(row, decision_for(row, entries)))
  }

  // An earlier redirect shares the fate of its next address.
  claim every _, row in result.rows {
    if is_inherited(row) {
      row.found.next is some(next)
        and result.rows.get(next.address) is some(next_row)
        and shares_fate(row.outcome, next, next_row.outcome, new_site.is_endpoint(next))
    }
  }

  claim every ring: Set<Address> {
    if is_unbroken_loop(ring, result.rows) {
      every place in ring { result.rows.get(place)?.outcome == :review }
    }
  }

  // Its visitors only ever land where they would if they went on to that address, and never at
  // home.
  claim every place, row in result.rows {
    if entries.get(place)?.decision is none
        and row.found.next is some(next)
        and result.rules.follow(place) is some(target) {
      target == (result.rules.follow(next.address) else next) and not target.may_be_home()
    }
  }

  claim every place, row in result.rows {
    (row.presence is :live) == new_site.live().has(place)
      and (row.presence is :gone)
        == not (new_site.live().has(place) or new_site.hidden().has(place))
  }

  // The rules do just what the review sheet says, in one step.
  claim every place, row in result.rows { result.rules.follow(place) == row.outcome.target() }
  claim every _, row in result.rows {
    if row.outcome is :redirect(target) {
      (is_inherited(row) or is_accepted(row.found, decision_for(row, entries), target))
        and new_site.is_endpoint(target)
        and result.rules.follow(target.address) is none
    }
  }

  // Two rows of one page only lead to different pages if the reviewer decided each.
  claim every place, row in result.rows {
    every other, other_row in result.rows {
      if row.found == other_row.found
          and result.rules.follow(place) is some(target)
          and result.rules.follow(other) is some(other_target) {
        target == other_target
          or (row.entry.decision is not none and other_row.entry.decision is not none)
      }
    }
  }

  // An undecided address is never redirected against a decision for its page's other one.
  claim every place, row in result.rows {
    every other in row.found.addresses {
      if row.entry.decision is none
          and result.rules.follow(place) is some(target)
          and entries.get(other)?.decision is some(decision) {
        decision == Decision.redirect(target)
      }
    }
  }

  // The home page is never redirected, whatever the copies, the list and the sheet hold.
  claim result.rules.follow(Address.top()) is none

  // No file of the new copy is redirected, in any of its spellings.
  claim every place in new_site.live() { result.rules.follow(place) is none }
  claim every file in new_site.files {
    every place: Address {
      if site.is_spelling(place, file.address) { result.rules.follow(place) is none }
    }
  }

  // Nor is another query at such a file's path, unless the sheet says so of it or of an address
  // that it only adds tags to.
  claim every file in new_site.files {
    every place: Address {
      if file.address.has_query()
          and place.has_query()
          and place.path == file.address.path
          and result.rules.follow(place) is some(target) {
        is_sent_by_row(place, target, result.rows)
      }
    }
  }

  // A link with tags goes where the row without them does, unless that's the home page.
  claim every place: Address {
    every base in place.untagged() {
      if covers(base, place, result.rows, new_site.live())
          and result.rules.follow(place) returns _ {
        result.rules.follow(place) == result.rows.get(base)?.outcome.target()
      }
    }
  }

  // The site may have a page at a folder's name, so only a person redirects it.
  claim every file in new_site.files {
    every place: Address {
      if file.is_in(place) and result.rules.follow(place) is some(target) {
        entries.get(place)?.decision == some(Decision.redirect(target))
      }
    }
  }

  // Nothing is dumped on the home page.
  claim every place: Address {
    if result.rules.follow(place) is some(target) and target.may_be_home() {
      result.rows.get(place) is some(row) and row.outcome == :redirect(target)
    }
  }

  // A redirected address is redirected without its slash too, unless that has a row, may exist or
  // would lead home.
  claim every long, row in result.rows {
    if not long.has_query()
        and long.short_spelling() is some(short)
        and row.outcome is :redirect(target)
        and not (result.rows.has(short)
          or new_site.live().has(short)
          or new_site.hidden().has(short)) {
      result.rules.follow(short) == if target.may_be_home() { none } else { some(target) }
    }
  }

  // Whatever a row's outcome, leaving off its slash takes a visitor nowhere else on its account.
  claim every long, _ in result.rows {
    if not long.has_query()
        and long.short_spelling() is some(short)
        and not result.rows.has(short)
        and result.rules.follow(long) returns _
        and result.rules.follow(short) is some(target) {
      (result.rules.follow(long) == target and result.rules.follow(target.address) is none)
        or result.rules.has_rule_without_slash(short, target)
    }
  }

  // A query that's added to it goes where it does with the slash, unless its tags tie it to
  // another row.
  claim every long: Address {
    if long.short_spelling() is some(short)
        and is_only_short(long, short, result.rows, new_site.live()) {
      result.rules.keeps_query_with(long, short, new_site.live())
    }
  }

  live = new_site.live()
  hidden = new_site.hidden()
  var rows = rows_for(matches, entries, live, hidden)
  share_fates(edit rows, new_site.endpoints())
  rules = rules_of(rows, live, hidden)
  Settlement { rows, rules }
}

// These claims are settle's, as far as they only depend on the rows.
fn rules_of(rows: Map<Address, Row>, live: Set<Address>, hidden: Set<Address>) -> Rules {
  proved require every place in hidden { not place.has_query() }

  claim every place, row in rows { result.follow(place) == row.outcome.target() }
  claim every place in live { result.follow(place) is none }
  claim every place in hidden { rows.has(place) or result.follow(place) is none }
  claim every _, row in rows {
    if row.outcome is :redirect(target) { result.follow(target.address) is none }
  }

  claim every page in live {
    every place: Address {
      if page.has_query()
          and place.has_query()
          and place.path == page.path
          and result.follow(place) is some(target) {
        is_sent_by_row(place, target, rows)
      }
    }
  }

  claim every place: Address {
    every base in place.untagged() {
      if covers(base, place, rows, live) and result.follow(place) returns _ {
        result.follow(place) == rows.get(base)?.outcome.target()
      }
    }
  }

  claim every place: Address {
    if result.follow(place) is some(target) and target.may_be_home() {
      rows.get(place) is some(row) and row.outcome == :redirect(target)
    }
  }

  claim every long, row in rows {
    if not long.has_query()
        and long.short_spelling() is some(short)
        and row.outcome is :redirect(target)
        and not (rows.has(short) or live.has(short) or hidden.has(short)) {
      result.follow(short) == if target.may_be_home() { none } else { some(target) }
    }
  }

  claim every long, _ in rows {
    if not long.has_query()
        and long.short_spelling() is some(short)
        and not rows.has(short)
        and result.follow(long) returns _
        and result.follow(short) is some(target) {
      (result.follow(long) == target and result.follow(target.address) is none)
        or result.has_rule_without_slash(short, target)
    }
  }

  claim every long: Address {
    if long.short_spelling() is some(short) and is_only_short(long, short, rows, live) {
      result.keeps_query_with(long, short, live)
    }
  }

  var plan = plan_for(rows, live, hidden)
  spec accepted = plan
  plan.add_short_spellings()
  prove every place: Address {
    if place.has_query() { plan.knows(place) == (rows.has(place) or live.has(place)) }
  }

  prove every place: Address {
    if place.has_query() { plan.moves.get(place) == rows.get(place)?.outcome.target() }
  }

  prove every base, target in plan.moves {
    if plan.sends_tags(base, target) { rows.get(base)?.outcome.target() == target }
  }

  prove every long: Address {
    if long.short_spelling() is some(short) and is_only_short(long, short, rows, live) {
      plan.treats_tags_alike(long, short)
    }
  }

  prove every long, row in rows {
    if not long.has_query() and long.short_spelling() is some(short) and not accepted.knows(short) {
      plan.moves.get(short)
          == (if row.outcome is :redirect(target) and not target.may_be_home() {
            some(target)
          } else {
            none
          })
        and (row.outcome is not :redirect(_) or plan.moves.has(short) or plan.staying.has(short))
    }
  }

  rules = Rules.carry_out(plan, condense.folder_rules(plan))
  prove every long, row in rows {
    if not long.has_query() and long.short_spelling() is some(short) and not rows.has(short) {
      if row.outcome is :redirect(_) {
        plan.knows(short) and rules.follow(short) == plan.moves.get(short)
      } else {
        plan.staying.has(long) and plan.moves.get(short) is none
      }
    }
  }

  prove every long, row in rows {
    if not long.has_query()
        and long.short_spelling() is some(short)
        and not rows.has(short)
        and plan.moves.get(short) is some(target) {
      row.outcome == :redirect(target)
        and rules.follow(long) == target
        and rules.follow(target.address) is none
    }
  }

  rules
}

fn rows_for(
  matches: [Match],
  entries: Map<Address, Entry>,
  live: Set<Address>,
  hidden: Set<Address>,
) -> Map<Address, Row> {
  claim every _, row in result {
    if row.outcome is :redirect(target) {
      is_accepted(row.found, decision_for(row, entries), target)
    }
  }

  claim every place, row in result {
    row.presence == presence_of(place, live, hidden)
      and follows_as_due(row, entries)
      and is_due(row, decision_for(row, entries))
  }

  claim every found in matches {
    every place in found.addresses { result.has(place) }
  }

  claim every place, row in result { matches.has(row.found) and row.found.addresses.has(place) }
  claim every place, row in result { row.entry == (entries.get(place) else Entry {}) }

  var rows = Map<Address, Row>()
  for found in matches {
    for place in found.addresses {
      // The file a/index.php? mustn't take one of the two rows of a/index.php.
      if rows.get(place) is some(row) and row.found.addresses.size > found.addresses.size {
        continue
      }

      entry = entries.get(place) else Entry {}
      presence = presence_of(place, live, hidden)
      follows: Address? = if presence is :gone and entry.decision is none {
        found.addresses.first_where(other => entries.get(other)?.decision is not none)
      } else {
        none
      }

      outcome = outcome_of(found, entries.get(follows else place)?.decision, presence)
      rows[place] = Row { found, entry, presence, follows, outcome }
    }
  }

  rows
}

fn plan_for(rows: Map<Address, Row>, live: Set<Address>, hidden: Set<Address>) -> Plan {
  claim identical(result.live, live)
  claim every place: Address { result.moves.get(place) == rows.get(place)?.outcome.target() }
  claim every place, row in rows { row.outcome is :redirect(_) or result.staying.has(place) }
  claim every place: Address {
    result.knows(place) == (rows.has(place) or live.has(place) or hidden.has(place))
  }

  var plan = Plan(live)
  for place, row in rows {
    if row.outcome is :redirect(target) { plan.move(place, target) } else { plan.leave(place) }
  }

  for place in hidden {
    if not plan.knows(place) { plan.leave(place) }
  }

  plan
}
