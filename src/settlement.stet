// Settles what happens to each old address, and makes the rules that carry that out.
import ./address { Address }
import ./decisions { Decision, Entry }
import ./fates { is_inherited, is_unbroken_loop, share_fates, shares_fate }
import ./feasibility { is_feasible }
import ./matching { Match }
import ./outcome { Row, decision_for, follows_as_due, is_accepted, is_due, rows_for }
import ./promises
import ./redirects { rules_of }
import ./rules { Rules }
import ./site { Site }

pub data Settlement { rows: Map<Address, Row>, rules: Rules }

pub spec fn suggests_endpoints(matches: [Match], new_site: Site) -> Bool {
  every found in matches {
    (every candidate in found.candidates() { new_site.is_endpoint(candidate.link) })
      and (every file in found.copies() { new_site.is_endpoint(file) })
  }
}

// The claims go in the order of NOTES.md's rules that must always hold. Rule 7 is claimed by
// matching.with_listed, and rules 10 and 11 are only tested.
pub fn settle(matches: [Match], entries: Map<Address, Entry>, new_site: Site) -> Settlement {
  proved require every place, entry in entries { is_feasible(place, entry, matches, new_site) }
  proved require suggests_endpoints(matches, new_site)

  // Rule 1. An accepted address leads to its chosen page, in one step. The rules do just what the
  // sheet says.
  claim every place, row in result.rows { result.rules.follow(place) == row.outcome.target() }
  claim every _, row in result.rows {
    if row.outcome is :redirect(target) {
      (is_inherited(row) or is_accepted(row.found, decision_for(row, entries), target))
        and new_site.is_endpoint(target)
        and result.rules.follow(target.address) is none
    }
  }

  claim every place, entry in entries {
    if entry.decision is some(:redirect(chosen)) { result.rules.follow(place) == chosen }
  }

  // So does a link that only adds tags to it.
  claim promises.ignores_tags(result.rules, result.rows, new_site.live())

  // Rule 2. An address that still exists is never redirected, and the sheet says which do.
  claim result.rules.follow(Address.top()) is none
  claim every place in new_site.live() { result.rules.follow(place) is none }
  claim every file in new_site.files {
    every place: Address {
      if site.is_served_at(file.address, place) { result.rules.follow(place) is none }
    }
  }

  claim every place, row in result.rows {
    (row.presence is :live) == new_site.live().has(place)
      and (row.presence is :gone)
        == not (new_site.live().has(place) or new_site.hidden().has(place))
  }

  // The site may also have other queries at a file's path, or a page at a folder's name.
  claim every file in new_site.files {
    promises.spares_other_queries(result.rules, result.rows, file.address)
  }

  claim every file in new_site.files {
    every place: Address {
      if file.is_in(place) and result.rules.follow(place) is some(target) {
        entries.get(place)?.decision == some(Decision.redirect(target))
      }
    }
  }

  // Rule 3. A weak match is in review until it's decided. By rule 1's first claim, a row that's in
  // review or declined isn't redirected.
  claim every _, row in result.rows { is_inherited(row) or is_due(row, decision_for(row, entries)) }

  // Rule 4. Nothing is dumped on the home page.
  claim promises.dumps_nothing_home(result.rules, result.rows)

  // Rule 5. Every old address has a row with its own match, and no decision or note is lost.
  // matching.match_site and with_listed claim that every page and listed address has a match.
  claim every found in matches {
    every place in found.addresses() { result.rows.has(place) }
  }

  claim every place, row in result.rows { matches.has(row.found) and row.found.is_at(place) }

  claim every place, entry in entries { result.rows.get(place)?.entry == entry }
  claim every place, row in result.rows { row.entry == (entries.get(place) else Entry {}) }

  // Rule 6. Two rows of one page only lead to different pages if the reviewer decided each.
  claim every place, row in result.rows {
    every other, other_row in result.rows {
      if row.found == other_row.found
          and result.rules.follow(place) is some(target)
          and result.rules.follow(other) is some(other_target) {
        target == other_target
          or (row.entry.decision is not none and other_row.entry.decision is not none)
      }
    }
  }

  // An undecided row follows the other's decision, and is never redirected against it.
  claim every _, row in result.rows { follows_as_due(row, entries) }
  claim every place, row in result.rows {
    every other in row.found.addresses() {
      if row.entry.decision is none
          and result.rules.follow(place) is some(target)
          and entries.get(other)?.decision is some(decision) {
        decision == Decision.redirect(target)
      }
    }
  }

  // Rule 8. An undecided earlier redirect only leads to where its next address ends up, and never
  // home.
  claim every place, row in result.rows {
    if entries.get(place)?.decision is none
        and row.found.next() is some(next)
        and result.rules.follow(place) is some(target) {
      target == (result.rules.follow(next.address) else next) and not target.may_be_home()
    }
  }

  // It shares that address's fate, and a loop of them is in review.
  claim every _, row in result.rows {
    if is_inherited(row) {
      row.found.next() is some(next)
        and result.rows.get(next.address) is some(next_row)
        and shares_fate(row.outcome, next, next_row.outcome, new_site.is_endpoint(next))
    }
  }

  claim every ring: Set<Address> {
    if is_unbroken_loop(ring, result.rows) {
      every place in ring { result.rows.get(place)?.outcome == :review }
    }
  }

  // Rule 9. An address whose slash was left off goes where it does with the slash.
  claim promises.redirects_without_slash(
    result.rules,
    result.rows,
    new_site.live(),
    new_site.hidden(),
  )
  claim promises.never_strays_without_slash(result.rules, result.rows)
  claim promises.keeps_queries_without_slash(result.rules, result.rows, new_site.live())

  live = new_site.live()
  hidden = new_site.hidden()
  var rows = rows_for(matches, entries, live, hidden)
  share_fates(edit rows, new_site.endpoints())
  prove every place, entry in entries { rows.get(place)?.entry == entry }

  // For rule 6: if only one of a page's rows was decided, the other follows it or isn't redirected.
  prove every place, row in rows {
    every other, other_row in rows {
      if row.found == other_row.found and place != other {
        not is_inherited(row)
          and (row.follows is none or row.follows == other)
          and (row.follows is not none
            or row.presence is not :gone
            or row.entry.decision is not none
            or other_row.entry.decision is none)
      }
    }
  }

  rules = rules_of(rows, live, hidden)
  Settlement { rows, rules }
}
