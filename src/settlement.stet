// Settles what happens to each old address, and makes the rules that carry that out.
import ./address { Address }
import ./decisions { Decision, Entry }
import ./fates { is_inherited, is_unbroken_loop, share_fates, shares_fate }
import ./feasibility { is_feasible }
import ./matching { Match }
import ./outcome { Row, decision_for, follows_as_due, is_accepted, is_due, rows_for }
import ./redirects { covers, is_only_short, is_sent_by_row, rules_of }
import ./rules { Rules }
import ./site { Site }

pub data Settlement { rows: Map<Address, Row>, rules: Rules }

pub spec fn suggests_endpoints(matches: [Match], new_site: Site) -> Bool {
  every found in matches {
    (every candidate in found.candidates { new_site.is_endpoint(candidate.link) })
      and (every place in found.copies { new_site.is_endpoint(place) })
  }
}

pub fn settle(matches: [Match], entries: Map<Address, Entry>, new_site: Site) -> Settlement {
  proved require every place, entry in entries { is_feasible(place, entry, matches, new_site) }
  proved require suggests_endpoints(matches, new_site)

  // No decision or note is lost, and a page that a reviewer chose is where the address leads.
  claim every place, entry in entries {
    result.rows.get(place)?.entry == entry
      and (if entry.decision is some(:redirect(chosen)) { result.rules.follow(place) == chosen })
  }

  // Every old address has a row, with its own page's match and what the reviewer wrote.
  claim every found in matches {
    every place in found.addresses { result.rows.has(place) }
  }

  claim every place, row in result.rows {
    matches.has(row.found) and row.found.addresses.has(place)
  }

  claim every place, row in result.rows { row.entry == (entries.get(place) else Entry {}) }

  // The sheet shows a reviewer's choice or a strong match as redirected, and a weak one as in
  // review.
  claim every _, row in result.rows {
    follows_as_due(row, entries) and (is_inherited(row) or is_due(row, decision_for(row, entries)))
  }

  // An earlier redirect shares the fate of its next address.
  claim every _, row in result.rows {
    if is_inherited(row) {
      row.found.next is some(next)
        and result.rows.get(next.address) is some(next_row)
        and shares_fate(row.outcome, next, next_row.outcome, new_site.is_endpoint(next))
    }
  }

  claim every ring: Set<Address> {
    if is_unbroken_loop(ring, result.rows) {
      every place in ring { result.rows.get(place)?.outcome == :review }
    }
  }

  // Its visitors only ever land where they would if they went on to that address, and never at
  // home.
  claim every place, row in result.rows {
    if entries.get(place)?.decision is none
        and row.found.next is some(next)
        and result.rules.follow(place) is some(target) {
      target == (result.rules.follow(next.address) else next) and not target.may_be_home()
    }
  }

  claim every place, row in result.rows {
    (row.presence is :live) == new_site.live().has(place)
      and (row.presence is :gone)
        == not (new_site.live().has(place) or new_site.hidden().has(place))
  }

  // The rules do just what the review sheet says, in one step.
  claim every place, row in result.rows { result.rules.follow(place) == row.outcome.target() }
  claim every _, row in result.rows {
    if row.outcome is :redirect(target) {
      (is_inherited(row) or is_accepted(row.found, decision_for(row, entries), target))
        and new_site.is_endpoint(target)
        and result.rules.follow(target.address) is none
    }
  }

  // Two rows of one page only lead to different pages if the reviewer decided each.
  claim every place, row in result.rows {
    every other, other_row in result.rows {
      if row.found == other_row.found
          and result.rules.follow(place) is some(target)
          and result.rules.follow(other) is some(other_target) {
        target == other_target
          or (row.entry.decision is not none and other_row.entry.decision is not none)
      }
    }
  }

  // An undecided address is never redirected against a decision for its page's other one.
  claim every place, row in result.rows {
    every other in row.found.addresses {
      if row.entry.decision is none
          and result.rules.follow(place) is some(target)
          and entries.get(other)?.decision is some(decision) {
        decision == Decision.redirect(target)
      }
    }
  }

  // The home page is never redirected, whatever the copies, the list and the sheet hold.
  claim result.rules.follow(Address.top()) is none

  // No file of the new copy is redirected, in any of its spellings.
  claim every place in new_site.live() { result.rules.follow(place) is none }
  claim every file in new_site.files {
    every place: Address {
      if site.is_spelling(place, file.address) { result.rules.follow(place) is none }
    }
  }

  // Nor is another query at such a file's path, unless the sheet says so of it or of an address
  // that it only adds tags to.
  claim every file in new_site.files {
    every place: Address {
      if file.address.has_query()
          and place.has_query()
          and place.path == file.address.path
          and result.rules.follow(place) is some(target) {
        is_sent_by_row(place, target, result.rows)
      }
    }
  }

  // A link with tags goes where the row without them does, unless that's the home page.
  claim every place: Address {
    every base in place.untagged() {
      if covers(base, place, result.rows, new_site.live())
          and result.rules.follow(place) returns _ {
        result.rules.follow(place) == result.rows.get(base)?.outcome.target()
      }
    }
  }

  // The site may have a page at a folder's name, so only a person redirects it.
  claim every file in new_site.files {
    every place: Address {
      if file.is_in(place) and result.rules.follow(place) is some(target) {
        entries.get(place)?.decision == some(Decision.redirect(target))
      }
    }
  }

  // Nothing is dumped on the home page.
  claim every place: Address {
    if result.rules.follow(place) is some(target) and target.may_be_home() {
      result.rows.get(place) is some(row) and row.outcome == :redirect(target)
    }
  }

  // A redirected address is redirected without its slash too, unless that has a row, may exist or
  // would lead home.
  claim every long, row in result.rows {
    if not long.has_query()
        and long.short_spelling() is some(short)
        and row.outcome is :redirect(target)
        and not (result.rows.has(short)
          or new_site.live().has(short)
          or new_site.hidden().has(short)) {
      result.rules.follow(short) == if target.may_be_home() { none } else { some(target) }
    }
  }

  // Whatever a row's outcome, leaving off its slash takes a visitor nowhere else on its account.
  claim every long, _ in result.rows {
    if not long.has_query()
        and long.short_spelling() is some(short)
        and not result.rows.has(short)
        and result.rules.follow(long) returns _
        and result.rules.follow(short) is some(target) {
      (result.rules.follow(long) == target and result.rules.follow(target.address) is none)
        or result.rules.has_rule_without_slash(short, target)
    }
  }

  // A query that's added to it goes where it does with the slash, unless its tags tie it to
  // another row.
  claim every long: Address {
    if long.short_spelling() is some(short)
        and is_only_short(long, short, result.rows, new_site.live()) {
      result.rules.keeps_query_with(long, short, new_site.live())
    }
  }

  live = new_site.live()
  hidden = new_site.hidden()
  var rows = rows_for(matches, entries, live, hidden)
  share_fates(edit rows, new_site.endpoints())
  rules = rules_of(rows, live, hidden)
  Settlement { rows, rules }
}
