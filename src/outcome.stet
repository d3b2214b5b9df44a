// Decides each old address's row, going by the new copy, the reviewer's entries and its match.
import ./address { Address }
import ./decisions { Decision, Entry }
import ./judging
import ./link { Link }
import ./matching { Match }

pub type Outcome = review | redirect(Link) | declined | unchanged

pub fn Outcome.target(self) -> Link? {
  if self is :redirect(target) { target } else { none }
}

// What the new copy says about an address. It can't show a page at the name of one of its folders.
pub type Presence = live | hidden | gone

fn presence_of(place: Address, live: Set<Address>, hidden: Set<Address>) -> Presence {
  if live.has(place) { :live } else if hidden.has(place) { :hidden } else { :gone }
}

pub data Row {
  found: Match,
  entry: Entry,
  presence: Presence,
  follows: Address? = none,  // The page's other address, if the decision for that one applies here.
  outcome: Outcome,
  destination: Link? = none,  // Where an earlier redirect's chain leads, or would.
}

// The decision that applies to a row.
pub spec fn decision_for(row: Row, entries: Map<Address, Entry>) -> Decision? {
  if row.follows is some(other) { entries.get(other)?.decision } else { row.entry.decision }
}

// An address that's gone and undecided follows any decision for its page, and no other address
// does.
pub spec fn follows_as_due(row: Row, entries: Map<Address, Entry>) -> Bool {
  may_follow = row.presence is :gone and row.entry.decision is none
  if row.follows is some(other) {
    may_follow and row.found.is_at(other) and entries.get(other)?.decision is not none
  } else {
    not may_follow or every other in row.found.addresses() { entries.get(other)?.decision is none }
  }
}

// A reviewer chose the target, or else nobody has decided and it's a convincing best match, or a
// file's one copy.
pub spec fn is_accepted(found: Match, decision: Decision?, target: Link) -> Bool {
  match decision {
    some(:redirect(chosen)) => chosen == target
    some(:no_redirect) => false
    none => is_only_copy(found, target)
      or (judging.is_convincing(found.candidates()) and found.candidates().first()?.link == target)
  }
}

spec fn is_only_copy(found: Match, target: Link) -> Bool {
  found.copies() == [target] and not target.may_be_home()
}

spec fn has_safe_copy(found: Match) -> Bool {
  found.copies().first() is some(target) and is_only_copy(found, target)
}

// The row has the outcome that it's owed. An address that exists outranks a decision, and a
// decision outranks a match.
pub spec fn is_due(row: Row, decision: Decision?) -> Bool {
  is_live = row.presence is :live
  is_safe =
    row.presence is :gone and (row.found.finding() is :same | :combined or has_safe_copy(row.found))
  match row.outcome {
    :unchanged => is_live
    :declined => not is_live and decision is some(:no_redirect)
    :review => not is_live and decision is none and not is_safe
    :redirect(target) => not is_live
      and (decision == some(Decision.redirect(target))
        or (decision is none
          and is_safe
          and (if has_safe_copy(row.found) {
            row.found.copies() == [target]
          } else {
            row.found.candidates().first()?.link == target
          })))
  }
}

fn outcome_of(found: Match, decision: Decision?, presence: Presence) -> Outcome {
  claim (result is :unchanged) == (presence is :live)
  claim (result is :review)
    == (decision is none
      and (presence is :hidden
        or (presence is :gone and not found.finding().is_strong and not has_safe_copy(found))))
  claim (result is :declined) == (presence is not :live and decision is some(:no_redirect))
  claim if result is :redirect(target) { is_accepted(found, decision, target) }

  if presence is :live { return :unchanged }
  match decision {
    some(:redirect(chosen)) => :redirect(chosen)
    some(:no_redirect) => :declined
    none if presence is :gone and found.finding().is_strong => :redirect(found.candidates()[0].link)
    none if presence is :gone and found.finding() is :same_file => Outcome.toward(found.copies()[0])
    none => :review
  }
}

// Bytes or an earlier redirect aren't enough to lead an address to the home page.
pub fn Outcome.toward(target: Link) -> Outcome {
  if target.may_be_home() { :review } else { :redirect(target) }
}

pub fn rows_for(
  matches: [Match],
  entries: Map<Address, Entry>,
  live: Set<Address>,
  hidden: Set<Address>,
) -> Map<Address, Row> {
  claim every _, row in result {
    if row.outcome is :redirect(target) {
      is_accepted(row.found, decision_for(row, entries), target)
    }
  }

  claim every place, row in result {
    row.presence == presence_of(place, live, hidden)
      and follows_as_due(row, entries)
      and is_due(row, decision_for(row, entries))
  }

  claim every found in matches {
    every place in found.addresses() { result.has(place) }
  }

  claim every place, row in result { matches.has(row.found) and row.found.is_at(place) }
  claim every place, row in result { row.entry == (entries.get(place) else Entry {}) }

  var rows = Map<Address, Row>()
  for found in matches {
    for place in found.addresses() {
      // The file a/index.php? mustn't take one of the two rows of a/index.php.
      if rows.get(place) is some(row) and row.found.alias is not none and found.alias is none {
        continue
      }

      entry = entries.get(place) else Entry {}
      presence = presence_of(place, live, hidden)
      follows: Address? = if presence is :gone and entry.decision is none {
        found.addresses().first_where(other => entries.get(other)?.decision is not none)
      } else {
        none
      }

      outcome = outcome_of(found, entries.get(follows else place)?.decision, presence)
      rows[place] = Row { found, entry, presence, follows, outcome }
    }
  }

  rows
}
