// Judges each old page's candidates: whether the best is safe to accept, and if not, why not.
import ./address { Address }
import ./scoring { Candidate, Profile }
import ./site { Page }

pub table Finding | is_strong: Bool | label: Str {
  same            | true            | "same page"
  combined        | true            | "combined"
  split           | false           | "split"
  close_call      | false           | "close call"
  lookalike       | false           | "lookalike"
  home_only       | false           | "home page only"
  weak            | false           | "weak"
  no_match        | false           | "no match"
  forwards        | false           | "forwards"
  unreadable      | false           | "unreadable"
}

const min_score = 55
const min_kept = 30
const min_strength = 10
const min_lead = 10  // Over the next candidate's score.
const min_home_overlap = 70

pub type Match {
  pub readonly addresses: List<Address>,
  pub readonly title: Text,
  pub readonly candidates: List<Candidate>,
  pub readonly finding: Finding,
  pub readonly others: List<Address> = [],  // Old pages that it was combined with, or looks like.
}
  claim if @finding.is_strong { is_convincing(@candidates) }

  // A convincing match is only held back for a reason that the sheet gives.
  claim if is_convincing(@candidates) {
    @finding is :same | :combined | :unreadable
      or (@finding is :split and @candidates.size > 1)
      or (@finding is :lookalike and not @others.is_empty())
  }

// What README.md promises of an accepted match.
pub spec fn is_convincing(candidates: [Candidate]) -> Bool {
  best = candidates.first() else return false
  best.score >= 55
    and best.text.kept >= 30
    and best.text.strength >= 10
    and (every other in candidates[1..] { best.score - other.score >= 10 })
    and (not best.address.may_be_home() or (best.text.kept >= 70 and best.text.fills >= 70))
}

fn judge(candidates: [Candidate]) -> Finding {
  claim if result.is_strong { is_convincing(candidates) }
  claim if is_convincing(candidates) { result is :same | :split }
  claim if result is :split { candidates.size > 1 }

  best = candidates.first() else return :no_match
  if is_split(candidates) { return :split }

  // A home page has teasers for many pages, so it has to be nearly the same text, in both
  // directions.
  if best.address.may_be_home() and min(best.text.kept, best.text.fills) < min_home_overlap {
    return :home_only
  }

  if best.score < min_score or best.text.kept < min_kept or best.text.strength < min_strength {
    return :weak
  }

  if candidates[1..].any(other => best.score - other.score < min_lead) { return :close_call }
  :same
}

// Several pages have most of the text between them, and none has nearly all of it.
fn is_split(candidates: [Candidate]) -> Bool {
  parts = candidates.filter(is_part)
  parts.size > 1 and parts.sum(part => part.adds) >= 50 and parts.all(part => part.adds < 80)
}

// A part has a fair share of the old page, or is mostly made of a smaller share.
pub fn is_part(candidate: Candidate) -> Bool {
  candidate.text.strength >= 5
    and (candidate.adds >= 20 or (candidate.adds > 0 and candidate.text.fills >= 50))
}

pub fn Match.new(page: Page, take candidates: List<Candidate>) -> Match {
  // A forwarding page's text, such as "Redirecting…", says nothing about where it should lead.
  if page.document.forwards { candidates.clear() }
  finding = if not page.is_readable {
    Finding.unreadable
  } else if page.document.forwards {
    :forwards
  } else {
    judge(candidates)
  }

  Match { addresses: page.addresses(), title: page.document.title, candidates, finding }
}

pub fn match_pages(old_pages: [Page], new_pages: [Page]) -> List<Match> {
  // No old page is left out, and none loses an address.
  claim result.size == old_pages.size
  claim every at, page in old_pages { result[at].addresses == [page.address] + page.aliases }
  claim every found in result {
    every candidate in found.candidates {
      any page in new_pages { page.address == candidate.address }
    }
  }

  before = Profile(old_pages)
  after = Profile(new_pages)
  var matches = List<Match>(), suitors = Map<Address, List<Suitor>>()
  for at, page in old_pages {
    found = Match(page, scoring.candidates(before, at, after))
    if found.candidates.first() is some(best) and found.finding.is_strong {
      suitors.get_or_insert(best.address, [])
        .push(Suitor { address: page.address, candidate: best })
    }

    matches.push(found)
  }

  for edit found in matches {
    if found.candidates.first() is some(best) and suitors.get(best.address) is some(group) {
      found.compare_with(group)
    }
  }

  matches
}

// An old page that strongly matches a given new one.
data Suitor { address: Address, candidate: Candidate }

// Several old pages may match one new page. If they fill different parts of it, they were combined.
// If they compete for the same part, as a product and its dropped sister do, only the better wins.
fn Match.compare_with(edit self, suitors: [Suitor]) {
  if not @finding.is_strong { return }
  own = @candidates[0]
  winner = suitors.first_where(other => {
    competes(own, other.candidate) and other.candidate.score - own.score >= min_lead
  })

  partners = suitors.filter(other => other.candidate != own and not competes(own, other.candidate))
  if winner is some(other) {
    @others = [other.address]
    @finding = :lookalike
  } else if not partners.is_empty() {
    @others = partners.map(other => other.address)
    @finding = :combined
  }
}

// Shares that add up to well over the whole page have to be partly the same text.
fn competes(a: Candidate, b: Candidate) -> Bool { a.text.fills + b.text.fills > 120 }
