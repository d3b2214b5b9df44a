// Judges each old page's candidates: whether the best is safe to accept, and if not, why not.
import ./address { Address }
import ./finding { Finding }
import ./index
import ./link { Link }
import ./scoring { Candidate, Profile }
import ./site { Page }

const min_score = 55
const min_kept = 30
const min_title_match = 50  // Below this, the ending has to be kept too.
const min_strength = 10
const min_exclusive = 10  // Unless the pages are named alike.
const min_name_match = 50
const min_lead = 10  // Over the next candidate's score.
const min_home_overlap = 70
const min_repeated = 80  // A rival with this much of a match's text competes for it.

pub const max_named = 5  // The sheet names this many pages in a remark, and counts the rest.

pub type Verdict {
  pub readonly candidates: List<Candidate>,
  pub readonly finding: Finding,
  pub readonly others: List<Link> = [],  // Old pages that it was combined with, or looks like.
  pub readonly more_others: Int = 0,     // How many that list leaves out.
}
  claim @finding is not :not_saved | :earlier_redirect | :same_file | :listed_only
  claim if @finding.is_strong { is_convincing(@candidates) }

  // Otherwise n combined pages would take n² of memory.
  claim @others.size <= max_named

  // A convincing match is only held back for a reason that the sheet gives.
  claim if is_convincing(@candidates) {
    @finding is :same | :combined | :unreadable | :two_pages
      or (@finding is :split and @candidates.size > 1)
      or (@finding is :lookalike and not @others.is_empty())
  }

// What README.md promises of an accepted match.
pub spec fn is_convincing(candidates: [Candidate]) -> Bool {
  best = candidates.first() else return false
  best.score >= 55
    and best.text.kept >= 30
    and best.text.strength >= 10
    and ((best.title_match else best.heading_match else 0) >= 50 or best.text.exclusive >= 10)
    and ((best.title_match else 0) >= 50 or best.ending_kept >= 30)
    and (every other in candidates[1..] { best.score - other.score >= 10 })
    and (not best.link.may_be_home() or (best.text.kept >= 70 and best.text.fills >= 70))
}

fn judge(candidates: [Candidate]) -> Finding {
  claim if result.is_strong { is_convincing(candidates) }
  claim if is_convincing(candidates) { result is :same | :split }
  claim if result is :split { candidates.size > 1 }

  best = candidates.first() else return :no_match
  if is_split(candidates) { return :split }

  // A home page has teasers for many pages, so it has to be nearly the same text, in both
  // directions.
  if best.link.may_be_home() and min(best.text.kept, best.text.fills) < min_home_overlap {
    return :home_only
  }

  if best.score < min_score or best.text.kept < min_kept or best.text.strength < min_strength {
    return :weak
  }

  // Two pages with little but their section's sidebar have the same text, and are unrelated.
  name_match = best.title_match else best.heading_match else 0
  if name_match < min_name_match and best.text.exclusive < min_exclusive { return :weak }

  // A listing has a page's heading and its opening, but has a title of its own, and stops short.
  if (best.title_match else 0) < min_title_match and best.ending_kept < min_kept { return :excerpt }
  if candidates[1..].any(other => best.score - other.score < min_lead) { return :close_call }
  :same
}

// Several pages have most of the text between them, and none has nearly all of it.
fn is_split(candidates: [Candidate]) -> Bool {
  parts = candidates.filter(is_part)
  parts.size > 1 and parts.sum(part => part.adds) >= 50 and parts.all(part => part.adds < 80)
}

// A part has a fair share of the old page, or is mostly made of a smaller share.
pub fn is_part(candidate: Candidate) -> Bool {
  candidate.text.strength >= 5
    and (candidate.adds >= 20 or (candidate.adds > 0 and candidate.text.fills >= 50))
}

// Judges one page, without regard to the other old ones.
pub fn Verdict.new(page: Page, take candidates: List<Candidate>) -> Verdict {
  // A forwarding page's text, such as "Redirecting…", says nothing about where it should lead.
  if page.document.forwards { candidates.clear() }
  finding = if not page.is_readable {
    Finding.unreadable
  } else if page.document.forwards {
    :forwards
  } else {
    judge(candidates)
  }

  Verdict { candidates, finding }
}

// Returns a verdict for each old page, in their order.
pub fn judge_pages(old_pages: [Page], new_pages: [Page]) -> List<Verdict> {
  claim result.size == old_pages.size
  claim every verdict in result {
    every candidate in verdict.candidates {
      any page in new_pages { page.link == candidate.link }
    }
  }

  before = Profile(old_pages)
  after = Profile(new_pages)
  var verdicts = List<Verdict>()
  for at, page in old_pages {
    verdicts.push(Verdict(page, scoring.candidates(before, at, after)))
  }

  rivals = suitors(old_pages, verdicts, (_, _, candidate) => min_score - candidate.score < min_lead)
  for at, edit verdict in verdicts { verdict.yield_to(rivals, at, before, after) }

  contested = contested_addresses(old_pages, verdicts)
  for at, edit verdict in verdicts {
    if old_pages[at].links().any(own => contested.has(own.address)) { verdict.hold_back() }
  }

  accepted =
    suitors(old_pages, verdicts, (verdict, rank, _) => verdict.finding.is_strong and rank == 0)
  for edit verdict in verdicts { verdict.name_partners(accepted) }
  verdicts
}

// A server can't tell /a%2Fb from /a/b. Returns each address where the old copy has a page at both,
// unless they're accepted for the same new one.
fn contested_addresses(old_pages: [Page], verdicts: [Verdict]) -> Set<Address> {
  var first_seen = Map<Address, (Link, Link?)>(), contested = Set<Address>()
  for at, verdict in verdicts {
    target: Link? = if verdict.finding.is_strong { verdict.candidates[0].link } else { none }
    for own in old_pages[at].links() {
      (other, other_target) = first_seen.get_or_insert(own.address, (own, target))
      if other != own and (target is none or target != other_target) { contested.add(own.address) }
    }
  }

  contested
}

fn Verdict.hold_back(edit self) {
  claim identical(self, Verdict { ..old self, finding: :two_pages })

  @finding = :two_pages
}

// An old page, and how well it matches a given new one.
data Suitor { link: Link, page: Size, candidate: Candidate }

// Returns the old pages that want each new page, going by the candidates that pass the test.
fn suitors(
  old_pages: [Page],
  verdicts: [Verdict],
  counts: fn(Verdict, Int, Candidate) -> Bool,
) -> Map<Link, List<Suitor>> {
  var groups = Map<Link, List<Suitor>>()
  for page, verdict in verdicts {
    for rank, candidate in verdict.candidates {
      if not counts(verdict, rank, candidate) { continue }
      groups.get_or_insert(candidate.link, [])
        .push(Suitor { link: old_pages[page].link, page, candidate })
    }
  }

  groups
}

// Old pages may compete for the same text, as a product and its dropped sister do. A page loses to
// a rival that fits it better, even one that isn't accepted itself.
fn Verdict.yield_to(
  edit self,
  rivals: Map<Link, List<Suitor>>,
  page: Size,
  before: Profile,
  after: Profile,
) {
  claim identical(@candidates, old @candidates)

  if not @finding.is_strong { return }
  own = @candidates[0]
  group = rivals.get(own.link) else panic("a strong match is among its own rivals")

  // Comparing pages is slow, and text that's mostly this page's own can only be on an exact copy.
  is_repeated = index.share(own.text.repeated, own.text.shared) >= min_repeated
  winner = group.first_where(rival => {
    fits_better(rival.candidate, own)
      and (overfill(rival.candidate, own)
        or ((is_repeated or rival.candidate.text == own.text)
          and scoring.also_on(before, page, rival.page, after, own) >= min_repeated))
  })

  if winner is some(rival) {
    @others = [rival.link]
    @finding = :lookalike
  }
}

// Twins' scores may be a point apart, or equal, so then anything that sets them apart counts.
fn fits_better(rival: Candidate, own: Candidate) -> Bool {
  lead = rival.score - own.score
  if lead.abs() >= min_lead { return lead > 0 }
  rival.text.shared > own.text.shared
    or (rival.title_match else 0) > (own.title_match else 0)
    or (rival.heading_match else 0) > (own.heading_match else 0)
}

// Old pages that fill different parts of one new page were combined.
fn Verdict.name_partners(edit self, accepted: Map<Link, List<Suitor>>) {
  claim identical(@candidates, old @candidates)

  if not @finding.is_strong { return }
  own = @candidates[0]
  group = accepted.get(own.link) else panic("a strong match is among the accepted")
  for other in group {
    if overfill(own, other.candidate) or other.candidate == own { continue }
    @finding = :combined
    if @others.size < max_named { @others.push(other.link) } else { @more_others += 1 }
  }
}

// Shares that add up to well over the whole page have to be partly the same text.
fn overfill(a: Candidate, b: Candidate) -> Bool { a.text.fills + b.text.fills > 120 }
