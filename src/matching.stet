// Judges each old page's candidates: whether the best is safe to accept, and if not, why not.
import ./address { Address }
import ./index
import ./link { Link }
import ./listing { Listing }
import ./scoring { Candidate, Profile }
import ./site { Page, Site }

pub table Finding  | is_strong: Bool | label: Str {
  same             | true            | "same page"
  combined         | true            | "combined"
  split            | false           | "split"
  close_call       | false           | "close call"
  lookalike        | false           | "lookalike"
  excerpt          | false           | "excerpt"
  two_pages        | false           | "two pages"
  home_only        | false           | "home page only"
  weak             | false           | "weak"
  no_match         | false           | "no match"
  forwards         | false           | "forwards"
  unreadable       | false           | "unreadable"
  not_saved        | false           | "not saved"
  earlier_redirect | false           | "earlier redirect"
  same_file        | false           | "same file"
  listed_only      | false           | "listed only"
}

const min_score = 55
const min_kept = 30
const min_title_match = 50  // Below this, the ending has to be kept too.
const min_strength = 10
const min_exclusive = 10  // Unless the pages are named alike.
const min_name_match = 50
const min_lead = 10  // Over the next candidate's score.
const min_home_overlap = 70
const min_repeated = 80  // A rival with this much of a match's text competes for it.

pub const max_listed = 5  // The sheet names this many pages in a remark, and counts the rest.

pub type Match {
  pub readonly link: Link,
  pub readonly alias: Link? = none,  // A page's second address, which has its own row.
  pub readonly title: Text,
  pub readonly candidates: List<Candidate>,
  pub readonly finding: Finding,
  pub readonly others: List<Link> = [],  // Old pages that it was combined with, or looks like.
  pub readonly more_others: Int = 0,     // How many that list leaves out.
  pub readonly next: Link? = none,       // Where the old server sent it, if only a list has it.
  pub readonly copies: List<Link> = [],  // New files with its bytes, if it's listed and no page.
}
  claim (@finding is :same_file) == (@copies.size == 1)
  claim (@finding is :earlier_redirect) == (@next is not none)
  claim if @next is not none { @alias is none }
  claim if @finding.is_strong { is_convincing(@candidates) }

  // Otherwise n combined pages would take n² of memory.
  claim @others.size <= max_listed

  // A convincing match is only held back for a reason that the sheet gives.
  claim if is_convincing(@candidates) {
    @finding is :same | :combined | :unreadable | :two_pages
      or (@finding is :split and @candidates.size > 1)
      or (@finding is :lookalike and not @others.is_empty())
  }

pub fn Match.addresses(self) -> List<Address> {
  claim every place: Address { result.has(place) == @is_at(place) }

  // So a row has at most one other whose decision it could follow.
  claim result.size <= 2

  if @alias is some(alias) { [@link.address, alias.address] } else { [@link.address] }
}

pub fn Match.is_at(self, place: Address) -> Bool {
  @link.address == place or @alias?.address == place
}

// Returns one of its addresses as the old site encoded it.
pub fn Match.link_to(self, place: Address) -> Link {
  if @alias is some(alias) and alias.address == place { alias } else { @link }
}

pub fn Match.best(self) -> Link? { @candidates.first()?.link else @copies.first() }

// What README.md promises of an accepted match.
pub spec fn is_convincing(candidates: [Candidate]) -> Bool {
  best = candidates.first() else return false
  best.score >= 55
    and best.text.kept >= 30
    and best.text.strength >= 10
    and ((best.title_match else best.heading_match else 0) >= 50 or best.text.exclusive >= 10)
    and ((best.title_match else 0) >= 50 or best.ending_kept >= 30)
    and (every other in candidates[1..] { best.score - other.score >= 10 })
    and (not best.link.may_be_home() or (best.text.kept >= 70 and best.text.fills >= 70))
}

fn judge(candidates: [Candidate]) -> Finding {
  claim if result.is_strong { is_convincing(candidates) }
  claim if is_convincing(candidates) { result is :same | :split }
  claim if result is :split { candidates.size > 1 }

  best = candidates.first() else return :no_match
  if is_split(candidates) { return :split }

  // A home page has teasers for many pages, so it has to be nearly the same text, in both
  // directions.
  if best.link.may_be_home() and min(best.text.kept, best.text.fills) < min_home_overlap {
    return :home_only
  }

  if best.score < min_score or best.text.kept < min_kept or best.text.strength < min_strength {
    return :weak
  }

  // Two pages with little but their section's sidebar have the same text, and are unrelated.
  name_match = best.title_match else best.heading_match else 0
  if name_match < min_name_match and best.text.exclusive < min_exclusive { return :weak }

  // A listing has a page's heading and its opening, but has a title of its own, and stops short.
  if (best.title_match else 0) < min_title_match and best.ending_kept < min_kept { return :excerpt }
  if candidates[1..].any(other => best.score - other.score < min_lead) { return :close_call }
  :same
}

// Several pages have most of the text between them, and none has nearly all of it.
fn is_split(candidates: [Candidate]) -> Bool {
  parts = candidates.filter(is_part)
  parts.size > 1 and parts.sum(part => part.adds) >= 50 and parts.all(part => part.adds < 80)
}

// A part has a fair share of the old page, or is mostly made of a smaller share.
pub fn is_part(candidate: Candidate) -> Bool {
  candidate.text.strength >= 5
    and (candidate.adds >= 20 or (candidate.adds > 0 and candidate.text.fills >= 50))
}

pub fn Match.new(page: Page, take candidates: List<Candidate>) -> Match {
  // A forwarding page's text, such as "Redirecting…", says nothing about where it should lead.
  if page.document.forwards { candidates.clear() }
  finding = if not page.is_readable {
    Finding.unreadable
  } else if page.document.forwards {
    :forwards
  } else {
    judge(candidates)
  }

  title = page.document.title
  Match { link: page.link, alias: page.alias, title, candidates, finding }
}

fn Match.not_saved(folder: Link) -> Match {
  Match { link: folder, title: "", candidates: [], finding: :not_saved }
}

// It has both of the page's addresses.
spec fn Match.is_for(self, page: Page) -> Bool { @link == page.link and @alias == page.alias }

// Returns a match for each page that the old copy holds, or shows to be missing. A missing one has
// no text, so it takes no part in the scoring.
pub fn match_site(old_site: Site, new_pages: [Page]) -> List<Match> {
  claim every page in old_site.pages {
    any found in result { found.is_for(page) }
  }

  claim every found in result { found.copies.is_empty() and found.next is none }
  claim every folder in old_site.unsaved() {
    any found in result {
      found.link == folder and found.alias is none and found.finding is :not_saved
    }
  }

  claim every found in result {
    every candidate in found.candidates {
      any page in new_pages { page.link == candidate.link }
    }
  }

  match_pages(old_site.pages, new_pages) + old_site.unsaved().map(folder => Match.not_saved(folder))
}

fn Match.listed(listed: Link, next: Link?, take copies: List<Link>) -> Match {
  if next is not none { copies.clear() }
  finding: Finding = match copies.size {
    0 if next is not none => :earlier_redirect
    0 => :listed_only
    1 => :same_file
    else => :close_call
  }

  Match { link: listed, title: "", candidates: [], finding, next, copies }
}

// The match is for just this address, and has the first finding that fits it.
pub spec fn Match.is_listed_at(
  self,
  place: Address,
  list: Listing,
  copies: Map<Address, List<Link>>,
  matches: [Match],
) -> Bool {
  if @link.address != place or @alias is not none or not @candidates.is_empty() { return false }
  if list.addresses.get(place)?.next is some(next) { return @next == next and @copies.is_empty() }
  if copies.get(place) is some(same) and not same.is_empty() {
    return @next is none and @copies == same
  }

  lacks_slash = not place.has_query()
    and place.long_form() is some(long)
    and (list.addresses.has(long) or any other in matches { other.is_at(long) })
  @copies.is_empty() and @next?.address == if lacks_slash { place.long_form() } else { none }
}

// Adds a match for each listed address that has none.
pub fn with_listed(
  matches: [Match],
  list: Listing,
  copies: Map<Address, List<Link>>,
) -> List<Match> {
  claim every found in matches { result.has(found) }
  claim every place, _ in list.addresses {
    any found in result { found.is_at(place) }
  }

  // No address of a page gets a second match, which could take its row.
  claim every found in result {
    matches.has(found)
      or (list.addresses.has(found.link.address)
        and found.is_listed_at(found.link.address, list, copies, matches)
        and every other in matches { not other.is_at(found.link.address) })
  }

  known = Set.of(matches.flat_map(found => found.addresses()))
  matches + list.addresses.filter_map((place, listed) => {
    if known.has(place) { return none }
    same = copies.get(place) else []
    next = listed.next
      else if same.is_empty() { slash_added(listed.link, known, list) } else { none }
    Match.listed(listed.link, next, same)
  })
}

// The old server sent /about on to /about/, if that has a row.
fn slash_added(short: Link, known: Set<Address>, list: Listing) -> Link? {
  long = try short.with_slash()
  if known.has(long.address) or list.addresses.has(long.address) { long } else { none }
}

fn match_pages(old_pages: [Page], new_pages: [Page]) -> List<Match> {
  // No old page is left out, and none loses an address.
  claim result.size == old_pages.size
  claim every at, page in old_pages { result[at].is_for(page) }
  claim every found in result { found.copies.is_empty() and found.next is none }
  claim every found in result {
    every candidate in found.candidates {
      any page in new_pages { page.link == candidate.link }
    }
  }

  before = Profile(old_pages)
  after = Profile(new_pages)
  var matches = List<Match>()
  for at, page in old_pages {
    matches.push(Match(page, scoring.candidates(before, at, after)))
  }

  rivals = suitors(matches, (_, _, candidate) => min_score - candidate.score < min_lead)
  for at, edit found in matches { found.yield_to(rivals, at, before, after) }

  contested = contested_addresses(matches)
  for edit found in matches {
    if found.addresses().any(place => contested.has(place)) { found.hold_back() }
  }

  accepted = suitors(matches, (found, rank, _) => found.finding.is_strong and rank == 0)
  for edit found in matches { found.name_partners(accepted) }
  matches
}

// A server can't tell /a%2Fb from /a/b. Returns each address where the old copy has a page at both,
// unless they're accepted for the same new one.
fn contested_addresses(matches: [Match]) -> Set<Address> {
  var first_seen = Map<Address, (Link, Link?)>(), contested = Set<Address>()
  for found in matches {
    target = if found.finding.is_strong { found.best() } else { none }
    for place in found.addresses() {
      own = found.link_to(place)
      (other, other_target) = first_seen.get_or_insert(place, (own, target))
      if other != own and (target is none or target != other_target) { contested.add(place) }
    }
  }

  contested
}

fn Match.hold_back(edit self) {
  require @copies.is_empty() and @next is none

  claim identical(self, Match { ..old self, finding: :two_pages })

  @finding = :two_pages
}

// An old page, and how well it matches a given new one.
data Suitor { link: Link, page: Size, candidate: Candidate }

// Returns the old pages that want each new page, going by the candidates that pass the test.
fn suitors(matches: [Match], counts: fn(Match, Int, Candidate) -> Bool) -> Map<Link, List<Suitor>> {
  var groups = Map<Link, List<Suitor>>()
  for page, found in matches {
    for rank, candidate in found.candidates {
      if not counts(found, rank, candidate) { continue }
      groups.get_or_insert(candidate.link, []).push(Suitor { link: found.link, page, candidate })
    }
  }

  groups
}

// Old pages may compete for the same text, as a product and its dropped sister do. A page loses to
// a rival that fits it better, even one that isn't accepted itself.
fn Match.yield_to(
  edit self,
  rivals: Map<Link, List<Suitor>>,
  page: Size,
  before: Profile,
  after: Profile,
) {
  claim @link == old @link and @alias == old @alias and identical(@candidates, old @candidates)
  claim identical(@copies, old @copies) and @next == old @next

  if not @finding.is_strong { return }
  own = @candidates[0]
  group = rivals.get(own.link) else panic("a strong match is among its own rivals")

  // Comparing pages is slow, and text that's mostly this page's own can only be on an exact copy.
  is_repeated = index.share(own.text.repeated, own.text.shared) >= min_repeated
  winner = group.first_where(rival => {
    fits_better(rival.candidate, own)
      and (overfill(rival.candidate, own)
        or ((is_repeated or rival.candidate.text == own.text)
          and scoring.also_on(before, page, rival.page, after, own) >= min_repeated))
  })

  if winner is some(rival) {
    @others = [rival.link]
    @finding = :lookalike
  }
}

// Twins' scores may be a point apart, or equal, so then anything that sets them apart counts.
fn fits_better(rival: Candidate, own: Candidate) -> Bool {
  lead = rival.score - own.score
  if lead.abs() >= min_lead { return lead > 0 }
  rival.text.shared > own.text.shared
    or (rival.title_match else 0) > (own.title_match else 0)
    or (rival.heading_match else 0) > (own.heading_match else 0)
}

// Old pages that fill different parts of one new page were combined.
fn Match.name_partners(edit self, accepted: Map<Link, List<Suitor>>) {
  claim @link == old @link and @alias == old @alias and identical(@candidates, old @candidates)
  claim identical(@copies, old @copies) and @next == old @next

  if not @finding.is_strong { return }
  own = @candidates[0]
  group = accepted.get(own.link) else panic("a strong match is among the accepted")
  for other in group {
    if overfill(own, other.candidate) or other.candidate == own { continue }
    @finding = :combined
    if @others.size < max_listed { @others.push(other.link) } else { @more_others += 1 }
  }
}

// Shares that add up to well over the whole page have to be partly the same text.
fn overfill(a: Candidate, b: Candidate) -> Bool { a.text.fills + b.text.fills > 120 }
