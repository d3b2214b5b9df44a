// Gathers what's known of each old address, from the old copy and from the list.
import ./address { Address }
import ./finding { Finding }
import ./judging { Verdict }
import ./link { Link }
import ./listing { Listing }
import ./scoring { Candidate }
import ./site { Page, Site }

pub type Evidence =
  | page(title: Text, Verdict)
  | not_saved                   // The old site links to it, but its copy couldn't hold it.
  | sent_on(next: Link)         // Only the list has it, and the old server sent it there.
  | listed(copies: List<Link>)  // Only the list has it. These new files, if any, have its bytes.

pub data Match {
  link: Link,
  alias: Link? = none,  // A page's second address, which has its own row.
  evidence: Evidence,
} where alias is none or evidence is :page(_, _)

pub fn Match.new(page: Page, take verdict: Verdict) -> Match {
  Match { link: page.link, alias: page.alias, evidence: :page(page.document.title, verdict) }
}

pub fn Match.addresses(self) -> List<Address> {
  claim every place: Address { result.has(place) == @is_at(place) }

  // So a row has at most one other whose decision it could follow.
  claim result.size <= 2

  if @alias is some(alias) { [@link.address, alias.address] } else { [@link.address] }
}

pub fn Match.is_at(self, place: Address) -> Bool {
  @link.address == place or @alias?.address == place
}

// Returns one of its addresses as the old site encoded it.
pub fn Match.link_to(self, place: Address) -> Link {
  if @alias is some(alias) and alias.address == place { alias } else { @link }
}

pub fn Match.finding(self) -> Finding {
  claim (result is :same_file) == (@copies().size == 1)
  claim (result is :earlier_redirect) == (@next() is not none)
  claim if @evidence is :page(_, verdict) { result == verdict.finding }
  claim if result.is_strong { judging.is_convincing(@candidates()) }

  match @evidence {
    :page(_, verdict) => verdict.finding
    :not_saved => :not_saved
    :sent_on(_) => :earlier_redirect
    :listed([]) => :listed_only
    :listed([_]) => :same_file
    :listed(_) => :close_call
  }
}

pub fn Match.candidates(self) -> [Candidate] {
  if @evidence is :page(_, verdict) { verdict.candidates } else { [] }
}

pub fn Match.next(self) -> Link? {
  if @evidence is :sent_on(next) { next } else { none }
}

pub fn Match.copies(self) -> [Link] {
  if @evidence is :listed(copies) { copies } else { [] }
}

pub fn Match.best(self) -> Link? { @candidates().first()?.link else @copies().first() }

// Returns a match for each page that the old copy holds, or shows to be missing. A missing one has
// no text, so it takes no part in the scoring.
pub fn match_site(old_site: Site, new_pages: [Page]) -> List<Match> {
  claim every page in old_site.pages {
    any found in result { found.link == page.link and found.alias == page.alias }
  }

  claim every folder in old_site.unsaved() {
    any found in result { found.link == folder and found.evidence is :not_saved }
  }

  claim every found in result { found.evidence is :page(_, _) | :not_saved }
  claim every found in result {
    every candidate in found.candidates() {
      any page in new_pages { page.link == candidate.link }
    }
  }

  var matches = List<Match>()
  for at, verdict in take judging.judge_pages(old_site.pages, new_pages) {
    matches.push(Match(old_site.pages[at], verdict))
  }

  matches + old_site.unsaved().map(folder => Match { link: folder, evidence: :not_saved })
}

// The match is for a listed address, and has the first finding that fits it.
spec fn Match.is_as_listed(
  self,
  list: Listing,
  copies: Map<Address, List<Link>>,
  matches: [Match],
) -> Bool {
  place = @link.address
  listed = list.addresses.get(place) else return false
  if listed.next is some(next) { return @next() == next }
  if copies.get(place) is some(same) and not same.is_empty() { return @copies() == same }
  lacks_slash = not place.has_query()
    and place.long_form() is some(long)
    and (list.addresses.has(long) or any other in matches { other.is_at(long) })
  if lacks_slash { @next()?.address == place.long_form() } else { @evidence is :listed([]) }
}

// Adds a match for each listed address that has none.
pub fn with_listed(
  matches: [Match],
  list: Listing,
  copies: Map<Address, List<Link>>,
) -> List<Match> {
  claim every found in matches { result.has(found) }
  claim every place, _ in list.addresses {
    any found in result { found.is_at(place) }
  }

  // No address of a page gets a second match, which could take its row. This is NOTES.md's rule 7.
  claim every found in result {
    matches.has(found)
      or (found.is_as_listed(list, copies, matches)
        and every other in matches { not other.is_at(found.link.address) })
  }

  known = Set.of(matches.flat_map(found => found.addresses()))
  matches + list.addresses.filter_map((place, listed) => {
    if known.has(place) { return none }
    same = copies.get(place) else []
    next = listed.next
      else if same.is_empty() { slash_added(listed.link, known, list) } else { none }
    Match {
      link: listed.link,
      evidence: if next is some(to) { :sent_on(to) } else { :listed(same) },
    }
  })
}

// The old server sent /about on to /about/, if that has a row.
fn slash_added(short: Link, known: Set<Address>, list: Listing) -> Link? {
  long = try short.with_slash()
  if known.has(long.address) or list.addresses.has(long.address) { long } else { none }
}
