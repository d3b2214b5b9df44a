// Finds the new pages that an old page resembles, and measures how closely.
import ./document { Document }
import ./index { Feature, Index, Overlap, Percent }
import ./link { Link }
import ./site { Page }
import ./words { Span }

// A feature that's on more new pages than this suggests none of them, though it counts in a score.
const max_pages_suggested = 50

// This many of the suggested pages are scored.
const shortlist_size = 30

pub data Candidate {
  link: Link,
  page: Size,  // Its position among the new pages.
  title: Text = "",
  score: Percent,
  title_match: Percent? = none,    // None if the old page has no title of its own.
  heading_match: Percent? = none,  // None if it has no headings of its own.
  text: Overlap,
  adds: Percent = 0,  // How much of the old text it has that no better candidate has.

  // Only the best candidate has these.
  quotes: List<Text> = [],   // The most distinctive passages that both pages have.
  ending_kept: Percent = 0,  // How much it has of the last fifth of the old text.
}

pub type Profile { pub readonly pages: List<Page>, titles: Index, headings: Index, phrases: Index }

pub fn Profile.new(take pages: List<Page>) -> Profile {
  claim identical(result.pages, old pages)

  titles = index_of(pages, document => keys(words.words(document.title)))
  headings = index_of(pages, document => {
    keys(document.blocks.filter_map(block => if block.is_heading {
      words.whole(block.text)
    } else {
      none
    }))
  })

  phrases = index_of(pages, document => {
    document.blocks.flat_map(block => keys(words.phrases(block.text)))
  })

  Profile { pages, titles, headings, phrases }
}

fn index_of(pages: [Page], keys_of: fn(Document) -> List<u64>) -> Index {
  Index(pages.map(page => keys_of(page.document)), pages.map(page => page.document.title))
}

fn keys(spans: [Span]) -> List<u64> { spans.map(span => span.key) }

// Returns the candidates for one of the old pages, best first.
pub fn candidates(before: Profile, page: Size, after: Profile) -> List<Candidate> {
  claim every candidate in result {
    any other in after.pages { other.link == candidate.link }
  }

  scored = shortlist(before, page, after).map(other => (other, compare(before, page, after, other)))
  all_text = before.phrases.pages[page]
  var ranked = List<Candidate>(), unclaimed = copy all_text
  for (other, candidate) in scored.sorted_by(((_, candidate)) => -candidate.score) {
    new_text = after.phrases.pages[other]
    weight_before = index.weight(unclaimed)
    unclaimed.retain(feature => index.find(new_text, feature.key) is none)
    adds = index.share(weight_before - index.weight(unclaimed), index.weight(all_text))
    var measured = Candidate { ..candidate, adds }
    if ranked.is_empty() {
      document = before.pages[page].document
      spans = document.blocks.map(block => words.phrases(block.text))
      measured.quotes = quotes_from(document, spans, all_text, new_text)
      measured.ending_kept = ending_kept(spans, all_text, new_text)
    }

    ranked.push(measured)
  }

  ranked
}

fn shortlist(before: Profile, page: Size, after: Profile) -> List<Size> {
  var votes = Map<Size, F64>()
  vote(before.titles.pages[page], after.titles, edit votes)
  vote(before.headings.pages[page], after.headings, edit votes)
  vote(before.phrases.pages[page], after.phrases, edit votes)
  votes.entry_list()
    .sorted_by(entry => (-entry.value, entry.key))
    .first_items(shortlist_size)
    .map(entry => entry.key)
}

fn vote(features: [Feature], new_site: Index, edit votes: Map<Size, F64>) {
  for feature in features {
    postings = new_site.pages_with(feature.key)
    if postings.size > max_pages_suggested { continue }
    for posting in postings {
      votes.get_or_insert(posting.page, 0.0) += 1.0 / F64(feature.spread) / F64(features.size)
    }
  }
}

fn compare(before: Profile, page: Size, after: Profile, other: Size) -> Candidate {
  claim other < after.pages.size and result.link == after.pages[other].link

  text = before.phrases.overlap(page, after.phrases, other)
  title_match = overlap_if_any(before.titles, page, after.titles, other)
    .map(title => Percent((title.kept + title.fills) / 2))

  // A page that others were combined into has their headings too, so extra ones cost nothing.
  heading_match = overlap_if_any(before.headings, page, after.headings, other)?.kept
  Candidate {
    link: after.pages[other].link,
    page: other,
    title: after.pages[other].document.title,
    score: score(text, title_match, heading_match),
    title_match,
    heading_match,
    text,
  }
}

// Returns how much of the text that an old page shares with its candidate is on a second old page.
pub fn also_on(
  before: Profile,
  page: Size,
  second: Size,
  after: Profile,
  candidate: Candidate,
) -> Percent {
  old_text = before.phrases.pages
  count = index.shared_by_all(old_text[page], old_text[second], after.phrases.pages[candidate.page])
  index.share(count, candidate.text.shared)
}

fn overlap_if_any(old_site: Index, page: Size, new_site: Index, other: Size) -> Overlap? {
  if old_site.pages[page].is_empty() { none } else { old_site.overlap(page, new_site, other) }
}

// The text counts for three fifths, and the title and headings for one each, if the page has them.
fn score(text: Overlap, title_match: Percent?, heading_match: Percent?) -> Percent {
  var total = 2 * text.kept + text.fills, parts = 3
  if title_match is some(percent) {
    total += percent
    parts += 1
  }

  if heading_match is some(percent) {
    total += percent
    parts += 1
  }

  total / parts
}

// The fifth goes by weight, so that a sidebar below the page's own text isn't taken for its ending.
fn ending_kept(spans: [List<Span>], old_text: [Feature], new_text: [Feature]) -> Percent {
  fifth = index.weight(old_text) / 5
  var ending = 0, kept = 0
  for block in reverse spans {
    for span in reverse block {
      if ending > fifth { return index.share(kept, ending) }
      weight = index.weight([index.find(old_text, span.key) else continue])
      ending += weight
      if index.find(new_text, span.key) is not none { kept += weight }
    }
  }

  index.share(kept, ending)
}

const quote_count = 2
const phrases_per_quote = 10

// Quotes the runs of shared phrases that are on the fewest other pages.
fn quotes_from(
  document: Document,
  spans: [List<Span>],
  old_text: [Feature],
  new_text: [Feature],
) -> List<Text> {
  var runs = List<(Int, Text)>()
  for at, block in document.blocks {
    phrases = spans[at].map(span => (span, shared(span, old_text, new_text)))
    for run in phrases.split_where(((_, feature)) => feature is none) {
      quoted = run.first_items(phrases_per_quote)
      if quoted.is_empty() { continue }
      weight = index.weight(quoted.filter_map(((_, feature)) => feature))
      runs.push((weight, block.text[quoted[0].0.start..quoted[quoted.size - 1].0.end]))
    }
  }

  runs.sort_by(((weight, _)) => -weight)
  Set.of(runs.map(((_, text)) => text)).keys().first_items(quote_count)
}

fn shared(phrase: Span, old_text: [Feature], new_text: [Feature]) -> Feature? {
  _ = try index.find(new_text, phrase.key)
  index.find(old_text, phrase.key)
}
