// Records which pages of one site have each feature, such as a phrase or a word of a title, and
// discounts the features that are repeated.

pub type Percent = Int where 0 <= it <= 100

// `spread` is how many different pages of its site have the feature. It weighs 1 / spread.
// It's exclusive if it's on just one page, and any copies of that with the same title.
pub data Feature { key: u64, spread: u32, is_exclusive: Bool } where spread > 0

pub data Posting { key: u64, page: u32 }

pub type Index {
  pub readonly pages: List<List<Feature>>,  // Each page's features, sorted by key.
  weights: List<Int>,                       // The weight of each page's features.
  postings: List<Posting>,                  // Sorted by key.
}

pub fn Index.new(take page_keys: List<List<u64>>, titles: [Text]) -> Index {
  require titles.size == page_keys.size

  var postings = List<Posting>(), seen = Set<List<u64>>(), is_first_copy = List<Bool>()
  page_count = page_keys.size
  for page, keys in take page_keys {
    var sorted = keys
    sorted.sort()
    sorted.dedup()
    for key in sorted { postings.push(Posting { key, page: u32(page) }) }
    is_first_copy.push(not seen.has(sorted))
    seen.add(sorted)
  }

  postings.sort_by(posting => posting.key)
  var pages = List.filled(page_count, List<Feature>())
  for group in postings.chunks_by(posting => posting.key) {
    if is_on_most_pages(group.size, page_count) { continue }

    // A page that was saved under several addresses is no less distinctive for that.
    spread = u32(group.count(posting => is_first_copy[posting.page]))

    // But pages with nothing but their section's sidebar have the same text too.
    title = titles[group[0].page]
    is_exclusive = spread == 1 and group.all(posting => titles[posting.page] == title)
    for posting in group {
      pages[posting.page].push(Feature { key: posting.key, spread, is_exclusive })
    }
  }

  Index { pages, weights: pages.map(page => weight(page)), postings }
}

// Menus, footers and the site's name say nothing about a page, so they're left out altogether.
fn is_on_most_pages(count: Size, page_count: Size) -> Bool { count > 1 and count * 2 > page_count }

pub fn Index.pages_with(self, key: u64) -> [Posting] {
  onward = @postings[@postings.partition_point(posting => posting.key < key)..]
  onward[..onward.partition_point(posting => posting.key == key)]
}

// Weights are whole numbers, so that they add up exactly. This is the weight of a unique feature,
// and every spread up to 16 divides it.
const full_weight: Int = 720_720_000

pub fn weight(features: [Feature]) -> Int { features.sum(feature => full_weight / feature.spread) }

pub fn share(part: Int, total: Int) -> Percent {
  require 0 <= part <= total

  if total == 0 { 0 } else { Int(i128(part) * 100 / total) }
}

pub fn find(features: [Feature], key: u64) -> Feature? {
  found = try features.get(features.partition_point(feature => feature.key < key))
  if found.key == key { found } else { none }
}

pub data Overlap {
  kept: Percent,   // How much of the old page the new one has.
  fills: Percent,  // How much of the new page that is.
  strength: Int,   // How many features they share, where one that's on n pages counts as 1 / n.
  shared: Int,     // The same, with none discounted.
  exclusive: Int,  // How many of those are exclusive on the old site, or on the new one.
  repeated: Int,   // How many are on another old page, not counting exact copies.
}

// Compares a page of the old site with one of the new. The new page may hold a whole site's text,
// and be a candidate for every old page, so it's searched and never read through.
pub fn Index.overlap(self, page: Size, new_site: Index, new_page: Size) -> Overlap {
  var kept = 0, fills = 0, strength = 0, shared = 0, exclusive = 0, repeated = 0
  for feature in @pages[page] {
    other = find(new_site.pages[new_page], feature.key) else continue
    kept += full_weight / feature.spread
    fills += full_weight / other.spread
    strength += full_weight / max(feature.spread, other.spread)
    shared += 1
    if feature.is_exclusive or other.is_exclusive { exclusive += 1 }
    if feature.spread > 1 { repeated += 1 }
  }

  Overlap {
    kept: share(kept, @weights[page]),
    fills: share(fills, new_site.weights[new_page]),
    strength: strength / full_weight,
    shared,
    exclusive,
    repeated,
  }
}

// Counts the features that all three pages have.
pub fn shared_by_all(first: [Feature], second: [Feature], third: [Feature]) -> Int {
  var count = 0, at = 0
  for feature in first {
    while at < second.size and second[at].key < feature.key { at += 1 }
    if second.get(at)?.key == feature.key and find(third, feature.key) is not none { count += 1 }
  }

  count
}
