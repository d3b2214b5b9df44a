fn untitled(pages: List<List<u64>>) -> Index { Index(pages, pages.map(_ => "")) }

fn spreads(features: [Feature]) -> List<(u64, u32)> {
  features.map(feature => (feature.key, feature.spread))
}

test "what's on most pages is left out, and what's on half of them is discounted" {
  index = untitled([[9, 2, 1, 1], [9, 2], [9, 3], [4]])
  expect spreads(index.pages[0]) == [(1, 1), (2, 2)]
  expect index.pages_with(2).map(posting => posting.page) == [0, 1]
  expect index.pages_with(5).is_empty()
}

test "a site of one page keeps its text" { expect untitled([[1]]).pages[0].size == 1 }

test "copies of a page count once" {
  expect spreads(untitled([[1], [1], [2], [3]]).pages[1]) == [(1, 1)]
}

test "the same text under another title weighs as much, but isn't exclusive" {
  title = each("Owl", "Fox")
  feature = Index([[1], [1], [2], [3]], ["Owl", title, "", ""]).pages[1][0]
  expect feature.spread == 1 and feature.is_exclusive == (title == "Owl")
}

test "a repeated feature weighs less in an overlap" {
  before = untitled([[1, 2, 3], [3], [8], [9], []])
  after = untitled([[1, 3, 4, 5]])
  expect before.overlap(0, after, 0)
    == Overlap { kept: 60, fills: 50, strength: 1, shared: 2, exclusive: 2, repeated: 1 }
  expect before.overlap(4, after, 0)
    == Overlap { kept: 0, fills: 0, strength: 0, shared: 0, exclusive: 0, repeated: 0 }
}

test "only what's on all three pages is shared by all" {
  pages = untitled([[1, 2, 3, 5], [2, 3, 4, 5], [1, 3, 4, 5], [7], [8], [9]]).pages
  expect shared_by_all(pages[0], pages[1], pages[2]) == 2
}

type Small = u64 where it < 6

test "a page has just its features that most pages lack" (pages: List<List<Small>>) {
  index = untitled(pages.map(page => page.map(key => u64(key))))
  for at, page in pages {
    for key in 0..6 {
      count = pages.count(other => other.any(item => item == key))
      is_kept = page.any(item => item == key) and (count == 1 or count <= pages.size - count)
      expect (find(index.pages[at], u64(key)) is not none) == is_kept
    }
  }
}
