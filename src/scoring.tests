import ./helpers { among_others, link_to, page }

fn ranked(old_pages: [Page], new_pages: [Page]) -> List<Candidate> {
  candidates(Profile(old_pages), 0, Profile(new_pages))
}

test "the same page scores 100, whatever footer and site name it has" {
  found = ranked(
    [page("/a", "Tea", ["tea", "footer"]), page("/b", "Jam", ["jam", "footer"])],
    [page("/y", "Jam | Shop", ["jam", "legal"]), page("/x", "Tea | Shop", ["tea", "legal"])].map(
      page => {
        var renamed = page
        renamed.document.blocks[0].text = page.document.title.trim_suffix(" | Shop")
        renamed
      }
    ),
  )

  expect found.map(candidate => (candidate.link, candidate.score)) == [(link_to("/x"), 100)]
  expect found[0].quotes == ["tea0 tea1 tea2 tea3 tea4 tea5 tea6 tea7 tea8 tea9 tea10 tea11", "Tea"]
}

test "pages that share only a footer aren't candidates" {
  expect ranked(
    [page("/a", "Tea", ["tea", "footer"]), page("/b", "Jam", ["jam", "footer"])],
    [page("/x", "Soup", ["soup", "footer"])],
  ).is_empty()
}

test "a title and a heading count without any text" {
  [found] = ranked([page("/a", "Tea", ["old"])], [page("/x", "Tea", ["new"])]) else panic("one")
  expect found.title_match == 100 and found.heading_match == 100 and found.score == 41
}

test "a page ranks above a listing that repeats it, which adds nothing" {
  listing = page("/all", "All", ["tea", "jam", "soup"])
  found =
    ranked([page("/a", "Tea", ["tea"])], among_others([listing, page("/x", "Tea", ["tea"])], "n"))
  expect found.map(candidate => (candidate.link, candidate.adds))
    == [(link_to("/x"), 100), (link_to("/all"), 0)]
}

test "each half of a split page adds its share" {
  found = ranked(
    [page("/a", "Menu", ["tea", "jam"])],
    [page("/x", "Tea", ["tea"]), page("/y", "Jam", ["jam"])],
  )
  expect found.map(candidate => candidate.adds) == [49, 49]
}
