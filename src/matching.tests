import ./document { Block }
import ./helpers { among_others, at, page }

fn matched(old_pages: [Page], new_pages: [Page]) -> List<Match> {
  match_pages(among_others(old_pages, "old"), among_others(new_pages, "new"))
}

fn finding(old_page: Page, new_pages: [Page]) -> Finding {
  matched([old_page], new_pages)[0].finding
}

test "a page that moved is accepted, even under a new title or with some new text" {
  tea = page("/a", "Tea", ["tea", "pots"])
  expect finding(tea, [page("/x", "Brews", ["tea", "pots"])]) == :same
  expect finding(tea, [page("/x", "Tea", ["tea", "cups"])]) == :same
}

test "a title alone is weak, and so is a page with hardly any text" {
  expect finding(page("/a", "Tea", ["old"]), [page("/x", "Tea", ["new"])]) == :weak
  expect finding(page("/a", "Tea", []), [page("/x", "Tea", [])]) == :weak
  expect finding(page("/a", "Tea", ["tea"]), []) == :no_match
  expect finding(Page { ..page("/a", "", []), is_readable: false }, []) == :unreadable
}

test "a tie is a close call" {
  twins = [page("/uk/tea", "Tea", ["tea"]), page("/us/tea", "Tea", ["tea"])]
  expect finding(page("/a", "Tea", ["tea"]), twins) == :close_call
}

test "a split is noticed, in two parts or in many" {
  topics = ["a", "b", "c", "d", "e", "f", "g", "h"].first_items(each(2, 3, 8)).map(t => t[..])
  parts = topics.map(topic => page("/{topic}", topic, [topic]))
  expect finding(page("/menu", "Menu", topics), parts) == :split
}

test "pages that were combined are accepted, and name each other" {
  var team = page("/team", "Team", ["ann", "bo"])
  for name in ["Ann", "Bo"] {
    team.document.blocks.push(Block { text: name, is_heading: true })
  }

  found = matched([page("/ann", "Ann", ["ann"]), page("/bo", "Bo", ["bo"])], [team])
  expect found[0].finding == :combined and found[0].others == [at("/bo")]
  expect found[1].finding == :combined and found[1].others == [at("/ann")]
}

test "copies of a page aren't taken for a combination" {
  copies = [page("/a", "Tea", ["tea"]), page("/a?print=1", "Tea", ["tea"])]
  found = matched(copies, [page("/x", "Tea", ["tea", "more"])])
  expect found[0].finding == :same and found[1].finding == :same
}

test "a dropped product isn't sent to its sister" {
  red = page("/red", "Red pot", ["care", "size"])
  blue = page("/blue", "Blue pot", ["care", "size"])
  found = matched([red, blue], [page("/x", "Blue pot", ["care", "size"])])
  expect found[0].finding == :lookalike and found[0].others == [at("/blue")]
  expect found[1].finding == :same
}

test "only a page that became the home page leads there" {
  home = page(each("/", "/index.php", "/Default.aspx"), "Welcome", ["hello", "teaser"])
  expect finding(page("/offer", "Welcome", ["teaser"]), [home]) == :home_only
  expect finding(page("/home.html", "Welcome", ["hello", "teaser"]), [home]) == :same
}

test "an old page that only forwards isn't matched by its text" {
  var stub = page("/a", "Redirecting", ["moved"])
  stub.document.forwards = true
  found = matched([stub], [page("/x", "Redirecting", ["moved"])])[0]
  expect found.finding == :forwards and found.candidates.is_empty()
}
