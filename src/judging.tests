import ./document { Block, Document }
import ./helpers { among_others, link_to, page, prose }

fn matched(old_pages: [Page], new_pages: [Page]) -> List<Verdict> {
  judge_pages(among_others(old_pages, "old"), among_others(new_pages, "new"))
}

fn finding(old_page: Page, new_pages: [Page]) -> Finding {
  matched([old_page], new_pages)[0].finding
}

test "a page that moved is accepted, even under a new title or with some new text" {
  tea = page("/a", "Tea", ["tea", "pots"])
  expect finding(tea, [page("/x", "Brews", ["tea", "pots"])]) == :same
  expect finding(tea, [page("/x", "Tea", ["tea", "cups"])]) == :same
}

test "a title alone is weak, and so is a page with hardly any text" {
  expect finding(page("/a", "Tea", ["old"]), [page("/x", "Tea", ["new"])]) == :weak
  expect finding(page("/a", "Tea", []), [page("/x", "Tea", [])]) == :weak
  expect finding(page("/a", "Tea", ["tea"]), []) == :no_match
  expect finding(Page { ..page("/a", "", []), is_readable: false }, []) == :unreadable
}

test "a tie is a close call" {
  twins = [page("/uk/tea", "Tea", ["tea"]), page("/us/tea", "Tea", ["tea"])]
  expect finding(page("/a", "Tea", ["tea"]), twins) == :close_call
}

test "a split is noticed, in two parts or in many" {
  topics = ["a", "b", "c", "d", "e", "f", "g", "h"].first_items(each(2, 3, 8)).map(t => t[..])
  parts = topics.map(topic => page("/{topic}", topic, [topic]))
  expect finding(page("/menu", "Menu", topics), parts) == :split
}

test "pages that were combined are accepted, and name each other" {
  var team = page("/team", "Team", ["ann", "bo"])
  for name in ["Ann", "Bo"] {
    team.document.blocks.push(Block { text: name, is_heading: true })
  }

  found = matched([page("/ann", "Ann", ["ann"]), page("/bo", "Bo", ["bo"])], [team])
  expect found[0].finding == :combined and found[0].others == [link_to("/bo")]
  expect found[1].finding == :combined and found[1].others == [link_to("/ann")]
}

test "copies of a page aren't taken for a combination" {
  copies = [page("/a", "Tea", ["tea"]), page("/a?print=1", "Tea", ["tea"])]
  found = matched(copies, [page("/x", "Tea", ["tea", "more"])])
  expect found[0].finding == :same and found[1].finding == :same
}

test "a dropped product isn't sent to its sister" {
  red = page("/red", "Red pot", ["care", "size"])
  blue = page("/blue", "Blue pot", ["care", "size"])
  found = matched([red, blue], [page("/x", "Blue pot", ["care", "size"])])
  expect found[0].finding == :lookalike and found[0].others == [link_to("/blue")]
  expect found[1].finding == :same
}

test "old pages at /a%2Fb and /a/b are only accepted if they lead to one page" {
  topic = each("tea", "jam", "dropped")
  found = matched(
    [page("/a%2Fb", "Tea", ["tea"]), page("/a/b", topic, [topic])],
    [page("/x", "Tea", ["tea"]), page("/y", "Jam", ["jam"])],
  )

  for n in 0..2 {
    expect found[n].finding == if topic == "tea" { :same } else { :two_pages }
  }
}

test "only a page that became the home page leads there" {
  home = page(each("/", "/index.php", "/Default.aspx"), "Welcome", ["hello", "teaser"])
  expect finding(page("/offer", "Welcome", ["teaser"]), [home]) == :home_only
  expect finding(page("/home.html", "Welcome", ["hello", "teaser"]), [home]) == :same
}

test "an old page that only forwards isn't matched by its text" {
  var stub = page("/a", "Redirecting", ["moved"])
  stub.document.forwards = true
  found = matched([stub], [page("/x", "Redirecting", ["moved"])])[0]
  expect found.finding == :forwards and found.candidates.is_empty()
}

// Returns the address that the page would be redirected to without a review.
fn Verdict.accepted(self) -> Link? {
  if @finding.is_strong { @candidates[0].link } else { none }
}

// Many sites give every page the same title, which is as good as none.
type Labels = title | heading | title_and_heading | neither

fn labeled(place: Str, name: Str, labels: Labels, paragraphs: [Text]) -> Page {
  var document = Document {}
  if labels is :title | :title_and_heading { document.title = name }
  if labels is :heading | :title_and_heading {
    document.blocks.push(Block { text: name, is_heading: true })
  }

  for text in paragraphs { document.blocks.push(Block { text }) }
  Page { link: link_to(place), document }
}

type Fate = dropped | moved | shortened | extended | doubled
type Fates = List<Fate> where 2 <= it.size <= 5
type Paragraphs = Int where 1 <= it <= 20

// What tells a family's pages apart, besides their names. In a grid, each page has one of two
// colors and one of three sizes, so none has a sentence of its own.
type Difference = name_only | one_word | paragraph | grid

data Family {
  fates: Fates,
  shared: Paragraphs,
  difference: Difference,
  labels: Labels,
  has_long_names: Bool,
}

fn Family.member(self, folder: Str, number: Int, fate: Fate) -> Page {
  var paragraphs = List.filled_by(@shared, n => prose("care{n}x"))
  match fate {
    :dropped | :moved => {}
    :shortened => paragraphs[0] = paragraphs[0].cut_text(" care0x20").0
    :extended => paragraphs.push(prose("news{number}x"))
    :doubled => for n in 0..=@shared { paragraphs.push(prose("news{number}x{n}x")) }
  }

  name = "{if @has_long_names { "The large glazed clay garden pot" } else { "Pot" }} model{number}"
  paragraphs.push(match @difference {
    :name_only => if @labels is :neither { name } else { "In stock" }
    :one_word => "Its order number is sku{number}"
    :paragraph => prose("own{number}x")
    :grid => "It comes in color{number % 2} and is made in size{number % 3}"
  })

  labeled("/{folder}/{number}", name, @labels, paragraphs)
}

fn check_family(family: Family) {
  var old_pages = List<Page>(), new_pages = List<Page>()
  for number, fate in family.fates {
    old_pages.push(family.member("shop", number, :moved))
    if fate is not :dropped { new_pages.push(family.member("store", number, fate)) }
  }

  found = matched(old_pages, new_pages)
  for number, fate in family.fates {
    expect found[number].accepted() is none
      or found[number].accepted() == link_to("/store/{number}")

    // A page isn't held back by its dropped twins, if it has enough text to be told from others.
    if fate is :moved and new_pages.size == 1 and family.shared > 1 {
      expect found[number].finding == :same
    }
  }
}

test "in a family of near twins, no page is sent to another's address" (family: Family) {
  check_family(family)
}

test "a dropped page isn't sent to its only twin, however that changed" {
  fate = each(Fate.moved, :shortened, :extended, :doubled)
  check_family(Family {
    fates: each([Fate.dropped, fate], [fate, Fate.dropped]),
    shared: each(2, 20),
    difference: each(Difference.all),
    labels: each(Labels.all),
    has_long_names: true,
  })
}

data Post { paragraphs: Length, is_dropped: Bool }
type Length = Int where 1 <= it <= 4
type Posts = List<Post> where 2 <= it.size <= 6
type Opening = Int where 10 <= it <= 100  // The percentage of a post's words that a listing has.
type OldListing = missing | same_posts | with_older_posts

data Blog { posts: Posts, opening: Opening, labels: Labels, old_listing: OldListing }

fn post_text(number: Int, post: Post) -> List<Text> {
  List.filled_by(post.paragraphs, n => prose("post{number}x{n}x"))
}

fn Blog.post(self, folder: Str, number: Size) -> Page {
  labeled("/{folder}/{number}", "Story{number}", @labels, post_text(number, @posts[number]))
}

fn Blog.listing(self, place: Str, posts: [Post]) -> Page {
  var listing = labeled(place, "Latest", @labels, [])
  for number, post in posts {
    text = post_text(number, post).join(" ")
    words = text.words().list()
    teaser = words.first_items(words.size * @opening / 100).join(" ")
    listing.document.blocks.push(Block { text: "Story{number}", is_heading: true })
    listing.document.blocks.push(Block { text: teaser })
  }

  listing
}

fn check_blog(blog: Blog) {
  var old_pages = List<Page>(), new_pages: List<Page> = [blog.listing("/news/", blog.posts)]
  for number, post in blog.posts {
    old_pages.push(blog.post("blog", number))
    if not post.is_dropped { new_pages.push(blog.post("news", number)) }
  }

  older = List.filled(6, Post { paragraphs: 2, is_dropped: true })
  match blog.old_listing {
    :missing => {}
    :same_posts => old_pages.push(blog.listing("/blog/", blog.posts))
    :with_older_posts => old_pages.push(blog.listing("/blog/", blog.posts + older))
  }

  // A page with nearly all of a post is where its text is now, unless that's just the old listing.
  is_combination = blog.opening > 80 and blog.old_listing is not :same_posts
  found = matched(old_pages, new_pages)
  for number, post in blog.posts {
    if post.is_dropped {
      expect found[number].accepted() is none or is_combination
    } else if blog.opening <= 50 {
      expect found[number].accepted() == link_to("/news/{number}")
    } else {
      expect found[number].accepted() is none
        or found[number].accepted() == link_to("/news/{number}")
    }
  }
}

test "a dropped post isn't sent to a listing that repeats its opening" (blog: Blog) {
  check_blog(blog)
}

test "a page with only the opening is an excerpt, unless it has the title too" {
  texts = ["a", "b", "c"].map(topic => prose(topic))
  labels = each(Labels.heading, :title_and_heading)
  found = finding(labeled("/a", "Tea", labels, texts), [labeled("/x", "Tea", labels, texts[..2])])
  expect found == if labels is :heading { :excerpt } else { :same }
}

test "a page with no title may still lose its opening, or a sidebar below its text" {
  texts = ["a", "b", "c", "sidebar"].map(topic => prose(topic))
  neighbors = List.filled_by(6, n => page("/near{n}", "Near{n}", ["near{n}x", "sidebar"]))
  moved = labeled("/x", "Tea", :heading, each(texts[1..], texts[..3]))
  expect matched([labeled("/a", "Tea", :heading, texts)] + neighbors, [moved])[0].finding == :same
}

data Section { neighbors: Neighbors, sidebar: Paragraphs, labels: Labels }
type Neighbors = Int where 1 <= it <= 6

fn Section.member(self, name: Str, own_paragraphs: Size) -> Page {
  own = List.filled_by(own_paragraphs, n => prose("{name}x{n}x"))
  labeled("/{name}", name, @labels, own + List.filled_by(@sidebar, n => prose("sidebar{n}x")))
}

// The old site's gallery and the new site's form have no text of their own. The rest stay.
fn Section.matches(self) -> List<Verdict> {
  neighbors = List.filled_by(@neighbors, n => @member("near{n}", 8))
  matched([@member("gallery", 0)] + neighbors, [@member("form", 0)] + neighbors)
}

test "pages that share nothing but a sidebar aren't the same page" {
  section = Section { neighbors: 6, sidebar: 5, labels: :title_and_heading }
  expect section.matches()[0].finding == :weak
}

test "text that a whole section has is never the reason for a redirect" (section: Section) {
  found = section.matches()
  expect found[0].accepted() is none
  for n in 0..section.neighbors {
    expect found[n + 1].accepted() is none or found[n + 1].accepted() == link_to("/near{n}")
    if section.sidebar <= 8 { expect found[n + 1].finding == :same }
  }
}

// Returns one site's pages with the sidebar. A picture has no other text, and may be saved twice.
fn Section.any_gallery(self, side: Str) -> List<Page> {
  (pictures, articles) = each((1, 1), (1, 2), (2, 0), (2, 1), (3, 0))
  var pages = List.filled_by(pictures, n => @member("{side}{n}picture", 0))
  if each(false, true) {
    pages.push(Page { ..pages[0], link: link_to("/{side}?print") })
  }

  pages + List.filled_by(articles, n => @member("{side}{n}article", 3))
}

test "text that's under several names on each site is never the reason for a redirect" {
  labels = each(Labels.title, :heading, :title_and_heading)
  section = Section { neighbors: 1, sidebar: 2, labels }
  for found in matched(section.any_gallery("old"), section.any_gallery("new")) {
    expect found.accepted() is none
  }
}
