// Helpers for the tests that run the real main, and the real Python, on a simulated machine. The
// sites are in old/ and new/, the list is list.csv, and the output goes to out/.
import csv
import server/scenarios { CommandResult, read_file, run_command, write_file }
import ../helpers { prose }
import ../main

// The sites that a test starts with.
pub type Sites =
  | home              // Both have /.
  | contact           // Both have /contact.html, and neither has /.
  | home_and_contact  // Both have both, as in the next three.
  | moved_page        // /about.html has moved to /company.html.
  | moved_folder      // /about/ has moved to /company/.
  | encoded_targets   // The new site has /tag/AC%2FDC/ and /list.php?cat=Food&Drink.
  | no_new_home       // The new site sends / on to /en/, so its copy has no page at the top.
  | blog              // Four posts have moved, one was dropped, and /menu.html was split.

pub fn with_sites(start: Sites, scene: fn()) {
  scenarios.run(main.main, autostart: false, () => {
    save_sites(start)
    scene()
  })
}

fn save_sites(start: Sites) {
  if start is not :contact | :no_new_home | :blog { save_kept("index.html", :home) }
  if start is not :home | :blog { save_kept("contact.html", :contact) }
  match start {
    :home | :contact | :home_and_contact => {}
    :moved_page => save_moved("about.html", "company.html", :team)
    :moved_folder => save_moved("about/index.html", "company/index.html", :team)
    :encoded_targets => {
      save_moved("band.html", "tag/AC%2FDC/index.html", :team)
      save_page("old/food.html", :tea)
      save_page("new/list.php?cat=Food&Drink", :store)
    }
    :no_new_home => {
      save_moved("index.html", "en/about/index.html", :home)
      save_page("new/en/index.html", :store)
    }
    :blog => {
      for name in ["a", "b", "c", "d"] {
        save_moved("blog/{name}.html", "news/{name}/index.html", article("Post {name}", [name]))
      }

      save_page("old/index.html", article("Hello", ["hello"]))
      save_page("new/index.html", article("Welcome", ["welcome"]))
      save_page("old/blog/gone.html", article("=1+1", ["gone"]))
      save_page("old/menu.html", article("Menu", ["tea", "jam"]))
      save_page("new/tea.html", article("Tea", ["tea"]))
      save_page("new/jam.html", article("Jam", ["jam"]))
    }
  }
}

// What a page says. The named ones have a sentence each, which is just enough to be accepted.
pub type Content =
  | home
  | tea
  | hours
  | team
  | store
  | company
  | jobs
  | bread
  | contact
  | written(title: Text, body: Text)

fn Content.title_and_body(self) -> (Text, Text) {
  match self {
    :home => (
      "Welcome",
      "<p>Our family firm has traded from the same corner of the market square for more than ninety years now</p>",
    )
    :tea => (
      "Green tea",
      "<p>Picked in spring on misty hills and dried the same day, these leaves make a pale and grassy cup</p>",
    )
    :hours => (
      "Opening hours",
      "<p>From next Monday the doors open at seven each morning and close once the last loaf has been sold</p>",
    )
    :team => (
      "The team",
      "<p>Four bakers, two drivers and one very patient bookkeeper keep this whole place running through every season</p>",
    )
    :store => (
      "Store",
      "<p>Browse every blend that we stock, sorted by region, strength and price, with free delivery on larger orders</p>",
    )
    :company => (
      "Company",
      "<p>We began with a borrowed cart and a single kettle, and grew slowly by word of mouth alone</p>",
    )
    :jobs => (
      "Vacancies",
      "<p>An apprentice is wanted for early shifts, with full training given and a hot breakfast included daily</p>",
    )
    :bread => (
      "Bread",
      "<p>Every loaf rises slowly overnight, then bakes on hot stone until its crust turns dark and starts to sing</p>",
    )
    :contact => (
      "Find us",
      "<p>Ring before noon or call in beside the clock tower, where two parking bays are kept free behind our yard</p>",
    )
    :written(title, body) => (title, body)
  }
}

pub fn Content.body(self) -> Text { @title_and_body().1 }

// Returns a page with a heading, a paragraph on each topic, and the site's footer.
pub fn article(title: Str, topics: [Str]) -> Content {
  :written("{title} | Shop", "<h1>{title}</h1>{paragraphs(topics)}<p>{prose("footer")}")
}

// Returns a page with a section's sidebar, a paragraph on each topic, and a picture.
pub fn beside_sidebar(title: Str, topics: [Str] = []) -> Content {
  :written(title, "<div>{prose("club")} {prose("fair")}</div>{paragraphs(topics)}<img>")
}

fn paragraphs(topics: [Str]) -> Text { topics.map(topic => "<p>{prose(topic)}").join("") }

pub fn refresh(seconds: Int) -> Text {
  "<meta http-equiv=\"refresh\" content=\"{seconds}; url=/timeout.aspx\">"
}

pub fn save_page(path: Str, page: Content, notice: Str = "", meta: Str = "", menu: Str = "") {
  (title, body) = page.title_and_body()
  head = "<head>{meta}<title>{title}</title></head>"
  nav = if menu == "" { "" } else { "<nav>{menu}</nav>" }
  write_file(path, "{notice}<!doctype html><html>{head}<body>{nav}{body}</body></html>\n")
}

pub fn save_moved(old_name: Str, new_name: Str, page: Content) {
  save_page("old/{old_name}", page)
  save_page("new/{new_name}", page)
}

pub fn save_kept(name: Str, page: Content) { save_moved(name, name, page) }

// Moves enough posts from /blog/ to /news/ for a folder rule.
pub fn save_moved_posts(old_ending: Str) {
  for name in ["harvest", "kettles", "water", "storage"] {
    save_moved("blog/{name}{old_ending}", "news/{name}/index.html", article(name, [name]))
  }
}

pub fn save_list(lines: Str) {
  write_file("list.csv", "address,visits,redirects to\n{lines}")
}

pub fn decide(rows: Str) {
  write_file("out/review.csv", "old address,best match,decision,note\n{rows}")
}

pub fn run_with_list() -> CommandResult { run_command("old new out --list list.csv") }

// What a run prints. Unless it's told otherwise, each redirected row has a line of its own.
pub fn counts(
  redirected: Int,
  still_there: Int,
  declined: Int = 0,
  to_review: Int = 0,
  visits: Str = "",
  folders: Int = 0,
  lines: Int? = none,
) -> CommandResult {
  last_line = if visits == "" { "" } else { "  visits kept:  {visits}\n" }
  rules = folders.with_noun("folder rule", "folder rules")
  singles = (lines else redirected).with_noun("single address", "single addresses")
  CommandResult {
    stdout: """
      {redirected + still_there + declined + to_review} old addresses
        redirected:   {redirected} ({rules}, {singles})
        still there:  {still_there}
        declined:     {declined}
        to review:    {to_review} (see out/review.csv)
      {last_line}
      """,
  }
}

pub fn refusal(message: Str) -> CommandResult {
  CommandResult { exit_code: 2, stderr: "relaunch: {message}\n" }
}

pub fn output(name: Str) -> Text { read_file("out/{name}") else panic("it was written") }

// Returns each row's address, with its cell in this column.
fn sheet_column(column: Str) -> List<(Text, Text)> {
  text = output("review.csv")
  var reader = csv.named_reader(text, ','), cells = List<(Text, Text)>()
  while reader.next() {
    place = reader.get("old address") else panic("no column")
    cells.push((place, reader.get(column) else panic("no column")))
  }

  cells
}

pub fn cell(place: Str, column: Str) -> Text {
  (sheet_column(column).first_where(row => row.0 == place) else panic("no row")).1
}

pub fn addresses_found(finding: Str) -> Set<Text> {
  Set.of(sheet_column("finding").filter(row => row.1 == finding).map(row => row.0))
}

pub fn nginx_lines() -> List<Text> {
  output("redirects.nginx.conf")
    .lines()
    .filter(line => line.starts_with("  "))
    .map(line => "{line}")
}

// Returns the target of an address's own line, or none if it has no line. The target is empty if
// the line keeps the address from being redirected.
pub fn nginx_target(place: Str) -> Text? {
  config = output("redirects.nginx.conf").replace(`(?:index\.html)?`, "").replace(`\`, "")
  for expression in [place, "{place.trim_suffix("/")}(?:/)?"] {
    if config.cut_text("\"~^{expression}?\" \"").1 is some(rest) { return rest.cut('"').0 }
  }

  none
}
