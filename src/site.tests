import system { FakeDisk }
import ./helpers { at, link_to }
import ./loading { addresses, canonical, site_of }

with Fs, Disk, FileInfo, FileControl = FakeDisk.new()

test "no redirect leads to a copy of a page, or to a page that forwards" {
  site = site_of([
    ("a.html", canonical("/a.html")),
    ("index.html?p=1", "<html>{canonical("/a.html")}"),
    ("moved.html", "<meta http-equiv=refresh content='0; url=/a.html'>"),
  ])

  expect addresses(site.destinations()) == ["/a.html"]
  expect not site.endpoints().has(link_to("/moved.html"))
}

table Folder | on_disk: Str | in_link: Str {
  top        | ""           | "/"
  shop       | "shop/"      | "/shop/"
  deep       | "shop/a b/"  | "/shop/a%20b/"
  accented   | "café/"      | "/caf%c3%a9/"
}

table FileName | on_disk: Str   | in_link: Str       | is_index: Bool {
  index_html   | "index.html"   | "index.html"       | true
  index_htm    | "index.htm"    | "index.htm"        | true
  index_php    | "index.php"    | "index.php"        | true
  default_asp  | "Default.asp"  | "Default.asp"      | true
  default_aspx | "default.aspx" | "default.aspx"     | true
  not_index    | "myindex.php"  | "myindex.php"      | false
  page         | "tea.html"     | "tea.html"         | false
  bare         | "tea"          | "tea"              | false
  download     | "50% #1.pdf"   | "50%25%20%231.pdf" | false
  hidden       | ".well-known"  | ".well-known"      | false
}

table Query | on_disk: Str  | in_link: Str {
  no_query  | ""            | ""
  number    | "?id=1"       | "?id=1"
  encoded   | "?go=a%2Fb c" | "?go=a/b%20c"
}

type Content = plain_text | page | forwarding | unparsable | states_short_address

data SavedFile { folder: Folder, name: FileName, query: Query, content: Content }

fn SavedFile.on_disk(self) -> Text { "{@folder.on_disk}{@name.on_disk}{@query.on_disk}" }

fn SavedFile.text(self) -> Text {
  match @content {
    :plain_text => "<?php show();"
    :page => "<html><p>Tea"
    :forwarding => "<html><meta http-equiv=refresh content='0; url=/'>"
    :unparsable => "<html>&#{"9".repeat(5000)};"
    :states_short_address => "<html>{canonical("{@folder.in_link}tea")}"
  }
}

// The links that a server would answer with this file, by NOTES.md.
fn SavedFile.links(self) -> List<Text> {
  folder = @folder.in_link
  query = @query.in_link
  var links: List<Text> = ["{folder}{@name.in_link}{query}"]
  if @name.is_index {
    links.push("{folder}{query}")
    links.push("{folder}index.html{query}")
    if @folder is not :top { links.push("{folder.trim_suffix("/")}{query}") }
  }

  if @name is :page and @query is :no_query and @content is :states_short_address {
    links.push("{folder}tea")
  }

  links
}

type SavedFiles = List<SavedFile> where it.size <= 8

test "/ and every address of every file are live, and nothing else is" (drawn: SavedFiles) {
  files = Map.of(drawn, file => (file.on_disk(), file)).values()
  for file in files { Fs.files["copy/{file.on_disk()}"] = file.text().bytes }
  live = site_of([("about.html", "")]).live()
  links = files.flat_map(file => file.links()) + ["/"]
  for link in links { expect live.has(at(link)) }
  expect live.difference(Set.of(links.map(link => at(link)))).keys() == [at("/about.html")]
}
