import system { FakeDisk }
import ./helpers { at, link_to }

with Fs, Disk, FileInfo, FileControl = FakeDisk.new()

fn site_of(files: [(Str, Str)]) -> Site {
  for (name, text) in files { Fs.files["copy/{name}"] = text.bytes }
  load("copy")
}

fn addresses(pages: [Page]) -> List<Text> { pages.map(page => page.link.text()) }

fn canonical(link: Str) -> Text { "<title>Tea</title><link rel=canonical href='{link}'>" }

test "pages are found by their extension or their first bytes, and every file is live" {
  site = site_of([
    ("a/index.html", "Tea"),
    ("app.js", "show('<html>')"),
    ("b.HTM", ""),
    ("c", "\n<!DOCTYPE HTML><p>Cake"),
    ("d.php?id=1", "<!-- saved --><html>"),
    (".git/e.html", ""),
  ])

  expect addresses(site.pages) == ["/a/", "/b.HTM", "/c", "/d.php?id=1"]
  expect site.live() == Set.of(["/", "/a/", "/a", "/app.js", "/b.HTM", "/c", "/d.php?id=1"].map(at))
}

test "a page may begin with any number of blank lines" {
  site = site_of([("a.html", ""), ("b.jsp", "{"\r\n".repeat(600)}<html><p>Tea")])
  expect addresses(site.pages) == ["/a.html", "/b.jsp"]
}

test "a page is known by its folder, or by the address that it states" {
  site = site_of([
    ("a.html", canonical("https://tea.example/a")),
    ("b.html", canonical("/elsewhere")),
    ("c/index.php", "<html>"),
    ("d/index.htm", ""),
    ("d/index.html", ""),
  ])

  expect addresses(site.pages) == ["/a", "/b.html", "/c/", "/d/index.htm", "/d/"]
  expect site.pages[0].alias == link_to("/a.html")
    and site.pages[2].alias == link_to("/c/index.php")
}

test "no redirect leads to a copy of a page, or to a page that forwards" {
  site = site_of([
    ("a.html", canonical("/a.html")),
    ("index.html?p=1", "<html>{canonical("/a.html")}"),
    ("moved.html", "<meta http-equiv=refresh content='0; url=/a.html'>"),
  ])

  expect addresses(site.destinations()) == ["/a.html"]
  expect not site.endpoints().has(link_to("/moved.html"))
}

test "a page that Python can't parse is kept, with no text" {
  site = site_of([("a.html", "<p>&#{"9".repeat(5000)};")])
  expect addresses(site.pages) == ["/a.html"] and not site.pages[0].is_readable
}

test "a folder with no pages isn't a site" {
  expect site_of([("logo.png", "")]) fails LoadError.no_pages
}

table Folder | on_disk: Str | in_link: Str {
  top        | ""           | "/"
  shop       | "shop/"      | "/shop/"
  deep       | "shop/a b/"  | "/shop/a%20b/"
  accented   | "café/"      | "/caf%c3%a9/"
}

table FileName | on_disk: Str   | in_link: Str       | is_index: Bool {
  index_html   | "index.html"   | "index.html"       | true
  index_htm    | "index.htm"    | "index.htm"        | true
  index_php    | "index.php"    | "index.php"        | true
  default_asp  | "Default.asp"  | "Default.asp"      | true
  default_aspx | "default.aspx" | "default.aspx"     | true
  not_index    | "myindex.php"  | "myindex.php"      | false
  page         | "tea.html"     | "tea.html"         | false
  bare         | "tea"          | "tea"              | false
  download     | "50% #1.pdf"   | "50%25%20%231.pdf" | false
  hidden       | ".well-known"  | ".well-known"      | false
}

table Query | on_disk: Str  | in_link: Str {
  no_query  | ""            | ""
  number    | "?id=1"       | "?id=1"
  encoded   | "?go=a%2Fb c" | "?go=a/b%20c"
}

type Content = plain_text | page | forwarding | unparsable | states_short_address

data SavedFile { folder: Folder, name: FileName, query: Query, content: Content }

fn SavedFile.on_disk(self) -> Text { "{@folder.on_disk}{@name.on_disk}{@query.on_disk}" }

fn SavedFile.text(self) -> Text {
  match @content {
    :plain_text => "<?php show();"
    :page => "<html><p>Tea"
    :forwarding => "<html><meta http-equiv=refresh content='0; url=/'>"
    :unparsable => "<html>&#{"9".repeat(5000)};"
    :states_short_address => "<html>{canonical("{@folder.in_link}tea")}"
  }
}

// The links that a server would answer with this file, by NOTES.md.
fn SavedFile.links(self) -> List<Text> {
  folder = @folder.in_link
  query = @query.in_link
  var links: List<Text> = ["{folder}{@name.in_link}{query}"]
  if @name.is_index {
    links.push("{folder}{query}")
    links.push("{folder}index.html{query}")
    if @folder is not :top { links.push("{folder.trim_suffix("/")}{query}") }
  }

  if @name is :page and @query is :no_query and @content is :states_short_address {
    links.push("{folder}tea")
  }

  links
}

type SavedFiles = List<SavedFile> where it.size <= 8

test "/ and every address of every file are live, and nothing else is" (drawn: SavedFiles) {
  files = Map.of(drawn, file => (file.on_disk(), file)).values()
  for file in files { Fs.files["copy/{file.on_disk()}"] = file.text().bytes }
  live = site_of([("about.html", "")]).live()
  links = files.flat_map(file => file.links()) + ["/"]
  for link in links { expect live.has(at(link)) }
  expect live.difference(Set.of(links.map(link => at(link)))).keys() == [at("/about.html")]
}

table Preamble | text: Str {
  blank_lines  | "\r\n\t "
  comment      | "<!-- a > b -->"
  old_browsers | "<!--[if IE]><p>Upgrade<![endif]-->"
  declaration  | "<?xml version='1.0'?>"
}

table Root | text: Str                          | is_html: Bool {
  doctype  | "<!DOCTYPE html><p>Tea"            | true
  html     | "<HTML lang=en><p>Tea"             | true
  head     | "<head><title>Tea</title></head>"  | true
  title    | "<title>Tea</title>"               | true
  meta     | "<meta\ncharset=utf-8><p>Tea"      | true
  body     | "<BODY bgcolor=white>Tea"          | true
  warning  | "<br /><b>Warning</b>: slow<html>" | true
  feed     | "<rss><channel><title>Tea</title>" | false
  picture  | "<svg><title>Tea</title></svg>"    | false
  metadata | "<metadata><title>Tea</title>"     | false
  script   | "show('<html>')"                   | false
  nothing  | ""                                 | false
}

type Encoding = utf8 | utf8_with_mark | utf16_little | utf16_big
type Repeats = Int where 0 <= it <= 600
type Preambles = List<(Preamble, Repeats)> where it.size <= 3

fn encoded(ascii: Str, encoding: Encoding) -> List<u8> {
  match encoding {
    :utf8 => concat([ascii])
    :utf8_with_mark => concat(["\u{feff}", ascii])
    :utf16_little => concat([[0xff, 0xfe], ascii.bytes.flat_map(c => concat([[c, 0]]))])
    :utf16_big => concat([[0xfe, 0xff], ascii.bytes.flat_map(c => concat([[0, c]]))])
  }
}

test "a file is a page just when it's HTML, however it begins" (
  preambles: Preambles,
  root: Root,
  encoding: Encoding,
) {
  start = preambles.map(((preamble, repeats)) => preamble.text.repeat(repeats)).join("")
  for name in ["b", "b.cgi"] {
    Fs.files["copy/{name}"] = encoded(start + root.text, encoding)
  }

  pages = addresses(site_of([("a.html", "")]).pages)
  expect pages.has("/b.cgi") == root.is_html

  // With no extension, a script that quotes HTML can't be told from a page after a notice.
  has_early_tag = root is :script and encoded(start + "show('<html", encoding).size <= 4096
  expect pages.has("/b") == (root.is_html or has_early_tag)
}

test "the same relative link leads to a different folder from each page" {
  site = site_of([
    ("de/a.html", "<a href=shop>"),
    ("de/shop/tea", ""),
    ("en/a.html", "<a href=shop>"),
    ("en/shop/tea", ""),
    ("fr/shop/tea", ""),
  ])

  expect site.unsaved() == [link_to("/de/shop"), link_to("/en/shop")]
}

test "a relative link isn't resolved from a page's encoded slash" {
  site = site_of([("tag/AC%2FDC/index.html", "<a href=../all>"), ("tag/all/a", "")])
  expect site.unsaved() == [link_to("/tag/all")]
}

table Name         | on_disk: Str      | is_page_like: Bool {
  bare             | "b"               | true
  in_dotted_folder | "v1.2/b"          | true
  final_dot        | "Acme Inc."       | true
  php              | "b.min.php"       | true
  asp              | "b.ASP"           | true
  aspx             | "b.aspx"          | true
  jsp              | "b.Jsp"           | true
  cfm              | "b.cfm"           | true
  bare_query       | "b?file=c.js"     | true
  php_query        | "b.php?file=c.js" | true
  html_query       | "index.html?p=1"  | true
  htm_query        | "b.HTM?p=1"       | true
  script           | "b.js"            | false
  script_query     | "b.js?file=c.php" | false
  backup           | "b.php.txt"       | false
  longer           | "b.phps"          | false
  in_page_folder   | "b.php/c.css"     | false
}

test "after a notice, a file is a page just when its name and its first 4,096 bytes say so" {
  name = each(Name.all)
  opening = each("<!DocType HTML", "<html", "<HTML", "<body")
  end = each(100, 4096, 4097)
  Fs.files["copy/{name.on_disk}"] = concat(["Notice:".pad_end(end - opening.size), opening, ">Tea"])
  expect (site_of([("a.html", "")]).pages.size == 2)
    == (name.is_page_like and opening != "<body" and end <= 4096)
}
