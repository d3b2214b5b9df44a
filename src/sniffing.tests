import system { FakeDisk }
import ./helpers { at }
import ./loading { addresses, site_of }

with Fs, Disk, FileInfo, FileControl = FakeDisk.new()

test "pages are found by their extension or their first bytes, and every file is live" {
  site = site_of([
    ("a/index.html", "Tea"),
    ("app.js", "show('<html>')"),
    ("b.HTM", ""),
    ("c", "\n<!DOCTYPE HTML><p>Cake"),
    ("d.php?id=1", "<!-- saved --><html>"),
    (".git/e.html", ""),
  ])

  expect addresses(site.pages) == ["/a/", "/b.HTM", "/c", "/d.php?id=1"]
  expect site.live() == Set.of(["/", "/a/", "/a", "/app.js", "/b.HTM", "/c", "/d.php?id=1"].map(at))
}

test "a page may begin with any number of blank lines" {
  site = site_of([("a.html", ""), ("b.jsp", "{"\r\n".repeat(600)}<html><p>Tea")])
  expect addresses(site.pages) == ["/a.html", "/b.jsp"]
}

table Preamble | text: Str {
  blank_lines  | "\r\n\t "
  comment      | "<!-- a > b -->"
  old_browsers | "<!--[if IE]><p>Upgrade<![endif]-->"
  declaration  | "<?xml version='1.0'?>"
}

table Root | text: Str                          | is_html: Bool {
  doctype  | "<!DOCTYPE html><p>Tea"            | true
  html     | "<HTML lang=en><p>Tea"             | true
  head     | "<head><title>Tea</title></head>"  | true
  title    | "<title>Tea</title>"               | true
  meta     | "<meta\ncharset=utf-8><p>Tea"      | true
  body     | "<BODY bgcolor=white>Tea"          | true
  warning  | "<br /><b>Warning</b>: slow<html>" | true
  feed     | "<rss><channel><title>Tea</title>" | false
  picture  | "<svg><title>Tea</title></svg>"    | false
  metadata | "<metadata><title>Tea</title>"     | false
  script   | "show('<html>')"                   | false
  nothing  | ""                                 | false
}

type Encoding = utf8 | utf8_with_mark | utf16_little | utf16_big
type Repeats = Int where 0 <= it <= 600
type Preambles = List<(Preamble, Repeats)> where it.size <= 3

fn encoded(ascii: Str, encoding: Encoding) -> List<u8> {
  match encoding {
    :utf8 => concat([ascii])
    :utf8_with_mark => concat(["\u{feff}", ascii])
    :utf16_little => concat([[0xff, 0xfe], ascii.bytes.flat_map(c => concat([[c, 0]]))])
    :utf16_big => concat([[0xfe, 0xff], ascii.bytes.flat_map(c => concat([[0, c]]))])
  }
}

test "a file is a page just when it's HTML, however it begins" (
  preambles: Preambles,
  root: Root,
  encoding: Encoding,
) {
  start = preambles.map(((preamble, repeats)) => preamble.text.repeat(repeats)).join("")
  for name in ["b", "b.cgi"] {
    Fs.files["copy/{name}"] = encoded(start + root.text, encoding)
  }

  pages = addresses(site_of([("a.html", "")]).pages)
  expect pages.has("/b.cgi") == root.is_html

  // With no extension, a script that quotes HTML can't be told from a page after a notice.
  has_early_tag = root is :script and encoded(start + "show('<html", encoding).size <= 4096
  expect pages.has("/b") == (root.is_html or has_early_tag)
}

table Name         | on_disk: Str      | is_page_like: Bool {
  bare             | "b"               | true
  in_dotted_folder | "v1.2/b"          | true
  final_dot        | "Acme Inc."       | true
  php              | "b.min.php"       | true
  asp              | "b.ASP"           | true
  aspx             | "b.aspx"          | true
  jsp              | "b.Jsp"           | true
  cfm              | "b.cfm"           | true
  bare_query       | "b?file=c.js"     | true
  php_query        | "b.php?file=c.js" | true
  html_query       | "index.html?p=1"  | true
  htm_query        | "b.HTM?p=1"       | true
  script           | "b.js"            | false
  script_query     | "b.js?file=c.php" | false
  backup           | "b.php.txt"       | false
  longer           | "b.phps"          | false
  in_page_folder   | "b.php/c.css"     | false
}

test "after a notice, a file is a page just when its name and its first 4,096 bytes say so" {
  name = each(Name.all)
  opening = each("<!DocType HTML", "<html", "<HTML", "<body")
  end = each(100, 4096, 4097)
  Fs.files["copy/{name.on_disk}"] = concat(["Notice:".pad_end(end - opening.size), opening, ">Tea"])
  expect (site_of([("a.html", "")]).pages.size == 2)
    == (name.is_page_like and opening != "<body" and end <= 4096)
}
