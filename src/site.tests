import system { FakeDisk }
import ./helpers { at }

with Fs, Disk, FileInfo, FileControl = FakeDisk.new()

fn site_of(files: [(Str, Str)]) -> Site {
  for (name, text) in files { Fs.files["copy/{name}"] = text.bytes }
  load("copy")
}

fn addresses(pages: [Page]) -> List<Text> { pages.map(page => page.address.text()) }

fn canonical(link: Str) -> Text { "<title>Tea</title><link rel=canonical href='{link}'>" }

test "pages are found by their extension or their first bytes, and every file is live" {
  site = site_of([
    ("a/index.html", "Tea"),
    ("app.js", "show('<html>')"),
    ("b.HTM", ""),
    ("c", "\n<!DOCTYPE HTML><p>Cake"),
    ("d.php?id=1", "<!-- saved --><html>"),
    (".git/e.html", ""),
  ])

  expect addresses(site.pages) == ["/a/", "/b.HTM", "/c", "/d.php?id=1"]
  expect site.live() == Set.of(["/a/", "/a", "/app.js", "/b.HTM", "/c", "/d.php?id=1"].map(at))
}

test "a page is known by its folder, or by the address that it states" {
  site = site_of([
    ("a.html", canonical("https://tea.example/a")),
    ("b.html", canonical("/elsewhere")),
    ("c/index.php", "<html>"),
    ("d/index.htm", ""),
    ("d/index.html", ""),
  ])

  expect addresses(site.pages) == ["/a", "/b.html", "/c/", "/d/index.htm", "/d/"]
  expect site.pages[0].aliases == [at("/a.html")] and site.pages[2].aliases == [at("/c/index.php")]
}

test "no redirect leads to a copy of a page, or to a page that forwards" {
  site = site_of([
    ("a.html", canonical("/a.html")),
    ("index.html?p=1", "<html>{canonical("/a.html")}"),
    ("moved.html", "<meta http-equiv=refresh content='0; url=/a.html'>"),
  ])

  expect addresses(site.destinations()) == ["/a.html"]
  expect not site.endpoints().has(at("/moved.html"))
}

test "a page that Python can't parse is kept, with no text" {
  site = site_of([("a.html", "<p>&#{"9".repeat(5000)};")])
  expect addresses(site.pages) == ["/a.html"] and not site.pages[0].is_readable
}

test "a folder with no pages isn't a site" {
  expect site_of([("logo.png", "")]) fails LoadError.no_pages
}
