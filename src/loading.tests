import system { FakeDisk }
import ./helpers { link_to }

with Fs, Disk, FileInfo, FileControl = FakeDisk.new()

pub fn site_of(files: [(Str, Str)]) -> Site {
  for (name, text) in files { Fs.files["copy/{name}"] = text.bytes }
  load("copy")
}

pub fn addresses(pages: [Page]) -> List<Text> { pages.map(page => page.link.text()) }

pub fn canonical(link: Str) -> Text { "<title>Tea</title><link rel=canonical href='{link}'>" }

test "a page is known by its folder, or by the address that it states" {
  site = site_of([
    ("a.html", canonical("https://tea.example/a")),
    ("b.html", canonical("/elsewhere")),
    ("c/index.php", "<html>"),
    ("d/index.htm", ""),
    ("d/index.html", ""),
  ])

  expect addresses(site.pages) == ["/a", "/b.html", "/c/", "/d/index.htm", "/d/"]
  expect site.pages[0].alias == link_to("/a.html")
    and site.pages[2].alias == link_to("/c/index.php")
}

test "a page that Python can't parse is kept, with no text" {
  site = site_of([("a.html", "<p>&#{"9".repeat(5000)};")])
  expect addresses(site.pages) == ["/a.html"] and not site.pages[0].is_readable
}

test "a folder with no pages isn't a site" {
  expect site_of([("logo.png", "")]) fails LoadError.no_pages
}

test "the same relative link leads to a different folder from each page" {
  site = site_of([
    ("de/a.html", "<a href=shop>"),
    ("de/shop/tea", ""),
    ("en/a.html", "<a href=shop>"),
    ("en/shop/tea", ""),
    ("fr/shop/tea", ""),
  ])

  expect site.unsaved() == [link_to("/de/shop"), link_to("/en/shop")]
}

test "a relative link isn't resolved from a page's encoded slash" {
  site = site_of([("tag/AC%2FDC/index.html", "<a href=../all>"), ("tag/all/a", "")])
  expect site.unsaved() == [link_to("/tag/all")]
}
