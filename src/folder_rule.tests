import ./helpers { at, link_to, renaming }

test "a folder rule keeps each page's name" {
  rule = renaming("/blog/", ".html", "/news/", "/")
  expect rule.follow(at("/blog/2024/open-day.html?utm=x")) == link_to("/news/2024/open-day/")
}

test "a folder rule leaves other folders, other kinds of file and odd names alone" {
  place =
    each("/blogs/a.html", "/blog/a.png", "/blog/", "/blog//a.html", "/blog/a b.html", "/blog/.html")
  expect renaming("/blog/", ".html", "/", "/").follow(at(place)) is none
  expect renaming("/blog/", "", "/", "").follow(at(each("/blog/a/", "/blog/a.png"))) is none
  expect renaming("/en/", ".php", "/", ".html").follow(at("/en/index.php")) is none
}

test "a rule for a slash covers a name without it, unless it would lead to itself" {
  expect renaming("/blog/", "/", "/news/", "/").follow(at("/blog/rye?utm=x"))
    == link_to("/news/rye/")
  other = each("/blog", "/blog/rye.png", "/blog/index", "/blog/rye//")
  expect renaming("/blog/", "/", "/news/", "/").follow(at(other)) is none
  expect renaming("/blog/", "/", "/blog/", "").follow(at("/blog/rye")) is none
}

test "a folder can lead to one page" {
  rule = FolderRule {
    from: Pattern { folder: "/team/", ending: "/" },
    to: :page(link_to("/about/")),
  }

  expect rule.follow(at("/team/ann/")) == link_to("/about/")
}
