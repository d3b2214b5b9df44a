import ./helpers { at, link_to, plan_of, renaming }

test "exceptions are added just where a folder rule would be wrong" {
  plan = plan_of(
    [("/blog/a/", "/news/a/"), ("/blog/b/", "/other/")],
    live: ["/blog/kept/"],
    staying: ["/blog/doubtful/", "/gone/"],
  )

  rules = Rules.carry_out(plan, [renaming("/blog/", "/", "/news/", "/")])
  expect rules.exceptions == Map.of_pairs([
    (at("/blog/b/"), Exception.go_to(link_to("/other/"))),
    (at("/blog/b"), Exception.go_to(link_to("/other/"))),
    (at("/blog/doubtful/"), Exception.stay),
    (at("/blog/doubtful"), Exception.stay),
    (at("/blog/kept/"), Exception.stay),
    (at("/blog/kept"), Exception.stay),
  ])

  expect rules.follow(at("/blog/a/")) == link_to("/news/a/")
  expect rules.follow(at("/blog/b/?utm=x")) == link_to("/other/")
  expect rules.follow(at("/blog/kept/?utm=x")) is none
}

test "a page with a query doesn't follow its path" {
  plan = plan_of([("/p.php?id=1", "/one/"), ("/p.php", "/all/")], staying: ["/p.php?id=2"])
  rules = Rules.carry_out(plan, [])
  expect rules.follow(at("/p.php?id=1")) == link_to("/one/")
  expect rules.follow(at("/p.php?id=2")) is none
}

test "a page with a query is followed by its links from mailings and adverts" {
  plan = plan_of([("/p.php?id=1", "/one/"), ("/p.php", "/p/")], staying: ["/p.php?id=2"])
  rules = Rules.carry_out(plan, [])
  expect rules.follow(at("/p.php?id=1&utm_source=mail")) == link_to("/one/")
  expect rules.follow(at("/p.php?id=2&fbclid=3")) is none
}

test "an unknown query isn't dumped on the home page" {
  rules = Rules.carry_out(plan_of([("/index.php", "/")]), [])
  expect rules.follow(at("/index.php")) == link_to("/")
  expect rules.follow(at("/index.php?id=7")) is none
}

test "a page with a query still exists when a visitor adds a campaign tag" {
  moved = plan_of([("/shop/p.php", "/store/")], live: ["/shop/p.php?id=1"])
  kept = plan_of([], live: ["/shop/p.php?id=1"])
  rules = Rules.carry_out(each(moved, kept), [renaming("/shop/", ".php", "/store/", "/")])
  expect rules.follow(at("/shop/p.php?id=1&utm_source=mail")) is none
}

test "a folder that moved to the top dumps nothing on the home page's file" {
  plan = plan_of([("/en/default.aspx", "/")], live: ["/default.aspx"])
  rules = Rules.carry_out(plan, [renaming("/en/", ".aspx", "/", ".aspx")])
  expect rules.follow(at("/en/default.aspx?id=7")) is none
  expect rules.follow(at("/en/shop/default.aspx")) == link_to("/shop/default.aspx")
}

test "a short form isn't sent home, nor where a folder rule would send it" {
  rules = Rules.carry_out(plan_of([("/blog/a/", "/")]), [renaming("/blog/", "/", "/news/", "/")])
  expect rules.follow(at("/blog/a/")) == link_to("/") and rules.follow(at("/blog/a")) is none
}

test "a query without its slash goes where it does with it, and takes no more lines" {
  moves = [("/shop/a/", "/store/a/"), ("/shop/a/?id=1", "/one/"), ("/shop/a/?id=2", "/")]
  plan = plan_of(moves, staying: ["/shop/a/?id=3"])
  folders: List<FolderRule> = if each(true, false) {
    [renaming("/shop/", "/", "/store/", "/")]
  } else {
    []
  }

  rules = Rules.carry_out(plan, folders)
  expect rules.follow(at("/shop/a?utm=x")) == link_to("/store/a/")
  expect rules.follow(at("/shop/a?id=1")) == link_to("/one/")
  expect rules.follow(at(each("/shop/a?id=2", "/shop/a?id=3"))) is none

  // One more keeps /shop/a?id=2 from the home page.
  expect rules.size() == 5
}

test "a query's redirect does nothing for it without its slash" {
  expect Rules.carry_out(plan_of([("/a/?id=1", "/one/")]), []).follow(at("/a?id=1")) is none
  rules = Rules.carry_out(plan_of([("/a/?id=1", "/one/"), ("/a", "/own/")]), [])
  expect rules.follow(at("/a?id=1")) == link_to("/own/")
}

test "a short form that leads home doesn't leave its queries to a declined page's folder rule" {
  plan = plan_of([("/blog/a", "/"), ("/blog/a?id=1", "/news/a/")], staying: ["/blog/a/"])
  rules = Rules.carry_out(plan, [renaming("/blog/", "/", "/news/", "/")])
  expect rules.follow(at("/blog/a")) == link_to("/") and rules.follow(at("/blog/a?utm=x")) is none
  expect rules.follow(at("/blog/a?id=1")) == link_to("/news/a/")
}
