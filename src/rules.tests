import ./helpers { at, plan_of, renaming }

test "exceptions are added just where a folder rule would be wrong" {
  plan = plan_of(
    [("/blog/a/", "/news/a/"), ("/blog/b/", "/other/")],
    live: ["/blog/kept/"],
    staying: ["/blog/doubtful/", "/gone/"],
  )

  rules = Rules.carry_out(plan, [renaming("/blog/", "/", "/news/", "/")])
  expect rules.exceptions == Map.of_pairs([
    (at("/blog/b/"), Exception.go_to(at("/other/"))),
    (at("/blog/b"), Exception.go_to(at("/other/"))),
    (at("/blog/doubtful/"), Exception.stay),
    (at("/blog/doubtful"), Exception.stay),
    (at("/blog/kept/"), Exception.stay),
    (at("/blog/kept"), Exception.stay),
  ])

  expect rules.follow(at("/blog/a/")) == at("/news/a/")
  expect rules.follow(at("/blog/b/?utm=x")) == at("/other/")
  expect rules.follow(at("/blog/kept/?utm=x")) is none
}

test "a page with a query doesn't follow its path" {
  plan = plan_of([("/p.php?id=1", "/one/"), ("/p.php", "/all/")], staying: ["/p.php?id=2"])
  rules = Rules.carry_out(plan, [])
  expect rules.follow(at("/p.php?id=1")) == at("/one/")
  expect rules.follow(at("/p.php?id=2")) is none
}

test "an unknown query isn't dumped on the home page" {
  rules = Rules.carry_out(plan_of([("/index.php", "/")]), [])
  expect rules.follow(at("/index.php")) == at("/")
  expect rules.follow(at("/index.php?id=7")) is none
}

test "a page with a query still exists when a visitor adds a campaign tag" {
  moved = plan_of([("/shop/p.php", "/store/")], live: ["/shop/p.php?id=1"])
  kept = plan_of([], live: ["/shop/p.php?id=1"])
  rules = Rules.carry_out(each(moved, kept), [renaming("/shop/", ".php", "/store/", "/")])
  expect rules.follow(at("/shop/p.php?id=1&utm_source=mail")) is none
}

test "a folder that moved to the top dumps nothing on the home page's file" {
  plan = plan_of([("/en/default.aspx", "/")], live: ["/default.aspx"])
  rules = Rules.carry_out(plan, [renaming("/en/", ".aspx", "/", ".aspx")])
  expect rules.follow(at("/en/default.aspx?id=7")) is none
  expect rules.follow(at("/en/shop/default.aspx")) == at("/shop/default.aspx")
}

test "a short spelling isn't sent home, nor where a folder rule would send it" {
  rules = Rules.carry_out(plan_of([("/blog/a/", "/")]), [renaming("/blog/", "/", "/news/", "/")])
  expect rules.follow(at("/blog/a/")) == at("/") and rules.follow(at("/blog/a")) is none
}
