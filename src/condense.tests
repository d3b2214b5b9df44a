import ./helpers { at, link_to, plan_of, renaming }
import ./rules { Rules }

fn condense(plan: Plan) -> Rules { Rules.carry_out(plan, folder_rules(plan)) }

const blog: [(Str, Str)] = [
  ("/blog/2023/a.html", "/news/2023/a/"),
  ("/blog/2023/b.html", "/news/2023/b/"),
  ("/blog/2024/c.html", "/news/2024/c/"),
  ("/blog/2024/d.html", "/news/2024/d/"),
]

test "a folder that moved takes one rule, with all its subfolders" {
  rules = condense(plan_of(blog, live: ["/blog/logo.png"]))
  expect rules.folders == [renaming("/blog/", ".html", "/news/", "/")] and rules.size() == 1
}

test "a subfolder that went elsewhere has its own rule, which comes first" {
  jobs = [("/blog/jobs/e.html", "/jobs/e"), ("/blog/jobs/f.html", "/jobs/f")]
  latest = [("/blog/g.html", "/news/g/")]
  rules = condense(plan_of(blog + jobs + latest, staying: ["/blog/doubtful.html"]))
  expect rules.folders
    == [renaming("/blog/jobs/", ".html", "/jobs/", ""), renaming("/blog/", ".html", "/news/", "/")]
  expect rules.exceptions.keys() == [at("/blog/doubtful.html")]
}

test "a page that survived is an exception, but a folder with new pages gets no rule" {
  kept = "/blog/2023/kept.html"
  expect condense(plan_of(blog, live: [kept], staying: [kept])).size() == 2
  expect condense(plan_of(blog, live: [kept])).folders
    == [renaming("/blog/2024/", ".html", "/news/2024/", "/")]
}

test "pages that were combined take one rule, unless they're few or it leads home" {
  team = [("/team/ann/", "/about/"), ("/team/bo/", "/about/")]
  expect condense(plan_of(team)).size() == 1
  expect condense(plan_of(team + [("/team/c/", "/x/"), ("/team/d/", "/y/")])).folders.is_empty()
  expect condense(plan_of([("/team/ann/", "/"), ("/team/bo/", "/")])).folders.is_empty()
}

test "the site's top gets no rule" {
  expect condense(plan_of([("/a.php", "/a/"), ("/b.php", "/b/")])).folders.is_empty()
}

test "a rule never covers its own targets" {
  moves = [("/docs/a/", "/docs/v2/a/"), ("/docs/b/", "/docs/v2/b/"), ("/docs/c/", "/docs/v2/c/")]
  expect condense(plan_of(moves)).folders.is_empty()
}

const posts: [(Str, Str)] = [
  ("/blog/a/", "/news/a/"),
  ("/blog/b/", "/news/b/"),
  ("/blog/c/", "/news/c/"),
  ("/blog/d/", "/news/d/"),
]

test "one rule covers both forms, and one exception spares both" {
  staying = ["/blog/kept/", "/blog/doubtful/"]
  rules = condense(plan_of(posts, live: ["/blog/kept/", "/blog/kept"], staying: staying))
  expect rules.folders == [renaming("/blog/", "/", "/news/", "/")] and rules.size() == 3
  expect rules.follow(at("/blog/a")) == link_to("/news/a/")
  expect rules.follow(at(each("/blog/kept", "/blog/doubtful", "/blog/doubtful?utm=x"))) is none
}

test "a folder that only lost its slashes keeps its one rule" {
  rules = condense(plan_of([("/blog/a/", "/blog/a"), ("/blog/b/", "/blog/b")]))
  expect rules.size() == 1 and rules.follow(at(each("/blog/a", "/blog/unknown"))) is none
}

test "no rule covers a new page or a target by its short form" {
  expect condense(plan_of(posts, live: ["/blog/feed"])).folders.is_empty()
  expect condense(plan_of([("/a/x/", "/a/v2/x"), ("/a/y/", "/a/v2/y")])).folders.is_empty()
}

test "short forms that have to stay count against a rule" {
  expect condense(plan_of(posts, staying: ["/blog/a"])).size() == 2
  expect condense(plan_of(posts, staying: ["/blog/a", "/blog/b", "/blog/c"])).folders.is_empty()
}

test "a rule for no ending does nothing for a slash, and needs no exception for one" {
  moves = [("/blog/a", "/news/a/"), ("/blog/b", "/news/b/")]
  rules = condense(plan_of(moves, staying: ["/blog/doubtful/"]))
  expect rules.size() == 1 and rules.follow(at("/blog/a/")) is none
}

test "a folder and its subfolder may have a rule for each form" {
  with_slash = [("/blog/docs/x/", "/docs/x/"), ("/blog/docs/y/", "/docs/y/")]
  without = [("/blog/docs/x", "/docs/x"), ("/blog/docs/y", "/docs/y")]
  expect condense(plan_of(posts + without)).size() == 2
  expect condense(plan_of([("/blog/a", "/a"), ("/blog/b", "/b")] + with_slash)).size() == 2

  // The parent's rule would catch these, since the subfolder's doesn't cover them.
  staying = ["/blog/docs/p/", "/blog/docs/q/", "/blog/docs/r/", "/blog/docs/s/"]
  expect condense(plan_of(posts + without, staying: staying)).size() == 5
}

table Place | folder: Str {
  top       | "/"
  a         | "/a/"
  a_b       | "/a/b/"
  c         | "/c/"
}

table Name | text: Str {
  x        | "x"
  y        | "y"
  z        | "z"
  b        | "b"
  index    | "index"
  spaced   | "x y"
}

table Ending | text: Str {
  slash      | "/"
  html       | ".html"
  bare       | ""
  query      | ".html?id=1"
}

data Group { from: (Place, Ending), to: (Place, Ending), names: List<Name>, is_accepted: Bool }

fn path(part: (Place, Ending), name: Name) -> Address {
  at("{part.0.folder}{name.text}{part.1.text}")
}

test "the rules do what the plan says, and are never longer" (groups: List<Group>) {
  var plan = Plan(Set.of(groups.flat_map(group => group.names.map(name => path(group.to, name)))))
  for group in groups {
    for name in group.names {
      from = path(group.from, name)
      if plan.moves.has(from) or plan.staying.has(from) { continue }
      if group.is_accepted and not plan.live.has(from) {
        plan.move(from, Link.to(path(group.to, name)))
      } else {
        plan.leave(from)
      }
    }
  }

  accepted = plan.moves.size
  plan.add_short_forms()
  rules = condense(plan)
  for place in plan.addresses() { expect rules.follow(place) == plan.moves.get(place) }
  expect rules.size() <= accepted + plan.addresses().count(place => place.has_query())
}
