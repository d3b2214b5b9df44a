// Which files are pages, and which new page an old one is matched with.
import server/scenarios { run_command, write_file }
import ../helpers { prose }
import ./harness {
  Content, addresses_found, beside_sidebar, cell, counts, decide, nginx_target, refresh, save_kept,
  save_page, with_sites,
}

test "a split page goes to review, and a folder of combined pages takes one rule" with scenarios {
  ann = "<h2>Ann</h2><p>Ann learned her craft in three countries and still weighs each batch twice"
    + " before anyone else arrives at work</p>"
  bo = "<h2>Bo</h2><p>Bo drives the blue van across town at dawn and knows which customers like"
    + " their parcels left round the back</p>"
  with_sites(:home_and_contact, () => {
    write_file("old/menu.html", "<title>Menu</title>{Content.tea.body()}{Content.bread.body()}")
    save_page("new/tea.html", :tea)
    save_page("new/bread.html", :bread)
    write_file("old/staff/ann.html", "<title>Ann</title>{ann}")
    write_file("old/staff/bo.html", "<title>Bo</title>{bo}")
    write_file("new/team/index.html", "<title>Team</title>{ann}{bo}")
    expect run_command("old new out")
      == counts(redirected: 2, still_there: 2, to_review: 1, folders: 1, lines: 0)
    expect addresses_found("split").keys() == ["/menu.html"]
    expect addresses_found("combined").keys() == ["/staff/ann.html", "/staff/bo.html"]
  })
}

test "a long list of combined pages is cut short" with scenarios {
  with_sites(:blog, () => {
    terms = List.filled_by(8, n => "term{n}x")
    for term in terms {
      write_file("old/{term}.html", "<h1>{term}</h1>{prose(term)}")
    }

    write_file("new/all.html", terms.map(term => "<h2>{term}</h2>{prose(term)}").join(""))
    expect run_command("old new out").exit_code == 0
    named = terms[1..6].map(term => "/{term}.html").join(", ")
    expect cell("/term0x.html", "remarks") == "Combined with {named} and 2 more."
  })
}

test "a dropped product goes to review, and its sister is redirected" with scenarios {
  pot = "<p>Thrown by hand from local clay and fired twice, this pot holds six cups, pours without"
    + " dripping and keeps its heat through a long breakfast, though it should be rinsed in warm"
    + " water only and never put into a dishwasher or onto an open flame</p>"
  with_sites(:home_and_contact, () => {
    write_file("old/red.html", "<title>Red pot</title>{pot}")
    write_file("old/blue.html", "<title>Blue pot</title>{pot}")
    write_file("new/blue-pot/index.html", "<title>Blue pot</title>{pot}")
    expect run_command("old new out") == counts(redirected: 1, still_there: 2, to_review: 1)
    expect cell("/red.html", "finding") == "lookalike"
      and nginx_target("/blue.html") == "/blue-pot/"
  })
}

test "picture pages that share only a sidebar are weak" with scenarios {
  with_sites(:home, () => {
    for at, page in [Content.hours, :tea, :team] { save_kept("{at}.html", page) }

    for name in ["owl", "fox", "hare"] {
      save_page("old/gallery/{name}.html", beside_sidebar(name))
    }

    save_page("new/pictures/tractor.html", beside_sidebar("Tractor"))
    for name in ["barley", "hedges"] {
      save_page("new/{name}.html", beside_sidebar(name, ["{name}a", "{name}b", "{name}c"]))
    }

    expect run_command("old new out") == counts(redirected: 0, still_there: 4, to_review: 3)
    expect addresses_found("weak").size == 3
  })
}

test "copies of a page with the same title are accepted under a new one" with scenarios {
  with_sites(:home, () => {
    for at, page in [Content.hours, :tea, :jobs] { save_kept("{at}.html", page) }

    for name in ["team.html", "staff/people.htm"] { save_page("old/{name}", :team) }
    write_file("new/company/index.html", "<title>Meet our family</title>{Content.team.body()}")
    expect run_command("old new out") == counts(redirected: 2, still_there: 4)
  })
}

test "a page may begin with a server's notice, in either copy" with scenarios {
  with_sites(:home, () => {
    notice = "Deprecated: mysql_connect(): The mysql extension is deprecated in db.php on line 3\n"
    save_page("old/a.php", :tea, notice: notice)
    save_page("new/green.html", :tea)
    save_page("old/b.html", :hours)
    save_page("new/times", :hours, notice: "Notice: Undefined index: lang\n")
    write_file("old/app.js", "var frame = \"<html><body></body></html>\";\n")
    expect run_command("old new out") == counts(redirected: 2, still_there: 1)
    expect cell("/a.php", "best match") == "/green.html"
      and cell("/b.html", "best match") == "/times"
  })
}

test "a page with a session's timeout is an ordinary page, in either copy" with scenarios {
  with_sites(:home, () => {
    save_page("old/a.aspx", :tea, meta: refresh(1200))
    save_page("new/green.html", :tea)
    save_page("old/b.html", :hours)
    save_page("new/times.aspx", :hours, meta: refresh(60))
    save_page("old/c.html", :team, meta: refresh(59))
    save_page("new/people.html", :team)
    expect run_command("old new out") == counts(redirected: 2, still_there: 1, to_review: 1)
    expect cell("/c.html", "finding") == "forwards"

    decide("/c.html,,/times.aspx,\n")
    expect run_command("old new out") == counts(redirected: 3, still_there: 1)
  })
}
