import csv
import server/scenarios {
  CommandResult, check_all_or_nothing, check_concurrent, read_file, run_command, write_file,
}
import ./command/harness {
  Content, addresses_found, cell, counts, decide, nginx_lines, nginx_target, output, refresh,
  refusal, run_with_list, save_list, save_moved, save_moved_posts, save_page, with_sites,
}
import ./helpers { prose }
import ./outcome

test "a relaunch gives redirects and a review sheet" with scenarios {
  with_sites(:blog, () => {
    expect run_command("old new out") == CommandResult {
      stdout: """
        7 old addresses
          redirected:   4 (1 folder rule, 1 single address)
          still there:  1
          declined:     0
          to review:    2 (see out/review.csv)

        """,
    }

    expect output("redirects.nginx.conf").lines().last_items(3) == [
      `  "~^/blog/gone\.html\?" "";`,
      `  "~^/blog/([\w-]+(?:/[\w-]+)*)(?<!/index)\.html\?" "/news/$1/";`,
      "}",
    ]

    expect output("redirects.apache.conf").ends_with("RewriteRule ^ /news/%1/ [R=301,NE,QSD,L]\n")
    expect cell("/", "status") == "still exists"
    expect cell("/blog/a.html", "best match") == "/news/a/"
      and cell("/blog/a.html", "score") == "100"
    expect cell("/blog/a.html", "shared passages").starts_with("“a0 a1 a2 a3")
    expect cell("/blog/a.html", "distinctive phrases") == "29"
    expect cell("/menu.html", "status") == "review"
    expect cell("/menu.html", "remarks") == "Split among /jam.html (49%), /tea.html (49%)."
    expect cell("/blog/gone.html", "old title") == "'=1+1 | Shop"  // It mustn't run as a formula.
  })
}

test "bad arguments write nothing" with scenarios {
  with_sites(:blog, () => {
    write_file("empty/logo.png", "")
    expect run_command("nowhere new out") == refusal("nowhere: no such file or folder")
    expect run_command("old empty out") == refusal("empty has no HTML pages")
    expect run_command("old new new/out") == refusal("new/out is inside one of the sites")
    expect run_command("old new").exit_code == 2
    expect read_file("out/review.csv") is none
  })
}

test "two runs at once don't mix their files" with scenarios {
  with_sites(:blog, () => check_concurrent("old new out", "new old out"))
}

test "decisions are carried out, and kept by later runs" with scenarios {
  with_sites(:blog, () => {
    decide("/menu.html,/tea.html,accept,\"-Ann, by phone\"\n/blog/a.html,/news/a/,none,")
    for _ in 0..2 {
      expect run_command("old new out").exit_code == 0
      expect cell("/menu.html", "decision") == "/tea.html"
      expect cell("/menu.html", "note") == "'-Ann, by phone"
      expect cell("/blog/a.html", "status") == "no redirect"
      expect nginx_lines() == [
        `  "~^/blog/b\.html\?" "/news/b/";`,
        `  "~^/blog/c\.html\?" "/news/c/";`,
        `  "~^/blog/d\.html\?" "/news/d/";`,
        `  "~^/menu\.html\?" "/tea.html";`,
      ]
    }
  })
}

test "the home page gets no more than was accepted for it under its file's name" with scenarios {
  with_sites(:blog, () => {
    write_file("new/index.php", "<html><p>{prose("welcome")}")
    decide(["a", "b", "c", "d"].map(name => "/blog/{name}.html,,/index.php,").join("\n"))
    expect run_command("old new out").exit_code == 0

    // There's no rule for the folder, and none for these pages' queries.
    expect nginx_lines() == [
      `  "~^/blog/a\.html\?$" "/index.php";`,
      `  "~^/blog/b\.html\?$" "/index.php";`,
      `  "~^/blog/c\.html\?$" "/index.php";`,
      `  "~^/blog/d\.html\?$" "/index.php";`,
    ]
  })
}

test "a decision that can't be carried out changes nothing" with scenarios {
  (row, problem) = each(
    ("/,,/tea.html,", "/ still exists, so it can't be redirected"),
    (
      "/menu.html,,/blog/a.html,",
      "/menu.html can't lead to /blog/a.html, which is missing or forwards elsewhere",
    ),
    (
      "/other,,,a note",
      "/other isn't an old page, so delete its row, or give it in a file with --list",
    ),
  )

  with_sites(:blog, () => {
    decide(row)
    expect run_command("old new out") == refusal("out/review.csv: {problem}")
    expect output("review.csv").ends_with(row) and read_file("out/redirects.nginx.conf") is none
  })
}

test "whatever fails, the sheet is the old one or the new one" with scenarios {
  with_sites(:blog, () => {
    decide("/menu.html,/tea.html,accept,")

    // The rules are saved after the sheet, and the next run makes them again from it.
    rule_files: List<Text> = ["out/redirects.nginx.conf", "out/redirects.apache.conf"]
    check_all_or_nothing("old new out", ignored_files: rule_files)
  })
}

test "a decision covers its page's other row, until it's changed or cleared" with scenarios {
  with_sites(:home, () => {
    save_moved("a/index.php", "green.html", :tea)
    decide("/a/,,none,\n")
    for _ in 0..2 {
      expect run_command("old new out") == counts(redirected: 0, still_there: 1, declined: 2)
      expect cell("/a/index.php", "status") == "no redirect"
      expect cell("/a/index.php", "decision") == ""
      expect cell("/a/index.php", "remarks") == "It follows the decision for /a/."
    }

    write_file("out/review.csv", output("review.csv").replace(`"none"`, `"/"`))
    expect run_command("old new out") == counts(redirected: 2, still_there: 1)
    expect output("redirects.nginx.conf").contains(`"~^/a/index\.php\?$" "/";`)

    write_file("out/review.csv", output("review.csv").replace(`,"/",`, `,"",`))
    expect run_command("old new out") == counts(redirected: 2, still_there: 1)
    expect output("redirects.nginx.conf").contains(`"~^/a/index\.php\?" "/green.html";`)
    expect cell("/a/index.php", "remarks") == ""
  })
}

test "a row follows a chosen page, unless it has its own decision" with scenarios {
  with_sites(:home, () => {
    save_page("old/a/index.php", :jobs)
    save_moved("b/index.php", "green.html", :tea)
    save_page("new/y.html", :company)
    decide("/a/index.php,,/y.html,\n/b/,,none,\n/b/index.php,,/green.html,\n")
    expect run_command("old new out") == counts(redirected: 3, still_there: 1, declined: 1)
    expect cell("/a/", "remarks").starts_with("It follows the decision for /a/index.php. No new")
    expect cell("/b/", "status") == "no redirect" and cell("/b/index.php", "status") == "redirect"
  })
}

test "a row that still exists follows no other" with scenarios {
  with_sites(:home, () => {
    save_page("old/a/index.php", :tea)
    save_page("new/a/index.html", :store)
    save_page("new/y.html", :company)
    decide("/a/index.php,,/y.html,\n")
    expect run_command("old new out") == counts(redirected: 1, still_there: 2)
    expect cell("/a/", "remarks") == ""
  })
}

// An old file with two addresses, a file of the new copy, and what that says of each address.
table Pair | file: Str | short: Str | new_file: Str | of_short: outcome.Presence
    | of_file: outcome.Presence {
  index_gone    | "a/index.php" | "/a/" | "b"             | :gone   | :gone
  folder_live   | "a/index.php" | "/a/" | "a/index.html"  | :live   | :gone
  index_hidden  | "a/index.php" | "/a/" | "a/index.php/b" | :gone   | :hidden
  stated_gone   | "a.html"      | "/a"  | "b"             | :gone   | :gone
  stated_hidden | "a.html"      | "/a"  | "a/b"           | :hidden | :gone
  file_live     | "a.html"      | "/a"  | "a.html"        | :gone   | :live
}

test "each of a page's two rows goes by its own decision, or else the other's" with scenarios {
  pair = each(Pair.all)
  choices = [each("", "none", "/x.html"), each("", "none", "/y.html")]
  places = [pair.short, "/{pair.file}"[..]]
  presences = [pair.of_short, pair.of_file]

  // It's refused.
  if [0, 1].any(n => presences[n] is :live and choices[n].starts_with("/")) { return }

  with_sites(:home, () => {
    save_page("old/{pair.file}", :tea, meta: "<link rel=canonical href={pair.short}>")

    // A link with an empty query makes wget save the file's address a second time.
    if each(false, true) { save_page("old/{pair.file}?", :hours) }
    for (name, page) in [("green", Content.tea), ("times", :hours), ("x", :store), ("y", :team)] {
      save_page("new/{name}.html", page)
    }

    write_file("new/{pair.new_file}", "")
    decide([0, 1].map(n => "{places[n]},,{choices[n]},a note\n").join(""))
    expect run_command("old new out").exit_code == 0
    for n in 0..2 {
      follows = presences[n] is :gone and choices[n] == "" and choices[1 - n] != ""
      choice = choices[if follows { 1 - n } else { n }]
      due: (Str, Str?) = match (presences[n], choice) {
        (:live, _) => ("still exists", none)
        (:hidden, "") => ("review", none)
        (_, "none") => ("no redirect", none)
        (_, "") => ("redirect", "/green.html")
        else => ("redirect", choice)
      }

      (status, target) = due
      expect nginx_target(places[n]) == target
      expect cell(places[n], "status") == status and cell(places[n], "decision") == choices[n]
      expect cell(places[n], "remarks").contains("decision for {places[1 - n]}.") == follows
    }
  })
}

test "a decision can't lead to a page that forwards within a minute" with scenarios {
  with_sites(:home, () => {
    save_page("old/a.html", :tea)
    save_page("new/green.aspx", :tea, meta: refresh(59))
    decide("/a.html,,/green.aspx,\n")
    problem = "/a.html can't lead to /green.aspx, which is missing or forwards elsewhere"
    expect run_command("old new out") == refusal("out/review.csv: {problem}")
  })
}

test "a listed address gets a row, unless it has one" with scenarios {
  list = """
    \u{feff}Visits,Source,Address
    1000,search,https://www.example.com/
    200,log,/index.html

    250,search,http://example.com/about.html#team
    50,log,/about.html?utm_source=mail&gclid=7
    20,log,/jobs.html
    75,log,/spring-offer.html
    5,log,/about.html?lang=fr&utm_source=mail
    ,sitemap,/contact.html
    """
  with_sites(:moved_page, () => {
    write_file("list.csv", list)
    save_page("new/jobs.html", :jobs)
    expect run_with_list()
      == counts(redirected: 1, still_there: 3, to_review: 2, visits: "1520 of 1600", lines: 2)

    expect cell("/about.html", "finding") == "same page"
    expect cell("/jobs.html", "status") == "still exists"
    expect cell("/spring-offer.html", "finding") == "listed only"
    expect cell("/spring-offer.html", "best match") == ""
  })
}

test "a folder rule spares a listed address that's in review or declined" with scenarios {
  with_sites(:moved_page, () => {
    write_file("list.csv", "address\n/blog/harvest.html\n/blog/unlinked.html\n")
    save_moved_posts(".html")
    expect run_with_list()
      == counts(redirected: 5, still_there: 2, to_review: 1, visits: "0 of 0", folders: 1, lines: 2)

    expect nginx_target("/blog/unlinked.html") == ""
    decide("/blog/unlinked.html,,none,")
    expect run_with_list().exit_code == 0 and nginx_target("/blog/unlinked.html") == ""
  })
}

test "a listed address can be decided, and its row is refused without the list" with scenarios {
  place = each("/offer", "//offer")
  with_sites(:moved_page, () => {
    write_file("list.csv", "address\nhttps://tea.example{place}\n")
    decide("{place},,/contact.html,")
    for _ in 0..2 {
      expect run_with_list().exit_code == 0
      expect nginx_target(place) == "/contact.html"
    }

    problem = "{place} isn't an old page, so delete its row, or give it in a file with --list"
    expect run_command("old new out") == refusal("out/review.csv: {problem}")
    expect cell(place, "decision") == "/contact.html"
  })
}

test "a list that's faulty or can't be read writes nothing" with scenarios {
  with_sites(:moved_page, () => {
    write_file("list.csv", "address,redirects to\n/a/,/about.html\n/a/index.html,/contact.html\n")
    expect run_with_list() == refusal("list.csv: line 3: /a/ already redirects to another address")
    expect run_command("old new out --list lost.csv") == refusal("lost.csv: no such file or folder")
    expect read_file("out/review.csv") is none and read_file("out/redirects.nginx.conf") is none
  })
}

test "with a list the sheet ends with visits, and the most visited are reviewed first"
    with scenarios {
  list = "address,visits\n/a,9\n/c,10\n/b,4\n/b,6\n/contact.html,50\n/z,999999999999\n/no,70\n"
  with_sites(:moved_page, () => {
    write_file("list.csv", list)
    save_page("old/dropped.html", :jobs)
    expect run_command("old new out").exit_code == 0
    expect csv.rows(output("review.csv"), ',')[0].last() == "runners-up"

    decide("/no,,none,")
    expect run_with_list().stdout.ends_with("  visits kept:  50 of 1000000000148\n")
    expect csv.rows(output("review.csv"), ',').map(row => "{row[0]} {row[row.size - 1]}") == [
      "old address visits",
      "/z 999999999999",
      "/b 10",
      "/c 10",
      "/a 9",
      "/dropped.html 0",
      "/about.html 0",
      "/no 70",
      "/ 0",
      "/contact.html 50",
    ]
  })
}

test "an earlier redirect goes straight to where its next address ends up" with scenarios {
  list = """
    /about.asp,10,/about-us.php
    /about-us.php,20,/about.html
    /ring,40,/contact.html
    /sale,80,/sale-2019.html
    /about.html,160,/contact.html
    /about.asp,1,
    """
  with_sites(:moved_page, () => {
    save_list(list)
    expect run_with_list()
      == counts(redirected: 4, still_there: 2, to_review: 2, visits: "231 of 311")
    expect ["/about.asp", "/about.html", "/ring"].map(nginx_target)
      == ["/company.html", "/company.html", "/contact.html"]
    expect ["finding", "best match", "remarks", "decision"].map(name => cell("/about.asp", name))
      == ["earlier redirect", "/company.html", "The old server sent it to /about-us.php.", ""]
    expect cell("/sale-2019.html", "finding") == "listed only"
  })
}

test "an earlier redirect to the home page, a loop or a page that forwards is in review"
    with scenarios {
  list = """
    /promo,1,/index.html
    /one,2,/two
    /two,4,/one
    /self,8,/self?utm_medium=print
    /hop,16,/go.html
    /contact.html,32,/one
    """
  with_sites(:moved_page, () => {
    save_list(list)
    save_page("new/go.html", :jobs, meta: refresh(0))
    expect run_with_list()
      == counts(redirected: 1, still_there: 3, to_review: 5, visits: "32 of 63")
    expect ["/promo", "/one", "/hop"].map(place => cell(place, "best match")) == ["/", "", ""]
    expect cell("/promo", "remarks")
      == "The old server sent it to /. Only a decision on this row can lead it to the home page."
    expect cell("/self", "finding") == "listed only"
  })
}

test "a decision settles the redirects before it, but leads no other to the home page"
    with scenarios {
  list = """
    /sale,1,/sale-2019.html
    /one,2,/two
    /two,4,/one
    /promo,8,/
    /flyer,16,/promo
    /about.asp,32,/about.html
    /about.cfm,64,/about.html
    """
  with_sites(:moved_page, () => {
    save_list(list)
    decide("""
      /sale-2019.html,,/contact.html,
      /two,,/company.html,
      /promo,/,accept,
      /about.html,/company.html,none,
      /about.cfm,,/contact.html,
      """)
    for _ in 0..2 {
      expect run_with_list()
        == counts(redirected: 6, still_there: 2, declined: 2, to_review: 1, visits: "79 of 127")
      expect nginx_target("/one") == "/company.html" and cell("/one", "decision") == ""
      expect cell("/flyer", "status") == "review" and cell("/flyer", "best match") == "/"
    }
  })
}

test "an address that exists, or may, comes before its earlier redirect" with scenarios {
  list = "/a,,/jobs\n/jobs,,/a\n/b,,/shop\n/shop,,/about.html\n/c,,/store\n"
  with_sites(:moved_page, () => {
    save_list(list)
    for name in ["jobs", "shop/tea", "store/index.html"] { save_page("new/{name}", :jobs) }
    expect run_with_list() == counts(redirected: 2, still_there: 4, to_review: 3, visits: "0 of 0")
    expect nginx_target("/a") == "/jobs" and cell("/jobs", "remarks").ends_with("sent it to /a.")
    expect cell("/shop", "remarks").starts_with("It may still exist")

    // A redirect to /store would take a second step, as the server adds the slash.
    expect cell("/c", "status") == "review"

    decide("/shop,/company.html,accept,")
    expect run_with_list().exit_code == 0 and nginx_target("/b") == "/company.html"
  })
}

test "an earlier redirect to a page in review shows that page's best match" with scenarios {
  with_sites(:blog, () => {
    save_list("/menu.php,,/menu.html\n")
    expect run_with_list().exit_code == 0
    expect cell("/menu.php", "status") == "review"
    expect cell("/menu.php", "best match") == cell("/menu.html", "best match") == "/jam.html"
  })
}

test "a listed file is redirected to its one copy" with scenarios {
  list = """
    /files/menu.pdf,1,
    /menu,2,/files/menu.pdf
    /files/terms.pdf,4,
    /files/prices.pdf,8,
    /files/empty.txt,16,
    """
  with_sites(:moved_page, () => {
    save_list(list)
    for (path, bytes) in [
      ("old/files/menu.pdf", "%PDF-1.4 menu\n"),
      ("new/uploads/menu-1.pdf", "%PDF-1.4 menu\n"),
      ("old/files/terms.pdf", "%PDF-1.4 terms\n"),
      ("new/uploads/terms.pdf", "%PDF-1.4 terms\n"),
      ("new/uploads/terms-2.pdf", "%PDF-1.4 terms\n"),
      ("old/files/prices.pdf", "%PDF-1.4 old prices\n"),
      ("new/uploads/prices.pdf", "%PDF-1.4 new prices\n"),
      ("old/files/empty.txt", ""),
      ("new/uploads/empty.txt", ""),
      ("old/files/map.pdf", "%PDF-1.4 map\n"),
      ("new/uploads/map.pdf", "%PDF-1.4 map\n"),
    ] {
      write_file(path, bytes)
    }

    expect run_with_list() == counts(redirected: 3, still_there: 2, to_review: 3, visits: "3 of 31")
    expect addresses_found("same file").keys() == ["/files/menu.pdf"]
    expect addresses_found("listed only").keys() == ["/files/empty.txt", "/files/prices.pdf"]
    expect nginx_target("/menu") == "/uploads/menu-1.pdf"
    expect ["finding", "best match", "runners-up"].map(name => cell("/files/terms.pdf", name))
      == ["close call", "/uploads/terms-2.pdf", "/uploads/terms.pdf"]
  })
}

test "a file's copy has all of its bytes, isn't a page and doesn't share one that forwards"
    with scenarios {
  start = "x".repeat(300_000)
  with_sites(:moved_page, () => {
    write_file("list.csv", "address\n/a.pdf\n")
    write_file("old/a.pdf", "{start}1")
    write_file("new/b.pdf", "{start}2")
    write_file("new/c.html", "{start}1")
    save_page("new/go", :jobs, meta: refresh(0))
    write_file("new/go?", "{start}1")
    expect run_with_list().exit_code == 0 and cell("/a.pdf", "finding") == "listed only"

    // These two have one address.
    for name in ["d.pdf", "d.pdf?"] { write_file("new/{name}", "{start}1") }
    expect run_with_list().exit_code == 0 and nginx_target("/a.pdf") == "/d.pdf"
  })
}

test "a file's earlier redirect comes before its copy" with scenarios {
  with_sites(:moved_page, () => {
    save_list("/a.pdf,,/about.html\n")
    for path in ["old/a.pdf", "new/b.pdf"] { write_file(path, "%PDF") }
    expect run_with_list().exit_code == 0 and nginx_target("/a.pdf") == "/company.html"
  })
}

test "a file only leads to a copy that counts as the home page by a decision" with scenarios {
  with_sites(:moved_page, () => {
    write_file("list.csv", "address\n/a.php\n")
    for path in ["old/a.php", "new/index.php"] { write_file(path, "<?php show();") }
    expect run_with_list() == counts(redirected: 1, still_there: 2, to_review: 1, visits: "0 of 0")
    expect cell("/a.php", "finding") == "same file" and cell("/a.php", "best match") == "/index.php"
    expect cell("/a.php", "remarks").ends_with("can lead it to the home page.")

    decide("/a.php,/index.php,accept,")
    expect run_with_list() == counts(redirected: 2, still_there: 2, visits: "0 of 0")
  })
}

test "a moved page is redirected without its slash too, by the same line" with scenarios {
  with_sites(:moved_folder, () => {
    expect run_command("old new out") == counts(redirected: 1, still_there: 2)
    expect nginx_target("/about") == "/company/"

    save_moved_posts("/index.html")
    expect run_command("old new out") == counts(redirected: 5, still_there: 2, folders: 1, lines: 1)
    expect nginx_lines() == [
      `  "~^/about(?:/(?:index\.html)?)?\?" "/company/";`,
      `  "~^/blog/([\w-]+(?:/[\w-]+)*)(?<!/index)(?:/(?:index\.html)?)?\?" "/news/$1/";`,
    ]
  })
}

test "an address without its slash isn't redirected if it exists, may, or is a page in review"
    with scenarios {
  file = each("new/about", "new/about/logo.png", "old/about.html")
  with_sites(:moved_folder, () => {
    save_page(file, :jobs, meta: "<link rel=canonical href=/about>")
    expect run_command("old new out").exit_code == 0
    expect nginx_target("/about/") == "/company/" and nginx_target("/about") is none
  })
}

test "a listed address without its slash is an earlier redirect, with its own visits"
    with scenarios {
  list = """
    /about/,100,
    /about,20,
    https://example.com/about?utm_source=mail,3,
    /nowhere,4000,
    """
  with_sites(:moved_folder, () => {
    save_list(list)
    expect run_with_list()
      == counts(redirected: 2, still_there: 2, to_review: 1, visits: "123 of 4123", lines: 1)
    expect ["finding", "best match", "remarks", "visits"].map(name => cell("/about", name))
      == ["earlier redirect", "/company/", "The old server sent it to /about/.", "23"]
  })
}

test "posts that are listed without their slashes take no more rules" with scenarios {
  list = """
    /blog/harvest,1,
    /blog/kettles,2,
    /blog/water,4,/blog/water/
    /blog/water/,8,
    """
  with_sites(:moved_folder, () => {
    save_list(list)
    save_moved_posts("/index.html")
    expect run_with_list()
      == counts(redirected: 8, still_there: 2, visits: "15 of 15", folders: 1, lines: 1)
  })
}

test "an address without its slash is declined or in review with it" with scenarios {
  with_sites(:moved_folder, () => {
    save_list("/about,1,\n/jobs,2,\n/contact.html,4,")
    save_page("old/jobs/index.html", :jobs)
    decide("/about/,/company/,none,\n")
    expect run_with_list()
      == counts(redirected: 0, still_there: 2, declined: 2, to_review: 2, visits: "4 of 7")
  })
}

test "a chain may pass through an address without its slash" with scenarios {
  with_sites(:moved_folder, () => {
    save_list("/flyer,1,/about\n/ring/,2,/contact.html\n/ring,4,")
    expect run_with_list() == counts(redirected: 5, still_there: 2, visits: "7 of 7", lines: 3)
    expect ["/flyer", "/ring"].map(nginx_target) == ["/company/", "/contact.html"]
  })
}

test "an address without its slash can be decided on its own row" with scenarios {
  with_sites(:moved_folder, () => {
    save_list("/about,1,\n/jobs,2,")
    save_page("old/jobs/index.html", :jobs)
    decide("/about,,/contact.html,\n/jobs/,,/company/,\n")
    expect run_with_list() == counts(redirected: 4, still_there: 2, visits: "3 of 3", lines: 3)
    expect ["/about", "/about/", "/jobs"].map(nginx_target)
      == ["/contact.html", "/company/", "/company/"]
  })
}

test "a moved page does nothing for its address with a slash added" with scenarios {
  with_sites(:moved_folder, () => {
    save_list("/water/,1,\n/water,2,\n/about,4,/about/")
    save_moved("water", "tips.html", :tea)
    expect run_with_list()
      == counts(redirected: 3, still_there: 2, to_review: 1, visits: "6 of 7", lines: 2)
    expect cell("/water/", "finding") == "listed only" and nginx_target("/water/") is none
  })
}

test "only an address that would be listed only goes by its slash" with scenarios {
  list = """
    /about,,/contact.html
    /about?a,,
    /about/?a,,
    /about//,,
    /menu,,
    /menu/,,/about/
    """
  with_sites(:moved_folder, () => {
    save_list(list)
    for path in ["old/menu", "new/menu.pdf"] { write_file(path, "%PDF") }
    expect run_with_list().exit_code == 0
    expect ["/about", "/menu"].map(nginx_target) == ["/contact.html", "/menu.pdf"]
    expect addresses_found("listed only").keys() == ["/about//", "/about/?a", "/about?a"]
  })
}

test "an address without its slash waits for a decision to lead home, or out of a loop"
    with scenarios {
  with_sites(:moved_folder, () => {
    save_list("/about,,\n/old/,,/old")
    decide("/about/,,/,\n")
    expect run_with_list() == counts(redirected: 1, still_there: 2, to_review: 3, visits: "0 of 0")
    expect cell("/about", "remarks").ends_with("can lead it to the home page.")

    decide("/about/,,/,\n/about,/,accept,\n/old,,/company/,\n")
    expect run_with_list() == counts(redirected: 4, still_there: 2, visits: "0 of 0", lines: 2)
  })
}

test "a listed link from a mailing adds its visits to the row without its tags" with scenarios {
  list = """
    /p.php?id=1,1,
    /p.php?id=1&utm_source=mail,2,
    /p.php?id=1&fbclid=a7&gclid=b8,4,
    /p.php?id=2&fbclid=3,8,
    /p.php?id=1&page=2&gclid=9,16,
    /offer,32,/p.php?id=1&utm_campaign=spring
    """
  with_sites(:home_and_contact, () => {
    for (name, page) in [("p.php", Content.team), ("p.php?id=1", :tea), ("p.php?id=2", :jobs)] {
      save_page("old/{name}", page)
    }

    save_page("new/p/index.html", :team)
    save_page("new/one/index.html", :tea)
    save_list(list)
    expect run_with_list()
      == counts(redirected: 3, still_there: 2, to_review: 2, visits: "39 of 63", lines: 5)
    expect nginx_target("/offer") == "/one/" and cell("/p.php?id=1&page=2", "visits") == "16"

    // An earlier run's sheet had a row for this spelling.
    row = "/p.php?id=2&fbclid=3"
    decide("{row},,none,\n")
    problem = "{row} isn't an old page, so delete its row, or give it in a file with --list"
    expect run_with_list() == refusal("out/review.csv: {problem}")
  })
}

test "a listed link's tags are dropped at the home page's path too" with scenarios {
  list = """
    /,900,
    /?p=12,5,
    /?p=12&utm_source=mail&utm_medium=email,50,
    /?s=rye,7,
    """
  with_sites(:no_new_home, () => {
    save_moved("index.html?p=12", "en/harvest/index.html", :tea)
    save_list(list)
    expect run_with_list()
      == counts(redirected: 1, still_there: 2, to_review: 1, visits: "955 of 962")
  })
}

test "an old address with an encoded character has one row, as it was encoded" with scenarios {
  list = """
    /tag/AC%2FDC/,100,
    /p.asp?item=green%2Dtea,20,
    /p.asp?x=b%26c,3,
    /p.asp?x=b&c,4,
    """
  with_sites(:home_and_contact, () => {
    for (from, to, page) in [
      ("p.asp", "shop", Content.team),
      ("p.asp?item=green-tea", "shop/green-tea", :tea),
      ("tag/AC%2FDC/index.html", "acdc", :jobs),
    ] {
      save_page("old/{from}", page)
      save_page("new/{to}/index.html", page)
    }

    save_list(list)
    expect run_with_list()
      == counts(redirected: 3, still_there: 2, to_review: 1, visits: "120 of 127", lines: 4)

    // A server decodes the path before it tries the lines.
    expect cell("/tag/AC%2FDC/", "status") == "redirect" and nginx_target("/tag/AC/DC/") == "/acdc/"

    // The first is how an earlier run's sheet spelled it.
    row = each("/tag/AC%252FDC/", "/tag/R%2FB/")
    decide("{row},,none,\n")
    problem = "{row} isn't an old page, so delete its row, or give it in a file with --list"
    expect run_with_list() == refusal("out/review.csv: {problem}")
  })
}

test "each kind of old address keeps its encoded slash on the sheet" with scenarios {
  with_sites(:moved_page, () => {
    write_file("list.csv", "address\n/a%2fb?c%2Fd%26e\n")
    save_page("old/c%2Fd/index.php", :jobs, menu: `<a href="/e%2Ff">`)
    write_file("old/e%2Ff/logo.png", "")
    decide("/c%2Fd/,,none,\n")
    expect run_with_list().exit_code == 0
    expect cell("/c%2Fd/index.php", "remarks").starts_with("It follows the decision for /c%2Fd/.")
    expect addresses_found("not saved").keys() == ["/e%2Ff"]
    expect addresses_found("listed only").keys() == ["/a%2Fb?c/d&e"]
  })
}

test "a match leads to its page's encoded slash, and has its other delimiters plain"
    with scenarios {
  with_sites(:encoded_targets, () => {
    save_page("new/a;b?c=d;e+f&g=%2Fh", :tea)
    expect run_command("old new out") == counts(redirected: 2, still_there: 2)
    for (place, target) in [("/band.html", "/tag/AC%2FDC/"), ("/food.html", "/a;b?c=d;e+f&g=/h")] {
      expect cell(place, "best match") == target and nginx_target(place) == target
    }
  })
}

test "a decision keeps its encoding, on later runs too" with scenarios {
  with_sites(:encoded_targets, () => {
    decide("/band.html,,/tag/AC%2FDC/,\n/food.html,,/list.php?cat=Food%26Drink,\n")
    for _ in 0..2 {
      expect run_command("old new out") == counts(redirected: 2, still_there: 2)
      expect cell("/band.html", "decision") == nginx_target("/band.html") == "/tag/AC%2FDC/"
      expect cell("/food.html", "decision")
        == nginx_target("/food.html")
        == "/list.php?cat=Food%26Drink"
    }
  })
}

test "a decision can't lead to a path whose slash the new copy encodes the other way"
    with scenarios {
  target = each("/tag/AC/DC/", "/tag%2FAC%2FDC/", "/tag/AC%252FDC/")
  with_sites(:encoded_targets, () => {
    decide("/food.html,,{target},\n")
    problem = "/food.html can't lead to {target}, which is missing or forwards elsewhere"
    expect run_command("old new out") == refusal("out/review.csv: {problem}")
  })
}

test "different old pages at /a%2Fb and /a/b share one row in review" with scenarios {
  with_sites(:home_and_contact, () => {
    save_moved("a%2Fb.html", "tea.html", :tea)
    save_moved("a/b.html", "bread.html", :bread)
    expect run_command("old new out") == counts(redirected: 0, still_there: 2, to_review: 1)
    expect addresses_found("two pages").size == 1
  })
}

test "%2F in a saved query is a plain slash" with scenarios {
  with_sites(:home_and_contact, () => {
    save_moved("go.php?to=a%2Fb", "tea.html", :tea)
    list = "address,visits\n/go.php?to=a/b,1\n/go.php?to=a%2Fb,2\n/go.php?to=a%2fb&gclid=7,4\n"
    write_file("list.csv", list)
    expect run_with_list() == counts(redirected: 1, still_there: 2, visits: "7 of 7")
    expect cell("/go.php?to=a/b", "visits") == "7"
  })
}

test "a sheet may be saved with semicolons, and with its columns moved" with scenarios {
  with_sites(:home_and_contact, () => {
    save_page("old/jobs.html", :jobs)
    save_moved("green.html", "tea.html", :tea)
    save_page("new/bread.html", :bread)
    rows = "asked, by phone;Accept;/bread.html;/jobs.html\r\n;NONE;/tea.html;/green.html\r\n"
    write_file("out/review.csv", "note;decision;best match;old address\r\n{rows}")
    expect run_command("old new out") == counts(redirected: 1, still_there: 2, declined: 1)
    expect nginx_target("/jobs.html") == "/bread.html"
    expect cell("/jobs.html", "note") == "asked, by phone"
  })
}

test "the output folder can't be inside a site" with scenarios {
  out = each("old/out", "new/out")
  with_sites(:home_and_contact, () => {
    expect run_command("old new {out}") == refusal("{out} is inside one of the sites")
    expect read_file("{out}/review.csv") is none
  })
}

test "a refusal quotes a row's address as it was typed, if that has an encoded slash"
    with scenarios {
  (typed, named) = each(
    ("/a%2fb/index.html", "/a%2fb/index.html"),
    ("https://tea.example/a%2Fb#top", "https://tea.example/a%2Fb#top"),
    ("https://tea.example/a/b/index.html?c%2Fd", "/a/b/?c/d"),
  )

  with_sites(:home_and_contact, () => {
    decide("{typed},,none,\n")
    problem = "{named} isn't an old page, so delete its row, or give it in a file with --list"
    expect run_command("old new out") == refusal("out/review.csv: {problem}")

    decide("{typed},,none,\n{typed},,none,\n")
    expect run_command("old new out")
      == refusal("out/review.csv: row 3: {named} is filled in twice")
  })
}
