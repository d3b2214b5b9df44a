import csv
import server/scenarios {
  CommandResult, check_all_or_nothing, check_concurrent, read_file, run_command, write_file,
}
import ./command/harness {
  Content, addresses_found, cell, counts, decide, nginx_lines, nginx_target, output, refresh,
  refusal, run_with_list, save_list, save_moved, save_moved_posts, save_page, with_sites,
}

test "a relaunch gives redirects and a review sheet" with scenarios {
  with_sites(:blog, () => {
    expect run_command("old new out") == CommandResult {
      stdout: """
        7 old addresses
          redirected:   4 (1 folder rule, 1 single address)
          still there:  1
          declined:     0
          to review:    2 (see out/review.csv)

        """,
    }

    expect output("redirects.nginx.conf").lines().last_items(3) == [
      `  "~^/blog/gone\.html\?" "";`,
      `  "~^/blog/([\w-]+(?:/[\w-]+)*)(?<!/index)\.html\?" "/news/$1/";`,
      "}",
    ]

    expect output("redirects.apache.conf").ends_with("RewriteRule ^ /news/%1/ [R=301,NE,QSD,L]\n")
    expect cell("/", "status") == "still exists"
    expect cell("/blog/a.html", "best match") == "/news/a/"
      and cell("/blog/a.html", "score") == "100"
    expect cell("/blog/a.html", "shared passages").starts_with("“a0 a1 a2 a3")
    expect cell("/blog/a.html", "distinctive phrases") == "29"
    expect cell("/menu.html", "status") == "review"
    expect cell("/menu.html", "remarks") == "Split among /jam.html (49%), /tea.html (49%)."
    expect cell("/blog/gone.html", "old title") == "'=1+1 | Shop"  // It mustn't run as a formula.
  })
}

test "bad arguments write nothing" with scenarios {
  with_sites(:blog, () => {
    write_file("empty/logo.png", "")
    expect run_command("nowhere new out") == refusal("nowhere: no such file or folder")
    expect run_command("old empty out") == refusal("empty has no HTML pages")
    expect run_command("old new new/out") == refusal("new/out is inside one of the sites")
    expect run_command("old new").exit_code == 2
    expect read_file("out/review.csv") is none
  })
}

test "two runs at once don't mix their files" with scenarios {
  with_sites(:blog, () => check_concurrent("old new out", "new old out"))
}

test "whatever fails, the sheet is the old one or the new one" with scenarios {
  with_sites(:blog, () => {
    decide("/menu.html,/tea.html,accept,")

    // The rules are saved after the sheet, and the next run makes them again from it.
    rule_files: List<Text> = ["out/redirects.nginx.conf", "out/redirects.apache.conf"]
    check_all_or_nothing("old new out", ignored_files: rule_files)
  })
}

test "a listed address gets a row, unless it has one" with scenarios {
  list = """
    \u{feff}Visits,Source,Address
    1000,search,https://www.example.com/
    200,log,/index.html

    250,search,http://example.com/about.html#team
    50,log,/about.html?utm_source=mail&gclid=7
    20,log,/jobs.html
    75,log,/spring-offer.html
    5,log,/about.html?lang=fr&utm_source=mail
    ,sitemap,/contact.html
    """
  with_sites(:moved_page, () => {
    write_file("list.csv", list)
    save_page("new/jobs.html", :jobs)
    expect run_with_list()
      == counts(redirected: 1, still_there: 3, to_review: 2, visits: "1520 of 1600", lines: 2)

    expect cell("/about.html", "finding") == "same page"
    expect cell("/jobs.html", "status") == "still exists"
    expect cell("/spring-offer.html", "finding") == "listed only"
    expect cell("/spring-offer.html", "best match") == ""
  })
}

test "a folder rule spares a listed address that's in review or declined" with scenarios {
  with_sites(:moved_page, () => {
    write_file("list.csv", "address\n/blog/harvest.html\n/blog/unlinked.html\n")
    save_moved_posts(".html")
    expect run_with_list()
      == counts(redirected: 5, still_there: 2, to_review: 1, visits: "0 of 0", folders: 1, lines: 2)

    expect nginx_target("/blog/unlinked.html") == ""
    decide("/blog/unlinked.html,,none,")
    expect run_with_list().exit_code == 0 and nginx_target("/blog/unlinked.html") == ""
  })
}

test "a listed address can be decided, and its row is refused without the list" with scenarios {
  place = each("/offer", "//offer")
  with_sites(:moved_page, () => {
    write_file("list.csv", "address\nhttps://tea.example{place}\n")
    decide("{place},,/contact.html,")
    for _ in 0..2 {
      expect run_with_list().exit_code == 0
      expect nginx_target(place) == "/contact.html"
    }

    problem = "{place} isn't an old page, so delete its row, or give it in a file with --list"
    expect run_command("old new out") == refusal("out/review.csv: {problem}")
    expect cell(place, "decision") == "/contact.html"
  })
}

test "a list that's faulty or can't be read writes nothing" with scenarios {
  with_sites(:moved_page, () => {
    write_file("list.csv", "address,redirects to\n/a/,/about.html\n/a/index.html,/contact.html\n")
    expect run_with_list() == refusal("list.csv: line 3: /a/ already redirects to another address")
    expect run_command("old new out --list lost.csv") == refusal("lost.csv: no such file or folder")
    expect read_file("out/review.csv") is none and read_file("out/redirects.nginx.conf") is none
  })
}

test "with a list the sheet ends with visits, and the most visited are reviewed first"
    with scenarios {
  list = "address,visits\n/a,9\n/c,10\n/b,4\n/b,6\n/contact.html,50\n/z,999999999999\n/no,70\n"
  with_sites(:moved_page, () => {
    write_file("list.csv", list)
    save_page("old/dropped.html", :jobs)
    expect run_command("old new out").exit_code == 0
    expect csv.rows(output("review.csv"), ',')[0].last() == "runners-up"

    decide("/no,,none,")
    expect run_with_list().stdout.ends_with("  visits kept:  50 of 1000000000148\n")
    expect csv.rows(output("review.csv"), ',').map(row => "{row[0]} {row[row.size - 1]}") == [
      "old address visits",
      "/z 999999999999",
      "/b 10",
      "/c 10",
      "/a 9",
      "/dropped.html 0",
      "/about.html 0",
      "/no 70",
      "/ 0",
      "/contact.html 50",
    ]
  })
}

test "an earlier redirect goes straight to where its next address ends up" with scenarios {
  list = """
    /about.asp,10,/about-us.php
    /about-us.php,20,/about.html
    /ring,40,/contact.html
    /sale,80,/sale-2019.html
    /about.html,160,/contact.html
    /about.asp,1,
    """
  with_sites(:moved_page, () => {
    save_list(list)
    expect run_with_list()
      == counts(redirected: 4, still_there: 2, to_review: 2, visits: "231 of 311")
    expect ["/about.asp", "/about.html", "/ring"].map(nginx_target)
      == ["/company.html", "/company.html", "/contact.html"]
    expect ["finding", "best match", "remarks", "decision"].map(name => cell("/about.asp", name))
      == ["earlier redirect", "/company.html", "The old server sent it to /about-us.php.", ""]
    expect cell("/sale-2019.html", "finding") == "listed only"
  })
}

test "an earlier redirect to the home page, a loop or a page that forwards is in review"
    with scenarios {
  list = """
    /promo,1,/index.html
    /one,2,/two
    /two,4,/one
    /self,8,/self?utm_medium=print
    /hop,16,/go.html
    /contact.html,32,/one
    """
  with_sites(:moved_page, () => {
    save_list(list)
    save_page("new/go.html", :jobs, meta: refresh(0))
    expect run_with_list()
      == counts(redirected: 1, still_there: 3, to_review: 5, visits: "32 of 63")
    expect ["/promo", "/one", "/hop"].map(place => cell(place, "best match")) == ["/", "", ""]
    expect cell("/promo", "remarks")
      == "The old server sent it to /. Only a decision on this row can lead it to the home page."
    expect cell("/self", "finding") == "listed only"
  })
}

test "a decision settles the redirects before it, but leads no other to the home page"
    with scenarios {
  list = """
    /sale,1,/sale-2019.html
    /one,2,/two
    /two,4,/one
    /promo,8,/
    /flyer,16,/promo
    /about.asp,32,/about.html
    /about.cfm,64,/about.html
    """
  with_sites(:moved_page, () => {
    save_list(list)
    decide("""
      /sale-2019.html,,/contact.html,
      /two,,/company.html,
      /promo,/,accept,
      /about.html,/company.html,none,
      /about.cfm,,/contact.html,
      """)
    for _ in 0..2 {
      expect run_with_list()
        == counts(redirected: 6, still_there: 2, declined: 2, to_review: 1, visits: "79 of 127")
      expect nginx_target("/one") == "/company.html" and cell("/one", "decision") == ""
      expect cell("/flyer", "status") == "review" and cell("/flyer", "best match") == "/"
    }
  })
}

test "an address that exists, or may, comes before its earlier redirect" with scenarios {
  list = "/a,,/jobs\n/jobs,,/a\n/b,,/shop\n/shop,,/about.html\n/c,,/store\n"
  with_sites(:moved_page, () => {
    save_list(list)
    for name in ["jobs", "shop/tea", "store/index.html"] { save_page("new/{name}", :jobs) }
    expect run_with_list() == counts(redirected: 2, still_there: 4, to_review: 3, visits: "0 of 0")
    expect nginx_target("/a") == "/jobs" and cell("/jobs", "remarks").ends_with("sent it to /a.")
    expect cell("/shop", "remarks").starts_with("It may still exist")

    // A redirect to /store would take a second step, as the server adds the slash.
    expect cell("/c", "status") == "review"

    decide("/shop,/company.html,accept,")
    expect run_with_list().exit_code == 0 and nginx_target("/b") == "/company.html"
  })
}

test "an earlier redirect to a page in review shows that page's best match" with scenarios {
  with_sites(:blog, () => {
    save_list("/menu.php,,/menu.html\n")
    expect run_with_list().exit_code == 0
    expect cell("/menu.php", "status") == "review"
    expect cell("/menu.php", "best match") == cell("/menu.html", "best match") == "/jam.html"
  })
}

test "a listed file is redirected to its one copy" with scenarios {
  list = """
    /files/menu.pdf,1,
    /menu,2,/files/menu.pdf
    /files/terms.pdf,4,
    /files/prices.pdf,8,
    /files/empty.txt,16,
    """
  with_sites(:moved_page, () => {
    save_list(list)
    for (path, bytes) in [
      ("old/files/menu.pdf", "%PDF-1.4 menu\n"),
      ("new/uploads/menu-1.pdf", "%PDF-1.4 menu\n"),
      ("old/files/terms.pdf", "%PDF-1.4 terms\n"),
      ("new/uploads/terms.pdf", "%PDF-1.4 terms\n"),
      ("new/uploads/terms-2.pdf", "%PDF-1.4 terms\n"),
      ("old/files/prices.pdf", "%PDF-1.4 old prices\n"),
      ("new/uploads/prices.pdf", "%PDF-1.4 new prices\n"),
      ("old/files/empty.txt", ""),
      ("new/uploads/empty.txt", ""),
      ("old/files/map.pdf", "%PDF-1.4 map\n"),
      ("new/uploads/map.pdf", "%PDF-1.4 map\n"),
    ] {
      write_file(path, bytes)
    }

    expect run_with_list() == counts(redirected: 3, still_there: 2, to_review: 3, visits: "3 of 31")
    expect addresses_found("same file").keys() == ["/files/menu.pdf"]
    expect addresses_found("listed only").keys() == ["/files/empty.txt", "/files/prices.pdf"]
    expect nginx_target("/menu") == "/uploads/menu-1.pdf"
    expect ["finding", "best match", "runners-up"].map(name => cell("/files/terms.pdf", name))
      == ["close call", "/uploads/terms-2.pdf", "/uploads/terms.pdf"]
  })
}

test "a file's copy has all of its bytes, isn't a page and doesn't share one that forwards"
    with scenarios {
  start = "x".repeat(300_000)
  with_sites(:moved_page, () => {
    write_file("list.csv", "address\n/a.pdf\n")
    write_file("old/a.pdf", "{start}1")
    write_file("new/b.pdf", "{start}2")
    write_file("new/c.html", "{start}1")
    save_page("new/go", :jobs, meta: refresh(0))
    write_file("new/go?", "{start}1")
    expect run_with_list().exit_code == 0 and cell("/a.pdf", "finding") == "listed only"

    // These two have one address.
    for name in ["d.pdf", "d.pdf?"] { write_file("new/{name}", "{start}1") }
    expect run_with_list().exit_code == 0 and nginx_target("/a.pdf") == "/d.pdf"
  })
}

test "a file's earlier redirect comes before its copy" with scenarios {
  with_sites(:moved_page, () => {
    save_list("/a.pdf,,/about.html\n")
    for path in ["old/a.pdf", "new/b.pdf"] { write_file(path, "%PDF") }
    expect run_with_list().exit_code == 0 and nginx_target("/a.pdf") == "/company.html"
  })
}

test "a file only leads to a copy that counts as the home page by a decision" with scenarios {
  with_sites(:moved_page, () => {
    write_file("list.csv", "address\n/a.php\n")
    for path in ["old/a.php", "new/index.php"] { write_file(path, "<?php show();") }
    expect run_with_list() == counts(redirected: 1, still_there: 2, to_review: 1, visits: "0 of 0")
    expect cell("/a.php", "finding") == "same file" and cell("/a.php", "best match") == "/index.php"
    expect cell("/a.php", "remarks").ends_with("can lead it to the home page.")

    decide("/a.php,/index.php,accept,")
    expect run_with_list() == counts(redirected: 2, still_there: 2, visits: "0 of 0")
  })
}

test "a moved page is redirected without its slash too, by the same line" with scenarios {
  with_sites(:moved_folder, () => {
    expect run_command("old new out") == counts(redirected: 1, still_there: 2)
    expect nginx_target("/about") == "/company/"

    save_moved_posts("/index.html")
    expect run_command("old new out") == counts(redirected: 5, still_there: 2, folders: 1, lines: 1)
    expect nginx_lines() == [
      `  "~^/about(?:/(?:index\.html)?)?\?" "/company/";`,
      `  "~^/blog/([\w-]+(?:/[\w-]+)*)(?<!/index)(?:/(?:index\.html)?)?\?" "/news/$1/";`,
    ]
  })
}

test "an address without its slash isn't redirected if it exists, may, or is a page in review"
    with scenarios {
  file = each("new/about", "new/about/logo.png", "old/about.html")
  with_sites(:moved_folder, () => {
    save_page(file, :jobs, meta: "<link rel=canonical href=/about>")
    expect run_command("old new out").exit_code == 0
    expect nginx_target("/about/") == "/company/" and nginx_target("/about") is none
  })
}

test "a listed address without its slash is an earlier redirect, with its own visits"
    with scenarios {
  list = """
    /about/,100,
    /about,20,
    https://example.com/about?utm_source=mail,3,
    /nowhere,4000,
    """
  with_sites(:moved_folder, () => {
    save_list(list)
    expect run_with_list()
      == counts(redirected: 2, still_there: 2, to_review: 1, visits: "123 of 4123", lines: 1)
    expect ["finding", "best match", "remarks", "visits"].map(name => cell("/about", name))
      == ["earlier redirect", "/company/", "The old server sent it to /about/.", "23"]
  })
}

test "posts that are listed without their slashes take no more rules" with scenarios {
  list = """
    /blog/harvest,1,
    /blog/kettles,2,
    /blog/water,4,/blog/water/
    /blog/water/,8,
    """
  with_sites(:moved_folder, () => {
    save_list(list)
    save_moved_posts("/index.html")
    expect run_with_list()
      == counts(redirected: 8, still_there: 2, visits: "15 of 15", folders: 1, lines: 1)
  })
}

test "an address without its slash is declined or in review with it" with scenarios {
  with_sites(:moved_folder, () => {
    save_list("/about,1,\n/jobs,2,\n/contact.html,4,")
    save_page("old/jobs/index.html", :jobs)
    decide("/about/,/company/,none,\n")
    expect run_with_list()
      == counts(redirected: 0, still_there: 2, declined: 2, to_review: 2, visits: "4 of 7")
  })
}

test "a chain may pass through an address without its slash" with scenarios {
  with_sites(:moved_folder, () => {
    save_list("/flyer,1,/about\n/ring/,2,/contact.html\n/ring,4,")
    expect run_with_list() == counts(redirected: 5, still_there: 2, visits: "7 of 7", lines: 3)
    expect ["/flyer", "/ring"].map(nginx_target) == ["/company/", "/contact.html"]
  })
}

test "an address without its slash can be decided on its own row" with scenarios {
  with_sites(:moved_folder, () => {
    save_list("/about,1,\n/jobs,2,")
    save_page("old/jobs/index.html", :jobs)
    decide("/about,,/contact.html,\n/jobs/,,/company/,\n")
    expect run_with_list() == counts(redirected: 4, still_there: 2, visits: "3 of 3", lines: 3)
    expect ["/about", "/about/", "/jobs"].map(nginx_target)
      == ["/contact.html", "/company/", "/company/"]
  })
}

test "a moved page does nothing for its address with a slash added" with scenarios {
  with_sites(:moved_folder, () => {
    save_list("/water/,1,\n/water,2,\n/about,4,/about/")
    save_moved("water", "tips.html", :tea)
    expect run_with_list()
      == counts(redirected: 3, still_there: 2, to_review: 1, visits: "6 of 7", lines: 2)
    expect cell("/water/", "finding") == "listed only" and nginx_target("/water/") is none
  })
}

test "only an address that would be listed only goes by its slash" with scenarios {
  list = """
    /about,,/contact.html
    /about?a,,
    /about/?a,,
    /about//,,
    /menu,,
    /menu/,,/about/
    """
  with_sites(:moved_folder, () => {
    save_list(list)
    for path in ["old/menu", "new/menu.pdf"] { write_file(path, "%PDF") }
    expect run_with_list().exit_code == 0
    expect ["/about", "/menu"].map(nginx_target) == ["/contact.html", "/menu.pdf"]
    expect addresses_found("listed only").keys() == ["/about//", "/about/?a", "/about?a"]
  })
}

test "an address without its slash waits for a decision to lead home, or out of a loop"
    with scenarios {
  with_sites(:moved_folder, () => {
    save_list("/about,,\n/old/,,/old")
    decide("/about/,,/,\n")
    expect run_with_list() == counts(redirected: 1, still_there: 2, to_review: 3, visits: "0 of 0")
    expect cell("/about", "remarks").ends_with("can lead it to the home page.")

    decide("/about/,,/,\n/about,/,accept,\n/old,,/company/,\n")
    expect run_with_list() == counts(redirected: 4, still_there: 2, visits: "0 of 0", lines: 2)
  })
}

test "a listed link from a mailing adds its visits to the row without its tags" with scenarios {
  list = """
    /p.php?id=1,1,
    /p.php?id=1&utm_source=mail,2,
    /p.php?id=1&fbclid=a7&gclid=b8,4,
    /p.php?id=2&fbclid=3,8,
    /p.php?id=1&page=2&gclid=9,16,
    /offer,32,/p.php?id=1&utm_campaign=spring
    """
  with_sites(:home_and_contact, () => {
    for (name, page) in [("p.php", Content.team), ("p.php?id=1", :tea), ("p.php?id=2", :jobs)] {
      save_page("old/{name}", page)
    }

    save_page("new/p/index.html", :team)
    save_page("new/one/index.html", :tea)
    save_list(list)
    expect run_with_list()
      == counts(redirected: 3, still_there: 2, to_review: 2, visits: "39 of 63", lines: 5)
    expect nginx_target("/offer") == "/one/" and cell("/p.php?id=1&page=2", "visits") == "16"

    // An earlier run's sheet had a row for this spelling.
    row = "/p.php?id=2&fbclid=3"
    decide("{row},,none,\n")
    problem = "{row} isn't an old page, so delete its row, or give it in a file with --list"
    expect run_with_list() == refusal("out/review.csv: {problem}")
  })
}

test "a listed link's tags are dropped at the home page's path too" with scenarios {
  list = """
    /,900,
    /?p=12,5,
    /?p=12&utm_source=mail&utm_medium=email,50,
    /?s=rye,7,
    """
  with_sites(:no_new_home, () => {
    save_moved("index.html?p=12", "en/harvest/index.html", :tea)
    save_list(list)
    expect run_with_list()
      == counts(redirected: 1, still_there: 2, to_review: 1, visits: "955 of 962")
  })
}

test "the output folder can't be inside a site" with scenarios {
  out = each("old/out", "new/out")
  with_sites(:home_and_contact, () => {
    expect run_command("old new {out}") == refusal("{out} is inside one of the sites")
    expect read_file("{out}/review.csv") is none
  })
}
