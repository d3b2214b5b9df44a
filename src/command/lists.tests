// The rows and visits that a list adds, and the listed files that have a copy.
import csv
import server/scenarios { read_file, run_command, write_file }
import ./harness {
  Content, addresses_found, cell, counts, decide, nginx_target, output, refresh, refusal,
  run_with_list, save_list, save_moved, save_moved_posts, save_page, with_sites,
}

test "a listed address gets a row, unless it has one" with scenarios {
  list = """
    \u{feff}Visits,Source,Address
    1000,search,https://www.example.com/
    200,log,/index.html

    250,search,http://example.com/about.html#team
    50,log,/about.html?utm_source=mail&gclid=7
    20,log,/jobs.html
    75,log,/spring-offer.html
    5,log,/about.html?lang=fr&utm_source=mail
    ,sitemap,/contact.html
    """
  with_sites(:moved_page, () => {
    write_file("list.csv", list)
    save_page("new/jobs.html", :jobs)
    expect run_with_list()
      == counts(redirected: 1, still_there: 3, to_review: 2, visits: "1520 of 1600", lines: 2)

    expect cell("/about.html", "finding") == "same page"
    expect cell("/jobs.html", "status") == "still exists"
    expect cell("/spring-offer.html", "finding") == "listed only"
    expect cell("/spring-offer.html", "best match") == ""
  })
}

test "a folder rule spares a listed address that's in review or declined" with scenarios {
  with_sites(:moved_page, () => {
    write_file("list.csv", "address\n/blog/harvest.html\n/blog/unlinked.html\n")
    save_moved_posts(".html")
    expect run_with_list()
      == counts(redirected: 5, still_there: 2, to_review: 1, visits: "0 of 0", folders: 1, lines: 2)

    expect nginx_target("/blog/unlinked.html") == ""
    decide("/blog/unlinked.html,,none,")
    expect run_with_list().exit_code == 0 and nginx_target("/blog/unlinked.html") == ""
  })
}

test "a listed address can be decided, and its row is refused without the list" with scenarios {
  place = each("/offer", "//offer")
  with_sites(:moved_page, () => {
    write_file("list.csv", "address\nhttps://tea.example{place}\n")
    decide("{place},,/contact.html,")
    for _ in 0..2 {
      expect run_with_list().exit_code == 0
      expect nginx_target(place) == "/contact.html"
    }

    problem = "{place} isn't an old page, so delete its row, or give it in a file with --list"
    expect run_command("old new out") == refusal("out/review.csv: {problem}")
    expect cell(place, "decision") == "/contact.html"
  })
}

test "a list that's faulty or can't be read writes nothing" with scenarios {
  with_sites(:moved_page, () => {
    write_file("list.csv", "address,redirects to\n/a/,/about.html\n/a/index.html,/contact.html\n")
    expect run_with_list() == refusal("list.csv: line 3: /a/ already redirects to another address")
    expect run_command("old new out --list lost.csv") == refusal("lost.csv: no such file or folder")
    expect read_file("out/review.csv") is none and read_file("out/redirects.nginx.conf") is none
  })
}

test "with a list the sheet ends with visits, and the most visited are reviewed first"
    with scenarios {
  list = "address,visits\n/a,9\n/c,10\n/b,4\n/b,6\n/contact.html,50\n/z,999999999999\n/no,70\n"
  with_sites(:moved_page, () => {
    write_file("list.csv", list)
    save_page("old/dropped.html", :jobs)
    expect run_command("old new out").exit_code == 0
    expect csv.rows(output("review.csv"), ',')[0].last() == "runners-up"

    decide("/no,,none,")
    expect run_with_list().stdout.ends_with("  visits kept:  50 of 1000000000148\n")
    expect csv.rows(output("review.csv"), ',').map(row => "{row[0]} {row[row.size - 1]}") == [
      "old address visits",
      "/z 999999999999",
      "/b 10",
      "/c 10",
      "/a 9",
      "/dropped.html 0",
      "/about.html 0",
      "/no 70",
      "/ 0",
      "/contact.html 50",
    ]
  })
}

test "a listed link from a mailing adds its visits to the row without its tags" with scenarios {
  list = """
    /p.php?id=1,1,
    /p.php?id=1&utm_source=mail,2,
    /p.php?id=1&fbclid=a7&gclid=b8,4,
    /p.php?id=2&fbclid=3,8,
    /p.php?id=1&page=2&gclid=9,16,
    /offer,32,/p.php?id=1&utm_campaign=spring
    """
  with_sites(:home_and_contact, () => {
    for (name, page) in [("p.php", Content.team), ("p.php?id=1", :tea), ("p.php?id=2", :jobs)] {
      save_page("old/{name}", page)
    }

    save_page("new/p/index.html", :team)
    save_page("new/one/index.html", :tea)
    save_list(list)
    expect run_with_list()
      == counts(redirected: 3, still_there: 2, to_review: 2, visits: "39 of 63", lines: 5)
    expect nginx_target("/offer") == "/one/" and cell("/p.php?id=1&page=2", "visits") == "16"

    // An earlier run's sheet had a row for this spelling.
    row = "/p.php?id=2&fbclid=3"
    decide("{row},,none,\n")
    problem = "{row} isn't an old page, so delete its row, or give it in a file with --list"
    expect run_with_list() == refusal("out/review.csv: {problem}")
  })
}

test "a listed link's tags are dropped at the home page's path too" with scenarios {
  list = """
    /,900,
    /?p=12,5,
    /?p=12&utm_source=mail&utm_medium=email,50,
    /?s=rye,7,
    """
  with_sites(:no_new_home, () => {
    save_moved("index.html?p=12", "en/harvest/index.html", :tea)
    save_list(list)
    expect run_with_list()
      == counts(redirected: 1, still_there: 2, to_review: 1, visits: "955 of 962")
  })
}

test "a listed file is redirected to its one copy" with scenarios {
  list = """
    /files/menu.pdf,1,
    /menu,2,/files/menu.pdf
    /files/terms.pdf,4,
    /files/prices.pdf,8,
    /files/empty.txt,16,
    """
  with_sites(:moved_page, () => {
    save_list(list)
    for (path, bytes) in [
      ("old/files/menu.pdf", "%PDF-1.4 menu\n"),
      ("new/uploads/menu-1.pdf", "%PDF-1.4 menu\n"),
      ("old/files/terms.pdf", "%PDF-1.4 terms\n"),
      ("new/uploads/terms.pdf", "%PDF-1.4 terms\n"),
      ("new/uploads/terms-2.pdf", "%PDF-1.4 terms\n"),
      ("old/files/prices.pdf", "%PDF-1.4 old prices\n"),
      ("new/uploads/prices.pdf", "%PDF-1.4 new prices\n"),
      ("old/files/empty.txt", ""),
      ("new/uploads/empty.txt", ""),
      ("old/files/map.pdf", "%PDF-1.4 map\n"),
      ("new/uploads/map.pdf", "%PDF-1.4 map\n"),
    ] {
      write_file(path, bytes)
    }

    expect run_with_list() == counts(redirected: 3, still_there: 2, to_review: 3, visits: "3 of 31")
    expect addresses_found("same file").keys() == ["/files/menu.pdf"]
    expect addresses_found("listed only").keys() == ["/files/empty.txt", "/files/prices.pdf"]
    expect nginx_target("/menu") == "/uploads/menu-1.pdf"
    expect ["finding", "best match", "runners-up"].map(name => cell("/files/terms.pdf", name))
      == ["close call", "/uploads/terms-2.pdf", "/uploads/terms.pdf"]
  })
}

test "a file's copy has all of its bytes, isn't a page and doesn't share one that forwards"
    with scenarios {
  start = "x".repeat(300_000)
  with_sites(:moved_page, () => {
    write_file("list.csv", "address\n/a.pdf\n")
    write_file("old/a.pdf", "{start}1")
    write_file("new/b.pdf", "{start}2")
    write_file("new/c.html", "{start}1")
    save_page("new/go", :jobs, meta: refresh(0))
    write_file("new/go?", "{start}1")
    expect run_with_list().exit_code == 0 and cell("/a.pdf", "finding") == "listed only"

    // These two have one address.
    for name in ["d.pdf", "d.pdf?"] { write_file("new/{name}", "{start}1") }
    expect run_with_list().exit_code == 0 and nginx_target("/a.pdf") == "/d.pdf"
  })
}

test "a file's earlier redirect comes before its copy" with scenarios {
  with_sites(:moved_page, () => {
    save_list("/a.pdf,,/about.html\n")
    for path in ["old/a.pdf", "new/b.pdf"] { write_file(path, "%PDF") }
    expect run_with_list().exit_code == 0 and nginx_target("/a.pdf") == "/company.html"
  })
}

test "a file only leads to a copy that counts as the home page by a decision" with scenarios {
  with_sites(:moved_page, () => {
    write_file("list.csv", "address\n/a.php\n")
    for path in ["old/a.php", "new/index.php"] { write_file(path, "<?php show();") }
    expect run_with_list() == counts(redirected: 1, still_there: 2, to_review: 1, visits: "0 of 0")
    expect cell("/a.php", "finding") == "same file" and cell("/a.php", "best match") == "/index.php"
    expect cell("/a.php", "remarks").ends_with("can lead it to the home page.")

    decide("/a.php,/index.php,accept,")
    expect run_with_list() == counts(redirected: 2, still_there: 2, visits: "0 of 0")
  })
}
