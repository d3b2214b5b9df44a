// Listed addresses that the old server sent on to another.
import server/scenarios
import ./harness {
  cell, counts, decide, nginx_target, refresh, run_with_list, save_list, save_page, with_sites,
}

test "an earlier redirect goes straight to where its next address ends up" with scenarios {
  list = """
    /about.asp,10,/about-us.php
    /about-us.php,20,/about.html
    /ring,40,/contact.html
    /sale,80,/sale-2019.html
    /about.html,160,/contact.html
    /about.asp,1,
    """
  with_sites(:moved_page, () => {
    save_list(list)
    expect run_with_list()
      == counts(redirected: 4, still_there: 2, to_review: 2, visits: "231 of 311")
    expect ["/about.asp", "/about.html", "/ring"].map(nginx_target)
      == ["/company.html", "/company.html", "/contact.html"]
    expect ["finding", "best match", "remarks", "decision"].map(name => cell("/about.asp", name))
      == ["earlier redirect", "/company.html", "The old server sent it to /about-us.php.", ""]
    expect cell("/sale-2019.html", "finding") == "listed only"
  })
}

test "an earlier redirect to the home page, a loop or a page that forwards is in review"
    with scenarios {
  list = """
    /promo,1,/index.html
    /one,2,/two
    /two,4,/one
    /self,8,/self?utm_medium=print
    /hop,16,/go.html
    /contact.html,32,/one
    """
  with_sites(:moved_page, () => {
    save_list(list)
    save_page("new/go.html", :jobs, meta: refresh(0))
    expect run_with_list()
      == counts(redirected: 1, still_there: 3, to_review: 5, visits: "32 of 63")
    expect ["/promo", "/one", "/hop"].map(place => cell(place, "best match")) == ["/", "", ""]
    expect cell("/promo", "remarks")
      == "The old server sent it to /. Only a decision on this row can lead it to the home page."
    expect cell("/self", "finding") == "listed only"
  })
}

test "a decision settles the redirects before it, but leads no other to the home page"
    with scenarios {
  list = """
    /sale,1,/sale-2019.html
    /one,2,/two
    /two,4,/one
    /promo,8,/
    /flyer,16,/promo
    /about.asp,32,/about.html
    /about.cfm,64,/about.html
    """
  with_sites(:moved_page, () => {
    save_list(list)
    decide("""
      /sale-2019.html,,/contact.html,
      /two,,/company.html,
      /promo,/,accept,
      /about.html,/company.html,none,
      /about.cfm,,/contact.html,
      """)
    for _ in 0..2 {
      expect run_with_list()
        == counts(redirected: 6, still_there: 2, declined: 2, to_review: 1, visits: "79 of 127")
      expect nginx_target("/one") == "/company.html" and cell("/one", "decision") == ""
      expect cell("/flyer", "status") == "review" and cell("/flyer", "best match") == "/"
    }
  })
}

test "an address that exists, or may, comes before its earlier redirect" with scenarios {
  list = "/a,,/jobs\n/jobs,,/a\n/b,,/shop\n/shop,,/about.html\n/c,,/store\n"
  with_sites(:moved_page, () => {
    save_list(list)
    for name in ["jobs", "shop/tea", "store/index.html"] { save_page("new/{name}", :jobs) }
    expect run_with_list() == counts(redirected: 2, still_there: 4, to_review: 3, visits: "0 of 0")
    expect nginx_target("/a") == "/jobs" and cell("/jobs", "remarks").ends_with("sent it to /a.")
    expect cell("/shop", "remarks").starts_with("It may still exist")

    // A redirect to /store would take a second step, as the server adds the slash.
    expect cell("/c", "status") == "review"

    decide("/shop,/company.html,accept,")
    expect run_with_list().exit_code == 0 and nginx_target("/b") == "/company.html"
  })
}

test "an earlier redirect to a page in review shows that page's best match" with scenarios {
  with_sites(:blog, () => {
    save_list("/menu.php,,/menu.html\n")
    expect run_with_list().exit_code == 0
    expect cell("/menu.php", "status") == "review"
    expect cell("/menu.php", "best match") == cell("/menu.html", "best match") == "/jam.html"
  })
}
