// Addresses whose last slash was left off.
import server/scenarios { run_command, write_file }
import ./harness {
  addresses_found, cell, counts, decide, nginx_lines, nginx_target, run_with_list, save_list,
  save_moved, save_moved_posts, save_page, with_sites,
}

test "a moved page is redirected without its slash too, by the same line" with scenarios {
  with_sites(:moved_folder, () => {
    expect run_command("old new out") == counts(redirected: 1, still_there: 2)
    expect nginx_target("/about") == "/company/"

    save_moved_posts("/index.html")
    expect run_command("old new out") == counts(redirected: 5, still_there: 2, folders: 1, lines: 1)
    expect nginx_lines() == [
      `  "~^/about(?:/(?:index\.html)?)?\?" "/company/";`,
      `  "~^/blog/([\w-]+(?:/[\w-]+)*)(?<!/index)(?:/(?:index\.html)?)?\?" "/news/$1/";`,
    ]
  })
}

test "an address without its slash isn't redirected if it exists, may, or is a page in review"
    with scenarios {
  file = each("new/about", "new/about/logo.png", "old/about.html")
  with_sites(:moved_folder, () => {
    save_page(file, :jobs, meta: "<link rel=canonical href=/about>")
    expect run_command("old new out").exit_code == 0
    expect nginx_target("/about/") == "/company/" and nginx_target("/about") is none
  })
}

test "a listed address without its slash is an earlier redirect, with its own visits"
    with scenarios {
  list = """
    /about/,100,
    /about,20,
    https://example.com/about?utm_source=mail,3,
    /nowhere,4000,
    """
  with_sites(:moved_folder, () => {
    save_list(list)
    expect run_with_list()
      == counts(redirected: 2, still_there: 2, to_review: 1, visits: "123 of 4123", lines: 1)
    expect ["finding", "best match", "remarks", "visits"].map(name => cell("/about", name))
      == ["earlier redirect", "/company/", "The old server sent it to /about/.", "23"]
  })
}

test "posts that are listed without their slashes take no more rules" with scenarios {
  list = """
    /blog/harvest,1,
    /blog/kettles,2,
    /blog/water,4,/blog/water/
    /blog/water/,8,
    """
  with_sites(:moved_folder, () => {
    save_list(list)
    save_moved_posts("/index.html")
    expect run_with_list()
      == counts(redirected: 8, still_there: 2, visits: "15 of 15", folders: 1, lines: 1)
  })
}

test "an address without its slash is declined or in review with it" with scenarios {
  with_sites(:moved_folder, () => {
    save_list("/about,1,\n/jobs,2,\n/contact.html,4,")
    save_page("old/jobs/index.html", :jobs)
    decide("/about/,/company/,none,\n")
    expect run_with_list()
      == counts(redirected: 0, still_there: 2, declined: 2, to_review: 2, visits: "4 of 7")
  })
}

test "a chain may pass through an address without its slash" with scenarios {
  with_sites(:moved_folder, () => {
    save_list("/flyer,1,/about\n/ring/,2,/contact.html\n/ring,4,")
    expect run_with_list() == counts(redirected: 5, still_there: 2, visits: "7 of 7", lines: 3)
    expect ["/flyer", "/ring"].map(nginx_target) == ["/company/", "/contact.html"]
  })
}

test "an address without its slash can be decided on its own row" with scenarios {
  with_sites(:moved_folder, () => {
    save_list("/about,1,\n/jobs,2,")
    save_page("old/jobs/index.html", :jobs)
    decide("/about,,/contact.html,\n/jobs/,,/company/,\n")
    expect run_with_list() == counts(redirected: 4, still_there: 2, visits: "3 of 3", lines: 3)
    expect ["/about", "/about/", "/jobs"].map(nginx_target)
      == ["/contact.html", "/company/", "/company/"]
  })
}

test "a moved page does nothing for its address with a slash added" with scenarios {
  with_sites(:moved_folder, () => {
    save_list("/water/,1,\n/water,2,\n/about,4,/about/")
    save_moved("water", "tips.html", :tea)
    expect run_with_list()
      == counts(redirected: 3, still_there: 2, to_review: 1, visits: "6 of 7", lines: 2)
    expect cell("/water/", "finding") == "listed only" and nginx_target("/water/") is none
  })
}

test "only an address that would be listed only goes by its slash" with scenarios {
  list = """
    /about,,/contact.html
    /about?a,,
    /about/?a,,
    /about//,,
    /menu,,
    /menu/,,/about/
    """
  with_sites(:moved_folder, () => {
    save_list(list)
    for path in ["old/menu", "new/menu.pdf"] { write_file(path, "%PDF") }
    expect run_with_list().exit_code == 0
    expect ["/about", "/menu"].map(nginx_target) == ["/contact.html", "/menu.pdf"]
    expect addresses_found("listed only").keys() == ["/about//", "/about/?a", "/about?a"]
  })
}

test "an address without its slash waits for a decision to lead home, or out of a loop"
    with scenarios {
  with_sites(:moved_folder, () => {
    save_list("/about,,\n/old/,,/old")
    decide("/about/,,/,\n")
    expect run_with_list() == counts(redirected: 1, still_there: 2, to_review: 3, visits: "0 of 0")
    expect cell("/about", "remarks").ends_with("can lead it to the home page.")

    decide("/about/,,/,\n/about,/,accept,\n/old,,/company/,\n")
    expect run_with_list() == counts(redirected: 4, still_there: 2, visits: "0 of 0", lines: 2)
  })
}
