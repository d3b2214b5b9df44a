// Addresses with an encoded slash or other punctuation, as rows and as targets.
import server/scenarios { run_command, write_file }
import ./harness {
  Content, addresses_found, cell, counts, decide, nginx_target, refusal, run_with_list, save_list,
  save_moved, save_page, with_sites,
}

test "an old address with an encoded character has one row, as it was encoded" with scenarios {
  list = """
    /tag/AC%2FDC/,100,
    /p.asp?item=green%2Dtea,20,
    /p.asp?x=b%26c,3,
    /p.asp?x=b&c,4,
    """
  with_sites(:home_and_contact, () => {
    for (from, to, page) in [
      ("p.asp", "shop", Content.team),
      ("p.asp?item=green-tea", "shop/green-tea", :tea),
      ("tag/AC%2FDC/index.html", "acdc", :jobs),
    ] {
      save_page("old/{from}", page)
      save_page("new/{to}/index.html", page)
    }

    save_list(list)
    expect run_with_list()
      == counts(redirected: 3, still_there: 2, to_review: 1, visits: "120 of 127", lines: 4)

    // A server decodes the path before it tries the lines.
    expect cell("/tag/AC%2FDC/", "status") == "redirect" and nginx_target("/tag/AC/DC/") == "/acdc/"

    // The first is how an earlier run's sheet spelled it.
    row = each("/tag/AC%252FDC/", "/tag/R%2FB/")
    decide("{row},,none,\n")
    problem = "{row} isn't an old page, so delete its row, or give it in a file with --list"
    expect run_with_list() == refusal("out/review.csv: {problem}")
  })
}

test "each kind of old address keeps its encoded slash on the sheet" with scenarios {
  with_sites(:moved_page, () => {
    write_file("list.csv", "address\n/a%2fb?c%2Fd%26e\n")
    save_page("old/c%2Fd/index.php", :jobs, menu: `<a href="/e%2Ff">`)
    write_file("old/e%2Ff/logo.png", "")
    decide("/c%2Fd/,,none,\n")
    expect run_with_list().exit_code == 0
    expect cell("/c%2Fd/index.php", "remarks").starts_with("It follows the decision for /c%2Fd/.")
    expect addresses_found("not saved").keys() == ["/e%2Ff"]
    expect addresses_found("listed only").keys() == ["/a%2Fb?c/d&e"]
  })
}

test "different old pages at /a%2Fb and /a/b share one row in review" with scenarios {
  with_sites(:home_and_contact, () => {
    save_moved("a%2Fb.html", "tea.html", :tea)
    save_moved("a/b.html", "bread.html", :bread)
    expect run_command("old new out") == counts(redirected: 0, still_there: 2, to_review: 1)
    expect addresses_found("two pages").size == 1
  })
}

test "%2F in a saved query is a plain slash" with scenarios {
  with_sites(:home_and_contact, () => {
    save_moved("go.php?to=a%2Fb", "tea.html", :tea)
    list = "address,visits\n/go.php?to=a/b,1\n/go.php?to=a%2Fb,2\n/go.php?to=a%2fb&gclid=7,4\n"
    write_file("list.csv", list)
    expect run_with_list() == counts(redirected: 1, still_there: 2, visits: "7 of 7")
    expect cell("/go.php?to=a/b", "visits") == "7"
  })
}

test "a refusal quotes a row's address as it was typed, if that has an encoded slash"
    with scenarios {
  (typed, named) = each(
    ("/a%2fb/index.html", "/a%2fb/index.html"),
    ("https://tea.example/a%2Fb#top", "https://tea.example/a%2Fb#top"),
    ("https://tea.example/a/b/index.html?c%2Fd", "/a/b/?c/d"),
  )

  with_sites(:home_and_contact, () => {
    decide("{typed},,none,\n")
    problem = "{named} isn't an old page, so delete its row, or give it in a file with --list"
    expect run_command("old new out") == refusal("out/review.csv: {problem}")

    decide("{typed},,none,\n{typed},,none,\n")
    expect run_command("old new out")
      == refusal("out/review.csv: row 3: {named} is filled in twice")
  })
}

test "a match leads to its page's encoded slash, and has its other delimiters plain"
    with scenarios {
  with_sites(:encoded_targets, () => {
    save_page("new/a;b?c=d;e+f&g=%2Fh", :tea)
    expect run_command("old new out") == counts(redirected: 2, still_there: 2)
    for (place, target) in [("/band.html", "/tag/AC%2FDC/"), ("/food.html", "/a;b?c=d;e+f&g=/h")] {
      expect cell(place, "best match") == target and nginx_target(place) == target
    }
  })
}

test "a decision keeps its encoding, on later runs too" with scenarios {
  with_sites(:encoded_targets, () => {
    decide("/band.html,,/tag/AC%2FDC/,\n/food.html,,/list.php?cat=Food%26Drink,\n")
    for _ in 0..2 {
      expect run_command("old new out") == counts(redirected: 2, still_there: 2)
      expect cell("/band.html", "decision") == nginx_target("/band.html") == "/tag/AC%2FDC/"
      expect cell("/food.html", "decision")
        == nginx_target("/food.html")
        == "/list.php?cat=Food%26Drink"
    }
  })
}

test "a decision can't lead to a path whose slash the new copy encodes the other way"
    with scenarios {
  target = each("/tag/AC/DC/", "/tag%2FAC%2FDC/", "/tag/AC%252FDC/")
  with_sites(:encoded_targets, () => {
    decide("/food.html,,{target},\n")
    problem = "/food.html can't lead to {target}, which is missing or forwards elsewhere"
    expect run_command("old new out") == refusal("out/review.csv: {problem}")
  })
}
