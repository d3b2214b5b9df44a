// Addresses that the new site still has, or may have.
import server/scenarios { run_command, write_file }
import ../helpers { prose }
import ./harness {
  article, cell, counts, decide, nginx_target, output, refusal, save_moved, save_page, with_sites,
}

test "an address that was reused isn't redirected, even if it's no longer a page" with scenarios {
  with_sites(:blog, () => {
    save_page("old/offer", article("Offer", ["offer"]))
    write_file("new/offer", "plain text")
    save_page("new/deal.html", article("Offer", ["offer"]))
    expect run_command("old new out").exit_code == 0
    expect cell("/offer", "remarks")
      == "The new copy has this address, but the text is now at /deal.html."
    expect not output("redirects.nginx.conf").contains("offer")
  })
}

test "an address that only gained a slash is left to the server" with scenarios {
  with_sites(:blog, () => {
    page = "<html><p>{prose("offer")}"
    write_file("old/offer", page)
    write_file("new/offer/index.html", page)
    expect run_command("old new out").exit_code == 0
    expect cell("/offer", "status") == "still exists"
    expect cell("/offer", "remarks") == "The server is relied on to add the slash."
  })
}

test "another address of a file in the new copy isn't redirected" with scenarios {
  (old_file, new_file, place) = each(
    ("offer/index.html", "offer/index.php", "/offer/"),
    ("offer", "offer/default.asp", "/offer"),
    ("offer?id=1", "offer/index.html?id=1", "/offer?id=1"),
    ("offer/index.html?id=1", "offer/index.php?id=1", "/offer/?id=1"),
  )

  with_sites(:blog, () => {
    write_file("old/{old_file}", "<html><p>{prose("offer")}")
    write_file("new/deal.html", "<html><p>{prose("offer")}")
    write_file("new/{new_file}", "<?php show();")
    expect run_command("old new out").exit_code == 0
    expect cell(place, "finding") == "same page" and cell(place, "status") == "still exists"
    expect not output("redirects.nginx.conf").contains("offer")
  })
}

test "an address doesn't still exist just because a query in its folder does" with scenarios {
  with_sites(:blog, () => {
    write_file("old/search", "<html><p>{prose("search")}")
    write_file("new/search/index.html?q=tea", "<html><p>{prose("results")}")
    decide("/search,,/tea.html,")
    expect run_command("old new out").stderr == ""
    expect cell("/search", "status") == "redirect"
  })
}

test "a moved path takes a second line if the new copy has a query there" with scenarios {
  with_sites(:home_and_contact, () => {
    save_moved("s.php", "tea.html", :tea)
    save_page("new/s.php?id=1", :bread)
    expect run_command("old new out") == counts(redirected: 1, still_there: 2, lines: 2)
  })
}

test "an address that's a folder in the new copy waits for a person" with scenarios {
  with_sites(:blog, () => {
    // The new site may have /services too, which wget can't save beside this folder.
    write_file("old/services", "<html><p>{prose("web")}")
    write_file("new/services/web", "<html><p>{prose("web")}")
    expect run_command("old new out").exit_code == 0
    expect cell("/services", "status") == "review"
    expect cell("/services", "remarks").starts_with("It may still exist")
    expect not output("redirects.nginx.conf").contains("services")

    decide("/services,/services/web,accept,")
    expect run_command("old new out").exit_code == 0
    expect output("redirects.nginx.conf").contains(`"~^/services\?" "/services/web";`)
  })
}

test "a folder rule spares a folder's name that neither copy could save" with scenarios {
  with_sites(:blog, () => {
    for name in ["a", "b", "c"] {
      write_file("old/shop/{name}", "<html><p>{prose("item{name}")}")
      write_file("new/store/{name}", "<html><p>{prose("item{name}")}")
    }

    for side in ["old", "new"] { write_file("{side}/shop/tea/prices.pdf", "") }
    expect run_command("old new out").exit_code == 0
    expect output("redirects.nginx.conf").contains(`"/store/$1";`)
    expect output("redirects.nginx.conf").contains(`"~^/shop/tea\?" "";`)
  })
}

test "the home page still exists, even if the new copy lacks it" with scenarios {
  with_sites(:no_new_home, () => {
    expect run_command("old new out") == counts(redirected: 0, still_there: 2)
    expect cell("/", "remarks") == "The home page always exists, but the text is now at /en/about/."

    decide("/,,/en/,\n")
    expect run_command("old new out")
      == refusal("out/review.csv: / still exists, so it can't be redirected")
  })
}

test "a home page that the copy lacks keeps no query from moving, and is no target" with scenarios {
  with_sites(:no_new_home, () => {
    save_moved("index.html?p=12", "en/harvest/index.html", :tea)
    expect run_command("old new out") == counts(redirected: 1, still_there: 2)
    expect cell("/?p=12", "status") == "redirect"

    decide("/?p=12,,/,\n")
    expect run_command("old new out")
      == refusal("out/review.csv: /?p=12 can't lead to /, which is missing or forwards elsewhere")
  })
}

test "an old /index.php goes by its own row, even if the new copy lacks /" with scenarios {
  with_sites(:contact, () => {
    save_moved("index.php", "en/index.html", :home)
    expect run_command("old new out") == counts(redirected: 1, still_there: 2)
    expect nginx_target("/index.php") == "/en/" and cell("/", "status") == "still exists"
  })
}
