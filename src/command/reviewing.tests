// A reviewer's decisions, and how a page's two rows share them.
import server/scenarios { read_file, run_command, write_file }
import ../helpers { prose }
import ../outcome
import ./harness {
  Content, cell, counts, decide, nginx_lines, nginx_target, output, refresh, refusal, save_moved,
  save_page, with_sites,
}

test "decisions are carried out, and kept by later runs" with scenarios {
  with_sites(:blog, () => {
    decide("/menu.html,/tea.html,accept,\"-Ann, by phone\"\n/blog/a.html,/news/a/,none,")
    for _ in 0..2 {
      expect run_command("old new out").exit_code == 0
      expect cell("/menu.html", "decision") == "/tea.html"
      expect cell("/menu.html", "note") == "'-Ann, by phone"
      expect cell("/blog/a.html", "status") == "no redirect"
      expect nginx_lines() == [
        `  "~^/blog/b\.html\?" "/news/b/";`,
        `  "~^/blog/c\.html\?" "/news/c/";`,
        `  "~^/blog/d\.html\?" "/news/d/";`,
        `  "~^/menu\.html\?" "/tea.html";`,
      ]
    }
  })
}

test "a sheet may be saved with semicolons, and with its columns moved" with scenarios {
  with_sites(:home_and_contact, () => {
    save_page("old/jobs.html", :jobs)
    save_moved("green.html", "tea.html", :tea)
    save_page("new/bread.html", :bread)
    rows = "asked, by phone;Accept;/bread.html;/jobs.html\r\n;NONE;/tea.html;/green.html\r\n"
    write_file("out/review.csv", "note;decision;best match;old address\r\n{rows}")
    expect run_command("old new out") == counts(redirected: 1, still_there: 2, declined: 1)
    expect nginx_target("/jobs.html") == "/bread.html"
    expect cell("/jobs.html", "note") == "asked, by phone"
  })
}

test "the home page gets no more than was accepted for it under its file's name" with scenarios {
  with_sites(:blog, () => {
    write_file("new/index.php", "<html><p>{prose("welcome")}")
    decide(["a", "b", "c", "d"].map(name => "/blog/{name}.html,,/index.php,").join("\n"))
    expect run_command("old new out").exit_code == 0

    // There's no rule for the folder, and none for these pages' queries.
    expect nginx_lines() == [
      `  "~^/blog/a\.html\?$" "/index.php";`,
      `  "~^/blog/b\.html\?$" "/index.php";`,
      `  "~^/blog/c\.html\?$" "/index.php";`,
      `  "~^/blog/d\.html\?$" "/index.php";`,
    ]
  })
}

test "a decision that can't be carried out changes nothing" with scenarios {
  (row, problem) = each(
    ("/,,/tea.html,", "/ still exists, so it can't be redirected"),
    (
      "/menu.html,,/blog/a.html,",
      "/menu.html can't lead to /blog/a.html, which is missing or forwards elsewhere",
    ),
    (
      "/other,,,a note",
      "/other isn't an old page, so delete its row, or give it in a file with --list",
    ),
  )

  with_sites(:blog, () => {
    decide(row)
    expect run_command("old new out") == refusal("out/review.csv: {problem}")
    expect output("review.csv").ends_with(row) and read_file("out/redirects.nginx.conf") is none
  })
}

test "a decision can't lead to a page that forwards within a minute" with scenarios {
  with_sites(:home, () => {
    save_page("old/a.html", :tea)
    save_page("new/green.aspx", :tea, meta: refresh(59))
    decide("/a.html,,/green.aspx,\n")
    problem = "/a.html can't lead to /green.aspx, which is missing or forwards elsewhere"
    expect run_command("old new out") == refusal("out/review.csv: {problem}")
  })
}

test "a decision covers its page's other row, until it's changed or cleared" with scenarios {
  with_sites(:home, () => {
    save_moved("a/index.php", "green.html", :tea)
    decide("/a/,,none,\n")
    for _ in 0..2 {
      expect run_command("old new out") == counts(redirected: 0, still_there: 1, declined: 2)
      expect cell("/a/index.php", "status") == "no redirect"
      expect cell("/a/index.php", "decision") == ""
      expect cell("/a/index.php", "remarks") == "It follows the decision for /a/."
    }

    write_file("out/review.csv", output("review.csv").replace(`"none"`, `"/"`))
    expect run_command("old new out") == counts(redirected: 2, still_there: 1)
    expect output("redirects.nginx.conf").contains(`"~^/a/index\.php\?$" "/";`)

    write_file("out/review.csv", output("review.csv").replace(`,"/",`, `,"",`))
    expect run_command("old new out") == counts(redirected: 2, still_there: 1)
    expect output("redirects.nginx.conf").contains(`"~^/a/index\.php\?" "/green.html";`)
    expect cell("/a/index.php", "remarks") == ""
  })
}

test "a row follows a chosen page, unless it has its own decision" with scenarios {
  with_sites(:home, () => {
    save_page("old/a/index.php", :jobs)
    save_moved("b/index.php", "green.html", :tea)
    save_page("new/y.html", :company)
    decide("/a/index.php,,/y.html,\n/b/,,none,\n/b/index.php,,/green.html,\n")
    expect run_command("old new out") == counts(redirected: 3, still_there: 1, declined: 1)
    expect cell("/a/", "remarks").starts_with("It follows the decision for /a/index.php. No new")
    expect cell("/b/", "status") == "no redirect" and cell("/b/index.php", "status") == "redirect"
  })
}

test "a row that still exists follows no other" with scenarios {
  with_sites(:home, () => {
    save_page("old/a/index.php", :tea)
    save_page("new/a/index.html", :store)
    save_page("new/y.html", :company)
    decide("/a/index.php,,/y.html,\n")
    expect run_command("old new out") == counts(redirected: 1, still_there: 2)
    expect cell("/a/", "remarks") == ""
  })
}

// An old file with two addresses, a file of the new copy, and what that says of each address.
table Pair | file: Str | short: Str | new_file: Str | of_short: outcome.Presence
    | of_file: outcome.Presence {
  index_gone    | "a/index.php" | "/a/" | "b"             | :gone   | :gone
  folder_live   | "a/index.php" | "/a/" | "a/index.html"  | :live   | :gone
  index_hidden  | "a/index.php" | "/a/" | "a/index.php/b" | :gone   | :hidden
  stated_gone   | "a.html"      | "/a"  | "b"             | :gone   | :gone
  stated_hidden | "a.html"      | "/a"  | "a/b"           | :hidden | :gone
  file_live     | "a.html"      | "/a"  | "a.html"        | :gone   | :live
}

test "each of a page's two rows goes by its own decision, or else the other's" with scenarios {
  pair = each(Pair.all)
  choices = [each("", "none", "/x.html"), each("", "none", "/y.html")]
  places = [pair.short, "/{pair.file}"[..]]
  presences = [pair.of_short, pair.of_file]

  // It's refused.
  if [0, 1].any(n => presences[n] is :live and choices[n].starts_with("/")) { return }

  with_sites(:home, () => {
    save_page("old/{pair.file}", :tea, meta: "<link rel=canonical href={pair.short}>")

    // A link with an empty query makes wget save the file's address a second time.
    if each(false, true) { save_page("old/{pair.file}?", :hours) }
    for (name, page) in [("green", Content.tea), ("times", :hours), ("x", :store), ("y", :team)] {
      save_page("new/{name}.html", page)
    }

    write_file("new/{pair.new_file}", "")
    decide([0, 1].map(n => "{places[n]},,{choices[n]},a note\n").join(""))
    expect run_command("old new out").exit_code == 0
    for n in 0..2 {
      follows = presences[n] is :gone and choices[n] == "" and choices[1 - n] != ""
      choice = choices[if follows { 1 - n } else { n }]
      due: (Str, Str?) = match (presences[n], choice) {
        (:live, _) => ("still exists", none)
        (:hidden, "") => ("review", none)
        (_, "none") => ("no redirect", none)
        (_, "") => ("redirect", "/green.html")
        else => ("redirect", choice)
      }

      (status, target) = due
      expect nginx_target(places[n]) == target
      expect cell(places[n], "status") == status and cell(places[n], "decision") == choices[n]
      expect cell(places[n], "remarks").contains("decision for {places[1 - n]}.") == follows
    }
  })
}
