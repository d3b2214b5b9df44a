// These try a run as a whole. The tests of each part of its job are in command/.
import server/scenarios {
  CommandResult, check_all_or_nothing, check_concurrent, read_file, run_command, write_file,
}
import ./command/harness { cell, decide, output, refusal, with_sites }

test "a relaunch gives redirects and a review sheet" with scenarios {
  with_sites(:blog, () => {
    expect run_command("old new out") == CommandResult {
      stdout: """
        7 old addresses
          redirected:   4 (1 folder rule, 1 single address)
          still there:  1
          declined:     0
          to review:    2 (see out/review.csv)

        """,
    }

    expect output("redirects.nginx.conf").lines().last_items(3) == [
      `  "~^/blog/gone\.html\?" "";`,
      `  "~^/blog/([\w-]+(?:/[\w-]+)*)(?<!/index)\.html\?" "/news/$1/";`,
      "}",
    ]

    expect output("redirects.apache.conf").ends_with("RewriteRule ^ /news/%1/ [R=301,NE,QSD,L]\n")
    expect cell("/", "status") == "still exists"
    expect cell("/blog/a.html", "best match") == "/news/a/"
      and cell("/blog/a.html", "score") == "100"
    expect cell("/blog/a.html", "shared passages").starts_with("“a0 a1 a2 a3")
    expect cell("/blog/a.html", "distinctive phrases") == "29"
    expect cell("/menu.html", "status") == "review"
    expect cell("/menu.html", "remarks") == "Split among /jam.html (49%), /tea.html (49%)."
    expect cell("/blog/gone.html", "old title") == "'=1+1 | Shop"  // It mustn't run as a formula.
  })
}

test "bad arguments write nothing" with scenarios {
  with_sites(:blog, () => {
    write_file("empty/logo.png", "")
    expect run_command("nowhere new out") == refusal("nowhere: no such file or folder")
    expect run_command("old empty out") == refusal("empty has no HTML pages")
    expect run_command("old new new/out") == refusal("new/out is inside one of the sites")
    expect run_command("old new").exit_code == 2
    expect read_file("out/review.csv") is none
  })
}

test "the output folder can't be inside a site" with scenarios {
  out = each("old/out", "new/out")
  with_sites(:home_and_contact, () => {
    expect run_command("old new {out}") == refusal("{out} is inside one of the sites")
    expect read_file("{out}/review.csv") is none
  })
}

test "two runs at once don't mix their files" with scenarios {
  with_sites(:blog, () => check_concurrent("old new out", "new old out"))
}

test "whatever fails, the sheet is the old one or the new one" with scenarios {
  with_sites(:blog, () => {
    decide("/menu.html,/tea.html,accept,")

    // The rules are saved after the sheet, and the next run makes them again from it.
    rule_files: List<Text> = ["out/redirects.nginx.conf", "out/redirects.apache.conf"]
    check_all_or_nothing("old new out", ignored_files: rule_files)
  })
}
