// Pages that wget dropped from the old copy, since it has a folder of the same name.
import server/scenarios { run_command, write_file }
import ./harness { addresses_found, cell, counts, decide, output, save_page, with_sites }

test "a section's page that wget dropped goes to review" with scenarios {
  with_sites(:home, () => {
    menu = `<a href="/shop">Shop</a><a href="/blog?page=2">Older</a><a href="/nowhere">Gone</a>`
    save_page("old/index.html", :home, menu: menu)
    save_page("old/shop/tea", :tea)
    save_page("old/blog/hours", :hours)
    save_page("new/green.html", :tea)
    save_page("new/times.html", :hours)
    expect run_command("old new out") == counts(redirected: 2, still_there: 1, to_review: 1)
    expect cell("/shop", "finding") == "not saved" and cell("/shop", "best match") == ""
    expect cell("/shop", "remarks").contains("old copy couldn't hold")
  })
}

test "a section's page that wget dropped may be decided, or still exist" with scenarios {
  with_sites(:home, () => {
    save_page("old/shop/tea", :tea, menu: `<a href="https://www.example.com/shop#top">Shop</a>`)
    save_page("old/about/team", :team, menu: `<a href="../about">About</a>`)
    save_page("new/green.html", :tea)
    save_page("new/people.html", :team)
    save_page("new/store/index.html", :store)
    save_page("new/about/index.html", :company)
    decide("/shop,,/store/,\n")
    expect run_command("old new out") == counts(redirected: 3, still_there: 2)
    expect output("redirects.nginx.conf").contains(`"~^/shop\?" "/store/";`)
    expect cell("/about", "status") == "still exists"
    expect cell("/about", "remarks").contains("old copy couldn't hold")
  })
}

table Section | on_disk: Str | in_link: Str | address: Str {
  shop        | "shop"       | "shop"       | "/shop"
  deep        | "shop/v1.2"  | "shop/v1.2"  | "/shop/v1.2"
  accented    | "café bar"   | "café bar"   | "/caf%C3%A9%20bar"
  percent     | "50%"        | "50%"        | "/50%25"
  encoded     | "a+b"        | "%61%2bb"    | "/a+b"
  no_folder   | ""           | "nowhere"    | "/nowhere"
}

// A file that's saved in or beside a section's folder, and whether it stands for the section's
// page.
table Neighbor | suffix: Str          | holds_page: Bool {
  download     | "/prices.pdf"        | false
  index_html   | "/index.html"        | true
  index_asp    | "/Default.asp"       | true
  second_page  | "/index.html?page=2" | false
  stated_twin  | ".html"              | true
  other_twin   | ".htm"               | false
}

// What's written before and after a section's name, on the page /blog/2024/post.
table Href    | before: Str                     | after: Str | names_section: Bool {
  absolute    | "/"                             | ""         | true
  relative    | "../../"                        | ""         | true
  above_top   | "./../../../"                   | ""         | true
  other_host  | "HTTPS://münchen.example:8080/" | ""         | true
  no_scheme   | "//tea.example/"                | ""         | true
  fragment    | "/"                             | "#top?x"   | true
  spaced      | " \n/\t"                        | " "        | true
  backslashes | `..\..\`                        | ""         | true
  query       | "/"                             | "?page=2"  | false
  slash       | "/"                             | "/"        | false
  sibling     | ""                              | ""         | false
  mail        | "mailto:/"                      | ""         | false
}

table Markup | before: Str                      | after: Str              | is_link: Bool {
  in_text    | `<p>See <a href="`               | `">this</a>`            | true
  in_menu    | `<nav><ul><li><A class=x HREF='` | `'>Menu</A></ul></nav>` | true
  fallback   | `<noscript><a href="`            | `"></a></noscript>`     | true
  first_href | `<a href="`                      | `" href="/"></a>`       | true
  stylesheet | `<link href="`                   | `">`                    | false
  anchor     | `<a href name="`                 | `"></a>`                | false
  comment    | `<!-- <a href="`                 | `"> -->`                | false
  script     | `<script>show('<a href="`        | `">')</script>`         | false
}

type Neighbors = List<(Section, Neighbor)> where it.size <= 4
type Links = List<(Section, Href, Markup)> where it.size <= 12

test "a folder's name is found as not saved just when it's linked to and has no page" (
  neighbors: Neighbors,
  links: Links,
) with scenarios {
  with_sites(:home, () => {
    var missing = Set<Text>()
    for (section, href, markup) in links {
      if markup.is_link and href.names_section and section is not :no_folder {
        missing.add(section.address)
      }
    }

    for section in Section.all {
      if section is not :no_folder { write_file("old/{section.on_disk}/logo.png", "") }
    }

    for (section, neighbor) in neighbors {
      if section is :no_folder { continue }
      page = "<html><link rel=canonical href='{section.address}'>"
      write_file("old/{section.on_disk}{neighbor.suffix}", page)
      if neighbor.holds_page { _ = missing.swap_remove(section.address) }
    }

    written = links.map(((section, href, markup)) => {
      "{markup.before}{href.before}{section.in_link}{href.after}{markup.after}"
    })

    write_file("old/blog/2024/post", "<html>{written.join("")}")
    expect run_command("old new out").exit_code == 0
    expect addresses_found("not saved") == missing
  })
}
