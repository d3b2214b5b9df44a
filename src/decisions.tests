import ./helpers { at, link_to }

const header = "old address,best match,decision,note\n"

test "a decision accepts the match, names another page or declines" {
  sheet = "{header}/a,/x, Accept ,\n/b,/x,/café,\n/c,/x,NONE,\n/d,/x,,'=ask\n/e,/x,,"
  expect read_entries(sheet) == Map.of_pairs([
    (at("/a"), Entry { decision: :redirect(link_to("/x")), typed: "/a" }),
    (at("/b"), Entry { decision: :redirect(link_to("/caf%C3%A9")), typed: "/b" }),
    (at("/c"), Entry { decision: :no_redirect, typed: "/c" }),
    (at("/d"), Entry { note: "=ask", typed: "/d" }),
  ])
}

test "a spreadsheet may rearrange the sheet" {
  expect read_entries("\u{feff}note;decision;old address\r\n;none;/a,b\r\n").keys() == [at("/a,b")]
}

fn refused(sheet: [u8]) -> Text {
  _ = read_entries(sheet) catch e { return e.message }
  "nothing"
}

test "what can't be understood is refused, and not skipped" {
  expect refused("{header}/a,/x,yes,") == "row 2: the decision has to be accept, none or an address"
  expect refused("{header}/a,,accept,") == "row 2: \"best match\" isn't an address"
  expect refused("{header}/a/,,none,\n/a/index.html,,none,") == "row 3: /a/ is filled in twice"
  expect refused("old address,note\n/a,") == "it has no \"decision\" column"
  expect refused(concat([header, "/a,,,caf", [0xe9]])) == "it has to be saved as UTF-8"
}

test "a decision for another site isn't taken for the home page" {
  expect refused("{header}/jobs,,https://jobs.partner.example,")
    == "row 2: write the new page's path, such as /about/, with no host and no #"
}

type Host = no_host | secure | plain | no_scheme

data Typed { host: Host, folders: List<Bool>, query: Bool, fragment: Bool }

fn Typed.text(self) -> Text {
  host = match @host {
    :no_host => ""
    :secure => "https://other.example"
    :plain => "http://other.example"
    :no_scheme => "//other.example"
  }

  path = @folders.map(is_shop => if is_shop { "shop/" } else { "caf%C3%A9/" }).join("")
  "{host}/{path}{if @query { "?id=1" } else { "" }}{if @fragment { "#top" } else { "" }}"
}

test "a link is carried out as it was written, or else refused" (link: Typed) {
  row = each("/a,,{link.text()},", "/a,{link.text()},accept,")
  entries = read_entries("{header}{row}") catch _ {
    expect link.host is not :no_host or link.fragment
    return
  }

  expect entries.get(at("/a"))?.decision?.text() == link.text()
}
