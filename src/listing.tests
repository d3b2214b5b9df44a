import ./helpers { at, link_to }

fn Listing.visits(self) -> Map<Address, Visits> {
  Map.of_pairs(@addresses.map((place, listed) => (place, listed.visits)))
}

fn Listing.redirects(self) -> Map<Address, Link> {
  Map.of_pairs(@addresses.filter_map((place, listed) => (place, try listed.next)))
}

fn addresses(lines: Str) -> List<Text> {
  read("address\n{lines}").visits().keys().map(place => place.text())
}

test "columns come in any order or case, and others and blank lines are ignored" {
  listing = read(
    "\u{feff}\nSource,VISITS,source, Redirects To ,Address\r\n\r\nlog,3,,/b,/a\r\n \n,,,,\n,,,,/c"
  )
  expect listing.visits() == Map.of_pairs([(at("/a"), i128(3)), (at("/b"), 0), (at("/c"), 0)])
  expect listing.redirects() == Map.of_pairs([(at("/a"), link_to("/b"))])
  expect addresses("").is_empty()
}

test "an address is spelled as on the sheet, without its host, fragment or tracking" {
  start = each("", "http://tea.example", "HTTPS://tea.example:8080")
  path = each("/café/", "/caf%c3%a9/index.html")
  end = each("", "?", "#a?b=1", "?gclid=1&fbclid&utm_x=2&#top", "?utm_campaign=a%26b%")
  expect addresses(" {start}{path}{end} ") == ["/caf%C3%A9/"]
  expect read("address,redirects to\n/a,{path}{end}").redirects().values() == [link_to("/café/")]
}

test "only the tags at the end of a query are dropped" {
  query = each("id=1", "gclid=1&id", "gclids=1", "utm=1", "x=utm_a", "=")
  tags = each("", "&utm_source=a", "&&fbclid&utm_campaign=a%26b%&", "%26gclid%3d1&utm%5Fid=%26a")
  expect addresses("/a?{query}{tags}") == ["/a?{query}"]
  expect addresses("/a?{query}&") == ["/a?{query}&"]
}

test "only a link has a host" {
  expect addresses(each("https://tea.example", "http://tea.example?gclid=1", "http://a#/b"))
    == ["/"]
  expect addresses(each("//a/b", "https://tea.example//a/b")) == ["//a/b"]
  expect addresses("/go?to=http://a/b") == ["/go?to=http://a/b"]
}

test "visits add up, and a redirect may be repeated, left out or lead to its own address" {
  lines = "/a/,999999999999,/b\n/a/index.html,000000000002,/b#top\n/a/,,\n/a/,1,/a/?utm_id=1"
  listing = read("address,visits,redirects to\n{lines}\n/c,,/c")
  expect listing.visits().get(at("/a/")) == 1_000_000_000_002
  expect listing.redirects() == Map.of_pairs([(at("/a/"), link_to("/b"))])
}

test "an address has the first encoded slash that any line gives it" {
  lines = each("/a/b/c,\n/a%2Fb/c,\n/a/b%2Fc,", "/a/b/c,/a%2Fb/c", "/d,/a%2fb/c\n/a/b/c,")
  expect read("address,redirects to\n{lines}").addresses.get(at("/a/b/c"))?.link
    == link_to("/a%2Fb/c")
}

fn refused(file: [u8]) -> Text {
  _ = read(file) catch e { return e.message }
  "nothing"
}

// The line that's given is the fifth of the file.
fn refused_line(line: [u8]) -> Text {
  refused(concat([
    "address,visits,redirects to,note\n\n/a/,1,/b,\"two\nlines\"\n",
    line,
    "\n/z,,,",
  ]))
}

test "any other form is refused, with its line" {
  expect refused_line(
    "{each("", "a", "tea.example/a", "ftp://a/b", "http:/a", "http://", "/5%")},1,,"
  ) == "line 5: \"address\" has to be a path from /, or an http or https link"
  expect refused_line("/c,{each("-1", "+1", "1.0", "\"1,000\"", "1e3", "٣", "0000000000001")},,")
    == "line 5: \"visits\" has to be empty, or up to 12 digits"
  expect refused_line(
    "/c,,{each("b", "https://tea.example/b", "//tea.example/b", "#top", "?gclid")},"
  ) == "line 5: \"redirects to\" has to be empty, or a path from / with no host"
  expect refused_line("/a/index.html,,/c,") == "line 5: /a/ already redirects to another address"
  expect refused_line(each("/c", "/c,d,1,,")) == "line 5: it needs as many cells as the header"
  expect refused_line(concat(["/c,,,caf", [0xe9]])) == "line 5: it has to be saved as UTF-8"
  expect refused_line(each("/c\"d,,,", "\"/c,,,")).starts_with("line 5: ")
}

test "the header has to name one address column" {
  expect refused(each("", "\u{feff}\n")) == "it has no header"
  expect refused(each("/a\n/b", "address;visits")) == "line 1: the header has no \"address\" column"
  expect refused("address,visits,Visits") == "line 1: the header has \"visits\" twice"
}

test "no line makes the reader panic" (line: List<u8>, link: Text) {
  _ = refused_line(line)
  _ = refused_line("http://{link},,/{link},")
}
