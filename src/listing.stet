// Reads the list of old addresses that logs and search reports show, and a crawl may not.
import csv
import ./address { Address }
import ./link { Link }

// One line's visits have at most 12 digits, but any number of lines may add up.
pub type Visits = i128

// What the list says of one address.
pub data Listed {
  link: Link,  // This has an encoded slash if any line does, as in the first such line.
  visits: Visits = 0,
  next: Link? = none,  // Where the old server sent it.
}

pub type Listing { pub readonly addresses: Map<Address, Listed> = Map() }
  claim every place, listed in @addresses { listed.link.address == place }
  claim every place, listed in @addresses {
    if listed.next is some(next) { next.address != place and @addresses.has(next.address) }
  }

pub data ListError { message: Text }

const max_digits = 12

pub fn Listing.new() -> Listing { Listing {} }

pub fn Listing.visits_to(self, place: Address) -> Visits { @addresses.get(place)?.visits else 0 }

pub fn Listing.total_visits(self) -> Visits { @addresses.map((_, listed) => listed.visits).sum() }

pub fn read(file: [u8]) -> Listing {
  text = file.utf8() else {
    at = file.split('\n').list().find_where(line => line.utf8() is none) else panic("one isn't")
    fail at_line(at + 1, "it has to be saved as UTF-8")
  }

  read_lines(text) catch csv.ParseError(e) { fail at_line(e.line, "{e.kind.message()}") }
}

fn read_lines(text: Str) -> Listing {
  // A named reader would refuse two columns of one name, even if they're ones to ignore.
  var reader = csv.reader(text, ','), listing = Listing()
  if not next_filled(edit reader) { fail ListError { message: "it has no header" } }
  width = reader.row.size
  address_column =
    column(reader, "address") else fail at_line(reader.line, "the header has no \"address\" column")
  visits_column = column(reader, "visits")
  next_column = column(reader, "redirects to")
  while next_filled(edit reader) {
    line = reader.line
    if reader.row.size != width { fail at_line(line, "it needs as many cells as the header") }
    from = parse_address(cell(reader, address_column))
      else fail at_line(line, "\"address\" has to be a path from /, or an http or https link")
    visits = parse_visits(cell(reader, visits_column))
      else fail at_line(line, "\"visits\" has to be empty, or up to {max_digits} digits")
    written = cell(reader, next_column)
    next = if written == "" {
      from
    } else {
      parse_next(written)
        else fail at_line(line, "\"redirects to\" has to be empty, or a path from / with no host")
    }

    if not listing.add(from, visits, next) {
      fail at_line(line, "{from.text()} already redirects to another address")
    }
  }

  listing
}

// Returns false if the address already has a different redirect. One to itself is no redirect.
fn Listing.add(edit self, from: Link, visits: Int, to: Link) -> Bool {
  is_redirect = to.address != from.address
  if is_redirect
      and @addresses.get(from.address)?.next is some(earlier)
      and earlier.address != to.address {
    return false
  }

  @mention(from)
  @mention(to)
  edit listed = @addresses.get(from.address) else panic("it was just mentioned")
  listed.visits += visits
  if is_redirect and listed.next is none { listed.next = to }
  true
}

fn Listing.mention(edit self, written: Link) {
  edit listed =
    @addresses.get_or_insert_by(written.address, () => Listed { link: written.as_saved() })
  if listed.link.is_plain() and not written.is_plain() { listed.link = written.as_saved() }
}

// A spreadsheet saves a blank line as a row of empty cells.
fn next_filled(edit reader: csv.Reader) -> Bool {
  while reader.next() {
    if not reader.row.all(text => text.is_blank()) { return true }
  }

  false
}

fn column(header: csv.Reader, name: Str) -> Int? {
  names = header.row.map(text => text.trim().lower_ascii())
  if names.count(text => text == name) > 1 {
    fail at_line(header.line, "the header has \"{name}\" twice")
  }

  names.find_where(text => text == name)
}

fn cell(reader: csv.Reader, position: Int?) -> Str {
  if position is some(at) { reader.row[at].trim() } else { "" }
}

fn parse_visits(text: Str) -> Int? {
  if text == "" { 0 } else if text.size > max_digits { none } else { text.parse_digits(10) }
}

fn parse_address(text: Str) -> Link? {
  if text.starts_with("/") { return parse_path(text) }
  (scheme, some(rest)) = text.cut('#').0.cut_text("://") else return none
  has_host = rest.get(0) is some(c) and c is not '/' | '?'
  if scheme.lower_ascii()[..] is not "http" | "https" or not has_host { return none }
  parse_path(address.without_host("//{rest}"))
}

// After two slashes comes a host, and dropping that could send visitors somewhere else.
fn parse_next(text: Str) -> Link? {
  if text.starts_with("//") { none } else { parse_path(text) }
}

fn parse_path(text: Str) -> Link? {
  (path, query) = text.cut('#').0.cut('?')
  Link.parse_path("{path}?{without_tags(query else "")}")
}

// The query is split before it's decoded, since a campaign's name may have an encoded &. But one
// may also come before a tag.
fn without_tags(query: Str) -> Text {
  var parameters = query.split('&').list()
  last = parameters.find_last_where(
    text => not (decodes_to_tag(text) or text.split_text("%26").all(decodes_to_tag))
  ) else return ""
  var parts = parameters[last].split_text("%26")
  end = parts.find_last_where(part => not decodes_to_tag(part)) else panic("one isn't a tag")
  tags = parts.split_off(end + 1) + parameters.split_off(last + 1)

  // A page's own address may end in a stray &.
  if tags.all(tag => tag == "") { return query }
  parameters[..last].map(text => "{text}&").join("") + parts.join("%26")
}

// A tag's value may have a bare %, so a parameter that can't be decoded is taken as it's written.
fn decodes_to_tag(written: Str) -> Bool {
  address.is_tag(written.bytes.percent_decode()?.utf8_lossy() else written)
}

fn at_line(line: Int, problem: Str) -> ListError { ListError { message: "line {line}: {problem}" } }
