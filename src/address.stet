// An address on the site, written just one way, so that `==` tells whether two are the same.
import system
import url

// Both parts are percent-encoded. The path starts with a slash, and a folder's page is written as
// /about/, which stands for /about/index.html too.
pub type Address { pub readonly path: Text, pub readonly query: Text = "" }

pub Address is Equal

// These mean nothing special in a server's configuration, where nginx's targets are in quotes, so
// they needn't be encoded.
pub const plain = ascii_set_where(c => c.is_letter() or c.is_digit() or "-._~/,;+=&@:!()".has(c))

fn Address.of_bytes(path: [u8], query: [u8]) -> Address {
  short_path = if path.ends_with("/index.html") {
    path[..path.size - "index.html".size]
  } else {
    path
  }

  Address { path: short_path.percent_encode(plain), query: query.percent_encode(plain) }
}

// Returns the address of a file in a saved copy. Wget keeps a page's query in the file's name, and
// has to encode any slash that doesn't end a folder's name.
pub fn Address.of_file(name: Str) -> Address {
  bytes = concat(["/", system.raw_name_bytes(name)]).replace("%2F", "/")
  (path, query) = bytes.cut('?')
  Address.of_bytes(path, query else [])
}

// Reads a path or a whole URL, as a person or a page writes it. The host and fragment are ignored.
pub fn Address.parse(text: Str) -> Address? {
  Address.parse_path(without_host(text.trim().cut('#').0))
}

// Reads a path and its query. Since there's no host, the path may begin with two slashes.
pub fn Address.parse_path(text: Str) -> Address? {
  (path, query) = text.cut('?')
  if not path.starts_with("/") { return none }
  Address.of_bytes(try path.bytes.percent_decode(), try (query else "").bytes.percent_decode())
}

// Returns where a link on a page leads, whatever its host, or none if it isn't a web address.
pub fn resolve(page: Str, href: Str) -> Address? {
  // Browsers drop tabs and line breaks, and take a backslash for a slash.
  link = href.trim().cut('#').0.split_in(breaks).list().join("").replace("\\", "/")
  whole = try url.resolve_as_written("http://host{page}", link.replace(" ", "%20"))
  (scheme, rest) = whole.cut(':')
  if scheme.lower_ascii()[..] is not "http" | "https" { return none }
  Address.parse(try url.repair("http://host{without_host(try rest)}"))
}

const breaks = ascii_set("\t\r\n")

// Such a link leads to the same place from every page.
pub fn is_absolute(href: Str) -> Bool { without_host(href).starts_with("/") }

pub fn without_host(link: Str) -> Text {
  rest =
    link.strip_prefix("https://") else link.strip_prefix("http://") else link.strip_prefix("//")
  host_onward = rest else return link
  "/{host_onward[host_onward.find_in(host_end) else host_onward.size..].trim_prefix("/")}"
}

const host_end = ascii_set("/?")

pub fn Address.with_path(take path: Text) -> Address { Address { path } }

// This is / itself, with no query.
pub fn Address.top() -> Address { Address { path: "/" } }

pub fn Address.has_query(self) -> Bool { not @query.is_empty() }

pub fn Address.without_query(self) -> Address { Address { path: @path } }

// Mailings and adverts add these parameters to a link. An empty one is left by a stray &.
// server_config.stet has the same test as a regular expression.
pub fn is_tag(parameter: Str) -> Bool {
  name = parameter.cut('=').0
  parameter == "" or name is "gclid" | "fbclid" or name.starts_with("utm_")
}

// Returns /a?id=1 for /a?id=1&gclid=2, and none if the query doesn't end in a tag.
pub fn Address.without_tag(self) -> Address? {
  claim if result is some(base) { base.path == @path and base.query.size < @query.size }

  (before, last) = @query.cut_last('&')
  if not @has_query() or not is_tag(last else before) { return none }
  Address { path: @path, query: if last is none { "" } else { before } }
}

// Returns each address that this is with tags added, longest first.
pub fn Address.untagged(self) -> List<Address> {
  claim terminates
  claim every base in result { base.path == @path and base.query.size < @query.size }
  claim @loses_tags_as(result)

  var found = List<Address>(), next = @without_tag()
  while next is some(shorter) {
    decreases @query.size - found.size
    invariant found.size + (next.map(base => base.query.size + 1) else 0) <= @query.size
    invariant (found.get(0) else next) == @without_tag()
    invariant every at, base in found { (found.get(at + 1) else next) == base.without_tag() }

    found.push(shorter)
    next = shorter.without_tag()
  }

  found
}

// Each address has one tag fewer than the one before, and the last has none.
spec fn Address.loses_tags_as(self, chain: [Address]) -> Bool {
  opaque

  chain.get(0) == @without_tag()
    and every at, base in chain { chain.get(at + 1) == base.without_tag() }
}

// Taking off one tag takes the first address off that list.
pub proof fn untagged_by_one(place: Address) {
  claim if place.without_tag() is some(base) {
    place.untagged() == [base] + base.untagged()
  } else {
    place.untagged().is_empty()
  }

  base = place.without_tag() else return
  prove every at in 0..=place.untagged().size {
    place.untagged().get(at + 1) == base.untagged().get(at)
  }
}

// Returns whether the test passes for any address that's left by cutting the query before a tag.
pub fn Address.any_before_tag(self, passes: fn(Address) -> Bool) -> Bool {
  claim if result { @has_query() }

  if not @has_query() { return false }
  var start = 0
  for parameter in @query.split('&') {
    if is_tag(parameter) and passes(Address { path: @path, query: @query[..max(start - 1, 0)] }) {
      return true
    }

    start += parameter.size + 1
  }

  false
}

pub fn Address.is_home(self) -> Bool { @path == "/" }

pub const index_files = ["index.htm", "index.php", "default.asp", "default.aspx"]

// Returns /shop/?id=1 for /shop/index.php?id=1, and none if the file isn't a folder's index.
pub fn Address.indexed_folder(self) -> Address? {
  (folder, name) = @path.cut_last('/')
  is_index = index_files.any(index => index == (name else "").lower_ascii())
  if is_index { Address { path: "{folder}/", query: @query } } else { none }
}

// A copy often has the home page a second time, as /index.php or the like.
pub fn Address.may_be_home(self) -> Bool {
  claim if @is_home() { result }

  @is_home() or (not @has_query() and @indexed_folder() is some(folder) and folder.is_home())
}

// Returns /shop?id=1 for /shop/?id=1, and none if it isn't a folder below the top.
pub fn Address.without_slash(self) -> Address? {
  claim (result is not none) == (@path.ends_with("/") and @path != "/")
  claim if result is some(bare) { bare.path + "/" == @path and bare.query == @query }

  if @is_home() { return none }
  Address { path: try @path.strip_suffix("/"), query: @query }
}

// Returns what a visitor asks for by leaving off the last slash: /a is the short form of /a/, which
// is its long form. There's none for /a// or /a/index.html/, since what's left is another page,
// /a/.
pub fn Address.short_form(self) -> Address? {
  claim (result is not none)
    == (@path.ends_with("/")
      and @path != "/"
      and not @path.ends_with("//")
      and not @path.ends_with("/index.html/"))
  claim if result is some(short) { short.path + "/" == @path and short.query == @query }
  claim if result is some(short) { not short.path.ends_with("/") }

  short = try @without_slash()
  if short.path.ends_with("/") or short.path.ends_with("/index.html") { none } else { short }
}

// Returns the address that this is the short form of.
pub fn Address.long_form(self) -> Address? {
  claim every long: Address {
    if long.short_form() == self { result == long }
  }

  claim if result is some(long) { long.path == @path + "/" and long.query == @query }

  if @path.ends_with("/") or @path.ends_with("/index.html") { return none }
  Address { path: @path + "/", query: @query }
}

// This is the name of a folder that the file is in, at any depth, without its slash.
pub spec fn Address.is_folder_of(self, file: Address) -> Bool {
  not @has_query() and @path != "" and file.path.starts_with(@path + "/")
}

// Returns /shop and /shop/tea for /shop/tea/green.
pub fn Address.folders(self) -> List<Address> {
  claim every place: Address { result.has(place) == place.is_folder_of(self) }

  var found = List<Address>()
  for end in 1..@path.size {
    if @path[end] == '/' { found.push(Address { path: @path[..end] }) }
  }

  found
}

pub fn Address.text(self) -> Text {
  if @has_query() { "{@path}?{@query}" } else { @path }
}
