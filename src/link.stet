// An address as it's encoded for a visitor. A server's rules take /a%2Fb for /a/b, so those are one
// Address. But a site may have a page at just one of them, so they're two Links. Throughout the
// program, a `place` is an Address and never a Link.
import system
import ./address { Address }

pub type Link {
  pub readonly address: Address,
  encoding: Box<Encoding>? = none,  // Few have one, since most read just as their address does.
}

// `saved` is as much of the text as a saved copy can show, unless that's just the address.
data Encoding { text: Text, saved: Text? }

pub Link is Equal

// A link keeps each of these plain or encoded, since that may change what it means.
const delimiters = ascii_set("/&+=;")
const plain_between = ascii_set_where(c => address.plain.has(c) and not delimiters.has(c))

// Returns the link that has every delimiter plain.
pub fn Link.to(take place: Address) -> Link { Link { address: place } }

fn Link.encoded(take place: Address, path: Str, query: Str) -> Link {
  // Wget decodes a file's name, apart from a slash in a path, and encodes every slash in a query.
  var saved_path = "{path}"
  for (encoded, plain) in [("%26", "&"), ("%2B", "+"), ("%3D", "="), ("%3B", ";")] {
    saved_path = saved_path.replace(encoded, plain)
  }

  text = text_if_encoded(place, path, query) else return Link.to(place)
  saved = text_if_encoded(place, saved_path, place.query)
  Link { address: place, encoding: Box.of(Encoding { text, saved }) }
}

fn text_if_encoded(place: Address, path: Str, query: Str) -> Text? {
  short_path = if path.ends_with("/index.html") { path.trim_suffix("index.html") } else { path }
  text = if query == "" { "{short_path}" } else { "{short_path}?{query}" }
  if text == place.text() { none } else { text }
}

// Returns the link to a file in a saved copy.
pub fn Link.of_file(name: Str) -> Link {
  place = Address.of_file(name)
  path = system.raw_name_bytes(name).cut('?').0.percent_encode(address.plain)
  Link.encoded(place, "/{path.replace("%252F", "%2F")}", place.query)
}

// Reads a path and its query, as Address.parse_path does.
pub fn Link.parse_path(text: Str) -> Link? {
  place = try Address.parse_path(text)
  if not text.has('%') { return Link.to(place) }
  (path, query) = text.cut('?')
  Link.encoded(place, reencoded(path), reencoded(query else ""))
}

// Returns whether an address, as a person wrote it, has an encoded slash before any query.
pub fn has_encoded_slash(written: Str) -> Bool { written.cut('?').0.upper_ascii().contains("%2F") }

// Encodes all but the delimiters as an Address does.
fn reencoded(written: Str) -> Text {
  var text = "", rest = written
  loop {
    end = rest.find_in(delimiters) else rest.size
    between = rest[..end].bytes.percent_decode() else panic("it was read as an address")
    text.add(between.percent_encode(plain_between))
    text.push(rest.get(end) else return text)
    rest = rest[end + 1..]
  }
}

// Returns the link to the file that wget would save this one as.
pub fn Link.as_saved(self) -> Link {
  text = @encoding?.saved else return Link.to(@address)
  Link { address: @address, encoding: Box.of(Encoding { text, saved: text }) }
}

// Returns whether the link asks for one of a saved copy's files.
pub fn Link.is_among(self, files: Set<Link>) -> Bool { files.has(self) or files.has(@as_saved()) }

// This is the name of a folder that the file is in, at any depth, without its slash.
pub spec fn Link.is_in(self, folder: Address) -> Bool {
  folder.is_folder_of(@address) and @has_plain_slash_after(folder)
}

pub fn Link.folders(self) -> List<Address> {
  claim every place: Address { result.has(place) == @is_in(place) }

  @address.folders().filter(folder => @has_plain_slash_after(folder))
}

// The address /a/b looks as if it's in the folder /a, but a file that's saved as a%2Fb isn't.
fn Link.has_plain_slash_after(self, folder: Address) -> Bool {
  text = @encoding?.saved else return true

  // With each encoded slash shrunk to one byte that isn't a slash, the text lines up with the
  // address, so the folder's name ends at the same position in both.
  text.replace("%2F", "%").get(folder.path.size) == '/'
}

// Returns the link to the address that this is the short form of, unless it has a query.
pub fn Link.with_slash(self) -> Link? {
  if @address.has_query() { return none }
  long = try @address.long_form()
  Link.encoded(long, "{@text()}/", "")
}

// Returns the link without the end of its file's name, which is all that `shorter` lacks.
pub fn Link.shortened_to(self, shorter: Address) -> Link {
  claim result.address == shorter

  text = @text()
  (path, query) = text[..text.size - (@address.text().size - shorter.text().size)].cut('?')
  Link.encoded(shorter, path, query else "")
}

pub fn Link.may_be_home(self) -> Bool { @address.may_be_home() }

pub fn Link.is_plain(self) -> Bool { @encoding is none }

pub fn Link.text(self) -> Text { @encoding?.text else @address.text() }
