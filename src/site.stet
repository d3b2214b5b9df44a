// A saved copy of a site: its pages, and every address that it has.
import glue
import io
import ./address { Address }
import ./document { Document, PageReader }
import ./link { Link }

pub data Page {
  link: Link,
  alias: Link? = none,  // Another address that leads to the same file.
  document: Document,
  is_readable: Bool = true,
}

// Returns the links to this page. Those on it are its document's hrefs.
pub fn Page.links(self) -> List<Link> {
  if @alias is some(alias) { [@link, alias] } else { [@link] }
}

pub data Site {
  pages: List<Page>,
  files: Set<Link>,  // These include pictures, downloads and all else.
  folders: Map<Address, Link>,  // The name of each, without its slash.
  linked: Set<Link> = Set(),  // Those names that a page links to.
  followed: Set<Text> = Set(),  // The absolute links that have been resolved.
  other_files: Map<Address, io.WalkEntry> = Map(),  // Those that aren't pages, and aren't empty.
}

pub type LoadError = no_pages | link(name: Text)

pub fn load(folder: Path) -> Site {
  // Every file that the walk finds has its address, whether or not it's a page.
  claim if succeeds {
    any io.walk(_, _, _) returned walked {
      every entry in walked {
        entry.stat.kind is not :link
          and (entry.stat.kind is not :file or result.files.has(Link.of_file(entry.name)))
      }
    }
  }

  entries = io.walk(folder, enter: below => below != ".git")

  // Passing over a link would hide addresses that exist.
  if entries.first_where(entry => entry.stat.kind is :link) is some(entry) {
    fail LoadError.link(entry.name)
  }

  files = entries.filter(entry => entry.stat.kind is :file)
  folders = Map.of(
    entries.filter(entry => entry.stat.kind is :folder and entry.name != ".git"),
    entry => (Address.of_file(entry.name), Link.of_file(entry.name)),
  )

  var site = Site { pages: [], files: links_to(files), folders }
  for file in files {
    if not is_page(file.name, file.path) {
      if file.stat.size > 0 {
        _ = site.other_files.get_or_insert(Address.of_file(file.name), file)
      }

      continue
    }

    bytes = io.read(file.path)
    parsed = some(PageReader.parse(bytes)) catch glue.LibraryError(_) { none }
    site.add(Link.of_file(file.name), parsed)
  }

  if site.pages.is_empty() { fail LoadError.no_pages }
  site
}

fn links_to(files: [io.WalkEntry]) -> Set<Link> {
  claim every file in files { result.has(Link.of_file(file.name)) }

  Set.of(files.map(file => Link.of_file(file.name)))
}

// A page that was saved under its address may have any extension, or none.
fn is_page(name: Str, path: Path) -> Bool {
  if [".html", ".htm"].any(extension => name.lower_ascii().ends_with(extension)) { return true }

  var buffer = List.filled(notice_bytes, u8(0))
  size = io.open(path).read_at(0, edit buffer)
  start = without_encoding(buffer[..size])

  // A server may print a notice before the page. But a script may quote HTML, so the name counts.
  if is_named_like_page(name) and has_html_tag(start) { return true }

  // Only markup is read to its end, since a download may be huge.
  if start.trim_start().first() is some(c) and c != '<' { return false }
  starts_like_html(without_encoding(io.read(path)))
}

const notice_bytes = 4096
const sniffed_bytes = 1024

const page_extensions = ["", "html", "htm", "php", "asp", "aspx", "jsp", "cfm"]

fn is_named_like_page(name: Str) -> Bool {
  path = name.cut('?').0.lower_ascii()
  extension = (path.cut_last('/').1 else path).cut_last('.').1 else ""
  page_extensions.any(known => known == extension)
}

fn has_html_tag(markup: [u8]) -> Bool {
  text = markup.lower_ascii()
  text.contains("<!doctype html") or text.contains("<html")
}

// Leaves tags as ASCII, even in UTF-16.
fn without_encoding(bytes: [u8]) -> List<u8> {
  if bytes.starts_with([0xff, 0xfe]) or bytes.starts_with([0xfe, 0xff]) {
    return bytes[2..].filter(c => c != 0)
  }

  bytes.strip_prefix("\u{feff}") else bytes
}

// A page may leave out its <html> tag, or have a server's warning before it.
fn starts_like_html(markup: [u8]) -> Bool {
  text = without_preamble(markup).first_items(sniffed_bytes).lower_ascii()
  tag = text.strip_prefix("<") else return false
  name = tag[..tag.find_where(c => not c.is_letter()) else tag.size]
  ["head", "title", "meta", "body"].any(opening => name == opening.bytes) or has_html_tag(text)
}

// Skips blank lines, comments and XML declarations.
fn without_preamble(markup: [u8]) -> [u8] {
  var rest = markup.trim_start()
  while rest.starts_with("<!--") or rest.starts_with("<?xml") {
    closing = if rest.starts_with("<!--") { "-->" } else { "?>" }
    after = rest.cut_bytes(closing).1 else break
    rest = after.trim_start()
  }

  rest
}

fn Site.add(edit self, file: Link, take parsed: Document?) {
  claim every known in old @files { @files.has(known) }

  is_readable = parsed is not none
  document = parsed else Document {}
  var page = Page { link: file, document, is_readable }
  shorter = better_address(file.address, page.document).map(place => file.shortened_to(place))
  if shorter is some(better) and not @files.has(better) {
    page.link = better
    page.alias = file
    @files.add(better)
  }

  // The hrefs aren't kept, since a large menu on every page would take more memory than the text.
  @note_links(page.link.text(), replace(edit page.document.hrefs, []))
  @pages.push(page)
}

fn Site.note_links(edit self, page: Str, hrefs: [Text]) {
  for href in hrefs {
    // Resolving is slow, and most links are in every page's menu.
    if @followed.has(href) { continue }
    if address.is_absolute(href) { @followed.add(href) }
    place = address.resolve(page, href) else continue
    if not place.has_query() and @folders.get(place) is some(folder) { @linked.add(folder) }
  }
}

// Returns the address that visitors know a page by, if its file's name has more than that. The file
// is either its folder's index, or had .html added by the tool that saved it.
fn better_address(file: Address, document: Document) -> Address? {
  if stated_address(document) is some(stated) and "{stated.text()}.html" == file.text() {
    return stated
  }

  if file.has_query() { none } else { file.indexed_folder() }
}

fn stated_address(document: Document) -> Address? { Address.parse(try document.canonical) }

// The copy has this file, and it doesn't send the visitor on.
pub spec fn Site.ends_at(self, file: Link) -> Bool {
  @files.has(file) and every page in @pages {
    if page.document.forwards { page.link != file and page.alias != file }
  }
}

// The link asks for such a file, as far as its name can show.
pub spec fn Site.is_endpoint(self, target: Link) -> Bool {
  @ends_at(target) or @ends_at(target.as_saved())
}

// Returns the pages that a redirect may lead to. That leaves out a page that would send the visitor
// on again, and one that says it's a copy of another and has the same title.
pub fn Site.destinations(self) -> List<Page> {
  claim every page in result { @is_endpoint(page.link) }

  endpoints = @endpoints()
  titles = Map.of(@pages, page => (page.link.address, page.document.title))
  @pages.filter(page => {
    is_copy = stated_address(page.document) is some(stated)
      and stated != page.link.address
      and not stated.is_home()  // Some templates say this on every page.
      and titles.get(stated) == page.document.title
    not is_copy and endpoints.has(page.link)
  })
}

// Returns the files that a reviewer may choose: any that doesn't send the visitor on.
pub fn Site.endpoints(self) -> Set<Link> {
  claim every file: Link { result.has(file) == @ends_at(file) }

  forwarding = @pages.flat_map(page => if page.document.forwards { page.links() } else { [] })
  @files.difference(Set.of(forwarding))
}

// The place is the file's own address or its folder's, with or without the slash.
pub spec fn is_served_at(file: Address, place: Address) -> Bool {
  place == file
    or file.without_slash() == place
    or (file.indexed_folder() is some(folder)
      and (place == folder or folder.without_slash() == place))
}

// A server answers /about/ with the folder's index, even one that isn't a page in the copy, and
// /about by sending the visitor to /about/.
fn addresses_of(file: Address) -> List<Address> {
  claim every place: Address { result.has(place) == is_served_at(file, place) }

  var found: List<Address> = [file]
  if file.indexed_folder() is some(folder) { found.push(folder) }
  found + found.filter_map(place => place.without_slash())
}

// Returns every address that the site answers at. It always answers at /, though the copy has no
// file for that if it sends visitors on.
pub fn Site.live(self) -> Set<Address> {
  claim result.has(Address.top())
  claim every file in @files {
    every place: Address {
      if is_served_at(file.address, place) { result.has(place) }
    }
  }

  // Nothing else counts, or an address that's gone would get neither a redirect nor a review.
  claim every place in result {
    place == Address.top() or any file in @files { is_served_at(file.address, place) }
  }

  var live = Set<Address>()
  live.add(Address.top())
  for file in @files { live.extend(addresses_of(file.address)) }
  live
}

// Returns the addresses that the copy can't speak for. A disk can't have both a file and a folder
// at /shop, so wget drops the page /shop from a site that has /shop/tea.
pub fn Site.hidden(self) -> Set<Address> {
  claim every file in @files {
    every place: Address {
      if file.is_in(place) { result.has(place) }
    }
  }

  claim every place in result {
    any file in @files { file.is_in(place) }
  }

  var hidden = Set<Address>()
  for file in @files { hidden.extend(file.folders()) }
  hidden
}

// Returns the pages that wget seems to have dropped in that way: a page links to a folder's name,
// and no file answers there.
pub fn Site.unsaved(self) -> List<Link> {
  claim every folder: Link {
    result.has(folder) == (@linked.has(folder) and not @live().has(folder.address))
  }

  live = @live()
  @linked.keys().filter(folder => not live.has(folder.address))
}
