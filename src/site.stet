// A saved copy of a site: its pages, and every address that it has.
import glue
import io
import ./address { Address }
import ./document { Document, PageReader }

pub data Page {
  address: Address,
  aliases: List<Address> = [],  // Other addresses that lead to the same file.
  document: Document,
  is_readable: Bool = true,
}

pub fn Page.addresses(self) -> List<Address> { [@address] + @aliases }

pub data Site {
  pages: List<Page>,
  addresses: Set<Address>,  // These include pictures, downloads and all other files.
}

pub type LoadError = no_pages | link(name: Text)

pub fn load(folder: Path) -> Site {
  var files = List<io.WalkEntry>()
  for entry in io.walk(folder, enter: below => below != ".git") {
    // Passing over a link would hide addresses that exist.
    if entry.stat.kind is :link { fail LoadError.link(entry.name) }
    if entry.stat.kind is :file { files.push(entry) }
  }

  var site = Site { pages: [], addresses: Set.of(files.map(file => Address.of_file(file.name))) }
  for file in files {
    if not is_page(file.name, file.path) { continue }
    bytes = io.read(file.path)
    parsed = some(PageReader.parse(bytes)) catch glue.LibraryError(_) { none }
    site.add(Address.of_file(file.name), parsed)
  }

  if site.pages.is_empty() { fail LoadError.no_pages }
  site
}

// A page that was saved under its address may have any extension, or none.
fn is_page(name: Str, path: Path) -> Bool {
  if [".html", ".htm"].any(extension => name.lower_ascii().ends_with(extension)) { return true }
  var start = List.filled(1024, u8(0))
  size = io.open(path).read_at(0, edit start)
  starts_like_html(start[..size])
}

fn starts_like_html(start: [u8]) -> Bool {
  text = (start.strip_prefix("\u{feff}") else start).trim_start().lower_ascii()
  text.starts_with("<") and (text.contains("<!doctype html") or text.contains("<html"))
}

fn Site.add(edit self, file: Address, take parsed: Document?) {
  is_readable = parsed is not none
  document = parsed else Document {}
  var page = Page { address: file, document, is_readable }
  if better_address(file, page.document) is some(better) and not @addresses.has(better) {
    page.address = better
    page.aliases.push(file)
    @addresses.add(better)
  }

  @pages.push(page)
}

// Returns the address that visitors know a page by, if its file's name has more than that. The file
// is either its folder's index, or had .html added by the tool that saved it.
fn better_address(file: Address, document: Document) -> Address? {
  if stated_address(document) is some(stated) and "{stated.text()}.html" == file.text() {
    return stated
  }

  if file.has_query() { none } else { file.indexed_folder() }
}

fn stated_address(document: Document) -> Address? { Address.parse(try document.canonical) }

// Returns the pages that a redirect may lead to. That leaves out a page that would send the visitor
// on again, and one that says it's a copy of another and has the same title.
pub fn Site.destinations(self) -> List<Page> {
  titles = Map.of(@pages, page => (page.address, page.document.title))
  @pages.filter(page => {
    is_copy = stated_address(page.document) is some(stated)
      and stated != page.address
      and not stated.is_home()  // Some templates say this on every page.
      and titles.get(stated) == page.document.title
    not is_copy and not page.document.forwards
  })
}

// Returns the addresses that a reviewer may choose: any file that doesn't send the visitor on.
pub fn Site.endpoints(self) -> Set<Address> {
  forwarding = @pages.flat_map(page => if page.document.forwards { page.addresses() } else { [] })
  @addresses.difference(Set.of(forwarding))
}

// Returns every address that the site answers at. A server answers /about/ with the folder's index,
// even one that isn't a page in the copy, and /about by sending the visitor to /about/.
pub fn Site.live(self) -> Set<Address> {
  var live = copy @addresses
  for place in @addresses {
    folder = place.indexed_folder() else place
    live.add(folder)
    if folder.without_slash() is some(bare) {
      live.add(bare)
      live.add(bare.without_query())
    }
  }

  live
}
