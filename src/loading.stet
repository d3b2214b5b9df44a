// Reads a saved copy of a site from its folder.
import glue
import io
import ./address { Address }
import ./document { Document, PageReader }
import ./link { Link }
import ./site { Page, Site }
import ./sniffing

pub type LoadError = no_pages | link(name: Text)

pub fn load(folder: Path) -> Site {
  // Every file that the walk finds has its address, whether or not it's a page.
  claim if succeeds {
    any io.walk(_, _, _) returned walked {
      every entry in walked {
        entry.stat.kind is not :link
          and (entry.stat.kind is not :file or result.files.has(Link.of_file(entry.name)))
      }
    }
  }

  entries = io.walk(folder, enter: below => below != ".git")

  // Passing over a link would hide addresses that exist.
  if entries.first_where(entry => entry.stat.kind is :link) is some(entry) {
    fail LoadError.link(entry.name)
  }

  files = entries.filter(entry => entry.stat.kind is :file)
  folders = Map.of(
    entries.filter(entry => entry.stat.kind is :folder and entry.name != ".git"),
    entry => (Address.of_file(entry.name), Link.of_file(entry.name)),
  )

  var site = Site { pages: [], files: links_to(files) }, finder = FolderFinder { folders }
  for file in files {
    if not sniffing.is_page(file.name, file.path) {
      if file.stat.size > 0 {
        _ = site.other_files.get_or_insert(Address.of_file(file.name), file)
      }

      continue
    }

    bytes = io.read(file.path)
    parsed = some(PageReader.parse(bytes)) catch glue.LibraryError(_) { none }
    var page = page_at(Link.of_file(file.name), parsed, site.files)
    site.files.add(page.link)

    // The hrefs aren't kept, since a large menu on every page would take more memory than the text.
    finder.follow(page.link.text(), replace(edit page.document.hrefs, []))
    site.pages.push(page)
  }

  if site.pages.is_empty() { fail LoadError.no_pages }
  site.linked_folders = finder.linked
  site
}

fn links_to(files: [io.WalkEntry]) -> Set<Link> {
  claim every file in files { result.has(Link.of_file(file.name)) }

  Set.of(files.map(file => Link.of_file(file.name)))
}

// The page is known by a better address than its file's, if it has one that no other file has.
fn page_at(file: Link, take parsed: Document?, taken: Set<Link>) -> Page {
  is_readable = parsed is not none
  var page = Page { link: file, document: parsed else Document {}, is_readable }
  shorter = better_address(page).map(place => file.shortened_to(place))
  if shorter is some(better) and not taken.has(better) {
    page.link = better
    page.alias = file
  }

  page
}

// Returns the address that visitors know a page by, if its file's name has more than that. The file
// is either its folder's index, or had .html added by the tool that saved it.
fn better_address(page: Page) -> Address? {
  file = page.link.address
  if page.stated_address() is some(stated) and "{stated.text()}.html" == file.text() {
    return stated
  }

  if file.has_query() { none } else { file.indexed_folder() }
}

// Finds the folders whose names the pages link to.
data FolderFinder {
  folders: Map<Address, Link>,  // The name of each, without its slash.
  linked: Set<Link> = Set(),
  followed: Set<Text> = Set(),  // The absolute hrefs that have been resolved.
}

fn FolderFinder.follow(edit self, page: Str, hrefs: [Text]) {
  for href in hrefs {
    // Resolving is slow, and most links are in every page's menu.
    if @followed.has(href) { continue }
    if address.is_absolute(href) { @followed.add(href) }
    place = address.resolve(page, href) else continue
    if not place.has_query() and @folders.get(place) is some(folder) { @linked.add(folder) }
  }
}
