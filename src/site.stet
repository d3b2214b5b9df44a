// A saved copy of a site: its pages, and every address that it has.
import io
import ./address { Address }
import ./document { Document }
import ./link { Link }

pub data Page {
  link: Link,
  alias: Link? = none,  // Another address that leads to the same file.
  document: Document,
  is_readable: Bool = true,
}

// Returns the links to this page. Those on it are its document's hrefs.
pub fn Page.links(self) -> List<Link> {
  if @alias is some(alias) { [@link, alias] } else { [@link] }
}

// Returns the address in the page's canonical link.
pub fn Page.stated_address(self) -> Address? { Address.parse(try @document.canonical) }

pub data Site {
  pages: List<Page>,
  files: Set<Link>,  // These include pictures, downloads and all else.
  linked_folders: Set<Link> = Set(),  // The name of each that a page links to, without its slash.
  other_files: Map<Address, io.WalkEntry> = Map(),  // Those that aren't pages, and aren't empty.
}

// The copy has this file, and it doesn't send the visitor on.
pub spec fn Site.ends_at(self, file: Link) -> Bool {
  @files.has(file) and every page in @pages {
    if page.document.forwards { page.link != file and page.alias != file }
  }
}

// The link asks for such a file, as far as its name can show.
pub spec fn Site.is_endpoint(self, target: Link) -> Bool {
  @ends_at(target) or @ends_at(target.as_saved())
}

// Returns the pages that a redirect may lead to. That leaves out a page that would send the visitor
// on again, and one that says it's a copy of another and has the same title.
pub fn Site.destinations(self) -> List<Page> {
  claim every page in result { @is_endpoint(page.link) }

  endpoints = @endpoints()
  titles = Map.of(@pages, page => (page.link.address, page.document.title))
  @pages.filter(page => {
    is_copy = page.stated_address() is some(stated)
      and stated != page.link.address
      and not stated.is_home()  // Some templates say this on every page.
      and titles.get(stated) == page.document.title
    not is_copy and endpoints.has(page.link)
  })
}

// Returns the files that a reviewer may choose: any that doesn't send the visitor on.
pub fn Site.endpoints(self) -> Set<Link> {
  claim every file: Link { result.has(file) == @ends_at(file) }

  forwarding = @pages.flat_map(page => if page.document.forwards { page.links() } else { [] })
  @files.difference(Set.of(forwarding))
}

// The place is the file's own address or its folder's, with or without the slash.
pub spec fn is_served_at(file: Address, place: Address) -> Bool {
  place == file
    or file.without_slash() == place
    or (file.indexed_folder() is some(folder)
      and (place == folder or folder.without_slash() == place))
}

// A server answers /about/ with the folder's index, even one that isn't a page in the copy, and
// /about by sending the visitor to /about/.
fn addresses_of(file: Address) -> List<Address> {
  claim every place: Address { result.has(place) == is_served_at(file, place) }

  var found: List<Address> = [file]
  if file.indexed_folder() is some(folder) { found.push(folder) }
  found + found.filter_map(place => place.without_slash())
}

// Returns every address that the site answers at. It always answers at /, though the copy has no
// file for that if it sends visitors on.
pub fn Site.live(self) -> Set<Address> {
  claim result.has(Address.top())
  claim every file in @files {
    every place: Address {
      if is_served_at(file.address, place) { result.has(place) }
    }
  }

  // Nothing else counts, or an address that's gone would get neither a redirect nor a review.
  claim every place in result {
    place == Address.top() or any file in @files { is_served_at(file.address, place) }
  }

  var live = Set<Address>()
  live.add(Address.top())
  for file in @files { live.extend(addresses_of(file.address)) }
  live
}

// Returns the addresses that the copy can't speak for. A disk can't have both a file and a folder
// at /shop, so wget drops the page /shop from a site that has /shop/tea.
pub fn Site.hidden(self) -> Set<Address> {
  claim every file in @files {
    every place: Address {
      if file.is_in(place) { result.has(place) }
    }
  }

  claim every place in result {
    any file in @files { file.is_in(place) }
  }

  var hidden = Set<Address>()
  for file in @files { hidden.extend(file.folders()) }
  hidden
}

// Returns the pages that wget seems to have dropped in that way: a page links to a folder's name,
// and no file answers there.
pub fn Site.unsaved(self) -> List<Link> {
  claim every folder: Link {
    result.has(folder) == (@linked_folders.has(folder) and not @live().has(folder.address))
  }

  live = @live()
  @linked_folders.keys().filter(folder => not live.has(folder.address))
}
