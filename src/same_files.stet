// Finds the files of the new copy that have the same bytes as an old one. None of them is a page.
import io
import sha256
import ./address { Address }
import ./link { Link }
import ./site { Site }

type Digest = [u8; 32]

// The sheet shows a best match and two runners-up.
const max_copies = 3

// Returns the first few copies by address, for each place whose old file has any.
pub fn find(places: [Address], old_site: Site, new_site: Site) -> Map<Address, List<Link>> {
  claim if succeeds {
    every _, copies in result {
      every file in copies { new_site.is_endpoint(file) }
    }
  }

  // Downloads may be huge, so one is only read if the other side has a file of its size.
  new_sizes = Set.of(new_site.other_files.map((_, file) => file.stat.size))
  var wanted = Map<Address, Digest>(), sizes = Set<Int>()
  for place in places {
    file = old_site.other_files.get(place) else continue
    if not new_sizes.has(file.stat.size) { continue }
    wanted[place] = digest_of(file.path)
    sizes.add(file.stat.size)
  }

  by_digest = files_by_digest(new_site, sizes)
  var found = Map<Address, List<Link>>()
  for place, digest in wanted {
    if by_digest.get(digest) is some(copies) { found[place] = copies.first_items(max_copies) }
  }

  found
}

fn files_by_digest(new_site: Site, sizes: Set<Int>) -> Map<Digest, List<Link>> {
  claim if succeeds {
    every _, group in result {
      every file in group { new_site.is_endpoint(file) }
    }
  }

  // The file a? has the address of a, which may be a page that forwards.
  endpoints = new_site.endpoints()
  var groups = Map<Digest, List<Link>>()
  for entry in new_site.other_files.entry_list().sorted_by(entry => entry.key.text()) {
    target = Link.of_file(entry.value.name)
    if sizes.has(entry.value.stat.size) and endpoints.has(target) {
      groups.get_or_insert(digest_of(entry.value.path), []).push(target)
    }
  }

  groups
}

fn digest_of(file: Path) -> Digest {
  var hash = sha256.Sha256.new()
  io.open(file).read_with(chunk => hash.add(chunk))
  hash.digest()
}
