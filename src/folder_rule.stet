// A rule for all the pages of one kind in a folder and the folders below it.
import ./address { Address }
import ./link { Link }

// The paths that are made of `folder`, a name such as 2024/open-day, and `ending`. The ending is a
// slash, an extension with its dot, or nothing.
pub data Pattern { folder: Text, ending: Text } where folder.size > 0

pub type Destination =
  | renamed(Pattern)  // Each page keeps its name.
  | page(Link)        // They were all combined.

pub data FolderRule { from: Pattern, to: Destination }
  where not (to is :page(page) and page.may_be_home())

// A server copies the name from a decoded path into its reply, so a name may only have characters
// that need no encoding. `index` is left out, since index.html is the folder's own page.
// server_config.stet has the same test as a regular expression.
fn is_name(text: Str) -> Bool {
  text.split('/').all(part => part != "" and part.bytes.all(c => name_chars.has(c)))
    and text != "index"
    and not text.ends_with("/index")
}

const name_chars = ascii_set_where(c => c.is_letter() or c.is_digit() or c is '-' | '_')

pub fn Pattern.name_in(self, path: Str) -> Str? { @name_before(@ending, path) }

fn Pattern.name_before(self, ending: Str, path: Str) -> Str? {
  name = try (try path.strip_prefix(@folder)).strip_suffix(ending)
  if name.size > 0 and is_name(name) { name } else { none }
}

// A rule for /blog/rye/ is for /blog/rye too, unless that's where it leads.
pub fn FolderRule.covers_short(self) -> Bool {
  @from.ending == "/"
    and not (@to is :renamed(to) and to.folder == @from.folder and to.ending == "")
}

// Returns where the rule sends an address, or none if it doesn't apply.
pub fn FolderRule.follow(self, place: Address) -> Link? {
  claim if result is some(target) { not target.may_be_home() }

  ending = if @covers_short() and not place.path.ends_with("/") { ""[..] } else { @from.ending[..] }
  name = try @from.name_before(ending, place.path)
  match @to {
    :renamed(pattern) => {
      target = Address.with_path(pattern.folder + name + pattern.ending)
      if target.may_be_home() { none } else { Link.to(target) }
    }
    :page(page) => page
  }
}

// A rule for a slash only sends a short form where it sends the long one.
pub proof fn short_goes_with_long(rule: FolderRule, long: Address) {
  claim if rule.from.ending == "/" and long.short_form() is some(short) {
    rule.follow(short) == if rule.covers_short() { rule.follow(long) } else { none }
  }
}
