import ./address { Address }
import ./document { Block, Document }
import ./link { Link }
import ./site { Page }
import ./folder_rule { FolderRule, Pattern }
import ./plan { Plan }

pub fn at(text: Str) -> Address { Address.parse(text) else panic("that isn't an address") }

pub fn link_to(text: Str) -> Link { Link.parse_path(text) else panic("that isn't an address") }

pub fn plan_of(moves: [(Str, Str)], live: [Str] = [], staying: [Str] = []) -> Plan {
  var plan = Plan(Set.of(live.map(text => at(text)) + moves.map(((_, to)) => at(to))))
  for (from, to) in moves { plan.move(at(from), link_to(to)) }
  for text in staying { plan.leave(at(text)) }
  plan.add_short_forms()
  plan
}

pub fn renaming(folder: Str, ending: Str, new_folder: Str, new_ending: Str) -> FolderRule {
  FolderRule {
    from: Pattern { folder, ending },
    to: :renamed(Pattern { folder: new_folder, ending: new_ending }),
  }
}

// Returns a paragraph of 30 words that shares none with another topic's.
pub fn prose(topic: Str) -> Text { List.filled_by(30, n => "{topic}{n}").join(" ") }

// Returns a page whose heading is its title, with a paragraph on each topic.
pub fn page(place: Str, title: Str, topics: [Str]) -> Page {
  var blocks: List<Block> = [Block { text: title, is_heading: true }]
  for topic in topics { blocks.push(Block { text: prose(topic) }) }
  Page { link: link_to(place), document: Document { title, blocks } }
}

// Adds unrelated pages, so that what a few pages share isn't on most of the site.
pub fn among_others(pages: [Page], name: Str) -> List<Page> {
  pages + List.filled_by(8, n => page("/{name}{n}", "{name}{n}", ["{name}{n}x"]))
}
