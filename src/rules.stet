// The condensed redirects: folder rules, and the exceptions that make them exact.
part rules_building, rules_lemmas

import ./address { Address }
import ./folder_rule { FolderRule }
import ./link { Link }
import ./plan { Plan, Spared }

pub type Exception = stay | go_to(Link)

fn Exception.target(self) -> Link? {
  if self is :go_to(target) { target } else { none }
}

// A line that leads home is only for its exact address. Otherwise the one for /index.php would send
// every unknown /index.php?id=… there.
pub fn Exception.leads_home(self) -> Bool { self is :go_to(target) and target.may_be_home() }

pub type Rules {
  pub readonly exceptions: Map<Address, Exception>,
  pub readonly spared: Map<Address, Spared> = Map(),  // Paths whose queries don't go with them.
  pub readonly folders: List<FolderRule>,             // The first that applies wins.
}

// Returns where a server with these rules sends a visitor, or none if it doesn't redirect.
//
// A query, such as /a?id=1&gclid=2, goes by the first of these lines that applies:
// 1. Its own exception.
// 2. The exception for the longest query that it only adds tags to, here /a?id=1.
// 3. The line that spares the queries at /a, so that it stays. That line may let through a query
//    that's made of tags.
// 4. The exception for its path, /a.
// 5. The first folder rule that covers its path.
// An exception that leads home is passed over at 2 and 4. A path with no query goes by 1 or 5.
// server_config.stet writes the lines in this order.
pub fn Rules.follow(self, place: Address) -> Link? {
  if place.has_query() and not @exceptions.has(place) {
    @follow_without_exception(place)
  } else {
    @follow_exactly(place)
  }
}

// Follows a query that has no exception of its own, from line 2 on.
fn Rules.follow_without_exception(self, place: Address) -> Link? {
  if place.untagged().first_where(base => @takes_tagged_links(base)) is some(base) {
    @follow_exactly(base)
  } else {
    @follow_other_queries(place.without_query())
  }
}

// Returns whether a link that only adds tags to the address goes just as the address does, ahead of
// its path's other queries.
fn Rules.takes_tagged_links(self, place: Address) -> Bool {
  if place.has_query() {
    @exceptions.get(place) is some(exception) and not exception.leads_home()
  } else {
    @spared.get(place) is some(:all_but_tags)
  }
}

fn Rules.follow_exactly(self, place: Address) -> Link? {
  if @exceptions.get(place) is some(exception) { return exception.target() }
  follow_folders(@folders, place)
}

// Follows any query at the path that no other line takes, from line 3 on.
fn Rules.follow_other_queries(self, path: Address) -> Link? {
  if @spared.has(path) { return none }
  match @exceptions.get(path) {
    some(exception) if not exception.leads_home() => exception.target()
    else => follow_folders(@folders, path)
  }
}

fn follow_folders(folders: [FolderRule], place: Address) -> Link? {
  claim if result is some(target) { not target.may_be_home() }
  claim if result is none {
    every rule in folders { rule.follow(place) is none }
  } else {
    any rule in folders { rule.follow(place) == result }
  }

  for rule in folders {
    if rule.follow(place) is some(target) { return target }
  }

  none
}

// An exception as it's written out. If both forms have the same one, that takes one line.
pub data Single { place: Address, exception: Exception, covers_short: Bool = false }

pub fn Rules.singles(self) -> List<Single> {
  @exceptions.filter_map((place, exception) => {
    if @has_exception(place.long_form(), exception) { return none }
    Single { place, exception, covers_short: @has_exception(place.short_form(), exception) }
  })
}

fn Rules.has_exception(self, place: Address?, exception: Exception) -> Bool {
  place is some(known) and @exceptions.get(known) == exception
}

pub fn Rules.size(self) -> Int { @singles().size + @spared.size + @folders.size }
