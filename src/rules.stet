// The condensed redirects: folder rules, and the exceptions that make them exact.
import ./address { Address }
import ./folder_rule { FolderRule }
import ./plan { Plan }

pub type Exception = stay | go_to(Address)

fn Exception.target(self) -> Address? {
  if self is :go_to(target) { target } else { none }
}

pub type Rules {
  pub readonly exceptions: Map<Address, Exception>,
  pub readonly spared: Set<Address> = Set(),  // Paths whose queries stay, bar any exceptions.
  pub readonly folders: List<FolderRule>,     // The first that applies wins.
}

// Returns where a server with these rules sends a visitor, or none if it doesn't redirect.
pub fn Rules.follow(self, place: Address) -> Address? {
  if @exceptions.get(place) is some(exception) { return exception.target() }
  if place.has_query() {
    @follow_query(place.without_query())
  } else {
    follow_folders(@folders, place)
  }
}

// An exception for a path also holds when a visitor adds a query, such as a campaign tag. But one
// that leads home doesn't, or /index.php would send every unknown /index.php?id=… there.
fn Rules.follow_query(self, path: Address) -> Address? {
  if @spared.has(path) { return none }
  match @exceptions.get(path) {
    some(exception) if exception.covers_queries() => exception.target()
    else => follow_folders(@folders, path)
  }
}

pub fn Exception.covers_queries(self) -> Bool {
  not (self is :go_to(target) and target.may_be_home())
}

fn follow_folders(folders: [FolderRule], place: Address) -> Address? {
  claim if result is some(target) { not target.may_be_home() }

  for rule in folders {
    if rule.follow(place) is some(target) { return target }
  }

  none
}

// Adds an exception wherever the folder rules go against the plan. So whichever folder rules are
// proposed, they can only make the list longer or shorter, and never wrong.
pub fn Rules.carry_out(plan: Plan, take folders: List<FolderRule>) -> Rules {
  // Every accepted address leads to exactly its chosen page, which exists and isn't redirected.
  claim every from, to in plan.moves {
    result.follow(from) == to and plan.live.has(to) and result.follow(to) is none
  }

  // An address that still exists is never redirected, and nor is one that wasn't accepted.
  claim every place in plan.live { result.follow(place) is none }
  claim every place in plan.staying { result.follow(place) is none }

  // Where the new site answers queries at a path, visitors may add to them or ask for others. So
  // only an accepted one is redirected.
  claim every page in plan.live {
    every place: Address {
      if page.has_query() and place.has_query() and place.path == page.path {
        result.follow(place) == plan.moves.get(place)
      }
    }
  }

  // Even of the addresses that neither copy has, none is dumped on the home page.
  claim every place: Address {
    if result.follow(place) is some(target) and target.may_be_home() {
      plan.moves.get(place) == target
    }
  }

  addresses = plan.addresses()
  var rules = Rules { exceptions: Map(), folders }

  // Paths come first, because an exception for one changes what happens to its queries.
  for done, place in addresses {
    invariant rules.only_redirects_as(plan)
    invariant every i in 0..done { addresses[i].has_query() or rules.obeys(plan, addresses[i]) }

    if place.has_query() { continue }
    rules.correct(plan, place)
    rules.correct_short_path(plan, place)
  }

  rules.spare_queries(plan)
  for done, place in addresses {
    invariant rules.only_redirects_as(plan) and rules.spares_queries(plan)
    invariant every i in 0..addresses.size {
      (i >= done and addresses[i].has_query()) or rules.obeys(plan, addresses[i])
    }

    if place.has_query() { rules.correct(plan, place) }
  }

  prove every place: Address {
    if plan.knows(place) { rules.obeys(plan, place) }
  }

  for place in addresses {
    if place.has_query() { rules.correct_short_query(plan, place) }
  }

  rules
}

spec fn Rules.obeys(self, plan: Plan, place: Address) -> Bool {
  @follow(place) == plan.moves.get(place)
}

spec fn Rules.only_redirects_as(self, plan: Plan) -> Bool {
  every place, exception in @exceptions {
    if exception is :go_to(target) { plan.moves.get(place) == target }
  }
}

spec fn Rules.spares_queries(self, plan: Plan) -> Bool {
  every page in plan.live {
    if page.has_query() { @follow_query(page.without_query()) is none }
  }
}

fn Rules.spare_queries(edit self, plan: Plan) {
  claim @spares_queries(plan)
  claim identical(self, Rules { ..old self, spared: @spared })

  for page in plan.live {
    path = page.without_query()
    if page.has_query() and @follow_query(path) is not none { @spared.add(path) }
  }
}

fn Rules.correct(edit self, plan: Plan, place: Address) {
  claim @obeys(plan, place)
  claim if (old self).only_redirects_as(plan) { @only_redirects_as(plan) }
  claim if place.has_query() and (old self).spares_queries(plan) { @spares_queries(plan) }
  claim every other: Address {
    if other != place and (place.has_query() or not other.has_query()) {
      @follow(other) == (old self).follow(other)
    }
  }

  wanted = plan.moves.get(place)
  if @follow(place) == wanted { return }
  @exceptions[place] = if wanted is some(target) { :go_to(target) } else { :stay }
}

// A folder rule that's wrong for /blog/gone/ mustn't catch /blog/gone either. If that leads home,
// its own line doesn't keep its queries from the rule.
fn Rules.correct_short_path(edit self, plan: Plan, long: Address) {
  short = long.short_spelling() else return
  if not @exceptions.has(long) { return }
  @correct(plan, short)
  leads_home = plan.moves.get(short) is some(target) and target.may_be_home()
  if leads_home and @follow_query(short) is some(caught) and @follow_query(long) != caught {
    @spared.add(short)
  }
}

// If /shop goes with /shop/, then it catches /shop?id=1, which has to go with /shop/?id=1.
fn Rules.correct_short_query(edit self, plan: Plan, long: Address) {
  short = long.short_spelling() else return
  exception = @exceptions.get(long) else return
  caught = @follow_query(short.without_query()) else return
  if plan.knows(short) or @follow_query(long.without_query()) != caught { return }
  @exceptions[short] = if exception.covers_queries() { exception } else { :stay }
}

// An exception as it's written out. If both spellings have the same one, that takes one line.
pub data Single { place: Address, exception: Exception, covers_short: Bool = false }

pub fn Rules.singles(self) -> List<Single> {
  @exceptions.filter_map((place, exception) => {
    if @has_exception(place.long_spelling(), exception) { return none }
    Single { place, exception, covers_short: @has_exception(place.short_spelling(), exception) }
  })
}

fn Rules.has_exception(self, place: Address?, exception: Exception) -> Bool {
  place is some(known) and @exceptions.get(known) == exception
}

pub fn Rules.size(self) -> Int { @singles().size + @spared.size + @folders.size }
