// Works out the exceptions and the spared paths that make the folder rules carry out a plan.
part of rules

// Adds an exception wherever the folder rules go against the plan. So whichever folder rules are
// proposed, they can only make the list longer or shorter, and never wrong.
pub fn Rules.carry_out(plan: Plan, take folders: List<FolderRule>) -> Rules {
  // Every accepted address leads to exactly its chosen page, which exists and isn't redirected.
  claim every from, to in plan.moves {
    result.follow(from) == to and plan.live.has(to.address) and result.follow(to.address) is none
  }

  // An address that still exists is never redirected, and nor is one that wasn't accepted.
  claim every place in plan.live { result.follow(place) is none }
  claim every place in plan.staying { result.follow(place) is none }

  // Where the new site answers queries at a path, visitors may add to them or ask for others. So
  // only an accepted one is redirected, with or without tags.
  claim every page in plan.live {
    every place: Address {
      if page.has_query()
          and place.has_query()
          and place.path == page.path
          and result.follow(place) is some(target) {
        plan.moves.get(place) == target
          or any base in place.untagged() { plan.justifies_tagged_link(base, target) }
      }
    }
  }

  // Tags don't change where a query goes, unless that's the home page.
  claim every place: Address {
    every base in place.untagged() {
      if plan.is_nearest(base, place) and not plan.knows(place) and result.follow(place) returns _ {
        result.follow(place) == plan.moves.get(base)
      }
    }
  }

  // Even of the addresses that neither copy has, none is dumped on the home page.
  claim every place: Address {
    if result.follow(place) is some(target) and target.may_be_home() {
      plan.moves.get(place) == target
    }
  }

  // An address that stays isn't redirected at its short form by a rule for a slash.
  claim every long in plan.staying {
    if not long.has_query()
        and long.short_form() is some(short)
        and result.follow(long) returns _
        and result.follow(short) is some(target) {
      plan.moves.get(short) == target or result.has_rule_without_slash(short, target)
    }
  }

  // Where a path's two forms go to one page, so do those of each of its queries.
  claim every long: Address {
    if long.short_form() is some(short)
        and not plan.knows(short)
        and plan.treats_tags_alike(long, short) {
      result.keeps_query_with(long, short, plan.live)
    }
  }

  addresses = plan.addresses()
  var rules = Rules { exceptions: Map(), folders }

  // Paths come first, because an exception for one changes what happens to its queries.
  for done, place in addresses {
    invariant rules.has_only_paths(plan) and rules.spares_as_needed(plan)
    invariant every i in 0..done {
      addresses[i].has_query()
        or (rules.obeys(plan, addresses[i]) and rules.guards_short(plan, addresses[i]))
    }

    if place.has_query() { continue }
    rules.correct(plan, place)
    rules.correct_short_path(plan, place)
  }

  rules.spare_queries(plan)
  rules.correct_queries(plan)
  prove every place: Address {
    if plan.knows(place) { rules.obeys(plan, place) }
  }

  prove every long in plan.staying {
    if not long.has_query()
        and long.short_form() is some(short)
        and rules.follow(long) returns _
        and rules.follow(short) is some(target) {
      plan.moves.get(short) == target or rules.has_rule_without_slash(short, target)
    }
  } by {
    slash_rules_leave_short(rules.folders, long)
  }

  prove every place: Address {
    every base in place.untagged() {
      if plan.is_nearest(base, place) and not plan.knows(place) and rules.follow(place) returns _ {
        rules.follow(place) == plan.moves.get(base)
      }
    }
  } by {
    tags_are_kept(rules, plan, place, base)
  }

  prove every place: Address {
    if place.has_query() and rules.follow(place) is some(target) {
      plan.moves.get(place) == target or rules.may_also_send(plan, place, target)
    }
  } by {
    query_has_a_reason(rules, plan, place)
  }

  prove every long: Address {
    if long.short_form() is some(short)
        and not plan.knows(short)
        and plan.treats_tags_alike(long, short) {
      rules.keeps_query_with(long, short, plan.live)
    }
  } by {
    query_is_kept(rules, plan, long)
  }

  rules
}

// A folder rule for another ending than a slash sends the address there.
pub spec fn Rules.has_rule_without_slash(self, place: Address, target: Link) -> Bool {
  any rule in @folders { rule.from.ending != "/" and rule.follow(place) == target }
}

spec fn Rules.obeys(self, plan: Plan, place: Address) -> Bool {
  @follow(place) == plan.moves.get(place)
}

// If the two paths go to one page, and the new site has no query at either, then the query goes to
// the same page without its slash, unless that's the home page.
pub spec fn Rules.keeps_query_with(
  self,
  long: Address,
  short: Address,
  live: Set<Address>,
) -> Bool {
  if long.has_query()
      and @follow(long.without_query()) is some(page)
      and not page.may_be_home()
      and @follow(short.without_query()) == page
      and not has_query_at(live, long.without_query())
      and not has_query_at(live, short.without_query()) {
    @follow(short)
      == if @follow(long) is some(target) and target.may_be_home() { none } else { @follow(long) }
  }
}

spec fn has_query_at(live: Set<Address>, path: Address) -> Bool {
  any page in live { page.has_query() and page.without_query() == path }
}

// If the address has an exception, its short form is where the plan has it.
spec fn Rules.guards_short(self, plan: Plan, long: Address) -> Bool {
  if @exceptions.has(long) and long.short_form() is some(short) { @obeys(plan, short) }
}

spec fn Rules.spares_as_needed(self, plan: Plan) -> Bool {
  every path, spared in @spared {
    spared == plan.queries_to_spare(path)
      and (has_query_at(plan.live, path) or plan.leads_home(path))
  }
}

spec fn Rules.has_only_paths(self, plan: Plan) -> Bool {
  every place, exception in @exceptions {
    not place.has_query() and exception.target() == plan.moves.get(place)
  }
}

// A query's exception is as the plan says, or else is the one that it has with its slash.
spec fn Rules.has_queries_as_due(self, plan: Plan) -> Bool {
  every place, exception in @exceptions {
    if not place.has_query() {
      true
    } else if plan.knows(place) {
      exception.target() == plan.moves.get(place)
        and (if place.short_form() is some(short) and @short_needs_exception(place, short, plan) {
          @exceptions.has(short)
        })
    } else {
      place.long_form() is some(long)
        and @short_needs_exception(long, place, plan)
        and @exceptions.get(long)?.for_short() == exception
    }
  }
}

// Nothing but the exceptions for queries differs.
spec fn Rules.has_paths_of(self, was: Rules) -> Bool {
  identical(self, Rules { ..was, exceptions: @exceptions }) and every path: Address {
    path.has_query() or @exceptions.get(path) == was.exceptions.get(path)
  }
}

spec fn Rules.spares_queries(self, plan: Plan) -> Bool {
  every page in plan.live {
    if page.has_query() { @follow_other_queries(page.without_query()) is none }
  }
}

fn Rules.spare_queries(edit self, plan: Plan) {
  claim @spares_queries(plan)
  claim if (old self).spares_as_needed(plan) { @spares_as_needed(plan) }
  claim identical(self, Rules { ..old self, spared: @spared })

  for page in plan.live {
    path = page.without_query()
    if not page.has_query() or @follow_other_queries(path) is none { continue }
    @spared[path] = plan.queries_to_spare(path)
  }
}

// An exception for this address changes nothing for any other whose query is no longer.
spec fn Rules.follows_as_before(self, was: Rules, place: Address) -> Bool {
  every other: Address {
    if other != place and other.query.size <= place.query.size {
      @follow(other) == was.follow(other)
    }
  }
}

fn Rules.correct(edit self, plan: Plan, place: Address) {
  claim @obeys(plan, place)
  claim identical(self, Rules { ..old self, exceptions: @exceptions })
  claim every other: Address {
    other == place or @exceptions.get(other) == (old @exceptions).get(other)
  }

  claim if (old self).obeys(plan, place) and not place.has_query() { identical(self, old self) }
  claim @exceptions.get(place) == (old @exceptions).get(place)
    or (@exceptions.get(place) is some(exception) and exception.target() == plan.moves.get(place))
  claim @follows_as_before(old self, place)

  wanted = plan.moves.get(place)
  if @follow(place) == wanted and not @may_pass_for_tagged(place) { return }
  @except(place, if wanted is some(target) { :go_to(target) } else { :stay })
}

// With its last & encoded, /a?id=1&gclid=2&page=3 is /a?id=1 with one tag.
fn Rules.may_pass_for_tagged(self, place: Address) -> Bool {
  place.any_before_tag(base => @takes_tagged_links(base))
}

// A folder rule that's wrong for /blog/gone/ mustn't catch /blog/gone either. If that leads home,
// its own line doesn't keep its queries from the rule.
fn Rules.correct_short_path(edit self, plan: Plan, long: Address) {
  require not long.has_query()

  claim @guards_short(plan, long)
  claim if (old self).has_only_paths(plan) { @has_only_paths(plan) }
  claim if (old self).spares_as_needed(plan) { @spares_as_needed(plan) }
  claim every other: Address {
    if not other.has_query() and (old self).obeys(plan, other) {
      @obeys(plan, other) and @exceptions.has(other) == (old @exceptions).has(other)
    }
  }

  short = long.short_form() else return
  if not @exceptions.has(long) { return }
  @correct(plan, short)
  if plan.leads_home(short)
      and @follow_other_queries(short) is some(caught)
      and @follow_other_queries(long) != caught {
    @spared[short] = :every_query
  }
}

// A query's exception covers it with tags added, so the shorter queries come first.
fn Rules.correct_queries(edit self, plan: Plan) {
  proved require @has_only_paths(plan)

  claim @has_paths_of(old self) and @has_queries_as_due(plan)
  claim every place: Address {
    if place.has_query() and plan.knows(place) { @obeys(plan, place) }
  }

  queries = plan.addresses().filter(place => place.has_query()).sorted_by(place => place.query.size)
  for done, place in queries {
    invariant every i in 0..done { @obeys(plan, queries[i]) }

    @correct_query(plan, place)
  }
}

// If /shop goes with /shop/, then it catches /shop?id=1, which has to go with /shop/?id=1.
fn Rules.correct_query(edit self, plan: Plan, place: Address) {
  proved require place.has_query() and plan.knows(place) and @has_queries_as_due(plan)

  claim @has_paths_of(old self) and @has_queries_as_due(plan) and @obeys(plan, place)
  claim every other: Address {
    if other != place and other.query.size <= place.query.size and plan.knows(other) {
      @follow(other) == (old self).follow(other)
    }
  }

  @correct(plan, place)
  short = place.short_form() else return
  exception = @exceptions.get(place) else return
  if @short_needs_exception(place, short, plan) { @except(short, exception.for_short()) }
}

fn Rules.except(edit self, place: Address, take exception: Exception) {
  claim @follows_as_before(old self, place)

  @exceptions[place] = exception
}

// `long` is a query with an exception, such as /shop/?id=1. Returns whether /shop?id=1 needs that
// exception too. It does if the line that's shared by /shop and /shop/ would catch it, and the plan
// gives it no fate of its own, either with all of its tags or with fewer.
fn Rules.short_needs_exception(self, long: Address, short: Address, plan: Plan) -> Bool {
  short.has_query()
    and not plan.knows(short)
    and not short.untagged()
      .any(base => base.has_query() and plan.knows(base) and not plan.leads_home(base))
    and @follow_other_queries(short.without_query()) is some(target)
    and @follow_other_queries(long.without_query()) == target
}

// Only an address that was accepted for the home page leads there.
fn Exception.for_short(self) -> Exception {
  if self is :go_to(target) and not target.may_be_home() { :go_to(target) } else { :stay }
}
