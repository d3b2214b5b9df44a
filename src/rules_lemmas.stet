// The lemmas that Rules.carry_out's proof uses.
part of rules

// If no rule applies to an address, then no rule for a slash applies to its short form.
proof fn slash_rules_leave_short(folders: [FolderRule], long: Address) {
  claim if long.short_form() is some(short)
      and follow_folders(folders, long) returns none
      and follow_folders(folders, short) is some(target) {
    any rule in folders { rule.from.ending != "/" and rule.follow(short) == target }
  }
}

// This lets the other lemmas go by induction on the tags.
proof fn follow_by_one_tag(rules: Rules, place: Address) {
  claim rules.follow_without_exception(place) == match place.without_tag() {
    some(base) if rules.takes_tagged_links(base) => rules.follow_exactly(base)
    some(base) => rules.follow_without_exception(base)
    none => rules.follow_other_queries(place.without_query())
  }

  address.untagged_by_one(place)
}

// A query that wasn't accepted never leads home. It's redirected by its path, or by an accepted
// address that it only adds tags to.
spec fn Rules.may_also_send(self, plan: Plan, place: Address, target: Link) -> Bool {
  not target.may_be_home()
    and (@follow_other_queries(place.without_query()) is not none
      or any base in place.untagged() { plan.justifies_tagged_link(base, target) })
}

proof fn query_has_a_reason(rules: Rules, plan: Plan, place: Address) {
  require rules.has_queries_as_due(plan) and rules.spares_as_needed(plan)
  require every known: Address {
    if plan.knows(known) { rules.obeys(plan, known) }
  }

  claim if place.has_query() and rules.follow(place) is some(target) {
    plan.moves.get(place) == target or rules.may_also_send(plan, place, target)
  }

  if not place.has_query() or rules.exceptions.has(place) { return }
  base = place.untagged().first_where(other => rules.takes_tagged_links(other)) else return
  prove place.untagged().has(base) and base.without_query() == place.without_query()
  prove if plan.knows(base) { rules.follow_exactly(base) == plan.moves.get(base) }
}

proof fn tags_are_kept(rules: Rules, plan: Plan, place: Address, base: Address) {
  require rules.has_queries_as_due(plan)
  require every known: Address {
    if plan.knows(known) { rules.obeys(plan, known) }
  }

  decreases place.query.size

  claim if place.untagged().has(base) and plan.is_nearest(base, place) and not plan.knows(place) {
    not rules.exceptions.has(place) and rules.follow(place) == plan.moves.get(base)
  }

  address.untagged_by_one(place)
  if not place.untagged().has(base) or not plan.is_nearest(base, place) or plan.knows(place) {
    return
  }

  shorter = place.without_tag() else return
  prove not rules.exceptions.has(place)
  if shorter == base { return }

  tags_are_kept(rules, plan, shorter, base)
}

proof fn query_is_kept(rules: Rules, plan: Plan, long: Address) {
  require rules.has_queries_as_due(plan) and rules.spares_as_needed(plan)
  require every known: Address {
    if plan.knows(known) { rules.obeys(plan, known) }
  }

  claim if long.short_form() is some(short)
      and not plan.knows(short)
      and plan.treats_tags_alike(long, short) {
    rules.keeps_query_with(long, short, plan.live)
  }

  short = long.short_form() else return
  if plan.knows(short) or not long.has_query() or not plan.treats_tags_alike(long, short) { return }
  path = long.without_query()
  short_path = short.without_query()
  page = rules.follow(path) else return
  if page.may_be_home() or rules.follow(short_path) != page { return }
  if has_query_at(plan.live, path) or has_query_at(plan.live, short_path) { return }
  prove not rules.spared.has(short_path)
  prove rules.follow_other_queries(path) == page and rules.follow_other_queries(short_path) == page
  lines_are_shared(rules, plan, long, short, page)
}

// If the paths' queries go to one page, a query's two forms have lines that do the same.
proof fn lines_are_shared(rules: Rules, plan: Plan, long: Address, short: Address, page: Link) {
  require rules.has_queries_as_due(plan) and rules.spares_as_needed(plan)
  require long.short_form() == short and plan.treats_tags_alike(long, short)
  require rules.follow_other_queries(long.without_query()) == page
  require rules.follow_other_queries(short.without_query()) == page
  decreases long.query.size

  claim rules.follow_without_exception(short) == rules.follow_without_exception(long)
  claim if long.has_query() and not plan.knows(short) {
    rules.exceptions.get(short) == rules.exceptions.get(long)?.for_short()
  }

  address.untagged_by_one(long)
  address.untagged_by_one(short)
  follow_by_one_tag(rules, long)
  follow_by_one_tag(rules, short)
  prove long.without_tag()?.query == short.without_tag()?.query
  if long.without_tag() is some(base) and short.without_tag() is some(short_base) {
    prove every other in base.untagged() { long.untagged().has(other) }
    prove every other in short_base.untagged() { short.untagged().has(other) }
    prove plan.treats_tags_alike(base, short_base)
    lines_are_shared(rules, plan, base, short_base, page)
    prove long.untagged().has(base) and short.untagged().has(short_base)
    if base.has_query() {
      prove not plan.knows(short_base)
      prove rules.exceptions.get(short_base) == rules.exceptions.get(base)?.for_short()
      prove rules.exceptions.get(base) is not some(:go_to(_)) or rules.takes_tagged_links(base)
    } else {
      prove base == long.without_query() and short_base == short.without_query()
      prove not rules.spared.has(base) and not rules.spared.has(short_base)
    }

    prove rules.takes_tagged_links(base) == rules.takes_tagged_links(short_base)
  }
}
