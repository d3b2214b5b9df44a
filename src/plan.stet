// What should happen at each address, before it's condensed into rules.
import ./address { Address }
import ./link { Link }

pub type Plan {
  pub readonly live: Set<Address>,                 // Everything that the new site has.
  pub readonly moves: Map<Address, Link> = Map(),  // Each redirected address, and its page.
  pub readonly staying: Set<Address> = Set(),      // Others that the old site has or may have.
}
  claim every from, to in @moves { not @live.has(from) and @live.has(to.address) }
  claim every from in @staying { not @moves.has(from) }

pub fn Plan.new(take live: Set<Address>) -> Plan { Plan { live } }

pub fn Plan.move(edit self, from: Address, to: Link) {
  require not @live.has(from) and @live.has(to.address) and not @staying.has(from)

  @moves[from] = to
}

pub fn Plan.leave(edit self, old_address: Address) {
  require not @moves.has(old_address)

  @staying.add(old_address)
}

// Sends /about where /about/ goes, unless it has a fate of its own. It wasn't accepted for the home
// page, so it isn't sent there.
pub fn Plan.add_short_forms(edit self) {
  claim @only_adds_short_forms(old self)
  claim every long, _ in old @moves { @knows_short(long) }

  moves = copy @moves
  for long, target in moves {
    invariant @only_adds_short_forms(old self)
    invariant every done, _ in moves { _rest.has(done) or @knows_short(done) }

    short = long.short_form() else continue
    if long.has_query() or @knows(short) { continue }
    if target.may_be_home() { @leave(short) } else { @move(short, target) }
  }
}

pub spec fn Plan.only_adds_short_forms(self, was: Plan) -> Bool {
  identical(@live, was.live)
    and (every place in was.staying { @staying.has(place) })
    and every place: Address {
      if was.knows(place) or place.has_query() {
        @knows(place) == was.knows(place) and @moves.get(place) == was.moves.get(place)
      } else if @knows(place) {
        place.long_form() is some(long)
          and was.moves.get(long) is some(target)
          and @moves.get(place) == if target.may_be_home() { none } else { some(target) }
      }
    }
}

pub spec fn Plan.knows_short(self, long: Address) -> Bool {
  if not long.has_query() and long.short_form() is some(short) { @knows(short) }
}

pub fn Plan.leads_home(self, place: Address) -> Bool {
  @moves.get(place) is some(target) and target.may_be_home()
}

// A link that only adds tags to `base` may be sent to the target on its account, even at a path
// whose other queries are spared.
pub spec fn Plan.justifies_tagged_link(self, base: Address, target: Link) -> Bool {
  @moves.get(base) == target and (base.has_query() or @queries_to_spare(base) is :all_but_tags)
}

// Of the addresses that `place` only adds tags to, `base` is the longest that's known. It has a
// query, and doesn't lead home.
pub spec fn Plan.is_nearest(self, base: Address, place: Address) -> Bool {
  base.has_query()
    and @knows(base)
    and not @leads_home(base)
    and every other in place.untagged() { other.query.size <= base.query.size or not @knows(other) }
}

// Taking tags off the query leads to nothing that would set its two forms apart.
pub spec fn Plan.treats_tags_alike(self, long: Address, short: Address) -> Bool {
  (every base in short.untagged() { not (base.has_query() and @knows(base)) })
    and every base in long.untagged() { not (base.has_query() and @leads_home(base)) }
}

// Which queries at a path are kept from the path's redirect. One that's made of tags may go with
// it.
pub type Spared = every_query | all_but_tags

// Returns what to spare at a path where the new site has queries of its own. Tags go with the
// path's redirect, unless that leads home. Nor do they if the path only goes with its long form,
// since they may have another fate there.
pub fn Plan.queries_to_spare(self, path: Address) -> Spared {
  target = @moves.get(path) else return :every_query
  goes_with_long = path.long_form() is some(long) and @moves.get(long) == target
  if target.may_be_home() or goes_with_long { :every_query } else { :all_but_tags }
}

pub fn Plan.knows(self, place: Address) -> Bool {
  @live.has(place) or @moves.has(place) or @staying.has(place)
}

// Returns every address of either site. One that both have is listed twice.
pub fn Plan.addresses(self) -> List<Address> {
  claim every place: Address { result.has(place) == @knows(place) }

  @moves.keys() + @staying.keys() + @live.keys()
}
