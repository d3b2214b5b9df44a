// What should happen at each address, before it's condensed into rules.
import ./address { Address }

pub type Plan {
  pub readonly live: Set<Address>,                    // Everything that the new site has.
  pub readonly moves: Map<Address, Address> = Map(),  // Each redirected address, and its page.
  pub readonly staying: Set<Address> = Set(),         // Others that the old site has or may have.
}
  claim every from, to in @moves { not @live.has(from) and @live.has(to) }
  claim every from in @staying { not @moves.has(from) }

pub fn Plan.new(take live: Set<Address>) -> Plan { Plan { live } }

pub fn Plan.move(edit self, from: Address, to: Address) {
  require not @live.has(from) and @live.has(to) and not @staying.has(from)

  @moves[from] = to
}

pub fn Plan.leave(edit self, old_address: Address) {
  require not @moves.has(old_address)

  @staying.add(old_address)
}

// Sends /about where /about/ goes, unless it has a fate of its own. It wasn't accepted for the home
// page, so it isn't sent there.
pub fn Plan.add_short_spellings(edit self) {
  for long, target in copy @moves {
    short = long.short_spelling() else continue
    if long.has_query() or @knows(short) { continue }
    if target.may_be_home() { @leave(short) } else { @move(short, target) }
  }
}

pub fn Plan.knows(self, place: Address) -> Bool {
  @live.has(place) or @moves.has(place) or @staying.has(place)
}

// Returns every address of either site. One that both have is listed twice.
pub fn Plan.addresses(self) -> List<Address> {
  claim every place: Address { result.has(place) == @knows(place) }

  @moves.keys() + @staying.keys() + @live.keys()
}
