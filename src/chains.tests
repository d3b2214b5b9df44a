import ./helpers { at }

type Name = Int where 0 <= it <= 7

test "a chain ends where a plain walk does" (pairs: List<(Name, Name)>) {
  steps = Map.of(pairs, ((from, to)) => (at("/{from}"), at("/{to}")))
  chains = Chains(steps)
  for name in 0..=7 {
    var place = at("/{name}")
    for _ in 0..8 { place = steps.get(place) else place }
    expect chains.end_from(at("/{name}")) == if steps.has(place) { :endless } else { :at(place) }
  }
}
