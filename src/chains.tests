import ./helpers { at, link_to }

type Name = Int where 0 <= it <= 7

test "a chain ends where a plain walk does" (pairs: List<(Name, Name)>) {
  steps = Map.of(pairs, ((from, to)) => (at("/{from}"), link_to("/{to}")))
  chains = Chains(steps)
  for name in 0..=7 {
    var last = link_to("/{name}")
    for _ in 0..8 { last = steps.get(last.address) else last }
    expect chains.end_from(link_to("/{name}"))
      == if steps.has(last.address) { :endless } else { :at(last) }
  }
}
