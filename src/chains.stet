// Follows chains of redirects to their ends.
import ./address { Address }
import ./link { Link }

pub type End = at(Link) | endless  // The link is that of the chain's last step.

pub type Chains { pub readonly steps: Map<Address, Link>, ends: Map<Address, End> }
  claim every from, to in @steps { @ends.get(from) == (@ends.get(to.address) else End.at(to)) }
  claim every from, end in @ends {
    @steps.has(from) and not (end is :at(last) and @steps.has(last.address))
  }

// Each step is taken once, however many chains share it.
pub fn Chains.new(take steps: Map<Address, Link>) -> Chains {
  claim identical(result.steps, old steps)
  claim every ring: Set<Address> {
    if has_no_exit(ring, old steps) {
      every step: Link {
        if ring.has(step.address) { result.end_from(step) is :endless }
      }
    }
  }

  var ends = Map<Address, End>()
  for start, _ in steps {
    invariant every from, end in ends { is_settled(from, end, steps, ends) }
    invariant every ring: Set<Address> {
      if has_no_exit(ring, steps) {
        every from in ring { ends.get(from) is not some(:at(_)) }
      }
    }

    invariant every from, _ in steps { _rest.has(from) or ends.has(from) }

    spec had = ends

    // A walk that comes back to its own path finds this mark there.
    var path = List<Address>(), place = start, last_step = Link.to(start)
    while not ends.has(place) and steps.get(place) is some(next) {
      invariant last_step.address == place
      invariant every from, _ in steps { from == start or ends.has(from) or not had.has(from) }
      invariant every passed in path { ends.has(passed) }
      invariant every ring: Set<Address> {
        if has_no_exit(ring, steps) {
          every from in ring {
            ends.get(from) is not some(:at(_)) and (ring.has(place) or not path.has(from))
          }
        }
      }

      invariant place == start or ends.has(start)
      invariant every from, end in ends {
        if path.has(from) {
          end is :endless
            and steps.get(from) is some(to)
            and (to == last_step or path.has(to.address))
        } else {
          is_settled(from, end, steps, ends)
            and not (steps.get(from) is some(to) and path.has(to.address))
        }
      }

      ends[place] = :endless
      path.push(place)
      place = next.address
      last_step = next
    }

    end = ends.get(place) else End.at(last_step)
    spec marked = ends
    for done, passed in path {
      invariant every from: Address {
        ends.get(from) == if path[..done].has(from) { some(end) } else { marked.get(from) }
      }

      ends[passed] = end
    }
  }

  Chains { steps, ends }
}

pub spec fn has_no_exit(ring: Set<Address>, steps: Map<Address, Link>) -> Bool {
  every place in ring { steps.get(place) is some(next) and ring.has(next.address) }
}

spec fn is_settled(
  from: Address,
  end: End,
  steps: Map<Address, Link>,
  ends: Map<Address, End>,
) -> Bool {
  steps.get(from) is some(to)
    and (if steps.has(to.address) { ends.get(to.address) == end } else { end == :at(to) })
    and not (end is :at(last) and steps.has(last.address))
}

pub fn Chains.end_from(self, step: Link) -> End { @ends.get(step.address) else End.at(step) }
