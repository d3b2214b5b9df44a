// Follows chains of redirects to their ends.
import ./address { Address }

pub type End = at(Address) | endless

pub type Chains { pub readonly steps: Map<Address, Address>, ends: Map<Address, End> }

// Each step is taken once, however many chains share it.
pub fn Chains.new(take steps: Map<Address, Address>) -> Chains {
  var ends = Map<Address, End>()
  for start, _ in steps {
    // A walk that comes back to its own path finds this mark there.
    var path = List<Address>(), place = start
    while not ends.has(place) and steps.get(place) is some(next) {
      ends[place] = :endless
      path.push(place)
      place = next
    }

    end = ends.get(place) else End.at(place)
    for passed in path { ends[passed] = end }
  }

  Chains { steps, ends }
}

pub fn Chains.end_from(self, place: Address) -> End { @ends.get(place) else End.at(place) }
