import ./address { Address }
import ./folder_rule { FolderRule, Pattern }
import ./plan { Plan }

pub fn at(text: Str) -> Address { Address.parse(text) else panic("that isn't an address") }

pub fn plan_of(moves: [(Str, Str)], live: [Str] = [], staying: [Str] = []) -> Plan {
  var plan = Plan(Set.of(live.map(text => at(text)) + moves.map(((_, to)) => at(to))))
  for (from, to) in moves { plan.move(at(from), at(to)) }
  for text in staying { plan.leave(at(text)) }
  plan
}

pub fn renaming(folder: Str, ending: Str, new_folder: Str, new_ending: Str) -> FolderRule {
  FolderRule {
    from: Pattern { folder, ending },
    to: :renamed(Pattern { folder: new_folder, ending: new_ending }),
  }
}
