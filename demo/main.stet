// Follows five calls through a local switch, a long-distance carrier and a terminating switch.
// The first number has been ported, the second hasn't, and the third is in a closed block. The
// fourth has been ported but isn't connected yet, and the registry is wrong about the fifth.
import portability { Action, Call, Decision, Listing, OwnNumbers, Place, north_america }

// A block is the first six digits of a number.
const open_blocks: Set<Text> = Set.of(["212555"])

// Stands in for the registry. It has the routing number of each number that has been ported.
const registry: Map<Text, Text> = Map.of_pairs([
  ("2125550123", "6465550000"),
  ("2125550177", "6465550000"),
  ("2125550199", "6465550000"),
])

data Switch {
  name: Text,
  place: Place,
  own_numbers: OwnNumbers,
  lines: Set<Text> = Set(),
  reserved: Set<Text> = Set(),
}

fn Switch.decide(self, call: Call) -> Decision {
  portability.decide(call, @place, north_america, number => @look_up(number), @own_numbers)
}

fn Switch.look_up(self, number: Str) -> Listing {
  Listing {
    is_block_open: open_blocks.has(number.first_bytes(6)),
    is_served_here: @lines.has(number),
    is_reserved_here: @reserved.has(number),
  }
}

fn Switch.handle(self, edit call: Call) -> Action {
  var decision = @decide(call)
  Console.print("  {@name}: {decision}")
  if decision.action is :query(number) {
    // With the answer recorded, the second decision is never a query.
    call.record_answer(registry.get(number))
    decision = @decide(call)
    Console.print("  {@name}: {decision}")
  }

  // If the call kept this switch's routing number, the next switch would send it back.
  if decision.action is :route_as_dialed and call.is_home(@own_numbers) { call.record_answer(none) }
  decision.action
}

fn main() {
  path = [
    Switch { name: "local", place: :upstream, own_numbers: OwnNumbers.of(["2015550000"]) },
    Switch { name: "carrier", place: :next_to_last, own_numbers: OwnNumbers.of(["3125550000"]) },
    Switch {
      name: "far end",
      place: :terminating,
      own_numbers: OwnNumbers.of(["6465550000"]),
      lines: Set.of(["2125550123", "2125550188"]),
      reserved: Set.of(["2125550177"]),
    },
  ]

  for dialed in ["2125550123", "2125550188", "9075550100", "2125550177", "2125550199"] {
    Console.print("A call to {dialed}")
    var call = Call { dialed }
    for switch in path {
      if switch.handle(edit call) is :deliver(_) | :release { break }
    }
  }
}
