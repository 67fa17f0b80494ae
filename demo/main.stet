// Follows three calls through a local switch, a long-distance carrier and a terminating switch.
// The first number has been ported, the second hasn't, and the third is in a closed block.
import portability { Call, Decision, Listing, Place, north_america }

// A block is the first six digits of a number.
const open_blocks: Set<Text> = Set.of(["212555"])

// Stands in for the registry. It has the routing number of each number that has been ported.
const registry: Map<Text, Text> = Map.of_pairs([("2125550123", "6465550000")])

data Switch { name: Text, place: Place, lines: Set<Text> = Set() }

fn Switch.decide(self, call: Call) -> Decision {
  portability.decide(call, @place, north_america, number => Listing {
    is_block_open: open_blocks.has(number.first_bytes(6)),
    is_served_here: @lines.has(number),
  })
}

fn Switch.handle(self, edit call: Call) {
  decision = @decide(call)
  Console.print("  {@name}: {decision}")
  if decision.action is :query(number) {
    // With the answer recorded, the second decision is always a route.
    call.record_answer(registry.get(number))
    Console.print("  {@name}: {@decide(call)}")
  }
}

fn main() {
  path = [
    Switch { name: "local", place: :upstream },
    Switch { name: "carrier", place: :next_to_last },
    Switch { name: "far end", place: :terminating, lines: Set.of(["2125550123", "2125550188"]) },
  ]

  for dialed in ["2125550123", "2125550188", "9075550100"] {
    Console.print("A call to {dialed}")
    var call = Call { dialed }
    for switch in path { switch.handle(edit call) }
  }
}
