import ./portability { north_america }

fn switch_at(place: Place, is_block_open: Bool = true) -> Switch {
  Switch { place, listing: Listing { is_block_open, is_served_here: false } }
}

const call = Call { dialed: "2125550123" }

test "a long-distance call costs one query, whether or not the number is ported" {
  path = [switch_at(:upstream), switch_at(:next_to_last), switch_at(:terminating)]
  expect carry(call, path, north_america, "6465550000")
    == Journey { queries: 1, last_action: :route_to("6465550000") }
  expect carry(call, path, north_america, none)
    == Journey { queries: 1, last_action: :route_as_dialed }
}

test "the terminating switch rescues a call that a switch with stale tables didn't query" {
  path = [switch_at(:next_to_last, is_block_open: false), switch_at(:terminating)]
  expect carry(call, path, north_america, "6465550000")
    == Journey { queries: 1, last_action: :route_to("6465550000") }
}
