import ../portability { north_america }

fn switch_at(place: Place, is_block_open: Bool = true, plan: Plan = north_america) -> PathSwitch {
  listing = Listing { is_block_open, is_served_here: false }
  PathSwitch {
    place,
    plan,
    listing,
    gets_answer: true,
    listing_after_answer: listing,
    own_numbers: OwnNumbers.of([]),
  }
}

const call = Call { dialed: "2125550123" }

test "a long-distance call costs one query, whether or not the number is ported" {
  path = [switch_at(:upstream), switch_at(:next_to_last), switch_at(:terminating)]
  expect carry(call, path, "6465550000")
    == PathResult { answered_queries: 1, last_action: :route_to("6465550000") }
  expect carry(call, path, none)
    == PathResult { answered_queries: 1, last_action: :route_as_dialed }
}

test "the terminating switch rescues a call that a switch with stale tables didn't query" {
  path = [switch_at(:next_to_last, is_block_open: false), switch_at(:terminating)]
  expect carry(call, path, "6465550000")
    == PathResult { answered_queries: 1, last_action: :route_to("6465550000") }
}

fn each_failing_switch(place: Place) -> PathSwitch {
  switch = switch_at(place)
  each(PathSwitch { ..switch, listing: none }, PathSwitch { ..switch, gets_answer: false })
}

test "the terminating switch rescues a call whose lookup or query failed earlier" {
  expect carry(call, [each_failing_switch(:next_to_last), switch_at(:terminating)], "6465550000")
    == PathResult { answered_queries: 1, last_action: :route_to("6465550000") }
}

test "a call for which no switch gets an answer is routed as dialed" {
  path = [each_failing_switch(:next_to_last), each_failing_switch(:terminating)]
  expect carry(call, path, "6465550000")
    == PathResult { answered_queries: 0, last_action: :route_as_dialed }
}

test "a call costs one query if either switch's plan allows its length" {
  nine_digits = Plan { shortest: 9, longest: 9 }
  (first, last) = each((nine_digits, north_america), (north_america, nine_digits))
  path = [switch_at(:next_to_last, plan: first), switch_at(:terminating, plan: last)]
  expect carry(call, path, "6465550000")
    == PathResult { answered_queries: 1, last_action: :route_to("6465550000") }
}

test "a call that arrives translated costs no query, and ignores what the registry would say" {
  (routing_number, is_translated, last_action) = each<(Text?, Bool, Action)>(
    ("7185550000", true, :route_to("7185550000")),
    ("7185550000", false, :route_to("7185550000")),
    (none, true, :route_as_dialed),
  )

  path = [switch_at(:next_to_last), switch_at(:terminating)]
  expect carry(Call { ..call, routing_number, is_translated }, path, "6465550000")
    == PathResult { answered_queries: 0, last_action }
}

test "an empty answer from the registry means that the number isn't ported" {
  expect carry(call, [switch_at(:next_to_last), switch_at(:terminating)], "")
    == PathResult { answered_queries: 1, last_action: :route_as_dialed }
}

const served = Listing { is_block_open: true, is_served_here: true }

fn owner_at(place: Place) -> PathSwitch {
  PathSwitch { ..switch_at(place), own_numbers: OwnNumbers.of(["6465550000"]) }
}

test "a ported call is delivered at its home, even if the tables there are down" {
  far_end = PathSwitch { ..owner_at(:terminating), listing: each<Listing?>(served, none) }
  expect carry(call, [switch_at(:upstream), switch_at(:next_to_last), far_end], "6465550000")
    == PathResult { answered_queries: 1, last_action: :deliver("2125550123"), ended_at: 2 }
}

test "a misrouted call is released, and no later switch sees it" {
  far_end = PathSwitch { ..owner_at(:terminating), listing: served }
  expect carry(call, [owner_at(:next_to_last), far_end], "6465550000")
    == PathResult { answered_queries: 1, last_action: :release, ended_at: 0 }
}

test "a switch's own answer is delivered if the line was connected or the tables failed meanwhile" {
  switch = PathSwitch {
    ..owner_at(:terminating),
    listing_after_answer: each<Listing?>(served, none),
  }

  expect carry(call, [switch], "6465550000")
    == PathResult { answered_queries: 1, last_action: :deliver("2125550123"), ended_at: 0 }
}

test "a home call that's routed as dialed isn't sent back, or queried under another plan" {
  first = PathSwitch { ..owner_at(:upstream), plan: Plan { shortest: 9, longest: 9 } }
  home_call = Call { ..call, routing_number: "6465550000", is_translated: each(false, true) }
  expect carry(home_call, [first, switch_at(:next_to_last)], "6465550000")
    == PathResult { answered_queries: 0, last_action: :route_as_dialed }
}

fn old_switch_at(place: Place) -> PathSwitch {
  listing = Listing { ..served, is_moving: true }
  PathSwitch {
    ..switch_at(place),
    listing,
    listing_after_answer: listing,
    own_numbers: OwnNumbers.of(["2125550000"]),
  }
}

test "a moving number that only the old switch marks costs one query, and reaches the new one" {
  new_switch = PathSwitch { ..owner_at(:terminating), listing: served }
  expect carry(call, [old_switch_at(each(Place.all)), new_switch], "6465550000")
    == PathResult { answered_queries: 1, last_action: :deliver("2125550123"), ended_at: 1 }
}

test "a number that every switch marks costs one query, before its port and after it" {
  (answer, last_action) =
    each<(Text?, Action)>((none, :route_as_dialed), ("6465550000", :route_to("6465550000")))

  expect carry(call, Place.all.map(old_switch_at), answer)
    == PathResult { answered_queries: 1, last_action }
}

test "a later switch rescues a call to a moving number whose query got no answer" {
  first = PathSwitch { ..old_switch_at(:upstream), gets_answer: false }
  expect carry(call, [first, switch_at(:next_to_last)], "6465550000")
    == PathResult { answered_queries: 1, last_action: :route_to("6465550000") }
}
