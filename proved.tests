import ./portability { north_america }

fn switch_at(place: Place, is_block_open: Bool = true, plan: Plan = north_america) -> Switch {
  Switch {
    place,
    plan,
    listing: Listing { is_block_open, is_served_here: false },
    gets_answer: true,
  }
}

const call = Call { dialed: "2125550123" }

test "a long-distance call costs one query, whether or not the number is ported" {
  path = [switch_at(:upstream), switch_at(:next_to_last), switch_at(:terminating)]
  expect carry(call, path, "6465550000")
    == Journey { answered_queries: 1, last_action: :route_to("6465550000") }
  expect carry(call, path, none) == Journey { answered_queries: 1, last_action: :route_as_dialed }
}

test "the terminating switch rescues a call that a switch with stale tables didn't query" {
  path = [switch_at(:next_to_last, is_block_open: false), switch_at(:terminating)]
  expect carry(call, path, "6465550000")
    == Journey { answered_queries: 1, last_action: :route_to("6465550000") }
}

fn each_failing_switch(place: Place) -> Switch {
  switch = switch_at(place)
  each(Switch { ..switch, listing: none }, Switch { ..switch, gets_answer: false })
}

test "the terminating switch rescues a call whose lookup or query failed earlier" {
  expect carry(call, [each_failing_switch(:next_to_last), switch_at(:terminating)], "6465550000")
    == Journey { answered_queries: 1, last_action: :route_to("6465550000") }
}

test "a call for which no switch gets an answer is routed as dialed" {
  path = [each_failing_switch(:next_to_last), each_failing_switch(:terminating)]
  expect carry(call, path, "6465550000")
    == Journey { answered_queries: 0, last_action: :route_as_dialed }
}

test "a call costs one query if either switch's plan allows its length" {
  nine_digits = Plan { shortest: 9, longest: 9 }
  (first, last) = each((nine_digits, north_america), (north_america, nine_digits))
  path = [switch_at(:next_to_last, plan: first), switch_at(:terminating, plan: last)]
  expect carry(call, path, "6465550000")
    == Journey { answered_queries: 1, last_action: :route_to("6465550000") }
}

test "a call that arrives translated costs no query, and ignores what the registry would say" {
  (routing_number, is_translated, last_action) = each<(Text?, Bool, Action)>(
    ("7185550000", true, :route_to("7185550000")),
    ("7185550000", false, :route_to("7185550000")),
    (none, true, :route_as_dialed),
  )

  path = [switch_at(:next_to_last), switch_at(:terminating)]
  expect carry(Call { ..call, routing_number, is_translated }, path, "6465550000")
    == Journey { answered_queries: 0, last_action }
}

test "an empty answer from the registry means that the number isn't ported" {
  expect carry(call, [switch_at(:next_to_last), switch_at(:terminating)], "")
    == Journey { answered_queries: 1, last_action: :route_as_dialed }
}
