// A call that carries another switch's routing number, or the indicator, is never queried again.
import portability { Action, Call, Decision, Place, Plan, Reason }
import ./helpers {
  Tables, as_dialed, decide, each_listing, each_own_numbers, number, ported, routing_number, served,
  tables_down,
}

test "a translated call goes to its routing number, whatever the switch and its tables" {
  expect decide(
    ported(each(number, "911", "")),
    each(Place.all),
    each_listing(),
    each_own_numbers(),
  ) == Decision { action: :route_to(routing_number), reason: :already_translated }
}

test "a routing number is followed even without the indicator" {
  expect decide(Call { dialed: number, routing_number }, each(Place.all), each_listing())
    == Decision { action: :route_to(routing_number), reason: :routing_number_without_indicator }
}

test "a routing number needn't look like a national number" {
  expect decide(ported(number, "D123"))
    == Decision { action: :route_to("D123"), reason: :already_translated }
}

test "a routing number keeps the spaces around it" {
  expect decide(ported(number, " 6465550000 "), :terminating)
    == Decision { action: :route_to(" 6465550000 "), reason: :already_translated }
}

test "any filler but spaces is followed as it came" {
  filler = each("0000000000", "\t", " \t ", "\n", "\u{0}", "\u{a0}", "\u{3000}")
  expect decide(Call { dialed: number, routing_number: filler })
    == Decision { action: :route_to(filler), reason: :routing_number_without_indicator }
}

test "a number that was found not to be ported isn't queried again" {
  (dialed, reason) =
    each((number, Reason.found_not_ported), ("911", Reason.not_national(:too_short)))
  call = Call { dialed, routing_number: each(none, some("")), is_translated: true }
  expect decide(call, each(Place.all), each_listing(), each_own_numbers()) == as_dialed(reason)
}

test "a switch whose plan allows 911 can only take the indicator at its word" {
  call = Call { dialed: "911", is_translated: true }
  expect decide(call, each(Place.all), tables_down, plan: Plan { shortest: 3, longest: 10 })
    == as_dialed(:found_not_ported)
}

test "once the registry's answer is recorded, every switch follows it" {
  (answer, action) =
    each<(Text?, Action)>((routing_number, :route_to(routing_number)), (none, :route_as_dialed))

  var call = Call { dialed: number }
  call.record_answer(answer)
  expect call.dialed == number
  expect decide(call, each(Place.all)).action == action
}

test "a recorded answer replaces the routing number that the call had, even one that was home" {
  var call = ported()
  call.record_answer("3125550000")
  expect decide(call, :next_to_last, served, own: [routing_number])
    == Decision { action: :route_to("3125550000"), reason: :already_translated }

  call.record_answer(none)
  expect decide(call, :next_to_last, served, own: [routing_number]) == as_dialed(:found_not_ported)
  expect Tables.look_up never called
}
