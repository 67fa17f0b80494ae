// What a switch does with a call that's home.
import portability { Call, Decision, Flaw, Listing, Place, Plan }
import ./helpers {
  Tables, arrived, as_dialed, decide, elsewhere, number, ported, reserved, routing_number, served,
  tables_down,
}

const own: List<Text> = [routing_number, "6465559999"]

fn each_home_call(dialed: Str) -> Call {
  Call { ..ported(dialed, each("6465550000", " 6465559999 ")), is_translated: each(true, false) }
}

const not_in_service = Decision { action: :release, reason: :not_in_service }
const misrouted = Decision { action: :release, reason: :misrouted }

test "a home call is decided by one lookup, at any place and whether or not its block is open" {
  dialed = each(number, "9075550100")
  (listing, decision) = each(
    (served, Decision { action: :deliver(dialed), reason: :arrived }),
    (reserved, not_in_service),
    (elsewhere, misrouted),
  )

  in_block = Listing { ..listing, is_block_open: each(true, false) }
  expect decide(each_home_call(dialed), each(Place.all), in_block, own) == decision
  expect Tables.look_up.calls.size == 1
}

test "a number that's both served and reserved is delivered" {
  listing = Listing { ..served, is_reserved_here: true }
  expect decide(ported(), :terminating, listing, own) == arrived
}

test "a number isn't reserved unless the lookup says so" {
  listing = Listing { is_block_open: true, is_served_here: false }
  expect decide(ported(), :terminating, listing, own) == misrouted
}

test "a home call is delivered while the tables are down" {
  expect decide(each_home_call(number), each(Place.all), tables_down, own)
    == Decision { action: :deliver(number), reason: :unchecked }
  expect Tables.look_up.calls.size == 1
}

test "a home call that isn't for a national number is routed as dialed, with no lookup" {
  (dialed, flaw) = each(
    ("911", Flaw.too_short),
    ("", Flaw.too_short),
    ("12125550123", Flaw.too_long),
    (" 2125550123", Flaw.not_digits),
  )

  expect decide(each_home_call(dialed), each(Place.all), own: own) == as_dialed(:not_national(flaw))
  expect Tables.look_up never called
}

test "under a plan that allows three digits, a home call to 911 is decided like any other" {
  (listing, decision) = each<(Listing?, Decision)>(
    (elsewhere, misrouted),
    (served, Decision { action: :deliver("911"), reason: :arrived }),
    (tables_down, Decision { action: :deliver("911"), reason: :unchecked }),
  )

  plan = Plan { shortest: 3, longest: 10 }
  expect decide(ported("911"), :next_to_last, listing, [routing_number], plan) == decision
}

test "the next switch doesn't say that a query was made for a home call that lost its number" {
  (dialed, flaw) =
    each(("911", Flaw.too_short), ("12125550123", Flaw.too_long), ("*69", Flaw.not_digits))

  var call = ported(dialed)
  expect decide(call, :terminating, own: own).action == :route_as_dialed

  call.record_answer(each<Text?>(none, "   "))
  expect decide(call, each(Place.all), own: ["3125550000"]) == as_dialed(:not_national(flaw))
  expect Tables.look_up never called
}

test "a reserved number is queried, and the switch's own answer brings the call home" {
  var call = Call { dialed: number }
  expect decide(call, :next_to_last, reserved, own).action == :query(number)

  call.record_answer(routing_number)
  expect decide(call, :next_to_last, reserved, own) == not_in_service
}

test "a ported call crosses three switches, is queried once, and is delivered" {
  var call = Call { dialed: number }
  expect decide(call, :upstream, own: ["2015550000"]).action == :route_as_dialed
  expect decide(call, :next_to_last, own: ["3125550000"]).action == :query(number)

  call.record_answer(routing_number)
  expect decide(call, :next_to_last, own: ["3125550000"]).action == :route_to(routing_number)
  expect decide(call, :terminating, served, own) == arrived
}
