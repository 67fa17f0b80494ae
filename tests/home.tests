// Follows calls that come home.
import portability { Action, Call, Decision, Flaw, Listing, Place, Reason }
import ./helpers {
  Tables, TablesDown, arrived, as_dialed, decide, elsewhere, number, ported, reserved,
  routing_number, served, tables_down,
}

const own: List<Text> = [routing_number, "6465559999"]

fn each_home_call(dialed: Str) -> Call {
  Call { ..ported(dialed, each("6465550000", " 6465559999 ")), is_translated: each(true, false) }
}

const not_in_service = Decision { action: :release, reason: :not_in_service }
const misrouted = Decision { action: :release, reason: :misrouted }

test "a home call is decided by one lookup, at any place and whether or not its block is open" {
  dialed = each(number, "9075550100")
  (listing, decision) = each(
    (served, Decision { action: :deliver(dialed), reason: :arrived }),
    (reserved, not_in_service),
    (elsewhere, misrouted),
  )

  in_block = Listing { ..listing, is_block_open: each(true, false) }
  expect decide(each_home_call(dialed), each(Place.all), in_block, own) == decision
  expect Tables.look_up.calls.size == 1
}

test "a switch may name its own number with spaces" {
  expect decide(ported(), :terminating, served, own: ["6465550000  "]) == arrived
}

test "a number that's both served and reserved is delivered" {
  listing = Listing { ..served, is_reserved_here: true }
  expect decide(ported(), :terminating, listing, own) == arrived
}

test "a number isn't reserved unless the lookup says so" {
  listing = Listing { is_block_open: true, is_served_here: false }
  expect decide(ported(), :terminating, listing, own) == misrouted
}

test "a home call is delivered while the tables are down" {
  expect decide(each_home_call(number), each(Place.all), tables_down, own)
    == Decision { action: :deliver(number), reason: :unchecked }
  expect Tables.look_up.calls.size == 1
}

test "a call that isn't home still gets the failure" {
  expect decide(Call { dialed: number }, :terminating, tables_down, own) fails TablesDown { .. }
}

test "a home call that isn't for a national number is routed as dialed, with no lookup" {
  (dialed, flaw) = each(
    ("911", Flaw.too_short),
    ("", Flaw.too_short),
    ("12125550123", Flaw.too_long),
    (" 2125550123", Flaw.not_digits),
  )

  expect decide(each_home_call(dialed), each(Place.all), own: own) == as_dialed(:not_national(flaw))
  expect Tables.look_up never called
}

test "another switch's routing number is followed as it came, with no lookup" {
  other = each(" 6465550001 ", "646555000", "6465550000\t")
  expect decide(ported(number, other), :terminating, served, own)
    == Decision { action: :route_to(other), reason: :already_translated }
  expect Tables.look_up never called
}

test "a switch that names no routing numbers follows any" {
  expect decide(ported(), :terminating, served, own: [])
    == Decision { action: :route_to(routing_number), reason: :already_translated }
  expect Tables.look_up never called
}

test "spaces don't make a call home, even at a switch that names them" {
  expect decide(Call { dialed: number, routing_number: "   " }, own: ["", "   "])
    == Decision { action: :query(number), reason: :responsible_for_query }
}

test "a reserved number is queried, and the switch's own answer brings the call home" {
  var call = Call { dialed: number }
  expect decide(call, :next_to_last, reserved, own).action == :query(number)

  call.record_answer(routing_number)
  expect decide(call, :next_to_last, reserved, own) == not_in_service
}

test "a ported call crosses three switches, is queried once, and is delivered" {
  var call = Call { dialed: number }
  expect decide(call, :upstream, own: ["2015550000"]).action == :route_as_dialed
  expect decide(call, :next_to_last, own: ["3125550000"]).action == :query(number)

  call.record_answer(routing_number)
  expect decide(call, :next_to_last, own: ["3125550000"]).action == :route_to(routing_number)
  expect decide(call, :terminating, served, own) == arrived
}

test "the new actions and reasons print as plain sentences" {
  expect "{arrived}"
    == "deliver 2125550123, because the call has reached the switch that serves the number"
  expect "{not_in_service}"
    == "release, because the number belongs to this switch but isn't in service"
  expect "{Reason.misrouted}"
    == "the call was routed to this switch, which doesn't serve the number"
  expect "{Reason.unchecked}"
    == "the call was routed to this switch, and the number couldn't be looked up"
}

test "the next switch doesn't say that a query was made for a home call that lost its number" {
  (dialed, why) = each(
    ("911", "is shorter than a national number"),
    ("12125550123", "is longer than a national number"),
    ("*69", "isn't all digits"),
  )

  var call = ported(dialed)
  expect decide(call, :terminating, own: own).action == :route_as_dialed

  call.record_answer(each<Text?>(none, "   "))
  expect "{decide(call, each(Place.all), own: ["3125550000"])}"
    == "route as dialed, because the number {why}"
  expect Tables.look_up never called
}

test "the next switch takes the indicator at its word for a national number" {
  expect decide(Call { dialed: number, is_translated: true }, :terminating, own: ["3125550000"])
    == as_dialed(:found_not_ported)
}

test "911 follows another switch's routing number" {
  expect decide(ported("911"), :terminating, own: ["3125550000"])
    == Decision { action: :route_to(routing_number), reason: :already_translated }
}
