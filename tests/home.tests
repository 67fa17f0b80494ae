// Follows calls that come home, using only what an importer can reach.
import portability {
  Action, Call, Decision, Flaw, Listing, OwnNumbers, Place, Reason, north_america,
}

// The lookup goes through a port, so that a test can count its calls.
port Tables {
  look_up(number: Str) readonly -> Listing fails TablesDown
}

data TablesDown {}

type FakeTables { is_down: Bool = false }

FakeTables is Tables {
  fn look_up(self, number: Str) -> Listing fails TablesDown {
    if @is_down { fail TablesDown {} }
    Listing {
      is_block_open: number.starts_with("212555"),
      is_served_here: number is "2125550123" | "9075550100",
      is_reserved_here: number == "2125550177",
    }
  }
}

with Tables = FakeTables {}

fn decide(
  call: Call,
  place: Place = :terminating,
  own: List<Text> = ["6465550000", "6465559999"],
) -> Decision {
  portability.decide(
    call,
    place,
    north_america,
    number => Tables.look_up(number),
    OwnNumbers.of(own),
  )
}

fn ported(dialed: Str, routing_number: Str = "6465550000") -> Call {
  Call { dialed, routing_number, is_translated: true }
}

fn each_home_call(dialed: Str) -> Call {
  Call { ..ported(dialed, each("6465550000", " 6465559999 ")), is_translated: each(true, false) }
}

const arrived = Decision { action: :deliver("2125550123"), reason: :arrived }
const not_in_service = Decision { action: :release, reason: :not_in_service }

test "a home call is decided by one lookup, at any place and whether or not its block is open" {
  (dialed, action, reason) = each(
    ("2125550123", Action.deliver("2125550123"), Reason.arrived),
    ("9075550100", Action.deliver("9075550100"), Reason.arrived),
    ("2125550177", Action.release, Reason.not_in_service),
    ("2125550199", Action.release, Reason.misrouted),
    ("9075550199", Action.release, Reason.misrouted),
  )

  expect decide(each_home_call(dialed), each(Place.all)) == Decision { action, reason }
  expect Tables.look_up.calls.size == 1
  expect Tables.look_up.calls[0].args.number == dialed
}

test "a switch may name its own number with spaces" {
  expect decide(ported("2125550123"), own: ["6465550000  "]) == arrived
}

test "a number that's both served and reserved is delivered" {
  Tables.look_up.answer_next(Listing {
    is_block_open: true,
    is_served_here: true,
    is_reserved_here: true,
  })

  expect decide(ported("2125550177"))
    == Decision { action: :deliver("2125550177"), reason: :arrived }
}

test "a number isn't reserved unless the lookup says so" {
  Tables.look_up.answer_next(Listing { is_block_open: true, is_served_here: false })
  expect decide(ported("2125550177")) == Decision { action: :release, reason: :misrouted }
}

test "a home call is delivered while the tables are down"
    with Tables = FakeTables { is_down: true } {
  expect decide(each_home_call("2125550199"), each(Place.all))
    == Decision { action: :deliver("2125550199"), reason: :unchecked }
  expect Tables.look_up.calls.size == 1
}

test "a call that isn't home still gets the failure" with Tables = FakeTables { is_down: true } {
  expect decide(Call { dialed: "2125550199" }) fails TablesDown {}
}

test "a home call that isn't for a national number is routed as dialed, with no lookup" {
  (dialed, flaw) = each(
    ("911", Flaw.too_short),
    ("", Flaw.too_short),
    ("12125550123", Flaw.too_long),
    (" 2125550123", Flaw.not_digits),
  )

  expect decide(each_home_call(dialed), each(Place.all))
    == Decision { action: :route_as_dialed, reason: :not_national(flaw) }
  expect Tables.look_up never called
}

test "another switch's routing number is followed as it came, with no lookup" {
  other = each(" 6465550001 ", "646555000", "6465550000\t")
  expect decide(ported("2125550123", other))
    == Decision { action: :route_to(other), reason: :already_translated }
  expect Tables.look_up never called
}

test "a switch that names no routing numbers follows any" {
  expect decide(ported("2125550123"), own: [])
    == Decision { action: :route_to("6465550000"), reason: :already_translated }
  expect Tables.look_up never called
}

test "spaces don't make a call home, even at a switch that names them" {
  expect decide(Call { dialed: "2125550199", routing_number: "   " }, :next_to_last, ["", "   "])
    == Decision { action: :query("2125550199"), reason: :responsible_for_query }
}

test "a reserved number is queried, and the switch's own answer brings the call home" {
  var call = Call { dialed: "2125550177" }
  expect decide(call, :next_to_last).action == :query("2125550177")

  call.record_answer("6465550000")
  expect decide(call, :next_to_last) == not_in_service
}

fn decide_serving_nobody(call: Call, place: Place, own: Text) -> Action {
  listing = Listing { is_block_open: true, is_served_here: false }
  portability.decide(call, place, north_america, _ => listing, OwnNumbers.of([own])).action
}

test "a ported call crosses three switches, is queried once, and is delivered" {
  var call = Call { dialed: "2125550123" }
  expect decide_serving_nobody(call, :upstream, "2015550000") == :route_as_dialed
  expect decide_serving_nobody(call, :next_to_last, "3125550000") == :query("2125550123")

  call.record_answer("6465550000")
  expect decide_serving_nobody(call, :next_to_last, "3125550000") == :route_to("6465550000")
  expect decide(call) == arrived
}

test "the new actions and reasons print as plain sentences" {
  expect "{arrived}"
    == "deliver 2125550123, because the call has reached the switch that serves the number"
  expect "{not_in_service}"
    == "release, because the number belongs to this switch but isn't in service"
  expect "{Reason.misrouted}"
    == "the call was routed to this switch, which doesn't serve the number"
  expect "{Reason.unchecked}"
    == "the call was routed to this switch, and the number couldn't be looked up"
}

test "the next switch doesn't say that a query was made for a home call that lost its number" {
  (dialed, why) = each(
    ("911", "is shorter than a national number"),
    ("12125550123", "is longer than a national number"),
    ("*69", "isn't all digits"),
  )

  var call = ported(dialed)
  expect decide(call).action == :route_as_dialed

  call.record_answer(each<Text?>(none, "   "))
  expect "{decide(call, each(Place.all), ["3125550000"])}"
    == "route as dialed, because the number {why}"
  expect Tables.look_up never called
}

test "the next switch takes the indicator at its word for a national number" {
  expect decide(Call { dialed: "2125550188", is_translated: true }, own: ["3125550000"])
    == Decision { action: :route_as_dialed, reason: :found_not_ported }
}

test "911 follows another switch's routing number" {
  expect decide(ported("911"), own: ["3125550000"])
    == Decision { action: :route_to("6465550000"), reason: :already_translated }
}
