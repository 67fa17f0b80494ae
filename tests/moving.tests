// Follows calls to a number that's changing carriers, using only what an importer can reach.
import portability { Action, Call, Decision, Listing, OwnNumbers, Place, Reason, north_america }

const number = "2125550123"
const old_routing_number = "2125550000"
const new_routing_number = "6465550000"

// The lookup goes through a port, so that a test can count its calls.
port Tables {
  look_up(dialed: Str) readonly -> Listing fails TablesDown
}

data TablesDown {}

type OldSwitchTables { is_down: Bool = false }

OldSwitchTables is Tables {
  fn look_up(self, dialed: Str) -> Listing fails TablesDown {
    if @is_down { fail TablesDown {} }
    Listing {
      is_block_open: dialed.starts_with("212555"),
      is_served_here: dialed is "2125550123" | "2125550188",
      is_moving: dialed == number,
    }
  }
}

with Tables = OldSwitchTables {}

fn decide_at_old_switch(call: Call, place: Place) -> Decision {
  own_numbers = OwnNumbers.of([old_routing_number])
  portability.decide(call, place, north_america, dialed => Tables.look_up(dialed), own_numbers)
}

fn decide_by(listing: Listing, call: Call, place: Place, own: List<Text> = []) -> Decision {
  portability.decide(call, place, north_america, _ => listing, OwnNumbers.of(own))
}

const served = Listing { is_block_open: true, is_served_here: true }
const elsewhere = Listing { is_block_open: true, is_served_here: false }

const moving = Decision { action: :query(number), reason: :moving }
const served_here = Decision { action: :route_as_dialed, reason: :served_here }
const arrived = Decision { action: :deliver(number), reason: :arrived }

const to_new_switch = Decision {
  action: :route_to(new_routing_number),
  reason: :already_translated,
}

test "the old switch queries a moving number that it still serves, at any place" {
  call = Call { dialed: number, routing_number: each<Text?>(none, "", "   ") }
  expect decide_at_old_switch(call, each(Place.all)) == moving
  expect Tables.look_up.calls.size == 1
}

test "the old switch's other numbers aren't queried" {
  expect decide_at_old_switch(Call { dialed: "2125550188" }, each(Place.all)) == served_here
}

test "a number isn't moving unless the lookup says so" {
  expect decide_by(served, Call { dialed: number }, each(Place.all)) == served_here
}

test "another switch queries a moving number at any place, whether or not it's reserved there" {
  listing = Listing { ..elsewhere, is_reserved_here: each(false, true), is_moving: true }
  expect decide_by(listing, Call { dialed: number }, each(Place.all)) == moving
}

test "a number that's neither served nor moving is left to the next-to-last switch" {
  call = Call { dialed: "2125550199" }
  expect decide_by(elsewhere, call, :upstream)
    == Decision { action: :route_as_dialed, reason: :left_to_later_switch }
  expect decide_by(elsewhere, call, :next_to_last)
    == Decision { action: :query("2125550199"), reason: :responsible_for_query }
}

test "the answer is followed, and a number that's still marked isn't queried again" {
  (answer, decision) = each<(Text?, Decision)>(
    (new_routing_number, to_new_switch),
    (none, Decision { action: :route_as_dialed, reason: :found_not_ported }),
  )

  place = each(Place.all)
  var call = Call { dialed: number }
  expect decide_at_old_switch(call, place) == moving

  call.record_answer(answer)
  expect decide_at_old_switch(call, place) == decision
  expect Tables.look_up.calls.size == 1
}

test "a customer who once ported in to the old switch gets their calls there until they leave" {
  place = each(Place.all)
  var call = Call { dialed: number }
  expect decide_at_old_switch(call, place) == moving

  call.record_answer(old_routing_number)
  expect decide_at_old_switch(call, place) == arrived
}

test "the lookup's failure reaches the caller" with Tables = OldSwitchTables { is_down: true } {
  expect decide_at_old_switch(Call { dialed: number }, each(Place.all)) fails TablesDown {}
}

test "a moving number in a closed block isn't queried" {
  listing = Listing { is_block_open: false, is_served_here: each(false, true), is_moving: true }
  expect decide_by(listing, Call { dialed: number }, each(Place.all))
    == Decision { action: :route_as_dialed, reason: :block_closed }
}

test "a home call to a moving number is delivered or released, and isn't queried" {
  (listing, action, reason) = each(
    (served, Action.deliver(number), Reason.arrived),
    (Listing { ..elsewhere, is_reserved_here: true }, Action.release, Reason.not_in_service),
    (elsewhere, Action.release, Reason.misrouted),
  )

  call = Call {
    dialed: number,
    routing_number: new_routing_number,
    is_translated: each(false, true),
  }

  marked = Listing { ..listing, is_moving: true }
  expect decide_by(marked, call, each(Place.all), [new_routing_number])
    == Decision { action, reason }
}

test "a call from the old switch is queried once, and is delivered at the new one" {
  var call = Call { dialed: number }
  expect decide_at_old_switch(call, :upstream) == moving

  call.record_answer(new_routing_number)
  expect decide_at_old_switch(call, :upstream) == to_new_switch
  expect decide_by(elsewhere, call, :next_to_last, ["3125550000"]) == to_new_switch
  expect decide_by(served, call, :terminating, [new_routing_number]) == arrived
}

expect "{moving}" == "query 2125550123, because the number is marked as moving between carriers"
