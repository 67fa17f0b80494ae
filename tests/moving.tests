// A number whose customer is changing carriers is queried, even by a switch that serves it.
import portability { Action, Call, Decision, Listing, Place, Reason }
import ./helpers { Tables, arrived, as_dialed, decide, elsewhere, number, reserved, served }

const old_routing_number = "2125550000"
const new_routing_number = "6465550000"

fn marked(listing: Listing) -> Listing { Listing { ..listing, is_moving: true } }

const moving = Decision { action: :query(number), reason: :moving }

const to_new_switch = Decision {
  action: :route_to(new_routing_number),
  reason: :already_translated,
}

test "the old switch queries a moving number that it still serves, at any place" {
  call = Call { dialed: number, routing_number: each<Text?>(none, "", "   ") }
  expect decide(call, each(Place.all), marked(served), own: [old_routing_number]) == moving
  expect Tables.look_up.calls.size == 1
}

test "another switch queries a moving number at any place, whether or not it's reserved there" {
  listing = marked(each(elsewhere, reserved))
  expect decide(Call { dialed: number }, each(Place.all), listing) == moving
}

test "the answer is followed, and a number that's still marked isn't queried again" {
  (answer, decision) = each<(Text?, Decision)>(
    (new_routing_number, to_new_switch),
    (none, as_dialed(:found_not_ported)),
  )

  place = each(Place.all)
  var call = Call { dialed: number }
  expect decide(call, place, marked(served), own: [old_routing_number]) == moving

  call.record_answer(answer)
  expect decide(call, place, marked(served), own: [old_routing_number]) == decision
  expect Tables.look_up.calls.size == 1
}

test "a customer who once ported in to the old switch gets their calls there until they leave" {
  place = each(Place.all)
  var call = Call { dialed: number }
  expect decide(call, place, marked(served), own: [old_routing_number]) == moving

  call.record_answer(old_routing_number)
  expect decide(call, place, marked(served), own: [old_routing_number]) == arrived
}

test "a switch that marks a number is sent to itself, unless it names the registry's answer" {
  (own, decision) = each<(List<Text>, Decision)>(
    (["6465550000"], Decision { action: :route_to("6465559999"), reason: :already_translated }),
    (["6465550000", "6465559999"], arrived),
  )

  var call = Call { dialed: number }
  expect decide(call, :next_to_last, marked(served), own) == moving

  call.record_answer("6465559999")
  expect decide(call, :next_to_last, marked(served), own) == decision
}

test "a moving number in a closed block isn't queried" {
  listing = Listing { is_block_open: false, is_served_here: each(false, true), is_moving: true }
  expect decide(Call { dialed: number }, each(Place.all), listing) == as_dialed(:block_closed)
}

test "a home call to a moving number is delivered or released, and isn't queried" {
  (listing, action, reason) = each(
    (served, Action.deliver(number), Reason.arrived),
    (reserved, Action.release, Reason.not_in_service),
    (elsewhere, Action.release, Reason.misrouted),
  )

  call = Call {
    dialed: number,
    routing_number: new_routing_number,
    is_translated: each(false, true),
  }

  expect decide(call, each(Place.all), marked(listing), own: [new_routing_number])
    == Decision { action, reason }
}

test "a call from the old switch is queried once, and is delivered at the new one" {
  var call = Call { dialed: number }
  expect decide(call, :upstream, marked(served), own: [old_routing_number]) == moving

  call.record_answer(new_routing_number)
  expect decide(call, :upstream, marked(served), own: [old_routing_number]) == to_new_switch
  expect decide(call, :next_to_last, elsewhere, own: ["3125550000"]) == to_new_switch
  expect decide(call, :terminating, served, own: [new_routing_number]) == arrived
}
