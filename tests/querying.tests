// Which switch queries a call that has no routing number and no indicator.
import portability { Call, Decision, Listing, Place }
import ./helpers {
  as_dialed, decide, each_own_numbers, number, queried, reserved, routing_number, served,
}

test "a number that's served elsewhere is queried by the next-to-last switch, or else by the last" {
  call = Call { dialed: number }
  expect decide(call, :upstream) == as_dialed(:left_to_later_switch)
  expect decide(call, :next_to_last) == queried
  expect decide(call, :terminating)
    == Decision { action: :query(number), reason: :arrived_unqueried }
}

test "a number that's reserved here is queried like any other, and isn't released" {
  call = Call { dialed: "2125550177" }
  expect decide(call, :upstream, reserved, own: [routing_number])
    == as_dialed(:left_to_later_switch)
  expect decide(call, :terminating, reserved, own: [routing_number])
    == Decision { action: :query("2125550177"), reason: :arrived_unqueried }
}

test "a number in a closed block isn't queried" {
  listing = Listing { is_block_open: false, is_served_here: each(false, true) }
  expect decide(Call { dialed: number }, each(Place.all), listing) == as_dialed(:block_closed)
}

// `served` leaves out `is_moving`, so this also shows that it's false unless the lookup says so.
test "a number that this switch serves isn't queried" {
  expect decide(Call { dialed: number }, each(Place.all), served, each_own_numbers())
    == as_dialed(:served_here)
}
