// A routing number that's empty or only spaces counts as none.
import portability { Call, Decision, Listing, Place }
import ./helpers {
  Tables, TablesDown, as_dialed, decide, number, ported, queried, routing_number, served,
  tables_down,
}

const ten_spaces = " ".repeat(10)

test "a routing number that's empty or only spaces doesn't stop a query" {
  expect decide(Call { dialed: number, routing_number: each<Text>("", ten_spaces) }) == queried
  expect Tables.look_up.calls.size == 1
}

test "spaces with the indicator mean that the number isn't ported" {
  expect decide(ported(number, ten_spaces), :terminating) == as_dialed(:found_not_ported)
  expect Tables.look_up never called
}

test "an emergency call with a space for its routing number goes where it was dialed" {
  call = Call { dialed: "911", routing_number: " " }
  expect decide(call, :next_to_last, tables_down) == as_dialed(:not_national(:too_short))
}

test "spaces don't take a call away from the switch that serves its number" {
  call = Call { dialed: number, routing_number: "   " }
  expect decide(call, :terminating, served) == as_dialed(:served_here)
}

test "an answer of only spaces from the registry means that the number isn't ported" {
  var call = Call { dialed: number }
  expect decide(call, :next_to_last) == queried

  call.record_answer(ten_spaces)
  expect decide(call, :next_to_last) == as_dialed(:found_not_ported)
  expect decide(call, :terminating) == as_dialed(:found_not_ported)
}

test "a call that sets out with spaces is queried once, and reaches the ported customer" {
  var call = Call { dialed: number, routing_number: ten_spaces }
  expect decide(call, :upstream) == as_dialed(:left_to_later_switch)
  expect decide(call, :next_to_last) == queried

  call.record_answer(routing_number)
  expect decide(call, :terminating)
    == Decision { action: :route_to(routing_number), reason: :already_translated }
}

test "spaces don't get a call past a failed lookup, even at a switch that names them" {
  call = Call { dialed: number, routing_number: "   " }
  expect decide(Call { ..call, is_translated: true }, :next_to_last, tables_down, own: ["   "])
    == as_dialed(:found_not_ported)
  expect Tables.look_up never called

  expect decide(call, :next_to_last, tables_down, own: ["   "]) fails TablesDown { .. }
}

test "any number of spaces is decided just as no routing number is" (
  spaces: u8,
  other_dialed: Text,
  is_translated: Bool,
  listing: Listing,
) {
  call = Call { dialed: each<Text>(number, "911", other_dialed), is_translated }
  place = each(Place.all)
  expect decide(Call { ..call, routing_number: " ".repeat(spaces) }, place, listing)
    == decide(call, place, listing)
}
