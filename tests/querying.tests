// Decides calls that aren't home, and says which calls are.
import portability {
  Action, Call, Decision, Flaw, Listing, OwnNumbers, Place, Plan, Reason, north_america,
}
import ./helpers {
  Tables, TablesDown, as_dialed, decide, each_listing, elsewhere, number, ported, queried,
  routing_number, served, tables_down,
}

test "a number that may have moved is queried by the next-to-last switch, or else by the last" {
  call = Call { dialed: number }
  expect decide(call, :upstream) == as_dialed(:left_to_later_switch)
  expect decide(call, :next_to_last) == queried
  expect decide(call, :terminating)
    == Decision { action: :query(number), reason: :arrived_unqueried }
}

test "a translated call goes to its routing number, whatever the switch and its tables" {
  expect decide(ported(each(number, "911", "")), each(Place.all), each_listing())
    == Decision { action: :route_to(routing_number), reason: :already_translated }
}

test "a routing number is followed even without the indicator" {
  expect decide(Call { dialed: number, routing_number }, each(Place.all), each_listing())
    == Decision { action: :route_to(routing_number), reason: :routing_number_without_indicator }
}

test "a routing number needn't look like a national number" {
  expect decide(ported(number, "D123"))
    == Decision { action: :route_to("D123"), reason: :already_translated }
}

const ten_spaces = " ".repeat(10)

test "a routing number of only spaces doesn't stop a query" {
  expect decide(Call { dialed: number, routing_number: ten_spaces }) == queried
  expect Tables.look_up.calls.size == 1
}

test "spaces with the indicator mean that the number isn't ported" {
  expect decide(ported(number, ten_spaces), :terminating) == as_dialed(:found_not_ported)
  expect Tables.look_up never called
}

test "an emergency call with a space for its routing number goes where it was dialed" {
  call = Call { dialed: "911", routing_number: " " }
  expect decide(call, :next_to_last, tables_down) == as_dialed(:not_national(:too_short))
}

test "spaces don't take a call away from the switch that serves its number" {
  call = Call { dialed: number, routing_number: "   " }
  expect decide(call, :terminating, served) == as_dialed(:served_here)
}

test "an answer of only spaces from the registry means that the number isn't ported" {
  var call = Call { dialed: number }
  expect decide(call, :next_to_last) == queried

  call.record_answer(ten_spaces)
  expect decide(call, :next_to_last) == as_dialed(:found_not_ported)
  expect decide(call, :terminating) == as_dialed(:found_not_ported)
}

test "a call that sets out with spaces is queried once, and reaches the ported customer" {
  var call = Call { dialed: number, routing_number: ten_spaces }
  expect decide(call, :upstream) == as_dialed(:left_to_later_switch)
  expect decide(call, :next_to_last) == queried

  call.record_answer(routing_number)
  expect decide(call, :terminating)
    == Decision { action: :route_to(routing_number), reason: :already_translated }
}

test "any number of spaces is decided just as no routing number is" (
  spaces: u8,
  other_dialed: Text,
  is_translated: Bool,
  listing: Listing,
) {
  call = Call { dialed: each<Text>(number, "911", other_dialed), is_translated }
  place = each(Place.all)
  expect decide(Call { ..call, routing_number: " ".repeat(spaces) }, place, listing)
    == decide(call, place, listing)
}

test "a routing number keeps the spaces around it" {
  expect decide(ported(number, " 6465550000 "), :terminating)
    == Decision { action: :route_to(" 6465550000 "), reason: :already_translated }
}

test "any filler but spaces is followed as it came" {
  filler = each("0000000000", "\t", " \t ", "\n", "\u{0}", "\u{a0}", "\u{3000}")
  expect decide(Call { dialed: number, routing_number: filler })
    == Decision { action: :route_to(filler), reason: :routing_number_without_indicator }
}

const three_to_ten = Plan { shortest: 3, longest: 10 }

test "a plan that allows three digits makes 911 a national number" {
  call = Call { dialed: "911" }
  expect decide(call, plan: three_to_ten).action == :query("911")
  expect decide(call, listing: tables_down, plan: three_to_ten) fails TablesDown { .. }
}

test "a number that was found not to be ported isn't queried again" {
  (dialed, reason) =
    each((number, Reason.found_not_ported), ("911", Reason.not_national(:too_short)))
  call = Call { dialed, routing_number: each(none, some("")), is_translated: true }
  expect decide(call, each(Place.all), each_listing()) == as_dialed(reason)
}

test "a switch whose plan allows 911 can only take the indicator at its word" {
  call = Call { dialed: "911", is_translated: true }
  expect decide(call, each(Place.all), tables_down, plan: three_to_ten)
    == as_dialed(:found_not_ported)
}

test "once the registry's answer is recorded, every switch follows it" {
  (answer, action) =
    each<(Text?, Action)>((routing_number, :route_to(routing_number)), (none, :route_as_dialed))

  var call = Call { dialed: number }
  call.record_answer(answer)
  expect call.dialed == number
  expect decide(call, each(Place.all)).action == action
}

test "an empty routing number doesn't stop a query" {
  expect decide(Call { dialed: number, routing_number: "" }) == queried
}

test "a number in a closed block isn't queried" {
  listing = Listing { is_block_open: false, is_served_here: each(false, true) }
  expect decide(Call { dialed: number }, each(Place.all), listing) == as_dialed(:block_closed)
}

test "a number that this switch serves isn't queried" {
  expect decide(Call { dialed: number }, each(Place.all), served) == as_dialed(:served_here)
}

test "what isn't a full national number is routed as dialed, and is never tidied into one" {
  (dialed, flaw) = each(
    ("", Flaw.too_short),
    ("911", Flaw.too_short),
    ("5550123", Flaw.too_short),
    ("12125550123", Flaw.too_long),
    ("+12125550123", Flaw.not_digits),
    ("212-555-0123", Flaw.not_digits),
    (" 2125550123 ", Flaw.not_digits),
    (" ".repeat(10), Flaw.not_digits),
  )

  expect decide(Call { dialed }, each(Place.all), each_listing()) == as_dialed(:not_national(flaw))
}

test "another country's plan queries its own lengths, and keeps a leading zero" {
  plan = Plan { shortest: 6, longest: 11 }
  dialed = each("061234", "06123456789")
  expect decide(Call { dialed }, plan: plan).action == :query(dialed)
}

test "a lookup's failure reaches the caller, and no answer is guessed" {
  expect decide(Call { dialed: number }, each(Place.all), tables_down) fails TablesDown { .. }
}

test "emergency calls and translated calls get through while the tables are down" {
  call = each(Call { dialed: "911" }, Call { dialed: number, is_translated: true })
  expect decide(call, each(Place.all), tables_down).action == :route_as_dialed
}

test "a decision prints as its action and its reason" {
  (call, text) = each(
    (
      Call { dialed: number },
      "query 2125550123, because the call reached its last switch without a query",
    ),
    (
      Call { dialed: number, routing_number },
      "route to 6465550000, because a routing number came without the indicator",
    ),
    (Call { dialed: "*67" }, "route as dialed, because the number isn't all digits"),
    (
      Call { dialed: "911" },
      "route as dialed, because the number is shorter than a national number",
    ),
    (
      Call { dialed: "12125550123" },
      "route as dialed, because the number is longer than a national number",
    ),
  )

  decision = decide(call, :terminating)
  expect "{decision}" == text
}

expect "{Reason.served_here}" == "this switch serves the number"

const own_numbers = OwnNumbers.of([routing_number, "6465559999"])

fn carrying(carried: Text?) -> Call { Call { dialed: number, routing_number: carried } }

test "a call is home if it carries any of the switch's numbers, with or without the indicator" {
  call = carrying(each<Text>(routing_number, "6465559999"))
  expect Call { ..call, is_translated: each(false, true) }.is_home(own_numbers)
  expect not call.is_home(OwnNumbers.of([]))
}

fn each_padding() -> Text { " ".repeat(each(0, 1, 3)) }

test "spaces at either end of either number don't count" {
  own = OwnNumbers.of([each_padding() + routing_number + each_padding()])
  expect carrying(each_padding() + routing_number + each_padding()).is_home(own)
}

test "all else must match exactly, whichever of the two numbers has it" {
  other = each(
    "6465550001",
    "646555000",
    "465550000",
    "06465550000",
    "64655500000",
    "646555 0000",
    "6465550000\t",
    "\t6465550000",
    "6465550000\n",
    "6465550000\u{0}",
    "6465550000\u{a0}",
    "\u{3000}6465550000",
  )

  expect not carrying(other).is_home(own_numbers)
  expect not carrying(routing_number).is_home(OwnNumbers.of([other]))
  expect carrying(other).is_home(OwnNumbers.of([other]))
}

expect not carrying("d123").is_home(OwnNumbers.of(["D123"]))

test "an own number that's empty or only spaces matches nothing" {
  call = carrying(each<Text?>(none, "", " ", "   ", routing_number))
  expect not call.is_home(OwnNumbers.of(["", "   "]))
}

test "dialing one of the switch's routing numbers doesn't make a call home" {
  expect not Call { dialed: routing_number }.is_home(own_numbers)
}

test "a switch can name thousands of numbers, and name one twice" {
  numbers = List.filled_by(5000, at => "646555{at.zero_pad(4)}")
  own = OwnNumbers.of(numbers + [routing_number])
  expect numbers.all(each_number => carrying(each_number).is_home(own))
  expect not carrying("6465555000").is_home(own)
}

test "a switch that leaves out its own numbers takes no call for home" {
  expect portability.decide(ported(), each(Place.all), north_america, _ => served)
    == Decision { action: :route_to(routing_number), reason: :already_translated }
}
