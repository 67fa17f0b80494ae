// Which calls are home, by the routing numbers that a switch names as its own.
import portability { Call, Decision, OwnNumbers, Place, north_america }
import ./helpers { Tables, arrived, decide, number, ported, routing_number, served }

const own_numbers = OwnNumbers.of([routing_number, "6465559999"])

fn carrying(carried: Text?) -> Call { Call { dialed: number, routing_number: carried } }

test "a call is home if it carries any of the switch's numbers, with or without the indicator" {
  call = carrying(each<Text>(routing_number, "6465559999"))
  expect Call { ..call, is_translated: each(false, true) }.is_home(own_numbers)
  expect not call.is_home(OwnNumbers.of([]))
}

fn each_padding() -> Text { " ".repeat(each(0, 1, 3)) }

test "spaces at either end of either number don't count" {
  own = OwnNumbers.of([each_padding() + routing_number + each_padding()])
  expect carrying(each_padding() + routing_number + each_padding()).is_home(own)
}

test "a switch may name its own number with spaces" {
  expect decide(ported(), :terminating, served, own: ["6465550000  "]) == arrived
}

test "all else must match exactly, whichever of the two numbers has it" {
  other = each(
    "6465550001",
    "646555000",
    "465550000",
    "06465550000",
    "64655500000",
    "646555 0000",
    "6465550000\t",
    "\t6465550000",
    "6465550000\n",
    "6465550000\u{0}",
    "6465550000\u{a0}",
    "\u{3000}6465550000",
  )

  expect not carrying(other).is_home(own_numbers)
  expect not carrying(routing_number).is_home(OwnNumbers.of([other]))
  expect carrying(other).is_home(OwnNumbers.of([other]))
}

expect not carrying("d123").is_home(OwnNumbers.of(["D123"]))

test "another switch's routing number is followed as it came, with no lookup" {
  other = each(" 6465550001 ", "646555000", "6465550000\t")
  expect decide(ported(number, other), :terminating, served, own: [routing_number, "6465559999"])
    == Decision { action: :route_to(other), reason: :already_translated }
  expect Tables.look_up never called
}

test "an own number that's empty or only spaces matches nothing" {
  call = carrying(each<Text?>(none, "", " ", "   ", routing_number))
  expect not call.is_home(OwnNumbers.of(["", "   "]))
}

test "spaces don't make a call home, even at a switch that names them" {
  expect decide(Call { dialed: number, routing_number: "   " }, own: ["", "   "])
    == Decision { action: :query(number), reason: :responsible_for_query }
}

test "dialing one of the switch's routing numbers doesn't make a call home" {
  expect not Call { dialed: routing_number }.is_home(own_numbers)
}

test "a switch can name thousands of numbers, and name one twice" {
  numbers = List.filled_by(5000, at => "646555{at.zero_pad(4)}")
  own = OwnNumbers.of(numbers + [routing_number])
  expect numbers.all(each_number => carrying(each_number).is_home(own))
  expect not carrying("6465555000").is_home(own)
}

test "a switch that names no routing numbers follows any" {
  expect decide(ported(), :terminating, served, own: [])
    == Decision { action: :route_to(routing_number), reason: :already_translated }
  expect Tables.look_up never called
}

test "a switch that leaves out its own numbers takes no call for home" {
  expect portability.decide(ported(), each(Place.all), north_america, _ => served)
    == Decision { action: :route_to(routing_number), reason: :already_translated }
}
