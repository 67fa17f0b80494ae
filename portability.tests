const number = "2125550123"
const routing_number = "6465550000"

const elsewhere = Listing { is_block_open: true, is_served_here: false }

fn each_listing() -> Listing {
  Listing {
    is_block_open: each(false, true),
    is_served_here: each(false, true),
    is_moving: each(false, true),
  }
}

fn outcome(call: Call, place: Place, listing: Listing) -> (Action, Reason) {
  decision = decide(call, place, north_america, _ => listing)
  (decision.action, decision.reason)
}

test "a number that may have moved is queried by the next-to-last switch, or else by the last" {
  call = Call { dialed: number }
  expect outcome(call, :upstream, elsewhere) == (:route_as_dialed, :left_to_later_switch)
  expect outcome(call, :next_to_last, elsewhere) == (:query(number), :responsible_for_query)
  expect outcome(call, :terminating, elsewhere) == (:query(number), :arrived_unqueried)
}

test "a translated call goes to its routing number, whatever the switch and its tables" {
  call = Call { dialed: each(number, "911", ""), routing_number, is_translated: true }
  expect outcome(call, each(Place.all), each_listing())
    == (:route_to(routing_number), :already_translated)
}

test "a routing number is followed even without the indicator" {
  expect outcome(Call { dialed: number, routing_number }, each(Place.all), each_listing())
    == (:route_to(routing_number), :routing_number_without_indicator)
}

test "a routing number needn't look like a national number" {
  call = Call { dialed: number, routing_number: "D123", is_translated: true }
  expect outcome(call, :next_to_last, elsewhere) == (:route_to("D123"), :already_translated)
}

// The lookup goes through a port, so that a test can count its calls.
port Tables {
  look_up(dialed: Str) readonly -> Listing
}

type FakeTables {}

FakeTables is Tables {
  fn look_up(self, dialed: Str) -> Listing {
    Listing { is_block_open: dialed.starts_with("212555"), is_served_here: dialed == "2125550188" }
  }
}

with Tables = FakeTables {}

fn outcome_by_tables(call: Call, place: Place) -> (Action, Reason) {
  decision = decide(call, place, north_america, dialed => Tables.look_up(dialed))
  (decision.action, decision.reason)
}

const ten_spaces = " ".repeat(10)

test "a routing number of only spaces doesn't stop a query" {
  expect outcome_by_tables(Call { dialed: number, routing_number: ten_spaces }, :next_to_last)
    == (:query(number), :responsible_for_query)
  expect Tables.look_up.calls.size == 1
}

test "spaces with the indicator mean that the number isn't ported" {
  call = Call { dialed: number, routing_number: ten_spaces, is_translated: true }
  expect outcome_by_tables(call, :terminating) == (:route_as_dialed, :found_not_ported)
  expect Tables.look_up.calls.size == 0
}

test "an emergency call with a space for its routing number goes where it was dialed" {
  call = Call { dialed: "911", routing_number: " " }
  expect decide(call, :next_to_last, north_america, broken_lookup)
    == Decision { action: :route_as_dialed, reason: :not_national(:too_short) }
}

test "spaces don't take a call away from the switch that serves its number" {
  expect outcome_by_tables(Call { dialed: "2125550188", routing_number: "   " }, :terminating)
    == (:route_as_dialed, :served_here)
}

test "an answer of only spaces from the registry means that the number isn't ported" {
  var call = Call { dialed: number }
  expect outcome_by_tables(call, :next_to_last) == (:query(number), :responsible_for_query)

  call.record_answer(ten_spaces)
  expect outcome_by_tables(call, :next_to_last) == (:route_as_dialed, :found_not_ported)
  expect outcome_by_tables(call, :terminating) == (:route_as_dialed, :found_not_ported)
}

test "a call that sets out with spaces is queried once, and reaches the ported customer" {
  var call = Call { dialed: number, routing_number: ten_spaces }
  expect outcome_by_tables(call, :upstream) == (:route_as_dialed, :left_to_later_switch)
  expect outcome_by_tables(call, :next_to_last) == (:query(number), :responsible_for_query)

  call.record_answer(routing_number)
  expect outcome_by_tables(call, :terminating) == (:route_to(routing_number), :already_translated)
}

test "any number of spaces is decided just as no routing number is" (
  spaces: u8,
  other_dialed: Text,
  is_translated: Bool,
  listing: Listing,
) {
  call = Call { dialed: each<Text>(number, "911", other_dialed), is_translated }
  place = each(Place.all)
  expect outcome(Call { ..call, routing_number: " ".repeat(spaces) }, place, listing)
    == outcome(call, place, listing)
}

test "a routing number keeps the spaces around it" {
  call = Call { dialed: number, routing_number: " 6465550000 ", is_translated: true }
  expect outcome_by_tables(call, :terminating) == (:route_to(" 6465550000 "), :already_translated)
}

test "any filler but spaces is followed as it came" {
  filler = each("0000000000", "\t", " \t ", "\n", "\u{0}", "\u{a0}", "\u{3000}")
  expect outcome_by_tables(Call { dialed: number, routing_number: filler }, :next_to_last)
    == (:route_to(filler), :routing_number_without_indicator)
}

test "a plan that allows three digits makes 911 a national number" {
  plan = Plan { shortest: 3, longest: 10 }
  expect decide(Call { dialed: "911" }, :next_to_last, plan, _ => elsewhere).action == :query("911")
  expect decide(Call { dialed: "911" }, :next_to_last, plan, broken_lookup) fails TableDown {}
}

test "a number that was found not to be ported isn't queried again" {
  (dialed, reason) =
    each((number, Reason.found_not_ported), ("911", Reason.not_national(:too_short)))
  call = Call { dialed, routing_number: each(none, some("")), is_translated: true }
  expect outcome(call, each(Place.all), each_listing()) == (:route_as_dialed, reason)
}

test "a switch whose plan allows 911 can only take the indicator at its word" {
  call = Call { dialed: "911", is_translated: true }
  expect decide(call, each(Place.all), Plan { shortest: 3, longest: 10 }, broken_lookup)
    == Decision { action: :route_as_dialed, reason: :found_not_ported }
}

test "once the registry's answer is recorded, every switch follows it" {
  (answer, action) =
    each<(Text?, Action)>((routing_number, :route_to(routing_number)), (none, :route_as_dialed))

  var call = Call { dialed: number }
  call.record_answer(answer)
  expect call.dialed == number
  expect decide(call, each(Place.all), north_america, _ => elsewhere).action == action
}

test "an empty routing number doesn't stop a query" {
  expect outcome(Call { dialed: number, routing_number: "" }, :next_to_last, elsewhere)
    == (:query(number), :responsible_for_query)
}

test "a number in a closed block isn't queried" {
  listing = Listing { is_block_open: false, is_served_here: each(false, true) }
  expect outcome(Call { dialed: number }, each(Place.all), listing)
    == (:route_as_dialed, :block_closed)
}

test "a number that this switch serves isn't queried" {
  listing = Listing { is_block_open: true, is_served_here: true }
  expect outcome(Call { dialed: number }, each(Place.all), listing)
    == (:route_as_dialed, :served_here)
}

test "what isn't a full national number is routed as dialed, and is never tidied into one" {
  (dialed, flaw) = each(
    ("", Flaw.too_short),
    ("911", Flaw.too_short),
    ("5550123", Flaw.too_short),
    ("12125550123", Flaw.too_long),
    ("+12125550123", Flaw.not_digits),
    ("212-555-0123", Flaw.not_digits),
    (" 2125550123 ", Flaw.not_digits),
    (ten_spaces, Flaw.not_digits),
  )

  expect outcome(Call { dialed }, each(Place.all), each_listing())
    == (:route_as_dialed, :not_national(flaw))
}

test "another country's plan queries its own lengths, and keeps a leading zero" {
  plan = Plan { shortest: 6, longest: 11 }
  dialed = each("061234", "06123456789")
  expect decide(Call { dialed }, :next_to_last, plan, _ => elsewhere).action == :query(dialed)
}

data TableDown {}

fn broken_lookup(_number: Str) -> Listing { fail TableDown {} }

test "a lookup's failure reaches the caller, and no answer is guessed" {
  expect decide(
    Call { dialed: number },
    each(Place.all),
    north_america,
    broken_lookup,
  ) fails TableDown {}
}

test "emergency calls and translated calls get through while the tables are down" {
  call = each(Call { dialed: "911" }, Call { dialed: number, is_translated: true })
  expect decide(call, each(Place.all), north_america, broken_lookup).action == :route_as_dialed
}

test "a decision prints as its action and its reason" {
  (call, text) = each(
    (
      Call { dialed: number },
      "query 2125550123, because the call reached its last switch without a query",
    ),
    (
      Call { dialed: number, routing_number },
      "route to 6465550000, because a routing number came without the indicator",
    ),
    (Call { dialed: "*67" }, "route as dialed, because the number isn't all digits"),
    (
      Call { dialed: "911" },
      "route as dialed, because the number is shorter than a national number",
    ),
    (
      Call { dialed: "12125550123" },
      "route as dialed, because the number is longer than a national number",
    ),
  )

  decision = decide(call, :terminating, north_america, _ => elsewhere)
  expect "{decision}" == text
}

expect "{Reason.served_here}" == "this switch serves the number"

const own_numbers = OwnNumbers.of([routing_number, "6465559999"])

fn carrying(carried: Text?) -> Call { Call { dialed: number, routing_number: carried } }

test "a call is home if it carries any of the switch's numbers, with or without the indicator" {
  call = carrying(each<Text>(routing_number, "6465559999"))
  expect Call { ..call, is_translated: each(false, true) }.is_home(own_numbers)
  expect not call.is_home(OwnNumbers.of([]))
}

fn each_padding() -> Text { " ".repeat(each(0, 1, 3)) }

test "spaces at either end of either number don't count" {
  own = OwnNumbers.of([each_padding() + routing_number + each_padding()])
  expect carrying(each_padding() + routing_number + each_padding()).is_home(own)
}

test "all else must match exactly, whichever of the two numbers has it" {
  other = each(
    "6465550001",
    "646555000",
    "465550000",
    "06465550000",
    "64655500000",
    "646555 0000",
    "6465550000\t",
    "\t6465550000",
    "6465550000\n",
    "6465550000\u{0}",
    "6465550000\u{a0}",
    "\u{3000}6465550000",
  )

  expect not carrying(other).is_home(own_numbers)
  expect not carrying(routing_number).is_home(OwnNumbers.of([other]))
  expect carrying(other).is_home(OwnNumbers.of([other]))
}

expect not carrying("d123").is_home(OwnNumbers.of(["D123"]))

test "an own number that's empty or only spaces matches nothing" {
  call = carrying(each<Text?>(none, "", " ", "   ", routing_number))
  expect not call.is_home(OwnNumbers.of(["", "   "]))
}

test "dialing one of the switch's routing numbers doesn't make a call home" {
  expect not Call { dialed: routing_number }.is_home(own_numbers)
}

test "a switch can name thousands of numbers, and name one twice" {
  numbers = List.filled_by(5000, at => "646555{at.zero_pad(4)}")
  own = OwnNumbers.of(numbers + [routing_number])
  expect numbers.all(each_number => carrying(each_number).is_home(own))
  expect not carrying("6465555000").is_home(own)
}
