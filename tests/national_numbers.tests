// Only a full national number is queried. ../numbering.tests tries the lengths and digits alone.
import portability { Call, Decision, Flaw, Listing, Place, Plan }
import ./helpers {
  Tables, TablesDown, as_dialed, decide, each_listing, routing_number, tables_down,
}

test "what isn't a full national number is routed as dialed, and is never tidied into one" {
  (dialed, flaw) = each(
    ("", Flaw.too_short),
    ("911", Flaw.too_short),
    ("5550123", Flaw.too_short),
    ("12125550123", Flaw.too_long),
    ("+12125550123", Flaw.not_digits),
    ("*67", Flaw.not_digits),
    ("212-555-0123", Flaw.not_digits),
    (" 2125550123 ", Flaw.not_digits),
    (" ".repeat(10), Flaw.not_digits),
  )

  expect decide(Call { dialed }, each(Place.all), each_listing()) == as_dialed(:not_national(flaw))
}

test "another country's plan queries its own lengths, and keeps a leading zero" {
  plan = Plan { shortest: 6, longest: 11 }
  dialed = each("061234", "06123456789")
  expect decide(Call { dialed }, plan: plan).action == :query(dialed)
}

test "a plan that allows three digits makes 911 a national number" {
  plan = Plan { shortest: 3, longest: 10 }
  call = Call { dialed: "911" }
  expect decide(call, plan: plan).action == :query("911")
  expect decide(call, listing: tables_down, plan: plan) fails TablesDown { .. }
}

test "a trunk prefix is queried with its number if the plan allows that length, in an open block" {
  call = Call { dialed: "12125550123" }
  plan = Plan { shortest: 10, longest: 11 }
  expect decide(call, own: [routing_number], plan: plan)
    == Decision { action: :query("12125550123"), reason: :responsible_for_query }

  closed = Listing { is_block_open: false, is_served_here: false }
  expect decide(call, :next_to_last, closed, [routing_number], plan) == as_dialed(:block_closed)
}

test "a plan of exactly one digit queries a digit, and looks up nothing else" {
  plan = Plan { shortest: 1, longest: 1 }
  (dialed, flaw) = each(("", Flaw.too_short), ("77", Flaw.too_long), ("#", Flaw.not_digits))
  expect decide(Call { dialed }, own: [routing_number], plan: plan)
    == as_dialed(:not_national(flaw))
  expect Tables.look_up never called

  expect decide(Call { dialed: "7" }, own: [routing_number], plan: plan)
    == Decision { action: :query("7"), reason: :responsible_for_query }
}
