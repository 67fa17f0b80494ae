// Only a full national number is queried. ../numbering.tests tries the lengths and digits alone.
import portability { Call, Flaw, Place, Plan }
import ./helpers { TablesDown, as_dialed, decide, each_listing, tables_down }

test "what isn't a full national number is routed as dialed, and is never tidied into one" {
  (dialed, flaw) = each(
    ("", Flaw.too_short),
    ("911", Flaw.too_short),
    ("5550123", Flaw.too_short),
    ("12125550123", Flaw.too_long),
    ("+12125550123", Flaw.not_digits),
    ("*67", Flaw.not_digits),
    ("212-555-0123", Flaw.not_digits),
    (" 2125550123 ", Flaw.not_digits),
    (" ".repeat(10), Flaw.not_digits),
  )

  expect decide(Call { dialed }, each(Place.all), each_listing()) == as_dialed(:not_national(flaw))
}

test "another country's plan queries its own lengths, and keeps a leading zero" {
  plan = Plan { shortest: 6, longest: 11 }
  dialed = each("061234", "06123456789")
  expect decide(Call { dialed }, plan: plan).action == :query(dialed)
}

test "a plan that allows three digits makes 911 a national number" {
  plan = Plan { shortest: 3, longest: 10 }
  call = Call { dialed: "911" }
  expect decide(call, plan: plan).action == :query("911")
  expect decide(call, listing: tables_down, plan: plan) fails TablesDown { .. }
}
