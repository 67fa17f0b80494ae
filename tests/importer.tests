// An importer can make and read each of the package's types, with no help from helpers.tests.
import portability { Action, Call, Decision, Flaw, Listing, Place, Plan, Reason }

const open_blocks: Set<Text> = Set.of(["212555"])

fn look_up(number: Str) -> Listing {
  Listing { is_block_open: open_blocks.has(number.first_bytes(6)), is_served_here: false }
}

test "an importer can make a plan of its own, and read each part of a decision" {
  plan = Plan { shortest: 9, longest: 10 }
  expect (plan.shortest, plan.longest) == (9, 10)

  (dialed, action, reason) = each(
    ("212555012", Action.query("212555012"), Reason.responsible_for_query),
    ("907555010", Action.route_as_dialed, Reason.block_closed),
    ("21255501", Action.route_as_dialed, Reason.not_national(Flaw.too_short)),
  )

  expect portability.decide(Call { dialed }, Place.next_to_last, plan, look_up)
    == Decision { action, reason }
}

test "an importer can read what it has to pass on to the next switch" {
  var call = Call { dialed: "2125550123" }
  call.record_answer("6465550000")
  expect call == Call { dialed: "2125550123", routing_number: "6465550000", is_translated: true }
}
