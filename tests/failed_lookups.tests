// A lookup's failure reaches the caller, but only for a call that needed its answer. A home call is
// delivered instead, as home.tests shows.
import portability { Call, Listing, Place, north_america }
import ./helpers { TablesDown, decide, each_own_numbers, number, tables_down }

test "a lookup's failure reaches the caller, and no answer is guessed" {
  call = Call { dialed: number }
  expect decide(call, each(Place.all), tables_down, each_own_numbers()) fails TablesDown { .. }
}

fn broken_lookup(detail: Str) -> Listing { fail TablesDown { detail } }

test "the caller gets its lookup's own failure back, with what that holds" (detail: Text) {
  expect portability.decide(
    Call { dialed: number },
    each(Place.all),
    north_america,
    _ => broken_lookup(detail),
  ) fails TablesDown { detail }
}

test "emergency calls and translated calls get through while the tables are down" {
  call = each(Call { dialed: "911" }, Call { dialed: number, is_translated: true })
  expect decide(call, each(Place.all), tables_down).action == :route_as_dialed
}
