// Proves the rules about one decision, whatever the lookup says. `decide` itself claims only what
// may be queried.

import ../portability { Call, Decision, Listing, OwnNumbers, Place, Plan, leads_nowhere }
import ./own_numbers { home_means_named, is_named, unpadded }

// Stands for any lookup. It may give any answer or fail, and needn't do the same twice.
pub port Tables {
  look_up(number: Str) readonly -> Listing fails TablesDown
}

pub data TablesDown {}

// The `uses` list shows that deciding has no effect of its own, beyond asking the tables.
pub fn decide_by_tables(call: Call, place: Place, plan: Plan, named: [Text]) -> Decision
    uses Tables {
  spec is_home = is_named(call.routing_number, named)
  spec may_need_query = is_unqueried(call) and plan.is_national(call.dialed)
  spec ends_here = is_home and plan.is_national(call.dialed)

  // The tables are asked once if their answer matters, and only about the dialed number.
  claim Tables.look_up.calls.size == if may_need_query or ends_here { 1 } else { 0 }
  claim before Tables.look_up(number) { number == call.dialed }
  claim fails == (not is_home and Tables.look_up failed _)

  // An emergency call goes straight through, even if the tables would fail or never answer.
  claim if call.dialed == "911"
      and (is_absent(call.routing_number) or is_home)
      and plan.shortest > 3 {
    Tables.look_up never called and succeeds and result.action == :route_as_dialed
  }

  // A number in a closed block is never queried.
  claim if succeeds and result.action is :query(_) {
    last Tables.look_up returned listing and listing.is_block_open
  }

  // The switch queries exactly when it has to.
  claim if succeeds {
    (result.action is :query(_))
      == (may_need_query
        and any Tables.look_up(_) returned listing {
          listing.is_block_open
            and (listing.is_moving or (place != :upstream and not listing.is_served_here))
        })
  }

  // The switch doesn't ring a line that a moving customer may have left, or leave that to another,
  // unless it's forbidden to ask.
  claim if succeeds and result.action is :route_as_dialed {
    every Tables.look_up(_) returned listing { not listing.is_moving or not listing.is_block_open }
  }

  // A call that carries a routing number goes there, unless it's there already.
  claim if call.routing_number is some(number) and not leads_nowhere(number) {
    succeeds
      and if is_home {
        result.action is :deliver(_) | :release | :route_as_dialed
      } else {
        result.action == :route_to(number)
      }
  }

  // No call is sent to a number that's empty or only spaces, or to one that it didn't carry.
  claim if succeeds and result.action is :route_to(number) {
    not leads_nowhere(number) and call.routing_number == number
  }

  // A switch never sends a call to itself, however either number is padded.
  claim if succeeds and result.action is :route_to(number) {
    every own in named { unpadded(own.bytes) != unpadded(number.bytes) }
  }

  // The call ends here just when it's home, and is for a full national number.
  claim if succeeds { (result.action is :deliver(_) | :release) == ends_here }

  // No call is dropped on a guess, or by a switch that it's only passing through.
  claim if succeeds and result.action is :release {
    is_home and last Tables.look_up returned listing and not listing.is_served_here
  }

  // The reason is true, and fits the action. If several are true, it's the first in README.md's
  // tables.
  claim if succeeds {
    match result.reason {
      :already_translated => result.action is :route_to(_) and call.is_translated
      :routing_number_without_indicator => result.action is :route_to(_) and not call.is_translated
      :found_not_ported => result.action is :route_as_dialed
        and call.is_translated
        and is_absent(call.routing_number)
        and plan.is_national(call.dialed)
      :not_national(flaw) => result.action is :route_as_dialed
        and (is_absent(call.routing_number) or is_home)
        and plan.find_flaw(call.dialed) == flaw
      :block_closed => result.action is :route_as_dialed
        and last Tables.look_up returned listing
        and not listing.is_block_open
      :moving =>
        result.action is :query(_) and last Tables.look_up returned listing and listing.is_moving
      :served_here => result.action is :route_as_dialed
        and last Tables.look_up returned listing
        and listing.is_block_open
        and not listing.is_moving
        and listing.is_served_here
      :left_to_later_switch => result.action is :route_as_dialed
        and place == :upstream
        and last Tables.look_up returned listing
        and listing.is_block_open
        and not listing.is_moving
        and not listing.is_served_here
      :responsible_for_query => result.action is :query(_)
        and place == :next_to_last
        and last Tables.look_up returned listing
        and not listing.is_moving
      :arrived_unqueried => result.action is :query(_)
        and place == :terminating
        and last Tables.look_up returned listing
        and not listing.is_moving
      :unchecked => result.action == :deliver(call.dialed) and ends_here and Tables.look_up failed _
      :arrived => result.action == :deliver(call.dialed)
        and ends_here
        and last Tables.look_up returned listing
        and listing.is_served_here
      :not_in_service => result.action is :release
        and ends_here
        and last Tables.look_up returned listing
        and not listing.is_served_here
        and listing.is_reserved_here
      :misrouted => result.action is :release
        and ends_here
        and last Tables.look_up returned listing
        and not listing.is_served_here
        and not listing.is_reserved_here
    }
  }

  proof home_means_named(call, named)
  portability.decide(call, place, plan, number => Tables.look_up(number), OwnNumbers.of(named))
}

// Whether the call carries nothing that would stop a query.
pub spec fn is_unqueried(call: Call) -> Bool {
  not call.is_translated and is_absent(call.routing_number)
}

pub spec fn is_absent(routing_number: Text?) -> Bool {
  if routing_number is some(number) { leads_nowhere(number) } else { true }
}
