// Proves the rules that depend on what the lookup says. The package's users can't import this file.
import ./portability { Call, Decision, Listing, Place, Plan }

// Stands for any lookup. It may give any answer or fail, and needn't do the same twice.
pub port Tables {
  look_up(number: Str) readonly -> Listing fails TablesDown
}

pub data TablesDown {}

pub fn decide_by_tables(call: Call, place: Place, plan: Plan) -> Decision {
  spec needs_lookup = is_unqueried(call) and plan.is_national(call.dialed)

  // The tables are asked once if their answer matters, and only about the dialed number.
  claim Tables.look_up.calls.size == if needs_lookup { 1 } else { 0 }
  claim before Tables.look_up(number) { number == call.dialed }
  claim fails == (Tables.look_up failed _)

  // A number in a closed block is never queried.
  claim if succeeds and result.action is :query(_) {
    last Tables.look_up returned listing and listing.is_block_open
  }

  // The switch queries exactly when it has to.
  claim if succeeds {
    (result.action is :query(_))
      == (needs_lookup
        and place != :upstream
        and any Tables.look_up(_) returned listing {
          listing.is_block_open and not listing.is_served_here
        })
  }

  // The reason is true, and fits the action.
  claim if succeeds {
    match result.reason {
      :already_translated => result.action is :route_to(_) and call.is_translated
      :routing_number_without_indicator => result.action is :route_to(_) and not call.is_translated
      :found_not_ported => result.action is :route_as_dialed and call.is_translated
      :not_national(flaw) =>
        result.action is :route_as_dialed and plan.find_flaw(call.dialed) == flaw
      :block_closed => result.action is :route_as_dialed
        and last Tables.look_up returned listing
        and not listing.is_block_open
      :served_here => result.action is :route_as_dialed
        and last Tables.look_up returned listing
        and listing.is_served_here
      :left_to_later_switch => result.action is :route_as_dialed
        and place == :upstream
        and last Tables.look_up returned listing
        and listing.is_block_open
        and not listing.is_served_here
      :responsible_for_query => result.action is :query(_) and place == :next_to_last
      :arrived_unqueried => result.action is :query(_) and place == :terminating
    }
  }

  portability.decide(call, place, plan, number => Tables.look_up(number))
}

spec fn is_unqueried(call: Call) -> Bool {
  not call.is_translated and (call.routing_number is none or call.routing_number == "")
}
