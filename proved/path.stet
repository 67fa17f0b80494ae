// Proves the rules about a whole call path.

import ../portability { Action, Call, Listing, OwnNumbers, Place, Plan, leads_nowhere }
import ./decision { TablesDown, is_absent, is_unqueried }

// Switches needn't agree about a number or about its valid lengths, and may come in any order.
pub data Switch {
  place: Place,
  plan: Plan,
  // It's none if the switch's tables are down.
  listing: Listing?,
  // If the switch queries, the registry answers.
  gets_answer: Bool,
  // The tables may have changed or gone down by the time that the answer comes.
  listing_after_answer: Listing?,
  own_numbers: OwnNumbers,
}

pub data Journey {
  answered_queries: Size,
  last_action: Action,
  // The position of the switch that delivered or released the call.
  ended_at: Size? = none,
}

// Passes a call along a path. A switch that's told to query records the registry's answer, and then
// decides again. One whose tables are down, or that gets no answer, passes the call on as it came.
// One that routes a home call as dialed first takes off its routing number, as README.md says.
pub fn carry(first_call: Call, path: [Switch], answer: Text?) -> Journey {
  spec is_answered = can_be_answered(first_call, path)
  spec home = find_home(first_call, path, answer)

  // Nobody pays twice for an answer, and the call ends up routed. Since any switch may get an
  // answer, none queries after the first that does.
  claim result.answered_queries <= 1
  claim result.last_action is not :query(_)

  // Whatever the call arrives with and the registry says, it never ends up at an unused field.
  claim if result.last_action is :route_to(number) { not leads_nowhere(number) }

  // Nobody pays at all for a call that arrives translated, or one that no switch has to ask about.
  // A switch that fails doesn't stop a later one from asking.
  claim if not is_unqueried(first_call) { result.answered_queries == 0 }
  claim (result.answered_queries == 1) == is_answered

  // A customer who has changed carriers still gets their calls. Either the call is on its way to
  // the switch that the registry named, or it has come home.
  claim if is_answered and answer is some(number) and not leads_nowhere(number) and home is none {
    result.last_action == :route_to(number)
  }

  // So does one who hasn't. Their calls are never sent anywhere else.
  claim if is_absent(first_call.routing_number) and is_absent(answer) {
    result.last_action == :route_as_dialed
  }

  // A call that arrives with a routing number ends up there, whatever the registry would say.
  claim if first_call.routing_number is some(number)
      and not leads_nowhere(number)
      and not path.is_empty()
      and home is none {
    result.last_action == :route_to(number)
  }

  // Any other call that gets no answer goes where it was dialed.
  claim if is_absent(first_call.routing_number) and result.answered_queries == 0 {
    result.last_action == :route_as_dialed
  }

  // A call ends at the first switch where it's home, if that takes its number for a national one,
  // and nowhere else. Otherwise it goes on from there as dialed.
  claim if home is some(at) {
    if path[at].plan.is_national(first_call.dialed) {
      result.ended_at == at and result.last_action is :deliver(_) | :release
    } else {
      result.ended_at is none and result.last_action == :route_as_dialed
    }
  } else {
    result.ended_at is none and result.last_action is :route_to(_) | :route_as_dialed
  }

  // There the dialed line rings, even if the tables are down, unless they say that it isn't served.
  claim if home is some(at) and path[at].plan.is_national(first_call.dialed) {
    if listing_at_home(first_call, path, at) is some(listing) and not listing.is_served_here {
      result.last_action == :release
    } else {
      result.last_action == :deliver(first_call.dialed)
    }
  }

  var call = copy first_call
  var journey = Journey { answered_queries: 0, last_action: :route_as_dialed }
  for at, switch in path {
    invariant journey.answered_queries
      == if can_be_answered(first_call, path[..at]) { 1 } else { 0 }
    invariant if find_home(first_call, path[..at], answer) is some(earlier) {
      not path[earlier].plan.is_national(first_call.dialed)
        and (not is_unqueried(first_call) or journey.answered_queries == 1)
    }

    invariant if find_home(first_call, path[..at], answer) is not none {
      call.is_translated and call.routing_number is none
    } else if journey.answered_queries == 0 {
      call == first_call
    } else {
      call.is_translated and call.routing_number == answer
    }

    // Each switch routes the call by what it carries as it leaves.
    invariant if at > 0 and call.routing_number is some(number) and not leads_nowhere(number) {
      journey.last_action == :route_to(number)
    } else {
      journey.last_action == :route_as_dialed
    }

    journey.last_action = switch.action_for(call, switch.listing)
    if journey.last_action is :query(_) {
      if switch.gets_answer {
        journey.answered_queries += 1
        call.record_answer(answer)
        journey.last_action = switch.action_for(call, switch.listing_after_answer)
      } else {
        journey.last_action = :route_as_dialed
      }
    }

    if journey.last_action is :deliver(_) | :release {
      proof home_stays(first_call, path, answer, at + 1)
      return Journey { ..journey, ended_at: at }
    }

    if journey.last_action is :route_as_dialed and call.is_home(switch.own_numbers) {
      call.record_answer(none)
    }
  }

  journey
}

fn Switch.action_for(self, call: Call, listing: Listing?) -> Action {
  decision = portability.decide(
    call,
    @place,
    @plan,
    _ => listing else fail TablesDown {},
    @own_numbers,
  ) catch _ {
    return :route_as_dialed
  }

  decision.action
}

// The position of the first switch that owns the call's routing number. That's the registry's
// answer from the switch that gets one onward, and otherwise the number that the call set out with.
spec fn find_home(call: Call, path: [Switch], answer: Text?) -> Int? {
  claim if result is some(at) { 0 <= at < path.size }

  last = path.last() else return none
  if find_home(call, path[..path.size - 1], answer) is some(at) { return at }

  routing_number = if can_be_answered(call, path) { answer } else { call.routing_number }
  if Call { ..call, routing_number }.is_home(last.own_numbers) { path.size - 1 } else { none }
}

// Later switches don't change where a call first came home.
proof fn home_stays(call: Call, path: [Switch], answer: Text?, size: Int) {
  require 0 <= size <= path.size and find_home(call, path[..size], answer) is not none

  claim find_home(call, path, answer) == find_home(call, path[..size], answer)

  if size < path.size { home_stays(call, path[..path.size - 1], answer, size) }
}

// What a switch's tables say of a call that's home there, which may be by its own query.
spec fn listing_at_home(call: Call, path: [Switch], at: Int) -> Listing? {
  require 0 <= at < path.size

  if is_unqueried(call) and not can_be_answered(call, path[..at]) {
    path[at].listing_after_answer
  } else {
    path[at].listing
  }
}

// Whether nobody has queried the call, and some switch that has to will get an answer.
spec fn can_be_answered(call: Call, path: [Switch]) -> Bool {
  is_unqueried(call) and path.any(switch => must_ask(switch, call.dialed) and switch.gets_answer)
}

// Whether, by this switch's plan and tables, the number is a national one in an open block, and
// either it's moving, or this is one of the last two switches and doesn't serve it.
spec fn must_ask(switch: Switch, dialed: Str) -> Bool {
  switch.plan.is_national(dialed)
    and switch.listing is some(listing)
    and listing.is_block_open
    and (listing.is_moving or (switch.place != :upstream and not listing.is_served_here))
}
