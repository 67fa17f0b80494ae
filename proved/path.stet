// Proves how often a call is queried on a whole path, and what its last switch is told to do. It's
// one of two models of a path. Here the switches may disagree about anything, and any lookup or
// query may fail, but nothing says who really has the line. So extend this one for a rule that has
// to hold whatever the switches do, and porting.stet for a rule about which line rings.

import ../portability { Action, Call, Listing, OwnNumbers, Place, Plan, leads_nowhere }
import ./decision { TablesDown, is_absent, is_unqueried }

// Switches needn't agree about a number or about its valid lengths, and may come in any order.
pub data PathSwitch {
  place: Place,
  plan: Plan,
  // It's none if the switch's tables are down.
  listing: Listing?,
  // If the switch queries, the registry answers.
  gets_answer: Bool,
  // The tables may have changed or gone down by the time that the answer comes.
  listing_after_answer: Listing?,
  own_numbers: OwnNumbers,
}

// How a call left its path.
pub data PathResult {
  answered_queries: Size,
  last_action: Action,
  // The position of the switch that delivered or released the call.
  ended_at: Size? = none,
}

// Passes a call along a path. A switch that's told to query records the registry's answer, and then
// decides again. One whose tables are down, or that gets no answer, passes the call on as it came.
// One that routes a home call as dialed first takes off its routing number, as README.md says.
pub fn carry(first_call: Call, path: [PathSwitch], answer: Text?) -> PathResult {
  spec is_answered = can_be_answered(first_call, path)
  spec home = find_home(first_call, path, answer)

  // Nobody pays twice for an answer. Since any switch may get one, none queries after the first
  // that does.
  claim result.answered_queries <= 1

  // Whatever the call arrives with and the registry says, it never ends up at an unused field.
  claim if result.last_action is :route_to(number) { not leads_nowhere(number) }

  // Nobody pays at all for a call that arrives translated, or one that no switch has to ask about.
  // A switch that fails doesn't stop a later one from asking.
  claim result.answered_queries == if is_answered { 1 } else { 0 }

  // A customer who has changed carriers still gets their calls. Either the call is on its way to
  // the switch that the registry named, or it has come home.
  claim if is_answered and answer is some(number) and not leads_nowhere(number) and home is none {
    result.last_action == :route_to(number)
  }

  // So does one who hasn't. Their calls are never sent anywhere else.
  claim if is_absent(first_call.routing_number) and is_absent(answer) {
    result.last_action == :route_as_dialed
  }

  // A call that arrives with a routing number ends up there, whatever the registry would say.
  claim if first_call.routing_number is some(number)
      and not leads_nowhere(number)
      and not path.is_empty()
      and home is none {
    result.last_action == :route_to(number)
  }

  // Any other call that gets no answer goes where it was dialed.
  claim if is_absent(first_call.routing_number) and result.answered_queries == 0 {
    result.last_action == :route_as_dialed
  }

  // A call ends at the first switch where it's home, if that takes its number for a national one,
  // and nowhere else. Otherwise it goes on from there as dialed. It's never left at a query.
  claim if home is some(at) {
    if path[at].plan.is_national(first_call.dialed) {
      result.ended_at == at and result.last_action is :deliver(_) | :release
    } else {
      result.ended_at is none and result.last_action == :route_as_dialed
    }
  } else {
    result.ended_at is none and result.last_action is :route_to(_) | :route_as_dialed
  }

  // There the dialed line rings, even if the tables are down, unless they say that it isn't served.
  claim if home is some(at) and path[at].plan.is_national(first_call.dialed) {
    if listing_at_home(first_call, path, at) is some(listing) and not listing.is_served_here {
      result.last_action == :release
    } else {
      result.last_action == :deliver(first_call.dialed)
    }
  }

  var call = copy first_call
  var so_far = PathResult { answered_queries: 0, last_action: :route_as_dialed }
  for at, switch in path {
    invariant so_far.answered_queries == if can_be_answered(first_call, path[..at]) { 1 } else { 0 }
    invariant if find_home(first_call, path[..at], answer) is some(earlier) {
      not path[earlier].plan.is_national(first_call.dialed)
        and (not is_unqueried(first_call) or so_far.answered_queries == 1)
    }

    invariant if find_home(first_call, path[..at], answer) is not none {
      call.is_translated and call.routing_number is none
    } else if so_far.answered_queries == 0 {
      call == first_call
    } else {
      call.is_translated and call.routing_number == answer
    }

    // Each switch routes the call by what it carries as it leaves.
    invariant if at > 0 and call.routing_number is some(number) and not leads_nowhere(number) {
      so_far.last_action == :route_to(number)
    } else {
      so_far.last_action == :route_as_dialed
    }

    so_far.last_action = switch.action_for(call, switch.listing)
    if so_far.last_action is :query(_) {
      if switch.gets_answer {
        so_far.answered_queries += 1
        call.record_answer(answer)
        so_far.last_action = switch.action_for(call, switch.listing_after_answer)
      } else {
        so_far.last_action = :route_as_dialed
      }
    }

    if so_far.last_action is :deliver(_) | :release {
      proof home_stays(first_call, path, answer, at + 1)
      return PathResult { ..so_far, ended_at: at }
    }

    if so_far.last_action is :route_as_dialed and call.is_home(switch.own_numbers) {
      call.record_answer(none)
    }
  }

  so_far
}

fn PathSwitch.action_for(self, call: Call, listing: Listing?) -> Action {
  decision = portability.decide(
    call,
    @place,
    @plan,
    _ => listing else fail TablesDown {},
    @own_numbers,
  ) catch _ {
    return :route_as_dialed
  }

  decision.action
}

// The position of the first switch that owns the call's routing number. That's the registry's
// answer from the switch that gets one onward, and otherwise the number that the call set out with.
spec fn find_home(call: Call, path: [PathSwitch], answer: Text?) -> Int? {
  claim if result is some(at) { 0 <= at < path.size }

  last = path.last() else return none
  if find_home(call, path[..path.size - 1], answer) is some(at) { return at }

  routing_number = if can_be_answered(call, path) { answer } else { call.routing_number }
  if Call { ..call, routing_number }.is_home(last.own_numbers) { path.size - 1 } else { none }
}

// Later switches don't change where a call first came home.
proof fn home_stays(call: Call, path: [PathSwitch], answer: Text?, size: Int) {
  require 0 <= size <= path.size and find_home(call, path[..size], answer) is not none

  claim find_home(call, path, answer) == find_home(call, path[..size], answer)

  if size < path.size { home_stays(call, path[..path.size - 1], answer, size) }
}

// What a switch's tables say of a call that's home there, which may be by its own query.
spec fn listing_at_home(call: Call, path: [PathSwitch], at: Int) -> Listing? {
  require 0 <= at < path.size

  if is_unqueried(call) and not can_be_answered(call, path[..at]) {
    path[at].listing_after_answer
  } else {
    path[at].listing
  }
}

// Whether nobody has queried the call, and some switch that has to will get an answer.
spec fn can_be_answered(call: Call, path: [PathSwitch]) -> Bool {
  is_unqueried(call) and path.any(switch => must_ask(switch, call.dialed) and switch.gets_answer)
}

// Whether, by this switch's plan and tables, the number is a national one in an open block, and
// either it's moving, or this is one of the last two switches and doesn't serve it.
spec fn must_ask(switch: PathSwitch, dialed: Str) -> Bool {
  switch.plan.is_national(dialed)
    and switch.listing is some(listing)
    and listing.is_block_open
    and (listing.is_moving or (switch.place != :upstream and not listing.is_served_here))
}
