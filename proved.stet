// Proves the rules about plans, those that depend on what the lookup says, and those about a whole
// call path. The package's users can't import this file.

must be proved

// This refuses a `require` in the package, which its own `must not panic` would leave to callers.
must not panic

import ./portability {
  Action, Call, Decision, Listing, OwnNumbers, Place, Plan, is_printable, leads_nowhere,
}

// No plan takes an empty number for a national one, or has no valid length at all, which would
// leave every ported number without its calls.
pub proof fn every_plan_is_usable(plan: Plan) {
  claim 1 <= plan.shortest <= plan.longest
  claim not plan.is_national("")
}

// Any other lengths make a plan.
pub fn make_plan(shortest: Int, longest: Int) -> Plan {
  require 1 <= shortest <= longest

  claim never panics

  Plan { shortest, longest }
}

// Whatever arrives makes a call, and any answer can be recorded on it. The other claims are about
// every Call, so they wouldn't notice if some setups could no longer be one.
pub fn make_answered_call(
  dialed: Str,
  routing_number: Text?,
  is_translated: Bool,
  answer: Text?,
) -> Call {
  claim never panics

  var call = Call { dialed, routing_number, is_translated }
  call.record_answer(answer)
  call
}

// A call is home just when it carries one of the numbers that the switch named.
pub proof fn home_means_named(call: Call, named: [Text]) {
  claim call.is_home(OwnNumbers.of(named)) == is_named(call.routing_number, named)

  prove every own in named { own.trim_chars(" ").bytes == unpadded(own.bytes) } by {
    trimming_unpads(own.bytes)
  }

  if call.routing_number is some(number) { trimming_unpads(number.bytes) }
}

proof fn trimming_unpads(number: [u8]) {
  claim number.trim_chars(" ") == unpadded(number)
  claim unpadded(number).is_empty() == every byte in number { byte == ' ' }

  if number.last() == ' ' {
    trimming_unpads(number[..number.size - 1])
  } else if number.first() == ' ' {
    trimming_unpads(number[1..])
  }
}

spec fn is_named(routing_number: Text?, named: [Text]) -> Bool {
  routing_number is some(number)
    and not leads_nowhere(number)
    and any own in named { unpadded(own.bytes) == unpadded(number.bytes) }
}

spec fn unpadded(number: [u8]) -> [u8] {
  if number.last() == ' ' { return unpadded(number[..number.size - 1]) }
  if number.first() == ' ' { return unpadded(number[1..]) }
  number
}

// Nothing that a neighbor sends can start a new line in a call record, or hide a part of one.
pub proof fn prints_as_one_line(decision: Decision) {
  claim is_printable("{decision.action}")
  claim is_printable("{decision}")
}

// Stands for any lookup. It may give any answer or fail, and needn't do the same twice.
pub port Tables {
  look_up(number: Str) readonly -> Listing fails TablesDown
}

pub data TablesDown {}

// The `uses` list shows that deciding has no effect of its own, beyond asking the tables.
pub fn decide_by_tables(call: Call, place: Place, plan: Plan, named: [Text]) -> Decision
    uses Tables {
  spec is_home = is_named(call.routing_number, named)
  spec may_need_query = is_unqueried(call) and plan.is_national(call.dialed)
  spec ends_here = is_home and plan.is_national(call.dialed)

  // The tables are asked once if their answer matters, and only about the dialed number.
  claim Tables.look_up.calls.size == if may_need_query or ends_here { 1 } else { 0 }
  claim before Tables.look_up(number) { number == call.dialed }
  claim fails == (not is_home and Tables.look_up failed _)

  // An emergency call goes straight through, even if the tables would fail or never answer.
  claim if call.dialed == "911"
      and (is_absent(call.routing_number) or is_home)
      and plan.shortest > 3 {
    Tables.look_up never called and succeeds and result.action == :route_as_dialed
  }

  // A number in a closed block is never queried.
  claim if succeeds and result.action is :query(_) {
    last Tables.look_up returned listing and listing.is_block_open
  }

  // The switch queries exactly when it has to.
  claim if succeeds {
    (result.action is :query(_))
      == (may_need_query
        and any Tables.look_up(_) returned listing {
          listing.is_block_open
            and (listing.is_moving or (place != :upstream and not listing.is_served_here))
        })
  }

  // The switch doesn't ring a line that a moving customer may have left, or leave that to another,
  // unless it's forbidden to ask.
  claim if succeeds and result.action is :route_as_dialed {
    every Tables.look_up(_) returned listing { not listing.is_moving or not listing.is_block_open }
  }

  // A switch never sends a call to itself, however either number is padded.
  claim if succeeds and result.action is :route_to(number) {
    every own in named { unpadded(own.bytes) != unpadded(number.bytes) }
  }

  // No call is dropped on a guess, or by a switch that it's only passing through.
  claim if succeeds and result.action is :release {
    is_home and last Tables.look_up returned listing and not listing.is_served_here
  }

  // The reason is true, and fits the action. If several are true, it's the first in README.md's
  // tables.
  claim if succeeds {
    match result.reason {
      :already_translated => result.action is :route_to(_) and call.is_translated
      :routing_number_without_indicator => result.action is :route_to(_) and not call.is_translated
      :found_not_ported => result.action is :route_as_dialed
        and call.is_translated
        and is_absent(call.routing_number)
        and plan.is_national(call.dialed)
      :not_national(flaw) => result.action is :route_as_dialed
        and (is_absent(call.routing_number) or is_home)
        and plan.find_flaw(call.dialed) == flaw
      :block_closed => result.action is :route_as_dialed
        and last Tables.look_up returned listing
        and not listing.is_block_open
      :moving =>
        result.action is :query(_) and last Tables.look_up returned listing and listing.is_moving
      :served_here => result.action is :route_as_dialed
        and last Tables.look_up returned listing
        and listing.is_block_open
        and not listing.is_moving
        and listing.is_served_here
      :left_to_later_switch => result.action is :route_as_dialed
        and place == :upstream
        and last Tables.look_up returned listing
        and listing.is_block_open
        and not listing.is_moving
        and not listing.is_served_here
      :responsible_for_query => result.action is :query(_)
        and place == :next_to_last
        and last Tables.look_up returned listing
        and not listing.is_moving
      :arrived_unqueried => result.action is :query(_)
        and place == :terminating
        and last Tables.look_up returned listing
        and not listing.is_moving
      :unchecked => result.action == :deliver(call.dialed) and ends_here and Tables.look_up failed _
      :arrived => result.action == :deliver(call.dialed)
        and ends_here
        and last Tables.look_up returned listing
        and listing.is_served_here
      :not_in_service => result.action is :release
        and ends_here
        and last Tables.look_up returned listing
        and not listing.is_served_here
        and listing.is_reserved_here
      :misrouted => result.action is :release
        and ends_here
        and last Tables.look_up returned listing
        and not listing.is_served_here
        and not listing.is_reserved_here
    }
  }

  proof home_means_named(call, named)
  portability.decide(call, place, plan, number => Tables.look_up(number), OwnNumbers.of(named))
}

spec fn is_unqueried(call: Call) -> Bool {
  not call.is_translated and is_absent(call.routing_number)
}

spec fn is_absent(routing_number: Text?) -> Bool {
  if routing_number is some(number) { leads_nowhere(number) } else { true }
}

// Switches needn't agree about a number or about its valid lengths, and may come in any order.
pub data Switch {
  place: Place,
  plan: Plan,
  // It's none if the switch's tables are down.
  listing: Listing?,
  // If the switch queries, the registry answers.
  gets_answer: Bool,
  // The tables may have changed or gone down by the time that the answer comes.
  listing_after_answer: Listing?,
  own_numbers: OwnNumbers,
}

pub data Journey {
  answered_queries: Size,
  last_action: Action,
  // The position of the switch that delivered or released the call.
  ended_at: Size? = none,
}

// Passes a call along a path. A switch that's told to query records the registry's answer, and then
// decides again. One whose tables are down, or that gets no answer, passes the call on as it came.
// One that routes a home call as dialed first takes off its routing number, as README.md says.
pub fn carry(first_call: Call, path: [Switch], answer: Text?) -> Journey {
  spec is_answered = can_be_answered(first_call, path)
  spec home = find_home(first_call, path, answer)

  // Nobody pays twice for an answer, and the call ends up routed. Since any switch may get an
  // answer, none queries after the first that does.
  claim result.answered_queries <= 1
  claim result.last_action is not :query(_)

  // Whatever the call arrives with and the registry says, it never ends up at an unused field.
  claim if result.last_action is :route_to(number) { not leads_nowhere(number) }

  // Nobody pays at all for a call that arrives translated, or one that no switch has to ask about.
  // A switch that fails doesn't stop a later one from asking.
  claim if not is_unqueried(first_call) { result.answered_queries == 0 }
  claim (result.answered_queries == 1) == is_answered

  // A customer who has changed carriers still gets their calls. Either the call is on its way to
  // the switch that the registry named, or it has come home.
  claim if is_answered and answer is some(number) and not leads_nowhere(number) and home is none {
    result.last_action == :route_to(number)
  }

  // So does one who hasn't. Their calls are never sent anywhere else.
  claim if is_absent(first_call.routing_number) and is_absent(answer) {
    result.last_action == :route_as_dialed
  }

  // A call that arrives with a routing number ends up there, whatever the registry would say.
  claim if first_call.routing_number is some(number)
      and not leads_nowhere(number)
      and not path.is_empty()
      and home is none {
    result.last_action == :route_to(number)
  }

  // Any other call that gets no answer goes where it was dialed.
  claim if is_absent(first_call.routing_number) and result.answered_queries == 0 {
    result.last_action == :route_as_dialed
  }

  // A call ends at the first switch where it's home, if that takes its number for a national one,
  // and nowhere else. Otherwise it goes on from there as dialed.
  claim if home is some(at) {
    if path[at].plan.is_national(first_call.dialed) {
      result.ended_at == at and result.last_action is :deliver(_) | :release
    } else {
      result.ended_at is none and result.last_action == :route_as_dialed
    }
  } else {
    result.ended_at is none and result.last_action is :route_to(_) | :route_as_dialed
  }

  // There the dialed line rings, even if the tables are down, unless they say that it isn't served.
  claim if home is some(at) and path[at].plan.is_national(first_call.dialed) {
    if listing_at_home(first_call, path, at) is some(listing) and not listing.is_served_here {
      result.last_action == :release
    } else {
      result.last_action == :deliver(first_call.dialed)
    }
  }

  var call = copy first_call
  var journey = Journey { answered_queries: 0, last_action: :route_as_dialed }
  for at, switch in path {
    invariant journey.answered_queries
      == if can_be_answered(first_call, path[..at]) { 1 } else { 0 }
    invariant if find_home(first_call, path[..at], answer) is some(earlier) {
      not path[earlier].plan.is_national(first_call.dialed)
        and (not is_unqueried(first_call) or journey.answered_queries == 1)
    }

    invariant if find_home(first_call, path[..at], answer) is not none {
      call.is_translated and call.routing_number is none
    } else if journey.answered_queries == 0 {
      call == first_call
    } else {
      call.is_translated and call.routing_number == answer
    }

    // Each switch routes the call by what it carries as it leaves.
    invariant if at > 0 and call.routing_number is some(number) and not leads_nowhere(number) {
      journey.last_action == :route_to(number)
    } else {
      journey.last_action == :route_as_dialed
    }

    journey.last_action = switch.action_for(call, switch.listing)
    if journey.last_action is :query(_) {
      if switch.gets_answer {
        journey.answered_queries += 1
        call.record_answer(answer)
        journey.last_action = switch.action_for(call, switch.listing_after_answer)
      } else {
        journey.last_action = :route_as_dialed
      }
    }

    if journey.last_action is :deliver(_) | :release {
      proof home_stays(first_call, path, answer, at + 1)
      return Journey { ..journey, ended_at: at }
    }

    if journey.last_action is :route_as_dialed and call.is_home(switch.own_numbers) {
      call.record_answer(none)
    }
  }

  journey
}

fn Switch.action_for(self, call: Call, listing: Listing?) -> Action {
  decision = portability.decide(
    call,
    @place,
    @plan,
    _ => listing else fail TablesDown {},
    @own_numbers,
  ) catch _ {
    return :route_as_dialed
  }

  decision.action
}

// The position of the first switch that owns the call's routing number. That's the registry's
// answer from the switch that gets one onward, and otherwise the number that the call set out with.
spec fn find_home(call: Call, path: [Switch], answer: Text?) -> Int? {
  claim if result is some(at) { 0 <= at < path.size }

  last = path.last() else return none
  if find_home(call, path[..path.size - 1], answer) is some(at) { return at }

  routing_number = if can_be_answered(call, path) { answer } else { call.routing_number }
  if Call { ..call, routing_number }.is_home(last.own_numbers) { path.size - 1 } else { none }
}

// Later switches don't change where a call first came home.
proof fn home_stays(call: Call, path: [Switch], answer: Text?, size: Int) {
  require 0 <= size <= path.size and find_home(call, path[..size], answer) is not none

  claim find_home(call, path, answer) == find_home(call, path[..size], answer)

  if size < path.size { home_stays(call, path[..path.size - 1], answer, size) }
}

// What a switch's tables say of a call that's home there, which may be by its own query.
spec fn listing_at_home(call: Call, path: [Switch], at: Int) -> Listing? {
  require 0 <= at < path.size

  if is_unqueried(call) and not can_be_answered(call, path[..at]) {
    path[at].listing_after_answer
  } else {
    path[at].listing
  }
}

// Whether nobody has queried the call, and some switch that has to will get an answer.
spec fn can_be_answered(call: Call, path: [Switch]) -> Bool {
  is_unqueried(call) and path.any(switch => must_ask(switch, call.dialed) and switch.gets_answer)
}

// Whether, by this switch's plan and tables, the number is a national one in an open block, and
// either it's moving, or this is one of the last two switches and doesn't serve it.
spec fn must_ask(switch: Switch, dialed: Str) -> Bool {
  switch.plan.is_national(dialed)
    and switch.listing is some(listing)
    and listing.is_block_open
    and (listing.is_moving or (switch.place != :upstream and not listing.is_served_here))
}
