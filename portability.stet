// Decides whether a telephone switch must query the number portability registry for a call.
// The decision comes first, then the types that it takes, and then those that it gives.

pub module

must be proved
must not panic
must terminate

import ./numbering

part printing

// Decides what this switch should do with a call. It calls look_up at most once, with the dialed
// number, and only if that's a full national number, and the call either is home (see `is_home`) or
// has no routing number and no indicator. It fails only if look_up does, and never for a home call.
//
// If a home call is routed as dialed, call `record_answer(none)` before you pass it on, or the next
// switch will send it back.
pub fn decide<E>(
  call: Call,
  place: Place,
  plan: Plan,
  look_up: readonly fn(Str) -> Listing fails E,
  own_numbers: OwnNumbers = no_own_numbers,
) -> Decision fails E {
  // These claims say what may be queried. The other rules are in proved/decision.stet.

  // A call that carries the indicator or a routing number is never queried again.
  claim if call.is_translated
      or (call.routing_number is some(number) and not leads_nowhere(number)) {
    succeeds and result.action is not :query(_)
  }

  // The registry gets exactly what was dialed, and that's a full national number.
  claim if succeeds and result.action is :query(number) {
    number == call.dialed and plan.is_national(number)
  }

  // Anything else, such as 911, is never held up. It follows a routing number, or else it's routed
  // as dialed, and the reason is what's wrong with it.
  claim if not plan.is_national(call.dialed) {
    succeeds
      and (result.action is :route_to(_)
        or (result.action is :route_as_dialed and result.reason is :not_national(_)))
  }

  if call.routing_number is some(number) and not is_only_spaces(number) {
    if call.is_home(own_numbers) { return decide_at_home(call.dialed, plan, look_up) }

    return Decision {
      action: :route_to(number),
      reason: if call.is_translated {
        :already_translated
      } else {
        :routing_number_without_indicator
      },
    }
  }

  // The flaw comes first, since a home call such as 911 gets the indicator without a query.
  if plan.find_flaw(call.dialed) is some(flaw) { return as_dialed(:not_national(flaw)) }
  if call.is_translated { return as_dialed(:found_not_ported) }

  listing = look_up(call.dialed)
  if not listing.is_block_open { return as_dialed(:block_closed) }
  if listing.is_moving {
    return Decision { action: :query(call.dialed), reason: :moving }
  }

  if listing.is_served_here { return as_dialed(:served_here) }

  match place {
    :upstream => as_dialed(:left_to_later_switch)
    :next_to_last => Decision { action: :query(call.dialed), reason: :responsible_for_query }
    :terminating => Decision { action: :query(call.dialed), reason: :arrived_unqueried }
  }
}

fn decide_at_home<E>(
  dialed: Str,
  plan: Plan,
  look_up: readonly fn(Str) -> Listing fails E,
) -> Decision {
  if plan.find_flaw(dialed) is some(flaw) { return as_dialed(:not_national(flaw)) }

  // Translated calls must still get through while the tables are down.
  listing = look_up(dialed) catch _ {
    return Decision { action: :deliver(dialed), reason: :unchecked }
  }

  if listing.is_served_here {
    return Decision { action: :deliver(dialed), reason: :arrived }
  }

  Decision {
    action: :release,
    reason: if listing.is_reserved_here { :not_in_service } else { :misrouted },
  }
}

fn as_dialed(reason: Reason) -> Decision { Decision { action: :route_as_dialed, reason } }

pub type Plan = numbering.Plan
pub type Flaw = numbering.Flaw

// Three digits each for the area code and the exchange, and four for the line.
pub const north_america: Plan = Plan { shortest: 10, longest: 10 }

claim every dialed: Text {
  north_america.is_national(dialed) == (dialed.size == 10 and numbering.is_all_digits(dialed))
}

// A call setup, as it reaches this switch.
pub data Call {
  // The national number, without a trunk prefix or a country code. Anything else, such as 911, may
  // be passed too, and isn't queried.
  dialed: Text,
  // Its format differs between networks, so it isn't checked. One that's empty or only spaces
  // counts as none.
  routing_number: Text? = none,
  // The indicator, which tells every switch not to query. It usually means that one already has,
  // but a home call that's routed as dialed, such as 911, gets it without a query.
  is_translated: Bool = false,
}

// An empty routing number counts too. `Str.is_blank` won't do, since a tab isn't a space here.
fn is_only_spaces(routing_number: Str) -> Bool { routing_number.bytes.all(byte => byte == ' ') }

// Whether a routing number is empty or only spaces, so that a call sent there would be lost. The
// claims use this and not `is_only_spaces`, so that one slip can't change both them and the code.
internal spec fn leads_nowhere(routing_number: Str) -> Bool {
  every byte in routing_number.bytes { byte == ' ' }
}

// Attaches the registry's answer, which is none if the number isn't ported. Pass the call on like
// this, so that no later switch pays for the same answer. It replaces any routing number that the
// call had. Don't call it if the query got no answer, or no later switch will ask.
//
// With none, it also takes the routing number off a home call that's routed as dialed.
pub fn Call.record_answer(edit self, take routing_number: Text?) {
  claim @is_translated and @routing_number == old routing_number and @dialed == old @dialed

  @routing_number = routing_number
  @is_translated = true
}

// The routing numbers that lead to this switch. Make it once, and use it for every call.
pub type OwnNumbers { unpadded: Set<Text> }

// Spaces at either end of a number don't count, and one that's empty or only spaces matches
// nothing.
pub fn OwnNumbers.of(routing_numbers: [Text]) -> OwnNumbers {
  OwnNumbers { unpadded: Set.of(routing_numbers.map(number => Text(number.trim_chars(" ")))) }
}

const no_own_numbers: OwnNumbers = OwnNumbers.of([])

// Whether the call's routing number is one of this switch's own, apart from spaces at either end.
pub fn Call.is_home(self, own_numbers: OwnNumbers) -> Bool {
  // This is only for speed. A switch that names no numbers needn't trim or look up the call's.
  if own_numbers.unpadded.is_empty() { return false }

  padded = @routing_number else return false
  number = padded.trim_chars(" ")
  not is_only_spaces(number) and own_numbers.unpadded.has(number)
}

// Where this switch is in the call path. The next-to-last network is responsible for the query. So
// an originating switch is `next_to_last` if it hands the call straight to the network that holds
// the block, and `upstream` if it hands it to a long-distance carrier.
pub type Place = upstream | next_to_last | terminating

// What the switch's own tables say about a number.
pub data Listing {
  // The number's exchange block is open to porting.
  is_block_open: Bool,
  // This switch serves the number itself. That's false of a number that has been ported away, even
  // if the switch still holds its block.
  is_served_here: Bool,
  // The number belongs to this switch but isn't in service, as before a new line is connected. This
  // matters only to a call that's home.
  is_reserved_here: Bool = false,
  // The number's customer is changing carriers, so `is_served_here` may be out of date. This has no
  // effect in a closed block, or on a call that's home.
  is_moving: Bool = false,
}

pub type Action =
  // Ask the registry about that number, record its answer on the call, and decide again.
  | query(Text)
  // Route by the dialed number. The reason says whether that rings a line here.
  | route_as_dialed
  // Send the call to the switch that owns that routing number.
  | route_to(Text)
  // Ring that line here.
  | deliver(Text)
  // End the call, and don't pass it on.
  | release

// Why the switch is told to do as it is. Each comment begins with the action that the reason comes
// with.
pub type Reason =
  // `route_to`. The call carries the indicator, and a routing number that isn't this switch's.
  | already_translated
  // `route_to`. The routing number is followed, though whoever attached it didn't set the
  // indicator.
  | routing_number_without_indicator
  // `route_as_dialed`. The call carries just the indicator, which is taken to mean that a query
  // found no routing number. It's for the block's holder, even if this switch still has the line.
  | found_not_ported
  // `route_as_dialed`. What was dialed isn't a full national number, so the switch goes by its
  // usual rules, as for 911. If the call is home, it must lose its routing number before it's
  // passed on.
  | not_national(Flaw)
  // `route_as_dialed`. No number in the block can be ported, so the call is for the block's holder.
  | block_closed
  // `query`. The customer is changing carriers, and only the registry knows which line is live.
  | moving
  // `route_as_dialed`. This switch serves the number, and rings its own line.
  | served_here
  // `route_as_dialed`. This switch is upstream, and passes the call on for a later one to query.
  | left_to_later_switch
  // `query`. This switch is the next-to-last, whose job that is.
  | responsible_for_query
  // `query`. This is the terminating switch, and no earlier one got an answer. The call isn't home.
  | arrived_unqueried
  // `deliver`. The call is home but the lookup failed, so this switch may not have the line.
  | unchecked
  // `deliver`. The call is home, and the lookup says that this switch serves the number.
  | arrived
  // `release`. The call is home, and the number is reserved here but isn't in service. The registry
  // needs no correcting.
  | not_in_service
  // `release`. The call is home, but the number is neither served nor reserved here. The registry
  // needs correcting, unless the number is moving and this switch's tables are behind.
  | misrouted

pub data Decision { action: Action, reason: Reason }
