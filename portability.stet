// Decides whether a telephone switch must query the number portability registry for a call.
// The decision comes first, then the types that it takes, and then those that it gives.

pub module

must be proved
must not panic
must terminate

import ./numbering

part printing

// Decides what this switch should do with a call. It calls look_up at most once, with the dialed
// number, and only if that's a full national number, and the call is home or nobody has queried it.
// It fails only if look_up does, and never for a call that's home.
//
// If a home call is routed as dialed, call `record_answer(none)` before you pass it on, or the next
// switch will send it back.
pub fn decide<E>(
  call: Call,
  place: Place,
  plan: Plan,
  look_up: readonly fn(Str) -> Listing fails E,
  own_numbers: OwnNumbers = no_own_numbers,
) -> Decision fails E {
  // These claims say what may be queried. The other rules are in proved/decision.stet.

  // A call that carries the indicator or a routing number is never queried again.
  claim if call.is_translated
      or (call.routing_number is some(number) and not leads_nowhere(number)) {
    succeeds and result.action is not :query(_)
  }

  // The registry gets exactly what was dialed, and that's a full national number.
  claim if succeeds and result.action is :query(number) {
    number == call.dialed and plan.is_national(number)
  }

  // Anything else, such as 911, is never held up. It follows a routing number, or else it's routed
  // as dialed, and the reason is what's wrong with it.
  claim if not plan.is_national(call.dialed) {
    succeeds
      and (result.action is :route_to(_)
        or (result.action is :route_as_dialed and result.reason is :not_national(_)))
  }

  if call.routing_number is some(number) and not is_only_spaces(number) {
    if call.is_home(own_numbers) { return decide_at_home(call.dialed, plan, look_up) }

    return Decision {
      action: :route_to(number),
      reason: if call.is_translated {
        :already_translated
      } else {
        :routing_number_without_indicator
      },
    }
  }

  // The flaw comes first, since a home call such as 911 gets the indicator without a query.
  if plan.find_flaw(call.dialed) is some(flaw) { return as_dialed(:not_national(flaw)) }
  if call.is_translated { return as_dialed(:found_not_ported) }

  listing = look_up(call.dialed)
  if not listing.is_block_open { return as_dialed(:block_closed) }
  if listing.is_moving {
    return Decision { action: :query(call.dialed), reason: :moving }
  }

  if listing.is_served_here { return as_dialed(:served_here) }

  match place {
    :upstream => as_dialed(:left_to_later_switch)
    :next_to_last => Decision { action: :query(call.dialed), reason: :responsible_for_query }
    :terminating => Decision { action: :query(call.dialed), reason: :arrived_unqueried }
  }
}

fn decide_at_home<E>(
  dialed: Str,
  plan: Plan,
  look_up: readonly fn(Str) -> Listing fails E,
) -> Decision {
  if plan.find_flaw(dialed) is some(flaw) { return as_dialed(:not_national(flaw)) }

  // Translated calls must still get through while the tables are down.
  listing = look_up(dialed) catch _ {
    return Decision { action: :deliver(dialed), reason: :unchecked }
  }

  if listing.is_served_here {
    return Decision { action: :deliver(dialed), reason: :arrived }
  }

  Decision {
    action: :release,
    reason: if listing.is_reserved_here { :not_in_service } else { :misrouted },
  }
}

fn as_dialed(reason: Reason) -> Decision { Decision { action: :route_as_dialed, reason } }

pub type Plan = numbering.Plan
pub type Flaw = numbering.Flaw

// Three digits each for the area code and the exchange, and four for the line.
pub const north_america: Plan = Plan { shortest: 10, longest: 10 }

claim every dialed: Text {
  north_america.is_national(dialed) == (dialed.size == 10 and numbering.is_all_digits(dialed))
}

// A call setup, as it reaches this switch.
pub data Call {
  // The national number, without a trunk prefix or a country code. Anything else, such as 911, may
  // be passed too, and isn't queried.
  dialed: Text,
  // Its format differs between networks, so it isn't checked. One that's empty or only spaces
  // counts as none.
  routing_number: Text? = none,
  // The indicator that an earlier switch has queried the registry.
  is_translated: Bool = false,
}

// An empty routing number counts too. `Str.is_blank` won't do, since a tab isn't a space here.
fn is_only_spaces(routing_number: Str) -> Bool { routing_number.bytes.all(byte => byte == ' ') }

// Whether a routing number is empty or only spaces, so that a call sent there would be lost. The
// claims use this and not `is_only_spaces`, so that one slip can't change both them and the code.
internal spec fn leads_nowhere(routing_number: Str) -> Bool {
  every byte in routing_number.bytes { byte == ' ' }
}

// Attaches the registry's answer, which is none if the number isn't ported. Pass the call on like
// this, so that no later switch pays for the same answer. It replaces any routing number that the
// call had. Don't call it if the query got no answer, or no later switch will ask.
pub fn Call.record_answer(edit self, take routing_number: Text?) {
  claim @is_translated and @routing_number == old routing_number and @dialed == old @dialed

  @routing_number = routing_number
  @is_translated = true
}

// The routing numbers that lead to this switch. Make it once, and use it for every call.
pub type OwnNumbers { unpadded: Set<Text> }

// Spaces at either end of a number don't count, and one that's empty or only spaces matches
// nothing.
pub fn OwnNumbers.of(routing_numbers: [Text]) -> OwnNumbers {
  OwnNumbers { unpadded: Set.of(routing_numbers.map(number => Text(number.trim_chars(" ")))) }
}

const no_own_numbers: OwnNumbers = OwnNumbers.of([])

// Whether the call's routing number is one of this switch's own, apart from spaces at either end.
pub fn Call.is_home(self, own_numbers: OwnNumbers) -> Bool {
  // This is only for speed. A switch that names no numbers needn't trim or look up the call's.
  if own_numbers.unpadded.is_empty() { return false }

  padded = @routing_number else return false
  number = padded.trim_chars(" ")
  not is_only_spaces(number) and own_numbers.unpadded.has(number)
}

// Where this switch is in the call path. The next-to-last network is responsible for the query. So
// an originating switch is `next_to_last` if it hands the call straight to the network that holds
// the block, and `upstream` if it hands it to a long-distance carrier.
pub type Place = upstream | next_to_last | terminating

// What the switch's own tables say about a number.
pub data Listing {
  // The number's exchange block is open to porting.
  is_block_open: Bool,
  // This switch serves the number itself. That's false of a number that has been ported away, even
  // if the switch still holds its block.
  is_served_here: Bool,
  // The number belongs to this switch but isn't in service, as before a new line is connected. This
  // matters only to a call that's home.
  is_reserved_here: Bool = false,
  // The number's customer is changing carriers, so `is_served_here` may be out of date. This has no
  // effect in a closed block, or on a call that's home.
  is_moving: Bool = false,
}

pub type Action =
  | query(Text)
  | route_as_dialed
  | route_to(Text)
  // Ring that line here.
  | deliver(Text)
  // End the call, and don't pass it on.
  | release

pub type Reason =
  | already_translated
  | routing_number_without_indicator
  | found_not_ported
  | not_national(Flaw)
  | block_closed
  | moving
  | served_here
  | left_to_later_switch
  | responsible_for_query
  | arrived_unqueried
  | unchecked
  | arrived
  | not_in_service
  | misrouted

pub data Decision { action: Action, reason: Reason }
