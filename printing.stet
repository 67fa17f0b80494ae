// Says how a decision prints, as for a switch's call records.

part of portability

Decision is Shown {
  fn text(self) -> Text { "{@action}, because {@reason}" }
}

Action is Shown {
  fn text(self) -> Text {
    match self {
      :query(number) => "query {escape(number)}"
      :route_as_dialed => "route as dialed"
      :route_to(routing_number) => "route to {escape(routing_number)}"
      :deliver(number) => "deliver {escape(number)}"
      :release => "release"
    }
  }
}

Reason is Shown {
  fn text(self) -> Text {
    match self {
      :already_translated => "the call is already translated"
      :routing_number_without_indicator => "a routing number came without the indicator"
      :found_not_ported => "a query found that the number isn't ported"
      :not_national(:not_digits) => "the number isn't all digits"
      :not_national(:too_short) => "the number is shorter than a national number"
      :not_national(:too_long) => "the number is longer than a national number"
      :block_closed => "the block is closed to porting"
      :moving => "the number is marked as moving between carriers"
      :served_here => "this switch serves the number"
      :left_to_later_switch => "a later switch is responsible for the query"
      :responsible_for_query => "this switch is responsible for the query"
      :arrived_unqueried => "the call reached its last switch without a query"
      :unchecked => "the call was routed to this switch, and the number couldn't be looked up"
      :arrived => "the call has reached the switch that serves the number"
      :not_in_service => "the number belongs to this switch but isn't in service"
      :misrouted => "the call was routed to this switch, which doesn't serve the number"
    }
  }
}

// A routing number is whatever a neighbor sent, so printed as it came, it could forge a line in a
// call record. Backslashes are escaped too, so that it can't forge an escape.
fn escape(number: Str) -> Text {
  claim is_printable(result)

  var printed = ""
  for char in number.chars {
    if char is ' '..='~' and char != '\\' {
      printed.push_char(char)
    } else {
      printed.add("\\u\{{Int(char).hex(1)}\}")
    }
  }

  printed
}

internal spec fn is_printable(text: [u8]) -> Bool {
  every byte in text { ' ' <= byte <= '~' }
}
