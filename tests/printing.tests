// The words and escapes that a decision prints with, as for a switch's call records.
import portability { Action, Call, Decision, Plan, Reason }
import ./helpers { decide, number, ported, routing_number }

test "a decision prints as its action and its reason" {
  (action, printed) = each(
    (Action.query(number), "query 2125550123"),
    (Action.route_as_dialed, "route as dialed"),
    (Action.route_to(routing_number), "route to 6465550000"),
    (Action.deliver(number), "deliver 2125550123"),
    (Action.release, "release"),
  )

  (reason, why) = each<(Reason, Text)>(
    (:already_translated, "the call is already translated"),
    (:routing_number_without_indicator, "a routing number came without the indicator"),
    (:found_not_ported, "a query found that the number isn't ported"),
    (:not_national(:not_digits), "the number isn't all digits"),
    (:not_national(:too_short), "the number is shorter than a national number"),
    (:not_national(:too_long), "the number is longer than a national number"),
    (:block_closed, "the block is closed to porting"),
    (:moving, "the number is marked as moving between carriers"),
    (:served_here, "this switch serves the number"),
    (:left_to_later_switch, "a later switch is responsible for the query"),
    (:responsible_for_query, "this switch is responsible for the query"),
    (:arrived_unqueried, "the call reached its last switch without a query"),
    (:unchecked, "the call was routed to this switch, and the number couldn't be looked up"),
    (:arrived, "the call has reached the switch that serves the number"),
    (:not_in_service, "the number belongs to this switch but isn't in service"),
    (:misrouted, "the call was routed to this switch, which doesn't serve the number"),
  )

  decision = Decision { action, reason }
  expect "{action}" == printed
  expect "{reason}" == why
  expect "{decision}" == "{printed}, because {why}"
}

test "a query prints with the trunk prefix that its plan let through" {
  plan = Plan { shortest: 10, longest: 11 }
  decision = decide(Call { dialed: "12125550123" }, own: [routing_number], plan: plan)
  expect "{decision}" == "query 12125550123, because this switch is responsible for the query"
}

test "a newline in a routing number can't forge a line, and the action still holds it" {
  decision = decide(ported(number, "1\ndeliver 2125550123"), :terminating)
  expect "{decision}" == `route to 1\u{a}deliver 2125550123, because the call is already translated`
  expect decision.action == :route_to("1\ndeliver 2125550123")
}

test "a routing number prints with a code for each backslash, and for all but printable ASCII" {
  (carried, printed) = each(
    ("646\t\\\u{7f}\u{2028}", `646\u{9}\u{5c}\u{7f}\u{2028}`),
    (" 6465550001 ", " 6465550001 "),
    ("\u{0}\u{1f} ~\u{80}\u{10ffff}", `\u{0}\u{1f} ~\u{80}\u{10ffff}`),
    (`1\u{a}`, `1\u{5c}u{a}`),
  )

  expect "{decide(ported(number, carried), :terminating).action}" == "route to {printed}"
}

fn read_back(printed: Str) -> Text? {
  parts = printed.split('\\').list()
  var text = Text(parts[0])
  for part in parts[1..] {
    (code, rest) = (try part.strip_prefix(`u{`)).cut('}')
    text.push_char(try Char.of(u32(try code.parse_digits(16))))
    text.add(try rest)
  }

  text
}

test "a printed action is printable, and tells exactly what it holds" (chars: List<Char>) {
  var held = ""
  for char in chars { held.push_char(char) }

  (action, verb) = each(
    (Action.route_to(held), "route to "),
    (Action.query(held), "query "),
    (Action.deliver(held), "deliver "),
  )

  printed = "{action}"
  expect printed.bytes.all(byte => ' ' <= byte <= '~')
  expect read_back(printed) == verb + held
}
