// Prints decisions as a switch would for its call records.
import portability { Action }
import ./helpers { decide, number, ported }

test "a newline in a routing number can't forge a line, and the action still holds it" {
  decision = decide(ported(number, "1\ndeliver 2125550123"), :terminating)
  expect "{decision}" == `route to 1\u{a}deliver 2125550123, because the call is already translated`
  expect decision.action == :route_to("1\ndeliver 2125550123")
}

test "a routing number prints with a code for each backslash, and for all but printable ASCII" {
  (carried, printed) = each(
    ("646\t\\\u{7f}\u{2028}", `646\u{9}\u{5c}\u{7f}\u{2028}`),
    (" 6465550001 ", " 6465550001 "),
    ("\u{0}\u{1f} ~\u{80}\u{10ffff}", `\u{0}\u{1f} ~\u{80}\u{10ffff}`),
    (`1\u{a}`, `1\u{5c}u{a}`),
  )

  expect "{decide(ported(number, carried), :terminating).action}" == "route to {printed}"
}

fn read_back(printed: Str) -> Text? {
  parts = printed.split('\\').list()
  var text = Text(parts[0])
  for part in parts[1..] {
    (code, rest) = (try part.strip_prefix(`u{`)).cut('}')
    text.push_char(try Char.of(u32(try code.parse_digits(16))))
    text.add(try rest)
  }

  text
}

test "a printed action is printable, and tells exactly what it holds" (chars: List<Char>) {
  var held = ""
  for char in chars { held.push_char(char) }

  (action, verb) = each(
    (Action.route_to(held), "route to "),
    (Action.query(held), "query "),
    (Action.deliver(held), "deliver "),
  )

  printed = "{action}"
  expect printed.bytes.all(byte => ' ' <= byte <= '~')
  expect read_back(printed) == verb + held
}
