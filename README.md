# portability
Decides whether a telephone switch must query the number portability registry for a call. It answers `query`, `route_as_dialed` or `route_to` the attached routing number, and gives its reason. At the switch that owns that routing number, it answers `deliver` or `release`. It doesn't send the query itself.

Add it to your project with `stet add PATH_TO_THIS_FOLDER telecom/portability`, and then:

```stet
import telecom/portability { Call, Listing, OwnNumbers, north_america }

const open_blocks: Set<Text> = Set.of(["212555"])

fn look_up(number: Str, lines: [Text]) -> Listing {
  Listing {
    is_block_open: open_blocks.has(number.first_bytes(6)),
    is_served_here: lines.has(number),
  }
}

fn main() {
  // The call starts at a switch that doesn't serve the number.
  var call = Call { dialed: "2125550123" }
  decision = portability.decide(call, :next_to_last, north_america, number => look_up(number, []))
  Console.print("{decision.action}")  // query 2125550123

  call.record_answer("6465550000")  // The registry's answer, or none if the number isn't ported.
  next = portability.decide(call, :next_to_last, north_america, number => look_up(number, []))
  Console.print("{next}")  // route to 6465550000, because the call is already translated

  // It ends at the switch that owns that routing number.
  own_numbers = OwnNumbers.of(["6465550000"])
  last = portability.decide(
    call,
    :terminating,
    north_america,
    number => look_up(number, ["2125550123"]),
    own_numbers,
  )

  Console.print("{last.action}")  // deliver 2125550123
}
```

demo/main.stet follows five calls through three switches, of which one is delivered and two are released. Run it with `stet run demo/main.stet`.

## What you pass
- **The call:** `dialed`, and any `routing_number` and `is_translated` indicator that earlier switches attached. Take off a trunk prefix or a country code first, since nothing is stripped for you: in North America, `12125550123` and `+12125550123` aren't queried.
- **The switch's place:** `:upstream`, `:next_to_last` or `:terminating`. An originating switch is `:next_to_last` on a local call, and `:upstream` if it hands the call to a long-distance carrier.
- **The numbering plan:** `north_america`, or your country's lengths, as in `Plan { shortest: 9, longest: 10 }`. Only digits and length are checked, so have your lookup say that a block it doesn't know is closed. A plan's lengths must leave out your country's emergency numbers for them to be safe, since they skip the lookup only by not being full national numbers. If a plan allows three digits, 911 is looked up, fails while your tables are down, is queried if the lookup calls its block open, and is released if it comes home to a switch that doesn't serve it.
- **The lookup,** which is given the whole dialed number. `is_served_here` is about that number, so it's false once the number has been ported away. `is_reserved_here` says that the number belongs to this switch but isn't in service, as before a new line is connected. It's false if you leave it out, and matters only to home calls. `is_moving` says that the number's customer is changing carriers (see "Porting a number"), and is also false if you leave it out. If the lookup fails, `decide` fails in the same way, unless the call is home.
- **The switch's own routing numbers,** as in `OwnNumbers.of(["6465550000", "6465559999"])`. Make that once, and pass it with every call. If you leave it out, no call is home. A switch that marks numbers as moving must name them all.

**If your query gets no answer,** don't call `record_answer`. Passing it none says that the number isn't ported, and no later switch would ask. Pass the call on as it came, and a later switch can still query. The same goes for a lookup that fails.

**A home call that's routed as dialed must lose its routing number** before you pass it on, or the next switch will send it back to you. Deciding never changes the call, so take it off yourself:

```stet
if decision.action is :route_as_dialed and call.is_home(own_numbers) { call.record_answer(none) }
```

That also sets the indicator, so that no later switch queries the call. Those switches give the reason `not_national(…)`, as yours did. But one whose plan does allow the number can only take the indicator at its word, so it says `found_not_ported`, though there may have been no query. Keep the test of `is_home`, since other calls that are routed as dialed may still need their query.

## Which line rings
For `route_as_dialed`, go by the reason, and not by whether your tables have the line. Deciding can't know who holds a block, so that part is yours.

| Reason | What your switch does |
|-|-|
| `served_here` | It rings its own line. |
| `found_not_ported` or `block_closed` | The call is for the block's holder. If that's this switch, it rings its own line, if it has one. Otherwise it sends the call on toward the holder, **even if it still has the line,** as it may just after a port back. |
| `left_to_later_switch` | It passes the call on. |
| `not_national(…)` | It routes the call by its usual rules for such numbers, as for 911. |

## Porting a number
During a port, two switches have the line, and only the registry knows which is live. While your lookup says `is_moving: true`, the switch queries at any place, even if it serves the number. So keep to this order, for a port back too:
1. Open the block in every switch's tables, since the mark does nothing in a closed block.
2. **Mark the number as moving at both the old switch and the new one, before either one's tables or the registry change.** Without its mark, the new switch would ring its line too soon for its own customers' calls, and the old one would ring its line after the customer has left.
3. Add the line at the new switch.
4. Change the registry. Any sooner, and calls would find no line at the new switch.
5. Drop the line at the old switch. Any sooner, and calls would find no line there.

**The new switch may clear its mark** once it has the line and the registry has changed (step 4). **The old switch may clear its mark** once the registry has changed and it has dropped the line (step 5). If a port is called off, the new switch drops the line before it clears its mark.

**A switch that marks numbers must name all its own routing numbers,** and go on naming them after the port. Deciding can't know a number that it wasn't given. So if the registry answers with one that you left out, as it may for any customer who has ported in, the switch is told to `route_to` itself, and the call isn't delivered.

With them named, marking early or clearing late is safe, since the call goes by the registry's answer, but each call costs a query meanwhile. The mark doesn't affect a call that already has a routing number or the indicator, even one that's home. So a call that got its answer just before the registry changed still goes to the old switch.

## How it decides
A call is **home** if its routing number is one of the switch's own. That's so at any place, with or without the indicator, and whether the number arrived with the call or was recorded as this switch's answer. Spaces (U+0020) at either end of either number don't count, and all else must match exactly. An own number that's empty or only spaces matches nothing.

For a home call, the first row that fits applies, whether or not the block is open.

| When | Action | Reason |
|-|-|-|
| What was dialed isn't a full national number | `route_as_dialed` | `not_national(…)` |
| The lookup fails | `deliver(dialed number)` | `unchecked` |
| This switch serves the number | `deliver(dialed number)` | `arrived` |
| The number is reserved here | `release` | `not_in_service` |
| Otherwise | `release` | `misrouted` |

`deliver` means "ring that line here", and `release` means "end the call, and don't pass it on". `misrouted` means that the registry needs correcting, and `not_in_service` doesn't. The lookup's failure doesn't reach you here, so log it in the lookup if you need it.

For any other call, the first row of this table that fits applies.

| When | Action | Reason |
|-|-|-|
| The call has a routing number and the indicator | `route_to(routing number)` | `already_translated` |
| It has just a routing number | `route_to(routing number)` | `routing_number_without_indicator` |
| What was dialed isn't a full national number | `route_as_dialed` | `not_national(…)`, with `not_digits`, `too_short` or `too_long` |
| The call has just the indicator | `route_as_dialed` | `found_not_ported` |
| The block is closed to porting | `route_as_dialed` | `block_closed` |
| The number is moving | `query(dialed number)` | `moving` |
| This switch serves the number | `route_as_dialed` | `served_here` |
| The switch is `:upstream` | `route_as_dialed` | `left_to_later_switch` |
| It's `:next_to_last` | `query(dialed number)` | `responsible_for_query` |
| It's `:terminating` | `query(dialed number)` | `arrived_unqueried` |

A routing number that's empty or only spaces (U+0020) counts as none throughout this page, whether it arrived with the call or was recorded as the registry's answer. Another switch's number, with any other character in it, is followed exactly as it came, with its spaces. That includes tabs and zeros, since the package can't know every network's filler. So if a neighbor or your registry fills an unused field with anything but spaces, pass none in its place.

**A printed action or decision is one line of printable ASCII,** so a neighbor can't forge a line in your call records. Each character of its number that's outside U+0020 to U+007E, and each backslash, appears as `\u{…}`, with its code in lowercase hexadecimal and no leading zeros. So a newline is `\u{a}`. The action itself holds the routing number exactly as it came, as does the `Call`, so print the action or the decision, and not the number or the call.

## What's proved
For every call, place, plan and list of own routing numbers, and whatever the lookup answers:
- A call that carries a routing number or the indicator is never queried. If it carries a routing number and isn't home, it's routed there.
- A call is home just when its routing number matches one that the switch named, as described above.
- A switch is never told to route a call to a routing number that it named as its own.
- A call is released only if it's home, and the lookup has said that this switch doesn't serve the number.
- No call is sent to a routing number that's empty or only spaces. Such a call gets the action, the reason and the use of the lookup that it would with no routing number.
- A number is never queried if the lookup says that its block is closed.
- If the lookup is asked about a call that isn't home, and says that the number is moving and its block is open, the call is queried, at any place and whether or not this switch serves the number.
- A query holds exactly the dialed number, which is all digits and has a length that the plan allows. With `north_america`, that's ten digits.
- The action and the reason are those of the first row that fits in the call's table.
- A switch never says that a query found a number unported, unless it's a full national number by that switch's plan.
- The lookup is called at most once, with the dialed number, and only if that's a full national number. A call with a routing number or the indicator is looked up only if it's home.
- `decide` fails just when the lookup does and the call isn't home. So a failing lookup never stops a translated call.
- If the plan's `shortest` is more than 3, 911 is never looked up or queried. It's routed as dialed, unless it carries another switch's routing number, which it follows as any call does.
- Any action or decision prints as one line of printable ASCII.
- Every `Plan` has `1 <= shortest <= longest`, and any such lengths make one.
- Any dialed text, routing number and indicator make a `Call`, and any answer can be recorded on it.
- The package's own code never panics or loops forever, apart from refusing a bad `Plan` (below). Your lookup still can.

On a path of any length, even if the switches' tables or plans disagree, and some lookups or queries fail:
- Once a query has been answered, no switch queries the call again. None queries it at all if it arrives with a routing number or the indicator.
- A call that arrives with neither gets an answer just when some switch that's told to query can reach the registry. The second table above says which switches are, each by its own plan and lookup.
- A call that gets an answer and doesn't come home ends up with the registry's routing number, or is routed as dialed if the registry says that the number isn't ported.
- A call that gets no answer and doesn't come home ends up with the routing number that it arrived with, or is routed as dialed if it had none.
- A call ends at the first switch where it's home, if that switch takes the number for a full national one. It's released if the tables there say that the number isn't served, and otherwise the dialed number is delivered, even if they're down. No other switch delivers or releases it.
- If that switch doesn't take the number for a full national one, the call ends up routed as dialed.
- No call ends up at a routing number that's empty or only spaces, whatever it arrives with and whatever the registry says.

At each stage of a port, whether from the block's holder, back to it or between two other switches, and on a path of any length:
- The call rings the line where the registry says that the number lives, and is queried at most once. That's if the switches go by "Which line rings" and "Porting a number", however early they mark or late they clear.

**Where the proofs stop.** They take your lookup and the registry at their word, and say nothing about time. `decide` waits for your lookup, even for a home call, so have it fail promptly when your tables are down. Sending the query, and routing, delivering or releasing the call, are your code's jobs. The proofs about a path assume that each switch:
- calls `record_answer` and decides again when it gets an answer.
- routes the call as dialed, and leaves it unchanged, when `decide` or the query fails.
- takes the routing number off a home call that's routed as dialed, as shown above.
- passes the call on unless it's told to deliver or release it. Ringing a line for `route_as_dialed` is covered only by the proof about a port.

The proof about a port is of the switches in proved/porting.stet, which do as this page says. It assumes that every lookup and query is answered, and that the port takes no step while the call is on its way. The plan is `north_america`, the block is open, and the call sets out with no routing number or indicator. Each switch has one routing number, with no spaces, and the registry answers none for a number that lives at its block's holder. So the advice for `block_closed`, for `not_national(…)` and for a port that's called off isn't proved.

**Checked by the compiler.** Deciding changes nothing: `decide` only reads the call and has no effect but calling the lookup, and a lookup that would edit your tables or the call, or write a file, doesn't compile. A lookup may read a file, log and print. test/read_only_lookup.sh tries each of these lookups, under `stet test --scripts`.

**Checked at run time.** Making a `Plan` without `1 <= shortest <= longest` panics, so test lengths that come from a configuration file first.

**Only tested.** That the failure which reaches you is the lookup's own, that an importer can reach the names above, what it means to leave out `is_reserved_here`, `is_moving` or the own routing numbers, the words and escapes that a decision prints with, and the demo.
