# portability
This Stet package tells a telephone switch whether it has to ask where a dialed number now lives, and what to do with the call otherwise.

Telephone numbers are given out in **blocks**, such as all those that begin with 212555. The switch that was given a block is its **holder**, and a call that's **routed as dialed** heads there. But customers may keep their numbers when they change carriers, which is called **porting**. So if a block is open to porting, any of its numbers may live at another switch. A shared **registry** has the **routing number** of that switch. Asking the registry is a **query**, and since each one costs money and time, a call should have at most one.

A switch that gets an answer attaches it to the call. It also sets a flag, **the indicator**, which tells later switches not to query, and the call is then **translated**. When the call reaches the switch that owns its routing number, it's **home**. That switch either **delivers** it, by ringing the line, or **releases** it, by ending it without passing it on.

The package only decides, and gives its reason. Your code sends the query, and routes, delivers or releases the call.

## Deciding a call
Make a project, and add this package to it:

```sh
stet new my_switch tool empty
cd my_switch
stet add PATH_TO_THIS_FOLDER telecom/portability
```

Put this in src/main.stet. It follows one call to a ported number. `look_up` stands for a switch's own tables.

```stet
import telecom/portability { Call, Listing, OwnNumbers, north_america }

const open_blocks: Set<Text> = Set.of(["212555"])

fn look_up(number: Str, lines: [Text]) -> Listing {
  Listing {
    is_block_open: open_blocks.has(number.first_bytes(6)),
    is_served_here: lines.has(number),
  }
}

fn main() {
  // The call starts at a switch that doesn't serve the number.
  var call = Call { dialed: "2125550123" }
  first = portability.decide(call, :next_to_last, north_america, number => look_up(number, []))
  Console.print("{first}")

  // That switch queries, records the answer (none if the number isn't ported), and decides again.
  call.record_answer("6465550000")
  next = portability.decide(call, :next_to_last, north_america, number => look_up(number, []))
  Console.print("{next}")

  // The call ends at the switch that owns that routing number.
  last = portability.decide(
    call,
    :terminating,
    north_america,
    number => look_up(number, ["2125550123"]),
    OwnNumbers.of(["6465550000"]),
  )

  Console.print("{last}")
}
```

`stet run src/main.stet` then prints each decision's `action` and `reason`:

```text
query 2125550123, because this switch is responsible for the query
route to 6465550000, because the call is already translated
deliver 2125550123, because the call has reached the switch that serves the number
```

To follow five calls through three switches, run `stet run demo/main.stet` in this package's folder.

## What you pass to `decide`
**The call** has the `dialed` number, and any `routing_number` and indicator (`is_translated`) that earlier switches attached. Take off a trunk prefix or a country code first, since nothing is stripped for you. In North America, `12125550123` and `+12125550123` aren't queried.

**The place** says where the switch is on the call's path. The last switch is `:terminating`, the one before it is `:next_to_last`, and any earlier one is `:upstream`. So the caller's own switch is `:next_to_last` on a local call, and `:upstream` if it hands the call to a long-distance carrier.

**The plan** is `north_america`, which has ten digits, or your country's lengths, as in `Plan { shortest: 9, longest: 10 }`. A **full national number** is all digits, and has one of those lengths. Making a plan without `1 <= shortest <= longest` panics, so first test any lengths that come from a configuration file.

The lengths must leave out your emergency numbers, which skip the lookup only by not being full national numbers. If a plan allows three digits, 911 is looked up, fails while your tables are down, is queried if its block is called open, and is released if it comes home to a switch that doesn't serve it.

**The lookup** is given the whole dialed number, and answers with a `Listing`, whose last two fields are false if you leave them out.
- `is_block_open` should be false for a block that you don't know, since the plan checks only digits and length.
- `is_served_here` is about the number itself, so it's false once that has been ported away.
- `is_reserved_here` says that the number belongs to this switch but isn't in service, as before a new line is connected.
- `is_moving` says that its customer is changing carriers (see "Porting a number").

**The switch's own routing numbers** are optional, but without them no call is home. Make them once, as in `OwnNumbers.of(["6465550000", "6465559999"])`, and pass them with every call.

## How it decides
A call is home if its routing number is one of the switch's own. That's so at any place, with or without the indicator, and even if the number is this switch's own answer. Spaces (U+0020) at either end of either number don't count, and all else must match exactly.

For a home call, the first row that fits applies, whether or not the block is open.

| When | Action | Reason |
|-|-|-|
| What was dialed isn't a full national number | `route_as_dialed` | `not_national(…)` |
| The lookup fails | `deliver(dialed number)` | `unchecked` |
| This switch serves the number | `deliver(dialed number)` | `arrived` |
| The number is reserved here | `release` | `not_in_service` |
| Otherwise | `release` | `misrouted` |

`misrouted` means that the registry needs correcting, and `not_in_service` doesn't. But for a moving number, `misrouted` may only mean that this switch's tables are behind.

For any other call, the first row of this table that fits applies. Only the rows from "The block is closed" down call the lookup, and if it fails, `decide` fails in the same way.

| When | Action | Reason |
|-|-|-|
| The call has a routing number and the indicator | `route_to(routing number)` | `already_translated` |
| It has just a routing number | `route_to(routing number)` | `routing_number_without_indicator` |
| What was dialed isn't a full national number | `route_as_dialed` | `not_national(…)`, with `not_digits`, `too_short` or `too_long` |
| The call has just the indicator | `route_as_dialed` | `found_not_ported` |
| The block is closed to porting | `route_as_dialed` | `block_closed` |
| The number is moving | `query(dialed number)` | `moving` |
| This switch serves the number | `route_as_dialed` | `served_here` |
| The switch is `:upstream` | `route_as_dialed` | `left_to_later_switch` |
| It's `:next_to_last` | `query(dialed number)` | `responsible_for_query` |
| It's `:terminating` | `query(dialed number)` | `arrived_unqueried` |

A **blank** routing number, which is empty or only spaces, counts as none, whether it came with the call, from the registry or among your own numbers. Any other switch's number is followed exactly as it came, with its spaces, even if it's tabs or zeros. So if a neighbor or your registry fills an unused field with anything but spaces, pass none in its place.

## Acting on a decision
**If your query gets no answer, or `decide` fails,** pass the call on as it came, so that a later switch can still query. Don't call `record_answer(none)`, which says that the number isn't ported.

**A home call that's routed as dialed must lose its routing number,** or the next switch will send it back. Deciding never changes the call, so take it off yourself. Keep the test of `is_home`, since other calls may still need their query.

```stet
if decision.action is :route_as_dialed and call.is_home(own_numbers) { call.record_answer(none) }
```

That also sets the indicator. Later switches say `not_national(…)`, as yours did, but one whose plan allows the number says `found_not_ported`, though there may have been no query.

**In call records, print the action or the decision,** and not the `Call` or the routing number, which are as a neighbor sent them and could forge a line. An action prints each backslash, and each character outside U+0020 to U+007E, as `\u{…}`, with its code in lowercase hexadecimal and no leading zeros. So a newline is `\u{a}`.

### Which line rings
For `route_as_dialed`, go by the reason, and not by whether your tables have the line. The package can't know who holds a block, so that part is yours.

| Reason | What your switch does |
|-|-|
| `served_here` | It rings its own line. |
| `found_not_ported` or `block_closed` | The call is for the block's holder. If that's this switch, it rings its own line, if it has one. Otherwise it sends the call on toward the holder, **even if it still has the line,** as it may just after a port back to the holder. |
| `left_to_later_switch` | It passes the call on. |
| `not_national(…)` | It routes the call by its usual rules for such numbers, as for 911. |

## Limits of the lookup
- It may read your tables or a file, log and print. One that would edit your tables or the call, or write a file, doesn't compile.
- It can't use HTTP or `tasks.isolated`, so it can't ask a table server that way, or contain its own panic.
- Any failure of the lookup delivers a home call, even a cancel. So give an answer for a number that you don't know, and test for a cancel before you ring the line. That failure doesn't reach you, so log it in the lookup if you need it.
- `decide` waits for it, even for a home call, so have it fail promptly when your tables are down.

## Porting a number
During a port, two switches have the line, and only the registry knows which is live. So each **marks** the number, by having its lookup say `is_moving: true`, and then queries even though it serves the number. Keep to this order, for a port back too:
1. Open the block in every switch's tables, since the mark does nothing in a closed block.
2. **Mark the number at both the old switch and the new one, before either one's tables or the registry change.** Otherwise the new switch would ring its line too soon, and the old one after the customer has left.
3. Add the line at the new switch.
4. Change the registry. If you do that sooner, calls find no line at the new switch.
5. Drop the line at the old switch. If you do that sooner, calls find no line there.

The new switch may clear its mark after step 4, and the old one after step 5. If a port is called off, the new switch drops the line before it clears its mark.

**A switch that marks numbers must name all its own routing numbers,** and go on naming them after the port. The registry may answer with any of them for a customer who once ported in. If you left that one out, the switch is told to `route_to` itself, and the call isn't delivered.

With them named, marking early or clearing late is safe, but each call costs a query meanwhile. The mark doesn't affect a call that already has a routing number or the indicator. So one that got its answer just before the registry changed still goes to the old switch.

## What's proved and what's tested
The proofs take your lookup and the registry at their word, and say nothing about time. They're in proved/ and beside the code, and `stet prove` checks them.

**These are proved of one decision,** for every call, place, plan and list of own numbers, and whatever the lookup answers:
- A call is home, and gets its action and its reason, just as "How it decides" says. So neither a translated call nor a number in a closed block is ever queried, a query holds exactly the full national number that was dialed, and no call is sent to a blank routing number, or to one that the switch named as its own.
- The lookup is called at most once, with the dialed number, and only for the rows there that need its answer. So 911 never waits for it if the plan's `shortest` is more than 3.
- `decide` fails just when the lookup does and the call isn't home.
- Any action or decision prints as one line of printable ASCII.
- Any lengths with `1 <= shortest <= longest` make a `Plan`, and no others do. Any dialed text, routing number and indicator make a `Call`, and any answer can be recorded on it.
- Apart from refusing a bad plan as it runs, the package never panics or loops forever. Your lookup still can.

**These are proved of a path of any length,** even if its switches' tables or plans disagree, and some lookups or queries fail:
- Once a query has been answered, no switch queries again, and none queries a call that arrives with a routing number or the indicator. Any other call gets an answer just when some switch that's told to query can reach the registry.
- A call that doesn't come home ends up at the registry's routing number if it got an answer, and otherwise at the one that it arrived with. If that's none or blank, it's routed as dialed.
- A call ends at the first switch where it's home, and nowhere else. It's released if the tables there say that the number isn't served, and is otherwise delivered, even if they're down. But if that switch doesn't take the number for a full national one, the call ends up routed as dialed.

That proof assumes that each switch records any answer and decides again, does as "Acting on a decision" says about failures and home calls, and passes on any call that it isn't told to deliver or release.

**This is proved at each stage of a port,** between any two switches and on a path of any length. If switches follow "Which line rings" and "Porting a number", however early they mark or late they clear, a call rings the line where the registry says that the number lives, and is queried at most once.

That proof assumes that every lookup and query is answered, and that the port takes no step while the call is on its way. The plan is `north_america`, the block is open, and the call sets out with no routing number or indicator. Each switch has one routing number, with no spaces, and the registry answers none for a number that lives at its block's holder.

**The compiler checks** that deciding changes nothing, and has no effect but calling the lookup. test/read_only_lookup.sh tries lookups that it should accept and refuse.

**These are only tested,** by `stet test --scripts`: that the failure which reaches you is the lookup's own, that an importer can reach the names above, what it means to leave out an optional field or argument, the printed words and escapes, the advice for a port that's called off, and the demo. The advice in "Which line rings" for `block_closed` and `not_national(…)` is neither proved nor tested.
