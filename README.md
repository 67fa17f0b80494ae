# portability
Decides whether a telephone switch must query the number portability registry for a call. It answers `query`, `route_as_dialed` or `route_to` the attached routing number, and gives its reason. It doesn't send the query itself.

Add it to your project with `stet add PATH_TO_THIS_FOLDER telecom/portability`, and then:

```stet
import telecom/portability { Call, Listing, north_america }

const open_blocks: Set<Text> = Set.of(["212555"])
const own_lines: Set<Text> = Set.of(["2125550188"])

fn look_up(number: Str) -> Listing {
  Listing {
    is_block_open: open_blocks.has(number.first_bytes(6)),
    is_served_here: own_lines.has(number),
  }
}

fn main() {
  var call = Call { dialed: "2125550123" }
  decision = portability.decide(call, :next_to_last, north_america, look_up)
  Console.print("{decision.action}")  // query 2125550123

  call.record_answer("6465550000")  // The registry's answer, or none if the number isn't ported.
  next = portability.decide(call, :terminating, north_america, look_up)
  Console.print("{next}")  // route to 6465550000, because the call is already translated
}
```

demo/main.stet follows three calls through three switches. Run it with `stet run demo/main.stet`.

## What you pass
- **The call:** `dialed`, and any `routing_number` and `is_translated` indicator that earlier switches attached. Take off a trunk prefix or a country code first, since nothing is stripped for you: in North America, `12125550123` and `+12125550123` aren't queried.
- **The switch's place:** `:upstream`, `:next_to_last` or `:terminating`. An originating switch is `:next_to_last` on a local call, and `:upstream` if it hands the call to a long-distance carrier.
- **The numbering plan:** `north_america`, or your country's lengths, as in `Plan { shortest: 9, longest: 10 }`. Only digits and length are checked, so have your lookup say that a block it doesn't know is closed. A plan's lengths must leave out your country's emergency numbers for them to be safe, since they skip the lookup only by not being full national numbers. If a plan allows three digits, 911 is looked up, fails while your tables are down, and is queried if the lookup calls its block open.
- **The lookup,** which is given the whole dialed number. `is_served_here` is about that number, so it's false once the number has been ported away. If the lookup fails, `decide` fails in the same way.

**If your query gets no answer,** don't call `record_answer`. Passing it none says that the number isn't ported, and no later switch would ask. Pass the call on as it came, and a later switch can still query. The same goes for a lookup that fails.

## How it decides
The first row that fits applies.

| When | Action | Reason |
|-|-|-|
| The call has a routing number and the indicator | `route_to(routing number)` | `already_translated` |
| It has just a routing number | `route_to(routing number)` | `routing_number_without_indicator` |
| It has just the indicator | `route_as_dialed` | `found_not_ported` |
| What was dialed isn't a full national number | `route_as_dialed` | `not_national(…)`, with `not_digits`, `too_short` or `too_long` |
| The block is closed to porting | `route_as_dialed` | `block_closed` |
| This switch serves the number | `route_as_dialed` | `served_here` |
| The switch is `:upstream` | `route_as_dialed` | `left_to_later_switch` |
| It's `:next_to_last` | `query(dialed number)` | `responsible_for_query` |
| It's `:terminating` | `query(dialed number)` | `arrived_unqueried` |

A routing number that's empty or only spaces (U+0020) counts as none throughout this page, whether it arrived with the call or was recorded as the registry's answer. One with any other character in it is followed exactly as it came, with its spaces. That includes tabs and zeros, since the package can't know every network's filler. So if a neighbor or your registry fills an unused field with anything but spaces, pass none in its place.

## What's proved
For every call, place and plan, and whatever the lookup answers:
- A call that carries a routing number or the indicator is never queried. If it carries a routing number, it's routed there.
- No call is sent to a routing number that's empty or only spaces. Such a call gets the action, the reason and the use of the lookup that it would with no routing number.
- A number is never queried if the lookup says that its block is closed.
- A query holds exactly the dialed number, which is all digits and has a length that the plan allows. With `north_america`, that's ten digits.
- The action and the reason are those of the first row of the table that fits.
- The lookup is called at most once, with the dialed number, and only if none of the first four rows fits. `decide` fails just when the lookup does. So translated calls get through while your tables are down, and so does 911, as long as the plan's `shortest` is more than 3.
- Every `Plan` has `1 <= shortest <= longest`, and any such lengths make one.
- Any dialed text, routing number and indicator make a `Call`, and any answer can be recorded on it.
- The package's own code never panics or loops forever, apart from refusing a bad `Plan` (below). Your lookup still can.

On a path of any length, even if the switches' tables or plans disagree, and some lookups or queries fail:
- Once a query has been answered, no switch queries the call again. None queries it at all if it arrives with a routing number or the indicator.
- A new call gets an answer just when some switch that isn't `:upstream` takes the number for a full national one, finds the block open, doesn't serve the number and can reach the registry. The call then ends up with the registry's routing number, or is routed as dialed if the registry says that the number isn't ported.
- A call that gets no answer ends up with the routing number that it arrived with, or is routed as dialed if it had none.
- No call ends up at a routing number that's empty or only spaces, whatever it arrives with and whatever the registry says.

**Where the proofs stop.** They take your lookup and the registry at their word. Those about a path assume that a switch which gets an answer calls `record_answer`, that one whose lookup or query fails routes the call as dialed and leaves it unchanged, and that each switch passes the call on. Sending the query and routing the call are your code's jobs.

**Checked by the compiler.** Deciding changes nothing: `decide` only reads the call and has no effect but calling the lookup, and a lookup that would edit your tables or the call, or write a file, doesn't compile. A lookup may read a file, log and print. test/read_only_lookup.sh tries each of these lookups, under `stet test --scripts`.

**Checked at run time.** Making a `Plan` without `1 <= shortest <= longest` panics, so test lengths that come from a configuration file first.

**Only tested.** That the failure which reaches you is the lookup's own, that an importer can reach the names above, how a decision prints, and the demo.
