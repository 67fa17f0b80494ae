# Reviews

## 2027-01-07, at 403f3cb
**No bug found.**

### What was tried
- README.md's example, in a fresh project that got the package by `stet add`, and the demo.
- 116,688 decisions from that project, against a separate model of README.md's two tables. They cross odd dialed text (prefixes, other scripts' digits, a newline, nothing), routing numbers (padded, blank, tabs, zeros), the indicator, own numbers, each place, two plans, and every answer or failure of the lookup. All agreed, in their printed words too.
- A moving number with each kind of answer from the registry, and plans at the edges of their lengths.
- 400,000 digits with as many spaces for a routing number, and 200,000 own numbers, all different or all alike. The work grows in step with the input.
- Lookups that edit a shared or locked table, edit one from a task, or remove or rename a file. None compiles.

### Gaps for the owner to decide
Each was seen, and is as the spec, a ticket or README.md has it, but could hurt a customer. The number is 2125550123, in an open block, unless the line says otherwise.
1. **A port back to the block's holder.** The old switch serves the number and marks it as moving, and the registry now answers none. Deciding again gives `route_as_dialed`, `found_not_ported`, just as when a first port hasn't happened yet (the ticket's case 4). There the switch should ring its own line, and here that line is unused. The decision doesn't tell them apart, and README.md doesn't say to send this one to the block's holder.
2. **A slow lookup holds up a home call.** With a lookup that waited ten simulated minutes and then failed, the call was delivered as `unchecked` after ten minutes. Translated calls get through while the tables are down only if the lookup gives up promptly.
3. **A mark does nothing in a closed block** (NOTES.md, question 1). Served, moving and closed gives `route_as_dialed`, `block_closed`, so the unused line rings.
4. **A mark does nothing once a call has been queried** (NOTES.md, question 2). At the old switch, a home call is delivered, and one with just the indicator is routed as dialed. At the new switch, a home call for a number that's marked but not yet served or reserved is released as `misrouted`, which says to correct a registry that's right.
5. **The path proofs assume that a call routed as dialed is passed on.** An old switch that still serves the number may ring its own line instead, if it hasn't marked the number, or its lookup or query fails. No later switch can then rescue the call.
6. **911 follows any routing number that isn't the switch's own,** so a neighbor's filler of zeros gives `route to 0000000000`. And under a plan that allows three digits, a home call to 911 is released if the switch doesn't serve it.
7. **A home call that still has its trunk prefix isn't delivered.** 12125550123 is routed as dialed, and loses its routing number as README.md says to do. Later switches then say that "a query found that the number isn't ported", which is untrue of a ported number, and don't query.

## 2027-01-07, at 1b9e014
**No bug found.** The review above was mostly about single decisions, so this one is about the package inside a working switch.

### What was tried
- 720 calls through the five stages of a port, each sent on wherever its decision said: away from the block's holder, between two other carriers and back, from each switch, local and long-distance. With the number marked at both switches, every call rang the live line. None circled, was released or was queried twice. In these runs a switch rang its own line for `served_here`, and sent other calls that were routed as dialed on toward the block's holder, which avoids gap 1.
- 10,000 calls at once, with 5,000 own numbers and lookups that were slow or failed. Each got its own right answer.
- Every ASCII character at every position of a dialed number and of a routing number, up to 70 long, in an optimized build. All 636,160 decisions were right. Five million more took under 0.1 s, with one own number or with 5,000.
- Lookups that are canceled, run past a deadline, panic, or read a file that's missing or cut short.
- More lookups that change something: through a cleanup, a `Frozen` table, a provider of `Console`, or by appending to a file. None compiles. Those that read a shared table or the clock, or set a time limit, do.
- A `Plan` with bad lengths, read from JSON or edited afterward. Both are refused. A `Call` comes back from JSON unchanged.
- `stet release` of the package, and of an importer under `must not panic` and `must terminate`, which proved that its second decision is never a query.

### More gaps for the owner to decide
As above, each was seen, and breaks no rule of the spec or a ticket. The number is 2125550123, in an open block.

8. **The new switch needs the mark too.** If its tables have the line before the registry changes, and only the old switch has marked the number, its own customers' calls get `route_as_dialed`, `served_here`, and ring a line that isn't in use yet. Marking the number there too mended every such call. README.md gives only the old switch's reason to mark.
9. **Marking early isn't safe at a switch that leaves out its own routing numbers.** It serves a customer who once ported in, and gives `served_here`. Once the number is marked, it queries, records its own 2125550000, and is told `route to 2125550000`, which is itself. README.md says without condition that marking early is safe, and lets a switch leave those numbers out.
10. **Any failure of the lookup delivers a home call, and not just an outage.** A lookup written as `lines.get(number) else fail NoSuchLine {}` gives `deliver`, `unchecked` for a number that the switch doesn't have, so a wrong registry is never reported as `misrouted`. A lookup that fails because its task was canceled, as when the caller hangs up, also gives `deliver`. README.md doesn't say that an unknown number must be an answer, or to test for a cancel before ringing.
11. **A lookup can't ask a table server over HTTP.** Even `web.Client.get` is refused as `effect-not-allowed`, also behind a `readonly` operation of the switch's own port. So is `tasks.isolated`, so a lookup can't contain its own panic, which then ends a home call that a failure would have let through. A switch can fetch the listing before it calls `decide`, but then it must itself keep 911 and translated calls from waiting for that. README.md names neither limit.
12. **A neighbor's routing number is printed raw.** With a newline in it, `Console.print("{decision}")` wrote `route to 1`, and then a second line that began `deliver 2125550123, because`. So a neighbor could forge a line in a call record that's written that way. `Log.line` escapes it.
