# Reviews

## 2027-01-07, at 403f3cb
**No bug found.**

### What was tried
- README.md's example, in a fresh project that got the package by `stet add`, and the demo.
- 116,688 decisions from that project, against a separate model of README.md's two tables. They cross odd dialed text (prefixes, other scripts' digits, a newline, nothing), routing numbers (padded, blank, tabs, zeros), the indicator, own numbers, each place, two plans, and every answer or failure of the lookup. All agreed, in their printed words too.
- A moving number with each kind of answer from the registry, and plans at the edges of their lengths.
- 400,000 digits with as many spaces for a routing number, and 200,000 own numbers, all different or all alike. The work grows in step with the input.
- Lookups that edit a shared or locked table, edit one from a task, or remove or rename a file. None compiles.

### Gaps for the owner to decide
Each was seen, and is as the spec, a ticket or README.md has it, but could hurt a customer. The number is 2125550123, in an open block, unless the line says otherwise.
1. **A port back to the block's holder.** The old switch serves the number and marks it as moving, and the registry now answers none. Deciding again gives `route_as_dialed`, `found_not_ported`, just as when a first port hasn't happened yet (the ticket's case 4). There the switch should ring its own line, and here that line is unused. The decision doesn't tell them apart, and README.md doesn't say to send this one to the block's holder.
2. **A slow lookup holds up a home call.** With a lookup that waited ten simulated minutes and then failed, the call was delivered as `unchecked` after ten minutes. Translated calls get through while the tables are down only if the lookup gives up promptly.
3. **A mark does nothing in a closed block** (NOTES.md, question 1). Served, moving and closed gives `route_as_dialed`, `block_closed`, so the unused line rings.
4. **A mark does nothing once a call has been queried** (NOTES.md, question 2). At the old switch, a home call is delivered, and one with just the indicator is routed as dialed. At the new switch, a home call for a number that's marked but not yet served or reserved is released as `misrouted`, which says to correct a registry that's right.
5. **The path proofs assume that a call routed as dialed is passed on.** An old switch that still serves the number may ring its own line instead, if it hasn't marked the number, or its lookup or query fails. No later switch can then rescue the call.
6. **911 follows any routing number that isn't the switch's own,** so a neighbor's filler of zeros gives `route to 0000000000`. And under a plan that allows three digits, a home call to 911 is released if the switch doesn't serve it.
7. **A home call that still has its trunk prefix isn't delivered.** 12125550123 is routed as dialed, and loses its routing number as README.md says to do. Later switches then say that "a query found that the number isn't ported", which is untrue of a ported number, and don't query.
