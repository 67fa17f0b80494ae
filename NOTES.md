# Notes

## Open questions about the spec
1. **Does "this switch serves it" mean the number or its block?** We take it to mean the number. A switch keeps its block when one customer ports away, so going by the block would send that customer's calls to a dead line. The lookup is given the whole number for this reason.
2. **Is a routing number that arrives without the indicator "translated"?** We take it that it is, since the call then isn't queried twice on either reading. It has its own reason, so that a switch which distrusts its neighbor can tell.
3. **Which places in the call path query?** We take the next-to-last network to be responsible, as is usual in North America. A switch before it leaves the query to it, and the terminating switch queries if nobody has.
4. **Which lengths are valid?** The spec names no country, so the caller gives the shortest and the longest. Only length is checked, so with 9 to 10 digits, a 9-digit number that still has its trunk prefix is queried with it, unless the lookup calls that block closed.
5. **Must emergency numbers skip the lookup under every plan?** The spec doesn't mention them, so they skip it only by being too short. If a plan allows three digits, 911 is looked up, fails while the tables are down, and is queried if the lookup calls its block open. The alternative is for a plan to list its emergency numbers.

## Rules that must always hold
1. A call that carries the indicator, or a routing number with anything but spaces in it, is never queried again, whichever switch sees it.
2. A number in a block that's closed to porting is never queried.
3. Only a full national number of valid length is queried, and the registry gets exactly what was dialed.
4. Deciding never changes the block table or the call.
5. A customer who has changed carriers still gets their calls: the query isn't skipped by every switch on the path, and its answer isn't ignored.
6. The reason that's given for a decision is true.
7. A customer who hasn't changed carriers still gets their calls, which are routed as dialed.
8. What isn't a full national number by the plan, such as 911 in North America, is never held up by the lookup or by a query.
9. A plan has at least one valid length, and none below one.
10. No call is ever sent to a routing number that's empty or only spaces.

## Other rules
- A switch that gets its own routing number is told to route to it, like any other. Recognizing that number, and ringing the dialed line, is the switch's job.
