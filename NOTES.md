# Notes

## Open questions about the spec
None.

## Rules that must always hold
1. A call that carries the indicator, or a routing number with anything but spaces in it, is never queried again, whichever switch sees it.
2. A number in a block that's closed to porting is never queried.
3. Only a full national number of valid length is queried, and the registry gets exactly what was dialed.
4. Deciding never changes the block table or the call.
5. A customer who has changed carriers still gets their calls: the query isn't skipped by every switch on the path, and its answer isn't ignored.
6. The reason that's given for a decision is true.
7. A customer who hasn't changed carriers still gets their calls, which are routed as dialed.
8. What isn't a full national number by the plan, such as 911 in North America, is never held up by the lookup or by a query.
9. A plan has at least one valid length, and none below one.
10. No call is ever sent to a routing number that's empty or only spaces.

## Other rules
- A switch that gets its own routing number is told to route to it, like any other. Recognizing that number, and ringing the dialed line, is the switch's job.
- Only a number's digits and length are checked. So under a plan with several lengths, a number that still has its trunk prefix is queried with it if that length is allowed too, unless the lookup calls its block closed.
