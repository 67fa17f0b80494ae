# Notes

## Open questions about the spec
None.

## Rules that must always hold
1. A call that carries the indicator, or a routing number with anything but spaces in it, is never queried again, whichever switch sees it.
2. A number in a block that's closed to porting is never queried.
3. Only a full national number of valid length is queried, and the registry gets exactly what was dialed.
4. Deciding never changes the block table or the call.
5. A customer who has changed carriers still gets their calls: the query isn't skipped by every switch on the path, and its answer isn't ignored.
6. The reason that's given for a decision is true, taking the indicator at its word for a full national number. No switch says that a query found a number unported when it isn't a full national number there.
7. A customer who hasn't changed carriers still gets their calls, which are routed as dialed.
8. What isn't a full national number by the plan, such as 911 in North America, is never held up by the lookup or by a query.
9. A plan has at least one valid length, and none below one.
10. No call is ever sent to a routing number that's empty or only spaces.
11. A switch is never told to route a call to a routing number that it has named as its own. A call that carries one is *home*.
12. A call is released only if it's home, and the lookup has said that this switch doesn't serve the number.
13. On a whole path, a call that comes home to the switch that serves its number, and takes that for a full national one, is delivered, even if that switch's tables are down, with at most one answered query.
14. A call to a number that the lookup says is *moving* is never routed as dialed merely because this switch serves it, or because the query is a later switch's job. Unless rule 1, 2 or 3 forbids it, the switch queries, with the reason `moving`. So a moving number in a closed block is routed as dialed, and a home call to a moving number is delivered or released.
15. A number isn't moving unless the lookup says so, and the rule for moving numbers changes no decision about any other.
16. If switches follow README.md, and their lookups and queries are answered, a call at any stage of a port rings the line where the registry says that the number lives.
17. A printed action or decision is always one line of printable ASCII.

## Other rules
- A switch has no limit on how many routing numbers it names, and may name one twice. Two switches may name the same one, and the call is then home at the first that it reaches.
- Only a number's digits and length are checked. So under a plan with several lengths, a number that still has its trunk prefix is queried with it if that length is allowed too, unless the lookup calls its block closed.
