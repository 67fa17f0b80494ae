# Notes

## Rules that must always hold
1. A call that carries the indicator, or a routing number with anything but spaces in it, is never queried again, whichever switch sees it.
2. A number in a block that's closed to porting is never queried.
3. Only a full national number, of a length that the plan allows, is queried, and the registry gets exactly what was dialed. Anything else, such as 911 in North America, is never held up by the lookup or by a query.
4. Deciding never changes the block table or the call.
5. A customer gets their calls, whether or not they've changed carriers.
   - If they haven't, their calls are routed as dialed.
   - If they have, the query isn't skipped by every switch on the path, and its answer isn't ignored.
   - A call that comes home to the switch that serves its number, and takes that for a full national one, is delivered, even if that switch's tables are down, with at most one answered query on its whole path.
   - At any stage of a port, a call rings the line where the registry says that the number lives, if switches follow README.md, and their lookups and queries are answered.
6. The reason that's given for a decision is true, taking the indicator at its word for a full national number. No switch says that a query found a number unported when it isn't a full national number there.
7. A plan has at least one valid length, and none below one.
8. No call is ever sent to a routing number that's empty or only spaces.
9. A switch is never told to route a call to a routing number that it has named as its own. A call that carries one is *home*.
10. A call is released only if it's home, and the lookup has said that this switch doesn't serve the number.
11. A number is *moving* only if the lookup says so, and this rule applies to no other. A call to one is never routed as dialed merely because this switch serves it, or because the query is a later switch's job. Unless rule 1, 2 or 3 forbids it, the switch queries, with the reason `moving`. So a moving number in a closed block is routed as dialed, and a home call to a moving number is delivered or released.
12. A printed action or decision is always one line of printable ASCII.

## Other rules
- A switch has no limit on how many routing numbers it names, and may name one twice. Two switches may name the same one, and the call is then home at the first that it reaches.
- Under a plan with several lengths, a number that still has its trunk prefix is queried with it if that length is allowed too, unless the lookup calls its block closed.
