# Notes

## Open questions about the spec
- Does a founder use one of its own units? Here it doesn't. Founders are trusted from the start, and
  aren't counted among the recognized editors.
- Who should win when editors compete for too few units? Here it's whoever a unit reaches first, so
  the network's timing can change who is recognized, though never how many.
- Can endorsements be added or withdrawn while the nodes negotiate? Here they're fixed for a run.

## Rules that must always hold
1. Trust units are never created or lost in a transfer, whatever the network drops, repeats or
   reorders, and whichever nodes restart.
2. No endorsement carries more units than its capacity.
3. A group without a founder never gains more recognized editors than its incoming endorsements can
   carry.
4. Every final recognition has an unbroken chain back to a founder.
5. An editor who has been recognized stays recognized while units are rerouted.
6. Nobody is excluded while a spare unit could still be routed to them, and the bottlenecks that are
   listed account for every exclusion.
