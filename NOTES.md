# Notes

## Open questions about the spec
- Does a founder use one of its own units? Here it doesn't. Founders are trusted from the start, and
  aren't counted among the recognized editors.
- Who should win when editors compete for too few units? Here it's whoever a unit reaches first, so
  the network's timing can change who is recognized, though never how many. So if the supply runs
  short, a fake near a founder can take the unit that a more distant honest editor would have had.
- Can endorsements be added or withdrawn while the nodes negotiate? Here they're fixed for a run.
- How large must a roster be able to get? Here one of 10,000 accounts or more can take minutes, as
  README.md shows, because no node can tell that a spare unit has nowhere left to go. The simulation
  could tell the founders, but then the nodes wouldn't be working alone.
- Should names that only resemble each other be refused, such as ada@en with a Latin or a Cyrillic a?
  Here they're two accounts, and a reader of the outcome may not be able to tell which is which.

## Rules that must always hold
1. Trust units are never created or lost in a transfer, whatever the network drops, repeats or
   reorders, and whichever nodes restart.
2. No endorsement carries more units than its capacity.
3. A group without a founder never gains more recognized editors than its incoming endorsements can
   carry.
4. Every final recognition has an unbroken chain back to a founder, and the chains fit all the
   supplies and capacities at once.
5. An editor who has been recognized stays recognized while units are rerouted.
6. Nobody is excluded while a spare unit could still be routed to them, and every exclusion is
   explained, by a bottleneck or by there being no chain of endorsements from a founder.
7. When a run ends, every unit is either used by a recognized editor or back with a founder.
8. A node reads and acts for only its own community's accounts.

## Other rules
- Names are compared exactly, so Ada@en and ada@en are different accounts. But a file is refused if
  two of its accounts differ only in invisible characters, or in how the same accent is encoded.
- A line ends with LF, CR LF or CR. Any Unicode space parts its words, so a name can't have one.
- A file is refused if an account endorses itself, or if a founder or an endorsement is given twice.
- A supply or a capacity is from 1 to 2^56, and the supplies add up to no more than that.
- Founders can be endorsed, and pass on each other's units, but none ends with more than it supplied.
- Beyond its own accounts and their neighbors, a node knows only two numbers that are fixed at the
  start: how many accounts there are, and the height at which a founder takes its units back.
- A crash keeps a node's books and heights. It wipes its timers and what it heard of its neighbors'
  heights and confirmations, and messages that reach the node while it's down are lost.
- A message within one community takes one round, and only a crash can lose it.
- A duplicate can itself be duplicated or lost, and the `Network` line counts those too. So it may
  count a message as lost though an earlier copy arrived.
- Every crash that `--restarts` asks for happens, even if the nodes have settled by then.
- The simulation sees when the nodes have settled, and works out the chains and bottlenecks from
  their books. The nodes don't detect the end themselves.
