# Notes

## Open questions about the spec
None.

## Rules that must always hold
1. Trust units are never created or lost in a transfer, whatever the network drops, repeats or
   reorders, and whichever nodes restart. A change of supply adds or removes just its difference.
2. No endorsement carries more units than its capacity. Until a step settles, one that it withdrew
   or lowered may carry up to its old capacity.
3. A group without a founder never gains more recognized editors than its incoming endorsements can
   carry.
4. Every final recognition has an unbroken chain back to a founder, and the chains fit all the
   supplies and capacities at once. They pass only through founders and recognized editors.
5. An editor who has been recognized stays recognized while units are rerouted. They lose recognition
   only if an endorsement that a step withdrew or lowered was carrying units, and led to them directly
   or by others that were carrying units.
6. Nobody is excluded while a spare unit could still be routed to them, and every exclusion is
   explained, by a bottleneck or by there being no chain of endorsements from a founder.
7. When a run ends or a step settles, every unit is either used by a recognized editor or back with
   a founder. Rules 3, 4 and 6 then hold for the endorsements that stand.
8. A node reads and acts for only its own community's accounts, and learns only the changes that name
   them. The simulation may tell it facts about the whole network that name no account, such as when
   all have settled, but not whom to recognize.
9. Editors who were recognized before a step come first. At least as many keep recognition as could
   by chains through only founders and each other, using the step's new endorsements too.
10. With the same options, adding steps at the end never alters what is reported for the start or for
    earlier steps. The start is settled exactly as `run` settles it.
11. Whether a step's endorser is known doesn't depend on the order of the step's lines.

## Other rules
- A founder uses no unit, and isn't counted among the editors.
- Names are compared exactly, so Ada@en and ada@en are different accounts. But a file is refused if
  two of its accounts differ only in invisible characters, or in how the same accent is encoded.
- A line ends with LF, CR LF or CR. Any Unicode space parts its words, so a name can't have one.
- A file is refused if an account endorses itself, or if a founder or an endorsement is given twice.
- A supply or a capacity is from 1 to 2^56, and the supplies add up to no more than that, once a whole
  step has taken effect.
- An unknown endorser and too much supply are found at the end of their step, and the earliest such
  line is named. So another kind of mistake later in that step is named first.
- Units that only went around a ring of endorsements count as carried.
- A founder's supply may be lowered past its spare units. Other founders then take over its editors
  where they can, and editors whom rule 5 doesn't protect in that step give way. That includes those
  behind a lowered endorsement whose units still fit it. A lowering that would unseat anyone else
  is refused.
- An account in a file of changes is also refused if it only looks like one in the roster.
- Two steps may have the same name, and `endorse` may set the capacity that already stands.
- Founders can be endorsed, and pass on each other's units, but none ends with more than it supplied.
- Beyond its own accounts and their neighbors, a node knows only two numbers that are fixed for each
  step: how many accounts there are, and the height at which a founder takes its units back. It also
  knows whether the step lowers some supply below what that founder's endorsements carry, but not
  whose. From time to time it's told that nobody is in need, or of a height that no account has. All
  nodes hear that together, while none is down. The trace shows it, but it isn't counted as a message.
- In a step, an editor may lose recognition and regain it, and only the trace shows that. Any step,
  even an empty one, may change the chain that's printed for an editor who stays recognized.
- A crash keeps a node's books, recalls and heights. It wipes its timers and what it heard of its
  neighbors' heights and confirmations, and messages that reach the node while it's down are lost.
- A message within one community takes one round, and only a crash can lose it.
- A duplicate can itself be duplicated or lost, and the `Network` line counts those too. So it may
  count a message as lost though an earlier copy arrived.
- Every crash that `--restarts` asks for happens, even if the nodes have settled by then.
- The simulation sees when the nodes have settled, and works out the chains and bottlenecks from
  their books. The nodes don't detect the end themselves.
