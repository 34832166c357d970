# Notes

## Rules that must always hold
1. Trust units are never created or lost in a transfer, whatever the network drops, repeats or
   reorders, and whichever nodes restart. A change of supply adds or removes just its difference.
2. No endorsement carries more units than its capacity, and a group without a founder never gains
   more recognized editors than its incoming endorsements can carry. Until a step settles, an
   endorsement that it withdrew or lowered may carry up to its old capacity.
3. When a run ends or a step settles, every unit is either used by a recognized editor or back with
   a founder, and every recognized editor has an unbroken chain back to a founder. The chains pass
   only through founders and recognized editors, and fit all the supplies and capacities that then
   stand, all at once.
4. By then, nobody is excluded while a spare unit could still be routed to them. Every exclusion is
   explained, by a bottleneck or by there being no chain of endorsements from a founder.
5. A recognized editor stays recognized while units are rerouted. They can lose recognition only in a
   step that puts them at risk: it withdraws or lowers an endorsement that was carrying units, and
   that led to them directly or by others that were carrying units. A lowering of supply that would
   unseat anyone else is refused.
6. Editors who were recognized before a step come first. At least as many keep recognition as could
   by chains through only founders and each other, using the step's new endorsements too.
7. A node reads and acts for only its own community's accounts, and learns only the changes that name
   them. The simulation may tell it facts about the whole network that name no account, but not whom
   to recognize.
8. With the same options, adding steps at the end never alters what is reported for the start or for
   earlier steps. The start is settled exactly as `run` settles it.
9. Whether a step's endorser is known doesn't depend on the order of the step's lines.

## Other rules

### Files
- A line ends with LF, CR LF or CR. Any Unicode space parts its words, so a name can't have one.
- Names are compared exactly, so Ada@en and ada@en are different accounts. But an account is refused
  if it differs from an earlier one, in either file, only in invisible characters or in how the same
  accent is encoded.
- The invisible characters are those that Unicode 17 calls default ignorable, its format characters
  (category Cf), and the blanks U+2800, U+16FE4 and U+1D159. A name that has no twin may have one,
  unless it's unsafe to print.
- A file is refused if an account endorses itself, and a roster if it gives a founder or an
  endorsement twice.
- A supply or a capacity is from 1 to 2^56, and the supplies add up to no more than that, once a whole
  step has taken effect.
- A step may be empty, or have the same name as another. It can change each endorsement or founder
  only once, and `endorse` may set the capacity that already stands.
- A step's endorser is known if the roster or an earlier step mentions it, or if any line of the same
  step endorses it or names it as an `editor`. An unknown one is refused.
- An unknown endorser and too much supply are found at the end of their step, and the earliest such
  line is named. So another kind of mistake later in that step is named first.
- A refusal prints nothing, even with `--trace`. One for a lowered supply names every lowering of that
  step that was left unmet, in the file's order. One that could never be met is always among them,
  but the others may work without it.
- Either file of `follow` may be `-` for standard input, but not both.

### Recognition
- A founder uses no unit, and isn't counted among the editors. Founders can be endorsed, and pass on
  each other's units, but none ends with more than it supplied.
- Where several limits lie one behind another, a bottleneck names the nearest to the excluded editors
  that holds the whole group back.
- A loss is marked `no chain` if no endorsements lead to the editor from a founder, and otherwise
  `bottleneck`.
- In a step, an editor may lose recognition and regain it, and only the trace shows that. Any step,
  even an empty one, may change the chain that's printed for an editor who stays recognized.

### The network
- Beyond its own accounts and their neighbors, a node knows only how many accounts there are, the
  height at which a founder takes its units back, and whether the step lowers some supply below what
  that founder's endorsements carry. These are fixed for each step.
- The nodes don't detect the end of their work. The simulation sees it, tells them when the next stage
  of a step begins, and works out the chains and bottlenecks from their books.
- From time to time, the simulation tells all the nodes that nobody is in need, or of a height that no
  account has. The trace shows that, but it isn't counted as a message.
- A crash keeps a node's books, recalls and heights. It wipes its timers and what it heard of its
  neighbors' heights and confirmations, and messages that reach the node while it's down are lost.
- `--restarts` counts the crashes in the start and in each step. They all happen, even if the nodes
  have nothing left to do by then.
- `follow` prints a `Network` line only with `--trace`, and it covers the whole history.
- A message within one community takes one round, and only a crash can lose it.
- A duplicate can itself be duplicated or lost, and the `Network` line counts those too. So it may
  count a message as lost though an earlier copy arrived.
