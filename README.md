# vouch

Recognizes dependable editors across independently run language communities. Founders supply whole
units of trust, endorsements carry a limited number of them, and each recognized editor uses one. So
one careless endorsement can't admit a crowd of fakes.

Each community is a simulated node. The nodes push, return and reroute units over a network that
loses, repeats and reorders their messages, while they crash and restart.

## Running it

Build it with `stet build`, which writes tmp/main.

    $ tmp/main run examples/careless.txt
    Recognized 7 of 11 editors
      chloe@fr: bruno@de -> chloe@fr
      dev@en: ada@en -> dev@en
      emil@de: bruno@de -> emil@de
      farah@ar: bruno@de -> emil@de -> farah@ar
      gamal@ar: ada@en -> dev@en -> farah@ar -> gamal@ar
      mallory@fr: ada@en -> chloe@fr -> mallory@fr
      sock1@fr: ada@en -> chloe@fr -> mallory@fr -> sock1@fr

    Bottleneck: 2 units for 5 editors
      full endorsement: chloe@fr -> mallory@fr, capacity 2
      recognized: mallory@fr, sock1@fr
      excluded: sock2@en, sock3@de, sock4@de

    Excluded, with no chain of endorsements from a founder
      hana@ja

    Units: 10 supplied, 7 used, 3 left with founders
    Network: 5 nodes, 120 rounds, 93 messages, 20 lost, 3 duplicated, 3 restarts

Each chain is the route of one unit. A bottleneck is a group of editors who compete for too few
units, with the full endorsements and spent founders that its units come from. Where several limits
lie one behind another, it names the nearest to the excluded editors that holds the whole group back.

    tmp/main run examples/careless.txt --trace    # every push, return, loss and crash
    tmp/main run examples/careless.txt --seed 7 --loss 60 --duplicates 30 --delay 5 --restarts 20
    tmp/main invent --editors 50 --fakes 200 --careless 3 | tmp/main run -

Each command has a `--help`. The same file and options always give the same run. The exit code is 1
for a mistake in a file, and 2 for a wrong option, a file that can't be read or lost output.

A file has these lines, in any order. An account is NAME@COMMUNITY, and exists once it's mentioned.

    founder ada@en 6          # supplies 6 units
    endorse ada@en bob@de 4   # carries up to 4 units from Ada to Bob
    editor hana@ja            # only needed for an account that no other line mentions

## Following changes

`follow` settles a roster as `run` does, and takes the same options. Then the nodes carry on from
their books through each step in a second file. One of the two files may be `-`.

    step march                  # begins a step, whose lines take effect together
    endorse ada@en bob@de 2     # adds an endorsement, or sets its capacity
    withdraw ada@en carl@fr     # removes one that stands
    founder ada@en 8            # raises or lowers a founder's supply to 8
    editor hana@ja              # mentions an account

A step may be empty, and can change each endorsement or founder only once. So that a typo doesn't
pass for a new account, an `endorse` line is refused unless its endorser is mentioned in the roster or
an earlier step, or is endorsed or named in an `editor` line anywhere in the same step.

    $ tmp/main follow examples/careless.txt examples/changes.txt
    Start: 7 of 11 recognized
    Step february: 8 of 11 recognized
      gained: hana@ja
    Step march: 6 of 11 recognized
      lost: mallory@fr (no chain)
      lost: sock1@fr (no chain)

    Recognized 6 of 11 editors
      chloe@fr: ada@en -> chloe@fr
      ...

The final outcome follows in the form of `run`. `no chain` means that no endorsements lead to the
editor from a founder, and otherwise a loss is marked `bottleneck`. Those who were recognized before
a step come first, and any units that remain go to anyone in need. `--restarts` counts the crashes
in each step. `--trace` prints the events first, and adds a `Network` line for the whole history.

### Lowering a supply

Spare units wait for the next careless endorsement. This takes the three in examples/careless.txt
out of circulation:

    $ printf 'step trim\nfounder ada@en 3\n' | tmp/main follow examples/careless.txt -
    Start: 7 of 11 recognized
    Step trim: 7 of 11 recognized
    ...
    Units: 7 supplied, 7 used, 0 left with founders

If the founder's own spare units aren't enough, other founders take over its editors. Lowering a
supply never unseats anyone by itself. Only those editors can give way whom the same step puts at
risk, by withdrawing or lowering an endorsement whose units led to them. If the nodes can't free the
difference, as with `founder ada@en 2` above, the line is refused like any other mistake. The
refusal names every lowering of that step that was left unmet, a line for each, in the file's order.
One that could never be met is always among them, but the others may work without it.

## Limits

- An endorsement counts as carrying units even if they only went around a ring of endorsements. No
  printed chain shows those, so an editor can lose recognition though no printed chains link them
  to what was withdrawn.
- A lowering may change which editor at risk gives way, even in a group that no endorsement connects
  to that founder. If the supply was in use, every editor at risk in that step gives up their unit, and
  competes for one again.
- A lowering that's possible may be refused on every seed. It's accepted whenever the editors who
  aren't at risk can all have chains through just founders and each other. If they need chains through
  other editors, who compete for the same units, the nodes don't try every choice of those editors.
  The seed also affects who is at risk.
- An earlier editor whose chain would need a newcomer may lose to another newcomer, on every seed.
  Earlier editors come first only by chains through founders and each other.
- Timing decides any other competition between editors, so the seed can change who is recognized,
  though not how many. If the supply is short, a fake near a founder can beat a more distant honest
  editor.
- A mistyped endorsed account can't be told from a newcomer. `endorse chloe@fr Mallory@fr 1` makes a
  new account, and leaves the endorsement of mallory@fr as it was.
- Names that merely resemble each other, such as ada@en with a Latin or a Cyrillic a, are separate
  accounts.
- A file is refused if two accounts differ only in invisible characters. Those are the ones that
  Unicode 17 calls default ignorable, its format characters (category Cf), and the blanks U+2800,
  U+16FE4 and U+1D159. Any other counts as visible, even if your font draws nothing for it. A name
  may have an invisible character if it has no such twin, unless that's unsafe to print.
- Rosters with very long routes are slow, as the timings below show.

## How it works

The nodes run the push-relabel method for maximum flow. Every account has a height, and spare units
run downhill. An account that's stuck with some rises until it can pass them on or return them.
Messages carry running totals, so a repeat changes nothing and any later one makes up for a loss.

No route can cross a height that no account has. So from time to time, the simulation looks for one
and tells the nodes. Those above it then know that nobody in need is within their reach, and the
founders among them take their units back. All of them do if they're told that nobody is in need.

A step has up to four stages, and the simulation tells the nodes when all have settled each one.

1. Endorsers recall what a withdrawn or lowered endorsement can no longer carry. An account passes a
   recall on before it gives up its own unit. Units that only went around a ring of endorsements
   leave debts that cancel out, and these are written off.
   Then the other changes take effect.
2. Spare units are routed to overdrawn founders, while the editors who have none refuse them.
3. Spare units are routed afresh, while the editors who weren't recognized before the step refuse them.
4. Spare units are routed to anyone.

A founder is overdrawn while it has more units out than its lowered supply. It draws units as an
editor in need does, and they leave circulation. If it's still overdrawn at the end, the step is
refused. Stage 2 happens only if a supply is lowered below what its founder's endorsements carry.
The recall before it is then total: every editor at risk gives up their unit, until stage 3.

| In src/ | Has |
|-|-|
| ledger, account, recall, node | The rules that a node follows: its books, routing, recalls and retries |
| gate | A node's only way to the accounts, which admits it to its own |
| federation | All that a network can do to the accounts |
| simulation, event | The seeded network and its crashes |
| chains, exclusions, report | The outcome |
| roster, roster_file, change_file, invent | The endorsements, and the changes to them |
| guarantees, routes, tracing, optimum, exposure, precedence, sums | Only proofs |

## Timings

These are with the default faults. A spare unit visits the accounts that it can reach a few times
before it goes home, so on most rosters it adds little.

| Roster | `run` takes about |
|-|-|
| One founder endorses 20,000 editors for 2 units each, and has a unit to spare | 0.1 seconds |
| 2,000 editors with seven endorsements each, and a unit to spare | 0.1 seconds |
| The same with 20,000 editors | 1 second |
| `invent --editors 6000 --fakes 6000` | 0.5 seconds |
| `invent --editors 1000 --fakes 100000` | 0.5 seconds |
| `invent --editors 50000 --fakes 50000` | 9 seconds |
| 50,000 editors endorse one hub, which endorses 50,000 newcomers | 1 second |
| 50,000 editors in 50 generations, with four endorsers each | 1 second |
| The same over seven communities, with a unit to spare and an editor out of reach | 5 seconds |

Each step of `follow` offers the spare units again, so it can take as long as a run or two, even if
it's empty. With `--trace`, the history up to the last lowering is run twice, so that a refusal prints
nothing.

| Roster | Steps | `follow` takes about |
|-|-|-|
| One founder of 20,000 units endorses 20,000 editors | One withdrawal | 0.3 seconds |
| `invent --editors 6000 --fakes 6000` | One that withdraws the careless endorsement | 1 second |
| The same | One that lowers a supply from 6,000 to 600 | 1 second |
| The same | 20 empty ones | 8 seconds |
| 100,000 fakes, all recognized by one endorsement | Two that lower it, and then withdraw it | 13 seconds |
| The same | One that lowers it, and lowers the supply to 10 | 11 seconds |

Some shapes are still slow. The work can grow as the endorsements times the length of the longest
route, so rosters with routes of hundreds of hops are slow with or without spare units. Such a group
can also leave no low height empty, which keeps the spare units of other groups waiting. And the
simulation visits every node at intervals, which shows when there are thousands.

| Roster | `run` takes about |
|-|-|
| A line of 3,000 editors, who each also endorse two others nearby | 4 seconds |
| A line of 5,000 founders, whose units are nearly all spare | 9 seconds |
| A grid of 200 by 200 editors, who endorse their neighbors | 15 seconds |
| The same, with a unit to spare and an editor out of reach | 25 seconds |
| A line of 2,000 editors like the first, beside a founder with 20,000 and a unit to spare | 10 seconds |
| One founder with a unit to spare, and 20,000 editors in as many communities | 4 seconds |

## What's proved

These hold at every moment, for any order of deliveries, losses, duplicates and restarts:

- No unit is created or lost. Those that accounts hold and those in transit add up to what the
  founders supply, so a change of supply adds or removes just its difference. Units that a founder
  has out beyond a lowered supply count as its debt, and no transfer adds to that debt.
- Any message that gets through completes all the transfers that it counts.
- No endorsement carries more than its capacity, and no push along it is larger than that. Here and
  in the next rule, the old capacities stand until a step's units have been recalled.
- A group without a founder never has more recognized editors than its incoming endorsements can
  carry.
- A run keeps the roster that was read, and an editor who is recognized in it stays recognized.
- In a step, only editors at risk can lose recognition, whatever it does to supplies. An editor is at
  risk if an endorsement that the step withdraws or lowers was carrying units, and led to them
  directly or by others that were carrying units. That's so even if the units fit the lower capacity.
- A node is handed messages only for its own community's accounts, and can read, change and speak
  for no others. The ban on reading also rests on a line in package.stet, which the compiler enforces.

These hold at the end of every run and every accepted step, whatever the faults were:

- No unit is left in transit. Each recognized editor has exactly one, and the founders have the
  rest, none more than it supplied. The three numbers worked out for the `Units` line add up.
- No founder's spare unit has a route to an excluded editor, even by sending other units back.
- No other way of routing the units within the supplies and capacities could recognize more editors.
- The search for chains ends and can't panic. It gives one chain for each recognized editor and no
  others, and each leads from a founder to its editor by endorsements in the roster.
- Those chains fit all the supplies and capacities at once, and pass only through founders and
  recognized editors.
- Earlier editors come first: a step keeps at least as many of them as could have chains through
  only founders and each other. That says how many stay, and not which.

Where the proofs stop:

- They don't say that the nodes manage to carry out a step's withdrawals and lowerings. Every step
  checks that, as the next section says, and the rules above hold for it because of those checks.
- They don't say that a run or a step ends, or that any step is accepted. Outside the search for
  chains, they don't rule out a panic either.
- They start from the roster that the nodes are given, and stop at the lists and numbers that the
  report turns into text. That `follow` gives them the roster that your files describe is only tested.
- They assume that all nodes begin each stage of a step together, with no message in flight. The
  simulation sees to that, so no late message from an earlier stage ever arrives.
- They assume that all nodes hear of an empty height at the same moment, though messages may be in
  flight. The simulation waits until no node is down to tell them.
- At each stage, the simulation hands every account its own supply and endorsements. It isn't proved
  to hand over no more.
- They assume that nodes follow the rules, that messages aren't forged or altered, and that what a
  node has saved survives a crash.
- The nodes add to one list of events, for the trace. None reads it, but nothing enforces that.

## What's checked or tested

The bottlenecks aren't proved. Each run checks that every bottleneck's recognized editors use up its
limits exactly, and panics if they don't.

Each step checks at its end that no founder has more units out than its supply, and is refused if one
has. After its recall, it also checks three things, and panics if one fails: every endorsement is
within its new capacity, writing off the debts around a ring changes nobody's holdings, and no editor
has gained recognition.

These are only tested, mostly with random faults on random rosters. Those are either tangles of up
to 16 accounts, or lines of up to 48 with numbers up to 2^56. The scripts in test/ run and time
larger ones.

- The nodes settle, without a panic.
- Spare units take at most 40 transfers for each account and endorsement, in a run or a step, on stars,
  trees and webs of up to 400 accounts.
- Each chain is the shortest that the units left by the earlier chains allow.
- The nodes refuse only a lowered supply, and never if the editors who aren't at risk can all have
  chains through just founders and each other.
- A refusal names just the lowerings that were left unmet, in the file's order.
- A step's endorser is known or not whatever the order of its lines.
- Each exclusion is explained once, an editor is called unconnected just when no endorsements lead
  to them from a founder, and faults don't change the bottlenecks' groups.
- The faults that are asked for happen, and the trace tells of each recognition, each loss of one and
  each crash.
- `follow` starts exactly as `run` does, and later steps don't alter what it reports of earlier ones.
- Every message takes at least a round.
- Reading the files, applying a step's changes, inventing a roster, and printing the gains, the
  losses and the outcome.

The tests also compare the number of recognized editors with a library's maximum flow.
