# vouch

Recognizes dependable editors across independently run language communities. Founders supply whole
units of trust, endorsements carry a limited number of them, and each recognized editor uses one. So
one careless endorsement can't admit a crowd of fakes.

Each community is a simulated node. The nodes push, return and reroute units over a network that
loses, repeats and reorders their messages, while they crash and restart.

## Running it

Build it with `stet build`, which writes tmp/main.

    $ tmp/main run examples/careless.txt
    Recognized 7 of 11 editors
      chloe@fr: bruno@de -> chloe@fr
      dev@en: ada@en -> dev@en
      emil@de: bruno@de -> emil@de
      farah@ar: bruno@de -> emil@de -> farah@ar
      gamal@ar: ada@en -> dev@en -> farah@ar -> gamal@ar
      mallory@fr: ada@en -> chloe@fr -> mallory@fr
      sock1@fr: ada@en -> chloe@fr -> mallory@fr -> sock1@fr

    Bottleneck: 2 units for 5 editors
      full endorsement: chloe@fr -> mallory@fr, capacity 2
      recognized: mallory@fr, sock1@fr
      excluded: sock2@en, sock3@de, sock4@de

    Excluded, with no chain of endorsements from a founder
      hana@ja

    Units: 10 supplied, 7 used, 3 left with founders
    Network: 5 nodes, 120 rounds, 93 messages, 20 lost, 3 duplicated, 3 restarts

Each chain is the route of one unit. A bottleneck is a group of editors who compete for too few
units, with the full endorsements and spent founders that its units come from. Where several limits
lie one behind another, it names the nearest to the excluded editors that holds the whole group back.

    tmp/main run examples/careless.txt --trace    # every push, return, loss and crash
    tmp/main run examples/careless.txt --seed 7 --loss 60 --duplicates 30 --delay 5 --restarts 20
    tmp/main invent --editors 50 --fakes 200 --careless 3 | tmp/main run -

Each command has a `--help`. The same file and options always give the same run. The exit code is 1
for a mistake in a file, and 2 for a wrong option, a file that can't be read or lost output.

A file has these lines, in any order. An account is NAME@COMMUNITY, and exists once it's mentioned.

    founder ada@en 6          # supplies 6 units
    endorse ada@en bob@de 4   # carries up to 4 units from Ada to Bob
    editor hana@ja            # only needed for an account that no other line mentions

## Following changes

`follow` settles a roster as `run` does, and takes the same options. Then the nodes carry on from
their books through each step in a second file. One of the two files may be `-`.

    step march                  # begins a step, whose lines take effect together
    endorse ada@en bob@de 2     # adds an endorsement, or sets its capacity
    withdraw ada@en carl@fr     # removes one that stands
    founder ada@en 8            # raises or lowers a founder's supply to 8
    editor hana@ja              # mentions an account

A step may be empty, and can change each endorsement or founder only once. So that a typo doesn't
pass for a new account, an `endorse` line is refused unless its endorser is mentioned in the roster or
an earlier step, or is endorsed or named in an `editor` line anywhere in the same step.

    $ tmp/main follow examples/careless.txt examples/changes.txt
    Start: 7 of 11 recognized
    Step february: 8 of 11 recognized
      gained: hana@ja
    Step march: 6 of 11 recognized
      lost: mallory@fr (no chain)
      lost: sock1@fr (no chain)

    Recognized 6 of 11 editors
      chloe@fr: ada@en -> chloe@fr
      ...

The final outcome follows in the form of `run`. `no chain` means that no endorsements lead to the
editor from a founder, and otherwise a loss is marked `bottleneck`. Those who were recognized before
a step come first, and any units that remain go to anyone in need. `--restarts` counts the crashes
in each step. `--trace` prints the events first, and adds a `Network` line for the whole history.

### Lowering a supply

Spare units wait for the next careless endorsement. This takes the three in examples/careless.txt
out of circulation:

    $ printf 'step trim\nfounder ada@en 3\n' | tmp/main follow examples/careless.txt -
    Start: 7 of 11 recognized
    Step trim: 7 of 11 recognized
    ...
    Units: 7 supplied, 7 used, 0 left with founders

If the founder's own spare units aren't enough, other founders take over its editors. Lowering a
supply never unseats anyone by itself. Only those editors can give way whom the same step puts at
risk, by withdrawing or lowering an endorsement whose units led to them. If the nodes can't free the
difference, as with `founder ada@en 2` above, the line is refused like any other mistake. The
refusal names every lowering of that step that was left unmet, a line for each, in the file's order.
One that could never be met is always among them, but the others may work without it.

## Limits

- An endorsement counts as carrying units even if they only went around a ring of endorsements. No
  printed chain shows those, so an editor can lose recognition though no printed chains link them
  to what was withdrawn.
- A lowering is accepted whenever the editors who aren't at risk can all have chains through just
  founders and each other. If they need chains through other editors, who compete for the same
  units, timing decides, and it may be refused though another choice of editors would have worked.
  On small random rosters, that was so of 7 in 2,771 refusals. The seed also affects who is at risk.
- Timing decides any other competition between editors, so the seed can change who is recognized,
  though not how many. If the supply is short, a fake near a founder can beat a more distant honest
  editor.
- A mistyped endorsed account can't be told from a newcomer. `endorse chloe@fr Mallory@fr 1` makes a
  new account, and leaves the endorsement of mallory@fr as it was.
- Names that merely resemble each other, such as ada@en with a Latin or a Cyrillic a, are separate
  accounts.
- A file is refused if two accounts differ only in invisible characters. Those are the ones that
  Unicode 17 calls default ignorable, its format characters (category Cf), and the blanks U+2800,
  U+16FE4 and U+1D159. Any other counts as visible, even if your font draws nothing for it. A name
  may have an invisible character if it has no such twin, unless that's unsafe to print.
- Large rosters are slow, as the timings below show.

## How it works

The nodes run the push-relabel method for maximum flow. Every account has a height, and spare units
run downhill. An account that's stuck with some rises until it can pass them on or return them.
Messages carry running totals, so a repeat changes nothing and any later one makes up for a loss.

A step has up to four stages, and the simulation tells the nodes when all have settled each one.

1. Endorsers recall what a withdrawn or lowered endorsement can no longer carry. An account passes a
   recall on before it gives up its own unit. Units that only went around a ring of endorsements
   leave debts that cancel out, and these are written off.
   Then the other changes take effect.
2. Spare units are routed to overdrawn founders, while the editors who have none refuse them.
3. Spare units are routed afresh, while the editors who weren't recognized before the step refuse them.
4. Spare units are routed to anyone.

A founder is overdrawn while it has more units out than its lowered supply. It draws units as an
editor in need does, and they leave circulation. If it's still overdrawn at the end, the step is
refused. Stage 2 happens only if a supply is lowered below what its founder's endorsements carry.
The recall before it is then total: every editor at risk gives up their unit, until stage 3.

| In src/ | Has |
|-|-|
| ledger, account, recall, node | The rules that a node follows: its books, routing, recalls and retries |
| gate | A node's only way to the accounts, which admits it to its own |
| federation | All that a network can do to the accounts |
| simulation, event | The seeded network and its crashes |
| chains, exclusions, report | The outcome |
| roster, roster_file, change_file, invent | The endorsements, and the changes to them |
| guarantees, routes, tracing, optimum, exposure, precedence, sums | Only proofs |

Units that nobody can use are slow to come home, so the work can grow as accounts times endorsements,
and further with many founders or communities. Fakes count as accounts, even if they're excluded.

| Roster | Takes about |
|-|-|
| `invent --editors 1000 --fakes 1000` | 1.5 seconds |
| `invent --editors 1000 --fakes 100000` | 50 seconds |
| `invent --editors 6000 --fakes 6000` | 80 seconds |
| One founder endorses 20,000 editors for 2 units each, and has a unit to spare | 150 seconds |

Each step of `follow` offers the spare units twice, so it takes two or three times as long as a run,
even if it's empty. With `--trace`, the history up to the last lowering is run twice, so that a
refusal prints nothing.

| Roster | Steps | `follow` takes about |
|-|-|-|
| `invent --editors 150 --fakes 150` | 100 empty ones | 8 seconds |
| `invent --editors 1000 --fakes 1000` | One that withdraws the careless endorsement | 6 seconds |
| The same | 20 empty ones | 95 seconds |
| `invent --editors 3000 --fakes 3000` | One that withdraws the careless endorsement | 70 seconds |
| The same | One that lowers a supply from 3,000 to 300 | 60 seconds |
| 100,000 fakes, all recognized by one endorsement | Two that lower it, and then withdraw it | 12 seconds |
| The same | One that lowers it, and lowers the supply to 10 | 12 seconds |

## What's proved

These hold at every moment, for any order of deliveries, losses, duplicates and restarts:

- No unit is created or lost. Those that accounts hold and those in transit add up to what the
  founders supply, so a change of supply adds or removes just its difference. Units that a founder
  has out beyond a lowered supply count as its debt, and no transfer adds to that debt.
- Any message that gets through completes all the transfers that it counts.
- No endorsement carries more than its capacity, and no push along it is larger than that. Here and
  in the next rule, the old capacities stand until a step's units have been recalled.
- A group without a founder never has more recognized editors than its incoming endorsements can
  carry.
- A run keeps the roster that was read, and an editor who is recognized in it stays recognized.
- In a step, only editors at risk can lose recognition, whatever it does to supplies. An editor is at
  risk if an endorsement that the step withdraws or lowers was carrying units, and led to them
  directly or by others that were carrying units. That's so even if the units fit the lower capacity.
- A node is handed messages only for its own community's accounts, and can read, change and speak
  for no others. The ban on reading also rests on a line in package.stet, which the compiler enforces.

These hold at the end of every run and every accepted step, whatever the faults were:

- No unit is left in transit. Each recognized editor has exactly one, and the founders have the
  rest, none more than it supplied. The three numbers worked out for the `Units` line add up.
- No founder's spare unit has a route to an excluded editor, even by sending other units back.
- No other way of routing the units within the supplies and capacities could recognize more editors.
- The search for chains ends and can't panic. It gives one chain for each recognized editor and no
  others, and each leads from a founder to its editor by endorsements in the roster.
- Those chains fit all the supplies and capacities at once, and pass only through founders and
  recognized editors.
- Earlier editors come first: a step keeps at least as many of them as could have chains through
  only founders and each other. That says how many stay, and not which.

Where the proofs stop:

- They don't say that the nodes manage to carry out a step's withdrawals and lowerings. Every step
  checks that, as the next section says, and the rules above hold for it because of those checks.
- They don't say that a run or a step ends, or that any step is accepted. Outside the search for
  chains, they don't rule out a panic either.
- They start from the roster that the nodes are given, and stop at the lists and numbers that the
  report turns into text. That `follow` gives them the roster that your files describe is only tested.
- They assume that all nodes begin each stage of a step together, with no message in flight. The
  simulation sees to that, so no late message from an earlier stage ever arrives.
- At each stage, the simulation hands every account its own supply and endorsements. It isn't proved
  to hand over no more.
- They assume that nodes follow the rules, that messages aren't forged or altered, and that what a
  node has saved survives a crash.
- The nodes add to one list of events, for the trace. None reads it, but nothing enforces that.

## What's checked or tested

The bottlenecks aren't proved. Each run checks that every bottleneck's recognized editors use up its
limits exactly, and panics if they don't.

Each step checks at its end that no founder has more units out than its supply, and is refused if one
has. After its recall, it also checks three things, and panics if one fails: every endorsement is
within its new capacity, writing off the debts around a ring changes nobody's holdings, and no editor
has gained recognition.

These are only tested, mostly with random faults on random rosters. Those are either tangles of up
to 16 accounts, or lines of up to 48 with numbers up to 2^56. test/run.sh runs a few larger ones.

- The nodes settle, without a panic.
- The nodes refuse only a lowered supply, and never if the editors who aren't at risk can all have
  chains through just founders and each other.
- Each exclusion is explained once, an editor is called unconnected just when no endorsements lead
  to them from a founder, and faults don't change the bottlenecks' groups.
- The faults that are asked for happen, and the trace tells of each recognition, each loss of one and
  each crash.
- `follow` starts exactly as `run` does, and later steps don't alter what it reports of earlier ones.
- Every message takes at least a round.
- Reading the files, applying a step's changes, inventing a roster, and printing the gains, the
  losses and the outcome.

The tests also compare the number of recognized editors with a library's maximum flow.
