# vouch

Vouch helps an encyclopedia's administrators recognize dependable editors across independently run
language communities. A few founders supply whole units of trust, each endorsement carries a limited
number of them, and each recognized editor uses one. So one careless endorsement can't admit a crowd
of fakes.

Each community is a simulated node. The nodes pass units to each other over a network that loses,
repeats and reorders their messages, while they crash and restart.

## Running it

You describe the accounts in a *roster*, which has these lines in any order. An account is written
NAME@COMMUNITY, and exists once it's mentioned.

    founder ada@en 6          # supplies 6 units
    endorse ada@en bob@de 4   # carries up to 4 units from Ada to Bob
    editor hana@ja            # only needed for an account that no other line mentions

Build the program with `stet build`, which writes tmp/main. In the example roster, Chloe has
carelessly endorsed Mallory, who brings four fakes.

    $ tmp/main run examples/careless.txt
    Recognized 7 of 11 editors
      chloe@fr: bruno@de -> chloe@fr
      dev@en: ada@en -> dev@en
      emil@de: bruno@de -> emil@de
      farah@ar: bruno@de -> emil@de -> farah@ar
      gamal@ar: ada@en -> dev@en -> farah@ar -> gamal@ar
      mallory@fr: ada@en -> chloe@fr -> mallory@fr
      sock1@fr: ada@en -> chloe@fr -> mallory@fr -> sock1@fr

    Bottleneck: 2 units for 5 editors
      full endorsement: chloe@fr -> mallory@fr, capacity 2
      recognized: mallory@fr, sock1@fr
      excluded: sock2@en, sock3@de, sock4@de

    Excluded, with no chain of endorsements from a founder
      hana@ja

    Units: 10 supplied, 7 used, 3 left with founders
    Network: 5 nodes, 120 rounds, 93 messages, 20 lost, 3 duplicated, 3 restarts

Each chain is the route of one unit. A bottleneck is a group of editors who compete for too few
units, with the full endorsements and spent founders that its units come from.

The same file and options always give the same run. Add `--trace` to see every message and crash, or
use `tmp/main invent` to make up a roster. Each command's `--help` lists its options. The exit code is
1 for a mistake in a file, and 2 for a wrong option, a file that can't be read or lost output.

### Following changes

`follow` runs a roster, and then takes the nodes through the steps in a second file.

    step march                  # begins a step, whose lines take effect together
    endorse ada@en bob@de 2     # adds an endorsement, or sets its capacity
    withdraw ada@en carl@fr     # removes one that stands
    founder ada@en 8            # raises or lowers a founder's supply to 8
    editor hana@ja              # mentions an account

It prints who gained and lost recognition in each step, and then the final outcome.

    $ tmp/main follow examples/careless.txt examples/changes.txt | head -n 6
    Start: 7 of 11 recognized
    Step february: 8 of 11 recognized
      gained: hana@ja
    Step march: 6 of 11 recognized
      lost: mallory@fr (no chain)
      lost: sock1@fr (no chain)

A step puts an editor *at risk* if it withdraws or lowers an endorsement that was carrying units, and
that led to the editor directly or by others that were carrying units. That's so even if the units fit
the lower capacity. If you lower a supply that's in use, other founders take over its editors where
they can, and editors at risk give way. If the nodes still can't free the difference, the line is
refused.

## What's proved

These rules hold at every moment, for any order of deliveries, losses, duplicates and restarts.

- No unit is created or lost, and a change of supply adds or removes just its difference. Units that
  a founder has out beyond a lowered supply count as its debt, and no transfer adds to that debt.
- Any message that gets through completes all the transfers that it counts.
- No endorsement carries more than its capacity, and no push along it is larger than that. A group
  without a founder never has more recognized editors than its incoming endorsements can carry. In a
  step, the old capacities stand until the units that no longer fit have been taken back.
- A run keeps the roster that was read, and an editor who is recognized in it stays recognized. In a
  step, only editors at risk can lose recognition, whatever it does to supplies.
- A node is handed messages only for its own community's accounts, and can read, change and speak
  for no others. The ban on reading also rests on a line in package.stet, which the compiler enforces.

These hold at the end of every run and every accepted step, whatever the faults were.

- No unit is left in transit. Each recognized editor has exactly one, and the founders have the
  rest, none more than it supplied. The three numbers worked out for the `Units` line add up.
- No other way of routing the units could recognize more editors, and no founder's spare unit has a
  route to an excluded editor, even by sending other units back.
- The search for chains ends and can't panic. It gives one chain from a founder for each recognized
  editor and no others. The chains follow the roster's endorsements, fit all the supplies and
  capacities at once, and pass only through founders and recognized editors.
- A step keeps at least as many of the earlier editors as could have chains through only founders
  and each other. That says how many stay, and not which.

### What the proofs assume or leave out

- They assume that nodes follow the rules, that messages aren't forged or altered, and that what a
  node has saved survives a crash.
- They assume that the nodes act together at two kinds of moment, and the simulation sees to both. A
  step is carried out in stages, which all nodes begin at once, with no message in flight. And when
  the simulation announces that some spare units can go home, all nodes hear that at once.
- At each stage, the simulation hands every account its own supply and endorsements, but it isn't
  proved to hand over no more. No node reads the shared list of events, but nothing enforces that.
- They don't say that a run or a step ends, or that any step is accepted. Outside the search for
  chains, they don't rule out a panic either.
- They don't say that the nodes manage to carry out a step's withdrawals and lowerings. The rules
  above hold for a step because of the checks in the next section.
- They start from the roster that the nodes are given, and stop at the lists and numbers that the
  report turns into text.

## What's only checked or tested

The bottlenecks aren't proved. Each run checks that a bottleneck's recognized editors use up its
limits exactly, and panics if they don't. Each step is refused if it leaves a founder with more units
out than its supply. It also panics if taking units back leaves an endorsement over its new capacity
or recognizes someone new, or if writing off the debts around a ring changes anyone's holdings.

The rest is only tested, mostly with random faults on random rosters of up to 48 accounts. The scripts
in test/ run and time larger ones.

- The nodes finish without a panic, and recognize as many editors as a library's maximum flow does.
- Spare units take at most 40 transfers for each account and endorsement, on stars, trees and webs
  of up to 400 accounts.
- Each chain is the shortest that the earlier ones leave. Each exclusion is explained once and
  rightly, and faults don't change the bottlenecks' groups.
- The nodes refuse only a lowered supply, and never if the editors who aren't at risk can all have
  chains through just founders and each other. A refusal names just the lowerings that weren't met.
- `follow` starts exactly as `run` does, and later steps don't alter what it reports of earlier ones.
- The faults that you ask for happen, every message takes at least a round, and the trace tells of
  each recognition, each loss of one and each crash.
- Files are read correctly, `follow` gives the nodes the rosters that they describe, `invent` follows
  its options, and the gains, losses and outcome are printed correctly.

## Limits

- Timing decides most competition between editors, so the seed can change who is recognized, though
  not how many. If the supply is short, a fake near a founder can beat a more distant honest editor.
- An earlier editor whose chain would need a newcomer may lose to another newcomer, on every seed.
- An endorsement counts as carrying units even if they only went around a ring of endorsements. So an
  editor can lose recognition though no printed chains link them to what was withdrawn.
- Lowering a supply that's in use makes every editor at risk in that step compete for a unit again.
  That may change who gives way, even in a group that no endorsement connects to that founder.
- A lowering that's possible may be refused on every seed, if the editors who aren't at risk need
  chains through other editors. The nodes don't try every choice of those. The seed also affects who
  is at risk.
- A mistyped endorser in a step is refused, but a mistyped endorsed account can't be told from a
  newcomer. `endorse chloe@fr Mallory@fr 1` makes a new account, and leaves mallory@fr as it was.
- Names that merely resemble each other, such as ada@en with a Latin or a Cyrillic a, are separate
  accounts. Two that differ only in invisible characters are refused, but a character that NOTES.md
  doesn't list counts as visible, even if your font draws nothing for it.

Most rosters of 20,000 editors take about a second, and those of 100,000 take up to ten. Each step of
`follow` can take as long as a run or two, even if it's empty. With `--trace`, the steps up to the last
lowering are run twice. Three shapes are still slow.

- Routes of hundreds of hops are slow. A line of 3,000 editors who also endorse two others nearby takes
  4 seconds, and a line of 5,000 founders takes 9. A grid of 200 by 200 editors takes 15, or 25 with a
  unit to spare and an editor out of reach.
- Such a deep group keeps other groups' spare units waiting. A line of 2,000 editors, beside a founder
  with 20,000 editors and a unit to spare, takes 10 seconds.
- Thousands of communities are slow, and 20,000 of them take 4 seconds.

## The code

The nodes run the push-relabel method for maximum flow, which src/account.stet explains. NOTES.md has
the rules that must always hold, and the finer ones that this page leaves out.

| In src/ | These modules have |
|-|-|
| ledger, account, node | A node's books, its routing and its retries |
| recall, ordinary_recall, total_recall | The ways in which a node takes units back in a step |
| gate | A node's only way to the accounts, which admits it to its own |
| federation | All that a network can do to the accounts |
| simulation, event | The seeded network, its crashes and the stages of a step |
| roster, roster_file, change_file, invent | The endorsements, and the changes to them |
| chains, exclusions, report | The outcome |
| main, history | The commands, and the playing of a file of changes |
| guarantees, routes, chain_search, optimum, exposure, precedence, sums | Only proofs |

Run `stet prove` for the proofs, and `stet test --scripts` for the tests.
