# Reviews

## 2027-01-08, at 099af0c

No bug found. Four gaps that README.md or NOTES.md names could hurt a user, and are listed below.

### What was tried

- 21,000 random rosters of up to 40 accounts, with six steps each, random faults and numbers up to
  2^56, against a separate maximum flow. The counts, chains, bottlenecks, gains, losses and `Units`
  lines were right in all 118,000 accepted steps. None of the 9,000 refusals broke README.md's promise.
- 400 histories without lowerings printed just what they did before the ticket, traces included.
  With a lowering added, `--trace` changed no outcome, and a refusal printed nothing.
- Empty files, mixed line ends, byte order marks, joiners, accents, control characters, numbers past
  the limits, a folder, a full disk, and the program's output as its input.
- The extremes of loss, duplicates and delay, a million restarts, 20,000 steps, 20,000 founders,
  300 communities, a clique of 200, and stars and hubs of 100,000.
- The limit on rings, which the owner has settled, showed in 182 of the 118,000 steps.

### For the owner to decide

**1. Should lowering one founder's supply change who loses recognition in an unconnected group?**

    # roster                            # changes
    founder ada@en 2                    step s
    founder bruno@de 1                  endorse ada@en dev@en 4
    endorse ada@en dev@en 5             withdraw bruno@de mallory@en
    endorse dev@en hana@ja 1            endorse ada@en mallory@en 1
    endorse bruno@de mallory@en 1       endorse yan@zh qi@zh 1
    founder xia@zh 2                    founder xia@zh 1
    founder yan@zh 1
    endorse xia@zh pei@zh 1
    endorse xia@zh qi@zh 1

Without the last line of the changes, `follow` prints `lost: mallory@en`, whose endorsement was
withdrawn. With it, it prints `lost: hana@ja`, and Mallory stays. Both held on all of 200 seeds.
Hana's chain still fits, no endorsement links her to Xia, and her unit does nothing for the lowering.
Rule 5 allows this, since Ada's endorsement of Dev went from 5 to 4 while it carried 2. But someone
who reads that a lowering "never unseats anyone by itself" wouldn't expect it.

**2. Is it acceptable that one spare unit turns a tenth of a second into many minutes?**

    awk 'BEGIN { print "founder f@en 20000"
      for (i = 0; i < 20000; i++) printf "endorse f@en e%d@c%d 2\n", i, i % 7 }' > roster
    printf 'step a\nwithdraw f@en e0@c0\n' | tmp/main follow roster -

`run roster` takes 0.1 seconds. That `follow`, which should only lose e0@c0, was stopped after nine
minutes with no output. With a supply of 20,001 or 100,000, `run` itself takes nearly eight minutes
and 2.7 billion rounds. README.md gives 150 seconds for such a roster, and warns that more communities
are slower. With one community it took 205 seconds here, beside other jobs.

**3. Should a possible lowering be refused on every seed, because an editor at risk doesn't give way?**

    # roster                            # changes
    founder ada@en 3                    step s
    founder heir@de 2                   founder ada@en 1
    endorse ada@en bob@en 1             withdraw ada@en mallory@fr
    endorse ada@en carl@fr 1            endorse heir@de mallory@fr 1
    endorse ada@en mallory@fr 1         endorse heir@de nina@de 2
                                        endorse nina@de carl@fr 1

Ada could keep Bob, and Heir could carry Nina and Carl. That breaks no rule and loses only Mallory,
who is at risk, and it's what happens without the line `endorse heir@de mallory@fr 1`. With that line,
the lowering was refused in all of 400 runs, from a perfect network to a very bad one. README.md and
NOTES.md say that timing decides such a case, but here another seed doesn't help.

**4. Should a refusal name a lowering that would work, when another in the step never could?**

    # roster                            # changes
    founder ada@en 2                    step s
    founder bruno@de 3                  founder ada@en 1
    founder heir@fr 1                   founder bruno@de 1
    endorse ada@en a1@en 1              endorse heir@fr b1@de 1
    endorse ada@en a2@en 1              endorse heir@fr a1@en 1
    endorse bruno@de b1@de 1
    endorse bruno@de b2@de 1
    endorse bruno@de b3@de 1

The refusal names Ada's line, on all of 200 seeds. Yet hers is accepted once Bruno's is removed, and
Bruno's is refused with or without hers. NOTES.md says only that a refusal names one of several. A
user who follows the message drops a good lowering, and is refused again.

## 2027-01-08, at dff00dd

A second review, of what the first left out. It found two bugs: a long wait on large rosters, and a
small hole in the refusal of invisible characters. No count, chain or total was wrong.

### What was tried

- The trace itself. 2,200 random rosters of up to 120 accounts (bands, trees, hubs, grids and tangles,
  some nearly all founders) were replayed from `--trace` through 10,300 accepted steps. The books that
  it implies agreed with the capacities, the chains, the gains and losses, the `Network` line, rules 5
  and 9, and a separate maximum flow. No crashed node spoke. 900 refusals kept README.md's promise.
- Files reached through links and pipes, odd file names, closed streams, a writer and a reader that
  pause for 200 seconds, 8 million lines, a million editors, and the edges of the options and `invent`.
- Unicode 14's control, format and space characters in a name, and 2,092 characters against their
  decomposed forms.
- Times on a dozen shapes of roster, with and without spare units. The first review's question 2 also
  shows on an ordinary one: 2,000 editors with about seven endorsements each take 90 seconds.
  With `--loss 0 --duplicates 99`, 300 editors take two minutes, for 587 million duplicates.

### Bugs

**1. A large roster settles in seconds, and then the outcome takes minutes to appear.**

Here 50,000 editors stand in 50 generations. Each after the first has four endorsers in the one before.

    awk -v w=1000 -v d=50 'BEGIN { print "founder f@en", w * d * 0.9
      for (i = 0; i < w; i++) print "endorse f@en e" i "@en", d
      for (i = w; i < w * d; i++) for (k = 0; k < 4; k++)
        print "endorse e" i - i % w - w + (i * 4 + k) % w "@en e" i "@en", d }' > roster
    tmp/main run roster > out

This should take seconds. The run has just 132 rounds, `--trace` reaches round 127 within five seconds,
and the outcome is only 14 MB. README.md warns of large rosters, but puts that down to units that
nobody can use, and here every unit is used.

It took 334 seconds. With `d=30`, the trace paused after 1.1 seconds, and the rest came 106 seconds
later. With `w=2000`, it was stopped after nine minutes with no outcome.

Short chains show it too. A founder of 100,000 units endorses 50,000 editors for 2 each. They all
endorse one hub for 1, and the hub endorses 50,000 newcomers for 1. That takes about four minutes,
and the trace pauses after the first second. If each of the 50,000 endorses one newcomer
directly, it takes 0.6 seconds.

**2. Some invisible characters let one account pass for another.** This one is minor.

    printf 'founder ada@en 1\nendorse ada@en dev\357\277\271@en 1\neditor dev@en\n' | tmp/main run -

NOTES.md says that a file is refused if two of its accounts differ only in invisible characters. So
this should exit 1, as it does with U+200B in place of that U+FFF9. The C library gives both a width
of 0, though Unicode doesn't list U+FFF9 as ignorable, and some fonts draw a box for it.

It exits 0. Where the character isn't drawn, `dev@en` seems to be both recognized and excluded.
U+FFFA, U+FFFB, U+13430 and U+16FE4 have no width either, and are also accepted. So is the blank U+2800.

### For the owner to decide

**5. Should an earlier editor lose to a newcomer, when a chain through another newcomer would fit?**

    # roster                            # changes
    founder ada@en 2                    step s
    endorse ada@en carl@fr 1            withdraw ada@en carl@fr
                                        endorse ada@en bob@en 2
                                        endorse bob@en carl@fr 1
                                        endorse ada@en mallory@en 1

Ada's two units could go to Bob and Carl, and do without the last line. With it, Bob and Mallory gain
and Carl is lost, on all of 200 seeds. Rule 9 allows this, since Carl's chain passes through a
newcomer. But README.md tells the user of `follow` that those recognized before a step come first.

**6. Should a mistyped endorser in a step pass without a word?**

    printf 'step s\nendorse Chloe@fr mallory@fr 1\n' | tmp/main follow examples/careless.txt -

With `chloe@fr`, this lowers the careless endorsement and unseats sock1@fr. With a capital C, or a
Cyrillic e, it makes a new account, exits 0, and leaves the fake recognized. The step's summary shows
only that there are 12 editors and not 11. NOTES.md and README.md both say that such names differ.
