# Reviews

## 2027-01-08, at 099af0c

No bug found. Four gaps that README.md or NOTES.md names could hurt a user, and are listed below.

### What was tried

- 21,000 random rosters of up to 40 accounts, with six steps each, random faults and numbers up to
  2^56, against a separate maximum flow. The counts, chains, bottlenecks, gains, losses and `Units`
  lines were right in all 118,000 accepted steps. None of the 9,000 refusals broke README.md's promise.
- 400 histories without lowerings printed just what they did before the ticket, traces included.
  With a lowering added, `--trace` changed no outcome, and a refusal printed nothing.
- Empty files, mixed line ends, byte order marks, joiners, accents, control characters, numbers past
  the limits, a folder, a full disk, and the program's output as its input.
- The extremes of loss, duplicates and delay, a million restarts, 20,000 steps, 20,000 founders,
  300 communities, a clique of 200, and stars and hubs of 100,000.
- The limit on rings, which the owner has settled, showed in 182 of the 118,000 steps.

### For the owner to decide

**1. Should lowering one founder's supply change who loses recognition in an unconnected group?**

    # roster                            # changes
    founder ada@en 2                    step s
    founder bruno@de 1                  endorse ada@en dev@en 4
    endorse ada@en dev@en 5             withdraw bruno@de mallory@en
    endorse dev@en hana@ja 1            endorse ada@en mallory@en 1
    endorse bruno@de mallory@en 1       endorse yan@zh qi@zh 1
    founder xia@zh 2                    founder xia@zh 1
    founder yan@zh 1
    endorse xia@zh pei@zh 1
    endorse xia@zh qi@zh 1

Without the last line of the changes, `follow` prints `lost: mallory@en`, whose endorsement was
withdrawn. With it, it prints `lost: hana@ja`, and Mallory stays. Both held on all of 200 seeds.
Hana's chain still fits, no endorsement links her to Xia, and her unit does nothing for the lowering.
Rule 5 allows this, since Ada's endorsement of Dev went from 5 to 4 while it carried 2. But someone
who reads that a lowering "never unseats anyone by itself" wouldn't expect it.

**2. Is it acceptable that one spare unit turns a tenth of a second into many minutes?**

    awk 'BEGIN { print "founder f@en 20000"
      for (i = 0; i < 20000; i++) printf "endorse f@en e%d@c%d 2\n", i, i % 7 }' > roster
    printf 'step a\nwithdraw f@en e0@c0\n' | tmp/main follow roster -

`run roster` takes 0.1 seconds. That `follow`, which should only lose e0@c0, was stopped after nine
minutes with no output. With a supply of 20,001 or 100,000, `run` itself takes nearly eight minutes
and 2.7 billion rounds. README.md gives 150 seconds for such a roster, and warns that more communities
are slower. With one community it took 205 seconds here, beside other jobs.

**3. Should a possible lowering be refused on every seed, because an editor at risk doesn't give way?**

    # roster                            # changes
    founder ada@en 3                    step s
    founder heir@de 2                   founder ada@en 1
    endorse ada@en bob@en 1             withdraw ada@en mallory@fr
    endorse ada@en carl@fr 1            endorse heir@de mallory@fr 1
    endorse ada@en mallory@fr 1         endorse heir@de nina@de 2
                                        endorse nina@de carl@fr 1

Ada could keep Bob, and Heir could carry Nina and Carl. That breaks no rule and loses only Mallory,
who is at risk, and it's what happens without the line `endorse heir@de mallory@fr 1`. With that line,
the lowering was refused in all of 400 runs, from a perfect network to a very bad one. README.md and
NOTES.md say that timing decides such a case, but here another seed doesn't help.

**4. Should a refusal name a lowering that would work, when another in the step never could?**

    # roster                            # changes
    founder ada@en 2                    step s
    founder bruno@de 3                  founder ada@en 1
    founder heir@fr 1                   founder bruno@de 1
    endorse ada@en a1@en 1              endorse heir@fr b1@de 1
    endorse ada@en a2@en 1              endorse heir@fr a1@en 1
    endorse bruno@de b1@de 1
    endorse bruno@de b2@de 1
    endorse bruno@de b3@de 1

The refusal names Ada's line, on all of 200 seeds. Yet hers is accepted once Bruno's is removed, and
Bruno's is refused with or without hers. NOTES.md says only that a refusal names one of several. A
user who follows the message drops a good lowering, and is refused again.
