// What `follow` prints for steps that lower a supply. refusals.tests has those that can't be met.
import server/scenarios { CommandResult }
import ./command_helpers { run_with_files }

test "a lowered supply takes spare units out of circulation" with scenarios {
  roster = """
    founder ada@en 10
    endorse ada@en bob@de 2
    endorse bob@de carl@fr 1
    """
  changes = """
    step trim
    founder ada@en 3
    """
  expected = """
    Start: 2 of 2 recognized
    Step trim: 2 of 2 recognized

    Recognized 2 of 2 editors
      bob@de: ada@en -> bob@de
      carl@fr: ada@en -> bob@de -> carl@fr

    Units: 3 supplied, 2 used, 1 left with founders

    """
  expect run_with_files("follow roster.txt changes.txt", roster, changes)
    == CommandResult { stdout: expected }
}

test "a careless endorsement admits no more than the lowered supply" with scenarios {
  roster = """
    founder ada@en 10
    endorse ada@en chloe@fr 10
    """
  changes = """
    step trim
    founder ada@en 2
    step careless
    endorse chloe@fr mallory@fr 5
    endorse mallory@fr sock1@de 100
    """
  expected = """
    Start: 1 of 1 recognized
    Step trim: 1 of 1 recognized
    Step careless: 2 of 3 recognized
      gained: mallory@fr

    Recognized 2 of 3 editors
      chloe@fr: ada@en -> chloe@fr
      mallory@fr: ada@en -> chloe@fr -> mallory@fr

    Bottleneck: 2 units for 3 editors
      spent founder: ada@en, supply 2
      recognized: chloe@fr, mallory@fr
      excluded: sock1@de

    Units: 2 supplied, 2 used, 0 left with founders

    """
  expect run_with_files(
    "follow roster.txt changes.txt --seed 7 --loss 60 --duplicates 30 --delay 5 --restarts 20",
    roster,
    changes,
  ) == CommandResult { stdout: expected }
}

test "a supply is lowered before the same step's endorsements can spend it" with scenarios {
  roster = """
    founder ada@en 5
    endorse ada@en bob@de 4
    """
  changes = """
    step both
    endorse bob@de carl@fr 3
    endorse carl@fr dev@en 2
    founder ada@en 2
    """
  expected = """
    Start: 1 of 1 recognized
    Step both: 2 of 3 recognized
      gained: carl@fr

    Recognized 2 of 3 editors
      bob@de: ada@en -> bob@de
      carl@fr: ada@en -> bob@de -> carl@fr

    Bottleneck: 2 units for 3 editors
      spent founder: ada@en, supply 2
      recognized: bob@de, carl@fr
      excluded: dev@en

    Units: 2 supplied, 2 used, 0 left with founders

    """
  expect run_with_files("follow roster.txt changes.txt", roster, changes)
    == CommandResult { stdout: expected }
}

test "a supply can be lowered beside a raise, and raised again" with scenarios {
  roster = """
    founder ada@en 5000
    founder bruno@de 1
    endorse ada@en carl@fr 1
    endorse bruno@de emil@ja 2
    endorse emil@ja farah@ar 1
    """
  changes = """
    step one
    founder ada@en 1
    founder bruno@de 2
    step two
    founder ada@en 1200
    """
  expected = """
    Start: 2 of 3 recognized
    Step one: 3 of 3 recognized
      gained: farah@ar
    Step two: 3 of 3 recognized

    Recognized 3 of 3 editors
      carl@fr: ada@en -> carl@fr
      emil@ja: bruno@de -> emil@ja
      farah@ar: bruno@de -> emil@ja -> farah@ar

    Units: 1,202 supplied, 3 used, 1,199 left with founders

    """
  expect run_with_files("follow roster.txt changes.txt", roster, changes)
    == CommandResult { stdout: expected }
}

test "two founders can swap the largest supply, in files with any line endings" with scenarios {
  roster = """
    \u{feff}founder ada@en 72057594037927935\r
    founder bruno@de 1\r
    endorse\tbruno@de carl@fr 2  # met in person\r
    endorse carl@fr dev@en 1\r

    """
  changes = "step swap\rfounder bruno@de 72057594037927935\rfounder ada@en 1\r"
  expected = """
    Start: 1 of 2 recognized
    Step swap: 2 of 2 recognized
      gained: dev@en

    Recognized 2 of 2 editors
      carl@fr: bruno@de -> carl@fr
      dev@en: bruno@de -> carl@fr -> dev@en

    Units: 72,057,594,037,927,936 supplied, 2 used, 72,057,594,037,927,934 left with founders

    """
  expect run_with_files("follow roster.txt changes.txt", roster, changes)
    == CommandResult { stdout: expected }
}

test "an heir takes over an editor from a founder whose supply is lowered" with scenarios {
  roster = """
    founder ada@en 2
    founder heir@de 1
    endorse ada@en bob@de 1
    endorse ada@en carl@fr 1
    """
  changes = """
    step handover
    founder ada@en 1
    endorse heir@de carl@fr 1
    """
  expected = """
    Start: 2 of 2 recognized
    Step handover: 2 of 2 recognized

    Recognized 2 of 2 editors
      bob@de: ada@en -> bob@de
      carl@fr: heir@de -> carl@fr

    Units: 2 supplied, 2 used, 0 left with founders

    """
  expect run_with_files(
    "follow roster.txt changes.txt --seed 7 --loss 60 --duplicates 30 --delay 5 --restarts 20",
    roster,
    changes,
  ) == CommandResult { stdout: expected }
}

test "a withdrawal frees units for a lowering in the same step" with scenarios {
  roster = """
    founder ada@en 3
    endorse ada@en chloe@fr 3
    endorse chloe@fr mallory@fr 2
    endorse mallory@fr sock1@de 100
    """
  changes = """
    step cleanup
    founder ada@en 1
    withdraw chloe@fr mallory@fr
    """
  expected = """
    Start: 3 of 3 recognized
    Step cleanup: 1 of 3 recognized
      lost: mallory@fr (no chain)
      lost: sock1@de (no chain)

    Recognized 1 of 3 editors
      chloe@fr: ada@en -> chloe@fr

    Excluded, with no chain of endorsements from a founder
      mallory@fr
      sock1@de

    Units: 1 supplied, 1 used, 0 left with founders

    """
  expect run_with_files(
    "follow roster.txt changes.txt --loss 50 --duplicates 50 --restarts 10",
    roster,
    changes,
  ) == CommandResult { stdout: expected }
}

test "an editor behind a lowered endorsement gives way, though its units still fit" with scenarios {
  roster = """
    founder ada@en 3
    endorse ada@en bob@de 3
    endorse bob@de carl@fr 3
    endorse carl@fr dev@en 1
    """
  changes = """
    step cut
    endorse bob@de carl@fr 2
    founder ada@en 2
    """
  expected = """
    Start: 3 of 3 recognized
    Step cut: 2 of 3 recognized
      lost: dev@en (bottleneck)

    Recognized 2 of 3 editors
      bob@de: ada@en -> bob@de
      carl@fr: ada@en -> bob@de -> carl@fr

    Bottleneck: 2 units for 3 editors
      spent founder: ada@en, supply 2
      recognized: bob@de, carl@fr
      excluded: dev@en

    Units: 2 supplied, 2 used, 0 left with founders

    """
  expect run_with_files("follow roster.txt changes.txt", roster, changes)
    == CommandResult { stdout: expected }
}
