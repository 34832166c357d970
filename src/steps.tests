// What `follow` prints for steps that change endorsements, raise supplies and add accounts.
import server/scenarios { CommandResult }
import ./command_helpers { careless, run_with_files }

const example_changes: Str = embed "../examples/changes.txt"

test "the example's withdrawal unseats only the fakes" with scenarios {
  command = "follow roster.txt changes.txt --seed {each(1..=5)}"
  (summary, _) = run_with_files(command, careless, example_changes).stdout.cut_text("\n\n")
  expect summary.lines().filter(line => not line.contains("sock")) == [
    "Start: 7 of 11 recognized",
    "Step february: 8 of 11 recognized",
    "  gained: hana@ja",
    "Step march: 6 of 11 recognized",
    "  lost: mallory@fr (no chain)",
  ]
}

test "a withdrawal frees units for an editor who was waiting" with scenarios {
  roster = """
    founder ada@en 3
    endorse ada@en chloe@fr 3
    endorse chloe@fr mallory@fr 2
    endorse mallory@fr sock1@fr 100
    """
  changes = """
    step february
    endorse ada@en dev@en 1

    step march  # Chloe thinks again
    withdraw chloe@fr mallory@fr
    """
  expected = """
    Start: 3 of 3 recognized
    Step february: 3 of 4 recognized
    Step march: 2 of 4 recognized
      gained: dev@en
      lost: mallory@fr (no chain)
      lost: sock1@fr (no chain)

    Recognized 2 of 4 editors
      chloe@fr: ada@en -> chloe@fr
      dev@en: ada@en -> dev@en

    Excluded, with no chain of endorsements from a founder
      mallory@fr
      sock1@fr

    Units: 3 supplied, 2 used, 1 left with founders

    """
  expect run_with_files("follow roster.txt changes.txt", roster, changes)
    == CommandResult { stdout: expected }
}

test "a lowered endorsement loses the farthest editors first" with scenarios {
  roster = """
    founder ada@en 5
    endorse ada@en bob@de 3
    endorse bob@de carl@fr 2
    endorse carl@fr dev@en 1
    """
  changes = """
    step lower
    endorse ada@en bob@de 1
    step quiet
    step restore
    endorse ada@en bob@de 2
    """
  expected = """
    Start: 3 of 3 recognized
    Step lower: 1 of 3 recognized
      lost: carl@fr (bottleneck)
      lost: dev@en (bottleneck)
    Step quiet: 1 of 3 recognized
    Step restore: 2 of 3 recognized
      gained: carl@fr

    Recognized 2 of 3 editors
      bob@de: ada@en -> bob@de
      carl@fr: ada@en -> bob@de -> carl@fr

    Bottleneck: 2 units for 3 editors
      full endorsement: ada@en -> bob@de, capacity 2
      recognized: bob@de, carl@fr
      excluded: dev@en

    Units: 5 supplied, 2 used, 3 left with founders

    """
  expect run_with_files("follow roster.txt -", roster, "", input: changes)
    == CommandResult { stdout: expected }
}

test "a raise admits more, and a withdrawal empties a ring" with scenarios {
  roster = """
    founder ada@en 1
    endorse ada@en mallory@fr 3
    endorse mallory@fr sock2@de 100
    endorse sock2@de sock1@en 100
    endorse sock1@en mallory@fr 100
    """
  changes = """
    step 2027-01
    founder ada@en 4
    editor hana@ja
    step 2027-02
    withdraw ada@en mallory@fr
    """
  expected = """
    Start: 1 of 3 recognized
    Step 2027-01: 3 of 4 recognized
      gained: sock2@de
      gained: sock1@en
    Step 2027-02: 0 of 4 recognized
      lost: mallory@fr (no chain)
      lost: sock2@de (no chain)
      lost: sock1@en (no chain)

    Recognized 0 of 4 editors

    Excluded, with no chain of endorsements from a founder
      mallory@fr
      sock2@de
      sock1@en
      hana@ja

    Units: 4 supplied, 0 used, 4 left with founders

    """
  expect run_with_files(
    "follow roster.txt changes.txt --loss 50 --duplicates 50 --restarts 10",
    roster,
    changes,
  ) == CommandResult { stdout: expected }
}

test "an editor who's rerouted comes before one who was waiting" with scenarios {
  roster = """
    founder ada@en 2
    endorse ada@en bob@de 2
    endorse ada@en carl@fr 1
    """
  changes = """
    step one
    endorse ada@en dev@en 1
    step two
    withdraw ada@en carl@fr
    endorse bob@de carl@fr 1
    """
  expected = """
    Start: 2 of 2 recognized
    Step one: 2 of 3 recognized
    Step two: 2 of 3 recognized

    Recognized 2 of 3 editors
      bob@de: ada@en -> bob@de
      carl@fr: ada@en -> bob@de -> carl@fr

    Bottleneck: 2 units for 3 editors
      spent founder: ada@en, supply 2
      recognized: bob@de, carl@fr
      excluded: dev@en

    Units: 2 supplied, 2 used, 0 left with founders

    """
  expect run_with_files(
    "follow roster.txt changes.txt --seed 7 --loss 60 --duplicates 30 --delay 5 --restarts 20",
    roster,
    changes,
  ) == CommandResult { stdout: expected }
}

test "an editor whose chain stands isn't unseated by one whose chain was withdrawn" with scenarios {
  roster = """
    founder ada@en 1
    founder bruno@de 1
    endorse ada@en carl@de 1
    endorse bruno@de emil@ja 1
    """
  changes = """
    step one
    endorse bruno@de carl@de 1
    step two
    withdraw ada@en carl@de
    """
  expected = """
    Start: 2 of 2 recognized
    Step one: 2 of 2 recognized
    Step two: 1 of 2 recognized
      lost: carl@de (bottleneck)

    Recognized 1 of 2 editors
      emil@ja: bruno@de -> emil@ja

    Bottleneck: 1 unit for 2 editors
      spent founder: bruno@de, supply 1
      recognized: emil@ja
      excluded: carl@de

    Units: 2 supplied, 1 used, 1 left with founders

    """
  expect run_with_files("follow roster.txt changes.txt", roster, changes)
    == CommandResult { stdout: expected }
}

test "a chain can't pass through an editor who isn't recognized" with scenarios {
  roster = """
    founder ada@en 1
    endorse ada@en carl@fr 1
    """
  changes = """
    step swap
    withdraw ada@en carl@fr
    endorse ada@en bob@de 1
    endorse bob@de carl@fr 1
    """
  expected = """
    Start: 1 of 1 recognized
    Step swap: 1 of 2 recognized
      gained: bob@de
      lost: carl@fr (bottleneck)

    Recognized 1 of 2 editors
      bob@de: ada@en -> bob@de

    Bottleneck: 1 unit for 2 editors
      full endorsement: ada@en -> bob@de, capacity 1
      recognized: bob@de
      excluded: carl@fr

    Units: 1 supplied, 1 used, 0 left with founders

    """
  expect run_with_files("follow roster.txt changes.txt", roster, changes)
    == CommandResult { stdout: expected }
}

test "a spare unit frees a unit two founders away before it goes home" with scenarios {
  roster = """
    founder ada@en 1
    founder bruno@de 1
    founder cora@fr 9
    endorse ada@en dev@ja 1
    endorse bruno@de emil@ar 1
    """
  changes = """
    step shift
    endorse cora@fr emil@ar 1
    endorse bruno@de dev@ja 1
    endorse ada@en hana@ja 1
    endorse hana@ja sock1@de 1
    """
  expected = """
    Start: 2 of 2 recognized
    Step shift: 3 of 4 recognized
      gained: hana@ja

    Recognized 3 of 4 editors
      dev@ja: bruno@de -> dev@ja
      emil@ar: cora@fr -> emil@ar
      hana@ja: ada@en -> hana@ja

    Bottleneck: 1 unit for 2 editors
      full endorsement: ada@en -> hana@ja, capacity 1
      recognized: hana@ja
      excluded: sock1@de

    Units: 11 supplied, 3 used, 8 left with founders

    """
  options = "--seed {each(1..=10)} --loss 60 --duplicates 30 --delay 5 --restarts 20"
  expect run_with_files("follow roster.txt changes.txt {options}", roster, changes)
    == CommandResult { stdout: expected }
}

test "a later line of the same step can introduce an endorser" with scenarios {
  changes = """
    step one
    endorse carl@fr dev@en 1
    endorse emil@ja farah@ar 1
    endorse bob@de carl@fr 2
    editor emil@ja
    step two
    endorse farah@ar gamal@ar 1
    """
  expected = """
    Start: 1 of 1 recognized
    Step one: 3 of 5 recognized
      gained: carl@fr
      gained: dev@en
    Step two: 3 of 6 recognized

    Recognized 3 of 6 editors
      bob@de: ada@en -> bob@de
      carl@fr: ada@en -> bob@de -> carl@fr
      dev@en: ada@en -> bob@de -> carl@fr -> dev@en

    Excluded, with no chain of endorsements from a founder
      emil@ja
      farah@ar
      gamal@ar

    Units: 5 supplied, 3 used, 2 left with founders

    """
  roster = "founder ada@en 5\nendorse ada@en bob@de 4\n"
  expect run_with_files("follow roster.txt changes.txt", roster, changes)
    == CommandResult { stdout: expected }
}

test "the counts of a step have commas" with scenarios {
  roster = List.filled_by(1000, number => "editor u{number}@en\n").join("")
  expect run_with_files("follow roster.txt changes.txt", roster, "step one\neditor new@de").stdout
    .starts_with("Start: 0 of 1,000 recognized\nStep one: 0 of 1,001 recognized\n\n")
}
