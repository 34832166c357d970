// These run the real command on a simulated machine.
import random
import server/scenarios { CommandResult, run_command, write_file }
import ./helpers { Shape, most_recognizable, random_history, random_roster }
import ./roster { Roster }

const careless: Str = embed "../examples/careless.txt"

fn with_tool(scene: fn()) {
  scenarios.run(main, autostart: false, files: [("careless.txt", careless)], scene)
}

test "a careless endorsement admits no more than its capacity" with scenarios {
  expected = """
    Recognized 7 of 11 editors
      chloe@fr: bruno@de -> chloe@fr
      dev@en: ada@en -> dev@en
      emil@de: bruno@de -> emil@de
      farah@ar: bruno@de -> emil@de -> farah@ar
      gamal@ar: ada@en -> dev@en -> farah@ar -> gamal@ar
      mallory@fr: ada@en -> chloe@fr -> mallory@fr
      sock1@fr: ada@en -> chloe@fr -> mallory@fr -> sock1@fr

    Bottleneck: 2 units for 5 editors
      full endorsement: chloe@fr -> mallory@fr, capacity 2
      recognized: mallory@fr, sock1@fr
      excluded: sock2@en, sock3@de, sock4@de

    Excluded, with no chain of endorsements from a founder
      hana@ja

    Units: 10 supplied, 7 used, 3 left with founders
    Network: 5 nodes, 120 rounds, 93 messages, 20 lost, 3 duplicated, 3 restarts

    """
  with_tool(() => {
    expect run_command("run careless.txt") == CommandResult { stdout: expected }
  })
}

test "one bottleneck can have both a spent founder and a full endorsement" with scenarios {
  roster = """
    founder ada@en 1
    founder bruno@de 9
    endorse ada@en carl@fr 9
    endorse bruno@de ada@en 1
    endorse carl@fr dev@en 9
    endorse dev@en emil@ja 9
    endorse bruno@de mallory@fr 1
    endorse mallory@fr sock1@de 100
    """
  expected = """
    Recognized 3 of 5 editors
      carl@fr: ada@en -> carl@fr
      dev@en: bruno@de -> ada@en -> carl@fr -> dev@en
      mallory@fr: bruno@de -> mallory@fr

    Bottleneck: 2 units for 3 editors
      spent founder: ada@en, supply 1
      full endorsement: bruno@de -> ada@en, capacity 1
      recognized: carl@fr, dev@en
      excluded: emil@ja

    Bottleneck: 1 unit for 2 editors
      full endorsement: bruno@de -> mallory@fr, capacity 1
      recognized: mallory@fr
      excluded: sock1@de

    Units: 10 supplied, 3 used, 7 left with founders
    Network: 4 nodes, 96 rounds, 25 messages, 8 lost, 1 duplicated, 3 restarts

    """
  with_tool(() => {
    expect run_command("run -", input: roster) == CommandResult { stdout: expected }
  })
}

test "a trace shows each step before the outcome" with scenarios {
  input = "founder ada@en 1\nendorse ada@en bob@de 5\nendorse bob@de cyd@de 5"
  expected = """
    round 1: ada@en pushes 1 to bob@de
    round 2: bob@de is recognized
    round 2: bob@de confirms to ada@en

    Recognized 1 of 2 editors
      bob@de: ada@en -> bob@de

    Bottleneck: 1 unit for 2 editors
      spent founder: ada@en, supply 1
      recognized: bob@de
      excluded: cyd@de

    Units: 1 supplied, 1 used, 0 left with founders
    Network: 2 nodes, 4 rounds, 2 messages, 0 lost, 0 duplicated, 0 restarts

    """
  with_tool(() => {
    expect run_command("run - --trace --loss 0 --duplicates 0 --delay 1 --restarts 0", input: input)
      == CommandResult { stdout: expected }
  })
}

test "each kind of mistake has its message and exit code" with scenarios {
  with_tool(() => {
    expect run_command("run -", input: "\nendorse a@x a@x 1")
      == CommandResult { exit_code: 1, stderr: "vouch: line 2: an account can't endorse itself\n" }
    expect run_command("run missing")
      == CommandResult { exit_code: 2, stderr: "vouch: \"missing\": no such file or folder\n" }
    expect run_command("run careless.txt --loss 100")
      == CommandResult { exit_code: 2, stderr: "vouch: --loss must be 0 to 99 (see --help)\n" }
  })
}

test "an empty file recognizes nobody" with scenarios {
  with_tool(() => {
    expect run_command("run -", input: "").stdout.starts_with("Recognized 0 of 0 editors\n")
  })
}

test "invented fakes endorse each other, behind one careless endorsement" with scenarios {
  expected = """
    founder founder1@en 2
    editor fake1@de
    editor fake2@fr
    endorse founder1@en fake1@de 1
    endorse fake1@de fake2@fr 2
    endorse fake2@fr fake1@de 2

    """
  with_tool(() => {
    expect run_command("invent --founders 1 --editors 0 --fakes 2 --careless 1")
      == CommandResult { stdout: expected }
  })
}

test "invented endorsements can be run" with scenarios {
  with_tool(() => {
    invented = run_command("invent --founders 1 --editors 0 --fakes 30 --careless 3")
    expect invented.exit_code == 0
    expect run_command("run -", input: invented.stdout).stdout
      .starts_with("Recognized 3 of 30 editors\n")
  })
}

fn run_with_files(command: Str, roster: Str, changes: Str, input: Str = "") -> CommandResult {
  var ended = CommandResult {}
  with_tool(() => {
    write_file("roster.txt", roster)
    write_file("changes.txt", changes)
    ended = run_command(command, input: input)
  })

  ended
}

test "a withdrawal frees units for an editor who was waiting" with scenarios {
  roster = """
    founder ada@en 3
    endorse ada@en chloe@fr 3
    endorse chloe@fr mallory@fr 2
    endorse mallory@fr sock1@fr 100
    """
  changes = """
    step february
    endorse ada@en dev@en 1

    step march  # Chloe thinks again
    withdraw chloe@fr mallory@fr
    """
  expected = """
    Start: 3 of 3 recognized
    Step february: 3 of 4 recognized
    Step march: 2 of 4 recognized
      gained: dev@en
      lost: mallory@fr (no chain)
      lost: sock1@fr (no chain)

    Recognized 2 of 4 editors
      chloe@fr: ada@en -> chloe@fr
      dev@en: ada@en -> dev@en

    Excluded, with no chain of endorsements from a founder
      mallory@fr
      sock1@fr

    Units: 3 supplied, 2 used, 1 left with founders

    """
  expect run_with_files("follow roster.txt changes.txt", roster, changes)
    == CommandResult { stdout: expected }
}

test "an editor who's rerouted comes before one who was waiting" with scenarios {
  roster = """
    founder ada@en 2
    endorse ada@en bob@de 2
    endorse ada@en carl@fr 1
    """
  changes = """
    step one
    endorse ada@en dev@en 1
    step two
    withdraw ada@en carl@fr
    endorse bob@de carl@fr 1
    """
  expected = """
    Start: 2 of 2 recognized
    Step one: 2 of 3 recognized
    Step two: 2 of 3 recognized

    Recognized 2 of 3 editors
      bob@de: ada@en -> bob@de
      carl@fr: ada@en -> bob@de -> carl@fr

    Bottleneck: 2 units for 3 editors
      spent founder: ada@en, supply 2
      recognized: bob@de, carl@fr
      excluded: dev@en

    Units: 2 supplied, 2 used, 0 left with founders

    """
  expect run_with_files(
    "follow roster.txt changes.txt --seed 7 --loss 60 --duplicates 30 --delay 5 --restarts 20",
    roster,
    changes,
  ) == CommandResult { stdout: expected }
}

test "an editor whose chain stands isn't unseated by one whose chain was withdrawn" with scenarios {
  roster = """
    founder ada@en 1
    founder bruno@de 1
    endorse ada@en carl@de 1
    endorse bruno@de emil@ja 1
    """
  changes = """
    step one
    endorse bruno@de carl@de 1
    step two
    withdraw ada@en carl@de
    """
  expected = """
    Start: 2 of 2 recognized
    Step one: 2 of 2 recognized
    Step two: 1 of 2 recognized
      lost: carl@de (bottleneck)

    Recognized 1 of 2 editors
      emil@ja: bruno@de -> emil@ja

    Bottleneck: 1 unit for 2 editors
      spent founder: bruno@de, supply 1
      recognized: emil@ja
      excluded: carl@de

    Units: 2 supplied, 1 used, 1 left with founders

    """
  expect run_with_files("follow roster.txt changes.txt", roster, changes)
    == CommandResult { stdout: expected }
}

test "a lowered endorsement loses the farthest editors first" with scenarios {
  roster = """
    founder ada@en 5
    endorse ada@en bob@de 3
    endorse bob@de carl@fr 2
    endorse carl@fr dev@en 1
    """
  changes = """
    step lower
    endorse ada@en bob@de 1
    step quiet
    step restore
    endorse ada@en bob@de 2
    """
  expected = """
    Start: 3 of 3 recognized
    Step lower: 1 of 3 recognized
      lost: carl@fr (bottleneck)
      lost: dev@en (bottleneck)
    Step quiet: 1 of 3 recognized
    Step restore: 2 of 3 recognized
      gained: carl@fr

    Recognized 2 of 3 editors
      bob@de: ada@en -> bob@de
      carl@fr: ada@en -> bob@de -> carl@fr

    Bottleneck: 2 units for 3 editors
      full endorsement: ada@en -> bob@de, capacity 2
      recognized: bob@de, carl@fr
      excluded: dev@en

    Units: 5 supplied, 2 used, 3 left with founders

    """
  expect run_with_files("follow roster.txt -", roster, "", input: changes)
    == CommandResult { stdout: expected }
}

test "a raise admits more, and a withdrawal empties a ring" with scenarios {
  roster = """
    founder ada@en 1
    endorse ada@en mallory@fr 3
    endorse mallory@fr sock2@de 100
    endorse sock2@de sock1@en 100
    endorse sock1@en mallory@fr 100
    """
  changes = """
    step 2027-01
    founder ada@en 4
    editor hana@ja
    step 2027-02
    withdraw ada@en mallory@fr
    """
  expected = """
    Start: 1 of 3 recognized
    Step 2027-01: 3 of 4 recognized
      gained: sock2@de
      gained: sock1@en
    Step 2027-02: 0 of 4 recognized
      lost: mallory@fr (no chain)
      lost: sock2@de (no chain)
      lost: sock1@en (no chain)

    Recognized 0 of 4 editors

    Excluded, with no chain of endorsements from a founder
      mallory@fr
      sock2@de
      sock1@en
      hana@ja

    Units: 4 supplied, 0 used, 4 left with founders

    """
  expect run_with_files(
    "follow roster.txt changes.txt --loss 50 --duplicates 50 --restarts 10",
    roster,
    changes,
  ) == CommandResult { stdout: expected }
}

test "a chain can't pass through an editor who isn't recognized" with scenarios {
  roster = """
    founder ada@en 1
    endorse ada@en carl@fr 1
    """
  changes = """
    step swap
    withdraw ada@en carl@fr
    endorse ada@en bob@de 1
    endorse bob@de carl@fr 1
    """
  expected = """
    Start: 1 of 1 recognized
    Step swap: 1 of 2 recognized
      gained: bob@de
      lost: carl@fr (bottleneck)

    Recognized 1 of 2 editors
      bob@de: ada@en -> bob@de

    Bottleneck: 1 unit for 2 editors
      full endorsement: ada@en -> bob@de, capacity 1
      recognized: bob@de
      excluded: carl@fr

    Units: 1 supplied, 1 used, 0 left with founders

    """
  expect run_with_files("follow roster.txt changes.txt", roster, changes)
    == CommandResult { stdout: expected }
}

test "a lowered supply takes spare units out of circulation" with scenarios {
  roster = """
    founder ada@en 10
    endorse ada@en bob@de 2
    endorse bob@de carl@fr 1
    """
  changes = """
    step trim
    founder ada@en 3
    """
  expected = """
    Start: 2 of 2 recognized
    Step trim: 2 of 2 recognized

    Recognized 2 of 2 editors
      bob@de: ada@en -> bob@de
      carl@fr: ada@en -> bob@de -> carl@fr

    Units: 3 supplied, 2 used, 1 left with founders

    """
  expect run_with_files("follow roster.txt changes.txt", roster, changes)
    == CommandResult { stdout: expected }
}

test "a careless endorsement admits no more than the lowered supply" with scenarios {
  roster = """
    founder ada@en 10
    endorse ada@en chloe@fr 10
    """
  changes = """
    step trim
    founder ada@en 2
    step careless
    endorse chloe@fr mallory@fr 5
    endorse mallory@fr sock1@de 100
    """
  expected = """
    Start: 1 of 1 recognized
    Step trim: 1 of 1 recognized
    Step careless: 2 of 3 recognized
      gained: mallory@fr

    Recognized 2 of 3 editors
      chloe@fr: ada@en -> chloe@fr
      mallory@fr: ada@en -> chloe@fr -> mallory@fr

    Bottleneck: 2 units for 3 editors
      spent founder: ada@en, supply 2
      recognized: chloe@fr, mallory@fr
      excluded: sock1@de

    Units: 2 supplied, 2 used, 0 left with founders

    """
  expect run_with_files(
    "follow roster.txt changes.txt --seed 7 --loss 60 --duplicates 30 --delay 5 --restarts 20",
    roster,
    changes,
  ) == CommandResult { stdout: expected }
}

test "a supply is lowered before the same step's endorsements can spend it" with scenarios {
  roster = """
    founder ada@en 5
    endorse ada@en bob@de 4
    """
  changes = """
    step both
    endorse bob@de carl@fr 3
    endorse carl@fr dev@en 2
    founder ada@en 2
    """
  expected = """
    Start: 1 of 1 recognized
    Step both: 2 of 3 recognized
      gained: carl@fr

    Recognized 2 of 3 editors
      bob@de: ada@en -> bob@de
      carl@fr: ada@en -> bob@de -> carl@fr

    Bottleneck: 2 units for 3 editors
      spent founder: ada@en, supply 2
      recognized: bob@de, carl@fr
      excluded: dev@en

    Units: 2 supplied, 2 used, 0 left with founders

    """
  expect run_with_files("follow roster.txt changes.txt", roster, changes)
    == CommandResult { stdout: expected }
}

test "a withdrawal frees units for a lowering in the same step" with scenarios {
  roster = """
    founder ada@en 3
    endorse ada@en chloe@fr 3
    endorse chloe@fr mallory@fr 2
    endorse mallory@fr sock1@de 100
    """
  changes = """
    step cleanup
    founder ada@en 1
    withdraw chloe@fr mallory@fr
    """
  expected = """
    Start: 3 of 3 recognized
    Step cleanup: 1 of 3 recognized
      lost: mallory@fr (no chain)
      lost: sock1@de (no chain)

    Recognized 1 of 3 editors
      chloe@fr: ada@en -> chloe@fr

    Excluded, with no chain of endorsements from a founder
      mallory@fr
      sock1@de

    Units: 1 supplied, 1 used, 0 left with founders

    """
  expect run_with_files(
    "follow roster.txt changes.txt --loss 50 --duplicates 50 --restarts 10",
    roster,
    changes,
  ) == CommandResult { stdout: expected }
}

test "an heir takes over an editor from a founder whose supply is lowered" with scenarios {
  roster = """
    founder ada@en 2
    founder heir@de 1
    endorse ada@en bob@de 1
    endorse ada@en carl@fr 1
    """
  changes = """
    step handover
    founder ada@en 1
    endorse heir@de carl@fr 1
    """
  expected = """
    Start: 2 of 2 recognized
    Step handover: 2 of 2 recognized

    Recognized 2 of 2 editors
      bob@de: ada@en -> bob@de
      carl@fr: heir@de -> carl@fr

    Units: 2 supplied, 2 used, 0 left with founders

    """
  expect run_with_files(
    "follow roster.txt changes.txt --seed 7 --loss 60 --duplicates 30 --delay 5 --restarts 20",
    roster,
    changes,
  ) == CommandResult { stdout: expected }
}

test "an editor behind a lowered endorsement gives way, though its units still fit" with scenarios {
  roster = """
    founder ada@en 3
    endorse ada@en bob@de 3
    endorse bob@de carl@fr 3
    endorse carl@fr dev@en 1
    """
  changes = """
    step cut
    endorse bob@de carl@fr 2
    founder ada@en 2
    """
  expected = """
    Start: 3 of 3 recognized
    Step cut: 2 of 3 recognized
      lost: dev@en (bottleneck)

    Recognized 2 of 3 editors
      bob@de: ada@en -> bob@de
      carl@fr: ada@en -> bob@de -> carl@fr

    Bottleneck: 2 units for 3 editors
      spent founder: ada@en, supply 2
      recognized: bob@de, carl@fr
      excluded: dev@en

    Units: 2 supplied, 2 used, 0 left with founders

    """
  expect run_with_files("follow roster.txt changes.txt", roster, changes)
    == CommandResult { stdout: expected }
}

test "two founders can swap the largest supply, in files with any line endings" with scenarios {
  roster = """
    \u{feff}founder ada@en 72057594037927935\r
    founder bruno@de 1\r
    endorse\tbruno@de carl@fr 2  # met in person\r
    endorse carl@fr dev@en 1\r

    """
  changes = "step swap\rfounder bruno@de 72057594037927935\rfounder ada@en 1\r"
  expected = """
    Start: 1 of 2 recognized
    Step swap: 2 of 2 recognized
      gained: dev@en

    Recognized 2 of 2 editors
      carl@fr: bruno@de -> carl@fr
      dev@en: bruno@de -> carl@fr -> dev@en

    Units: 72,057,594,037,927,936 supplied, 2 used, 72,057,594,037,927,934 left with founders

    """
  expect run_with_files("follow roster.txt changes.txt", roster, changes)
    == CommandResult { stdout: expected }
}

test "a supply can be lowered beside a raise, and raised again" with scenarios {
  roster = """
    founder ada@en 5000
    founder bruno@de 1
    endorse ada@en carl@fr 1
    endorse bruno@de emil@ja 2
    endorse emil@ja farah@ar 1
    """
  changes = """
    step one
    founder ada@en 1
    founder bruno@de 2
    step two
    founder ada@en 1200
    """
  expected = """
    Start: 2 of 3 recognized
    Step one: 3 of 3 recognized
      gained: farah@ar
    Step two: 3 of 3 recognized

    Recognized 3 of 3 editors
      carl@fr: ada@en -> carl@fr
      emil@ja: bruno@de -> emil@ja
      farah@ar: bruno@de -> emil@ja -> farah@ar

    Units: 1,202 supplied, 3 used, 1,199 left with founders

    """
  expect run_with_files("follow roster.txt changes.txt", roster, changes)
    == CommandResult { stdout: expected }
}

test "a spare unit frees a unit two founders away before it goes home" with scenarios {
  roster = """
    founder ada@en 1
    founder bruno@de 1
    founder cora@fr 9
    endorse ada@en dev@ja 1
    endorse bruno@de emil@ar 1
    """
  changes = """
    step shift
    endorse cora@fr emil@ar 1
    endorse bruno@de dev@ja 1
    endorse ada@en hana@ja 1
    endorse hana@ja sock1@de 1
    """
  expected = """
    Start: 2 of 2 recognized
    Step shift: 3 of 4 recognized
      gained: hana@ja

    Recognized 3 of 4 editors
      dev@ja: bruno@de -> dev@ja
      emil@ar: cora@fr -> emil@ar
      hana@ja: ada@en -> hana@ja

    Bottleneck: 1 unit for 2 editors
      full endorsement: ada@en -> hana@ja, capacity 1
      recognized: hana@ja
      excluded: sock1@de

    Units: 11 supplied, 3 used, 8 left with founders

    """
  options = "--seed {each(1..=10)} --loss 60 --duplicates 30 --delay 5 --restarts 20"
  expect run_with_files("follow roster.txt changes.txt {options}", roster, changes)
    == CommandResult { stdout: expected }
}

const pair = "founder ada@en 2\nendorse ada@en bob@de 1\n"

fn refusal(exit_code: u8, message: Str) -> CommandResult {
  CommandResult { exit_code, stderr: "vouch: {message}\n" }
}

test "a mistake in either file is named with its line, and nothing is printed" with scenarios {
  command = "follow roster.txt changes.txt{each("", " --trace")}"
  (roster, changes, message) = each(
    (
      pair,
      "step one\nwithdraw ada@en bob@de\nstep two\nwithdraw ada@en bob@de\n",
      "changes.txt: line 4: there's no such endorsement to withdraw",
    ),
    (
      pair,
      "step one\nendorse ada@en bob@de 2\nwithdraw ada@en bob@de\n",
      "changes.txt: line 3: this step already changes that endorsement or founder",
    ),
    (
      "founder ada@en 5\nendorse ada@en bob@de 1\n",
      "step one\nfounder ada@en 3\nstep two\nfounder ada@en 3\n",
      "changes.txt: line 4: this founder already has that supply",
    ),
    (
      "founder ada@en 5\nfounder bruno@de 2\nendorse ada@en bob@de 1\n",
      "step one\nfounder bruno@de 0\n",
      "changes.txt: line 2: units must be a whole number from 1 to 2^56",
    ),
    ("\nendorse a@x a@x 1", "step one", "roster.txt: line 2: an account can't endorse itself"),
  )
  expect run_with_files(command, roster, changes) == refusal(1, message)
}

test "an invisible character is refused in an account that has a twin, and only there"
    with scenarios {
  twin = "an account looks like an earlier one, but its invisible characters or accents are written differently"
  roster = "founder ada@en 1\nendorse ada@en dev\u{fff9}@en 1\neditor dev@en\n"
  expect run_with_files("run roster.txt", roster, "") == refusal(1, "line 3: {twin}")

  (command, given) =
    ("follow roster.txt changes.txt", "founder ada@en 5\nendorse ada@en bob@de 4\n")
  expect run_with_files(command, given, "step s\nendorse ada@en bob\u{2800}@de 1\n")
    == refusal(1, "changes.txt: line 2: {twin}")

  expected = """
    Start: 1 of 1 recognized
    Step s: 2 of 2 recognized
      gained: dev\u{2800}@en

    Recognized 2 of 2 editors
      bob@de: ada@en -> bob@de
      dev\u{2800}@en: ada@en -> bob@de -> dev\u{2800}@en

    Units: 5 supplied, 2 used, 3 left with founders

    """
  expect run_with_files(command, given, "step s\nendorse bob@de dev\u{2800}@en 1\n")
    == CommandResult { stdout: expected }
}

test "a mistyped endorser is refused, and nothing is printed" with scenarios {
  (roster, changes, line) = each(
    (careless, "step s\nendorse Chloe@fr mallory@fr 1\n", 2),
    (
      pair,
      """
        step one
        endorse bob@de dev@en 1
        endorse carl@fr dev@en 1
        endorse carl@fr emil@ja 1
        step two
        endorse bob@de carl@fr 2
        """,
      3,
    ),
  )
  expect run_with_files("follow roster.txt changes.txt{each("", " --trace")}", roster, changes)
    == refusal(
      1,
      "changes.txt: line {line}: the endorser is unknown, and an `editor` line introduces a new one",
    )
}

test "another kind of mistake later in a step is named before an unknown endorser" with scenarios {
  changes = "step one\nendorse Bob@de carl@fr 1\nwithdraw bob@de ada@en\n"
  expect run_with_files("follow roster.txt changes.txt", pair, changes)
    == refusal(1, "changes.txt: line 3: there's no such endorsement to withdraw")
}

test "a later step can't make up for too much supply" with scenarios {
  roster = "founder ada@en 72057594037927935\nfounder bruno@de 1\n"
  changes = "step one\neditor carl@fr\nfounder bruno@de 2\nstep two\nfounder ada@en 1\n"
  expect run_with_files("follow roster.txt changes.txt", roster, changes)
    == refusal(1, "changes.txt: line 3: the founders supply more than 2^56 units in all")
}

test "a later line of the same step can introduce an endorser" with scenarios {
  changes = """
    step one
    endorse carl@fr dev@en 1
    endorse emil@ja farah@ar 1
    endorse bob@de carl@fr 2
    editor emil@ja
    step two
    endorse farah@ar gamal@ar 1
    """
  expected = """
    Start: 1 of 1 recognized
    Step one: 3 of 5 recognized
      gained: carl@fr
      gained: dev@en
    Step two: 3 of 6 recognized

    Recognized 3 of 6 editors
      bob@de: ada@en -> bob@de
      carl@fr: ada@en -> bob@de -> carl@fr
      dev@en: ada@en -> bob@de -> carl@fr -> dev@en

    Excluded, with no chain of endorsements from a founder
      emil@ja
      farah@ar
      gamal@ar

    Units: 5 supplied, 3 used, 2 left with founders

    """
  roster = "founder ada@en 5\nendorse ada@en bob@de 4\n"
  expect run_with_files("follow roster.txt changes.txt", roster, changes)
    == CommandResult { stdout: expected }
}

test "a lowering that would unseat an editor is refused, and nothing is printed" with scenarios {
  roster = """
    founder ada@en 5
    founder bruno@de 5
    endorse ada@en bob@de 2
    endorse bob@de carl@fr 1
    endorse bruno@de emil@ja 1
    """
  changes = """
    step trim
    founder ada@en 2
    step cut
    founder bruno@de 4
    founder ada@en 1
    withdraw bruno@de emil@ja  # This has nothing to do with Bob or Carl.
    step mend
    founder ada@en 5
    """
  expect run_with_files("follow roster.txt changes.txt{each("", " --trace")}", roster, changes)
    == refusal(
      1,
      "changes.txt: line 5: the nodes couldn't free that many units without unseating an editor",
    )
}

fn unmet_lowerings(lines: [Int]) -> CommandResult {
  message = "the nodes couldn't free that many units without unseating an editor"
  stderr = lines.map(line => "vouch: changes.txt: line {line}: {message}\n").join("")
  CommandResult { exit_code: 1, stderr }
}

test "a lowering that could never be met is named beside one that it got in the way of"
    with scenarios {
  roster = """
    founder ada@en 2
    founder bruno@de 3
    founder heir@fr 1
    endorse ada@en a1@en 1
    endorse ada@en a2@en 1
    endorse bruno@de b1@de 1
    endorse bruno@de b2@de 1
    endorse bruno@de b3@de 1
    """
  changes = """
    step s
    founder ada@en 1
    founder bruno@de 1
    endorse heir@fr b1@de 1
    endorse heir@fr a1@en 1
    """
  expect run_with_files("follow roster.txt changes.txt{each("", " --trace")}", roster, changes)
    == unmet_lowerings([2, 3])
}

data Lowering { founder: Text, supply: Int, needed: Int }

test "a refusal names just the unmet lowerings, in the file's order" (seed: Int) with scenarios {
  var rng = random.new(seed), roster = "", lowerings = List<Lowering>()
  for number in 0..rng.between(2, 6) {
    (founder, editors, taken_over) = ("f{number}@c{rng.below(3)}", rng.between(1, 5), rng.below(2))
    roster += "founder {founder} 5\n"
    for editor in 0..editors { roster += "endorse {founder} e{number}-{editor}@en 1\n" }

    // An heir of its own can carry one of its editors.
    if taken_over > 0 {
      roster += "founder h{number}@de 1\nendorse h{number}@de e{number}-0@en 1\n"
    }

    lowerings.push(Lowering { founder, supply: rng.between(1, 4), needed: editors - taken_over })
  }

  rng.shuffle(edit lowerings)
  var changes = "step cut\n", unmet = List<Int>()
  for at, lowering in lowerings {
    changes += "founder {lowering.founder} {lowering.supply}\n"
    if lowering.supply < lowering.needed { unmet.push(at + 2) }
  }

  ended = run_with_files("follow roster.txt changes.txt --seed {seed}", roster, changes)
  if unmet.is_empty() {
    expect ended.exit_code == 0
  } else {
    expect ended == unmet_lowerings(unmet)
  }
}

test "either file may be standard input, but not both" with scenarios {
  with_tool(() => {
    write_file("empty.txt", "")
    expect run_command("follow - empty.txt", input: pair).stdout
      .starts_with("Start: 1 of 1 recognized\n\nRecognized 1 of 1 editor\n")
    expect run_command("follow empty.txt -", input: "editor a@x")
      == refusal(1, "standard input: line 1: a change needs a `step` line before it")
    expect run_command("follow - -", input: pair)
      == refusal(2, "only one of ROSTER and CHANGES can be - (see --help)")
    expect run_command("follow empty.txt missing")
      == refusal(2, "\"missing\": no such file or folder")
  })
}

test "a trace of a step comes first, and the Network line covers the whole history" with scenarios {
  command = "follow roster.txt changes.txt --trace --loss 0 --duplicates 0 --delay 1 --restarts 0"
  expected = """
    round 1: ada@en pushes 1 to bob@de
    round 2: bob@de is recognized
    round 2: bob@de confirms to ada@en
    round 3: the nodes are told that nobody is in need
    round 5: step end begins
    round 5: ada@en recalls 1 from bob@de
    round 6: bob@de loses recognition
    round 6: bob@de returns 1 to ada@en
    round 7: ada@en confirms to bob@de
    round 9: ada@en repeats itself to bob@de
    round 9: bob@de repeats itself to ada@en
    round 10: ada@en confirms to bob@de
    round 10: bob@de confirms to ada@en
    round 13: ada@en repeats itself to bob@de
    round 13: bob@de repeats itself to ada@en
    round 14: ada@en confirms to bob@de
    round 14: bob@de confirms to ada@en

    Start: 1 of 1 recognized
    Step end: 0 of 1 recognized
      lost: bob@de (no chain)

    Recognized 0 of 1 editor

    Excluded, with no chain of endorsements from a founder
      bob@de

    Units: 1 supplied, 0 used, 1 left with founders
    Network: 2 nodes, 16 rounds, 13 messages, 0 lost, 0 duplicated, 0 restarts

    """
  expect run_with_files(
    command,
    "founder ada@en 1\nendorse ada@en bob@de 1",
    "step end\nwithdraw ada@en bob@de",
  ) == CommandResult { stdout: expected }
}

test "a lowering only adds to a trace, and its rehearsal prints nothing" with scenarios {
  command = "follow roster.txt changes.txt --trace"
  start = sections(run_with_files(command, pair, "").stdout)
  later = sections(run_with_files(command, pair, "step trim\nfounder ada@en 1").stdout)
  expect later.events.starts_with(start.events) and later.events.count("step trim begins") == 1
  expect later.summary == start.summary + "Step trim: 1 of 1 recognized\n"
}

const example_changes: Str = embed "../examples/changes.txt"

test "the example's withdrawal unseats only the fakes" with scenarios {
  command = "follow roster.txt changes.txt --seed {each(1..=5)}"
  (summary, _) = run_with_files(command, careless, example_changes).stdout.cut_text("\n\n")
  expect summary.lines().filter(line => not line.contains("sock")) == [
    "Start: 7 of 11 recognized",
    "Step february: 8 of 11 recognized",
    "  gained: hana@ja",
    "Step march: 6 of 11 recognized",
    "  lost: mallory@fr (no chain)",
  ]
}

test "the counts of a step have commas" with scenarios {
  roster = List.filled_by(1000, number => "editor u{number}@en\n").join("")
  expect run_with_files("follow roster.txt changes.txt", roster, "step one\neditor new@de").stdout
    .starts_with("Start: 0 of 1,000 recognized\nStep one: 0 of 1,001 recognized\n\n")
}

// The lines that turn one roster into the other.
fn difference(earlier: Roster, later: Roster) -> Text {
  var lines = later.ids().map(id => "editor {later.address(id)}\n").join("")
  for from, member in later.members {
    was = earlier.members.get(from) else roster.Member { name: "", community: "" }
    if member.supply > was.supply { lines += "founder {later.address(from)} {member.supply}\n" }
    for to in later.ids().filter(to => member.capacity(to) != was.capacity(to)) {
      ends = "{later.address(from)} {later.address(to)}"
      lines += if member.capacity(to) == 0 {
        "withdraw {ends}\n"
      } else {
        "endorse {ends} {member.capacity(to)}\n"
      }
    }
  }

  lines
}

data Printed { events: Text, summary: Text, outcome: Text }

fn sections(stdout: Str) -> Printed {
  (events, rest) = stdout.cut_text("\nStart: ")
  (summary, outcome) = (rest else panic("there's no start")).cut_text("\n\n")
  Printed { events, summary: "{summary}\n", outcome: outcome else panic("there's no outcome") }
}

fn Printed.editors(self) -> List<Text> {
  (chains, _) = @outcome.cut_text("\n\n")
  chains.lines()[1..].map(line => "{line.trim().cut(':').0}")
}

test "the start is a run, and each step only adds its own events and its gains and losses" (
  shape: Shape,
  seed: Int,
) with scenarios {
  set_time_limit(120s)
  given = random_roster(shape, seed)
  options = "--trace --seed {seed} --restarts 5"
  with_tool(() => {
    write_file("roster.txt", roster_file.format(given))
    var earlier = sections(run_command("follow roster.txt - {options}", input: "").stdout)
    expect run_command("run roster.txt {options}").stdout == "{earlier.events}\n{earlier.outcome}"

    var standing = copy given, changes = ""
    for next in random_history(given, seed)[..2] {
      changes += "step next\n{difference(standing, next)}"
      later = sections(run_command("follow roster.txt - {options}", input: changes).stdout)
      (was, now) = (earlier.editors(), later.editors())
      (_, unconnected) = later.outcome.cut_text("with no chain")
      var added = "Step next: {most_recognizable(next)} of {next.editor_count()} recognized\n"
      for editor in now.filter(one => not was.has(one)) { added += "  gained: {editor}\n" }
      for editor in was.filter(one => not now.has(one)) {
        reason = if (unconnected else "").contains(" {editor}\n") {
          "no chain"
        } else {
          "bottleneck"
        }

        added += "  lost: {editor} ({reason})\n"
      }

      expect later.events.starts_with(earlier.events) and later.summary == earlier.summary + added
      (earlier, standing) = (later, next)
    }
  })
}
