// What the command refuses, with which message and exit code.
import random
import server/scenarios { CommandResult, run_command, write_file }
import ./command_helpers { careless, pair, run_with_files, with_tool }

// Nothing is printed but each line of the message, after the command's name.
fn refusal(exit_code: u8, message: Str) -> CommandResult {
  CommandResult { exit_code, stderr: message.lines().map(line => "vouch: {line}\n").join("") }
}

fn unmet_lowerings(lines: [Int]) -> CommandResult {
  problem = "the nodes couldn't free that many units without unseating an editor"
  refusal(1, lines.map(line => "changes.txt: line {line}: {problem}").join("\n"))
}

// Mistakes in the command line and in the files.

test "each kind of mistake has its message and exit code" with scenarios {
  with_tool(() => {
    expect run_command("run -", input: "\nendorse a@x a@x 1")
      == refusal(1, "line 2: an account can't endorse itself")
    expect run_command("run missing") == refusal(2, "\"missing\": no such file or folder")
    expect run_command("run careless.txt --loss 100")
      == refusal(2, "--loss must be 0 to 99 (see --help)")
  })
}

test "either file may be standard input, but not both" with scenarios {
  with_tool(() => {
    write_file("empty.txt", "")
    expect run_command("follow - empty.txt", input: pair).stdout
      .starts_with("Start: 1 of 1 recognized\n\nRecognized 1 of 1 editor\n")
    expect run_command("follow empty.txt -", input: "editor a@x")
      == refusal(1, "standard input: line 1: a change needs a `step` line before it")
    expect run_command("follow - -", input: pair)
      == refusal(2, "only one of ROSTER and CHANGES can be - (see --help)")
    expect run_command("follow empty.txt missing")
      == refusal(2, "\"missing\": no such file or folder")
  })
}

test "a mistake in either file is named with its line, and nothing is printed" with scenarios {
  command = "follow roster.txt changes.txt{each("", " --trace")}"
  (roster, changes, message) = each(
    (
      pair,
      "step one\nwithdraw ada@en bob@de\nstep two\nwithdraw ada@en bob@de\n",
      "changes.txt: line 4: there's no such endorsement to withdraw",
    ),
    (
      pair,
      "step one\nendorse ada@en bob@de 2\nwithdraw ada@en bob@de\n",
      "changes.txt: line 3: this step already changes that endorsement or founder",
    ),
    (
      "founder ada@en 5\nendorse ada@en bob@de 1\n",
      "step one\nfounder ada@en 3\nstep two\nfounder ada@en 3\n",
      "changes.txt: line 4: this founder already has that supply",
    ),
    (
      "founder ada@en 5\nfounder bruno@de 2\nendorse ada@en bob@de 1\n",
      "step one\nfounder bruno@de 0\n",
      "changes.txt: line 2: units must be a whole number from 1 to 2^56",
    ),
    ("\nendorse a@x a@x 1", "step one", "roster.txt: line 2: an account can't endorse itself"),
  )
  expect run_with_files(command, roster, changes) == refusal(1, message)
}

test "an invisible character is refused in an account that has a twin, and only there"
    with scenarios {
  twin = "an account looks like an earlier one, but its invisible characters or accents are written differently"
  roster = "founder ada@en 1\nendorse ada@en dev\u{fff9}@en 1\neditor dev@en\n"
  expect run_with_files("run roster.txt", roster, "") == refusal(1, "line 3: {twin}")

  (command, given) =
    ("follow roster.txt changes.txt", "founder ada@en 5\nendorse ada@en bob@de 4\n")
  expect run_with_files(command, given, "step s\nendorse ada@en bob\u{2800}@de 1\n")
    == refusal(1, "changes.txt: line 2: {twin}")

  expected = """
    Start: 1 of 1 recognized
    Step s: 2 of 2 recognized
      gained: dev\u{2800}@en

    Recognized 2 of 2 editors
      bob@de: ada@en -> bob@de
      dev\u{2800}@en: ada@en -> bob@de -> dev\u{2800}@en

    Units: 5 supplied, 2 used, 3 left with founders

    """
  expect run_with_files(command, given, "step s\nendorse bob@de dev\u{2800}@en 1\n")
    == CommandResult { stdout: expected }
}

test "a mistyped endorser is refused, and nothing is printed" with scenarios {
  (roster, changes, line) = each(
    (careless, "step s\nendorse Chloe@fr mallory@fr 1\n", 2),
    (
      pair,
      """
        step one
        endorse bob@de dev@en 1
        endorse carl@fr dev@en 1
        endorse carl@fr emil@ja 1
        step two
        endorse bob@de carl@fr 2
        """,
      3,
    ),
  )
  expect run_with_files("follow roster.txt changes.txt{each("", " --trace")}", roster, changes)
    == refusal(
      1,
      "changes.txt: line {line}: the endorser is unknown, and an `editor` line introduces a new one",
    )
}

test "another kind of mistake later in a step is named before an unknown endorser" with scenarios {
  changes = "step one\nendorse Bob@de carl@fr 1\nwithdraw bob@de ada@en\n"
  expect run_with_files("follow roster.txt changes.txt", pair, changes)
    == refusal(1, "changes.txt: line 3: there's no such endorsement to withdraw")
}

test "a later step can't make up for too much supply" with scenarios {
  roster = "founder ada@en 72057594037927935\nfounder bruno@de 1\n"
  changes = "step one\neditor carl@fr\nfounder bruno@de 2\nstep two\nfounder ada@en 1\n"
  expect run_with_files("follow roster.txt changes.txt", roster, changes)
    == refusal(1, "changes.txt: line 3: the founders supply more than 2^56 units in all")
}

// Lowerings that the nodes can't meet.

test "a lowering that would unseat an editor is refused, and nothing is printed" with scenarios {
  roster = """
    founder ada@en 5
    founder bruno@de 5
    endorse ada@en bob@de 2
    endorse bob@de carl@fr 1
    endorse bruno@de emil@ja 1
    """
  changes = """
    step trim
    founder ada@en 2
    step cut
    founder bruno@de 4
    founder ada@en 1
    withdraw bruno@de emil@ja  # This has nothing to do with Bob or Carl.
    step mend
    founder ada@en 5
    """
  expect run_with_files("follow roster.txt changes.txt{each("", " --trace")}", roster, changes)
    == unmet_lowerings([5])
}

test "a lowering that could never be met is named beside one that it got in the way of"
    with scenarios {
  roster = """
    founder ada@en 2
    founder bruno@de 3
    founder heir@fr 1
    endorse ada@en a1@en 1
    endorse ada@en a2@en 1
    endorse bruno@de b1@de 1
    endorse bruno@de b2@de 1
    endorse bruno@de b3@de 1
    """
  changes = """
    step s
    founder ada@en 1
    founder bruno@de 1
    endorse heir@fr b1@de 1
    endorse heir@fr a1@en 1
    """
  expect run_with_files("follow roster.txt changes.txt{each("", " --trace")}", roster, changes)
    == unmet_lowerings([2, 3])
}

data Lowering { founder: Text, supply: Int, needed: Int }

test "a refusal names just the unmet lowerings, in the file's order" (seed: Int) with scenarios {
  var rng = random.new(seed), roster = "", lowerings = List<Lowering>()
  for number in 0..rng.between(2, 6) {
    (founder, editors, taken_over) = ("f{number}@c{rng.below(3)}", rng.between(1, 5), rng.below(2))
    roster += "founder {founder} 5\n"
    for editor in 0..editors { roster += "endorse {founder} e{number}-{editor}@en 1\n" }

    // An heir of its own can carry one of its editors.
    if taken_over > 0 {
      roster += "founder h{number}@de 1\nendorse h{number}@de e{number}-0@en 1\n"
    }

    lowerings.push(Lowering { founder, supply: rng.between(1, 4), needed: editors - taken_over })
  }

  rng.shuffle(edit lowerings)
  var changes = "step cut\n", unmet = List<Int>()
  for at, lowering in lowerings {
    changes += "founder {lowering.founder} {lowering.supply}\n"
    if lowering.supply < lowering.needed { unmet.push(at + 2) }
  }

  ended = run_with_files("follow roster.txt changes.txt --seed {seed}", roster, changes)
  if unmet.is_empty() {
    expect ended.exit_code == 0
  } else {
    expect ended == unmet_lowerings(unmet)
  }
}
