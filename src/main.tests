// These run the real command on a simulated machine.
import server/scenarios { CommandResult, run_command }

const careless: Str = embed "../examples/careless.txt"

fn with_tool(scene: fn()) {
  scenarios.run(main, autostart: false, files: [("careless.txt", careless)], scene)
}

test "a careless endorsement admits no more than its capacity" with scenarios {
  expected = """
    Recognized 7 of 11 editors
      chloe@fr: ada@en -> chloe@fr
      dev@en: ada@en -> dev@en
      emil@de: bruno@de -> emil@de
      farah@ar: bruno@de -> emil@de -> farah@ar
      gamal@ar: ada@en -> dev@en -> farah@ar -> gamal@ar
      mallory@fr: ada@en -> chloe@fr -> mallory@fr
      sock1@fr: ada@en -> chloe@fr -> mallory@fr -> sock1@fr

    Bottleneck: 2 units for 5 editors
      full endorsement: chloe@fr -> mallory@fr, capacity 2
      recognized: mallory@fr, sock1@fr
      excluded: sock2@en, sock3@de, sock4@de

    Excluded, with no chain of endorsements from a founder
      hana@ja

    Units: 10 supplied, 7 used, 3 left with founders
    Network: 5 nodes, 312 rounds, 167 messages, 32 lost, 7 duplicated, 3 restarts

    """
  with_tool(() => {
    expect run_command("run careless.txt") == CommandResult { stdout: expected }
  })
}

test "a trace shows each step before the outcome" with scenarios {
  input = "founder ada@en 1\nendorse ada@en bob@de 5\nendorse bob@de cyd@de 5"
  expected = """
    round 1: ada@en pushes 1 to bob@de
    round 2: bob@de is recognized
    round 2: bob@de confirms to ada@en

    Recognized 1 of 2 editors
      bob@de: ada@en -> bob@de

    Bottleneck: 1 unit for 2 editors
      spent founder: ada@en, supply 1
      recognized: bob@de
      excluded: cyd@de

    Units: 1 supplied, 1 used, 0 left with founders
    Network: 2 nodes, 4 rounds, 2 messages, 0 lost, 0 duplicated, 0 restarts

    """
  with_tool(() => {
    expect run_command("run - --trace --loss 0 --duplicates 0 --delay 1 --restarts 0", input: input)
      == CommandResult { stdout: expected }
  })
}

test "each kind of mistake has its message and exit code" with scenarios {
  with_tool(() => {
    expect run_command("run -", input: "\nendorse a@x a@x 1")
      == CommandResult { exit_code: 1, stderr: "vouch: line 2: an account can't endorse itself\n" }
    expect run_command("run missing")
      == CommandResult { exit_code: 2, stderr: "vouch: \"missing\": no such file or folder\n" }
    expect run_command("run careless.txt --loss 100")
      == CommandResult { exit_code: 2, stderr: "vouch: --loss must be 0 to 99 (see --help)\n" }
  })
}

test "an empty file recognizes nobody" with scenarios {
  with_tool(() => {
    expect run_command("run -", input: "").stdout.starts_with("Recognized 0 of 0 editors\n")
  })
}

test "invented endorsements can be run" with scenarios {
  with_tool(() => {
    invented = run_command("invent --founders 1 --editors 0 --fakes 30 --careless 3")
    expect invented.exit_code == 0
    expect run_command("run -", input: invented.stdout).stdout
      .starts_with("Recognized 3 of 30 editors\n")
  })
}
