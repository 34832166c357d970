// The outcome of `run`, and what `invent` prints. The other tests of the real command are in
// steps.tests, lowerings.tests, refusals.tests and trace.tests.
import server/scenarios { CommandResult, run_command }
import ./command_helpers { with_tool }

test "a careless endorsement admits no more than its capacity" with scenarios {
  expected = """
    Recognized 7 of 11 editors
      chloe@fr: bruno@de -> chloe@fr
      dev@en: ada@en -> dev@en
      emil@de: bruno@de -> emil@de
      farah@ar: bruno@de -> emil@de -> farah@ar
      gamal@ar: ada@en -> dev@en -> farah@ar -> gamal@ar
      mallory@fr: ada@en -> chloe@fr -> mallory@fr
      sock1@fr: ada@en -> chloe@fr -> mallory@fr -> sock1@fr

    Bottleneck: 2 units for 5 editors
      full endorsement: chloe@fr -> mallory@fr, capacity 2
      recognized: mallory@fr, sock1@fr
      excluded: sock2@en, sock3@de, sock4@de

    Excluded, with no chain of endorsements from a founder
      hana@ja

    Units: 10 supplied, 7 used, 3 left with founders
    Network: 5 nodes, 120 rounds, 93 messages, 20 lost, 3 duplicated, 3 restarts

    """
  with_tool(() => {
    expect run_command("run careless.txt") == CommandResult { stdout: expected }
  })
}

test "one bottleneck can have both a spent founder and a full endorsement" with scenarios {
  roster = """
    founder ada@en 1
    founder bruno@de 9
    endorse ada@en carl@fr 9
    endorse bruno@de ada@en 1
    endorse carl@fr dev@en 9
    endorse dev@en emil@ja 9
    endorse bruno@de mallory@fr 1
    endorse mallory@fr sock1@de 100
    """
  expected = """
    Recognized 3 of 5 editors
      carl@fr: ada@en -> carl@fr
      dev@en: bruno@de -> ada@en -> carl@fr -> dev@en
      mallory@fr: bruno@de -> mallory@fr

    Bottleneck: 2 units for 3 editors
      spent founder: ada@en, supply 1
      full endorsement: bruno@de -> ada@en, capacity 1
      recognized: carl@fr, dev@en
      excluded: emil@ja

    Bottleneck: 1 unit for 2 editors
      full endorsement: bruno@de -> mallory@fr, capacity 1
      recognized: mallory@fr
      excluded: sock1@de

    Units: 10 supplied, 3 used, 7 left with founders
    Network: 4 nodes, 96 rounds, 25 messages, 8 lost, 1 duplicated, 3 restarts

    """
  with_tool(() => {
    expect run_command("run -", input: roster) == CommandResult { stdout: expected }
  })
}

test "an empty file recognizes nobody" with scenarios {
  with_tool(() => {
    expect run_command("run -", input: "").stdout.starts_with("Recognized 0 of 0 editors\n")
  })
}

test "invented fakes endorse each other, behind one careless endorsement" with scenarios {
  expected = """
    founder founder1@en 2
    editor fake1@de
    editor fake2@fr
    endorse founder1@en fake1@de 1
    endorse fake1@de fake2@fr 2
    endorse fake2@fr fake1@de 2

    """
  with_tool(() => {
    expect run_command("invent --founders 1 --editors 0 --fakes 2 --careless 1")
      == CommandResult { stdout: expected }
  })
}

test "invented endorsements can be run" with scenarios {
  with_tool(() => {
    invented = run_command("invent --founders 1 --editors 0 --fakes 30 --careless 3")
    expect invented.exit_code == 0
    expect run_command("run -", input: invented.stdout).stdout
      .starts_with("Recognized 3 of 30 editors\n")
  })
}
