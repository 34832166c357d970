// What `--trace` prints, and that later steps only add to it.
import server/scenarios { CommandResult, run_command, write_file }
import ./command_helpers { pair, run_with_files, with_tool }
import ./helpers { Shape, most_recognizable, random_history, random_roster }
import ./roster { Roster }
import ./roster_file

data Printed { events: Text, summary: Text, outcome: Text }

fn sections(stdout: Str) -> Printed {
  (events, rest) = stdout.cut_text("\nStart: ")
  (summary, outcome) = (rest else panic("there's no start")).cut_text("\n\n")
  Printed { events, summary: "{summary}\n", outcome: outcome else panic("there's no outcome") }
}

fn Printed.editors(self) -> List<Text> {
  (chains, _) = @outcome.cut_text("\n\n")
  chains.lines()[1..].map(line => "{line.trim().cut(':').0}")
}

// The lines that turn one roster into the other.
fn difference(earlier: Roster, later: Roster) -> Text {
  var lines = later.ids().map(id => "editor {later.address(id)}\n").join("")
  for from, member in later.members {
    was = earlier.members.get(from) else roster.Member { name: "", community: "" }
    if member.supply != was.supply { lines += "founder {later.address(from)} {member.supply}\n" }
    for to in later.ids().filter(to => member.capacity(to) != was.capacity(to)) {
      ends = "{later.address(from)} {later.address(to)}"
      lines += if member.capacity(to) == 0 {
        "withdraw {ends}\n"
      } else {
        "endorse {ends} {member.capacity(to)}\n"
      }
    }
  }

  lines
}

expect difference(roster_file.parse("founder a@x 2"), roster_file.parse("founder a@x 1"))
  == "editor a@x\nfounder a@x 1\n"

test "a trace shows each event before the outcome" with scenarios {
  input = "founder ada@en 1\nendorse ada@en bob@de 5\nendorse bob@de cyd@de 5"
  expected = """
    round 1: ada@en pushes 1 to bob@de
    round 2: bob@de is recognized
    round 2: bob@de confirms to ada@en

    Recognized 1 of 2 editors
      bob@de: ada@en -> bob@de

    Bottleneck: 1 unit for 2 editors
      spent founder: ada@en, supply 1
      recognized: bob@de
      excluded: cyd@de

    Units: 1 supplied, 1 used, 0 left with founders
    Network: 2 nodes, 4 rounds, 2 messages, 0 lost, 0 duplicated, 0 restarts

    """
  with_tool(() => {
    expect run_command("run - --trace --loss 0 --duplicates 0 --delay 1 --restarts 0", input: input)
      == CommandResult { stdout: expected }
  })
}

test "a trace of a step comes first, and the Network line covers the whole history" with scenarios {
  command = "follow roster.txt changes.txt --trace --loss 0 --duplicates 0 --delay 1 --restarts 0"
  expected = """
    round 1: ada@en pushes 1 to bob@de
    round 2: bob@de is recognized
    round 2: bob@de confirms to ada@en
    round 3: the nodes are told that nobody is in need
    round 5: step end begins
    round 5: ada@en recalls 1 from bob@de
    round 6: bob@de loses recognition
    round 6: bob@de returns 1 to ada@en
    round 7: ada@en confirms to bob@de
    round 9: ada@en repeats itself to bob@de
    round 9: bob@de repeats itself to ada@en
    round 10: ada@en confirms to bob@de
    round 10: bob@de confirms to ada@en
    round 13: ada@en repeats itself to bob@de
    round 13: bob@de repeats itself to ada@en
    round 14: ada@en confirms to bob@de
    round 14: bob@de confirms to ada@en

    Start: 1 of 1 recognized
    Step end: 0 of 1 recognized
      lost: bob@de (no chain)

    Recognized 0 of 1 editor

    Excluded, with no chain of endorsements from a founder
      bob@de

    Units: 1 supplied, 0 used, 1 left with founders
    Network: 2 nodes, 16 rounds, 13 messages, 0 lost, 0 duplicated, 0 restarts

    """
  expect run_with_files(
    command,
    "founder ada@en 1\nendorse ada@en bob@de 1",
    "step end\nwithdraw ada@en bob@de",
  ) == CommandResult { stdout: expected }
}

test "a lowering only adds to a trace, and its rehearsal prints nothing" with scenarios {
  command = "follow roster.txt changes.txt --trace"
  start = sections(run_with_files(command, pair, "").stdout)
  later = sections(run_with_files(command, pair, "step trim\nfounder ada@en 1").stdout)
  expect later.events.starts_with(start.events) and later.events.count("step trim begins") == 1
  expect later.summary == start.summary + "Step trim: 1 of 1 recognized\n"
}

test "the start is a run, and each step only adds its own events and its gains and losses" (
  shape: Shape,
  seed: Int,
) with scenarios {
  set_time_limit(120s)
  given = random_roster(shape, seed)
  options = "--trace --seed {seed} --restarts 5"
  with_tool(() => {
    write_file("roster.txt", roster_file.format(given))
    var earlier = sections(run_command("follow roster.txt - {options}", input: "").stdout)
    expect run_command("run roster.txt {options}").stdout == "{earlier.events}\n{earlier.outcome}"

    var standing = copy given, changes = ""
    for next in random_history(given, seed)[..2] {
      changes += "step next\n{difference(standing, next)}"
      later = sections(run_command("follow roster.txt - {options}", input: changes).stdout)
      (was, now) = (earlier.editors(), later.editors())
      (_, unconnected) = later.outcome.cut_text("with no chain")
      var added = "Step next: {most_recognizable(next)} of {next.editor_count()} recognized\n"
      for editor in now.filter(one => not was.has(one)) { added += "  gained: {editor}\n" }
      for editor in was.filter(one => not now.has(one)) {
        reason = if (unconnected else "").contains(" {editor}\n") {
          "no chain"
        } else {
          "bottleneck"
        }

        added += "  lost: {editor} ({reason})\n"
      }

      expect later.events.starts_with(earlier.events) and later.summary == earlier.summary + added
      (earlier, standing) = (later, next)
    }
  })
}
