// The vouch command.
import cli
import io
import system
import ./invent { Plan, invent }
import ./report
import ./roster { Roster, Step }
import ./roster_file { BadLine }
import ./simulation { Delay, Faults, Overdrawn, Percent, Simulation }

// Recognizes editors by passing limited trust along endorsements.
type Command =
  // negotiate over the endorsements in a file, or - for standard input
  | run(file: cli.FileOrDash, RunOptions)
  // settle a roster, and then follow the steps in a file of changes
  | follow(roster: cli.FileOrDash, changes: cli.FileOrDash, RunOptions)
  | invent(Plan)  // print made-up endorsements, with a crowd of fakes

data RunOptions {
  seed: Int = 1,            // decides every fault
  loss: Percent = 20,       // percent of messages between nodes that are lost
  duplicates: Percent = 5,  // percent that are delivered again
  delay: Delay = 3,         // average rounds that a message takes
  restarts: Size = 3,       // how many crashes there are in a run, and in each step
  trace: Bool,              // print each event before the outcome
}

Command is cli.Cli
RunOptions is cli.Cli

fn RunOptions.faults(self) -> Faults {
  RunOptions { seed, loss, duplicates, delay, restarts, .. } = self
  Faults { seed, loss, duplicates, delay, restarts }
}

fn read(file: cli.FileOrDash) -> List<u8> { io.reader_or_stdin(file.path()).read_all() }

fn run(file: cli.FileOrDash, options: RunOptions) {
  // The outcome is that of the roster that was read.
  claim before report.outcome(finished) {
    last roster_file.parse returned parsed and identical(finished.roster, parsed)
  }

  given = roster_file.parse(read(file))
  var network = Simulation.new(given, options.faults())
  io.with_stdout(print => {
    network.run((round, event) => {
      if options.trace { print(report.trace_line(given, round, event)) }
    })

    if options.trace { print("\n") }
    print(report.outcome(network.state()) + report.network(network))
  })
}

type BadFile { name: Text, lines: List<BadLine> }

// The lines of a step's lowerings that the nodes couldn't carry out, in the file's order.
type Unmet { numbers: List<Int> }

fn bad_file(file: cli.FileOrDash, take lines: List<BadLine>) -> BadFile {
  BadFile { name: if file.path() is none { "standard input" } else { file.text() }, lines }
}

fn follow(roster: cli.FileOrDash, changes: cli.FileOrDash, options: RunOptions) {
  if roster.path() is none and changes.path() is none {
    fail cli.invalid("vouch", "only one of ROSTER and CHANGES can be -")
  }

  (roster_text, changes_text) = (read(roster), read(changes))
  given = roster_file.parse(roster_text) catch line { fail bad_file(roster, [line]) }
  steps = roster_file.parse_changes(given, changes_text) catch line {
    fail bad_file(changes, [line])
  }

  last_lowering = steps.find_last_where(step => not step.lowerings.is_empty())
  {
    // Only the nodes can tell if a lowering is refused, and by then a trace would have begun. It
    // can be too long to hold, so those steps are rehearsed, with the same faults.
    if options.trace and last_lowering is some(last) {
      play(given, steps[..=last], RunOptions { ..options, trace: false }, _ => {})
    }

    io.with_stdout(print => play(given, steps, options, print))
  } catch Unmet { numbers } {
    fail bad_file(changes, numbers.map(number => BadLine { number, problem: :supply_in_use }))
  }
}

fn play(given: Roster, steps: [Step], options: RunOptions, print: fn([u8]) fails io.Error) {
  var standing = copy given, network = Simulation.new(given, options.faults())
  network.run((round, event) => {
    if options.trace { print(report.trace_line(standing, round, event)) }
  })

  var summary = report.start(network.state())
  for step in steps {
    earlier = network.state().recognized()
    for change in step.changes { standing.apply(change) }
    network.follow(step.name, standing, (round, event) => {
      if options.trace { print(report.trace_line(standing, round, event)) }
    }) catch Overdrawn { founders } {
      numbers = founders.map(founder => {
        step.lowerings.get(founder) else panic("only a lowering overdraws a founder")
      })

      fail Unmet { numbers: numbers.sorted() }
    }

    summary += report.step(step.name, earlier, network.state())
  }

  if options.trace { print("\n") }
  print("{summary}\n{report.outcome(network.state())}")
  if options.trace { print(report.network(network)) }
}

fn main() -> u8 {
  command = cli.read<Command>("vouch") catch e { return cli.report(e) }
  perform(command) catch e {
    return match e {
      BadLine(bad) => io.report(1, "vouch: {system.unquoted_line(bad.text())}")
      BadFile(bad) => {
        for line in bad.lines {
          Log.line("vouch: {system.unquoted_line("{bad.name}: {line.text()}")}")
        }

        1
      }
      cli.Error(usage) => cli.report(usage)
      io.Error(reason) => io.report(2, "vouch: {reason}")
    }
  }

  0
}

fn perform(command: Command) {
  match command {
    :run(file, options) => run(file, options)
    :follow(roster, changes, options) => follow(roster, changes, options)
    :invent(plan) => io.with_stdout(print => print(roster_file.format(invent(plan))))
  }
}
