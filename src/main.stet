// The vouch command.
import cli
import io
import system
import ./invent { Plan, invent }
import ./report
import ./roster_file { BadLine }
import ./simulation { Delay, Faults, Percent, Simulation }

// Recognizes editors by passing limited trust along endorsements.
type Command =
  // negotiate over the endorsements in a file, or - for standard input
  | run(file: cli.FileOrDash, RunOptions)
  | invent(Plan)  // print made-up endorsements, with a crowd of fakes

data RunOptions {
  seed: Int = 1,            // decides every fault
  loss: Percent = 20,       // percent of messages between nodes that are lost
  duplicates: Percent = 5,  // percent that are delivered again
  delay: Delay = 3,         // average rounds that a message takes
  restarts: Size = 3,       // how many crashes there are in all
  trace: Bool,              // print each event before the outcome
}

Command is cli.Cli
RunOptions is cli.Cli

fn run(file: cli.FileOrDash, options: RunOptions) {
  // The outcome is that of the roster that was read.
  claim before report.outcome(finished) {
    last roster_file.parse returned parsed and identical(finished.state().roster, parsed)
  }

  given = roster_file.parse(io.reader_or_stdin(file.path()).read_all())
  RunOptions { seed, loss, duplicates, delay, restarts, .. } = options
  var network = Simulation.new(given, Faults { seed, loss, duplicates, delay, restarts })
  io.with_stdout(print => {
    network.run((round, event) => {
      if options.trace { print(report.trace_line(given, round, event)) }
    })

    if options.trace { print("\n") }
    print(report.outcome(network))
  })
}

fn main() -> u8 {
  command = cli.read<Command>("vouch") catch e { return cli.report(e) }
  perform(command) catch e {
    return match e {
      BadLine(bad) =>
        io.report(1, "vouch: line {bad.number}: {system.unquoted_line(bad.problem.message)}")
      io.Error(reason) => io.report(2, "vouch: {reason}")
    }
  }

  0
}

fn perform(command: Command) {
  match command {
    :run(file, options) => run(file, options)
    :invent(plan) => io.with_stdout(print => print(roster_file.format(invent(plan))))
  }
}
