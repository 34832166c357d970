// The vouch command.
import cli
import io
import system
import ./event { Event }
import ./history { History }
import ./invent { Plan, invent }
import ./report
import ./roster { Roster }
import ./roster_file { BadFile }
import ./simulation { Delay, Faults, Percent, Simulation }

// Recognizes editors by passing limited trust along endorsements.
type Command =
  // negotiate over the endorsements in a file, or - for standard input
  | run(file: cli.FileOrDash, RunOptions)
  // settle a roster, and then follow the steps in a file of changes
  | follow(roster: cli.FileOrDash, changes: cli.FileOrDash, RunOptions)
  | invent(Plan)  // print made-up endorsements, with a crowd of fakes

data RunOptions {
  seed: Int = 1,            // decides every fault
  loss: Percent = 20,       // percent of messages between nodes that are lost
  duplicates: Percent = 5,  // percent that are delivered again
  delay: Delay = 3,         // average rounds that a message takes
  restarts: Size = 3,       // how many crashes there are in a run, and in each step
  trace: Bool,              // print each event before the outcome
}

Command is cli.Cli
RunOptions is cli.Cli

fn RunOptions.faults(self) -> Faults {
  RunOptions { seed, loss, duplicates, delay, restarts, .. } = self
  Faults { seed, loss, duplicates, delay, restarts }
}

fn read(file: cli.FileOrDash) -> List<u8> { io.reader_or_stdin(file.path()).read_all() }

fn name_of(file: cli.FileOrDash) -> Text {
  if file.path() is none { "standard input" } else { file.text() }
}

// Gives `simulate` a way to tell of events, which are printed if the options ask for a trace.
fn with_trace<E>(
  options: RunOptions,
  names: Roster,
  print: fn([u8]) fails io.Error,
  simulate: fn(fn(Int, Event) fails io.Error) fails E,
) {
  simulate((round, event) => if options.trace { print(report.trace_line(names, round, event)) })
  if options.trace { print("\n") }
}

fn run(file: cli.FileOrDash, options: RunOptions) {
  // The outcome is that of the roster that was read.
  claim before report.outcome(finished) {
    last roster_file.parse returned parsed and identical(finished.roster, parsed)
  }

  contents = read(file)
  given = roster_file.parse(contents) catch line { fail BadFile { name: none, lines: [line] } }
  var network = Simulation.new(given, options.faults())
  io.with_stdout(print => {
    with_trace(options, given, print, watch => network.run(watch))
    print(report.outcome(network.state()) + report.network(network))
  })
}

fn follow(roster: cli.FileOrDash, changes: cli.FileOrDash, options: RunOptions) {
  if roster.path() is none and changes.path() is none {
    fail cli.invalid("vouch", "only one of ROSTER and CHANGES can be -")
  }

  (roster_text, changes_text) = (read(roster), read(changes))
  given = roster_file.parse(roster_text) catch line {
    fail BadFile { name: name_of(roster), lines: [line] }
  }

  steps = roster_file.parse_changes(given, changes_text) catch line {
    fail BadFile { name: name_of(changes), lines: [line] }
  }

  // A refusal prints nothing. But only the nodes can tell if a lowering is refused, and by then a
  // trace would have begun, which can be too long to hold.
  history = History { file_name: name_of(changes), steps }
  if options.trace { history.rehearse(given, options.faults()) }

  // Only a trace has to name the accounts that join later.
  names = if options.trace { history.final_roster(given) } else { given }
  var network = Simulation.new(given, options.faults()), summary = ""
  io.with_stdout(print => {
    with_trace(options, names, print, watch => { summary = history.play(edit network, watch) })
    print("{summary}\n{report.outcome(network.state())}")
    if options.trace { print(report.network(network)) }
  })
}

fn main() -> u8 {
  command = cli.read<Command>("vouch") catch e { return cli.report(e) }
  perform(command) catch e {
    return match e {
      BadFile(bad) => {
        for message in bad.messages() { Log.line("vouch: {system.unquoted_line(message)}") }
        1
      }
      cli.Error(usage) => cli.report(usage)
      io.Error(reason) => io.report(2, "vouch: {reason}")
    }
  }

  0
}

fn perform(command: Command) {
  match command {
    :run(file, options) => run(file, options)
    :follow(roster, changes, options) => follow(roster, changes, options)
    :invent(plan) => io.with_stdout(print => print(roster_file.format(invent(plan))))
  }
}
