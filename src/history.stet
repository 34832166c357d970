// Takes a simulation through the steps in a file of changes.
import ./event { Event }
import ./report
import ./roster { AccountId, Roster, Step }
import ./roster_file { BadFile, BadLine }
import ./simulation { Faults, Overdrawn, Simulation }

pub data History { file_name: Text, steps: List<Step> }

// Has every account that the history names, since no step removes one.
pub fn History.final_roster(self, take start: Roster) -> Roster {
  for step in @steps { start.apply_step(step) }
  start
}

// Settles a new simulation, and then follows each step. Returns the summary of gains and losses.
pub fn History.play<E>(self, edit network: Simulation, watch: fn(Int, Event) fails E) -> Text {
  proved require network.state().stage is :open, network.state().is_solvent()
  claim if succeeds { network.state().is_settled() }

  network.run(watch)
  var standing = copy network.state().roster, summary = report.start(network.state())
  for step in @steps {
    earlier = network.state().recognized()
    standing.apply_step(step)
    network.follow(step.name, standing, watch) catch Overdrawn { founders } {
      fail @refusal(step, founders)
    }

    summary += report.step(step.name, earlier, network.state())
  }

  summary
}

// Fails just as `play` would with these faults, without telling of any event. Only a lowering can
// be refused, so it stops at the last one.
pub fn History.rehearse(self, start: Roster, faults: Faults) {
  last = @steps.find_last_where(step => not step.lowerings.is_empty()) else return
  var network = Simulation.new(start, faults)
  _ = History { ..self, steps: @steps[..=last] }.play(edit network, (_, _) => {})
}

// Names the lines that lower these founders' supplies, in the file's order.
fn History.refusal(self, step: Step, overdrawn: [AccountId]) -> BadFile {
  numbers = overdrawn.map(founder => {
    step.lowerings.get(founder) else panic("only a lowering overdraws a founder")
  })

  lines = numbers.sorted().map(number => BadLine { number, problem: :supply_in_use })
  BadFile { name: @file_name, lines }
}
