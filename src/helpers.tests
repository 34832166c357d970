// Random rosters and networks, and an independent answer to compare the nodes' with.
import graph
import random
import ./federation { Federation }
import ./roster { Roster }
import ./simulation { Faults, Simulation }

// Has up to 16 accounts, with any number of founders, and cycles and mutual endorsements.
pub fn random_roster(seed: Int) -> Roster {
  var rng = random.stream(seed, 0), made = Roster.new()
  count = rng.between(1, 16)
  for number in 0..count {
    id = made.add("u{number}", "c{rng.below(4)}")
    if rng.below(4) == 0 { made.make_founder(id, rng.between(1, 8)) }
  }

  for _ in 0..rng.below(4 * count) {
    (from, to) = (rng.below(count), rng.below(count))
    if from != to { made.endorse(from, to, rng.between(1, 4)) }
  }

  made
}

pub fn random_faults(seed: Int) -> Faults {
  var rng = random.stream(seed, 1)
  Faults {
    seed,
    loss: rng.below(70),
    duplicates: rng.below(80),
    delay: rng.between(1, 6),
    restarts: rng.below(30),
  }
}

pub fn settle(take roster: Roster, faults: Faults = Faults {}) -> Federation {
  var run = Simulation.new(roster, faults)
  run.run((_, _) => {})
  run.state
}

// The most editors that any routing could recognize, by the graph library's maximum flow.
pub fn most_recognizable(roster: Roster) -> Int {
  (source, sink) = (roster.members.size, roster.members.size + 1)
  var edges = List<(Int, Int)>(), capacities = List<u32>()
  for id, member in roster.members {
    edges.push(if member.supply > 0 { (source, id) } else { (id, sink) })
    capacities.push(u32(max(member.supply, 1)))
    for to, capacity in member.endorses {
      edges.push((id, to))
      capacities.push(u32(capacity))
    }
  }

  network = graph.Network.from_edges(sink + 1, edges) else panic("the edges are in range")
  network.max_flow(source, sink, capacities).total
}
