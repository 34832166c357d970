// Random rosters and networks, and an independent answer to compare the nodes' with.
import graph
import random
import ./federation { Federation }
import ./roster { Change, Roster }
import ./simulation { Faults, Simulation }

// Each generator has its own stream of a seed's numbers, so that their draws are independent. Add
// a new one at the end, so that a seed still gives the others what it did.
pub type Stream = tangled_roster | faults | long_roster | history | tight_supplies | wide_roster

pub fn rng_for(stream: Stream, seed: Int) -> random.Rng { random.stream(seed, Int(stream)) }

pub type Shape = tangled | long

pub fn random_roster(shape: Shape, seed: Int) -> Roster {
  match shape {
    :tangled => tangled_roster(seed)
    :long => long_roster(seed)
  }
}

// Has up to 16 accounts, with any number of founders, and cycles and mutual endorsements.
fn tangled_roster(seed: Int) -> Roster {
  var rng = rng_for(:tangled_roster, seed), made = Roster.new()
  count = rng.between(1, 16)
  for number in 0..count {
    id = made.add("u{number}", "c{rng.below(4)}")
    if rng.below(4) == 0 { made.make_founder(id, rng.between(1, 8)) }
  }

  for _ in 0..rng.below(4 * count) {
    (from, to) = (rng.below(count), rng.below(count))
    if from != to { made.endorse(from, to, rng.between(1, 4)) }
  }

  made
}

// Has up to 48 accounts in a line, with a few shortcuts and ways back, so routes are nearly as long
// as they can be. The supply is close to what's needed or else huge, and so are the capacities.
fn long_roster(seed: Int) -> Roster {
  var rng = rng_for(:long_roster, seed), made = Roster.new()
  count = rng.between(2, 48)
  var line = List.filled_by(count, number => made.add("u{number}", "c{rng.below(6)}"))
  rng.shuffle(edit line)

  made.make_founder(line[0], near_or_huge(edit rng, count - 1))
  for _ in 0..rng.below(3) {
    made.make_founder(line[rng.between(1, count - 1)], rng.between(1, 3))
  }

  for at in 1..count {
    made.endorse(line[at - 1], line[at], near_or_huge(edit rng, count - at))
    other = (at + rng.between(-4, 4)).clamp(0, count - 1)
    if other != at and rng.below(4) == 0 {
      made.endorse(line[at], line[other], near_or_huge(edit rng, 1))
    }
  }

  made
}

fn near_or_huge(edit rng: random.Rng, needed: Int) -> Size {
  if rng.below(4) == 0 { return (1 << 56) - 8 }  // This leaves room for the other founders.
  max(needed + rng.between(-2, 2), 1)
}

// Has hundreds of accounts, all within a few endorsements of a founder or out of reach altogether.
// It may be a star, a tree or a web, and the founders have from one unit to plenty to spare.
pub fn wide_roster(seed: Int) -> Roster {
  var rng = rng_for(:wide_roster, seed), made = Roster.new()
  (count, founders) = (rng.between(300, 400), rng.between(1, 3))
  (endorsers, fan_out) = (rng.between(1, 4), [4, 20, count][rng.below(3)])
  for number in 0..count {
    id = made.add("u{number}", "c{rng.below(6)}")
    if id < founders { continue }
    if rng.below(100) > 0 { made.endorse((id - founders) / fan_out, id, count) }
  }

  for _ in 0..(endorsers - 1) * count {
    (from, to) = (rng.below(count), rng.below(count))
    if from != to { made.endorse(from, to, [1, 2, count][rng.below(3)]) }
  }

  made.make_founder(0, count - founders + [1, 2, 1 << 40][rng.below(3)])
  for id in 1..founders { made.make_founder(id, rng.between(1, count)) }
  made
}

// The rosters that a few steps leave, one after another.
pub fn random_history(given: Roster, seed: Int) -> List<Roster> {
  var rng = rng_for(:history, seed), standing = copy given, history = List<Roster>()
  for _ in 0..4 {
    for _ in 0..rng.below(6) {
      if random_change(standing, edit rng) is some(change) { standing.apply(change) }
    }

    history.push(standing)
  }

  history
}

fn random_change(given: Roster, edit rng: random.Rng) -> Change? {
  count = given.members.size
  (from, to) = (rng.below(count), rng.below(count))
  member = given.members[from]
  match rng.below(7) {
    0 => :join("u{count}", "c{rng.below(8)}")
    1 if member.is_founder() and given.total_supply() <= (1 << 56) - 3 =>
      :supply(from, member.supply + rng.between(1, 3))
    2 | 3 => :withdraw(from, try rng.choice(member.endorses.keys()))
    4 => :endorse(from, try rng.choice(member.endorses.keys()), rng.between(1, 3))
    _ if from != to => :endorse(from, to, rng.between(1, 4))
    else => none
  }
}

pub fn random_faults(seed: Int) -> Faults {
  var rng = rng_for(:faults, seed)
  Faults {
    seed,
    loss: rng.below(70),
    duplicates: rng.below(80),
    delay: rng.between(1, 6),
    restarts: rng.below(30),
  }
}

pub fn finished_run(take roster: Roster, faults: Faults) -> Simulation {
  var run = Simulation.new(roster, faults)
  run.run((_, _) => {})
  run
}

pub fn settle(take roster: Roster, faults: Faults = Faults {}) -> Federation {
  finished_run(roster, faults).state()
}

// The most editors that any routing could recognize, by the graph library's maximum flow. That
// takes 32-bit capacities, which are enough, since a routing needs at most a unit for each account.
pub fn most_recognizable(roster: Roster) -> Int {
  (source, sink) = (roster.members.size, roster.members.size + 1)
  var edges = List<(Int, Int)>(), capacities = List<u32>()
  for id, member in roster.members {
    edges.push(if member.supply > 0 { (source, id) } else { (id, sink) })
    capacities.push(u32(member.supply.clamp(1, roster.members.size)))
    for to, capacity in member.endorses {
      edges.push((id, to))
      capacities.push(u32(min(capacity, roster.members.size)))
    }
  }

  network = graph.Network.from_edges(sink + 1, edges) else panic("the edges are in range")
  network.max_flow(source, sink, capacities).total
}
