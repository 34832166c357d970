import graph
import ./helpers {
  Shape, finished_run, most_recognizable, random_faults, random_history, random_roster, rng_for,
  settle, wide_roster,
}
import ./roster { AccountId, Change }
import ./roster_file

const storm: Str = embed "../test/storm.txt"

fn ring(units: Int) -> Roster {
  roster_file.parse("""
    founder ada@en {units}
    endorse ada@en bob@de {units}
    endorse bob@de cyd@fr {units}
    endorse cyd@fr ada@en {units}
    """)
}

fn with_supply(given: Roster, founder: AccountId, supply: Size) -> Roster {
  var next = copy given
  next.make_founder(founder, supply)
  next
}

// Gives some founders a supply that's near what they have out, and so is often too low.
fn with_tight_supplies(given: Roster, before: Federation, edit rng: random.Rng) -> Roster {
  var next = copy given
  for id, holder in before.accounts {
    supply = holder.ledger.supply - holder.ledger.held + rng.between(-2, 1)
    if 0 < supply < next.members[id].supply and rng.below(2) == 0 { next.make_founder(id, supply) }
  }

  next
}

// Those that carried units lead to, from an endorsement that carries some and that `next` lowers.
fn downstream(before: Federation, next: Roster) -> Set<AccountId> {
  ids = before.roster.ids()
  endorsed = ids.filter(to => ids.any(from => {
    before.carried(from, to) > 0 and next.capacity(from, to) < before.roster.capacity(from, to)
  }))

  graph.reachable(endorsed, from => ids.filter(to => before.carried(from, to) > 0))
}

// The roster without the endorsements of, or by, any other editors than these.
fn among(given: Roster, editors: [AccountId]) -> Roster {
  var smaller = copy given
  for from, member in given.members {
    for to, _ in member.endorses {
      if [from, to].any(id => given.members[id].supply == 0 and not editors.has(id)) {
        smaller.apply(:withdraw(from, to))
      }
    }
  }

  smaller
}

// Fails as soon as a run or a step has made more transfers than it's allowed.
fn count_transfer(edit allowed: Int, event: Event) {
  if event is :posted(_, _, :push(_) | :give_back(_) | :refuse(_)) { allowed -= 1 }
  expect allowed >= 0
}

// As many are recognized as any routing allows, and every unit is with an editor who uses it or
// back with a founder.
fn expect_settled_on(given: Roster, state: Federation) {
  expect state.recognized().size == most_recognizable(given)
  expect state.accounts.sum(holder => holder.ledger.held) == given.total_supply()
  expect state.accounts.all(holder => 0 <= holder.ledger.held <= max(holder.ledger.supply, 1))
}

// Runs.

test "as many editors are recognized as any routing allows, whatever fails" (
  shape: Shape,
  seed: Int,
) {
  given = random_roster(shape, seed)
  expect_settled_on(given, settle(given, random_faults(seed)))
}

test "a unit is rerouted to make way for one that has no other route" {
  given = roster_file.parse("""
    founder ada@en 1
    founder bea@de 1
    endorse ada@en cyd@fr 1
    endorse ada@en dov@es 1
    endorse bea@de cyd@fr 1
    """)
  state = settle(given, random_faults(each(0..20)))
  expect [state.carried(0, 2), state.carried(0, 3), state.carried(1, 2)] == [0, 1, 1]
}

test "the longest possible route is found" {
  (length, spare) = (each(1..=12), each(0, 1, 100))
  var text = "founder u0@c0 {length + spare}\n"
  for at in 1..=length {
    text += "endorse u{at - 1}@c{(at - 1) % 3} u{at}@c{at % 3} 1000\n"
  }

  state = settle(roster_file.parse(text), random_faults(length))
  expect state.recognized().size == length and state.accounts[0].ledger.held == spare
}

test "the worst networks still settle" {
  faults = each(
    Faults { loss: 99 },
    Faults { duplicates: 99 },
    Faults { delay: 1000 },
    Faults { restarts: 1000 },
  )
  expect settle(ring(3), faults).recognized().size == 2
}

expect settle(ring(1 << 56)).accounts[0].ledger.held == (1 << 56) - 2
expect settle(Roster.new(), Faults { restarts: 3 }).accounts.is_empty()

test "faults happen when they're asked for, and a seed repeats them" {
  perfect = finished_run(ring(3), Faults {}).totals
  expect perfect == Totals { posted: perfect.posted }

  faults = Faults { seed: 7, loss: 50, duplicates: 50, restarts: 4 }
  totals = finished_run(ring(3), faults).totals
  expect totals.lost > 0 and totals.duplicated > 0 and totals.restarts == 4
  expect finished_run(ring(3), faults).totals == totals
  expect finished_run(ring(3), Faults { ..faults, seed: 8 }).totals != totals
}

test "the events tell of each recognition once, and of every crash" (shape: Shape, seed: Int) {
  (given, faults) = (random_roster(shape, seed), random_faults(seed))
  var run = Simulation.new(given, faults), announced = List<AccountId>(), down = Set<Text>()
  run.run((_, event) => {
    match event {
      :recognized(id) => announced.push(id)
      :crashed(community) => expect down.add(community)
      :restarted(community) => expect down.swap_remove(community)
      :posted(from, _, _) => expect not down.has(given.members[from].community)
      :lost(from, to) => {
        community = given.members[to].community
        expect community != given.members[from].community or down.has(community)
      }
      :duplicated(from, to) => expect given.members[from].community != given.members[to].community
      :cutoff(_) => expect down.is_empty()
      :step_begins(_) | :unrecognized(_) | :written_off(_, _, _) => panic("a run has no steps")
    }
  })

  expect announced.sorted() == given.ids().filter(id => run.state().accounts[id].is_recognized())
  expect down.is_empty() and run.totals.restarts == faults.restarts
}

test "duplicates don't set off a storm of confirmations" {
  faults = Faults { seed: 519, loss: 10, duplicates: 67, restarts: 5 }
  var run = Simulation.new(roster_file.parse(storm), faults)
  while not run.is_finished() {
    _ = run.run_round()
    expect run.state().in_flight.size < 1000
  }
}

test "what a restarted node repeats isn't answered in the same round" {
  given = roster_file.parse("founder ada@en 1\nendorse ada@en bob@en 1")
  var run = Simulation.new(given, Faults { seed: 1, restarts: 1 })
  var restarted_in = 0
  var answered_in = 0
  run.run((round, event) => {
    if event is :restarted(_) { restarted_in = round }
    if event is :posted(_, _, :confirm) { answered_in = round }
  })

  expect answered_in == restarted_in + 1
}

test "every message takes a round at least, and just one within a community" (
  shape: Shape,
  seed: Int,
) {
  given = random_roster(shape, seed)
  var run = Simulation.new(given, random_faults(seed))
  while not run.is_finished() {
    events = run.run_round()
    var waiting = run.state().in_flight.map(statement => (statement.from, statement.to))
    for event in events {
      :posted(from, to, _) = event else continue
      at = waiting.find((from, to)) else panic("a message didn't outlast the round it was sent in")
      _ = waiting.swap_remove(at)
    }

    // The rest are from earlier rounds.
    expect waiting.all(((from, to)) => given.members[from].community != given.members[to].community)
  }
}

// Steps.

test "after each step, as many are recognized as any routing allows" (shape: Shape, seed: Int) {
  (given, faults) = (random_roster(shape, seed), random_faults(seed))
  var run = finished_run(given, faults)
  for at, next in random_history(given, seed) {
    run.follow("next", next, (_, _) => {})
    expect_settled_on(next, run.state())
    expect run.totals.restarts == (at + 2) * faults.restarts
  }
}

test "a step can bring the first accounts" {
  var run = finished_run(Roster.new(), Faults { restarts: 3 })
  run.follow("empty", Roster.new(), (_, _) => {})
  run.follow("first", roster_file.parse("endorse ada@en bob@de 1"), (_, _) => {})
  expect run.nodes.size == 2 and run.totals.restarts == 3
}

test "only editors whose units a step took away lose recognition, even for a moment" (
  shape: Shape,
  seed: Int,
) {
  given = random_roster(shape, seed)
  var run = finished_run(given, random_faults(seed))
  for next in random_history(given, seed) {
    at_risk = downstream(run.state(), next)
    var announced = Set.of(run.state().recognized())
    run.follow("next", next, (_, event) => {
      if event is :recognized(id) { expect announced.add(id) }
      if event is :unrecognized(id) { expect announced.swap_remove(id) and at_risk.has(id) }
    })

    expect announced == Set.of(run.state().recognized())
  }
}

test "units that only went around a ring are written off" {
  given = roster_file.parse("""
    founder ada@en 9
    endorse ada@en bob@de 9
    endorse bob@de cyd@fr 9
    endorse cyd@fr dov@es 9
    endorse dov@es bob@de 9
    """)
  var next = copy given, written_off = 0
  next.apply(:withdraw(0, 1))
  for seed in 0..10 {
    var run = finished_run(given, random_faults(seed))
    circling = run.state().carried(3, 1)
    var debts = List<Event>()
    run.follow("next", next, (_, event) => if event is :written_off(_, _, _) { debts.push(event) })
    expect debts
      == if circling == 0 {
        []
      } else {
        [:written_off(1, 3, circling), :written_off(2, 1, circling), :written_off(3, 2, circling)]
      }

    expect run.state().accounts[0].ledger.held == 9
    expect run.state().accounts
      .all(holder => holder.ledger.links.all((_, link) => link.inflow() == 0))
    written_off += circling
  }

  expect written_off > 0
}

test "those who were recognized come first" (shape: Shape, seed: Int) {
  given = random_roster(shape, seed)
  var run = finished_run(given, random_faults(seed))
  for next in random_history(given, seed) {
    earlier = run.state().recognized()
    run.follow("next", next, (_, _) => {})
    kept = run.state().recognized().count(id => earlier.has(id))
    expect kept >= most_recognizable(among(next, earlier))
  }
}

test "a unit goes the long way to its old holder, and not to a newcomer who's nearer" {
  given = roster_file.parse("""
    founder ada@en 3
    endorse ada@en bob@de 2
    endorse bob@de cyd@fr 1
    endorse ada@en dov@es 1
    """)
  var next = copy given, run = finished_run(given, random_faults(each(0..20)))
  changes: List<Change> = [
    :join("eve", "en"),
    :withdraw(0, 3),
    :endorse(0, 4, 9),
    :endorse(0, 1, 3),
    :endorse(1, 2, 2),
    :endorse(2, 3, 1),
  ]
  for change in changes { next.apply(change) }
  run.follow("next", next, (_, event) => expect event != :recognized(4))
  expect run.state().recognized() == [1, 2, 3]
}

test "units pass only through founders and recognized editors" (shape: Shape, seed: Int) {
  given = random_roster(shape, seed)
  var run = finished_run(given, random_faults(seed))
  for next in random_history(given, seed) {
    run.follow("next", next, (_, _) => {})
    trusted = among(next, run.state().recognized())
    for from in next.ids() {
      expect next.ids().all(to => run.state().carried(from, to) <= trusted.capacity(from, to))
    }
  }
}

test "spare units take only a few transfers for each account and endorsement" (seed: Int) {
  set_time_limit(120s)
  given = wide_roster(seed)
  allowed = 40 * given.members.sum(member => 1 + member.endorses.size)
  var run = Simulation.new(given, random_faults(seed)), in_run = allowed, in_step = allowed
  run.run((_, event) => count_transfer(edit in_run, event))
  expect run.state().recognized().size == most_recognizable(given)

  next = random_history(given, seed)[3]
  run.follow("next", next, (_, event) => count_transfer(edit in_step, event))
  expect run.state().recognized().size == most_recognizable(next)
}

// Steps that lower a supply.

test "a lowered supply comes out of the spare units, and can't take one that's in use" {
  given = ring(each(3, 1 << 56))
  var run = finished_run(given, random_faults(each(0..5)))
  run.follow("trim", with_supply(given, 0, 2), (_, event) => expect event is not :unrecognized(_))
  expect run.state().accounts.map(holder => holder.ledger.held) == [0, 1, 1]
  expect run.follow("cut", with_supply(given, 0, 1), (_, event) => {
    expect event is not :unrecognized(_)
  }) fails Overdrawn { founders: [0] }
}

test "another founder takes over an editor, who is recognized throughout" {
  given = roster_file.parse("""
    founder ada@en 2
    founder bea@de 2
    endorse ada@en cyd@fr 2
    endorse cyd@fr dov@es 1
    editor eve@ja
    """)
  var next = with_supply(given, 0, 1), run = finished_run(given, random_faults(each(0..10)))

  // Bea's unit goes by Ada, by Cyd, straight to Dov, or by Eve, who needs one too.
  first = each(0, 2, 3, 4)
  next.endorse(1, first, 2)
  next.endorse(4, 3, 1)
  run.follow("next", next, (_, event) => expect event is not :unrecognized(_))
  expect run.state().accounts.map(holder => holder.ledger.held)[2..] == [1, 1, Int(first == 4)]
  expect run.state().accounts.sum(holder => holder.ledger.held) == 3
}

test "a recalled unit goes to a lowered supply before it goes back to its old holder" {
  given = roster_file.parse("""
    founder ada@en 3
    endorse ada@en bob@de 3
    endorse bob@de cyd@de 2
    endorse bob@de dov@de 1
    """)
  var next = with_supply(given, 0, 2), run = finished_run(given, random_faults(each(0..20)))
  next.apply(:withdraw(1, 3))
  next.endorse(2, 3, 1)
  run.follow("next", next, (_, _) => {})
  expect run.state().recognized() == [1, 2]
}

test "editors behind a lowered endorsement give way to a lowered supply, the farthest first" {
  given = roster_file.parse("""
    founder ada@en 4
    endorse ada@en bob@de 4
    endorse bob@de cyd@fr 4
    endorse cyd@fr dov@es 2
    endorse dov@es eve@ja 1
    """)
  supply = each(1, 2)
  var next = with_supply(given, 0, supply), run = finished_run(given, random_faults(each(0..10)))
  next.endorse(1, 2, each(2, 3))
  run.follow("next", next, (_, event) => expect event != :unrecognized(1))
  expect run.state().recognized() == if supply == 1 { [1] } else { [1, 2] }
}

test "a founder's editors give way if a recall takes the spare units that a lowering needs" {
  given = roster_file.parse("""
    founder ada@en 1
    founder bea@de 1
    endorse bea@de ada@en 1
    endorse ada@en cyd@fr 2
    endorse cyd@fr dov@es 1
    """)
  var next = copy given, run = finished_run(given, random_faults(each(0..10)))
  run.follow("raise", with_supply(given, 0, 2), (_, _) => {})
  expect run.state().carried(1, 0) == 1 and run.state().accounts[0].ledger.held == 1

  // Ada's supply goes back to 1, as her spare unit goes to Bea.
  next.apply(:withdraw(1, 0))
  run.follow("next", next, (_, _) => {})
  expect run.state().recognized() == [2]
}

test "a lowering keeps every rule, and isn't refused if the protected editors fit by themselves" (
  shape: Shape,
  seed: Int,
) {
  (given, faults) = (random_roster(shape, seed), random_faults(seed))
  var run = finished_run(given, faults), rng = rng_for(:tight_supplies, seed)
  for drawn in random_history(given, seed) {
    before = copy run
    next = with_tight_supplies(drawn, before.state(), edit rng)
    (earlier, at_risk) = (before.state().recognized(), downstream(before.state(), next))
    run.follow("next", next, (_, event) => {
      if event is :unrecognized(id) { expect at_risk.has(id) }
    }) catch Overdrawn { founders } {
      protected = earlier.filter(id => not at_risk.has(id))
      expect most_recognizable(among(next, protected)) < protected.size
      expect founders.size > 0
      expect founders.all(id => next.members[id].supply < before.state().roster.members[id].supply)
      run = before
      continue
    }

    state = run.state()
    expect_settled_on(next, state)
    expect state.recognized().size == most_recognizable(among(next, state.recognized()))
    expect state.recognized().count(id => earlier.has(id))
      >= most_recognizable(among(next, earlier))
    expect run.totals.restarts == before.totals.restarts + faults.restarts
  }
}
