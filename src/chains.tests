import ./helpers { Shape, random_faults, random_roster, settle }
import ./roster_file

test "a chain may pass through another founder" {
  state = settle(roster_file.parse("""
    founder ada@en 1
    founder bea@de 1
    endorse ada@en bea@de 1
    endorse bea@de cyd@fr 2
    endorse cyd@fr dov@es 1
    """))
  expect recognitions(state)
    == [Recognition { editor: 2, chain: [1, 2] }, Recognition { editor: 3, chain: [0, 1, 2, 3] }]
}

test "the chains have no loops, and together fit every supply and capacity" (
  shape: Shape,
  seed: Int,
) {
  given = random_roster(shape, seed)
  var left = copy given.members
  for found in recognitions(settle(given, random_faults(seed))) {
    chain = found.chain
    expect chain.last() == found.editor and Set.of(chain).size == chain.size
    expect left[chain[0]].supply > 0
    left[chain[0]].supply -= 1
    for at in 1..chain.size {
      edit capacity = left[chain[at - 1]].endorses.get_or_insert(chain[at], 0)
      expect capacity > 0
      capacity -= 1
    }
  }
}

// The fewest hops by which an unused unit reaches the editor, found one distance at a time.
fn distance(supplies: [Int], carried: Map<(AccountId, AccountId), Int>, editor: AccountId) -> Int {
  var reached = Set.of([editor])
  for hops in 0..supplies.size {
    if reached.any(id => supplies[id] > 0) { return hops }
    reached.extend(carried.filter_map((ends, units) => if units > 0 and reached.has(ends.1) {
      ends.0
    } else {
      none
    }))
  }

  panic("no founder was reached")
}

test "each chain is the shortest that the earlier ones leave" (shape: Shape, seed: Int) {
  state = settle(random_roster(shape, seed), random_faults(seed))
  var supplies = state.accounts.map(holder => holder.ledger.supply - holder.ledger.held)
  var carried = Map<(AccountId, AccountId), Int>()
  for from, member in state.roster.members {
    for to, _ in member.endorses { carried[(from, to)] = state.carried(from, to) }
  }

  for found in recognitions(state) {
    chain = found.chain
    expect chain.size - 1 == distance(supplies, carried, found.editor)
    supplies[chain[0]] -= 1
    for at in 1..chain.size { carried.get_or_insert((chain[at - 1], chain[at]), 0) -= 1 }
  }
}
