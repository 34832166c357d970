import ./helpers { Shape, most_recognizable, random_faults, random_roster, settle }
import ./roster_file

test "names a full endorsement, a spent founder and the unconnected apart" {
  found = explain(settle(roster_file.parse("""
    founder a0@x 9
    endorse a0@x a1@x 1
    endorse a1@x a2@y 9

    founder a3@y 1
    endorse a3@y a4@x 9
    endorse a4@x a5@y 9

    endorse a6@z a2@y 9
    """)))

  expect found.unconnected == [6]
  expect found.bottlenecks == [
    Bottleneck {
      spent_founders: [],
      full_endorsements: [Endorsement { from: 0, to: 1, capacity: 1 }],
      recognized: [1],
      excluded: [2],
    },
    Bottleneck { spent_founders: [3], full_endorsements: [], recognized: [4], excluded: [5] },
  ]
}

test "each exclusion is explained once, by limits that really were reached" (
  shape: Shape,
  seed: Int,
) {
  given = random_roster(shape, seed)
  state = settle(given, random_faults(seed))
  found = explain(state)
  explained = found.bottlenecks.flat_map(group => group.excluded) + found.unconnected
  expect explained.sorted() == given.ids()
    .filter(id => given.members[id].supply == 0 and state.accounts[id].ledger.held == 0)

  for group in found.bottlenecks {
    expect group.spent_founders.size + group.full_endorsements.size > 0
    expect group.spent_founders.all(id => state.accounts[id].ledger.held == 0)
    expect group.full_endorsements.all(full => state.carried(full.from, full.to) == full.capacity)
  }
}

test "one more unit anywhere behind a bottleneck would recognize one more editor" (
  shape: Shape,
  seed: Int,
) {
  given = random_roster(shape, seed)
  for group in explain(settle(given)).bottlenecks {
    for id in group.recognized + group.excluded {
      var helped = copy given
      donor = helped.add("donor", "x")
      helped.make_founder(donor, 1)
      helped.endorse(donor, id, 1)
      expect most_recognizable(helped) == most_recognizable(given) + 1
    }
  }
}

test "an editor is called unconnected just when no endorsements lead there" (
  shape: Shape,
  seed: Int,
) {
  given = random_roster(shape, seed)
  var is_connected = given.members.map(member => member.supply > 0)
  for _ in given.members {
    for from, member in given.members {
      for to, _ in member.endorses { is_connected[to] = is_connected[to] or is_connected[from] }
    }
  }

  expect explain(settle(given)).unconnected == given.ids().filter(id => not is_connected[id])
}

fn groups_of(state: Federation) -> List<List<AccountId>> {
  explain(state).bottlenecks
    .map(group => (group.spent_founders + group.recognized + group.excluded).sorted())
    .sorted()
}

test "faults don't change the bottlenecks" (shape: Shape, seed: Int) {
  given = random_roster(shape, seed)
  expect groups_of(settle(given, random_faults(seed))) == groups_of(settle(given))
}
