// Explains why editors were left out, once the nodes have settled.
import graph
import ./federation { Federation }
import ./roster { AccountId, Roster }

pub data Endorsement { from: AccountId, to: AccountId, capacity: Size }

// A group of editors who compete for too few units. All of its units come from its own founders and
// by its incoming endorsements, and those have no more to give.
pub data Bottleneck {
  spent_founders: List<AccountId>,
  full_endorsements: List<Endorsement>,
  recognized: List<AccountId>,
  excluded: List<AccountId>,
}

pub data Exclusions {
  bottlenecks: List<Bottleneck>,
  unconnected: List<AccountId>,  // No chain of endorsements leads from a founder to these.
}

// The groups are the far side of the minimum cut that's nearest to the excluded editors. Every best
// routing has that same cut, so the groups don't depend on the network's timing.
pub fn explain(state: Federation) -> Exclusions {
  members = state.roster.members
  founders = state.roster.ids().filter(id => members[id].is_founder())
  connected = graph.reachable(founders, id => members[id].endorses.keys())
  neighbors = neighbors_among(state.roster, connected)

  excluded = state.roster.ids().filter(id => is_excluded(state, id))
  in_need = excluded.filter(id => connected.has(id))
  starved = graph.reachable(in_need, to => neighbors[to].filter(from => has_room(state, from, to)))

  var bottlenecks = List<Bottleneck>(), grouped = Set<AccountId>()
  for editor in in_need {
    if grouped.has(editor) { continue }
    group = graph.reachable([editor], id => neighbors[id].filter(peer => starved.has(peer)))
    grouped.add_all(group)
    bottlenecks.push(Bottleneck.around(state, group, neighbors))
  }

  Exclusions { bottlenecks, unconnected: excluded.filter(id => not connected.has(id)) }
}

fn is_excluded(state: Federation, id: AccountId) -> Bool {
  not state.roster.members[id].is_founder() and not state.accounts[id].is_recognized()
}

// True if one more unit could be pushed or returned.
fn has_room(state: Federation, from: AccountId, to: AccountId) -> Bool {
  state.link(from, to).room() > 0
}

// For each account, those that it endorses or is endorsed by. It leaves out endorsements from
// unconnected accounts, which can never carry a unit.
fn neighbors_among(roster: Roster, connected: Set<AccountId>) -> List<List<AccountId>> {
  var neighbors = List.filled(roster.members.size, Set<AccountId>())
  for from in connected {
    for to, _ in roster.members[from].endorses {
      neighbors[from].add(to)
      neighbors[to].add(from)
    }
  }

  neighbors.map(peers => peers.keys().sorted())
}

fn Bottleneck.around(
  state: Federation,
  group: Set<AccountId>,
  neighbors: [List<AccountId>],
) -> Bottleneck {
  ids = group.keys().sorted()
  found = Bottleneck {
    spent_founders: ids.filter(id => state.roster.members[id].is_founder()),
    full_endorsements: ids.flat_map(to => {
      outsiders = neighbors[to].filter(from => not group.has(from))
      outsiders
        .map(from => Endorsement { from, to, capacity: state.roster.capacity(from, to) })
        .filter(endorsement => endorsement.capacity > 0)
    }),
    recognized: ids.filter(id => state.accounts[id].is_recognized()),
    excluded: ids.filter(id => is_excluded(state, id)),
  }

  // This shows, on every run, that no routing could have recognized more editors.
  if found.recognized.size != found.limit(state.roster) {
    panic("the nodes settled while a unit could still reach an excluded editor")
  }

  found
}

fn Bottleneck.limit(self, roster: Roster) -> Int {
  @spent_founders.sum(id => roster.members[id].supply)
    + @full_endorsements.sum(endorsement => endorsement.capacity)
}
