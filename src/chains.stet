// Finds the chain by which each recognized editor's unit came from a founder.
part chain_search, optimum, precedence

import ./federation { Federation }
import ./guarantees { is_recognized }
import ./roster { AccountId, Roster }
import ./sums

// `chain` begins with a founder, and ends with the editor.
pub data Recognition { editor: AccountId, chain: List<AccountId> }

pub spec fn is_unbroken(roster: Roster, chain: [AccountId], editor: AccountId) -> Bool {
  chain.size > 0
    and (every id in chain { id < roster.members.size })
    and roster.members[chain[0]].supply > 0
    and (every at in 1..chain.size { roster.members[chain[at - 1]].endorses.has(chain[at]) })
    and chain[chain.size - 1] == editor
}

pub spec fn is_trusted(state: Federation, id: Int) -> Bool {
  0 <= id < state.accounts.size
    and (state.roster.members[id].supply > 0 or state.accounts[id].is_recognized())
}

// True if a unit could go along each chain, all at once, within every supply and capacity.
pub spec fn fit_together(roster: Roster, listed: [Recognition]) -> Bool {
  every from in 0..roster.members.size {
    starts_at(listed, from) <= roster.members[from].supply
      and every to in 0..roster.members.size { uses(listed, from, to) <= roster.capacity(from, to) }
  }
}

pub spec fn starts_at(listed: [Recognition], id: Int) -> Int {
  listed.count(found => found.chain.size > 0 and found.chain[0] == id)
}

pub spec fn uses(listed: [Recognition], from: Int, to: Int) -> Int {
  listed.sum(found => crossings(found.chain, from, to))
}

// How often the chain goes straight from one account to the other.
pub spec fn crossings(chain: [AccountId], from: Int, to: Int) -> Int {
  claim result >= 0

  if chain.size < 2 { return 0 }
  last = chain.size - 1
  crossings(chain[..last], from, to) + Int(chain[last - 1] == from and chain[last] == to)
}

// Each chain stands for one unit.
pub fn recognitions(state: Federation) -> List<Recognition> {
  proved require state.is_settled()
  claim every id in 0..state.accounts.size {
    state.accounts[id].is_recognized() == any found in result { found.editor == id }
  }

  claim every found in result { is_unbroken(state.roster, found.chain, found.editor) }
  claim every found in result {
    every id in found.chain { is_trusted(state, id) }
  }

  claim result.size == state.accounts.count(holder => holder.is_recognized())
  claim fit_together(state.roster, result)

  // Every chain is found.
  claim never panics
  claim terminates

  var search = ChainSearch.new(state), listed = List<Recognition>()
  proof starts_balanced(state, search)
  for editor, holder in state.accounts {
    invariant every id in 0..state.accounts.size {
      (id < editor and state.accounts[id].is_recognized())
        == any found in listed { found.editor == id }
    }

    invariant every found in listed {
      every id in found.chain { is_trusted(state, id) }
    }

    invariant listed.size == state.accounts[..editor].count(earlier => earlier.is_recognized())
    invariant search.is_within(state),
      search.knows_suppliers(state),
      search.knows_depths(state),
      search.is_balanced(state, editor)
    invariant every from in 0..state.accounts.size {
      search.unused[from] + starts_at(listed, from)
          == state.accounts[from].ledger.supply - state.accounts[from].ledger.held
        and every to in 0..state.accounts.size {
          search.used_along(from, to) == uses(listed, from, to)
        }
    }

    if not holder.is_recognized() { continue }
    chain = search.shortest_chain(state, editor)
    proof only_the_trusted_pass_units_on(state)
    prove search.unused[chain[0]] > 0
    spec before = search
    search.use_up(chain)
    proof chain_keeps_balance(state, before, search, chain, editor)
    listed.push(Recognition { editor, chain })
  }

  listed
}

// Using units up never brings an account nearer to the founders, so what one search learns about
// `depths` and `tried` holds for all the later ones.
type ChainSearch {
  suppliers: List<List<AccountId>>,  // For each account, the endorsers whose units reached it.
  unused: List<Int>,  // For each founder, the units that it gave out and no chain has used yet.
  used: Map<(AccountId, AccountId), Int> = Map(),  // How many chains use each endorsement.
  depths: List<Size>,  // For each account, the fewest hops that an unused unit may have come by.
  tried: List<Size>,  // For each account, how many of its suppliers are no use at that depth.
}

fn ChainSearch.new(state: Federation) -> ChainSearch {
  proved require state.is_solvent()
  claim result.knows_suppliers(state), result.knows_depths(state)

  ChainSearch {
    suppliers: state.accounts.map(holder => {
      holder.ledger.links.keys().filter(peer => state.carried(peer, holder.id) > 0)
    }),
    unused: state.accounts.map(holder => holder.ledger.supply - holder.ledger.held),
    depths: List.filled(state.accounts.size, 0),
    tried: List.filled(state.accounts.size, 0),
  }
}

fn ChainSearch.use_up(edit self, chain: [AccountId]) {
  proved require chain.size > 0, chain[0] < @unused.size, @unused[chain[0]] > 0
  claim identical(self, ChainSearch { ..old self, unused: @unused, used: @used })
  claim @unused == (old @unused).with_item_at(chain[0], (old @unused)[chain[0]] - 1)
  claim every from: AccountId {
    every to: AccountId {
      @used_along(from, to)
        == min((old self).used_along(from, to) + crossings(chain, from, to), Int.max_value())
    }
  }

  @unused[chain[0]] -= 1
  for at in 1..chain.size {
    invariant every from: AccountId {
      every to: AccountId {
        @used_along(from, to) == min(
          (old self).used_along(from, to) + crossings(chain[..at], from, to),
          Int.max_value(),
        )
      }
    }

    @used.increment((chain[at - 1], chain[at]))
  }
}

// Walks backward from the editor, along units that no chain has used yet, and always to a lesser
// depth. An account that has no such way on is deeper than was thought, and the walk backs out.
fn ChainSearch.shortest_chain(edit self, state: Federation, editor: AccountId) -> List<AccountId> {
  proved require @is_within(state), @knows_suppliers(state), @knows_depths(state)
  proved require editor < state.accounts.size, state.accounts[editor].is_recognized()
  proved require @is_balanced(state, editor)
  claim @only_searched_since(old self), @knows_depths(state)
  claim is_unbroken(state.roster, result, editor)
  claim @unused[result[0]] > 0
  claim every id in result {
    id == editor or any to in 0..state.accounts.size { guarantees.carried(state, id, to) > 0 }
  }

  claim every from in 0..state.accounts.size {
    every to in 0..state.accounts.size { crossings(result, from, to) <= @left(state, from, to) }
  }

  var walk: List<AccountId> = [editor]
  loop {
    invariant @only_searched_since(old self), @knows_depths(state), @is_walk(state, editor, walk)
    decreases (@room_to_deepen(), state.accounts.size - walk.size)

    proof depth_is_limited(state, self, editor)
    to = walk[walk.size - 1]
    if @unused[to] > 0 { break }
    if @next_supplier(state, to) is some(from) {
      walk.push(from)
    } else {
      @deepen(state, to)
      if walk.size > 1 { _ = walk.pop() }
    }
  }

  chain = walk.reversed()
  proof walk_is_a_chain(state, self, editor, walk, chain)
  chain
}

// The first supplier at a lesser depth whose units aren't all used.
fn ChainSearch.next_supplier(edit self, state: Federation, to: AccountId) -> AccountId? {
  proved require @is_within(state), @knows_suppliers(state), @knows_depths(state)
  proved require to < state.accounts.size
  claim identical(self, ChainSearch { ..old self, tried: @tried }), @knows_depths(state)
  claim if result is some(from) {
    from < state.accounts.size and @is_hop(state, from, to)
  } else {
    every from in 0..state.accounts.size { not @is_hop(state, from, to) }
  }

  while @suppliers[to].get(@tried[to]) is some(from) {
    invariant identical(self, ChainSearch { ..old self, tried: @tried }), @knows_depths(state)
    decreases @suppliers[to].size - @tried[to]

    if @depths[from] < @depths[to] and state.carried(from, to) > (@used.get((from, to)) else 0) {
      return from
    }

    @tried[to] += 1
  }

  prove every from in @suppliers[to] { not @is_hop(state, from, to) }
  prove every from in 0..state.accounts.size {
    guarantees.carried(state, from, to) == 0 or @suppliers[to].has(from)
  }

  none
}

fn ChainSearch.deepen(edit self, _state: Federation, id: AccountId) {
  proved require @knows_suppliers(_state), @knows_depths(_state), id < _state.accounts.size
  proved require @unused[id] <= 0, @depths[id] < _state.accounts.size
  proved require every from in 0.._state.accounts.size { not @is_hop(_state, from, id) }
  claim @only_searched_since(old self), @knows_depths(_state)
  claim @depths == (old @depths).with_item_at(id, (old @depths)[id] + 1)
  claim @room_to_deepen() < (old self).room_to_deepen()

  @depths[id] += 1
  @tried[id] = 0
}
