// Traces each recognized editor's unit back to the founder who supplied it.
part tracing, optimum, precedence

import ./federation { Federation }
import ./guarantees
import ./roster { AccountId, Roster }
import ./sums

// `chain` begins with a founder, and ends with the editor.
pub data Recognition { editor: AccountId, chain: List<AccountId> }

pub spec fn is_unbroken(roster: Roster, chain: [AccountId], editor: AccountId) -> Bool {
  chain.size > 0
    and (every id in chain { id < roster.members.size })
    and roster.members[chain[0]].supply > 0
    and (every at in 1..chain.size { roster.members[chain[at - 1]].endorses.has(chain[at]) })
    and chain[chain.size - 1] == editor
}

pub spec fn is_trusted(state: Federation, id: Int) -> Bool {
  0 <= id < state.accounts.size
    and (state.roster.members[id].supply > 0 or state.accounts[id].is_recognized())
}

// True if a unit could go along each chain, all at once, within every supply and capacity.
pub spec fn fit_together(roster: Roster, listed: [Recognition]) -> Bool {
  every from in 0..roster.members.size {
    starts_at(listed, from) <= roster.members[from].supply
      and every to in 0..roster.members.size { uses(listed, from, to) <= roster.capacity(from, to) }
  }
}

pub spec fn starts_at(listed: [Recognition], id: Int) -> Int {
  listed.count(found => found.chain.size > 0 and found.chain[0] == id)
}

pub spec fn uses(listed: [Recognition], from: Int, to: Int) -> Int {
  listed.sum(found => crossings(found.chain, from, to))
}

// How often the chain goes straight from one account to the other.
pub spec fn crossings(chain: [AccountId], from: Int, to: Int) -> Int {
  claim result >= 0

  if chain.size < 2 { return 0 }
  last = chain.size - 1
  crossings(chain[..last], from, to) + Int(chain[last - 1] == from and chain[last] == to)
}

// Each chain stands for one unit.
pub fn recognitions(state: Federation) -> List<Recognition> {
  proved require state.is_settled()
  claim every id in 0..state.accounts.size {
    state.accounts[id].is_recognized() == any found in result { found.editor == id }
  }

  claim every found in result { is_unbroken(state.roster, found.chain, found.editor) }
  claim every found in result {
    every id in found.chain { is_trusted(state, id) }
  }

  claim result.size == state.accounts.count(holder => holder.is_recognized())
  claim fit_together(state.roster, result)

  // Every chain is found.
  claim never panics
  claim terminates

  var tracer = Tracer.new(state), listed = List<Recognition>()
  proof starts_balanced(state, tracer)
  for editor, holder in state.accounts {
    invariant every id in 0..state.accounts.size {
      (id < editor and state.accounts[id].is_recognized())
        == any found in listed { found.editor == id }
    }

    invariant every found in listed {
      every id in found.chain { is_trusted(state, id) }
    }

    invariant listed.size == state.accounts[..editor].count(earlier => earlier.is_recognized())
    invariant tracer.is_within(state),
      tracer.knows_suppliers(state),
      tracer.is_balanced(state, editor)
    invariant every from in 0..state.accounts.size {
      tracer.untraced[from] + starts_at(listed, from)
          == state.accounts[from].ledger.supply - state.accounts[from].ledger.held
        and every to in 0..state.accounts.size {
          tracer.traced_along(from, to) == uses(listed, from, to)
        }
    }

    if not holder.is_recognized() { continue }
    chain = tracer.shortest_chain(state, editor)
    proof only_the_trusted_pass_units_on(state)
    spec before = tracer
    tracer.use_up(chain)
    proof chain_keeps_balance(state, before, tracer, chain, editor)
    listed.push(Recognition { editor, chain })
  }

  listed
}

type Tracer {
  suppliers: List<List<AccountId>>,  // For each account, the endorsers whose units reached it.
  untraced: List<Int>,  // For each founder, the units that it gave out and no chain has used yet.
  traced: Map<(AccountId, AccountId), Int> = Map(),  // How many chains use each endorsement.
}

fn Tracer.new(state: Federation) -> Tracer {
  proved require state.is_solvent()
  claim result.knows_suppliers(state)

  Tracer {
    suppliers: state.accounts.map(holder => {
      holder.ledger.links.keys().filter(peer => state.carried(peer, holder.id) > 0)
    }),
    untraced: state.accounts.map(holder => holder.ledger.supply - holder.ledger.held),
  }
}

fn Tracer.use_up(edit self, chain: [AccountId]) {
  proved require chain.size > 0, chain[0] < @untraced.size
  claim @untraced == (old @untraced).with_item_at(chain[0], (old @untraced)[chain[0]] - 1)
  claim every from: AccountId {
    every to: AccountId {
      @traced_along(from, to)
        == min((old self).traced_along(from, to) + crossings(chain, from, to), Int.max_value())
    }
  }

  @untraced[chain[0]] -= 1
  for at in 1..chain.size {
    invariant every from: AccountId {
      every to: AccountId {
        @traced_along(from, to) == min(
          (old self).traced_along(from, to) + crossings(chain[..at], from, to),
          Int.max_value(),
        )
      }
    }

    @traced.increment((chain[at - 1], chain[at]))
  }
}

// Searches backward from the editor, breadth first, along units that no chain has used yet.
fn Tracer.shortest_chain(self, state: Federation, editor: AccountId) -> List<AccountId> {
  proved require @is_within(state), @knows_suppliers(state), @is_balanced(state, editor)
  proved require editor < state.accounts.size, state.accounts[editor].is_recognized()
  claim is_unbroken(state.roster, result, editor)
  claim @untraced[result[0]] > 0
  claim every id in result {
    id == editor or any to in 0..state.accounts.size { guarantees.carried(state, id, to) > 0 }
  }

  claim every from in 0..state.accounts.size {
    every to in 0..state.accounts.size { crossings(result, from, to) <= @left(state, from, to) }
  }

  var next = Map<AccountId, AccountId>(), waiting = Deque<AccountId>()
  waiting.push_back(editor)
  while waiting.pop_front() is some(to) {
    invariant @are_usable_hops(state, editor, next)
    invariant @is_frontier(state, editor, next, waiting.items())
    decreases unreached_count(state, next) + waiting.size

    spec work_left = unreached_count(state, next) + waiting.size
    for at, from in @suppliers[to] {
      invariant @are_usable_hops(state, editor, next)
      invariant @is_frontier(state, editor, next, [to] + waiting.items())
      invariant unreached_count(state, next) + waiting.size == work_left
      invariant every tried in @suppliers[to][..at] {
        @left(state, tried, to) <= 0 or is_reached(editor, next, tried)
      }

      traced = Size(@traced.get((from, to)) else 0)
      if from == editor or next.has(from) or state.carried(from, to) <= traced { continue }
      spec before = next
      next[from] = to
      proof one_fewer_unreached(state, before, next, from)
      if state.roster.members[from].is_founder() and @untraced[from] > 0 {
        return follow(state.roster, next, from, editor)
      }

      waiting.push_back(from)
    }
  }

  proof search_cannot_run_dry(state, self, editor, next)
  prove false
  panic("units are conserved, so each one can be traced to a founder")
}

spec fn are_endorsements(roster: Roster, next: Map<AccountId, AccountId>) -> Bool {
  every from, to in next {
    from < roster.members.size
      and to < roster.members.size
      and roster.members[from].endorses.has(to)
  }
}

// When the search reached an account, counting from the editor at -1.
spec fn order(next: Map<AccountId, AccountId>, id: AccountId) -> Int {
  next.entry_list().find_where(entry => entry.key == id) else -1
}

// True if each hop leads to the editor, or to an account that the search had reached before.
spec fn lead_to(editor: AccountId, next: Map<AccountId, AccountId>) -> Bool {
  not next.has(editor) and every from, to in next {
    (to == editor or next.has(to)) and order(next, to) < order(next, from)
  }
}

fn follow(
  roster: Roster,
  next: Map<AccountId, AccountId>,
  founder: AccountId,
  editor: AccountId,
) -> List<AccountId> {
  require founder < roster.members.size, roster.members[founder].is_founder()
  proved require are_endorsements(roster, next), lead_to(editor, next), next.has(founder)
  claim is_unbroken(roster, result, editor) and result[0] == founder
  claim every id in result { id == editor or next.has(id) }
  claim every from: AccountId {
    every to: AccountId { crossings(result, from, to) <= Int(next.get(from) == to) }
  }

  var chain: List<AccountId> = [founder], last = founder
  while last != editor {
    invariant is_unbroken(roster, chain, last) and chain[0] == founder
    invariant every from: AccountId {
      every to: AccountId {
        crossings(chain, from, to)
          <= Int(next.get(from) == to and order(next, from) > order(next, last))
      }
    }

    decreases order(next, last) + 1

    last = next.get(last) else panic("the search started from the editor")
    chain.push(last)
  }

  chain
}
