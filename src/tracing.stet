// Why the search for a chain always succeeds: the units that no chain has used yet still balance at
// every account, so those that reach an editor must have come from a founder.
part of chains

spec fn Tracer.traced_along(self, from: Int, to: Int) -> Int {
  if 0 <= from <= 1 << 56 and 0 <= to <= 1 << 56 { @traced.get((from, to)) else 0 } else { 0 }
}

// The units that an endorsement carries and no chain has used yet.
spec fn Tracer.left(self, state: Federation, from: Int, to: Int) -> Int {
  guarantees.carried(state, from, to) - @traced_along(from, to)
}

// True if the chains so far use no more than founders gave out and endorsements carried.
spec fn Tracer.is_within(self, state: Federation) -> Bool {
  @untraced.size == state.accounts.size and every from in 0..state.accounts.size {
    (if state.roster.members[from].supply > 0 {
      @untraced[from] >= 0
    } else {
      @untraced[from] <= 0
    })
      and every to in 0..state.accounts.size {
        @traced_along(from, to) >= 0 and @left(state, from, to) >= 0
      }
  }
}

spec fn Tracer.knows_suppliers(self, state: Federation) -> Bool {
  @suppliers.size == state.accounts.size and every to, suppliers in @suppliers {
    (every from in suppliers { from < state.accounts.size })
      and every from in 0..state.accounts.size {
        guarantees.carried(state, from, to) == 0 or suppliers.has(from)
      }
  }
}

// The unused units that come to an account, less those that go on from it.
spec fn Tracer.arriving(self, state: Federation, id: Int) -> Int {
  guarantees.everyone(state).sum(peer => @left(state, peer, id) - @left(state, id, peer))
}

// True if the unused units start at founders, and end at the recognized editors from this one on.
spec fn Tracer.is_balanced(self, state: Federation, next_editor: Int) -> Bool {
  @untraced.size == state.accounts.size and every id, holder in state.accounts {
    @arriving(state, id)
      == if holder.ledger.supply > 0 {
        -@untraced[id]
      } else {
        Int(holder.is_recognized() and id >= next_editor)
      }
  }
}

spec fn is_reached(editor: AccountId, next: Map<AccountId, AccountId>, id: Int) -> Bool {
  id == editor or has_hop(next, id)
}

spec fn has_hop(next: Map<AccountId, AccountId>, id: Int) -> Bool {
  0 <= id <= 1 << 56 and next.has(id)
}

spec fn unreached_count(state: Federation, next: Map<AccountId, AccountId>) -> Int {
  range_list(0, state.accounts.size).count(id => not has_hop(next, id))
}

// True if the search has reached everyone whose unused units come to this account.
spec fn Tracer.is_searched(
  self,
  state: Federation,
  editor: AccountId,
  next: Map<AccountId, AccountId>,
  id: Int,
) -> Bool {
  every from in 0..state.accounts.size {
    @left(state, from, id) <= 0 or is_reached(editor, next, from)
  }
}

// True if each hop has an unused unit, and none starts at a founder who would have ended the
// search.
spec fn Tracer.are_usable_hops(
  self,
  state: Federation,
  editor: AccountId,
  next: Map<AccountId, AccountId>,
) -> Bool {
  are_endorsements(state.roster, next)
    and lead_to(editor, next)
    and every from, to in next { @left(state, from, to) > 0 and @untraced[from] <= 0 }
}

// True if the search has reached these accounts, and has finished with all the others that it has.
spec fn Tracer.is_frontier(
  self,
  state: Federation,
  editor: AccountId,
  next: Map<AccountId, AccountId>,
  waiting: [AccountId],
) -> Bool {
  (every id in waiting { is_reached(editor, next, id) }) and every id in 0..state.accounts.size {
    not is_reached(editor, next, id) or waiting.has(id) or @is_searched(state, editor, next, id)
  }
}

proof fn one_fewer_unreached(
  state: Federation,
  before: Map<AccountId, AccountId>,
  after: Map<AccountId, AccountId>,
  found: AccountId,
) {
  require found < state.accounts.size, not before.has(found)
  require every id: AccountId { after.has(id) == (before.has(id) or id == found) }
  claim unreached_count(state, after) == unreached_count(state, before) - 1

  count_differs_at(
    range_list(0, state.accounts.size),
    found,
    id => not has_hop(before, id),
    id => not has_hop(after, id),
  )
}

proof fn starts_balanced(state: Federation, tracer: Tracer) {
  require state.is_settled(), tracer.traced.is_empty(), tracer.untraced.size == state.accounts.size
  require every id, holder in state.accounts {
    tracer.untraced[id] == holder.ledger.supply - holder.ledger.held
  }

  claim tracer.is_balanced(state, 0)

  prove every id in 0..state.accounts.size {
    tracer.arriving(state, id) == -tracer.untraced[id]
  } by {
    guarantees.settled_books_balance(state, id)
  }
}

proof fn chain_keeps_balance(
  state: Federation,
  before: Tracer,
  after: Tracer,
  chain: [AccountId],
  editor: AccountId,
) {
  require before.is_balanced(state, editor), is_unbroken(state.roster, chain, editor)
  require state.accounts[editor].is_recognized()
  require after.untraced == before.untraced.with_item_at(chain[0], before.untraced[chain[0]] - 1)
  require every from in 0..state.accounts.size {
    every to in 0..state.accounts.size {
      after.traced_along(from, to) == before.traced_along(from, to) + crossings(chain, from, to)
    }
  }

  claim after.is_balanced(state, editor + 1)

  prove every id in 0..state.accounts.size {
    after.arriving(state, id)
      == before.arriving(state, id) - Int(id == editor) + Int(id == chain[0])
  } by {
    chain_leaves_what_it_enters(chain, state.accounts.size, id)
    sum_same(
      guarantees.everyone(state),
      peer => before.left(state, peer, id) - before.left(state, id, peer),
      peer => (after.left(state, peer, id) - after.left(state, id, peer))
        + (crossings(chain, peer, id) - crossings(chain, id, peer)),
    )
  }
}

proof fn chain_leaves_what_it_enters(chain: [AccountId], account_count: Int, id: Int) {
  require chain.size > 0, every member in chain { member < account_count }
  claim range_list(0, account_count)
      .sum(peer => crossings(chain, peer, id) - crossings(chain, id, peer))
    == Int(id == chain[chain.size - 1]) - Int(id == chain[0])
  decreases chain.size

  if chain.size > 1 {
    spec last = chain.size - 1
    spec ids = range_list(0, account_count)
    chain_leaves_what_it_enters(chain[..last], account_count, id)
    sum_differs_at(
      ids,
      chain[last - 1],
      peer => crossings(chain, peer, id),
      peer => crossings(chain[..last], peer, id),
    )
    sum_differs_at(
      ids,
      chain[last],
      peer => crossings(chain, id, peer),
      peer => crossings(chain[..last], id, peer),
    )
  }
}

// A search that ended would have found a group that gains units, though none come in.
proof fn search_cannot_run_dry(
  state: Federation,
  tracer: Tracer,
  editor: AccountId,
  next: Map<AccountId, AccountId>,
) {
  require tracer.is_within(state), tracer.is_balanced(state, editor)
  require editor < state.accounts.size, state.accounts[editor].is_recognized()
  require every id in 0..state.accounts.size { not next.has(id) or tracer.untraced[id] <= 0 }
  claim any id in 0..state.accounts.size {
    is_reached(editor, next, id) and not tracer.is_searched(state, editor, next, id)
  }

  spec ids = guarantees.everyone(state)
  if every id in 0..state.accounts.size {
    not is_reached(editor, next, id) or tracer.is_searched(state, editor, next, id)
  } {
    sums.closed_group_gains_nothing(
      ids,
      id => is_reached(editor, next, id),
      (from, to) => tracer.left(state, from, to),
      id => tracer.arriving(state, id),
    )
    sums.sum_less(
      ids,
      editor,
      _ => 0,
      id => if is_reached(editor, next, id) { tracer.arriving(state, id) } else { 0 },
    )
  }
}

proof fn only_the_trusted_pass_units_on(state: Federation) {
  require state.is_settled()
  claim every from in 0..state.accounts.size {
    every to in 0..state.accounts.size {
      guarantees.carried(state, from, to) == 0 or is_trusted(state, from)
    }
  }
}
