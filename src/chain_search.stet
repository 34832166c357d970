// Why the search for a chain always succeeds: the units that no chain has used yet still balance at
// every account, so those that reach an editor must have come from a founder.
part of chains

spec fn ChainSearch.used_along(self, from: Int, to: Int) -> Int {
  if 0 <= from <= 1 << 56 and 0 <= to <= 1 << 56 { @used.get((from, to)) else 0 } else { 0 }
}

// The units that an endorsement carries and no chain has used yet.
spec fn ChainSearch.left(self, state: Federation, from: Int, to: Int) -> Int {
  guarantees.carried(state, from, to) - @used_along(from, to)
}

// True if the chains so far use no more than founders gave out and endorsements carried.
spec fn ChainSearch.is_within(self, state: Federation) -> Bool {
  @unused.size == state.accounts.size and every from in 0..state.accounts.size {
    (if state.roster.members[from].supply > 0 { @unused[from] >= 0 } else { @unused[from] <= 0 })
      and every to in 0..state.accounts.size {
        @used_along(from, to) >= 0 and @left(state, from, to) >= 0
      }
  }
}

spec fn ChainSearch.knows_suppliers(self, state: Federation) -> Bool {
  @suppliers.size == state.accounts.size and every to, suppliers in @suppliers {
    (every from in suppliers { from < state.accounts.size })
      and every from in 0..state.accounts.size {
        guarantees.carried(state, from, to) == 0 or suppliers.has(from)
      }
  }
}

// The unused units that come to an account, less those that go on from it.
spec fn ChainSearch.arriving(self, state: Federation, id: Int) -> Int {
  guarantees.everyone(state).sum(peer => @left(state, peer, id) - @left(state, id, peer))
}

// True if the unused units start at founders, and end at the recognized editors from this one on.
spec fn ChainSearch.is_balanced(self, state: Federation, next_editor: Int) -> Bool {
  @unused.size == state.accounts.size and every id, holder in state.accounts {
    @arriving(state, id)
      == if holder.ledger.supply > 0 {
        -@unused[id]
      } else {
        Int(holder.is_recognized() and id >= next_editor)
      }
  }
}

// True if no depth is overstated, and no supplier was passed over that could be of use.
spec fn ChainSearch.knows_depths(self, state: Federation) -> Bool {
  @depths.size == state.accounts.size
    and @tried.size == state.accounts.size
    and @unused.size == state.accounts.size
    and @suppliers.size == state.accounts.size
    and every to in 0..state.accounts.size {
      @depths[to] <= state.accounts.size
        and (@unused[to] <= 0 or @depths[to] == 0)
        and (every from in 0..state.accounts.size {
          @left(state, from, to) <= 0 or @depths[to] <= @depths[from] + 1
        })
        and every at, from in @suppliers[to] { at >= @tried[to] or not @is_hop(state, from, to) }
    }
}

spec fn ChainSearch.depth(self, id: Int) -> Int {
  if 0 <= id < @depths.size { @depths[id] } else { 0 }
}

// True if a walk may go back along this endorsement.
spec fn ChainSearch.is_hop(self, state: Federation, from: Int, to: Int) -> Bool {
  @left(state, from, to) > 0 and @depth(from) < @depth(to)
}

spec fn ChainSearch.only_searched_since(self, earlier: ChainSearch) -> Bool {
  identical(self, ChainSearch { ..earlier, depths: @depths, tried: @tried })
}

spec fn ChainSearch.room_to_deepen(self) -> Int { @depths.sum(depth => @depths.size - depth) }

// True if it goes back from the editor along unused units, a depth at a time.
spec fn ChainSearch.is_walk(self, state: Federation, editor: AccountId, walk: [AccountId]) -> Bool {
  walk.size > 0
    and walk[0] == editor
    and (every at, id in walk {
      id < state.accounts.size and @depth(id) == @depth(editor) - at
    })
    and every at in 1..walk.size { @left(state, walk[at], walk[at - 1]) > 0 }
}

proof fn starts_balanced(state: Federation, search: ChainSearch) {
  require state.is_settled(), search.used.is_empty(), search.unused.size == state.accounts.size
  require every id, holder in state.accounts {
    search.unused[id] == holder.ledger.supply - holder.ledger.held
  }

  claim search.is_balanced(state, 0)

  prove every id in 0..state.accounts.size { search.arriving(state, id) == -search.unused[id] } by {
    guarantees.books_balance_at_rest(state, id)
  }
}

proof fn chain_keeps_balance(
  state: Federation,
  before: ChainSearch,
  after: ChainSearch,
  chain: [AccountId],
  editor: AccountId,
) {
  require before.is_balanced(state, editor), is_unbroken(state.roster, chain, editor)
  require state.accounts[editor].is_recognized()
  require after.unused == before.unused.with_item_at(chain[0], before.unused[chain[0]] - 1)
  require every from in 0..state.accounts.size {
    every to in 0..state.accounts.size {
      after.used_along(from, to) == before.used_along(from, to) + crossings(chain, from, to)
    }
  }

  claim after.is_balanced(state, editor + 1)

  prove every id in 0..state.accounts.size {
    after.arriving(state, id)
      == before.arriving(state, id) - Int(id == editor) + Int(id == chain[0])
  } by {
    chain_leaves_what_it_enters(chain, state.accounts.size, id)
    sum_same(
      guarantees.everyone(state),
      peer => before.left(state, peer, id) - before.left(state, id, peer),
      peer => (after.left(state, peer, id) - after.left(state, id, peer))
        + (crossings(chain, peer, id) - crossings(chain, id, peer)),
    )
  }
}

proof fn chain_leaves_what_it_enters(chain: [AccountId], account_count: Int, id: Int) {
  require chain.size > 0, every member in chain { member < account_count }
  claim range_list(0, account_count)
      .sum(peer => crossings(chain, peer, id) - crossings(chain, id, peer))
    == Int(id == chain[chain.size - 1]) - Int(id == chain[0])
  decreases chain.size

  if chain.size > 1 {
    spec last = chain.size - 1
    spec ids = range_list(0, account_count)
    chain_leaves_what_it_enters(chain[..last], account_count, id)
    sum_differs_at(
      ids,
      chain[last - 1],
      peer => crossings(chain, peer, id),
      peer => crossings(chain[..last], peer, id),
    )
    sum_differs_at(
      ids,
      chain[last],
      peer => crossings(chain, id, peer),
      peer => crossings(chain[..last], id, peer),
    )
  }
}

proof fn walk_is_a_chain(
  state: Federation,
  search: ChainSearch,
  editor: AccountId,
  walk: [AccountId],
  chain: [AccountId],
) {
  require search.is_within(state), search.is_walk(state, editor, walk), chain == walk.reversed()
  require search.unused[walk[walk.size - 1]] > 0
  claim is_unbroken(state.roster, chain, editor) and search.unused[chain[0]] > 0
  claim every id in chain {
    id == editor or any to in 0..state.accounts.size { guarantees.carried(state, id, to) > 0 }
  }

  claim every from in 0..state.accounts.size {
    every to in 0..state.accounts.size {
      crossings(chain, from, to) <= search.left(state, from, to)
    }
  }

  prove every at in 1..chain.size { guarantees.carried(state, chain[at - 1], chain[at]) > 0 }

  prove every from in 0..state.accounts.size {
    every to in 0..state.accounts.size {
      crossings(chain, from, to) <= search.left(state, from, to)
    }
  } by {
    no_hop_is_repeated(state, search, chain, from, to)
  }
}

proof fn no_hop_is_repeated(
  state: Federation,
  search: ChainSearch,
  chain: [AccountId],
  from: Int,
  to: Int,
) {
  require chain.size > 0
  require every at in 1..chain.size { search.is_hop(state, chain[at - 1], chain[at]) }
  claim crossings(chain, from, to) <= Int(
    search.left(state, from, to) > 0 and search.depth(to) <= search.depth(chain[chain.size - 1])
  )
  decreases chain.size

  if chain.size > 1 {
    no_hop_is_repeated(state, search, chain[..chain.size - 1], from, to)
  }
}

// Every depth up to the editor's has an account, so the search can't deepen them forever.
proof fn depth_is_limited(state: Federation, search: ChainSearch, editor: AccountId) {
  require search.is_within(state), search.knows_depths(state), search.is_balanced(state, editor)
  require editor < state.accounts.size, state.accounts[editor].is_recognized()
  claim search.depth(editor) < state.accounts.size

  depths_need_accounts(state, search, editor, search.depth(editor) + 1)
}

proof fn depths_need_accounts(
  state: Federation,
  search: ChainSearch,
  editor: AccountId,
  limit: Int,
) {
  require search.is_within(state), search.knows_depths(state), search.is_balanced(state, editor)
  require editor < state.accounts.size, state.accounts[editor].is_recognized()
  require 0 <= limit <= search.depth(editor) + 1
  claim guarantees.everyone(state).count(id => search.depth(id) < limit) >= limit
  decreases limit

  if limit > 0 {
    depths_need_accounts(state, search, editor, limit - 1)
    no_depth_is_skipped(state, search, editor, limit - 1)
  }
}

// Otherwise the accounts beyond that depth would be a group that gains units, though none come in.
proof fn no_depth_is_skipped(
  state: Federation,
  search: ChainSearch,
  editor: AccountId,
  depth: Int,
) {
  require search.is_within(state), search.knows_depths(state), search.is_balanced(state, editor)
  require editor < state.accounts.size, state.accounts[editor].is_recognized()
  require 0 <= depth <= search.depth(editor)
  claim any id in guarantees.everyone(state) { search.depth(id) == depth }

  spec ids = guarantees.everyone(state)
  if every id in ids { search.depth(id) != depth } {
    sums.closed_group_gains_nothing(
      ids,
      id => search.depth(id) > depth,
      (from, to) => search.left(state, from, to),
      id => search.arriving(state, id),
    )
    sums.sum_less(
      ids,
      editor,
      _ => 0,
      id => if search.depth(id) > depth { search.arriving(state, id) } else { 0 },
    )
  }
}

proof fn only_the_trusted_pass_units_on(state: Federation) {
  require state.is_settled()
  claim every from in 0..state.accounts.size {
    every to in 0..state.accounts.size {
      guarantees.carried(state, from, to) == 0 or is_trusted(state, from)
    }
  }
}
