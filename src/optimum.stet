// The nodes recognize as many editors as anyone could, even with the whole roster in hand.
part of chains

// True if it's a way to give editors a unit each, within the supplies and the capacities.
pub spec fn is_routing(roster: Roster, listed: [Recognition]) -> Bool {
  (every found in listed {
    is_unbroken(roster, found.chain, found.editor) and roster.members[found.editor].supply == 0
  })
    and listed.all_distinct(found => found.editor)
    and fit_together(roster, listed)
}

pub proof fn no_routing_recognizes_more(state: Federation, rival: [Recognition]) {
  require state.is_settled(), is_routing(state.roster, rival)
  claim rival.size <= state.accounts.count(holder => holder.is_recognized())

  no_routing_restores_more(state, rival)
}

spec fn avoids_the_waiting(state: Federation, listed: [Recognition]) -> Bool {
  every found in listed {
    every id in found.chain { not guarantees.is_waiting(state, id) }
  }
}

// The same holds after a step's restoring stage, among those who take part in it.
proof fn no_routing_restores_more(state: Federation, rival: [Recognition]) {
  require state.is_at_rest(), is_routing(state.roster, rival), avoids_the_waiting(state, rival)
  require guarantees.supplies_suffice(state)
  claim rival.size <= state.accounts.count(holder => holder.is_recognized())

  spec ids = guarantees.everyone(state)
  excluded_side_gains_nothing(state, rival)
  prove every id in ids {
    ends_at(rival, id) <= Int(is_recognized(state, id)) + gain_on_excluded_side(state, rival, id)
  } by {
    extra_recognition_is_a_gain(state, rival, id)
  }

  sum_le(
    ids,
    id => ends_at(rival, id),
    id => Int(is_recognized(state, id)) + gain_on_excluded_side(state, rival, id),
  )
  each_chain_ends_once(rival, state.accounts.size)
  prove ids.count(id => is_recognized(state, id))
    == state.accounts.count(holder => holder.is_recognized())
}

// The steps of its proof. Changing to the rival would move some units, but none into the group that
// the excluded editors are in.

spec fn ends_at(listed: [Recognition], id: Int) -> Int { listed.count(found => found.editor == id) }

// The units that the change would push from one account to the other, or send back that way.
spec fn moved(state: Federation, rival: [Recognition], from: Int, to: Int) -> Int {
  max(uses(rival, from, to) - guarantees.carried(state, from, to), 0)
    + max(guarantees.carried(state, to, from) - uses(rival, to, from), 0)
}

spec fn gain(state: Federation, rival: [Recognition], id: Int) -> Int {
  guarantees.everyone(state)
    .sum(peer => moved(state, rival, peer, id) - moved(state, rival, id, peer))
}

spec fn gain_on_excluded_side(state: Federation, rival: [Recognition], id: Int) -> Int {
  if guarantees.is_on_excluded_side(state, id) { gain(state, rival, id) } else { 0 }
}

proof fn excluded_side_gains_nothing(state: Federation, rival: [Recognition]) {
  require state.is_at_rest(), fit_together(state.roster, rival), avoids_the_waiting(state, rival)
  require guarantees.supplies_suffice(state)
  claim guarantees.everyone(state).sum(id => gain_on_excluded_side(state, rival, id)) <= 0

  guarantees.excluded_side_is_closed(state)
  prove every from in guarantees.everyone(state) {
    every to in guarantees.everyone(state) {
      if guarantees.is_waiting(state, to) { moved(state, rival, from, to) == 0 }
    }
  } by {
    avoided_account_is_unused(rival, from, to)
  }

  sums.closed_group_gains_nothing(
    guarantees.everyone(state),
    id => guarantees.is_on_excluded_side(state, id),
    (from, to) => moved(state, rival, from, to),
    id => gain(state, rival, id),
  )
}

proof fn extra_recognition_is_a_gain(state: Federation, rival: [Recognition], id: Int) {
  require state.is_at_rest(), guarantees.supplies_suffice(state), 0 <= id < state.accounts.size
  require every found in rival {
    is_unbroken(state.roster, found.chain, found.editor)
      and state.roster.members[found.editor].supply == 0
  }

  require rival.all_distinct(found => found.editor),
    fit_together(state.roster, rival),
    avoids_the_waiting(state, rival)
  claim ends_at(rival, id)
    <= Int(is_recognized(state, id)) + gain_on_excluded_side(state, rival, id)

  guarantees.excluded_side_is_closed(state)
  gain_is_change_in_holdings(state, rival, id)
  distinct_chains_end_apart(rival, id)
}

proof fn gain_is_change_in_holdings(state: Federation, rival: [Recognition], id: Int) {
  require state.is_at_rest(), 0 <= id < state.accounts.size
  require every found in rival { is_unbroken(state.roster, found.chain, found.editor) }
  claim gain(state, rival, id) + state.accounts[id].ledger.held
    == state.accounts[id].ledger.supply - starts_at(rival, id) + ends_at(rival, id)

  guarantees.books_balance_at_rest(state, id)
  chains_leave_what_they_enter(state.roster, rival, id)
  sum_same(
    guarantees.everyone(state),
    peer => uses(rival, peer, id) - uses(rival, id, peer),
    peer => (moved(state, rival, peer, id) - moved(state, rival, id, peer))
      + (guarantees.carried(state, peer, id) - guarantees.carried(state, id, peer)),
  )
}

proof fn chains_leave_what_they_enter(roster: Roster, listed: [Recognition], id: Int) {
  require every found in listed { is_unbroken(roster, found.chain, found.editor) }
  claim range_list(0, roster.members.size)
      .sum(peer => uses(listed, peer, id) - uses(listed, id, peer))
    == ends_at(listed, id) - starts_at(listed, id)
  decreases listed.size

  if listed.last() is some(last) {
    spec rest = listed[..listed.size - 1]
    chains_leave_what_they_enter(roster, rest, id)
    chain_leaves_what_it_enters(last.chain, roster.members.size, id)
    sum_same(
      range_list(0, roster.members.size),
      peer => uses(listed, peer, id) - uses(listed, id, peer),
      peer => (uses(rest, peer, id) - uses(rest, id, peer))
        + (crossings(last.chain, peer, id) - crossings(last.chain, id, peer)),
    )
  }
}

proof fn distinct_chains_end_apart(listed: [Recognition], id: Int) {
  require listed.all_distinct(found => found.editor)
  claim ends_at(listed, id) <= 1
}

proof fn each_chain_ends_once(listed: [Recognition], account_count: Int) {
  require every found in listed { found.editor < account_count }
  claim range_list(0, account_count).sum(id => ends_at(listed, id)) == listed.size
  decreases listed.size

  if listed.last() is some(last) {
    spec rest = listed[..listed.size - 1]
    each_chain_ends_once(rest, account_count)
    sum_differs_at(
      range_list(0, account_count),
      last.editor,
      id => ends_at(listed, id),
      id => ends_at(rest, id),
    )
  }
}

proof fn avoided_account_is_unused(listed: [Recognition], from: Int, to: Int) {
  require every found in listed {
    every id in found.chain { id != to }
  }

  claim uses(listed, from, to) == 0
}
