// The spec's rules, proved of every state that a federation can be in.
part routes

import ./account
import ./federation { Federation }
import ./sums

// Every unit that the founders supplied is either held by an account or on its way to one. An
// overdrawn founder's balance is negative, by the units that have yet to leave circulation.
pub proof fn units_are_conserved(state: Federation) {
  claim everyone(state).sum(id => held(state, id)) + in_transit_among(state, everyone(state))
    == everyone(state).sum(id => supply(state, id))

  spec all = everyone(state)
  prove every id in all {
    held(state, id) == supply(state, id) + inflow_from(state, all, id)
  } by {
    books_balance(state, id)
  }

  transfers_cancel_out(state, all)
}

// Once the nodes have settled, each recognized editor has one unit, and the founders have the rest.
pub proof fn settled_units_add_up(state: Federation) {
  require state.is_settled()
  claim every holder in state.accounts { 0 <= holder.ledger.held <= max(holder.ledger.supply, 1) }
  claim state.accounts.sum(holder => holder.ledger.held)
    == state.roster.members.sum(member => member.supply)

  all_units_are_held(state)
  prove state.accounts.sum(holder => holder.ledger.held)
    == everyone(state).sum(id => held(state, id))
  prove state.roster.members.sum(member => member.supply)
    == everyone(state).sum(id => supply(state, id))
}

// With no unit in transit, an account has its supply and what endorsements carry to it, less what
// they carry away.
pub proof fn books_balance_at_rest(state: Federation, id: Int) {
  require state.is_at_rest(), 0 <= id < state.accounts.size
  claim state.accounts[id].ledger.held
    == state.accounts[id].ledger.supply
      + everyone(state).sum(peer => carried(state, peer, id) - carried(state, id, peer))

  books_balance(state, id)
  sum_same(
    everyone(state),
    peer => inflow(state, peer, id),
    peer => carried(state, peer, id) - carried(state, id, peer),
  )
}

// A group without a founder has no more recognized editors than its incoming endorsements can
// carry.
pub proof fn reach_is_limited(state: Federation, group: Set<Int>) {
  require every id in inside(state, group) { supply(state, id) == 0 }
  claim recognized_count(state, group)
    <= inside(state, group).sum(to => outside(state, group).sum(from => capacity(state, from, to)))

  spec members = inside(state, group)
  spec others = outside(state, group)
  recognitions_come_from_outside(state, group)
  prove every to in members {
    carried_from(state, others, to) <= others.sum(from => capacity(state, from, to))
  } by {
    sum_le(others, from => carried(state, from, to), from => capacity(state, from, to))
  }
}

// Each recognition in such a group is paid for by a unit that was carried in. So the accounts that
// a recognized editor's units can be traced back to must include a founder.
pub proof fn recognitions_come_from_outside(state: Federation, group: Set<Int>) {
  require every id in inside(state, group) { supply(state, id) == 0 }
  claim recognized_count(state, group)
    <= inside(state, group).sum(to => carried_from(state, outside(state, group), to))

  spec members = inside(state, group)
  spec others = outside(state, group)
  prove every id in members {
    held(state, id) <= inflow_from(state, members, id) + carried_from(state, others, id)
  } by {
    holdings_by_origin(state, group, id)
  }

  sum_le(
    members,
    id => held(state, id),
    id => inflow_from(state, members, id) + carried_from(state, others, id),
  )
  transfers_cancel_out(state, members)
  each_recognition_holds_a_unit(state, members)
}

// The terms that those rules use. An id that names no account has nothing.

pub spec fn everyone(state: Federation) -> List<Int> { range_list(0, state.accounts.size) }

spec fn exists(state: Federation, id: Int) -> Bool { 0 <= id < state.accounts.size }

spec fn inside(state: Federation, group: Set<Int>) -> List<Int> {
  everyone(state).filter(id => group.has(id))
}

spec fn outside(state: Federation, group: Set<Int>) -> List<Int> {
  everyone(state).filter(id => not group.has(id))
}

spec fn supply(state: Federation, id: Int) -> Int {
  if exists(state, id) { state.roster.members[id].supply } else { 0 }
}

spec fn held(state: Federation, id: Int) -> Int {
  if exists(state, id) { state.accounts[id].ledger.held } else { 0 }
}

pub spec fn is_recognized(state: Federation, id: Int) -> Bool {
  exists(state, id) and state.accounts[id].is_recognized()
}

spec fn recognized_count(state: Federation, group: Set<Int>) -> Int {
  inside(state, group).count(id => is_recognized(state, id))
}

spec fn capacity(state: Federation, from: Int, to: Int) -> Int {
  if exists(state, from) and exists(state, to) { state.roster.capacity(from, to) } else { 0 }
}

spec fn sent(state: Federation, from: Int, to: Int) -> Int {
  if exists(state, from) and exists(state, to) { state.link(from, to).sent } else { 0 }
}

spec fn arrived(state: Federation, from: Int, to: Int) -> Int {
  if exists(state, from) and exists(state, to) { state.link(to, from).received } else { 0 }
}

spec fn in_transit_among(state: Federation, ids: [Int]) -> Int {
  ids.sum(from => in_transit_from(state, from, ids))
}

spec fn in_transit_from(state: Federation, from: Int, receivers: [Int]) -> Int {
  claim result >= 0

  receivers.sum(to => sent(state, from, to) - arrived(state, from, to))
}

spec fn inflow(state: Federation, from: Int, to: Int) -> Int {
  arrived(state, from, to) - sent(state, to, from)
}

spec fn inflow_from(state: Federation, senders: [Int], to: Int) -> Int {
  senders.sum(from => inflow(state, from, to))
}

pub spec fn carried(state: Federation, from: Int, to: Int) -> Int {
  claim result <= capacity(state, from, to)

  max(inflow(state, from, to), 0)
}

spec fn carried_from(state: Federation, senders: [Int], to: Int) -> Int {
  senders.sum(from => carried(state, from, to))
}

// The steps of their proofs.

proof fn all_units_are_held(state: Federation) {
  require state.is_at_rest()
  claim everyone(state).sum(id => held(state, id)) == everyone(state).sum(id => supply(state, id))

  units_are_conserved(state)
  prove every from in everyone(state) { in_transit_from(state, from, everyone(state)) == 0 }
}

proof fn books_balance(state: Federation, id: Int) {
  require exists(state, id)
  claim held(state, id) == supply(state, id) + inflow_from(state, everyone(state), id)
}

proof fn holdings_by_origin(state: Federation, group: Set<Int>, id: Int) {
  require exists(state, id)
  claim held(state, id)
    <= supply(state, id)
      + inflow_from(state, inside(state, group), id)
      + carried_from(state, outside(state, group), id)

  books_balance(state, id)
  filter_sum(everyone(state), from => group.has(from), from => inflow(state, from, id))
  sum_le(outside(state, group), from => inflow(state, from, id), from => carried(state, from, id))
}

// Accounts gain nothing by passing units among themselves.
proof fn transfers_cancel_out(state: Federation, ids: [Int]) {
  claim ids.sum(to => inflow_from(state, ids, to)) + in_transit_among(state, ids) == 0
  claim in_transit_among(state, ids) >= 0

  sum_by_rows_or_columns(
    ids,
    ids,
    (from, to) => arrived(state, from, to),
    from => ids.sum(to => arrived(state, from, to)),
    to => ids.sum(from => arrived(state, from, to)),
  )

  prove every id in ids {
    inflow_from(state, ids, id) + in_transit_from(state, id, ids)
      == ids.sum(from => arrived(state, from, id)) - ids.sum(to => arrived(state, id, to))
  } by {
    sent_units_cancel_out(state, ids, id)
  }

  sum_same(
    ids,
    id => inflow_from(state, ids, id) + in_transit_from(state, id, ids),
    id => ids.sum(from => arrived(state, from, id)) - ids.sum(to => arrived(state, id, to)),
  )
}

proof fn sent_units_cancel_out(state: Federation, ids: [Int], id: Int) {
  claim inflow_from(state, ids, id) + in_transit_from(state, id, ids)
    == ids.sum(from => arrived(state, from, id)) - ids.sum(to => arrived(state, id, to))
}

proof fn each_recognition_holds_a_unit(state: Federation, ids: [Int]) {
  require every id in ids { held(state, id) >= 0 }
  claim ids.count(id => is_recognized(state, id)) <= ids.sum(id => held(state, id))
}
