// How an account gets units back when an endorsement is withdrawn or lowered.
//
// The endorser recalls what no longer fits. An account that can't spare what's recalled from it
// recalls the rest from those that it passed units to. An editor gives up their own unit last, so
// units never pass through an editor who isn't recognized. No units are pushed meanwhile.
//
// If the step also lowers a supply that's in use, the recall is total. A lowered endorsement is
// then emptied, and each account that a recall reaches recalls all that it passed on, and returns
// all that it was given. That frees the unit of every editor who may lose one, and of no other.
part of account

// Recalls are running totals too, so they can be lost, repeated and reordered as transfers can.
data Recalls {
  asked: Map<AccountId, Size> = Map(),  // What the total received from a neighbor has to reach.
  owed: Map<AccountId, Size> = Map(),  // What the total sent to a neighbor has to reach.
  left: Int = 0,  // What it will hold once all are met, unless they're total.
  sources: List<AccountId> = [],  // The neighbors that it may still recall units from.
  creditors: Deque<AccountId> = Deque(),  // Those that it has yet to return units to.
  is_total: Bool = false,
}

pub fn Account.asked(self, peer: AccountId) -> Size { @recalls.asked_of(peer) }

pub fn Account.owed(self, peer: AccountId) -> Size { @recalls.owed_to(peer) }

fn Recalls.asked_of(self, peer: AccountId) -> Size { total_for(@asked, peer) }

fn Recalls.owed_to(self, peer: AccountId) -> Size { total_for(@owed, peer) }

spec fn Recalls.is_empty(self) -> Bool {
  @asked.is_empty() and @owed.is_empty() and @creditors.is_empty()
}

// Every message asks this, and most are sent while nothing is recalled.
fn total_for(totals: Map<AccountId, Size>, peer: AccountId) -> Size {
  if totals.is_empty() { 0 } else { totals.get(peer) else 0 }
}

pub spec fn Account.is_in_total_recall(self) -> Bool { @recalls.is_total }

// True once a neighbor's recall has reached it.
pub spec fn Account.is_recalled_from(self) -> Bool {
  any peer in 0..@ledger.account_count { @owed(peer) > 0 }
}

// True if the neighbor has units of this account's that it hasn't asked for.
pub spec fn Account.supports(self, peer: AccountId) -> Bool {
  is_supported(@ledger, @recalls, peer)
}

spec fn is_supported(ledger: Ledger, recalls: Recalls, peer: AccountId) -> Bool {
  ledger.link(peer).sent > max(ledger.link(peer).received, recalls.asked_of(peer))
}

// True if it owes nothing, will have a unit for its own use, or has recalled all that it can.
spec fn Account.has_recalled_enough(self) -> Bool {
  @recalls.creditors.is_empty()
    or (not @recalls.is_total and @recalls.left >= @own_use())
    or @recalls.sources.is_empty()
}

// True if it supports nobody new, and has only recalled units from those that it did support, to
// meet a recall of its own.
pub spec fn Account.only_recalled_since(self, earlier: Account) -> Bool {
  every peer in 0..@ledger.account_count {
    (earlier.supports(peer) or not @supports(peer))
      and (@asked(peer) == earlier.asked(peer) or (earlier.supports(peer) and @is_recalled_from()))
  }
}

// The units that it has yet to return to each neighbor that's waiting for some.
pub fn Account.debts(self) -> List<(AccountId, Size)> {
  @recalls.creditors.map(peer => (peer, @debt(peer)))
}

// Recalls whatever its endorsements carry beyond the capacities that `owner` now gives them. Every
// account has to do this together, while no statement is in flight.
pub fn Account.begin_recall(edit self, owner: Member, is_total: Bool = false) {
  require @stage is :open
  claim @id == old @id and @ceiling == old @ceiling and identical(@ledger, old @ledger)
  claim @stage is :recalling and @has_heard_nothing()
  claim @only_recalls_excess(owner), @was_recognized == @is_recognized()

  peers = @ledger.links.keys()
  @was_recognized = @is_recognized()
  @recalls = Recalls { left: @ledger.held, sources: peers, is_total }
  @stage = :recalling
  @height = 0
  @memory = Memory {}
  for peer in peers {
    invariant @only_recalls_excess(owner), @was_recognized == @is_recognized()

    is_emptied = is_total and owner.capacity(peer) < @ledger.link(peer).capacity
    excess = @unrecalled(peer) - if is_emptied { 0 } else { owner.capacity(peer) }
    if excess > 0 { @recall(peer, excess) }
  }
}

pub spec fn Account.only_recalls_excess(self, owner: Member) -> Bool {
  every peer in 0..@ledger.account_count {
    @owed(peer) == 0
      and (@asked(peer) == 0
        or -@ledger.link(peer).inflow() > owner.capacity(peer)
        or (@recalls.is_total
          and @ledger.link(peer).inflow() < 0
          and owner.capacity(peer) < @ledger.link(peer).capacity))
  }
}

fn Account.debt(self, peer: AccountId) -> Size { max(@owed(peer) - @ledger.link(peer).sent, 0) }

// The units that it has recalled from the neighbor, and that haven't arrived.
fn Account.expected(self, peer: AccountId) -> Size {
  max(@asked(peer) - @ledger.link(peer).received, 0)
}

// The units that it has passed to the neighbor, and hasn't asked for.
fn Account.unrecalled(self, peer: AccountId) -> Int {
  -@ledger.link(peer).inflow() - @expected(peer)
}

fn Account.recall(edit self, peer: AccountId, units: Size) {
  proved require @stage is :recalling, units <= @unrecalled(peer)

  @recalls.asked[peer] = @ledger.link(peer).received + @expected(peer) + units
  @recalls.left += units
}

// Takes in whatever is new in a neighbor's recall, and passes on what it can't meet itself.
fn Account.accept_recall(edit self, from: AccountId, total: Size) -> List<Notice> {
  proved require @stage is :recalling,
    from < @ledger.account_count,
    total <= @ledger.link(from).received
  claim identical(self, Account { ..old self, recalls: @recalls }), @follows(old self)
  claim @only_recalled_since(old self), @has_recalled_enough()
  claim every peer: AccountId {
    (@recalls.is_total and total > 0 and @owed(peer) == @ledger.link(peer).received)
      or @owed(peer) == max((old self).owed(peer), if peer == from { total } else { 0 })
  }

  claim @pushes_fit(result)
  claim every peer in 0..@ledger.account_count {
    @asked(peer) == (old self).asked(peer) or asks(result, peer)
  }

  is_first = total > 0 and @recalls.owed.is_empty()
  @owe(from, total)
  if is_first and @recalls.is_total { @owe_everything() }

  var notices = List<Notice>()
  while not @recalls.creditors.is_empty() and (@recalls.is_total or @recalls.left < @own_use()) {
    invariant identical(self, Account { ..old self, recalls: @recalls }), @follows(old self)
    invariant @pushes_fit(notices), @only_recalled_since(old self)
    invariant every peer in 0..@ledger.account_count {
      @asked(peer) == (old self).asked(peer) or asks(notices, peer)
    }

    peer = @recalls.sources.last() else break
    prove @owed(@recalls.creditors[0]) > 0 and @is_recalled_from()
    units = if @recalls.is_total {
      @unrecalled(peer)
    } else {
      min(@own_use() - @recalls.left, @unrecalled(peer))
    }

    if units <= 0 {
      _ = @recalls.sources.pop()
      continue
    }

    @recall(peer, units)
    notices.push(Notice { to: peer, action: :recall(units) })
  }

  notices
}

fn Account.owe(edit self, peer: AccountId, total: Size) {
  proved require @stage is :recalling,
    peer < @ledger.account_count,
    total <= @ledger.link(peer).received

  if total <= @owed(peer) { return }
  earlier_debt = @debt(peer)
  @recalls.owed[peer] = total
  @recalls.left -= @debt(peer) - earlier_debt
  if earlier_debt == 0 { @recalls.creditors.push_back(peer) }
}

// Even to the endorsers who haven't asked.
fn Account.owe_everything(edit self) {
  proved require @stage is :recalling
  claim @only_owes_more_since(old self)

  for peer in @ledger.links.keys() {
    invariant @only_owes_more_since(old self)

    link = @ledger.link(peer)
    if link.inflow() > 0 { @owe(peer, link.received) }
  }
}

spec fn Account.only_owes_more_since(self, earlier: Account) -> Bool {
  Recalls { owed, left, creditors, .. } = @recalls
  identical(self, Account { ..earlier, recalls: @recalls })
    and identical(@recalls, Recalls { ..earlier.recalls, owed, left, creditors })
    and every peer: AccountId {
      @owed(peer) == earlier.owed(peer) or @owed(peer) == @ledger.link(peer).received
    }
}

fn Account.pay_debts(edit self) -> List<Notice> {
  proved require @stage is :recalling, @has_recalled_enough()
  claim @only_sent_since(old self), @pushes_fit(result)
  claim identical(@memory, old @memory), @only_recalled_since(old self)
  claim identical(@recalls, Recalls { ..old @recalls, creditors: @recalls.creditors })
  claim every peer in 0..@ledger.account_count {
    @ledger.link(peer).sent == (old @ledger).link(peer).sent or asks(result, peer)
  }

  var notices = List<Notice>()
  kept = if @recalls.is_total { 0 } else { min(@own_use(), @recalls.left) }
  while @ledger.held > kept {
    invariant @only_sent_since(old self), @pushes_fit(notices), @has_recalled_enough()
    invariant identical(@memory, old @memory), @only_recalled_since(old self)
    invariant identical(@recalls, Recalls { ..old @recalls, creditors: @recalls.creditors })
    invariant every peer in 0..@ledger.account_count {
      @ledger.link(peer).sent == (old @ledger).link(peer).sent or asks(notices, peer)
    }

    peer = @recalls.creditors.first() else break
    units = min(@debt(peer), @ledger.held - kept)
    @ledger.send(peer, units)
    if @debt(peer) == 0 { _ = @recalls.creditors.pop_front() }
    notices.push(Notice { to: peer, action: :give_back(units) })
  }

  notices
}

// Units that only went around a ring of endorsements are in the books, but nobody holds them, so
// recalling them leaves each account in the ring waiting for the next. Once all have settled, none
// owes more than it expects, and so each owes exactly that. The two cancel out.
fn write_off_debts(edit ledger: Ledger, recalls: Recalls) {
  claim ledger.follows(old ledger) and ledger.held == old ledger.held
  claim every peer: AccountId {
    ledger.link(peer).sent == max((old ledger).link(peer).sent, recalls.owed_to(peer))
      and ledger.link(peer).received
        == max((old ledger).link(peer).received, recalls.asked_of(peer))
  }

  held = ledger.held
  for peer, total in recalls.asked {
    invariant ledger.follows(old ledger)
    invariant every other: AccountId {
      ledger.link(other).sent == (old ledger).link(other).sent
        and ledger.link(other).received == max(
          (old ledger).link(other).received,
          if _rest.has(other) { 0 } else { recalls.asked_of(other) },
        )
    }

    _ = ledger.receive(peer, total)
  }

  for peer, total in recalls.owed {
    invariant ledger.follows(old ledger)
    invariant every other: AccountId {
      ledger.link(other).sent == max(
        (old ledger).link(other).sent,
        if _rest.has(other) { 0 } else { recalls.owed_to(other) },
      )
        and ledger.link(other).received
          == max((old ledger).link(other).received, recalls.asked_of(other))
    }

    ledger.send(peer, max(total - ledger.link(peer).sent, 0))
  }

  if ledger.held != held { panic("a debt that outlasts the recall is part of a ring") }
}
