// How an account gets units back when an endorsement is withdrawn or lowered. No units are pushed
// meanwhile. This file has the books that both kinds of recall keep, and each kind has a file for
// its own rules.
part of account

// A step's recall is total if the step also lowers a supply that's in use.
pub type RecallKind = ordinary | total

// Recalls are running totals too, so they can be lost, repeated and reordered as transfers can.
data Recalls {
  asked: Map<AccountId, Size> = Map(),  // What the total received from a neighbor has to reach.
  owed: Map<AccountId, Size> = Map(),  // What the total sent to a neighbor has to reach.
  left: Int = 0,  // What it will hold once all are met, in an ordinary recall.
  sources: List<AccountId> = [],  // The neighbors that it may still recall units from.
  creditors: Deque<AccountId> = Deque(),  // Those that it has yet to return units to.
}

pub fn Account.asked(self, peer: AccountId) -> Size { @recalls.asked_of(peer) }

pub fn Account.owed(self, peer: AccountId) -> Size { @recalls.owed_to(peer) }

fn Recalls.asked_of(self, peer: AccountId) -> Size { total_for(@asked, peer) }

fn Recalls.owed_to(self, peer: AccountId) -> Size { total_for(@owed, peer) }

spec fn Recalls.is_empty(self) -> Bool {
  @asked.is_empty() and @owed.is_empty() and @creditors.is_empty()
}

// Every message asks this, and most are sent while nothing is recalled.
fn total_for(totals: Map<AccountId, Size>, peer: AccountId) -> Size {
  if totals.is_empty() { 0 } else { totals.get(peer) else 0 }
}

// True once a neighbor's recall has reached it.
pub spec fn Account.is_recalled_from(self) -> Bool {
  any peer in 0..@ledger.account_count { @owed(peer) > 0 }
}

// True if the neighbor has units of this account's that it hasn't asked for.
pub spec fn Account.supports(self, peer: AccountId) -> Bool {
  is_supported(@ledger, @recalls, peer)
}

spec fn is_supported(ledger: Ledger, recalls: Recalls, peer: AccountId) -> Bool {
  ledger.link(peer).sent > max(ledger.link(peer).received, recalls.asked_of(peer))
}

// True if it supports nobody new, and has only recalled units from those that it did support, to
// meet a recall of its own.
pub spec fn Account.only_recalled_since(self, earlier: Account) -> Bool {
  every peer in 0..@ledger.account_count {
    (earlier.supports(peer) or not @supports(peer))
      and (@asked(peer) == earlier.asked(peer) or (earlier.supports(peer) and @is_recalled_from()))
  }
}

// True if it has done nothing but that, and has a notice for each neighbor that it recalled from.
spec fn Account.only_passed_recall_on(self, earlier: Account, notices: [Notice]) -> Bool {
  identical(self, Account { ..earlier, recalls: @recalls })
    and identical(@recalls.owed, earlier.recalls.owed)
    and @follows(earlier)
    and @only_recalled_since(earlier)
    and @pushes_fit(notices)
    and every peer in 0..@ledger.account_count {
      @asked(peer) == earlier.asked(peer) or asks(notices, peer)
    }
}

// The same, though it may also have taken on debts, and paid some with a notice.
spec fn Account.only_met_recall(self, earlier: Account, notices: [Notice]) -> Bool {
  @only_sent_since(earlier)
    and @only_recalled_since(earlier)
    and identical(@memory, earlier.memory)
    and @pushes_fit(notices)
    and every peer in 0..@ledger.account_count {
      (@ledger.link(peer).sent == earlier.ledger.link(peer).sent
          and @asked(peer) == earlier.asked(peer))
        or asks(notices, peer)
    }
}

// The units that it has yet to return to each neighbor that's waiting for some.
pub fn Account.debts(self) -> List<(AccountId, Size)> {
  @recalls.creditors.map(peer => (peer, @debt(peer)))
}

// `owner` has its endorsements as the step leaves them. Every account has to do this together,
// while no statement is in flight.
pub fn Account.begin_recall(edit self, owner: Member, kind: RecallKind) {
  require @stage is :open
  claim @id == old @id and @ceiling == old @ceiling and identical(@ledger, old @ledger)
  claim @stage == :recalling(kind) and @has_heard_nothing()
  claim @has_only_begun_recall(owner), @was_recognized == @is_recognized()

  @was_recognized = @is_recognized()
  @recalls = Recalls { left: @ledger.held, sources: @ledger.links.keys() }
  @stage = :recalling(kind)
  @height = 0
  @memory = Memory {}
  match kind {
    :ordinary => @begin_ordinary_recall(owner)
    :total => @begin_total_recall(owner)
  }
}

pub spec fn Account.has_only_begun_recall(self, owner: Member) -> Bool {
  if @is_in_total_recall() { @only_empties_lowered(owner) } else { @only_recalls_excess(owner) }
}

fn Account.debt(self, peer: AccountId) -> Size { max(@owed(peer) - @ledger.link(peer).sent, 0) }

// The units that it has recalled from the neighbor, and that haven't arrived.
fn Account.expected(self, peer: AccountId) -> Size {
  max(@asked(peer) - @ledger.link(peer).received, 0)
}

// The units that it has passed to the neighbor, and hasn't asked for.
fn Account.unrecalled(self, peer: AccountId) -> Int {
  -@ledger.link(peer).inflow() - @expected(peer)
}

fn Account.recall(edit self, peer: AccountId, units: Size) {
  proved require @stage is :recalling(_), units <= @unrecalled(peer)

  @recalls.asked[peer] = @ledger.link(peer).received + @expected(peer) + units
  @recalls.left += units
}

// Only units that it has received can be recalled from it.
spec fn Account.can_owe(self, peer: AccountId, total: Size) -> Bool {
  @stage is :recalling(_) and peer < @ledger.account_count and total <= @ledger.link(peer).received
}

fn Account.owe(edit self, peer: AccountId, total: Size) {
  proved require @can_owe(peer, total)

  if total <= @owed(peer) { return }
  earlier_debt = @debt(peer)
  @recalls.owed[peer] = total
  @recalls.left -= @debt(peer) - earlier_debt
  if earlier_debt == 0 { @recalls.creditors.push_back(peer) }
}

// An editor can't give up their own unit until they have recalled all that they passed on.
spec fn Account.can_pay_down_to(self, kept: Int) -> Bool {
  @recalls.creditors.is_empty() or kept >= @own_use() or @recalls.sources.is_empty()
}

// Pays its creditors in turn, with what it holds beyond `kept`.
fn Account.pay_debts(edit self, kept: Int) -> List<Notice> {
  proved require @stage is :recalling(_), @can_pay_down_to(kept)
  claim @only_sent_since(old self), @pushes_fit(result)
  claim identical(@memory, old @memory), @only_recalled_since(old self)
  claim identical(@recalls, Recalls { ..old @recalls, creditors: @recalls.creditors })
  claim every peer in 0..@ledger.account_count {
    @ledger.link(peer).sent == (old @ledger).link(peer).sent or asks(result, peer)
  }

  var notices = List<Notice>()
  while @ledger.held > kept {
    invariant @only_sent_since(old self), @pushes_fit(notices), @can_pay_down_to(kept)
    invariant identical(@memory, old @memory), @only_recalled_since(old self)
    invariant identical(@recalls, Recalls { ..old @recalls, creditors: @recalls.creditors })
    invariant every peer in 0..@ledger.account_count {
      @ledger.link(peer).sent == (old @ledger).link(peer).sent or asks(notices, peer)
    }

    peer = @recalls.creditors.first() else break
    units = min(@debt(peer), @ledger.held - kept)
    @ledger.send(peer, units)
    if @debt(peer) == 0 { _ = @recalls.creditors.pop_front() }
    notices.push(Notice { to: peer, action: :give_back(units) })
  }

  notices
}

// Units that only went around a ring of endorsements are in the books, but nobody holds them, so
// recalling them leaves each account in the ring waiting for the next. Once the network is quiet,
// none owes more than it expects, and so each owes exactly that. The two cancel out.
fn write_off_debts(edit ledger: Ledger, recalls: Recalls) {
  claim ledger.follows(old ledger) and ledger.held == old ledger.held
  claim every peer: AccountId {
    ledger.link(peer).sent == max((old ledger).link(peer).sent, recalls.owed_to(peer))
      and ledger.link(peer).received
        == max((old ledger).link(peer).received, recalls.asked_of(peer))
  }

  held = ledger.held
  for peer, total in recalls.asked {
    invariant ledger.follows(old ledger)
    invariant every other: AccountId {
      ledger.link(other).sent == (old ledger).link(other).sent
        and ledger.link(other).received == max(
          (old ledger).link(other).received,
          if _rest.has(other) { 0 } else { recalls.asked_of(other) },
        )
    }

    _ = ledger.receive(peer, total)
  }

  for peer, total in recalls.owed {
    invariant ledger.follows(old ledger)
    invariant every other: AccountId {
      ledger.link(other).sent == max(
        (old ledger).link(other).sent,
        if _rest.has(other) { 0 } else { recalls.owed_to(other) },
      )
        and ledger.link(other).received
          == max((old ledger).link(other).received, recalls.asked_of(other))
    }

    ledger.send(peer, max(total - ledger.link(peer).sent, 0))
  }

  if ledger.held != held { panic("a debt that outlasts the recall is part of a ring") }
}
