// The total recall frees the unit of every editor who may lose one, and of no other, so that a
// lowered supply can draw on those units. A lowered endorsement is emptied, even if its units still
// fit. Each account that the recall reaches recalls all that it passed on, and returns all that it
// was given.
part of account

pub spec fn Account.is_in_total_recall(self) -> Bool { @stage is :recalling(:total) }

// Recalls all that's carried by the endorsements that `owner` withdraws or lowers.
fn Account.begin_total_recall(edit self, owner: Member) {
  proved require @stage is :recalling(_), @recalls.is_empty()
  claim identical(self, Account { ..old self, recalls: @recalls }), @only_empties_lowered(owner)

  for peer in @ledger.links.keys() {
    units = @unrecalled(peer)
    if units > 0 and owner.capacity(peer) < @ledger.link(peer).capacity { @recall(peer, units) }
  }
}

spec fn Account.only_empties_lowered(self, owner: Member) -> Bool {
  every peer in 0..@ledger.account_count {
    @owed(peer) == 0
      and (@asked(peer) == 0
        or (@ledger.link(peer).inflow() < 0 and owner.capacity(peer) < @ledger.link(peer).capacity))
  }
}

// Takes in whatever is new in a neighbor's recall, and pays with all that it holds.
fn Account.meet_total_recall(edit self, from: AccountId, asked: Size) -> List<Notice> {
  proved require @can_owe(from, asked)
  claim @only_met_recall(old self, result)
  claim every peer: AccountId {
    (asked > 0 and @owed(peer) == @ledger.link(peer).received)
      or @owed(peer) == max((old self).owed(peer), if peer == from { asked } else { 0 })
  }

  is_first = asked > 0 and @recalls.owed.is_empty()
  @owe(from, asked)
  if is_first { @owe_everything() }
  recalls = @recall_everything()
  recalls + @pay_debts(kept: 0)
}

// Even to the endorsers who haven't asked.
fn Account.owe_everything(edit self) {
  proved require @stage is :recalling(_)
  claim @only_owes_more_since(old self)

  for peer in @ledger.links.keys() {
    invariant @only_owes_more_since(old self)

    link = @ledger.link(peer)
    if link.inflow() > 0 { @owe(peer, link.received) }
  }
}

spec fn Account.only_owes_more_since(self, earlier: Account) -> Bool {
  Recalls { owed, left, creditors, .. } = @recalls
  identical(self, Account { ..earlier, recalls: @recalls })
    and identical(@recalls, Recalls { ..earlier.recalls, owed, left, creditors })
    and every peer: AccountId {
      @owed(peer) == earlier.owed(peer) or @owed(peer) == @ledger.link(peer).received
    }
}

// Recalls all that it passed on, if it has any debt.
fn Account.recall_everything(edit self) -> List<Notice> {
  proved require @stage is :recalling(_)
  claim @only_passed_recall_on(old self, result)
  claim @recalls.creditors.is_empty() or @recalls.sources.is_empty()

  var notices = List<Notice>()
  if @recalls.creditors.is_empty() { return notices }
  prove @owed(@recalls.creditors[0]) > 0 and @is_recalled_from()
  while @recalls.sources.last() is some(peer) {
    invariant @only_passed_recall_on(old self, notices)

    units = @unrecalled(peer)
    if units > 0 {
      @recall(peer, units)
      notices.push(Notice { to: peer, action: :recall(units) })
    }

    _ = @recalls.sources.pop()
  }

  notices
}
