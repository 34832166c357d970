// The ordinary recall takes back as little as it can. An endorser recalls just what no longer fits.
// An account that can't spare what's recalled from it recalls the rest from those that it passed
// units to. An editor gives up their own unit last, so units never pass through an editor who isn't
// recognized.
part of account

// Recalls whatever its endorsements carry beyond the capacities that `owner` now gives them.
fn Account.begin_ordinary_recall(edit self, owner: Member) {
  proved require @stage is :recalling(_), @recalls.is_empty()
  claim identical(self, Account { ..old self, recalls: @recalls }), @only_recalls_excess(owner)

  for peer in @ledger.links.keys() {
    invariant @only_recalls_excess(owner)

    excess = @unrecalled(peer) - owner.capacity(peer)
    if excess > 0 { @recall(peer, excess) }
  }
}

spec fn Account.only_recalls_excess(self, owner: Member) -> Bool {
  every peer in 0..@ledger.account_count {
    @owed(peer) == 0 and (@asked(peer) == 0 or -@ledger.link(peer).inflow() > owner.capacity(peer))
  }
}

// Takes in whatever is new in a neighbor's recall, and pays what it can spare.
fn Account.meet_ordinary_recall(edit self, from: AccountId, asked: Size) -> List<Notice> {
  proved require @can_owe(from, asked)
  claim @only_met_recall(old self, result)
  claim every peer: AccountId {
    @owed(peer) == max((old self).owed(peer), if peer == from { asked } else { 0 })
  }

  @owe(from, asked)
  recalls = @recall_shortfall()
  recalls + @pay_debts(kept: min(@own_use(), @recalls.left))
}

// Recalls as much as it needs to pay its debts and still have a unit for its own use.
fn Account.recall_shortfall(edit self) -> List<Notice> {
  proved require @stage is :recalling(_)
  claim @only_passed_recall_on(old self, result), @can_pay_down_to(@recalls.left)

  var notices = List<Notice>()
  while not @recalls.creditors.is_empty() and @recalls.left < @own_use() {
    invariant @only_passed_recall_on(old self, notices)

    peer = @recalls.sources.last() else break
    prove @owed(@recalls.creditors[0]) > 0 and @is_recalled_from()
    units = min(@own_use() - @recalls.left, @unrecalled(peer))
    if units > 0 {
      @recall(peer, units)
      notices.push(Notice { to: peer, action: :recall(units) })
    } else {
      _ = @recalls.sources.pop()
    }
  }

  notices
}
