// One account's books: the units that it holds, and those that it has exchanged with each neighbor.
//
// Neighbors tell each other running totals, and not amounts. So a message that's repeated or late
// changes nothing, and any later message makes up for a lost one.
import ./roster { AccountId, Member, Roster }

// An account's end of its dealings with a neighbor. The two have one link, whichever of them
// endorses the other, and even if both do.
pub data Link {
  capacity: Size = 0,  // That of this account's endorsement of the neighbor, or else 0.
  sent: Size = 0,
  received: Size = 0,
}

// The units that came from the neighbor and haven't gone back. It's negative if more went out.
pub fn Link.inflow(self) -> Int { @received - @sent }

// How many more units may be sent: the neighbor's own, and then what the endorsement carries.
pub fn Link.room(self) -> Int { @capacity + @inflow() }

pub type Ledger {
  pub readonly account_count: Size,
  pub readonly supply: Size,
  pub readonly held: Int,
  pub readonly links: Map<AccountId, Link>,
}
  // The books balance.
  claim @held == @supply + total_inflow(@links, @account_count)

  // Only a founder can be overdrawn.
  claim @held >= 0 or @supply > 0

  claim every peer, _ in @links { peer < @account_count }

  // No more has gone to a neighbor than its endorsement allows.
  claim every peer in 0..@account_count { link_in(@links, peer).room() >= 0 }

fn link_in(links: Map<AccountId, Link>, peer: AccountId) -> Link { links.get(peer) else Link {} }

pub spec fn total_inflow(links: Map<AccountId, Link>, account_count: Size) -> Int {
  range_list(0, account_count).sum(peer => link_in(links, peer).inflow())
}

// An account starts out knowing only whom it endorses. It learns of an endorser when units arrive.
pub fn Ledger.new(roster: Roster, owner: AccountId) -> Ledger {
  require owner < roster.members.size
  claim result.account_count == roster.members.size
  claim result.supply == roster.members[owner].supply, result.held == result.supply
  claim every peer in 0..roster.members.size {
    result.link(peer) == Link { capacity: roster.capacity(owner, peer) }
  }

  member = roster.members[owner]
  var links = Map<AccountId, Link>()
  for peer, capacity in member.endorses {
    invariant every other: AccountId {
      link_in(links, other)
        == Link { capacity: if _rest.has(other) { 0 } else { roster.capacity(owner, other) } }
    }

    links[peer] = Link { capacity }
  }

  Ledger { account_count: roster.members.size, supply: member.supply, held: member.supply, links }
}

// Takes on the owner's new supply and endorsements, and keeps the running totals.
pub fn Ledger.revise(edit self, owner: Member, account_count: Size) {
  require account_count >= @account_count, owner.supply > 0 or @supply == 0
  require every peer, _ in owner.endorses { peer < account_count }
  require every peer, link in @links { -link.inflow() <= owner.capacity(peer) }
  claim @account_count == account_count and @supply == owner.supply
  claim @held == old @held + (@supply - old @supply)
  claim every peer: AccountId {
    @link(peer) == Link { ..(old self).link(peer), capacity: owner.capacity(peer) }
  }

  var links = Map<AccountId, Link>()
  for peer, link in @links {
    invariant every other: AccountId {
      link_in(links, other)
        == if _rest.has(other) { Link {} } else { Link { ..@link(other), capacity: 0 } }
    }

    invariant every other, _ in links { other < account_count }

    links[peer] = Link { ..link, capacity: 0 }
  }

  for peer, capacity in owner.endorses {
    invariant every other: AccountId {
      link_in(links, other) == Link {
        ..@link(other),
        capacity: if _rest.has(other) { 0 } else { owner.capacity(other) },
      }
    }

    invariant every other, _ in links { other < account_count }

    links[peer] = Link { ..@link(peer), capacity }
  }

  proof newcomers_add_nothing(@links, links, @account_count, account_count)
  self = Ledger { account_count, supply: owner.supply, held: @held + owner.supply - @supply, links }
}

// True while more units are out than a lowered supply allows. Those that come back then leave
// circulation, since only units that are held can be sent.
pub fn Ledger.is_overdrawn(self) -> Bool { @held < 0 }

// The units that its own endorsements carry.
pub fn Ledger.passed_on(self) -> Int { @links.values().sum(link => max(-link.inflow(), 0)) }

pub fn Ledger.link(self, peer: AccountId) -> Link { link_in(@links, peer) }

// True if the two have the same terms, no running total has gone backward, and no overdraft grown.
pub spec fn Ledger.follows(self, earlier: Ledger) -> Bool {
  @account_count == earlier.account_count
    and @supply == earlier.supply
    and @held >= min(earlier.held, 0)
    and every peer in 0..@account_count {
      @link(peer).capacity == earlier.link(peer).capacity
        and @link(peer).sent >= earlier.link(peer).sent
        and @link(peer).received >= earlier.link(peer).received
    }
}

// Units beyond an account's own supply came from a neighbor, so there's room to return them.
pub proof fn Ledger.extra_units_can_go_back(self) {
  claim @held <= @supply or any _, link in @links { link.room() > 0 }
}

pub fn Ledger.send(edit self, to: AccountId, units: Size) {
  require to < @account_count, units <= @held, units <= @link(to).room()
  claim @follows(old self)
  claim @held == old @held - units
  claim @link(to).sent == (old self).link(to).sent + units
  claim every peer in 0..@account_count { @link(peer).received == (old self).link(peer).received }
  claim every peer in 0..@account_count { peer == to or @link(peer) == (old self).link(peer) }

  link = @link(to)
  put_link(edit @links, @account_count, to, Link { ..link, sent: link.sent + units })
  @held -= units
}

// Takes in whatever is new in a neighbor's running total, and returns how many units that is.
pub fn Ledger.receive(edit self, from: AccountId, total_sent: Size) -> Size {
  require from < @account_count
  claim @follows(old self)
  claim result == max(total_sent - (old self).link(from).received, 0)
  claim @held == old @held + result
  claim @link(from).received == (old self).link(from).received + result
  claim every peer in 0..@account_count { peer == from or @link(peer) == (old self).link(peer) }

  link = @link(from)
  if total_sent <= link.received { return 0 }
  units = total_sent - link.received
  put_link(edit @links, @account_count, from, Link { ..link, received: total_sent })
  @held += units
  units
}

fn put_link(edit links: Map<AccountId, Link>, account_count: Size, peer: AccountId, link: Link) {
  require peer < account_count
  claim every other: AccountId {
    link_in(links, other) == if other == peer { link } else { link_in(old links, other) }
  }

  claim total_inflow(links, account_count) - total_inflow(old links, account_count)
    == link.inflow() - link_in(old links, peer).inflow()

  spec before = links
  links[peer] = link
  proof sum_differs_at(
    range_list(0, account_count),
    peer,
    other => link_in(before, other).inflow(),
    other => link_in(links, other).inflow(),
  )
}

proof fn newcomers_add_nothing(
  earlier: Map<AccountId, Link>,
  later: Map<AccountId, Link>,
  earlier_count: Size,
  later_count: Size,
) {
  require earlier_count <= later_count, every peer, _ in earlier { peer < earlier_count }
  require every peer: AccountId {
    link_in(later, peer).inflow() == link_in(earlier, peer).inflow()
  }

  claim total_inflow(later, later_count) == total_inflow(earlier, earlier_count)
  decreases later_count

  if later_count > earlier_count {
    newcomers_add_nothing(earlier, later, earlier_count, later_count - 1)
  }
}
