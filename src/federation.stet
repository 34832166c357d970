// All the accounts, and the statements in flight between them. Its methods are all that can happen
// to those, so its claims hold for any order of deliveries, losses, duplicates and restarts.
// simulation.stet begins by saying how quiet, at rest and settled differ.
part exposure

import ./account { Account, Action, Cutoff, Notice, RecallKind, Stage, Statement }
import ./ledger { Link }
import ./roster { AccountId, Roster }

pub type Federation {
  pub readonly roster: Roster,
  pub readonly accounts: List<Account>,
  pub readonly ceiling: Size,
  pub readonly in_flight: List<Statement> = [],
  pub readonly stage: Stage = :open,
  // For each account, during a recall.
  pub readonly at_risk: ProofOnly<List<Bool>> = proof_only([]),
}
  claim @accounts.size == @roster.members.size
  claim every id in 0..@accounts.size { has_terms_of(@roster, id, @accounts[id]) }
  claim every holder in @accounts { holder.stage == @stage and holder.ceiling == @ceiling }

  // Nobody has taken in units that weren't sent.
  claim every from in 0..@accounts.size {
    every to in 0..@accounts.size {
      @accounts[to].ledger.link(from).received <= @accounts[from].ledger.link(to).sent
    }
  }

  // Nobody takes a unit or a recall to have arrived before it has, or a neighbor to be higher than
  // it is.
  claim every from in 0..@accounts.size {
    every to in 0..@accounts.size {
      @accounts[from].confirmed(to) <= @accounts[to].ledger.link(from).received
        and @accounts[from].heard_owed(to) <= @accounts[to].owed(from)
        and @accounts[from].heard_height(to) <= @accounts[to].height
    }
  }

  // No account is more than one step above a neighbor that it has room to send to, but for
  // an editor who's waiting, and has nothing to send.
  claim every from in 0..@accounts.size {
    every to in 0..@accounts.size {
      @accounts[from].ledger.link(to).room() <= 0
        or @accounts[from].is_waiting
        or @accounts[from].height <= @accounts[to].height + 1
    }
  }

  // A recall only reaches accounts that are at risk, as are all that they have passed units to.
  claim every from in 0..@accounts.size {
    every to in 0..@accounts.size {
      (@accounts[to].owed(from) <= @accounts[from].asked(to)
          or (@accounts[to].is_in_total_recall() and is_marked(@at_risk, to)))
        and (is_marked(@at_risk, to) or @accounts[from].asked(to) == 0)
        and (is_marked(@at_risk, to)
          or not is_marked(@at_risk, from)
          or not @accounts[from].supports(to))
    }
  }

  claim @stage is :recalling(_) or @at_risk.is_empty()

  // A statement may be out of date, but it never overstates a total or a height.
  claim every statement in @in_flight {
    statement.from < @accounts.size
      and statement.to < @accounts.size
      and statement.sent <= @accounts[statement.from].ledger.link(statement.to).sent
      and statement.received <= @accounts[statement.from].ledger.link(statement.to).received
      and statement.asked <= min(statement.sent, @accounts[statement.from].asked(statement.to))
      and statement.owed <= @accounts[statement.from].owed(statement.to)
      and statement.height <= @accounts[statement.from].height
  }

// True if the account has the supply, the endorsements and the ceiling that the roster gives it.
spec fn has_terms_of(roster: Roster, id: AccountId, holder: Account) -> Bool {
  id < roster.members.size
    and holder.id == id
    and account.is_high_enough(roster, holder.ceiling)
    and holder.ledger.account_count == roster.members.size
    and holder.ledger.supply == roster.members[id].supply
    and every peer in 0..roster.members.size {
      holder.ledger.link(peer).capacity == roster.capacity(id, peer)
    }
}

pub fn Federation.new(take roster: Roster) -> Federation {
  claim identical(result.roster, old roster), result.is_solvent()

  ceiling = account.ceiling(roster)
  var accounts = List<Account>()
  for id in 0..roster.members.size {
    invariant accounts.size == id, every holder in accounts { holder.ledger.held >= 0 }
    invariant every made in 0..id {
      every peer in 0..roster.members.size {
        accounts[made].ledger.link(peer).received == 0
          and accounts[made].has_heard_nothing()
          and accounts[made].stage is :open
          and accounts[made].height == 0
      }
    }

    accounts.push(Account.new(roster, id, ceiling))
  }

  Federation { roster, accounts, ceiling }
}

// The recall has to be total if a later roster lowers a supply to less than that founder's
// endorsements carry. No other change can overdraw a founder.
pub fn Federation.recall_needed_for(self, next: Roster) -> RecallKind {
  cuts_used_supply = @accounts.any(holder => {
    supply = next.members[holder.id].supply
    supply < holder.ledger.supply and supply < holder.ledger.passed_on()
  })

  if cuts_used_supply { :total } else { :ordinary }
}

// Has each account recall units from the endorsements that a later roster withdraws or lowers. The
// old roster stands until the recall is over.
pub fn Federation.begin_recall(edit self, next: Roster, kind: RecallKind) {
  require @in_flight.is_empty(), next.members.size >= @accounts.size
  proved require @is_settled()
  claim identical(@roster, old @roster) and @stage == :recalling(kind)
  claim every id, holder in @accounts {
    holder.is_recognized() == (old @accounts)[id].is_recognized()
      and holder.was_recognized == holder.is_recognized()
      and is_marked(@at_risk, id) == (old self).is_downstream(next, id)
  }

  prove every from in 0..@accounts.size {
    every to in 0..@accounts.size {
      if @link(from, to).inflow() < 0
          and (@is_downstream(next, from) or next.capacity(from, to) < @link(from, to).capacity) {
        @is_downstream(next, to)
      }
    }
  } by {
    @risk_runs_downstream(next, from, to)
  }

  @at_risk = proof_only(range_list(0, @accounts.size).map(id => @is_downstream(next, id)))
  @stage = :recalling(kind)
  for id, edit holder in @accounts {
    invariant @accounts.size == old @accounts.size
    invariant every other, later in @accounts {
      later.id == other
        and later.ceiling == (old @accounts)[other].ceiling
        and identical(later.ledger, (old @accounts)[other].ledger)
        and (other >= id
          or (later.stage == :recalling(kind)
            and later.has_heard_nothing()
            and later.has_only_begun_recall(next.members[other])
            and later.was_recognized == later.is_recognized()))
    }

    holder.begin_recall(next.members[id], kind)
  }

  // Even a total recall begins only at lowered endorsements that carry units.
  prove every from in 0..@accounts.size {
    every to in 0..@accounts.size {
      if @accounts[from].asked(to) > 0 { is_marked(@at_risk, to) }
    }
  } by {
    prove @accounts[from].has_only_begun_recall(next.members[from])
    prove @accounts[from].asked(to) == 0
      or ((old self).link(from, to).inflow() < 0
        and next.capacity(from, to) < (old self).link(from, to).capacity)
    prove is_marked(@at_risk, to) == (old self).is_downstream(next, to)
  }
}

// Moves on to a later roster. Each account is told only its own supply and endorsements.
pub fn Federation.revise(edit self, take roster: Roster, stage: Stage) {
  require roster.members.size >= @accounts.size, stage is not :recalling(_)
  proved require @is_quiet()
  claim identical(@roster, old roster) and @stage == stage
  claim every id, holder in old @accounts {
    @accounts[id].is_recognized() == holder.is_recognized()
  }

  claim every id, holder in @accounts {
    holder.was_recognized == (id < old @accounts.size and (old @accounts)[id].was_recognized)
  }

  // Those who wait are the editors who weren't recognized when the step began.
  claim if stage is :restoring {
    every id, holder in @accounts {
      holder.is_waiting
        == if id < old @accounts.size {
          (old @accounts)[id].ledger.supply == 0 and not (old @accounts)[id].was_recognized
        } else {
          holder.ledger.supply == 0
        }
    }
  }

  claim every id, holder in old @accounts {
    (@accounts[id].ledger.supply > 0) == (holder.ledger.supply > 0)
  }

  ceiling = account.ceiling(roster)
  var accounts = replace(edit @accounts, [])
  for id in accounts.size..roster.members.size {
    invariant accounts.size == id
    invariant every made, holder in accounts {
      if made < old @accounts.size {
        identical(holder, (old @accounts)[made])
      } else {
        is_blank(holder, made)
      }
    }

    accounts.push(Account.new(roster, id, ceiling))
  }

  spec before = accounts
  for id, edit holder in accounts {
    invariant every other, later in accounts {
      if other < id {
        is_revision(later, before[other], roster, stage)
      } else {
        identical(later, before[other])
      }
    }

    holder.revise(roster.members[id], roster.members.size, ceiling, stage)
  }

  self = Federation { roster, accounts, ceiling, stage }
}

spec fn is_blank(holder: Account, id: Int) -> Bool {
  holder.id == id
    and holder.stage is :open
    and not holder.was_recognized
    and every peer: AccountId {
      holder.ledger.link(peer).sent == 0 and holder.ledger.link(peer).received == 0
    }
}

spec fn is_revision(later: Account, earlier: Account, roster: Roster, stage: Stage) -> Bool {
  has_terms_of(roster, earlier.id, later)
    and later.stage == stage
    and later.has_heard_nothing()
    and (later.height == 0 or later.is_waiting)
    and (later.ledger.supply > 0) == (earlier.ledger.supply > 0)
    and later.is_waiting
      == (earlier.ledger.supply == 0
        and ((stage is :covering and not earlier.is_recognized())
          or (stage is :restoring and not earlier.was_recognized)))
    and later.was_recognized == earlier.was_recognized
    and later.is_recognized() == earlier.is_recognized()
    and every peer: AccountId {
      later.ledger.link(peer).sent == max(earlier.ledger.link(peer).sent, earlier.owed(peer))
        and later.ledger.link(peer).received
          == max(earlier.ledger.link(peer).received, earlier.asked(peer))
    }
}

// True if every statement has been answered, and none is in flight.
pub spec fn Federation.is_quiet(self) -> Bool {
  @in_flight.is_empty() and every holder in @accounts {
    holder.is_at_rest() and every peer in 0..@accounts.size { not holder.awaits(peer) }
  }
}

// True if it's the same stage of the same step, only those at risk have lost recognition, and no
// overdraft has grown.
pub spec fn Federation.follows(self, earlier: Federation) -> Bool {
  identical(@roster, earlier.roster)
    and @stage == earlier.stage
    and @at_risk == earlier.at_risk
    and every id in 0..@accounts.size {
      (@accounts[id].is_recognized()
          or not earlier.accounts[id].is_recognized()
          or is_marked(@at_risk, id))
        and @accounts[id].was_recognized == earlier.accounts[id].was_recognized
        and @accounts[id].is_waiting == earlier.accounts[id].is_waiting
        and @accounts[id].ledger.held >= min(earlier.accounts[id].ledger.held, 0)
    }
}

// True if the nodes are at rest in the last stage, when anyone may have a unit, and within the
// supplies.
pub spec fn Federation.is_settled(self) -> Bool {
  @stage is :open and @is_at_rest() and @is_solvent()
}

pub spec fn Federation.is_solvent(self) -> Bool {
  every holder in @accounts { holder.ledger.held >= 0 }
}

pub fn Federation.overdrawn(self) -> List<AccountId> {
  claim every id, holder in @accounts { result.has(id) == (holder.ledger.held < 0) }
  claim result.is_empty() == @is_solvent()

  @roster.ids().filter(id => @accounts[id].ledger.is_overdrawn())
}

// True if nothing is being recalled, every unit has arrived, and nobody has one to pass on.
pub spec fn Federation.is_at_rest(self) -> Bool {
  @stage is not :recalling(_) and every from in 0..@accounts.size {
    @accounts[from].is_at_rest()
      and every to in 0..@accounts.size { @link(from, to).sent == @link(to, from).received }
  }
}

pub proof fn Federation.quiet_is_at_rest(self) {
  require @is_quiet(), @stage is not :recalling(_)
  claim @is_at_rest()
}

// Heights play no part in a recall, so it has no cutoff.
pub spec fn Federation.is_cutoff(self, cutoff: Cutoff) -> Bool {
  @stage is not :recalling(_) and every holder in @accounts { holder.agrees_with(cutoff) }
}

// The cutoff that strands the most accounts, if it strands any.
pub fn Federation.find_cutoff(self) -> Cutoff? {
  claim if result is some(cutoff) { @is_cutoff(cutoff) }

  if @stage is :recalling(_) { return none }
  cutoff: Cutoff = if @accounts.any(holder => holder.is_in_need()) {
    :empty_height(@lowest_empty_height())
  } else {
    :nobody_in_need
  }

  if @accounts.any(holder => holder.is_stranded_by(cutoff)) { cutoff } else { none }
}

fn Federation.lowest_empty_height(self) -> Size {
  claim every holder in @accounts { holder.height != result }

  heights = Set.of(@accounts.map(holder => holder.height))
  var height: Size = 0
  while heights.has(height) { height += 1 }
  height
}

// Tells every account the cutoff, and nothing else.
pub fn Federation.announce_cutoff(edit self, cutoff: Cutoff) {
  proved require @is_cutoff(cutoff)
  claim @follows(old self)

  for edit holder in @accounts { holder.hear_cutoff(cutoff) }
}

// Starts or restarts an account.
pub fn Federation.start(edit self, id: AccountId) -> List<Notice> {
  require id < @accounts.size
  claim @follows(old self)

  @accounts[id].start()
}

// Sends an account's current statement to a neighbor.
pub fn Federation.post(edit self, from: AccountId, to: AccountId, action: Action) {
  require from < @accounts.size, to < @accounts.size
  claim @follows(old self)

  @in_flight.push(@accounts[from].statement(to, action))
}

// The statement stays in flight, and can be delivered again until it's discarded.
pub fn Federation.deliver(edit self, at: Size) -> List<Notice> {
  require at < @in_flight.size
  claim @follows(old self)

  // Any statement that gets through completes all the transfers that it counts.
  claim @link(@in_flight[at].to, @in_flight[at].from).received >= @in_flight[at].sent

  statement = @in_flight[at]
  notices = @accounts[statement.to].receive(statement)

  // So any recall that it passes on stays among those at risk.
  prove not @accounts[statement.to].is_recalled_from() or is_marked(@at_risk, statement.to)
  notices
}

// The last statement in flight takes its place.
pub fn Federation.discard(edit self, at: Size) {
  require at < @in_flight.size
  claim @follows(old self)

  _ = @in_flight.swap_remove(at)
}

// In order of first mention.
pub fn Federation.recognized(self) -> List<AccountId> {
  @roster.ids().filter(id => @accounts[id].is_recognized())
}

pub fn Federation.link(self, owner: AccountId, peer: AccountId) -> Link {
  require owner < @accounts.size

  @accounts[owner].ledger.link(peer)
}

// The units that one account has sent and the other hasn't yet taken in.
pub fn Federation.in_transit(self, from: AccountId, to: AccountId) -> Int {
  require from < @accounts.size, to < @accounts.size
  claim result >= 0

  @link(from, to).sent - @link(to, from).received
}

// The units that have arrived by an endorsement and haven't been sent back.
pub fn Federation.carried(self, from: AccountId, to: AccountId) -> Size {
  require from < @accounts.size, to < @accounts.size

  // No endorsement carries more than its capacity, and nothing is carried without one.
  claim result <= @roster.capacity(from, to)

  max(@link(to, from).inflow(), 0)
}
