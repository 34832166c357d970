// The rules that a node follows for each account that it hosts. They use only that account's state
// and its neighbors' statements.
//
// This is the push-relabel method for maximum flow. Each account has a height, and spare units run
// downhill. Editors who still need a unit stay at height 0. An account that can't pass its spare
// units on rises until it can, which may send them back to be routed another way. No account stands
// more than one step above a neighbor that it has room to send to. So when a founder has risen
// higher than any route is long, nobody in need is within its reach, and it takes its units back.
//
// Getting there a step at a time is slow. So when the simulation announces a cutoff, all who are
// beyond it go straight to the ceiling.
part recall, ordinary_recall, total_recall

import ./ledger { Ledger, Link }
import ./roster { AccountId, Member, Roster }

// The only message. It gives the sender's whole view of one link.
pub data Statement {
  from: AccountId,
  to: AccountId,
  sent: Size,
  received: Size,
  height: Size,
  wants_reply: Bool,
  asked: Size = 0,  // What the sender wants `received` to reach, by a recall.
  owed: Size = 0,   // What it knows that `sent` has to reach.
}

// A step takes every account through these in turn, though it skips the second unless the recall
// was total. A run has only the last.
pub type Stage =
  // Units come back from the endorsements that were withdrawn or lowered.
  | recalling(RecallKind)
  // Spare units go only to and through founders and those who still are recognized. So overdrawn
  // founders draw them before anyone else can, and they leave circulation.
  | covering
  // Spare units go only to and through founders and those who were recognized before the step.
  | restoring
  // Spare units go to anyone in need.
  | open

// A fact about the whole network, which tells some accounts that nobody in need is within reach.
pub type Cutoff =
  | nobody_in_need
  // No account has this height. Those in need are at height 0, and a route goes down by at most a
  // step at a time, so none leads to them from above it.
  | empty_height(Size)

pub type Action =
  | push(units: Size)       // Sends units along an endorsement.
  | give_back(units: Size)  // Returns units that it couldn't place.
  | refuse(units: Size)     // Returns at once units that were sent uphill.
  | recall(units: Size)     // Asks for units back.
  | confirm                 // Answers a neighbor.
  | repeat                  // Asks again for an answer.

// A confirmation is never answered. If it were, each duplicate would start an exchange of its own,
// and two busy neighbors could flood the network.
pub fn Action.wants_reply(self) -> Bool { self is not :confirm }

// Says that a neighbor is owed a statement, and why.
pub data Notice { to: AccountId, action: Action }

// True if one of the notices tells the neighbor its total, and asks for an answer.
pub spec fn asks(notices: [Notice], peer: AccountId) -> Bool {
  any notice in notices { notice.to == peer and notice.action.wants_reply() }
}

// The most that a neighbor has reported. These only grow, so an old value is a safe underestimate.
data Heard { height: Size = 0, received: Size = 0, owed: Size = 0 }

// What a restart wipes.
data Memory {
  heard: Map<AccountId, Heard> = Map(),
  downhill: Deque<AccountId> = Deque(),  // The neighbors to try at this height, which take turns.
}

// All but `memory` stands for the node's disk, and is saved before a statement is sent.
pub type Account {
  pub readonly id: AccountId,
  pub readonly ledger: Ledger,
  pub readonly ceiling: Size,
  pub readonly height: Size = 0,
  pub readonly stage: Stage = :open,
  pub readonly was_recognized: Bool = false,  // When the latest step began.
  pub readonly is_waiting: Bool = false,      // True of the editors whom this stage leaves out.
  recalls: Recalls = Recalls {},
  memory: Memory = Memory {},
}
  // An editor who still needs a unit is at the bottom, unless they're waiting.
  claim @ledger.supply > 0 or @ledger.held > 0 or @height == 0 or @is_waiting

  // So is an overdrawn founder, and other founders' spare units run down to it.
  claim not @ledger.is_overdrawn() or @height == 0

  // Only units that were sent can be recalled.
  claim every peer: AccountId {
    @recalls.asked_of(peer) <= @ledger.link(peer).sent
      and @recalls.owed_to(peer) <= @ledger.link(peer).received
  }

  claim every peer in @recalls.creditors {
    peer < @ledger.account_count and @recalls.owed_to(peer) > 0
  }

  // An editor who has no unit has recalled all that they passed on.
  claim @ledger.supply > 0
    or @ledger.held > 0
    or every peer: AccountId { not is_supported(@ledger, @recalls, peer) }

  claim @stage is not :recalling(_) or every peer: AccountId {
    not is_supported(@ledger, @recalls, peer) or @recalls.sources.has(peer)
  }

  claim not @is_waiting
    or (@stage is :covering | :restoring and @ledger.supply == 0 and @ledger.held == 0)

  // Heights play no part in a recall, and recalls none in the other stages.
  claim if @stage is :recalling(_) { @height == 0 } else { @recalls.is_empty() }

// An editor who's waiting stands above everyone, and so refuses any unit, and isn't offered more.
// Others only rise to a few times the number of accounts, so any far greater number would do. This
// is half of the largest Size, which leaves room to work out the height that's one step above it.
const waiting_height = 1 << 55

// A height that no account reaches while it has a route to an editor in need. The shortest route
// passes only founders and recognized editors, so a crowd of fakes can't raise this past the
// supply.
pub fn ceiling(roster: Roster) -> Size {
  claim is_high_enough(roster, result)

  min(roster.members.size, roster.founder_count() + roster.total_supply())
}

// What the proofs in routes.stet need of the ceiling.
pub spec fn is_high_enough(roster: Roster, height: Int) -> Bool {
  opaque

  height >= roster.members.size
    or height
      >= roster.members.count(member => member.supply > 0)
        + roster.members.sum(member => member.supply)
}

pub fn Account.new(roster: Roster, id: AccountId, ceiling: Size) -> Account {
  Account { id, ledger: Ledger.new(roster, id), ceiling }
}

// Takes on its own part of a new roster. The old heights don't measure the new routes, so every
// account has to do this together, while no statement is in flight.
pub fn Account.revise(edit self, owner: Member, account_count: Size, ceiling: Size, stage: Stage) {
  require stage is not :recalling(_), (owner.supply > 0) == (@ledger.supply > 0)
  require stage is :open or @was_recognized or not @is_recognized()
  claim @id == old @id and @ceiling == ceiling and @stage == stage
  claim @ledger.account_count == account_count and @ledger.supply == owner.supply
  claim @height == 0 or @is_waiting
  claim @was_recognized == old @was_recognized
  claim @is_waiting
    == (@ledger.supply == 0
      and ((stage is :covering and not @is_recognized())
        or (stage is :restoring and not @was_recognized)))

  // Only a change of supply alters what it holds, and by just the difference.
  claim @ledger.held == old @ledger.held + (owner.supply - old @ledger.supply)

  claim every peer: AccountId {
    @ledger.link(peer) == Link {
      capacity: owner.capacity(peer),
      sent: max((old @ledger).link(peer).sent, (old self).owed(peer)),
      received: max((old @ledger).link(peer).received, (old self).asked(peer)),
    }
  }

  claim @has_heard_nothing()

  takes_part = if stage is :covering { @is_recognized() } else { stage is :open or @was_recognized }

  @is_waiting = @ledger.supply == 0 and not takes_part
  write_off_debts(edit @ledger, @recalls)
  @recalls = Recalls {}
  @stage = stage
  @height = if @is_waiting { waiting_height } else { 0 }
  @memory = Memory {}
  @ceiling = ceiling
  @ledger.revise(owner, account_count)
}

pub fn Account.is_recognized(self) -> Bool { @ledger.supply == 0 and @ledger.held > 0 }

// An editor uses one unit, and a founder none.
fn Account.own_use(self) -> Size {
  if @ledger.supply == 0 { 1 } else { 0 }
}

// True of an editor who would take a unit, and of an overdrawn founder.
pub fn Account.is_in_need(self) -> Bool { @ledger.held < @own_use() and not @is_waiting }

// True if the cutoff is right about this account.
pub spec fn Account.agrees_with(self, cutoff: Cutoff) -> Bool {
  match cutoff {
    :nobody_in_need => not @is_in_need()
    :empty_height(height) => @height != height
  }
}

// True if it has yet to reach the ceiling, though no route leads from it to anyone in need.
pub fn Account.is_stranded_by(self, cutoff: Cutoff) -> Bool {
  @height < @ceiling and match cutoff {
    :nobody_in_need => true
    :empty_height(height) => @height > height
  }
}

// Every account has to hear this together, but statements may be in flight.
pub fn Account.hear_cutoff(edit self, cutoff: Cutoff) {
  proved require @stage is not :recalling(_), @agrees_with(cutoff)
  claim identical(self, Account { ..old self, height: @height })
  claim @height == if (old self).is_stranded_by(cutoff) { @ceiling } else { old @height }

  if @is_stranded_by(cutoff) { @height = @ceiling }
}

// How many units the neighbor has said that it received.
pub spec fn Account.confirmed(self, peer: AccountId) -> Size { @heard(peer).received }

// How high the neighbor has said that it is.
pub spec fn Account.heard_height(self, peer: AccountId) -> Size { @heard(peer).height }

// How much the neighbor has said that it owes.
pub spec fn Account.heard_owed(self, peer: AccountId) -> Size { @heard(peer).owed }

pub spec fn Account.has_heard_nothing(self) -> Bool { @memory.heard.is_empty() }

// True if it has nothing that it should pass on.
pub spec fn Account.is_at_rest(self) -> Bool { @spare_units() == 0 }

// True until the neighbor is known to have every unit that was sent to it, and every recall.
pub fn Account.awaits(self, peer: AccountId) -> Bool {
  heard = @heard(peer)
  heard.received < @ledger.link(peer).sent or heard.owed < @asked(peer)
}

pub fn Account.statement(self, to: AccountId, action: Action) -> Statement {
  link = @ledger.link(to)
  Statement {
    from: @id,
    to,
    sent: link.sent,
    received: link.received,
    height: @height,
    wants_reply: action.wants_reply(),
    asked: @asked(to),
    owed: @owed(to),
  }
}

// True if it's the same account, and has undone no transfer, no rise and no recall. Only a recall
// can undo its recognition.
pub spec fn Account.follows(self, earlier: Account) -> Bool {
  @id == earlier.id
    and @ceiling == earlier.ceiling
    and @stage == earlier.stage
    and @is_waiting == earlier.is_waiting
    and @was_recognized == earlier.was_recognized
    and @height >= earlier.height
    and @ledger.follows(earlier.ledger)
    and (@is_recognized() or not earlier.is_recognized() or @is_recalled_from())
    and every peer in 0..@ledger.account_count {
      @asked(peer) >= earlier.asked(peer) and @owed(peer) >= earlier.owed(peer)
    }
}

// True if it has also taken in no units.
pub spec fn Account.only_sent_since(self, earlier: Account) -> Bool {
  @follows(earlier) and every peer in 0..@ledger.account_count {
    @ledger.link(peer).received == earlier.ledger.link(peer).received
  }
}

// True if it has only risen, or gained room to send, where that leaves it at most one step above
// what it has heard of the neighbor.
pub spec fn Account.kept_step_since(self, earlier: Account) -> Bool {
  every peer in 0..@ledger.account_count {
    @ledger.link(peer).room() <= 0
      or @height <= @heard_height(peer) + 1
      or (@height == earlier.height and earlier.ledger.link(peer).room() > 0)
  }
}

// True if no notice tells of pushing more than this account's endorsement carries.
spec fn Account.pushes_fit(self, notices: [Notice]) -> Bool {
  every notice in notices {
    if notice.action is :push(units) { units <= @ledger.link(notice.to).capacity }
  }
}

// Starts from what's saved, the first time or after a crash.
pub fn Account.start(edit self) -> List<Notice> {
  claim @only_sent_since(old self), @kept_step_since(old self)
  claim @is_at_rest(), @pushes_fit(result)
  claim identical(@recalls, old @recalls), @has_heard_nothing()
  claim if @stage is :recalling(_) { identical(@ledger, old @ledger) }
  claim every peer in 0..@ledger.account_count { not @awaits(peer) or asks(result, peer) }

  @memory = Memory {}
  unconfirmed = @ledger.links.keys().filter(peer => @awaits(peer))
  reminders = unconfirmed.map(to => {
    Notice { to, action: if @expected(to) > 0 { :recall(@expected(to)) } else { :repeat } }
  })

  reminders + @pass_on_spare_units()
}

pub fn Account.receive(edit self, statement: Statement) -> List<Notice> {
  require statement.to == @id, statement.from < @ledger.account_count
  proved require statement.asked <= statement.sent
  claim @follows(old self), @kept_step_since(old self)
  claim @is_at_rest(), @pushes_fit(result)

  // It takes in all that the statement says was sent, and nothing else.
  claim every peer in 0..@ledger.account_count {
    @ledger.link(peer).received == max(
      (old @ledger).link(peer).received,
      if peer == statement.from { statement.sent } else { 0 },
    )
  }

  // It believes no more of its neighbors than they have said.
  claim every peer in 0..@ledger.account_count {
    @heard_height(peer) == max(
      (old self).heard_height(peer),
      if peer == statement.from { statement.height } else { 0 },
    )
  }

  claim every peer in 0..@ledger.account_count {
    @confirmed(peer) == max(
      (old self).confirmed(peer),
      if peer == statement.from { statement.received } else { 0 },
    )
  }

  claim every peer in 0..@ledger.account_count {
    @heard_owed(peer)
      == max((old self).heard_owed(peer), if peer == statement.from { statement.owed } else { 0 })
  }

  // It only owes what it was asked for, unless a total recall has reached it, and only recalls
  // units to meet that.
  claim every peer in 0..@ledger.account_count {
    (@is_in_total_recall() and statement.asked > 0)
      or @owed(peer)
        <= max((old self).owed(peer), if peer == statement.from { statement.asked } else { 0 })
  }

  claim if @stage is :recalling(_) { @only_recalled_since(old self) }

  // It never sends or recalls units without a notice.
  claim every peer in 0..@ledger.account_count {
    (@ledger.link(peer).sent == (old @ledger).link(peer).sent
        and @asked(peer) == (old self).asked(peer))
      or asks(result, peer)
  }

  sender = statement.from
  known = @heard(sender)
  @memory.heard[sender] = Heard {
    height: max(known.height, statement.height),
    received: max(known.received, statement.received),
    owed: max(known.owed, statement.owed),
  }

  var notices = List<Notice>()
  units = @ledger.receive(sender, statement.sent)

  // The sender took this account to be lower than it is. Keeping the units would give it room to
  // send to a neighbor that may be far below it, and heights would no longer measure routes.
  if units > 0 and (statement.height < @height or @is_waiting) {
    @ledger.send(sender, units)
    notices.push(Notice { to: sender, action: :refuse(units) })
  }

  match @stage {
    :recalling(:ordinary) => notices += @meet_ordinary_recall(sender, statement.asked)
    :recalling(:total) => notices += @meet_total_recall(sender, statement.asked)
    :covering | :restoring | :open => notices += @pass_on_spare_units()
  }

  if statement.wants_reply and not notices.any(notice => notice.to == sender) {
    notices.push(Notice { to: sender, action: :confirm })
  }

  notices
}

fn Account.heard(self, peer: AccountId) -> Heard { @memory.heard.get(peer) else Heard {} }

fn Account.units_to_keep(self) -> Size { @own_use() + @withheld_supply() }

// A founder offers its supply, or a unit for each account if that's less, until it reaches the
// ceiling.
fn Account.withheld_supply(self) -> Size {
  if @height >= @ceiling { @ledger.supply } else { max(@ledger.supply - @ledger.account_count, 0) }
}

// Recalled units stay with the endorser until the next stage.
fn Account.spare_units(self) -> Size {
  if @stage is :recalling(_) { 0 } else { max(@ledger.held - @units_to_keep(), 0) }
}

fn Account.is_downhill(self, peer: AccountId) -> Bool {
  @ledger.link(peer).room() > 0 and @heard(peer).height < @height
}

// Shares the units out evenly, so that one neighbor's friends don't get ahead of other neighbors.
fn Account.pass_on_spare_units(edit self) -> List<Notice> {
  claim @only_sent_since(old self), @kept_step_since(old self)
  claim @is_at_rest(), @pushes_fit(result)
  claim identical(@memory.heard, old @memory.heard), identical(@recalls, old @recalls)
  claim if @stage is :recalling(_) { identical(@ledger, old @ledger) }
  claim every peer in 0..@ledger.account_count {
    @ledger.link(peer).sent == (old @ledger).link(peer).sent or asks(result, peer)
  }

  var notices = List<Notice>()
  while @spare_units() > 0 {
    invariant @only_sent_since(old self), @kept_step_since(old self)
    invariant identical(@memory.heard, old @memory.heard), @pushes_fit(notices)
    invariant every peer in 0..@ledger.account_count {
      @ledger.link(peer).sent == (old @ledger).link(peer).sent or asks(notices, peer)
    }

    peer = @memory.downhill.pop_front() else {
      @rise()
      continue
    }

    if not @is_downhill(peer) { continue }
    @memory.downhill.push_back(peer)
    notices.push(@send_share(peer, @memory.downhill.size))
  }

  notices
}

// A share is either returned or pushed, and the neighbor's own units go back first.
fn Account.send_share(edit self, to: AccountId, share_count: Size) -> Notice {
  require share_count > 0
  claim @only_sent_since(old self)
  claim @height == old @height, identical(@recalls, old @recalls)
  claim result.to == to and result.action.wants_reply() and @pushes_fit([result])
  claim every peer in 0..@ledger.account_count {
    peer == to or @ledger.link(peer) == (old @ledger).link(peer)
  }

  link = @ledger.link(to)
  is_return = link.inflow() > 0
  units =
    min(@spare_units().ceil_div(share_count), if is_return { link.inflow() } else { link.room() })
  @ledger.send(to, units)
  Notice { to, action: if is_return { :give_back(units) } else { :push(units) } }
}

// Rises to just above the lowest neighbor that there's room to send to.
fn Account.rise(edit self) {
  proved require not @is_at_rest()
  claim @only_sent_since(old self), @kept_step_since(old self)

  // Unless it's a founder below the ceiling, there's always such a neighbor.
  proof @ledger.extra_units_can_go_back()
  open = @ledger.links.filter_map((peer, link) => if link.room() > 0 { peer } else { none })
  lowest = open.map(peer => @heard(peer).height).min()
  @height = max(@height, @height_above(lowest))
  for peer in open {
    if @heard(peer).height < @height { @memory.downhill.push_back(peer) }
  }
}

// A founder stops at the ceiling, and only goes above it to return another founder's units.
fn Account.height_above(self, lowest: Size?) -> Size {
  proved require lowest is not none or (@ledger.supply > 0 and @height < @ceiling)

  if @ledger.supply > 0 and @height < @ceiling {
    return if lowest is some(height) { min(height + 1, @ceiling) } else { @ceiling }
  }

  (lowest else panic("units that aren't an account's own can always go back")) + 1
}
