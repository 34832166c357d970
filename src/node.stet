// A community's server. It acts for its own accounts, and repeats their statements until they're
// answered.
import ./account { Account, Notice }
import ./event { Event }
import ./gate { Gate }
import ./roster { AccountId, Roster }

pub type Node {
  pub readonly community: Text,
  pub readonly accounts: List<AccountId>,
  pub readonly is_up: Bool = false,
  // The links that may await an answer, as (own account, neighbor), each marked true once it has
  // waited through a reminder. A crash wipes them.
  timers: Map<(AccountId, AccountId), Bool> = Map(),
}
  claim every link, _ in @timers { @accounts.has(link.0) }
  claim every method { @community == old @community and @accounts == old @accounts }

pub fn Node.new(community: Str, take accounts: List<AccountId>) -> Node {
  Node { community, accounts }
}

// True if its accounts are just those that the roster puts in its community.
pub spec fn Node.serves(self, roster: Roster) -> Bool {
  (every id in @accounts {
    id < roster.members.size and roster.members[id].community == @community
  }) and every id, member in roster.members { member.community != @community or @accounts.has(id) }
}

// True if, while it's up, its accounts have nothing to pass on, and it has a timer for every unit
// that they've sent and that isn't confirmed. So none of those is forgotten.
pub spec fn Node.is_caught_up(self, gate: Gate) -> Bool {
  not @is_up or every id in 0..gate.whole().accounts.size {
    not gate.admits(@community, id) or @tends(gate.whole().accounts[id])
  }
}

// The same of one account.
spec fn Node.tends(self, holder: Account) -> Bool {
  holder.is_at_rest() and every peer in 0..holder.ledger.account_count {
    not holder.awaits(peer) or @timers.has((holder.id, peer))
  }
}

pub fn Node.is_idle(self) -> Bool { @is_up and @timers.is_empty() }

pub fn Node.start(edit self, edit gate: Gate, edit events: List<Event>) {
  proved require @serves(gate.whole().roster)
  claim gate.only_used_by(@community, old gate)
  claim @is_up and @is_caught_up(gate)

  @is_up = true
  for at, id in copy @accounts {
    invariant every started in @accounts[..at] { @tends(gate.whole().accounts[started]) }

    notices = gate.start(@community, id)
    @post_all(edit gate, id, notices, edit events)
    prove @tends(gate.whole().accounts[id])
    prove every started in @accounts[..at] {
      started == id or @tends(gate.whole().accounts[started])
    }
  }
}

pub fn Node.crash(edit self) {
  @is_up = false
  @timers.clear()
}

// Handles the statement that's in flight at this position.
pub fn Node.receive(edit self, edit gate: Gate, at: Size, edit events: List<Event>) {
  require @is_up
  proved require @serves(gate.whole().roster), gate.has_statement_for(@community, at)
  proved require @is_caught_up(gate)
  claim gate.only_used_by(@community, old gate)
  claim @is_caught_up(gate)

  id = gate.recipient(@community, at)
  was_recognized = gate.account(@community, id).is_recognized()
  notices = gate.deliver(@community, at)
  if gate.account(@community, id).is_recognized() != was_recognized {
    events.push(if was_recognized { :unrecognized(id) } else { :recognized(id) })
  }

  @post_all(edit gate, id, notices, edit events)
}

// Called at intervals. Repeats each statement that has gone unanswered for a whole one.
pub fn Node.remind(edit self, edit gate: Gate, edit events: List<Event>) {
  proved require @serves(gate.whole().roster)
  proved require @is_caught_up(gate)
  claim gate.only_used_by(@community, old gate)
  claim @is_caught_up(gate)

  timers = replace(edit @timers, Map())
  for (from, to), is_overdue in timers {
    invariant every link, _ in timers {
      _rest.has(link) or @timers.has(link) or not gate.whole().accounts[link.0].awaits(link.1)
    }

    if not gate.account(@community, from).awaits(to) { continue }
    if is_overdue {
      @post(edit gate, from, Notice { to, action: :repeat }, edit events)
    }

    @timers[(from, to)] = true
  }
}

fn Node.post_all(
  edit self,
  edit gate: Gate,
  from: AccountId,
  notices: [Notice],
  edit events: List<Event>,
) {
  proved require @accounts.has(from), gate.admits(@community, from)
  claim gate.only_used_by(@community, old gate) and @is_up == old @is_up
  claim identical(gate.whole().accounts, (old gate).whole().accounts)
  claim every link, _ in old @timers { @timers.has(link) }
  claim every notice in notices {
    not notice.action.wants_reply() or @timers.has((from, notice.to))
  }

  for notice in notices { @post(edit gate, from, notice, edit events) }
}

fn Node.post(
  edit self,
  edit gate: Gate,
  from: AccountId,
  notice: Notice,
  edit events: List<Event>,
) {
  proved require @accounts.has(from), gate.admits(@community, from)
  claim gate.only_used_by(@community, old gate)

  gate.post(@community, from, notice)
  if notice.action.wants_reply() { @timers[(from, notice.to)] = false }
  events.push(:posted(from, notice.to, notice.action))
}
