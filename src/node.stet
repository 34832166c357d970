// A community's server. It acts for its own accounts, and repeats their statements until they're
// answered.
import ./account { Notice }
import ./event { Event }
import ./gate { Gate }
import ./roster { AccountId, Roster }

pub type Node {
  pub readonly community: Text,
  pub readonly accounts: List<AccountId>,
  pub readonly is_up: Bool = false,
  // The links that may await an answer, as (own account, neighbor), each marked true once it has
  // waited through a reminder. A crash wipes them.
  timers: Map<(AccountId, AccountId), Bool> = Map(),
}
  claim every link, _ in @timers { @accounts.has(link.0) }
  claim every method { @community == old @community and @accounts == old @accounts }

pub fn Node.new(community: Str, take accounts: List<AccountId>) -> Node {
  Node { community, accounts }
}

// True if its accounts are just those that the roster puts in its community.
pub spec fn Node.serves(self, roster: Roster) -> Bool {
  (every id in @accounts {
    id < roster.members.size and roster.members[id].community == @community
  }) and every id, member in roster.members { member.community != @community or @accounts.has(id) }
}

pub fn Node.is_idle(self) -> Bool { @is_up and @timers.is_empty() }

pub fn Node.start(edit self, edit gate: Gate, edit events: List<Event>) {
  proved require @serves(gate.whole().roster)
  claim gate.only_used_by(@community, old gate)

  @is_up = true
  for id in copy @accounts {
    for notice in gate.start(@community, id) { @post(edit gate, id, notice, edit events) }
  }
}

pub fn Node.crash(edit self) {
  @is_up = false
  @timers.clear()
}

// Handles the statement that's in flight at this position.
pub fn Node.receive(edit self, edit gate: Gate, at: Size, edit events: List<Event>) {
  require @is_up
  proved require @serves(gate.whole().roster), gate.has_statement_for(@community, at)
  claim gate.only_used_by(@community, old gate)

  id = gate.recipient(@community, at)
  was_recognized = gate.account(@community, id).is_recognized()
  notices = gate.deliver(@community, at)
  if gate.account(@community, id).is_recognized() and not was_recognized {
    events.push(:recognized(id))
  }

  for notice in notices { @post(edit gate, id, notice, edit events) }
}

// Called at intervals. Repeats each statement that has gone unanswered for a whole one.
pub fn Node.remind(edit self, edit gate: Gate, edit events: List<Event>) {
  proved require @serves(gate.whole().roster)
  claim gate.only_used_by(@community, old gate)

  for (from, to), is_overdue in replace(edit @timers, Map()) {
    if not gate.account(@community, from).awaits(to) { continue }
    if is_overdue {
      @post(edit gate, from, Notice { to, action: :repeat }, edit events)
    }

    @timers[(from, to)] = true
  }
}

fn Node.post(
  edit self,
  edit gate: Gate,
  from: AccountId,
  notice: Notice,
  edit events: List<Event>,
) {
  proved require @accounts.has(from), gate.admits(@community, from)
  claim gate.only_used_by(@community, old gate)

  gate.post(@community, from, notice)
  if notice.action.wants_reply() { @timers[(from, notice.to)] = false }
  events.push(:posted(from, notice.to, notice.action))
}
