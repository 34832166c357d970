// A community's server. It acts for its own accounts, and repeats their statements until they're
// answered.
import ./account { Notice }
import ./event { Event }
import ./federation { Federation }
import ./roster { AccountId }

pub type Node {
  pub readonly community: Text,
  pub readonly accounts: List<AccountId>,
  pub readonly is_up: Bool = false,
  // The links that may await an answer, as (own account, neighbor), each marked true once it has
  // waited through a reminder. A crash wipes them.
  timers: Map<(AccountId, AccountId), Bool> = Map(),
}

pub fn Node.new(community: Str, take accounts: List<AccountId>) -> Node {
  Node { community, accounts }
}

pub fn Node.is_idle(self) -> Bool { @is_up and @timers.is_empty() }

pub fn Node.start(edit self, edit state: Federation, edit events: List<Event>) {
  @is_up = true
  for id in copy @accounts {
    for notice in state.start(id) { @post(edit state, id, notice, edit events) }
  }
}

pub fn Node.crash(edit self) {
  @is_up = false
  @timers.clear()
}

// Handles the statement that's in flight at this position.
pub fn Node.receive(edit self, edit state: Federation, at: Size, edit events: List<Event>) {
  require @is_up

  id = state.in_flight[at].to
  was_recognized = state.accounts[id].is_recognized()
  notices = state.deliver(at)
  if state.accounts[id].is_recognized() and not was_recognized { events.push(:recognized(id)) }
  for notice in notices { @post(edit state, id, notice, edit events) }
}

// Called at intervals. Repeats each statement that has gone unanswered for a whole one.
pub fn Node.remind(edit self, edit state: Federation, edit events: List<Event>) {
  @timers.retain(((from, to), _) => state.accounts[from].awaits(to))
  for (from, to), is_overdue in copy @timers {
    if is_overdue {
      @post(edit state, from, Notice { to, action: :repeat }, edit events)
    }

    @timers[(from, to)] = true
  }
}

fn Node.post(
  edit self,
  edit state: Federation,
  from: AccountId,
  notice: Notice,
  edit events: List<Event>,
) {
  state.post(from, notice.to, notice.action)
  if notice.action.wants_reply() { @timers[(from, notice.to)] = false }
  events.push(:posted(from, notice.to, notice.action))
}
