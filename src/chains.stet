// Traces each recognized editor's unit back to the founder who supplied it.
import ./federation { Federation }
import ./roster { AccountId, Roster }

// `chain` begins with a founder, and ends with the editor.
pub data Recognition { editor: AccountId, chain: List<AccountId> }

pub spec fn is_unbroken(roster: Roster, chain: [AccountId], editor: AccountId) -> Bool {
  chain.size > 0
    and (every id in chain { id < roster.members.size })
    and roster.members[chain[0]].supply > 0
    and (every at in 1..chain.size { roster.members[chain[at - 1]].endorses.has(chain[at]) })
    and chain[chain.size - 1] == editor
}

// Each chain stands for one unit, so the chains fit the supplies and the capacities all at once.
pub fn recognitions(state: Federation) -> List<Recognition> {
  claim every id in 0..state.accounts.size {
    state.accounts[id].is_recognized() == any found in result { found.editor == id }
  }

  claim every found in result { is_unbroken(state.roster, found.chain, found.editor) }

  var tracer = Tracer.new(state), listed = List<Recognition>()
  for editor, holder in state.accounts {
    invariant every id in 0..state.accounts.size {
      (id < editor and state.accounts[id].is_recognized())
        == any found in listed { found.editor == id }
    }

    if not holder.is_recognized() { continue }
    chain = tracer.shortest_chain(state, editor)
    tracer.use_up(chain)
    listed.push(Recognition { editor, chain })
  }

  listed
}

type Tracer {
  suppliers: List<List<AccountId>>,  // For each account, the endorsers whose units reached it.
  untraced: List<Int>,  // For each founder, the units that it gave out and no chain has used yet.
  traced: Map<(AccountId, AccountId), Int> = Map(),  // How many chains use each endorsement.
}

fn Tracer.new(state: Federation) -> Tracer {
  Tracer {
    suppliers: state.accounts.map(holder => {
      holder.ledger.links.keys().filter(peer => state.carried(peer, holder.id) > 0)
    }),
    untraced: state.accounts.map(holder => holder.ledger.supply - holder.ledger.held),
  }
}

fn Tracer.use_up(edit self, chain: [AccountId]) {
  @untraced[chain[0]] -= 1
  for at in 1..chain.size { @traced.increment((chain[at - 1], chain[at])) }
}

// Searches backward from the editor, breadth first, along units that no chain has used yet.
fn Tracer.shortest_chain(self, state: Federation, editor: AccountId) -> List<AccountId> {
  claim is_unbroken(state.roster, result, editor)

  var next = Map<AccountId, AccountId>(), waiting = Deque<AccountId>()
  waiting.push_back(editor)
  while waiting.pop_front() is some(to) {
    invariant are_endorsements(state.roster, next)

    for from in @suppliers[to] {
      traced = Size(@traced.get((from, to)) else 0)
      if from == editor or next.has(from) or state.carried(from, to) <= traced { continue }
      next[from] = to
      if state.roster.members[from].is_founder() and @untraced[from] > 0 {
        return follow(state.roster, next, from, editor)
      }

      waiting.push_back(from)
    }
  }

  panic("units are conserved, so each one can be traced to a founder")
}

spec fn are_endorsements(roster: Roster, next: Map<AccountId, AccountId>) -> Bool {
  every from, to in next {
    from < roster.members.size
      and to < roster.members.size
      and roster.members[from].endorses.has(to)
  }
}

fn follow(
  roster: Roster,
  next: Map<AccountId, AccountId>,
  founder: AccountId,
  editor: AccountId,
) -> List<AccountId> {
  require founder < roster.members.size, roster.members[founder].is_founder()
  proved require are_endorsements(roster, next)
  claim is_unbroken(roster, result, editor)

  var chain: List<AccountId> = [founder], last = founder
  while last != editor {
    invariant is_unbroken(roster, chain, last)

    last = next.get(last) else panic("the search started from the editor")
    chain.push(last)
  }

  chain
}
