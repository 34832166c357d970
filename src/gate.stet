// All that a node is handed. It reaches only the accounts of the node's own community, and each
// call has to prove that. The limits in package.stet keep `whole` from the node.
import ./account { Account, Notice }
import ./federation { Federation }
import ./roster { AccountId }

pub type Gate { state: Federation }

pub fn Gate.new(take state: Federation) -> Gate { Gate { state } }

// For the simulation, which sees everything, and for claims.
pub fn Gate.whole(self) -> edit Federation { @state }

// True if the account belongs to the community.
pub spec fn Gate.admits(self, community: Str, id: Int) -> Bool {
  0 <= id < @state.roster.members.size and @state.roster.members[id].community == community
}

// True if the statement at this position is for one of the community's accounts.
pub spec fn Gate.has_statement_for(self, community: Str, at: Size) -> Bool {
  at < @state.in_flight.size and @admits(community, @state.in_flight[at].to)
}

// True if the community has at most changed its own accounts, and sent statements from them.
pub spec fn Gate.only_used_by(self, community: Str, earlier: Gate) -> Bool {
  @state.follows(earlier.state)
    and (every id in 0..@state.accounts.size {
      @admits(community, id) or identical(@state.accounts[id], earlier.state.accounts[id])
    })
    and @state.in_flight.size >= earlier.state.in_flight.size
    and every at, statement in @state.in_flight {
      if at < earlier.state.in_flight.size {
        statement == earlier.state.in_flight[at]
      } else {
        @admits(community, statement.from)
      }
    }
}

pub fn Gate.account(self, _community: Str, id: AccountId) -> read Account {
  from self
  proved require @admits(_community, id)

  @state.accounts[id]
}

pub fn Gate.start(edit self, _community: Str, id: AccountId) -> List<Notice> {
  proved require @admits(_community, id)

  @state.start(id)
}

pub fn Gate.post(edit self, _community: Str, from: AccountId, notice: Notice) {
  proved require @admits(_community, from)

  @state.post(from, notice.to, notice.action)
}

pub fn Gate.recipient(self, _community: Str, at: Size) -> AccountId {
  proved require @has_statement_for(_community, at)

  @state.in_flight[at].to
}

pub fn Gate.deliver(edit self, _community: Str, at: Size) -> List<Notice> {
  proved require @has_statement_for(_community, at)

  @state.deliver(at)
}
