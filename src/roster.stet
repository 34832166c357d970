// The accounts, the communities that host them, and who endorses whom.

// An account's position in the roster.
pub type AccountId = Size

pub data Member {
  name: Text,
  community: Text,
  supply: Size = 0,                        // Only a founder supplies units.
  endorses: Map<AccountId, Size> = Map(),  // The capacity of each endorsement that it has given.
}

pub fn Member.is_founder(self) -> Bool { @supply > 0 }

// Returns 0 if it doesn't endorse that account.
pub fn Member.capacity(self, to: AccountId) -> Size { @endorses.get(to) else 0 }

pub type Roster { pub readonly members: List<Member> = [] }
  claim every member in @members {
    every to, _ in member.endorses { to < @members.size }
  }

pub fn Roster.new() -> Roster { Roster {} }

// Adds an editor who endorses nobody.
pub fn Roster.add(edit self, name: Str, community: Str) -> AccountId {
  @members.push(Member { name, community })
  @members.size - 1
}

pub fn Roster.make_founder(edit self, account: AccountId, supply: Size) {
  require account < @members.size, supply > 0

  @members[account].supply = supply
}

pub fn Roster.endorse(edit self, from: AccountId, to: AccountId, capacity: Size) {
  require from < @members.size, to < @members.size, from != to, capacity > 0

  @members[from].endorses[to] = capacity
}

pub type Change =
  | join(name: Text, community: Text)  // An account's first mention.
  | endorse(from: AccountId, to: AccountId, capacity: Size)
  | withdraw(from: AccountId, to: AccountId)
  | supply(founder: AccountId, supply: Size)

// Changes that take effect together.
pub data Step {
  name: Text,
  changes: List<Change> = [],
  lowerings: Map<AccountId, Int> = Map(),  // The line on which each founder lowers its supply.
}

pub fn Roster.apply_step(edit self, step: Step) {
  for change in step.changes { @apply(change) }
}

pub fn Roster.apply(edit self, change: Change) {
  match change {
    :join(name, community) => _ = @add(name, community)
    :endorse(from, to, capacity) => @endorse(from, to, capacity)
    :withdraw(from, to) => @members[from].endorses.swap_remove(to)
    :supply(founder, supply) => @make_founder(founder, supply)
  }
}

// Returns 0 if there's no such endorsement.
pub fn Roster.capacity(self, from: AccountId, to: AccountId) -> Size {
  require from < @members.size

  @members[from].capacity(to)
}

pub fn Roster.ids(self) -> List<AccountId> { List.filled_by(@members.size, id => AccountId(id)) }

pub fn Roster.total_supply(self) -> Int { @members.sum(member => member.supply) }

pub fn Roster.founder_count(self) -> Size { @members.count(member => member.is_founder()) }

pub fn Roster.editor_count(self) -> Int { @members.size - @founder_count() }

// The account's full name, such as ada@en.
pub fn Roster.address(self, account: AccountId) -> Text {
  "{@members[account].name}@{@members[account].community}"
}
