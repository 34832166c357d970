// The text form of the steps that change a roster, which README.md describes.
part of roster_file

type ChangeReader {
  standing: Reader,  // Has the roster as the lines so far leave it.
  steps: List<Step> = [],
  // What the latest step has changed.
  endorsements: Set<(AccountId, AccountId)> = Set(),
  founders: Set<AccountId> = Set(),
  // New accounts that it has named only as endorsers so far, each with the first such line.
  unknown_endorsers: Map<AccountId, Int> = Map(),
  // A raise may pass the limit on all supplies, if a later line of its step makes up for that.
  total_supply: i128,
  oversupplied_since: Int? = none,  // The line of that raise.
}

pub fn parse_changes(roster: Roster, contents: [u8]) -> List<Step> {
  ids = Map.of(roster.ids(), id => (appearance(roster.address(id)), id))
  var reader = ChangeReader {
    standing: Reader { roster, ids },
    total_supply: roster.total_supply(),
  }

  for_each_line(contents, (number, words) => reader.read_line(number, words))
  reader.end_step()
  reader.steps
}

fn ChangeReader.read_line(edit self, number: Int, words: [Str]) {
  match words {
    ["step", name] => @begin_step(name)
    ["editor", address] => @introduce(@account(address))
    ["founder", address, units] => @read_supply(number, address, parse_units(units))
    ["endorse", endorser, endorsed, units] => {
      known_count = @standing.roster.members.size
      (from, to) = @endorsement(endorser, endorsed)
      if from >= known_count { @unknown_endorsers[from] = number }
      @introduce(to)
      @record(:endorse(from, to, parse_units(units)))
    }
    ["withdraw", endorser, endorsed] => {
      (from, to) = @endorsement(endorser, endorsed)
      if @standing.roster.capacity(from, to) == 0 { fail Problem.not_standing }
      @record(:withdraw(from, to))
    }
    else => fail Problem.unknown_change
  }
}

fn ChangeReader.begin_step(edit self, name: Str) {
  @end_step()
  if not is_printable(name) { fail Problem.bad_step_name }
  @steps.push(Step { name })
  @endorsements = Set()
  @founders = Set()
}

// Refuses the first of the lines that a later one in their step could have put right.
fn ChangeReader.end_step(self) {
  var mistakes =
    @unknown_endorsers.map((_, number) => BadLine { number, problem: :unknown_endorser })
  if @oversupplied_since is some(number) {
    mistakes.push(BadLine { number, problem: :too_much_supply })
  }

  if mistakes.min_by(mistake => mistake.number) is some(first) { fail first }
}

fn ChangeReader.introduce(edit self, id: AccountId) { _ = @unknown_endorsers.swap_remove(id) }

fn ChangeReader.read_supply(edit self, line_number: Int, address: Str, supply: Size) {
  founder = @account(address)
  if not @founders.add(founder) { fail Problem.changed_twice }
  earlier = @standing.roster.members[founder].supply
  if earlier == 0 { fail Problem.not_a_founder }
  if supply == earlier { fail Problem.same_supply }
  if supply < earlier { @steps[@steps.size - 1].lowerings[founder] = line_number }
  @total_supply += supply - earlier
  @oversupplied_since = if Size.of(@total_supply) is none {
    @oversupplied_since else line_number
  } else {
    none
  }

  @record(:supply(founder, supply))
}

// Finds the two ends of an endorsement that this step changes.
fn ChangeReader.endorsement(edit self, endorser: Str, endorsed: Str) -> (AccountId, AccountId) {
  from = @account(endorser)
  to = @account(endorsed)
  if from == to { fail Problem.self_endorsement }
  if not @endorsements.add((from, to)) { fail Problem.changed_twice }
  (from, to)
}

// Finds an account that a change names. At its first mention, it joins in the latest step.
fn ChangeReader.account(edit self, address: Str) -> AccountId {
  if @steps.is_empty() { fail Problem.no_step }
  known_count = @standing.roster.members.size
  id = @standing.account(address)
  if id == known_count {
    member = @standing.roster.members[id]
    @steps[@steps.size - 1].changes.push(:join(member.name, member.community))
  }

  id
}

fn ChangeReader.record(edit self, change: Change) {
  @standing.roster.apply(change)
  @steps[@steps.size - 1].changes.push(change)
}
