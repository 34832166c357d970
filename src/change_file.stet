// The text form of the steps that change a roster, which README.md describes.
part of roster_file

type ChangeReader {
  known: Directory,
  total_supply: i128,  // It may pass the limit, if a later line of the same step makes up for that.
  ended: List<Step> = [],
  open: OpenStep? = none,
}

// The step that's being read, with all that's forgotten when the next one begins.
type OpenStep {
  step: Step,
  changed_endorsements: Set<(AccountId, AccountId)> = Set(),
  changed_founders: Set<AccountId> = Set(),
  // New accounts that it has named only as endorsers so far, each with the first such line.
  unknown_endorsers: Map<AccountId, Int> = Map(),
  oversupplied_since: Int? = none,  // The line that took the total supply past its limit.
}

pub fn parse_changes(roster: Roster, contents: [u8]) -> List<Step> {
  var reader = ChangeReader { known: Directory.of(roster), total_supply: roster.total_supply() }
  for_each_line(contents, (number, words) => reader.read_line(number, words))
  reader.end_step()
  reader.ended
}

fn ChangeReader.read_line(edit self, number: Int, words: [Str]) {
  match words {
    ["step", name] => @begin_step(name)
    ["editor", address] => @introduce(@account(address).id)
    ["founder", address, units] => @read_supply(number, address, parse_units(units))
    ["endorse", endorser, endorsed, units] => @read_endorsement(number, endorser, endorsed, units)
    ["withdraw", endorser, endorsed] => @read_withdrawal(endorser, endorsed)
    else => fail Problem.unknown_change
  }
}

fn ChangeReader.begin_step(edit self, name: Str) {
  @end_step()
  if not is_printable(name) { fail Problem.bad_step_name }
  @open = OpenStep { step: Step { name } }
}

fn ChangeReader.end_step(edit self) {
  last = @open.take() else return
  if last.first_mistake() is some(mistake) { fail mistake }
  @ended.push(last.step)
}

// The first of the lines that a later one in the step could have put right.
fn OpenStep.first_mistake(self) -> BadLine? {
  var mistakes =
    @unknown_endorsers.map((_, number) => BadLine { number, problem: :unknown_endorser })
  if @oversupplied_since is some(number) {
    mistakes.push(BadLine { number, problem: :too_much_supply })
  }

  mistakes.min_by(mistake => mistake.number)
}

fn ChangeReader.read_supply(edit self, line_number: Int, address: Str, supply: Size) {
  founder = @account(address).id
  edit current = @current()
  if not current.changed_founders.add(founder) { fail Problem.changed_twice }
  earlier = @known.roster.members[founder].supply
  if earlier == 0 { fail Problem.not_a_founder }
  if supply == earlier { fail Problem.same_supply }
  if supply < earlier { current.step.lowerings[founder] = line_number }
  @total_supply += supply - earlier
  current.oversupplied_since = if Size.of(@total_supply) is none {
    current.oversupplied_since else line_number
  } else {
    none
  }

  @record(:supply(founder, supply))
}

// A new account can't be an endorser unless some line of the step introduces it.
fn ChangeReader.read_endorsement(
  edit self,
  line_number: Int,
  endorser: Str,
  endorsed: Str,
  units: Str,
) {
  (from, to) = @changed_ends(endorser, endorsed)
  if from.is_new { @current().unknown_endorsers[from.id] = line_number }
  @introduce(to.id)
  @record(:endorse(from.id, to.id, parse_units(units)))
}

fn ChangeReader.introduce(edit self, id: AccountId) {
  _ = @current().unknown_endorsers.swap_remove(id)
}

fn ChangeReader.read_withdrawal(edit self, endorser: Str, endorsed: Str) {
  (from, to) = @changed_ends(endorser, endorsed)
  if @known.roster.capacity(from.id, to.id) == 0 { fail Problem.not_standing }
  @record(:withdraw(from.id, to.id))
}

// Finds the two ends of an endorsement that this step changes.
fn ChangeReader.changed_ends(edit self, endorser: Str, endorsed: Str) -> (Lookup, Lookup) {
  from = @account(endorser)
  to = @account(endorsed)
  if from.id == to.id { fail Problem.self_endorsement }
  if not @current().changed_endorsements.add((from.id, to.id)) { fail Problem.changed_twice }
  (from, to)
}

// Finds an account that a change names. At its first mention, it joins in the current step.
fn ChangeReader.account(edit self, address: Str) -> Lookup {
  if @open is none { fail Problem.no_step }
  found = @known.find_or_add(address)
  if found.is_new {
    member = @known.roster.members[found.id]
    @current().step.changes.push(:join(member.name, member.community))
  }

  found
}

fn ChangeReader.record(edit self, change: Change) {
  @known.roster.apply(change)
  @current().step.changes.push(change)
}

fn ChangeReader.current(self) -> edit OpenStep {
  @open else panic("a change before the first step is refused at its first account")
}
