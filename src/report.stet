// The text that the command prints.
import ./chains
import ./event { Event }
import ./exclusions { Bottleneck }
import ./federation { Federation }
import ./guarantees
import ./roster { AccountId, Roster }
import ./simulation { Simulation }

pub fn outcome(state: Federation) -> Text {
  proved require state.is_settled()

  left_out = exclusions.explain(state)
  var sections: List<Text> = [recognized(state)]
  sections += left_out.bottlenecks.map(group => bottleneck(state.roster, group))
  if not left_out.unconnected.is_empty() {
    sections.push(unconnected(state.roster, left_out.unconnected))
  }

  sections.push(units(count_units(state)))
  sections.join("\n")
}

pub fn start(state: Federation) -> Text { "Start: {headcount(state)}\n" }

// Says how a step that has settled changed the editors who were recognized before it.
pub fn step(name: Str, earlier: [AccountId], state: Federation) -> Text {
  proved require state.is_settled()

  was_recognized = Set.of(earlier)
  gained = state.recognized().filter(id => not was_recognized.has(id))
  lost = earlier.filter(id => not state.accounts[id].is_recognized())
  unreached = Set.of(exclusions.explain(state).unconnected)
  section(
    "Step {name}: {headcount(state)}",
    gained.map(id => "gained: {state.roster.address(id)}") + lost.map(id => {
      "lost: {state.roster.address(id)} ({if unreached.has(id) { "no chain" } else { "bottleneck" }})"
    }),
  )
}

fn headcount(state: Federation) -> Text {
  "{state.recognized().size.with_commas()} of {state.roster.editor_count().with_commas()} recognized"
}

// Describes an event in one line.
pub fn trace_line(roster: Roster, round: Int, event: Event) -> Text {
  description = match event {
    :posted(from, to, action) => {
      verb = match action {
        :push(count) => "pushes {count} to"
        :give_back(count) => "returns {count} to"
        :refuse(count) => "refuses {count} from"
        :recall(count) => "recalls {count} from"
        :confirm => "confirms to"
        :repeat => "repeats itself to"
      }

      "{roster.address(from)} {verb} {roster.address(to)}"
    }
    :lost(from, to) => "a message is lost: {route(roster, [from, to])}"
    :duplicated(from, to) => "a message is duplicated: {route(roster, [from, to])}"
    :recognized(editor) => "{roster.address(editor)} is recognized"
    :unrecognized(editor) => "{roster.address(editor)} loses recognition"
    :written_off(from, to, count) =>
      "a debt of {count} that went around a ring is written off: {route(roster, [from, to])}"
    :cutoff(:nobody_in_need) => "the nodes are told that nobody is in need"
    :cutoff(:empty_height(height)) => "the nodes are told that no account is at height {height}"
    :crashed(community) => "node {community} crashes"
    :restarted(community) => "node {community} restarts"
    :step_begins(name) => "step {name} begins"
  }

  "round {round}: {description}\n"
}

fn recognized(state: Federation) -> Text {
  proved require state.is_settled()

  found = chains.recognitions(state)
  editor_count = state.roster.editor_count()
  section(
    "Recognized {found.size.with_commas()} of {editor_count.with_noun("editor", "editors")}",
    found.map(one => "{state.roster.address(one.editor)}: {route(state.roster, one.chain)}"),
  )
}

fn bottleneck(roster: Roster, group: Bottleneck) -> Text {
  var lines = group.spent_founders.map(id => {
    "spent founder: {roster.address(id)}, supply {roster.members[id].supply}"
  })

  lines += group.full_endorsements.map(full => {
    "full endorsement: {route(roster, [full.from, full.to])}, capacity {full.capacity}"
  })

  lines.push("recognized: {addresses(roster, group.recognized).join(", ")}")
  lines.push("excluded: {addresses(roster, group.excluded).join(", ")}")

  editor_count = group.recognized.size + group.excluded.size
  section(
    "Bottleneck: {group.recognized.size.with_noun("unit", "units")} for {editor_count.with_commas()} editors",
    lines,
  )
}

fn unconnected(roster: Roster, ids: [AccountId]) -> Text {
  section("Excluded, with no chain of endorsements from a founder", addresses(roster, ids))
}

data Units { supplied: Int, used: Int, unused: Int }

fn count_units(state: Federation) -> Units {
  proved require state.is_settled()
  claim result.supplied == state.roster.members.sum(member => member.supply)
  claim result.used == state.accounts.count(holder => holder.is_recognized())
  claim result.used + result.unused == result.supplied, result.used <= result.supplied

  proof guarantees.settled_units_add_up(state)
  Units {
    supplied: state.roster.total_supply(),
    used: state.accounts.sum(holder => if holder.is_recognized() { holder.ledger.held } else { 0 }),
    unused: state.accounts.sum(holder => if holder.ledger.supply > 0 {
      holder.ledger.held
    } else {
      0
    }),
  }
}

fn units(tally: Units) -> Text {
  "Units: {tally.supplied.with_commas()} supplied, {tally.used.with_commas()} used, "
    + "{tally.unused.with_commas()} left with founders\n"
}

pub fn network(run: Simulation) -> Text {
  totals = run.totals
  "Network: {run.nodes.size.with_noun("node", "nodes")}, {run.round.with_noun("round", "rounds")}, "
    + "{totals.posted.with_noun("message", "messages")}, {totals.lost.with_commas()} lost, "
    + "{totals.duplicated.with_commas()} duplicated, {totals.restarts.with_noun("restart", "restarts")}\n"
}

fn section(title: Str, lines: [Text]) -> Text {
  "{title}\n" + lines.map(line => "  {line}\n").join("")
}

fn addresses(roster: Roster, ids: [AccountId]) -> List<Text> { ids.map(id => roster.address(id)) }

fn route(roster: Roster, ids: [AccountId]) -> Text { addresses(roster, ids).join(" -> ") }
