// Runs a node for each community on an unreliable network, a round at a time. A seed decides every
// fault, so a run can be repeated exactly.
//
// Five words say how far things have come, here and in the other modules:
// - A node is *idle* if it's up and has no timer running for an answer.
// - The network is *quiet* if every node is idle and no statement is in flight. Each stage of a
//   step runs until then, even the recall.
// - An account is *at rest* if it has no unit to pass on. The federation is, if all its accounts
//   are, every unit has arrived and no recall is on. Answers may still be in flight. Outside a
//   recall, a quiet network is at rest.
// - The federation is *settled* if it's at rest in the last stage, and no founder is overdrawn.
//   Only then is there an outcome to report.
// - The simulation is *finished* if it's quiet and has no crash left to make. A run or an accepted
//   step goes on until then, and so ends settled.
import random
import ./account { Stage }
import ./chains
import ./event { Event, Totals }
import ./federation { Federation }
import ./gate { Gate }
import ./node { Node }
import ./roster { AccountId, Roster }

// At 100, a run would never end.
pub type Percent = Int where 0 <= it <= 99
pub type Delay = Int where 1 <= it <= 1000

// The defaults describe a perfect network.
pub data Faults {
  seed: Int = 0,
  loss: Percent = 0,
  duplicates: Percent = 0,
  delay: Delay = 1,  // How many rounds a statement takes between nodes, on average.
  restarts: Size = 0,
}

// A step lowered these founders' supplies, and the nodes couldn't free the difference.
pub data Overdrawn { founders: List<AccountId> }

const mean_rounds_between_crashes = 5
const mean_rounds_down = 10
const trips_before_reminder = 4

pub type Simulation {
  pub readonly nodes: List<Node>,
  pub readonly round: Int = 0,
  pub readonly totals: Totals = Totals {},
  gate: Gate,
  hosts: List<Size>,  // For each account, the position of its node.
  faults: Faults,
  rng: random.Rng,
  crashes_left: Size,
  has_started: Bool = false,
  next_cutoff_search: Int = 0,  // How many messages will have been posted by then.
  down: List<Size> = [],  // The positions of the nodes that have crashed and not yet restarted.
}
  // Each community has one node, which is given the statements for its accounts.
  claim every node in @nodes { node.serves(@gate.whole().roster) }
  claim @nodes.all_distinct(node => node.community)
  claim @hosts.size == @gate.whole().accounts.size
  claim every id, host in @hosts {
    host < @nodes.size and @gate.admits(@nodes[host].community, id)
  }

  claim every node in @nodes { node.is_caught_up(@gate) }

  // No round, and no whole run, changes the roster, or unseats an editor who isn't at risk.
  claim every method except [follow, begin_stage] { @state().follows((old self).state()) }

pub fn Simulation.new(take roster: Roster, faults: Faults) -> Simulation {
  claim identical(result.state().roster, old roster) and result.state().stage is :open
  claim result.state().is_solvent()

  (nodes, hosts) = nodes_for(roster)
  Simulation {
    gate: Gate.new(Federation.new(roster)),
    nodes,
    hosts,
    faults,
    rng: random.new(faults.seed),
    crashes_left: faults.restarts,
  }
}

// Makes a node for each community, and gives the position of each account's node.
fn nodes_for(roster: Roster) -> (List<Node>, List<Size>) {
  claim every node in result.0 { node.serves(roster) and not node.is_up }
  claim result.0.all_distinct(node => node.community)
  claim result.1.size == roster.members.size
  claim every id, host in result.1 {
    host < result.0.size and result.0[host].community == roster.members[id].community
  }

  var nodes = List<Node>(), hosts = List.filled(roster.members.size, Size(0))
  communities = roster.ids().group_by(id => roster.members[id].community)
  for community, accounts in communities {
    invariant hosts.size == roster.members.size
    invariant every node in nodes {
      node.serves(roster) and not node.is_up and not _rest.has(node.community)
    }

    invariant nodes.all_distinct(node => node.community)
    invariant every id, member in roster.members {
      _rest.has(member.community)
        or (hosts[id] < nodes.size and nodes[hosts[id]].community == member.community)
    }

    spec before = hosts
    for at, id in accounts {
      invariant hosts.size == before.size
      invariant every other, host in hosts {
        host == if accounts[..at].has(other) { nodes.size } else { before[other] }
      }

      hosts[id] = nodes.size
    }

    nodes.push(Node.new(community, accounts))
  }

  (nodes, hosts)
}

pub fn Simulation.state(self) -> read Federation { @gate.whole() }

// Runs until nothing more can happen, and passes on each event with its round.
pub fn Simulation.run<E>(edit self, watch: fn(Int, Event) fails E) {
  proved require @state().stage is :open, @state().is_solvent()

  // No unit is stranded on its way, or left with an account that should have passed it on.
  claim if succeeds { @state().is_settled() }

  while not @is_finished() {
    invariant @state().stage is :open, @state().is_solvent()

    for event in @run_round() { watch(@round, event) }
  }

  proof @idle_nodes_await_nothing()
  proof @state().quiet_is_at_rest()
}

// Carries on from a finished run, until the nodes have settled on the roster that a step leaves.
pub fn Simulation.follow<E>(edit self, name: Str, roster: Roster, watch: fn(Int, Event) fails E) {
  proved require @state().is_settled()
  claim if succeeds { @state().is_settled() and identical(@state().roster, roster) }

  // Nobody is unseated who had nothing to do with a withdrawn or lowered endorsement. This holds
  // wherever `watch` stops the step, too.
  claim every id, holder in (old self).state().accounts {
    not holder.is_recognized()
      or @state().accounts[id].is_recognized()
      or (old self).state().is_downstream(roster, id)
  }

  claim if succeeds {
    chains.earlier_editors_come_first((old self).state(), @state())
  }

  spec before = @state()
  watch(@round + 1, :step_begins(name))
  @crashes_left = @faults.restarts
  recall = @state().recall_needed_for(roster)
  @begin_stage(roster, :recalling(recall))
  @run_until_quiet(watch)
  for holder in @state().accounts {
    for (peer, units) in holder.debts() { watch(@round, :written_off(holder.id, peer, units)) }
  }

  if recall is :total {
    @begin_stage(roster, :covering)
    @run_until_quiet(watch)
  }

  @begin_stage(roster, :restoring)
  @run_until_quiet(watch)
  proof @state().quiet_is_at_rest()
  spec restored = @state()

  @begin_stage(roster, :open)
  @run_until_quiet(watch)
  founders = @state().overdrawn()
  if not founders.is_empty() { fail Overdrawn { founders } }
  @run(watch)
  proof chains.restoring_puts_them_first(before, restored, @state())
}

// The crashes that are left can fall in a later stage of the step.
fn Simulation.run_until_quiet<E>(edit self, watch: fn(Int, Event) fails E) {
  claim if succeeds { @state().is_quiet() }

  while not @is_quiet() {
    for event in @run_round() { watch(@round, event) }
  }

  proof @idle_nodes_await_nothing()
}

proof fn Simulation.idle_nodes_await_nothing(self) {
  require @is_quiet()
  claim @state().is_quiet()

  // Each account has a node, which would have a timer for any answer that it awaited.
  prove every id, holder in @state().accounts {
    @nodes[@hosts[id]].is_idle()
      and @nodes[@hosts[id]].is_caught_up(@gate)
      and holder.is_at_rest()
      and every peer in 0..@hosts.size { not holder.awaits(peer) }
  }
}

// An idle node remembers nothing outside its accounts, so the nodes can be made afresh.
fn Simulation.begin_stage(edit self, roster: Roster, stage: Stage) {
  proved require if stage is :recalling(_) { @state().is_settled() } else { @state().is_quiet() }

  if stage is :recalling(kind) {
    @gate.whole().begin_recall(roster, kind)
  } else {
    @gate.whole().revise(roster, stage)
  }

  (@nodes, @hosts) = nodes_for(@gate.whole().roster)
  @has_started = false
  @next_cutoff_search = 0
}

fn Simulation.is_finished(self) -> Bool { not @can_crash() and @is_quiet() }

fn Simulation.is_quiet(self) -> Bool {
  @state().in_flight.is_empty() and @nodes.all(node => node.is_idle())
}

fn Simulation.can_crash(self) -> Bool { @crashes_left > 0 and not @nodes.is_empty() }

fn Simulation.run_round(edit self) -> List<Event> {
  var events = List<Event>()
  @round += 1
  @maybe_announce_a_cutoff(edit events)
  if not @has_started {
    @has_started = true
    for edit node in @nodes { node.start(edit @gate, edit events) }
  } else {
    sent_earlier = @state().in_flight.size
    @restart_some_nodes(edit events)
    @maybe_crash_a_node(edit events)

    // Going backward skips this round's new statements, even those that a discard moves.
    for at in reverse 0..sent_earlier { @carry(at, edit events) }
  }

  if @round % (trips_before_reminder * @faults.delay) == 0 {
    for edit node in @nodes { node.remind(edit @gate, edit events) }
  }

  for event in events { @totals.add(event) }
  events
}

// Looking for one visits every account, so it's done only once for that many messages. It also
// waits until no node is down, since all have to hear of it together.
fn Simulation.maybe_announce_a_cutoff(edit self, edit events: List<Event>) {
  if @totals.posted < @next_cutoff_search or not @down.is_empty() { return }
  @next_cutoff_search = @totals.posted + @hosts.size
  cutoff = @state().find_cutoff() else return
  @gate.whole().announce_cutoff(cutoff)
  events.push(:cutoff(cutoff))
}

fn Simulation.maybe_crash_a_node(edit self, edit events: List<Event>) {
  if not (@can_crash() and @one_in(mean_rounds_between_crashes)) { return }
  at = @rng.below(@nodes.size)
  if not @nodes[at].is_up { return }
  @nodes[at].crash()
  @down.push(at)
  @crashes_left -= 1
  events.push(:crashed(@nodes[at].community))
}

fn Simulation.restart_some_nodes(edit self, edit events: List<Event>) {
  for at in replace(edit @down, []) {
    if @one_in(mean_rounds_down) {
      events.push(:restarted(@nodes[at].community))
      @nodes[at].start(edit @gate, edit events)
    } else {
      @down.push(at)
    }
  }
}

// Decides what becomes of one statement in this round. One between two accounts of the same node
// doesn't cross the network, and only a crash can lose it.
fn Simulation.carry(edit self, at: Size, edit events: List<Event>) {
  statement = @state().in_flight[at]
  host = @hosts[statement.to]
  is_remote = host != @hosts[statement.from]
  if is_remote and not @one_in(@faults.delay) { return }

  if not @nodes[host].is_up or (is_remote and @happens(@faults.loss)) {
    events.push(:lost(statement.from, statement.to))
    @gate.whole().discard(at)
    return
  }

  @nodes[host].receive(edit @gate, at, edit events)
  if is_remote and @happens(@faults.duplicates) {
    events.push(:duplicated(statement.from, statement.to))
  } else {
    @gate.whole().discard(at)
  }
}

fn Simulation.one_in(edit self, count: Int) -> Bool { @rng.below(count) == 0 }

fn Simulation.happens(edit self, chance: Percent) -> Bool { @rng.below(100) < chance }
