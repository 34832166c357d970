// Whose recognition a step puts at risk. It's only for proofs: no node knows this.
part of federation

// True if an endorsement that `next` withdraws or lowers is carrying units, and leads to the
// account directly or by others that are carrying units.
pub spec fn Federation.is_downstream(self, next: Roster, id: Int) -> Bool {
  opaque

  any hops: Hops { hops.count >= 0 and @is_downstream_by(next, id, hops.count) }
}

spec data Hops { count: Int }

spec fn Federation.is_downstream_by(self, next: Roster, id: Int, hops: Int) -> Bool {
  decreases hops

  0 <= id < @accounts.size and any from in 0..@accounts.size {
    @link(id, from).inflow() > 0
      and if hops <= 0 {
        from < next.members.size and next.capacity(from, id) < @roster.capacity(from, id)
      } else {
        @is_downstream_by(next, from, hops - 1)
      }
  }
}

proof fn Federation.risk_runs_downstream(self, next: Roster, from: Int, to: Int) {
  require @is_settled(), 0 <= from < @accounts.size, 0 <= to < @accounts.size
  require @accounts.size <= next.members.size, @link(from, to).inflow() < 0
  claim if next.capacity(from, to) < @link(from, to).capacity { @is_downstream(next, to) }
  claim if @is_downstream(next, from) { @is_downstream(next, to) }

  prove every hops: Hops {
    if hops.count >= 0 and @is_downstream_by(next, from, hops.count) { @is_downstream(next, to) }
  } by {
    @hops_lead_downstream(next, to, Hops { count: hops.count + 1 })
  }
}

proof fn Federation.hops_lead_downstream(self, next: Roster, id: Int, hops: Hops) {
  require hops.count >= 0, @is_downstream_by(next, id, hops.count)
  claim @is_downstream(next, id)
}

pub spec fn is_marked(marks: [Bool], id: Int) -> Bool { 0 <= id < marks.size and marks[id] }
