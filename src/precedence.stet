// The editors who were recognized before a step come first.
part of chains

// True if at least as many keep recognition as could by chains through only founders and each
// other, within the supplies and capacities that stand after the step.
pub spec fn earlier_editors_come_first(before: Federation, after: Federation) -> Bool {
  opaque

  every rival: List<Recognition> {
    if is_routing(after.roster, rival) and passes_only_the_trusted(before, rival) {
      rival.size <= kept_count(before, after)
    }
  }
}

spec fn passes_only_the_trusted(state: Federation, listed: [Recognition]) -> Bool {
  every found in listed {
    every id in found.chain { is_trusted(state, id) }
  }
}

spec fn kept_count(before: Federation, after: Federation) -> Int {
  guarantees.everyone(after).count(id => is_recognized(before, id) and is_recognized(after, id))
}

// The restoring stage recognizes as many as it can while everyone else waits, and they stay so.
pub proof fn restoring_puts_them_first(
  before: Federation,
  restored: Federation,
  after: Federation,
) {
  require restored.is_at_rest(), after.is_settled(), identical(restored.roster, after.roster)
  require every id, holder in restored.accounts {
    not (is_trusted(before, id) and holder.is_waiting)
      and (not holder.is_recognized()
        or (is_recognized(before, id) and after.accounts[id].is_recognized()))
  }

  claim earlier_editors_come_first(before, after)

  guarantees.supplies_sufficed(restored, after)
  prove every rival: List<Recognition> {
    if is_routing(after.roster, rival) and passes_only_the_trusted(before, rival) {
      rival.size <= kept_count(before, after)
    }
  } by {
    no_routing_restores_more(restored, rival)
  }
}
