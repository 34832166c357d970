// Facts about sums that several proofs use.

pub proof fn sum_less(ids: [Int], at: Int, low: fn(Int) -> Int, high: fn(Int) -> Int) {
  require 0 <= at < ids.size, low(ids[at]) < high(ids[at]), every id in ids { low(id) <= high(id) }
  claim ids.sum(low) < ids.sum(high)
}

// If nothing flows into a group from outside, its members gain nothing overall.
pub proof fn closed_group_gains_nothing(
  ids: [Int],
  is_in: fn(Int) -> Bool,
  flow: fn(Int, Int) -> Int,
  gain: fn(Int) -> Int,
) {
  require every id in ids { gain(id) == ids.sum(peer => flow(peer, id) - flow(id, peer)) }
  require every from in ids {
    every to in ids {
      flow(from, to) >= 0 and (is_in(from) or not is_in(to) or flow(from, to) == 0)
    }
  }

  claim ids.sum(id => if is_in(id) { gain(id) } else { 0 }) <= 0

  sum_by_rows_or_columns(
    ids,
    ids,
    (from, to) => if is_in(from) { flow(from, to) } else { 0 },
    from => ids.sum(to => if is_in(from) { flow(from, to) } else { 0 }),
    to => ids.sum(from => if is_in(from) { flow(from, to) } else { 0 }),
  )
  prove every id in ids {
    (if is_in(id) { gain(id) } else { 0 })
      <= ids.sum(from => if is_in(from) { flow(from, id) } else { 0 })
        - ids.sum(to => if is_in(id) { flow(id, to) } else { 0 })
  }

  sum_le(
    ids,
    id => if is_in(id) { gain(id) } else { 0 },
    id => ids.sum(from => if is_in(from) { flow(from, id) } else { 0 })
      - ids.sum(to => if is_in(id) { flow(id, to) } else { 0 }),
  )
}
