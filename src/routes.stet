// Why the heights leave nobody out: once the nodes are at rest, some height has no account. Every
// spare unit is above it, every excluded editor is below it, and no route can step across it.
part of guarantees

// Once the nodes have settled, a founder's spare unit has no route to an excluded editor, whether
// by endorsements that aren't full or by sending other units back.
pub proof fn no_spare_unit_can_reach_the_excluded(state: Federation, route: [Int]) {
  require state.is_settled(), route.size > 0, has_spare_unit(state, route[0])
  require every at in 1..route.size { can_carry_more(state, route[at - 1], route[at]) }
  claim not is_excluded(state, route[route.size - 1])

  if is_excluded(state, route[route.size - 1]) {
    empty_height_divides_spare_from_excluded(state, route[route.size - 1])
    prove exists(state, route[0]) and everyone(state)[route[0]] == route[0]
    stays_above_empty_height(state, route, route.size - 1)
  }
}

// The excluded editors are all in a group that has no spare unit, and that no more can enter.
pub proof fn excluded_side_is_closed(state: Federation) {
  require state.is_at_rest(), supplies_suffice(state)
  claim every id in everyone(state) {
    if is_on_excluded_side(state, id) {
      not has_spare_unit(state, id)
    } else {
      not is_excluded(state, id)
    }
  }

  claim every from in everyone(state) {
    every to in everyone(state) {
      is_on_excluded_side(state, from)
        or not is_on_excluded_side(state, to)
        or not can_carry_more(state, from, to)
    }
  }

  if everyone(state).first_where(id => is_excluded(state, id)) is some(excluded) {
    empty_height_divides_spare_from_excluded(state, excluded)
    prove every from in everyone(state) {
      every to in everyone(state) {
        if height(state, from) > empty_height(state) and can_carry_more(state, from, to) {
          height(state, to) > empty_height(state)
        }
      }
    } by {
      no_hop_crosses_empty_height(state, from, to)
    }
  }
}

// True of the accounts below the empty height, if anyone is excluded.
pub spec fn is_on_excluded_side(state: Federation, id: Int) -> Bool {
  opaque

  everyone(state).any(other => is_excluded(state, other))
    and height(state, id) < empty_height(state)
}

// True if the founders supply enough between them, though one may be overdrawn.
pub spec fn supplies_suffice(state: Federation) -> Bool {
  state.is_solvent()
    or everyone(state).count(id => is_recognized(state, id))
      <= everyone(state).sum(id => supply(state, id))
}

// If a step settles, they did so in its earlier stages too.
pub proof fn supplies_sufficed(earlier: Federation, settled: Federation) {
  require settled.is_settled(), identical(earlier.roster, settled.roster)
  require every id, holder in earlier.accounts {
    not holder.is_recognized() or settled.accounts[id].is_recognized()
  }

  claim supplies_suffice(earlier)

  all_units_are_held(settled)
  sum_le(everyone(settled), id => Int(is_recognized(earlier, id)), id => held(settled, id))
  sum_same(everyone(settled), id => supply(earlier, id), id => supply(settled, id))
}

spec fn has_spare_unit(state: Federation, id: Int) -> Bool {
  supply(state, id) > 0 and held(state, id) > 0
}

// Nobody is waiting once the nodes have settled.
pub spec fn is_waiting(state: Federation, id: Int) -> Bool {
  exists(state, id) and state.accounts[id].is_waiting
}

spec fn is_excluded(state: Federation, id: Int) -> Bool {
  exists(state, id)
    and supply(state, id) == 0
    and not is_recognized(state, id)
    and not is_waiting(state, id)
}

spec fn can_carry_more(state: Federation, from: Int, to: Int) -> Bool {
  not is_waiting(state, to)
    and (carried(state, from, to) < capacity(state, from, to) or carried(state, to, from) > 0)
}

// The steps of their proofs.

// An editor who's waiting takes no part, and so fills no level.
spec fn height(state: Federation, id: Int) -> Int {
  if is_waiting(state, id) { -1 } else if exists(state, id) { state.accounts[id].height } else { 0 }
}

spec fn is_occupied(state: Federation, level: Int) -> Bool {
  any id in everyone(state) { height(state, id) == level }
}

// The lowest height that no account has.
spec fn empty_height(state: Federation) -> Int {
  opaque

  claim result >= 0
  claim every level in 0..result { is_occupied(state, level) }
  claim result > state.accounts.size + 1 or not is_occupied(state, result)

  limit = state.accounts.size + 2
  range_list(0, limit).find_where(level => not is_occupied(state, level)) else limit
}

proof fn empty_height_divides_spare_from_excluded(state: Federation, excluded: Int) {
  require state.is_at_rest(), supplies_suffice(state), is_excluded(state, excluded)
  claim not is_occupied(state, empty_height(state))
  claim every id in everyone(state) {
    not is_excluded(state, id) or height(state, id) < empty_height(state)
  }

  claim every id in everyone(state) {
    not has_spare_unit(state, id) or height(state, id) > empty_height(state)
  }

  levels_need_accounts(state, empty_height(state))
  prove every id in everyone(state) {
    if has_spare_unit(state, id) { height(state, id) > empty_height(state) }
  } by {
    spare_units_wait_at_ceiling(state, id)
    ceiling_is_above_empty_height(state, id, excluded)
  }
}

proof fn stays_above_empty_height(state: Federation, route: [Int], at: Int) {
  require state.is_at_rest(), not is_occupied(state, empty_height(state))
  require 0 <= at < route.size, height(state, route[0]) > empty_height(state)
  require every step in 1..route.size { can_carry_more(state, route[step - 1], route[step]) }
  claim height(state, route[at]) > empty_height(state)
  decreases at

  if at > 0 {
    stays_above_empty_height(state, route, at - 1)
    no_hop_crosses_empty_height(state, route[at - 1], route[at])
  }
}

proof fn no_hop_crosses_empty_height(state: Federation, from: Int, to: Int) {
  require state.is_at_rest(), not is_occupied(state, empty_height(state))
  require height(state, from) > empty_height(state), can_carry_more(state, from, to)
  claim height(state, to) > empty_height(state)

  prove exists(state, from) and exists(state, to)
  prove state.link(from, to).room() > 0

  // It's at most a step down, and can't land on the empty height.
  prove height(state, from) <= height(state, to) + 1
  prove everyone(state)[to] == to and is_occupied(state, height(state, to))
}

// A founder below the ceiling keeps units only after giving out one for every account, which is
// more than the editors can hold.
proof fn spare_units_wait_at_ceiling(state: Federation, founder: Int) {
  require state.is_at_rest(), has_spare_unit(state, founder)
  claim state.accounts[founder].height >= state.accounts[founder].ceiling

  spec all = everyone(state)
  all_units_are_held(state)
  sum_differs_at(
    all,
    founder,
    id => held(state, id),
    id => if id == founder { supply(state, id) + 1 } else { held(state, id) },
  )
  sum_le(
    all,
    id => if id == founder { supply(state, id) + 1 } else { held(state, id) },
    id => supply(state, id) + 1,
  )
}

// There are too few accounts to fill every height up to the ceiling.
proof fn ceiling_is_above_empty_height(state: Federation, founder: Int, excluded: Int) {
  require state.is_at_rest(), has_spare_unit(state, founder), is_excluded(state, excluded)
  require supplies_suffice(state), state.accounts[founder].height >= state.accounts[founder].ceiling
  claim empty_height(state) <= height(state, founder)

  if empty_height(state) > height(state, founder) {
    levels_need_accounts(state, height(state, founder) + 1)
    few_accounts_rise(state, founder, height(state, founder) + 1)
    prove height(state, excluded) == 0
    prove raised_count(state, height(state, founder) + 1) < state.accounts.size

    // Yet the ceiling is at least one of those two bounds.
    prove account.is_high_enough(state.roster, state.accounts[founder].ceiling)
  }
}

// How many accounts are above the bottom and below this height.
spec fn raised_count(state: Federation, limit: Int) -> Int {
  everyone(state).count(id => 0 < height(state, id) < limit)
}

proof fn levels_need_accounts(state: Federation, limit: Int) {
  require limit >= 0, every level in 0..limit { is_occupied(state, level) }
  claim raised_count(state, limit) >= limit - 1
  decreases limit

  if limit > 1 { levels_need_accounts(state, limit - 1) }
}

// Only founders and recognized editors rise, and a founder's spare unit recognizes nobody.
proof fn few_accounts_rise(state: Federation, founder: Int, limit: Int) {
  require state.is_at_rest(), supplies_suffice(state), has_spare_unit(state, founder)
  claim raised_count(state, limit)
    < state.roster.members.count(member => member.supply > 0)
      + state.roster.members.sum(member => member.supply)

  spec all = everyone(state)
  all_units_are_held(state)
  if all.first_where(id => held(state, id) < 0) is some(overdrawn) {
    // Then the spare unit may be needed, but the overdrawn founder is at the bottom.
    sums.sum_less(
      all,
      overdrawn,
      id => Int(0 < height(state, id) < limit),
      id => Int(supply(state, id) > 0) + Int(is_recognized(state, id)),
    )
  } else {
    sums.sum_less(
      all,
      founder,
      id => Int(0 < height(state, id) < limit),
      id => Int(supply(state, id) > 0) + held(state, id),
    )
  }

  prove raised_count(state, limit)
    < all.count(id => supply(state, id) > 0) + all.sum(id => held(state, id))
  prove all.sum(id => supply(state, id)) == state.roster.members.sum(member => member.supply)
  prove all.count(id => supply(state, id) > 0)
    == state.roster.members.count(member => member.supply > 0)
}
