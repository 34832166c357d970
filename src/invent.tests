import ./helpers { most_recognizable, random_faults, settle }
import ./roster_file

type Few = Int where 1 <= it <= 12
type Crowd = Int where 0 <= it <= 20

test "a crowd of fakes gains no more than the careless endorsement carries" (
  seed: Int,
  fakes: Crowd,
  careless: Few,
) {
  given = invent(Plan { seed, editors: 6, fakes, careless })
  state = settle(given, random_faults(seed))
  admitted = given.ids().filter(id => state.accounts[id].is_recognized())
  expect admitted.count(id => given.members[id].name.starts_with("fake")) <= careless
  expect admitted.size == most_recognizable(given)
}

test "what's invented follows the plan, and reads back the same" (
  seed: Int,
  communities: Few,
  founders: Few,
  editors: Crowd,
  fakes: Crowd,
) {
  made = invent(Plan { seed, communities, founders, editors, fakes })
  expect made.members.size == founders + editors + fakes and made.founder_count() == founders
  expect Set.of(made.members.map(member => member.community)).size
    == min(communities, made.members.size)
  expect roster_file.parse(roster_file.format(made)) == made
}
