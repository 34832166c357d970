import ./helpers { Shape, most_recognizable, random_faults, random_roster, settle }
import ./roster_file

// The numbers in the first line that begins with `start`.
fn numbers_in(text: Str, start: Str) -> List<Int> {
  line = text.lines().first_where(one => one.starts_with(start)) else panic("no such line")
  line.replace(",", "").words().filter_map(word => word.to_int())
}

test "the printed units add up, and agree with the printed chains" (shape: Shape, seed: Int) {
  given = random_roster(shape, seed)
  text = outcome(settle(given, random_faults(seed)))
  (supplied, best) = (given.members.sum(member => member.supply), most_recognizable(given))
  expect numbers_in(text, "Units:") == [supplied, best, supplied - best]
  expect numbers_in(text, "Recognized") == [best, given.members.count(member => member.supply == 0)]

  (first_section, _) = text.cut_text("\n\n")
  expect first_section.lines().size == 1 + best
}

test "each kind of event has its line in the trace" {
  given = roster_file.parse("editor ada@en\neditor bob@de")
  events: List<Event> = [
    :posted(0, 1, :push(3)),
    :posted(1, 0, :give_back(2)),
    :posted(1, 0, :refuse(1)),
    :posted(1, 0, :confirm),
    :posted(0, 1, :repeat),
    :lost(0, 1),
    :duplicated(1, 0),
    :recognized(1),
    :crashed("de"),
    :restarted("de"),
    :step_begins("march"),
    :posted(0, 1, :recall(2)),
    :unrecognized(1),
    :written_off(1, 0, 4),
    :cutoff(:nobody_in_need),
    :cutoff(:empty_height(3)),
  ]
  expect events.map(event => trace_line(given, 7, event)).join("") == """
    round 7: ada@en pushes 3 to bob@de
    round 7: bob@de returns 2 to ada@en
    round 7: bob@de refuses 1 from ada@en
    round 7: bob@de confirms to ada@en
    round 7: ada@en repeats itself to bob@de
    round 7: a message is lost: ada@en -> bob@de
    round 7: a message is duplicated: bob@de -> ada@en
    round 7: bob@de is recognized
    round 7: node de crashes
    round 7: node de restarts
    round 7: step march begins
    round 7: ada@en recalls 2 from bob@de
    round 7: bob@de loses recognition
    round 7: a debt of 4 that went around a ring is written off: bob@de -> ada@en
    round 7: the nodes are told that nobody is in need
    round 7: the nodes are told that no account is at height 3

    """
}

test "every bottleneck is printed, with all of its limits" {
  given = roster_file.parse("""
    founder ada@en 9
    endorse ada@en bob@de 1
    endorse ada@en cyd@fr 1
    endorse bob@de dov@es 9
    endorse cyd@fr dov@es 9

    founder eve@en 1
    founder fay@de 1
    endorse eve@en gus@fr 9
    endorse fay@de gus@fr 9
    endorse gus@fr hal@es 9
    endorse hal@es ivy@ja 9
    """)
  sections = outcome(settle(given, random_faults(each(0..5)))).split_text("\n\n").list()
  expect sections.size == 4
  expect sections[1] == """
    Bottleneck: 2 units for 3 editors
      full endorsement: ada@en -> bob@de, capacity 1
      full endorsement: ada@en -> cyd@fr, capacity 1
      recognized: bob@de, cyd@fr
      excluded: dov@es
    """
  expect sections[2] == """
    Bottleneck: 2 units for 3 editors
      spent founder: eve@en, supply 1
      spent founder: fay@de, supply 1
      recognized: gus@fr, hal@es
      excluded: ivy@ja
    """
}
