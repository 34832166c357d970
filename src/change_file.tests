import random
import ./roster { Step }
import ./roster_file { BadLine, Problem, parse, parse_changes }

fn changes_to_pair(text: [u8]) -> List<Step> {
  parse_changes(parse("founder a@x 2\nendorse a@x björn@x 1"), text)
}

test "reads steps, with accounts joining at their first mention" {
  steps = changes_to_pair("""
    \u{feff}# A comment may come first.
    step 2027-01\r
    endorse c@y d@y 3  # two newcomers\rwithdraw a@x björn@x
    founder a@x 3
    editor björn@x
    editor c@y
    step quiet
    step quiet
    editor e@z
    endorse a@x björn@x 2
    withdraw c@y d@y
    founder a@x {1 << 56}
    """)
  expect steps == [
    Step {
      name: "2027-01",
      changes: [
        :join("c", "y"),
        :join("d", "y"),
        :endorse(2, 3, 3),
        :withdraw(0, 1),
        :supply(0, 3),
      ],
    },
    Step { name: "quiet" },
    Step {
      name: "quiet",
      changes: [:join("e", "z"), :endorse(0, 1, 2), :withdraw(2, 3), :supply(0, 1 << 56)],
    },
  ]
}

expect changes_to_pair("").is_empty()
expect changes_to_pair(['\n', 0xff]) fails BadLine { number: 2, problem: :not_utf8 }

test "a change before the first step is refused" {
  line = each("editor a@x", "founder a@x 3", "endorse a@x c@x 1", "withdraw a@x björn@x")
  expect changes_to_pair("\n{line}\nstep one") fails BadLine { number: 2, problem: :no_step }
}

// The mistake is in the last of the lines.
fn expect_refused_change(lines: Str, problem: Problem) {
  number = 1 + lines.lines().size
  expect changes_to_pair("step one\n{lines}") fails BadLine { number, problem }
}

test "a line that isn't a change is refused" {
  line = each("step", "step two words", "withdraw a@x björn@x 1", "endorse a@x c@x", "vouch")
  expect_refused_change(line, :unknown_change)
}

test "a change that a roster would refuse is refused" {
  expect_refused_change("step a\u{1b}b", :bad_step_name)
  expect_refused_change(each("editor c", "withdraw a@x @x"), :bad_account)
  expect_refused_change("editor bjo\u{308}rn@x", :look_alike)
  expect_refused_change("editor c@x\nstep two\neditor c@x\u{200b}", :look_alike)
  expect_refused_change("{each("endorse a@x c@x", "founder a@x")} {each(0, 1 << 57)}", :bad_units)
  expect_refused_change("endorse a@x a@x 1", :self_endorsement)
}

test "only an endorsement that stands can be withdrawn" {
  lines = each(
    "withdraw björn@x a@x",
    "withdraw a@x c@x",
    "withdraw a@x björn@x\nstep two\nwithdraw a@x björn@x",
  )
  expect_refused_change(lines, :not_standing)
}

test "a step changes an endorsement or a founder only once" {
  changes: List<Text> = ["endorse a@x björn@x 2", "withdraw a@x björn@x"]
  expect_refused_change("{each(changes)}\n{each(changes)}", :changed_twice)
  expect_refused_change("founder a@x 3\nfounder a@x 4", :changed_twice)
}

test "a founder line has to change a founder's supply" {
  expect_refused_change(each("founder björn@x 5", "founder c@x 5"), :not_a_founder)
  expect_refused_change(
    each("founder a@x 2", "founder a@x 1\nstep two\nfounder a@x 1"),
    :same_supply,
  )
}

test "a lowering starts from the supply that stands, and keeps its line" {
  steps = changes_to_pair("step a\nfounder a@x 1\nstep b\nfounder a@x 4\nstep c\n\nfounder a@x 3")
  expect steps == [
    Step { name: "a", changes: [:supply(0, 1)], lowerings: Map.of_pairs([(0, 2)]) },
    Step { name: "b", changes: [:supply(0, 4)] },
    Step { name: "c", changes: [:supply(0, 3)], lowerings: Map.of_pairs([(0, 7)]) },
  ]
}

test "raises can't take the whole supply past its limit" {
  given = parse("founder a@x 1\nfounder b@x 1")
  fitting = "step one\nfounder a@x {(1 << 56) - 2}\nfounder b@x 2"
  expect parse_changes(given, fitting).size == 1
  expect parse_changes(given, "{fitting}\nstep two\nfounder b@x 3") fails BadLine {
    number: 5,
    problem: :too_much_supply,
  }
}

test "the limit on the whole supply holds once a step's lines have all taken effect" {
  given = parse("founder a@x {(1 << 56) - 1}\nfounder b@x 1")
  (raise, lower) = ("founder b@x {(1 << 56) - 1}", "founder a@x 1")
  expect parse_changes(given, "step one\n{raise}\n{lower}").size == 1
  expect parse_changes(given, "step one\n{lower}\n{raise}").size == 1

  rest = each("founder a@x 2", "step two\nfounder a@x 1")
  expect parse_changes(given, "step one\n{raise}\n{rest}") fails BadLine {
    number: 2,
    problem: :too_much_supply,
  }
}

test "many huge raises in one step are refused at the first" {
  given = parse(List.filled_by(200, id => "founder u{id}@x 1\n").join(""))
  raises = List.filled_by(200, id => "founder u{id}@x {1 << 56}\n").join("")
  expect parse_changes(given, "step one\n{raises}") fails BadLine {
    number: 2,
    problem: :too_much_supply,
  }
}

// Says that one of five accounts endorses another, or that it's an editor if the two are the same.
data Mention { from: Int, to: Int }

fn Mention.line(self) -> Text {
  if @from == @to { "editor u{@from}@x\n" } else { "endorse u{@from}@x u{@to}@x 1\n" }
}

test "an endorser is known from earlier, or by any line of its step, in any order" (seed: Int) {
  var rng = random.new(seed), text = "", known = Set.of([0]), refused_lines = List<Int>()
  for _ in 0..3 {
    text += "step next\n"
    var mentions = List<Mention>()
    for _ in 0..rng.below(7) {
      mentions.push_unique(Mention { from: rng.below(5), to: rng.below(5) })
    }

    known.extend(mentions.map(mention => mention.to))
    for mention in mentions {
      text += mention.line()
      if not known.has(mention.from) { refused_lines.push(text.count("\n")) }
    }
  }

  var refusal: BadLine? = none
  _ = parse_changes(parse("editor u0@x"), text) catch bad { refusal = bad }
  expect refusal
    == refused_lines.first().map(number => BadLine { number, problem: :unknown_endorser })
}

test "of an unknown endorser and too much supply, the earlier line is named" {
  given = parse("founder a@x 1\nfounder b@x 1")
  (endorse, raise) = ("endorse c@x a@x 1", "founder a@x {1 << 56}")
  (lines, problem) = each(
    ("{endorse}\n{raise}", Problem.unknown_endorser),
    ("{raise}\n{endorse}", Problem.too_much_supply),
  )
  expect parse_changes(given, "step one\n{lines}") fails BadLine { number: 2, problem }
}
