import random
import unicode
import ./helpers { Shape, random_roster }

test "reads founders, editors and endorsements in any order" {
  roster = parse(
    "\u{feff}endorse ada@en björn@sv 2  # met in person\r\n\nfounder ada@en 5\n\teditor ada@sv"
  )
  expect roster.members.size == 3
  expect [0, 1, 2].map(id => roster.address(id)) == ["ada@en", "björn@sv", "ada@sv"]
  expect roster.members.map(member => member.supply) == [5, 0, 0]
  expect roster.capacity(0, 1) == 2 and roster.capacity(1, 0) == 0
}

expect parse("# nothing\n").members.is_empty()
expect parse(['\n', 0xff]) fails BadLine { number: 2, problem: :not_utf8 }
expect parse("founder a@x {1 << 56}").total_supply() == 1 << 56

fn expect_refusal(line: Str, problem: Problem) {
  expect parse("founder a@x 1\nendorse a@x b@x 1\n{line}") fails BadLine { number: 3, problem }
}

test "a mistake is reported with its line" {
  expect_refusal(each("vouch a@x b@x 1", "founder c@x", "editor c@x 1"), :unknown_line)
  expect_refusal(
    "editor {each("c", "@x", "c@", "c@x@y", "c\u{1b}@x", "c@\u{202e}x")}",
    :bad_account,
  )
  expect_refusal("founder c@x {1 << 56}", :too_much_supply)
  expect_refusal("founder a@x 2", :repeated_founder)
  expect_refusal("endorse a@x b@x 2", :repeated_endorsement)
  expect_refusal("endorse b@x b@x 2", :self_endorsement)
}

test "units are whole, positive and in range" {
  units = each("0", "-1", "1.5", "many", "72057594037927937", "99999999999999999999")
  expect_refusal("founder c@x {units}", :bad_units)
  expect_refusal("endorse b@x a@x {units}", :bad_units)
}

test "a no-break space after an account isn't part of it" {
  expect parse("founder ada@en 2\nendorse ada@en bob@de 2\nendorse bob@de\u{a0} cyd@fr 1")
    == parse("founder ada@en 2\nendorse ada@en bob@de 2\nendorse bob@de cyd@fr 1")
}

test "an account that only looks like an earlier one is refused" {
  twin = each("bjo\u{308}rn@sv", "björn@sv\u{200b}")
  expect parse(
    "founder ada@en 2\nendorse ada@en björn@sv 2\nendorse {twin} cyd@fr 1"
  ) fails BadLine { number: 3, problem: :look_alike }
}

// Every character that has this Unicode property, or is in this category.
fn chars_with(name: Str) -> List<Char> {
  ranges =
    unicode.property_ranges(name) else unicode.category_ranges(name) else panic("no such name")
  var found = List<Char>()
  for ends in ranges.chunks(2) {
    for code in ends[0]..=ends[1] { found.push(Char.of(u32(code)) else panic("not a character")) }
  }

  found
}

test "the kind of space around words makes no difference" (shape: Shape, seed: Int) {
  given = random_roster(shape, seed)
  for space in chars_with("White_Space").filter(c => c is not '\n' | '\r') {
    spaced = format(given).replace(" ", "{space}").replace("\n", "{space}\n{space}")
    expect parse(spaced) == given
  }
}

// Persian needs the invisible non-joiner in the last of these.
const addresses: List<Text> = ["ada@en", "björn@sv", "Nguyễn@vi", "한글@ko", "علی\u{200c}رضا@fa"]

test "an account keeps its spelling, and no other in the file may print the same" {
  address = each(addresses)
  letters = address.char_list()
  var twins: List<Text> = [unicode.nfd(address)]
  blanks = "\u{2800}\u{16fe4}\u{1d159}".char_list()
  invisible = chars_with("Default_Ignorable_Code_Point") + chars_with("Cf") + blanks
  for hidden in invisible.filter(c => not c.is_unsafe_to_print()) {
    at = Int(hidden) % (letters.size + 1)
    twins.push((letters[..at] + [hidden] + letters[at..]).map(c => "{c}").join(""))
  }

  for twin in twins.filter(one => one != address) {
    expect format(parse("editor {twin}\neditor {twin}")) == "editor {twin}\n"
    expect parse("editor {address}\neditor {twin}") fails BadLine {
      number: 2,
      problem: :look_alike,
    }

    expect parse("editor {twin}\neditor {address}") fails BadLine {
      number: 2,
      problem: :look_alike,
    }

    expect parse_changes(parse("editor {address}"), "step one\neditor {twin}") fails BadLine {
      number: 2,
      problem: :look_alike,
    }
  }
}

expect parse("editor ada@en\neditor Ada@en\neditor adá@en").members.size == 3

test "a comment ends at a carriage return" {
  expect parse("# Founders\rfounder ada@en 2\rendorse ada@en bob@de 1\r")
    == parse("founder ada@en 2\nendorse ada@en bob@de 1")
}

test "line endings and comments change neither the roster nor the line of a mistake" (
  shape: Shape,
  seed: Int,
) {
  given = random_roster(shape, seed)
  lines = format(given).lines()
  var rng = random.new(seed), text = ""
  for line in lines {
    text += line + ["", " # note"][rng.below(2)] + ["\n", "\r\n", "\r"][rng.below(3)]
  }

  expect parse(text) == given
  expect parse(text + "oops") fails BadLine { number: lines.size + 1, problem: :unknown_line }
}

fn changes_to_pair(text: [u8]) -> List<Step> {
  parse_changes(parse("founder a@x 2\nendorse a@x björn@x 1"), text)
}

test "reads steps, with accounts joining at their first mention" {
  steps = changes_to_pair("""
    \u{feff}# A comment may come first.
    step 2027-01\r
    endorse c@y d@y 3  # two newcomers\rwithdraw a@x björn@x
    founder a@x 3
    editor björn@x
    editor c@y
    step quiet
    step quiet
    editor e@z
    endorse a@x björn@x 2
    withdraw c@y d@y
    founder a@x {1 << 56}
    """)
  expect steps == [
    Step {
      name: "2027-01",
      changes: [
        :join("c", "y"),
        :join("d", "y"),
        :endorse(2, 3, 3),
        :withdraw(0, 1),
        :supply(0, 3),
      ],
    },
    Step { name: "quiet" },
    Step {
      name: "quiet",
      changes: [:join("e", "z"), :endorse(0, 1, 2), :withdraw(2, 3), :supply(0, 1 << 56)],
    },
  ]
}

expect changes_to_pair("").is_empty()
expect changes_to_pair(['\n', 0xff]) fails BadLine { number: 2, problem: :not_utf8 }

test "a change before the first step is refused" {
  line = each("editor a@x", "founder a@x 3", "endorse a@x c@x 1", "withdraw a@x björn@x")
  expect changes_to_pair("\n{line}\nstep one") fails BadLine { number: 2, problem: :no_step }
}

// The mistake is in the last of the lines.
fn expect_refused_change(lines: Str, problem: Problem) {
  number = 1 + lines.lines().size
  expect changes_to_pair("step one\n{lines}") fails BadLine { number, problem }
}

test "a line that isn't a change is refused" {
  line = each("step", "step two words", "withdraw a@x björn@x 1", "endorse a@x c@x", "vouch")
  expect_refused_change(line, :unknown_change)
}

test "a change that a roster would refuse is refused" {
  expect_refused_change("step a\u{1b}b", :bad_step_name)
  expect_refused_change(each("editor c", "withdraw a@x @x"), :bad_account)
  expect_refused_change("editor bjo\u{308}rn@x", :look_alike)
  expect_refused_change("editor c@x\nstep two\neditor c@x\u{200b}", :look_alike)
  expect_refused_change("{each("endorse a@x c@x", "founder a@x")} {each(0, 1 << 57)}", :bad_units)
  expect_refused_change("endorse a@x a@x 1", :self_endorsement)
}

test "only an endorsement that stands can be withdrawn" {
  lines = each(
    "withdraw björn@x a@x",
    "withdraw a@x c@x",
    "withdraw a@x björn@x\nstep two\nwithdraw a@x björn@x",
  )
  expect_refused_change(lines, :not_standing)
}

test "a step changes an endorsement or a founder only once" {
  changes: List<Text> = ["endorse a@x björn@x 2", "withdraw a@x björn@x"]
  expect_refused_change("{each(changes)}\n{each(changes)}", :changed_twice)
  expect_refused_change("founder a@x 3\nfounder a@x 4", :changed_twice)
}

test "a founder line has to change a founder's supply" {
  expect_refused_change(each("founder björn@x 5", "founder c@x 5"), :not_a_founder)
  expect_refused_change(
    each("founder a@x 2", "founder a@x 1\nstep two\nfounder a@x 1"),
    :same_supply,
  )
}

test "a lowering starts from the supply that stands, and keeps its line" {
  steps = changes_to_pair("step a\nfounder a@x 1\nstep b\nfounder a@x 4\nstep c\n\nfounder a@x 3")
  expect steps == [
    Step { name: "a", changes: [:supply(0, 1)], lowerings: Map.of_pairs([(0, 2)]) },
    Step { name: "b", changes: [:supply(0, 4)] },
    Step { name: "c", changes: [:supply(0, 3)], lowerings: Map.of_pairs([(0, 7)]) },
  ]
}

test "raises can't take the whole supply past its limit" {
  given = parse("founder a@x 1\nfounder b@x 1")
  fitting = "step one\nfounder a@x {(1 << 56) - 2}\nfounder b@x 2"
  expect parse_changes(given, fitting).size == 1
  expect parse_changes(given, "{fitting}\nstep two\nfounder b@x 3") fails BadLine {
    number: 5,
    problem: :too_much_supply,
  }
}

test "the limit on the whole supply holds once a step's lines have all taken effect" {
  given = parse("founder a@x {(1 << 56) - 1}\nfounder b@x 1")
  (raise, lower) = ("founder b@x {(1 << 56) - 1}", "founder a@x 1")
  expect parse_changes(given, "step one\n{raise}\n{lower}").size == 1
  expect parse_changes(given, "step one\n{lower}\n{raise}").size == 1

  rest = each("founder a@x 2", "step two\nfounder a@x 1")
  expect parse_changes(given, "step one\n{raise}\n{rest}") fails BadLine {
    number: 2,
    problem: :too_much_supply,
  }
}

test "many huge raises in one step are refused at the first" {
  given = parse(List.filled_by(200, id => "founder u{id}@x 1\n").join(""))
  raises = List.filled_by(200, id => "founder u{id}@x {1 << 56}\n").join("")
  expect parse_changes(given, "step one\n{raises}") fails BadLine {
    number: 2,
    problem: :too_much_supply,
  }
}

// Says that one of five accounts endorses another, or that it's an editor if the two are the same.
data Mention { from: Int, to: Int }

fn Mention.line(self) -> Text {
  if @from == @to { "editor u{@from}@x\n" } else { "endorse u{@from}@x u{@to}@x 1\n" }
}

test "an endorser is known from earlier, or by any line of its step, in any order" (seed: Int) {
  var rng = random.new(seed), text = "", known = Set.of([0]), refused_lines = List<Int>()
  for _ in 0..3 {
    text += "step next\n"
    var mentions = List<Mention>()
    for _ in 0..rng.below(7) {
      mentions.push_unique(Mention { from: rng.below(5), to: rng.below(5) })
    }

    known.extend(mentions.map(mention => mention.to))
    for mention in mentions {
      text += mention.line()
      if not known.has(mention.from) { refused_lines.push(text.count("\n")) }
    }
  }

  var refusal: BadLine? = none
  _ = parse_changes(parse("editor u0@x"), text) catch bad { refusal = bad }
  expect refusal
    == refused_lines.first().map(number => BadLine { number, problem: :unknown_endorser })
}

test "of an unknown endorser and too much supply, the earlier line is named" {
  given = parse("founder a@x 1\nfounder b@x 1")
  (endorse, raise) = ("endorse c@x a@x 1", "founder a@x {1 << 56}")
  (lines, problem) = each(
    ("{endorse}\n{raise}", Problem.unknown_endorser),
    ("{raise}\n{endorse}", Problem.too_much_supply),
  )
  expect parse_changes(given, "step one\n{lines}") fails BadLine { number: 2, problem }
}
