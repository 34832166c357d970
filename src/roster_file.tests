import random
import unicode
import ./helpers { Shape, random_roster }

test "reads founders, editors and endorsements in any order" {
  roster = parse(
    "\u{feff}endorse ada@en björn@sv 2  # met in person\r\n\nfounder ada@en 5\n\teditor ada@sv"
  )
  expect roster.members.size == 3
  expect [0, 1, 2].map(id => roster.address(id)) == ["ada@en", "björn@sv", "ada@sv"]
  expect roster.members.map(member => member.supply) == [5, 0, 0]
  expect roster.capacity(0, 1) == 2 and roster.capacity(1, 0) == 0
}

expect parse("# nothing\n").members.is_empty()
expect parse(['\n', 0xff]) fails BadLine { number: 2, problem: :not_utf8 }
expect parse("founder a@x {1 << 56}").total_supply() == 1 << 56

fn expect_refusal(line: Str, problem: Problem) {
  expect parse("founder a@x 1\nendorse a@x b@x 1\n{line}") fails BadLine { number: 3, problem }
}

test "a mistake is reported with its line" {
  expect_refusal(each("vouch a@x b@x 1", "founder c@x", "editor c@x 1"), :unknown_line)
  expect_refusal(
    "editor {each("c", "@x", "c@", "c@x@y", "c\u{1b}@x", "c@\u{202e}x")}",
    :bad_account,
  )
  expect_refusal("founder c@x {1 << 56}", :too_much_supply)
  expect_refusal("founder a@x 2", :repeated_founder)
  expect_refusal("endorse a@x b@x 2", :repeated_endorsement)
  expect_refusal("endorse b@x b@x 2", :self_endorsement)
}

test "units are whole, positive and in range" {
  units = each("0", "-1", "1.5", "many", "72057594037927937", "99999999999999999999")
  expect_refusal("founder c@x {units}", :bad_units)
  expect_refusal("endorse b@x a@x {units}", :bad_units)
}

test "a no-break space after an account isn't part of it" {
  expect parse("founder ada@en 2\nendorse ada@en bob@de 2\nendorse bob@de\u{a0} cyd@fr 1")
    == parse("founder ada@en 2\nendorse ada@en bob@de 2\nendorse bob@de cyd@fr 1")
}

test "an account that only looks like an earlier one is refused" {
  twin = each("bjo\u{308}rn@sv", "björn@sv\u{200b}")
  expect parse(
    "founder ada@en 2\nendorse ada@en björn@sv 2\nendorse {twin} cyd@fr 1"
  ) fails BadLine { number: 3, problem: :look_alike }
}

// Every character that has this Unicode property, or is in this category.
fn chars_with(name: Str) -> List<Char> {
  ranges =
    unicode.property_ranges(name) else unicode.category_ranges(name) else panic("no such name")
  var found = List<Char>()
  for ends in ranges.chunks(2) {
    for code in ends[0]..=ends[1] { found.push(Char.of(u32(code)) else panic("not a character")) }
  }

  found
}

test "the kind of space around words makes no difference" (shape: Shape, seed: Int) {
  given = random_roster(shape, seed)
  for space in chars_with("White_Space").filter(c => c is not '\n' | '\r') {
    spaced = format(given).replace(" ", "{space}").replace("\n", "{space}\n{space}")
    expect parse(spaced) == given
  }
}

// Persian needs the invisible non-joiner in the last of these.
const addresses: List<Text> = ["ada@en", "björn@sv", "Nguyễn@vi", "한글@ko", "علی\u{200c}رضا@fa"]

test "an account keeps its spelling, and no other in the file may print the same" {
  address = each(addresses)
  letters = address.char_list()
  var twins: List<Text> = [unicode.nfd(address)]
  blanks = "\u{2800}\u{16fe4}\u{1d159}".char_list()
  invisible = chars_with("Default_Ignorable_Code_Point") + chars_with("Cf") + blanks
  for hidden in invisible.filter(c => not c.is_unsafe_to_print()) {
    at = Int(hidden) % (letters.size + 1)
    twins.push((letters[..at] + [hidden] + letters[at..]).map(c => "{c}").join(""))
  }

  for twin in twins.filter(one => one != address) {
    expect format(parse("editor {twin}\neditor {twin}")) == "editor {twin}\n"
    expect parse("editor {address}\neditor {twin}") fails BadLine {
      number: 2,
      problem: :look_alike,
    }

    expect parse("editor {twin}\neditor {address}") fails BadLine {
      number: 2,
      problem: :look_alike,
    }

    expect parse_changes(parse("editor {address}"), "step one\neditor {twin}") fails BadLine {
      number: 2,
      problem: :look_alike,
    }
  }
}

expect parse("editor ada@en\neditor Ada@en\neditor adá@en").members.size == 3

test "a comment ends at a carriage return" {
  expect parse("# Founders\rfounder ada@en 2\rendorse ada@en bob@de 1\r")
    == parse("founder ada@en 2\nendorse ada@en bob@de 1")
}

test "line endings and comments change neither the roster nor the line of a mistake" (
  shape: Shape,
  seed: Int,
) {
  given = random_roster(shape, seed)
  lines = format(given).lines()
  var rng = random.new(seed), text = ""
  for line in lines {
    text += line + ["", " # note"][rng.below(2)] + ["\n", "\r\n", "\r"][rng.below(3)]
  }

  expect parse(text) == given
  expect parse(text + "oops") fails BadLine { number: lines.size + 1, problem: :unknown_line }
}
