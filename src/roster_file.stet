// The text form of a roster, which README.md describes.
part change_file

import unicode
import ./roster { AccountId, Change, Roster, Step }

const byte_order_mark = "\u{feff}"

pub table Problem      | message: Str {
  not_utf8             | "the line isn't UTF-8"
  unknown_line         | "expected `founder ACCOUNT UNITS`, `editor ACCOUNT` or `endorse FROM TO UNITS`"
  bad_account          | "an account is written NAME@COMMUNITY, in printable characters"
  look_alike           | "an account looks like an earlier one, but its invisible characters or accents are written differently"
  bad_units            | "units must be a whole number from 1 to 2^56"
  too_much_supply      | "the founders supply more than 2^56 units in all"
  repeated_founder     | "this account is already a founder"
  repeated_endorsement | "this endorsement was already given"
  self_endorsement     | "an account can't endorse itself"
  unknown_change       | "expected `step NAME`, `endorse FROM TO UNITS`, `withdraw FROM TO`, `founder ACCOUNT UNITS` or `editor ACCOUNT`"
  bad_step_name        | "a step's name is one word, in printable characters"
  no_step              | "a change needs a `step` line before it"
  unknown_endorser     | "the endorser is unknown, and an `editor` line introduces a new one"
  not_standing         | "there's no such endorsement to withdraw"
  changed_twice        | "this step already changes that endorsement or founder"
  not_a_founder        | "a `founder` line has to name an existing founder"
  same_supply          | "this founder already has that supply"
  supply_in_use        | "the nodes couldn't free that many units without unseating an editor"
}

pub data BadLine { number: Int, problem: Problem }

// A file that's refused. It needs no name if the command reads only one.
pub data BadFile { name: Text?, lines: List<BadLine> }

pub fn BadFile.messages(self) -> List<Text> {
  prefix = if @name is some(name) { "{name}: " } else { "" }
  @lines.map(line => "{prefix}line {line.number}: {line.problem.message}")
}

// A roster as the lines so far leave it, and the way to find its accounts.
type Directory {
  roster: Roster = Roster.new(),
  ids: Map<Text, AccountId> = Map(),  // By how each account's address looks.
}

data Lookup { id: AccountId, is_new: Bool }

type RosterReader { known: Directory = Directory {}, total_supply: Size = 0 }

pub fn parse(contents: [u8]) -> Roster {
  var reader = RosterReader {}
  for_each_line(contents, (_, words) => reader.read_line(words))
  reader.known.roster
}

pub fn format(roster: Roster) -> Text {
  var accounts = "", endorsements = ""
  for id, member in roster.members {
    address = roster.address(id)
    accounts += if member.is_founder() {
      "founder {address} {member.supply}\n"
    } else {
      "editor {address}\n"
    }

    for to, capacity in member.endorses {
      endorsements += "endorse {address} {roster.address(to)} {capacity}\n"
    }
  }

  accounts + endorsements
}

// Passes on the number and the words of each line that has any.
fn for_each_line(contents: [u8], handle: fn(Int, [Str]) fails Problem | BadLine) {
  unified = contents.replace("\r\n", "\n").replace("\r", "\n")
  for index, line in unified.split('\n').list() {
    number = index + 1
    text = line.utf8() else fail BadLine { number, problem: :not_utf8 }
    (content, _) = text.trim_prefix(byte_order_mark).cut('#')
    words = unicode.words(content)
    if not words.is_empty() {
      handle(number, words) catch Problem(problem) { fail BadLine { number, problem } }
    }
  }
}

fn RosterReader.read_line(edit self, words: [Str]) {
  match words {
    ["editor", address] => _ = @known.find_or_add(address)
    ["founder", address, units] => @read_founder(address, parse_units(units))
    ["endorse", from, to, units] => @read_endorsement(from, to, parse_units(units))
    else => fail Problem.unknown_line
  }
}

fn RosterReader.read_founder(edit self, address: Str, supply: Size) {
  founder = @known.find_or_add(address).id
  if @known.roster.members[founder].is_founder() { fail Problem.repeated_founder }
  @total_supply = Size.of(@total_supply + supply) else fail Problem.too_much_supply
  @known.roster.make_founder(founder, supply)
}

fn RosterReader.read_endorsement(edit self, endorser: Str, endorsed: Str, capacity: Size) {
  from = @known.find_or_add(endorser).id
  to = @known.find_or_add(endorsed).id
  if from == to { fail Problem.self_endorsement }
  if @known.roster.capacity(from, to) > 0 { fail Problem.repeated_endorsement }
  @known.roster.endorse(from, to, capacity)
}

fn Directory.of(take roster: Roster) -> Directory {
  ids = Map.of(roster.ids(), id => (appearance(roster.address(id)), id))
  Directory { roster, ids }
}

fn Directory.find_or_add(edit self, address: Str) -> Lookup {
  look = appearance(address)
  if @ids.get(look) is some(id) {
    if @roster.address(id) != address { fail Problem.look_alike }
    return Lookup { id, is_new: false }
  }

  (name, some(community)) = address.cut('@') else fail Problem.bad_account
  if not (is_name(name) and is_name(community)) { fail Problem.bad_account }
  id = @roster.add(name, community)
  @ids[look] = id
  Lookup { id, is_new: true }
}

// Addresses with the same appearance couldn't be told apart in the outcome.
fn appearance(address: Str) -> Text {
  var visible = ""
  for c in address.chars {
    if not is_invisible(c) { visible.push_char(c) }
  }

  unicode.nfc(visible)
}

// The last three are the blank Braille pattern, the Khitan filler and the null notehead.
fn is_invisible(c: Char) -> Bool {
  unicode.is_default_ignorable(c)
    or unicode.category(c) is :format
    or c is '\u{2800}' | '\u{16fe4}' | '\u{1d159}'
}

fn is_name(text: Str) -> Bool {
  not text.is_empty() and not text.has('@') and is_printable(text)
}

fn is_printable(text: Str) -> Bool { text.char_list().all(c => not c.is_unsafe_to_print()) }

fn parse_units(word: Str) -> Size {
  number = word.parse_digits(10) else fail Problem.bad_units
  units = Size.of(number) else fail Problem.bad_units
  if units == 0 { fail Problem.bad_units }
  units
}
