import ./roster_file

const founder = 0
const editor = 1

fn open(owner: AccountId) -> Ledger {
  Ledger.new(roster_file.parse("founder a@x 5\nendorse a@x b@y 3"), owner)
}

test "sending uses up an endorsement, and a return frees it again" {
  var ledger = open(founder)
  ledger.send(editor, 3)
  expect ledger.held == 2 and ledger.link(editor).room() == 0
  expect ledger.receive(editor, 2) == 2
  expect ledger.held == 4 and ledger.link(editor).room() == 2
}

test "a total counts once, however late or often it arrives" {
  var ledger = open(editor)
  expect [2, 2, 1, 3, 2].map(total => ledger.receive(founder, total)) == [2, 0, 0, 1, 0]
  expect ledger.held == 3
}

test "only what came from an endorser can go back to it" {
  var ledger = open(editor)
  expect ledger.link(founder).room() == 0
  _ = ledger.receive(founder, 2)
  expect ledger.link(founder).room() == 2
}
