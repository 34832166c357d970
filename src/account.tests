import ./roster_file

const ada = 0
const bob = 1
const cyd = 2

fn open(id: AccountId) -> Account {
  roster = roster_file.parse("""
    founder ada@en 3
    endorse ada@en bob@de 3
    endorse ada@en cyd@fr 3
    endorse bob@de cyd@fr 1
    """)
  Account.new(roster, id, ceiling(roster))
}

fn transfer(from: AccountId, to: AccountId, sent: Size, height: Size) -> Statement {
  Statement { from, to, sent, received: 0, height, wants_reply: true }
}

test "a founder shares its supply among those it endorses" {
  var founder = open(ada)
  expect founder.start()
    == [Notice { to: bob, action: :push(2) }, Notice { to: cyd, action: :push(1) }]
  expect not founder.is_recognized()
}

test "an editor keeps one unit, pushes what it can and returns the rest" {
  var editor = open(bob)
  expect editor.start().is_empty() and not editor.is_recognized()
  expect editor.receive(transfer(ada, bob, sent: 3, height: 1))
    == [Notice { to: cyd, action: :push(1) }, Notice { to: ada, action: :give_back(1) }]
  expect editor.is_recognized() and editor.ledger.held == 1
}

test "a repeated statement is only confirmed, and a confirmation gets no answer" {
  var editor = open(bob), founder = open(ada)
  for _ in 0..2 {
    expect editor.receive(transfer(ada, bob, sent: 1, height: 1))
      == [Notice { to: ada, action: :confirm }]
    expect editor.ledger.held == 1
  }

  _ = founder.start()
  expect founder.receive(editor.statement(ada, :confirm)).is_empty()
}

test "a returned unit is rerouted to a lower neighbor" {
  var founder = open(ada)
  _ = founder.start()
  expect founder.receive(transfer(bob, ada, sent: 1, height: 2))
    == [Notice { to: cyd, action: :push(1) }, Notice { to: bob, action: :confirm }]
}

test "units that were sent uphill are refused" {
  var editor = open(cyd)
  _ = editor.receive(transfer(ada, cyd, sent: 2, height: 1))
  expect editor.height == 2
  expect editor.receive(transfer(bob, cyd, sent: 1, height: 1))
    == [Notice { to: bob, action: :refuse(1) }]
}

test "a founder with nobody to endorse keeps its supply" {
  roster = roster_file.parse("founder ada@en 3\neditor bob@de")
  var founder = Account.new(roster, ada, ceiling(roster))
  expect founder.start().is_empty() and founder.ledger.held == 3
}

test "a restart forgets confirmations, and asks again without sending more" {
  var founder = open(ada), editor = open(cyd)
  _ = founder.start()
  _ = editor.receive(founder.statement(cyd, :repeat))
  _ = founder.receive(editor.statement(ada, :confirm))
  expect not founder.awaits(cyd)

  expect founder.start()
    == [Notice { to: bob, action: :repeat }, Notice { to: cyd, action: :repeat }]
  expect founder.statement(cyd, :repeat) == transfer(ada, cyd, sent: 1, height: 1)
}

test "a return and a push to the same neighbor are told apart" {
  roster = roster_file.parse("""
    founder ada@en 3
    endorse ada@en bob@de 3
    endorse bob@de ada@en 1
    endorse cyd@fr bob@de 3
    """)
  var editor = Account.new(roster, bob, ceiling(roster))
  _ = editor.receive(transfer(ada, bob, sent: 1, height: 1))
  expect editor.receive(transfer(cyd, bob, sent: 2, height: 5)) == [
    Notice { to: ada, action: :give_back(1) },
    Notice { to: ada, action: :push(1) },
    Notice { to: cyd, action: :confirm },
  ]
}

fn recall_from_ada(asked: Size) -> Statement {
  Statement { ..transfer(ada, bob, sent: 2, height: 0), asked }
}

// Bob has two of Ada's units, and has passed one to Cyd.
fn middleman(kind: RecallKind) -> Account {
  var editor = open(bob)
  _ = editor.receive(transfer(ada, bob, sent: 2, height: 1))
  editor.begin_recall(
    Member { name: "bob", community: "de", endorses: Map.of_pairs([(cyd, 1)]) },
    kind,
  )
  editor
}

test "an endorser recalls just what no longer fits, until the recall is confirmed" {
  var founder = open(ada)
  _ = founder.start()
  endorses = Map<AccountId, Size>.of_pairs([(bob, 1), (cyd, 1)])
  founder.begin_recall(Member { name: "ada", community: "en", supply: 3, endorses }, :ordinary)
  expect founder.start()
    == [Notice { to: bob, action: :recall(1) }, Notice { to: cyd, action: :repeat }]

  answer = Statement { from: bob, to: ada, sent: 0, received: 2, height: 0, wants_reply: false }
  expect founder.receive(answer).is_empty() and founder.awaits(bob)
  expect founder.receive(Statement { ..answer, owed: 1 }).is_empty() and not founder.awaits(bob)
}

test "an editor meets a recall with what they passed on, and keeps their own unit" {
  var editor = middleman(:ordinary)
  expect editor.receive(recall_from_ada(1))
    == [Notice { to: cyd, action: :recall(1) }, Notice { to: ada, action: :confirm }]
  expect editor.receive(recall_from_ada(1)) == [Notice { to: ada, action: :confirm }]
  expect editor.receive(transfer(cyd, bob, sent: 1, height: 0))
    == [Notice { to: ada, action: :give_back(1) }, Notice { to: cyd, action: :confirm }]
  expect editor.is_recognized()
}

test "an editor gives up their own unit when all of theirs are recalled, and a crash forgets no debt" {
  var editor = middleman(:ordinary)
  expect editor.receive(recall_from_ada(2))
    == [Notice { to: cyd, action: :recall(1) }, Notice { to: ada, action: :give_back(1) }]
  _ = editor.start()
  expect not editor.is_recognized() and editor.debts() == [(ada, 1)]
}

test "a total recall empties a lowered endorsement whose units still fit, and no other" {
  var founder = open(ada)
  _ = founder.start()
  endorses = Map<AccountId, Size>.of_pairs([(bob, 2), (cyd, 3)])
  founder.begin_recall(Member { name: "ada", community: "en", supply: 3, endorses }, :total)
  expect founder.start()
    == [Notice { to: bob, action: :recall(2) }, Notice { to: cyd, action: :repeat }]
}

test "an editor whom a total recall reaches returns more than was asked, and keeps nothing" {
  var editor = middleman(:total)
  expect editor.receive(recall_from_ada(0)) == [Notice { to: ada, action: :confirm }]
  expect editor.receive(recall_from_ada(1))
    == [Notice { to: cyd, action: :recall(1) }, Notice { to: ada, action: :give_back(1) }]
  expect not editor.is_recognized() and editor.debts() == [(ada, 1)]
}
