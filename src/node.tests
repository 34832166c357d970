import ./federation { Federation }
import ./roster_file

const ada = 0
const bob = 1

fn two_communities() -> Gate {
  Gate.new(Federation.new(roster_file.parse("founder ada@en 1\nendorse ada@en bob@de 1")))
}

test "a node repeats a statement until an answer reaches it, though the unit has arrived" {
  var gate = two_communities(), events = List<Event>()
  var english = Node.new("en", [ada]), german = Node.new("de", [bob])
  english.start(edit gate, edit events)
  german.start(edit gate, edit events)
  german.receive(edit gate, 0, edit events)
  expect replace(edit events, [])
    == [:posted(ada, bob, :push(1)), :recognized(bob), :posted(bob, ada, :confirm)]

  english.remind(edit gate, edit events)
  expect events.is_empty()
  english.remind(edit gate, edit events)
  expect replace(edit events, []) == [:posted(ada, bob, :repeat)] and not english.is_idle()

  english.receive(edit gate, 1, edit events)
  english.remind(edit gate, edit events)
  expect events.is_empty() and english.is_idle()
}
