import ./roster_file

fn triangle() -> Federation {
  Federation.new(roster_file.parse("""
    founder ada@en 4
    endorse ada@en bob@de 3
    endorse bob@de cyd@fr 2
    endorse cyd@fr bob@de 1
    endorse cyd@fr ada@en 1
    editor dov@fr
    """))
}

test "units whose statement was lost arrive with the next one, and only once" {
  var federation = triangle()
  _ = federation.start(0)
  federation.post(0, 1, :repeat)
  federation.discard(0)
  expect federation.in_transit(0, 1) == 3 and federation.carried(0, 1) == 0

  federation.post(0, 1, :repeat)
  for _ in 0..2 {
    _ = federation.deliver(0)
    _ = federation.start(1)
    expect federation.in_transit(0, 1) == 0 and federation.carried(0, 1) == 3
  }
}

test "an empty height sends only those above it to the ceiling, though a unit is in transit" {
  var federation = Federation.new(roster_file.parse("""
    founder ada@en 2
    endorse ada@en bob@de 2
    founder cyd@fr 1
    endorse cyd@fr dov@fr 1
    """))
  for founder in [0, 2] { _ = federation.start(founder) }
  expect federation.find_cutoff() is none

  // Bob rises to return a unit, and Ada rises above him to offer it again.
  for at, (from, to) in [(0, 1), (1, 0), (0, 1)] {
    federation.post(from, to, :repeat)
    _ = federation.deliver(at)
  }

  expect federation.accounts.map(holder => holder.height) == [3, 4, 1, 0]
  expect federation.find_cutoff() == :empty_height(2)
  federation.announce_cutoff(:empty_height(2))
  expect federation.accounts.map(holder => holder.height) == [4, 4, 1, 0]
  expect federation.find_cutoff() is none and federation.in_transit(2, 3) == 1
}

type Corner = Int where 0 <= it <= 2
type Move = start(Corner) | post(Corner, Corner) | deliver(u8) | discard(u8)

test "every unit is somewhere after any moves" (moves: List<Move>) {
  var federation = triangle()
  for move in moves {
    waiting = federation.in_flight.size
    match move {
      :start(id) => _ = federation.start(id)
      :post(from, to) => federation.post(from, to, :repeat)
      :deliver(at) => if waiting > 0 { _ = federation.deliver(Int(at) % waiting) }
      :discard(at) => if waiting > 0 { federation.discard(Int(at) % waiting) }
    }

    in_transit = [0, 1, 2].sum(from => [0, 1, 2].sum(to => federation.in_transit(from, to)))
    expect federation.accounts.sum(holder => holder.ledger.held) + in_transit == 4
  }
}
