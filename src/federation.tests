import ./roster_file

fn triangle() -> Federation {
  Federation.new(roster_file.parse("""
    founder ada@en 4
    endorse ada@en bob@de 3
    endorse bob@de cyd@fr 2
    endorse cyd@fr bob@de 1
    endorse cyd@fr ada@en 1
    editor dov@fr
    """))
}

test "units whose statement was lost arrive with the next one, and only once" {
  var federation = triangle()
  _ = federation.start(0)
  federation.post(0, 1, :repeat)
  federation.discard(0)
  expect federation.in_transit(0, 1) == 3 and federation.carried(0, 1) == 0

  federation.post(0, 1, :repeat)
  for _ in 0..2 {
    _ = federation.deliver(0)
    _ = federation.start(1)
    expect federation.in_transit(0, 1) == 0 and federation.carried(0, 1) == 3
  }
}

type Corner = Int where 0 <= it <= 2
type Step = start(Corner) | post(Corner, Corner) | deliver(u8) | discard(u8)

test "every unit is somewhere after any steps" (steps: List<Step>) {
  var federation = triangle()
  for step in steps {
    waiting = federation.in_flight.size
    match step {
      :start(id) => _ = federation.start(id)
      :post(from, to) => federation.post(from, to, :repeat)
      :deliver(at) => if waiting > 0 { _ = federation.deliver(Int(at) % waiting) }
      :discard(at) => if waiting > 0 { federation.discard(Int(at) % waiting) }
    }

    in_transit = [0, 1, 2].sum(from => [0, 1, 2].sum(to => federation.in_transit(from, to)))
    expect federation.accounts.sum(holder => holder.ledger.held) + in_transit == 4
  }
}
