fn at(name: Str) -> Square { Square.parse(name) else panic("not a square") }

// High Street runs across, with a crossing at E3. Oak Lane crosses it, and bends at the top.
fn sample() -> Streets {
  var streets = Streets.new()
  streets.add("High Street", at("A3"), at("G3"))
  streets.add("Oak Lane", at("C5"), at("C1"))
  streets.add("Oak Lane", at("C1"), at("E1"))
  streets.add_crossing(at("E3"))
  streets
}

fn walk(from: Spot, directions: [Direction]) -> Spot {
  streets = sample()
  var spot = from
  for direction in directions { spot = streets.step(spot, direction).to }
  spot
}

test "squares are named as in a street atlas" {
  expect at("A1") == Square { column: 0, row: 0 } and at("c12") == Square { column: 2, row: 11 }
  name = each("A1", "Z9", "AA10", "BZ7", "ZZ999")
  expect at(name).name() == name
  expect Square.parse(each("", "A", "7", "A0", "A1000", "AAA1", "A-1", "A1x", "É1")) is none
}

test "walking along a street keeps to one side" {
  side = each(Direction.north, Direction.south)
  expect walk(Spot.beside(at("D3"), side), [:east, :east]) == Spot.beside(at("F3"), side)
}

test "a side road takes a step to cross" {
  corner = walk(Spot.beside(at("B3"), :south), [:east])
  expect sample().step(corner, :east).stride == :across
  expect walk(corner, [:east, :east]) == Spot.beside(at("D3"), :south)
}

test "a road is crossed only at a crossing, a corner or its end" {
  expect sample().step(Spot.beside(at("D3"), :north), :south) fails :no_crossing
  square = at(each("E3", "A3", "G3"))
  expect sample().step(Spot.beside(square, :north), :south)
    == Step { to: Spot.beside(square, :south), stride: :across }
}

test "the outside of a bend is followed without crossing" {
  corner = walk(Spot.beside(at("C2"), :west), [:north])
  expect sample().step(corner, :north).stride == :around_corner
  expect walk(corner, [:north, :east]) == Spot.beside(at("D1"), :north)
}

test "nobody walks off the sidewalk" {
  expect sample().step(Spot.beside(at("D3"), :north), :north) fails :no_sidewalk
  expect sample().step(Spot.beside(at("G3"), :north), :east) fails :no_sidewalk
}

test "any walk stays on a street, and the opposite key leads back" (directions: List<Direction>) {
  streets = sample()
  var spot = Spot.beside(at("B3"), :north)
  for direction in directions {
    step = streets.step(spot, direction) catch _ { continue }
    expect not streets.names_at(step.to.square).is_empty()

    // On the outside of a bend there's no road to cross, so the way back goes straight on.
    back = streets.step(step.to, direction.opposite())
    expect back.to.square == spot.square or step.stride is :around_corner
    spot = step.to
  }
}

test "the steps to a spot are just those that she could take, on any streets" (
  stretches: [(u8, u8, Bool); 8],
) {
  var streets = sample()
  for (column, row, is_across) in stretches {
    from = Square { column: column % 7, row: row % 5 }
    streets.add("Mews", from, from.next(if is_across { :east } else { :south })) catch _ {}
  }

  var spots: List<Spot> = [Spot.beside(at("A3"), :north)], steps = Set<(Spot, Spot)>(), done = 0
  while spots.get(done) is some(from) {
    for to in Direction.all.filter_map(direction => streets.neighbor(from, direction)) {
      steps.add((copy from, to))
    }

    spots = Set.of(spots + steps.map(step => step.1)).keys()
    done += 1
  }

  for to in spots {
    expect Set.of(streets.one_step_before(to).filter(from => spots.has(from)))
      == Set.of(spots.filter(from => steps.has((from, to))))
  }
}

test "a distance goes by way of a crossing, and is given up beyond a limit" {
  (from, to) = (Spot.beside(at("D3"), :north), Spot.beside(at("D3"), :south))
  expect sample().distance(from, to, 3) == 3 and sample().distance(from, to, 2) is none
  expect sample().distance(from, from, 0) == 0 and sample().distance(from, from, -1) is none
}

test "a street has to be straight, and can't lie on another" {
  var streets = sample()
  expect streets.add("Slope", at("A1"), at(each("B2", "A1"))) fails :not_straight
  expect streets.add("Low Street", at("H3"), at("F3")) fails :overlaps("High Street")
}

test "a spot is described by its side or its corner" {
  expect sample().describe(Spot.beside(at("C4"), :east)) == "on the east side of Oak Lane"
  expect sample().describe(Spot { square: at("C3") }) == "at the corner of Oak Lane and High Street"
}
