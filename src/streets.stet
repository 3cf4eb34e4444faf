// The streets of a town, and how someone walks along their sidewalks.
//
// Streets are drawn on a grid of squares, as in a street atlas. Every step takes a minute, whether
// it goes to the next square or across a road.

pub table Direction | dx: Int | dy: Int | arrow: Str {
  north             | 0       | -1      | "↑"
  east              | 1       | 0       | "→"
  south             | 0       | 1       | "↓"
  west              | -1      | 0       | "←"
}

pub table Direction.opposite(self) -> Direction {
  :north => :south
  :east  => :west
  :south => :north
  :west  => :east
}

pub fn Direction.is_vertical(self) -> Bool { self is :north | :south }

// A1 is column 0 and row 0, at the top left.
pub data Square { column: Int, row: Int }

// Reads a name from A1 to ZZ999.
pub fn Square.parse(name: Str) -> Square? {
  letters = name.bytes.find_where(byte => not byte.is_letter()) else return none
  if not 1 <= letters <= 2 { return none }
  number = try name.bytes[letters..].parse_digits(10)
  if not 1 <= number <= 999 { return none }

  var column = 0
  for letter in name.bytes[..letters] { column = column * 26 + Int(letter.lower_ascii() - 'a') + 1 }
  Square { column: column - 1, row: Int(number) - 1 }
}

pub fn column_name(column: Int) -> Text {
  last = Char(u8(column % 26) + 'A')
  if column < 26 { "{last}" } else { "{column_name(column / 26 - 1)}{last}" }
}

pub fn Square.name(self) -> Text { "{column_name(@column)}{@row + 1}" }

pub fn Square.next(self, direction: Direction) -> Square {
  Square { column: @column + direction.dx, row: @row + direction.dy }
}

// Somewhere to stand: one of the four corners of a square. A straight piece of street has only two
// sidewalks, so there the flag that would run along the street is always false.
pub data Spot { square: Square, is_south: Bool = false, is_east: Bool = false }

pub fn Spot.beside(square: Square, side: Direction) -> Spot {
  Spot { square, is_south: side is :south, is_east: side is :east }
}

fn Spot.is_on(self, side: Direction) -> Bool {
  match side {
    :north => not @is_south
    :south => @is_south
    :west => not @is_east
    :east => @is_east
  }
}

fn Spot.moved_to(self, side: Direction) -> Spot {
  if side.is_vertical() {
    Spot { ..self, is_south: side is :south }
  } else {
    Spot { ..self, is_east: side is :east }
  }
}

// The edge of the square that this spot keeps to, for someone who walks in that direction.
fn Spot.flank(self, direction: Direction) -> Direction {
  if direction.is_vertical() {
    if @is_east { :east } else { :west }
  } else {
    if @is_south { :south } else { :north }
  }
}

pub type Streets {
  // The name of the street that leaves a square in a direction.
  arms: Map<(Square, Direction), Text> = Map(),
  crossings: Set<Square> = Set(),
  pub readonly columns: Int = 0,
  pub readonly rows: Int = 0,
}

pub type BadStreet = not_straight | overlaps(Text)

pub fn Streets.new() -> Streets { Streets {} }

// Adds one straight stretch of a street.
pub fn Streets.add(edit self, name: Str, from: Square, to: Square) {
  if (from.column == to.column) == (from.row == to.row) { fail BadStreet.not_straight }
  direction: Direction = if from.row == to.row {
    if from.column < to.column { :east } else { :west }
  } else {
    if from.row < to.row { :south } else { :north }
  }

  var square = from
  while square != to {
    if @street(square, direction) is some(other) { fail BadStreet.overlaps(other) }
    @arms[(square, direction)] = name
    square = square.next(direction)
    @arms[(square, direction.opposite())] = name
  }

  @columns = max(@columns, max(from.column, to.column) + 1)
  @rows = max(@rows, max(from.row, to.row) + 1)
}

pub fn Streets.add_crossing(edit self, square: Square) { @crossings.add(square) }

pub fn Streets.has_crossing(self, square: Square) -> Bool { @crossings.has(square) }

// The name of the street that leaves the square in this direction.
pub fn Streets.street(self, square: Square, direction: Direction) -> Str? {
  (try @arms.get((square, direction)))[..]
}

pub fn Streets.leads(self, square: Square, direction: Direction) -> Bool {
  @arms.has((square, direction))
}

pub fn Streets.runs_east_west(self, square: Square) -> Bool {
  @leads(square, :east) or @leads(square, :west)
}

pub fn Streets.runs_north_south(self, square: Square) -> Bool {
  @leads(square, :north) or @leads(square, :south)
}

pub fn Streets.names_at(self, square: Square) -> List<Text> {
  var names = List<Text>()
  for direction in Direction.all {
    if @street(square, direction) is some(name) { _ = names.push_unique(name) }
  }

  names
}

// The two sides of a straight piece of street. A corner or a bend has none, and nor has a field.
pub fn Streets.sides(self, square: Square) -> List<Direction> {
  match (@runs_east_west(square), @runs_north_south(square)) {
    (true, false) => [:north, :south]
    (false, true) => [:west, :east]
    else => []
  }
}

// A road can be crossed at a corner, at its end or on a marked crossing.
fn Streets.is_safe_to_cross(self, square: Square) -> Bool {
  @has_crossing(square)
    or @sides(square).is_empty()
    or Direction.all.count(direction => @leads(square, direction)) == 1
}

pub type Stride = along | across | around_corner
pub data Step { to: Spot, stride: Stride }
pub type Obstacle = no_sidewalk | no_crossing

// Returns where one step in this direction leads.
pub fn Streets.step(self, from: Spot, direction: Direction) -> Step fails Obstacle {
  square = from.square
  is_road_ahead = not from.is_on(direction) and @leads(square, from.flank(direction))
  if not is_road_ahead and @leads(square, direction) {
    return Step { to: @enter(from, direction), stride: :along }
  }

  has_far_side = if direction.is_vertical() {
    @runs_east_west(square)
  } else {
    @runs_north_south(square)
  }

  if from.is_on(direction) or not has_far_side { fail Obstacle.no_sidewalk }
  if not @is_safe_to_cross(square) { fail Obstacle.no_crossing }
  is_corner = not is_road_ahead and @sides(square).is_empty()
  Step { to: from.moved_to(direction), stride: if is_corner { :around_corner } else { :across } }
}

pub fn Streets.neighbor(self, from: Spot, direction: Direction) -> Spot? {
  step = @step(from, direction) catch _ { return none }
  step.to
}

// The spots that have a step to this one. They aren't always its neighbors, since a step past the
// mouth of a side road ends at a different corner in each direction.
pub fn Streets.one_step_before(self, to: Spot) -> List<Spot> {
  var spots = List<Spot>()
  for direction in Direction.all {
    back = direction.opposite()
    across = to.moved_to(back)
    if @neighbor(across, direction) == to { spots.push(across) }
    if not @leads(to.square, back) { continue }
    for corner in @corners(to.square.next(back)) {
      if @neighbor(corner, direction) == to { spots.push(corner) }
    }
  }

  spots
}

// The spots that a square of a street has.
fn Streets.corners(self, square: Square) -> List<Spot> {
  match @sides(square) {
    [one, other] => [Spot.beside(square, one), Spot.beside(square, other)]
    else => [
      Spot { square },
      Spot { square, is_east: true },
      Spot { square, is_south: true },
      Spot { square, is_south: true, is_east: true },
    ]
  }
}

// The fewest steps from one spot to another, or none if that's more than `most`.
pub fn Streets.distance(self, from: Spot, to: Spot, most: Int) -> Int? {
  var seen = Set.of([from]), to_try = Deque<(Spot, Int)>()
  to_try.push_back((from, 0))
  while to_try.pop_front() is some((spot, steps)) and steps <= most {
    if spot == to { return steps }
    for direction in Direction.all {
      next = @neighbor(spot, direction) else continue
      if seen.has(next) { continue }
      seen.add(next)
      to_try.push_back((next, steps + 1))
    }
  }

  none
}

pub fn Streets.is_crossing_step(self, from: Spot, direction: Direction) -> Bool {
  step = @step(from, direction) catch _ { return false }
  step.stride is :across
}

// The near corner of the next square, on the same sidewalk.
fn Streets.enter(self, from: Spot, direction: Direction) -> Spot {
  square = from.square.next(direction)
  corner = from.moved_to(direction.opposite())
  Spot {
    square,
    is_south: corner.is_south and @runs_east_west(square),
    is_east: corner.is_east and @runs_north_south(square),
  }
}

// Says where a spot is, as in "on the north side of High Street".
pub fn Streets.describe(self, spot: Spot) -> Text {
  names = @names_at(spot.square).join(" and ")
  match @sides(spot.square).first_where(side => spot.is_on(side)) {
    some(side) => "on the {side.name} side of {names}"
    none => "at the corner of {names}"
  }
}
