// Draws the streets around a square, with their stops and places.
import extra/tui { Frame, Style }
import ./palette
import ./routes { Site }
import ./streets { Direction, Spot, Square, Streets }
import ./town { Town }

// A square is drawn as three rows of three pieces, and each piece is three columns wide.
const piece = 3
const square_width = 9
const square_height = 3

// The part of the town that's on the screen. Its cells are counted from the top left of A1.
data Window { left: Int, top: Int, columns: Int, rows: Int }

fn Window.around(center: Square, frame: Frame) -> Window {
  Window {
    left: center.column * square_width + (square_width - frame.columns) / 2,
    top: center.row * square_height + (square_height - frame.rows) / 2,
    columns: frame.columns,
    rows: frame.rows,
  }
}

fn Window.squares(self) -> List<Square> {
  var squares = List<Square>()
  for row in max(@top, 0) / square_height..=(@top + @rows) / square_height {
    for column in max(@left, 0) / square_width..=(@left + @columns) / square_width {
      squares.push(Square { column, row })
    }
  }

  squares
}

fn Window.put(self, edit frame: Frame, x: Int, y: Int, text: Str, style: Style) {
  frame.put(x - @left, y - @top, text, style)
}

// The first cell of the piece of sidewalk that a spot is on.
fn cell_of(streets: Streets, spot: Spot) -> (Int, Int) {
  across = if not streets.runs_north_south(spot.square) { 1 } else if spot.is_east { 2 } else { 0 }
  down = if not streets.runs_east_west(spot.square) { 1 } else if spot.is_south { 2 } else { 0 }
  (spot.square.column * square_width + across * piece, spot.square.row * square_height + down)
}

// What a trip adds to the map.
pub data Marks { learner: Spot? = none, goal: Spot? = none, closed: Set<Spot> = Set() }

pub fn draw(edit frame: Frame, town: Town, center: Square, marks: Marks) {
  window = Window.around(center, frame)
  squares = window.squares().filter(square => is_street(town.streets, square))
  for square in squares { draw_square(edit frame, window, town.streets, square) }

  // Labels that come earlier get the first choice of room.
  var labels = Labels { window }
  for place in town.places {
    is_goal = marks.goal == place.spot
    style = if is_goal { palette.goal } else { palette.place }
    draw_marker(edit frame, window, town, place.spot, if is_goal { "[★]" } else { "[■]" }, style)
    labels.put_beside(edit frame, town.streets, place, style)
  }

  for spot, stop in town.stops {
    (mark, style) = if marks.closed.has(spot) {
      ("XXX", palette.alert)
    } else {
      ("BUS", palette.stop)
    }

    draw_marker(edit frame, window, town, spot, mark, style)
    labels.put_beside(edit frame, town.streets, stop, palette.plain)
  }

  name_streets(edit frame, edit labels, town.streets, squares)
  if marks.learner is some(spot) {
    draw_marker(edit frame, window, town, spot, "YOU", palette.learner)
  }
}

// Draws the map with the grid's letters along the top, and its numbers down the side.
pub fn draw_with_grid(edit frame: Frame, town: Town, center: Square) {
  var map = Frame.new((max(frame.columns - piece, 0), max(frame.rows - 1, 0)))
  draw(edit map, town, center, Marks {})
  frame.put_frame(piece, 1, map)

  window = Window.around(center, map)
  for square in window.squares() {
    x = square.column * square_width + square_width / 2 - window.left
    y = square.row * square_height + 1 - window.top
    if x >= 0 {
      frame.put(piece + x, 0, streets.column_name(square.column), palette.key)
    }

    if y >= 0 { frame.put(0, 1 + y, "{square.row + 1}", palette.key) }
  }
}

fn is_street(streets: Streets, square: Square) -> Bool {
  streets.runs_east_west(square) or streets.runs_north_south(square)
}

fn draw_marker(edit frame: Frame, window: Window, town: Town, spot: Spot, text: Str, style: Style) {
  (x, y) = cell_of(town.streets, spot)
  window.put(edit frame, x, y, text, style)
}

// The curb at one corner of a square, by whether a road leaves on each of its two sides.
table curb(is_south: Bool, is_east: Bool, has_road_across: Bool, has_road_down: Bool) -> Str {
  _     | _     | true  | false => "───"
  _     | false | false | true  => "  │"
  _     | true  | false | true  => "│  "
  false | false | true  | true  => "──╯"
  false | true  | true  | true  => "╰──"
  true  | false | true  | true  => "──╮"
  true  | true  | true  | true  => "╭──"
  false | false | false | false => "  ╭"
  false | true  | false | false => "╮  "
  true  | false | false | false => "  ╰"
  true  | true  | false | false => "╯  "
}

fn draw_square(edit frame: Frame, window: Window, streets: Streets, square: Square) {
  (west, east) = (streets.leads(square, :west), streets.leads(square, :east))
  (x, y) = (square.column * square_width, square.row * square_height)
  for edge in [Direction.north, Direction.south] {
    (is_south, is_open) = (edge is :south, streets.leads(square, edge))
    middle = if is_open { "   " } else { "───" }
    line = "{curb(is_south, false, west, is_open)}{middle}{curb(is_south, true, east, is_open)}"
    window.put(edit frame, x, y + 1 + edge.dy, line, palette.plain)
  }

  if not west { window.put(edit frame, x + 2, y + 1, "│", palette.plain) }
  if not east { window.put(edit frame, x + 6, y + 1, "│", palette.plain) }
  if streets.has_crossing(square) {
    window.put(
      edit frame,
      x + piece,
      y + 1,
      if west or east { "≡≡≡" } else { "║║║" },
      palette.strong,
    )
  }
}

// Keeps labels off the streets and off one another. One that has no room is left out.
type Labels { window: Window, taken: Set<(Int, Int)> = Set() }

fn Labels.try_put(
  edit self,
  edit frame: Frame,
  streets: Streets,
  at: (Int, Int),
  text: Str,
  style: Style,
) -> Bool {
  (x, y) = at
  width = tui.display_width(text)
  if x < @window.left or x + width > @window.left + @window.columns { return false }
  if not @window.top <= y < @window.top + @window.rows { return false }
  for cell in x..x + width {
    square = Square { column: cell.floor_div(square_width), row: y.floor_div(square_height) }
    if is_street(streets, square) or @taken.has((cell, y)) { return false }
  }

  for cell in x - 1..=x + width { @taken.add((cell, y)) }
  @window.put(edit frame, x, y, text, style)
  true
}

fn Labels.put_beside(edit self, edit frame: Frame, streets: Streets, site: Site, style: Style) {
  (x, y) = cell_of(streets, site.spot)
  width = tui.display_width(site.name)
  columns: List<Int> = match site.side {
    :west => [x - width - 1]
    :east => [x + piece + 1]
    :north | :south => [x + (piece - width) / 2, x, x + piece - width]
  }

  for column in columns {
    if @try_put(edit frame, streets, (column, y + site.side.dy), site.name, style) { return }
  }
}

// Names each street once: on the road if it runs across, and beside it if it runs down.
fn name_streets(edit frame: Frame, edit labels: Labels, streets: Streets, squares: [Square]) {
  window = labels.window
  var named = Set<Text>()
  for square in squares {
    [name] = streets.names_at(square) else continue
    if named.has(name) { continue }
    (x, y) = (square.column * square_width, square.row * square_height + 1)
    if streets.runs_north_south(square) {
      if labels.try_put(edit frame, streets, (x + square_width, y), name, palette.faint) {
        named.add(name)
      }
    } else if x >= window.left and has_clear_road(streets, square, name) {
      window.put(edit frame, x, y, name, palette.faint)
      named.add(name)
    }
  }
}

// Whether the name fits on the road from here, before any corner or crossing.
fn has_clear_road(streets: Streets, from: Square, name: Str) -> Bool {
  for ahead in 0..tui.display_width(name).ceil_div(square_width) {
    square = Square { ..from, column: from.column + ahead }
    is_open = streets.street(square, :west) == name and streets.street(square, :east) == name
    if not is_open or streets.runs_north_south(square) or streets.has_crossing(square) {
      return false
    }
  }

  true
}
