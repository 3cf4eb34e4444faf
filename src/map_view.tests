import ./samples { town_from }

const village = """
  street High Street: A3 F3
  street Oak Lane: B1 B3
  crossing: E3
  stop Mill: D3 south
  place Home: B2 east
  place Shop: E3 north
  """

test "the map shows sidewalks, stops, places, crossings and the learner" {
  town = town_from(village)
  var frame = Frame.new((54, 11))
  marks = Marks {
    learner: Spot.beside(Square { column: 2, row: 2 }, :north),
    goal: town.places[1].spot,
  }

  draw(edit frame, town, Square { column: 2, row: 2 }, marks)
  expect frame.text().lines()[2..8] == [
    "               │   [■] Home",
    "               │   │                       Shop",
    "      ╭────────╯   ╰─────YOU───────────────[★]────────",
    "      │               High Street          ≡≡≡",
    "      ╰───────────────────────────BUS─────────────────",
    "                                  Mill",
  ]
}

test "a window of any size can be drawn anywhere" (columns: u8, rows: u8, column: i8, row: i8) {
  var frame = Frame.new((columns, rows))
  draw(edit frame, town_from(village), Square { column, row }, Marks {})
  expect not frame.text().contains("YOU")
}
