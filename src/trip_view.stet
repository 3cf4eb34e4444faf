// The screen of a trip that's under way, and its keys.
import extra/term_ui as ui
import extra/tui
import ./bus_view { bus_keys }
import ./map_view { Marks }
import ./minutes
import ./palette
import ./practice { Practice }
import ./streets { Spot }
import ./trip { Trip }
import ./widgets { is_letter_pressed }

const least_columns = 80
const least_rows = 24

// In a small window she'd be choosing among buses whose signs she couldn't read, so the trip waits.
pub fn show(edit practice: Practice) {
  ui.with_size((columns, rows) => {
    if columns >= least_columns and rows >= least_rows { return show_trip(edit practice) }
    ui.text("Please make this window bigger: at least {least_columns} by {least_rows}.")
  })
}

fn show_trip(edit practice: Practice) {
  trip = practice.trip
  be_there = if trip.outing.due is some(due) { "   Be there by {minutes.clock(due)}" } else { "" }
  widgets.title_bar("Going to {trip.outing.to.name}", "Time {minutes.clock(trip.clock)}{be_there}")
  ui.column(padding: (1, 0), () => ui.text("You are {whereabouts(trip)}.", palette.strong))
  buses = practice.buses_in_view(bus_keys.size)
  match trip.position {
    :aboard(seat) => bus_view.inside(trip, seat, practice.is_display_broken())
    :on_foot(spot) if buses.is_empty() => street_scene(trip, spot)
    :on_foot(_) => bus_view.buses(trip, buses, trip.buses_here().size)
  }

  trainer(practice)
  is_aboard = trip.position is :aboard(_)
  widgets.keys(key_list(trip))

  if widgets.pressed_arrow() is some(direction) { practice.act(:walk(direction)) }
  for index, arrival in buses {
    if is_letter_pressed(bus_keys[index]) { practice.act(:board(arrival.bus, arrival.call)) }
  }

  if ui.is_pressed(:tab) { practice.look_further() }
  if ui.is_pressed(:char(' ')) {
    practice.act(if is_aboard { :ride } else { :wait })
  }

  if not is_aboard and is_letter_pressed('w') { practice.wait_for_bus() }
  if is_letter_pressed('r') { practice.act(:ring) }
  if is_letter_pressed('g') { practice.act(:get_off) }
  if is_letter_pressed('h') { practice.shows_hints = not practice.shows_hints }
}

// What has just happened, and what to do next.
fn trainer(practice: Practice) {
  style = if practice.is_setback { palette.notice } else { palette.plain }
  ui.column(padding: (1, 0), () => at_least_two_rows(practice.news, style))
  ui.panel("Hint", padding: (1, 0), border_style: palette.hint, () => {
    hint = practice.hint()
    ui.text(
      if practice.shows_hints { hint.instruction } else { "Press H for a hint." },
      palette.strong,
    )
    at_least_two_rows(if practice.shows_hints { hint.reason } else { "" }, palette.plain)
  })
}

// Keeps the picture above from jumping as the words come and go.
fn at_least_two_rows(words: Str, style: tui.Style) {
  ui.row(() => {
    ui.text(words, style, width: :fill)
    ui.column(width: :fixed(0), height: :fixed(2), () => {})
  })
}

fn key_list(trip: Trip) -> List<(Str, Str)> {
  moves: List<(Str, Str)> = match trip.position {
    :aboard(_) => [("Space", "ride on"), ("R", "ring"), ("G", "get off")]
    :on_foot(spot) if trip.day.town.stops.has(spot) => [
      ("Arrows", "walk"),
      ("Space", "wait"),
      ("W", "wait for bus"),
    ]
    :on_foot(_) => [("Arrows", "walk"), ("Space", "wait")]
  }

  moves + [("H", "hints"), ("P", "phone"), ("Q", "leave")]
}

// Finishes the sentence "You are …".
pub fn whereabouts(trip: Trip) -> Text {
  town = trip.day.town
  match trip.position {
    :aboard(seat) => "on the {trip.day.sign(seat.bus).words()}"
    :on_foot(spot) => if town.stops.get(spot) is some(stop) {
      "at the {stop.name} stop, on {stop.address()}"
    } else if town.places.first_where(place => place.spot == spot) is some(place) {
      "at {place.name}, on {place.address()}"
    } else {
      town.streets.describe(spot)
    }
  }
}

fn street_scene(trip: Trip, spot: Spot) {
  marks = Marks { learner: spot, goal: trip.outing.to.spot, closed: trip.day.closed }
  ui.row(height: :fill, () => {
    ui.canvas((edit frame) => map_view.draw(edit frame, trip.day.town, spot.square, marks))
    if trip.day.town.stops.has(spot) { bus_view.timetable(trip, spot) }
  })
}
