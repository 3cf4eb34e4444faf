// The screen of a trip that's under way, and its keys.
import extra/term_ui as ui
import extra/tui
import ./bus_view { bus_keys }
import ./map_view { Marks }
import ./minutes
import ./palette
import ./practice { Practice }
import ./streets { Direction, Spot }
import ./trip { Trip }
import ./widgets { is_letter_pressed }

pub fn show(edit practice: Practice) {
  trip = practice.trip
  widgets.title_bar("Going to {trip.outing.to.name}", "Time {minutes.clock(trip.clock)}")
  ui.label(" You are {whereabouts(trip)}.", style: palette.strong)
  buses = practice.buses_in_view(bus_keys.size)
  match trip.position {
    :aboard(seat) => bus_view.inside(trip, seat)
    :on_foot(spot) if buses.is_empty() => street_scene(trip, spot)
    :on_foot(_) => bus_view.buses(trip, buses, trip.buses_here().size)
  }

  ui.column(height: :fixed(2), padding: (1, 0), () => ui.text(practice.news))
  is_aboard = trip.position is :aboard(_)
  widgets.keys(key_list(trip))

  for direction in Direction.all {
    if ui.is_pressed(arrow_key(direction)) { practice.act(:walk(direction)) }
  }

  for index, arrival in buses {
    if is_letter_pressed(bus_keys[index]) { practice.act(:board(arrival.bus, arrival.call)) }
  }

  if ui.is_pressed(:tab) { practice.look_further(bus_keys.size) }
  if ui.is_pressed(:char(' ')) {
    practice.act(if is_aboard { :ride } else { :wait })
  }

  if not is_aboard and is_letter_pressed('w') { practice.wait_for_bus() }
  if is_letter_pressed('r') { practice.act(:ring) }
  if is_letter_pressed('g') { practice.act(:get_off) }
}

fn key_list(trip: Trip) -> List<(Str, Str)> {
  moves: List<(Str, Str)> = match trip.position {
    :aboard(_) => [("Space", "ride on"), ("R", "ring the bell"), ("G", "get off")]
    :on_foot(spot) if trip.day.town.stops.has(spot) => [
      ("Arrows", "walk"),
      ("Space", "wait"),
      ("W", "wait for a bus"),
    ]
    :on_foot(_) => [("Arrows", "walk"), ("Space", "wait")]
  }

  moves + [("Q", "leave")]
}

table arrow_key(direction: Direction) -> tui.Key {
  :north => :up
  :east  => :right
  :south => :down
  :west  => :left
}

// Finishes the sentence "You are …".
fn whereabouts(trip: Trip) -> Text {
  town = trip.day.town
  match trip.position {
    :aboard(seat) => "on the {trip.day.sign(seat.bus).words()}"
    :on_foot(spot) => if town.stops.get(spot) is some(stop) {
      "at the {stop.name} stop, on {stop.address()}"
    } else if town.places.first_where(place => place.spot == spot) is some(place) {
      "at {place.name}, on {place.address()}"
    } else {
      town.streets.describe(spot)
    }
  }
}

fn street_scene(trip: Trip, spot: Spot) {
  marks = Marks { learner: spot, goal: trip.outing.to.spot }
  ui.row(height: :fill, () => {
    ui.canvas((edit frame) => map_view.draw(edit frame, trip.day.town, spot.square, marks))
    if trip.day.town.stops.has(spot) { bus_view.timetable(trip) }
  })
}
