// The screen of a trip that's under way, and its keys.
import extra/term_ui as ui
import extra/tui
import ./map_view { Marks }
import ./minutes
import ./palette
import ./practice { Practice }
import ./streets { Direction, Spot }
import ./trip { Trip }
import ./widgets

pub fn show(edit practice: Practice) {
  trip = practice.trip
  widgets.title_bar("Going to {trip.outing.to.name}", "Time {minutes.clock(trip.clock)}")
  ui.label(" You are {whereabouts(trip)}.", style: palette.strong)
  if trip.position is :on_foot(spot) { street_scene(trip, spot) }
  ui.column(height: :fixed(2), padding: (1, 0), () => ui.text(practice.news))
  widgets.keys([("Arrows", "walk"), ("Space", "wait"), ("Q", "leave")])

  for direction in Direction.all {
    if ui.is_pressed(arrow_key(direction)) { practice.act(:walk(direction)) }
  }

  if ui.is_pressed(:char(' ')) { practice.act(:wait) }
}

table arrow_key(direction: Direction) -> tui.Key {
  :north => :up
  :east  => :right
  :south => :down
  :west  => :left
}

// Finishes the sentence "You are …".
fn whereabouts(trip: Trip) -> Text {
  town = trip.day.town
  match trip.position {
    :aboard(seat) => "on the {trip.day.sign(seat.bus).words()}"
    :on_foot(spot) => if town.stops.get(spot) is some(stop) {
      "at the {stop.name} stop, on {stop.address()}"
    } else if town.places.first_where(place => place.spot == spot) is some(place) {
      "at {place.name}, on {place.address()}"
    } else {
      town.streets.describe(spot)
    }
  }
}

fn street_scene(trip: Trip, spot: Spot) {
  marks = Marks { learner: spot, goal: trip.outing.to.spot }
  ui.canvas((edit frame) => map_view.draw(edit frame, trip.day.town, spot.square, marks))
}
