// Pictures of buses: those at a stop, the stop's timetable, and the inside of the one that she's
// on.
import extra/term_ui as ui
import extra/tui
import ./day { Arrival }
import ./minutes
import ./palette
import ./routes { Sign }
import ./streets { Spot }
import ./trip { Seat, Trip }

// Letters choose a bus, since a digit could be mistaken for its number.
pub const bus_keys: [u8] = "abc"

const timetable_rows = 8

const bus_width = 24

// The columns that a sign has, and the rows of a bus's picture apart from its sign.
const sign_width = bus_width - 4
const picture_rows = 9

// Shows the fronts of as many buses as there are keys. A long sign wraps, and pushes out the rest
// of the picture if it has to, because one that was cut short could read as another.
pub fn buses(trip: Trip, shown: [Arrival], total: Size) {
  ui.with_size((_, rows) => ui.column(height: :fill, padding: (1, 0), () => {
    has_room = shown.all(arrival => sign_rows(arrival.sign) + picture_rows <= rows)
    ui.spacer()
    ui.row(gap: 2, () => {
      for index, arrival in shown {
        bus_front(trip, arrival, Char(bus_keys[index].upper_ascii()), has_room)
      }
    })

    if total > shown.size {
      ui.label("{total} buses are here. Press Tab to see the others.")
    }

    ui.spacer()
  }))
}

fn sign_rows(sign: Sign) -> Size {
  tui.wrap([tui.Run { text: "{sign.number}\n{sign.destination}" }], sign_width).size
}

fn bus_front(trip: Trip, arrival: Arrival, key: Char, has_room: Bool) {
  is_full = trip.day.is_full(arrival.bus)
  ui.column(width: :fixed(bus_width), () => {
    ui.panel(if is_full { "FULL" } else { "" }, () => {
      ui.column(padding: (1, 0), style: palette.sign, () => {
        ui.text(arrival.sign.number, align: :center)
        ui.text(arrival.sign.destination, align: :center)
      })

      if not has_room { return }
      ui.label("╭──────────────────╮", align: :center)
      ui.label(
        if is_full { "│ o oo o ooo o  o  │" } else { "│               o  │" },
        align: :center,
      )
      ui.label("╰──────────────────╯", align: :center)
      ui.label("(O)    ======    (O)", align: :center)
    })

    if has_room { ui.label("▀▀▀            ▀▀▀", align: :center) }
    ui.label("{key}: get on this bus", style: palette.key, align: :center)
  })
}

// The buses that will really come, as a stop's live display would show them.
pub fn timetable(trip: Trip, spot: Spot) {
  ui.panel("Next buses", width: :fixed(34), padding: (1, 0), () => {
    if trip.day.closed.has(spot) {
      return ui.text("STOP CLOSED. Please use another.", palette.alert)
    }

    coming = trip.buses_to_come()
    if coming.is_empty() { ui.text("No more buses leave from this stop today.") }
    for arrival in coming.first_items(timetable_rows) {
      note = if trip.day.delay(arrival.bus) > 0 { " (late)" } else { "" }
      ui.row(gap: 1, () => {
        ui.label(minutes.clock(arrival.time), align: :right, width: :fixed(5))
        ui.text("{arrival.sign.words()}{note}", width: :fill)
      })
    }
  })
}

pub fn inside(trip: Trip, seat: Seat, is_display_broken: Bool) {
  ui.row(height: :fill, gap: 2, padding: (1, 1), () => {
    ui.panel("Inside the bus", width: :fill, gap: 1, padding: (2, 1), () => {
      ui.column(padding: (1, 1), style: palette.sign, () => {
        ui.text(
          if is_display_broken { "· · · · ·" } else { announcement(trip, seat) },
          align: :center,
        )
      })

      bell = if seat.has_rung { palette.alert } else { palette.faint }
      ui.label(if seat.has_rung { "● STOPPING" } else { "○ Bell not rung" }, bell, :center)
      doors = if seat.are_doors_open { "▐█  DOORS OPEN  █▌" } else { "▐███ doors shut ███▌" }
      ui.label(doors, if seat.are_doors_open { palette.goal } else { palette.faint }, :center)
    })

    if is_display_broken {
      ui.panel("Window", width: :fixed(32), padding: (1, 1), () => {
        ui.text(
          if seat.are_doors_open { "The stop outside says:" } else { "The last stop that you saw:" }
        )
        ui.text(trip.day.stop(seat.bus, seat.call).name, palette.strong)
      })
    } else {
      ui.panel("Stops", width: :fixed(32), padding: (1, 0), () => line_diagram(trip, seat))
    }
  })
}

fn announcement(trip: Trip, seat: Seat) -> Text {
  here = trip.day.stop(seat.bus, seat.call).name
  if seat.call == trip.day.route(seat.bus).last_call() { return "Last stop: {here}" }
  if seat.are_doors_open { return "This stop: {here}" }
  "Next stop: {trip.day.stop(seat.bus, seat.call + 1).name}"
}

// The route from a little behind the bus.
fn line_diagram(trip: Trip, seat: Seat) {
  for call in max(seat.call - 2, 0)..trip.day.route(seat.bus).calls.size {
    name = trip.day.stop(seat.bus, call).name
    if call == seat.call and seat.are_doors_open {
      ui.label("YOU {name}", style: palette.learner)
    } else if call <= seat.call {
      ui.label(" ●  {name}", style: palette.faint)
      if call == seat.call { ui.label("YOU", style: palette.learner, width: :fit) }
    } else {
      ui.label(" ○  {name}")
    }
  }
}
