// The dialogs over a trip's screen: the phone, with the words to say, and the question before she
// leaves.
import extra/term_ui as ui
import ./app { App }
import ./minutes
import ./palette
import ./town { Helper }
import ./trip { Trip }
import ./trip_view
import ./widgets { is_letter_pressed }

type Answer = yes | no

pub fn show(edit app: App, trip: Trip, arrival_to_report: Int?) {
  if is_letter_pressed('p') {
    app.trip_dialog = if arrival_to_report is some(arrival) {
      :phone_ahead(arrival)
    } else {
      :phone_for_help
    }
  }

  if is_letter_pressed('q') { app.trip_dialog = :leave }
  dialog = app.trip_dialog else return
  helper = app.town.helper
  answer = match dialog {
    :phone_for_help => phone(helper, call_for_help(trip, helper))
    :phone_ahead(arrival) => phone(helper, call_ahead(trip, arrival))
    :leave => confirm_leaving()
  }

  if answer is not none { app.trip_dialog = none }
  if answer != :yes { return }
  match dialog {
    :phone_for_help =>
      app.go_to(:trips, "You called {helper.name} and said where you were. Well done.")
    :phone_ahead(_) => if edit app.screen is :practicing(practice) { practice.phone_ahead() }
    :leave => app.go_to(:trips)
  }
}

// Shows what Enter and Esc mean, and returns none until one is pressed.
fn ask(yes: Str, no: Str) -> Answer? {
  widgets.keys([("Enter", yes), ("Esc", no)])
  if ui.is_pressed(:escape) { :no } else if ui.is_pressed(:enter) { :yes } else { none }
}

fn confirm_leaving() -> Answer? {
  var answer: Answer? = none
  ui.dialog("leave", "Leave this trip?", () => answer = ask("leave", "keep going"))
  answer
}

// `yes` and `no` are what it means to make the call, and not to.
data PhoneCall { lead_in: Text, script: Text, yes: Text, no: Text }

fn phone(helper: Helper, call: PhoneCall) -> Answer? {
  var answer: Answer? = none
  ui.dialog("phone", "Call {helper.name}", width: :fixed(64), gap: 1, () => {
    if not helper.phone.is_empty() { ui.text("The number is {helper.phone}.", palette.strong) }
    ui.text(call.lead_in)
    ui.text("\"{call.script}\"", palette.strong)
    answer = ask(call.yes, call.no)
  })

  answer
}

fn call_for_help(trip: Trip, helper: Helper) -> PhoneCall {
  PhoneCall {
    lead_in: "Stay where you are, and say:",
    script: "Hello, I need some help. {where_i_am(trip)} I want to go to {trip.outing.to.name}.",
    yes: "wait for {helper.name}",
    no: "keep going",
  }
}

fn call_ahead(trip: Trip, arrival: Int) -> PhoneCall {
  PhoneCall {
    lead_in: "Say:",
    script: "Hello, I will be late. {where_i_am(trip)} "
      + "I will get to {trip.outing.to.name} at {minutes.clock(arrival)}.",
    yes: "call, and keep going",
    no: "don't call",
  }
}

fn where_i_am(trip: Trip) -> Text {
  last_stop = if trip.position is :aboard(seat) {
    " The bus has got as far as {trip.day.stop(seat.bus, seat.call).name}."
  } else {
    ""
  }

  "I am {trip_view.whereabouts(trip)}.{last_stop}"
}
