// Crosses a city in the built program, PROGRAM, by doing what its hints say, and checks the card
// that it saves. The city has 1,600 stops and 80 routes, with a bus on each every five minutes.
// It's crossed with no change minutes, and again with the most.
import exec
import io
import net
import settings
import tasks
import extra/tui

const blocks = 20
const block_size = 4
const edge = blocks * block_size
const due_trips = 50

fn square(column: Int, row: Int) -> Text {
  first = if column < 26 { "" } else { "{Char('A' + u8(column / 26 - 1))}" }
  "{first}{Char('A' + u8(column % 26))}{row + 1}"
}

fn route(number: Str, stops: [Text], side: Str) -> Text {
  var lines = "bus {number}: 5:00 to 23:00 every 5\n"
  for index, stop in stops { lines.add("+{2 * index} {stop}, {side}\n") }
  lines
}

fn city() -> Text {
  var text = ""
  for road in 0..blocks {
    at = road * block_size
    across = List.filled_by(blocks, block => "Street {road} No {block}")
    down = List.filled_by(blocks, block => "Avenue {road} No {block}")
    text.add("street Street {road}: {square(0, at)} {square(edge, at)}\n")
    text.add("street Avenue {road}: {square(at, 0)} {square(at, edge)}\n")
    for block in 0..blocks {
      text.add("stop {across[block]}: {square(block * block_size + 1, at)}\n")
      text.add("stop {down[block]}: {square(at, block * block_size + 1)}\n")
    }

    text.add(route("S{road}", across, "south") + route("S{road}", across.reversed(), "north"))
    text.add(route("A{road}", down, "west") + route("A{road}", down.reversed(), "east"))
  }

  text.add("""
    street Island Road: ZA999 ZZ999
    place Island: ZZ999 north
    place Home: {square(2, 0)} north
    place Work: {square(edge - 2, edge - block_size)} south
    trip Home to Work: 8:00
    trip Home to Island: 8:00
    place Hostel: {square(1, 0)} south
    trip Hostel to Island: 0:00
    trip Island to Work: by 23:00
    """)
  for minute in 0..due_trips { text.add("\ntrip Home to Work: by 12:{minute.zero_pad(2)}") }
  text
}

fn shown(screen: tui.Pane) -> Text { screen.frame(0).text() }

// Types a key, and plays the program's output on `screen` until a new frame has this text.
fn press(terminal: net.Conn, edit screen: tui.Pane, keys: Str, text: Str = "") {
  before = shown(screen)
  start = Clock.monotonic()
  terminal.add(keys.bytes)
  while screen.is_updating() or shown(screen) == before or not shown(screen).contains(text) {
    output = tasks.limit_waits(30s, () => terminal.next()) catch _ { none }
    _ = screen.push(output else panic("it didn't show {text}, but {shown(screen)}"))
  }

  took = Clock.monotonic() - start
  if took > 200ms { Console.print("It took {took} to show \"{text}\".") }
}

// Each stop has just one route, so the only bus that comes is hers.
const keys_for_hints: List<(Text, Text)> = [
  ("press Up", "\x1b[A"),
  ("press Down", "\x1b[B"),
  ("press Right", "\x1b[C"),
  ("press Left", "\x1b[D"),
  ("press Space", " "),
  ("press W", "w"),
  ("press R", "r"),
  ("press G", "g"),
  ("Get on the", "a"),
]

fn follow_hints(terminal: net.Conn, edit screen: tui.Pane) {
  while not shown(screen).contains("You made it to Work!") {
    (_, key) = keys_for_hints.first_where(((words, _)) => shown(screen).contains(words))
      else panic("there's no hint in {shown(screen)}")
    press(terminal, edit screen, key)
  }
}

// The program searches the city for each due time as it starts. If it did so at each key too, ten
// keys would take longer than that, on a machine of any speed.
fn press_ten_times(terminal: net.Conn, edit screen: tui.Pane, key: Str, time_to_start: Duration) {
  start = Clock.monotonic()
  for _ in 0..10 { press(terminal, edit screen, key) }
  took = Clock.monotonic() - start
  if took > time_to_start { panic("ten keys took {took} on {shown(screen)}") }
}

// Each of its two rides has to count up through the stops of one road.
fn check_card(card: Str) {
  rides = card.split_text("Take the").list()[1..]
  if rides.size != 2 { panic("it doesn't have two rides: {card}") }
  for ride in rides {
    numbers = ride.lines().filter_map(line => match line.words().list() {
      ["|", position, _, _, "No", number, ..] if position.ends_with(".") => number.to_int()
      else => none
    })

    if numbers.size < 15 or numbers != List.filled_by(numbers.size, index => numbers[0] + index) {
      panic("its stops aren't in order: {card}")
    }
  }
}

// The clock's time in a ride's first sentence, in minutes.
fn boarding_time(ride: Str) -> Int {
  words = ride.cut('.').0.words().filter(word => word.contains(":"))
  (hours, some(minutes)) = words[0].cut(':') else panic("it has no time: {ride}")
  (some(hour), some(minute)) = (hours.to_int(), minutes.to_int()) else panic("not a time: {ride}")
  60 * hour + minute
}

// A bus takes two minutes from stop to stop, and the card numbers each of them.
fn check_change(card: Str, change_minutes: Int) {
  [_, first, second] = card.split_text("Take the").list() else panic("not two rides: {card}")
  stops = first.lines()
    .count(line => line.words().get(1) is some(word) and word.trim_suffix(".").to_int() is not none)
  if boarding_time(first) + 2 * (stops - 1) + change_minutes > boarding_time(second) {
    panic("its change is too quick: {card}")
  }
}

fn main() {
  cross_city(0, "card-1.txt", "card-2.txt")
  cross_city(15, "card-3.txt", "card-4.txt")
}

fn cross_city(change_minutes: Int, first_card: Str, timed_card: Str) {
  setting = if change_minutes == 0 { "" } else { "\nchange minutes: {change_minutes}" }
  io.save("city.txt", city() + setting)
  program = settings.program("PROGRAM") else panic("PROGRAM isn't set")
  options = exec.Start {
    input: :terminal,
    output: :terminal,
    rows: 24,
    columns: 80,
    input_permit: exec.any_input(),
  }

  start = Clock.monotonic()
  :started(child) = exec.start("{program} city.txt", options) else panic("it didn't start")
  terminal = Exec.stream(child, :input) else panic("it has no terminal")
  var screen = tui.Pane.new(80, 24, 0)
  press(terminal, edit screen, "", "Which trip")
  time_to_start = Clock.monotonic() - start
  press(terminal, edit screen, "\r", "You are at Home")
  follow_hints(terminal, edit screen)
  press(terminal, edit screen, "s", first_card)
  check_card(io.read_text("pocket-cards/{first_card}"))

  // The whole city has to be searched before it's clear that no bus goes to the island.
  press(terminal, edit screen, "\r\x1b[B\r", "Press P to call your helper")

  // That search mustn't be made again for each minute of a five-hour wait.
  press(terminal, edit screen, "q\r\x1b[B\r", "Time 0:00")
  press(terminal, edit screen, "w", "Time 5:00")

  press(terminal, edit screen, "q\r\x1b[B\r", "no way to get from Island to Work by 23:00")
  press_ten_times(terminal, edit screen, "\x1b[B", time_to_start)
  press(terminal, edit screen, "\r", "Be there by 12:09")
  follow_hints(terminal, edit screen)
  if not shown(screen).contains("on time.") { panic("she's late: {shown(screen)}") }
  press(terminal, edit screen, "s", timed_card)
  card = io.read_text("pocket-cards/{timed_card}")
  check_card(card)
  check_change(card, change_minutes)

  press(terminal, edit screen, "\rhe", "1,600 stops, 80 bus routes")
  press_ten_times(terminal, edit screen, "\r", time_to_start)
  press(terminal, edit screen, "x", "Line 11:")

  // However long a key takes, Alt-Y isn't Esc and then Y.
  press(terminal, edit screen, "\x1byz", "xz")
  press(terminal, edit screen, "\x1b", "Throw away your changes?")
  press(terminal, edit screen, "n\x03yq", "Which trip")
  terminal.add("q".bytes)

  // Read to the end, since it can't end while the terminal's buffer is full.
  while tasks.limit_waits(10s, () => terminal.next()) is not none {}
  if not exec.wait_for_end(child) is :exited(0) { panic("it didn't end cleanly") }
}
