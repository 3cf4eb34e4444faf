// Reads the text in which a helper describes a town. maple_bay.txt explains each kind of line.
import unicode
import ./minutes
import ./routes { Call, Route, Site }
import ./streets { Direction, Spot, Square }
import ./town { Choices, Helper, Surprise, Times, Town, TripLine }

pub const invented: Str = embed "maple_bay.txt"

const most_spare_minutes = 60
const most_change_minutes = 15

// Notepad may begin a file with this. It can't be seen, and isn't part of the first line.
const byte_order_mark = "\u{feff}"

// What's wrong, in words for the helper.
pub data Problem { line_number: Int, line: Text, advice: Text }

pub fn Problem.words(self) -> Text { "Line {@line_number}, \"{@line}\": {@advice}" }

// Entries are read in this order, whatever their order in the text, as each kind may refer to the
// kinds above it.
table Kind       | word: Str        | is_named: Bool | example: Str {
  town           | "town"           | false          | "town: Maple Bay"
  helper         | "helper"         | false          | "helper: Sam, 555-0142"
  longest_walk   | "longest walk"   | false          | "longest walk: 10"
  spare_minutes  | "spare minutes"  | false          | "spare minutes: 5"
  change_minutes | "change minutes" | false          | "change minutes: 3"
  surprises      | "surprises"      | false          | "surprises: late, full"
  street         | "street"         | true           | "street High Street: A4 X4"
  crossing       | "crossing"       | false          | "crossing: G4 I4"
  stop           | "stop"           | true           | "stop Library: I4 north"
  place          | "place"          | true           | "place Home: D2 east"
  bus            | "bus"            | true           | "bus 12: 7:00 to 21:00 every 20, 21:45"
  trip           | "trip"           | true           | "trip Home to Pool: 8:55"
}

// A town has at most one line for each setting.
fn Kind.is_setting(self) -> Bool {
  self is :town | :helper | :longest_walk | :spare_minutes | :change_minutes | :surprises
}

type Line { number: Int, text: Text }

// A line such as "stop Library: I4". A bus also has the lines below it that begin with +.
type Entry { line: Line, kind: Kind, name: Text, value: Text, calls: List<Line> = [] }

// The stops by `unicode.name_key`. A city is read again at each key in the editor, so they can't be
// searched one by one.
type StopNames = Map<Text, List<Site>>

fn Line.problem(self, advice: Str) -> Problem {
  Problem { line_number: @number, line: @text, advice }
}

fn Entry.misshapen(self) -> Problem { @line.problem("Write it like this: {@kind.example}") }

pub fn parse(text: Str) -> Town fails Problem {
  entries = read_entries(text)
  var town = Town {}, stop_names = StopNames()
  for kind in Kind.all {
    for entry in entries {
      if entry.kind == kind { add_entry(edit town, edit stop_names, entry) }
    }
  }

  town
}

// A file's text without what Notepad adds, which the helper couldn't see in the editor.
pub fn plain_text(file: Str) -> Text {
  var text = file
  while text.strip_prefix(byte_order_mark) is some(rest) { text = rest }
  text.replace("\r\n", "\n")
}

// Returns the text with these choices in its line of surprises, which is added if there's none. All
// else is kept, even a mistake.
pub fn with_choices(text: Str, choices: Choices) -> Text {
  var lines = text.lines().map(line => "{line}")
  found = lines.find_last_where(line => is_surprises_line(line))
  var words = if found is some(index) {
    surprise_words(lines[index].cut(':').1 else "")
  } else {
    []
  }

  for surprise, is_allowed in choices {
    words.retain(word => word != surprise.word)
    if is_allowed { words.push(surprise.word) }
  }

  line = if words.is_empty() { "surprises: none" } else { "surprises: {words.join(", ")}" }
  match found {
    some(index) => lines[index] = line
    none => lines.push(line)
  }

  ending = if text.contains("\r\n") { "\r\n" } else { "\n" }
  lines.join(ending) + ending
}

fn is_surprises_line(line: Str) -> Bool {
  (head, value) = line.trim_prefix(byte_order_mark).cut(':')
  value is not none and unicode.trim(head).lower_ascii() == Kind.surprises.word
}

fn surprise_words(value: Str) -> List<Text> {
  spaced = unicode.trim(value).lower_ascii().replace(",", " ")
  spaced.words().filter(word => word != "none").map(word => "{word}")
}

fn read_entries(text: Str) -> List<Entry> {
  var entries = List<Entry>()
  for index, raw in text.trim_prefix(byte_order_mark).lines() {
    line = Line { number: index + 1, text: unicode.trim(raw) }
    if line.text.is_empty() or line.text.starts_with("#") { continue }
    if not line.text.starts_with("+") {
      entry = read_entry(line)
      if entry.kind.is_setting()
          and entries.first_where(other => other.kind == entry.kind) is some(first) {
        fail line.problem(
          "\"{entry.kind.word}\" is on both line {first.line.number} and line {line.number}. Keep just one of them."
        )
      }

      entries.push(entry)
    } else if entries.last()?.kind == :bus {
      entries[entries.size - 1].calls.push(line)
    } else {
      fail line.problem("A line that begins with + goes below a bus.")
    }
  }

  entries
}

fn read_entry(line: Line) -> Entry {
  (head, value) = line.text.cut(':')
  kind = Kind.all.first_where(kind => "{head.lower_ascii()} ".starts_with("{kind.word} "))
    else fail line.problem(
      "Begin the line with one of: {Kind.all.map(kind => kind.word).join(", ")}."
    )

  name = unicode.trim(head[kind.word.size..])
  entry = Entry { line, kind, name, value: unicode.trim(value else "") }
  if entry.value.is_empty() or name.is_empty() == kind.is_named { fail entry.misshapen() }
  entry
}

fn add_entry(edit town: Town, edit stop_names: StopNames, entry: Entry) {
  match entry.kind {
    :town => town.name = entry.value
    :helper => town.helper = read_helper(entry)
    :longest_walk =>
      town.longest_walk = read_minutes(entry, minutes.per_day, "A walk has to finish within a day.")
    :spare_minutes => town.spare_minutes =
      read_minutes(entry, most_spare_minutes, "Spare minutes go from 0 to {most_spare_minutes}.")
    :change_minutes => town.change_minutes =
      read_minutes(entry, most_change_minutes, "Change minutes go from 0 to {most_change_minutes}.")
    :surprises => town.surprises = read_surprises(entry)
    :street => add_street(edit town, entry)
    :crossing => add_crossings(edit town, entry)
    :stop => add_stops(edit town, edit stop_names, entry)
    :place => add_place(edit town, entry)
    :bus => add_route(edit town, stop_names, entry)
    :trip => add_trip_line(edit town, entry)
  }
}

fn read_count(text: Str) -> Size? { Size.of(try text.parse_digits(10)) }

fn read_side(text: Str) -> Direction? { Direction.from_name(text.trim().lower_ascii()) }

fn is_called(site: Site, name: Str) -> Bool {
  unicode.name_key(site.name) == unicode.name_key(name)
}

fn read_helper(entry: Entry) -> Helper {
  (name, phone) = entry.value.cut(',')
  if name.is_blank() { fail entry.misshapen() }
  Helper { name: name.trim(), phone: (phone else "").trim() }
}

// `advice` is for a number that's over `most`.
fn read_minutes(entry: Entry, most: Size, advice: Str) -> Size {
  count = read_count(entry.value) else fail entry.misshapen()
  if count > most { fail entry.line.problem(advice) }
  count
}

fn read_surprises(entry: Entry) -> List<Surprise> {
  var allowed = List<Surprise>()
  for word in surprise_words(entry.value) {
    surprise = Surprise.all.first_where(surprise => surprise.word == word)
      else fail entry.line.problem(
        "Choose from: none, {Surprise.all.map(known => known.word).join(", ")}."
      )

    _ = allowed.push_unique(surprise)
  }

  allowed
}

fn read_square(line: Line, word: Str) -> Square {
  Square.parse(word) else fail line.problem("{word} isn't a square. They go from A1 to ZZ999.")
}

fn read_time(line: Line, word: Str) -> Int {
  minutes.parse(word) else fail line.problem("{word} isn't a time. They go from 0:00 to 23:59.")
}

fn add_street(edit town: Town, entry: Entry) {
  squares = entry.value.words().map(word => read_square(entry.line, word))
  if squares.size < 2 { fail entry.misshapen() }
  for index in 1..squares.size {
    (from, to) = (squares[index - 1], squares[index])
    town.streets.add(entry.name, from, to) catch reason {
      fail entry.line.problem(match reason {
        :not_straight => "{from.name()} to {to.name()} has to go straight across or straight down."
        :overlaps(other) => "This runs on top of {other}."
      })
    }
  }
}

fn add_crossings(edit town: Town, entry: Entry) {
  for word in entry.value.words() {
    square = read_square(entry.line, word)
    if town.streets.names_at(square).is_empty() {
      fail entry.line.problem("No street is at {word}.")
    }

    town.streets.add_crossing(square)
  }
}

// Reads "I4 north" as one site, and "I4" as one on each side of the road.
fn read_sites(town: Town, entry: Entry) -> List<Site> {
  (word, chosen): (Str, Direction?) = match entry.value.words().list() {
    [word] => (word, none)
    [word, side] => (word, some(read_side(side) else fail entry.misshapen()))
    else => fail entry.misshapen()
  }

  square = read_square(entry.line, word)
  names = town.streets.names_at(square)
  if names.is_empty() { fail entry.line.problem("No street is at {word}.") }
  sides = town.streets.sides(square)
  [one, other] = sides else fail entry.line.problem("{word} is a corner. Use a square next to it.")
  if chosen is some(side) and not sides.has(side) {
    fail entry.line.problem("The sides of the road at {word} are {one.name} and {other.name}.")
  }

  sides.filter(side => chosen is none or chosen == side).map(side => Site {
    name: entry.name,
    street: names.join(" and "),
    side,
    spot: Spot.beside(square, side),
  })
}

const comma_or_space = ascii_set(", \t")

// Below a bus, a direction after the last comma is a side of the road, so no name can end that way.
fn check_stop_name(entry: Entry) {
  (start, some(ending)) = entry.name.cut_last(',') else return
  if read_side(unicode.name_key(ending)) is none { return }
  suggestion = "{start.trim_chars(comma_or_space)} {unicode.trim(ending)}"
  fail entry.line.problem(
    "This name seems to end in a side of the road. Write it without the comma: {suggestion.trim()}"
  )
}

fn add_stops(edit town: Town, edit stop_names: StopNames, entry: Entry) {
  check_stop_name(entry)
  for stop in read_sites(town, entry) {
    if town.stops.get(stop.spot) is some(other) {
      fail entry.line.problem("The {other.name} stop is already there.")
    }

    edit namesakes = stop_names.get_or_insert(unicode.name_key(stop.name), [])
    if namesakes.any(other => other.side == stop.side) {
      fail entry.line.problem("There's already a {stop.name} stop on a {stop.side.name} side.")
    }

    namesakes.push(stop)
    town.stops[stop.spot] = stop
  }
}

fn add_place(edit town: Town, entry: Entry) {
  [place] = read_sites(town, entry) else fail entry.misshapen()
  if town.places.any(other => is_called(other, place.name)) {
    fail entry.line.problem("There's already a place called {place.name}.")
  }

  town.places.push(place)
}

// Reads a timetable such as "7:00 to 21:00 every 20, 21:45".
fn read_starts(entry: Entry) -> List<Size> {
  var starts = Set<Size>()
  for part in entry.value.split(',') {
    match part.words().list() {
      [first, "to", last, "every", gap] => {
        (from, to) = (read_time(entry.line, first), read_time(entry.line, last))
        step = read_count(gap) else fail entry.misshapen()
        if step == 0 or to < from { fail entry.misshapen() }
        for index in 0..=(to - from) / step { starts.add(from + index * step) }
      }
      times => for time in times { starts.add(read_time(entry.line, time)) }
    }
  }

  if starts.is_empty() { fail entry.misshapen() }
  starts.keys().sorted()
}

// Reads a line such as "+3 Library, north". The side can be left out if only one has that stop.
fn read_call(stop_names: StopNames, line: Line) -> Call {
  misshapen = line.problem("Write it like this: +3 Library, north")
  (count, some(rest)) = line.text[1..].trim().cut(' ') else fail misshapen
  offset = read_count(count) else fail misshapen
  if offset > minutes.per_day {
    fail line.problem("A bus has to finish its route within a day.")
  }

  (before_comma, after_comma) = rest.cut_last(',')
  side = if after_comma is some(word) { read_side(word) } else { none }
  name = (if side is none { rest } else { before_comma }).trim()
  named =
    stop_names.get(unicode.name_key(name)) else fail line.problem("There's no stop called {name}.")
  [stop] = named.filter(stop => side is none or side == stop.side) else {
    sides = named.map(stop => stop.side.name).join(" or ")
    fail line.problem("Say which side of the road, after a comma: {sides}.")
  }

  Call { stop, offset }
}

fn add_route(edit town: Town, stop_names: StopNames, entry: Entry) {
  starts = read_starts(entry)
  var calls = List<Call>()
  for line in entry.calls {
    call = read_call(stop_names, line)
    if calls.last() is some(previous) {
      if call.offset < previous.offset {
        fail line.problem("This is earlier than the stop above. Count from the first stop.")
      }

      if call.stop == previous.stop { fail line.problem("This is the same as the stop above.") }
    }

    calls.push(call)
  }

  if calls.size < 2 {
    fail entry.line.problem("List two stops or more below the bus, like this: +3 Library, north")
  }

  town.network.add(Route { number: entry.name, calls, starts }) catch taken {
    fail entry.line.problem(
      "Another bus says {taken.sign.words()} but has other stops. Give this one its own number."
    )
  }
}

// Reads "8:00", "8:00 by 9:00" or "by 9:00".
fn read_trip_times(entry: Entry) -> Times {
  words = entry.value.words().list()
  by_at = words.find_where(word => word.equals_no_case_ascii("by"))
    else return :start(read_time(entry.line, entry.value))

  match (words[..by_at], words[by_at + 1..]) {
    ([], [end]) => :due(read_time(entry.line, end))
    ([start], [end]) => {
      (leaves, due) = (read_time(entry.line, start), read_time(entry.line, end))
      if due <= leaves {
        fail entry.line.problem("The due time has to be after she sets out.")
      }

      :start_and_due(leaves, due)
    }
    else => fail entry.line.problem("Write its times like this: 8:00 by 9:00, or just: by 9:00")
  }
}

fn add_trip_line(edit town: Town, entry: Entry) {
  times = read_trip_times(entry)

  // A place's name may have "to" in it, so every split is tried.
  parts = entry.name.split_text(" to ").list()
  for split in 1..parts.size {
    from =
      town.places.first_where(place => is_called(place, parts[..split].join(" to "))) else continue
    to = town.places.first_where(place => is_called(place, parts[split..].join(" to ")))
      else continue
    if from.spot == to.spot { fail entry.line.problem("This trip ends where it starts.") }
    return town.trip_lines.push(TripLine { from, to, times })
  }

  fail entry.line.problem(
    "Name two places that have their own lines, like this: {entry.kind.example}"
  )
}
