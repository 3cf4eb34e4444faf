import ./ely { ely_with_backup_bus, ely_with_harder_way }
import ./samples { time }

const base = """
  street High Street: A2 H2
  street Oak Lane: D1 D4
  stop Mill: A2
  stop Church, East Door: G2 south
  place Home: B2 north
  place Way to Go: D4 east
  """

// Returns the advice for the base town with these lines added, or "" if they're accepted.
fn advice(lines: Str) -> Text {
  _ = parse("{base}\n{lines}") catch problem { return problem.advice }
  ""
}

test "the invented town is read" {
  town = parse(invented)
  expect town.name == "Maple Bay" and town.helper == Helper { name: "Sam", phone: "555-0142" }
  expect town.stops.size == 24 and town.places.size == 5 and town.trip_lines.size == 7
  expect town.network.routes.map(route => route.sign().words()).join(", ")
    == "12 to Hospital, 12 to Old Mill, 12 to Market, 21 to College, 21 to Old Mill, "
      + "7 to Harbor, 7 to Market"
}

test "a timetable is sorted, and has each time once" {
  town =
    parse("{base}\nbus 1: 9:05 8:30, 8:00 to 9:10 every 30\n+0 mill, SOUTH\n+4 Church, East Door")
  route = town.network.routes[0]
  expect route.starts == [480, 510, 540, 545]
  expect route.calls.map(call => (call.stop.address(), call.offset))
    == [("the south side of High Street", 0), ("the south side of High Street", 4)]
  expect route.sign().words() == "1 to Church, East Door"
}

test "lines can be in any order, with any line endings" {
  town = parse("\u{feff}Trip home to Way to Go: 8:00\r\n\r\n# A note\r\n{base}")
  expect town.trip_lines.map(line => (line.title(), line.times))
    == [("Home to Way to Go", Times.start(480))]
}

test "an empty town is a start" { expect parse("").trip_lines.is_empty() }

test "a problem has its line" {
  expect parse("\n# A note\n  stop Mill: A2") fails Problem {
    line_number: 3,
    line: "stop Mill: A2",
    advice: "No street is at A2.",
  }
}

test "each mistake gets its own advice" {
  (lines, expected) = each(
    ("tram 4: 8:00", "Begin the line with one of"),
    ("stop: B2", "like this: stop Library"),
    ("town Maple Bay", "like this: town:"),
    ("helper: , 555", "like this: helper:"),
    ("longest walk: -1", "like this: longest walk"),
    ("longest walk: 1441", "within a day"),
    ("spare minutes: 61", "go from 0 to 60"),
    ("spare minutes: -1", "like this: spare minutes"),
    ("spare minutes: 5\nspare minutes: 5", "is on both line 7 and line 8"),
    ("change minutes: 16", "go from 0 to 15"),
    ("change minutes: soon", "like this: change minutes"),
    ("change minutes: -1", "like this: change minutes"),
    ("change minutes: 3\nchange minutes: 3", "is on both line 7 and line 8"),
    ("surprises: late, snow", "Choose from: none, late, canceled"),
    ("street Slope: A5", "like this: street"),
    ("street Slope: A5 B6", "A5 to B6 has to go straight"),
    ("street Low Street: G2 J2", "on top of High Street"),
    ("street Far: A5 A1000", "A1000 isn't a square"),
    ("crossing: B2 B3", "No street is at B3"),
    ("stop Cross: D2", "D2 is a corner"),
    ("stop Pond: B2 east", "are north and south"),
    ("stop Pond: B2 left", "like this: stop"),
    ("stop Pond: A2 north", "The Mill stop is already there"),
    ("stop mill: B2 north", "already a mill stop"),
    ("place Pond: C2", "like this: place"),
    ("place HOME: C2 north", "already a place"),
    ("+0 Mill, north", "goes below a bus"),
    ("bus 1: 8:00\n+0 Mill, north", "two stops or more"),
    ("bus 1: 25:00", "25:00 isn't a time"),
    ("bus 1: ,", "like this: bus"),
    ("bus 1: 8:00 to 9:00 every 0", "like this: bus"),
    ("bus 1: 9:00 to 8:00 every 5", "like this: bus"),
    ("bus 1: 8:00\n+0 Mill", "after a comma: north or south"),
    ("bus 1: 8:00\n+0 Church, East Door, north", "after a comma: south"),
    ("bus 1: 8:00\n+0 Pond", "no stop called Pond"),
    ("bus 1: 8:00\n+ Mill", "like this: +3"),
    ("bus 1: 8:00\n+1441 Mill, north", "within a day"),
    ("bus 1: 8:00\n+5 Mill, north\n+4 Mill, south", "earlier than the stop above"),
    ("bus 1: 8:00\n+0 Mill, north\n+4 Mill, north", "same as the stop above"),
    (
      "bus 1: 8:00\n+0 Mill, north\n+1 Mill, south\nbus 1: 9:00\n+0 Mill, south\n+1 Mill, north",
      "Another bus says 1 to Mill",
    ),
    ("trip Home to Moon: 8:00", "Name two places"),
    ("trip Home to Home: 8:00", "ends where it starts"),
  )
  expect advice(lines).contains(expected)
}

test "a trip may have a due time" {
  (typed, times) = each<(Str, Times)>(
    ("8:00", :start(time("8:00"))),
    ("8:00 by 9:00", :start_and_due(time("8:00"), time("9:00"))),
    ("by 9:00", :due(time("9:00"))),
    ("8:59  By  9:00", :start_and_due(time("8:59"), time("9:00"))),
  )
  expect parse(ely_with_harder_way(typed).text()).trip_lines[0].times == times
}

test "a due time that can't be is a mistake, with its line" {
  (times, expected) = each(
    ("9:00 by 9:00", "has to be after she sets out"),
    ("23:50 by 0:10", "has to be after she sets out"),
    ("8:00 by 24:00", "24:00 isn't a time"),
    ("by 24:00", "24:00 isn't a time"),
    ("by", "or just: by 9:00"),
    ("8:00 by", "like this: 8:00 by 9:00"),
    ("8:00 by 9:00 by 9:30", "like this: 8:00 by 9:00"),
    ("8:00 9:00", "8:00 9:00 isn't a time"),
  )
  _ = parse(ely_with_harder_way(times).text()) catch problem {
    expect problem.line_number == 21 and problem.advice.contains(expected)
    return
  }

  panic("it was accepted")
}

test "a stop's name can't end in a comma and a direction" {
  (name, suggestion) = each(
    ("Mill, North", "Mill North"),
    ("Mill,SOUTH", "Mill SOUTH"),
    ("Mill ,\u{a0}east", "Mill east"),
    ("Mill, Lower, West", "Mill, Lower West"),
    ("Mill,, North", "Mill North"),
    (", North", "North"),
  )
  expect parse("{ely_with_backup_bus().text()}\nstop {name}: K1") fails Problem {
    line_number: 19,
    ..,
  }

  expect advice("stop {name}: C2").ends_with("Write it without the comma: {suggestion}")
}

test "a stop's name can have a comma or a direction elsewhere, and a place's can end in both" {
  name = each("Mill, Lower", "Mill North", "North", "Mill, North Gate", "Mill, Northeast")
  expect parse(
    "{ely_with_backup_bus().text()}\nstop {name}: K1\nplace Mill, North: K1 north"
  ) succeeds
}

type Joint = space | comma | both | doubled
type Ending = north | south | east | west | lower

table Joint.text(self) -> Str {
  :space   => " "
  :comma   => ","
  :both    => ", "
  :doubled => " , , "
}

test "a bus goes to the stop that's named, and a name that's refused has one that will do" (
  endings: List<(Joint, Ending, Bool)>,
) {
  var name = "Mall"
  for (joint, ending, is_capital) in endings.first_items(3) {
    name.add("{joint.text()}{if is_capital { ending.name.upper_ascii() } else { ending.name }}")
  }

  if advice("stop {name}: C2 south").cut_text("comma: ").1 is some(suggestion) { name = suggestion }
  namesake = if name == "Mall" { "" } else { "stop Mall: F2" }
  town = parse("{base}\n{namesake}\nstop {name}: C2 south\nbus 1: 8:00\n+0 Mill, south\n+6 {name}")
  expect town.network.routes[0].calls[1].stop.name == name
}

type Setting = town | helper | longest_walk | spare_minutes | change_minutes | surprises

// Two ways to write each setting, with different values.
table Setting.line(self, is_other: Bool) -> Str {
  :town           | false => "town: Ely"
  :town           | true  => "TOWN : Soham"
  :helper         | false => "helper: Jo, 555-0100"
  :helper         | true  => "  Helper: Sam, 555-0142"
  :longest_walk   | false => "longest walk: 5"
  :longest_walk   | true  => "Longest Walk:7"
  :spare_minutes  | false => "spare minutes: 60"
  :spare_minutes  | true  => "Spare Minutes:0"
  :change_minutes | false => "change minutes: 0"
  :change_minutes | true  => "Change Minutes:15"
  :surprises      | false => "surprises: none"
  :surprises      | true  => "Surprises: late"
}

test "each setting that's typed counts, or the town is refused with both of its lines" (
  typed: List<(Setting, Bool)>,
) {
  lines = typed.map(((setting, is_other)) => setting.line(is_other))
  town = parse("{lines.join("\n")}\n{base}") catch problem {
    setting = typed[problem.line_number - 1].0
    first = 1 + (typed.find_where(other => other.0 == setting) else panic("it was typed"))
    expect first < problem.line_number and problem.advice.contains(setting.name.replace("_", " "))
    expect problem.advice.contains("line {first} and line {problem.line_number}")
    return
  }

  expect Set.of(typed.map(line => line.0)).size == typed.size
  for (setting, is_other) in typed {
    expect is_other == match setting {
      :town => town.name == "Soham"
      :helper => town.helper.phone == "555-0142"
      :longest_walk => town.longest_walk == 7
      :spare_minutes => town.spare_minutes == 0
      :change_minutes => town.change_minutes == 15
      :surprises => town.surprises == [:late_bus]
    }
  }
}

test "Maple Bay explains the change minutes, which are 0 unless they're set" {
  expect invented.contains("\"change minutes: 3\"") and parse(invented).change_minutes == 0
}

test "a damaged town is read or refused, with no panic" (position: u16, typed: Text, cut: u8) {
  at = Int(position) % invented.size
  text = "{invented[..at]}{typed}{invented[min(at + cut, invented.size)..]}"
  _ = parse(text) catch problem { expect 1 <= problem.line_number <= text.lines().size }
}

fn allowing_just(allowed: [Surprise]) -> Choices {
  Map.of(Surprise.all, surprise => (surprise, allowed.has(surprise)))
}

test "choosing surprises changes one line" {
  expect with_choices(invented, allowing_just([:late_bus, :full_bus]))
    == invented.replace("surprises: none", "surprises: late, full")
  expect with_choices("# Mine\r\ntown: Ely", allowing_just([]))
    == "# Mine\r\ntown: Ely\r\nsurprises: none\r\n"
}

test "choosing a surprise keeps a mistake, and a note that looks like the line" {
  expect with_choices("oops\n SURPRISES : snow full\n# surprises: late\n", allowing_just([
    :late_bus,
  ])) == "oops\nsurprises: snow, late\n# surprises: late\n"
}

test "the surprises that were chosen are read back" (allowed: List<Surprise>) {
  before = each(invented, base, "surprises: full\n# surprises: late", "\u{feff}surprises: full")
  expect Set.of(parse(with_choices(before, allowing_just(allowed))).surprises) == Set.of(allowed)
}

test "choosing a surprise doesn't hide a second line of them" (allowed: List<Surprise>) {
  expect parse(
    with_choices("surprises: full\nsurprises: late", allowing_just(allowed))
  ) fails Problem { line_number: 2, .. }
}
