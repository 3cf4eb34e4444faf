// Ely, the town of most examples. It's one street, with a letter to each minute's walk along it.
// An example says which buses run there, and how else its Ely differs from the plain one.
import ./samples { town_from }
import ./town { Town }

pub data Ely {
  // The times of its trip, from Home to Work.
  times: Text = "8:00",
  buses: List<Text> = [],
  longest_walk: Int = 5,
  surprises: Text = "none",
  change_minutes: Int? = 3,
  // The squares of its stops, and of Work. Home is at A1.
  bridge: Text = "C1",
  market: Text = "M1",
  mill: Text? = none,
  church: Text = "Y1",
  work: Text = "Z1",
}

pub fn Ely.text(self) -> Text {
  var lines: List<Text> = [
    "town: Ely",
    "helper: Jo, 555-0100",
    "longest walk: {@longest_walk}",
    "surprises: {@surprises}",
  ]
  if @change_minutes is some(minutes) { lines.push("change minutes: {minutes}") }
  lines.append(["street Fore Hill: A1 Z1", "stop Bridge: {@bridge}", "stop Market: {@market}"])
  if @mill is some(square) { lines.push("stop Mill: {square}") }
  lines.append(["stop Church: {@church}", "place Home: A1 south", "place Work: {@work} south"])
  (lines + @buses + ["trip Home to Work: {@times}"]).join("\n")
}

pub fn Ely.town(self) -> Frozen<Town> { town_from(@text()) }

pub fn Ely.with_bus(self, bus: Str) -> Ely { Ely { ..self, buses: @buses + ["{bus}"] } }

// The lines for a bus that takes so many minutes from one stop to another.
pub fn timetable(number: Str, starts: Str, from: Str, to: Str, minutes: Int) -> Text {
  "bus {number}: {starts}\n+0 {from}, south\n+{minutes} {to}, south"
}

// The 9 goes all the way. The 7 goes to Market, where she can change to the 3 or the 5.
pub fn nine(starts: Str, minutes: Int = 10) -> Text {
  timetable("9", starts, "Bridge", "Church", minutes)
}

pub fn seven(starts: Str, minutes: Int = 5) -> Text {
  timetable("7", starts, "Bridge", "Market", minutes)
}

pub fn three(starts: Str, minutes: Int = 8) -> Text {
  timetable("3", starts, "Market", "Church", minutes)
}

pub fn five(starts: Str) -> Text { timetable("5", starts, "Market", "Church", 8) }

pub fn from_mill(number: Str, starts: Str, minutes: Int) -> Text {
  timetable(number, starts, "Mill", "Church", minutes)
}

// Home is four minutes from Bridge, for the 9. If she misses that, Mill is three more, for a 7.
pub fn ely_with_backup_bus() -> Ely {
  Ely {
    buses: [nine("8:05", 6), from_mill("7", "8:30", 6)],
    change_minutes: none,
    bridge: "E1",
    mill: "H1",
  }
}

// The 9 at 8:35 is the easiest way to be at work by 9:00. The 7 and the 3 are the last that will
// do, and the 9 at 8:45 is late.
pub fn ely_with_harder_way(times: Str) -> Ely {
  Ely {
    times,
    buses: [nine("8:05, 8:35, 8:45", 20), seven("8:40", 4), three("8:46", 13)],
    change_minutes: none,
    bridge: "E1",
    market: "P1",
    mill: "H1",
  }
}

// A 5 is on time too, but it leaves from Mill, which is beyond the longest walk from Home.
pub fn ely_with_harder_way_and_far_bus(times: Str) -> Ely {
  ely_with_harder_way(times).with_bus(from_mill("5", "8:50", 8))
}

// The 7 gets to Market at 8:10. From there the 3 leaves at 8:11 and 8:16, and the 5 at 8:14.
pub fn ely_with_choice_of_changes(times: Str, change_minutes: Int? = 3) -> Ely {
  Ely {
    times,
    buses: [seven("8:05, 8:25"), three("8:11, 8:16, 8:31"), five("8:14, 8:34")],
    change_minutes,
    mill: "O1",
  }
}

// The 3 leaves Market two minutes after the 7 gets there. It's at Mill at 8:15, for either 5.
pub fn ely_with_two_changes() -> Ely {
  Ely {
    times: "8:00 by 9:00",
    buses: [
      seven("8:05"),
      timetable("3", "8:12", "Market", "Mill", 3),
      from_mill("5", "8:15, 8:20", 8),
    ],
    longest_walk: 4,
    mill: "T1",
  }
}
