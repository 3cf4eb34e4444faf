# Change these lines to describe your own town.
# A line that begins with # is a note.

town: Maple Bay
helper: Sam, 555-0142

# The most minutes that a hint may ask her to walk at a stretch.
longest walk: 8

# If she needs a moment to settle when she changes buses, add one line
# such as "change minutes: 3", from 0 to 15. The hints then get her to the
# next stop that long before its bus. If that would make her late, leave
# her no way, or add more than 30 minutes, they give her as many of those
# minutes as they can. A minute of walking counts as two there, and a bus
# as ten more. The hint, and a card with times, warn her of a quick change.

# Any of: late, canceled, full, together, closed, display.
surprises: none

# The map is a grid. Letters go east, numbers go south, and a square
# takes a minute to walk. List where each street starts, bends and ends.
street High Street: A4 X4
street Rose Lane: D1 D4
street Park Road: K4 K1 V1
street Harbor Road: O4 O17
street Pool Lane: V4 V7
street Beach Walk: O15 S15

# A road can be crossed at any corner, and at these squares.
crossing: G4 I4 M4 R4 U4 P1 O10 O14

# A stop is on both sides of the road, unless you name one side.
stop Old Mill: A4
stop Bakery: F4
stop Library: I4
stop Market: M4
stop Town Hall: Q4
stop Sports Field: U4
stop Hospital: X4
stop Park Gate: P1
stop College: V1
stop Theater: O10
stop Fish Dock: O14
stop Harbor: O17

# Trips start and end at places. Say which side of the road each is on.
place Home: D2 east
place Swimming Pool: V6 east
place Art Class: T1 north
place Beach Cafe: R15 south
place Movies: O11 east

# Each direction of a bus has its own list. First say when it leaves its
# first stop. Below that, give the minutes from there to each stop.
# Its sign shows the last stop, so end with the name on the real sign.
bus 12: 7:00 to 21:00 every 20
  +0 Old Mill, south
  +3 Bakery, south
  +5 Library, south
  +8 Market, south
  +10 Town Hall, south
  +12 Sports Field, south
  +14 Hospital, south

bus 12: 7:10 to 21:10 every 20
  +0 Hospital, north
  +2 Sports Field, north
  +4 Town Hall, north
  +6 Market, north
  +9 Library, north
  +11 Bakery, north
  +14 Old Mill, north

bus 12: 7:00 to 19:00 every 20
  +0 Old Mill, south
  +3 Bakery, south
  +5 Library, south
  +8 Market, south

bus 21: 7:00 to 20:00 every 20
  +0 Old Mill, south
  +3 Bakery, south
  +6 Library, south
  +10 Park Gate, south
  +13 College, south

bus 21: 7:17 to 20:17 every 20
  +0 College, north
  +3 Park Gate, north
  +7 Library, north
  +10 Bakery, north
  +13 Old Mill, north

bus 7: 7:13 to 20:53 every 20
  +0 Market, south
  +3 Theater, west
  +6 Fish Dock, west
  +8 Harbor, west

bus 7: 7:04 to 21:04 every 20
  +0 Harbor, east
  +2 Fish Dock, east
  +5 Theater, east
  +8 Market, north

# The trips to practice, and when she sets out. If she has to be there
# by some time, write "8:00 by 9:00". The hints then try to keep her on
# time, and her card says when to leave and when each bus comes.
# Write just "by 9:00" to have her start worked out, for the easiest way.
# She then sets out 5 minutes early. For another number, from 0 to 60,
# add one line such as "spare minutes: 10".
trip Home to Swimming Pool: 8:54
trip Swimming Pool to Home: 11:04
trip Home to Art Class: 13:34
trip Art Class to Home: 16:12
trip Home to Beach Cafe: 10:14
trip Movies to Home: 21:05
trip Home to Movies: by 19:00
