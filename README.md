# Practice Taking the Bus

A patient travel trainer for the terminal. The learner walks to the right side of the road, reads
the signs when three buses come together, and rings for her stop. The clock moves only when she
presses a key. After a mistake, a hint says what to do from where she is, and a finished trip
becomes a pocket card to print.

    stet build -o practice-bus
    ./practice-bus            # my-town.txt, or the invented Maple Bay until there is one
    ./practice-bus ely.txt    # a town in another file

It needs a window of at least 80 by 24. Each screen lists its keys along the bottom.

## For the learner

| Key | What it does |
|-|-|
| Arrows | Walk, or cross the road at a corner or a crossing |
| Space | Wait a minute, or ride to the next stop |
| W | Wait until a bus comes |
| A, B, C | Get on that bus. If there are more than three, Tab shows the others |
| R, G | Ring the bell, and get off |
| H | Hide or show the hints. They come back after a mistake |
| P | Phone your helper: for help, or to say that you'll be late when the hint asks you to |
| S | At the end, save the card that's showing in the folder pocket-cards |
| Tab | At the end, if you came another way, switch between the usual way's card and today's |

## For the helper

Press H on the list of trips. There you choose which surprises may happen: a late, canceled or full
bus, buses that come together, a closed stop or a broken next-stop display.

Press E there to type in your own town. The editor starts from [Maple Bay](src/maple_bay.txt),
whose notes explain each kind of line. It points out mistakes as you type, Tab shows the map, and
Ctrl-S saves. The file is plain text, so any other editor will do too. This is a whole town:

    town: Ely
    helper: Jo, 555-0100
    street Fore Hill: A1 Z1
    crossing: C1
    stop Bridge: B1
    stop Church: Y1
    place Home: D1 north
    place Work: Z1 south
    bus 9: 8:05 to 18:05 every 30
      +0 Bridge, south
      +6 Church, south
    trip Home to Work: 8:00

A trip to a shift or a class can have a due time, as in `trip Home to Work: 8:00 by 9:00`. The hints
then keep her on time if any way will, and ask her to phone ahead if none will. Her card says when to
leave and when each bus comes. With just `by 9:00`, the program finds the easiest way that's on time,
and has her set out five minutes early for it. `spare minutes: 10` changes that, to anything from 0
to 60. The hints and her card don't use those minutes to catch an earlier bus. A trip that can't be on
time is listed with "no way in time", and doesn't start.

If she needs a moment to find the stop and settle when she changes buses, add `change minutes: 3`, or
anything from 0 to 15. The hints, her start and the usual way's card then go by the easiest way that
has her at the next stop that long before its bus. If there's no such way, or it's late when another
isn't, or it adds more than 30 to the *sum*, they give her the most minutes that can be had at every
change. A way's sum is its time, plus its minutes of walking and ten for each bus, and the easiest
way has the least. The hint warns her as she rides to a change with fewer minutes than you set, and
so does a card with times. She may still get on any bus that's at her stop. If two timetables bring
her bus's sign in the same minute, a card with times has her ask the driver.

Another program's edit reaches the trips only at the next save or start. If the file is moved away
while the program runs, the editor and the boxes start from the text of the town that's running, as
it was last read or saved, and the next save writes the file again.

The map is a grid like a street atlas's, and a square takes a minute to walk. Only the streets that
she walks need to be to scale, since the buses keep to their timetables.

## What's proved

A *way* is the walks and rides that would finish her trip, with no walk longer than the helper
allows. The *usual way* is the one that the first hint takes when nothing goes wrong. A *setback* is
a mistake or a surprise that she's told about. A *fresh walk* is the whole longest walk, counted from
where she stands.

- **Hints.** Whatever she has done, the hints' way starts where she is and ends where she's going.
  Each bus on it is in the timetable, isn't canceled or full, and leaves an open stop no sooner than
  she can get there. The step that a hint gives is never refused. Unless a surprise comes, that step
  is no setback, brings her nearer and keeps the same time of arrival.
- **Calling her helper.** She's told to phone for help only when no way is left that day, even with
  a fresh walk. She's told to phone ahead exactly when the hints' way is late and she hasn't yet done
  so, and that call changes nothing in her trip or her way. At any other time before she arrives, the
  hint has a next step.
- **Being on time.** The first hint's way is on time if any is. The hints give up being on time only
  if no way is on time, even with a fresh walk. That's always a setback, and shows the hints again if
  they were hidden.
- **Changing buses.** This goes for the usual way, the hints' first way and each that replaces a lost
  one. Its sum is at most 30 over that of any other way. At every change that's ahead it has the
  change minutes, or else as many as any way within that limit has. Only ways that need no fresh walk
  count, and if hers is on time, only those that are too. If she's on foot, her next bus doesn't
  count as a change. A first way is judged from when her spare minutes are up. That the hints
  otherwise keep to the same buses is only tested. They do so even if she uses the minutes up.
- **The longest walk.** The hints count the minutes that they have her walk, and never go over the
  helper's limit. A bus or a step of her own starts the count again. A wait or a surprise does so only
  if it takes her way from her, and the old count would leave no other, or would make her late when a
  fresh walk doesn't. That's always a setback, and her whole walk may then be over the limit.
- **Buses at a stop.** Its list has every bus that's really coming and no other, the earliest first,
  though the screen shows only the first few. She chooses from just the buses that are there in that
  minute, and if they don't all fit, Tab brings the next few. The hint's bus is among them, and is
  the first with the sign that the hint names.
- **Signs.** Each of those buses has its own route's number and last stop on its sign, and that stop
  is still ahead. Buses with the same sign have the same stops in the same order.
- **Riding.** She can get on a bus exactly when it's at her open stop and isn't canceled, full or at
  the end of its route. She gets on only the bus that she chose, and it reaches its stops one by one.
  Its doors open only at the first open stop after she rings, and at the end of its route.
- **Cards.** There's a card exactly when she has arrived. Today's has each ride that she took, in
  order, with just that ride's stops, in order. If the usual way has other stops, its card comes
  first, and has its rides and stops in order too. Each card names her trip and her helper, and no
  mistake or surprise changes the usual way.
- **A card's times.** Only the usual way's card has times, and only on a trip with a due time. It then
  has that way's signs, even if she took other buses along the same stops. Its times for getting on
  are those of a way that starts when her spare minutes are up, catches each bus and is on time, if
  nothing goes wrong. That she's given the spare minutes that the helper set is only tested. A ride
  is marked for asking the driver exactly when another timetable brings the same sign to her stop in
  the same minute, and the time to ask about is when her own bus gets her there.
- **Time.** Drawing the screen changes nothing in her trip unless a key was pressed. The clock never
  runs backward. A step or a wait takes a minute, a ride takes as long as the bus does, and a move
  that's refused changes nothing in the trip. W never waits past the next bus to come, and stops
  sooner only at a setback. It takes no time if no bus is coming.
- **Surprises.** A trip starts on a day when nothing is wrong, and has at most one surprise, which
  the helper allows. Nothing changes in the day but that surprise's own kind of trouble, so with
  none allowed, nothing changes at all.
- **Files.** Only saving a card, the town or the choice of surprises changes a file. Saving a card
  never replaces a file.

These rules share some gaps. Reading the town, its sidewalks and crossings, finding the usual way,
what each key does, and the text of the screens and the printed cards are only tested. The proofs
don't rule out a crash, or a search that never ends. That a route has two stops or more, in order of
time, is checked as the program runs. So is that a start with spare minutes has a way that's on time.

## What's only tested

- That the hints' way is the easiest of those with its minutes to change, and that what the proofs
  call a way leaves out nothing that she could do. The hints are compared with trying every key, in
  random towns.
- When she sets out for a due time, what the change minutes may cost her start, and which trips have
  no way in time. The start is compared with trying every key from every start, and the list has to
  follow each save.
- That the spare minutes never change the buses that the hints take.
- That the hint and a card with times warn of just the changes that are quick.
- That once she's late, the hints go back to being on time if the count of her walk allows it.
- That keeping to a card's printed times gets her there on time, and what the last screen says of her
  arrival and her call.
- That each key makes the move that it should, and that the key below a sign boards that bus.
- The words of the news and of the hints, apart from "Get on the …", "Press P to call …" and "Press P
  to tell …".
- What counts as a mistake when she leaves the hints' way, and that she's told that she has lost her
  bus only when she can't walk to its stop in time.
- That the usual way's card is the one that following the hints with no surprise would make, that Tab
  switches cards, and that S saves the one that's showing.
- That a card warns of a bus that picks up more than once at her stop, and that only one with times
  has her ask the driver when her bus gets there.
- That the allowed surprises are those that the helper last chose, even if a save has failed.
- That an allowed surprise does happen if it fits the trip, that held-up buses come together, and
  that a stop closes only if there's another way.
- The sidewalks and crossings.
- Drawing the screens, the signs and the card's text.
- That a town whose file has gone is saved and edited from its own text.
- That the editor drops unsaved text only at Esc or Ctrl-C and then Y, that it tells Alt from Esc, and
  that a file with a byte order mark edits like any other.
- Reading a town, which includes refusing a setting that's given twice and a stop's name that ends in
  a side.
- That saving never replaces another program's edit without a warning, and that a crash or a failing
  disk leaves the old town or the new one, and keeps her cards.

test/run.stet drives the built program across a city of 1,600 stops, with 50 trips that have due times.
Each of those takes one search, of some 15 ms there, at the start and when a changed town is saved. It
crosses the city again with change minutes, which take two searches, or up to six where they can't
all be had.
