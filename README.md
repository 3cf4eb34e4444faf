# Practice Taking the Bus

A patient travel trainer for the terminal. The learner walks to the right side of the road, reads
the signs when three buses come together, and rings for her stop. The clock moves only when she
presses a key. After a mistake, a hint says what to do from where she is, and a finished trip
becomes a pocket card to print.

    stet build -o practice-bus
    ./practice-bus            # my-town.txt, or the invented Maple Bay until there is one
    ./practice-bus ely.txt    # a town in another file

It needs a window of at least 80 by 24. Each screen lists its keys along the bottom.

## For the learner

| Key | What it does |
|-|-|
| Arrows | Walk, or cross the road at a corner or a crossing |
| Space | Wait a minute, or ride to the next stop |
| W | Wait until a bus comes |
| A, B, C | Get on that bus. If there are more than three, Tab shows the others |
| R, G | Ring the bell, and get off |
| H | Hide or show the hints. They come back after a mistake |
| P | Phone your helper |
| S | At the end, save your card in the folder pocket-cards |

## For the helper

Press H on the list of trips. There you choose which surprises may happen: a late, canceled or full
bus, buses that come together, a closed stop or a broken next-stop display.

Press E there to type in your own town. The editor starts from [Maple Bay](src/maple_bay.txt),
whose notes explain each kind of line. It points out mistakes as you type, Tab shows the map, and
Ctrl-S saves. The file is plain text, so any other editor will do too. This is a whole town:

    town: Ely
    helper: Jo, 555-0100
    street Fore Hill: A1 Z1
    crossing: C1
    stop Bridge: B1
    stop Church: Y1
    place Home: D1 north
    place Work: Z1 south
    bus 9: 8:05 to 18:05 every 30
      +0 Bridge, south
      +6 Church, south
    trip Home to Work: 8:00

The map is a grid like a street atlas's, and a square takes a minute to walk. Only the streets that
she walks need to be to scale, since the buses keep to their timetables.

## What's proved

- **Hints.** Whatever she has done, the way that the hints follow starts where she is and ends
  where she's going. Each bus on it is in the timetable, isn't canceled or full, and leaves an open
  stop no sooner than she can get there. If the hint is to get on a bus, that bus is at her stop in
  that minute. She's left with no next step only if the hints have no way, or she has arrived.
- **Signs.** Each bus that she's shown at a stop has its own route's number and last stop on its
  sign, and that stop is still ahead. Buses with the same sign have the same stops in the same
  order. She gets on only the bus that she chose, and it reaches its stops one by one.
- **Cards.** There's a card exactly when she has arrived. It holds each ride that she took, in
  order, with just that ride's stops, in order.
- **Time.** No move of hers turns the clock back, and one that's refused changes nothing in the trip.
- **Surprises.** The surprise that's picked is one that the helper allows.

## What's only tested

- That a way is found whenever there is one, so that "call your helper" is said only when it's true,
  and that the way is the easiest and keeps to the longest walk. The search is compared with trying
  every key, in random towns.
- That the hints' words match their way, and that doing as they say gets her there.
- The sidewalks and crossings, which the proofs take as given, and what each surprise does.
- Drawing the screens, the signs and the card's text, and that no time passes without a key.
- Reading a town, and that saving never replaces a card, or another program's edit without a warning.

test/run.stet drives the built program across a city of 1,600 stops.
