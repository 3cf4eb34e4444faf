# Practice Taking the Bus

Some people need to rehearse a bus journey many times before they make it alone. This program is a
patient travel trainer for the terminal. A helper types in the local streets, stops and timetables.
The learner then walks to the correct side of the road, reads the signs on the buses, and rings for
her stop. The clock moves only when she presses a key. After a mistake, a hint says what to do from
where she is, and a finished trip becomes a pocket card to print.

## Practice one trip

Run these commands in the project's folder, in a window of at least 80 by 24. They build the program,
write a small town to ely.txt, and open it.

```sh
stet build -o practice-bus
cat > ely.txt <<'END'
town: Ely
helper: Jo, 555-0100
street Fore Hill: A1 Z1
stop Bridge: C1
stop Church: Y1
place Home: A1 south
place Work: Z1 south
bus 9: 8:05 to 18:05 every 30
  +0 Bridge, south
  +10 Church, south
trip Home to Work: 8:00
END
./practice-bus ely.txt
```

1. Press **Enter** to start the trip from Home to Work.
2. Press **Right** and **Right** again to walk to the Bridge stop, and **W** to wait for the bus.
3. Check that its sign says 9 and Church, and press **A** to get on.
4. Press **R** to ring the bell, **Space** to ride to the next stop, and **G** to get off.
5. Press **Right** to walk to Work, and **S** to save your card.

The card is now in pocket-cards/card-1.txt. Press Enter and then Q to quit.

```text
+----------------------------------------+
| Home to Work                           |
| ====================================== |
| Walk to the Bridge stop, on the south  |
| side of Fore Hill.                     |
| Take the 9 to Church.                  |
|   1. Bridge - GET ON, then RING        |
|   2. Church - GET OFF                  |
|                                        |
| Walk to Work, on the south side of     |
| Fore Hill.                             |
|                                        |
| Need help? Call Jo. 555-0100           |
+----------------------------------------+
```

Each screen lists its keys along the bottom. On foot, Space waits a minute. When several buses come
together, A, B and C choose among them, and Tab shows any more. H hides the hints until the next
mistake, and P phones the helper. If she came by a detour, Tab on the last screen switches between
the usual way's card and today's.

## Set up your own town

If you name no file, the program reads my-town.txt. Until the file exists, it uses an invented town,
[Maple Bay](src/maple_bay.txt), whose notes explain each kind of line. The map is a grid, and a square
takes a minute to walk. Only the streets that she walks need to be to scale.

Press H on the list of trips to open the helper's page. There you choose which surprises may happen:
a late, canceled or full bus, buses that come together, a closed stop or a broken next-stop display.
Press E there to edit the town. The editor points out mistakes as you type, Tab shows the map, and
Ctrl-S saves. The file is plain text, so any other editor will do too.

A trip can have a due time, as in `trip Home to Work: 8:00 by 9:00`. The hints then keep her on time
if they can, and ask her to phone ahead if they can't. Her card says when to leave and when each bus
comes. With just `by 9:00`, the program works out her start, and has her leave five minutes early. A
line such as `spare minutes: 10` changes that. A trip that can't be on time is listed with "no way in
time", and doesn't start.

If she needs a moment to settle between buses, add a line such as `change minutes: 3`. The hints give
her that long where they can, and warn her where they can't. [NOTES.md](NOTES.md) has the exact rules.

## What is proved

`stet prove` shows that these hold for every town and whatever she does.

- The hints lead from where she is to where she's going, by buses that she can reach in time and that
  will let her on. Unless a surprise comes, doing as a hint says is never a mistake, and brings her
  nearer. They count the minutes that they have her walk, and keep that count within the helper's
  limit.
- She's told to phone for help only when no way is left that day. The hints give up being on time only
  when no way is on time. While their way is late, she's asked to phone ahead until she has.
- When the hints choose a way, it has the change minutes, or else as many as can be had without making
  her late, going over her longest walk or adding more than 30 to the sum that NOTES.md defines.
- A stop's list has just the buses that are really coming, the earliest first. Each sign has its own
  route's number and last stop, and buses with the same sign have the same stops. She rides only the
  bus that she chose, and its doors open only after the bell or at the end of its route.
- She has a card exactly when she has arrived, and it has each ride's stops in order. If she keeps to
  a card's times and nothing goes wrong, she catches each bus and is on time.
- Her trip changes only when a key is pressed, and its clock never runs backward.
- A trip has at most one surprise, and only one that the helper allows.
- Only saving a card, the town or the choice of surprises changes a file, and a card never replaces
  another file.

The proofs start from a town that has been read, and end before anything is drawn or printed. They
don't rule out a crash, or a search that never ends. Two rules are checked as the program runs: that a
route has two stops or more in order of time, and that a start with spare minutes has a way that's on
time.

## What is only tested

`stet test --scripts` checks the rest on examples, in random towns, and in a city of 1,600 stops.

- Reading a town is only tested, and so are its sidewalks and crossings.
- The hints' way is compared with trying every key, to check that it's the easiest and that the proofs
  leave out no move that she could make. Her start for a due time is compared in the same way.
- Tests check that the hints keep to their buses, that the spare minutes are as many as the helper set
  and change no bus, and that the usual way is the one that the hints take when nothing goes wrong.
- Tests check what counts as a mistake, which changes are called quick, and that an allowed surprise
  does happen when it fits the trip.
- What each key does is only tested, and so is the text of the screens and the printed cards.
- Tests check that the editor keeps unsaved typing, that a save warns of another program's edit, and
  that a crash or a failing disk leaves the old town or the new one, and keeps her cards.
