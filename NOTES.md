# Notes

## Rules that must always hold
1. A hint never sends me to a bus that I can't reach in time, or that won't let me on.
2. If there's still a way, the hints get me there from wherever I am. They give up on that, or on my
   being on time, only when even a fresh longest walk from where I stand won't do. They never lead
   me further at a stretch than my helper allows, unless I lost my bus, or my way of being on time.
3. A bus's sign always matches its route and direction, and it goes where its sign says.
4. Every card lists its own way's stops in their exact order. If there's a usual way, my first card
   has its stops. I only get a card when I've arrived.
5. If I keep to my card's times and nothing goes wrong, I catch each of its buses and arrive on time.
   With only a due time, that's so even if I leave the spare minutes late, unless my start was held
   at 0:00.
6. The change minutes never stop me from getting on a bus that's at my stop. They never cost me my
   being on time, or more than 30 in the sum that picks the easiest way.
7. Time passes only when I press a key, and it never runs backward.
8. I only meet the surprises that my helper has allowed.
9. What my helper typed, and the cards that I've saved, are never written over by accident. The
   editor drops unsaved text only when my helper asks to leave, and then presses Y.

## Other rules

### Walking and riding
- A step across a road takes a minute, like any other. Getting on, ringing, getting off, a refused
  key, a hint and the phone take no time.
- A road can also be crossed at its end. A stop or a place can't be on a corner.
- A bus is at a stop for one minute, and she catches it if she gets there in that minute. It stops
  for her only after the bell, or at the end of its route, where she has to get off.
- The buses at a stop line up in a new order each time, and a hint names a sign and never its key.
  If several have the hint's sign, as on a route with a loop, hers is the first, and the hint says so.
- W waits for the next bus, whatever its sign, and takes no time if none is coming. It stops early at
  a *setback*, which is a mistake or a surprise that she's told about.

### The hints' way
- The easiest way is the one with the least *sum* of its time, its minutes of walking, and ten
  minutes for each bus. The hints keep to a way until she leaves it or falls behind.
- The longest walk is ten minutes unless the helper says otherwise. It limits just the hints, and is
  counted from where she last took a step of her own or got off a bus. A wait isn't a rest.
- The hints choose the easiest way that's on time within that count, or else the easiest late one,
  however much later it is. A *fresh walk* starts the count again from where she stands. She gets one
  only when a mistake or a surprise has just taken her bus, her connection or her way of being on
  time, and the old count would leave no way, or would make her late when a fresh walk doesn't. It's
  always a setback, even if the new way is sooner.
- Leaving the way is a mistake only if the hints' new way is later or has another bus, or if there's
  none. So another bus that leaves too little time for her change can be a mistake. A step never is
  while she could still walk to her bus in time and within the longest walk, even if the hints go
  over to a later bus that's easier from there.
- At a wait of over 30 minutes, the hint offers the phone. A call for help ends a trip, with praise
  but no card.

### Due times
- A due time has to be after the trip's start, on the same day. Arriving in that minute is on time.
- With only a due time, her start is that of the easiest way that's on time, with no surprise and
  with its time counted up to the due time. Ties go to the later start. She sets out the spare
  minutes before that, but not before 0:00. The first hint and the usual way choose as if she
  hadn't, so those minutes never go to catching an earlier bus.
- A trip with no way in time is no mistake in the town. Saving in the editor names it among the trips
  that can't be made.
- Losing the last way that's on time is always a setback, even by waiting on the final walk. While
  the hints' way is late, the hint and P are for saying so on the phone, until she has done it once.
  The trip goes on, and she can move without making that call.
- The last screen says when she arrived, and on time or how late. It praises a call ahead even if she
  was on time after all, and reminds her of it if she was late and made none.

### Changing buses
- Her minutes at a change run from when she gets to the next bus's stop until the bus really does.
  Only a bus that follows a ride that's still ahead, or that she's on, counts as a change.
- Wherever the easiest way is chosen, it's the easiest that has the change minutes at each change, if
  that adds at most 30 to the sum of the way with no setting. If not, it's the easiest with the
  largest smaller number that does. Being on time and the count of her walk both come first. Using
  the minutes up on a way that's already chosen is no mistake, and doesn't change the way.
- Her start and her first hint each apply that limit of 30 by their own sum. So she may set out
  sooner for a roomy change, and then be given a quick one. She's still on time, and is warned of it.
- A change is quick if it has fewer minutes than the setting. While she's on the bus before one, by
  the times that the buses really keep, every hint adds "Your next change is quick." A card with
  times says "This change is quick." just above the bus that follows one, by the timetable.

### Surprises
- A trip has at most one surprise, which is aimed at her own bus or stop. If she follows the hints,
  she meets one whenever an allowed one fits any of her buses.
- A late bus is 4 to 12 minutes late. A stop closes only if there's another way within what's left of
  her longest walk, on time or not, but other surprises can leave her with none.

### Cards
- The usual way is the one that the first hint would take with no surprise, even if a surprise comes
  before her first key. There's none if that hint would be to phone. Today's way is the usual one if
  its rides have the same stops, whatever their times or signs.
- If a ride's route picks up more than once at her stop, on her side of the road, the card tells her
  to show it to the driver before she gets on. A route's last stop doesn't count.
- Only the usual way's card has times, and only with a due time. Its signs and times are that way's,
  from the timetable, whatever happened today. If another timetable with her bus's sign picks up at
  her stop in the same minute, it says right below that bus, "Ask the driver if this bus gets to
  Market at 8:10.", with where and when she gets off. It does so even if both buses would get there
  together, but not for a bus that ends its route at her stop.
- Cards are saved as card-1.txt, card-2.txt and so on, under the first name that's free, in the
  current folder's pocket-cards.

### The town's file
- A town has one timetable, which doesn't repeat the next day. Buses start between 0:00 and 23:59,
  squares run from A1 to ZZ999, and neither a route nor a walk can take over a day.
- Two routes with one sign must have the same stops, or the town is refused.
- `spare minutes` takes 0 to 60. `change minutes` takes 0 to 15, and is 0 if it's left out.
- A second line for `town`, `helper`, `longest walk`, `spare minutes`, `change minutes` or
  `surprises` is a mistake, even if the two agree. The message names the setting and both lines.
- Below a bus, a direction after the last comma is the side of the road. So a stop's name that ends
  in a comma and a direction, in any letter case, is a mistake. The message suggests the name without
  that comma.
- The editor doesn't save a town that has a mistake. A file that has one stops the program at its
  start, with the line and what to mend.
- Another program's edit reaches the trips only at the next save or start. The editor replaces one
  only after a warning.
- A file that has gone counts as holding the running town's text, as it was last read or saved. The
  editor and the boxes start from that text, and the next save writes the file again with no warning.
- A box on the helper's page changes just that surprise in the file. A choice that couldn't be saved
  goes with the next save, and the editor opens with it in the text.
- The editor drops a byte order mark from the start of the file when it saves.

### The editor's keys
- In the editor and on its map, a key with Alt is neither Esc nor that key. In the text, Backspace, B,
  F, Left and Right go by a word, and the others do nothing. Esc and a key within 50 ms count as Alt
  there. Most terminals send Alt-Esc just as Esc twice.
- At "Throw away your changes?", any key but Y goes back to editing, and does nothing else. So does a
  paste.
