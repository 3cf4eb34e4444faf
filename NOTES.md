# Notes

## Open questions
- With only a due time, her start and her first hint each apply the limit of 30 by their own sum, so
  they can disagree. In Ely with `by 9:00` and three change minutes, run the 7 at 8:05 and 8:35 and
  the 3 at 8:10 and 8:41. She sets out 30 minutes sooner, to have time for the 3 at 8:41. But from
  there that bus costs 31 more than the 8:10, so her card has a change of no minutes, with its
  warning. Should the first hint keep the minutes that her start was worked out for?

## Rules that must always hold
1. A hint never sends me to a bus that I can't reach in time, or that won't let me on.
2. If there's still a way, the hints get me there from wherever I am. I'm told to phone for help
   only when no bus will do, even with a fresh longest walk from where I stand. The hints never lead
   me further at a stretch than my helper allows, unless I lost my bus, or my way of being on time.
3. A bus's sign always matches its route and direction, and it goes where its sign says.
4. Every card lists its own way's stops in their exact order. If there's a usual way, my first card
   has its stops. I only get a card when I've arrived.
5. Time passes only when I press a key, and it never runs backward.
6. I only meet the surprises that my helper has allowed.
7. What my helper typed, and the cards that I've saved, are never written over by accident.
8. The hints give up getting me there on time only when no way is on time, even with a fresh longest
   walk from where I stand.
9. If I keep to my card's times and nothing goes wrong, I catch each of its buses and arrive on time.
10. The change minutes never stop me from getting on a bus that's at my stop.
11. The editor drops my unsaved text only when I ask to leave, and then press Y.
12. The change minutes never cost me more than 30 in the sum that picks the easiest way, or my
    being on time.
13. With only a due time, I can leave the spare minutes late and still catch each bus on my card,
    unless my start was held at 0:00.

## Other rules
- Each step, to the next square or across a road, takes a minute. So does Space. Getting on, ringing,
  getting off, a refused key, a hint and the phone take no time.
- A bus is at a stop for one minute, and she catches it if she gets there in that minute.
- A road can also be crossed at its end. A stop or a place can't be on a corner.
- A bus stops for her only after the bell, or at the end of its route, where she has to get off.
- The buses at a stop line up in a new order each time, and a hint names a sign and never its key.
  If several have the hint's sign, as on a route with a loop, hers is the first, and the hint says so.
- The easiest way is the one with the least sum of its time, its minutes of walking, and ten minutes
  for each bus. The hints keep to a way until she leaves it or falls behind.
- She has the change minutes if she gets to her next bus's stop at least that long before the bus
  really does, so a walk between stops doesn't count. Only a bus that follows a ride that's still
  ahead, or that she's on, needs them. If the hints choose while she's on foot, her next bus doesn't.
- Wherever the hints choose the easiest way, it's the easiest that has the change minutes at each
  change, if that adds at most 30 to the sum of the way with no setting. If not, it's the easiest
  with the largest smaller number that does. Being on time and the count of her walk both come
  first, so those minutes never earn a fresh walk. Using them up on a way that's already chosen is no
  mistake, and doesn't change the way.
- A change is quick if it has fewer minutes than the setting. While she's on the bus before one, by
  the times that the buses really keep, every hint adds "Your next change is quick.", even one to get
  off or to phone ahead. A card with times says "This change is quick." just above the bus that
  follows one, by the timetable. Other cards don't.
- It counts as a mistake only if it makes her later, adds a bus or leaves no way. A step never does
  while she could still walk to her bus in time and within the longest walk, even if the hints go
  over to a later bus that's easier from there. Later goes by the hints' new way, so another bus that
  leaves too little time for her change can be a mistake.
- The longest walk is ten minutes unless the helper says otherwise. It limits just the hints, and is
  counted from where she last took a step of her own or got off a bus. A wait isn't a rest.
- When she loses her bus or her connection, by a mistake or a surprise, and the minutes that she has
  walked would leave no way, the count starts again from where she stands. That's always a setback,
  even if the new way is sooner. With no due time, a way within the old count comes first, however
  much later it is.
- Arriving in the due minute is on time. A due time has to be after the trip's start, on the same
  day. It never ends a trip: no bus will do only once there's no way left that day.
- With only a due time, her start is that of the easiest way that's on time, with no surprise and
  with its time counted up to the due time. Ties go to the later start. She sets out the spare
  minutes before that, but not before 0:00. The first hint and the usual way choose as if she
  hadn't, and the hints keep to that way as they do to any other. The change minutes count as they do
  in the hints, by this sum and among the ways from every start.
- A trip with no way in time is no mistake in the town. It doesn't start, and saving in the editor
  names it among the trips that can't be made.
- With a due time, the hints choose the easiest way that's on time within the count of her walk. If
  she has just lost her bus or her way of being on time, one that's on time with a fresh walk comes
  next, and is a setback. If none is on time, they choose as they do with no due time.
- Once she's late, the late way's own steps never earn a fresh walk, even to a bus that's on time.
- Losing the last way that's on time is always a setback, even by waiting on the final walk.
- While the hints' way is late, the hint is to say so on the phone, until she has done it once. That
  call takes no time, the trip goes on, and she can move without making it. At any other time, or
  with no way left, P is the call for help.
- With a due time, the last screen says when she arrived, and on time or how late. It praises a call
  ahead even if she was on time after all, and reminds her of it if she was late and made none.
- A wait of over 30 minutes counts as long. A call for help ends a trip, with praise but no card.
- A trip has at most one surprise, which is aimed at her own bus or stop. If she follows the hints,
  she meets one whenever an allowed one fits any of her buses. A late bus is 4 to 12 minutes late. A
  stop closes only if there's another way within what's left of her longest walk, on time or
  not, but other surprises can leave her with none.
- The usual way is the one that the first hint would take with no surprise, even if a surprise comes
  before her first key. There's none if that hint would be to phone. Today's way is the usual one if
  its rides have the same stops, whatever their times or signs.
- If a ride's route picks up more than once at her stop, on her side of the road, the card tells her
  to show it to the driver before she gets on. A route's last stop doesn't count.
- With a due time, the usual way's card says when to leave, when each bus comes and when to be there.
  Its signs and times are the usual way's, from the timetable, whichever buses she took today. Any
  other card has no times.
- If another timetable with her bus's sign picks up at her stop in the same minute, a card with times
  says, right below that bus, "Ask the driver if this bus gets to Market at 8:10.", with where and
  when she gets off. It does so even if both buses would get there together, and whatever went wrong
  today. A bus that ends its route at her stop doesn't count.
- A town has one timetable, which doesn't repeat the next day. Buses start between 0:00 and 23:59,
  squares run from A1 to ZZ999, and neither a route nor a walk can take over a day.
- Two routes with one sign must have the same stops, or the town is refused.
- `change minutes` takes 0 to 15, and is 0 if it's left out.
- A second line for `town`, `helper`, `longest walk`, `spare minutes`, `change minutes` or
  `surprises` is a mistake, even if the two agree. The message names the setting and both lines.
- Below a bus, a direction after the last comma is the side of the road. So a stop's name that ends
  in a comma and a direction, in any letter case, is a mistake. The message suggests the name without
  that comma.
- The editor doesn't save a town that has a mistake. A file that has one stops the program at its
  start, with the line and what to mend.
- In the editor and on its map, a key with Alt is neither Esc nor that key. In the text, Backspace, B,
  F, Left and Right go by a word, and the others do nothing. Esc and a key within 50 ms count as Alt
  there, and as two keys on the other screens. Most terminals send Alt-Esc just as Esc twice.
- At "Throw away your changes?", any key but Y goes back to editing, and does nothing else. So does a
  paste.
- A byte order mark at the start of a town's file is dropped when the file is saved.
- A box on the helper's page changes just that surprise in the file. A choice that couldn't be saved
  goes with the next save, and the editor opens with it in the text.
- A town's file that has gone counts as holding the running town's text. So moving it away while
  that text is in the editor brings no warning, and Ctrl-S writes it again.
- Cards are saved as pocket-cards/card-1.txt, card-2.txt and so on, in the current folder.
