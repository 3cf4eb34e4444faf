# Reviews

## 2027-01-09, after "Leave her time to change buses"
One small bug, in the editor. I found none in the hints, the starts or the cards. "Ely" below is the
town in that ticket's cases: longest walk 5, `change minutes: 3`, and the trip at 8:00.

### What I tried
All of it was in the built program, through a terminal.
- 2,900 random one-street towns, against a separate model that tries every way. They had loops, ties,
  shared signs, change minutes, due times, midnight and steps of her own. The start, the ease of the
  way, its changes, phoning and the card's question for the driver all agreed.
- 2,700 trips with surprises and random wrong keys. None panicked or got stuck, and following a hint
  was never refused or called a mistake.
- 5,800 cards with long names, emoji, accents and control characters. Each was drawn and saved.
- The city with longest walks up to 1,440, the city with 2,560 timetables, and streets across the
  whole grid. No key took a second.
- Files that were empty, cut short, linked, replaced while in the editor, or had tabs or other line
  endings. Also pasting, typing ahead, and keys under a dialog.

### Bug: a new first line makes a file from Notepad unsavable
- **Input:** Ely without its `change minutes` line, in a file that begins with a byte order mark
  (bytes EF BB BF), as Notepad can save it. Press H and E. Where the cursor opens, type
  `change minutes: 3` and Enter, and press Ctrl-S. A note or just Enter does the same.
- **Right answer:** "Saved.", as with the same keys and no mark. The program accepts the file, and
  each line on the screen is right.
- **What it did:** "It wasn't saved. Please mend this first: Line 2: Begin the line with one of: town,
  helper, …", while line 2 reads `town: Ely`. Backspacing over those letters and typing them again
  doesn't help. None of the new text can be saved until the helper deletes a character that
  can't be seen.

### For the owner to decide
NOTES.md allows each of these, but they could hurt her.
1. **One quick change turns the setting off for the whole way, with no warning.** In Ely, move Mill
   to T1, use `longest walk: 4` and `8:00 by 9:00`, and have just these buses: the 7 at 8:05, the 3
   from Market at 8:12 to Mill at +3, and the 5 from Mill at 8:15 and 8:20 to Church at +8. The two
   minutes at Market can't be helped. But her card also has the 5 at 8:15, the very minute that she
   reaches Mill, though the 8:20 is on time. Maple Bay's notes tell the helper that a quicker change
   is used "only if nothing else gets her there". Should the other changes keep their minutes?
2. **Asking for more minutes can give her fewer.** In Ely with `8:00 by 9:00`, run the 7 only at
   8:05, the 3 only at 8:10 and the 5 only at 8:14. With `change minutes: 4` her card has the 5, and
   four minutes to change. With 5 it has the 3, and none. Should the hints come as near as they can?
3. **With no due time, any wait beats a change that's a minute short.** In Ely, run the 7 only at
   8:05, the 3 only at 8:12 and the 5 only at 17:14. With the 3 in front of her, she's told "Don't get
   on yet", and to wait 542 minutes. She is offered the phone. Should there be a limit?
4. **After a missed bus, a change of no minutes beats a fresh walk.** In Ely, move Mill to G1, and
   have just the 7 from Bridge at 8:05 to Church at +5, an 8 from Bridge at 8:10 to Market at +5, the
   3 at 8:15, and the 5 from Mill at 8:20 to Church at +8. Let the 7 go. The hints take the 8 and the
   3, though the 5 is a four-minute walk away and needs no change. This is NOTES.md's second question.
5. **The setting can make a good bus a mistake.** In Ely, run the 3 only at 8:31, and add an 8 from
   Bridge at 8:05 to Market at +8. Boarding it brings "This isn't the bus that you wanted", though she
   could still catch her 5 at 8:14. At 0 change minutes it doesn't. The ticket says that what counts
   as a mistake is as before. Is this what it meant?
6. **A last bus after midnight is silently read as that morning's.** In Ely, set out at 23:35, with
   the 7 at 23:40 and `bus 3: 23:30, 0:10`. She's told that no bus will get her there. Should the
   editor point out a time that's earlier than the one before it?

## 2027-01-09, a second look
One more bug in the editor, which loses typing. I found none in the hints, the starts or the cards.
The code hasn't changed since the review above, so its bug and its questions stand. "Ely" is as above,
with no change minutes and with just the buses that each case names.

### What I tried
All of it was in the built program, through a terminal.
- Random towns with corners, bends, dead ends and crossings, and with surprises and wrong keys: 2,500
  finished trips and 29,000 keys. A separate model followed each screen. The clock, her place, the
  signs, the stop's list, the doors, the surprises' news, phoning and the card's stops all agreed. So
  did her start, and the ease of the way on 350 trips where nothing went wrong.
- Every control key in the editor, and 60 sessions of typing, paging, the map and the dialog over
  wrapped lines. Each saved just what was typed. A 99 KB town was pasted, edited and saved, and no
  key there took a second.
- Long names at 80 by 24, resizing from 0 by 0 to 500 by 200 during a trip, pocket-cards as a link
  or a file, and a town's path that's a folder or is in a missing one.

### Bug: Alt-Backspace in the editor can throw away all that's unsaved
- **Input:** In Maple Bay press H and E, then Enter and Up. Type `bus 9: 7:00 to 21:00 evry`. Press
  Alt-Backspace (bytes 1B 7F), which deletes a word in a shell, and type on: `every 20`.
- **Right answer:** The editor stays open with the helper's text, whether the key deletes a word or
  does nothing. The helper never pressed Esc or chose to leave, and rule 7 is there to keep what they
  typed from accidents.
- **What it did:** The key opened "Throw away your changes?", and the y of `every` answered it. All
  the unsaved text was gone, with no way back. The space then checked "Her bus is late" and saved
  `surprises: late` in the file. A helper who is looking at a paper timetable won't see the question.
  Alt-B opens it too, and Alt-Y throws the text away in one keystroke.

### For the owner to decide
NOTES.md allows the first four, and says nothing of the last two.
1. **The spare minutes can leave her card with none.** In Ely with `by 9:00`, run a 9 at 8:30 and a 7
   at 8:35, each from Bridge to Church at +15. She sets out five minutes early for the 7, and so just
   catches the 9. Her card says "Leave at 8:28." and "Take the 9 to Church at 8:30.", with a two-minute
   walk between. If she's a minute slow, the only bus on her card has gone for the day. Should the
   card keep to the bus that her start was worked out for?
2. **After one call, her helper is never told a new time.** In Ely with `8:00 by 9:00`, run the 7 from
   Bridge at 8:05, 9:05 and 17:05 to Church at +5. Let the first go, and she phones to say 9:11. Let
   the second go, and she arrives at 17:11. The hint offers only the call for help, which gives no
   time and ends the trip. Should she phone ahead again when she'll be much later than she said?
3. **After a missed bus, nine hours' wait beats a four-minute walk.** In Ely, move Mill to G1. Run the
   7 from Bridge at 8:05 and 17:05 and the 5 from Mill at 8:20, each to Church at +5. Let the first 7
   go. She's told to wait 539 minutes, and is offered the phone. With no 17:05, a fresh walk would be
   allowed, and one step east of her own brings the hint for the 5. Should a long wait earn one too?
4. **A walk of five times the limit becomes her pocket card.** In Ely, set out at 9:00, after the last
   bus. The first hint is to phone. Walk the 25 minutes to Work instead. The card says just "Walk to
   Work", beside "This is your pocket card. Save it, print it and take it with you." With a bus on it,
   it would say "This isn't the usual way." Should this one too?
5. **"Next buses" can cut off the word that tells two signs apart.** Give one stop a 9 to Princess of
   Wales Hospital from 8:05 and a 9 to Princess of Wales Theater from 8:15, each every 30 minutes. At
   80 by 24, each Theater bus is listed as "9 to Princess of Wales …", just below a Hospital one. The
   signs on the buses are whole. Should the list show fewer buses, each in full?
6. **Ctrl-Z undoes in the editor, but on its map it suspends the program.** The helper is left at a
   shell that says "Stopped", with the text unsaved. `fg` brings it back, if they know to type it.
   Should the map ignore that key?
