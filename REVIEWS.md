# Reviews

## 2027-01-09, after "Leave her time to change buses"
One small bug, in the editor. I found none in the hints, the starts or the cards. "Ely" below is the
town in that ticket's cases: longest walk 5, `change minutes: 3`, and the trip at 8:00.

### What I tried
All of it was in the built program, through a terminal.
- 2,900 random one-street towns, against a separate model that tries every way. They had loops, ties,
  shared signs, change minutes, due times, midnight and steps of her own. The start, the ease of the
  way, its changes, phoning and the card's question for the driver all agreed.
- 2,700 trips with surprises and random wrong keys. None panicked or got stuck, and following a hint
  was never refused or called a mistake.
- 5,800 cards with long names, emoji, accents and control characters. Each was drawn and saved.
- The city with longest walks up to 1,440, the city with 2,560 timetables, and streets across the
  whole grid. No key took a second.
- Files that were empty, cut short, linked, replaced while in the editor, or had tabs or other line
  endings. Also pasting, typing ahead, and keys under a dialog.

### Bug: a new first line makes a file from Notepad unsavable
- **Input:** Ely without its `change minutes` line, in a file that begins with a byte order mark
  (bytes EF BB BF), as Notepad can save it. Press H and E. Where the cursor opens, type
  `change minutes: 3` and Enter, and press Ctrl-S. A note or just Enter does the same.
- **Right answer:** "Saved.", as with the same keys and no mark. The program accepts the file, and
  each line on the screen is right.
- **What it did:** "It wasn't saved. Please mend this first: Line 2: Begin the line with one of: town,
  helper, …", while line 2 reads `town: Ely`. Backspacing over those letters and typing them again
  doesn't help. None of the new text can be saved until the helper deletes a character that
  can't be seen.

### For the owner to decide
NOTES.md allows each of these, but they could hurt her.
1. **One quick change turns the setting off for the whole way, with no warning.** In Ely, move Mill
   to T1, use `longest walk: 4` and `8:00 by 9:00`, and have just these buses: the 7 at 8:05, the 3
   from Market at 8:12 to Mill at +3, and the 5 from Mill at 8:15 and 8:20 to Church at +8. The two
   minutes at Market can't be helped. But her card also has the 5 at 8:15, the very minute that she
   reaches Mill, though the 8:20 is on time. Maple Bay's notes tell the helper that a quicker change
   is used "only if nothing else gets her there". Should the other changes keep their minutes?
2. **Asking for more minutes can give her fewer.** In Ely with `8:00 by 9:00`, run the 7 only at
   8:05, the 3 only at 8:10 and the 5 only at 8:14. With `change minutes: 4` her card has the 5, and
   four minutes to change. With 5 it has the 3, and none. Should the hints come as near as they can?
3. **With no due time, any wait beats a change that's a minute short.** In Ely, run the 7 only at
   8:05, the 3 only at 8:12 and the 5 only at 17:14. With the 3 in front of her, she's told "Don't get
   on yet", and to wait 542 minutes. She is offered the phone. Should there be a limit?
4. **After a missed bus, a change of no minutes beats a fresh walk.** In Ely, move Mill to G1, and
   have just the 7 from Bridge at 8:05 to Church at +5, an 8 from Bridge at 8:10 to Market at +5, the
   3 at 8:15, and the 5 from Mill at 8:20 to Church at +8. Let the 7 go. The hints take the 8 and the
   3, though the 5 is a four-minute walk away and needs no change. This is NOTES.md's second question.
5. **The setting can make a good bus a mistake.** In Ely, run the 3 only at 8:31, and add an 8 from
   Bridge at 8:05 to Market at +8. Boarding it brings "This isn't the bus that you wanted", though she
   could still catch her 5 at 8:14. At 0 change minutes it doesn't. The ticket says that what counts
   as a mistake is as before. Is this what it meant?
6. **A last bus after midnight is silently read as that morning's.** In Ely, set out at 23:35, with
   the 7 at 23:40 and `bus 3: 23:30, 0:10`. She's told that no bus will get her there. Should the
   editor point out a time that's earlier than the one before it?
