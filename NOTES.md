# Notes

## Open questions
- **Should a card show a detour?** SPEC.md says that a successful trip becomes a card, with her
  stops in their exact order. So the card shows the trip that she really made, wrong bus and all.
  If its stops aren't those of the first hint's way, the card says that it isn't the usual way.
- **When will no bus do?** A trip has no deadline. No bus will do once there's no way left that day
  without a walk longer than the helper allows. After a long wait, the hint offers the phone too.

## Rules that must always hold
1. A hint never sends me to a bus that I can't reach in time, or that won't let me on.
2. If there's still a way, the hints get me there from wherever I am. If there isn't, they tell me
   to call my helper.
3. A bus's sign always matches its route and direction, and it goes where its sign says.
4. My card lists my stops in their exact order, and I only get one when I've arrived.
5. Time passes only when I press a key, and it never runs backward.
6. I only meet the surprises that my helper has allowed.
7. What my helper typed, and the cards that I've saved, are never written over by accident.
