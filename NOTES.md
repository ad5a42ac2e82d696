# Notes

## Open questions about the spec
- **Does a stranger keep straight on at a junction that has no sign?** We say no. Any choice that
  no sign settles is a guess, even if straight on happens to be right.
- **What makes a destination "most needed" on a sign?** We count the walks that come face to face
  with the sign and have to choose there, times the destination's importance.
- **Does a stranger look round?** We say no. They read only the sign that faces them as they
  arrive, so a starting point has a direction, and so does the door of a stairwell.

## Rules that must always hold
1. An arrow is right for someone who stands facing the sign.
2. Nobody reads a sign from behind, or from the side.
3. No sign has more lines than it holds.
4. Following an arrow for a destination always shortens the walk that remains.
5. A destination is never left off a sign to make room for one that's needed less there.
6. Every junction where a stranger has to guess is marked, and no other is.
7. My plan is never lost: not by a slip of the finger, a failed save or a second copy of the program.
