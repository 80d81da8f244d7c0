# Notes

## Open questions
- **Should a move that's never finished be kept?** The plan is saved as it's shown, even during a
  move. So if the program ends before Enter or Esc, the move is kept, and so is any fall it caused.

## Rules that must always hold
1. Every escape that I'm shown is a chain of moves that he can really make: none is higher or
   longer than he jumps, none passes through anything, and none takes a gap that's too small.
2. If I'm told that a cable or a plant is safe, no chain of moves gets him to it.
3. Each hazard is listed once, and no route to it has fewer jumps than the one I'm shown.
4. The space under the sofa and the seat above it are separate places. Being in one doesn't put him
   in the other, or within reach of what lies there.
5. The panels on my list are enough to build every fence that I drew.
6. The room that I drew is never lost, and no file but my plan is ever overwritten.
7. No change to the room leaves a resting cable or plant hanging in the air, unless I typed that in
   its own form.
8. A tunnel opens a fence only where the tunnel is.

## Other rules
- A room is up to 30 m on a side. Heights, jumps, gaps and panel widths are up to 500 cm.
- He starts at the lowest place on his square, on the floor or a top that's under that very square.
  If he doesn't fit on any of them, no hazard gets a verdict.
- If he's wider than a square, his position is his north-west square. Once he has started, any part
  of him on a top holds him up.
- Among routes with equally few jumps, he prefers short walks and short jumps.
- A hazard is no obstacle. One that's wholly inside solid pieces, be it one or several, is marked
  "buried?" in place of "safe".
- A new hazard lies on the highest top that all of it is drawn over, or on the floor with `g` on.
- A hazard can rest on a fence or a wall, or inside something solid, but not on another hazard or
  on the side of a hideout or a tunnel.
- Typing either height in a hazard's form keeps both, even if it's the number that was there. If
  only its size is typed, it falls as after any other change.
- Furniture has no legs. Pieces may overlap, which is how to draw a backrest or shelves.
- A fence or a wall fills its squares, from the floor up. A pen is drawn by its inside, and its
  fence stands on the squares around that. The sides of hideouts and tunnels take no space.
- A hideout is open along one whole side, and a tunnel at both ends. `o` turns them.
- Where tunnels overlap on a fence, it's open up to the highest of their roofs. The map shows the
  fence unbroken, as it is from above.
- A tunnel runs the longer way of the size that's drawn or typed, and a square one keeps its
  direction. One that's read from a file opens as the file says, until it's next edited.
- A run is level, and includes his own length.
- Each straight length of fence takes whole panels, of one width for the whole plan. A pen's side is
  as long as its inside, and takes in a corner too if there's more fence straight beyond it. None is
  needed where a wall stands, and a shared line is bought once, at its greater height. A fence of
  one square is taken to run east.
- Undo goes back to the start of the session.
- If a save fails, or someone else has changed the file, the top line says so and the save is tried
  again. Someone else's change is only noticed when there's something to save, and at the end.
- A plan that's the same as the one I opened is never rescued. If a save of it is still due at the
  end and fails, as after an undo or for a new file, it's printed and the exit code is 1.
