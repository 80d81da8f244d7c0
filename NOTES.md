# Notes

## Rules that must always hold
1. Every escape that I'm shown is a chain of moves that he can really make: none is higher or
   longer than he jumps, none passes through anything, and none takes a gap that's too small.
2. Each hazard is listed once, and no route to it has fewer jumps than the one I'm shown. If I'm told
   that it's safe, there's no route at all, even if he stands up, leaps, stretches or lowers his nose.
3. He never gets a cable or a plant through a wall, a solid fence, furniture, the side or roof of a
   hideout or a tunnel, or the top that he stands on. His nose, lowered or not, goes through nothing
   but bars. The space under the sofa and the seat above it are separate places, so being in one
   doesn't put him in the other, or within reach of what lies there.
4. A tunnel opens a fence only where the tunnel is.
5. Standing taller or stretching farther never makes a hazard safe, or adds a jump. With both at 0,
   he only gets what he touches as he lies or leaps.
6. The panels on my list are enough to build every fence that I drew.
7. `k` writes the panel list of the room as it's shown, even if that isn't saved yet. I'm only told
   that it was written if all of it is in the file that's named.
8. The room that I drew is never lost, whatever I undo, and no file but my plan is ever overwritten.
9. No change to the room leaves a resting cable or plant hanging in the air, unless I typed that in
   its own form.
10. No furniture, hideout, tunnel, fence, pen or name ever hides a wall on the map.

## Other rules
### The rabbit
- If he's wider than a square, his position is his north-west square. He has to start on the floor or
  a top that's under that very square. After that, any part of him on a top holds him up.
- Among routes with equally few jumps, he prefers one with no standing up and no stretch, then one
  with no stretch, then one with no lowered nose, then the shortest stretch, and then short walks and
  short jumps. From where he ends up, he stands, leaps or lowers his nose no farther than he has to.
- He always stretches at least 10 cm before he lowers his nose, so with a stretch of 0 he never does.
- A rabbit who fits through 1 or 2 cm is lower than his nose, but can still stretch during a leap.
  His nose only has to be between where he took off and the top of his head at the peak.
- A run is level, and includes his own length.

### The room
- A room is up to 30 m on a side. Heights, jumps, gaps and panel widths are up to 500 cm. He
  stands up to 100 cm tall and stretches up to 50 cm.
- Furniture has no legs. Pieces may overlap, which is how to draw a backrest or shelves.
- A fence or a wall fills its squares, from the floor up. A pen is drawn by its inside, and its
  fence stands on the squares around that. The sides of hideouts and tunnels take no space.
- "Bars or solid" is the last question in the form of a fence or a pen. Either word answers it, or
  just its first letters.
- A hideout is open along one whole side, and a tunnel at both ends. A tunnel runs the longer way of
  the size that's drawn or typed, and a square one keeps its direction. One that's read from a file
  opens as the file says, until it's next edited.
- Where tunnels overlap on a fence, it's open up to the highest of their roofs.

### Cables and plants
- A hazard is no obstacle. One that's wholly inside solid pieces, be it one or several, is marked
  "buried?" in place of "safe". Bars count as solid for that, though his nose may get one that's
  drawn among them.
- A hazard can rest on a fence or a wall, though a new one is never laid on those. It can rest inside
  something solid too, but not on another hazard or on the side of a hideout or a tunnel.
- Typing either height in a hazard's form keeps both, even if it's the number that was there. If only
  its size is typed, a new one lies where one that was drawn at that size would, whatever heights its
  form offered, and one that's already in the room falls as after any other change.

### The map
- Where barred and solid fence share a square, the map shows the taller, or the solid one if they're
  equally tall or `g` is on. The side view shows the solid one in front.
- A fence that a tunnel goes through is shown unbroken, as it is from above.
- A name or the arrow at a hideout's door goes behind any wall, fence or pen's side that shows there,
  and that includes the room's own walls. Hazards, routes, runs, the rabbit, the cursor and the
  outline that's being drawn show on top.

### The panels
- Each straight length of fence takes whole panels, of one width for the whole plan. A length ends
  where its height or its kind changes. A pen's side is as long as its inside, and takes in a corner
  too if there's more fence of either kind straight beyond it. None is needed where a wall stands,
  and a shared line is bought once for each kind, at that kind's greater height. A fence of one
  square is taken to run east.
- The list never takes the plan's name, even before the plan is saved: a plan that's called room.txt
  gives room-2.txt. The message names the file with the plan's folder, and takes more rows if it
  needs them.

### Saving and undo
- A plan from before he could stand or stretch opens with 40 and 20 cm, and with bars. Its file is
  only rewritten once it's changed.
- Undo goes back to the start of the session.
- If a save fails, or someone else has changed the file, the top line says so and the save is tried
  again. The warning goes as soon as a save works, with no key pressed. Someone else's change is only
  noticed when there's something to save, and at the end.
- If a new plan was never changed, and its first save is still due at the end and fails, it's printed
  and not rescued. The exit code is 1.
