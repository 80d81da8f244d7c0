# Notes

## Open questions
- **Can he lower his nose during a leap?** For now he can't: "level with his feet" is taken to mean
  where he rests. So a plant of 29 cm behind a solid board of 30 cm is still "safe", as you asked
  when stretching came in. But so is a cable on the floor behind bars and a board of only 5 cm, unless
  he has a mat as high as the board. If he could, both would be "1 jump".

## Rules that must always hold
1. Every escape that I'm shown is a chain of moves that he can really make: none is higher or
   longer than he jumps, none passes through anything, and none takes a gap that's too small.
2. If I'm told that a cable or a plant is safe, no chain of moves gets him to it, even if he
   then stands up, leaps, stretches or lowers his nose.
3. Each hazard is listed once, and no route to it has fewer jumps than the one I'm shown.
4. The space under the sofa and the seat above it are separate places. Being in one doesn't put him
   in the other, or within reach of what lies there.
5. The panels on my list are enough to build every fence that I drew.
6. The room that I drew is never lost, whatever I undo, and no file but my plan is ever overwritten.
7. No change to the room leaves a resting cable or plant hanging in the air, unless I typed that in
   its own form.
8. A tunnel opens a fence only where the tunnel is.
9. He never gets a cable or a plant through a wall, a solid fence, furniture, or the side or roof of
   a hideout or a tunnel. His lowered nose goes through nothing but bars, not even the top that he
   stands on.
10. Standing taller or stretching farther never makes a hazard safe, or adds a jump. With both at 0,
    he only gets what he touches as he lies or leaps.
11. The panel list that's written is for the room as it's shown when I press `k`, even if that isn't
    saved yet.
12. I'm only told that the list was written if all of it is in the file that's named.
13. No furniture, hideout, tunnel, fence, pen or name ever hides a wall on the map.

## Other rules
- A room is up to 30 m on a side. Heights, jumps, gaps and panel widths are up to 500 cm. He
  stands up to 100 cm tall and stretches up to 50 cm.
- He starts at the lowest place on his square, on the floor or a top that's under that very square.
  If he doesn't fit on any of them, no hazard gets a verdict.
- If he's wider than a square, his position is his north-west square. Once he has started, any part
  of him on a top holds him up.
- Among routes with equally few jumps, he prefers one with no standing up and no stretch, then one
  with no stretch, then one with no lowered nose, then the shortest stretch, and then short walks and
  short jumps. From where he ends up, he stands, leaps or lowers his nose no farther than he has to.
- He always stretches at least 10 cm before he lowers his nose, so with a stretch of 0 he never does.
- A rabbit who fits through 1 or 2 cm is lower than his nose, but can still stretch during a leap.
  His nose only has to be between where he took off and the top of his head at the peak.
- A hazard is no obstacle. One that's wholly inside solid pieces, be it one or several, is marked
  "buried?" in place of "safe". Bars count as solid for that, though his nose may get one that's
  drawn among them.
- If a new hazard's size is typed and neither height is, it lies where one that was drawn at that
  size would, whatever heights its form offered. Walls and fences have no top for a new one to lie on.
- A hazard can rest on a fence or a wall, or inside something solid, but not on another hazard or
  on the side of a hideout or a tunnel.
- Typing either height in a hazard's form keeps both, even if it's the number that was there. If
  only the size of one that's already in the room is typed, it falls as after any other change.
- Furniture has no legs. Pieces may overlap, which is how to draw a backrest or shelves.
- A fence or a wall fills its squares, from the floor up. A pen is drawn by its inside, and its
  fence stands on the squares around that. The sides of hideouts and tunnels take no space.
- "Bars or solid" is the last question in the form of a fence or a pen. Either word answers it, or
  just its first letters.
- Where both kinds share a square, the map shows the taller, or the solid one if they're equally
  tall or `g` is on. The side view shows the solid one in front.
- On the map, a name or the arrow at a hideout's door goes behind any wall, fence or pen's side that
  shows there, and that includes the room's own walls. Hazards, routes, runs, the rabbit, the cursor
  and the outline that's being drawn show on top.
- A hideout is open along one whole side, and a tunnel at both ends. `o` turns them.
- Where tunnels overlap on a fence, it's open up to the highest of their roofs. The map shows the
  fence unbroken, as it is from above.
- A tunnel runs the longer way of the size that's drawn or typed, and a square one keeps its
  direction. One that's read from a file opens as the file says, until it's next edited.
- A run is level, and includes his own length.
- Each straight length of fence takes whole panels, of one width for the whole plan. A length ends
  where its height or its kind changes. A pen's side is as long as its inside, and takes in a corner
  too if there's more fence of either kind straight beyond it. None is needed where a wall stands,
  and a shared line is bought once for each kind, at that kind's greater height. A fence of one
  square is taken to run east.
- `k` tries the list's names in order, and takes the first that's free or already holds just this
  list. So pressing it twice makes one file, and an older list is never replaced. It never takes the
  plan's name, even before the plan is saved: a plan that's called room.txt gives room-2.txt.
- The message of `k` names the file with the plan's folder, and takes more rows if it needs them.
  Under `?`, `k` only closes the help, as other keys do.
- A plan from before he could stand or stretch opens with 40 and 20 cm, and with bars. Its file is
  only rewritten once it's changed.
- Undo goes back to the start of the session.
- If a save fails, or someone else has changed the file, the top line says so and the save is tried
  again. The warning goes as soon as a save works, with no key pressed. Someone else's change is only
  noticed when there's something to save, and at the end.
- A plan that has never differed from the one I opened isn't rescued. If it's new, and its first save
  is still due at the end and fails, it's printed and the exit code is 1.
