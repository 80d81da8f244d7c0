# Reviews

## 2027-01-07, at 18795dc
**No bug found.** All of this was tried in the built program, on a terminal.

- `k` with 29 odd names for the plan, with its own name taken by links, a folder or the plan, with a
  file size limit, in a missing or unwritable folder, and from two copies at once.
- 300 sessions of random drawing, editing, moving, undoing, watching and resizing, each ending in
  `k` and `q`. None panicked, and each list agreed with a separate model of the panels.
- Plans that are empty, cut short, doubled, reached through a link, or have unknown fields or control
  characters. Closing the terminal just after a change or an undo, and during a search.
- Scrolling a long route and a long panel list, and other keys while he's being watched.
- Speed: a flat of 12 by 10 m with 80 pieces of furniture opens in 0.2 to 1.5 s. The largest room
  takes 1 to 3 s, or 7 to 14 s if he jumps 5 m.

### For the owner to decide
README.md or NOTES.md allows each of these, but each could hurt. The worst is first. Positions are
in cm east and south, and he has the abilities of a new plan unless others are given.

1. **A thin mat makes a cable "safe".** A barred pen of 60 by 60, 100 cm high, is at 0, 0, and a
   cable is on the floor at 70, 20. He stretches through the bars to it. Cover the pen's floor with
   furniture 1 cm high, and it's "safe", since he doesn't stretch downwards.
2. **The panels can leave a gap that he fits through.** The room is 190 wide. A pen of 120 by 120 is
   at 0, 0, and a fence of 60 runs from its east side to the wall. The list has 120 and 60 cm of
   panels for those 190 cm, with none to spare. Thin panels leave nearly 10 cm and he fits through 9,
   yet a cable behind the fence is "safe".
3. **room.txt can be an old list, or room-2.txt another plan's.** In the example, press `k`, make the
   panels 50 cm wide, and press `k` again. room.txt still says 6 panels of 60 cm, and the new list
   is in room-2.txt. A plan called room-2.json then gets room-2-2.txt. The messages are right, but
   nothing in a list says which plan it's for, or when. This is the open question in NOTES.md.
4. **An undo can stop a rescue.** Open a plan, draw a cable, and wait until it's saved. Delete the
   file, press `u`, and close the terminal. The room is in no file, since it's the one that was
   opened. Without the `u` it's rescued.
5. **Near misses are "safe", with no warning.**
   - He jumps 90 cm, and the cable is on a top beyond a gap of 90 cm.
   - He fits through 11 cm, and the cable is beyond a diagonal gap of 14 cm.
   - He stretches 50 cm, and the cable is on the square diagonally outside a barred pen's corner.
   - A cable hangs at 104 cm between two tops of 100 cm, and the route to a plant flies through it.
6. **Correcting a desk's height hides a route.** A charger on a desk of 74 cm is "2 jumps". Edit the
   top to 76: the charger is "buried?", and the heading says "He reaches 0 of 1 hazard".
7. **Ctrl-C during a move keeps it.** Slide that desk from under the charger, and press Ctrl-C before
   Enter. The file has the desk moved and the charger on the floor, and there's no undo next time.

Also noticed: a form ignores pasted text without a word, on a terminal that marks pastes.
