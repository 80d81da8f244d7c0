# Reviews
Since these were written, points 1 and 4 of the first have been mended, and so have both bugs, point 1
and the carpet's name in the second. The owner has decided that the rest stay as they are.

## 2027-01-07, at 18795dc
**No bug found.** All of this was tried in the built program, on a terminal.

- `k` with 29 odd names for the plan, with its own name taken by links, a folder or the plan, with a
  file size limit, in a missing or unwritable folder, and from two copies at once.
- 300 sessions of random drawing, editing, moving, undoing, watching and resizing, each ending in
  `k` and `q`. None panicked, and each list agreed with a separate model of the panels.
- Plans that are empty, cut short, doubled, reached through a link, or have unknown fields or control
  characters. Closing the terminal just after a change or an undo, and during a search.
- Scrolling a long route and a long panel list, and other keys while he's being watched.
- Speed: a flat of 12 by 10 m with 80 pieces of furniture opens in 0.2 to 1.5 s. The largest room
  takes 1 to 3 s, or 7 to 14 s if he jumps 5 m.

### For the owner to decide
README.md or NOTES.md allows each of these, but each could hurt. The worst is first. Positions are
in cm east and south, and he has the abilities of a new plan unless others are given.

1. **A thin mat makes a cable "safe".** A barred pen of 60 by 60, 100 cm high, is at 0, 0, and a
   cable is on the floor at 70, 20. He stretches through the bars to it. Cover the pen's floor with
   furniture 1 cm high, and it's "safe", since he doesn't stretch downwards.
2. **The panels can leave a gap that he fits through.** The room is 190 wide. A pen of 120 by 120 is
   at 0, 0, and a fence of 60 runs from its east side to the wall. The list has 120 and 60 cm of
   panels for those 190 cm, with none to spare. Thin panels leave nearly 10 cm and he fits through 9,
   yet a cable behind the fence is "safe".
3. **room.txt can be an old list, or room-2.txt another plan's.** In the example, press `k`, make the
   panels 50 cm wide, and press `k` again. room.txt still says 6 panels of 60 cm, and the new list
   is in room-2.txt. A plan called room-2.json then gets room-2-2.txt. The messages are right, but
   nothing in a list says which plan it's for, or when. This is the open question in NOTES.md.
4. **An undo can stop a rescue.** Open a plan, draw a cable, and wait until it's saved. Delete the
   file, press `u`, and close the terminal. The room is in no file, since it's the one that was
   opened. Without the `u` it's rescued.
5. **Near misses are "safe", with no warning.**
   - He jumps 90 cm, and the cable is on a top beyond a gap of 90 cm.
   - He fits through 11 cm, and the cable is beyond a diagonal gap of 14 cm.
   - He stretches 50 cm, and the cable is on the square diagonally outside a barred pen's corner.
   - A cable hangs at 104 cm between two tops of 100 cm, and the route to a plant flies through it.
6. **Correcting a desk's height hides a route.** A charger on a desk of 74 cm is "2 jumps". Edit the
   top to 76: the charger is "buried?", and the heading says "He reaches 0 of 1 hazard".
7. **Ctrl-C during a move keeps it.** Slide that desk from under the charger, and press Ctrl-C before
   Enter. The file has the desk moved and the charger on the floor, and there's no undo next time.

Also noticed: a form ignores pasted text without a word, on a terminal that marks pastes.

## 2027-01-07, at 35762df
**Two small bugs, both in what the screen shows.** Neither changes a verdict or loses a plan. This
review looked where the one above didn't, again in the built program on a terminal.

- The map and the side view, with pieces that overlap or touch, 35 hazards, and terminals from 1 by 1
  to 500 by 150. Names with umlauts, emoji and quotes, and odd ways to type a number.
- Ctrl-Z just after a change, and then `fg`, `bg`, `kill`, `exit` or closing the terminal, with the
  file there and with it deleted. SIGINT, SIGQUIT, SIGTERM and SIGHUP. The room was always kept.
- A save that fails and later works. Saving under a dialog, and while a key is held. A private file
  stays private. Redirected input and output, and piping the program into itself.
- Esc with the next key straight after it, and Ctrl and Alt keys while he's being watched.
- Flats with walls, doors and shelves, of up to 20 by 15 m and 300 pieces. They open in under 5 s.

### Bugs
Positions are in cm east and south, in a new plan.

1. **The map leaves out a wall wherever another piece shares its cell, however low that piece is.**
   - Input: on a terminal of 80 by 24, draw a wall of 400 by 10 at 0, 110, right across the room.
     Put a sofa of 200 by 80, 45 high, against it at 40, 30, and a rug of 120 by 60, 1 high, at
     260, 50. Neither overlaps the wall.
   - Right: an unbroken wall. It goes up to the ceiling, so from above nothing covers it.
   - Seen: 320 of its 400 cm are missing, and it looks just like a wall with two wide doorways. The
     floor beyond is still dark, and a cable there is still "safe".

     ```
     █····░░░░░░Sofa 45░░░░░░░··░░░Rug 1░░░░··█
     █····░░░░░░░░░░░░░░░░░░░░··░░░░░░░░░░░░··█
     █████░░░░░░░░░░░░░░░░░░░░██░░░░░░░░░░░░███
     ```
   - Close up, it happens where they overlap, with `g` on or off. A wall that's drawn across a rug
     doesn't appear there. A tunnel seems to go through a wall that blocks it. A pen's side on a wall
     shows as bars, though it's wall and no panels are listed for it.
2. **"Not saved" stays on the top line after the plan has been saved.**
   - Input: run `tmp/main flats/room.json` with no folder flats, and draw a cable. The top line says
     `Not saved: "flats/room.json": no such file or folder`. Make the folder from another terminal,
     and press nothing.
   - Right: the warning goes once the save has been tried again and has worked, since it's then false.
   - Seen: within a second the file holds the cable, but 20 s later the warning is still there. It
     only goes at the next key. The same happens if the plan's file is moved away, a change is made,
     and the file is put back. So someone who mends the fault and watches is told that it didn't help.

### For the owner to decide
README.md or NOTES.md allows each of these, but each could hurt. They're in addition to those above.

1. **A cable that's drawn along two tops goes under them, and is "safe".** Two benches of 100 by 40,
   45 high with a gap of 7, are at 100, 0 and 200, 0. Draw a cable from 150, 0 to 240, 0. No one top
   is under all of it, so it's put on the floor, and is "safe". Drawn on one bench, it's "1 jump".
   Only the height of 0 in its form and on the bottom lines tells you, since the map marks both alike.
2. **So does one that's moved off a top and back.** Move the cable on one bench 50 cm south, press
   Enter, and move it back. It never rises, so it's now under the bench, and "1 jump" has become "safe".
3. **Holding an arrow during a move can stall a large flat.** In one of 12 by 10 m with 190 pieces,
   40 presses in under 2 s took 11 s to catch up, or 23 s if he jumps 1 m high and 2 m far. In the
   slower case the screen stood still for over 10 s at a time. A room of 6 by 5 m kept up.

Also noticed: a carpet's name can cover the fence of a pen that stands on it, which then looks open
there. A form shows only the first 18 or so letters of a name, so the rest is typed unseen.
