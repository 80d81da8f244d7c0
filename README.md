# Rabbit-Proof Room Plan

Draw a room on the terminal, with its pens, furniture and hideouts. Say how high and far your rabbit
jumps, how small a gap he fits through, how tall he stands and how far he stretches, and see the
chain of hops by which he could reach each cable or houseplant. It also measures his longest
straight run and lists the fence panels you need, barred and solid apart.

```
██████████████████████████████████████████  Lamp cable                  2 jumps
█··················#:::::░░Backrest 85░░░█  Charger                     4 jumps
█··R●●●············#:::::░░░░Sofa 45░░░░░█  Monstera                    5 jumps
█······●●··········#:::::░░░░░░░░░░░░░░░░█  TV cable                       safe
█········●●········#:::::░░░░░░░░~~~~~~~~█  Ivy                            safe
█··········*1●●e…··#:::::::::::::::::::::█  Route to Monstera
█·Tunnel=···^^^●****2::::::::::::::::::::█   · Starts on the floor
█··················#●●:::::::::::::::::::█   · Walks 105 cm
█###################::●●:::::::::::::::::█   1 Jumps onto Hideout: 28 cm up, 10
```

## Running it
    stet build
    tmp/main example.json --example    # starts a new file with a furnished room
    tmp/main room.json                 # opens a plan, or starts an empty one

It needs a terminal of at least 80 by 24. The plan is saved as you go. In the example, press Tab for
the next hazard, `v` to see its route from the side, and `j` to watch him take it. Then put the
cursor on the hideout, press `m`, and move it away from the fence until everything is safe.

| Keys | What they do |
|-|-|
| Arrows | Move the cursor 10 cm, or 50 cm with Shift |
| `f` `h` `t` `p` `n` `w` `c` `l` | Draw furniture, a hideout, a tunnel, a pen, a fence, a wall, a cable or a plant. Go to its other corner, press Enter, and type its heights. A pen or a fence has bars (`#`) unless you make it solid (`▓`) |
| `e` `m` `o` `x` | Edit, move, turn or delete the piece at the cursor. Space picks the next piece there |
| `r` `a` `s` | Put the rabbit at the cursor; enter his abilities; enter the room's size and the panels' width |
| Tab, `v` `j` | Next hazard; its route from the side; watch it. Page Up and Page Down scroll a long route |
| `g` `z` `d` `b` | Show the floor under things; zoom; show his longest runs; list the fence panels |
| `k` | Write the panel list to a text file beside the plan |
| `u` `?` `q` | Undo; all the keys and marks; quit |

## How he moves
- The floor is a grid of 10 cm squares, and heights are exact to the centimetre. His body is as tall
  as his smallest gap, and as wide, rounded up to whole squares.
- He can rest on the floor or on any top that has room above it, but not on a fence or a wall.
- He walks to any of the eight neighbouring squares at the same height. Anything else is a jump.
- A jump goes straight up, across in any direction, and straight down, and his body has to clear
  everything on the way. He can use his full height and length at once, and drop from any height.
- On the squares that a tunnel covers, a fence or a pen's side is open from the floor up to the
  tunnel's roof. It needs the same panels. A wall blocks a tunnel, and a hideout opens nothing.

## How he gets a cable or a plant
- He gets one that he touches as he lies, stands up or leaps straight up. A leap is one jump, and
  goes no higher for his being able to stand.
- Wherever he rests, he can raise the top of his head to his standing height above his feet, or
  until it meets the ceiling or anything over any part of him.
- From any square of his body he can stretch his nose north, east, south or west, level, along one
  row of squares. The next square is 10 cm away. His nose is 3 cm high, and stays between his feet
  and the top of his head as he lies, stands up or leaps.
- At the end of a stretch that's level with his feet where he rests, he can lower his nose straight
  down on the hazard's square, by up to 10 cm. That adds nothing to the stretch's distance.
- His nose needs a clear way, up to and including the hazard's square, and on its way down. It passes
  through bars, and nothing else. In every other way, a barred fence stops him just as a solid one does.
- Standing up, stretching and lowering his nose are together called *craning*. It costs no jump, and
  doesn't change which places he can reach. A route only uses it if that saves a jump, or if there's no other way.

"Safe" means safe from all of that. He doesn't dig, climb, push things or chew through bars here.

## Where cables and plants lie
For a new one, take the highest top on each of its squares, or the floor where there's none. It lies
at the lowest of those heights. With `g` on, it's on the floor.

One *rests* if the floor or something solid is right under its lowest point, on any of its squares.
If it rested before a change and doesn't after it, it falls straight down until it rests, and keeps
its own height. It never rises, and doesn't travel with its furniture. A move is judged from where
the piece was picked up, and one undo takes back the change and the fall.

**One that you move may end up under or inside furniture,** since it never rises, and may then be
called "safe" or "buried?". To put it on top, press `e` and type its heights.

Heights that you type in a hazard's own form are kept, so a basket can hang, and opening a plan makes
nothing fall. If a "safe" hazard doesn't rest, its route text says "It hangs in mid-air".

## Taking the panel list to the shop
Press `k` on the map, in the side view or while the list is shown. It writes the lines that `b` shows,
and their total, to a text file that's named after the plan, so room.json gives room.txt. If no panels
are needed, it writes nothing.

It never overwrites a file, not even an older list. If room.txt holds anything but this very list,
it goes to room-2.txt, or room-3.txt, and so on. **Take the file that the message names**, since
room.txt may be out of date. Delete the older lists to get that name back.

## If the plan can't be saved
However the program ends, if you've changed the plan, and its file doesn't hold it and can't be made
to by an ordinary save, it's written to a new file beside that one: room.json.rescued, or
room.json.rescued-2 if that name is taken, and so on. It opens as any plan does. A message names it
and the exit code is 1, though after a signal the program still ends by that signal. A file that was
deleted or replaced is left that way. A change counts even if you undid it, or it was a move that you
cancelled.

## Limits
- He drops from any height, and a drop counts as a jump.
- Two longest runs are shown: where he can walk from his starting place, and anywhere that he can
  get to. Both keep to eight directions, so an empty room of 400 by 320 cm gives 448 cm, where
  corner to corner is about 510.
- His body is square. If he fits 12 cm, he's 20 cm wide, and a diagonal gap of 14 cm stops him.
- A jump's length is measured from take-off square to landing square. If he's one square wide and
  jumps 90 cm, he doesn't cross a gap of 90 cm.
- He doesn't stretch diagonally or round corners.
- His nose goes at most 10 cm below his feet, so a cable beside a mat of 11 cm can be "safe".
- He doesn't lower his nose during a leap, or from a stretch that's higher than his feet. So a cable
  on the floor behind bars and a board of only 5 cm is "safe", unless he has a mat as high as the board.
- Nothing warns you when a hazard is only just safe.
- He gets nothing by flying past it, not even a cable that he flies through.
- A fence is 10 cm thick. Real panels are thinner, so they can leave 10 cm where they meet a wall,
  furniture or another fence from the side.
- Raising a desk's top buries a cable that lay on it, since a hazard never rises.
- A written panel list doesn't say which plan it's for, or when it was made.
- Holding an arrow during a move lags in a large flat, since each step works out every route again.
- A form ignores pasted text, and shows only the start of a long name.
- The plan is saved as it's shown, even during a move. So if the program ends before Enter or Esc,
  the move is kept, and so is any fall that it caused.
- If the rescue file can't be written either, the plan is printed, and so it's lost if the terminal
  has been closed.
- Nothing is rescued if the program is killed outright, as by SIGKILL or a power cut. That includes
  still being busy, or stuck on a frozen terminal, five minutes after a signal.

## What's proved and what's tested
These are proved for every plan. They're about the rabbit that's described above, with the limits
above, so a real one may do more. The rules of how he moves are written out for the proofs in
src/shapes.stet and src/rules.stet, apart from the code that finds his routes.

His routes:
- Every route is an unbroken chain of moves within his abilities. It starts at the lowest place on
  his square, and ends with him getting the hazard. No part of him passes through anything solid,
  and only his nose goes between bars.
- Each cable and plant is listed exactly once, with a route that has the fewest jumps. Its verdict
  is that number of jumps, counting a last leap. It's "safe" or "buried?" only if there's no route.
  There are no verdicts only if he doesn't fit where he starts.
- The search finds every place that he can get to, and never counts more jumps to one than it takes.
- He can't reach through a wall, furniture, a closed side of a hideout or a tunnel, or a solid fence
  where no tunnel opens it. He may still find a way over or round.
- From under a sofa he can't get at what's on it, nor from its seat at what's under it. No single
  move takes him between the two.
- He gets nothing that's more than 10 cm below his feet, and never lowers his nose through a top,
  not even the one that he stands on. He may get the end of a cable that sticks out from under it.
- He can go through a fence inside a tunnel, but not beside the tunnel or above its roof.
- Standing taller or stretching farther never makes a hazard safe or adds a jump, and doesn't change
  where he can go. With both at 0, he only gets what he touches as he lies or leaps.

The panels, and changes to the room:
- All the fence that you drew is counted, in lengths that are of its kind and tall enough. That
  leaves out what's outside the room or on a wall, and a pen's corner unless more fence goes
  straight on from it. Nothing is counted where you drew no fence of that height and kind.
- Each length's panels cover it, and one fewer wouldn't.
- The routes and the panels are always those of the current plan, never of an earlier one.
- Which hazards rest is worked out rightly. One that falls goes straight down to the first height
  where it rests, and nothing else changes. Which ones an edit makes fall is only tested.

Your files:
- A file is only written to save the plan, to rescue it or to list the panels. Only a save replaces
  a file, and only one that held a plan when the program last read or wrote it.
- The panel list's text is made from the room that's shown, and writing it changes neither the room
  nor what undo does. It's only reported as written once all of that text has been saved in the
  file, or found there. That the text has every length and the right numbers is only tested.
- The last save of a changed plan is checked by reading the file back. If that fails, the plan is
  rescued, and it's only printed if the rescue fails too. Any key that changes the plan marks it as
  changed, and no key takes that back, not even undo. That every way of ending gets to this last save
  with that mark is only tested.

The proofs stop short of the keyboard and the screen. What else each key does, how the answers are shown,
the names of the files that are written and the exit code are only tested. Nor do the proofs rule out
a panic, or work that never finishes.

Checked as it runs:
- A plan that's loaded or typed in has to fit its room and have measurements that make sense.
- Just before each save, the file has to be as the program last saw it. An editor that writes in the
  instant after that check can still lose its change.

Only tested:
- The longest runs, and that a place isn't said to take fewer jumps than it does. These and all the
  findings are compared with a separate slow model on 5,000 random rooms, most of them measured to
  the centimetre, and each both with craning and without it.
- Which of the routes with the fewest jumps is shown. In those rooms, he only stands up, stretches
  or lowers his nose if it saves a jump, and his stretch is the shortest that the model finds.
- The screen: putting each verdict beside its hazard, choosing between "safe" and "buried?", the
  route's words and numbers, and the pictures. The verdicts and numbers are compared with the model.
- That the map shows a wall over other pieces and names, and a fence over names, in 400 random rooms.
- That no length of fence is bought twice, that lengths which continue each other share panels, and
  the totals. The list is compared with a slow model on 3,000 random plans, and the file's lines
  with those that `b` shows.
- The height of a new cable or plant, in 300 random rooms.
- Which hazards fall after each kind of edit, and the words about mid-air. Both are compared with
  the model, the first on 1,200 random changes.
- That what's typed goes into the plan, that a tunnel opens at its ends, editing, undo, and that a
  saved plan reads back, as does one from before he could stand or stretch.
- Saving through a power cut or a failure at each step, with several copies at once, and when the
  program is stopped. Rescuing, after each way of losing the file and each way of ending. That "Not
  saved" comes and goes with no key pressed.
- Writing the panel list through a power cut or a failure at each step, with several copies at once,
  and when its name is taken or is the plan's own.
- That the search ends, and its speed. After a change, the largest room (30 by 30 m) takes about a
  second, or ten if he jumps 5 m. It takes longer with hundreds of pieces, or if he's wide and a
  very large hazard lies just under the top that he's on.
