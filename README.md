# Rabbit-Proof Room Plan

This terminal program helps you keep a pet rabbit away from your cables and houseplants, which it
calls *hazards*. You draw your room, with its pens, furniture and hideouts. Then you say how high and
far he jumps, how small a gap he fits through, how tall he stands and how far he stretches. For each
hazard, the program shows the route by which he can reach it with the fewest jumps, or says that it's
safe. It also measures his longest straight run, and lists the fence panels that you need.

## Running it
You need Stet, and a terminal of at least 80 by 24. In this folder, build the program and start it on
a furnished room:

    stet build
    tmp/main tmp/example.json --example

This is what you see:

```
 Rabbit-Proof              He jumps 60 cm high and 90 cm far, fits through 9 cm
                                            He reaches 3 of 5 hazards
██████████████████████████████████████████  Lamp cable                  2 jumps
█··················#:::::░░Backrest 85░░░█  Charger                     4 jumps
█··R●●●············#:::::░░░░Sofa 45░░░░░█  Monstera                    5 jumps
█······●●··········#:::::░░░░░░░░░░░░░░░░█  TV cable                       safe
█········●●········#:::::░░░░░░░○○~~~~~~~█  Ivy                            safe
█··········*1●●●****2●●●●●●●●●●●:::::::::█  Route to Lamp cable
█·Tunnel=···^^^^^··#:::::::::::::::::::::█   · Starts on the floor             ┃
█··················#:::::::::::::::::::::█   · Walks 105 cm                    ┃
█###################:::::::::::::::::::::█   1 Jumps onto Hideout: 28 cm up, 10┃
█::::::::::::::::::::▀:::::::::::::::::::█     cm across                       ┃
█░░░░░:::::::::::::::::::::::::::::::::::█   · Walks 40 cm                     ┃
█Books::::::::::::::::::::::::::Chair::::█   2 Jumps over Pen onto the floor:  ┃
█░♣♣░░::::::::::::::::::::::::::░░░░░::::█     52 cm up, 40 cm across, 80 cm   ┃
█░░░░░:::::::::::::::::::::::::::::::::::█     down                            ┃
█:::::::::::::::::::::::::::░░░░░░░░░░░░░█   · Walks 138 cm, going under Sofa
█TV bench 45::::::::Stand:::░░░Desk 74░░░█  ────────────────────────────────────
█░░~~~~~~~░░::::::::░♣♣░░:::░░░░░░░░~~~~~█  Longest run without a jump: 180 cm
██████████████████████████████████████████  Longest run anywhere: 405 cm
                                            Fence panels: 6 (b lists them)
200, 160 cm  the floor: 2 jumps
Draw: f furniture  h hideout  t tunnel  p pen  n fence  w wall  c cable  l plant
Tab next hazard  v side view  j watch  a abilities  s room  ? all keys  q quit
```

The rabbit, `R`, starts in a barred pen, `#`. He walks to his hideout, jumps onto it at `1`, clears the
fence to land at `2`, and goes under the sofa to the lamp's cable, `~`. Press Tab for the next hazard,
`j` to watch him take its route, and `v` to switch between the map and a view from the side.

The hideout is what lets him out, so move it away from the fence:

1. Press Shift-Left and Shift-Up, which puts the cursor on the hideout.
2. Press `m` to pick it up, and then Shift-Left, Shift-Up, Left and Up.
3. Press Enter to put it down. The screen now says "He reaches 0 of 5 hazards".

Press `q` to quit. The plan is saved as you go, so leave out `--example` to open it again. For a room of
your own, run `tmp/main room.json`, which starts an empty one if there's no such file. Press `s` to enter
its size and `a` to enter his abilities, and then draw its pieces.

| Keys | What they do |
|-|-|
| Arrows | Move the cursor 10 cm, or 50 cm with Shift |
| `f` `h` `t` `p` `n` `w` `c` `l` | Draw furniture, a hideout, a tunnel, a pen, a fence, a wall, a cable or a plant. Go to its other corner, press Enter, and type its heights. A pen or a fence has bars (`#`) unless you make it solid (`▓`) |
| `e` `m` `o` `x` | Edit, move, turn or delete the piece at the cursor. Space picks the next piece there |
| `r` `a` `s` | Put the rabbit at the cursor; enter his abilities; enter the room's size and the panels' width |
| Tab, `v` `j` | Next hazard; its route from the side; watch it. Page Up and Page Down scroll a long route |
| `g` `z` `d` `b` | Show the floor under things; zoom; show his longest runs; list the fence panels |
| `k` | Write the panel list to a text file beside the plan |
| `u` `?` `q` | Undo; all the keys and marks; quit |

## How he moves
- The floor is a grid of 10 cm squares, and heights are exact to the centimetre. His body is as tall
  as his smallest gap, and as wide, rounded up to whole squares.
- He can rest on the floor or on any top that has room above it, but not on a fence or a wall.
- He walks to any of the eight neighbouring squares at the same height. Anything else is a jump.
- A jump goes straight up, across in any direction, and straight down, and his body has to clear
  everything on the way. He can use his full height and length at once, and drop from any height.
- On the squares that a tunnel covers, a fence or a pen's side is open from the floor up to the
  tunnel's roof. It needs the same panels. A wall blocks a tunnel, and a hideout opens nothing.

## How he gets a cable or a plant
- He gets one that he touches as he lies, stands up or leaps straight up. A leap is one jump, and
  goes no higher for his being able to stand.
- Wherever he rests, he can raise the top of his head to his standing height above his feet, or
  until it meets the ceiling or anything over any part of him.
- From any square of his body he can stretch his nose north, east, south or west, level, along one
  row of squares. The next square is 10 cm away. His nose is 3 cm high, and stays between his feet
  and the top of his head as he lies, stands up or leaps.
- At the end of a stretch that's level with his feet where he rests, he can lower his nose straight
  down on the hazard's square, by up to 10 cm. That adds nothing to the stretch's distance.
- His nose needs a clear way, up to and including the hazard's square, and on its way down. It passes
  through bars, and nothing else. In every other way, a barred fence stops him just as a solid one does.
- Standing up, stretching and lowering his nose are together called *craning*. It costs no jump, and
  doesn't change which places he can reach. A route only uses it if that saves a jump, or if there's no other way.

"Safe" means safe from all of that. He doesn't dig, climb, push things or chew through bars here.

## Where cables and plants lie
For a new hazard, take the highest top on each of its squares, or the floor where there's none. It lies
at the lowest of those heights. With `g` on, it's on the floor.

One *rests* if the floor or something solid is right under its lowest point, on any of its squares.
If it rested before a change and doesn't after it, it falls straight down until it rests, and keeps
its own height. It never rises, and doesn't travel with its furniture. A move is judged from where
the piece was picked up, and one undo takes back the change and the fall.

**One that you move may end up under or inside furniture,** since it never rises, and may then be
called "safe" or "buried?". To put it on top, press `e` and type its heights.

Heights that you type in a hazard's own form are kept, so a basket can hang, and opening a plan makes
nothing fall. If a "safe" hazard doesn't rest, its route text says "It hangs in mid-air".

## Taking the panel list to the shop
Press `k` on the map, in the side view or while the list is shown. It writes the lines that `b` shows,
and their total, to a text file that's named after the plan, so room.json gives room.txt. If no panels
are needed, it writes nothing.

It never overwrites a file, not even an older list. If room.txt holds anything but this very list,
it goes to room-2.txt, or room-3.txt, and so on. **Take the file that the message names**, since
room.txt may be out of date. Delete the older lists to get that name back.

## If the plan can't be saved
However the program ends, if you've changed the plan, and its file doesn't hold it and can't be made
to by an ordinary save, it's written to a new file beside that one: room.json.rescued, or
room.json.rescued-2 if that name is taken, and so on. It opens as any plan does. A message names it
and the exit code is 1, though after a signal the program still ends by that signal. A file that was
deleted or replaced is left that way. A change counts even if you undid it, or it was a move that you
cancelled.

## Limits
- He drops from any height, and a drop counts as a jump.
- Two longest runs are shown: where he can walk from his starting place, and anywhere that he can
  get to. Both keep to eight directions, so an empty room of 400 by 320 cm gives 448 cm, where
  corner to corner is about 510.
- His body is square. If he fits 12 cm, he's 20 cm wide, and a diagonal gap of 14 cm stops him.
- A jump's length is measured from take-off square to landing square. If he's one square wide and
  jumps 90 cm, he doesn't cross a gap of 90 cm.
- He doesn't stretch diagonally or round corners.
- His nose goes at most 10 cm below his feet, so a cable beside a mat of 11 cm can be "safe".
- He doesn't lower his nose during a leap, or from a stretch that's higher than his feet. So a cable
  on the floor behind bars and a board of only 5 cm is "safe", unless he has a mat as high as the board.
- Nothing warns you when a hazard is only just safe.
- He gets nothing by flying past it, not even a cable that he flies through.
- A fence is 10 cm thick. Real panels are thinner, so they can leave 10 cm where they meet a wall,
  furniture or another fence from the side.
- Raising a desk's top buries a cable that lay on it, since a hazard never rises.
- A written panel list doesn't say which plan it's for, or when it was made.
- Holding an arrow during a move lags in a large flat, since each step works out every route again.
- A form ignores pasted text, and shows only the start of a long name.
- The plan is saved as it's shown, even during a move. So if the program ends before Enter or Esc,
  the move is kept, and so is any fall that it caused.
- If the rescue file can't be written either, the plan is printed, and so it's lost if the terminal
  has been closed.
- Nothing is rescued if the program is killed outright, as by SIGKILL or a power cut. That includes
  still being busy, or stuck on a frozen terminal, five minutes after a signal.

## What's proved
The program makes four main promises, and each is proved for every plan.

1. **Every route is real.** It's an unbroken chain of moves within his abilities, which starts at the
   lowest place on his square and ends with him getting the hazard. No part of him passes through
   anything solid, and only his nose goes between bars.
2. **No route is missed.** Each hazard is listed exactly once, with a route that has the fewest jumps,
   counting a last leap. It's called "safe" or "buried?" only if there's no route. The one time that
   there are no verdicts is when he doesn't fit where he starts.
3. **The space under a sofa and its seat are separate places.** No single move takes him between
   them, and from one he can't get at what lies in the other.
4. **The panels are enough.** They're counted by straight *lengths* of fence. All the fence that you
   drew is in a length that's of its kind and tall enough. Each length's panels cover it, and one fewer
   wouldn't. That leaves out what's outside the room or on a wall, and a pen's corner unless more
   fence goes straight on from it.

The proofs are about the rabbit that's described above, with the limits above, so a real one may do
more. His rules are written out for them in src/shapes.stet and src/rules.stet, apart from the code that
finds his routes. They stop short of the keyboard and the screen, and they don't rule out a panic, or
work that never finishes.

**More is proved about the rabbit.** The search finds every place that he can reach, and never counts
more jumps to one than it takes. He can go through a fence inside a tunnel, but not beside the tunnel
or above its roof. He gets nothing through a wall, furniture, a closed side of a hideout or a tunnel,
or a solid fence where no tunnel opens it, though he may find a way over or round. He gets nothing
that's more than 10 cm below his feet, and never lowers his nose through a top, not even the one that
he stands on. Standing taller or stretching farther never makes a hazard safe, adds a jump or changes
which places he can reach. With both at 0 he doesn't crane, and only gets what he touches as he lies
or leaps.

**More is proved about the room.** The routes and the panels are always those of the current plan, and
no panel is counted where you drew no fence of that height and kind. The program is right about which
hazards rest. One that falls goes straight down to the first height where it rests, and its fall
changes nothing else.

**More is proved about your files.** A file is only written to save the plan, to rescue it or to list the
panels. Only a save replaces a file, and only one that held a plan when the program last read or wrote
it. Any key that changes the plan marks it as changed, and not even undo takes that back. The last save
of a changed plan is checked by reading the file back. If that fails, the plan is rescued, and it's only
printed if the rescue fails too. The panel list is made from the room that's shown, and is only reported
as written once all of it has been saved in the file, or found there. Writing it changes neither the
room nor what undo does.

## What's only tested
**The longest runs and the choice of route** are compared with a separate, slow model in 5,000 random
rooms, each with craning and without it. That shows that he only cranes if it saves a jump, that his
stretch is the shortest, and that no place is said to take fewer jumps than it does.

**The screen** is only tested. That covers the words and numbers of a route, the pictures, putting each
verdict beside its hazard, choosing between "safe" and "buried?", and saying that a hazard hangs in
mid-air. The verdicts and jumps on it are compared with the model. In 400 random rooms, no piece or name
hides a wall on the map, and no name hides a fence.

**What the keys do** is only tested, including that what you type goes into the plan, that a tunnel opens
at its ends, and that undo takes a change back. The height of a new hazard is tested in 300 random
rooms, and which hazards an edit makes fall is compared with the model on 1,200 random changes.

**The panel totals** are compared with a slow model on 3,000 random plans, which shows that no fence is
bought twice, and that fences which continue each other share panels. The written list is compared
with the one that `b` shows.

**Saving and writing the list** are tested through a power cut or a failure at each step, and with several
copies running at once. Rescuing is tested after each way of losing the file and each way of ending,
since it isn't proved that every ending gets to the last save. Tests also cover the files' names, the
exit code, the "Not saved" warning, and that a saved plan reads back, even one from an earlier version.

**That the search ends, and its speed,** are only tested. After a change, the largest room (30 by 30 m)
takes about a second, or ten if he jumps 5 m. It takes longer with hundreds of pieces, or if he's wide
and a very large hazard lies just under the top that he's on.

Two more things are checked as the program runs. A plan that's loaded or typed in has to fit its room
and have measurements that make sense. And just before each save, the file has to be as the program
last saw it, though an editor that writes in the instant after that check can still lose its change.

To run the proofs and the tests yourself:

    stet prove --thorough
    stet test --thorough --scripts
