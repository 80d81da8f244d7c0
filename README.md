# Rabbit-Proof Room Plan

Draw a room on the terminal, with its pens, furniture and hideouts. Say how high and far your rabbit
jumps and how small a gap he fits through, and see the chain of hops by which he could reach each
cable or houseplant. It also measures his longest straight run and lists the fence panels you need.

```
██████████████████████████████████████████  Lamp cable                  2 jumps
█··················#:::::░░Backrest 85░░░█  Charger                     4 jumps
█··R●●●············#:::::░░░░Sofa 45░░░░░█  Monstera                    5 jumps
█······●●··········#:::::░░░░░░░░░░░░░░░░█  TV cable                       safe
█········●●········#:::::░░░░░░░░~~~~~~~~█  Ivy                            safe
█··········*1●●e…··#:::::::::::::::::::::█  Route to Monstera
█·Tunnel=···^^^●****2::::::::::::::::::::█   · Starts on the floor
█··················#●●:::::::::::::::::::█   · Walks 105 cm
█###################::●●:::::::::::::::::█   1 Jumps onto Hideout: 28 cm up, 10
```

## Running it
    stet build
    tmp/main example.json --example    # starts a new file with a furnished room
    tmp/main room.json                 # opens a plan, or starts an empty one

It needs a terminal of at least 80 by 24. The plan is saved as you go. In the example, press Tab for
the next hazard, `v` to see its route from the side, and `j` to watch him take it. Then put the
cursor on the hideout, press `m`, and move it away from the fence until everything is safe.

| Keys | What they do |
|-|-|
| Arrows | Move the cursor 10 cm, or 50 cm with Shift |
| `f` `h` `t` `p` `n` `w` `c` `l` | Draw furniture, a hideout, a tunnel, a pen, a fence, a wall, a cable or a plant. Go to its other corner, press Enter, and type its heights |
| `e` `m` `o` `x` | Edit, move, turn or delete the piece at the cursor. Space picks the next piece there |
| `r` `a` `s` | Put the rabbit at the cursor; enter his abilities; enter the room's size and the panels' width |
| Tab, `v` `j` | Next hazard; its route from the side; watch it. Page Up and Page Down scroll a long route |
| `g` `z` `d` `b` | Show the floor under things; zoom; show his longest runs; list the fence panels |
| `u` `?` `q` | Undo; all the keys and marks; quit |

## How he moves
- The floor is a grid of 10 cm squares, and heights are exact to the centimetre. His body is as tall
  as his smallest gap, and as wide, rounded up to whole squares.
- He can rest on the floor or on any top that has room above it, but not on a fence or a wall.
- He walks to any of the eight neighbouring squares at the same height. Anything else is a jump.
- A jump goes straight up, across in any direction, and straight down, and his body has to clear
  everything on the way. He can use his full height and length at once, and drop from any height.
- He reaches a hazard by touching it where he stands, or by leaping straight up, which is one jump.

"Safe" means safe from those moves. He doesn't dig, climb, push things or chew through bars here.

## What's proved and what's tested
Proved, for every room, of the solid blocks that the pieces are turned into:
- Every route is an unbroken chain of the moves above, within his abilities, from his square to the
  hazard. No part of it passes through a block.
- Each hazard is listed exactly once. No route to it has fewer jumps than the one that's found, and
  if none is found, there is none.
- From under a sofa he can't touch or leap to what's on it, and no single move takes him between
  the space beneath it and its seat.
- The panels counted for one straight length of fence cover it, and one fewer wouldn't.

Only tested:
- Turning the pieces into blocks, and that a slanting move is never blocked by something that it
  misses. "Safe" and "fewest" rest on both. The answers, and the longest runs, are compared with a
  separate slow model on 600 random rooms.
- Finding the straight lengths of fence, the words and pictures on the screen, editing, undo and saving.
- That the search ends, and its speed. After a change, the largest room (30 by 30 m) takes about a
  second, or ten if he jumps 5 m.
