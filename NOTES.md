# Notes

## Open questions
- **How far will he jump down?** The brief gives only how high and how far he jumps. He's taken to
  drop from any height, since a limit would call hazards safe that a bold rabbit can reach. A drop
  counts as a jump.
- **Where is the longest run measured?** The brief doesn't say, so both are shown: where he can walk
  from his starting place, and anywhere that he can get to.

## Rules that must always hold
1. Every escape that I'm shown is a chain of moves that he can really make: none is higher or
   longer than he jumps, none passes through anything, and none takes a gap that's too small.
2. If I'm told that a cable or a plant is safe, no chain of moves gets him to it.
3. Each hazard is listed once, and no route to it has fewer jumps than the one I'm shown.
4. The space under the sofa and the seat above it are separate places. Being in one doesn't put him
   in the other, or within reach of what lies there.
5. The panels on my list are enough to build every fence that I drew.
6. The room that I drew is never lost, and a file that isn't my plan is never overwritten.
