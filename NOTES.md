# Notes

## Open questions
SPEC.md is a short brief, so these were decided without the owner.

- **How far does a move reach?** Only to the holds that touch the moved one. A neighbor with no frame to spare refuses the move, and isn't pushed along. To move a run of drawings together, mark it first.
- **What does a pin fix?** The frame on which a pose first appears. Its hold can still end sooner or later.
- **When are two combined pictures the same?** When they have the same drawings in the same order from front to back, whichever layers those are on. A frame that's blank on every layer isn't counted as a picture.
- **Does the order of the layers change during a shot?** No. One order holds for the whole shot.

## Rules that must always hold
1. Every lane adds up to exactly the length of the shot, blanks included.
2. A pinned pose stays on its frame until I unpin it.
3. No drawing is ever squeezed to no frames, even inside a cycle.
4. A move that's refused changes nothing.
5. A drawing is counted once, however often I reuse it, and so is a combined picture.
6. Changing which layer is in front changes nobody's timing.
