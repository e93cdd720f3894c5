# Notes

## Open questions
None.

## Rules that must always hold
1. Every lane adds up to exactly the length of the shot, blanks included.
2. No shot is longer than 86,400 frames.
3. A pinned pose stays on its frame until I unpin it.
4. No drawing is ever squeezed to no frames, even inside a cycle.
5. A move that's refused changes nothing.
6. A drawing is counted once, however often I reuse it, and so is a combined picture.
7. A new drawing never takes the name of one that's on the sheet.
8. Changing which layer is in front changes nobody's timing.
9. Sending a pose keeps the same holds and blanks, in the same order, on every layer, and moves no start of a hold or a blank outside the two anchors.
10. A send is refused for want of room only when no spacing would fit.
11. Holds that started together still do, on any layers after `i` or `d`, and on the layers that a send works on. On those, one that started before another still does after the send. So after `T` or `i`, a shot without cycles needs exactly the same pictures.
12. When `i` has added a frame, `d` straight afterwards gives back exactly the sheet that I had.
13. Apart from a terminal's own keys and replies, how fast my keys arrive never changes the sheet that I get.
14. If I changed a sheet that has a file, then after quitting, Ctrl-C, SIGTERM, SIGHUP or closing the terminal, my last sheet is in its file or in a spare, so long as a spare can be written. Whenever the exit code is 0, it's in its file.
15. A spare never replaces anything.

## Other rules
- Shifting, stretching or shrinking reaches only the holds that touch the moved one. A neighbor with no frame to spare refuses the move, and isn't pushed along. To move a run of drawings together, mark it first.
- A pinned pose's hold can still end sooner or later. Undo takes back a pin like any other change.
- Two combined pictures are the same when they have the same drawings in the same order from front to back, whichever layers those are on.
- One order of the layers holds for the whole shot.
- A shifted hold keeps its length, and a hold that touches it stretches or shrinks. Where it ends on a pinned pose or with the shot, it stretches or shrinks itself.
- `-` needn't take back `+`, nor `K` `J`, since the first key can make two holds touch.
- Shortening the hold before a pinned pose leaves a blank. Lengthening it into the pose is refused.
- On the layers that a send works on, a *cut* is a frame where a hold or a blank starts. The anchors at the ends of the shot are frame 1 and the frame after its last.
- A send has two sides, from the earlier anchor to the sent hold's start, and from there to the later anchor. If a side ran from a to b and now runs from A to B, its cut at c goes to A + (c − a) × (B − A) ÷ (b − a), to the nearest frame, and a half to the later one. Each cut must then be a frame after the one before, and each cycle needs a whole pass. For that the respaced cuts move later, from the first to the last, and then earlier, from the last to the first. No other cut gives way.
- With a mark, it's the first marked hold that goes to the frame I typed, and the second side begins at the end of the last. A marked blank before or after those holds doesn't count.
- Sending a hold to where it is already moves the cursor and ends the mark like any send, but leaves nothing to undo. A send's refusal, or Esc at its question, keeps both where they were.
- A send's question always opens, and is refused only after Enter. The reason is the first of these: the answer is empty, or isn't a number with or without `+` or `-`; there's no hold; an anchor is at the sent hold's start or inside the marked holds, even for `+0`; the frame has no room or isn't in the shot, however large its number. The earliest pin in the way is named with its layer. The frames in a refusal for want of room have commas between their thousands.
- `i` and `d` act on the cursor's frame alone, even with a mark. A blank of one frame is gone after `d`.
- A refusal of `i` or `d` gives the shot's length as its reason before any other. Otherwise it names the frontmost layer with a hold in the way, and the earliest such hold.
- A drawing that's put up lasts to the end of the hold or the blank that was there. On a hold's first frame, that replaces the hold, and `x` erases it, even if it's a cycle. Both are refused if it's pinned.
- A cycle's pass runs from the start of the first marked hold to the last marked frame, and repeats up to the next hold. It may stop partway through a repeat, but a move that leaves it less than one whole pass is refused.
- A cycle is pinned as one hold, and always begins with its first drawing. So only the first of the holds that are nested may be pinned.
- To change a cycle's own timing, I have to unnest it first.
- A file whose cycles were nested by hand past the editor's limit still opens, up to 84 deep, and can be edited and saved. A deeper one can't be read, which is the reason for that limit.
- Alt and a letter is read as Esc and then that letter, so it closes a question and runs the letter's command.
- A terminal's own keys and replies are those of xterm, rxvt and Linux's console. After Esc, these runs count, and any other is typed keys:
  - `[` and one of `A` to `I`, `O` to `S`, `Z` or `a` to `d`; `[[` and one of `A` to `E`; `[M` and three characters.
  - `[` and a digit, also with one of `;<=>?` between them, up to the run's last character.
  - `O`, any digits and semicolons, and one of `A` to `F`, `H`, `I`, `M`, `P` to `S`, `X`, `a` to `d` or `j` to `y`.
  - `]`, `P` or `_`, and a reply's text that ends in Esc `\`, or after `]` in a bell.
- A new sheet has 48 frames, and a second is 24. When `L` changes the length, a hold that lasted to the old end lasts to the new one.
- `n` counts on from the hold at or before the cursor, or else the lane's first, and in a cycle from its first drawing. It adds one to the number at the end of that name, keeps at least as many digits, and goes on past every name that's on the sheet, in any case, on any layer. A name with no number counts as 0, and a number may have any length. A blank lane starts its own series, with the first letter whose 1 is free, or else shares A.
- A drawing is known by its name, on every layer. Unlike a typed name, the names in a file are compared exactly.
- A change is saved within a quarter of a second, however many keys are waiting. While the terminal takes no output, keys are still carried out, and a save may take half a second, even if the editor is left meanwhile. Only the key being carried out, and the write itself, may add to either. It's also saved before Ctrl-Z suspends the editor. A new file is made at the first change, with mode 666 less the umask, and a file that's already there keeps its mode. If a save fails, or finds that something else has changed the file, the screen says so and the save is tried again, but never over someone else's change. A save that fails leaves the old sheet or the new one, and the next puts that right, even after an undo.
- When the file is read again at the end, the same sheet in another layout of JSON counts as held. It's read after any change, even one that was undone, but not after only looking.
- After a signal, the editor carries out the keys that it has read and makes its last save, however long that takes. If a save in its file then takes over five seconds, the sheet goes in a spare. If the terminal takes no output for five seconds more, the editor ends without its message.
- The screen and the printout show a stand-in for a control character in a name, and the JSON of an unsaved sheet has its escape.
- A lane is at least 12 columns wide on the screen. Each widens on its own, also for a name in a cycle and in the top row's brackets, but not so far as to push the pictures' numbers off the terminal. Its width doesn't change as the cursor moves, and the cursor's lane is always on the screen.
- The marks of inner cycles give way to a drawing's name. A name that's still too long for the terminal loses its beginning. A layer's name widens nothing, and loses its end. The printout has them all in full.
