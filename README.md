# Animation Exposure Lanes

A full-screen terminal editor for a hand-drawn shot's exposure sheet, which says what drawing is up on each layer in every frame. Shift holds, nest them into cycles and restack the layers, while pinned poses stay on their beats. It counts the drawings and the distinct combined pictures that the shot needs.

    48 frames · 10 drawings · 12 pictures
            front        2 of 4       3 of 4       back
    Frame   Grass        Ball         Shadow       Sky        Picture
        1   ↻ G1       ◆ Squash       ↻ S1         Sky        1 new
        2   ┊ │          │            ┊ │          │          1
        3   ┊ G2         B1           ┊ │          │          2 new

A name starts a hold and `│` continues it, `×` starts a blank, `◆` is a pinned pose, and `↻` starts each pass of a cycle.

## Running it

    stet build
    tmp/main                      # a sample to try, which isn't saved
    tmp/main shot.json            # edits that sheet or starts it, and saves as you go
    tmp/main --print shot.json    # prints every frame, each lane's timing and the counts

| Keys | What they do |
|-|-|
| arrows or `hjkl`, `[` `]` | move the cursor by a frame or a layer, or by a hold |
| `n`, Enter, `x` | from this frame, put up a new drawing, a drawing by name, or a blank |
| `K` `J` | shift the hold, or the marked holds, a frame earlier or later |
| `-` `+`, `f` | hold it for a frame less or more, or through the blank that follows |
| `p` | pin or unpin the pose |
| `v`, `c`, `C` | mark from here, repeat the marked frames as a cycle, or unnest a cycle |
| `<` `>` | bring the layer forward, or send it back |
| `a`, `r`, `D`, `L` | add, rename or delete a layer, or change the shot's length |
| `u` `U` | undo, redo |
| `?`, `P`, `q` | list all the keys, print the sheet and quit, or quit |

On a new sheet, `njjnjjnjvgc` puts up three drawings on twos and cycles them to the end of the shot.

## What's proved
- Every lane's holds and blanks add up to exactly the length of the shot, and no frame has two holds.
- After any move in a lane, or a change to the shot's length, each pinned frame is still pinned and shows the same drawing, unless the move was to pin or unpin. A layer with a pin can't be deleted.
- Every drawing in a lane is seen in at least one frame, however deep in cycles it is. Shifting, stretching or shrinking holds keeps the same holds in the same order.
- A move that's refused leaves the sheet as it was, and one that's made changes only its own lane.
- Restacking keeps every layer, with its timing.
- The drawings that are counted are exactly those that some frame shows, each once.

## What's only tested
- That each fair move is allowed, and just how its neighbors give way. These are compared with a frame-by-frame model.
- The count of combined pictures, which is compared with a look at every frame.
- The keys, the screen, undo, the printout, and that the counts are redone after each change.
- Saving, including a crash, a full disk, and two editors on one file.

A file is checked against the rules each time that it's read, and refused if it breaks one.

## The code
| In src/ | What it has |
|-|-|
| lane.stet and its parts, lane_*.stet | One lane: its holds, cycles, moves and rules |
| sheet.stet, tally.stet | The stack of layers, and the counts |
| app.stet, names.stet | The cursor, the commands and undo, and the names of new drawings |
| view.stet, grid.stet, keys.stet | The screen and its keys |
| printout.stet, marks.stet, wording.stet | The printed sheet, and the marks and words that it shares with the screen |
| main.stet, sheet_file.stet, sample.stet | The command line, saving, and the sample shot |
