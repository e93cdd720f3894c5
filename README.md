# Animation Exposure Lanes

A full-screen terminal editor for a hand-drawn shot's exposure sheet, which says what drawing is up on each layer in every frame. Shift holds, nest them into cycles and restack the layers, while pinned poses stay on their beats. It counts the drawings and the distinct combined pictures that the shot needs.

    48 frames · 10 drawings · 12 pictures
            front        2 of 4       3 of 4       back
    Frame   Grass        Ball         Shadow       Sky        Picture
        1   ↻ G1       ◆ Squash       ↻ S1         Sky        1 new
        2   ┊ │          │            ┊ │          │          1
        3   ┊ G2         B1           ┊ │          │          2 new

A name starts a hold and `│` continues it, `×` starts a blank, `◆` is a pinned pose, and `↻` starts each pass of a cycle. A lane widens to show names of up to 24 columns, and a longer one loses its beginning.

## Running it

    stet build
    tmp/main                      # a sample to try, which isn't saved
    tmp/main shot.json            # edits that sheet or starts it, and saves as you go
    tmp/main --print shot.json    # prints every frame, each lane's timing and the counts

`L` reads a number as `t` does: `60` is the shot's new length, `+12` is twelve frames longer, and `-12` twelve shorter. Commas may part the thousands, as in `1,440`. The length that results is allowed or refused just as if you'd typed it.

The longest shot is an hour, which is 86,400 frames. `L` and `i` refuse more. A longer file is refused, by the editor and by `--print`, with exit code 1, and is left untouched.

| Keys | What they do |
|-|-|
| arrows or `hjkl`, `[` `]` | move the cursor by a frame or a layer, or by a hold |
| `n`, Enter, `x` | from this frame, put up a new drawing, a drawing by name, or a blank |
| `K` `J` | shift the hold, or the marked holds, a frame earlier or later |
| `t` `T` | send the hold, or the marked holds, to a frame such as `17`, `+4` or `-4`, and respace the in-betweens on this layer, or on all the layers together |
| `-` `+`, `f` | hold it for a frame less or more, or through the blank that follows |
| `i` `d` | add a frame at the cursor, or take the cursor's frame out, on all the layers |
| `p` | pin or unpin the pose |
| `v`, `c`, `C` | mark from here, repeat the marked frames as a cycle, or unnest a cycle |
| `<` `>` | bring the layer forward, or send it back |
| `a`, `r`, `D`, `L` | add, rename or delete a layer, or change the shot's length |
| `u` `U` | undo, redo |
| `?`, `P`, `q` | list all the keys, print the sheet and quit, or quit |

On a new sheet, `njjnjjnjvgc` puts up three drawings on twos and cycles them to the end of the shot. `n` counts on from the drawing before, so walk_01 is followed by walk_02.

`t` and `T` respace as far as the nearest anchor on each side, which is a pinned pose or an end of the shot. `t` only heeds its own layer's pins. If there's no room, the refusal gives the earliest and the latest frame that would do.

`i` and `d` make the hold or the blank on the cursor's frame a frame longer or shorter on every layer, and whatever follows moves with it. A cycle gains or loses the frame at its end. Both are refused if a pinned pose starts after that frame, on any layer, so unpin it first. `d` is also refused if it would take a drawing's only frame, leave a cycle less than a whole pass, or leave the shot no frames.

Keys that arrive together, as over a lagging connection or behind a slow change, do what they do when typed slowly. There's one limit: a run that spells one of a terminal's own keys or replies, such as Esc `[D` for Left or Esc `[d` for rxvt's Shift-Left, or that has a digit after its `[`, is a single key, known or not. NOTES.md lists those runs.

If you've changed the sheet and its file doesn't hold it at the end, even after SIGTERM, SIGHUP or a closed terminal, the sheet is saved in a spare, and your own file is left alone. The spare of shot.json is shot.json.unsaved, or the first free one of shot.json.unsaved-2, shot.json.unsaved-3 and so on. It never replaces anything, only you may read it, and it opens like any sheet. The message gives the reason and the spare's name. If the spare can't be written either, the sheet's JSON is printed. The exit code is 1, unless a signal ended the editor.

## What's proved
In these rules a cycle counts as one hold. The drawings inside it keep their own timing, so a send, `i` or `d` can put them out of step with another layer, and change how many pictures the shot needs.

Of the lanes:
- Every lane's holds and blanks add up to exactly the length of the shot, and no frame has two holds.
- Every drawing in a lane is seen in at least one frame, however deep in cycles it is. Shifting, stretching or shrinking holds keeps the same holds in the same order.
- Putting up a drawing or a blank leaves the lane's other holds as they were, and only cuts short or replaces the one on that frame. Pinning or unpinning changes that one pin and nothing else.
- After nesting or unnesting, each hold of the first pass starts when it did and lasts as long, up to the end of the pass. The later frames of the cycle repeat that pass, or become blank, and every other frame shows what it did.
- Each of the moves above changes only one lane.
- Filling a blank with `f`, or changing the shot's length with `L`, leaves each hold's first frame where it was.

Of every command that a key sends:
- Each pinned pose is still pinned, and comes up on the same frame and layer, with the same drawing. So a layer with a pin can't be deleted. The exceptions are the one pin that you take off, and undo and redo.
- A command that's refused leaves the sheet, and what can be undone and redone, as they were.
- Each change can be undone. Undo and redo bring back exactly the sheet that was there.
- Moving the cursor, marking, and opening a question or pressing Esc change nothing on the sheet.
- Shifting, stretching or shrinking keeps the same holds in the same order in the cursor's lane, and leaves the other layers alone.
- Restacking keeps every layer, with its timing.
- The cursor and the mark stay on the sheet.
- A new drawing never has the name of one that's on the sheet, even with different capitals.
- Once you've changed the sheet, the editor remembers that you have, even if you undo it. Only looking never counts as a change.

Of sending a pose:
- Every layer keeps the same holds and blanks, in the same order. No pinned pose moves, nor any start of a hold or a blank outside the two nearest anchors, and `t` leaves the other layers alone.
- The sent hold starts on the frame where the cursor ends up, and the mark is gone. That this is the frame you typed is only tested.
- Marked holds move together. On the layers worked on, whatever starts within them moves by the same number of frames, and so does their end, unless it's an anchor.
- On the layers worked on, holds that started together still do, and one that started before another still does. After `T`, a shot without cycles needs exactly the same pictures.
- Given a frame and some holds to send there, a send is refused only if an anchor is at their start or inside them, or if no spacing at all would fit.

Of `i` and `d`:
- The shot is a frame longer or shorter. On every layer, so is the hold on the cursor's frame, and each later hold comes a frame later or sooner. No other hold changes, nor what's inside a cycle.
- They're refused exactly when a pinned pose starts after the cursor's frame, a drawing would have no frames, a cycle less than a whole pass, or the shot no frames or more than 86,400. A refusal keeps the cursor and the mark.
- Otherwise the mark is gone, and the cursor keeps its layer and its frame's number, or goes to the last frame if that number is gone.
- Holds that started together, on any layers, still do. After `i`, a shot without cycles needs exactly the same pictures.
- When `i` has added a frame, `d` straight afterwards is allowed, and gives back exactly the sheet that was there.

Of spares:
- A spare of the sheet is tried exactly when the last save, or reading it back, fails.
- A spare is only ever written by the library's call that makes a private file and refuses a name that's taken.

Of the longest shot:
- No sheet of more than 86,400 frames is edited, brought back by undo or redo, or printed.

Of the counts:
- The drawings that are counted are exactly those that some frame shows, each once.
- So are the combined pictures, which are numbered in the order that they first appear. A frame that's blank on every layer isn't one. Counting them always ends, though how long it takes isn't proved.
- The screen's totals and pictures' numbers are never out of date, and a printout's are those of the sheet that it shows.

The proofs don't cover reading the keys, or drawing the screen and the printout. Nor do they say that the program never panics.

## What's only tested
- That each fair command is allowed and acts on the holds under the cursor or the mark, and just how their neighbors give way. These are compared with a frame-by-frame model, which also adds and takes out frames, changes the shot's length, and adds, deletes and restacks layers.
- How a send's answer is read, which holds it takes, just which frames the in-betweens go to, and what a refusal says, including the earliest and the latest frame. The model checks these too, apart from the answer's forms and which pin is named.
- Which layer and hold a refusal of `i` or `d` names.
- That a send, `i` or `d` on ten minutes of twenty layers takes under a second.
- How `L`'s answer is read, that the limit is 86,400 frames, that every length up to it is allowed, and that a longer one's refusal gives the limit.
- Which number a new drawing gets.
- Which command each key sends, where the cursor goes, that `P` prints the sheet as you left it, and how the screen and the printout are worded and laid out.
- That how fast the keys arrive doesn't change the sheet, and that a terminal's own keys, its replies and pastes stay whole.
- That each frame's drawing can be read from the screen and the printout, how wide each lane is and which are shown, and that no name can send a command to the terminal.
- That the editor nests cycles at most 64 deep, and that a typed name matches a drawing whatever its capitals.
- Saving and reading back, including how soon it happens while keys are waiting, Ctrl-Z and signals, a crash, a full or failing disk, two editors on one file, the file's mode, a file that's replaced or deleted, and the half second that a save may take on a frozen terminal.
- That every way of leaving reaches the last save, however slow the editor or the disk is, and what a spare holds, its name, its mode and its message.

## What's checked as it runs
A file is refused if its shot is over an hour, a lane doesn't fit the shot, two holds overlap, or a drawing would never be seen. That a cycle's pass starts with a drawing and has no pins is checked whenever one is read or made.

Before the editor exits with 0 after a change, it reads the file again and checks that it holds the sheet. It's proved that the save on quitting can't succeed without this check. The check itself, that this save comes after your last change, and the exit code are only tested.

## The code
| In src/ | What it has |
|-|-|
| lane.stet and its parts, lane_*.stet | One lane: its holds, cycles, moves and rules |
| sheet.stet and its parts, sheet_send*.stet and sheet_ripple*.stet | The stack of layers, sending a pose on them, and adding or taking out a frame, with their rules |
| spacing.stet, spacing_proofs.stet, target.stet | Where a sent pose's in-betweens go, why they fit whenever any spacing would, and reading the frame that's asked for |
| tally.stet, tally_proofs.stet | The counts, and why the frames that they skip can show nothing new |
| app.stet, app_promises.stet, names.stet | The cursor, the commands and undo, the rules that they keep, and the names of new drawings |
| view.stet, grid.stet, keys.stet | The screen and its keys |
| keyboard.stet, backlog.stet | Telling the Esc key from the start of a terminal's own keys, and queuing output for a terminal that takes none |
| printout.stet, marks.stet, wording.stet | The printed sheet, and the marks and words that it shares with the screen |
| main.stet, sheet_file.stet, sample.stet | The command line, saving and spares, and the sample shot |
| model.tests, shot_model.tests, send_model.tests | The frame-by-frame model, of a lane, of a whole shot and of a send |
