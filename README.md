# Animation Exposure Lanes

This is a full-screen terminal editor for the exposure sheet of a hand-drawn shot, which says what drawing is up on each layer in every frame. An animator uses it to change the timing of drawings while the key poses stay on their beats. It prints the sheet, and counts the drawings that have to be made and the ways in which they're combined.

## Reading a sheet

    48 frames · 10 drawings · 12 pictures
            front        2 of 4       3 of 4       back
    Frame   Grass        Ball         Shadow       Sky        Picture
        1   ↻ G1       ◆ Squash       ↻ S1         Sky        1 new
        2   ┊ │          │            ┊ │          │          1
        3   ┊ G2         B1           ┊ │          │          2 new

Each row is a frame, and the layers run from the front on the left to the back on the right.

- A **lane** is one layer's column, which says what that layer shows in every frame.
- A **hold** is the run of frames for which a drawing stays up. The drawing's name starts it, and `│` continues it. A run with no drawing is a **blank**, which starts with `×`.
- A **pin**, shown as `◆`, fixes the frame on which a hold starts. The drawing that comes up there is the hold's **pose**. A move that would shift a pinned pose is refused.
- A **cycle** is a group of holds that repeats, and is moved as one hold. Each time through it is a **pass**, which starts with `↻`.
- A **picture** is what the camera sees in a frame: the drawings of all the layers, from front to back. The last column numbers the pictures, and says `new` where one first appears.

## Running it

    stet build
    tmp/main                      # opens a sample to try, which isn't saved
    tmp/main shot.json            # edits that sheet or starts it, and saves as you go
    tmp/main --print shot.json    # prints every frame, each lane's timing and the counts

### A first shot
Run `tmp/main shot.json` where there's no such file yet, and type these keys.

1. Type `L8` and Enter to make the shot eight frames long.
2. Type `njjnjjnjjn` to put up four drawings, A1 to A4, for two frames each. `n` puts up a new drawing, and `j` goes down a frame.
3. Type `p` to pin A4 to frame 7.
4. Type `J` to try shifting it a frame later. The editor answers "Refused: A4 is pinned to frame 7."
5. Type `[[` to go back to A2, and then `t4` and Enter to send it to frame 4. A1 stretches and A3 shrinks, so that A4 stays on its beat.
6. Type `P` to quit and print the sheet.

The sheet is now in shot.json, and this is its printout.

    8 frames · 4 drawings · 4 pictures

    Frame   Layer 1  Picture
        1   A1       1 new
        2   │        1
        3   │        1
        4   A2       2 new
        5   │        2
        6   A3       3 new
        7 ◆ A4       4 new
        8   │        4

    Frames held, from the front layer to the back
    Layer 1: A1 3, A2 2, A3 1, ◆A4 2 = 8

    Drawings: A1, A2, A3, A4

### The keys
| Keys | What they do |
|-|-|
| arrows or `hjkl`, `[` `]` | move the cursor by a frame or a layer, or by a hold |
| PgUp, PgDn, `g` `G` | go a second back or on, or to the first or the last frame |
| `n`, Enter, `x` | from this frame, put up a new drawing, a drawing by name, or a blank |
| `K` `J` | shift the hold, or the marked holds, a frame earlier or later |
| `t` `T` | send the hold, or the marked holds, to a frame such as `17`, `+4` or `-4`, and respace the holds around it on this layer, or on all the layers together |
| `-` `+`, `f` | hold it for a frame less or more, or through the blank that follows |
| `i` `d` | add a frame at the cursor, or take the cursor's frame out, on all the layers |
| `p` | pin or unpin the pose |
| `v`, `c`, `C` | mark from here, nest the marked frames into a cycle, or unnest a cycle |
| `<` `>` | bring the layer forward, or send it back |
| `a`, `r`, `D`, `L` | add, rename or delete a layer, or change the shot's length |
| `u` `U` | undo, redo |
| `?`, `P`, `q` | list all the keys, print the sheet and quit, or quit |

`n` counts on from the drawing before, so walk_01 is followed by walk_02.

`t` and `T` respace as far as the nearest **anchor** on each side, which is a pinned pose or an end of the shot. `t` only heeds its own layer's pins. If there's no room, the refusal gives the earliest and the latest frame that would do.

`i` and `d` make the hold or the blank on the cursor's frame a frame longer or shorter on every layer, and whatever follows moves with it. A cycle gains or loses the frame at its end. Both are refused if a pinned pose starts after that frame, on any layer, so unpin it first. `d` is also refused if it would take a drawing's only frame, leave a cycle less than a whole pass, or leave the shot no frames.

The drawings inside a cycle keep their own timing. So `t`, `T`, `i` or `d` can put them out of step with another layer, with no warning, and change how many pictures the shot needs.

`L` reads a number as `t` does: `60` is the shot's new length, `+12` is twelve frames longer, and `-12` twelve shorter. Commas may part the thousands, as in `1,440`. The length that results is allowed or refused just as if you'd typed it.

### If the sheet can't be saved
If you've changed the sheet and its file doesn't hold it at the end, even after SIGTERM, SIGHUP or a closed terminal, the sheet is saved in a **spare**, and your own file is left alone. The spare of shot.json is shot.json.unsaved, or the first free one of shot.json.unsaved-2, shot.json.unsaved-3 and so on. It never replaces anything, only you may read it, and it opens like any sheet. The message gives the reason and the spare's name. If the spare can't be written either, the sheet's JSON is printed. The exit code is 1, unless a signal ended the editor.

Spares are why package.stet allows the program to edit any file. A spare goes beside the sheet, which may be in any folder, and no narrower entry covers that. Only src/sheet_file.stet is allowed to use files.

## Limits
- The longest shot is an hour, which is 86,400 frames. `L` and `i` refuse more. A longer file is refused, by the editor and by `--print`, with exit code 1, and is left untouched.
- Undo goes back to the start of the session, so its memory grows without a limit. It grows fastest with `i` and `d` on a long shot: with ten minutes of twenty layers, and a new hold every two frames, each press keeps about 11 MB until you quit.
- On the screen, a lane widens to show drawings' names of up to 24 columns, and a longer one loses its beginning.
- Keys that arrive together, as over a lagging connection or behind a slow change, do what they do when typed slowly, with one exception. A run that spells one of a terminal's own keys or replies, such as Esc `[D` for Left or Esc `[d` for rxvt's Shift-Left, or that has a digit after its `[`, is a single key, known or not. NOTES.md lists those runs.

## What's proved
`stet prove` shows that these rules hold for every sheet. In them, a cycle counts as one hold. The proofs don't cover reading the keys, or drawing the screen and the printout. Nor do they say that the program never panics.

**A sheet is always whole.**
- Every lane's holds and blanks add up to exactly the length of the shot, and no frame has two holds.
- Every drawing in a lane is seen in at least one frame, however deep in cycles it is.
- No sheet of more than 86,400 frames is edited, brought back by undo or redo, or printed.
- The cursor and the mark stay on the sheet.

**Pinned poses stay on their beats.**
- After any command, each pinned pose is still pinned, and comes up on the same frame and layer, with the same drawing. So a layer with a pin can't be deleted. The exceptions are the one pin that you take off, and undo and redo.

**The counts are right.**
- The drawings that are counted are exactly those that some frame shows, each once.
- So are the pictures, which are numbered in the order that they first appear. A frame that's blank on every layer isn't one. Counting them always ends, though how long it takes isn't proved.
- The screen's totals and pictures' numbers are never out of date, and a printout's are those of the sheet that it shows.
- A new drawing never has the name of one that's on the sheet, even with different capitals.

**A command changes only what it should.**
- Moving the cursor, marking, and opening a question or pressing Esc change nothing on the sheet.
- Putting up a drawing or a blank, pinning, nesting, unnesting, shifting, stretching and shrinking each change only one lane.
- Putting up a drawing or a blank leaves the lane's other holds as they were, and only cuts short or replaces the one on that frame. Pinning or unpinning changes that one pin and nothing else.
- After nesting or unnesting, each hold of the first pass starts when it did and lasts as long, up to the end of the pass. The later frames of the cycle repeat that pass, or become blank, and every other frame shows what it did.
- Shifting, stretching or shrinking keeps the same holds in the same order. `f` and `L` also leave each hold's first frame where it was.
- A send keeps the same holds and blanks, in the same order, on every layer. It moves no start of a hold or a blank outside the two nearest anchors, and `t` leaves the other layers alone.
- `i` and `d` make the shot a frame longer or shorter. On every layer, they do the same to the hold on the cursor's frame, and each later hold comes a frame later or sooner. No other hold changes, nor what's inside a cycle.
- Bringing a layer forward or sending it back keeps every layer, with its timing.

**Layers that are retimed together stay in step.**
- Holds that started together still do, on any layers after `i` or `d`, and on the layers that a send works on. On those, a hold that started before another still does after the send.
- Marked holds are sent together. On the layers worked on, whatever starts within them moves by the same number of frames, and so does their end, unless it's an anchor.
- After `T` or `i`, a shot without cycles needs exactly the same pictures.

**The cursor follows the work.**
- A sent hold starts on the frame where the cursor ends up, and the mark is gone. That this is the frame you typed is only tested.
- After `i` or `d`, the mark is gone, and the cursor keeps its layer and its frame's number, or goes to the last frame if that number is gone. If they're refused, the cursor and the mark stay.

**Sends, `i` and `d` aren't refused without a reason.**
- Given a frame and some holds to send there, a send is refused only if an anchor is at their start or inside them, or if no spacing at all would fit.
- `i` and `d` are refused exactly when a pinned pose starts after the cursor's frame, a drawing would have no frames, a cycle less than a whole pass, or the shot no frames or more than 86,400.

**Changes can be taken back.**
- A command that's refused leaves the sheet, and what can be undone and redone, as they were.
- Each change can be undone. Undo and redo bring back exactly the sheet that was there.
- When `i` has added a frame, `d` straight afterwards is allowed, and gives back exactly the sheet that was there.

**A failed last save isn't ignored.**
- Once you've changed the sheet, the editor remembers that you have, even if you undo it. Only looking never counts as a change.
- A spare of the sheet is tried exactly when the last save, or reading it back, fails.
- A spare is only ever written by the library's call that makes a private file and refuses a name that's taken.

## What's only tested
`stet test --scripts` runs the tests, which check the following on examples and on random input.

- Each fair command is allowed and acts on the holds under the cursor or the mark, and their neighbors give way as they should. This is compared with a frame-by-frame model, which also adds and takes out frames, changes the shot's length, and adds, deletes and restacks layers.
- A send reads its answer, takes the right holds, puts those around them on the right frames, and words its refusals as it should, including the earliest and the latest frame. The model checks these too, apart from the answer's forms and which pin is named.
- A refusal of `i` or `d` names the right layer and hold.
- `L` reads its answer as it should. The limit is 86,400 frames, every length up to it is allowed, and a longer one's refusal gives the limit.
- A new drawing gets the right number, and a typed name matches a drawing whatever its capitals.
- The editor nests cycles at most 64 deep.
- Each key sends the right command, the cursor goes where it should, and `P` prints the sheet as you left it.
- How fast the keys arrive doesn't change the sheet, and a terminal's own keys, its replies and pastes stay whole.
- The screen and the printout are worded and laid out as they should be, including how wide each lane is and which are shown. Each frame's drawing can be read from both, and no name can send a command to the terminal.
- A sheet is saved in time and can be read back. The tests cover waiting keys, Ctrl-Z and signals, a crash, a full or failing disk, two editors on one file, the file's mode, a file that's linked, replaced or deleted, and the half second that a save may take on a frozen terminal.
- Every way of leaving reaches the last save, however slow the editor or the disk is. A spare has the right sheet, name, mode and message.
- A send, `i` or `d` on ten minutes of twenty layers takes under a second.

## What's checked as it runs
A file is refused if its shot is over an hour, a lane doesn't fit the shot, two holds overlap, or a drawing would never be seen. That a cycle's pass starts with a drawing and has no pins is checked whenever one is read or made.

Before the editor exits with 0 after a change, it reads the file again and checks that it holds the sheet. It's proved that the save on quitting can't succeed without this check. The check itself, that this save comes after your last change, and the exit code are only tested.

## The code
Each claim stands on the type or the function that keeps it. For a lane, a sheet and the app, the `_promises` files define the rules that those claims use, and state what follows from them. A `_proofs` file only has steps for the prover. Most modules have their tests beside them, as lane.stet has lane.tests.

| In src/ | What it has |
|-|-|
| lane.stet, lane_timing.stet, lane_cycles.stet | One lane: its holds, its moves and its cycles |
| lane_promises.stet, lane_proofs.stet | A lane's rules, and their proofs |
| sheet.stet, sheet_send.stet, sheet_ripple.stet | The stack of layers and the shot's length, sending a pose, and adding or taking out a frame, which the code calls a ripple |
| `sheet*_promises.stet`, `sheet*_proofs.stet` | The rules of sends and ripples, what they share, and their proofs |
| spacing.stet, spacing_proofs.stet | Where the holds around a sent pose go, and why they fit whenever any spacing would |
| tally.stet, tally_proofs.stet | The counts, and why the frames that they skip can show nothing new |
| app.stet, app_promises.stet | The cursor, the commands and undo, and the rules that they keep |
| names.stet, typed_number.stet | The names of new drawings and layers, and reading a frame or a length that's typed |
| view.stet, grid.stet, keys.stet | The screen and its keys |
| printout.stet, marks.stet | The printed sheet, and the marks that it shares with the screen |
| wording.stet | The words of the editor's questions, refusals and totals |
| main.stet, sample.stet | The command line with its errors and exit codes, and the sample shot |
| editor.stet, sheet_file.stet | When a sheet is saved, and how its file and its spares are read and written |
| full_screen.stet | Taking over the terminal, and ending in good order after a signal |
| keyboard.stet, backlog.stet | Telling the Esc key from the start of a terminal's own keys, and queuing output for a terminal that takes none |
| model.tests, shot_model.tests, send_model.tests | The frame-by-frame model, of a lane, of a whole shot and of a send |
| send.tests, ripple.tests | Examples of `t` and `T`, and of `i` and `d` |
| strips.tests, typing.tests, machine.tests, main.fakes | Helpers for tests: lanes written as text, typing on the view, a simulated machine, and a fake terminal and disk |

The scripts in test/ run the built program on a real terminal and disk. Those in Python drive it through editor.py, and share the long shots in shots.py.
