# Reviews

## 2027-01-07, after `i` and `d`
**No bug found.** Everything below was tried on the built program, through a terminal.

### What was tried
- 3,000 random sessions of up to 250 commands, with every editing key but `r`, against a separate model written from NOTES.md. The saved sheet and both counts agreed every time.
- Files that were empty, cut short, doubled, out of order or piped in, and files reached through a link. A file that was deleted, rewritten, or moved away and back during editing, and two editors on one file. Ctrl-C, signals and a closed terminal just after a change.
- Wide, combining and control characters in names, on 400 random sheets and small screens. Pastes, Alt and a letter, and `i` and `L` at the limit of an hour.
- Large shots. On an hour of twenty layers on twos, a change takes under a second. On an hour with one layer on ones, it takes 3 s beside forty cycles of different lengths, and 10 s beside ten that are nested 63 deep.

### For the owner to decide
None of these breaks a written rule, but each could hurt a user. The worst is first.

1. **Should there be a way to keep your work once something else has touched the file?** Change a sheet, let another program rewrite its file, even as the same sheet in another layout, and go on editing. The screen says "Not saved", and nothing is saved again unless the file's old bytes come back. Deleting the file does the same. The only copy is the JSON that's printed on quitting, and the editor won't start with its output sent to a file. For ten seconds of five layers on twos, that was over 4,800 lines, which is more than many terminals keep. Closing the terminal instead of quitting lost every change since the rewrite.
2. **Should undo have a limit on its memory?** On ten minutes of twenty layers on twos, each `i` keeps about 11 MB for good. Lengthening a pause by ten seconds, which is 240 presses, took 14 s, and the editor grew from about 120 MB to 2.8 GB. A smaller machine could run out.
3. **Should `L` read a number as `t` does?** `t` takes `+12` to mean twelve frames later. On a shot of 48 frames, with A1 on 1 to 2 and A2 on 3 to 48, `L` `+12` cuts the shot to 12 frames with no warning, though `u` brings it back. And `L` refuses `1,440`, which is how the screen writes that length. It answers `86,400` with "The length has to be a whole number of frames, from 1 to 86,400 (an hour)."
4. **Should `i`, `d` and `T` warn when they put a cycle out of step?** A cycle keeps its own timing, as the tickets ask. Put A1 on 1 to 2 and A2 on 3 to 4, over a cycle of F1 and F2, two frames each, on 1 to 4. After `i` on frame 1, or `T` `+1` on frame 3, A2 comes up a frame after F2, and the shot needs 4 pictures where it needed 2.
5. **Should the printout set names apart from its own words?** A drawing named `blank` is listed as "blank 1" in its lane's timing, exactly as a blank is. One named `×` looks like a blank in the frames' rows.
