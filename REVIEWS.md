# Reviews

## 2027-01-07, after `i` and `d`
**No bug found.** Everything below was tried on the built program, through a terminal.

### What was tried
- 3,000 random sessions of up to 250 commands, with every editing key but `r`, against a separate model written from NOTES.md. The saved sheet and both counts agreed every time.
- Files that were empty, cut short, doubled, out of order or piped in, and files reached through a link. A file that was deleted, rewritten, or moved away and back during editing, and two editors on one file. Ctrl-C, signals and a closed terminal just after a change.
- Wide, combining and control characters in names, on 400 random sheets and small screens. Pastes, Alt and a letter, and `i` and `L` at the limit of an hour.
- Large shots. On an hour of twenty layers on twos, a change takes under a second. On an hour with one layer on ones, it takes 3 s beside forty cycles of different lengths, and 10 s beside ten that are nested 63 deep.

### For the owner to decide
None of these breaks a written rule, but each could hurt a user. The worst is first.

1. **Should there be a way to keep your work once something else has touched the file?** Change a sheet, let another program rewrite its file, even as the same sheet in another layout, and go on editing. The screen says "Not saved", and nothing is saved again unless the file's old bytes come back. Deleting the file does the same. The only copy is the JSON that's printed on quitting, and the editor won't start with its output sent to a file. For ten seconds of five layers on twos, that was over 4,800 lines, which is more than many terminals keep. Closing the terminal instead of quitting lost every change since the rewrite.
2. **Should undo have a limit on its memory?** On ten minutes of twenty layers on twos, each `i` keeps about 11 MB for good. Lengthening a pause by ten seconds, which is 240 presses, took 14 s, and the editor grew from about 120 MB to 2.8 GB. A smaller machine could run out.
3. **Should `L` read a number as `t` does?** `t` takes `+12` to mean twelve frames later. On a shot of 48 frames, with A1 on 1 to 2 and A2 on 3 to 48, `L` `+12` cuts the shot to 12 frames with no warning, though `u` brings it back. And `L` refuses `1,440`, which is how the screen writes that length. It answers `86,400` with "The length has to be a whole number of frames, from 1 to 86,400 (an hour)."
4. **Should `i`, `d` and `T` warn when they put a cycle out of step?** A cycle keeps its own timing, as the tickets ask. Put A1 on 1 to 2 and A2 on 3 to 4, over a cycle of F1 and F2, two frames each, on 1 to 4. After `i` on frame 1, or `T` `+1` on frame 3, A2 comes up a frame after F2, and the shot needs 4 pictures where it needed 2.
5. **Should the printout set names apart from its own words?** A drawing named `blank` is listed as "blank 1" in its lane's timing, exactly as a blank is. One named `×` looks like a blank in the frames' rows.

## 2027-01-07, a second look
**Three bugs found,** all narrow. This review looked where the one above didn't, on the built program, through a terminal.

### Bugs, worst first
1. **Esc and then `[` can lose keys, so that the next command changes the wrong hold.**
   - *Input:* A shot of 86,400 frames has A1 on 1 to 2, A2 on 3 to 4, A3 on 5 to 6 and A4 from 7 on, over nineteen layers on twos. Press `v` on frame 7. Then type `J`, Esc, `[`, `k` and `x`, a fifth of a second apart.
   - *Right answer:* A4 starts on 8, and frame 4 is blank, since Esc ends the mark and `[` goes back a hold. That's what happens with 3 s between the keys.
   - *What it did:* Esc, `[` and `k` did nothing, and `x` erased all of A4. That was saved.
   - *A quicker way to see it:* On a new sheet, type `njjnjjnjjnv`, and then send Esc and `[kx` all at once, as a lagging connection would. A4 is erased. With 0.12 s between the keys, frame 4 is blanked. Sent at once, Esc and `[p` pins nothing, and Esc, `[`, Enter, `D2` and Enter replaces A4 instead of A3. At typing speed, a shot of ten minutes lost no keys.
2. **The last change isn't saved if the editor is stopped while the terminal takes no output.**
   - *Input:* On a new file, press `n`, wait for the save, and type `jj`. Stop the terminal's output, as by `tcflow(fd, TCOOFF)`. Press `n`, and send SIGTERM or SIGHUP 0.15 s later.
   - *Right answer:* The file has A2 from frame 3. NOTES.md allows a save half a second while the terminal takes no output, and with no signal this one took 0.51 s.
   - *What it did:* It ran for 10 s more, and ended by the signal with only A1 in the file.
   - *Quitting delays the save too:* With `nq`, `nP`, or `n` and Ctrl-C sent at once to the stopped terminal, A2 still wasn't saved after 30 s. After `nq`, either signal then lost it. It was saved if the output resumed, or the terminal was closed, while the editor was still running.
3. **Alt and a capital O doesn't close a question.**
   - *Input:* On a new sheet, press Enter, type `ab`, press Alt-Shift-O, wait a second, and press Enter.
   - *Right answer:* The sheet is still blank, since NOTES.md says that Alt and a letter closes a question. The other 51 letters act as Esc and then that letter.
   - *What it did:* The question stayed open, and Enter put up `ab`.

### What else was tried
- Every frame's row, each lane's timing and the list of drawings in 2,000 printouts of random sheets with nested cycles, against a separate model. All agreed.
- The screen after each of 40 random sessions with renames and resizes, against that of a new editor on the saved file. All agreed. Also the list of keys on a small screen, no color, and Tab, arrows, bad UTF-8 and Ctrl-Z in a question.
- Files with unknown or repeated fields, huge numbers, broken cycles or cycles 100,000 deep. Odd file names, a folder that was missing, renamed or replaced, a link that was pointed elsewhere, and a limit on a file's size. The JSON printed after a failed save could be opened again.
- Signals while a file of 155 MB was being saved, 8,000 arrow keys behind slow changes, 40,000 changes in a session, 500 layers, 86,400 different drawings and a name of 120 KB.

### For the owner to decide
1. **Should colleagues be able to read a new sheet?** Its file gets mode 600 whatever the umask. In a group's folder with umask 002, where `touch` gives 664, only its maker may read it. A file that's already there keeps its mode.
2. **Should `-` take back `+`, and `K` take back `J`?** Put A1 on 1 to 2, a blank on 3, and A2 from 4. On frame 1, `+` and then `-` leaves A1 as it was, but A2 now starts on 3. So does `J` and then `K`. Each key follows its rule, since the first makes the two holds touch.
3. **Should more typed names count as the same drawing?** `A1` with a zero-width space after it looks just like `A1`, but is counted as a second drawing. So is the Turkish `IŞIK` beside `Işık`.
