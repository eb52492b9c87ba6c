# Reviews

## 2027-01-07, of a3d16c1
I found two ways to lose a hero, both uncommon, and no wrong number or mark.

### Bugs, worst first
**1. A signal to stop loses a hero with no file, if the terminal has stopped taking output.** A
frozen terminal is just when a player would use `kill`.
- Input: start with no file, on an 80 by 24 pseudo-terminal. Press Space, `n`, `Wren`, Enter, `l` and
  `l`. Stop reading the terminal's output but keep it open, and press ← and → in turn, 20 keys in
  all. Send SIGTERM. Stopping the output with `tcflow(TCOOFF)` and pressing one key does the same,
  with SIGTERM or SIGHUP.
- Right: wren.json is saved. The ticket and NOTES.md say that a signal to stop saves the hero, and
  the folder can be written. Failing that, rule 11 says that the player is told and gets the sheet.
- Seen, on every try: after 6 s it ends by the signal, and the folder is empty. Standard error has
  "stopped: the grace period after a signal ran out" and the runtime's list of waits, with no word
  about the hero. With only 10 keys, or if the terminal is closed instead, the hero is saved.

**2. If a given file is removed or replaced after the last change, quitting loses the hero and says
nothing.**
- Input: run `tmp/main wren.json` in an empty folder. Press Space, `n`, `Wren`, Enter, `l` and `l`,
  and wait a second. From another shell, remove wren.json, or write this over it:
  `{"rulebook":"Lantern Coast","name":"Kit","levels":[[]]}`. Then press `q` or Ctrl-C.
- Right: NOTES.md says that a hero with a file is saved "on the way out", and that "saving goes on if
  the file is removed", so a removed file is written again. A replaced one "counts as a save that
  fails", so the sheet and the reason are printed and the exit code is 1 (rule 11).
- Seen: no "Not saved" on the screen, and nothing on standard error. The file stays missing, or holds
  Kit. `q` exits with 0. Ctrl-C exits with 130 and prints no sheet, so nothing is left of Wren.
  With one more change to the hero before quitting, the replaced file is reported as it should be.

### Known gaps, for the owner to decide
I tried each gap that NOTES.md names. These could hurt a player.
- **Following the "Saved as" line can give other numbers, with no warning.** Copy the rulebook as
  README.md says, keep its title, and make the Oilskin Coat cost 20 and give 3 Guard. With
  `--rules mine.json`, buy it and quit: Guard 13, 10 coins left. "Give that file to carry on" then
  opens the hero under the built-in rules, with Guard 11 and 24 coins left. That's at odds with rule 10.
- **A given hero or rulebook that's a link named `*.json` in the current folder is refused,** even
  if it only leads into a subfolder. The ticket says that a run with a file is as before. Nothing is
  damaged and the real path works, but the message tells the player to edit package.stet.
- **A run with a file whose last save fails after SIGTERM still ends by that signal,** so a script
  can't tell it from one that saved. The sheet and the reason are printed.

### Tried, and found right
- 2,000 random heroes with sales and entries, against a separate model written in Python: every
  number, every purse and the level of every mark.
- 120 runs of 800 random keys, clicks and dialogs, with resizing. None panicked, and each saved file
  gave the sheet that was printed on quitting.
- Leaving by `q`, Ctrl-C, four signals, two signals at once and a closed terminal, and by `kill`,
  `exit` or a closed window after Ctrl-Z.
- Names in several scripts, names that are taken, and folders that are oddly named, moved, removed
  or can't be written. A limit on file size stood in for a full disk.
- Hero files that are empty, cut short, piped in, or have an unknown or repeated field, and two runs
  on one file. Rulebooks with long names or no backgrounds.
- A level-100 hero from a 2,000-item rulebook answered each key within 0.8 s, and one with 2,000
  entries within 0.1 s.
