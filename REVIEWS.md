# Reviews

## 2027-01-07, of a3d16c1
I found two ways to lose a hero, both uncommon, and no wrong number or mark.

### Bugs, worst first
**1. A signal to stop loses a hero with no file, if the terminal has stopped taking output.** A
frozen terminal is just when a player would use `kill`.
- Input: start with no file, on an 80 by 24 pseudo-terminal. Press Space, `n`, `Wren`, Enter, `l` and
  `l`. Stop reading the terminal's output but keep it open, and press ← and → in turn, 20 keys in
  all. Send SIGTERM. Stopping the output with `tcflow(TCOOFF)` and pressing one key does the same,
  with SIGTERM or SIGHUP.
- Right: wren.json is saved. The ticket and NOTES.md say that a signal to stop saves the hero, and
  the folder can be written. Failing that, rule 11 says that the player is told and gets the sheet.
- Seen, on every try: after 6 s it ends by the signal, and the folder is empty. Standard error has
  "stopped: the grace period after a signal ran out" and the runtime's list of waits, with no word
  about the hero. With only 10 keys, or if the terminal is closed instead, the hero is saved.

**2. If a given file is removed or replaced after the last change, quitting loses the hero and says
nothing.**
- Input: run `tmp/main wren.json` in an empty folder. Press Space, `n`, `Wren`, Enter, `l` and `l`,
  and wait a second. From another shell, remove wren.json, or write this over it:
  `{"rulebook":"Lantern Coast","name":"Kit","levels":[[]]}`. Then press `q` or Ctrl-C.
- Right: NOTES.md says that a hero with a file is saved "on the way out", and that "saving goes on if
  the file is removed", so a removed file is written again. A replaced one "counts as a save that
  fails", so the sheet and the reason are printed and the exit code is 1 (rule 11).
- Seen: no "Not saved" on the screen, and nothing on standard error. The file stays missing, or holds
  Kit. `q` exits with 0. Ctrl-C exits with 130 and prints no sheet, so nothing is left of Wren.
  With one more change to the hero before quitting, the replaced file is reported as it should be.

### Known gaps, for the owner to decide
I tried each gap that NOTES.md names. These could hurt a player.
- **Following the "Saved as" line can give other numbers, with no warning.** Copy the rulebook as
  README.md says, keep its title, and make the Oilskin Coat cost 20 and give 3 Guard. With
  `--rules mine.json`, buy it and quit: Guard 13, 10 coins left. "Give that file to carry on" then
  opens the hero under the built-in rules, with Guard 11 and 24 coins left. That's at odds with rule 10.
- **A given hero or rulebook that's a link named `*.json` in the current folder is refused,** even
  if it only leads into a subfolder. The ticket says that a run with a file is as before. Nothing is
  damaged and the real path works, but the message tells the player to edit package.stet.
- **A run with a file whose last save fails after SIGTERM still ends by that signal,** so a script
  can't tell it from one that saved. The sheet and the reason are printed.

### Tried, and found right
- 2,000 random heroes with sales and entries, against a separate model written in Python: every
  number, every purse and the level of every mark.
- 120 runs of 800 random keys, clicks and dialogs, with resizing. None panicked, and each saved file
  gave the sheet that was printed on quitting.
- Leaving by `q`, Ctrl-C, four signals, two signals at once and a closed terminal, and by `kill`,
  `exit` or a closed window after Ctrl-Z.
- Names in several scripts, names that are taken, and folders that are oddly named, moved, removed
  or can't be written. A limit on file size stood in for a full disk.
- Hero files that are empty, cut short, piped in, or have an unknown or repeated field, and two runs
  on one file. Rulebooks with long names or no backgrounds.
- A level-100 hero from a 2,000-item rulebook answered each key within 0.8 s, and one with 2,000
  entries within 0.1 s.

## 2027-01-07, of 321cc48
The code is the same as in the review above, so its bugs and gaps stand. I looked where it didn't,
and found three more bugs, all uncommon, and no number or mark that's worked out wrongly.

### Bugs, worst first
**1. With a given file, a second Ctrl-C during the last save loses the latest changes, and says
nothing.** A slow disk is just when a player would press it again.
- Input: wren.json holds `{"rulebook":"Lantern Coast","name":"Wren","levels":[["Wrecker"]]}`. Stand
  in for a slow disk with `strace -DDD -f -o /dev/null -e trace=fsync,fdatasync -e
  inject=fsync,fdatasync:delay_enter=500ms tmp/main wren.json`. Press `l`, after 0.1 s Ctrl-C, and
  after 0.2 s Ctrl-C again. `q` followed by Ctrl-C, SIGTERM or closing the terminal does the same.
- Right: wren.json has level 2. NOTES.md says that a hero with a file is saved "on the way out", and
  that "Ctrl-C saves too". Failing that, rule 11 says that the player is told and gets the sheet. A
  run with no file does save, with the same keys and the same disk.
- Seen, in 8 of 8 tries of each: it ends by the signal, with no sheet and no message. wren.json still
  has level 1, and a hidden `.wren.json.….saving~` lies beside it until the next save.
- It needs no haste: `l`, 0.4 s, `l`, 0.5 s, Ctrl-C, 0.6 s, Ctrl-C lost level 3. Without strace, on a
  fast disk, two Ctrl-Cs lost the change in 28 of 40 tries if 1 ms apart, and in none if 5 ms apart.

**2. With no file, a signal that comes just after `q` can lose the whole hero.** It's very rare by
hand, and likelier from a script that sends `q` and then closes the terminal.
- Input: start with no file on a pseudo-terminal, and press Space, `n`, `Wren`, Enter and `l`. Press
  `q`, wait a random time of up to 1.5 ms, and close the terminal or send SIGTERM.
- Right: wren.json is saved, as the ticket says it is for `q` and for a signal to stop.
- Seen, in 3 of 600 tries that closed the terminal and 1 of 600 with SIGTERM: it ends by the signal,
  the folder is empty, and there's no sheet and nothing on standard error. In one more try with
  SIGTERM, the file was made but there was no "Saved as" line.

**3. A long name pushes an item's price off its row, and nothing else on the page gives it.**
- Input: in a copy of the rulebook, make level 1 grant 5000 coins, and add this gear:
  `{"name": "Masterwork Crossbow of the Drowned Admirals", "about": "Heavy.", "price": 150}`. Run
  with `--rules` at 80 by 24, and select it on the Gear page.
- Right: the player can see that it costs 150 before buying it. README.md says that the screen is
  laid out for 80 by 24, and lists a test that each row shows its price. A long name already gives way
  to a mark, to an entry's coins and to "adds nothing".
- Seen: the row ends `Admirals 15…`, and Space takes 150 coins. At level 2 its sale for 75 shows
  `+7…`. With `Enchanted Masterwork Crossbow of the Drowned Admiral`, no digit of the price is on the
  screen. The built-in rulebook has no name that long.

### Known gap, for the owner to decide
- **A hero that can't be saved in its place can't be saved anywhere else.** With a read-only file,
  or no file in a read-only folder, the player ends with only the sheet, and has to enter the hero
  again. That's what the ticket asks, but with no file there's no warning until the run has ended.

### Tried, and found right
- Real file permissions, in a child that gave up root's right to ignore them: the ticket's case 8, a
  file that's read-only or unreadable, and folders that can't be written or listed. Modes are kept.
- Given paths that are links with other names, dangling, inside a linked or missing folder, 250
  characters long or not UTF-8. A pipe, or the rulebook itself, that has the new file's name.
- A terminal that's closed while busy, after a stall, under an interactive shell, with SIGHUP ignored,
  or when it isn't the controlling one. Sizes from 0 by 0 to 1,000 by 500, and redirected streams.
- 540 runs with no file that ended with Ctrl-C held down, all saved. A file is saved on time while
  keys are held, and while a dialog is open.
- Keys in one burst, pastes, names with joiners or invisible characters, and 18 ways to type coins.
- Real screens at 80 by 24: dropping early ranks and following the marks, paging through parts with
  long notes, and removing levels from a saved hero and undoing back to it.
- 20 slips in an edited rulebook's prices and needs, each refused or marked. A rulebook with a
  byte-order mark and CRLF, and one with no choices or numbers at all.
- Marking 2,000 expenses with one key, and undoing that, each took under 0.1 s.
