# Notes

## Open questions about the spec
None.

## Rules that must always hold
1. A choice counts only if it was legal at the level where I took it. Nothing that I gain, sell, find
   or pay later helps it, harms it or changes an earlier level.
2. Of my bonuses of one kind to one number, only the largest counts, and it counts once.
3. My points spent plus my points left equal my points earned, and at no level am I in debt.
4. Every number is the sum of the parts that it shows when I open it.
5. Changing an early choice never throws a later one away. Those that I no longer qualify for are
   marked, and count again when I do.
6. A sheet never passes off a marked choice as one that counts.
7. Each purchase is sold at most once, for no more than it cost, and once sold it gives me nothing.
8. At 80 by 24 or larger, I can read the whole price of anything that I can take.
9. I never lose a hero unawares. However I quit or stop a run in which I changed my hero, its file
   then holds that hero, or I'm told that it doesn't and get the sheet, if my terminal can still
   print. A file that I'm told was saved opens as the very hero that I left. No save damages my saved
   hero, replaces it with something that I didn't choose, or overwrites what something else has put
   in my file.

## Other rules that a player would notice
SPEC.md and README.md give the rest.

### The order of a level
- A level is judged and shown in this order: treasure, sales, background, abilities, skills, talents,
  gear, expenses. Entries go in the order made, and the rest in the rulebook's.
- A choice may lean only on what comes before it, so a need can be unmet although the number beside
  the page is high enough. A Whalebone Belt's Might doesn't qualify the hero for a Boat Hook until
  the next level, even if it was bought first.
- Talents begin at level 2. Later levels offer everything but backgrounds.

### Points and ranks
- Each kind of points has its own purse, and what isn't spent carries over to the next level.
- A new choice can't pay its way with the points that it grants. If it's refused because the choices
  or expenses below it need its price, the player can drop those, and take them again after it. It
  can use points that a later level spent, and that level's choices are then marked.
- When points run short, choices are paid for in order. One that costs more than is left at its turn
  is marked, and a cheaper one after it may still count.
- A rank's price depends on how many ranks count before it, so an early rank raises later prices.
- If a rulebook lowers the limit on ranks at some level, the ranks taken before it still count.

### Bonuses and gear
- Of two equal bonuses of one kind, the earlier counts. There are no penalties.
- Bonuses of one kind stack if one comes through an ability. The Drowned Pearl's charm raises Heart,
  and so Nerve, on top of the Hagstone's charm to Nerve itself.
- Gear is always in use, with no slots, and the hero owns at most one of each item.
- An item's row, and its sale's, say "adds nothing" if it's owned at the end of the page's level and
  none of its bonuses counts in the numbers beside the page. So does an item that can be bought, if
  those numbers have a bonus as large for each of its own, of the same kind. An item that has no
  bonuses, or that grants points, never says it.

### Marks
- A marked choice stays on its page, but gives nothing and costs nothing until the hero qualifies.
- A mark for a price or a score gives what the hero had at that choice's turn. For a price, that can
  be more than a refusal says is left. A refusal for a score gives only the need.
- A new choice may make a marked one legal again, which then takes the points of another at its
  level. The screen says so, and undo takes it back.

### Sales, treasure and expenses
- A page offers the sales of what was owned at the end of the level before. The price stays spent.
- A sold item meets no need. Choices at the sale's level or later that needed it are marked, and
  don't prevent the sale. It can be bought again at full price, even at that level.
- Treasure or an expense is from 1 to 1,000,000 coins, with or without its commas, and has a note of
  one printable line that isn't blank.
- Each entry has its own row, even if it equals another. The keys that drop a choice remove it, and
  Space, Enter and + leave it alone.
- Sales and entries are marked, saved, undone and removed with their level like other choices.

### The screen and the sheet
- The numbers beside a page are those at the end of that page's level.
- A later level's page has a heading above each section, and so does the Gear page once it has
  entries. [ and ] go to a section's first row, and stop at the page's ends.
- If a row is too narrow for a name and its price, what its sale earns or its mark, the name is cut,
  and ends in `…`. A choice's description is cut to one line, and details that are too long are cut
  so that the selected row stays in view.
- A price and what's left both have commas in "costs 5,000 coins, with 1,024 left".
- Undo goes back as far as the start of the run.
- A sheet is printed even if choices are marked or there's no background, under "Not ready to play".
- The sheet's Gear lists only what's still owned. Choices by level, and Coins when opened, show each
  sale and entry that counts. Opened points have one line for a choice's ranks at one level.

### A file that's given
- The hero is saved within a quarter of a second of each change, before Ctrl-Z suspends the program,
  and on the way out. No other file is made, and "Saved as" isn't said.
- While something else has changed the file, the screen says that the hero isn't saved. Saving goes
  on if the file is removed, or comes to hold just what would be saved.
- A run that has saved nothing, and has nothing to save, writes nothing and says nothing, whatever
  became of its file.

### A file that's made at the end
- Its name is the hero's final name in lower case, with one hyphen for each run of characters that
  aren't letters or digits, of any alphabet. A hyphen at the start is dropped, the first 40
  characters are kept, a hyphen at the end is dropped, and `.json` is added. With nothing left, it's
  hero.json. A combining accent or vowel sign stays with its letter, and counts as a character.
- If anything has that name, -2, -3 and so on are tried before the `.json`.
- The line that names it goes to standard error, after any sheet. If `--rules` was given, it ends
  "Give that file and the same --rules to carry on."
- A hero is still as it began if it has no name, choice, entry or added level. Nothing is then said
  about saving.

### The end of a run
- The exit code is 0 after q and 130 after Ctrl-C, and a run that a signal stops ends by that signal.
  A signal that comes after q changes that only if the terminal is frozen.
- If the last save fails, the reason follows the sheet, and the exit code is 1. But a run that was
  given a file and is stopped by a signal still ends by that signal.
- Once a run has begun to end, no further Ctrl-C or signal to stop costs the save or the report that
  it failed. The screen stays up until the save is over. Only a disk that hangs for a minute after
  SIGTERM, SIGHUP or SIGQUIT ends the run without either.
- A signal to stop saves the hero even if the terminal has stopped taking output. The terminal then
  has 5 seconds to take it again, or the run ends without printing on it.
- Keys that the program hasn't yet acted on when a signal stops it are dropped.

### Files that are refused
- A hero's file is refused, and left alone, if it's for a rulebook with another title, or names a
  choice, a sale, an entry or a level that the pages don't offer. That includes the sale of an item
  that grants points in an edited rulebook.
- A rulebook is refused if it has an unknown field, a name that's used twice or refers to nothing,
  or an amount outside 0 to 1,000,000.
