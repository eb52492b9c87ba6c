# Notes

## Open questions about the spec
None.

## Rules that must always hold
1. A choice counts only if it was legal at the level where I took it. Nothing that I gain later
   helps it, or harms it.
2. Of my bonuses of one kind to one number, only the largest counts, and it counts once.
3. My points spent plus my points left equal my points earned, and at no level am I in debt.
4. Every number is the sum of the parts that it shows when I open it.
5. Changing an early choice never throws a later one away. Those that I no longer qualify for are
   marked, and count again when I do.
6. A sheet never passes off a marked choice as one that counts.
7. My saved hero is never damaged, or replaced by something that I didn't choose.
8. Each purchase is sold at most once, for no more than it cost, and once sold it gives me nothing.
9. Nothing that I sell, find or pay changes an earlier level.
10. If I'm told that my hero was saved, that file opens as the very hero that I left.
11. However I quit or stop a run in which I changed my hero, its file then holds that hero, or I'm
    told that it doesn't and get the sheet, if my terminal can still print.
12. Quitting never overwrites what something else has put in my file.
13. At 80 by 24 or larger, I can read the whole price of anything that I can take.

## Other rules that a player would notice
- A level is judged and shown in this order: treasure, sales, background, abilities, skills, talents,
  gear, expenses. Entries go in the order made, and the rest in the rulebook's.
- A choice may lean on another from its level only if that comes before it. So a Whalebone Belt's
  Might doesn't qualify the hero for a Boat Hook until the next level, even if it was bought first.
- Bonuses of one kind stack if one comes through an ability. The Drowned Pearl's charm raises Heart,
  and so Nerve, on top of the Hagstone's charm to Nerve itself.
- A marked choice stays on its page, but gives nothing and costs nothing until the hero qualifies.
- A new choice can't pay its way with the points that it grants. If the choices below it at its level
  need its price, it's refused. The player can drop those, and take them again after it.
- A new choice may make a marked one legal again, which then takes the points of another at its
  level. The screen says so, and undo takes it back.
- Each kind of points has its own purse, and what isn't spent carries over to the next level.
- Talents begin at level 2. Later levels offer everything but backgrounds.
- A choice that isn't legal can't be taken. Nor can one that needs points already spent at its own
  level. It can use points that a later level spent, and that level's choices are then marked.
- When points run short, choices are paid for in order. One that costs more than is left at its turn
  is marked, and a cheaper one after it may still count.
- A refusal for a price gives the most that the level can spare. A mark for a price gives what was
  left at that choice's turn, which can be more.
- If a rulebook lowers the limit on ranks at some level, the ranks taken before it still count.
- A rank's price depends on how many ranks count before it, so an early rank raises later prices.
- A mark for a score gives what the hero had at that choice's turn. A refusal gives only the need.
- Gear is always in use, with no slots, and the hero owns at most one of each item.
- From level 2, a page offers the sale of each item owned at the end of the level before, unless it
  grants points. A sale earns half the price, rounded down, and the price stays spent.
- A sold item gives no bonus and meets no need. Choices at the sale's level or later that needed it
  are marked, and don't prevent the sale. It can be bought again at full price, even at that level.
- Treasure and expenses are recorded on the Gear page and on later levels' pages. Each is from 1 to
  1,000,000 coins, with or without its commas, and has a note of one printable line that isn't blank.
- Each entry has its own row, even if it equals another. The keys that drop a choice remove it, and
  Space, Enter and + leave it alone.
- A new expense is refused if its level can't spare the coins. So is gear that needs the coins of an
  expense that counts at its level.
- A sale of an item that isn't owned by then is marked, and so is an expense that can't be paid in
  full. Sales and entries are marked, saved, undone and removed with their level like other choices.
- The sheet's Gear lists only what's still owned. Choices by level, and Coins when opened, show each
  sale and entry that counts. Opened points have one line for a choice's ranks at one level.
- An owned item's row, and its sale's, say "adds nothing" if it has bonuses and none counts in the
  numbers beside the page. So does an item that can be bought, if those numbers have a bonus as large
  for each of its own, of the same kind. An item that grants points never says it.
- "Adds nothing" is said of a bought item only while it's owned at the end of the page's level, so
  not once it's sold. An item with no bonuses never says it, even before it's bought.
- A price and what's left both have commas in "costs 5,000 coins, with 1,024 left".
- A later level's page has a heading above each section, and so does the Gear page once it has entries.
- [ and ] go to the first row of the previous and the next section, and stop at the page's ends.
- Of two equal bonuses of one kind, the earlier counts. There are no penalties.
- The numbers beside a page are those at the end of that page's level. A need looks only at what
  comes before its choice, so it can be unmet although the number beside it is high enough.
- A sheet is printed even if choices are marked or there's no background, under "Not ready to play".
- If a row is too narrow for a name and its price, what its sale earns or its mark, the name is cut,
  and ends in `…`. Details that are too long are cut so that the selected row stays in view.
- A choice's description has one line on its page, and is cut off if it's longer.
- Undo goes back as far as the start of the run.
- A hero with a file is saved within a quarter of a second of each change, before Ctrl-Z
  suspends the program, and on the way out. Ctrl-C saves too, but prints no sheet and exits with 130.
- A hero with no file is saved in a new one in the current folder when the run ends, by q, Ctrl-C or
  a signal to stop, and no question is asked. A hero with no name, choice, entry or added level
  isn't saved, and nothing is said.
- That file's name is the hero's final name in lower case, with one hyphen for each run of characters
  that aren't letters or digits, of any alphabet. A hyphen at the start is dropped, the first 40
  characters are kept, a hyphen at the end is dropped, and `.json` is added. With nothing left, it's
  hero.json. A combining accent or vowel sign stays with its letter, and counts as a character.
- If anything has that name, it's left alone, and -2, -3 and so on are tried before the `.json`.
- "Saved as wren.json. Give that file to carry on." then goes to standard error, after any sheet. If
  `--rules` was given, it says "Give that file and the same --rules to carry on." A run that's given
  a file never says it, and makes no other file.
- Once a run has begun to end, with a file or without, no further Ctrl-C or signal to stop costs the
  save or the report that it failed. The screen stays up until the save is over. Only a disk that
  hangs for a minute after SIGTERM, SIGHUP or SIGQUIT ends the run without either.
- A signal that comes after q doesn't change the exit code, unless the terminal is frozen. Keys that
  the program hasn't yet acted on when a signal stops it are dropped.
- A signal to stop saves the hero even if the terminal has stopped taking output. The terminal then
  has 5 seconds to take it again, or the run ends without printing on it.
- If a save at the end fails, the sheet is printed, then the reason, and the exit code is 1. But a
  run that was given a file and is stopped by a signal still ends by that signal.
- A hero that can't be saved in its place isn't saved anywhere else.
- The program keeps its limit on which files it may change. So a hero or a rulebook that's given by a
  link named `*.json` in the current folder is refused if the link leads elsewhere.
- If something else has changed a given file, it isn't overwritten. The screen says that the hero
  isn't saved, and it counts as a save that fails. Saving goes on if the file is removed, or comes to
  hold just what would be saved.
- However a run ends, a file that it has saved is checked. If it was removed it's written again, and
  if it was replaced that's a save that fails. A run that has saved nothing, and has nothing to save,
  writes nothing and says nothing, whatever became of its file.
- A hero's file is refused, and left alone, if it's for a rulebook with another title, or names a
  choice, a sale, an entry or a level that the pages don't offer. That includes the sale of an item
  that grants points in an edited rulebook.
- A rulebook is refused if it has an unknown field, a name that's used twice or refers to nothing,
  or an amount outside 0 to 1,000,000.
