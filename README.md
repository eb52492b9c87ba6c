# Hero builder
This program builds a hero for *Lantern Coast*, an invented tabletop role-playing game, and prints
the character sheet as plain text. It fills the terminal, which should be 80 by 24 or larger.

You pick a background, abilities, skills and gear, and each new level adds a page. If you change an
early choice, the later ones that you no longer qualify for are marked `!`. Any number can be opened
to show its parts, and gear whose bonuses are all beaten says "adds nothing". The program keeps the
hero's purse too. You can record treasure and expenses, and from level 2 you can sell what you own
for half its price, rounded down.

## Build your first hero
Build the program, and start it:

    stet build
    tmp/main

1. Press Space to take the Wrecker background.
2. Press → to turn to the abilities, and `+` twice to take two ranks of Might.
3. Press → twice to turn to the gear, and then ↓ and Space to buy the Boat Hook.
4. Press `n`, type `Wren`, and press Enter.
5. Press `q` to quit.

The program saves the hero and prints the sheet. Here are some parts of it:

    Wren, level 1 Wrecker
    …
    IN DANGER
      Health              11   Base 6 + From levels 2 + Might 3 + Heart 0
      Guard               10   Base 10 + Grace 0
      Strike               5   Might 3 + Boat Hook 2 (weapon)
    …
    CHOICES BY LEVEL
      Level 1  Wrecker, Might +2, Boat Hook
    Saved as wren.json. Give that file to carry on.

Now that wren.json is there, you can carry on with Wren, or only print her sheet:

    tmp/main wren.json
    tmp/main wren.json --print > wren.txt

## The keys
| Key | What it does |
|-|-|
| ← → and ↑ ↓ | Turn the page, and move on it |
| [ and ] | Go to the previous or next section of the page |
| + and - | Take or drop a choice, a sale or one rank. Space and Enter tick or untick |
| t and e | Record treasure or an expense, on the Gear page or a later level's. - removes one |
| Tab | Go to the numbers, where Enter opens one. PgUp and PgDn scroll a long list of parts |
| l and x | Add a level, or remove the last |
| m | Go to the next marked choice |
| n, u, ? and q | Name the hero, undo, help and quit |

## How a hero is saved
Quitting with `q` saves the hero and prints the sheet. Ctrl-C or a signal to stop saves in the same
way, but prints no sheet. If the save fails, you get the sheet and the reason, and the hero isn't
saved anywhere else.

If you give no file, the hero is saved in the current folder when the run ends. The file is named
after them, such as wren.json, or is hero.json if they have no name. A file that's already there is
never replaced, so a second Wren is wren-2.json. The last line says which file to give to carry on.
A hero that's still as it began isn't saved.

If you give a file, the hero is saved in it as you go, and it needn't exist yet. If it's removed after
a save, it's written again when the run ends. If something else has replaced it, it's left alone, and
that's a save that fails.

The program limits which files it may change. So it refuses a link named `*.json` in the current
folder that leads elsewhere, whether to a hero or a rulebook. Give the real path instead.

## Your own rulebook
The game is the data in src/lantern_coast.json. Copy it, edit it, and pass it in:

    cp src/lantern_coast.json mine.json
    tmp/main --rules mine.json

A hero's file knows its rulebook only by title, so give an edited copy a `title` of its own. If you
don't, a hero that's opened without `--rules` is worked out by the built-in rules, with no warning.

- `levels` says what each level grants, and the most ranks that an ability or a skill may then have.
- `ability_prices` and `skill_prices` give the price of each rank in turn.
- A number is its `base`, its `per_level` for each level, the abilities that it `adds`, its ranks and
  its bonuses. A bonus's `kind` has to be one of `bonus_kinds`.
- A need is `{"level": 4}`, `{"score": ["Might", 2]}` or `{"has": "Brawler"}`.
- An item that `grants` points can't be sold.

## What's proved
`stet prove` shows that these hold for every rulebook and every hero, whenever the code doesn't panic.
They're about what the program works out, and the next section says where they stop.
- **Later choices change nothing earlier.** Each choice is judged from those before it. Taking or
  dropping a choice, a sale, treasure or an expense leaves the marks, numbers and points of every
  earlier level as they were. So does adding or removing a level.
- **A choice counts exactly when** it has a rank left, its needs are met and it can be paid for.
  Otherwise it's marked, for a reason that's true.
- **A sale counts exactly when** you own the item at that point. An expense counts exactly when you
  can pay it in full, and treasure always counts.
- **Each purchase is sold at most once,** at a later level, for half of what it cost, rounded down.
  Once it's sold, you don't own it and it gives no bonus. An item that grants points is never sold.
- **You can take a choice or record an expense exactly when** it would count, and its price leaves
  enough for everything that counts below it at its level. A sale or treasure only has to count. Once
  you take anything but a background, it does count, at the price that was offered. If it costs too
  much, the refusal gives the most that you could have paid.
- **Only the largest bonus of each kind counts,** and only once. A number is the sum of its base, its
  share from levels, its abilities, its ranks and the bonuses that count. Its bonuses come from all
  the choices that count and haven't been sold, and from nothing else.
- **Points spent plus points left equal points earned,** and no level is ever in debt. The parts of
  each kind of points add up to what's left.
- **Taking or dropping one thing loses no other,** except that a background replaces the old one.
  Naming the hero or adding a level loses nothing, and removing a level loses only what was on it.
  The marks are always up to date.
- **A changed hero counts as unsaved until a save succeeds,** and only that save can replace a file.
  Once a run has saved, its last save is only skipped if the file has been read back, and holds what
  the run expects.
- **Saving a hero that has no file replaces nothing.** If that save runs, it makes a new file or has
  a reason why not, and "Saved as" is only said of a file that has been made. No new file is made for a
  hero that's still as it began, or beside a file that you gave.

## What's only tested
The proofs leave these jobs to the tests:
- **The screen.** It's only tested that the screen and the sheet show what was worked out, that each
  key does its job, and that what you type is read correctly.
- **The rules.** The order within a level is only tested, as are counting your ranks, checking each
  need against your hero, and which sales a page offers. So is that a new background counts, and that
  each price, grant, treasure and expense is entered in the right purse, and in full.
- **Saving.** It's only tested that every way of quitting gets as far as the last save, that a saved
  file opens as the same hero, and that a save doesn't overwrite anyone else's change. The same goes
  for a new file's name, and for telling you of a failure.

`stet test --scripts` runs the tests, which work in these ways:
- Numbers, points, verdicts and what each page offers are compared with a plain model, on random
  heroes with sales and entries, and small random rulebooks.
- On such rulebooks, a page looks the same without the later levels, a need is ticked only by what's
  above it, and a marked choice adds nothing to the sheet but its warning.
- On those rulebooks too, each row shows its price or its mark, just the right rows say "adds
  nothing", and a notice names just the choices that were lost or won back.
- Each kind of change is saved by itself. Saving is also tried with kills, power cuts, a failing disk
  and two runs on one file. Keeping a hero that has no file is tried with the same faults, a second
  Ctrl-C, a terminal that's closed, and three runs that want one name.
- Every way out is tried after the file is removed or replaced, on a slow disk with further signals,
  and on a real terminal that's frozen.
- Prices are read back from screens of 80 by 24 and larger, with random names and amounts.
- The rest of the screen, its keys, undo and reading files have ordinary tests.

Indexes and arithmetic that aren't proved are checked at run time.

One case is neither proved nor tested. Ctrl-Z on a terminal that freezes just as the screen is being
put back blocks the program, so no signal can make it save until that terminal resumes or is closed.

## Where things are
| In src/ | What it has |
|-|-|
| rulebook, rulebook_file | What a rulebook holds, and reading one |
| hero, pick, hero_file, file_name | What the player chose, sold and recorded, and its file |
| number, standing, review | Stacking, a hero's numbers and points, and legality |
| guarantees | The proofs about a whole review, and about two of them |
| page, app | The wizard's state and actions |
| main | The command line |
| saving | When a hero is saved, as it changes and at the end |
| ending, stopping | The steps that end a run, and the parts that deal with signals and a frozen terminal |
| view, choices_view, numbers_view, dialogs, styles | The screen |
| sheet, wording | The printable sheet, and the words that it shares with the screen |

A module's tests are in the .tests file of the same name. These have no module of their own:

| In src/ | What it has |
|-|-|
| model | The plain model, and the tests against it |
| new_file, purse, row_width | Tests of runs with no file, of sales and entries, and of narrow rows |
| helpers, samples, keys | The rulebooks, heroes and keys that tests share |
| player, runs | Helpers that drive the screen, and a whole run on a simulated machine |

The scripts in test/ run the built program, most of them on a real terminal.
