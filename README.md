# Hero builder
A full-screen character sheet wizard for *Lantern Coast*, an invented role-playing game. You pick a
background, abilities, skills and gear, and each new level adds a page. If you change an early
choice, the later ones that you no longer qualify for are marked `!`. Any number can be opened to
show its parts, and the result is a sheet of plain text.

    stet build                             # writes tmp/main
    tmp/main                               # builds a hero, and prints the sheet when you quit
    tmp/main wren.json                     # the same, keeping the hero in a file
    tmp/main wren.json --print > wren.txt  # only prints the sheet

It's laid out for a terminal of 80 by 24 or larger.

| Key | What it does |
|-|-|
| ← → and ↑ ↓ | Turn the page, and move on it |
| + and - | Take or drop a choice, or one rank. Space and Enter tick or untick |
| Tab | Go to the numbers, where Enter opens one. PgUp and PgDn scroll a long list of parts |
| l and x | Add a level, or remove the last |
| m | Go to the next marked choice |
| n, u, ? and q | Name the hero, undo, help and quit |

## Your own rulebook
The game is the data in src/lantern_coast.json. Copy it, edit it, and pass it in:

    cp src/lantern_coast.json mine.json
    tmp/main --rules mine.json

- `levels` says what each level grants, and the most ranks that an ability or a skill may then have.
- `ability_prices` and `skill_prices` give the price of each rank in turn.
- A number is its `base`, its `per_level` for each level, the abilities that it `adds`, its ranks and
  its bonuses. A bonus's `kind` has to be one of `bonus_kinds`.
- A need is `{"level": 4}`, `{"score": ["Might", 2]}` or `{"has": "Brawler"}`.

## What's proved
These hold for every rulebook and every hero.
- **Later choices change nothing earlier.** Choices are judged in level order, each from those before
  it, so two heroes who begin alike get the same verdicts on that beginning.
- **A choice counts exactly when** it has a rank left, its needs are met and it can be paid for.
  Working out the scores and ranks that a need is tested against is only tested.
- **Only the largest bonus of each kind counts,** once, and a number is the sum of its parts that
  count. Gathering the right parts is only tested.
- **Points spent plus points left equal points earned,** and no level is ever in debt. The list that
  opens from a kind of points adds up to what's left.
- **Taking or dropping a choice loses no other,** except that a background replaces the old one, and
  the verdicts that the wizard holds are always those of the current hero.

## What's only tested
Numbers, points and verdicts are compared with a plain model on random heroes. The screen, its keys,
undo, the sheet, reading a rulebook and saving are tested too, the last with a failing disk and with
two runs on one file. Indexes and arithmetic that aren't proved are checked at run time.

## Where things are
| In src/ | What it has |
|-|-|
| rulebook, rulebook_file | What a rulebook holds, and reading one |
| hero, pick, hero_file | What the player chose, and saving it |
| number, standing, review | Stacking, a hero's numbers and points, and legality |
| guarantees | The proofs about a whole review |
| page, app | The wizard's state and actions |
| view, choices_view, numbers_view, dialogs, styles | The screen |
| sheet, wording | The printable sheet, and the words that it shares with the screen |
