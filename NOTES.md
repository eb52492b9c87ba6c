# Notes

## Open questions about the spec
- **May a choice lean on another from the same level?** Yes, but only on one that comes before it:
  background, abilities, skills, talents, gear, and within each the rulebook's order. That's the
  order on the screen. So two choices can never hold each other up. But a Whalebone Belt's Might
  doesn't qualify the hero for a Boat Hook until the next level, even if the belt was bought first.
- **Do bonuses of one kind stack if one comes through an ability?** Yes. The Drowned Pearl's charm
  raises Heart, and so Nerve, on top of the Hagstone's charm to Nerve itself.
- **Does a marked choice still cost points?** No. It stays on its page, but gives nothing and costs
  nothing until the hero qualifies again.
- **May a new choice pay its way with the points that it grants?** No. If the choices below it at its
  level need its price, it's refused, even if its own grant would cover them. The player can drop
  those, and take them again after it. Only a rulebook other than Lantern Coast can show this.
- **May a new choice cost the hero another at the same level?** Yes, if it makes a marked choice
  legal again, which then takes the other's points. A rank of Might can bring back a Boat Hook, and
  leave too few coins for a Hagstone. The screen says so, and undo takes it back.
- **Is a hero kept between runs?** The spec doesn't say. Heroes gain levels over many evenings, so
  one is kept if the player names a file. Without one, Ctrl-C ends the run with no sheet.

## Rules that must always hold
1. A choice counts only if it was legal at the level where I took it. Nothing that I gain later
   helps it, or harms it.
2. Of my bonuses of one kind to one number, only the largest counts, and it counts once.
3. My points spent plus my points left equal my points earned, and at no level am I in debt.
4. Every number is the sum of the parts that it shows when I open it.
5. Changing an early choice never throws a later one away. Those that I no longer qualify for are
   marked, and count again when I do.
6. A sheet never passes off a marked choice as one that counts.
7. My saved hero is never damaged, or replaced by something that I didn't choose.

## Other rules that a player would notice
- Each kind of points has its own purse, and what isn't spent carries over to the next level.
- Talents begin at level 2. Later levels offer everything but backgrounds.
- A choice that isn't legal can't be taken. Nor can one that needs points already spent at its own
  level. It can use points that a later level spent, and that level's choices are then marked.
- When points run short, choices are paid for in order. One that costs more than is left at its turn
  is marked, and a cheaper one after it may still count.
- A refusal for a price gives the most that the level can spare. A mark for a price gives what was
  left at that choice's turn, which can be more.
- If a rulebook lowers the limit on ranks at some level, the ranks taken before it still count.
- A rank's price depends on how many ranks count before it, so an early rank raises later prices.
- Gear is bought once and always in use. There are no slots and no selling.
- Of two equal bonuses of one kind, the earlier counts. There are no penalties.
- The numbers beside a page are those at the end of that page's level. A need looks only at what
  comes before its choice, so it can be unmet although the number beside it is high enough.
- A sheet is printed even if choices are marked or there's no background, under "Not ready to play".
- A choice's description has one line on its page, and is cut off if it's longer.
- Undo goes back as far as the start of the run.
- A hero with a file is saved within a quarter of a second of each change, before Ctrl-Z
  suspends the program, and on the way out. Ctrl-C saves too, but prints no sheet and exits with 130.
- If something else has changed the file, it isn't overwritten. The screen says that the hero isn't
  saved, and at the end the sheet is printed and the exit code is 1, as for any save that fails.
  Saving goes on if the file is removed, or comes to hold just what would be saved.
- A hero's file is refused, and left alone, if it's for a rulebook with another title, or names a
  choice or a level that the pages don't offer.
- A rulebook is refused if it has an unknown field, a name that's used twice or refers to nothing,
  or an amount outside 0 to 1,000,000.
