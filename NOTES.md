# Notes

## Open questions about the spec
- **May a choice lean on another from the same level?** Yes, but only on one that comes before it:
  background, abilities, skills, talents, gear, and within each the rulebook's order. That's the
  order on the screen. So two choices can never hold each other up.
- **Does a marked choice still cost points?** No. It stays on its page, but gives nothing and costs
  nothing until the hero qualifies again.
- **Is a hero kept between runs?** The spec doesn't say. Heroes gain levels over many evenings, so
  one is kept if the player names a file.

## Rules that must always hold
1. A choice counts only if it was legal at the level where I took it. Nothing that I gain later
   helps it, or harms it.
2. Of my bonuses of one kind to one number, only the largest counts, and it counts once.
3. My points spent plus my points left equal my points earned, and at no level am I in debt.
4. Every number is the sum of the parts that it shows when I open it.
5. Changing an early choice never throws a later one away. Those that I no longer qualify for are
   marked, and count again when I do.
6. A sheet never passes off a marked choice as one that counts.
7. My saved hero is never damaged, or replaced by something that I didn't choose.
