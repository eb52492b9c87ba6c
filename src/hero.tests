import ./helpers { hero_with, pick_of }
import ./rulebook_file

fn listed(hero: Hero) -> Text {
  hero.picks.map(pick => "{pick.level} {pick.name()}").join(", ")
}

test "picks are kept by level, and then in the rulebook's order" {
  book = rulebook_file.built_in()
  var hero = hero_with(book, ["Sling, Wits, Wrecker", "Brawler, Might"])
  hero.add_pick(pick_of(book, 1, "Might"))
  expect listed(hero) == "1 Wrecker, 1 Might, 1 Wits, 1 Sling, 2 Might, 2 Brawler"
}

test "a background replaces the one before it" {
  expect listed(hero_with(rulebook_file.built_in(), ["Wrecker, Might, Smuggler"]))
    == "1 Smuggler, 1 Might"
}

test "dropping gives back one rank, and only from its own level" {
  book = rulebook_file.built_in()
  var hero = hero_with(book, ["Might, Might", "Wits"])
  hero.drop_pick(pick_of(book, 1, "Might"))
  hero.drop_pick(pick_of(book, 1, "Wits"))
  expect listed(hero) == "1 Might, 2 Wits"
}

test "removing a level removes its picks" {
  var hero = hero_with(rulebook_file.built_in(), ["Might", "Wits"])
  hero.remove_level()
  expect hero.level == 1 and listed(hero) == "1 Might"
}
