import ./hero { Hero }
import ./pick { Pick }
import ./rulebook { Level, Rulebook }

pub fn pick_of(book: Rulebook, level: Level, name: Str) -> Pick {
  Pick { level, action: :choice(book.choice(name) else panic("there's no {name}")) }
}

// Each text lists one level's choices, with commas between them.
pub fn hero_with(book: Rulebook, levels: [Str]) -> Hero {
  var hero = Hero.new()
  for index, names in levels {
    if index > 0 { hero.add_level() }
    for name in names.split(',') {
      if not name.is_blank() { hero.add_pick(pick_of(book, hero.level, name.trim())) }
    }
  }

  hero
}
