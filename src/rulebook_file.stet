// Reads a rulebook from JSON, and checks that every name in it refers to something.
import json { Json }
import ./rulebook { Amount, Bonus, Choice, LevelRule, Line, Need, Points, Rulebook, Section, Stat }

const built_in_json: [u8] = embed "lantern_coast.json"

data Contents is Json {
  title: Line,
  levels: List<LevelRule>,
  bonus_kinds: List<Line>,
  ability_prices: List<Amount>,
  skill_prices: List<Amount>,
  abilities: List<Ability>,
  derived: List<Derived>,
  skills: List<Skill>,
  backgrounds: List<Background>,
  talents: List<Feature>,
  gear: List<Feature>,
} where not levels.is_empty(), "needs at least one level"

data Ability { name: Line, about: Line }

data Derived {
  name: Line,
  about: Line,
  base: Amount = 0,
  per_level: Amount = 0,
  adds: List<Line> = [],
}

data Skill { name: Line, about: Line, adds: List<Line> = [], needs: List<Need> = [] }
data Background { name: Line, about: Line, bonuses: List<Bonus> = [], grants: Points = Points {} }

data Feature {
  name: Line,
  about: Line,
  price: Amount,
  needs: List<Need> = [],
  bonuses: List<Bonus> = [],
  grants: Points = Points {},
}

pub data Invalid { reason: Text }

pub fn built_in() -> Rulebook {
  parse(built_in_json) catch e { panic("the built-in rulebook is invalid: {e.reason}") }
}

pub fn parse(source: [u8]) -> Rulebook {
  contents = json.decode_strict<Contents>(source) catch e { fail Invalid { reason: "{e}" } }
  book = Rulebook {
    title: contents.title,
    levels: contents.levels,
    stats: contents.stats(),
    choices: contents.choices().map(choice => Frozen.of(choice)),
  }

  check_distinct(book.choices.map(choice => choice.name) + contents.derived.map(stat => stat.name))
  for stat in book.stats { check_stat(book, stat) }
  for choice in book.choices { check_choice(book, choice, contents.bonus_kinds) }
  book
}

fn Contents.stats(self) -> List<Stat> {
  var stats = List<Stat>()
  for Ability { name, about } in @abilities { stats.push(Stat { name, about, group: :ability }) }
  for Derived { name, about, base, per_level, adds } in @derived {
    stats.push(Stat { name, about, group: :derived, base, per_level, adds })
  }

  for Skill { name, about, adds, .. } in @skills {
    stats.push(Stat { name, about, group: :skill, adds })
  }

  stats
}

fn Contents.choices(self) -> List<Choice> {
  var choices = List<Choice>()
  for Background { name, about, bonuses, grants } in @backgrounds {
    choices.push(Choice { name, about, section: :background, prices: [0], bonuses, grants })
  }

  for Ability { name, about } in @abilities {
    choices.push(Choice { name, about, section: :ability, prices: @ability_prices })
  }

  for Skill { name, about, needs, .. } in @skills {
    choices.push(Choice { name, about, section: :skill, prices: @skill_prices, needs })
  }

  for talent in @talents { choices.push(talent.in_section(:talent)) }
  for item in @gear { choices.push(item.in_section(:gear)) }
  for position, edit choice in choices { choice.position = position }
  choices
}

fn Feature.in_section(self, section: Section) -> Choice {
  Feature { name, about, price, needs, bonuses, grants } = self
  Choice { name, about, section, prices: [price], needs, bonuses, grants }
}

fn check_distinct(names: [Line]) {
  var seen = Set<Text>()
  for name in names {
    if seen.has(name) { fail Invalid { reason: "two things are named {name}" } }
    seen.add(name)
  }
}

fn check_stat(book: Rulebook, stat: Stat) {
  for name in stat.adds {
    if book.stat(name)?.group != :ability { fail unknown(stat.name, name, "an ability") }
  }
}

fn check_choice(book: Rulebook, choice: Choice, bonus_kinds: [Line]) {
  for need in choice.needs {
    match need {
      :level(_) => {}
      :score(name, _) => if book.stat(name) is none { fail unknown(choice.name, name, "a number") }
      :has(name) => if book.choice(name) is none { fail unknown(choice.name, name, "a choice") }
    }
  }

  for bonus in choice.bonuses {
    if book.stat(bonus.to) is none { fail unknown(choice.name, bonus.to, "a number") }

    // A misspelled kind would stack with the real one.
    if not bonus_kinds.has(bonus.kind) { fail unknown(choice.name, bonus.kind, "a kind of bonus") }
  }
}

fn unknown(owner: Str, name: Str, expected: Str) -> Invalid {
  Invalid { reason: "{owner} refers to {name}, which isn't {expected}" }
}
