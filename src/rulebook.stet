// What a rulebook holds. It's read from data by rulebook_file.stet, and never changes.

// A name or a description. It's printed as it is, so it can't hold a control character.
pub type Line = Text
  where not it.is_blank() and not it.char_list().any(char => char.is_unsafe_to_print()),
    "must be one line of printable text"

pub type Amount = Int where 0 <= it <= 1_000_000
pub type Level = Int where it >= 1

// Each kind of points is earned and spent apart from the others.
pub table Currency | title: Str       | unit: Str {
  ability          | "Ability points" | "ability point"
  skill            | "Skill points"   | "skill point"
  talent           | "Talent points"  | "talent point"
  coin             | "Coins"          | "coin"
}

// Returns words such as "1 coin" or "3 skill points".
pub fn Currency.quantity(self, amount: Int) -> Text { amount.with_noun(@unit, "{@unit}s") }

pub data Points { ability: Amount = 0, skill: Amount = 0, talent: Amount = 0, coin: Amount = 0 }

pub fn Points.of(self, currency: Currency) -> Amount {
  match currency {
    :ability => @ability
    :skill => @skill
    :talent => @talent
    :coin => @coin
  }
}

// What reaching a level earns, and how many ranks an ability or a skill may have by then.
pub data LevelRule { grants: Points, max_rank: Amount }

// The sections come in the order in which a level's choices are checked. Backgrounds are free.
pub table Section | title: Str   | currency: Currency | has_ranks: Bool {
  background      | "Background" | :coin              | false
  ability         | "Abilities"  | :ability           | true
  skill           | "Skills"     | :skill             | true
  talent          | "Talents"    | :talent            | false
  gear            | "Gear"       | :coin              | false
}

pub type Need = level(Level) | score(Line, Amount) | has(Line)

pub data Bonus { to: Line, kind: Line, amount: Amount }

// Something that a player can take. An ability or a skill is taken once for each rank, and each
// rank adds one to the stat of the same name.
pub data Choice {
  name: Line,
  about: Line,
  section: Section,
  prices: List<Amount>,  // The price of each rank in turn.
  needs: List<Need> = [],
  bonuses: List<Bonus> = [],
  grants: Points = Points {},
  position: Size = 0,  // Its index in the rulebook's choices.
} where section.has_ranks or prices.size == 1

// Points that an item granted may have been spent, so such an item can't be given up.
pub fn Choice.can_be_sold(self) -> Bool { @section is :gear and @grants == Points {} }

pub table StatGroup | title: Str {
  ability           | "Abilities"
  derived           | "In danger"
  skill             | "Skills"
}

// A number on the sheet.
pub data Stat {
  name: Line,
  about: Line,
  group: StatGroup,
  base: Amount = 0,
  per_level: Amount = 0,
  adds: List<Line> = [],  // The abilities whose scores are added to it.
}

pub data Rulebook {
  title: Line,
  levels: List<LevelRule>,
  stats: List<Stat>,
  choices: List<Frozen<Choice>>,  // These are in the order of their sections.
}

pub fn Rulebook.stat(self, name: Str) -> read Stat? {
  @stats.first_where(stat => stat.name == name)
}

pub fn Rulebook.choice(self, name: Str) -> Frozen<Choice>? {
  @choices.first_where(choice => choice.name == name)
}
