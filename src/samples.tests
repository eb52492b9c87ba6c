// Small random rulebooks and heroes. They use what Lantern Coast doesn't, such as gear that grants
// coins, free ranks, limits that fall and needs that refer to later choices.
import random { Rng }
import ./hero { Hero }
import ./page { pages }
import ./pick { Entry, Pick, Sale }
import ./review { review }
import ./rulebook { Level, Rulebook }
import ./rulebook_file

// No name is part of another, or of the program's own words, so a test can search for one.
const abilities: List<Text> = ["Brawn", "Guile"]
const derived: List<Text> = ["Vigor", "Dodge"]
const skills: List<Text> = ["Rowing", "Haggling"]
const backgrounds: List<Text> = ["Miner", "Nomad"]
const talents: List<Text> = ["Hardy", "Keen", "Lucky"]
const gear: List<Text> = ["Axe", "Cloak", "Map", "Pouch", "Torch"]

fn one_of(edit rng: Rng, names: [Text]) -> Text { "\"{names[rng.below(names.size)]}\"" }

fn list_of(edit rng: Rng, size: Int, item: fn(edit Rng) -> Text) -> Text {
  var items = List<Text>()
  for _ in 0..size { items.push(item(edit rng)) }
  "[{items.join(", ")}]"
}

fn points(edit rng: Rng, below: Int) -> Text {
  amounts = ["ability", "skill", "talent", "coin"].map(purse => "\"{purse}\": {rng.below(below)}")
  "\{{amounts.join(", ")}}"
}

fn prices(edit rng: Rng) -> Text {
  list_of(edit rng, rng.below(5), (edit source) => "{source.below(3)}")
}

fn need(edit rng: Rng) -> Text {
  match rng.below(3) {
    0 => "\{\"level\": {1 + rng.below(3)}}"
    1 => "\{\"score\": [{one_of(edit rng, abilities + derived + skills)}, {rng.below(6)}]}"
    else => "\{\"has\": {one_of(edit rng, abilities + skills + backgrounds + talents + gear)}}"
  }
}

fn bonus(edit rng: Rng) -> Text {
  to = one_of(edit rng, abilities + derived + skills)
  "\{\"to\": {to}, \"kind\": {one_of(edit rng, ["knack", "magic"])}, \"amount\": {rng.below(4)}}"
}

fn field(edit rng: Rng, name: Str) -> Text {
  match name {
    "adds" => list_of(edit rng, rng.below(3), (edit source) => one_of(edit source, abilities))
    "needs" => list_of(edit rng, max(rng.below(5) - 2, 0), need)
    "bonuses" => list_of(edit rng, rng.below(4), bonus)
    "grants" => if rng.below(2) == 0 { points(edit rng, 4) } else { "\{}" }
    else => "{rng.below(4)}"
  }
}

fn entries(edit rng: Rng, names: [Text], fields: [Text]) -> Text {
  var listed = List<Text>()
  for name in names {
    rest = fields.map(key => ", \"{key}\": {field(edit rng, key)}").join("")
    listed.push("\{\"name\": \"{name}\", \"about\": \"A thing.\"{rest}}")
  }

  "[{listed.join(", ")}]"
}

// It goes through the real reader, so it's one that a player could pass with --rules.
pub fn random_book(edit rng: Rng) -> Rulebook {
  levels = list_of(edit rng, 2 + rng.below(3), (edit source) => {
    "\{\"grants\": {points(edit source, 6)}, \"max_rank\": {source.below(5)}}"
  })

  feature: List<Text> = ["price", "needs", "bonuses", "grants"]
  source = """
    \{"title": "Sample", "bonus_kinds": ["knack", "magic"], "levels": {levels},
     "ability_prices": {prices(edit rng)}, "skill_prices": {prices(edit rng)},
     "abilities": {entries(edit rng, abilities, [])},
     "derived": {entries(edit rng, derived, ["base", "per_level", "adds"])},
     "skills": {entries(edit rng, skills, ["adds", "needs"])},
     "backgrounds": {entries(edit rng, backgrounds, ["bonuses", "grants"])},
     "talents": {entries(edit rng, talents, feature)},
     "gear": {entries(edit rng, gear, feature)}}
    """
  rulebook_file.parse(source) catch e { panic("a sample is invalid: {e.reason}") }
}

// A hero at the rulebook's last level, who has picked from the pages with no regard for the rules.
pub fn random_hero(edit rng: Rng, book: Rulebook) -> Hero {
  var hero = Hero.new()
  for _ in 1..book.levels.size { hero.add_level() }
  offered = all_rows(book, hero)
  for _ in 0..rng.below(offered.size) { hero.add_pick(offered[rng.below(offered.size)]) }
  for item in book.choices.filter(choice => choice.can_be_sold()) {
    for _ in 0..rng.below(3) {
      hero.add_pick(Pick { level: 2 + rng.below(hero.level - 1), action: :sale(Sale { item }) })
    }
  }

  for _ in 0..rng.below(3 * hero.level) {
    hero.add_pick(random_entry(edit rng, hero, 1 + rng.below(hero.level)))
  }

  hero
}

// Entries are often equal, and a note may be an item's name.
pub fn random_entry(edit rng: Rng, hero: Hero, level: Level) -> Pick {
  note: Str = if rng.below(2) == 0 { "Ferry" } else { "Axe" }
  entry = Entry { coins: 1 + rng.below(4), note, serial: hero.next_serial() }
  Pick { level, action: if rng.below(3) == 0 { :treasure(entry) } else { :expense(entry) } }
}

// Every row of every one of the hero's pages.
pub fn all_rows(book: Rulebook, hero: Hero) -> List<Pick> {
  verdicts = review(book, hero)
  pages(hero.level).flat_map(page => page.rows(book, verdicts))
}
