// What gives way when a row is too narrow for all of its words.
import random
import ./helpers { edited_book, equipped, hero_with }
import ./keys { right }
import ./pick { Pick, Sale }
import ./player { Player }
import ./review { offer }
import ./rulebook { Currency, Rulebook }
import ./rulebook_file
import ./samples { all_rows }

const letters: List<Text> = ["W", "灯", "e\u{301}", "🗡"]

// The row of Brawler, under this name, for a hero who no longer qualifies for it.
fn marked_row(name: Str) -> Text {
  var player = Player(["", name], edited_book([("Brawler", name)]))
  player.press("m").lines().first_where(line => line.contains("[x]")) else "no row"
}

// Lantern Coast with 5,000 coins at level 1, and this item first in its gear.
fn book_with_item(name: Str) -> Rulebook {
  item = "\{\"name\": \"{name}\", \"about\": \"Heavy.\", \"price\": 150},"
  edited_book([(`"coin": 30`, `"coin": 5000`), (`"gear": [`, "\"gear\": [{item}")])
}

// A rulebook whose ability, skill, talent and item all have this price, and names that start alike.
fn priced_book(name: Str, price: Int, purse: Int, bonus_count: Size) -> Rulebook {
  level = """
    \{"max_rank": 2,
     "grants": \{"ability": {purse}, "skill": {purse}, "talent": {purse}, "coin": {purse}}}
    """
  bonuses = List.filled(bonus_count, `{"to": "Guard", "kind": "armor", "amount": 1}`).join(", ")
  feature = "\"about\": \"A thing.\", \"price\": {price}, \"bonuses\": [{bonuses}]"
  source = """
    \{"title": "Priced", "bonus_kinds": ["armor"], "levels": [{level}, {level}],
     "ability_prices": [{price}, {price}], "skill_prices": [{price}, {price}],
     "abilities": [\{"name": "{name}A", "about": "A thing."}],
     "derived": [\{"name": "Guard", "about": "A thing."}],
     "skills": [\{"name": "{name}S", "about": "A thing."}], "backgrounds": [],
     "talents": [\{"name": "{name}T", {feature}}], "gear": [\{"name": "{name}G", {feature}}]}
    """
  rulebook_file.parse(source) catch e { panic("it's invalid: {e.reason}") }
}

// Selects the row, and expects all of its price, after its name or as much of it as there's room
// for.
fn Player.expect_price(edit self, pick: Pick) {
  (name, price): (Text, Text) = match (pick.action, offer(@app.book, @app.verdicts, pick)) {
    (:sale(Sale { item }), _) => (item.name, "+{Currency.coin.quantity(item.prices[0] / 2)}")
    _ if pick.has_tick() and @app.hero.picks.has(pick) => return
    (_, :paid(amount)) => (pick.name(), pick.currency().quantity(amount))
    (_, :marked(:cannot_afford(_, amount, most))) => (pick.name(), "costs {amount}, have {most}")
    else => return
  }

  rows = @select(pick).lines()[3..].map(line => line.cut_text("││").0.replace("┃", ""))
  expect rows.any(row => {
    (start, some(rest)) = row.cut_text(" {price}") else return false
    shown = start.words().first_where(word => word.starts_with("N")) else return false
    if shown.strip_suffix("…") is some(kept) {
      // Only the padding, the scroll bar's column and half a wide letter may be left over.
      name.starts_with(kept) and kept != name and rest.replace(", adds nothing", "").size <= 3
    } else {
      shown == name and not rest.contains("…")
    }
  })
}

test "every background's row fits at 80 columns" {
  var player = Player([""])
  screen = player.press("")
  expect screen.contains("[ ] Foundling    +1 Nerve, +1 Tide Lore, +1 ability ")
  expect screen.contains("[ ] Chart Clerk      +1 Wits, +2 skill points ")
  expect not screen.contains("…")
}

test "a long name doesn't push the mark off its row" {
  expect marked_row("Favored of the Drowned King's Lantern Bearers")
    .contains("! needs Might 2, had 0")
}

test "a marked row shows its mark and the start of its name, however wide that is" {
  letter = each("W", "灯")
  name = letter.repeat(1 + 4 * each(0..13))
  shown = marked_row(name)
  expect shown.contains("! needs Might 2, had 0")
  expect shown.contains("[x] {letter.repeat(min(name.char_count(), 7))}")
}

test "a long note doesn't push the coins off its row" {
  var player = Player([equipped, "+1000000 {each("W", "灯").repeat(60)}"])
  expect player.press(right.repeat(4)).lines()[4].contains(" +1,000,000 coins")
}

test "a long name is cut, and its price and what its sale earns aren't" {
  name = each(
    "Masterwork Crossbow of the Drowned Admirals",
    "Enchanted Masterwork Crossbow of the Drowned Admiral",
  )
  var player = Player([""], book_with_item(name))
  gear = player.press(right.repeat(3)).lines()
  expect gear[3].starts_with("│ [ ] {name[..36]}… 150 coins┃")
  expect gear[4].starts_with("│ [ ] Gutting Knife    3 coins ")
  expect player.press(" l").lines()[4].contains("[ ] {name[..36]}… +75 coins┃")
}

test "at 80 by 24 or larger, every price is whole, whatever the name and the amount" (seed: u64) {
  var rng = random.new(seed), name = "N"
  for _ in 0..rng.below(60) { name.add(letters[rng.below(letters.size)]) }
  price = 10.pow(rng.below(7)) - rng.below(2)
  purse = if rng.below(3) == 0 { price * 9 / 10 } else { 1_000_000 }
  book = priced_book(name, price, purse, bonus_count: rng.below(2) * rng.below(100))
  first_level: Text = if purse >= price and rng.below(2) == 0 { "{name}A, {name}G" } else { "" }
  hero = hero_with(book, [first_level, ""])
  size = (80 + rng.below(2) * rng.below(30), 24 + rng.below(2) * rng.below(10))
  var player = Player.with_hero(book, hero, size)
  for pick in all_rows(book, hero) { player.expect_price(pick) }
}
