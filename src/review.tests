import ./helpers { hero_with, pick_of, equipped }
import ./pick { Problem }
import ./rulebook_file

fn marks(levels: [Str]) -> List<(Int, Text, Problem)> {
  book = rulebook_file.built_in()
  var marked = List<(Int, Text, Problem)>()
  for Verdict { pick, outcome } in review(book, hero_with(book, levels)) {
    if outcome is :marked(problem) { marked.push((pick.level, pick.name(), problem)) }
  }

  marked
}

fn offered(levels: [Str], level: Level, name: Str) -> Outcome {
  book = rulebook_file.built_in()
  offer(book, review(book, hero_with(book, levels)), pick_of(book, level, name, serial: 99))
}

test "a later gain doesn't make an earlier pick legal" {
  expect marks(["Might", "Brawler", "Might"]) == [(2, "Brawler", :unmet(:score("Might", 2), 1))]
  expect marks(["Might", "Brawler, Might"]).is_empty()
}

test "later coins don't pay for earlier gear" {
  expect marks(["Might, Sharkskin Jack, Hagstone, Sling", "", ""])
    == [(1, "Hagstone", :cannot_afford(:coin, 14, 11))]
}

test "gear helps a talent only from the next level" {
  expect marks(["Might", "", "Whalebone Belt, Brawler"]).size == 1
  expect marks(["Might", "", "Whalebone Belt", "Brawler"]).is_empty()
}

test "a pick can't meet its own need" {
  expect marks(["Grace, Sneaking, Sneaking", "Fog Step"])
    == [(2, "Fog Step", :unmet(:score("Sneaking", 5), 3))]
}

test "bonuses that don't stack don't meet a need together" {
  // Lamp Ward and Kindler both give training, so Lampcraft is Heart 2, one rank and 2.
  book = rulebook_file.built_in()
  verdicts = review(book, hero_with(book, ["Lamp Ward, Heart, Lampcraft", "Kindler"]))
  standing = standing_at(book, verdicts, 2)
  expect is_met(:score("Lampcraft", 5), standing) and not is_met(:score("Lampcraft", 6), standing)
}

test "a mark spreads to the picks that depend on it" {
  later = ["Armor Drill", "", "Might, Might, Crabshell Plate"]
  expect marks(["Wrecker, Might"] + later).is_empty()
  expect marks(["Smuggler, Might"] + later) == [
    (2, "Armor Drill", :unmet(:score("Might", 2), 1)),
    (4, "Crabshell Plate", :unmet(:has("Armor Drill"), none)),
  ]
}

test "ranks are limited by level, and a talent is taken once" {
  expect marks(["Wits, Wits, Wits", "", "Wits", "Wits"]) == [(3, "Wits", :above_max_rank(3))]
  expect marks(["", "Sea Legs", "Sea Legs"]) == [(3, "Sea Legs", :already_taken)]
  expect marks(["", "Whalebone Belt"]) == [(2, "Whalebone Belt", :unmet(:level(3), none))]
}

test "a new pick can't take points from its own level, but can from a later one" {
  expect offered(["Hagstone, Storm Lantern, Felt Boots, Rope and Grapnel"], 1, "Oilskin Coat")
    == :marked(:cannot_afford(:coin, 6, 3))
  expect offered(["", "", "Whalebone Belt, Hagstone"], 1, "Rope and Grapnel") == :paid(6)
  expect offered(["Wits, Wits"], 1, "Wits") == :paid(2)
}

test "a refusal doesn't count coins that were spent lower on the page" {
  // Of 30 coins, 3 are left. The Hagstone is below both of these, and cost 14.
  bought = ["Wrecker, Might, Grace, Grace, Gutting Knife, Boat Hook, Hagstone"]
  expect offered(bought, 1, "Oilskin Coat") == :marked(:cannot_afford(:coin, 6, 3))
  expect offered(bought, 1, "Harpoon") == :marked(:cannot_afford(:coin, 18, 3))
}

// Whether a Rope, at this price, can be added to gear that's bought with 5 coins.
fn rope_offer(price: Int, gear: Str) -> Outcome {
  book = rulebook_file.parse("""
    \{"title": "Dust", "bonus_kinds": [], "ability_prices": [], "skill_prices": [],
     "levels": [\{"grants": \{"coin": 5}, "max_rank": 1}],
     "abilities": [], "derived": [], "skills": [], "backgrounds": [], "talents": [],
     "gear": [\{"name": "Rope", "about": "Long.", "price": {price}},
              \{"name": "Map", "about": "It leads to gold.", "price": 2, "grants": \{"coin": 10}},
              \{"name": "Mule", "about": "Slow.", "price": 9}]}
    """)
  offer(book, review(book, hero_with(book, [gear])), pick_of(book, 1, "Rope"))
}

test "a new pick leaves enough for each one below it, at the time that it's paid for" {
  // The Map's coins pay for the Mule, so the Rope needn't leave any for that.
  expect rope_offer(3, "Map, Mule") == :paid(3)

  // The level ends with 13 coins, but they come too late to pay for the Map.
  expect rope_offer(4, "Map") == :marked(:cannot_afford(:coin, 4, 3))
}

test "an expense is paid last, in full or not at all, and later treasure doesn't help it" {
  expect marks(["{equipped}, -6 Inn, -5 Ferry, -1 Toll", "+50 Wreck"]) == [
    (1, `Expense "Inn"`, :cannot_afford(:coin, 6, 5)),
    (1, `Expense "Toll"`, :cannot_afford(:coin, 1, 0)),
  ]
  expect marks(["-3 Inn, {equipped}, Sling"]) == [(1, `Expense "Inn"`, :cannot_afford(:coin, 3, 2))]
  expect marks(["{equipped}, -6 Inn, Felt Boots, +8 Wreck"]).is_empty()
}

test "new gear can't take the coins of an expense that counts at its level" {
  expect offered(["{equipped}, -3 Inn"], 1, "Sling") == :marked(:cannot_afford(:coin, 3, 2))
  expect offered(["{equipped}, -6 Inn"], 1, "Sling") == :paid(3)
  expect offered([equipped, "-20 Boat"], 1, "Sling") == :paid(3)
  expect offered([equipped, "-20 Boat"], 1, "-5 Inn") == :paid(5)
  expect offered(["{equipped}, -3 Inn"], 1, "-3 Inn") == :marked(:cannot_afford(:coin, 3, 2))
}

test "a sold item meets no need from the level of its sale, but earlier choices still count" {
  belt = ["Might", "", "Whalebone Belt", "Brawler"]
  expect marks(belt + ["Sale of Whalebone Belt"]).is_empty()
  expect marks(belt + ["Armor Drill, Sale of Whalebone Belt"])
    == [(5, "Armor Drill", :unmet(:score("Might", 2), 1))]
}

test "each purchase is sold once, and not before the next level" {
  expect marks(["Sling", "Sale of Sling, Sling", "Sale of Sling"]).is_empty()
  expect marks(["Sling", "Sale of Sling", "Sale of Sling"]) == [(3, "Sale of Sling", :not_owned)]
  expect marks(["Sling", "Sale of Sling, Sale of Sling"]) == [(2, "Sale of Sling", :already_sold)]
  expect marks(["", "Sling, Sale of Sling"]) == [(2, "Sale of Sling", :not_owned)]
}
