// Returns why the built-in rulebook is refused once `from` has been replaced in it.
fn refusal(from: Str, to: Str) -> Text {
  _ = parse(built_in_json.replace(from, to)) catch e { return e.reason }
  "accepted"
}

test "the built-in rulebook is valid, and its choices are in the order of their sections" {
  book = built_in()
  expect book.title == "Lantern Coast" and book.levels.size == 8
  expect book.choices.map(choice => Int(choice.section)).is_sorted()
  expect book.choice("Might")?.prices == [1, 1, 2, 3, 4]
  expect book.choice("Boat Hook")?.needs == [:score("Might", 2)]
  expect book.stat("Health")?.adds == ["Might", "Heart"]
}

test "a name that refers to nothing is refused" {
  expect refusal(`"has": "Brawler"`, `"has": "Bard"`)
    == "Breaker refers to Bard, which isn't a choice"
  expect refusal(`["Parley", 3]`, `["Chat", 3]`)
    == "Salvage Rights refers to Chat, which isn't a number"
  expect refusal(`"to": "Health"`, `"to": "Luck"`)
    == "Weathered refers to Luck, which isn't a number"
  expect refusal(`"kind": "shield"`, `"kind": "sheild"`)
    == "Hatch Cover refers to sheild, which isn't a kind of bonus"
}

test "only an ability can be added to a stat, so none depends on itself" {
  expect refusal(`["Might", "Heart"]`, `["Health"]`)
    == "Health refers to Health, which isn't an ability"
}

test "a name can't be used twice" {
  expect refusal(`"name": "Sling"`, `"name": "Harpoon"`) == "two things are named Harpoon"
  expect refusal(`"name": "Sling"`, `"name": "Aim"`) == "two things are named Aim"
}

test "a bad value is refused, with where it is" {
  expect refusal(`"price": 45`, `"price": -45`).contains("gear[6].price")
  expect refusal(`"price": 45`, `"price": 45, "need": []`).contains("need")
  expect refusal(`"Sling"`, `"\u001b[2J"`).contains("printable")
}

test "every field of the file reaches the rulebook" {
  book = parse("""
    \{"title": "Dust", "bonus_kinds": ["luck"], "ability_prices": [1, 2], "skill_prices": [3],
     "levels": [\{"grants": \{"ability": 1, "skill": 2, "talent": 3, "coin": 4}, "max_rank": 5}],
     "abilities": [\{"name": "Grit", "about": "a"}],
     "derived": [\{"name": "Luck", "about": "b", "base": 6, "per_level": 7, "adds": ["Grit"]}],
     "skills": [\{"name": "Dig", "about": "c", "adds": ["Grit"],
                 "needs": [\{"level": 2}, \{"has": "Grit"}]}],
     "backgrounds": [\{"name": "Miner", "about": "d",
                      "bonuses": [\{"to": "Luck", "kind": "luck", "amount": 8}],
                      "grants": \{"ability": 1, "skill": 2, "talent": 3, "coin": 4}}],
     "talents": [\{"name": "Tough", "about": "e", "price": 9,
                  "needs": [\{"level": 2}, \{"has": "Grit"}],
                  "grants": \{"ability": 1, "skill": 2, "talent": 3, "coin": 4}}],
     "gear": [\{"name": "Spade", "about": "f", "price": 10, "needs": [\{"score": ["Dig", 1]}],
               "bonuses": [\{"to": "Luck", "kind": "luck", "amount": 8}]}]}
    """)

  grants = Points { ability: 1, skill: 2, talent: 3, coin: 4 }
  needs: List<Need> = [:level(2), :has("Grit")]
  bonuses: List<Bonus> = [Bonus { to: "Luck", kind: "luck", amount: 8 }]
  expect book.levels == [LevelRule { grants, max_rank: 5 }]
  expect book.stats == [
    Stat { name: "Grit", about: "a", group: :ability },
    Stat { name: "Luck", about: "b", group: :derived, base: 6, per_level: 7, adds: ["Grit"] },
    Stat { name: "Dig", about: "c", group: :skill, adds: ["Grit"] },
  ]
  expect book.choices.map(choice => copy choice.value) == [
    Choice { name: "Miner", about: "d", section: :background, prices: [0], bonuses, grants },
    Choice { name: "Grit", about: "a", section: :ability, prices: [1, 2], position: 1 },
    Choice { name: "Dig", about: "c", section: :skill, prices: [3], needs, position: 2 },
    Choice { name: "Tough", about: "e", section: :talent, prices: [9], needs, grants, position: 3 },
    Choice {
      name: "Spade",
      about: "f",
      section: :gear,
      prices: [10],
      needs: [:score("Dig", 1)],
      bonuses,
      position: 4,
    },
  ]
}
