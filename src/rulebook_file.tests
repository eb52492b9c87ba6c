// Returns why the built-in rulebook is refused once `from` has been replaced in it.
fn refusal(from: Str, to: Str) -> Text {
  _ = parse(built_in_json.replace(from, to)) catch e { return e.reason }
  "accepted"
}

test "the built-in rulebook is valid, and its choices are in the order of their sections" {
  book = built_in()
  expect book.title == "Lantern Coast" and book.levels.size == 8
  expect book.choices.map(choice => Int(choice.section)).is_sorted()
  expect book.choice("Might")?.prices == [1, 1, 2, 3, 4]
  expect book.choice("Boat Hook")?.needs == [:score("Might", 2)]
  expect book.stat("Health")?.adds == ["Might", "Heart"]
}

test "a name that refers to nothing is refused" {
  expect refusal(`"has": "Brawler"`, `"has": "Bard"`)
    == "Breaker refers to Bard, which isn't a choice"
  expect refusal(`["Parley", 3]`, `["Chat", 3]`)
    == "Salvage Rights refers to Chat, which isn't a number"
  expect refusal(`"to": "Health"`, `"to": "Luck"`)
    == "Weathered refers to Luck, which isn't a number"
  expect refusal(`"kind": "shield"`, `"kind": "sheild"`)
    == "Hatch Cover refers to sheild, which isn't a kind of bonus"
}

test "only an ability can be added to a stat, so none depends on itself" {
  expect refusal(`["Might", "Heart"]`, `["Health"]`)
    == "Health refers to Health, which isn't an ability"
}

test "a name can't be used twice" {
  expect refusal(`"name": "Sling"`, `"name": "Harpoon"`) == "two things are named Harpoon"
  expect refusal(`"name": "Sling"`, `"name": "Aim"`) == "two things are named Aim"
}

test "a bad value is refused, with where it is" {
  expect refusal(`"price": 45`, `"price": -45`).contains("gear[6].price")
  expect refusal(`"price": 45`, `"price": 45, "need": []`).contains("need")
  expect refusal(`"Sling"`, `"\u001b[2J"`).contains("printable")
}
