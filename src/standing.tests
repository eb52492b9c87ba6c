import ./helpers { edited_book, pick_of }
import ./pick { Outcome }
import ./rulebook_file

fn verdict(book: Rulebook, level: Level, name: Str, outcome: Outcome) -> Verdict {
  Verdict { pick: pick_of(book, level, name), outcome }
}

fn sample_history(book: Rulebook) -> List<Verdict> {
  [
    verdict(book, 1, "Smuggler", :paid(0)),
    verdict(book, 1, "Grace", :paid(1)),
    verdict(book, 1, "Oilskin Coat", :paid(6)),
    verdict(book, 2, "Salvage Rights", :marked(:unmet(:score("Parley", 3), 0))),
    verdict(book, 2, "Sharkskin Jack", :paid(16)),
    verdict(book, 2, "Crabshell Plate", :marked(:unmet(:has("Armor Drill"), none))),
  ]
}

fn listed(number: Number) -> List<(Text, Int, Bool)> {
  number.parts.map(part => (part.source, part.amount, part.counts))
}

test "a number is made of its base, its abilities and the bonuses of picks that count" {
  book = rulebook_file.built_in()
  history = sample_history(book)
  standing = Standing { book, level: 2, history }
  expect listed(standing.number(try book.stat("Guard"))) == [
    ("Base", 10, true),
    ("Grace", 2, true),
    ("Oilskin Coat", 1, false),
    ("Sharkskin Jack", 2, true),
  ]
  expect listed(standing.number(try book.stat("Grace")))
    == [("Ranks", 1, true), ("Smuggler", 1, true)]
  expect standing.score("Guard") == 14 and standing.score("Health") == 10
}

test "points carry over, and a marked pick neither costs nor grants any" {
  book = rulebook_file.built_in()
  history = sample_history(book)
  standing = Standing { book, level: 2, history }
  expect (standing.earned(:coin), standing.spent(:coin), standing.left(:coin)) == (45, 22, 23)
  expect standing.left(:talent) == 1 and standing.left(:ability) == 8
  expect standing.ledger(:coin).parts.map(part => part.amount) == [30, 15, -6, -16]
}

test "a choice's ranks at one level are one part of the points, without those that are marked" {
  book = rulebook_file.built_in()
  history = [
    verdict(book, 1, "Might", :paid(1)),
    verdict(book, 1, "Wits", :paid(1)),
    verdict(book, 1, "Wits", :paid(1)),
    verdict(book, 2, "Wits", :paid(2)),
    verdict(book, 2, "Wits", :marked(:above_max_rank(3))),
  ]
  expect listed(Standing { book, level: 2, history }.ledger(:ability))[2..]
    == [("Might, level 1", -1, true), ("Wits, level 1", -2, true), ("Wits, level 2", -2, true)]
}

test "each entry that counts is a part of the coins, and of no other points" {
  book = rulebook_file.built_in()
  history = [
    verdict(book, 1, "+10 Wreck", :paid(0)),
    verdict(book, 1, "-6 Inn", :paid(6)),
    Verdict { pick: pick_of(book, 1, "-6 Inn", serial: 1), outcome: :paid(6) },
    verdict(book, 1, "-99 Boat", :marked(:cannot_afford(:coin, 99, 28))),
  ]
  standing = Standing { book, level: 1, history }
  expect listed(standing.ledger(:coin))[1..] == [
    (`Treasure "Wreck", level 1`, 10, true),
    (`Expense "Inn", level 1`, -6, true),
    (`Expense "Inn", level 1`, -6, true),
  ]
  expect (standing.spent(:coin), standing.earned(:coin)) == (12, 40)
  expect standing.ledger(:skill).parts.size == 1
}

test "once an item is sold, the next largest bonus counts, and its price stays spent" {
  book = rulebook_file.built_in()
  history = sample_history(book) + [verdict(book, 3, "Sale of Sharkskin Jack", :paid(0))]
  standing = Standing { book, level: 3, history }
  expect listed(standing.number(try book.stat("Guard")))
    == [("Base", 10, true), ("Grace", 2, true), ("Oilskin Coat", 1, true)]
  expect (standing.spent(:coin), standing.earned(:coin)) == (22, 73)
  expect listed(standing.ledger(:coin)).last() == ("Sale of Sharkskin Jack, level 3", 8, true)
}

test "a sale that earns nothing is still a part of the coins" {
  book = edited_book([(`"price": 3,`, `"price": 1,`)])
  history = [verdict(book, 1, "Sling", :paid(1)), verdict(book, 2, "Sale of Sling", :paid(0))]
  standing = Standing { book, level: 2, history }
  expect listed(standing.ledger(:coin)).last() == ("Sale of Sling, level 2", 0, true)
  expect standing.ledger(:skill).parts.size == 2
}
