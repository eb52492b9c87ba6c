fn with_bonuses(bonuses: [(Str, Int)]) -> Number {
  var number = Number.new()
  for (kind, amount) in bonuses { number.add_bonus("an item", amount, kind) }
  number
}

test "only the largest bonus of a kind counts, wherever it comes" {
  number = with_bonuses([("armor", 1), ("armor", 4), ("shield", 1), ("armor", 2)])
  expect number.total == 5
  expect number.parts.map(part => part.counts) == [false, true, true, false]
}

test "two equal bonuses count once" {
  number = with_bonuses([("charm", 2), ("charm", 2)])
  expect number.total == 2 and number.parts.map(part => part.counts) == [true, false]
}

test "parts that aren't bonuses all count" {
  var number = with_bonuses([("tool", 2)])
  number.add("Base", 10)
  number.add("Base", 10)
  expect number.total == 22
}

type Kind = armor | charm | tool

test "the total is the sum of each kind's largest bonus" (bonuses: List<(Kind, u8)>) {
  var largest = [0; 3]
  for (kind, amount) in bonuses { largest[Int(kind)] = max(largest[Int(kind)], Int(amount)) }
  expect with_bonuses(bonuses.map(((kind, amount)) => (kind.name, Int(amount)))).total
    == largest.sum()
}
