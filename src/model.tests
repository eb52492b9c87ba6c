// Compares a review with a plain model that's written from the spec, and keeps running totals.
import random
import ./hero { Hero }
import ./pick { Pick }
import ./review { review, standing_at }
import ./rulebook { Choice, Currency, Points, Rulebook }
import ./rulebook_file

type Model {
  level: Int = 0,
  ranks: Map<Text, Int> = Map(),
  largest: Map<(Text, Text), Int> = Map(),  // by stat and kind
  earned: [Int; 4] = [0; 4],
  left: [Int; 4] = [0; 4],
}

fn Model.earn(edit self, points: Points) {
  for purse, amount in [points.ability, points.skill, points.talent, points.coin] {
    @earned[purse] += amount
    @left[purse] += amount
  }
}

fn Model.score(self, book: Rulebook, name: Str) -> Int {
  var total = @ranks.get(name) else 0
  for (stat, _), amount in @largest {
    if stat == name { total += amount }
  }

  for stat in book.stats {
    if stat.name != name { continue }
    total += stat.base + stat.per_level * @level
    for ability in stat.adds { total += @score(book, ability) }
  }

  total
}

fn Model.take_if_legal(edit self, book: Rulebook, choice: Choice) -> Bool {
  rank = @ranks.get(choice.name) else 0
  (purse, limit) = match choice.section {
    :ability => (0, Int(book.levels[@level - 1].max_rank))
    :skill => (1, Int(book.levels[@level - 1].max_rank))
    :talent => (2, 1)
    :gear | :background => (3, 1)
  }

  if rank == min(limit, choice.prices.size) or choice.prices[rank] > @left[purse] { return false }
  for need in choice.needs {
    match need {
      :level(level) => if @level < level { return false }
      :score(name, score) => if @score(book, name) < score { return false }
      :has(name) => if not @ranks.has(name) { return false }
    }
  }

  @ranks[choice.name] = rank + 1
  @left[purse] -= choice.prices[rank]
  @earn(choice.grants)
  for bonus in choice.bonuses {
    edit largest = @largest.get_or_insert((bonus.to, bonus.kind), 0)
    largest = max(largest, bonus.amount)
  }

  true
}

test "a review agrees with the model at every level" (seed: u64, count: u8) {
  book = rulebook_file.built_in()
  var rng = random.new(seed), hero = Hero.new(), made = List<(Int, Int)>()
  for _ in 1..book.levels.size { hero.add_level() }
  made.push((1, rng.below(6)))
  for _ in 0..Int(count) / 2 {
    // Half are abilities and skills, so that the harder needs are sometimes met.
    spread = if rng.below(2) == 0 { 11 } else { book.choices.size - 6 }
    made.push((1 + rng.below(book.levels.size), 6 + rng.below(spread)))
  }

  for (level, index) in made { hero.add_pick(Pick { level, choice: book.choices[index] }) }
  verdicts = review(book, hero)

  var model = Model {}, expected = List<Bool>()
  for rule in book.levels {
    model.level += 1
    model.earn(rule.grants)
    for (level, index) in made.sorted() {
      if level == model.level {
        expected.push(model.take_if_legal(book, book.choices[index].value))
      }
    }

    standing = standing_at(book, verdicts, model.level)
    for stat in book.stats {
      expect standing.number(stat).total == model.score(book, stat.name)
    }

    for purse, currency in Currency.all {
      expect standing.left(currency) == model.left[purse]
      expect standing.spent(currency) + model.left[purse] == model.earned[purse]
    }
  }

  expect verdicts.map(verdict => verdict.counts()) == expected
}
