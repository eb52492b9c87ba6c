// Compares a review with a plain model that's written from the spec, and keeps running totals.
import random
import ./hero { Hero }
import ./page { pages }
import ./pick { Pick }
import ./review { offer, review, standing_at }
import ./rulebook { Choice, Currency, Points, Rulebook }
import ./rulebook_file
import ./samples { random_book, random_hero }

// A choice that counted, and what was in its purse just after it was paid for.
data Payment { level: Int, position: Int, purse: Int, price: Int, remainder: Int }

type Model {
  level: Int = 0,
  ranks: Map<Text, Int> = Map(),
  largest: Map<(Text, Text), Int> = Map(),  // by stat and kind
  earned: [Int; 4] = [0; 4],
  left: [Int; 4] = [0; 4],
  payments: List<Payment> = [],
}

fn Model.earn(edit self, points: Points) {
  for purse, amount in [points.ability, points.skill, points.talent, points.coin] {
    @earned[purse] += amount
    @left[purse] += amount
  }
}

fn Model.score(self, book: Rulebook, name: Str) -> Int {
  var total = @ranks.get(name) else 0
  for (stat, _), amount in @largest {
    if stat == name { total += amount }
  }

  for stat in book.stats {
    if stat.name != name { continue }
    total += stat.base + stat.per_level * @level
    for ability in stat.adds { total += @score(book, ability) }
  }

  total
}

fn Model.take_if_legal(edit self, book: Rulebook, choice: Choice) -> Bool {
  rank = @ranks.get(choice.name) else 0
  (purse, limit) = match choice.section {
    :ability => (0, Int(book.levels[@level - 1].max_rank))
    :skill => (1, Int(book.levels[@level - 1].max_rank))
    :talent => (2, 1)
    :gear | :background => (3, 1)
  }

  if rank >= min(limit, choice.prices.size) or choice.prices[rank] > @left[purse] { return false }
  for need in choice.needs {
    match need {
      :level(level) => if @level < level { return false }
      :score(name, score) => if @score(book, name) < score { return false }
      :has(name) => if not @ranks.has(name) { return false }
    }
  }

  @ranks[choice.name] = rank + 1
  @left[purse] -= choice.prices[rank]
  @payments.push(Payment {
    level: @level,
    position: choice.position,
    purse,
    price: choice.prices[rank],
    remainder: @left[purse],
  })

  @earn(choice.grants)
  for bonus in choice.bonuses {
    edit largest = @largest.get_or_insert((bonus.to, bonus.kind), 0)
    largest = max(largest, bonus.amount)
  }

  true
}

// `made` has the level and the position of each of the hero's picks, in any order.
fn expect_agreement(book: Rulebook, hero: Hero, made: [(Int, Int)]) {
  verdicts = review(book, hero)
  var model = Model {}, expected = List<Bool>()
  for rule in book.levels {
    model.level += 1
    model.earn(rule.grants)
    for (level, index) in made.sorted() {
      if level == model.level {
        expected.push(model.take_if_legal(book, book.choices[index].value))
      }
    }

    standing = standing_at(book, verdicts, model.level)
    for stat in book.stats {
      expect standing.number(stat).total == model.score(book, stat.name)
    }

    for purse, currency in Currency.all {
      expect standing.left(currency) == model.left[purse]
      expect standing.spent(currency) + model.left[purse] == model.earned[purse]
    }
  }

  expect verdicts.map(verdict => verdict.counts()) == expected
}

test "a review agrees with the model at every level" (seed: u64, count: u8) {
  book = rulebook_file.built_in()
  var rng = random.new(seed), hero = Hero.new(), made = List<(Int, Int)>()
  for _ in 1..book.levels.size { hero.add_level() }
  made.push((1, rng.below(6)))
  for _ in 0..Int(count) / 2 {
    // Half are abilities and skills, so that the harder needs are sometimes met.
    spread = if rng.below(2) == 0 { 11 } else { book.choices.size - 6 }
    made.push((1 + rng.below(book.levels.size), 6 + rng.below(spread)))
  }

  for (level, index) in made {
    hero.add_pick(Pick { level, action: :choice(book.choices[index]) })
  }

  expect_agreement(book, hero, made)
}

fn position_of(pick: Pick) -> Int {
  match pick.action {
    :choice(choice) => choice.position
  }
}

fn places(hero: Hero) -> List<(Int, Int)> {
  hero.picks.map(pick => (Int(pick.level), position_of(pick)))
}

test "a review agrees with the model for any rulebook" (seed: u64) {
  var rng = random.new(seed)
  book = random_book(edit rng)
  hero = random_hero(edit rng, book)
  expect_agreement(book, hero, places(hero))
}

// The model once it has reached the level, and tried the picks up to this position in it.
fn replayed(book: Rulebook, hero: Hero, level: Int, position: Int) -> Model {
  var model = Model {}
  for rule in book.levels[..level] {
    model.level += 1
    model.earn(rule.grants)
    for place in places(hero).sorted() {
      if place.0 == model.level and place <= (level, position) {
        _ = model.take_if_legal(book, book.choices[place.1].value)
      }
    }
  }

  model
}

// A new pick has to be legal in its place, and each later payment that its level makes from the
// same purse has to leave enough for it.
fn offered_price(book: Rulebook, hero: Hero, pick: Pick) -> Int? {
  var model = replayed(book, hero, pick.level, position_of(pick))
  if not model.take_if_legal(book, book.choices[position_of(pick)].value) { return none }
  new = try model.payments.last()
  for other in replayed(book, hero, pick.level, book.choices.size).payments {
    is_below = other.level == new.level and other.position > new.position
    if is_below and other.purse == new.purse and other.remainder < new.price { return none }
  }

  new.price
}

test "every row of every page is offered as the model says, for any rulebook" (seed: u64) {
  var rng = random.new(seed)
  book = random_book(edit rng)
  hero = random_hero(edit rng, book)
  verdicts = review(book, hero)
  for pick in pages(hero.level).flat_map(page => page.rows(book)) {
    price: Int? = if offer(book, verdicts, pick) is :paid(amount) { amount } else { none }
    expect price == offered_price(book, hero, pick)
  }
}

test "a refusal never says that more is left than the level has, for any rulebook" (seed: u64) {
  var rng = random.new(seed)
  book = random_book(edit rng)
  hero = random_hero(edit rng, book)
  verdicts = review(book, hero)
  for pick in pages(hero.level).flat_map(page => page.rows(book)) {
    if offer(book, verdicts, pick) is :marked(:cannot_afford(currency, _, left)) {
      expect 0 <= left <= standing_at(book, verdicts, pick.level).left(currency)
    }
  }
}
