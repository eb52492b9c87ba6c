// Compares a review with a plain model that's written from the spec, and keeps running totals.
import random
import ./hero { Hero }
import ./page { Page }
import ./pick { Pick, Sale }
import ./review { offer, review, standing_at }
import ./rulebook { Bonus, Choice, Currency, Points, Rulebook }
import ./rulebook_file
import ./samples { all_rows, random_book, random_entry, random_hero }

// A pick's level, its part of that level, and its turn within the part.
type Place = (Int, Int, Int)

fn place_of(pick: Pick) -> Place {
  match pick.action {
    :treasure(entry) => (pick.level, 1, entry.serial)
    :sale(Sale { item }) => (pick.level, 2, item.position)
    :choice(choice) => (pick.level, 3, choice.position)
    :expense(entry) => (pick.level, 4, entry.serial)
  }
}

// A pick that counted, and what was in its purse just after it was paid for.
data Payment { place: Place, purse: Int, price: Int, remainder: Int }

type Model {
  level: Int = 0,
  ranks: Map<Text, Int> = Map(),
  bonuses: Map<Text, List<Bonus>> = Map(),  // by the choice that gives them
  prices_paid: Map<Text, Int> = Map(),
  earned: [Int; 4] = [0; 4],
  left: [Int; 4] = [0; 4],
  payments: List<Payment> = [],
}

fn Model.earn(edit self, points: Points) {
  for purse, amount in [points.ability, points.skill, points.talent, points.coin] {
    @earned[purse] += amount
    @left[purse] += amount
  }
}

fn Model.score(self, book: Rulebook, name: Str) -> Int {
  var largest = Map<Text, Int>()
  for bonus in @bonuses.values().flat_map(given => given) {
    if bonus.to == name {
      largest[bonus.kind] = max(largest.get(bonus.kind) else 0, bonus.amount)
    }
  }

  var total = (@ranks.get(name) else 0) + largest.values().sum()
  for stat in book.stats {
    if stat.name != name { continue }
    total += stat.base + stat.per_level * @level
    for ability in stat.adds { total += @score(book, ability) }
  }

  total
}

fn Model.pay(edit self, place: Place, purse: Int, price: Int) {
  @left[purse] -= price
  @payments.push(Payment { place, purse, price, remainder: @left[purse] })
}

fn Model.do_if_legal(edit self, book: Rulebook, pick: Pick) -> Bool {
  match pick.action {
    :treasure(entry) => {
      @pay(place_of(pick), 3, 0)
      @earn(Points { coin: entry.coins })
    }
    :sale(Sale { item }) => {
      _ = @ranks.swap_remove(item.name) else return false
      _ = @bonuses.swap_remove(item.name)
      @pay(place_of(pick), 3, 0)
      @earn(Points { coin: (@prices_paid.get(item.name) else panic("it was bought")) / 2 })
    }
    :choice(choice) => return @take_if_legal(book, choice.value, place_of(pick))
    :expense(entry) => {
      if entry.coins > @left[3] { return false }
      @pay(place_of(pick), 3, entry.coins)
    }
  }

  true
}

fn Model.take_if_legal(edit self, book: Rulebook, choice: Choice, place: Place) -> Bool {
  rank = @ranks.get(choice.name) else 0
  (purse, limit) = match choice.section {
    :ability => (0, Int(book.levels[@level - 1].max_rank))
    :skill => (1, Int(book.levels[@level - 1].max_rank))
    :talent => (2, 1)
    :gear | :background => (3, 1)
  }

  if rank >= min(limit, choice.prices.size) or choice.prices[rank] > @left[purse] { return false }
  for need in choice.needs {
    match need {
      :level(level) => if @level < level { return false }
      :score(name, score) => if @score(book, name) < score { return false }
      :has(name) => if not @ranks.has(name) { return false }
    }
  }

  @ranks[choice.name] = rank + 1
  @pay(place, purse, choice.prices[rank])
  @earn(choice.grants)
  @bonuses[choice.name] = choice.bonuses
  @prices_paid[choice.name] = choice.prices[rank]
  true
}

// `made` has the hero's picks, in any order.
fn expect_agreement(book: Rulebook, hero: Hero, made: [Pick]) {
  verdicts = review(book, hero)
  var model = Model {}, expected = List<Bool>()
  for rule in book.levels {
    model.level += 1
    model.earn(rule.grants)
    for pick in made.sorted_by(place_of) {
      if pick.level == model.level { expected.push(model.do_if_legal(book, pick)) }
    }

    standing = standing_at(book, verdicts, model.level)
    for stat in book.stats {
      expect standing.number(stat).total == model.score(book, stat.name)
    }

    for purse, currency in Currency.all {
      expect standing.left(currency) == model.left[purse]
      expect standing.spent(currency) + model.left[purse] == model.earned[purse]
    }
  }

  expect verdicts.map(verdict => verdict.counts()) == expected
}

test "a review agrees with the model at every level" (seed: u64, count: u8) {
  book = rulebook_file.built_in()
  var rng = random.new(seed), hero = Hero.new(), made = List<(Int, Int)>()
  for _ in 1..book.levels.size { hero.add_level() }
  made.push((1, rng.below(6)))
  for _ in 0..Int(count) / 2 {
    // Half are abilities and skills, so that the harder needs are sometimes met.
    spread = if rng.below(2) == 0 { 11 } else { book.choices.size - 6 }
    made.push((1 + rng.below(book.levels.size), 6 + rng.below(spread)))
  }

  picks = made.map(((level, index)) => Pick { level, action: :choice(book.choices[index]) })
  for pick in picks { hero.add_pick(pick) }
  expect_agreement(book, hero, picks)
}

test "a review agrees with the model for any rulebook" (seed: u64) {
  var rng = random.new(seed)
  book = random_book(edit rng)
  hero = random_hero(edit rng, book)
  expect_agreement(book, hero, hero.picks)
}

// The model once it has reached the place's level, and tried the picks up to that place.
fn replayed(book: Rulebook, hero: Hero, last: Place) -> Model {
  var model = Model {}
  for rule in book.levels[..last.0] {
    model.level += 1
    model.earn(rule.grants)
    for pick in hero.picks.sorted_by(place_of) {
      if pick.level == model.level and place_of(pick) <= last { _ = model.do_if_legal(book, pick) }
    }
  }

  model
}

// A new pick has to be legal in its place, and each later payment that its level makes from the
// same purse has to leave enough for it.
fn offered_price(book: Rulebook, hero: Hero, pick: Pick) -> Int? {
  var model = replayed(book, hero, place_of(pick))
  if not model.do_if_legal(book, pick) { return none }
  new = try model.payments.last()
  for other in replayed(book, hero, (pick.level, 5, 0)).payments {
    is_below = other.place > new.place
    if is_below and other.purse == new.purse and other.remainder < new.price { return none }
  }

  new.price
}

// Every row that can be taken, and a new entry at each level.
fn candidates(edit rng: random.Rng, book: Rulebook, hero: Hero) -> List<Pick> {
  var all = all_rows(book, hero).filter(pick => not pick.is_entry())
  for level in 1..=hero.level { all.push(random_entry(edit rng, hero, level)) }
  all
}

test "every row of every page is offered as the model says, for any rulebook" (seed: u64) {
  var rng = random.new(seed)
  book = random_book(edit rng)
  hero = random_hero(edit rng, book)
  verdicts = review(book, hero)
  for pick in candidates(edit rng, book, hero) {
    price: Int? = if offer(book, verdicts, pick) is :paid(amount) { amount } else { none }
    expect price == offered_price(book, hero, pick)
  }
}

test "a page has its entries, its sales and the sale of all that's owned, in order" (seed: u64) {
  var rng = random.new(seed)
  book = random_book(edit rng)
  hero = random_hero(edit rng, book)
  for level in 2..=hero.level {
    before = replayed(book, hero, (level - 1, 5, 0))
    var expected =
      hero.picks.filter(pick => pick.level == level and pick.action is not :choice(_)).map(place_of)
    for choice in book.choices {
      grants_nothing = Currency.all.all(currency => choice.grants.of(currency) == 0)
      if choice.section is :gear and before.ranks.has(choice.name) and grants_nothing {
        expected.push((level, 2, choice.position))
      }

      if choice.section is not :background { expected.push((level, 3, choice.position)) }
    }

    expect Page.later_level(level).rows(book, review(book, hero)).map(place_of)
      == Set.of(expected).keys().sorted()
  }
}

test "a refusal never says that more is left than the level has, for any rulebook" (seed: u64) {
  var rng = random.new(seed)
  book = random_book(edit rng)
  hero = random_hero(edit rng, book)
  verdicts = review(book, hero)
  for pick in candidates(edit rng, book, hero) {
    if offer(book, verdicts, pick) is :marked(:cannot_afford(currency, _, left)) {
      expect 0 <= left <= standing_at(book, verdicts, pick.level).left(currency)
    }
  }
}
