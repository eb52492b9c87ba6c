// What a hero has at one moment of their career: ranks, numbers and points.
import ./number { Number, Part }
import ./pick { Sale, Verdict }
import ./rulebook { Bonus, Choice, Currency, Level, Points, Rulebook, Stat }

// `history` has the verdicts up to that moment and no others, so nothing here can see a later gain.
pub data Standing { book: read Rulebook, level: Level, history: [Verdict] }

// Whether no sale of this item counts after the pick at this index.
pub spec fn is_unsold(history: [Verdict], index: Int, name: Str) -> Bool {
  every later, verdict in history { later <= index or not verdict.sells(name) }
}

// Whether the pick at this index took the choice, counts, and hasn't been sold since.
pub spec fn is_kept(history: [Verdict], index: Int, choice: Frozen<Choice>) -> Bool {
  0 <= index < history.size
    and history[index].counts()
    and history[index].pick.action == :choice(choice)
    and is_unsold(history, index, choice.name)
}

// How many times the named choice has been taken and counts, since it was last sold.
pub fn Standing.rank(self, name: Str) -> Size {
  claim (result > 0)
    == any index, verdict in @history { verdict.takes(name) and is_unsold(@history, index, name) }

  first = @history.find_last_where(verdict => verdict.sells(name)).map(sale => sale + 1) else 0
  @history[first..].count(verdict => verdict.takes(name))
}

// The choices that the hero has, once for each rank, in the order in which they were taken.
pub fn Standing.holdings(self) -> List<Frozen<Choice>> {
  claim every index, verdict in @history {
    if verdict.pick.action is :choice(choice) and is_kept(@history, index, choice) {
      result.has(choice)
    }
  }

  claim every choice in result {
    any index in 0..@history.size { is_kept(@history, index, choice) }
  }

  var held = List<Frozen<Choice>>()
  for at, verdict in @history {
    invariant every index, done in @history[..at] {
      if done.pick.action is :choice(choice) and is_kept(@history[..at], index, choice) {
        held.has(choice)
      }
    }

    invariant every choice in held {
      any index in 0..at { is_kept(@history[..at], index, choice) }
    }

    if not verdict.counts() { continue }
    match verdict.pick.action {
      :sale(Sale { item }) => held.retain(choice => choice.name != item.name)
      :choice(choice) => held.push(choice)
      :treasure(_) | :expense(_) => {}
    }
  }

  held
}

// What the parts that aren't bonuses add up to.
spec fn plain_total(parts: [Part]) -> Int {
  parts.sum(part => if part.kind is none { part.amount } else { 0 })
}

spec fn is_part_for(part: Part, choice: Choice, bonus: Bonus) -> Bool {
  part.source == choice.name and part.amount == bonus.amount and part.kind == bonus.kind
}

// Every bonus to `name` from a choice that's held is one of the parts.
spec fn has_every_bonus(parts: [Part], held: [Frozen<Choice>], name: Str) -> Bool {
  every choice in held {
    every bonus in choice.bonuses {
      if bonus.to == name {
        any part in parts { is_part_for(part, choice, bonus) }
      }
    }
  }
}

// Every bonus among the parts is one to `name`, from a choice that's held.
spec fn has_no_other_bonus(parts: [Part], held: [Frozen<Choice>], name: Str) -> Bool {
  every part in parts {
    part.kind is none or any choice in held {
      any bonus in choice.bonuses { bonus.to == name and is_part_for(part, choice, bonus) }
    }
  }
}

pub fn Standing.number(self, stat: Stat) -> Number {
  claim has_every_bonus(result.parts, @holdings(), stat.name)
  claim has_no_other_bonus(result.parts, @holdings(), stat.name)
  claim plain_total(result.parts)
    == stat.base
      + @level * stat.per_level
      + stat.adds.map(name => @ability_score(name)).sum()
      + @rank(stat.name)

  var number = Number.new()
  if stat.base > 0 { number.add("Base", stat.base) }
  if stat.per_level > 0 { number.add("From levels", @level * stat.per_level) }

  scores = stat.adds.map(name => @ability_score(name))
  for at, name in stat.adds {
    invariant every part in number.parts { part.kind is none }
    invariant plain_total(number.parts) == stat.base + @level * stat.per_level + scores[..at].sum()

    number.add(name, scores[at])
  }

  @add_gains(edit number, stat.name)
  number
}

// An ability adds no others, so its ranks and bonuses are all of its score.
fn Standing.ability_score(self, name: Str) -> Int {
  claim result == @gains(name).total

  @gains(name).total
}

fn Standing.gains(self, name: Str) -> Number {
  claim has_every_bonus(result.parts, @holdings(), name)
  claim has_no_other_bonus(result.parts, @holdings(), name)
  claim plain_total(result.parts) == @rank(name)

  var ability = Number.new()
  @add_gains(edit ability, name)
  ability
}

fn Standing.add_gains(self, edit number: Number, name: Str) {
  proved require every part in number.parts { part.kind is none }
  claim has_every_bonus(number.parts, @holdings(), name)
  claim has_no_other_bonus(number.parts, @holdings(), name)
  claim plain_total(number.parts) == plain_total(old number.parts) + @rank(name)

  ranks = @rank(name)
  if ranks > 0 { number.add("Ranks", ranks) }
  held = @holdings()
  for choice in held {
    for bonus in choice.bonuses {
      invariant plain_total(number.parts) == plain_total(old number.parts) + ranks

      if bonus.to == name { number.add_bonus(choice.name, bonus.amount, bonus.kind) }
    }
  }
}

// Whether the item gives only bonuses, and another choice's counts in place of each. This is asked
// for each row, so it doesn't work out whole numbers.
pub fn Standing.makes_redundant(self, item: Choice) -> Bool {
  if item.section is not :gear or item.grants != Points {} or item.bonuses.is_empty() {
    return false
  }

  // The earlier bonus wins a tie, and an item that isn't held yet is taken to come last.
  held = @holdings()
  place = held.find_where(choice => choice.name == item.name) else held.size
  (earlier, later) = (held[..place], held[min(place + 1, held.size)..])
  item.bonuses.all(
    bonus => has_rival(earlier, bonus, bonus.amount) or has_rival(later, bonus, bonus.amount + 1)
  )
}

fn has_rival(choices: [Frozen<Choice>], bonus: Bonus, least: Int) -> Bool {
  choices.any(choice => choice.bonuses.any(other => {
    other.amount >= least and other.to == bonus.to and other.kind == bonus.kind
  }))
}

pub fn Standing.score(self, name: Str) -> Int {
  stat = @book.stat(name) else panic("a rulebook's names are checked as it's read")
  @number(stat).total
}

pub fn Standing.earned(self, currency: Currency) -> Int {
  from_levels = @book.levels.first_items(@level).sum(rule => Int(rule.grants.of(currency)))
  from_levels + @history.sum(verdict => Int(verdict.grant(currency)))
}

pub fn Standing.spent(self, currency: Currency) -> Int {
  @history.sum(verdict => Int(verdict.cost(currency)))
}

spec fn from_levels(book: Rulebook, level: Int, currency: Currency) -> Int {
  book.levels[..level.clamp(0, book.levels.size)].sum(rule => Int(rule.grants.of(currency)))
}

// The points left after this history, for proofs.
pub spec fn balance(book: Rulebook, level: Int, history: [Verdict], currency: Currency) -> Int {
  from_levels(book, level, currency)
    + history.sum(verdict => Int(verdict.grant(currency)))
    - history.sum(verdict => Int(verdict.cost(currency)))
}

pub fn Standing.left(self, currency: Currency) -> Int {
  claim @spent(currency) + result == @earned(currency)
  claim result == balance(@book, @level, @history, currency)

  @earned(currency) - @spent(currency)
}

// The points left, with a part for everything that was earned or paid.
pub fn Standing.ledger(self, currency: Currency) -> Number {
  claim result.total == @left(currency)

  var ledger = Number.new()
  reached = @book.levels.first_items(@level)
  for index, rule in reached {
    invariant ledger.total == reached[..index].sum(each => Int(each.grants.of(currency)))

    grant = rule.grants.of(currency)
    if grant > 0 { ledger.add("Reaching level {index + 1}", grant) }
  }

  spec from_levels = ledger.total
  var granted = 0, paid = 0
  for index, verdict in @history {
    invariant granted >= 0 and paid >= 0
    invariant index < @history.size or (granted == 0 and paid == 0)
    invariant ledger.total + granted - paid
      == from_levels
        + @history[..index].sum(each => Int(each.grant(currency)))
        - @history[..index].sum(each => Int(each.cost(currency)))

    granted += verdict.grant(currency)
    paid += verdict.cost(currency)

    // A choice's ranks at one level share a part.
    if @history.get(index + 1) is some(next) and next.pick == verdict.pick { continue }
    source = "{verdict.pick.name()}, level {verdict.pick.level}"

    // A sale is listed even if it earned nothing.
    is_sale = currency is :coin and verdict.counts() and verdict.pick.action is :sale(_)
    if granted > 0 or is_sale { ledger.add(source, granted) }
    if paid > 0 { ledger.add(source, 0 - paid) }
    (granted, paid) = (0, 0)
  }

  ledger
}
