// What a hero has at one moment of their career: ranks, numbers and points.
import ./number { Number }
import ./pick { Verdict }
import ./rulebook { Currency, Level, Rulebook, Stat }

// `history` has the verdicts up to that moment and no others, so nothing here can see a later gain.
pub data Standing { book: read Rulebook, level: Level, history: [Verdict] }

// How many times the named choice has been taken and counts.
pub fn Standing.rank(self, name: Str) -> Size {
  @history.count(verdict => verdict.counts() and verdict.pick.choice.name == name)
}

pub fn Standing.number(self, stat: Stat) -> Number {
  var number = Number.new()
  if stat.base > 0 { number.add("Base", stat.base) }
  if stat.per_level > 0 { number.add("Level", @level * stat.per_level) }

  for name in stat.adds {
    // An ability adds no others, so its ranks and bonuses are all of its score.
    var ability = Number.new()
    @add_gains(edit ability, name)
    number.add(name, ability.total)
  }

  @add_gains(edit number, stat.name)
  number
}

fn Standing.add_gains(self, edit number: Number, name: Str) {
  ranks = @rank(name)
  if ranks > 0 { number.add("Ranks", ranks) }
  for verdict in @history {
    if not verdict.counts() { continue }
    for bonus in verdict.pick.choice.bonuses {
      if bonus.to == name {
        number.add_bonus(verdict.pick.choice.name, bonus.amount, bonus.kind)
      }
    }
  }
}

pub fn Standing.score(self, name: Str) -> Int {
  stat = @book.stat(name) else panic("a rulebook's names are checked as it's read")
  @number(stat).total
}

pub fn Standing.earned(self, currency: Currency) -> Int {
  from_levels = @book.levels.first_items(@level).sum(rule => Int(rule.grants.of(currency)))
  from_levels + @history.sum(verdict => Int(verdict.grant(currency)))
}

pub fn Standing.spent(self, currency: Currency) -> Int {
  @history.sum(verdict => Int(verdict.cost(currency)))
}

spec fn from_levels(book: Rulebook, level: Int, currency: Currency) -> Int {
  book.levels[..level.clamp(0, book.levels.size)].sum(rule => Int(rule.grants.of(currency)))
}

// The points left after this history, for proofs.
pub spec fn balance(book: Rulebook, level: Int, history: [Verdict], currency: Currency) -> Int {
  from_levels(book, level, currency)
    + history.sum(verdict => Int(verdict.grant(currency)))
    - history.sum(verdict => Int(verdict.cost(currency)))
}

pub fn Standing.left(self, currency: Currency) -> Int {
  claim @spent(currency) + result == @earned(currency)
  claim result == balance(@book, @level, @history, currency)

  @earned(currency) - @spent(currency)
}

// The points left, with a part for everything that was earned or paid.
pub fn Standing.ledger(self, currency: Currency) -> Number {
  claim result.total == @left(currency)

  var ledger = Number.new()
  reached = @book.levels.first_items(@level)
  for index, rule in reached {
    invariant ledger.total == reached[..index].sum(each => Int(each.grants.of(currency)))

    grant = rule.grants.of(currency)
    if grant > 0 { ledger.add("Reaching level {index + 1}", grant) }
  }

  spec from_levels = ledger.total
  for index, verdict in @history {
    invariant ledger.total
      == from_levels
        + @history[..index].sum(each => Int(each.grant(currency)))
        - @history[..index].sum(each => Int(each.cost(currency)))

    source = "{verdict.pick.choice.name}, level {verdict.pick.level}"
    if verdict.grant(currency) > 0 { ledger.add(source, verdict.grant(currency)) }
    if verdict.cost(currency) > 0 { ledger.add(source, 0 - Int(verdict.cost(currency))) }
  }

  ledger
}
