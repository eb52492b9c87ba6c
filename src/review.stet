// Decides which of a hero's picks are legal, by replaying them in order from the start.
import ./hero { Hero }
import ./pick { Action, Coins, Outcome, Pick, Problem, Sale, Verdict }
import ./rulebook { Choice, Currency, Level, Need, Rulebook }
import ./standing { Standing, balance, is_kept }

pub fn is_met(need: Need, standing: Standing) -> Bool {
  match need {
    :level(least) => standing.level >= least
    :score(name, least) => standing.score(name) >= least
    :has(name) => standing.rank(name) > 0
  }
}

spec fn is_legal(standing: Standing, choice: Choice) -> Bool {
  next_rank = standing.rank(choice.name) + 1
  currency = choice.section.currency
  next_rank <= choice.prices.size
    and (not choice.section.has_ranks
      or next_rank <= standing.book.levels[standing.level - 1].max_rank)
    and choice.needs.all(need => is_met(need, standing))
    and standing.spent(currency) + choice.prices[next_rank - 1] <= standing.earned(currency)
}

// Whether this really is something that stands in the way of the choice.
spec fn is_true_of(problem: Problem, standing: Standing, choice: Choice) -> Bool {
  rank = standing.rank(choice.name)
  match problem {
    :top_rank => choice.section.has_ranks and rank >= choice.prices.size
    :already_taken => not choice.section.has_ranks and rank >= choice.prices.size
    :above_max_rank(most) => choice.section.has_ranks
      and most == standing.book.levels[standing.level - 1].max_rank
      and rank >= most
    :unmet(need, had) => choice.needs.has(need)
      and not is_met(need, standing)
      and if need is :score(name, _) { had == standing.score(name) } else { had is none }
    :cannot_afford(currency, price, left) => currency == choice.section.currency
      and choice.prices.get(rank) == price
      and left == balance(standing.book, standing.level, standing.history, currency)
      and left < price
    :already_sold | :not_owned => false
  }
}

// Says what happens if a hero with this standing takes the choice, or its next rank.
fn judge_choice(standing: Standing, choice: Choice) -> Outcome {
  claim (result is :paid(_)) == is_legal(standing, choice)
  claim if result is :paid(price) { price == choice.prices[standing.rank(choice.name)] }
  claim if result is :marked(problem) { is_true_of(problem, standing, choice) }

  rank = standing.rank(choice.name)
  price = choice.prices.get(rank)
    else return :marked(if choice.section.has_ranks { :top_rank } else { :already_taken })

  max_rank = standing.book.levels[standing.level - 1].max_rank
  if choice.section.has_ranks and rank >= max_rank { return :marked(:above_max_rank(max_rank)) }
  if choice.needs.first_where(need => not is_met(need, standing)) is some(need) {
    had: Int? = if need is :score(name, _) { standing.score(name) } else { none }
    return :marked(:unmet(need, had))
  }

  currency = choice.section.currency
  left = standing.left(currency)
  if price > left { return :marked(:cannot_afford(currency, price, left)) }
  :paid(price)
}

// A sale costs nothing. What it earns is its verdict's grant.
fn judge_sale(standing: Standing, item: Frozen<Choice>) -> Outcome {
  claim (result is :paid(_)) == standing.holdings().has(item)
  claim match result {
    :paid(price) => price == 0
    :marked(problem) => problem is :not_owned
      or (problem is :already_sold and any verdict in standing.history {
        verdict.pick.level == standing.level and verdict.sells(item.name)
      })
  }

  if standing.holdings().has(item) { return :paid(0) }
  is_repeat = standing.history.any(
    verdict => verdict.pick.level == standing.level and verdict.sells(item.name)
  )
  :marked(if is_repeat { :already_sold } else { :not_owned })
}

fn judge_expense(standing: Standing, coins: Coins) -> Outcome {
  // It's paid in full, or not at all.
  spec purse = balance(standing.book, standing.level, standing.history, :coin)
  claim (result is :paid(_)) == (coins <= purse)
  claim match result {
    :paid(price) => price == coins
    :marked(problem) =>
      problem is :cannot_afford(:coin, price, left) and price == coins and left == purse
  }

  left = standing.left(:coin)
  if coins > left { :marked(:cannot_afford(:coin, coins, left)) } else { :paid(coins) }
}

// Says what happens if a hero with this standing does this.
pub fn judge(standing: Standing, action: Action) -> Outcome {
  claim match action {
    :treasure(_) => result == :paid(0)
    :sale(Sale { item }) => result == judge_sale(standing, item)
    :choice(choice) => result == judge_choice(standing, choice)
    :expense(entry) => result == judge_expense(standing, entry.coins)
  }

  match action {
    :treasure(_) => :paid(0)
    :sale(Sale { item }) => judge_sale(standing, item)
    :choice(choice) => judge_choice(standing, choice)
    :expense(entry) => judge_expense(standing, entry.coins)
  }
}

// Returns a verdict for each of the hero's picks.
pub fn review(book: Rulebook, hero: Hero) -> List<Verdict> {
  // No pick is dropped, and each is judged at its own level by the verdicts before it.
  claim result.size == hero.picks.size
  claim every i, verdict in result { verdict.pick == hero.picks[i] }
  claim every i, verdict in result {
    verdict.outcome == judge(
      Standing { book, level: verdict.pick.level, history: result[..i] },
      verdict.pick.action,
    )
  }

  // What's claimed of `offer` needs this.
  claim is_in_level_order(result)

  // Each price was paid from points that the hero had by then.
  claim every i, verdict in result {
    every currency: Currency {
      verdict.cost(currency) == 0
        or verdict.cost(currency) <= balance(book, verdict.pick.level, result[..i], currency)
    }
  }

  // A choice was paid for at one of its prices, and each item that was sold was there to sell.
  claim every verdict in result {
    if verdict.outcome is :paid(price) and verdict.pick.action is :choice(choice) {
      choice.prices.has(price)
    }
  }

  claim every i, verdict in result {
    if verdict.counts() and verdict.pick.action is :sale(Sale { item }) {
      any bought in 0..i { is_kept(result[..i], bought, item) }
    }
  }

  var verdicts = List<Verdict>()
  for at, pick in hero.picks {
    invariant verdicts.size == at

    outcome = judge(Standing { book, level: pick.level, history: verdicts }, pick.action)
    verdicts.push(Verdict { pick, outcome })
  }

  verdicts
}

// The standing once all of a level's picks have been made.
pub fn standing_at(book: Rulebook, verdicts: [Verdict], level: Level) -> Standing {
  claim result.level == level and result.history == verdicts[..result.history.size]
  claim every verdict in result.history { verdict.pick.level <= level }
  claim if verdicts.get(result.history.size) is some(next) { next.pick.level > level }

  end = verdicts.find_where(verdict => verdict.pick.level > level) else verdicts.size
  Standing { book, level, history: verdicts[..end] }
}

// The standing that a new pick would be judged by.
pub fn standing_before(book: Rulebook, verdicts: [Verdict], pick: Pick) -> Standing {
  claim identical(result.book, book)
  claim result.level == pick.level and result.history == verdicts[..result.history.size]
  claim every verdict in result.history { not pick.comes_before(verdict.pick) }
  claim if verdicts.get(result.history.size) is some(next) { pick.comes_before(next.pick) }

  end = verdicts.find_where(verdict => pick.comes_before(verdict.pick)) else verdicts.size
  Standing { book, level: pick.level, history: verdicts[..end] }
}

spec fn is_in_level_order(verdicts: [Verdict]) -> Bool {
  every i, a in verdicts {
    every j, b in verdicts {
      if i < j { a.pick.level <= b.pick.level }
    }
  }
}

// Whether each pick from `first` to the end of the level could still be paid for, when its turn
// came, by a hero who had `price` fewer points.
spec fn can_spare(book: Rulebook, verdicts: [Verdict], first: Int, pick: Pick, price: Int) -> Bool {
  currency = pick.currency()
  every i, verdict in verdicts {
    if i >= first and verdict.pick.level <= pick.level {
      verdict.cost(currency) + price <= balance(book, pick.level, verdicts[..i], currency)
    }
  }
}

// Says whether the player may add this pick. It has to be legal, and can't use points that its own
// level has already spent. It may use those of a later level, whose picks are then marked.
pub fn offer(book: Rulebook, verdicts: [Verdict], pick: Pick) -> Outcome {
  spec place = standing_before(book, verdicts, pick)
  claim if is_in_level_order(verdicts) {
    (result is :paid(_))
      == (judge(place, pick.action) is :paid(price)
        and (pick.is_income() or can_spare(book, verdicts, place.history.size, pick, price)))
  }

  claim if result is :paid(_) { result == judge(place, pick.action) }

  // If the price is too high, the player is told the most that they could have paid.
  claim if is_in_level_order(verdicts)
      and result is :marked(:cannot_afford(currency, price, left)) {
    first = place.history.size
    in_purse = balance(book, pick.level, place.history, currency)
    currency == pick.currency()
      and left < price
      and left <= in_purse
      and can_spare(book, verdicts, first, pick, left)
      and (left == in_purse or not can_spare(book, verdicts, first, pick, left + 1))
  }

  before = standing_before(book, verdicts, pick)
  outcome = judge(before, pick.action)
  if pick.is_income() { return outcome }
  price = match outcome {
    :paid(asked) | :marked(:cannot_afford(_, asked, _)) => asked
    else => return outcome
  }

  currency = pick.currency()
  var left = before.left(currency), spare = left
  for at in before.history.size..verdicts.size {
    invariant left == balance(book, pick.level, verdicts[..at], currency)
    invariant spare <= balance(book, pick.level, before.history, currency)
    invariant can_spare(book, verdicts[..at], before.history.size, pick, spare)
    invariant spare == balance(book, pick.level, before.history, currency)
      or not can_spare(book, verdicts[..at], before.history.size, pick, spare + 1)

    verdict = verdicts[at]
    if verdict.pick.level > pick.level { break }
    left -= verdict.cost(currency)
    spare = min(spare, left)
    left += verdict.grant(currency)
  }

  if price > spare { :marked(:cannot_afford(currency, price, spare)) } else { outcome }
}
