// The words that the screen and the sheet share.
import ./hero { Hero }
import ./pick { Pick, Problem }
import ./rulebook { Choice, Currency, Need }

pub fn signed(amount: Int) -> Text {
  if amount < 0 { "{amount}" } else { "+{amount}" }
}

// Returns words such as "+10 coins" or "-1 coin".
pub fn coins(change: Int) -> Text {
  "{if change < 0 { "-" } else { "+" }}{Currency.coin.quantity(change.abs())}"
}

pub fn need(wanted: Need) -> Text {
  match wanted {
    :level(least) => "level {least}"
    :score(name, least) => "{name} {least}"
    :has(name) => name
  }
}

pub fn problem(found: Problem) -> Text {
  match found {
    :top_rank => "has no more ranks"
    :already_taken | :already_sold => "is already taken"
    :above_max_rank(most) => "stops at rank {most} at this level"
    :unmet(wanted, _) => "needs {need(wanted)}"
    :cannot_afford(currency, price, left) => {
      "costs {currency.quantity(price)}, with {left.with_commas()} left"
    }
    :not_owned => "sells an item that isn't owned"
  }
}

// A mark for a score ends with what the hero had, since the number beside the page may be higher.
pub fn had(found: Problem) -> Text {
  if found is :unmet(_, some(score)) { ", had {score}" } else { "" }
}

// The words that explain a mark.
pub data Mark {
  part: Text?,   // What's marked, if it's only a part of the choice, and the rest may still count.
  reason: Text,  // This follows "it".
}

pub fn mark(found: Problem, pick: Pick) -> Mark {
  reason = problem(found) + had(found)
  if found is :already_taken | :already_sold { return Mark { part: "A repeat", reason } }
  Mark { part: if pick.has_ranks() { "A rank" } else { none }, reason }
}

// Lists a choice's bonuses and the points that it grants.
pub fn effects(choice: Choice, shows_kinds: Bool = true, shows_units: Bool = true) -> List<Text> {
  var listed = choice.bonuses.map(bonus => {
    if shows_kinds {
      "+{bonus.amount} {bonus.to} ({bonus.kind})"
    } else {
      "+{bonus.amount} {bonus.to}"
    }
  })

  for currency in Currency.all {
    grant = choice.grants.of(currency)
    if grant == 0 { continue }
    is_whole = shows_units or currency is :coin
    listed.push(if is_whole { "+{currency.quantity(grant)}" } else { "+{grant} {currency.name}" })
  }

  listed
}

pub fn name(hero: Hero) -> Text { hero.name else "A nameless hero" }

pub fn career(hero: Hero) -> Text {
  background = hero.background() else return "level {hero.level}"
  "level {hero.level} {background.name()}"
}
