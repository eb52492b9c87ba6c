// A choice that the player has made, and what the rules say of it.
import ./rulebook { Amount, Choice, Currency, Level, Need }

pub data Pick { level: Level, choice: Frozen<Choice> }

// Picks are checked level by level, and within a level in the rulebook's order.
pub fn Pick.comes_before(self, other: Pick) -> Bool {
  @level < other.level or (@level == other.level and @choice.position < other.choice.position)
}

// Why a pick isn't legal.
pub type Problem =
  | no_more_ranks
  | above_max_rank(Amount)
  | unmet(need: Need, had: Int?)  // `had` is the hero's score, if that's what was needed.
  | cannot_afford(currency: Currency, price: Amount, left: Int)

pub type Outcome = paid(Amount) | marked(Problem)

pub data Verdict { pick: Pick, outcome: Outcome }

// A pick that's marked gives nothing and costs nothing.
pub fn Verdict.counts(self) -> Bool { @outcome is :paid(_) }

pub fn Verdict.cost(self, currency: Currency) -> Amount {
  if @outcome is :paid(price) and @pick.choice.section.currency == currency { price } else { 0 }
}

pub fn Verdict.grant(self, currency: Currency) -> Amount {
  if @counts() { @pick.choice.grants.of(currency) } else { 0 }
}
