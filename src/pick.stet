// Something that the player has done at a level, and what the rules say of it.
import ./rulebook { Amount, Choice, Currency, Level, Need }

pub type Action = choice(Frozen<Choice>)

pub data Pick { level: Level, action: Action }

// Picks are checked level by level, and within a level in the rulebook's order.
pub fn Pick.comes_before(self, other: Pick) -> Bool {
  @level < other.level or (@level == other.level and @action.turn() < other.action.turn())
}

fn Action.turn(self) -> Size {
  match self {
    :choice(choice) => choice.position
  }
}

pub fn Pick.name(self) -> Text {
  match @action {
    :choice(choice) => choice.name
  }
}

pub fn Pick.section_title(self) -> Str {
  match @action {
    :choice(choice) => choice.section.title
  }
}

pub fn Pick.currency(self) -> Currency {
  match @action {
    :choice(choice) => choice.section.currency
  }
}

pub fn Pick.is_background(self) -> Bool {
  @action is :choice(choice) and choice.section is :background
}

pub fn Pick.has_ranks(self) -> Bool { @action is :choice(choice) and choice.section.has_ranks }

// Why a pick isn't legal.
pub type Problem =
  | no_more_ranks
  | above_max_rank(Amount)
  | unmet(need: Need, had: Int?)  // `had` is the hero's score, if that's what was needed.
  | cannot_afford(currency: Currency, price: Amount, left: Int)

pub type Outcome = paid(Amount) | marked(Problem)

pub data Verdict { pick: Pick, outcome: Outcome }

// A pick that's marked gives nothing and costs nothing.
pub fn Verdict.counts(self) -> Bool { @outcome is :paid(_) }

pub fn Verdict.cost(self, currency: Currency) -> Amount {
  if @outcome is :paid(price) and @pick.currency() == currency { price } else { 0 }
}

pub fn Verdict.grant(self, currency: Currency) -> Amount {
  if not @counts() { return 0 }
  match @pick.action {
    :choice(choice) => choice.grants.of(currency)
  }
}

pub fn Verdict.takes(self, name: Str) -> Bool {
  @counts() and @pick.action is :choice(choice) and choice.name == name
}
