// Something that the player has done at a level, and what the rules say of it.
import ./rulebook { Amount, Choice, Currency, Level, Line, Need }

pub type Coins = Int where 1 <= it <= 1_000_000

// Treasure or an expense. The serial rises in the order made, and tells equal entries apart.
pub data Entry { coins: Coins, note: Line, serial: Size }

pub data Sale { item: Frozen<Choice> } where item.can_be_sold()

pub fn Sale.coins(self) -> Amount { @item.prices[0] / 2 }

pub type Action = treasure(Entry) | sale(Sale) | choice(Frozen<Choice>) | expense(Entry)

pub table EntryKind | noun: Str {
  treasure          | "treasure"
  expense           | "an expense"
}

pub fn EntryKind.action(self, take entry: Entry) -> Action {
  match self {
    :treasure => :treasure(entry)
    :expense => :expense(entry)
  }
}

pub data Pick { level: Level, action: Action }

// Picks are checked level by level, and within a level each in its turn.
pub fn Pick.comes_before(self, other: Pick) -> Bool {
  @level < other.level or (@level == other.level and @action.turn() < other.action.turn())
}

fn Action.turn(self) -> (Int, Int) {
  match self {
    :treasure(entry) => (0, entry.serial)
    :sale(Sale { item }) => (1, item.position)
    :choice(choice) => (2, choice.position)
    :expense(entry) => (3, entry.serial)
  }
}

pub fn Pick.name(self) -> Text {
  match @action {
    :treasure(entry) => "Treasure \"{entry.note}\""
    :sale(Sale { item }) => "Sale of {item.name}"
    :choice(choice) => choice.name
    :expense(entry) => "Expense \"{entry.note}\""
  }
}

pub fn Pick.section_title(self) -> Str {
  match @action {
    :treasure(_) => "Treasure"
    :sale(_) => "Sales"
    :choice(choice) => choice.section.title
    :expense(_) => "Expenses"
  }
}

pub fn Pick.currency(self) -> Currency {
  if @action is :choice(choice) { choice.section.currency } else { :coin }
}

pub fn Pick.is_income(self) -> Bool { @action is :treasure(_) | :sale(_) }

pub fn Pick.is_entry(self) -> Bool { @action is :treasure(_) | :expense(_) }

pub fn Pick.is_background(self) -> Bool {
  @action is :choice(choice) and choice.section is :background
}

pub fn Pick.has_ranks(self) -> Bool { @action is :choice(choice) and choice.section.has_ranks }

// Whether its row has a box to tick.
pub fn Pick.has_tick(self) -> Bool { not @has_ranks() and not @is_entry() }

// Why a pick isn't legal.
pub type Problem =
  | top_rank       // An ability or a skill has no further rank.
  | already_taken  // The hero has this choice, which has no ranks.
  | already_sold   // The item was sold earlier at this level.
  | above_max_rank(Amount)
  | unmet(need: Need, had: Int?)  // `had` is the hero's score, if that's what was needed.
  | cannot_afford(currency: Currency, price: Amount, left: Int)
  | not_owned

pub type Outcome = paid(Amount) | marked(Problem)

pub data Verdict { pick: Pick, outcome: Outcome }

// A pick that's marked gives nothing and costs nothing.
pub fn Verdict.counts(self) -> Bool { @outcome is :paid(_) }

pub fn Verdict.cost(self, currency: Currency) -> Amount {
  if @outcome is :paid(price) and @pick.currency() == currency { price } else { 0 }
}

pub fn Verdict.grant(self, currency: Currency) -> Amount {
  if not @counts() { return 0 }
  match @pick.action {
    :treasure(entry) => if currency is :coin { entry.coins } else { 0 }
    :sale(sale) => if currency is :coin { sale.coins() } else { 0 }
    :choice(choice) => choice.grants.of(currency)
    :expense(_) => 0
  }
}

pub fn Verdict.takes(self, name: Str) -> Bool {
  @counts() and @pick.action is :choice(choice) and choice.name == name
}

pub fn Verdict.sells(self, name: Str) -> Bool {
  @counts() and @pick.action is :sale(Sale { item }) and item.name == name
}
