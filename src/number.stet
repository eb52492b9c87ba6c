// A number that remembers its parts, and the rule for stacking bonuses.

// A part with a `kind` is a bonus. One that doesn't count is kept, to show the player why.
pub data Part { source: Text, amount: Int, kind: Text?, counts: Bool }

pub type Number { pub readonly parts: List<Part> = [], pub readonly total: Int = 0 }
  claim @total == @parts.sum(part => if part.counts { part.amount } else { 0 })
  // A part is left out only for a bonus of its kind that does count, and is at least as large.
  claim every part in @parts {
    part.counts or any other in @parts {
      other.counts and are_rivals(part, other) and other.amount >= part.amount
    }
  }
  // Two bonuses of one kind never both count.
  claim every i, part in @parts {
    every j, other in @parts {
      if part.counts and other.counts and are_rivals(part, other) { i == j }
    }
  }

spec fn are_rivals(a: Part, b: Part) -> Bool { a.kind is not none and a.kind == b.kind }

pub fn Number.new() -> Number { Number {} }

// Adds a part that stacks with everything.
pub fn Number.add(edit self, source: Str, amount: Int) {
  claim @total == old @total + amount
  claim @parts == old @parts + [Part { source, amount, kind: none, counts: true }]

  @parts.push(Part { source, amount, kind: none, counts: true })
  @total += amount
}

// Adds a bonus, which counts only if it beats the best of its kind. The earlier one wins a tie.
pub fn Number.add_bonus(edit self, source: Str, amount: Int, kind: Str) {
  // The bonus is always listed, and counts if it's larger than every other of its kind.
  claim @parts.size == old @parts.size + 1
  claim @parts[old @parts.size] == Part {
    source,
    amount,
    kind,
    counts: (old @parts).all(part => part.kind != kind or part.amount < amount),
  }

  // Every earlier part is kept, and stops counting only if this bonus beats it.
  claim every i, part in old @parts {
    @parts[i]
      == Part { ..part, counts: part.counts and (part.kind != kind or part.amount >= amount) }
  }

  // So gaining a bonus never lowers a number, and never raises it by more than the bonus.
  claim if amount >= 0 and (old @parts).all(part => part.amount >= 0) {
    old @total <= @total <= old @total + amount
  }

  var counts = true
  if @parts.find_where(part => part.counts and part.kind == kind) is some(best) {
    counts = amount > @parts[best].amount
    if counts {
      @parts[best].counts = false
      @total -= @parts[best].amount
    }
  }

  @parts.push(Part { source, amount, kind, counts })
  if counts { @total += amount }
}
