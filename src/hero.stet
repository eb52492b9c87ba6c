// Everything that the player has chosen, legal or not. review.stet decides what counts.
import ./pick { Pick }
import ./rulebook { Level, Line }

// The picks are kept in the order in which they're checked, so it doesn't matter when each
// choice was made.
pub type Hero {
  pub name: Line? = none,
  pub readonly level: Level = 1,
  pub readonly picks: List<Pick> = [],
}
  claim every pick in @picks { pick.level <= @level }
  claim every i, a in @picks {
    every j, b in @picks {
      if i < j { not b.comes_before(a) }
    }
  }

pub spec fn times(picks: [Pick], pick: Pick) -> Int { picks.count(other => other == pick) }

// Whether the picks for this level and those before it are the same in both lists.
pub spec fn agree_up_to(a: [Pick], b: [Pick], level: Int) -> Bool {
  are_kept(a, b, level) and are_kept(b, a, level)
}

spec fn are_kept(from: [Pick], to: [Pick], level: Int) -> Bool {
  every i, pick in from {
    if pick.level <= level { i < to.size and identical(to[i], pick) }
  }
}

// Whether `after` is `before` with one more of this pick, in its place in the order.
pub spec fn is_added(before: [Pick], after: [Pick], pick: Pick) -> Bool {
  place = before.find_where(other => pick.comes_before(other)) else before.size
  identical(after, before[..place] + [pick] + before[place..])
}

pub fn Hero.new() -> Hero { Hero {} }

pub fn Hero.background(self) -> read Pick? { @picks.first_where(pick => pick.is_background()) }

// The serial for a new entry, which puts it after those already made.
pub fn Hero.next_serial(self) -> Size {
  var next = 0
  for pick in @picks {
    if pick.action is :treasure(entry) | :expense(entry) { next = max(next, entry.serial + 1) }
  }

  next
}

pub fn Hero.add_pick(edit self, pick: Pick) {
  require pick.level <= @level
  claim @picks.has(pick)

  // No other pick is lost, except that a background replaces the one before it.
  claim every other in old @picks {
    times(@picks, other) >= times(old @picks, other)
      or (other.is_background() and pick.is_background())
  }

  claim every other in @picks {
    other == pick or times(@picks, other) <= times(old @picks, other)
  }

  claim if not pick.is_background() { is_added(old @picks, @picks, pick) }
  claim if not pick.is_background() { agree_up_to(old @picks, @picks, pick.level - 1) }

  if pick.is_background() { @picks.retain(other => not other.is_background()) }

  @picks.insert(@picks.find_where(other => pick.comes_before(other)) else @picks.size, pick)
}

// Gives back one rank, if the hero took any at that level.
pub fn Hero.drop_pick(edit self, pick: Pick) {
  claim every other in old @picks {
    times(@picks, other) == times(old @picks, other) or other == pick
  }

  claim @picks.size == old @picks.size - if (old @picks).has(pick) { 1 } else { 0 }
  claim agree_up_to(old @picks, @picks, pick.level - 1)

  if @picks.find_last_where(other => other == pick) is some(index) { _ = @picks.remove(index) }
}

pub fn Hero.add_level(edit self) { @level += 1 }

// Takes away the highest level, with the picks that were made at it.
pub fn Hero.remove_level(edit self) {
  require @level > 1
  claim @picks == (old @picks).filter(pick => pick.level < old @level)
  claim agree_up_to(old @picks, @picks, @level)

  removed = @level
  spec kept = @picks.find_where(pick => pick.level >= removed) else @picks.size
  prove @picks[..kept].filter(pick => pick.level < removed) == @picks[..kept]
  @picks.retain(pick => pick.level < removed)
  @level -= 1
}
