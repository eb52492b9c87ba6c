// What's proved of a whole review, for every rulebook and every hero. Nothing here is run.
import ./hero { Hero, agree_up_to, is_added }
import ./pick { Pick, Sale, Verdict }
import ./review { judge, offer, review, standing_at, standing_before }
import ./rulebook { Currency, Level, Rulebook }
import ./standing { Standing, balance, is_kept }

// If two heroes begin with the same picks, those get the same verdicts, whatever comes after them.
pub proof fn later_picks_change_nothing(book: Rulebook, a: Hero, b: Hero, shared: Size) {
  require shared <= a.picks.size, shared <= b.picks.size
  require identical(a.picks[..shared], b.picks[..shared])
  claim if review(book, a) returns first {
    if review(book, b) returns second { identical(first[..shared], second[..shared]) }
  }

  if review(book, a) returns first {
    if review(book, b) returns second { replays_agree(book, first, second, shared) }
  }
}

// If two heroes made the same picks up to a level, they have the same standing there. All of that
// level's verdicts, numbers and points come from its standing.
pub proof fn later_levels_change_nothing(book: Rulebook, a: Hero, b: Hero, level: Level) {
  require agree_up_to(a.picks, b.picks, level)
  claim if review(book, a) returns first {
    if review(book, b) returns second {
      identical(standing_at(book, first, level), standing_at(book, second, level))
    }
  }

  if review(book, a) returns first {
    if review(book, b) returns second {
      shared = standing_at(book, first, level).history.size
      prove shared == standing_at(book, second, level).history.size
      later_picks_change_nothing(book, a, b, shared)
    }
  }
}

// A pick that was offered at a price counts once it's added, and costs that price.
pub proof fn offers_are_honored(book: Rulebook, a: Hero, b: Hero, pick: Pick) {
  require is_added(a.picks, b.picks, pick)
  claim if review(book, a) returns before {
    if review(book, b) returns after {
      if offer(book, before, pick) returns outcome {
        outcome is :marked(_) or after.has(Verdict { pick, outcome })
      }
    }
  }

  if review(book, a) returns before {
    if review(book, b) returns after {
      place = standing_before(book, before, pick).history.size
      prove place == (a.picks.find_where(other => pick.comes_before(other)) else a.picks.size)
      later_picks_change_nothing(book, a, b, place)
      prove after[place].pick == pick
    }
  }
}

// At no level has a hero spent more than they had earned by then.
pub proof fn never_in_debt(book: Rulebook, hero: Hero, level: Level, currency: Currency) {
  claim standing_at(book, review(book, hero), level).left(currency) >= 0

  verdicts = review(book, hero)
  solvent_after(book, verdicts, standing_at(book, verdicts, level).history.size, level, currency)
}

// A sale that counts has a purchase from an earlier level that no other sale has used. It earns
// half of what that cost, and the purchase had granted no points that the hero could keep.
pub proof fn sales_are_backed(book: Rulebook, hero: Hero, at: Size) {
  claim if review(book, hero) returns verdicts {
    if verdicts.get(at) is some(sold)
        and sold.counts()
        and sold.pick.action is :sale(Sale { item }) {
      any bought in 0..at {
        is_kept(verdicts[..at], bought, item)
          and verdicts[bought].pick.level < sold.pick.level
          and sold.grant(:coin) == verdicts[bought].cost(:coin) / 2
          and every currency: Currency { verdicts[bought].grant(currency) == 0 }
      }
    }
  }
}

proof fn replays_agree(book: Rulebook, a: [Verdict], b: [Verdict], shared: Size) {
  require shared <= a.size, shared <= b.size
  require every i in 0..shared { identical(a[i].pick, b[i].pick) }
  require every i, verdict in a {
    verdict.outcome
      == judge(Standing { book, level: verdict.pick.level, history: a[..i] }, verdict.pick.action)
  }

  require every i, verdict in b {
    verdict.outcome
      == judge(Standing { book, level: verdict.pick.level, history: b[..i] }, verdict.pick.action)
  }

  claim identical(a[..shared], b[..shared])

  if shared > 0 { replays_agree(book, a, b, shared - 1) }
}

proof fn solvent_after(
  book: Rulebook,
  verdicts: [Verdict],
  done: Size,
  level: Level,
  currency: Currency,
) {
  require done <= verdicts.size
  require done == 0 or verdicts[done - 1].pick.level <= level
  require every i in 1..verdicts.size { verdicts[i - 1].pick.level <= verdicts[i].pick.level }
  require every i, verdict in verdicts {
    verdict.cost(currency) == 0
      or verdict.cost(currency) <= balance(book, verdict.pick.level, verdicts[..i], currency)
  }

  claim balance(book, level, verdicts[..done], currency) >= 0

  if done > 0 {
    taken_at = verdicts[done - 1].pick.level
    solvent_after(book, verdicts, done - 1, taken_at, currency)
  }
}
