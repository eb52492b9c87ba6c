// Rulebooks and heroes that tests share.
import ./hero { Hero }
import ./pick { Action, Entry, Pick, Sale }
import ./rulebook { Level, Rulebook }
import ./rulebook_file

pub const lantern_coast: [u8] = embed "lantern_coast.json"

// Lantern Coast's file, with the first text of each pair replaced by the second.
pub fn edited_rules(edits: [(Str, Str)]) -> List<u8> {
  var source = copy lantern_coast
  for (from, to) in edits {
    if not source.contains(from) { panic("the rulebook has no {from}") }
    source = source.replace(from, to)
  }

  source
}

pub fn edited_book(edits: [(Str, Str)]) -> Rulebook {
  rulebook_file.parse(edited_rules(edits)) catch e { panic("it's invalid: {e.reason}") }
}

// In this copy of the rulebook, the coat grants 5 coins and the Sling needs the knife.
pub fn house_rules() -> Rulebook {
  edited_book([
    (`the odd blade.",`, `the odd blade.", "grants": {"coin": 5},`),
    (`full of shot.",`, `full of shot.", "needs": [{"has": "Gutting Knife"}],`),
  ])
}

// The text is a choice's name, or is like "Sale of Sling", "+10 Wreck" or "-6 Inn".
pub fn pick_of(book: Rulebook, level: Level, text: Str, serial: Size = 0) -> Pick {
  (first, rest) = text.cut(' ')
  action: Action = if first.to_int() is some(change) and rest is some(note) {
    entry = Entry { coins: change.abs(), note, serial }
    if change > 0 { :treasure(entry) } else { :expense(entry) }
  } else if text.strip_prefix("Sale of ") is some(name) {
    :sale(Sale { item: book.choice(name) else panic("there's no {name}") })
  } else {
    :choice(book.choice(text) else panic("there's no {text}"))
  }

  Pick { level, action }
}

// A first level with three items to sell, which leave 5 of its 30 coins. The jack beats the coat.
pub const equipped = "Wrecker, Might, Might, Gutting Knife, Oilskin Coat, Sharkskin Jack"

// Each text lists one level's picks, with commas between them.
pub fn hero_with(book: Rulebook, levels: [Str]) -> Hero {
  var hero = Hero.new()
  for index, names in levels {
    if index > 0 { hero.add_level() }
    for name in names.split(',') {
      if name.is_blank() { continue }
      hero.add_pick(pick_of(book, hero.level, name.trim(), hero.next_serial()))
    }
  }

  hero
}
