// Keeps a hero in a JSON file. Only the picks are saved, so they're judged afresh on every run.
import io
import json { Json }
import ./file_name
import ./hero { Hero }
import ./page { page_of }
import ./pick { Action, Coins, Entry, Pick, Sale }
import ./rulebook { Level, Line, Rulebook }

data Saved {
  rulebook: Line,
  name: Line? = none,
  levels: List<List<Line>>,  // The names of the choices made at each level, once for each rank.
  treasure: List<SavedEntry> = [],
  sales: List<SavedSale> = [],
  expenses: List<SavedEntry> = [],
}

// A level's entries are listed in the order made, so their serials aren't saved.
data SavedEntry { level: Level, coins: Coins, note: Line }
data SavedSale { level: Level, item: Line }

Saved is Json { is_saved = true }

pub data Unusable { reason: Text }

pub type HeroFile {
  path: Path,
  pub readonly hero: Hero,    // What was last read or saved.
  expected: List<List<u8>>,   // What the file may hold, if nobody else has changed it.
  is_in_doubt: Bool = false,  // The last save failed, though it may still have been written.
  has_saved: Bool = false,
}

// Returns none if there's no such file.
pub fn HeroFile.open(path: Path, book: Rulebook) -> HeroFile? {
  contents = io.read(path) catch e {
    if e.reason is :missing { return none }
    fail Unusable { reason: "{e}" }
  }

  HeroFile { path, hero: decode(book, contents), expected: [contents] }
}

// The file isn't made until there's something to save.
pub fn HeroFile.new(path: Path) -> HeroFile { HeroFile { path, hero: Hero.new(), expected: [] } }

pub fn HeroFile.is_behind(self, hero: Hero) -> Bool {
  claim if hero != @hero { result }

  @hero != hero or @is_in_doubt
}

// Once a run has saved its hero, it answers for the file, which may since have been removed or
// replaced. This reads the file, so it's only asked when the run ends.
pub fn HeroFile.needs_last_save(self, hero: Hero) -> Bool {
  claim if @is_behind(hero) { result }
  claim if @has_saved and not result {
    last read_back returned some(found) and @expected.has(found)
  }

  if @is_behind(hero) { return true }
  if not @has_saved { return false }
  found = read_back(@path) catch _ { return true }  // The save will say what's wrong.
  not (found is some(bytes) and @expected.has(bytes))
}

// Refuses to overwrite what another run, or the player's editor, has put in the file.
pub fn HeroFile.save(edit self, book: Rulebook, hero: Hero) {
  // A hero is only taken to be saved once the file has been updated.
  claim if succeeds {
    io.update returned _ and @hero == hero and not @is_behind(hero) and @has_saved
  }

  claim if fails {
    every any_hero: Hero { @is_behind(any_hero) }
  }

  contents = encode(book, hero).into_bytes()
  @is_in_doubt = true
  io.update(@path, wait: 1s, found => {
    if found is some(bytes) and contents != bytes and not @expected.any(known => known == bytes) {
      fail Unusable { reason: "something else has changed the file" }
    }

    contents
  }) catch io.Error(e) {
    // A save can fail after it was written. If it wasn't, and the same hero turns up in the file
    // later, that's another run's.
    if may_hold(@path, contents) { @expected.push_unique(contents) }
    fail Unusable { reason: "{e}" }
  }

  (@hero, @expected, @is_in_doubt, @has_saved) = (hero, [contents], false, true)
}

// Saves a hero that has no file yet in the current folder, and returns the file's name. If that
// name is taken, as by an earlier hero, it's numbered from 2.
pub fn save_new(book: Rulebook, hero: Hero) -> Text {
  // The name that's returned is that of a file that was just made, with this hero in it.
  claim if succeeds {
    last io.save_new(path, written) returned _
      and identical(path, in_folder(result))
      and written == encode(book, hero).bytes
  }

  // No file is replaced or removed.
  claim never uses files except [io.save_new]

  contents = encode(book, hero)
  stem = file_name.stem(hero.name else "")
  var name = "{stem}.json", number = 1
  loop {
    io.save_new(in_folder(name), contents, wait: 5s) catch e {
      if e.reason is not :exists { fail Unusable { reason: "{e}" } }
      number += 1
      name = "{stem}-{number}.json"
      continue
    }

    return name
  }
}

fn in_folder(name: Str) -> Path { "./{name}" }

// Returns none if there's no ordinary file. Reading a pipe that has taken its name could wait
// forever.
fn read_back(path: Path) -> List<u8>? {
  if io.stat(path)?.kind == :file { io.read(path) } else { none }
}

fn may_hold(path: Path, contents: [u8]) -> Bool {
  found = read_back(path) catch e { return e.reason is not :missing }
  found is some(bytes) and bytes == contents
}

fn encode(book: Rulebook, hero: Hero) -> Text {
  levels = List.filled(hero.level, List<Line>())
  var saved = Saved { rulebook: book.title, name: hero.name, levels }
  for Pick { level, action } in hero.picks {
    match action {
      :treasure(Entry { coins, note, .. }) => saved.treasure.push(SavedEntry { level, coins, note })
      :sale(Sale { item }) => saved.sales.push(SavedSale { level, item: item.name })
      :choice(choice) => saved.levels[level - 1].push(choice.name)
      :expense(Entry { coins, note, .. }) => saved.expenses.push(SavedEntry { level, coins, note })
    }
  }

  json.pretty(json.encode(saved)) + "\n"
}

// A pick that isn't legal is kept, to be marked. One that no page could show is refused.
fn decode(book: Rulebook, contents: [u8]) -> Hero {
  saved = json.decode_saved<Saved>(contents) catch e { fail Unusable { reason: "{e}" } }
  if saved.rulebook != book.title {
    fail Unusable { reason: "it was made for {saved.rulebook}, so give that rulebook with --rules" }
  }

  if not 1 <= saved.levels.size <= book.levels.size {
    fail Unusable { reason: "a hero has from 1 to {book.levels.size} levels" }
  }

  var hero = Hero.new()
  hero.name = saved.name
  for index, names in saved.levels {
    if index > 0 { hero.add_level() }
    for name in names {
      choice = book.choice(name) else fail Unusable { reason: "the rulebook has no {name}" }
      restore(edit hero, hero.level, :choice(choice))
    }
  }

  for SavedSale { level, item } in saved.sales {
    choice = book.choice(item) else fail Unusable { reason: "the rulebook has no {item}" }
    if not choice.can_be_sold() { fail Unusable { reason: "{item} can't be sold" } }
    restore(edit hero, level, :sale(Sale { item: choice }))
  }

  for serial, SavedEntry { level, coins, note } in saved.treasure {
    restore(edit hero, level, :treasure(Entry { coins, note, serial }))
  }

  for serial, SavedEntry { level, coins, note } in saved.expenses {
    restore(edit hero, level, :expense(Entry { coins, note, serial }))
  }

  hero
}

fn restore(edit hero: Hero, level: Level, take action: Action) {
  pick = Pick { level, action }
  if level > hero.level or page_of(pick) is none {
    fail Unusable { reason: "{pick.name()} isn't offered at level {level}" }
  }

  if pick.is_background() and hero.background() is not none {
    fail Unusable { reason: "it has two backgrounds" }
  }

  hero.add_pick(pick)
}
