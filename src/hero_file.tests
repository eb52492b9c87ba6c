import file_details
import sim
import system { FakeDisk }
import ./helpers { hero_with }
import ./rulebook_file

with Fs, Disk, FileInfo, FileControl = FakeDisk.new()

fn refusal(levels: Str, title: Str = "Lantern Coast") -> Text {
  source = "\{\"rulebook\": \"{title}\", \"levels\": {levels}}"
  _ = decode(rulebook_file.built_in(), source) catch e { return e.reason }
  "accepted"
}

test "any hero reads back the same, with picks that aren't legal too" (
  name: Line?,
  picks: List<(u8, u8)>,
) {
  book = rulebook_file.built_in()
  var hero = hero_with(book, ["", "", ""])
  hero.name = name
  for (level, index) in picks {
    choice = book.choices[Int(index) % book.choices.size]
    pick = Pick { level: 1 + Int(level) % 3, action: :choice(choice) }
    if page_of(pick) is not none { hero.add_pick(pick) }
  }

  expect decode(book, encode(book, hero)) == hero
}

data Made { level: u8, is_treasure: Bool, coins: Coins, note: Line }

// Each pick without its serial, which only gives the order.
fn without_serials(hero: Hero) -> List<Pick> {
  hero.picks.map(pick => Pick {
    ..pick,
    action: match pick.action {
      :treasure(entry) => :treasure(Entry { ..entry, serial: 0 })
      :expense(entry) => :expense(Entry { ..entry, serial: 0 })
      else => pick.action
    },
  })
}

test "any entries read back the same, in the order made, and equal ones stay apart" (
  made: List<Made>,
) {
  book = rulebook_file.built_in()
  var hero = hero_with(book, ["Wrecker, Sling, -2 Sling, -2 Sling", "", ""])
  for Made { level, is_treasure, coins, note } in made {
    entry = Entry { coins, note, serial: hero.next_serial() }
    action: Action = if is_treasure { :treasure(entry) } else { :expense(entry) }
    hero.add_pick(Pick { level: 1 + Int(level) % 3, action })
  }

  found = decode(book, encode(book, hero))
  expect without_serials(found) == without_serials(hero)
  expect found.picks.all(pick => found.picks.count(other => other == pick) == 1)
}

test "sales read back the same, whether or not they count" {
  book = rulebook_file.built_in()
  hero = hero_with(book, ["Sling", "Sale of Sling, Sling, Sale of Hagstone", "Sale of Sling"])
  expect decode(book, encode(book, hero)) == hero
}

test "a sale that no page could offer is refused" {
  (sale, reason) = each(
    (`{"level": 1, "item": "Sling"}`, "Sale of Sling isn't offered at level 1"),
    (`{"level": 3, "item": "Sling"}`, "Sale of Sling isn't offered at level 3"),
    (`{"level": 2, "item": "Brawler"}`, "Brawler can't be sold"),
    (`{"level": 2, "item": "Lute"}`, "the rulebook has no Lute"),
  )
  expect refusal("[[], []], \"sales\": [{sale}]") == reason
}

test "a hero from before there were sales and entries reads the same" {
  book = rulebook_file.built_in()
  expect decode(book, `{"rulebook": "Lantern Coast", "levels": [["Wrecker", "Sling"], ["Might"]]}`)
    == hero_with(book, ["Wrecker, Sling", "Might"])
}

test "an entry that no page could have recorded is refused" {
  list = each("treasure", "expenses")
  (entry, reason) = each(
    (`{"level": 2, "coins": 1000000, "note": "Inn"}`, "accepted"),
    (`{"level": 3, "coins": 1, "note": "Inn"}`, `"Inn" isn't offered at level 3`),
    (`{"level": 0, "coins": 1, "note": "Inn"}`, "[0].level"),
    (`{"level": 1, "coins": 0, "note": "Inn"}`, "[0].coins"),
    (`{"level": 1, "coins": 1000001, "note": "Inn"}`, "[0].coins"),
    (`{"level": 1, "coins": 1, "note": " "}`, "[0].note"),
    (`{"level": 1, "coins": 1, "note": "\u001b[2J"}`, "[0].note"),
  )
  expect refusal("[[], []], \"{list}\": [{entry}]").contains(reason)
}

test "a hero that the pages couldn't show is refused" {
  expect refusal(`[["Wrecker"], ["Brawler"]]`) == "accepted"
  expect refusal(`[["Bard"]]`) == "the rulebook has no Bard"
  expect refusal(`[["Brawler"]]`) == "Brawler isn't offered at level 1"
  expect refusal(`[[], ["Wrecker"]]`) == "Wrecker isn't offered at level 2"
  expect refusal(`[["Wrecker", "Smuggler"]]`) == "it has two backgrounds"
  expect refusal(each("[]", "[[],[],[],[],[],[],[],[],[]]")) == "a hero has from 1 to 8 levels"
  expect refusal("[[]]", "Dust") == "it was made for Dust, so give that rulebook with --rules"
}

test "whatever fails, the file holds a whole hero, and a later save works" {
  book = rulebook_file.built_in()
  heroes = ["Wrecker", "Smuggler", "Foundling"].map(background => hero_with(book, [background]))
  var file = HeroFile.new("hero.json")
  file.save(book, heroes[0])
  simulate(() => file.save(book, heroes[1]) catch _ {})

  found = (try HeroFile.open("hero.json", book)).hero
  expect found == heroes[0] or found == heroes[1]
  expect found == heroes[0] or file.is_behind(heroes[0])
  file.save(book, heroes[2])
  expect HeroFile.open("hero.json", book)?.hero == heroes[2]
}

test "a save that was refused doesn't let a later one overwrite another run's hero" {
  book = rulebook_file.built_in()
  heroes = ["Wrecker", "Smuggler", "Foundling"].map(background => hero_with(book, [background]))
  var mine = HeroFile.new("hero.json"), theirs = HeroFile.new("hero.json")
  theirs.save(book, heroes[0])
  expect mine.save(book, heroes[1]) fails Unusable { .. }

  theirs.save(book, heroes[1])
  expect mine.save(book, heroes[2]) fails Unusable { .. }
  expect HeroFile.open("hero.json", book)?.hero == heroes[1]

  // Saving just what the file holds loses nothing.
  mine.save(book, heroes[1])
  expect not mine.is_behind(heroes[1])
}

test "a save that found the disk full doesn't let a later one overwrite another run's hero" {
  book = rulebook_file.built_in()
  heroes = ["Wrecker", "Smuggler"].map(background => hero_with(book, [background]))
  var mine = HeroFile.new("hero.json"), theirs = HeroFile.new("hero.json")
  Disk.free_bytes = 0
  expect mine.save(book, heroes[0]) fails Unusable { .. }

  Disk.free_bytes = 1_000_000
  theirs.save(book, heroes[0])
  expect mine.save(book, heroes[1]) fails Unusable { .. }
  expect HeroFile.open("hero.json", book)?.hero == heroes[0]
}

type DiskState = working | full | failing_to_sync
data Turn { is_second_run: Bool, hero: u8, disk: DiskState }

test "whichever saves fail, a run replaces its own hero and never another's" (turns: List<Turn>) {
  book = rulebook_file.built_in()
  heroes = ["Wrecker", "Smuggler", "Foundling"].map(background => hero_with(book, [background]))
  var runs = [HeroFile.new("hero.json"), HeroFile.new("hero.json")]

  // The heroes that each run has put in the file since its last good save, with that one.
  var own = [List<Hero>(), List<Hero>()]
  for turn in turns.first_items(12) {
    run = if turn.is_second_run { 1 } else { 0 }
    hero = heroes[Int(turn.hero) % heroes.size]
    before = HeroFile.open("hero.json", book)?.hero
    Disk.free_bytes = if turn.disk is :full { 0 } else { 1_000_000 }

    // A save syncs the new file, puts it in place, and then syncs the folder.
    Disk.syncs_before_failure = if turn.disk is :failing_to_sync { 1 } else { none }
    var is_saved = true
    runs[run].save(book, hero) catch _ { is_saved = false }

    after = HeroFile.open("hero.json", book)?.hero
    is_anothers = before is some(found) and found != hero and not own[run].has(found)
    if is_anothers { expect not is_saved and after == before }
    if not is_anothers and turn.disk is :working { expect is_saved and after == hero }
    if is_saved { own[run].clear() }
    if after == hero { own[run].push(hero) }
  }
}

test "a new file is named after its hero, and opens as that hero" (name: Line?) {
  book = rulebook_file.built_in()
  var hero = hero_with(book, ["Wrecker, Sling, +10 Wreck", "Sale of Sling, Brawler"])
  hero.name = name
  saved_as = save_new(book, hero)
  expect saved_as == "{file_name.stem(name else "")}.json" and io.list_names(".") == [saved_as]
  expect HeroFile.open("./{saved_as}", book)?.hero == hero
}

test "a new file takes the first free name, and leaves alone whatever has the others" {
  book = rulebook_file.built_in()
  (first, second) = (hero_with(book, ["Wrecker"]), hero_with(book, ["Smuggler"]))
  expect save_new(book, first) == "hero.json"
  io.save("hero-2.json", "shopping list")
  io.make_folders("hero-3.json")
  file_details.make_symlink("nowhere.json", "hero-4.json")
  io.save("hero-6.json", "")

  expect save_new(book, second) == "hero-5.json"
  expect HeroFile.open("hero-5.json", book)?.hero == second
  expect HeroFile.open("hero.json", book)?.hero == first
  expect io.read_text("hero-2.json") == "shopping list" and not io.exists("nowhere.json")
}

test "whatever fails, a new file that's been named holds its hero, and an old one is untouched" {
  book = rulebook_file.built_in()
  (first, second) = (hero_with(book, ["Wrecker"]), hero_with(book, ["Smuggler"]))
  _ = save_new(book, first)
  var saved_as: Text? = none
  simulate(() => { saved_as = save_new(book, second) } catch _ {})
  Disk.restart(Sim.below(9))

  expect HeroFile.open("hero.json", book)?.hero == first
  if saved_as is some(name) { expect HeroFile.open("./{name}", book)?.hero == second }
}
