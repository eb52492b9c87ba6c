// Plays the wizard with no terminal, for tests of the screen.
import extra/term_ui as ui
import ./app { App, marked }
import ./helpers { hero_with }
import ./hero { Hero }
import ./keys { left, right }
import ./page { page_of, pages }
import ./pick { Pick }
import ./review { standing_at }
import ./rulebook { Level, Rulebook }
import ./rulebook_file
import ./view

pub data Player { app: App, session: ui.Session }

// The levels are as for `hero_with`.
pub fn Player.new(levels: [Str], book: Rulebook = rulebook_file.built_in()) -> Player {
  Player.with_hero(book, hero_with(book, levels))
}

pub fn Player.with_hero(book: Rulebook, hero: Hero, size: (Int, Int) = (80, 24)) -> Player {
  Player { app: App.new(book, hero), session: ui.Session.new(size) }
}

// Types the keys, and returns the text on the screen.
pub fn Player.press(edit self, keys: Str) -> Text {
  @session.send_keys(keys)
  @session.render((edit provider) => with ui.View = edit provider { view.show(edit @app) }).text()
}

// Goes to a level's page, or level 1's Gear page, and returns the text on the screen.
pub fn Player.turn_to(edit self, level: Level) -> Text {
  @press(left.repeat(12) + right.repeat(level + 2))
}

// Types the keys on the row with this name, on the page that `turn_to` finds.
pub fn Player.press_on(edit self, level: Level, name: Str, keys: Str) -> Text {
  _ = @turn_to(level)
  @app.row = @app.rows().find_where(pick => pick.name() == name) else panic("there's no {name}")
  @press(keys)
}

// Selects the pick's row, on whichever page that is, and returns the text on the screen.
pub fn Player.select(edit self, pick: Pick) -> Text {
  all = pages(@app.hero.level)
  from = all.find(@app.page) else panic("the page is one of the hero's")
  to = all.find_where(page => page == page_of(pick)) else panic("the pick has a page")
  @app.turn_page(to - from)
  @app.row = @app.rows().find(pick) else panic("its page offers it")
  @press("")
}

// The coins at the hero's level, as "spent + left = earned".
pub fn Player.coins(self) -> Text {
  standing = standing_at(@app.book, @app.verdicts, @app.hero.level)
  "{standing.spent(:coin)} + {standing.left(:coin)} = {standing.earned(:coin)}"
}

pub fn Player.marks(self) -> List<(Int, Text)> {
  marked(@app.verdicts).map(pick => (Int(pick.level), pick.name()))
}
