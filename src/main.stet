// hero [FILE] [--rules RULEBOOK] [--print]
//
// Builds a hero for a tabletop game, a page at a time, and at the end saves it and prints the
// sheet.
import cli
import io
import ./ending
import ./hero_file { HeroFile }
import ./rulebook { Rulebook }
import ./rulebook_file
import ./saving { Wizard }
import ./sheet { sheet }

// Nothing writes a file without going through the checks in `save`, unless its name is free.
claim never uses files except [files.read, HeroFile.save, io.save_new]

// Builds a hero for a tabletop game, and prints the character sheet. With no FILE, quitting saves
// the hero in the current folder, in a new file named after them.
data Options {
  file: cli.File?,   // keep the hero in FILE, and carry on from it if it's there
  rules: cli.File?,  // use this rulebook in place of Lantern Coast
  print: Bool,       // only print the sheet of the hero in FILE
} where not print or file is not none, "--print needs a FILE"

Options is cli.Cli { file as "FILE", rules as "--rules RULEBOOK" }

type Failure { message: Text }

fn read_rulebook(path: Path?) -> Rulebook {
  named = path else return rulebook_file.built_in()
  source = io.read(named) catch e { fail Failure { message: "can't read the rulebook: {e}" } }
  rulebook_file.parse(source) catch e {
    fail Failure { message: "the rulebook isn't valid: {e.reason}" }
  }
}

fn open_hero(path: Path, book: Rulebook) -> HeroFile? {
  HeroFile.open(path, book) catch e { fail Failure { message: "can't open the hero: {e.reason}" } }
}

fn run_wizard(book: Rulebook, path: Path?, has_own_rules: Bool) -> u8 {
  claim if path is not none { hero_file.save_new never called }

  // The player is only told of a new file once it's been made.
  claim before ending.say_saved_as(name, _) { hero_file.save_new returned name }

  var file: HeroFile? = none
  if path is some(named) { file = open_hero(named, book) else HeroFile.new(named) }
  ending.run_to_the_end(Wizard.new(book, file), has_own_rules) catch e {
    fail Failure { message: "can't use the terminal: {e}" }
  }
}

fn run(options: Options) -> u8 {
  book = read_rulebook(options.rules?.path())
  if options.print and options.file is some(file) {
    saved = open_hero(file.path(), book)
      else fail Failure { message: "there's no hero in that file yet" }
    Console.print(sheet(book, saved.hero))
    return 0
  }

  run_wizard(book, options.file?.path(), has_own_rules: options.rules is not none)
}

fn main() -> u8 {
  options = cli.read<Options>("hero") catch e { return cli.report(e) }
  run(options) catch failure { ending.report(failure.message) }
}
