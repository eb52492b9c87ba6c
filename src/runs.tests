// Helpers for tests that run the real main on a simulated machine, where waiting takes no time.
import file_details
import io
import unix { SignalKind }
import extra/tui
import server/scenarios { HostProcess, becomes_true, main_host, run_command, start_command }

// What a hero's file may hold.
pub const wren_json = `{"rulebook": "Lantern Coast", "name": "Wren", "levels": [["Wrecker"], []]}`
pub const kit_json = `{"rulebook":"Lantern Coast","name":"Kit","levels":[[]]}`

pub table WayOut | key: Str | signal: SignalKind? | exit_code: Int {
  q              | "q"      | none                | 0
  ctrl_c         | "\x03"   | none                | 130
  sighup         | ""       | :hup                | 129
  sigint         | ""       | :int                | 130
  sigquit        | ""       | :quit               | 131
  sigterm        | ""       | :term               | 143
}

pub fn screen(run: HostProcess) -> Text {
  var pane = tui.Pane.new(80, 24, 0)
  _ = pane.push(run.terminal_output().bytes)
  pane.frame(0).text()
}

// Types the keys, and waits for the screen to show the text.
pub fn press(run: HostProcess, keys: Str, expected: Str) {
  run.type_text(keys)
  expect becomes_true(2s, () => screen(run).contains(expected))
}

pub fn started(arguments: Str) -> HostProcess {
  run = start_command(arguments, has_terminal: true)
  press(run, "", "Where do you come from?")
  run
}

// The keys in `after` are typed just before, with no time for the run to act on them.
pub fn leave(run: HostProcess, way: WayOut, after: Str = "") {
  keys = "{after}{way.key}"
  if not keys.is_empty() { run.type_text(keys) }
  if way.signal is some(signal) { run.signal(signal) }
}

// What the run printed once it had put the terminal back.
pub fn last_words(run: HostProcess) -> Text {
  (run.terminal_output().cut_text("\x1b[?1049l").1 else "still full-screen").replace("\r", "")
}

// The last line of a run that made this file.
pub fn saved_as(file: Str) -> Text { "Saved as {file}. Give that file to carry on.\n" }

pub fn sheet_in(file: Str) -> Text { run_command("{file} --print").stdout }

// The title of the sheet of the hero in wren.json.
pub fn printed_title() -> Text { sheet_in("wren.json").lines().get(1) else "nothing" }

// The simulated machine starts with a folder named data.
pub fn folder() -> List<Text> {
  main_host().run_function(() => io.list_names(".")).filter(name => name != "data")
}

pub fn remove_file(name: Str) { main_host().run_function(() => io.remove("./{name}")) }

pub fn make_folder_read_only() {
  main_host().run_function(() => file_details.chmod(".", 0o555))
}
