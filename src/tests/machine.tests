// Runs the real main on a simulated machine, whose folder "dig" is the dig.
import extra/tui
import server/scenarios {
  CommandResult, HostProcess, becomes_true, main_host, run_command, start_command, write_file,
}
import ../main

// With no `saved`, the dig is new.
pub fn with_dig(types: Str, saved: Str? = none, scene: fn()) {
  var files: List<(Str, [u8])> = [("dig/types.csv", types.bytes)]
  if saved is some(contents) { files.push(("dig/finds.json", contents.bytes)) }
  scenarios.run(main.main, autostart: false, files: files, scene)
}

pub fn frame_of(process: HostProcess) -> tui.Frame {
  var pane = tui.Pane.new(80, 24, 0)
  _ = pane.push(process.terminal_output().bytes)
  pane.frame(0)
}

pub fn screen_of(process: HostProcess) -> Text { frame_of(process).text() }

// Types the keys, and waits for the screen to show the text.
pub fn press(process: HostProcess, keys: Str, expected: Str) {
  process.type_text(keys)
  expect becomes_true(5s, () => screen_of(process).contains(expected))
}

pub fn open_dig() -> HostProcess {
  process = start_command("dig", has_terminal: true)
  press(process, "", "waiting")
  process
}

pub fn quit(process: HostProcess, exit_code: Int = 0) {
  process.type_text("q")
  expect process.wait_for_exit(5s) == exit_code
}

// Opens the dig, types the keys, waits for the text and quits.
pub fn visit(keys: Str, expected: Str) {
  process = open_dig()
  press(process, keys, expected)
  quit(process)
}

pub fn run_add(text: Str) -> ignorable CommandResult {
  write_file("tray.csv", text)
  run_command("dig --add tray.csv")
}

pub const both_left_out = CommandResult {
  stdout: "Queued 0 fragments.\nLeft out 2 that the dig already has.\n",
}

pub const totals_header = "layer,status,type,count,grams\n"

pub fn expect_totals(lines: [Str]) {
  expect run_command("dig --totals").stdout
    == totals_header + lines.map(line => "{line}\n").join("")
}

pub const ditto_in_row_3 =
  "row 3: a cell runs past the end of its line, and a ditto mark may be the cause"

pub fn fill_disk() { main_host().edit_disk(disk => disk.free_bytes = 0) }

pub fn free_disk() { main_host().edit_disk(disk => disk.free_bytes = 1 << 30) }
