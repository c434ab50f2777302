// These tests run the real main on a simulated machine.
import json
import system { FakeDisk }
import tasks
import server/scenarios {
  CommandResult, HostProcess, check_all_or_nothing, check_concurrent, main_host, power_loss,
  read_file, run_command, start_command, write_file,
}
import ./fragment { Fragment }
import ./tests/desk { Desk }
import ./tests/keys { backspace, clear, end, escape, home, interrupt, open_first, split_twice }
import ./tests/machine {
  expect_totals, fill_disk, free_disk, open_dig, press, quit, run_add, screen_of, totals_header,
  with_dig,
}
import ./tests/samples {
  fabric_table, lip_table, sample_table, table_where_colour_needs, tag, tray_of_three, tray_of_two,
  two_finds,
}

test "what the screen showed is still there after a kill" with scenarios {
  with_dig(sample_table, two_finds, () => {
    first = open_dig()
    press(first, "2\r1", "Temper: fine")
    first.signal(:kill)
    _ = first.wait_for_exit(5s)

    second = open_dig()
    press(second, "", "1 waiting, 1 recorded")
    press(second, "", "Temper: fine")
    second.type_text(interrupt)
    expect second.wait_for_exit(5s) == 130
  })
}

test "an answer that can't be saved is refused, and can be given again" with scenarios {
  with_dig(sample_table, two_finds, () => {
    process = open_dig()
    fill_disk()
    press(process, "2", "That wasn't done, because it couldn't be saved")
    expect screen_of(process).contains("Matches (4)")
    free_disk()
    press(process, "2", "Matches (1)")
    quit(process, exit_code: 1)
  })
}

test "a dig can't be open twice at once" with scenarios {
  with_dig(sample_table, two_finds, () => {
    process = open_dig()
    expect run_command("dig") == CommandResult {
      exit_code: 1,
      stderr: "potsherd: this dig is already open somewhere else\n",
    }

    quit(process)
    quit(open_dig())
  })
}

test "damaged finds are left alone" with scenarios {
  with_dig(sample_table, "shopping list", () => {
    expect run_command("dig").stderr.starts_with("potsherd: finds.json: ")
    expect read_file("dig/finds.json") == "shopping list"
  })
}

test "it says so if there's no folder or no terminal" with scenarios {
  with_dig(sample_table, two_finds, () => {
    expect run_command("nowhere").stderr.contains("no such file or folder")
    expect run_command("dig").stderr.contains("can't use the terminal")
  })
}

test "the totals can be printed while the dig is open, but a tray can't be added" with scenarios {
  with_dig(sample_table, two_finds, () => {
    write_file("tray.csv", "label,layer,grams\nB-1,2,4")
    process = open_dig()
    press(process, "2\r", "Recorded A-1.")
    expect_totals(["1,identified,Greyware,1,10.00", "1,waiting,,1,2.50"])
    expect run_command("dig --add tray.csv").stderr.contains("already open")
    quit(process)
  })
}

test "whatever fails, all of a tray is added or none of it" with scenarios {
  with_dig(sample_table, two_finds, () => {
    write_file("tray.csv", "label,layer,grams\nB-1,2,4\nB-2,3,5")
    check_all_or_nothing("dig --add tray.csv", reads: ["dig --totals"])
  })
}

test "a tray that couldn't be saved isn't in the dig, though it had replaced the file"
    with scenarios {
  with_dig(sample_table, two_finds, () => {
    write_file("tray.csv", "label,layer,grams\nB-1,2,4")
    main_host().edit_disk(disk => disk.failing_changes = [5])  // That step syncs the folder.
    expect run_command("dig --add tray.csv").exit_code == 1
    expect_totals(["1,waiting,,2,12.50"])
  })
}

test "she's told if a tray that couldn't be saved may be in the dig" with scenarios {
  with_dig(sample_table, two_finds, () => {
    write_file("tray.csv", "label,layer,grams\nB-1,2,4")
    main_host().edit_disk(disk => disk.syncs_before_failure = 1)
    expect run_command("dig --add tray.csv") == CommandResult {
      exit_code: 1,
      stderr: "potsherd: dig/finds.json: the system reported an error, "
        + "and the file may have the change\n",
    }
  })
}

test "output that can't be written is reported, with exit code 1" with scenarios {
  (command, message) = each(
    ("dig --totals", "the totals weren't printed"),
    ("dig --add tray.csv", "the tray was queued, but that wasn't printed"),
  )
  with_dig(sample_table, two_finds, () => {
    write_file("tray.csv", "label,layer,grams\nB-1,2,4")
    process = start_command(command)
    process.close_output()
    expect process.wait_for_exit(5s) == 1 and process.stderr().contains(message)
  })
}

// Loading requeues this, so even starting the program has something to save.
const stale_find = `[{"tag":{"label":"A-1","layer":"1","grams":10},"status":{"recorded":["Gone"]}}]`

test "whichever call to the disk fails, a command that fails leaves the finds as they were"
    with scenarios {
  (command, allowed) = (each("dig --add tray.csv", "dig"), each(0..50))
  with_dig(sample_table, stale_find, () => {
    write_file("tray.csv", "label,layer,grams\nB-1,2,4")
    main_host().edit_disk(disk => disk.failing_calls = [allowed])
    process = start_command(command, has_terminal: true)
    if process.wait_for_exit(1s) is none { quit(process) }
    if process.exit_code() == 0 {
      expect read_file("dig/finds.json")?.contains(`{"requeued":["Gone"]}`) == true
    } else {
      expect process.exit_code() == 1 and read_file("dig/finds.json") == stale_find
    }
  })
}

test "two commands at once act as if one ran after the other" with scenarios {
  other = each("dig --add two.csv", "dig --totals")
  with_dig(sample_table, two_finds, () => {
    write_file("one.csv", "label,layer,grams\nB-1,2,4")
    write_file("two.csv", "label,layer,grams\nB-2,3,5")
    check_concurrent("dig --add one.csv", other, busy: ["already open"])
  })
}

// As it was saved when a dash could name a part.
const find_with_no_dash = `[{"tag":{"label":"F1","layer":"1","grams":10.00},"observations":[`
  + `{"topic":{"part":"-"},"answer":{"saw":"no"}},{"topic":{"part":"rim"},"answer":{"saw":"no"}}],`
  + `"status":{"recorded":["A","B","C"]}}]`

test "a saved answer about a dash keeps its record, and holds back no question" with scenarios {
  with_dig(table_where_colour_needs("-"), find_with_no_dash, () => {
    process = open_dig()
    press(process, "", "0 waiting, 1 recorded")
    expect_totals(["1,ambiguous,A / B / C,1,10.00"])
    press(process, "f\r", "Has -: no")
    press(process, "", "Has rim: no")
    press(process, "c", "Colour?")
    press(process, "2\r", "Recorded F1.")
    expect_totals(["1,identified,B,1,10.00"])

    // It stays until she takes it back.
    press(process, "f\r", "Has -: no")
    press(process, "{home}{backspace}", "1 waiting, 0 recorded")
    expect not screen_of(process).contains("Has -") and screen_of(process).contains("Colour: grey")
    quit(process)
  })
}

// A-1 is in hand, and is ready to be recorded as Greyware. `saved` is the totals after the edit.
table Edit    | keys: Str               | shown: Str                  | saved: Str {
  take_back   | backspace               | "Matches (4)"               | "1,waiting,,2,12.50\n"
  record      | "\r"                    | "Recorded A-1."             | "1,identified,Greyware,1,10.00\n1,waiting,,1,2.50\n"
  pick        | "c123"                  | "Recorded A-1 as Greyware." | "1,identified,Greyware,1,10.00\n1,waiting,,1,2.50\n"
  add         | "n4\r"                  | "Queued A-3."               | "1,waiting,,3,16.50\n"
  correct_tag | "fe\rb\r0\r"            | "100.00"                    | "1,waiting,,1,2.50\n1b,waiting,,1,100.00\n"
  split       | "fe\t\t\t0\rix3\r4\r\r" | "Recorded A-1/2."           | "1,identified,Greyware,3,4.00\n1,waiting,,8,8.50\n"
  join        | "\rjA-1\r"              | "Joined to A-1."            | "1,identified,Greyware,2,12.50\n"
  remove      | "fdy"                   | "Removed A-1."              | "1,waiting,,1,2.50\n"
}

test "each kind of edit that the screen showed survives a power cut" with scenarios {
  made = each(Edit.all)
  with_dig(sample_table, two_finds, () => {
    process = open_dig()
    press(process, "2", "Temper: sand")
    press(process, made.keys, made.shown)
    power_loss()
    expect run_command("dig --totals").stdout == totals_header + made.saved
    expect read_file("dig/finds.json")?.contains("sand") == (made is not :take_back | :remove)
  })
}

fn disk_with_dig() -> FakeDisk {
  var disk = FakeDisk.new()
  disk.files["dig/types.csv"] = copy sample_table.bytes
  disk.files["dig/finds.json"] = copy two_finds.bytes
  disk
}

// Runs the view as main does, with the table and the saves on the test's disk.
fn Desk.press_and_save(edit self, keys: Str) -> ignorable Text {
  @session.send_keys(keys, uses_alt: false)
  @session
    .render((edit provider) => with ui.View = edit provider { show_and_save(edit @app, "dig") })
    .text()
}

// This reads the file itself, since loading it would hide a requeuing that wasn't saved.
fn Desk.is_saved(self) -> Bool {
  json.decode_saved<List<Fragment>>(io.read("dig/finds.json")) == @app.site.fragments
}

// Each of these starts and ends on the screen for identifying.
table Action  | keys: List<Text> {
  answer      | ["2"]
  cant_tell   | ["?"]
  take_back   | [backspace]
  record      | ["\r"]
  pick        | ["0", "?", "?", "1"]
  skip        | ["s"]
  reopen      | [open_first, "i"]
  add         | ["n4\r", escape]
  correct_tag | ["fe\rb\r\r", escape, "i"]
  recount     | ["fe\t\t\t0\r", escape, "i"]
  split       | ["x\r0\r", escape]
  join        | ["j{clear}A-1\r", escape]
  remove      | ["fdy", escape, "i"]
  revise      | ["r"]
}

// With a number, the disk allows that many more operations, and then fails one.
type Operations = Int where 0 <= it <= 8
type Actions = List<(Action, Operations?)> where it.size <= 20

test "the disk has just what the screen shows, whichever saves fail" (actions: Actions)
    with Fs, Disk, FileInfo, FileControl = disk_with_dig() {
  var desk = Desk.new(folder.load("dig"))
  desk.press_and_save("2\rfe\t\t\t0\ri")  // A-1 is recorded, and A-2 has ten sherds.
  for at, (action, fault) in actions {
    if action is :revise {
      io.save("dig/types.csv", sample_table + "\nNew {at},grey,sand,?")
    }

    Disk.failing_changes = if fault is some(allowed) { [allowed] } else { [] }
    for keys in action.keys {
      desk.press_and_save(keys)
      expect desk.is_saved()
    }

    Disk.failing_changes = []
  }

  Disk.restart(0)
  expect desk.is_saved()
}

test "a removal that wasn't done is undone on the disk, though it had replaced the file"
    with Fs, Disk, FileInfo, FileControl = disk_with_dig() {
  var desk = Desk.new(folder.load("dig"))
  Disk.failing_changes = [5]  // That's the last step of a save, which syncs the folder.
  expect desk.press_and_save("fdy").contains("That wasn't done")
  Disk.restart(0)
  expect desk.is_saved() and desk.app.site.fragments.size == 2
}

test "she's told if a failed save can't be undone, and the next save mends it"
    with Fs, Disk, FileInfo, FileControl = disk_with_dig() {
  var desk = Desk.new(folder.load("dig"))
  Disk.syncs_before_failure = 1
  expect desk.press_and_save("2").contains("finds.json may have it")
  Disk.syncs_before_failure = none
  expect desk.press_and_save("1").contains("Temper: fine") and desk.is_saved()
}

test "an answer that wasn't saved leaves the matches scrolled, and one that was doesn't"
    with Fs, Disk, FileInfo, FileControl = disk_with_dig() {
  var source = "Type,Colour"
  for number in 10..40 { source.add("\nT{number},red") }
  io.save("dig/types.csv", source + "\nGreyware,grey")
  var desk = Desk.new(folder.load("dig"))
  desk.press_and_save("\t{end}")
  Disk.failing_changes = [0]
  refused = desk.press_and_save("1")
  expect refused.contains("That wasn't done") and not refused.contains("T10")
  expect desk.press_and_save("1").contains("T10")
}

// As it was saved before bags had counts.
const find_with_no_count = `[{"tag":{"label":"F1","layer":"1","grams":10.00},"observations":[`
  + `{"topic":{"feature":"colour"},"answer":{"saw":"grey"}}],"status":{"recorded":["C"]}}]`

test "a dig that was saved with no counts opens with counts of 1, and can be given more"
    with scenarios {
  with_dig(lip_table, find_with_no_count, () => {
    process = open_dig()
    expect_totals(["1,identified,C,1,10.00"])
    press(process, "n4\r30\t6\r2\r", "Queued F4.")
    expect_totals(["1,identified,C,1,10.00", "1,waiting,,8,36.00"])
    press(process, "{escape}f{home}e\t\t\t{backspace}999999\r", "999999")
    expect_totals(["1,identified,C,999999,10.00", "1,waiting,,8,36.00"])
    press(process, "ijF1\r", "the count would be too large")
    process.type_text(escape)
    quit(process)
  })
}

test "a split or a join that can't be saved leaves the bags as they were, and can be tried again"
    with Fs, Disk, FileInfo, FileControl = disk_with_dig() {
  (keys, tag_before, news) = each(
    ("1x3\r60.5", "B1, layer 104, 18 sherds, 240 g", "Split off B1/2."),
    (split_twice + "j", "B1/3, layer 104, 9.5 g", "Joined to B1."),
  )
  io.save("dig/types.csv", lip_table)
  io.save("dig/finds.json", json.encode(tray.read(tray_of_three).map(tag => Fragment { tag })))
  var desk = Desk.new(folder.load("dig"))
  desk.press_and_save(keys)
  before = copy desk.app
  allowed = each(0..=5)
  Disk.failing_changes = [allowed]
  shown = desk.press_and_save("\r")
  Disk.restart(0)

  // `io.save` can do without its second step.
  if allowed == 1 {
    expect shown.contains(news) and desk.is_saved()
    return
  }

  expect shown.contains("it couldn't be saved") and shown.contains(tag_before)
  expect desk.app.site == before.site and desk.app.form == before.form and desk.is_saved()
  expect desk.press_and_save("\r").contains(news) and desk.is_saved()
}

test "a pick that can't be saved leaves the bag as it was, and can be tried again"
    with Fs, Disk, FileInfo, FileControl = disk_with_dig() {
  io.save("dig/types.csv", fabric_table)
  io.save("dig/finds.json", json.encode(tray.read(tray_of_two).map(tag => Fragment { tag })))
  var desk = Desk.new(folder.load("dig"))
  desk.press_and_save("232")
  before = copy desk.app.site
  allowed = each(0..=5)
  Disk.failing_changes = [allowed]
  shown = desk.press_and_save("1")
  Disk.restart(0)

  // `io.save` can do without its second step.
  if allowed == 1 {
    expect shown.contains("Recorded B1 as B.") and desk.is_saved()
    return
  }

  for part in ["it couldn't be saved", "B1, layer 104", "2 waiting", "Colour: black"] {
    expect shown.contains(part)
  }

  expect desk.app.site == before and desk.is_saved()
  expect desk.press_and_save("1").contains("Recorded B1 as B.") and desk.is_saved()
}

const disk_full = "couldn't be saved: dig/finds.json: the disk is full"

// B1 is ready for a pick, which can't be saved.
fn open_on_full_disk() -> HostProcess {
  run_add(tray_of_two)
  process = open_dig()
  press(process, "232", "No type fits every answer.")
  fill_disk()
  process
}

test "she's told of a failed save when she leaves, however fast she types" with scenarios {
  (key, code) = each(("q", 1), (interrupt, 130))
  is_slow = each(false, true)
  with_dig(fabric_table, () => {
    process = open_on_full_disk()
    if is_slow { press(process, "1", disk_full) }
    process.type_text(if is_slow { key } else { "1{key}" })
    expect process.wait_for_exit(5s) == code
    expect process.stderr() == "potsherd: a change {disk_full}\n"
    expect_totals(["104,waiting,,19,245.50"])
  })
}

test "the warning stays until a later change is saved, and she's still told when she quits"
    with scenarios {
  with_dig(fabric_table, () => {
    process = open_on_full_disk()
    for (keys, shown) in [("1s", "S1, layer 104"), ("t", "Totals by layer"), ("i", "Fabric?")] {
      press(process, keys, shown)
      expect screen_of(process).contains(disk_full)
    }

    free_disk()
    press(process, "1", "Fabric: fine")
    expect not screen_of(process).contains("saved")
    quit(process, exit_code: 1)
    expect process.stderr() == "potsherd: a change {disk_full}\n"
  })
}

// These change the dig, leave a message, move about, open a form or do nothing.
table Stroke  | keys: Str {
  choose      | "1"
  take_back   | backspace
  record      | "\r"
  same_answer | "a1"
  same_tag    | "fe\r\r\r"
  remove      | "fdy"
  add         | "n4\r"
  split       | "x2\r1\r"
  join        | "j\r"
  check       | "c"
  reload      | "r"
  skip        | "s"
  totals      | "t"
  identify    | "i"
  next_list   | "\t"
  close       | escape
}

type Burst = List<Stroke> where it.size <= 4
type Spell = working(Stroke) | failing(Burst)
type Spells = List<Spell> where it.size <= 6

// Types the keys all at once, and returns true if that made the program try to write.
fn send(process: HostProcess, keys: Str) -> ignorable Bool {
  before = writes_tried()
  process.type_text(keys)
  _ = tasks.sleep(1s)
  writes_tried() > before
}

fn writes_tried() -> Int {
  var tried = 0
  main_host().edit_disk(disk => tried = disk.changes_tried)
  tried
}

fn keys_of(burst: Burst) -> Text { burst.map(stroke => stroke.keys).join("") }

// It's the disk that says whether a change failed or was saved, and not the program.
test "she's told just if a change couldn't be saved, whatever she types" (
  spells: Spells,
  last: Burst,
  quits: Bool,
) with scenarios {
  with_dig(fabric_table, () => {
    run_add(tray_of_two)
    process = open_dig()
    var has_failed = false, is_warned = false
    for spell in spells {
      match spell {
        :working(stroke) => {
          free_disk()
          before = read_file("dig/finds.json")
          send(process, stroke.keys)
          if read_file("dig/finds.json") != before { is_warned = false }
        }
        :failing(burst) => {
          fill_disk()
          if send(process, keys_of(burst)) { (has_failed, is_warned) = (true, true) }
        }
      }

      expect screen_of(process).contains(disk_full) == is_warned
    }

    fill_disk()
    if send(process, keys_of(last) + if quits { "{escape}q" } else { interrupt }) {
      has_failed = true
    }

    expect process.exit_code() == if not quits { 130 } else if has_failed { 1 } else { 0 }
    expect process.stderr() == if has_failed { "potsherd: a change {disk_full}\n" } else { "" }
  })
}

test "she's told of a failed save when a signal stops the program" with scenarios {
  with_dig(fabric_table, () => {
    process = open_on_full_disk()
    press(process, "1", disk_full)
    process.signal(:term)
    expect process.wait_for_exit(5s) == 143
    expect process.stderr() == "potsherd: a change {disk_full}\n"
  })
}

test "she's told that the file may have a change, until a save has mended it" with scenarios {
  is_mended = each(false, true)
  with_dig(fabric_table, () => {
    run_add(tray_of_two)
    process = open_dig()
    main_host().edit_disk(disk => disk.syncs_before_failure = 1)
    press(process, "1", "finds.json may have it")
    main_host().edit_disk(disk => disk.syncs_before_failure = none)
    fill_disk()
    press(process, "2", "disk is full")
    expect screen_of(process).contains("finds.json may have it")
    free_disk()
    process.type_text(if is_mended { "3q" } else { "q" })
    expect process.wait_for_exit(5s) == 1
    doubt = if is_mended { "" } else { ", and the file may have the change" }
    expect process.stderr() == "potsherd: a change {disk_full}{doubt}\n"
  })
}

test "a failed save doesn't bring back the message before it"
    with Fs, Disk, FileInfo, FileControl = disk_with_dig() {
  var desk = Desk.new(folder.load("dig"))
  expect desk.press_and_save("2\r").contains("Recorded A-1.")
  Disk.failing_changes = [0]
  expect not desk.press_and_save("1").contains("Recorded")
}

test "a repeated --add is a wrong command line, and changes nothing" with scenarios {
  command = each(
    "dig --add t1.csv --add t2.csv",
    "dig --add t1.csv --add t1.csv",
    "--add=missing.csv dig --add t2.csv",
  )
  with_dig(fabric_table, () => {
    run_add(tray_of_two)
    before = read_file("dig/finds.json")
    write_file("t1.csv", "label,layer,grams\nA,104,20")
    write_file("t2.csv", "label,layer,grams\nB,109,3")
    refusal = run_command(command)
    expect refusal.exit_code == 2 and refusal.stdout == ""
    expect refusal.stderr.contains("--add was given twice")
    expect read_file("dig/finds.json") == before
    expect_totals(["104,waiting,,19,245.50"])
  })
}

test "a repeated --totals prints them once" with scenarios {
  with_dig(sample_table, two_finds, () => {
    expect run_command("dig --totals --totals")
      == CommandResult { stdout: totals_header + "1,waiting,,2,12.50\n" }
  })
}
