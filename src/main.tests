// Each key's change is saved or else undone, whichever step of the save fails. The tests that run
// the whole program are in tests/.
import json
import system { FakeDisk }
import ./fragment { Fragment }
import ./tests/desk { Desk }
import ./tests/keys { backspace, clear, end, escape, open_first, split_twice }
import ./tests/samples {
  fabric_table, lip_table, sample_table, tag, tray_of_three, tray_of_two, saved_pair,
}

fn disk_with_dig() -> FakeDisk {
  var disk = FakeDisk.new()
  disk.files["dig/types.csv"] = copy sample_table.bytes
  disk.files["dig/finds.json"] = copy saved_pair.bytes
  disk
}

// Runs the view as main does, with the table and the saves on the test's disk.
fn Desk.press_and_save(edit self, keys: Str) -> ignorable Text {
  @session.send_keys(keys, uses_alt: false)
  @session
    .render((edit provider) => with ui.View = edit provider { show_and_save(edit @app, "dig") })
    .text()
}

// This reads the file itself, since loading it would hide a requeuing that wasn't saved.
fn Desk.is_saved(self) -> Bool {
  json.decode_saved<List<Fragment>>(io.read("dig/finds.json")) == @app.dig.fragments
}

// Each of these starts and ends on the screen for identifying.
table Action  | keys: List<Text> {
  answer      | ["2"]
  cant_tell   | ["?"]
  take_back   | [backspace]
  record      | ["\r"]
  pick        | ["0", "?", "?", "1"]
  skip        | ["s"]
  reopen      | [open_first, "i"]
  add         | ["n4\r", escape]
  correct_tag | ["fe\rb\r\r", escape, "i"]
  recount     | ["fe\t\t\t0\r", escape, "i"]
  split       | ["x\r0\r", escape]
  join        | ["j{clear}A-1\r", escape]
  remove      | ["fdy", escape, "i"]
  revise      | ["r"]
}

// With a number, the disk allows that many more operations, and then fails one.
type Operations = Int where 0 <= it <= 8
type Actions = List<(Action, Operations?)> where it.size <= 20

test "the disk has just what the screen shows, whichever saves fail" (actions: Actions)
    with Fs, Disk, FileInfo, FileControl = disk_with_dig() {
  var desk = Desk.new(folder.load("dig"))
  desk.press_and_save("2\rfe\t\t\t0\ri")  // A-1 is recorded, and A-2 has ten sherds.
  for at, (action, fault) in actions {
    if action is :revise {
      io.save("dig/types.csv", sample_table + "\nNew {at},grey,sand,?")
    }

    Disk.failing_changes = if fault is some(allowed) { [allowed] } else { [] }
    for keys in action.keys {
      desk.press_and_save(keys)
      expect desk.is_saved()
    }

    Disk.failing_changes = []
  }

  Disk.restart(0)
  expect desk.is_saved()
}

test "a removal that wasn't done is undone on the disk, though it had replaced the file"
    with Fs, Disk, FileInfo, FileControl = disk_with_dig() {
  var desk = Desk.new(folder.load("dig"))
  Disk.failing_changes = [5]  // That's the last step of a save, which syncs the folder.
  expect desk.press_and_save("fdy").contains("That wasn't done")
  Disk.restart(0)
  expect desk.is_saved() and desk.app.dig.fragments.size == 2
}

test "she's told if a failed save can't be undone, and the next save mends it"
    with Fs, Disk, FileInfo, FileControl = disk_with_dig() {
  var desk = Desk.new(folder.load("dig"))
  Disk.syncs_before_failure = 1
  expect desk.press_and_save("2").contains("finds.json may have it")
  Disk.syncs_before_failure = none
  expect desk.press_and_save("1").contains("Temper: fine") and desk.is_saved()
}

test "an answer that wasn't saved leaves the matches scrolled, and one that was doesn't"
    with Fs, Disk, FileInfo, FileControl = disk_with_dig() {
  var source = "Type,Colour"
  for number in 10..40 { source.add("\nT{number},red") }
  io.save("dig/types.csv", source + "\nGreyware,grey")
  var desk = Desk.new(folder.load("dig"))
  desk.press_and_save("\t{end}")
  Disk.failing_changes = [0]
  refused = desk.press_and_save("1")
  expect refused.contains("That wasn't done") and not refused.contains("T10")
  expect desk.press_and_save("1").contains("T10")
}

test "a split or a join that can't be saved leaves the bags as they were, and can be tried again"
    with Fs, Disk, FileInfo, FileControl = disk_with_dig() {
  (keys, tag_before, news) = each(
    ("1x3\r60.5", "B1, layer 104, 18 sherds, 240 g", "Split off B1/2."),
    (split_twice + "j", "B1/3, layer 104, 9.5 g", "Joined to B1."),
  )
  io.save("dig/types.csv", lip_table)
  io.save("dig/finds.json", json.encode(tray.read(tray_of_three).map(tag => Fragment { tag })))
  var desk = Desk.new(folder.load("dig"))
  desk.press_and_save(keys)
  before = copy desk.app
  allowed = each(0..=5)
  Disk.failing_changes = [allowed]
  shown = desk.press_and_save("\r")
  Disk.restart(0)

  // `io.save` can do without its second step.
  if allowed == 1 {
    expect shown.contains(news) and desk.is_saved()
    return
  }

  expect shown.contains("it couldn't be saved") and shown.contains(tag_before)
  expect desk.app.dig == before.dig and desk.app.dialog == before.dialog and desk.is_saved()
  expect desk.press_and_save("\r").contains(news) and desk.is_saved()
}

test "a pick that can't be saved leaves the bag as it was, and can be tried again"
    with Fs, Disk, FileInfo, FileControl = disk_with_dig() {
  io.save("dig/types.csv", fabric_table)
  io.save("dig/finds.json", json.encode(tray.read(tray_of_two).map(tag => Fragment { tag })))
  var desk = Desk.new(folder.load("dig"))
  desk.press_and_save("232")
  before = copy desk.app.dig
  allowed = each(0..=5)
  Disk.failing_changes = [allowed]
  shown = desk.press_and_save("1")
  Disk.restart(0)

  // `io.save` can do without its second step.
  if allowed == 1 {
    expect shown.contains("Recorded B1 as B.") and desk.is_saved()
    return
  }

  for part in ["it couldn't be saved", "B1, layer 104", "2 waiting", "Colour: black"] {
    expect shown.contains(part)
  }

  expect desk.app.dig == before and desk.is_saved()
  expect desk.press_and_save("1").contains("Recorded B1 as B.") and desk.is_saved()
}

test "a failed save doesn't bring back the message before it"
    with Fs, Disk, FileInfo, FileControl = disk_with_dig() {
  var desk = Desk.new(folder.load("dig"))
  expect desk.press_and_save("2\r").contains("Recorded A-1.")
  Disk.failing_changes = [0]
  expect not desk.press_and_save("1").contains("Recorded")
}
