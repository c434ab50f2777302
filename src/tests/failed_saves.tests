// What she's told when a save fails. main.tests checks that the change is undone.
import tasks
import server/scenarios {
  CommandResult, HostProcess, main_host, read_file, run_command, start_command, write_file,
}
import ./desk { shows }
import ./keys { backspace, clear, escape, interrupt }
import ./machine {
  both_left_out, expect_totals, fill_disk, free_disk, open_dig, press, quit, run_add, screen_of,
  with_dig,
}
import ./samples { fabric_table, sample_table, tray_of_two, saved_pair }

test "an answer that can't be saved is refused, and can be given again" with scenarios {
  with_dig(sample_table, saved_pair, () => {
    process = open_dig()
    fill_disk()
    press(process, "2", "That wasn't done, because it couldn't be saved")
    expect screen_of(process).contains("Matches (4)")
    free_disk()
    press(process, "2", "Matches (1)")
    quit(process, exit_code: 1)
  })
}

const disk_full = "couldn't be saved: dig/finds.json: the disk is full"

// B1 is ready for a pick, which can't be saved.
fn open_on_full_disk() -> HostProcess {
  run_add(tray_of_two)
  process = open_dig()
  press(process, "232", "No type fits every answer.")
  fill_disk()
  process
}

test "she's told of a failed save when she leaves, however fast she types" with scenarios {
  (key, code) = each(("q", 1), (interrupt, 130))
  is_slow = each(false, true)
  with_dig(fabric_table, () => {
    process = open_on_full_disk()
    if is_slow { press(process, "1", disk_full) }
    process.type_text(if is_slow { key } else { "1{key}" })
    expect process.wait_for_exit(5s) == code
    expect process.stderr() == "potsherd: a change {disk_full}\n"
    expect_totals(["104,waiting,,19,245.50"])
  })
}

test "she's told of a failed save when a signal stops the program" with scenarios {
  with_dig(fabric_table, () => {
    process = open_on_full_disk()
    press(process, "1", disk_full)
    process.signal(:term)
    expect process.wait_for_exit(5s) == 143
    expect process.stderr() == "potsherd: a change {disk_full}\n"
  })
}

test "the warning stays until a later change is saved, and she's still told when she quits"
    with scenarios {
  with_dig(fabric_table, () => {
    process = open_on_full_disk()
    for (keys, shown) in [("1s", "S1, layer 104"), ("t", "Totals by layer"), ("i", "Fabric?")] {
      press(process, keys, shown)
      expect screen_of(process).contains(disk_full)
    }

    free_disk()
    press(process, "1", "Fabric: fine")
    expect not screen_of(process).contains("saved")
    quit(process, exit_code: 1)
    expect process.stderr() == "potsherd: a change {disk_full}\n"
  })
}

test "a correction that can't be saved stays in its form, and can be tried again" with scenarios {
  with_dig(fabric_table, () => {
    run_add(tray_of_two)
    process = open_dig()
    fill_disk()
    press(process, "fe{clear}B7\r\r\r", disk_full)
    expect shows(screen_of(process), ["│ B1 ", "Label  B7 "])
    free_disk()
    press(process, "\r", "│ B7 ")
    expect not screen_of(process).contains("saved")
    quit(process, exit_code: 1)
    expect run_add(tray_of_two) == both_left_out
  })
}

test "she's told that the file may have a change, until a save has mended it" with scenarios {
  is_mended = each(false, true)
  with_dig(fabric_table, () => {
    run_add(tray_of_two)
    process = open_dig()
    main_host().edit_disk(disk => disk.syncs_before_failure = 1)
    press(process, "1", "finds.json may have it")
    main_host().edit_disk(disk => disk.syncs_before_failure = none)
    fill_disk()
    press(process, "2", "disk is full")
    expect screen_of(process).contains("finds.json may have it")
    free_disk()
    process.type_text(if is_mended { "3q" } else { "q" })
    expect process.wait_for_exit(5s) == 1
    doubt = if is_mended { "" } else { ", and the file may have the change" }
    expect process.stderr() == "potsherd: a change {disk_full}{doubt}\n"
  })
}

// These change the dig, leave a message, move about, open a form or do nothing.
table Stroke  | keys: Str {
  choose      | "1"
  take_back   | backspace
  record      | "\r"
  same_answer | "a1"
  same_tag    | "fe\r\r\r"
  remove      | "fdy"
  add         | "n4\r"
  split       | "x2\r1\r"
  join        | "j\r"
  check       | "c"
  reload      | "r"
  skip        | "s"
  totals      | "t"
  identify    | "i"
  next_list   | "\t"
  close       | escape
}

type Burst = List<Stroke> where it.size <= 4
type Spell = working(Stroke) | failing(Burst)
type Spells = List<Spell> where it.size <= 6

fn writes_tried() -> Int {
  var tried = 0
  main_host().edit_disk(disk => tried = disk.changes_tried)
  tried
}

// Types the keys all at once, and returns true if that made the program try to write.
fn send(process: HostProcess, keys: Str) -> ignorable Bool {
  before = writes_tried()
  process.type_text(keys)
  _ = tasks.sleep(1s)
  writes_tried() > before
}

fn keys_of(burst: Burst) -> Text { burst.map(stroke => stroke.keys).join("") }

// It's the disk that says whether a change failed or was saved, and not the program.
test "she's told just if a change couldn't be saved, whatever she types" (
  spells: Spells,
  last: Burst,
  quits: Bool,
) with scenarios {
  with_dig(fabric_table, () => {
    run_add(tray_of_two)
    process = open_dig()
    var has_failed = false, is_warned = false
    for spell in spells {
      match spell {
        :working(stroke) => {
          free_disk()
          before = read_file("dig/finds.json")
          send(process, stroke.keys)
          if read_file("dig/finds.json") != before { is_warned = false }
        }
        :failing(burst) => {
          fill_disk()
          if send(process, keys_of(burst)) { (has_failed, is_warned) = (true, true) }
        }
      }

      expect screen_of(process).contains(disk_full) == is_warned
    }

    fill_disk()
    if send(process, keys_of(last) + if quits { "{escape}q" } else { interrupt }) {
      has_failed = true
    }

    expect process.exit_code() == if not quits { 130 } else if has_failed { 1 } else { 0 }
    expect process.stderr() == if has_failed { "potsherd: a change {disk_full}\n" } else { "" }
  })
}

test "a tray that couldn't be saved isn't in the dig, though it had replaced the file"
    with scenarios {
  with_dig(sample_table, saved_pair, () => {
    write_file("tray.csv", "label,layer,grams\nB-1,2,4")
    main_host().edit_disk(disk => disk.failing_changes = [5])  // That step syncs the folder.
    expect run_command("dig --add tray.csv").exit_code == 1
    expect_totals(["1,waiting,,2,12.50"])
  })
}

test "she's told if a tray that couldn't be saved may be in the dig" with scenarios {
  with_dig(sample_table, saved_pair, () => {
    write_file("tray.csv", "label,layer,grams\nB-1,2,4")
    main_host().edit_disk(disk => disk.syncs_before_failure = 1)
    expect run_command("dig --add tray.csv") == CommandResult {
      exit_code: 1,
      stderr: "potsherd: dig/finds.json: the system reported an error, "
        + "and the file may have the change\n",
    }
  })
}

// Loading requeues this, so even starting the program has something to save.
const saved_stale_record =
  `[{"tag":{"label":"A-1","layer":"1","grams":10},"status":{"recorded":["Gone"]}}]`

test "whichever call to the disk fails, a command that fails leaves the finds as they were"
    with scenarios {
  (command, allowed) = (each("dig --add tray.csv", "dig"), each(0..50))
  with_dig(sample_table, saved_stale_record, () => {
    write_file("tray.csv", "label,layer,grams\nB-1,2,4")
    main_host().edit_disk(disk => disk.failing_calls = [allowed])
    process = start_command(command, has_terminal: true)
    if process.wait_for_exit(1s) is none { quit(process) }
    if process.exit_code() == 0 {
      expect read_file("dig/finds.json")?.contains(`{"requeued":["Gone"]}`) == true
    } else {
      expect process.exit_code() == 1 and read_file("dig/finds.json") == saved_stale_record
    }
  })
}
