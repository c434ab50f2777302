// Revising the type table, with `r` or between runs.
import server/scenarios { CommandResult, run_command, write_file }
import ./desk { desk_of_two, desk_with, rows_of, shows }
import ./keys { open_first }
import ./machine {
  ditto_in_row_3, expect_totals, open_dig, press, quit, run_add, screen_of, with_dig,
}
import ./samples { fabric_table, sample_table, tray_of_two, saved_pair }

test "the totals follow a revision, and the requeued fragment comes up again" {
  var desk = desk_with(["A-1", "A-2"])
  expect rows_of(desk.press("2\r12?\rt"))[3..6]
    == ["104 all fragments 2 25.00", "Greyware 1 12.50", "ambiguous: Oxford / Samian 1 12.50"]
  expect rows_of(desk.press("r"))[3..6]
    == ["104 all fragments 2 25.00", "ambiguous: Oxford / Samian 1 12.50", "waiting 1 12.50"]
  expect shows(desk.press(""), ["which requeued 1 fragment."])
  expect shows(desk.press("i"), ["requeued, was Greyware", "Temper: sand", "Colour?"])
  expect shows(desk.press("r"), ["The type table hasn't changed."])
}

test "renaming a column requeues a fragment, and its old answer rules out nothing" {
  var desk = desk_of_two()
  desk.next_table = fabric_table.replace("Fabric", "Temper")
  expect shows(desk.press("1\rr"), ["which requeued 1 fragment."])
  expect shows(desk.press(open_first), [
    "requeued, was A",
    "Temper?",
    "Matches (4)",
    "fabric (not in the table): fine",
  ])
}

test "a fragment that's requeued at the start stays so, though she changes nothing" with scenarios {
  with_dig(sample_table, saved_pair, () => {
    first = open_dig()
    press(first, "2\r", "1 waiting, 1 recorded")
    quit(first)

    write_file("dig/types.csv", sample_table + "\nBurnished,black,sand,everted")
    second = open_dig()
    press(second, "", "2 waiting, 0 recorded")
    quit(second)

    write_file("dig/types.csv", sample_table)
    expect_totals(["1,waiting,,2,12.50"])
  })
}

test "r reloads the table, unless it has a mistake" with scenarios {
  with_dig(sample_table, saved_pair, () => {
    process = open_dig()
    press(process, "2\r", "1 waiting, 1 recorded")
    write_file("dig/types.csv", sample_table + "\nBurnished,black")
    press(process, "r", "The table wasn't reloaded: types.csv: row 6")
    write_file("dig/types.csv", sample_table + "\nBurnished,black,sand,everted")
    press(process, "r", "2 waiting, 0 recorded")
    quit(process)

    // The requeuing was saved, so putting the old table back doesn't undo it.
    write_file("dig/types.csv", sample_table)
    expect_totals(["1,waiting,,2,12.50"])
  })
}

test "a table whose columns have run together requeues nothing" with scenarios {
  with_dig(sample_table, saved_pair, () => {
    process = open_dig()
    press(process, "2\r", "1 waiting, 1 recorded")
    write_file("dig/types.csv", sample_table.replace(",", "|"))
    press(process, "r", "The table wasn't reloaded")
    expect screen_of(process).contains("1 waiting, 1 recorded")
    quit(process)
  })
}

test "a table whose ditto marks would swallow a type is refused" with scenarios {
  with_dig(fabric_table, () => {
    run_add(tray_of_two)
    process = open_dig()
    write_file("dig/types.csv", "Type,Colour\nA,red\nB,\"\nC,\"\n")
    press(process, "r", "The table wasn't reloaded: types.csv: row 3")
    expect screen_of(process).contains("ditto mark") and screen_of(process).contains("Matches (4)")
    quit(process)
    expect run_command("dig --totals")
      == CommandResult { exit_code: 1, stderr: "potsherd: types.csv: {ditto_in_row_3}\n" }
  })
}
