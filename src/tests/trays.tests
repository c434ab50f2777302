// Queuing a tray with --add, once or again.
import server/scenarios { CommandResult, read_file, run_command, write_file }
import ./keys { clear, down, home, split_twice }
import ./machine {
  both_left_out, ditto_in_row_3, expect_totals, open_dig, press, quit, run_add, screen_of,
  totals_header, visit, with_dig,
}
import ./samples { fabric_table, lip_table, sample_table, tray_of_three, tray_of_two, saved_pair }

test "a tray's bags are totalled by the sherd, and queued by the bag" with scenarios {
  with_dig(lip_table, () => {
    expect run_add(tray_of_three) == CommandResult { stdout: "Queued 3 fragments.\n" }
    expect_totals(["104,waiting,,19,245.50", "109,waiting,,1,7.00"])
    process = open_dig()
    press(process, "", "3 waiting")
    press(process, "", "B1, layer 104, 18 sherds, 240 g")
    press(process, "s", "S1, layer 104, 5.5 g")
    quit(process)
  })
}

test "a tray may have no rows, or counts under another heading, but not one row twice"
    with scenarios {
  with_dig(fabric_table, () => {
    run_add(tray_of_two)
    expect run_add("label,layer,grams") == CommandResult { stdout: "Queued 0 fragments.\n" }
    expect run_add("label,layer,grams\nN1,104,2\nN1,104,2")
      == CommandResult { exit_code: 1, stderr: "potsherd: N1 is already in use as a label\n" }
    expect run_add("label,layer,grams,Sherds\nN2,109,30,6").stdout == "Queued 1 fragment.\n"
    expect_totals(["104,waiting,,19,245.50", "109,waiting,,1,30.00"])
  })
}

test "a note may have a line break, or a ditto mark that a spreadsheet has quoted" with scenarios {
  with_dig(fabric_table, () => {
    expect run_add("label,layer,grams,note\nA,1,2,\"rim,\nsooted\"\nB,1,3,\"\"\"\"\n").stdout
      == "Queued 2 fragments.\n"
    expect_totals(["1,waiting,,2,5.00"])
  })
}

test "files with semicolons may have commas in their headings and their rows" with scenarios {
  with_dig(fabric_table, () => {
    text =
      "label;layer;grams;part (rim, base, handle, spout, body)\nB1;104;12,5;rim\nB2;104;3,5;base"
    expect run_add(text) == CommandResult { stdout: "Queued 2 fragments.\n" }
    expect_totals(["104,waiting,,2,16.00"])
    write_file(
      "dig/types.csv",
      "Type;Colour (core, margin, surface)\nSamian, Dr 18;red\nSamian, Dr 27;orange",
    )
    process = open_dig()
    for name in ["Samian, Dr 18", "Samian, Dr 27"] {
      expect screen_of(process).contains("│ {name} ")
    }

    quit(process)
  })
}

test "a tray that has a mistake or reuses a label adds nothing" with scenarios {
  with_dig(sample_table, saved_pair, () => {
    write_file("tray.csv", "label,layer,grams\nB-1,2,4\nA-1,1,11")
    expect run_command("dig --add tray.csv")
      == CommandResult { exit_code: 1, stderr: "potsherd: A-1 is already in use as a label\n" }
    write_file("tray.csv", "label,layer,grams\nB-1,2,4\n,1,11")
    expect run_command("dig --add tray.csv")
      == CommandResult { exit_code: 1, stderr: "potsherd: tray.csv: row 3: the label is blank\n" }
    expect run_command("dig --add tray.csv --totals").exit_code == 2
    expect read_file("dig/finds.json") == saved_pair
  })
}

test "a bad count refuses the tray" with scenarios {
  count = each("0", "-1", "2.5", `"1,000"`, "1000000", "many")
  with_dig(lip_table, () => {
    expect run_add(tray_of_three.replace("18", count)) == CommandResult {
      exit_code: 1,
      stderr: "potsherd: tray.csv: row 2: the count should be in digits, from 1 to 999999\n",
    }

    expect_totals([])
  })
}

test "a tray whose ditto marks would swallow a row is refused" with scenarios {
  text = each(
    "label,layer,grams,note\nA,1,2,rim\nB,1,3,\"\nC,1,4,\"\n",
    "label,layer,grams\nA,104,2\nB,\",3\nC,\",4\n",
  )
  with_dig(fabric_table, () => {
    expect run_add(text)
      == CommandResult { exit_code: 1, stderr: "potsherd: tray.csv: {ditto_in_row_3}\n" }
    expect read_file("dig/finds.json") is none
  })
}

test "a tray is queued once, however often it's added" with scenarios {
  with_dig(sample_table, saved_pair, () => {
    write_file("tray.csv", "label,layer,grams\nA-1,1,10\nB-1,2,4")
    expect run_command("dig --add tray.csv")
      == CommandResult { stdout: "Queued 1 fragment.\nLeft out 1 that the dig already has.\n" }
    expect run_command("dig --add tray.csv").stdout.starts_with("Queued 0 fragments.")
    expect run_command("dig --totals")
      == CommandResult { stdout: totals_header + "1,waiting,,2,12.50\n2,waiting,,1,4.00\n" }
  })
}

test "a tray adds nothing again, while any bag that came of its bags is left" with scenarios {
  with_dig(lip_table, () => {
    run_add(tray_of_three)
    process = open_dig()
    press(process, split_twice, "B1/3, layer 104, 9.5 g")
    expect_totals([
      "104,identified,B,3,60.50",
      "104,ambiguous,A / B,14,170.00",
      "104,waiting,,2,15.00",
      "109,waiting,,1,7.00",
    ])
    press(process, "j\r?jb1/2\r", "Joined to B1/2.")
    quit(process)
    expect_totals([
      "104,identified,B,4,66.00",
      "104,ambiguous,A / B,15,179.50",
      "109,waiting,,1,7.00",
    ])

    nothing = CommandResult {
      stdout: "Queued 0 fragments.\nLeft out 3 that the dig already has.\n",
    }

    expect run_add(tray_of_three) == nothing
    expect run_add(tray_of_three.replace("18", "17"))
      == CommandResult { exit_code: 1, stderr: "potsherd: B1 is already in use as a label\n" }
    visit("f{home}{down}dy", "Removed B1.")
    expect run_add(tray_of_three) == nothing
    visit("f{home}dy", "Removed B1/2.")
    expect run_add(tray_of_three).stdout
      == "Queued 2 fragments.\nLeft out 1 that the dig already has.\n"
    expect_totals(["104,waiting,,19,245.50", "109,waiting,,1,7.00"])
  })
}

test "a bag whose label was corrected isn't added again, and its old label is free" with scenarios {
  with_dig(fabric_table, () => {
    run_add(tray_of_two)
    visit("fe{clear}B7\r\r\r", "B7")
    expect run_add(tray_of_two) == both_left_out
    expect_totals(["104,waiting,,19,245.50"])
    expect run_add("label,layer,grams,count\nB1,104,12,2").stdout == "Queued 1 fragment.\n"
    expect_totals(["104,waiting,,21,257.50"])
  })
}

test "a bag whose weight was corrected isn't added again, until all that came of it has gone"
    with scenarios {
  with_dig(fabric_table, () => {
    run_add(tray_of_two)
    visit("fe\r\r{clear}204\r", "204.00")
    expect run_add(tray_of_two) == both_left_out
    visit("jS1\r", "Joined to S1.")
    expect run_add(tray_of_two) == both_left_out
    expect_totals(["104,waiting,,19,209.50"])
    visit("f{home}dy", "Removed S1.")
    expect run_add(tray_of_two).stdout == "Queued 2 fragments.\n"
    expect_totals(["104,waiting,,19,245.50"])
  })
}
