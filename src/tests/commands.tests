// The README's example, command lines that are refused, and two runs at once.
import server/scenarios {
  CommandResult, check_concurrent, read_file, run_command, start_command, write_file,
}
import ./machine { expect_totals, open_dig, press, quit, run_add, totals_header, with_dig }
import ./samples { demo_table, demo_tray, fabric_table, sample_table, saved_pair, tray_of_two }

test "the README's example runs as it's shown" with scenarios {
  with_dig(demo_table(), () => {
    expect run_add(demo_tray()) == CommandResult { stdout: "Queued 6 fragments.\n" }
    process = open_dig()
    press(process, "", "What colour is a fresh break?")
    press(process, "1", "What can you see in the clay?")
    press(process, "1", "Is any of the rim there?")
    press(process, "1", "What shape is the rim?")
    press(process, "1", "Press Enter to record that.")
    press(process, "\r", "Recorded A-1.")
    quit(process)
    expect_totals([
      "104,identified,Samian bowl,18,240.00",
      "104,waiting,,9,183.20",
      "109,waiting,,4,29.80",
    ])
  })
}

test "it says so if there's no folder or no terminal" with scenarios {
  with_dig(sample_table, saved_pair, () => {
    expect run_command("nowhere").stderr.contains("no such file or folder")
    expect run_command("dig").stderr.contains("can't use the terminal")
  })
}

test "a repeated --add is a wrong command line, and changes nothing" with scenarios {
  command = each(
    "dig --add t1.csv --add t2.csv",
    "dig --add t1.csv --add t1.csv",
    "--add=missing.csv dig --add t2.csv",
  )
  with_dig(fabric_table, () => {
    run_add(tray_of_two)
    before = read_file("dig/finds.json")
    write_file("t1.csv", "label,layer,grams\nA,104,20")
    write_file("t2.csv", "label,layer,grams\nB,109,3")
    refusal = run_command(command)
    expect refusal.exit_code == 2 and refusal.stdout == ""
    expect refusal.stderr.contains("--add was given twice")
    expect read_file("dig/finds.json") == before
    expect_totals(["104,waiting,,19,245.50"])
  })
}

test "a repeated --totals prints them once" with scenarios {
  with_dig(sample_table, saved_pair, () => {
    expect run_command("dig --totals --totals")
      == CommandResult { stdout: totals_header + "1,waiting,,2,12.50\n" }
  })
}

test "output that can't be written is reported, with exit code 1" with scenarios {
  (command, message) = each(
    ("dig --totals", "the totals weren't printed"),
    ("dig --add tray.csv", "the tray was queued, but that wasn't printed"),
  )
  with_dig(sample_table, saved_pair, () => {
    write_file("tray.csv", "label,layer,grams\nB-1,2,4")
    process = start_command(command)
    process.close_output()
    expect process.wait_for_exit(5s) == 1 and process.stderr().contains(message)
  })
}

test "a dig can't be open twice at once" with scenarios {
  with_dig(sample_table, saved_pair, () => {
    process = open_dig()
    expect run_command("dig") == CommandResult {
      exit_code: 1,
      stderr: "potsherd: this dig is already open somewhere else\n",
    }

    quit(process)
    quit(open_dig())
  })
}

test "the totals can be printed while the dig is open, but a tray can't be added" with scenarios {
  with_dig(sample_table, saved_pair, () => {
    write_file("tray.csv", "label,layer,grams\nB-1,2,4")
    process = open_dig()
    press(process, "2\r", "Recorded A-1.")
    expect_totals(["1,identified,Greyware,1,10.00", "1,waiting,,1,2.50"])
    expect run_command("dig --add tray.csv").stderr.contains("already open")
    quit(process)
  })
}

test "two commands at once act as if one ran after the other" with scenarios {
  other = each("dig --add two.csv", "dig --totals")
  with_dig(sample_table, saved_pair, () => {
    write_file("one.csv", "label,layer,grams\nB-1,2,4")
    write_file("two.csv", "label,layer,grams\nB-2,3,5")
    check_concurrent("dig --add one.csv", other, busy: ["already open"])
  })
}
