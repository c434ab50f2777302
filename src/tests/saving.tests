// What the screen showed is on the disk, and digs that were saved earlier still open.
import server/scenarios { check_all_or_nothing, power_loss, read_file, run_command, write_file }
import ./keys { backspace, escape, home, interrupt }
import ./machine { expect_totals, open_dig, press, quit, screen_of, totals_header, with_dig }
import ./samples { lip_table, sample_table, table_where_colour_needs, saved_pair }

test "what the screen showed is still there after a kill" with scenarios {
  with_dig(sample_table, saved_pair, () => {
    first = open_dig()
    press(first, "2\r1", "Temper: fine")
    first.signal(:kill)
    _ = first.wait_for_exit(5s)

    second = open_dig()
    press(second, "", "1 waiting, 1 recorded")
    press(second, "", "Temper: fine")
    second.type_text(interrupt)
    expect second.wait_for_exit(5s) == 130
  })
}

// A-1 is in hand, and is ready to be recorded as Greyware. `saved` is the totals after the edit.
table Edit    | keys: Str               | shown: Str                  | saved: Str {
  take_back   | backspace               | "Matches (4)"               | "1,waiting,,2,12.50\n"
  record      | "\r"                    | "Recorded A-1."             | "1,identified,Greyware,1,10.00\n1,waiting,,1,2.50\n"
  pick        | "c123"                  | "Recorded A-1 as Greyware." | "1,identified,Greyware,1,10.00\n1,waiting,,1,2.50\n"
  add         | "n4\r"                  | "Queued A-3."               | "1,waiting,,3,16.50\n"
  correct_tag | "fe\rb\r0\r"            | "100.00"                    | "1,waiting,,1,2.50\n1b,waiting,,1,100.00\n"
  split       | "fe\t\t\t0\rix3\r4\r\r" | "Recorded A-1/2."           | "1,identified,Greyware,3,4.00\n1,waiting,,8,8.50\n"
  join        | "\rjA-1\r"              | "Joined to A-1."            | "1,identified,Greyware,2,12.50\n"
  remove      | "fdy"                   | "Removed A-1."              | "1,waiting,,1,2.50\n"
}

test "each kind of edit that the screen showed survives a power cut" with scenarios {
  made = each(Edit.all)
  with_dig(sample_table, saved_pair, () => {
    process = open_dig()
    press(process, "2", "Temper: sand")
    press(process, made.keys, made.shown)
    power_loss()
    expect run_command("dig --totals").stdout == totals_header + made.saved
    expect read_file("dig/finds.json")?.contains("sand") == (made is not :take_back | :remove)
  })
}

test "whatever fails, all of a tray is added or none of it" with scenarios {
  with_dig(sample_table, saved_pair, () => {
    write_file("tray.csv", "label,layer,grams\nB-1,2,4\nB-2,3,5")
    check_all_or_nothing("dig --add tray.csv", reads: ["dig --totals"])
  })
}

test "damaged finds are left alone" with scenarios {
  with_dig(sample_table, "shopping list", () => {
    expect run_command("dig").stderr.starts_with("potsherd: finds.json: ")
    expect read_file("dig/finds.json") == "shopping list"
  })
}

// As it was saved when a dash could name a part.
const saved_dash_answer = `[{"tag":{"label":"F1","layer":"1","grams":10.00},"observations":[`
  + `{"topic":{"part":"-"},"answer":{"saw":"no"}},{"topic":{"part":"rim"},"answer":{"saw":"no"}}],`
  + `"status":{"recorded":["A","B","C"]}}]`

test "a saved answer about a dash keeps its record, and holds back no question" with scenarios {
  with_dig(table_where_colour_needs("-"), saved_dash_answer, () => {
    process = open_dig()
    press(process, "", "0 waiting, 1 recorded")
    expect_totals(["1,ambiguous,A / B / C,1,10.00"])
    press(process, "f\r", "Has -: no")
    press(process, "", "Has rim: no")
    press(process, "c", "Colour?")
    press(process, "2\r", "Recorded F1.")
    expect_totals(["1,identified,B,1,10.00"])

    // It stays until she takes it back.
    press(process, "f\r", "Has -: no")
    press(process, "{home}{backspace}", "1 waiting, 0 recorded")
    expect not screen_of(process).contains("Has -") and screen_of(process).contains("Colour: grey")
    quit(process)
  })
}

// As it was saved before fragments had counts.
const saved_without_count = `[{"tag":{"label":"F1","layer":"1","grams":10.00},"observations":[`
  + `{"topic":{"feature":"colour"},"answer":{"saw":"grey"}}],"status":{"recorded":["C"]}}]`

test "a dig that was saved with no counts opens with counts of 1, and can be given more"
    with scenarios {
  with_dig(lip_table, saved_without_count, () => {
    process = open_dig()
    expect_totals(["1,identified,C,1,10.00"])
    press(process, "n4\r30\t6\r2\r", "Queued F4.")
    expect_totals(["1,identified,C,1,10.00", "1,waiting,,8,36.00"])
    press(process, "{escape}f{home}e\t\t\t{backspace}999999\r", "999999")
    expect_totals(["1,identified,C,999999,10.00", "1,waiting,,8,36.00"])
    press(process, "ijF1\r", "the count would be too large")
    process.type_text(escape)
    quit(process)
  })
}
