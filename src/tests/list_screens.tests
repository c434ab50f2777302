// The list of fragments, and the totals on the screen.
import server/scenarios
import ./desk { desk_with, desk_with_tags, rows_of, shows }
import ./keys { up }
import ./machine { expect_totals, open_dig, press, quit, run_add, screen_of, with_dig }
import ./samples { fabric_table, tag }

test "the list shows every fragment, and opens one that's recorded" {
  var desk = desk_with(["A-1", "A-2", "A-3"])
  rows = rows_of(desk.press("2\r12?\rf"))
  expect rows[3..6] == [
    "A-1 104 1 12.50 Greyware",
    "A-2 104 1 12.50 ambiguous: Oxford / Samian",
    "A-3 104 1 12.50 waiting",
  ]
  expect shows(desk.press("{up}\r"), ["A-2, layer 104", "That's how it's recorded."])
  expect shows(desk.press("a2\r"), ["Recorded A-2.", "A-3, layer 104"])
}

test "the list shows each count, and the totals show every digit of a large one" {
  var desk = desk_with_tags(List.filled_by(101, at => tag("B{at}", "104", "1", 999999)))
  expect rows_of(desk.press("f"))[2..4]
    == ["Label Layer Count Grams Type", "B0 104 999999 1.00 waiting ┃"]
  expect rows_of(desk.press("t"))[3..5]
    == ["104 all fragments 100999899 101.00", "waiting 100999899 101.00"]
}

test "a layer that looks like a formula is marked in the printed totals, but not on the screen"
    with scenarios {
  with_dig(fabric_table, () => {
    run_add("label,layer,grams\nA,+,2\nB,=1+1,3")
    process = open_dig()
    press(process, "t", "Totals by layer")
    expect rows_of(screen_of(process))[3..7]
      == ["+ all fragments 1 2.00", "waiting 1 2.00", "=1+1 all fragments 1 3.00", "waiting 1 3.00"]
    expect_totals([`"'+","waiting","","1","2.00"`, `"'=1+1","waiting","","1","3.00"`])
    quit(process)
  })
}
