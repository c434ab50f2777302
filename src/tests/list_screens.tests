// The list of fragments, and the totals on the screen.
import ./desk { desk_with, desk_with_tags, rows_of, shows }
import ./keys { up }
import ./samples { tag }

test "the list shows every fragment, and opens one that's recorded" {
  var desk = desk_with(["A-1", "A-2", "A-3"])
  rows = rows_of(desk.press("2\r12?\rf"))
  expect rows[3..6] == [
    "A-1 104 1 12.50 Greyware",
    "A-2 104 1 12.50 ambiguous: Oxford / Samian",
    "A-3 104 1 12.50 waiting",
  ]
  expect shows(desk.press("{up}\r"), ["A-2, layer 104", "That's how it's recorded."])
  expect shows(desk.press("a2\r"), ["Recorded A-2.", "A-3, layer 104"])
}

test "the list shows each count, and the totals show every digit of a large one" {
  var desk = desk_with_tags(List.filled_by(101, at => tag("B{at}", "104", "1", 999999)))
  expect rows_of(desk.press("f"))[2..4]
    == ["Label Layer Count Grams Type", "B0 104 999999 1.00 waiting ┃"]
  expect rows_of(desk.press("t"))[3..5]
    == ["104 all fragments 100999899 101.00", "waiting 100999899 101.00"]
}
